# Notes

## Open questions
None.

## Rules that must always hold
1. A deadlock that I'm shown is real: its schedule runs from the start, and ends with some thread unfinished and none able to move. No shorter schedule from the start reaches one.
2. I'm told "Free of deadlock" or "No deadlock, but…" only after every reachable state has been covered, with every choice of who wakes. My model is called free of deadlock only if no state has a deadlock, an error or a thread stuck for good.
3. A search that I cancel, or that hits its limit, says it's inconclusive.
4. Stepping backward or forward puts everything exactly as it was at that step, with what each thread is shown holding, however long the history.
5. Locks and semaphores work as mine do: no thread takes or frees a lock that another holds, or gets a permit that isn't there.
6. Where a semaphore's permits are shown as held, its held and free permits add up to its starting number, plus one for each signal given while none was held.
7. A thread that's called stuck for good, on any kind of wait, can never step again, whatever the others do.
8. A sleeper wakes only by a notify given during that sleep, one `notify` wakes at most one thread, and a thread that gets past `wait c, m` holds m.
9. Edits and reloads alone never lose a step: putting my file back and pressing `r` restores them all. Reading the open file again, unchanged, also keeps my place and the verdict.
10. After a reload, every name and line number on the screen is the new file's.
11. Text that my editor may show on the line after a comment is never silently read as part of that comment.

## Other rules
**Reading a model**
- `condvar`, `notify` and `notify_all` can also be used as names.
- A mistake's report quotes at most 70 columns of its line, around the mistake. For a comment that could hide a line, it points at the first character that may end it, and says "only a line feed can end a comment".

**Searching**
- A search takes about as long whatever step is shown, and 100 steps either way take under 2 seconds, however long the history.
- A helper whose next step is an error counts as help, and so does a sleeper that's ready to wake.
- A thread can be stuck for good from the start, which is reported as "after 0 steps".
- The "Also" line is always there if fewer steps reach its finding than the verdict's own number. With just as many steps, it depends on how far the search had got. It stays and goes with its verdict.
- Only `a` loads that line's schedule. With no such line, `a` says that there's nothing to load, and changes nothing else, though like any key it pauses a replay.

**The screen**
- In any state that has threads stuck for good and isn't a deadlock, the explanation is headed "Stuck for good". It begins by naming all of them and no others, in the order of the threads.
- The explanation names a cycle only if it's made of locks. A wait to relock is a wait for a lock.
- A sleeper's explanation gives the line of its `wait`, and names every thread that notifies its condvar anywhere, even one that has finished, or the sleeper itself. It adds "The notify at step N woke nobody." if that condvar's latest `notify` or `notify_all`, up to the step shown, was lost, even if that was before this sleep.
- Shared lists the condvars after the counters. A sleeper that's ready to wake counts as asleep until it takes its wakeup.
- Text that doesn't fit in a column or in Shared ends in "…", and only a larger terminal shows the rest. A column that's at least five rows high keeps a row each for the next instruction, the wait and what's held.
- A thread's name that's cut in the history comes after the thread's number, as in "#6 philosop…".

**Reloading**
- If the step that was shown is gone, the last that's left is shown. If the chosen thread is gone, the last thread is chosen.
- The bottom line says where I am. If the history shrank, it adds how many steps it just lost, as in "Reloaded, at step 0 of 0. Dropped 3 steps, since step 1 can't be taken now." If it grew, it adds how many came back, as in "Reloaded, at step 1 of 8. Brought back 7 steps." It never counts those that stay aside.
- If the history has steps and did neither, it adds "The model changed, so these steps may differ." after just the edits that start a new search, or would if I had searched. Those are edits to the instructions, the starting values or the number of things declared. So reordering declarations can count, and writing `n += 1` as `n = n + 1` doesn't.
- A canceled search counts as having searched.
- Loading a schedule forgets the steps that were set aside, even if it's the one that was already shown. A step that's refused or repeated doesn't, and nor does a search that loads nothing.
- If `r` fails in the "Not reloaded" box, the box shows the new report from its top, even if it's the same one. The help and the menu of examples ignore `r`.
