# Notes

## Open questions
None.

## Rules that must always hold
1. A deadlock that I'm shown is real: its schedule runs from the start, and ends with some thread unfinished and none able to move.
2. No shorter schedule from the start reaches a deadlock.
3. My model is called free of deadlock only after every reachable state has been covered, and only if none has a deadlock, an error or a thread stuck for good.
4. A search that I cancel, or that hits its limit, says it's inconclusive.
5. Stepping backward puts everything back exactly as it was, with who holds each permit, however long the history.
6. Locks and semaphores work as mine do: no thread takes or frees a lock that another holds, or gets a permit that isn't there.
7. Where a semaphore's permits are shown as held, its held and free permits add up to its starting number, plus one for each signal given while none was held.
8. After stepping backward or forward, each thread is shown holding exactly what it held at that step.
9. A thread that's called stuck for good, on any kind of wait, can never step again, whatever the others do.
10. "No deadlock, but…" is said only after every reachable state has been covered.
11. A sleeper wakes only by a notify given during that sleep, one `notify` wakes at most one thread, and a thread that gets past `wait c, m` holds m.
12. A search covers every choice of who wakes.
13. Reading the open file again, unchanged, never loses a step, my place or the verdict.
14. After a reload, every name and line number on the screen is the new file's.
15. Text that my editor may show on the line after a comment is never silently read as part of that comment.
16. Edits and reloads alone never lose a step: putting my file back and pressing `r` restores them all.

## Other rules
- A search always begins at the start, whatever has been stepped by hand. Stepping still works while it runs. If `s` asked for it, its verdict's schedule replaces those steps, even if the file was reloaded meanwhile.
- A search takes about as long whatever step is shown, and 100 steps either way take under 2 seconds, however long the history.
- Every schedule that a search reports is a shortest one, and of several, the first in the order of the threads.
- A deadlock decides the verdict, or else an error, or else a thread stuck for good, however many steps lead to each.
- An error that a search met is named in an "Also" line below a deadlock, the limit or a cancel. If it met none, a thread stuck for good is named there, but never below a deadlock.
- That line is always there if fewer steps reach its finding than the verdict's own number. With just as many steps, it depends on how far the search had got. It goes when its verdict does.
- Only `a` loads that line's schedule. With no such line, `a` says that there's nothing to load, and changes nothing else, though like any key it pauses a replay.
- The default limit is 2,000,000 states, and is lower for a model with more than 20 threads, locks, semaphores, condvars and counters in all, to stay under about a gigabyte. In a model with a condvar, each thread counts twice.
- After stepping back, repeating the next step keeps the steps ahead, and any other step drops them.
- Locks aren't reentrant, and a thread that finishes keeps what it holds.
- A step is an error if it unlocks, or waits on a condvar with, a lock that its thread doesn't hold, puts a counter outside -999 to 999, or gives a semaphore more than 999 permits.
- A step that's an error is never taken, and its thread doesn't count as stuck. The search goes on through the other orderings, and reports the shortest deadlock among them. If there's none, it shows the error and says it's inconclusive.
- `break` is a step. Going round a `loop` isn't, so a `loop` can't be empty.
- In any state that has threads stuck for good and isn't a deadlock, the explanation is headed "Stuck for good". It begins by naming all of them and no others, in the order of the threads.
- A helper whose next step is an error has neither finished nor is waiting, so it counts as help. So does a sleeper that's ready to wake.
- A thread can be stuck for good from the start, which is reported as "after 0 steps".
- The explanation names a cycle only if it's made of locks. A wait to relock is a wait for a lock.
- A sleeper's explanation names every thread that notifies its condvar anywhere, even one that has finished, or the sleeper itself. Its line number is that of the `wait`.
- It adds "The notify at step N woke nobody." if that condvar's latest `notify` or `notify_all`, up to the step shown, was lost, even if that was before this sleep.
- Shared lists the condvars after the counters. A sleeper that's ready to wake counts as asleep until it takes its wakeup.
- If a column has no room for all of the next instruction, the wait or what's held, each keeps at least a row, and what's cut ends in "…". That needs columns at least five rows high, so a very short terminal leaves some out.
- Shared values and holdings that don't fit end in "…". A larger terminal shows them, and no key lists them.
- A thread's name that's cut in the history comes after the thread's number, as in "#6 philosop…".
- Blocks can nest about 1,000 deep.
- The report on a comment that could hide a line points at the first character that may end it, and says "only a line feed can end a comment".
- A mistake's report quotes at most 70 columns of its line, around the mistake.
- A reload takes the steps again by their threads' numbers, even if they now run other instructions. The first that can't be taken is set aside, with all that follow it. If the step that was shown is gone, the last that's left is shown.
- If the history shrank, the bottom line adds how many steps it just lost, as in "Reloaded, at step 0 of 0. Dropped 3 steps, since step 1 can't be taken now." If it grew, it adds how many came back, as in "Reloaded, at step 1 of 8. Brought back 7 steps." It never counts those that stay aside.
- If the history has steps and did neither, it adds "The model changed, so these steps may differ." after just the edits that wouldn't keep a verdict. So reordering declarations can give that warning, and writing `n += 1` as `n = n + 1` doesn't.
- Loading a schedule forgets the steps that were set aside, even if it's the one that was already shown. A step that's refused or repeated doesn't, and nor does a search that loads nothing.
- If a reload leaves no thread with the chosen one's number, the last thread is chosen.
- A reload keeps the verdict, or the running search, if only names, `work` labels, comments or layout changed. Any edit to the instructions, the starting values or the number of things declared starts a new search in its place, even after a cancel.
- That new search leaves the history and the chosen thread alone, unless it replaces a running one that `s` asked for, or `s` is pressed while it runs.
- Opening an example drops the steps, the search and its verdict, and so does a reload while an example is shown.
- A reload that fails changes nothing, and one that has waited 2 seconds for a pipe fails.
- In the "Not reloaded" box, `r` closes it and reloads as usual. If that fails, the box shows the new report from its top, even if it's the same one. The help and the menu of examples ignore `r`.
- The program exits with 1 if it can't use the model or the terminal, 2 for a wrong command line, and 130 after Ctrl-C.
