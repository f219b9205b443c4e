# Notes

## Open questions
- **Should a search mention an error that it met, if it also finds a deadlock, hits its limit or is canceled?** Today it doesn't. In a large model, a wrong `unlock` in the second step goes unreported, and the verdict is only "No deadlock in under 1,413 steps", which leaves out all that would follow that step. It could name the error too, and let `l` load it.
- **Should there be a way to read what doesn't fit?** In 80 by 24, about 17 shared values or 6 long lock names in a column are shown, and then "…". Only a larger terminal shows the rest. A key could list them all in a dialog.

## Rules that must always hold
1. A deadlock that I'm shown is real: its schedule runs from the start, and ends with some thread unfinished and none able to move.
2. No shorter schedule from the start reaches a deadlock.
3. My model is called free of deadlock only after every reachable state has been covered.
4. A search that I cancel, or that hits its limit, says it's inconclusive.
5. Stepping backward puts everything back exactly as it was.
6. Locks and semaphores work as mine do: no thread takes or frees a lock that another holds, or gets a permit that isn't there.
7. Where a semaphore's permits are shown as held, its held and free permits add up to its starting number, plus one for each signal given while none was held.
8. After stepping backward or forward, each thread is shown holding exactly what it held at that step.

## Other rules
- A search always begins at the start, whatever has been stepped by hand. Stepping still works while it runs, and a schedule that it finds replaces those steps.
- Of several shortest deadlocks, it reports the first in the order of the threads.
- The default limit is 2,000,000 states, and is lower for a model with more than 20 threads, locks, semaphores and counters in all, to stay under about a gigabyte.
- After stepping back, repeating the next step keeps the steps ahead, and any other step drops them.
- Locks aren't reentrant, and a thread that finishes keeps what it holds.
- A step is an error if it unlocks a lock that its thread doesn't hold, puts a counter outside -999 to 999, or gives a semaphore more than 999 permits.
- A step that's an error is never taken, and its thread doesn't count as stuck. The search goes on through the other orderings, and reports the shortest deadlock among them. If there's none, it shows the error and says it's inconclusive.
- `break` is a step. Going round a `loop` isn't, so a `loop` can't be empty.
- The explanation names a cycle only if it's made of locks.
- If a column has no room for all of the next instruction, the wait or what's held, each keeps at least a row, and what's cut ends in "…". That needs columns at least five rows high, so a very short terminal leaves some out.
- A thread's name that's cut in the history comes after the thread's number, as in "#6 philosop…".
- Blocks can nest about 1,000 deep.
- A mistake's report quotes at most 70 columns of its line, around the mistake.
- Opening an example or reloading the file drops the steps, the search and its verdict. A reload that fails changes nothing, and one that has waited 2 seconds for a pipe fails.
- The program exits with 1 if it can't use the model or the terminal, 2 for a wrong command line, and 130 after Ctrl-C.
