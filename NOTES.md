# Notes

## Open questions
- **Is it a deadlock when two threads are stuck and a third loops forever?** SPEC.md asks for "none able to move", so it isn't, and neither is a loop that spins on a counter.
- **What if a model has a bug of another kind,** such as unlocking a lock that the thread doesn't hold? SPEC.md is silent. That step is an error: it's never taken, and its thread doesn't count as stuck. The search goes on through the other orderings, and reports the shortest deadlock among them. If there's none, it shows the error and says it's inconclusive.

## Rules that must always hold
1. A deadlock that I'm shown is real: its schedule runs from the start, and ends with some thread unfinished and none able to move.
2. No shorter schedule from the start reaches a deadlock.
3. My model is called free of deadlock only after every reachable state has been covered.
4. A search that I cancel, or that hits its limit, says it's inconclusive.
5. Stepping backward puts everything back exactly as it was.
6. Locks and semaphores work as mine do: no thread takes or frees a lock that another holds, or gets a permit that isn't there.
