# Thread Deadlock Explorer

This is a terminal program for a programmer who suspects a locking bug. You write a few short threads in a text file, and then step them by hand, or have the program search every ordering for the shortest route to deadlock. When it finds one, it loads those steps, which are called a schedule, and explains who is stuck on what.

## Finding a deadlock

Save this model as pair.threads. Its two threads take the same locks in opposite order.

    mutex a, b
    thread one { lock a; lock b; unlock b; unlock a }
    thread two { lock b; lock a; unlock a; unlock b }

Build the program and open the file, in a terminal of at least 80 by 24 if you can.

    stet build
    tmp/main pair.threads

Each thread has a column with its next instruction, what it holds and what it's waiting for. Press `s` to search, and this verdict appears:

    Deadlock in 2 steps, and no shorter schedule has one.

The explanation above it says why:

    Cycle: one → two → one
    one waits for b, held by two (line 2).
    two waits for a, held by one (line 3).

Press `b` twice to go back to the start, and then `1` and `2` to take those steps yourself. Press `q` to quit.

With no file, the program opens the dining philosophers. `--example transfers` opens another built-in model, and `e` lists them all.

## Keys

| Key | What it does |
|-|-|
| 1 to 9 | Steps that thread |
| ← →, then Enter or Space | Chooses any thread, and steps it |
| ↑ or b, ↓ or f | Steps backward or forward. Home and End go all the way |
| p | Plays the steps, until the next key |
| s, Esc | Starts or cancels a search |
| l | Loads the verdict's schedule again |
| a | Loads the schedule of the "Also" line below the verdict |
| Page Up, Page Down | Scrolls the explanation |
| e | Opens an example, and drops the steps, the search and its verdict |
| r | Reads the file again, and keeps what it can of your work |
| ?, q | Shows help, or quits |

After you step back, repeating the next step keeps the steps ahead, and any other step drops them.

## Writing a model

Declare each name above the threads that use it, as in `mutex a, b`, `semaphore seats = 4`, `condvar c` or `counter n = 0`. A statement ends at the end of its line or at a `;`.

| Statement | What it does |
|-|-|
| `lock m` | Waits until nobody holds the mutex, and takes it |
| `unlock m` | Frees it |
| `wait s` | Waits for a permit, and takes it |
| `signal s` | Adds a permit |
| `wait c, m` | Frees the mutex, sleeps on the condvar until it's notified, and retakes the mutex |
| `notify c`, `notify_all c` | Lets one of the condvar's sleepers wake, or all of them |
| `n = a + 1 - b`, `n += 1`, `n -= 1` | Sets a counter |
| `await CONDITION` | Waits until the condition holds |
| `work`, `work eat` | Takes a step that does nothing |
| `if TEST { … } else if TEST { … } else { … }` | Branches |
| `while TEST { … }`, `loop { … }`, `break` | Loops |

A condition compares sums with `==`, `!=`, `<`, `<=`, `>` or `>=`, and joins those with `and` and `or`, of which `and` binds more tightly. A test is a condition, or `trylock m`, which takes the mutex if it's free.

Apart from `wait c, m`, each statement and each test is one indivisible step, and that includes `break`. Going round a `loop` isn't a step, so a `loop` can't be empty. To model a race inside `n += 1`, write `copy = n` and then `n = copy + 1`. Locks aren't reentrant, and a thread that finishes keeps what it holds.

A step is an **error** if it unlocks, or waits on a condvar with, a mutex that its thread doesn't hold, or if it takes a counter or a semaphore past its limit. Such a step is never taken, and its thread doesn't count as stuck.

A comment runs from `#` to the next line feed, so lines can end in LF or CR LF. Editors disagree on whether a carriage return, vertical tab, form feed, U+0085, U+2028 or U+2029 ends a line. So a file is refused if a comment has one of those, and then anything but spaces, tabs or more of those.

### Condition variables

`wait c, m` takes three steps, which the history shows like this:

1. **sleep c.** The thread frees m and falls asleep on c.
2. **wake c.** It waits for a wakeup that it may take, and takes the oldest such.
3. **relock m.** It retakes m as `lock m` would, with no priority.

`notify c` needs no lock. If c has more sleepers than untaken wakeups, it adds one, and otherwise it's lost. Any thread that's asleep on c at that moment may take that wakeup, but only during that same sleep. Each is shown as "ready to wake", so you choose who wakes by stepping it. `notify_all c` adds wakeups until there's one per sleeper, and is lost if it adds none.

Nobody wakes spuriously. Real threads can, so real code needs a `while` around its wait, even if a model is fine with an `if`. The examples lost-wakeup, notify-one and nested-monitor each show a common mistake.

### Who holds a permit

A model can't always say whose permit a signal returns, so the screen follows a convention, which has no effect on who can move. A `wait` gives its thread one permit to hold. A `signal` gives back its own thread's oldest permit, or else the one that has been held longest. If nobody holds one, it only adds a free permit. Permits are shown as held only where every thread that signals the semaphore also waits on it.

## What a search finds

A search always begins at the start, and you can go on stepping while it runs.

| The verdict begins | When |
|-|-|
| Deadlock | Some schedule reaches one |
| Inconclusive: the model has an error | None does, but one reaches an error |
| No deadlock, but a thread can be stuck for good | None reaches either, but one leaves a thread stuck for good |
| Free of deadlock | No reachable state has any of the three |
| Inconclusive: stopped, or canceled | The search ended before it could tell |

The first three replace your steps with their shortest schedule. If a search met an error before a deadlock, its limit or a cancel, an "Also" line below the verdict says so. After the limit or a cancel, if it met no error, that line tells of a thread that it met stuck for good.

A **deadlock** is when some thread is unfinished and none can move. A thread that spins in a loop is moving, so write a busy wait as `await`.

The threads that are **stuck for good** are the largest group of waiting threads in which every helper of each has finished, or is in the group. A lock's helper is its holder. For any other wait, the helpers are the threads that signal that semaphore, notify that condvar, or set a counter that the `await` names, anywhere in their code. A helper that can still run counts as help even if it never gives any, so a model that's "Free of deadlock" may still have a thread that waits forever.

## Reading the file again

Press `r` after an edit. It keeps your steps, your place among them and the chosen thread. Steps go by their threads' numbers, so you can rename a thread.

If only names, `work` labels, comments or layout changed, the verdict or the running search stays too. If the model itself changed, a new search starts in its place, if you had searched. That one leaves you where you are, unless you were still waiting for a search that you started with `s`, or you press `s` while it runs.

The first step that can't be taken now is set aside, with all that follow it. Each later reload tries them again, so mending a typo brings them back, ahead of your place. They're forgotten when you take a step that changes the history's steps, load a schedule or open an example.

A reload that fails changes nothing, and shows why under "Not reloaded", where `r` tries again. If an example is on the screen, `r` opens your file afresh.

## Limits

- A search stops at 2,000,000 states, or at the number that you give with `--limit`. To keep a search under about a gigabyte, the default is lower for a model with more than 20 threads, locks, semaphores, condvars and counters in all. In a model with a condvar, each thread counts twice.
- A counter stays between -999 and 999, and a semaphore has at most 999 permits.
- Blocks can nest about 1,000 deep.
- A reload fails once it has waited 2 seconds for a pipe.

The program exits with 1 if it can't use the model or the terminal, 2 for a wrong command line, and 130 after Ctrl-C.

## What's proved

These hold for every model once it has been read, unless the program crashes or runs out of memory. `stet prove --list-claims` prints the exact claims.

- **Steps do what their statements say,** and change nothing else. No thread takes or frees a lock that another holds, or gets a permit that isn't there.
- **A sleeper wakes only by a notify** given during that sleep, and one `notify` wakes at most one thread. Unless that notify is lost, any of the sleepers can be the one.
- **A deadlock is real,** and no shorter schedule reaches one. The same goes for an error or a thread stuck for good, in a verdict or for the "Also" line. Of several shortest schedules, you get the first in the order of the threads.
- **Each of the first four verdicts is true** of the model that's open, and so is "No deadlock in under N steps". The verdict's line opens with the right verdict, and with "Inconclusive" after a cancel or the limit.
- **A search ends** if it's given time, and never keeps more states than its limit. One that `s` asked for loads its schedule, and any other leaves your steps alone.
- **The threads found stuck for good** are exactly those that fit the definition, and they never step again. The explanation is headed "Deadlock" or "Stuck for good" only when that's so.
- **Stepping backward restores the state exactly.** The state and who holds each permit depend only on the steps up to your place. Where permits are shown as held, none is counted twice or lost.
- **A reload loses none of your file's steps.** It keeps those that still run, and going back to the same model restores the rest. A verdict that it keeps is true of the new model.

Three things are checked as the program runs, and stop it if they fail: that a loaded schedule can be taken, that `wait c, m` was read as its three steps, and any index or sum that isn't proved safe.

## What's only tested

- Reading a model is tested, with its error messages and the refusal of a comment that could hide a line. Random models are compared with a separate, plain interpreter, step by step and by their verdicts.
- Which wakeup a thread takes, which permits are shown as held and whose permit a signal gives back are compared with plain lists.
- It's tested that a file with only new names, comments or layout is read as the same model, and that a reload that fails changes nothing.
- It's tested that a search goes on by itself, gets the limit that you asked for, and is never reported as canceled or at its limit once it has an answer.
- It's tested that each key but `s` asks for the right thing, and that the verdict is drawn where it can be read. The rest of the screen is tested too: the columns, the shared values, the history, the explanation's words, the "Also" line, the counts of states and the bottom line.
- The built program is timed with up to 1,400,001 steps, to show that a long history doesn't slow stepping or searching.
