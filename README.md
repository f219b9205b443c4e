# Thread Deadlock Explorer

Step a small model of concurrent threads by hand, or search every ordering for the shortest route to deadlock. Each thread has a column with its next instruction, what it holds and what it's waiting for. When a search finds a deadlock, it loads that schedule and explains who is stuck on what.

    stet build                                 # writes tmp/main
    tmp/main                                   # the dining philosophers. Press s to search
    tmp/main --example transfers               # two bank transfers. Press 1, then 2
    tmp/main --example lost-wakeup             # a condition variable. Press s
    tmp/main examples/buffer.threads           # a model in a file
    tmp/main --limit 100 -e philosophers-fixed # a search gives up at 100 states

It's best in a terminal of 80 by 24 or more.

| Key | What it does |
|-|-|
| 1 to 9 | Steps that thread |
| ← →, then Enter or Space | Chooses any thread, and steps it |
| ↑ or b, ↓ or f | Steps backward or forward. Home and End go all the way |
| p | Plays the steps, until the next key |
| s, Esc | Starts or cancels a search |
| l | Loads the search's schedule again |
| a | Loads the schedule of the "Also" line below the verdict |
| Page Up, Page Down | Scrolls the explanation |
| e | Opens an example, and starts afresh |
| r | Reads the file again, and keeps your steps, your place and the verdict |
| ?, q | Shows help, or quits |

## Reading the file again

Press `r` after an edit. It keeps the history, with the steps that lie ahead, the step that's shown and the chosen thread. Each step belongs to the thread with the same number, so you can rename a thread. The screen uses the new names and line numbers, and the bottom line says where you are.

- **If only names, comments or layout changed,** the verdict and its "Also" line stay too, and a search that's running goes on.
- **If the model itself changed,** the steps are kept up to the first that can't be taken now. They may now do something else, and the bottom line warns of that, unless it has steps to report as dropped or brought back. The old verdict may no longer be true, so a new search starts by itself. It leaves you where you are, and `l` and `a` load what it finds. If you were still waiting for a search that you started with `s`, that starts over, and loads its schedule as usual.

Steps that can't be taken now are set aside. Each later reload tries them again, in order, after the history's last step, so mending a typo brings them back. They then lie ahead, and your place doesn't move. They're forgotten only when you take a step that changes the history's steps, load a schedule by `s`, `l` or `a`, or open an example.

If you hadn't searched, `r` starts no search. A reload that fails changes nothing, and shows why under "Not reloaded", where `r` tries again. If an example is on the screen, `r` opens your file afresh.

## Writing a model

    # The consumer takes the lock before it waits, so the producer can't get in.
    mutex queue
    semaphore items = 0
    counter sent = 0

    thread producer {
      while sent < 3 {
        lock queue
        sent += 1
        unlock queue
        signal items
      }
    }

    thread consumer {
      lock queue
      wait items
      unlock queue
    }

Declare each name above the threads that use it. One declaration can list several, as in `mutex a, b`. A statement ends at the end of its line or at a `;`.

A comment runs from `#` to the next line feed, so lines can end in LF or CR LF. Editors disagree on whether a carriage return, vertical tab, form feed, U+0085, U+2028 or U+2029 ends a line. So a file is refused if a comment has one of those, and then anything but spaces, tabs or more of those.

| Statement | What it does |
|-|-|
| `lock m` | Waits until nobody holds the mutex, and takes it |
| `unlock m` | Frees it |
| `wait s` | Waits for a permit, and takes it |
| `signal s` | Adds a permit |
| `wait c, m` | Frees the mutex, sleeps on the condvar until it's notified, and retakes the mutex |
| `notify c`, `notify_all c` | Lets one of the condvar's sleepers wake, or all of them |
| `n = a + 1 - b`, `n += 1`, `n -= 1` | Sets a counter, which stays between -999 and 999 |
| `await CONDITION` | Waits until the condition holds |
| `work`, `work eat` | Takes a step that does nothing |
| `if TEST { … } else if TEST { … } else { … }` | Branches |
| `while TEST { … }`, `loop { … }`, `break` | Loops |

A condition compares sums with `==`, `!=`, `<`, `<=`, `>` or `>=`, and joins those with `and` and `or`, of which `and` binds more tightly. A test is a condition, or `trylock m`, which takes the mutex if it's free.

Apart from `wait c, m`, each statement, and each test, is one indivisible step. To model a race inside `n += 1`, write `copy = n` and then `n = copy + 1`.

A deadlock is when some thread is unfinished and **none** can move. A thread that spins in a loop is moving, even if others are stuck for good, so write a busy wait as `await`.

## Condition variables

    mutex m
    condvar c
    counter n
    thread waiter { lock m; while n == 0 { wait c, m }; unlock m }
    thread sender { lock m; n = 1; notify c; unlock m }

`wait c, m` takes three steps, which the history shows like this:

1. **sleep c.** The thread frees m and falls asleep on c, indivisibly. It's an error unless it holds m.
2. **wake c.** It waits for a wakeup that it may take, takes the oldest such, and is no longer asleep.
3. **relock m.** It retakes m as `lock m` would, with no priority.

`notify c` needs no lock. If c has more sleepers than untaken wakeups, it adds one, and otherwise it's lost. Any thread that's asleep on c at that moment may take that wakeup, but only during that same sleep. Each is shown as "ready to wake", so you choose who wakes by stepping it, and a search tries every choice. `notify_all c` adds such wakeups until there's one per sleeper, and is lost if it adds none.

**Nobody wakes spuriously.** Real threads can, so real code needs a `while` around its wait, even if a model is fine with an `if`.

`condvar`, `notify` and `notify_all` can also be used as names. The examples lost-wakeup, notify-one and nested-monitor each show a common mistake.

## What a search finds

Every kind of wait is judged. A waiting thread's **helpers** are:

- for a lock, or to relock one, its holder
- for a permit, the threads that signal that semaphore anywhere in their code
- for a wakeup, those that notify that condvar anywhere, in either way
- for an `await`, those that set any counter that it names, anywhere.

The threads that are **stuck for good** are the largest group of waiting threads in which every helper of each has finished, or is in the group. That includes a thread that waits for a lock that it holds, and a worker left idle once its producers have finished. Unless that's a deadlock, the explanation is headed "Stuck for good", and names those threads.

A helper that can still run counts as help, even if it never gives any. So a model that's "Free of deadlock" may still have a thread that waits forever while its helper runs.

| The verdict begins | When |
|-|-|
| Deadlock | Some schedule reaches one |
| Inconclusive: the model has an error | None does, but one reaches an error, such as a wrong `unlock` |
| No deadlock, but a thread can be stuck for good | None reaches either, but one leaves a thread stuck for good |
| Free of deadlock | No reachable state has any of the three |
| Inconclusive: stopped, or canceled | The search ended before it could tell |

The first three load their shortest schedule. If a search met an error before a deadlock, its limit or a cancel, an "Also" line below the verdict says so, and `a` loads it. After the limit or a cancel, if it met no error, that line tells of a thread that it met stuck for good.

## Who holds a permit

A model can't always say whose permit a signal returns, so the columns and the explanations follow a convention. It has no effect on who can move, or on what a search finds.

- A `wait` gives its thread one permit to hold.
- A `signal` gives back the signaling thread's own oldest permit of that semaphore.
- If that thread holds none, it gives back the one that has been held longest, whoever has it.
- If nobody holds one, it only adds a free permit, and makes no difference to how a later `wait` is shown.

Permits are shown as held only where every thread that signals the semaphore also waits on it, so those that a producer sends to a consumer aren't.

## What's proved

These hold for every model. They're about its instructions once it has been read, and say nothing about a run that crashes or runs out of memory. A step that's an error, such as unlocking a lock that the thread doesn't hold, is never taken, so they say nothing about what would come after one. That each key but `s` asks for the right thing, and that the result is drawn, is only tested.

**Models and steps**
- No model, whatever it was read from, names a lock, semaphore, condvar or counter that it doesn't have, or jumps out of a thread. Working out a step never crashes in any state that can be reached, so the claims below leave out no schedule.
- A run starts with every thread at its first instruction, every lock free, and the model's starting numbers.
- A thread can step exactly when it's unfinished, doesn't have to wait, and wouldn't make an error. Sums, comparisons, `and` and `or` are worked out correctly.
- A step does what the table of statements says, and moves its thread to that instruction's next one, or to its other one if a test fails. It moves no other thread, and leaves every other lock, semaphore and counter, and every other condvar's wakeups, alone.
- No step takes or frees a lock that another thread holds. A thread gets past `lock` or a relock only by taking a free lock, and past `wait s` only by taking a permit. Only `signal` makes a permit, and only `wait s` uses one up.

**Condition variables**
- In every schedule, a sleeper wakes only if another thread has notified its condvar during that sleep.
- A `notify` adds one wakeup if there are more sleepers than untaken wakeups, and otherwise none. `notify_all` adds the difference, and nothing else adds any. Each thread that wakes leaves fewer, so one `notify` wakes at most one thread.
- After a notify that isn't lost, any one of that condvar's sleepers can wake next. So the schedules that the search's claims are about have every choice of who wakes.
- A thread holds m once it has taken the three steps of `wait c, m`, whatever the others do meanwhile. That relies on the check of each wait, below.

**Threads that are stuck for good**
- The threads that it finds stuck for good in a state are exactly those that fit the definition above, in the order of the threads.
- Such a thread stays stuck, whatever it waits for, and takes no step, in every schedule that goes on from there.

**The search**
- A deadlock's schedule runs from the start to a state in which some thread is unfinished and every unfinished one has to wait. No shorter schedule reaches such a state, and nor does one of the same length that comes earlier in the order of the threads.
- It calls a model free of deadlock only when it has found every reachable state, and none is a deadlock, or has a thread that's stuck for good or whose next step is an error.
- An error's schedule runs from the start to a state in which some thread's next step is an error. It's the verdict only if no schedule reaches a deadlock.
- A thread stuck for good is the verdict only when it has found every reachable state, and none has a deadlock or an error. Its schedule runs from the start to a state that has such a thread.
- When a verdict says "Deadlock in N steps" or "No deadlock in under N steps", and fewer than N steps reach an error, an error is kept for the "Also" line. After the limit or a cancel, the same goes for a thread stuck for good, unless an error is kept instead. A deadlock never keeps a stuck thread, and the other verdicts keep nothing.
- The schedule of an error or a stuck thread, in a verdict or beside it, does lead to one. It's a shortest, and of several, the first in the order of the threads.
- It stops at its limit only when it has that many states, and never keeps more. If it's given time and isn't canceled, it ends.
- A canceled search is inconclusive, though it may have an "Also" line, and it never goes on from where it stopped. "No deadlock in under N steps" is true, after a cancel or the limit.
- The verdict, and what's kept for its "Also" line, are always true of the model that's open, even if they were found before a reload.
- `s` starts a search, or takes over the one that's running. That search loads its verdict's schedule as soon as it ends, whatever steps and reloads came between. Any other search leaves the history and the chosen thread alone.

**Reading the file again**
- If the model that's read is the same, apart from its names, line numbers and the text in its columns, then every step, your place and the verdict or the running search are kept. It's only tested that a file with new names, comments or layout is read as such a model.
- After any edit, the steps and then those that were set aside are taken in order, up to the first that the new model can't take, and the rest are set aside. They're kept by their threads' numbers, so they may now run other instructions, and needn't be the verdict's schedule.
- After any series of edits, going back to the same model restores exactly the steps that it had.
- A step forgets those that were set aside exactly if it changes the history's steps. Loading a schedule forgets them, and moving through the history doesn't. It's only tested that the other keys leave them alone.
- Your place and the chosen thread stay, if they're still there, and there's a search or a verdict exactly if there was one.
- The model that's open afterward is the one that was read. If an example was on the screen, no step or verdict is kept.

**The history and the screen**
- At every point in the history, the locks, permits, counters and threads' positions are exactly what the steps up to there lead to. A step and then a step back leave them as they were.
- At every point in the history, however it was reached, who holds each permit and which notify was the latest are just what comes of going through the steps up to there from the start. Whose permit a signal gives back is only tested.
- The verdict's line opens with "Inconclusive" after a cancel, the limit or an error, and with "Deadlock" and the schedule's length, or "at the start", after a deadlock. It says "Free of deadlock" for that verdict, and for no other. For a stuck thread it opens with "No deadlock, but", and ends with the schedule's length.
- The explanation is headed "Deadlock" only at a deadlock, and "Stuck for good" only in another state that has a thread stuck for good.
- Where a semaphore's permits are shown as held, the number counted as held and the number that are free add up to its starting number, plus one for each signal given while none was held. That's so at every point in the history.

## What's checked as it runs

- A schedule is stepped through again each time that it's loaded, and the program stops if a step can't be taken.
- As a model is read, the first step of each `wait c, m` is checked to lead to its other two.
- Indexes and sums that the compiler couldn't prove safe are checked too.

## What's only tested

- That a model is read as it was written: which instruction each statement becomes, which of the jumps that are in range it gets, and the error messages. Random models that use every statement and operator, with values at the limits, are compared with a separate, plain interpreter, both step by step and by their verdicts.
- That a comment which could hide a line is refused. Every mix of up to four line enders, blanks and other characters is tried.
- That a thread which wakes takes just one wakeup, the oldest that it may, and leaves the rest to those who may take them. A state only keeps how many each sleeper may take, and the plain interpreter keeps a list of each wakeup's takers.
- That Shared shows the sleepers and wakeups that were counted, and which notify is said to have woken nobody.
- The words that describe an error, and that the explanation names the stuck threads that were found.
- The words of the "Also" line, that it's drawn, and that `a` and `l` load their schedules.
- That a search goes on by itself, that Esc cancels it, that it gets the limit that was asked for, and that the verdict's text is drawn where it can be read.
- That a search which reached an answer is never reported as canceled or at its limit, and the number of states that's shown.
- Which semaphores' permits are shown as held, who holds each one, and that the columns show all that were counted, or end in "…". Random models are stepped backward and forward, and compared with a plain list of holders, and so are histories of over 10,000 steps.
- That after a reload the screen has only the new file's names and line numbers, what the bottom line says, and that a reload that fails changes nothing. Random models are renamed and reloaded, and compared with the same keys on a file that always had those names. Random keys and edits are compared with a plain list of steps.
- That `r` under "Not reloaded" does just what Esc and then `r` do.
- That a long history doesn't slow stepping or searching. The built program is timed with up to 1,400,001 steps.
- Everything else on the screen: the other keys, the columns, the list of steps and the explanations.
