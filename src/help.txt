KEYS
  1-9          step that thread
  ← →          choose a thread, and step it with Enter or Space
  ↑ ↓  b f     step backward or forward. Home and End go all the way
  p            play the steps. Any key pauses
  s            search every ordering for a deadlock. Esc cancels
  l            load the search's schedule again
  a            load the error or stuck thread that it also met
  PgUp PgDn    scroll the explanation
  e            open an example
  r            read the file again. It keeps your steps, your place,
               the chosen thread and the verdict. If the model runs
               differently, it keeps the steps that still run, and
               repeats your search. From an example, it starts afresh.
               Steps that it drops come back once they run again,
               unless you take a new step or load a schedule
  q            quit

MARKS
  ▶ ready    ■ waiting    ! its next step is an error
  In the history, ✓ and ✗ show whether a test was true.

MODELS
  mutex a, b                   # declare locks
  semaphore seats = 4
  condvar changed
  counter n = 0, turn          # from -999 to 999
  thread worker {              # each statement or test is one step
    lock a; unlock a
    wait seats; signal seats
    lock a; wait changed, a; unlock a
    notify changed; notify_all changed
    n = turn + 1; n += 2; n -= 1
    await n > 0 or turn == 1 and n != 5
    if trylock b { work eat } else if n < 3 { work } else { n = 0 }
    while n < 9 { n += 1 }
    loop { break }
  }

A deadlock is when some thread is unfinished and none can move. A
thread that spins in a loop is moving, so write await for a busy wait.

wait c, m is three steps: free m and sleep, take a wakeup, relock m.
notify c adds a wakeup that any one thread now asleep on c may take, so
step the one that you want to wake. notify_all c leaves one for each.
Both are lost unless c has more sleepers than untaken wakeups.
