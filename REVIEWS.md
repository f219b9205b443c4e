# Reviews

## 2027-01-06, of 78235d9

I found one bug, which is about time. I saw no wrong verdict and no panic.

### Bug: searching again takes minutes when a long schedule is shown

Use this file, with 30 workers, w1 to w30. main forgets to set `done`.

    semaphore slot = 1
    counter i, j, done
    thread main { while i < 350 { j = 0; while j < 999 { wait slot; j += 1; signal slot }; i += 1 } }
    thread w1 { await done == 1 }
    …
    thread w30 { await done == 1 }

Press `s`. After 5 seconds it says "Deadlock in 1,400,001 steps", which is within the default limit. Add `; work` after w1's `await`, and press `r`.

- **Right:** the same verdict in about 5 seconds, since the search covers just as many states.
- **Seen:** that verdict after **179 seconds**.

A second `s`, with no edit, is as slow. These are one run each:

| Workers | Rounds of `i` | Steps | First `s` | Second `s` |
|-|-|-|-|-|
| 16 | 400 | 1,600,001 | 3.8 s | 102 s, or 3.5 s if Home is pressed first |
| 8 | 499 | 1,996,001 | 3.7 s | 60 s |
| 30 | 100 | 400,001 | 1.4 s | 19 s |
| 30 | 10 | 40,001 | 0.1 s | 0.3 s |

### For the owner to decide

Each of these is as README.md or NOTES.md says, but could hurt a user. The first three use this file:

    mutex a, b
    thread one { lock a; lock b; unlock b; unlock a }
    thread two { lock b; lock a; unlock a; unlock b }

1. **Should undoing an edit bring back the steps that it dropped?** Press 1 four times, and 2 four times. Mistype one's `lock b` as `lock a`, and press `r`, which says that it dropped 7 steps. Mend the file and press `r`, and it's still at step 1 of 1. A file that's cut short between two threads loses steps in the same way.
2. **Should `r` warn when the steps that it keeps now do something else?** Press `s`, add `thread logger { loop { work } }` above one, and press `r`. The steps pass to logger and one, and it says only "Reloaded, at step 2 of 2." The screen then has both "a thread can be stuck for good after 2 steps" and "No thread is waiting." Nothing says that those aren't the verdict's two steps, which `l` loads.
3. **Should steps taken by hand be recoverable?** Take the same eight steps as in 1, and press `s`. The deadlock's two steps replace them, and no key brings them back.
4. **Should the verdict warn of a busy wait?** This is "Free of deadlock", though after the keys 1 and 2 both threads spin forever. The help and README.md say to write `await`, but the verdict doesn't.

       counter x, y
       thread one { x = 1; while y == 1 { work }; x = 0 }
       thread two { y = 1; while x == 1 { work }; y = 0 }

5. **Should "about a gigabyte" count the history too?** A model with 19 threads, locks and other things in all, and a deadlock in 1,981,982 steps, peaked at 0.6 GB. It reached 1.1 GB after a small edit and `r`, and 1.4 GB after an edit that added 30 threads.

Earlier tickets settled three other gaps, which behave as README.md says: a helper that runs but never helps, no spurious wakeups, and whose permit a signal returns.

### What I tried

All of it was typed into the built program, on a pseudo-terminal.

- The ticket's seven cases.
- 844 random models that use every statement, with 40 random keys each and 3,852 reloads in all, after renames or real edits. The verdicts, counts of states, places, permits, counters, headings and whether there's an "Also" line all matched an interpreter that I wrote separately, and no thread's old name was left on the screen.
- Reloading a file that's empty, missing, cut short, wrong, behind a link or a spent pipe, and reloading during a search or a replay. Closing a dialog with Esc while a search runs.
- CRLF, a byte order mark, code and escape codes in comments, and an empty thread. Text that isn't UTF-8, a huge number, 5,000 nested blocks and a model on standard input are refused with a message. So is `x - -1`, which README.md doesn't promise.
- 2,500 random keys while resizing between 1 and 300 columns, and 1 and 100 rows. Scrolling through the explanation of 40 philosophers.
- Searches up to the default limit, and schedules of up to 2 million steps.

## 2027-01-06, a second review, of cfd1c21

I found no new bug. The code is as it was for the review above, so its bug and its questions still stand.

Whoever fixes that bug should also try stepping. In its model, with one worker, each `b` at step 1,400,001 takes 0.1 s, and 100 of them typed together took 11.5 s.

### For the owner to decide

No rule forbids any of these, but each could hurt a user. The first two use this file:

    mutex a, b
    thread one { lock a; lock b; unlock b; unlock a }
    # the other order
    thread two { lock b; lock a; unlock a; unlock b }

1. **Should a lone carriage return end a comment, or be refused?** If the comment's line ends in CR alone, thread two is read as part of the comment. `s` then says "Free of deadlock", in place of "Deadlock in 2 steps", and the only sign is the missing column. Such files are rare.
2. **Should `r` work while "Not reloaded" is shown?** Add a last line `}`, and press `r`. Mend the file, and press `r` again. The key is ignored and the old mistake stays on the screen, so it looks as if the mended file was refused. Esc has to come first.
3. **Should canceling a second search bring back the first one's verdict?** In a model whose search lasts long enough to cancel, press `s`, wait for the verdict, and press `s` and Esc. "Deadlock in 14 steps" became "Inconclusive: canceled", though the model hadn't changed and its deadlock was still shown.
4. **Do models with hundreds of threads have to be quick?** In a ring of N threads and N semaphores, each thread waits on its own and signals the next, and one permit goes round 100 times. The first `s`, with no history, took 1 s for 100 threads (20,201 steps) and 8 s for 200 (40,201 steps). For 500, it took 95 s to reach the limit of 78,354 states. I didn't count that as a bug, since SPEC.md speaks of "a few short threads".
5. **Should the menu of examples follow the choice in a short terminal?** At 80 by 12, press `e`, and ↓ ten times. nested-monitor is chosen, and Enter opens it, but it's out of sight. README.md recommends 24 rows.

### What I tried

All of it was typed into the built program, on a pseudo-terminal.

- The words on the screen, for 1,000 random models without branches, with up to 80 random steps and moves through the history in each. After every key, I compared the whole explanation, Shared, the history's current line, and each column's next instruction, wait and holdings with an interpreter that I wrote. That covers stuck threads, cycles, errors, line numbers, who holds a permit, who may wake and which notify was lost. The only differences were six history lines that were rightly cut with "…", each of which ended its run.
- Searching all 11 examples, and playing, pausing and resuming a replay.
- Limits just below, at and above a model's number of states, and wrong command lines.
- 26 likely slips and oddities, such as `x++`, `while true`, a `{` on its own line, and a file that ends inside a statement.
- File names with an escape code, a newline, wide characters or bytes that aren't UTF-8.
- Function keys, arrows with modifiers, other terminals' codes for Home and End, control keys and a paste.
- `q`, Ctrl-C, four signals and closing the terminal, each during a search. All ended it at once.
- Holdings and shared values that don't fit, and paging the explanation in small terminals.
- Searches of up to 100 philosophers, of 300 locks, and in a terminal of 400 by 120. None took over 9 s, or much over 0.5 GB.
