# Reviews

## 2027-01-09: after `size` and `--size` (26fb448)
One minor bug was found. No run panicked, hung, lost track of a shirt or gave more than was ordered.

### Bug: a command that's already waiting is only heard after the stations have fired
    printf 'size XL 30\nsize L 60\nsize M 60\nsize S 0\n' > changes
    tmp/main run jobs/wet-on-wet.job < changes

- **The right answer** is "size S is now 0", and 150 shirts with no S among them. All four lines are there before anything moves. The ticket and README.md say that a `size` takes effect before the stations next fire, and this is neither of README.md's two late cases.
- **The program** answers three lines, loads an S, and then says "size unchanged: S can't go below the 1 already good or on the wheel". It prints all 24 S, and ends with "Order filled" and 174 shirts. That happened in 30 runs of 30, and the refusal comes at `--speed 1` too. The same lines in reverse order give the right answer.
- With `halt` as the fourth line, a shirt is loaded and lost. The same lateness shows with five `size` lines that are sent while the program is suspended in a turn: three are made, and a shirt is loaded ahead of the other two.

### For the owner to decide
Each was seen, and none is counted as a bug.

1. **A count that's too low changes nothing** (the open question in NOTES.md). With jobs/wet-on-wet.job, `--size 30:M:0` is refused because 5 M are under way. All 48 are then printed, and it exits with 0. Typing the 5 from the refusal only works if no other M has been loaded meanwhile, so the operator has to pause first. Should the press set the lowest count by itself?
2. **`size M +2` sets the count to 2.** Someone who means "two more" cuts jobs/team-shirts.job from 5 M to 2. The answer does say "size M is now 2". Should a sign be refused?
3. **After Ctrl-D at a terminal, nothing that's typed is heard, and there's no warning.** `pause`, `size M 9` and `halt` got no answer, and the press ran to the end. NOTES.md says that the end of the input changes nothing. Should it say that commands are no longer read?
4. **The answer to a `size` can make a `halt` late.** With standard error full, the press waited to answer `--size 2:M:5`, and `halt` was typed during that wait. Once the answer was read, the stations fired once more, and the shirt that they loaded was lost. This is the late case that you accepted, but a `--size` can now bring it on with nothing else typed.
5. **Time spent suspended spoils nothing.** A wet shirt was held for 3 real seconds, which at the default speed is about 300 against a wet limit of 120, and counted as good. NOTES.md says so, and says the same of a stalled `--watch`. It would matter on a real press.
6. **A job file on standard input is read again as commands.** `run /dev/stdin --size 1:M:9 < jobs/team-shirts.job` says "size M is now 9", and then "size M is now 5", since the job's `size` lines look like typed ones.

### What else was tried
- 8,000 generated runs of the built program, against a separate model in Python. They mixed wet inks, wipes, small limits, faults, jams, pauses, stops and `--size`, with names such as `a:b`, `10,5`, `-x` and `stop`. Every `--watch` row, report, answer and exit code agreed.
- Typing `size` in a stroke, a turn, a pause, a jam and a wipe, next to `resume`, `stop`, `halt` or the end of the input, in two pieces, and behind a stalled `--watch`.
- Bad counts and `--size` forms, every size set to 0, tabs, CR LF, escape codes, bad UTF-8, and overlong lines that end in `resume`.
- Input that's closed, a folder, endless zeros, an endless `size M 6` or another run's `--watch`. Output and standard error that are closed or full, and standard error stalled for 65 s.
- Changes to an order for a billion at top speed, and a job with 20,000 sizes, which took 9 s.

### What's called proved
README.md's rule 12 said that each change which the controller takes gets one answer, with just the count that was asked for. That's proved of `change_size`, but not of the loop that feeds it. In a scratch copy, all 241 claims still held when that loop dropped changes during a stop, and when it halved each count. The tests caught both. README.md now calls that part only tested.

## 2027-01-09: a second look, at terminals, signals and job files (8178934)
One bug was found. The code hasn't changed since the review above, so its bug and its points still stand.

### Bug: under `| less`, a key can freeze the press, which then doesn't hear Ctrl-C
    tmp/main run jobs/wet-on-wet.job --watch | less

Run that at a terminal. Once the screen is full, press `j` a few times to scroll, and then Ctrl-C.

- **The right answer** is that the press runs on, and answers Ctrl-C with "stopping" and a normal stop. README.md says that Ctrl-C and SIGTERM do that, and NOTES.md that the press still takes commands when the reader of `--watch` falls behind. test/stall.sh names `| less` as that case. It's neither of README.md's two late cases, since the program isn't suspended and standard error can be written.
- **The program** stops dead in the middle of the order, with shirts on the wheel and no notice, though the pipe has room. Ctrl-C and SIGTERM got no answer in the 8 seconds that I waited, and were only heard when another key was pressed. It froze in 17 runs of 20, usually by the fifth key. With `< /dev/null` it didn't freeze in 3 runs of 20 keys each.

### For the owner to decide
Each was seen, and none is counted as a bug.

1. **Under `| less`, a typed `pause` doesn't pause.** The pager and the press share the keys. In 6 runs of 6 the press only gave its hint, and ran on. Should README.md warn against a pager?
2. **Ink can stay wet far past the wet limit while it rides.** In jobs/wet-on-wet.job, put the colors in the order black, blue, red and yellow, with only yellow dried. The first shirt's black is then wet for about 170 seconds on the press's clock, against a limit of 120, and the shirt counts as good. NOTES.md says that riding doesn't count. Should it, or should `plan` warn of such a job?
3. **Ctrl-C loses the report of a run that's piped.** With `run jobs/team-shirts.job | tee log`, it ends `tee` too. The press finishes its shirts, but the report is neither on the screen nor in the log, and nothing says so. The exit code was 1, as for any stop. Should the report go to standard error then?
4. **Ctrl-C in a shell's loop starts the next order.** In `for i in 1 2; do tmp/main run jobs/team-shirts.job; done`, the first order stops normally, and the second is then printed in full.
5. **A run in the background stops when you next type.** After `&`, or Ctrl-Z and `bg`, it ran until a line was typed at the shell, and then stood suspended until `fg`. That time counts toward no limit. Under `nohup` it ran to the end.
6. **Closing the terminal during a typed pause loses every shirt on the wheel,** 8 of them in jobs/team-shirts.job. NOTES.md says that the press halts then. Without a pause, it makes a normal stop and loses none.
7. **A second `--stop` replaces the first, with no warning.** `--stop 3 --stop 7` loads six shirts, and not two.

### What else was tried
- 3,000 runs of generated jobs, with `pause`, `resume`, `stop`, `halt`, `size`, signals and short suspensions at random real times, among faults, jams and wipes. No row came between "paused" and `resume`, no shirt was loaded after a stop's own stroke, and every shirt, count and exit code added up. Each job's `plan` agreed with a separate model.
- At a terminal: Ctrl-C, Ctrl-S, Ctrl-\ and a hang-up. Also `timeout`, output and notices in one file, and a full disk. A report that waited up to 12 s for its reader came whole, and so did one that waited through a signal or on a non-blocking pipe.
- Job files that are empty, doubled, Latin-1, UTF-16 or CR-only, or have `#` in a name or a count such as `1,000`, were refused. Limits of 0, the largest limits, cycles and seeds, and jams of 300 and 301 seconds gave the right answers.
- 1,001 stations, a plan of 100,000 laps, and a run with 300,000 losses, which took 34 s and 101 MB. `--fault-percent 10` lost as many shirts as it should.
- The 24 given cases pass. A run of 100,000 cycles with no change is no slower than before `size` was added.
