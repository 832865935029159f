# Shirt carousel

This command prints an order of shirts on a simulated screen printing press. The press has a wheel that carries the shirts past fixed stations, and each station prints a color, dries the ink or lets it cool. You describe the stations, the inks and the sizes that you want. The program works out how many laps each shirt needs, runs the press, and replaces any shirt that's spoiled. At the end it reports the good shirts by size, and every loss.

The press works in *cycles*. In each cycle, all the stations do their work at once, which is called a *stroke*. The wheel then turns by one station, as soon as every station is clear of it.

## Running an order
Build the program with `stet build`, which writes tmp/main. An order is described in a job file, such as this sample:

    $ cat jobs/team-shirts.job
    # The stations, in the order that a shirt passes them.
    station load
    station print white
    station dry
    station cool
    station print red
    station print black
    station empty
    station unload

    # The inks, in the order that they go on. Each is printed, dried, and then cooled for some stops.
    ink white cool 1
    ink red cool 0
    ink black cool 1

    # The shirts wanted.
    size S 3
    size M 5
    size L 4

`plan` shows where a shirt gets each step, if nothing disturbs it. Stations and cycles count from 1.

    $ tmp/main plan jobs/team-shirts.job
    Each shirt needs 3 laps.
      lap 1: print white at 2, dry at 3, cool at 4, print red at 5
      lap 2: dry at 3, print black at 6
      lap 3: dry at 3, cool at 4

`run` prints the order, which takes a few seconds. Here the options give station 2 a fault in cycle 3, and pause the press for 60 seconds in cycle 7. Each of those spoils a shirt, and both shirts are replaced.

    $ tmp/main run jobs/team-shirts.job --fault 3:2 --pause 7:60
    Each shirt needs 3 laps.
    Order filled after 53 cycles.

    size   wanted  good  lost  short
    S           3     3     1      0
    M           5     5     1      0
    L           4     4     0      0
    total      12    12     2      0

    lost shirt  size  cycle  station          cause
    #2          S         3  2 (print white)  station fault
    #5          M         7  3 (dry)          scorched under the heater

The program exits with 0 if the order was filled, 1 if it stopped short, 2 for a bad job or option, and 3 if the press halted.

## Options
Seconds are counted on the press's clock, here and in a job file. At the default speed, one real second is about 100 of them.

| Option of `run` | Effect |
|-|-|
| `--watch` | Prints the wheel after each cycle. `#7*` is a shirt that was just worked on, `#7` is riding past, `x` is spoiled, and `off` was unloaded. |
| `--speed N` | Runs up to N times as fast as a real press. The default is 100. |
| `--fault CYCLE:STATION` | Spoils the shirt that the station works on in that cycle, if there is one. |
| `--fault-percent N`, `--seed N` | Gives each station that chance of a fault whenever it works, up to 99. A seed always gives the same faults. |
| `--jam CYCLE:STATION:SECONDS` | Keeps the station from clearing for that long. |
| `--pause CYCLE:SECONDS` | Pauses for that long at the start of that cycle. |
| `--stop CYCLE` | Makes a normal stop at the start of that cycle. If it's given twice, the last one counts. |
| `--size CYCLE:NAME:COUNT` | Does the same as typing `size` at the start of that cycle. |

## Commands while it runs
Type one of these, and press Enter. A stroke or a turn that has begun always ends first. The answers come on standard error.

| Command | Effect |
|-|-|
| `pause` | Holds the press until you type `resume`. |
| `resume` | Lets the press go on. |
| `stop` | Makes a normal stop, which loads nothing new and finishes the shirts on the wheel. It doesn't lift a pause. Ctrl-C, SIGTERM and SIGHUP do the same. |
| `halt` | Ends the run, and loses the shirts on the wheel. A second Ctrl-C does the same. |
| `size NAME COUNT` | Sets how many of that size are wanted in all, from 0 to a billion. The report and the exit code go by the new count, and the job file isn't rewritten. |

A `pause` is answered at once with "pausing: wait until the press is still". **Don't reach in until it says "paused: the press is still".**

A `size` is answered with a line such as "size M is now 6", or with "size unchanged" and the reason. **A count can't go below the shirts of that size that are good or still unspoiled on the wheel,** since you'd get more than you ordered. The refusal says how many those are. A count with a sign, such as `+2`, is refused too.

## Writing a job file
Names are single words, and `#` starts a comment. A color may have several stations and several layers, but a size may only be listed once. If a limit or `wipe` is given twice, the last one counts. jobs/wet-on-wet.job is a second sample, with wet inks and wipes.

| Line | Meaning |
|-|-|
| `station KIND` | Adds the next station around the wheel: `load`, `print COLOR`, `dry`, `cool`, `empty` or `unload`. The first has to load, and the last has to unload. |
| `ink COLOR cool STOPS` | Adds the next layer. It's printed, dried, and then cooled for 0 to 100 stops at a cooling station. |
| `ink COLOR wet` | Adds a layer that's left wet. The next ink is printed on it, and the next drying dries them all. The last ink can't be wet. |
| `size NAME COUNT` | Asks for 1 to a billion shirts of a size. |
| `limit wet SECONDS` | Sets how long in all the press may stand with a layer wet, before the ink skins over. Another print doesn't restart that time. The default is 120. |
| `limit warm SECONDS` | Sets how long it may stand in one cycle with a shirt under a heater, before the shirt loses its cooling or its wet ink sets. The default is 5. |
| `limit heat SECONDS` | Sets how long it may stand in one cycle with a shirt under a heater, before the shirt scorches. The default is 30. |
| `limit jam SECONDS` | Sets how long to wait for the stations to clear, before the press halts. The default is 300. |
| `wipe every SHIRTS for SECONDS` | Wipes the screens for that long, each time that so many shirts (1 to a billion) have been printed on wet ink. Without this line, or with no wet ink, nothing is wiped. |

**The press stands during a pause or a jam,** and only that time counts toward the wet, warm and heat limits. A shirt that skins over, sets or scorches is lost.

**A cooled shirt that passes the warm limit** loses all the cooling that its latest layer has had. It takes those stops again at the next coolers, before its next color or its unloading. It isn't lost, and isn't printed or dried again, but it may ride more laps than `plan` shows.

**A wet shirt that needs another color** rides past heaters and coolers, which leave it alone. If it passes the warm limit under a heater, its ink sets. That doesn't happen to a shirt that's only waiting to be dried.

**A wipe would ruin shirts that were left standing,** so the loader stops once a *batch* of SHIRTS shirts is under way, and the wheel is emptied first. The report says how many wipes there were.

## Rare cases
- **Under a pager, typed commands can't be relied on.** With `--watch | less`, the pager and the press share the keys, so a `pause` may get only a hint, or no answer. The press runs on, and Ctrl-C and SIGTERM work as usual. That needs a terminal which your account may open, so after `su`, add `< /dev/null`. Commands do work under `| tee log`.
- **A run in the background is suspended when you next type a line at the shell.** That goes for `&`, and for Ctrl-Z and `bg`. It stays suspended until `fg`. To avoid that, start it with `nohup` or with `< /dev/null`.
- **If the input ends during a typed pause, the press halts,** since nobody can resume. Otherwise it runs on. After Ctrl-D at a terminal, or if the terminal hangs up, it says once that "the input has ended, so typed commands aren't heard". Ctrl-C still stops it.
- **If the report can't be written, it's printed on standard error,** after "the report couldn't be written, so here it is". That can happen on a full disk, or when Ctrl-C has ended `| tee log`. A filled order then exits with 141 for a closed pipe, or else with 101, so the code is never 0. A slow reader is waited for.
- **Commands can come from a file or a pipe.** Every whole line that's waiting, there or at a terminal, is heard before the next stroke. The limit is 2,000 lines at a time, where a line counts once for each 4,096 bytes or part of them. Any more are heard as the press runs on, so endless input can't keep it standing.
- **Within that limit, a command can be late in two cases.** If the program is suspended, it may load one more shirt before it hears a signal that was sent meanwhile. And while an answer can't be written, because standard error is full or the terminal is frozen, later commands wait, and two Ctrl-Cs among them count as one.

NOTES.md has the finer rules, such as just when each answer comes.

## What's proved
The compiler proves the statements below for every job, whatever faults and commands come. They're about the part of the program that decides what the press does and keeps a record of each shirt. They have three limits:

- **The press is taken at its word.** A station that says it's done did the work, and one that says it's clear is clear. The unloader takes its shirt off even when it reports a fault.
- **Time only counts during a pause, a jam or a wipe.** Strokes and turns don't count, and nor does a wait for the reader of `--watch`, or time spent suspended.
- **They don't cover the text that you type or read.** They begin once a job or a command has been understood, and end before the results are put into words.

**Moving safely**
- The wheel only turns when every station has just confirmed that it's clear. It never turns again once a station has failed to answer.
- Before each stroke and each turn, the program checks afresh for a pause or a halt, and starts nothing if it finds one. A halt can't be called off, and only `resume` lifts a typed pause.
- The press is only said to be still while a typed pause holds it, and every stroke and turn has ended. Nothing then moves until `resume`.
- Once the program has seen a stop, it loads nothing and begins no wipe, and the other stations go on as before. A stop can't be called off. Only a run that halts can end with a shirt on the wheel.
- At the start, and after each turn and each second of standing, the program looks for typed lines before the next stroke. It goes on until it finds none, or has looked 2,000 times.

**Printing each shirt**
- A shirt only counts as good if it got each layer exactly once and in order, with the drying and cooling that the job asks for.
- In each stroke, a station that can do its shirt's next step does it once. A fault, or no answer, spoils that shirt.
- Standing spoils a shirt exactly when it passes the wet or the heat limit, or passes the warm limit while it's wet and needs another color. No good shirt came off wet, or had a layer stand wet for longer than the limit.
- A cooled shirt that passes the warm limit loses its latest layer's cooling, and nothing else. It gets all of that again before its next color, or before it comes off as good.
- No route through the stations has fewer laps than the one that `plan` works out. A shirt follows that route unless it's spoiled or loses its cooling, and one that loses its cooling rides no more laps than it needs from there. A finished or spoiled shirt comes off as soon as the unloader can take it.
- In a job with wet ink and a `wipe` line, no more than SHIRTS shirts are printed on wet ink between wipes, counting those with a fault. The wheel is empty throughout a wipe, which only counts once it has had its SECONDS, on top of any pauses.

**Filling the order**
- Each shirt that was loaded ends up either good or lost, exactly once, in the size that it was loaded in. A loss is recorded with its cycle, station and cause, and is never changed.
- No size gets more than its latest count, and a filled order has exactly that many. While any size is short, an empty place at the loader gets a shirt, unless there has been a stop or the batch is full.
- A run only ends short after a stop, a halt, a jam that outlasts its limit, a station that doesn't answer or a failure of the wheel.
- Each size's count at the end is the last one that was confirmed to you, or else the job's. A new count for a size in the job is refused exactly when it's below that size's good and unspoiled shirts.
- Changing a count alters no shirt, loss, batch or stop. It doesn't move the press, make it stand or lift a pause.
- When standard output doesn't take the report, the same text is sent to standard error, and the exit code isn't 0.

None of these rests on a check at run time. Some indexes and counters are checked then, and one that failed would end the program.

## What's only tested
- Tests check that a run ends, that a wipe begins when it's due, and that sizes are loaded in order. They also check that the records match the shirts, and that a spoiled shirt rides no more laps than a good one would have. For that, generated jobs are run on a second press that keeps its own record of each shirt. In other runs, messages to the stations are lost or late, or the operator acts while the stations work.
- Tests check that what you type, and each signal, is read and understood. That includes that each `size` is made or refused once, in order and on time, with your size and count, and that "paused" comes, and comes on time. The answers are compared each second with a timeline that's worked out apart from the program.
- Tests check that nothing on standard input freezes the press, and that it still hears you when its output is stalled or closed. The compiler only checks that a run avoids the kinds of read and print that can block everything else.
- Tests check the printed text and the exit code, and that each run gets as far as its report. The report is read back, and compared with the record of the shirts and with the counts that were confirmed.
- Tests check how the job file and the options are read, and how the simulated press behaves.

## Finding your way in the code
`stet test --scripts` runs the tests, and `stet prove` checks the proofs.

| To see | Read, in src/ |
|-|-|
| What a cycle does, and the rules for moving | drive.stet |
| The record of the shirts, and what each station does to them | wheel.stet, and its parts in wheel/ |
| Jobs, and the laps that they need | job_file.stet, job.stet and route.stet |
| The way from a typed command to its answer | keyboard.stet, operator.stet, panel.stet and notices.stet |
| Tests of the whole program, by subject | main.tests and scenarios/ |
