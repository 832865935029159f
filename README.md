# Shirt carousel

Drives an order through a simulated rotating screen printing press. In each *cycle*, all the stations work at once, and the wheel turns when every one is clear. Shirts ride as many laps as their inks need, and spoiled ones are replaced. The report has the good shirts by size, and every loss.

Build it with `stet build`, which writes tmp/main.

    $ tmp/main plan jobs/team-shirts.job
    Each shirt needs 3 laps.
      lap 1: print white at 2, dry at 3, cool at 4, print red at 5
      lap 2: dry at 3, print black at 6
      lap 3: dry at 3, cool at 4

    $ tmp/main run jobs/team-shirts.job --fault 3:2 --pause 7:60
    Each shirt needs 3 laps.
    Order filled after 53 cycles.

    size   wanted  good  lost  short
    S           3     3     1      0
    M           5     5     1      0
    L           4     4     0      0
    total      12    12     2      0

    lost shirt  size  cycle  station          cause
    #2          S         3  2 (print white)  station fault
    #5          M         7  3 (dry)          scorched under the heater

## A job file
jobs/team-shirts.job is a sample, and jobs/wet-on-wet.job is one with wet inks and wipes. Names are single words, and `#` starts a comment.

| Line | Meaning |
|-|-|
| `station KIND` | The next station around the wheel: `load`, `print COLOR`, `dry`, `cool`, `empty` or `unload`. The first loads and the last unloads. |
| `ink COLOR cool STOPS` | The next layer. It's printed, dried, and then cooled for 0 to 100 stops at a cooling station. |
| `ink COLOR wet` | A layer with no drying or cooling of its own. The next ink is printed on it wet, and the next drying dries them all. The last ink can't be wet. |
| `size NAME COUNT` | Wants from 1 to a billion shirts of a size. |
| `limit wet SECONDS` | How long in all the press may stand with a layer wet, before it skins over. Another print doesn't restart that time. 120 by default. |
| `limit warm SECONDS` | How long it may stand in one cycle with a shirt under a heater, before that loses its cooling or its wet ink sets. 5 by default. |
| `limit heat SECONDS` | How long it may stand with a shirt under a heater, before that scorches. 30 by default. |
| `limit jam SECONDS` | How long to wait for the stations to clear, before the press halts. 300 by default. |
| `wipe every SHIRTS for SECONDS` | Wipes the screens for that long, once 1 to a billion shirts have been printed on wet ink. Without it, or with no wet ink, nothing is wiped. |

A shirt that passes the warm limit loses all the cooling stops that its latest layer has had, and takes them again at the next coolers, before its next color or its unloading. It isn't a loss, and isn't printed or dried again, but it may ride more laps. `plan` and "Each shirt needs…" describe a shirt that's undisturbed.

A wet shirt that needs another color before its drying rides past heaters and coolers, which don't fire. If it passes the warm limit under a heater, its ink sets and it's lost. One that waits only for its drying isn't.

A wipe would ruin shirts that were left standing, so the loader stops at a full batch, and the wheel is emptied first. A shirt that's spoiled before it's printed on wet ink gives up its place in the batch. No wipe begins after the last shirt or after a stop, and the report says how many there were.

## While it runs
Type one of these, and Enter. A station that is at work always ends its stroke first.

| Command | Effect |
|-|-|
| `pause`, `resume` | Holds the press, and lets it go on. Time spent paused doesn't count toward a wipe. |
| `stop` | A normal stop: loads nothing new, and finishes the shirts on the wheel, or a wipe that has begun. So do Ctrl-C, SIGTERM and SIGHUP. |
| `halt` | Ends the run, and loses the shirts on the wheel. A wipe that it cuts short isn't counted. A second Ctrl-C halts too. |
| `size NAME COUNT` | Sets how many of that size are wanted in all, from 0 to a billion. A count with a sign, such as `+2`, is refused. It lifts no pause, and the job file isn't rewritten. |

**Typed commands can't be relied on under a pager,** as in `--watch | less`. The pager and the press share the keys, so a typed `pause` may get only the hint, or no answer. The press runs on, and Ctrl-C and SIGTERM work as usual. That needs a terminal which your account may open, so after `su`, add `< /dev/null`. Commands do work under `| tee log`.

After Ctrl-D at a terminal, the press says once that "the input has ended, so typed commands aren't heard", and runs on. Ctrl-C still stops it. If any input ends during a typed pause, the press halts instead.

Each `pause` is answered on standard error with "pausing: wait until the press is still". **Don't reach in until it says "paused: the press is still".** That comes when the stroke or the turn has ended, or within a second on the press's clock if it's already standing. Several pauses that are typed before then get one such line, and there's none if `resume`, a halt or the end of the run comes first. A `--pause` prints neither.

Each `size` is answered on standard error with "size M is now 6", or with "size unchanged" and the reason. That comes, and the change takes effect, before the stations next fire, or within a second on the press's clock if it's standing. One that comes in the run's last stroke has no effect and no answer. **A count can't go below the shirts of that size that are good or still unspoiled on the wheel,** since you'd get more than you ordered. The refusal says how many those are, and the old count stands. The report and the exit code go by the new counts.

Every whole line that's waiting, in a file or a pipe or at a terminal, is heard before the stations next fire, and ahead of that cycle's `--size`s. **The limit is 2,000 lines at a time,** where a line counts once for each 4,096 bytes or part of them. Any more are heard as the press runs on, so endless input can't keep it standing.

Within that limit, a command can be late in two cases. If the program is suspended, it may load one more shirt before it hears a signal that was sent meanwhile. And while a notice can't be written, because standard error is full or the terminal is frozen, later commands wait, and two Ctrl-Cs among them count as one.

Cycles and stations count from 1. Seconds are on the press's clock, so at the default speed, a pause of one real second is about 100 of them.

| Option | Effect |
|-|-|
| `--watch` | Prints the wheel after each cycle. `#7*` was just worked on, `#7` is riding past, `x` is spoiled, and `off` was unloaded. |
| `--speed N` | Runs up to N times as fast as a real press. 100 by default. |
| `--fault CYCLE:STATION` | Spoils the shirt that the station works on then, if there is one. |
| `--fault-percent N`, `--seed N` | Gives each firing that chance of a fault. A seed always gives the same faults. |
| `--jam CYCLE:STATION:SECONDS` | Keeps the station from clearing for that long. |
| `--pause CYCLE:SECONDS`, `--stop CYCLE` | Pauses, or makes a normal stop, at the start of that cycle. |
| `--size CYCLE:NAME:COUNT` | Does the same as `size` at the start of that cycle, before any pause. Several for one cycle go in the order given. |

It exits with 0 if the order was filled, 1 if it stopped short, 2 for a bad job or option, and 3 if the press halted.

If the report can't be written, as to a full disk or after Ctrl-C has ended `| tee log`, it says "the report couldn't be written, so here it is" on standard error, and prints the whole report there. A filled order then exits with 141 for a closed pipe, or else 101, so the code is never 0. A slow reader is waited for.

## What's proved
The numbers are those of the rules in NOTES.md. The proofs hold for any job. They're about the *controller*, which runs the press and keeps a record of each shirt, and the *panel*, which holds your commands until the controller reads them. Three gaps apply throughout:

- **The press is taken at its word.** A station that says "done" did the work, and one that says "clear" is clear. The unloader takes its shirt off even when it reports a fault.
- **Time only counts while the controller has the press stand,** for a pause, a jam or a wipe. Strokes and turns don't count, and nor does a wait for the reader of `--watch`, or time spent suspended.
- **What you type and what you read are only tested.** The proofs begin once a command has reached the panel, and end before the report and the notices are put into words. Rules 14 and 15 go a little further, and say how far.

The rules:

1. The wheel only turns right after every station has confirmed that it's clear, with no firing or waiting in between. It never turns again once a station has failed to answer.
2. A shirt only counts as good if it got each layer exactly once and in order, with the drying and cooling that the job asks for.
   - In each cycle, a station with work fires once, for its shirt's next step. Any answer but "done" spoils that shirt. The record turns just when the wheel does.
   - Standing spoils a shirt just when it passes the wet or the heat limit, or passes the warm limit under a heater while it's wet and needs another color.
   - A cooled shirt that passes the warm limit under a heater loses its latest layer's cooling, and nothing else. It gets all of that again before its next color, or before it comes off as good.
3. A stop can't be called off. Once the controller has seen it, nothing is loaded and no wipe begins, and the other stations go on as before. Only a run that halts can end with a shirt on the wheel.
4. Each shirt that was loaded ends up either good or lost, exactly once, in the size that it was loaded in. A loss has its cycle, station and cause, and is never changed.
5. No size gets more than its latest count, and a filled order has exactly as many. Until a stop, a bare pallet at the loader gets a shirt while any size needs one, unless the batch is full. A run only ends short after a stop, a halt, a jam that outlasts its limit, a silent station or a failure of the wheel. That a run ends at all is only tested.
6. No route through the stations has fewer laps than the one that `plan` works out. A shirt follows that route unless it's spoiled or loses its cooling. One that loses its cooling rides no more laps than it needs from there. A finished or spoiled shirt comes off at the unloader's next stroke.
7. A halt can't be called off, and only typing `resume` lifts a typed pause. The controller reads the panel after each stroke, turn, second of standing and row of `--watch`, and fires or turns nothing if it says pause or halt. A command that just misses that reading waits for the stroke or the turn to end.
8. The press is only said to be still while a typed pause holds it, and every stroke and turn has ended. Nothing then moves until `resume` is typed. That the notice comes, and comes on time, is only tested.
9. No good shirt came off wet, and none of its layers stood for longer than the wet limit between its print and its drying.
10. In a job with wet ink and a `wipe` line, no more than SHIRTS shirts are printed on wet ink between wipes, counting those with a fault. The wheel is empty throughout a wipe, which only counts once it has had its SECONDS, on top of any pauses. A wipe is due whenever a full batch holds up an empty wheel, but that it then begins is only tested.
11. Changing a count alters no shirt, loss, batch or stop. It doesn't move the press, make it stand or lift a pause.
12. Each size's count at the end is the last one that the controller confirmed, or else the job's. A count for a size in the job is refused just when it's below that size's good and unspoiled shirts. That each change you ask for is made or refused, with your size and count, once, in order and on time, is only tested.
13. That standard input can't freeze the press is only tested. The compiler does check that a run never uses the kind of read that can block.
14. The report's text is written to standard error just when standard output doesn't take it, and the exit code isn't 0 then. That each run gets that far, with the right text, is only tested.
15. At the start, and after each turn and second of standing, the controller asks for lines until none is waiting or it has asked 2,000 times. It then takes the changes and reads the panel, all before a station fires. Finding those lines in the input, and what each one means, is only tested.

## What's only tested
- That the records match the garments, that a run ends, and that a spoiled shirt rides no more laps than it would have if it were good. The controller is run on generated jobs, against a second press that keeps its own record of each garment, and of when and how it was damaged. Each cycle's loading and wiping, and the counts after any changes, are compared with that record too. It's also run with lost and late commands, and with the operator racing the stations.
- That typing and signals reach the panel. The whole command is run against a generated operator, with its output stalled or closed, and with input that's endless or shared with another reader. The compiler does check that a wait for standard output can't hold up the listening.
- The printed text and the exit code. The notices are compared each second with a timeline of the press's movements and wipes. The report is read back and compared with the controller's account, and with the counts that were confirmed.
- Reading the job and the options, the order in which sizes are loaded, and the simulated press.

No rule rests on a check at run time. Some indexes and counters are checked there, and one that failed would end the program.
