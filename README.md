# Shirt carousel

Drives an order through a simulated rotating screen printing press. In each *cycle*, all the stations work at once, and the wheel turns when every one is clear. Shirts ride as many laps as their inks need, and spoiled ones are replaced. The report has the good shirts by size, and every loss.

Build it with `stet build`, which writes tmp/main.

    $ tmp/main plan jobs/team-shirts.job
    Each shirt needs 3 laps.
      lap 1: print white at 2, dry at 3, cool at 4, print red at 5
      lap 2: dry at 3, print black at 6
      lap 3: dry at 3, cool at 4

    $ tmp/main run jobs/team-shirts.job --fault 3:2 --pause 7:60
    Each shirt needs 3 laps.
    Order filled after 53 cycles.

    size   wanted  good  lost  short
    S           3     3     1      0
    M           5     5     1      0
    L           4     4     0      0
    total      12    12     2      0

    lost shirt  size  cycle  station          cause
    #2          S         3  2 (print white)  station fault
    #5          M         7  3 (dry)          scorched under the heater

## A job file
jobs/team-shirts.job is a sample. Names are single words, and `#` starts a comment.

| Line | Meaning |
|-|-|
| `station KIND` | The next station around the wheel: `load`, `print COLOR`, `dry`, `cool`, `empty` or `unload`. The first loads and the last unloads. |
| `ink COLOR cool STOPS` | The next layer. It's printed, dried, and then cooled for 0 to 100 stops at a cooling station. |
| `size NAME COUNT` | Wants from 1 to a billion shirts of a size. |
| `limit wet SECONDS` | How long in all the press may stand with a layer wet, before it skins over. 120 by default. |
| `limit heat SECONDS` | How long it may stand with a shirt under a heater, before that scorches. 30 by default. |
| `limit jam SECONDS` | How long to wait for the stations to clear, before the press halts. 300 by default. |

## While it runs
Type one of these, and Enter. A station that is at work always ends its stroke first.

| Command | Effect |
|-|-|
| `pause`, `resume` | Holds the press, and lets it go on. |
| `stop` | A normal stop: loads nothing new, and finishes the shirts on the wheel. So do Ctrl-C, SIGTERM and SIGHUP. |
| `halt` | Ends the run, and loses the shirts on the wheel. So does a second Ctrl-C. |

Cycles and stations count from 1. Seconds are on the press's clock, so at the default speed, a pause of one real second is about 100 of them.

| Option | Effect |
|-|-|
| `--watch` | Prints the wheel after each cycle. `#7*` was just worked on, `#7` is riding past, `x` is spoiled, and `off` was unloaded. |
| `--speed N` | Runs up to N times as fast as a real press. 100 by default. |
| `--fault CYCLE:STATION` | Spoils the shirt that the station works on then, if there is one. |
| `--fault-percent N`, `--seed N` | Gives each firing that chance of a fault. A seed always gives the same faults. |
| `--jam CYCLE:STATION:SECONDS` | Keeps the station from clearing for that long. |
| `--pause CYCLE:SECONDS`, `--stop CYCLE` | Pauses, or makes a normal stop, at the start of that cycle. |

It exits with 0 if the order was filled, 1 if it stopped short, 2 for a bad job or option, and 3 if the press halted.

## What's proved
- The wheel is only turned right after every station has confirmed that it's clear, with none fired in between.
- A shirt only counts as good if its record has each layer exactly once and in order, each followed by its drying and cooling. A station is only told to do the step that's next for its shirt.
- Once the controller has seen a stop, it loads nothing. Unless it halts, a run doesn't end with a shirt on the wheel.
- Nothing is fired or turned while the panel's latest word is pause or halt.
- At the end, the good shirts and the losses add up to the number loaded. No size gets more than was ordered, and "Order filled" means exactly as many.
- No route through the stations has fewer laps than the one that `plan` shows.

## What's only tested
- That the records match the garments, that the wheel waits for work in progress, that shirts take the planned laps, which shirts a pause or a jam spoils, and that a run ends. The controller is run on generated jobs, against a second press that keeps its own record of each garment. It's also run with lost and late commands, and with the operator racing the stations.
- Reading the job and the options, turning typing and signals into the panel's orders, the simulated press, and the printed text.
