# Notes

## Open questions
None.

## Rules that must always hold
1. The wheel never turns until every station has confirmed that it's clear.
2. Each good shirt received its layers exactly once, in order, with the required cooling between them. None got a color, or came off, without its full cooling since it last stood too long under a heater.
3. A normal stop loads nothing new and finishes the shirts already on the wheel.
4. No shirt goes missing: each one that's loaded is reported as good or as a loss.
5. Every spoiled shirt is replaced in its own size, and I never get more than I ordered.
6. No shirt rides more laps than it needs, given the cooling that it lost.
7. Nothing starts to move while the press is paused or after it's halted.
8. Once the press says that it's still, nothing moves until I type `resume`.
9. No good shirt came off wet, or had any layer stand wet for longer than the wet limit.
10. Between wipes, no more than the job's number of shirts are printed on wet ink, and no wipe happens with a shirt on the wheel.
11. A change of a size's count never spoils a shirt, or alters the size of one that's loaded.
12. Each size's `wanted` in the report is the last count that the press confirmed, or else the job's.
13. Nothing that happens on standard input freezes the press or keeps it from hearing a signal.
14. When a run ends, its whole report reaches standard output or standard error, if either can be written.
15. Within README.md's limit, no station fires ahead of a command that was already waiting.

## Other rules
- Cooling is counted in stops at a cooling station. Riding past other stations doesn't count.
- A standstill spoils the shirts with wet ink and those under a heater, each after a time that the job sets. A wait for a jam counts the same as a pause.
- A wet shirt that needs another color rides past heaters and coolers, which don't fire, and into another lap if it must. Its wet time goes by its oldest wet layer.
- Such a shirt is spoiled if it stands under a heater for longer than the warm limit in one cycle. If a shirt passes several limits in one second, the cause is the first of: scorched, skinned over, set under the heater.
- A normal stop doesn't lift a pause. Someone may have a hand in the press, so it stays still until it's resumed.
- Replacements have no limit. Blanks never run out, so an order that keeps failing runs until it's stopped.
- A fault at the unloader loses the shirt and leaves a bare pallet, which is loaded as usual.
- If the `--watch` output is closed or can't be written, the press makes a normal stop. Without `--watch` it runs on, even if the output is lost from the start.
- The report that goes to standard error begins with how the run ended. It leaves out "Each shirt needs…" and the rows of `--watch`, which come before the report.
- Sizes are loaded in the order of the job file. A replacement, or a shirt of a size that's raised, goes on the next pallet that's loaded, ahead of later sizes, and may have to wait for the next batch.
- A shirt counts toward a wipe once, when a station first prints on its wet ink, even with a fault. The loader leaves a pallet bare if, as the stations are about to fire, those counted and the unspoiled ones that have yet to count make a full batch.
- A wipe begins when a full batch has counted, every pallet is bare and there's a shirt to load. It comes at the start of the cycle, after any pause, and the loader works in that same cycle. None begins after a stop.
- Time spent paused doesn't count toward a wipe, and `resume` shortens neither a wipe nor a jam. A stop lets a wipe end. A halt cuts it short, and it isn't counted. That goes for its last second too, and for a pause that's typed in that second.
- Any fault spoils its shirt, even at the loader, a cooler or the unloader. A spoiled shirt gets no more work, and comes off when it next reaches the unloader.
- A shirt that's spoiled during a normal stop isn't replaced. A stop can't be called off. If the order is filled anyway, it counts as filled.
- Only standing still counts toward the wet, warm and heat limits, and riding doesn't. A heater stays hot while the press stands, even if it wasn't fired.
- A `--jam` begins when the press first tries to turn in that cycle. It may clear during a later pause, but time spent paused doesn't count toward the jam limit.
- If a station or the wheel doesn't answer within a minute, the press halts. The command isn't sent again, since it may have been carried out.
- Changes of a count are made and answered one by one, in the order that they came, at the start of each cycle and after each second of standing. At the start of a cycle, those that were typed before it come first, then its `--size`s, then any pause, and then any wipe.
- While 2,000 typed changes are waiting for their answers, later lines aren't heard until the controller takes them.
- A change has no effect and no answer if it comes in a stroke that ends the run, even by a halt, or if it comes after a halt. One that's typed while the press turns or stands is made, even if a halt comes next.
- A typed line that's over 4,096 bytes longer than the longest size's name only gets the hint.
- A change lifts no pause and calls off no stop. During a stop it still decides whether the order counts as filled.
- A change neither restarts a batch nor shortens a wipe. If it leaves nothing to load, no wipe begins.
- If the input ends during a typed pause, the press halts, since nobody can resume. Otherwise the run goes on, and only a terminal's end gets a notice. That includes a terminal that hangs up.
- If the reader of `--watch` falls behind, the press waits for it, and still takes commands. A pause gets its "paused" then too, within a tenth of a real second. The press's clock doesn't run meanwhile, so a `size` is made and answered once the reader has caught up, before the stations next fire. That wait doesn't count toward any limit, and nor does time spent suspended, as by Ctrl-Z.
- `resume` doesn't cut short a `--pause`. While one holds the press, `resume` says so in place of "resuming", and still lifts a typed pause. Two that are given for one cycle overlap.
- A pause, a jam or a wipe runs at most 1,000 times as fast as real time, whatever the speed.
- `--fault-percent` goes up to 99, since at 100 no order could be filled.
- A color may have several stations and several layers. A size may only be listed once. If a limit or `wipe` is given twice, the last one counts.
