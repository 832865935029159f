# Notes

## Open questions
None.

## Rules that must always hold
1. The wheel never turns until every station has confirmed that it's clear.
2. Each good shirt received its layers exactly once, in order, with the required cooling between them. None got a color, or came off, without its full cooling since it last stood too long under a heater.
3. A normal stop loads nothing new and finishes the shirts already on the wheel.
4. No shirt goes missing: each one that's loaded is reported as good or as a loss.
5. Every spoiled shirt is replaced in its own size, and I never get more than I ordered.
6. No shirt rides more laps than it needs, given the cooling that it lost.
7. Nothing starts to move while the press is paused or after it's halted.
8. Once the press says that it's still, nothing moves until I type `resume`.
9. No good shirt came off wet, or had any layer stand wet for longer than the wet limit.
10. Between wipes, no more than the job's number of shirts are printed on wet ink, and no wipe happens with a shirt on the wheel.
11. A change of a size's count never spoils a shirt, or alters the size of one that's loaded.
12. Each size's `wanted` in the report is the last count that the press confirmed, or else the job's.
13. Nothing that happens on standard input freezes the press or keeps it from hearing a signal.
14. When a run ends, its whole report reaches standard output or standard error, if either can be written.
15. Within README.md's limit, no station fires ahead of a command that was already waiting.

## Other rules
### Shirts
- Sizes are loaded in the order of the job file. A replacement, or a shirt of a size that's raised, goes on the next pallet that's loaded, ahead of later sizes, and may have to wait for the next batch.
- Any fault spoils its shirt, even at the loader, a cooler or the unloader. A spoiled shirt gets no more work. One that's spoiled at the unloader leaves a bare pallet, which is loaded as usual.
- Replacements have no limit, so an order that keeps failing runs until it's stopped. A shirt that's spoiled during a stop isn't replaced. If the order is filled anyway, by its latest counts, it counts as filled.
- A heater stays hot while the press stands, even if it wasn't fired. If a shirt passes several limits in one second, the cause is the first of: scorched, skinned over, set under the heater.

### Wipes
- A shirt counts toward a wipe once, when a station first prints on its wet ink. One that's spoiled before that gives up its place in the batch. The loader leaves a pallet bare if, as the stations are about to fire, those counted and the unspoiled ones that have yet to count make a full batch.
- A wipe begins when a full batch has counted, every pallet is bare and there's a shirt to load, and the loader works in that same cycle. Only a halt cuts it short, and it then isn't counted. That goes for a halt in its last second too, or during a pause that's typed in that second.

### Commands
- A cycle begins with the lines that were typed before it, then its `--size`s in the order given, then any pause, and then any wipe.
- Changes of a count are made and answered one by one, in the order that they came, at the start of each cycle and after each second of standing. While 2,000 typed ones are waiting for their answers, later lines aren't heard.
- A change has no effect and no answer if it comes after a halt, or in a stroke that ends the run, even by a halt. One that's typed while the press turns or stands is made, even if a halt comes next.
- "paused" comes when the stroke or the turn has ended, or within a second on the press's clock if it's already standing. Several pauses that are typed before then get one such line, and there's none if `resume`, a halt or the end of the run comes first. A `--pause` gets neither "pausing" nor "paused".
- `resume` shortens neither a jam nor a `--pause`. While a `--pause` holds the press, `resume` says so in place of "resuming", and still lifts a typed pause.
- A typed line that's over 4,096 bytes longer than the longest size's name only gets the hint.

### Time
- A `--jam` begins when the press first tries to turn in that cycle. It may clear during a later pause, but time spent paused doesn't count toward the jam limit. Two `--pause`s for one cycle overlap.
- A pause, a jam or a wipe runs at most 1,000 times as fast as real time, whatever the speed.
- If a station or the wheel doesn't answer within a minute, the press halts. The command isn't sent again, since it may have been carried out.

### Output
- If the reader of `--watch` falls behind, the press waits for it, and still takes commands. A pause then gets its "paused" within a tenth of a real second. A `size` is made and answered once the reader has caught up, before the stations next fire.
- If the `--watch` output is closed or can't be written, the press makes a normal stop. Without `--watch` it runs on, even if the output is lost from the start.
- The report that goes to standard error begins with how the run ended. It leaves out "Each shirt needs…" and the rows of `--watch`.
