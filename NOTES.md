# Notes

## Open questions
SPEC.md is silent on these. Each says what the program does until the owner decides.
- **How is cooling measured?** In stops at a cooling station. Riding past other stations doesn't count.
- **Which shirts does a pause spoil?** Those with wet ink and those under a heater, each after a time that the job sets. A wait for a jam counts the same as a pause.
- **Does a normal stop lift a pause?** No. Someone may have a hand in the press, so it stays still until it's resumed.
- **Is there a limit on replacements?** No. Blanks never run out, so an order that keeps failing runs until it's stopped.

## Rules that must always hold
1. The wheel never turns until every station has confirmed that it's clear.
2. Each good shirt received its layers exactly once, in order, with the required cooling between them.
3. A normal stop loads nothing new and finishes the shirts already on the wheel.
4. No shirt goes missing: each one that's loaded is reported as good or as a loss.
5. Every spoiled shirt is replaced in its own size, and I never get more than I ordered.
6. No shirt rides more laps than it needs.
7. Nothing starts to move while the press is paused or after it's halted.
