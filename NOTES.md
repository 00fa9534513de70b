# Notes

## Open questions about the spec
- **Who serves a number that two carriers port in on the same date?** The spec wants exactly one
  carrier, whatever order the events came in, so the first or last to arrive can't win. For now it's
  the carrier whose code sorts first, and the answer is marked `disputed`. That choice is arbitrary.
- **May a carrier speak for another?** For now it can only say that it began or stopped serving a
  number itself. Its port-in is believed without the losing carrier's consent.
- **How is a wrong event corrected?** The spec only describes events that come late. For now a
  carrier replaces its own events for a number and a date by sending a higher `version`, or takes
  them back with `withdraw`.
- **How large is a block?** For now it's the 1,000 numbers that differ only in their last three digits.

## Rules that must always hold
1. On any date, every number in a block has exactly one serving carrier or is marked unassigned.
2. An answer is the same whatever order the events arrived in.
3. A late correction changes no answer for dates before its effective date.
4. Once a correction for a block is stored, no answer remembered before it is served for that block.
5. No carrier is said to have served a number unless it said so itself, under its own key.
6. An event that was acknowledged is never lost or rewritten.
7. Only analysts and admins can read who served a number.
