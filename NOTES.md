# Notes

## Open questions about the spec
- **Who serves a number that two carriers port in on the same date?** The spec wants exactly one
  carrier, whatever order the events came in, so the first or last to arrive can't win. For now it's
  the carrier whose code sorts first, and the answer is marked `disputed`. That choice is arbitrary.
- **May a carrier speak for another?** For now it can only say that it began or stopped serving a
  number itself. Its port-in is believed without the losing carrier's consent.
- **How is a wrong event corrected?** The spec only describes events that come late. For now a
  carrier replaces its own events for a number and a date by sending a higher `version`, or takes
  them back with `withdraw`.
- **Should an admin be able to undo what a faulty system or a stolen key sent?** For now nobody can,
  beyond the carrier's own corrections, and those can be shut out for good. A key that uses up the
  carrier's 100,000 events in a block leaves no room to withdraw any of them, even under a new key.
  A `withdraw` at the highest version, 2^63 - 1, can never be outranked. One key can also fill block
  after block until the server's memory is full, and every carrier gets 507. The alternative is to
  let an admin void a key's events, or raise a carrier's limit, and to limit each carrier's total.
- **Should an admin be removable?** For now none is, even by another admin, so one who leaves or
  whose password is stolen can go on reading, and issuing any carrier's keys. The alternative is a
  setting that starts the server with a higher-ranking admin, who can remove the others.
- **How large is a block?** For now it's the 1,000 numbers that differ only in their last three digits.

## Rules that must always hold
1. On any date, every number in a block has exactly one serving carrier or is marked unassigned.
2. An answer is the same whatever order the events arrived in.
3. A late correction changes no answer for dates before its effective date.
4. Once a correction for a block is stored, no answer remembered before it is served for that block.
5. No carrier is said to have served a number unless it said so itself, under its own key.
6. An event that was acknowledged is never lost or rewritten.
7. Only analysts and admins can read who served a number.
8. A number is never unassigned while it has a claimant.
9. A receipt never depends on another carrier's events.

## Other rules
- A number is 7 to 15 digits, with no plus sign or leading 0. Its block is all but the last three.
- A carrier's code is 1 to 32 lower-case letters, digits or hyphens.
- A block that isn't registered gets 404. A registered block or carrier can't be removed.
- Any date from 0000-01-01 to 9999-12-31 is accepted, so a port can be submitted ahead of its date.
  Dates have no time or zone, and an answer describes the end of its date.
- An event is never refused for contradicting another, since that would depend on which came first.
- A carrier that ports a number in and releases it on the same date, at the same version, doesn't
  serve it on that date, and nor does the carrier before it.
- A carrier may store 100,000 events in one block. A batch that goes past that gets 409.
- Every member can read every block. A carrier's key can submit for any registered block, and can't
  read anything. Its events still count after it's revoked.
- A carrier may have any number of keys. A revoked one stays listed for good, so that an event can
  always be traced to the system that sent it.
- An admin who logged in over ten minutes ago has to send their `password` to issue a key.
- The sheet is for spreadsheets: it begins with a byte-order mark, and puts a ' before a number or a
  code that a spreadsheet would change or run. An empty date in it, like a null one, means no limit.
