# Notes

## Open questions about the spec
None.

## Rules that must always hold
1. On any date, every number in a block has exactly one serving carrier or is marked unassigned.
2. An answer is the same whatever order the events arrived in.
3. A late correction changes no answer for dates before its effective date.
4. Once a correction for a block is stored, no answer remembered before it is served for that block.
5. No carrier is said to have served a number unless it said so itself, under its own key.
6. An event that was acknowledged is never lost or rewritten.
7. Only analysts and admins can read who served a number.
8. A number is never unassigned while it has a claimant.
9. A receipt never depends on another carrier's events.
10. Once a void is acknowledged, and until it's taken back, every answer is as if that key had sent
    nothing, unless it's asked for as of an earlier moment. The key's events are still listed.
11. An answer that was given as of a moment never changes, whatever is submitted, voided or taken
    back, during the request or later, and across restarts.
12. The days served add up to 1,000 for each date, and agree with the block's answers on those dates,
    as of the same moment.
13. A number's date is in a row of changes exactly when its answer differs between the two moments,
    and then in just one row, which has both answers.
14. Once taking a void back is acknowledged, the key's events count again in every block, also after
    a restart, unless an answer is asked for as of an earlier moment.
15. Only an admin can take a void back, and that never lets the key submit again.
16. A read that's given a parameter that it doesn't take is never answered.
17. As of any moment, an event counts exactly when it was received by then, and none of its key's
    listed voids held then.

## Other rules
- A number is 7 to 15 digits, with no plus sign or leading 0. Its block is all but the last three,
  so a block has 1,000 numbers.
- A carrier's code is 1 to 32 lower-case letters, digits or hyphens.
- A block that isn't registered gets 404. A registered block or carrier can't be removed.
- Any date from 0000-01-01 to 9999-12-31 is accepted, so a port can be submitted ahead of its date.
  Dates have no time or zone, and an answer describes the end of its date.
- Of the carriers that claim a disputed number, the one named is the one whose code sorts first,
  whichever of them reported first.
- A carrier speaks only for itself. Its port-in is believed without the losing carrier's consent.
- A carrier corrects its own events for a number and a date by a higher `version`, or a `withdraw`.
- An event is never refused for contradicting another, since that would depend on which came first.
- A carrier that ports a number in and releases it on the same date, at the same version, doesn't
  serve it on that date, and nor does the carrier before it.
- An event is a duplicate only if the same key sent it before. Under another key it's stored, listed
  and counted again.
- A carrier may store 100,000 events in one block, not counting void ones. A batch that goes past
  that gets 409. Its total over all blocks has no limit.
- Taking a void back can leave a carrier over that limit. All of its events count, and a batch with
  any new event gets 409. A batch of duplicates stores nothing, so it still gets its receipt.
- Every member can read every block. A carrier's key can submit for any registered block, and can't
  read anything. Its events still count after it's revoked.
- An admin can void a key, which revokes it and voids its events in every block. They then count for
  nothing in answers, histories, sheets or receipts, except as of a moment when the key wasn't void.
  Only a listed key can be voided.
- Taking a void back doesn't rewrite the past. As of a moment from the void until it was taken back,
  the key's events still don't count, so the changes since such a moment show them coming back.
- Any admin can take back any void. One that's taken back within its own millisecond is listed with
  two equal moments, and never held.
- If some 400 of a carrier's void keys each sent the same 1,000 numbers and dates, a batch of all of
  those takes too long and gets 422. It has to be sent in smaller batches.
- A carrier may have any number of keys. A revoked one stays listed for good, so that an event can
  always be traced to the system that sent it.
- An admin can remove only a member of lower rank, and an analyst's is 0. The carriers' keys that a
  removed admin issued keep working. Removing a member who doesn't exist gets 404.
- An empty `ADMIN_RANK` counts as unset.
- An admin who logged in over ten minutes ago has to send their `password` to issue a key.
- A sheet is for spreadsheets: it begins with a byte-order mark, and puts a ' before a number or a
  code that a spreadsheet would change or run. An empty date in it, like a null one, means no limit.
- A moment may be in any RFC 3339 form, and a reply gives it back in UTC. An empty `as_of`, `since`,
  `from` or `until` is malformed, and doesn't count as left out.
- A moment is in the future if it's after the server's clock, and after every moment that the service
  has listed or answered for.
- The moment that the service picks is the latest that it has listed or answered for, or `since` if
  that's later. So it may be long before the request, and on a new server it's the start of 1970.
- A request that's wrong, and also names a block that isn't registered, gets 400.
- A parameter with no name, as in `?=1`, gets a read 400 with no `field`. A write ignores every
  parameter, and a list gives its first page for a `from` that isn't its own `next`.
