# Notes

## Open questions about the spec
None.

## Rules that must always hold
1. On any date, every number in a block has exactly one serving carrier or is marked unassigned.
2. An answer is the same whatever order the events arrived in.
3. A late correction changes no answer for dates before its effective date.
4. Once a correction for a block is stored, no answer remembered before it is served for that block.
5. No carrier is said to have served a number unless it said so itself, under its own key.
6. An event that was acknowledged is never lost or rewritten, and stays listed even if it's void.
7. Only analysts and admins can read who served a number.
8. A number is never unassigned while it has a claimant.
9. A receipt never depends on another carrier's events.
10. As of any moment, an event counts exactly when it was received by then, and none of its key's
    listed voids held then. Every answer is as if the other events hadn't been sent. A void, or its
    taking back, applies in every block as soon as it's acknowledged, and outlasts a restart.
11. An answer that was given as of a moment never changes, whatever is submitted, voided or taken
    back, during the request or later, and across restarts.
12. The days served add up to 1,000 for each date, and agree with the block's answers on those dates,
    as of the same moment.
13. A number's date is in a row of changes exactly when its answer differs between the two moments,
    and then in just one row, which has both answers.
14. Only an admin can take a void back, and that never lets the key submit again.
15. A read that's given a parameter that it doesn't take is never answered.

## Other rules
### Numbers, blocks and carriers
- A number is 7 to 15 digits, with no plus sign or leading 0.
- A carrier's code is 1 to 32 lower-case letters, digits or hyphens.
- A registered block or carrier can't be removed.
- A block that isn't registered gets 404, unless the request is malformed, which gets 400. A
  well-formed batch for such a block gets 404 even if its numbers belong to another.

### Events
- Any date from 0000-01-01 to 9999-12-31 is accepted, so a port can be submitted ahead of its date.
  Dates have no time or zone, and an answer describes the end of its date.
- A carrier's key can submit for any registered block. Its port-in is believed without the losing
  carrier's consent.
- A carrier that ports a number in and releases it on the same date, at the same version, doesn't
  serve it on that date, and nor does the carrier before it.
- An event that's sent again under another key is stored and listed again, and takes room again.
- If many of a carrier's void keys each sent the same 1,000 numbers and dates, a batch of all of
  those may use too much CPU time, and get 422. How many keys that takes depends on the machine, and
  it has happened with 275. The events then have to be sent in smaller batches.

### Keys and members
- A carrier may have any number of keys. A revoked one stays listed for good, so that an event can
  always be traced to the system that sent it.
- Only a key that's listed under the carrier in the path can be revoked or voided.
- Any admin can take back any void. One that's taken back within its own millisecond is listed with
  two equal moments, and never held.
- An admin who logged in over ten minutes ago has to send their `password` to issue a key.
- An analyst's rank is 0. Removing a member who doesn't exist gets 404.
- An empty `ADMIN_RANK` counts as unset.

### Reads
- A sheet is for spreadsheets: it begins with a byte-order mark, and puts a ' before a number or a
  code that a spreadsheet would change or run. An empty date in it, like a null one, means no limit.
- A moment may be in any RFC 3339 form, and a reply gives it back in UTC. An empty `as_of` or
  `since`, or an empty date, is malformed, and doesn't count as left out.
- A moment is in the future if it's after the server's clock, and after every moment that the service
  has listed or answered for.
- The moment that the service picks is the latest that it has listed or answered for, or `since` if
  that's later. So it may be long before the request, and on a new server it's the start of 1970.
- A parameter with no name, as in `?=1`, gets a read 400 with no `field`. A write ignores every
  parameter.
- A list's `limit` is 1 to 1,000, and is 100 if it's left out. A `from` that isn't the list's own
  `next` gives its first page.
