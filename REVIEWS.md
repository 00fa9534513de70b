# Reviews

## 2027-01-07, at 7ded2c5

No bug was found.

### What was tried
All of this was on the built server, except the clock, which was moved in a simulation.

- 3,000 random steps of batches, voids, voids taken back and kills, against a model written for this review. Receipts, answers, histories, days, changes and both sheets all matched, now and as of earlier moments. The events had many ties, and the blocks' digits began one another's.
- Ten callers at once, who submitted, voided, took voids back and counted days through eight kills. No acknowledged event was lost, no old answer was served, and none of 1,393 filed replies changed.
- Strangers, analysts, live keys and revoked keys on the routes for voids, keys, members, events and histories. Repeats, with and without an idempotency key. Odd moments, dates, versions, paths and carrier codes.
- 10,000 void keys, of which 5,000 were taken back, beside a block of 100,000 events. No read took over a second.
- Full memory, where an admin could still log in, revoke, void and take a void back. A disk that refused writes. A data folder that was cut short, replaced while in use, reached by a link, or opened twice.
- Data from two older builds (5b3b377 and 39c680b), with a void taken back after the upgrade.

### For the owner to decide
None of these counts as a bug, but each could hurt a user. Each was seen, and README.md or NOTES.md names all but 2, 4 and part of 1.

1. **One key can fill the memory for everyone, which also stops large reads.** With `STET_MEMORY=256M`, acme sent 487,000 events over five blocks, and then got 507. Another block, with 100,000 of bell's events, then gave 503 for its history sheet and its changes, though both had worked before. Voiding acme's key didn't help, and a restart brought back only the sheet. Both worked with 512M. Should a carrier's total have a limit?
2. **A misspelt `as_of` gives today's answer.** `?asof=`, `?asOf=` and `?as-of=` are ignored, with 200. A block's answer, a history and the sheets don't say their moment, so an auditor can't tell. A misspelt field in a batch gets 400. Should a parameter too?
3. **A carrier that's out of room can't correct itself.** bell's key with 100,000 events was voided, bell ported a number in with another key, and the void was taken back. Its release of that number then got 409, so it's still named, and counted for those days. Only voiding a key gives it room. Should a release or a withdrawal always fit?
4. **Data that's cut short after a crash can start without its latest events.** After 200 acknowledged batches and a kill, the store's file was cut in half by hand. The server started with 86 of them, and logged only that it had removed 93 bytes of an unfinished line. After a clean stop, each cut was refused as damage. This is the store's way of recovering, but a broken copy of the folder would look the same, and README.md doesn't say how to take a backup.
5. **Any carrier can take a number from another, or leave it with nobody.** acme served a number from 01-01. zed sent a port-in and a release for 02-01, and it was unassigned from then on. And when zed and then acme ported one in on the same date, its disputed days went to acme, whose code sorts first. Is that right for bills and emergency routing?
6. **Moving a port and moving it back, with no `version`, loses it.** The port went from 03-05 to 03-09 and back. Each batch got 200, and the number ended up unassigned on every date. The only sign was `overridden` [1] in the last receipt.
7. **After a clock that ran ahead, answers as of the real time leave new events out.** One batch was stored with the clock a day ahead, and the clock was put right. The next batch was stamped tomorrow, and a history as of ten seconds after it was sent didn't have it. The days did, as of the moment that the service picked.
8. **The 422 for many void keys can come sooner than NOTES.md says.** It came after 275 void keys had each sent the same 1,000 events, and not some 400, since the limit is on CPU time. A batch of 100 was accepted.

## 2027-01-07, at cdf7b08

No bug was found. This review looked where the one above didn't.

### What was tried
All of this was on the built server.

- An upgrade from the last release (ebf10de), with voids made before it and taken back after. None of 480 filed replies changed. Going back to that release was refused, and lost nothing.
- Twelve auditors, most of them asking as of the current microsecond, against three carriers and 9,000 callers who hung up. None of 1,500 replies changed after a kill, and no `received_at` was later than its receipt.
- Fourteen kills and stops while 2,800,000 events came in, some of them while the store was rewriting its file. Every acknowledged batch was kept, and none was kept in part.
- Up to 64 large reads at once, in 256M to 1G. Some were refused with a 5xx, but the server stayed up, and small reads and writes went on. With enough memory, 1,200,000 events for one number could be read on one CPU. A caller who hung up during a replay didn't fail those who waited for it.
- 20,000 blocks, 20,000 keys for one carrier, and 2,000 carriers that disputed the same numbers. No read took over 5 s. 100,000 repeats of a batch, each under a new idempotency key.
- Requests that were half sent when their admin was removed, or their key was revoked or voided. Each got 401.
- Every paged list at four page sizes. Odd names, passwords and ranks, repeated fields and parameters, and two bodies in one. Codes such as `null`, `1e5` and `mar-1` in the sheet. README.md's commands, as they're written.

### For the owner to decide
These go on from the eight above. None counts as a bug, and each was seen.

9. **After a void is taken back, nothing explains a bill from while it held.** acme served a number, and bell ported it in on 03-10. bell's key was voided, the days were counted, and the void was taken back. As of that bill's moment the number is acme's. But the lists show bell's port-in as received by then, and it and its key have `void` false. So an auditor who follows README.md's rules gets bell. Only the server's log shows the void. Should past voids be listed?
10. **A correction that misses its event looks like a success.** bell ported a number in on 03-05, and then sent the port-in for 03-09 at version 2, with no `withdraw`. It then sent a `withdraw` for 03-06, a day off. Each receipt had `stored` 1 and an empty `overridden`, and bell still served from 03-05. A port-in that was mistyped as 0226-03-10 was accepted, and outlasted its correction in the same way. A key can't read, so the carrier can't check. Should a receipt say when a `withdraw` takes nothing back?
11. **The `version` of a release on the port's own date decides who serves the number.** acme served it, and bell ported it in and released it on 03-10. With both at version 1, it was unassigned from then on. With the release at version 2, as README.md advises for a correction, acme kept it. In the first case a receipt lists the port-in as `overridden`, though it's what took the number from acme. Is that meant?
12. **Any admin can speak for a carrier, and can undo a higher admin's void.** An admin of rank 1 issued a key for acme and ported a number in with it, so acme was named without having said anything. An admin of rank 2 voided that key, and the first took the void back. Only the key's `creator` and the log show who did it. Should rank count for voids?
13. **A removed admin can keep reading through an analyst that they added.** The analyst still read histories afterward, as README.md says. It also says to go through `GET /members`, but that doesn't say who added anyone, and the log doesn't say whom a call added. Should a member have a `creator`, as a key does?
14. **Parameters that work on one route are ignored on another,** much as in 2. `?as_of=2020-01-01T00:00:00Z` on a number's events listed events that were received in 2027. `from` and `until` on a history or its sheet gave all of time. A `from` that isn't a list's own `next` gave the first page again. Each got 200.
15. **A number of 12 digits or more has a ' before it in both sheets,** as in `'447700900123`, and a shorter one doesn't. NOTES.md says why. But a program that reads the sheet would match North American numbers and miss British ones, and no other route gives a whole block's history. Should there be a plain export too?
