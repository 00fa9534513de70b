# Reviews

## 2027-01-07, at 7ded2c5

No bug was found.

### What was tried
All of this was on the built server, except the clock, which was moved in a simulation.

- 3,000 random steps of batches, voids, voids taken back and kills, against a model written for this review. Receipts, answers, histories, days, changes and both sheets all matched, now and as of earlier moments. The events had many ties, and the blocks' digits began one another's.
- Ten callers at once, who submitted, voided, took voids back and counted days through eight kills. No acknowledged event was lost, no old answer was served, and none of 1,393 filed replies changed.
- Strangers, analysts, live keys and revoked keys on the routes for voids, keys, members, events and histories. Repeats, with and without an idempotency key. Odd moments, dates, versions, paths and carrier codes.
- 10,000 void keys, of which 5,000 were taken back, beside a block of 100,000 events. No read took over a second.
- Full memory, where an admin could still log in, revoke, void and take a void back. A disk that refused writes. A data folder that was cut short, replaced while in use, reached by a link, or opened twice.
- Data from two older builds (5b3b377 and 39c680b), with a void taken back after the upgrade.

### For the owner to decide
None of these counts as a bug, but each could hurt a user. Each was seen, and README.md or NOTES.md names all but 2, 4 and part of 1.

1. **One key can fill the memory for everyone, which also stops large reads.** With `STET_MEMORY=256M`, acme sent 487,000 events over five blocks, and then got 507. Another block, with 100,000 of bell's events, then gave 503 for its history sheet and its changes, though both had worked before. Voiding acme's key didn't help, and a restart brought back only the sheet. Both worked with 512M. Should a carrier's total have a limit?
2. **A misspelt `as_of` gives today's answer.** `?asof=`, `?asOf=` and `?as-of=` are ignored, with 200. A block's answer, a history and the sheets don't say their moment, so an auditor can't tell. A misspelt field in a batch gets 400. Should a parameter too?
3. **A carrier that's out of room can't correct itself.** bell's key with 100,000 events was voided, bell ported a number in with another key, and the void was taken back. Its release of that number then got 409, so it's still named, and counted for those days. Only voiding a key gives it room. Should a release or a withdrawal always fit?
4. **Data that's cut short after a crash can start without its latest events.** After 200 acknowledged batches and a kill, the store's file was cut in half by hand. The server started with 86 of them, and logged only that it had removed 93 bytes of an unfinished line. After a clean stop, each cut was refused as damage. This is the store's way of recovering, but a broken copy of the folder would look the same, and README.md doesn't say how to take a backup.
5. **Any carrier can take a number from another, or leave it with nobody.** acme served a number from 01-01. zed sent a port-in and a release for 02-01, and it was unassigned from then on. And when zed and then acme ported one in on the same date, its disputed days went to acme, whose code sorts first. Is that right for bills and emergency routing?
6. **Moving a port and moving it back, with no `version`, loses it.** The port went from 03-05 to 03-09 and back. Each batch got 200, and the number ended up unassigned on every date. The only sign was `overridden` [1] in the last receipt.
7. **After a clock that ran ahead, answers as of the real time leave new events out.** One batch was stored with the clock a day ahead, and the clock was put right. The next batch was stamped tomorrow, and a history as of ten seconds after it was sent didn't have it. The days did, as of the moment that the service picked.
8. **The 422 for many void keys can come sooner than NOTES.md says.** It came after 275 void keys had each sent the same 1,000 events, and not some 400, since the limit is on CPU time. A batch of 100 was accepted.
