# Block Ownership History

An HTTP service that stores carriers' porting events, and answers who served each number in a block on a date. It works an answer out by replaying events in effective-date order, and remembers it until that block gets another event, or any key is voided or has its void taken back. For an audit, it also answers as of an earlier moment, counts the days that each carrier served, and lists what has changed.

## Running it

    stet build
    ADMIN_NAME=root ADMIN_PASSWORD='a long password' tmp/main

It listens on `HOST` (127.0.0.1) and `PORT` (8080), and saves its data in the folder `DATA` (data). Set `HOSTS` to its names if it's called by one. It also keeps every event in memory, at about 380 bytes each. Reading a block needs more memory in proportion to its events, and `STET_MEMORY` is the only limit on that. With 1,200,000 events for one number, 2G was enough and 1G wasn't.

A carrier may store 100,000 events in each block, or have more if a void is taken back, and nothing limits its total. So one key can take about 38 MB for every registered block, or 38 GB over 1,000 blocks. Once three quarters of `STET_MEMORY` is in use, every carrier's new events get 507. A void frees none of that memory, since the events stay listed, and it gives the carrier its room again.

The admin is added the first time that its name is given, with `ADMIN_RANK` as its `role`. That's a whole number from 1, and is 1 if it's unset. Anything else stops the start. A later `ADMIN_PASSWORD` or `ADMIN_RANK` is ignored for that name, so change the password with `POST /password`.

In another shell, register a block and a carrier, submit an event with the carrier's key, and ask:

    url=127.0.0.1:8080
    field() { python3 -c "import json, sys; print(json.load(sys.stdin)['$1'])"; }
    admin="Authorization: Bearer $(curl -s $url/login --json '{"name": "root", "password": "a long password"}' | field token)"
    curl $url/blocks -H "$admin" --json '{"block": "1212555"}'
    curl $url/carriers -H "$admin" --json '{"carrier": "acme"}'
    acme="Authorization: Bearer $(curl -s $url/carriers/acme/keys -H "$admin" --json '{"label": "porting system"}' | field key)"
    curl $url/blocks/1212555/events -H "$acme" --json '{"events": [{"number": "1212555007", "effective": "2026-03-05", "action": "port_in"}]}'
    curl "$url/blocks/1212555/serving?on=2026-03-05" -H "$admin"
    curl $url/numbers/1212555007/history -H "$admin"
    curl $url/blocks/1212555/history.csv -H "$admin"

## Routes

A member is an analyst or an admin. A list takes `?limit=` and `?from=`, which is the `next` of the page before, except that a carrier's keys come all at once. An answer, a history, days, changes and both sheets take `?as_of=MOMENT`, and aren't paged.

Every `GET` but `/healthz` gives 400 for a parameter that it doesn't take, with or without a value, and the reply's `field` is the first such name. That comes after 401 and 403, and before 404.

| Route | Who | What it does |
|-|-|-|
| `POST /blocks/:block/events` | a carrier's key | Stores 1 to 1,000 `events`, all or none, counts those `stored` and the `duplicates`, and lists the `overridden` and the `unmatched` |
| `GET /blocks/:block/serving?on=DATE` | member | Gives the `status` and `carrier` of each of the block's 1,000 numbers |
| `GET /numbers/:number/history` | member | Gives the number's `periods`, each `from` a date and `until` the next one begins |
| `GET /blocks/:block/history.csv` | member | Exports those periods for every number in the block |
| `GET /blocks/:block/days?from=DATE&until=DATE` | member | Counts the `unassigned` days, and each carrier's `served` and `disputed` days, up to but not including `until` |
| `GET /blocks/:block/changes?since=MOMENT` | member | Lists each run of dates on which a number's answer has changed, cut to any `from` and `until` |
| `GET /blocks/:block/changes.csv?since=MOMENT` | member | Exports those `changes` |
| `GET /numbers/:number/events` | member | Lists what was submitted, with which key and when, and whether it's `void` |
| `GET /blocks`, `GET /carriers` | member | Lists what's registered |
| `POST /blocks`, `POST /carriers` | admin | Registers a `block` or a `carrier` |
| `POST`, `GET /carriers/:carrier/keys`, `DELETE /carriers/:carrier/keys/:id` | admin | Issues a key with a `label`, shows them all, or revokes one, which changes nothing if it's revoked already |
| `POST /carriers/:carrier/keys/:id/void` | admin | Revokes a key, and voids its events in every block |
| `DELETE /carriers/:carrier/keys/:id/void` | admin | Takes that void back, and leaves the key revoked |
| `GET /carriers/:carrier/keys/:id/voids` | member | Lists every void of that key, oldest first, with its `voided_at` and `taken_back_at` |
| `POST`, `GET /members`, `DELETE /members/:id` | admin | Adds an analyst with a `name` and `password`, lists members with their `creator`, or removes one of lower rank |
| `POST /login`, `GET /healthz` | anyone | Gives a `token` for a `name` and `password`, or says that the server is up |
| `POST /logout`, `POST /password` | member | Ends the session, or changes `password` to `new_password` |

## Events and corrections

An event has a `number`, an `effective` date, an `action` and a `version`, which is 1 if it's left out.

- `port_in`: the carrier serves the number from that date.
- `release`: it stops on that date. This is ignored if it isn't one of the number's claimants.
- `withdraw`: it takes back its events for that number and date, up to this version.

Of one carrier's events for a number and a date, only the highest version counts. A correction is just another event. To move a port from March 5 to March 9, send a `withdraw` for the 5th and a `port_in` for the 9th in one batch. Give each correction a higher `version` than any that you've sent for that number. Otherwise it may be accepted and change nothing, as when the port is moved back to the 5th.

The receipt shows that. Its `overridden` has the positions in the batch, from 0, of the events that lose to the carrier's own others for that number and date, once the batch is stored. Duplicates are included, and an event is a duplicate only if the same key sent it before. Any event loses to a higher version. At the same version, a `port_in` loses to a `release` or a `withdraw`, and a `release` loses to a `withdraw`.

The receipt's `unmatched` has the positions of each `withdraw` for whose number and date the carrier has no `port_in` or `release`, once the batch is stored. That's how one that's a day off shows. Events of any version count, under any of the carrier's keys that isn't void. Duplicates are included, and a position may be in `overridden` too. The withdrawal is still stored, and still takes back an event that comes later.

**A second `port_in` on another date leaves the first in force,** whatever its `version`. It can't be told from a correction, so the receipt doesn't warn of it. Send a `withdraw` for the first date too.

A number's claimants on a date are the carriers that ported it in on its latest port-in date so far, and haven't released it on that date or since. Replaced and withdrawn events don't count. With no claimant it's `unassigned`, with one it's `served`, and with more it's `disputed`, under the code that sorts first.

## Auditing a bill

A moment is written as `received_at` is, with or without its fraction, as in `2026-04-01T09:30:00Z`. As of a moment, an event counts if its `received_at` is at or before it, unless its key was void at that moment. A moment in the future gets 400. These steps go on from the commands above.

1. Count the month, and file the reply's `as_of` with the bill. It covers everything that was acknowledged before the request. Here acme has `served` 27. A disputed day counts only as `disputed`, under the carrier that's named.

       march='from=2026-03-01&until=2026-04-01'
       billed=$(curl -s "$url/blocks/1212555/days?$march" -H "$admin" | field as_of)

2. Weeks later, a correction arrives.

       curl $url/blocks/1212555/events -H "$acme" --json '{"events": [{"number": "1212555007", "effective": "2026-03-25", "action": "release"}]}'

3. See what the bill rested on. These replies never change.

       curl "$url/blocks/1212555/days?$march&as_of=$billed" -H "$admin"
       curl "$url/numbers/1212555007/history?as_of=$billed" -H "$admin"

4. See what to bill again. Here that's one row, from 03-25 until 04-01, which was served by acme and is unassigned. File this reply's `as_of` too, as the next `since`. The sheet doesn't say its moment, so pass it that `as_of` to get the same rows.

       curl "$url/blocks/1212555/changes?since=$billed&$march" -H "$admin"

5. To check a number by hand, list its events, and the voids of each one's `carrier` and `key_id`. An event counted for the bill if it was received by that moment, and none of those voids held then. A void holds from its `voided_at`, up to but not including its `taken_back_at`, which is null while it still holds. Don't go by an event's `void`, which is only about now. Here there are no voids.

       key_id=$(curl -s $url/numbers/1212555007/events -H "$admin" | python3 -c "import json, sys; print(json.load(sys.stdin)['items'][0]['key_id'])")
       curl $url/carriers/acme/keys/$key_id/voids -H "$admin"

Before it answers as of a moment, the service *settles* it, by saving that nothing more may be stamped at or before it. That takes one small write, unless this moment or a later one is settled already. So while the disk can't be written, a request for a newer moment fails with a 5xx, and so may one that leaves the moment to the service. Other reads go on.

### If the clock is set back

No answer that was given as of a moment changes, even across a restart. Any moment that the service has listed or answered for can still be used, though it's now ahead of the clock, and a moment that it picks still covers everything.

What suffers is how exact `received_at` and `voided_at` are. They never go back, so until the clock catches up, new ones stay at the latest moment that was used, or a millisecond after it if it's settled. They're then later than the clock says, and several batches may share one. So an answer as of the clock's own time leaves those events out. A clock that ran far ahead has that effect for as long as it was ahead by, so check it before you start the server.

## Undoing a stolen or faulty key

1. Find the key's id, which is the `key_id` of its events. Revoke it to stop it at once. That alone voids nothing.
2. Issue the carrier another key, with which it resends its good events. It can do that before the void if it has room for them, or else after.
3. Call `POST /carriers/:carrier/keys/:id/void`, which also revokes the key.

The key's events then count for nothing in answers, histories, sheets, `overridden`, `unmatched` or the carrier's limit, in any block. They stay listed, and they and the key have `void` true. As of a moment before the key's `voided_at`, which is null until then, they still count, except during an earlier void.

If you voided the wrong key, take the void back with `DELETE /carriers/:carrier/keys/:id/void`. That gives 204, and changes nothing if the key isn't void.

- The key's events count again in every block, along with whatever the carrier has sent since. The key and its events have `void` false, and its `voided_at` is null.
- The key stays revoked, so the carrier needs another. It can be voided again.
- The carrier's limit never stops this, but it may be left with no room in a block. Its new events there then get 409, though a batch of duplicates still gets its receipt.
- Answers as of a moment while the key was void stay as they were, and the key's list of voids shows why. To mend a bill from that time, ask for the changes since its `as_of`.

## Removing an admin

1. Find their `id` and `role` in `GET /members`. If your own `role` is higher, skip to step 3.
2. Restart the server with an `ADMIN_NAME` that no member has and no admin ever had, an `ADMIN_PASSWORD`, and an `ADMIN_RANK` above their `role`. Log in as that new admin.
3. Call `DELETE /members/:id`. That ends their sessions, and a restart with their name doesn't bring them back. An admin of the same rank or a lower one gets 403.
4. The analysts that they added and the keys that they issued keep working. If you don't trust them, go through `GET /members` and each carrier's keys for those whose `creator` is the admin's `id`, which stays after they're removed. A member's `creator` is null if they're an admin, who is added at a start, or if they were added by an older build, which didn't record it.

## What's proved, and what's tested

"The rules" here are those under Events and corrections. src/porting_rules.stet states them, separately from the code that works out an answer. The proofs trust the store, the cache and the key library. They don't promise that a request gets an answer, since it may run out of memory or time. Reading a request and writing its reply are only tested.

Proved, of a block's answer and a number's history, now or as of a moment:
- A block's answer has each of its 1,000 numbers, with one carrier or marked unassigned. A history's periods cover every date exactly once.
- Each row, and each period on all of its dates, is the one answer that the rules give for that number's stored events, leaving out those that were void or not yet received. That includes releases, withdrawals, versions and disputes. So a history never contradicts a block's answer.
- No carrier is named for a port-in that it didn't make, or that it withdrew or replaced, or once its release or a later port-in has taken effect. A carrier that has said nothing more keeps the number until another ports it in, whatever others release or withdraw.
- A number is never unassigned while it has a claimant.
- The same events give the same answers and histories, in whatever order they were stored.
- A correction changes no answer for an earlier date. In a history, the period that covers the day before it may get another end, and earlier periods stay as they were.
- While a key is void, current answers and histories are as if it had sent nothing. So are those as of any moment when it was void.

Proved, of an audit:
- Once a moment is settled, the same events always count as of it, so answers and histories as of it stay the same. Every write is also checked for adding nothing at or before a settled moment.
- As of any moment, an event counts exactly when it was received by then, and none of the voids that are found for its key held then. That the route lists those, oldest first and in pages, is only tested.
- A batch's new events share one `received_at`, so as of any moment they've all arrived or none has.
- The days add up to 1,000 for each date. Each count is the number of times that the rules give that answer, over the block's numbers and those dates, so the days agree with the block's answers. The carriers are in order of code, and each has some day.
- A number's date, within any `from` and `until`, is in a row of changes exactly when the rules answer differently at the two moments. It's then in just one row, which has both answers. The rows are in order of number and date, and no two could be joined.
- The service keeps a latest moment, and answers as of it are the current ones, with nothing left out. That it picks this moment when you give no `as_of` is only tested, and so is finding it in an older build's data.

Proved, of remembered answers:
- Each block has a count, its revision, which goes up whenever the block gets an event, or any key is voided or has its void taken back. While the revision stays the same, so do the block's answers.
- An answer is remembered under the revision that it was worked out at, and is looked up only under the current one. Nothing else is put in the cache.

Proved, of what's stored:
- A batch that's accepted adds just the events that were sent, under their own numbers and the carrier whose key sent them. The step that stores it refuses it only for lack of room, and never for contradicting other events. Counting the room that a void gives back is only tested.
- No route edits or removes an event, or forgets when a key was void. Only an admin registers a block or a carrier, voids a key or takes a void back. These are also checked on every write.
- A member's `creator` can only be set to the admin who's calling, and is never changed or removed. This is also checked on every write. That each new analyst gets one, and is listed with it, is only tested.
- A void that succeeds has voided the key that was named, and it changes no event.
- Taking a void back makes all of that key's events count again in every block's current answers, and changes no other event or void. It does nothing if the key isn't void. No other route takes a void back.
- Taking a void back changes no key, so one that's revoked stays so. That the void revoked it is only tested.
- An event is only added by a request that's made with the key in its `key_id`, so no member can add one, even an admin. That this key is one of the carrier's own, and isn't revoked, is checked on every write.

Also proved:
- A port-in that loses to none of its carrier's events makes that carrier a claimant on its date. Finding those events for a receipt is only tested.
- The history sheet is given a row for each period of each number's history, in order. The rows of the changes sheet are only tested.
- Every route but `POST /login` and `GET /healthz` needs a session or a key.

Only tested:
- Reading requests, writing JSON, and the sheets' cells and download. Whole replies are compared with a separate model, on generated batches with crashes, voids and voids taken back between them.
- That no read ignores a parameter, on each route that there is.
- That a valid request is accepted, all of its receipt, and the limit on a carrier's events, which never stops a void from being taken back.
- That `received_at`, `voided_at` and the end of a void follow the clock. The proofs take those moments as they're stored.
- That each route settles its moment before it answers, and answers for the block, moments and dates that it was given. Readers are raced against events, voids and voids taken back, with crashes, disk faults and the clock set back in simulation, and against events on real cores (test/audit.py).
- That the cache keeps different questions apart, and that a read sees every acknowledged event. Corrections are raced against readers, in simulation and on real cores, and voids and their taking back in simulation.
- Which members and keys may call each route, and that nothing a carrier or a stranger is sent depends on another carrier's events. How long a reply takes isn't compared.
- That acknowledged events, and a void's taking back, survive crashes and disk faults, and the list of a number's events.
- That every key that was issued stays listed and can be revoked again, that the lists show what's void, and that a void, its taking back and the list of voids need the key's own carrier in the path.
- Removing an admin, and `ADMIN_RANK`.
- That a very large block can still be read, with 1,200,000 events for one number (test/crowded.py), and audited (slow/crowded_audit.py, which the gate doesn't run).

With 300,000 events in one block, a replay or a count of days took about 0.13 s, a remembered answer 2 ms, the changes 0.3 to 0.8 s and the history sheet 1 s (test/full_block.py).
