# Block Ownership History

Telephone carriers move numbers between one another, which is called porting. Disputes, billing audits and emergency routing reviews all need to know who served a number on a past date. This HTTP service keeps the record, and answers that question.

A *block* is 1,000 numbers that share all but their last three digits, so the block 1212555 runs from 1212555000 to 1212555999. Three kinds of caller use the service.

- An *admin* registers blocks and carriers, issues keys to the carriers, and adds analysts.
- A *carrier's* system uses its key to submit events, such as that it began serving a number on some date. A key can't read anything.
- An *analyst* asks who served a block's numbers on a date, or for one number's history. Analysts and admins are the *members*, and any member can read any block.

The service works an answer out by replaying events in the order of their effective dates, so a correction that comes weeks late still lands in the right place. It remembers a block's answer until the events behind it change. For an audit, it also says what was known at an earlier moment, counts the days that each carrier served, and lists what has changed since.

## Trying it

Build the server, and start it with its first admin. It listens on 127.0.0.1:8080, and saves its data in the folder `data`.

    stet build
    ADMIN_NAME=root ADMIN_PASSWORD='a long password' tmp/main

In another shell, log in, register a block and a carrier, and issue the carrier a key. You need Python 3, and curl 7.82 or later. The lines that begin with `#` are the replies.

    url=127.0.0.1:8080
    field() { python3 -c "import json, sys; print(json.load(sys.stdin)$1)"; }
    token=$(curl -s $url/login --json '{"name": "root", "password": "a long password"}' | field "['token']")
    admin() { curl -s -w '\n' -H "Authorization: Bearer $token" "$url$@"; }

    admin /blocks --json '{"block": "1212555"}'
    # {"block":"1212555"}
    admin /carriers --json '{"carrier": "acme"}'
    # {"carrier":"acme"}
    key=$(admin /carriers/acme/keys --json '{"label": "porting system"}' | field "['key']")
    acme() { curl -s -w '\n' -H "Authorization: Bearer $key" "$url$@"; }

The carrier reports that it has served a number since March 5.

    acme /blocks/1212555/events --json '{"events": [{"number": "1212555007", "effective": "2026-03-05", "action": "port_in"}]}'
    # {"stored":1,"duplicates":0,"overridden":[],"unmatched":[]}

Now ask who served the block on that date. The reply has all 1,000 numbers, so this picks one out. Then ask for that number's history, and for the whole block's as a CSV sheet.

    admin '/blocks/1212555/serving?on=2026-03-05' | field "['numbers'][7]"
    # {'number': '1212555007', 'status': 'served', 'carrier': 'acme'}
    admin /numbers/1212555007/history
    # {"number":"1212555007","periods":[{"from":null,"until":"2026-03-05","status":"unassigned","carrier":null},{"from":"2026-03-05","until":null,"status":"served","carrier":"acme"}]}
    admin /blocks/1212555/history.csv | grep 1212555007
    # 1212555007,,2026-03-05,unassigned,
    # 1212555007,2026-03-05,,served,acme

## Events and corrections

An event has a `number`, an `effective` date, an `action` and a `version`, which is 1 if it's left out.

- `port_in`: the carrier serves the number from that date.
- `release`: it stops on that date. This is ignored if it isn't one of the number's claimants.
- `withdraw`: it takes back its events for that number and date, up to this version.

Of one carrier's events for a number and a date, only the highest version counts. A correction is just another event, and no event is refused for contradicting another. To move a port from March 5 to March 9, send a `withdraw` for the 5th and a `port_in` for the 9th in one batch. Give each correction a higher `version` than any that you've sent for that number. Otherwise it may be accepted and change nothing, as when the port is moved back to the 5th.

The reply to a batch, which is its receipt, shows that. Its `overridden` has the positions in the batch, from 0, of the events that lose to the carrier's own others for that number and date, once the batch is stored. Duplicates are included, and an event is a duplicate only if the same key sent it before. Any event loses to a higher version. At the same version, a `port_in` loses to a `release` or a `withdraw`, and a `release` loses to a `withdraw`.

The receipt's `unmatched` has the positions of each `withdraw` for whose number and date the carrier has no `port_in` or `release`, once the batch is stored. That's how one that's a day off shows. Events of any version count, under any of the carrier's keys that isn't void. Duplicates are included, and a position may be in `overridden` too. The withdrawal is still stored, and still takes back an event that comes later.

**A second `port_in` on another date leaves the first in force,** whatever its `version`. It can't be told from a correction, so the receipt doesn't warn of it. Send a `withdraw` for the first date too.

A number's claimants on a date are the carriers that ported it in on its latest port-in date so far, and haven't released it on that date or since. Replaced and withdrawn events don't count. With no claimant the number is `unassigned`, and with one it's `served`. With more it's `disputed`, and the carrier that's named is the one whose code sorts first.

## Auditing a bill

A *date* says when a number was served, and a *moment* says when the service knew it. A moment is written as in `2026-04-01T09:30:00Z`, with or without a fraction of a second, and one in the future gets 400. As of a moment, an event counts if its `received_at` is at or before it, unless its key was *void* at that moment. An admin voids a key that was stolen or faulty, as described below.

These steps go on from the commands above. Your moments will differ from the ones shown.

1. Count the month, and file the reply's `as_of` with the bill. It covers everything that was acknowledged before the request. A disputed day counts only as `disputed`, under the carrier that's named.

       march='from=2026-03-01&until=2026-04-01'
       billed=$(admin "/blocks/1212555/days?$march" | field "['as_of']")

2. Weeks later, a correction arrives.

       acme /blocks/1212555/events --json '{"events": [{"number": "1212555007", "effective": "2026-03-25", "action": "release"}]}'
       # {"stored":1,"duplicates":0,"overridden":[],"unmatched":[]}

3. See what the bill rested on. This reply never changes, and nor does an answer or a history with the same `as_of`.

       admin "/blocks/1212555/days?$march&as_of=$billed"
       # {"block":"1212555","from":"2026-03-01","until":"2026-04-01","as_of":"2026-04-01T09:30:00.000Z","unassigned":30973,"carriers":[{"carrier":"acme","served":27,"disputed":0}]}

4. See what to bill again. File this reply's `as_of` too, as the next `since`. The sheet of changes doesn't say its moment, so pass it that `as_of` to get the same rows.

       admin "/blocks/1212555/changes?since=$billed&$march"
       # {"block":"1212555","since":"2026-04-01T09:30:00.000Z","as_of":"2026-04-20T14:00:00.000Z","changes":[{"number":"1212555007","from":"2026-03-25","until":"2026-04-01","was_status":"served","was_carrier":"acme","status":"unassigned","carrier":null}]}

5. To check a number by hand, list its events, and the voids of each one's `carrier` and `key_id`. An event counted for the bill if it was received by that moment, and none of those voids held then. A void holds from its `voided_at`, up to but not including its `taken_back_at`, which is null while it still holds. Don't go by an event's `void`, which is only about now.

       key_id=$(admin /numbers/1212555007/events | field "['items'][0]['key_id']")
       admin /carriers/acme/keys/$key_id/voids
       # {"items":[],"next":null}

Before it answers as of a moment, the service *settles* it, by saving that nothing more may be stamped at or before it. That takes one small write, unless this moment or a later one is settled already. So while the disk can't be written, a request for a newer moment fails with a 5xx, and so may one that leaves the moment to the service. Other reads go on.

## Routes

A list takes `?limit=` and `?from=`, which is the `next` of the page before, except that a carrier's keys come all at once. An answer, a history, days, changes and both sheets take `?as_of=MOMENT`, and aren't paged.

Every `GET` but `/healthz` gives 400 for a parameter that it doesn't take, with or without a value, and the reply's `field` is the first such name. That comes after 401 and 403, and before 404.

| Route | Who | What it does |
|-|-|-|
| `POST /blocks/:block/events` | a carrier's key | Stores 1 to 1,000 `events`, all or none, counts those `stored` and the `duplicates`, and lists the `overridden` and the `unmatched` |
| `GET /blocks/:block/serving?on=DATE` | member | Gives the `status` and `carrier` of each of the block's 1,000 numbers |
| `GET /numbers/:number/history` | member | Gives the number's `periods`, each `from` a date and `until` the next one begins |
| `GET /blocks/:block/history.csv` | member | Exports those periods for every number in the block |
| `GET /blocks/:block/days?from=DATE&until=DATE` | member | Counts the `unassigned` days, and each carrier's `served` and `disputed` days, up to but not including `until` |
| `GET /blocks/:block/changes?since=MOMENT` | member | Lists each run of dates on which a number's answer has changed, cut to any `from` and `until` |
| `GET /blocks/:block/changes.csv?since=MOMENT` | member | Exports those `changes` |
| `GET /numbers/:number/events` | member | Lists what was submitted, with which key and when, and whether it's `void` |
| `GET /blocks`, `GET /carriers` | member | Lists what's registered |
| `POST /blocks`, `POST /carriers` | admin | Registers a `block` or a `carrier` |
| `POST`, `GET /carriers/:carrier/keys`, `DELETE /carriers/:carrier/keys/:id` | admin | Issues a key with a `label`, shows them all, or revokes one, which changes nothing if it's revoked already |
| `POST /carriers/:carrier/keys/:id/void` | admin | Revokes a key, and voids its events in every block |
| `DELETE /carriers/:carrier/keys/:id/void` | admin | Takes that void back, and leaves the key revoked |
| `GET /carriers/:carrier/keys/:id/voids` | member | Lists every void of that key, oldest first, with its `voided_at` and `taken_back_at` |
| `POST`, `GET /members`, `DELETE /members/:id` | admin | Adds an analyst with a `name` and `password`, lists members with their `creator`, or removes one of lower rank |
| `POST /login`, `GET /healthz` | anyone | Gives a `token` for a `name` and `password`, or says that the server is up |
| `POST /logout`, `POST /password` | member | Ends the session, or changes `password` to `new_password` |

## Looking after it

### Settings

The server listens on `HOST` (127.0.0.1) and `PORT` (8080), and saves its data in the folder `DATA` (data). If it's called by a name, set `HOSTS` to its names.

An admin is added the first time that the server starts with their `ADMIN_NAME`. `ADMIN_RANK` becomes their `role`, which decides whom they can remove. It's a whole number from 1, and is 1 if it's unset. Anything else stops the start. A later `ADMIN_PASSWORD` or `ADMIN_RANK` is ignored for that name, so change the password with `POST /password`.

### Backups

A backup is a copy of the data folder that's made after a clean stop. So send the server SIGTERM, wait for it to exit, and then copy the folder. If a store's file is cut short after a crash, the server may start without its latest events, since that looks like an unfinished write.

### Limits, memory and speed

A carrier may store 100,000 events in each block, not counting void ones, and a batch that goes past that gets 409. Nothing limits its total over all blocks.

The server keeps every event in memory, at about 380 bytes each. So one key can take about 38 MB for every registered block, or 38 GB over 1,000 blocks. Once three quarters of `STET_MEMORY` is in use, every carrier's new events get 507. A void gives the carrier its room again, but frees no memory, since the events stay listed.

Reading a block needs more memory in proportion to its events, and `STET_MEMORY` is the only limit on that. With 1,200,000 events for one number, 2G was enough and 1G wasn't. With 300,000 events in one block, a replay or a count of days took about 0.13 s, a remembered answer 2 ms, the changes 0.3 to 0.8 s and the history sheet 1 s (test/full_block.py).

### Undoing a stolen or faulty key

1. Find the key's id, which is the `key_id` of its events. Revoke it to stop it at once. That alone voids nothing.
2. Issue the carrier another key, with which it resends its good events. It can do that before the void if it has room for them, or else after.
3. Call `POST /carriers/:carrier/keys/:id/void`, which also revokes the key.

The key's events then count for nothing in answers, histories, sheets, `overridden`, `unmatched` or the carrier's limit, in any block. They stay listed, and they and the key have `void` true. As of a moment before the key's `voided_at`, which is null until then, they still count, except during an earlier void.

If you voided the wrong key, take the void back with `DELETE /carriers/:carrier/keys/:id/void`. That gives 204, and changes nothing if the key isn't void.

- The key's events count again in every block, along with whatever the carrier has sent since. The key and its events have `void` false, and its `voided_at` is null.
- The key stays revoked, so the carrier needs another. It can be voided again.
- The carrier's limit never stops this, but it may be left with no room in a block. Its new events there then get 409, though a batch of duplicates still gets its receipt.
- Answers as of a moment while the key was void stay as they were, and the key's list of voids shows why. To mend a bill from that time, ask for the changes since its `as_of`.

### Removing an admin

1. Find their `id` and `role` in `GET /members`. If your own `role` is higher, skip to step 3.
2. Restart the server with an `ADMIN_NAME` that no member has and no admin ever had, an `ADMIN_PASSWORD`, and an `ADMIN_RANK` above their `role`. Log in as that new admin.
3. Call `DELETE /members/:id`. That ends their sessions, and a restart with their name doesn't bring them back. An admin of the same rank or a lower one gets 403.
4. The analysts that they added and the keys that they issued keep working. If you don't trust them, go through `GET /members` and each carrier's keys for those whose `creator` is the admin's `id`, which stays after they're removed. A member's `creator` is null if they're an admin, who is added at a start, or if they were added by an older build, which didn't record it.

### If the clock is set back

No answer that was given as of a moment changes, even across a restart. Any moment that the service has listed or answered for can still be used, though it's now ahead of the clock, and a moment that it picks still covers everything.

What suffers is how exact `received_at` and `voided_at` are. They never go back, so until the clock catches up, new ones stay at the latest moment that was used, or a millisecond after it if it's settled. They're then later than the clock says, and several batches may share one. So an answer as of the clock's own time leaves those events out. A clock that ran far ahead has that effect for as long as it was ahead by, so check it before you start the server.

## What's proved, and what's only tested

`stet prove --thorough` checks the proofs, and `stet test --thorough --scripts` runs the tests. "The rules" below are those under Events and corrections, which src/porting_rules.stet states apart from the code that answers. The proofs trust the store, the cache and the key library. They don't promise a reply, since a request may run out of memory or time.

### Proved

- **Answers follow the rules.** A block's answer has all 1,000 numbers, and a history covers every date once. Each gives the one answer that the rules give for the events that count, now or as of a moment, so the two agree. The history sheet is given each period, in order.
- **The order of arrival doesn't matter,** and a correction changes no answer for an earlier date. Of a history's earlier periods, only the last may get another end.
- **No carrier is wrongly named or dropped.** It's named only for its own port-in, which it hasn't withdrawn or replaced, and only until its release or a later port-in. If it says nothing more, it keeps the number until another ports it in, whatever others release or withdraw. A number with a claimant is never unassigned. A port-in that loses to none of its carrier's events makes it a claimant on that date.
- **An answer is remembered under its block's revision,** which is a count that rises whenever the block's answers could change. It's looked up only under the current one, and nothing else is cached.
- **A batch adds just the events that were sent,** under the calling key and its carrier, all at one `received_at`. No member can add an event, and no route edits or removes one. The step that stores a batch refuses it only for lack of room.
- **A void hides just the named key's events,** as if it had sent nothing. Taking it back makes them count again in every block's current answers, and changes no key or other void. No other route takes one back. No void is forgotten, and an event counts as of a moment exactly when it was received by then and none of the voids found for its key held then.
- **Answers and histories as of a settled moment never change.** The service keeps a latest moment, and those as of it are the current ones.
- **The days add up to 1,000 for each date,** and each count agrees with the rules on those dates. The carriers are in order of code, and each has some day.
- **The changes have just the dates asked about whose answers differ,** each in one row with both answers. The rows are in order, and no two could be joined.
- **Every route needs a session or a key,** except `POST /login` and `GET /healthz`. Only an admin registers a block or a carrier, voids a key or takes a void back. A member's `creator` can only be set to the calling admin, and never changes.

Every write is also checked against the rules above on who may store what, on keeping events, voids and creators, and on settled moments (src/state.stet). That an event's key is its carrier's own, and isn't revoked, is checked there but isn't proved.

### Only tested

- Reading requests, accepting valid ones, and writing JSON and the sheets. Whole replies are compared with a separate model, across crashes and voids.
- That each read refuses a parameter that it doesn't take.
- All of a receipt, the limit on a carrier's events, and the room that a void gives back. The limit never stops a void from being taken back.
- That each route answers for the block, dates and moments that it was given, and settles its moment first. With no `as_of`, it picks the latest moment, even in an older build's data.
- That the stored moments follow the clock, even if it's set back.
- That the cache keeps questions apart, and that a read sees every acknowledged event and void. Readers are raced against both in simulation, and against events on real cores.
- That acknowledged events and voids, and a void's taking back, survive crashes and disk faults.
- Which members and keys may call each route, and that no reply to a carrier or a stranger depends on another carrier's events. How long a reply takes isn't compared.
- The lists of events, keys, voids and members, with their order and pages, and that each new analyst gets a `creator`.
- That a void revokes its key, that a key can be revoked again, and that calls on a key need its own carrier in the path.
- Removing an admin, and `ADMIN_RANK`.
- That a block with 1,200,000 events for one number can be read (test/crowded.py) and audited (slow/crowded_audit.py, which is run by hand).
