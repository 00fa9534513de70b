// Compares all that the server sends with the replay's model. That covers what the proofs leave
// out: reading requests, writing JSON and CSV, the cache, and saving.
import json { Json }
import server/saved_state
import server/scenarios { Reply, TestClient, as_user, kill, start }
import ./ledger { Report }
import ./helpers {
  add_block, changes_json, days_json, event_json, periods_json, set_up_exchange, sheet_rows, submit,
  with_server,
}
import ./replay { Action, Sample, SampleCarrier, SampleDay, SampleVersion, model }

with scenarios

// The second block's name begins with the first's.
table SampleBlock | digits: Str {
  short           | "1212555"
  long            | "12125550"
}

table SampleLine | line: Line {
  first          | 0
  last           | 999
}

data Said { line: SampleLine, action: Action, day: SampleDay, version: SampleVersion }
type Saying = List<Said> where 1 <= it.size <= 6

// Each carrier has two keys.
type SampleKey = usual | spare

data Batch {
  carrier: SampleCarrier,
  key: SampleKey,
  block: SampleBlock,
  said: Saying,
  is_followed_by_crash: Bool,
}

type Batches = List<Batch> where it.size <= 6

// After each of these batches, its key is voided and replaced.
type Position = Int where 0 <= it < 6
type Voids = List<Position> where it.size <= 2

// The model has no idea of a void event. It just sets aside all that the key sent.
data RevokedKey { carrier: SampleCarrier, id: Text, sent: List<Batch>, is_void: Bool }

// `live` is what was sent under the keys that are still in use.
data Model { live: List<Batch> = [], revoked: List<RevokedKey> = [] }

fn Model.void_key(edit self, of: Batch, id: Str) {
  sent = @live.filter(batch => (batch.carrier, batch.key) == (of.carrier, of.key))
  @live.retain(batch => (batch.carrier, batch.key) != (of.carrier, of.key))
  @revoked.push(RevokedKey { carrier: of.carrier, id, sent, is_void: true })
}

// After this batch, one of the revoked keys has its void taken back, or is voided again.
data Flip { after: Position, nth: Position }
type Flips = List<Flip> where it.size <= 4

fn Model.flip(edit self, flip: Flip) -> RevokedKey {
  edit key = @revoked[flip.nth % @revoked.size]
  key.is_void = not key.is_void
  key
}

fn Model.counted(self) -> List<Batch> {
  @live + @revoked.filter(key => not key.is_void).flat_map(key => copy key.sent)
}

fn date_text(day: Int) -> Text { "2026-03-0{day}" }
fn number_text(block: SampleBlock, line: Int) -> Text { "{block.digits}{line.zero_pad(3)}" }

fn samples_of(sent: [Batch], block: SampleBlock, line: Int) -> List<Sample> {
  sent.filter(batch => batch.block == block).flat_map(batch => {
    batch.said.filter(said => said.line.line == line).map(said => {
      Sample { carrier: batch.carrier, action: said.action, day: said.day, version: said.version }
    })
  })
}

fn model_loses(said: Said, other: Said) -> Bool {
  if (said.line, said.day) != (other.line, other.day) { return false }
  if said.version != other.version { return said.version < other.version }
  match said.action {
    :port_in => other.action is :release | :withdraw
    :release => other.action is :withdraw
    :withdraw => false
  }
}

data ModelReceipt is Json {
  stored: Int,
  duplicates: Int,
  overridden: List<Int>,
  unmatched: List<Int>,
}

// This only looks at the carrier's own batches, so the real receipt can't depend on another's.
fn model_receipt(earlier: Model, batch: Batch) -> ModelReceipt {
  own = earlier.counted().filter(it => it.carrier == batch.carrier and it.block == batch.block)
  by_same_key = earlier.live
    .filter(it => (it.carrier, it.key, it.block) == (batch.carrier, batch.key, batch.block))
    .flat_map(it => copy it.said)
  stored = Set.of(batch.said).count(said => not by_same_key.has(said))

  rivals = own.flat_map(it => copy it.said) + batch.said
  var overridden = List<Int>(), unmatched = List<Int>()
  for position, said in batch.said {
    if rivals.any(other => model_loses(said, other)) { overridden.push(position) }
    same_day = rivals.filter(other => (other.line, other.day) == (said.line, said.day))
    if said.action is :withdraw and not same_day.any(other => other.action is :port_in | :release) {
      unmatched.push(position)
    }
  }

  ModelReceipt { stored, duplicates: batch.said.size - stored, overridden, unmatched }
}

// A status and a carrier, as they're written.
table words_for(service: replay.Service) -> (Text, Text) {
  :unassigned        => ("unassigned", "")
  :served(carrier)   => ("served", carrier)
  :disputed(carrier) => ("disputed", carrier)
}

// Each period as a row of its first date, end, status and carrier.
fn model_periods(samples: [Sample]) -> List<Text> {
  starts = [0, 1, 2, 3, 4].filter(day => day == 0 or model(samples, day) != model(samples, day - 1))
  List.filled_by(starts.size, i => {
    (status, carrier) = words_for(model(samples, starts[i]))
    from = if i == 0 { "" } else { date_text(starts[i]) }
    until = starts.get(i + 1).map(day => date_text(day)) else ""
    "{from}|{until}|{status}|{carrier}"
  })
}

fn quoted_or_null(text: Str) -> Text {
  if text.is_empty() { "null" } else { json.quote(text) }
}

fn check_answer(analyst: TestClient, sent: [Batch], block: SampleBlock, day: Int, query: Str = "") {
  rows = List.filled_by(1000, line => {
    (status, carrier) = words_for(model(samples_of(sent, block, line), day))
    "\{\"number\":\"{number_text(block, line)}\",\"status\":\"{status}\",\"carrier\":{quoted_or_null(carrier)}}"
  })

  expect analyst.get("/blocks/{block.digits}/serving?on={date_text(day)}&{query}").body
    == "\{\"block\":\"{block.digits}\",\"on\":\"{date_text(day)}\",\"numbers\":[{rows.join(",")}]}"
}

fn check_history(
  analyst: TestClient,
  sent: [Batch],
  block: SampleBlock,
  line: Int,
  query: Str = "",
) {
  periods = periods_json(model_periods(samples_of(sent, block, line)))
  number = number_text(block, line)
  expect analyst.get("/numbers/{number}/history?{query}").body
    == "\{\"number\":\"{number}\",\"periods\":{periods}}"
}

fn check_sheet(analyst: TestClient, sent: [Batch], block: SampleBlock, query: Str = "") {
  var expected: List<Text> = ["number|from|until|status|carrier"]
  for line in 0..1000 {
    for period in model_periods(samples_of(sent, block, line)) {
      expected.push("{number_text(block, line)}|{period}")
    }
  }

  expect sheet_rows(analyst.get("/blocks/{block.digits}/history.csv?{query}")) == expected
}

// The dates that an audit is about, as days of March.
type AuditDay = Int where 1 <= it <= 6
data Dates { from: AuditDay, until: AuditDay }

fn Dates.days(self) -> (Int, Int) { (min(@from, @until), max(@from, @until) + 1) }

fn model_on(sent: [Batch], block: SampleBlock, line: Int, day: Int) -> replay.Service {
  model(samples_of(sent, block, line), day)
}

// Counts one number and one date at a time.
fn check_days(analyst: TestClient, known: Snapshot, block: SampleBlock, dates: Dates) {
  (from, until) = dates.days()
  var services = List<replay.Service>()
  for line in 0..1000 {
    for day in from..until { services.push(model_on(known.sent, block, line, day)) }
  }

  carriers = SampleCarrier.all.filter_map(carrier => {
    served = services.count(it => it == :served(carrier.name))
    disputed = services.count(it => it == :disputed(carrier.name))
    if served + disputed == 0 { none } else { days_json(carrier.name, served, disputed) }
  })

  query = "from={date_text(from)}&until={date_text(until)}&as_of={known.as_of}"
  reply = analyst.get("/blocks/{block.digits}/days?{query}")
  expect reply.int_at("unassigned") == services.count(it => it is :unassigned)
  expect reply.json_at("carriers") == "[{carriers.join(",")}]"
}

// Compares one date at a time, and then joins equal neighbors. Nothing changes after the 4th.
fn model_changes(was: [Batch], now: [Batch], block: SampleBlock, dates: Dates?) -> List<Text> {
  (from, until) = dates?.days() else (1, 9)
  var rows = List<Text>()
  for it in SampleLine.all {
    pairs = List.filled_by(until - from, i => {
      (from + i, model_on(was, block, it.line, from + i), model_on(now, block, it.line, from + i))
    })

    for run in pairs.chunks_by(((_, before, after)) => (before, after)) {
      (first, before, after) = run[0]
      if before == after { continue }
      end = if first + run.size == 9 { "" } else { date_text(first + run.size) }
      (old_words, new_words) = (words_for(before), words_for(after))
      answers = "{old_words.0}|{old_words.1}|{new_words.0}|{new_words.1}"
      rows.push("{number_text(block, it.line)}|{date_text(first)}|{end}|{answers}")
    }
  }

  rows
}

fn check_changes(
  analyst: TestClient,
  was: Snapshot,
  now: Snapshot,
  block: SampleBlock,
  dates: Dates?,
) {
  var query = "since={was.as_of}&as_of={now.as_of}"
  if dates?.days() is some((from, until)) {
    query.add("&from={date_text(from)}&until={date_text(until)}")
  }

  rows = model_changes(was.sent, now.sent, block, dates)
  expect analyst.get("/blocks/{block.digits}/changes?{query}").json_at("changes")
    == changes_json(rows)
  expect sheet_rows(analyst.get("/blocks/{block.digits}/changes.csv?{query}"))[1..] == rows
}

// The model has no idea of a moment either. It keeps a copy of all that counted at the time.
data Snapshot { as_of: Text, sent: List<Batch> }

fn snapshot(analyst: TestClient, sent: [Batch]) -> Snapshot {
  reply = analyst.get("/blocks/1212555/days?from=2026-03-01&until=2026-03-02")
  Snapshot { as_of: reply.text_at("as_of"), sent }
}

test "each receipt, answer, history, sheet and audit agrees with the model" (
  batches: Batches,
  voids: Voids,
  flips: Flips,
  watched: SampleDay,
  dates: Dates,
) {
  set_time_limit(120s)
  with_server(() => {
    exchange = set_up_exchange()
    add_block(exchange.admin, "12125550")
    expect exchange.admin.post("/carriers", `{"carrier":"cora"}`).status() == 201
    var so_far = Model {}, keys = Map<(SampleCarrier, SampleKey), Reply>()
    var snapshots: List<Snapshot> = [snapshot(exchange.analyst, [])]
    for at, batch in batches {
      events = batch.said.map(said => {
        event_json(
          number_text(batch.block, said.line.line),
          said.action.name,
          date_text(said.day),
          said.version,
        )
      })

      keys_path = "/carriers/{batch.carrier.name}/keys"
      issued = keys.get_or_insert_by(
        (batch.carrier, batch.key),
        () => exchange.admin.post(keys_path, `{"label":"porting system"}`),
      )
      sender = as_user(batch.carrier.name).with_login(issued, token_at: "key")
      receipt = submit(sender, events, batch.block.digits)
      expect receipt.status() == 200
      expect receipt.body == json.encode(model_receipt(so_far, batch))
      so_far.live.push(batch)
      snapshots.push(snapshot(exchange.analyst, so_far.counted()))
      if voids.any(position => position == at) {
        check_answer(exchange.analyst, so_far.counted(), batch.block, watched)
        expect exchange.admin.post("{keys_path}/{issued.text_at("id")}/void", "").status() == 204
        so_far.void_key(batch, issued.text_at("id"))
        _ = keys.swap_remove((batch.carrier, batch.key))
        snapshots.push(snapshot(exchange.analyst, so_far.counted()))
      }

      for flip in flips {
        if flip.after != at or so_far.revoked.is_empty() { continue }
        check_answer(exchange.analyst, so_far.counted(), batch.block, watched)
        key = so_far.flip(flip)
        path = "/carriers/{key.carrier.name}/keys/{key.id}/void"
        reply = if key.is_void {
          exchange.admin.post(path, "")
        } else {
          exchange.admin.delete(path)
        }

        expect reply.status() == 204
        snapshots.push(snapshot(exchange.analyst, so_far.counted()))
      }

      if batch.is_followed_by_crash {
        kill()
        start([])
      }

      // The same date is asked for each time, so there's usually an older answer in the cache.
      check_answer(exchange.analyst, so_far.counted(), batch.block, watched)
    }

    sent = so_far.counted()
    for block in SampleBlock.all {
      check_answer(exchange.analyst, sent, block, watched)
      check_sheet(exchange.analyst, sent, block)
      for it in SampleLine.all { check_history(exchange.analyst, sent, block, it.line) }
    }

    block = batches.first()?.block else :short
    for at, known in snapshots {
      query = "as_of={known.as_of}"
      check_days(exchange.analyst, known, block, dates)
      check_changes(exchange.analyst, known, snapshots[snapshots.size - 1], block, none)
      check_changes(exchange.analyst, snapshots[at / 2], known, block, dates)
      for it in SampleLine.all {
        check_history(exchange.analyst, known.sent, block, it.line, query)
      }

      if at == snapshots.size / 2 {
        check_answer(exchange.analyst, known.sent, block, watched, query)
        check_sheet(exchange.analyst, known.sent, block, query)
      }
    }
  })
}

// With no server, this has time for many more batches, so more of their events collide.
test "the ledger's receipts agree with the model" (
  batches: List<Batch>,
  voids: Voids,
  flips: Flips,
) {
  var stored = ledger.Ledger.empty(), tx = saved_state.fake_tx("key:k", Moment.epoch())
  var so_far = Model {}, key_ids = Map<(SampleCarrier, SampleKey), Text>()
  for at, batch in batches {
    (carrier, block) = (batch.carrier.name, batch.block.digits)
    key_id = key_ids.get_or_insert((batch.carrier, batch.key), "key {at}")
    reports = batch.said.map(said => Report {
      line: said.line.line,
      effective: replay.march(said.day),
      version: said.version,
      action: said.action,
    })

    expected = model_receipt(so_far, batch)
    expect stored.record(edit tx, ledger.fake_submitter(carrier, key_id), block, reports)
      == expected.stored
    expect stored.warnings(carrier, block, reports)
      == ledger.Warnings { overridden: expected.overridden, unmatched: expected.unmatched }
    so_far.live.push(batch)
    if voids.any(position => position == at) {
      stored.void(carrier, key_id, Moment.epoch())
      so_far.void_key(batch, key_id)
      _ = key_ids.swap_remove((batch.carrier, batch.key))
    }

    for flip in flips {
      if flip.after != at or so_far.revoked.is_empty() { continue }
      key = so_far.flip(flip)
      if key.is_void {
        stored.void(key.carrier.name, key.id, Moment.epoch())
      } else {
        stored.take_back_void(key.id, Moment.epoch())
      }
    }
  }
}
