import tasks
import server/scenarios { Reply, TestClient, anonymous, checkpoint, kill, start, wait }
import ./helpers {
  Exchange, add_block, add_carrier, ask_block, change_columns, changes_json, days_json, issue_key,
  key_path, periods_json, port_in, receipt, received_at, release, send, set_up_exchange, sheet_rows,
  submit, who_serves, with_server, withdraw,
}

with scenarios

const number: Str = "1212555007"

test "a block's answer has each of its numbers, served or not" {
  with_server(() => {
    exchange = set_up_exchange()
    send(exchange.acme, [port_in(number, "2026-03-05")])
    answer = ask_block(exchange.analyst, "2026-03-05")
    expect answer.int_at("numbers.size") == 1000
    expect answer.json_at("numbers.0")
      == `{"number":"1212555000","status":"unassigned","carrier":null}`
    expect answer.json_at("numbers.7")
      == `{"number":"1212555007","status":"served","carrier":"acme"}`
    expect answer.text_at("numbers.999.number") == "1212555999"
  })
}

test "a late correction shows from its date on, and not before" {
  with_server(() => {
    exchange = set_up_exchange()
    send(exchange.acme, [port_in(number, "2026-01-01")])
    day_before = ask_block(exchange.analyst, "2026-03-04").body
    expect who_serves(exchange.analyst, number, "2026-03-05") == "served acme"

    send(exchange.bell, [port_in(number, "2026-03-05")])
    expect ask_block(exchange.analyst, "2026-03-04").body == day_before
    expect who_serves(exchange.analyst, number, "2026-03-05") == "served bell"

    send(exchange.bell, [withdraw(number, "2026-03-05")])
    expect who_serves(exchange.analyst, number, "2026-03-05") == "served acme"
  })
}

test "a number's history covers all of time, out to the first and last dates" {
  with_server(() => {
    exchange = set_up_exchange()
    send(exchange.acme, [release(number, "9999-12-31")])
    send(exchange.acme, [port_in(number, "2026-03-05")])
    send(exchange.bell, [port_in(number, "2026-03-05")])
    send(exchange.bell, [port_in(number, "0000-01-01")])
    periods = periods_json([
      "|0000-01-01|unassigned|",
      "0000-01-01|2026-03-05|served|bell",
      "2026-03-05|9999-12-31|disputed|acme",
      "9999-12-31||served|bell",
    ])
    expect exchange.analyst.get("/numbers/{number}/history").json_at("periods") == periods
    expect exchange.analyst.get("/numbers/1212555008/history").json_at("periods")
      == `[{"from":null,"until":null,"status":"unassigned","carrier":null}]`
  })
}

test "a block whose digits begin another's keeps its own numbers" {
  with_server(() => {
    exchange = set_up_exchange()
    add_block(exchange.admin, "12125550")
    longer = port_in("12125550007", "2026-03-05")
    send(exchange.acme, [longer], block: "12125550")
    expect not ask_block(exchange.analyst, "2026-03-05").contains("acme")
    expect who_serves(exchange.analyst, "12125550007", "2026-03-05") == "served acme"
  })
}

test "a question needs a member, a registered block and a real date" {
  with_server(() => {
    exchange = set_up_exchange()
    for path in [
      "/blocks/1212555/serving?on=2026-03-05",
      "/numbers/{number}/history",
      "/blocks/1212555/history.csv",
    ] {
      for client in [anonymous(), exchange.acme] { expect client.get(path).status() == 401 }
      expect exchange.admin.get(path).status() == 200
      expect exchange.analyst.get(path.replace("1212555", "1212556")).status() == 404
    }

    for date in ["", "2026-02-29", "5/3/2026"] {
      expect ask_block(exchange.analyst, date).status() == 400
    }
  })
}

fn is_replayed(analyst: TestClient, date: Str) -> Bool {
  since = checkpoint()
  expect ask_block(analyst, date).status() == 200
  since.was_logged("replay block")
}

test "an answer is remembered until its own block gets a new event" {
  with_server(() => {
    exchange = set_up_exchange()
    send(exchange.acme, [port_in(number, "2026-03-01")])
    expect is_replayed(exchange.analyst, "2026-03-05")
    expect not is_replayed(exchange.admin, "2026-03-05")
    expect is_replayed(exchange.analyst, "2026-03-06")

    add_block(exchange.admin, "1212556")
    elsewhere = port_in("1212556007", "2026-03-01")
    send(exchange.bell, [elsewhere], block: "1212556")
    send(exchange.acme, [port_in(number, "2026-03-01")])
    expect not is_replayed(exchange.analyst, "2026-03-05")

    // The other block is at the same revision, and doesn't get this one's answer.
    expect who_serves(exchange.analyst, "1212556007", "2026-03-05") == "served bell"

    // Even the answers that a correction leaves as they were are worked out again.
    send(exchange.bell, [port_in(number, "2026-03-06")])
    expect is_replayed(exchange.analyst, "2026-03-05")
    expect is_replayed(exchange.analyst, "2026-03-06")

    kill()
    start([])
    expect who_serves(exchange.analyst, number, "2026-03-06") == "served bell"
  })
}

test "a replay that overlaps a correction is never served after it" {
  with_server(() => {
    exchange = set_up_exchange()
    send(exchange.acme, [port_in(number, "2026-01-01")])
    corrections = [("2026-02-01", exchange.bell), ("2026-02-02", exchange.acme)]
    simulate(only: [], () => {
      _ = tasks.all(
        () => tasks.map_index(3, _ => who_serves(exchange.analyst, number, "2026-03-05")),
        () => for (effective, carrier) in corrections {
          send(carrier, [port_in(number, effective)])
          expect who_serves(exchange.analyst, number, "2026-03-05") == "served {carrier.name}"
        },
      )
    })

    expect who_serves(exchange.analyst, number, "2026-03-05") == "served acme"
  })
}

// This is shorter than the test above, so it's run in more orders.
test "one replay that overlaps one correction is never served after it" {
  with_server(() => {
    exchange = set_up_exchange()
    simulate(only: [], () => {
      _ = tasks.all(
        () => ask_block(exchange.analyst, "2026-03-05"),
        () => send(exchange.bell, [port_in(number, "2026-02-01")]),
      )
    })

    expect who_serves(exchange.analyst, number, "2026-03-05") == "served bell"
  })
}

test "a browser or a proxy may not keep an answer, since it wouldn't hear of a correction" {
  with_server(() => {
    exchange = set_up_exchange()
    for path in ["/blocks/1212555/serving?on=2026-03-05", "/numbers/{number}/history"] {
      expect exchange.analyst.get(path).header("cache-control") == "no-store"
    }

    sheet = exchange.analyst.get("/blocks/1212555/history.csv")
    expect sheet.header("cache-control") == "private, no-store"
  })
}

test "a revoked key's events still count, and the carrier's next key can correct them" {
  with_server(() => {
    exchange = set_up_exchange()
    send(exchange.acme, [port_in(number, "2026-03-05")])
    id = exchange.admin.get("/carriers/acme/keys").text_at("items.0.id")
    expect exchange.admin.delete("/carriers/acme/keys/{id}").status() == 204
    expect who_serves(exchange.analyst, number, "2026-03-05") == "served acme"

    issued = exchange.admin.post("/carriers/acme/keys", `{"label":"replacement"}`)
    send(scenarios.as_user("acme").with_login(issued, token_at: "key"), [
      withdraw(number, "2026-03-05"),
    ])
    expect who_serves(exchange.analyst, number, "2026-03-05") == "unassigned"
  })
}

test "whatever fails, the answer agrees with the events that were stored" {
  with_server(() => {
    exchange = set_up_exchange()
    send(exchange.acme, [port_in(number, "2026-01-01")])
    _ = simulate(
      () => tasks.all(
        () => submit(exchange.bell, [port_in(number, "2026-02-01")]),
        () => ask_block(exchange.analyst, "2026-03-05"),
      )
    )

    is_stored = exchange.analyst.get("/numbers/{number}/events").contains("bell")
    expect who_serves(exchange.analyst, number, "2026-03-05")
      == if is_stored { "served bell" } else { "served acme" }
  })
}

fn exported_rows(analyst: TestClient) -> List<Text> {
  reply = analyst.get("/blocks/1212555/history.csv")
  expect reply.header("content-type") == "text/csv; charset=utf-8"
  expect reply.header("content-disposition").contains("1212555-history.csv")
  sheet_rows(reply)
}

test "the sheet has every period of every number" {
  with_server(() => {
    exchange = set_up_exchange()
    expect exported_rows(exchange.analyst).size == 1001

    send(exchange.bell, [port_in(number, "2026-03-05")])
    send(exchange.acme, [port_in(number, "2026-01-01")])
    rows = exported_rows(exchange.analyst)
    expect rows.size == 1003
    expect rows[0] == "number|from|until|status|carrier"
    expect rows[7..12] == [
      "1212555006|||unassigned|",
      "1212555007||2026-01-01|unassigned|",
      "1212555007|2026-01-01|2026-03-05|served|acme",
      "1212555007|2026-03-05||served|bell",
      "1212555008|||unassigned|",
    ]
  })
}

test "a spreadsheet can't take a carrier's code for a formula or a number" {
  with_server(() => {
    exchange = set_up_exchange()
    send(add_carrier(exchange.admin, "-a1"), [port_in(number, "2026-01-01")])
    send(add_carrier(exchange.admin, "0042"), [port_in(number, "2026-02-01")])
    rows = exported_rows(exchange.analyst)
    expect rows[9].ends_with("|'-a1") and rows[10].ends_with("|'0042")
  })
}

test "a disputed number passes from one claimant to the next as each releases it" {
  with_server(() => {
    exchange = set_up_exchange()
    zeta = add_carrier(exchange.admin, "zeta")
    for carrier in [exchange.acme, exchange.bell, zeta] {
      send(carrier, [port_in(number, "2026-03-05")])
    }

    send(exchange.acme, [release(number, "2026-04-01")])
    send(zeta, [release(number, "2026-05-01")])
    send(exchange.bell, [release(number, "2026-06-01")])
    periods = periods_json([
      "|2026-03-05|unassigned|",
      "2026-03-05|2026-04-01|disputed|acme",
      "2026-04-01|2026-05-01|disputed|bell",
      "2026-05-01|2026-06-01|served|bell",
      "2026-06-01||unassigned|",
    ])
    expect exchange.analyst.get("/numbers/{number}/history").json_at("periods") == periods
    expect exported_rows(exchange.analyst).filter(row => row.starts_with(number)) == [
      "1212555007||2026-03-05|unassigned|",
      "1212555007|2026-03-05|2026-04-01|disputed|acme",
      "1212555007|2026-04-01|2026-05-01|disputed|bell",
      "1212555007|2026-05-01|2026-06-01|served|bell",
      "1212555007|2026-06-01||unassigned|",
    ]
  })
}

test "a rival's release settles a dispute, and the number never goes back to an earlier carrier" {
  with_server(() => {
    exchange = set_up_exchange()
    zeta = add_carrier(exchange.admin, "zeta")
    send(exchange.bell, [port_in(number, "2026-01-01")])
    for carrier in [exchange.acme, zeta] { send(carrier, [port_in(number, "2026-03-05")]) }
    send(zeta, [release(number, "2026-04-01")])
    expect who_serves(exchange.analyst, number, "2026-03-31") == "disputed acme"
    expect who_serves(exchange.analyst, number, "2026-04-01") == "served acme"

    send(exchange.acme, [release(number, "2026-05-01")])
    expect who_serves(exchange.analyst, number, "2026-05-01") == "unassigned"
  })
}

test "a void undoes a key's events in every block, and leaves those that another key resent" {
  with_server(() => {
    exchange = set_up_exchange()
    add_block(exchange.admin, "1212556")
    (stolen, spare) = (exchange.acme, issue_key(exchange.admin, "acme"))
    port = port_in(number, "2026-01-01")
    send(stolen, [port])
    send(stolen, [port.replace("1212555", "1212556")], "1212556")
    expect submit(spare, [port]).int_at("stored") == 1
    last_word = withdraw(number, "2026-01-01", version: Int.max_value())
    send(stolen, [last_word])
    expect who_serves(exchange.analyst, number, "2026-02-01") == "unassigned"
    expect who_serves(exchange.analyst, "1212556007", "2026-02-01") == "served acme"

    expect exchange.admin.post("{key_path(exchange.admin, "acme")}/void", "").status() == 204
    for _ in 0..2 {
      expect who_serves(exchange.analyst, number, "2026-02-01") == "served acme"
      expect who_serves(exchange.analyst, "1212556007", "2026-02-01") == "unassigned"
      expect submit(spare, [port]).body == receipt(duplicates: 1)
      expect submit(stolen, [port]).status() == 401

      events = exchange.analyst.get("/numbers/{number}/events")
      expect events.int_at("items.size") == 3
      expect [0, 1, 2].map(i => events.json_at("items.{i}.void")) == ["true", "false", "true"]
      keys = exchange.admin.get("/carriers/acme/keys")
      for flag in ["revoked", "void"] {
        expect [0, 1].map(i => keys.json_at("items.{i}.{flag}")) == ["true", "false"]
      }

      kill()
      start([])
    }
  })
}

test "whatever fails or overlaps it, a void is whole, and nothing from its key outlasts it" {
  with_server(() => {
    exchange = set_up_exchange()
    send(exchange.acme, [port_in(number, "2026-01-01")])
    send(exchange.bell, [port_in(number, "2026-02-01")])
    path = "{key_path(exchange.admin, "bell")}/void"
    (reply, _, _) = simulate(
      () => tasks.all(
        () => exchange.admin.post(path, ""),
        () => submit(exchange.bell, [port_in(number, "2026-02-02")]),
        () => ask_block(exchange.analyst, "2026-03-05"),
      )
    )

    keys = exchange.admin.get("/carriers/bell/keys")
    is_void = keys.json_at("items.0.void") == "true"
    if reply.end is :status(204) { expect is_void }
    expect keys.json_at("items.0.revoked") == "{is_void}"
    expect who_serves(exchange.analyst, number, "2026-03-05")
      == if is_void { "served acme" } else { "served bell" }
  })
}

// A block whose events were corrected and voided, and the moments of its seven steps, from `t[1]`.
data Audit { exchange: Exchange, zeta: TestClient, t: List<Text> }

const march: Str = "from=2026-03-01&until=2026-04-01"
const long_ago: Str = "2020-01-01T00:00:00Z"

fn void_key(admin: TestClient, carrier: Str) -> Text {
  expect admin.post("{key_path(admin, carrier)}/void", "").status() == 204
  wait(10ms)
  admin.get("/carriers/{carrier}/keys").text_at("items.0.voided_at")
}

fn set_up_audit() -> Audit {
  exchange = set_up_exchange()
  zeta = add_carrier(exchange.admin, "zeta")
  send(exchange.acme, [port_in("1212555001", "2026-01-01"), port_in("1212555002", "2026-01-01")])
  wait(10ms)
  send(exchange.bell, [port_in("1212555001", "2026-03-20")])
  wait(10ms)
  send(exchange.bell, [
    withdraw("1212555001", "2026-03-20", version: 2),
    port_in("1212555001", "2026-03-10", version: 2),
  ])
  wait(10ms)
  send(zeta, [port_in("1212555001", "2026-03-10")])
  wait(10ms)
  voided_at = void_key(exchange.admin, "bell")
  send(exchange.acme, [release("1212555002", "2026-02-01")])
  wait(10ms)
  send(exchange.acme, [withdraw("1212555002", "2026-02-01")])
  wait(10ms)

  var t: List<Text> = [long_ago]
  for nth in [0, 1, 2, 4] { t.push(received_at(exchange.analyst, "1212555001", nth)) }

  t.push(voided_at)
  for nth in [1, 2] { t.push(received_at(exchange.analyst, "1212555002", nth)) }

  Audit { exchange, zeta, t }
}

fn Audit.get(self, path: Str) -> Reply { @exchange.analyst.get("/blocks/1212555/{path}") }

// Runs the check before and after more voids and a restart, which mustn't change what it sees.
fn Audit.check_for_good(self, check: fn()) {
  check()
  expect void_key(@exchange.admin, "bell") == @t[5]
  _ = void_key(@exchange.admin, "acme")
  check()
  kill()
  start([])
  check()
}

test "a block's answer as of a moment is what was known then, in whatever order it's asked" {
  with_server(() => {
    audit = set_up_audit()
    t = audit.t
    just_before_t3 = (time.parse(t[3]) else panic("it's a moment")) - 1ms
    answers: List<(Text, Text)> = [
      (long_ago, "unassigned"),
      (t[2], "served acme"),
      ("{just_before_t3}", "served acme"),
      (t[3], "served bell"),
      (t[4], "disputed bell"),
      (t[5], "served zeta"),
    ]
    is_reversed = each(true, false)
    audit.check_for_good(() => {
      for (moment, expected) in if is_reversed { answers.reversed() } else { copy answers } {
        expect who_serves(audit.exchange.analyst, "1212555001", "2026-03-15", moment) == expected
      }

      expect who_serves(audit.exchange.analyst, "1212555001", "2026-03-15") == "served zeta"
    })
  })
}

test "a history and the sheet as of a moment have the periods that were known then" {
  with_server(() => {
    audit = set_up_audit()
    periods = periods_json([
      "|2026-01-01|unassigned|",
      "2026-01-01|2026-03-20|served|acme",
      "2026-03-20||served|bell",
    ])
    audit.check_for_good(() => {
      expect audit.exchange.analyst.get("/numbers/1212555001/history?as_of={audit.t[2]}").body
        == "\{\"number\":\"1212555001\",\"periods\":{periods}}"
      expect sheet_rows(audit.get("history.csv?as_of={audit.t[2]}"))
          .filter(row => row.starts_with("1212555001"))
        == [
          "1212555001||2026-01-01|unassigned|",
          "1212555001|2026-01-01|2026-03-20|served|acme",
          "1212555001|2026-03-20||served|bell",
        ]
    })
  })
}

test "a question as of a moment needs a member, a registered block and a moment that has come" {
  with_server(() => {
    exchange = set_up_exchange()
    for path in [
      "/blocks/1212555/serving?on=2026-03-05&",
      "/numbers/{number}/history?",
      "/blocks/1212555/history.csv?",
      "/blocks/1212555/days?{march}&",
      "/blocks/1212555/changes?since={long_ago}&",
      "/blocks/1212555/changes.csv?since={long_ago}&",
    ] {
      for moment in ["yesterday", "", "2026-03-01", "2026-03-01T00:00:00", "{Clock.now() + 1h}"] {
        expect exchange.analyst.get("{path}as_of={moment}").status() == 400
      }

      valid = "{path}as_of={Clock.now()}"
      expect exchange.analyst.get(valid).status() == 200
      expect exchange.analyst.get(valid.replace("1212555", "1999999")).status() == 404
      for client in [anonymous(), exchange.acme] { expect client.get(valid).status() == 401 }
    }
  })
}

test "a month's days go to the carriers that were known to have served them" {
  with_server(() => {
    audit = set_up_audit()
    bills = [
      (2, [days_json("acme", 50), days_json("bell", 12)]),
      (3, [days_json("acme", 40), days_json("bell", 22)]),
      (4, [days_json("acme", 40), days_json("bell", 0, disputed: 22)]),
      (5, [days_json("acme", 40), days_json("zeta", 22)]),
    ]
    audit.check_for_good(() => {
      for (nth, carriers) in bills {
        answer = audit.get("days?{march}&as_of={audit.t[nth]}")
        expect answer.text_at("as_of") == audit.t[nth]
        expect answer.int_at("unassigned") == 30_938
        expect answer.json_at("carriers") == "[{carriers.join(",")}]"
      }

      expect audit.get("days?{march}&as_of={long_ago}").body
        == `{"block":"1212555","from":"2026-03-01","until":"2026-04-01",`
          + `"as_of":"2020-01-01T00:00:00.000Z","unassigned":31000,"carriers":[]}`
    })
  })
}

test "days can be counted over all of time, as of a moment that the service picks" {
  with_server(() => {
    audit = set_up_audit()
    path = "days?from=0000-01-01&until=9999-12-31"
    answer = audit.get(path)
    expect answer.int_at("unassigned") == 3_646_599_116
    expect answer.json_at("carriers")
      == "[{days_json("acme", 2_912_510)},{days_json("zeta", 2_912_374)}]"
    audit.check_for_good(() => {
      expect audit.get("{path}&as_of={answer.text_at("as_of")}").body == answer.body
    })
  })
}

test "counting days needs two real dates, in order" {
  with_server(() => {
    analyst = set_up_exchange().analyst
    expect analyst.get("/blocks/1212555/days?{march}").int_at("unassigned") == 31_000
    expect analyst.get("/blocks/1999999/days?{march}").status() == 404
    for dates in [
      "from=2026-03-01",
      "until=2026-03-01",
      "from=2026-03-01&until=2026-03-01",
      "from=2026-03-02&until=2026-03-01",
      "from=2026-02-30&until=2026-04-01",
    ] {
      expect analyst.get("/blocks/1212555/days?{dates}").status() == 400
    }
  })
}

fn Audit.check_changes(self, query: Str, rows: [Text]) {
  expect @get("changes?{query}").json_at("changes") == changes_json(rows)
  sheet = sheet_rows(@get("changes.csv?{query}"))
  expect sheet[0] == change_columns and sheet[1..] == rows
}

test "the changes between two moments can be cut to some dates" {
  with_server(() => {
    audit = set_up_audit()
    query = "since={audit.t[2]}&as_of={audit.t[4]}"
    audit.check_for_good(() => {
      audit.check_changes(query, [
        "1212555001|2026-03-10|2026-03-20|served|acme|disputed|bell",
        "1212555001|2026-03-20||served|bell|disputed|bell",
      ])
      audit.check_changes("{query}&from=2026-03-15&until=2026-04-01", [
        "1212555001|2026-03-15|2026-03-20|served|acme|disputed|bell",
        "1212555001|2026-03-20|2026-04-01|served|bell|disputed|bell",
      ])
      audit.check_changes("{query}&from=2026-03-20", [
        "1212555001|2026-03-20||served|bell|disputed|bell",
      ])
      expect audit.get("changes?{query}&until=2026-03-10").body
        == "\{\"block\":\"1212555\",\"since\":\"{audit.t[2]}\",\"as_of\":\"{audit.t[4]}\",\"changes\":[]}"
      audit.check_changes("{query}&until=2026-03-10", [])
    })
  })
}

test "a void or a release is a change, and a correction that was undone isn't" {
  with_server(() => {
    audit = set_up_audit()
    t = audit.t
    audit.check_changes("since={t[5]}", [])
    audit.check_for_good(() => {
      audit.check_changes("since={t[4]}&as_of={t[5]}", [
        "1212555001|2026-03-10||disputed|bell|served|zeta",
      ])
      audit.check_changes("since={t[5]}&as_of={t[6]}", [
        "1212555002|2026-02-01||served|acme|unassigned|",
      ])
      audit.check_changes("since={t[6]}&as_of={t[6]}", [])
    })
  })
}

test "changes need a moment to start from, which may be later than every event" {
  with_server(() => {
    audit = set_up_audit()
    t = audit.t
    expect audit.get("changes?since={t[1]}").text_at("as_of") == t[7]
    now = "{Clock.now()}"
    expect audit.get("changes?since={now}").text_at("as_of") == now
    for route in ["changes", "changes.csv"] {
      for query in [
        "",
        "since=yesterday",
        "since={Clock.now() + 1h}",
        "since={t[4]}&as_of={t[2]}",
        "since={t[2]}&from=",
        "since={t[2]}&until=2026-02-30",
        "since={t[2]}&from=2026-03-01&until=2026-03-01",
      ] {
        expect audit.get("{route}?{query}").status() == 400
      }
    }
  })
}

test "the sheet of changes is a download, whose codes can't be taken for formulas or numbers" {
  with_server(() => {
    exchange = set_up_exchange()
    send(add_carrier(exchange.admin, "0042"), [port_in(number, "2026-01-01")])
    wait(10ms)
    send(add_carrier(exchange.admin, "-a1"), [port_in(number, "2026-02-01")])
    since = received_at(exchange.analyst, number, 0)
    reply = exchange.analyst.get("/blocks/1212555/changes.csv?since={since}")
    expect reply.header("content-type") == "text/csv; charset=utf-8"
    expect reply.header("content-disposition").contains("1212555-changes.csv")
    expect reply.body.starts_with(
      "\u{feff}number,from,until,was_status,was_carrier,status,carrier\r\n"
    )
    expect sheet_rows(reply)[1] == "{number}|2026-02-01||served|'0042|served|'-a1"
  })
}

// Bell's first key was voided by mistake, after March was billed. `path` is that void's.
data Mistake { exchange: Exchange, spare: TestClient, path: Text, billed: Text }

fn check_march(analyst: TestClient) -> Reply {
  bill = analyst.get("/blocks/1212555/days?{march}")
  expect bill.json_at("carriers") == "[{days_json("acme", 40)},{days_json("bell", 22)}]"
  expect bill.int_at("unassigned") == 30_938
  bill
}

fn set_up_mistake() -> Mistake {
  exchange = set_up_exchange()
  add_block(exchange.admin, "1313555")
  spare = issue_key(exchange.admin, "bell")
  send(exchange.acme, [port_in("1212555001", "2026-01-01"), port_in("1212555002", "2026-01-01")])
  wait(10ms)
  send(exchange.bell, [port_in("1212555001", "2026-03-10")])
  wait(10ms)
  send(exchange.bell, [port_in("1313555001", "2026-03-10", version: 2)], "1313555")
  wait(10ms)
  billed = check_march(exchange.analyst).text_at("as_of")
  wait(10ms)
  _ = void_key(exchange.admin, "bell")
  Mistake { exchange, spare, path: "{key_path(exchange.admin, "bell")}/void", billed }
}

fn Mistake.in_both_blocks(self) -> List<Text> {
  ["1212555001", "1313555001"].map(it => who_serves(@exchange.analyst, it, "2026-03-15"))
}

fn Mistake.listed(self, field: Str) -> Text {
  @exchange.admin.get("/carriers/bell/keys").json_at("items.0.{field}")
}

fn Mistake.events(self, field: Str) -> List<Text> {
  [("1212555001", 1), ("1313555001", 0)].map(((its_number, nth)) => {
    @exchange.analyst.get("/numbers/{its_number}/events").json_at("items.{nth}.{field}")
  })
}

fn Mistake.check_repaired(self) {
  expect @in_both_blocks() == ["served bell", "served bell"]
  periods = periods_json([
    "|2026-01-01|unassigned|",
    "2026-01-01|2026-03-10|served|acme",
    "2026-03-10||served|bell",
  ])
  expect @exchange.analyst.get("/numbers/1212555001/history").json_at("periods") == periods
  expect exported_rows(@exchange.analyst).filter(row => row.starts_with("1212555001")) == [
    "1212555001||2026-01-01|unassigned|",
    "1212555001|2026-01-01|2026-03-10|served|acme",
    "1212555001|2026-03-10||served|bell",
  ]

  _ = check_march(@exchange.analyst)
  expect @exchange.analyst.get("/blocks/1212555/changes?since={@billed}").json_at("changes") == "[]"
}

test "a void that's taken back leaves a key that's only revoked, and can be made again" {
  with_server(() => {
    mistake = set_up_mistake()
    Exchange { admin, analyst, acme, bell } = mistake.exchange
    (first_voided_at, stamps) = (mistake.listed("voided_at"), mistake.events("received_at"))
    expect mistake.in_both_blocks() == ["served acme", "unassigned"]
    expect submit(mistake.spare, [release("1313555001", "2026-03-10")], "1313555").body
      == receipt(stored: 1)

    path = mistake.path
    expect analyst.delete(path).status() == 403
    for client in [mistake.spare, anonymous()] { expect client.delete(path).status() == 401 }
    for (right, wrong) in [("/bell/", "/acme/"), ("/void", "0/void"), ("/bell/", "/cora/")] {
      expect admin.delete(path.replace(right, wrong)).status() == 404
    }

    expect mistake.listed("void") == "true"

    expect admin.delete(path).status() == 204
    mistake.check_repaired()
    expect ["revoked", "void", "voided_at"].map(it => mistake.listed(it))
      == ["true", "false", "null"]
    expect mistake.events("void") == ["false", "false"] and mistake.events("received_at") == stamps
    expect submit(bell, [release("1313555001", "2026-03-10")], "1313555").status() == 401
    expect submit(mistake.spare, [release("1313555001", "2026-03-10")], "1313555").body
      == receipt(duplicates: 1, overridden: [0])

    // Neither of these keys is void.
    expect admin.delete(path).status() == 204
    expect admin.delete("{key_path(admin, "acme")}/void").status() == 204
    expect not is_replayed(analyst, "2026-03-15")
    mistake.check_repaired()
    expect admin.get("/carriers/acme/keys").json_at("items.0.revoked") == "false"
    expect submit(acme, [port_in("1212555003", "2026-05-01")]).int_at("stored") == 1

    expect admin.post(path, "").status() == 204
    expect mistake.listed("void") == "true" and mistake.listed("voided_at") > first_voided_at
    expect mistake.in_both_blocks()[0] == "served acme"
    expect admin.delete(path).status() == 204
    kill()
    start([])
    expect mistake.in_both_blocks() == ["served bell", "served bell"]
    expect submit(bell, [release("1313555001", "2026-03-10")], "1313555").status() == 401
  })
}

test "what was answered while a key was void stays so, and taking it back is a change since then" {
  with_server(() => {
    mistake = set_up_mistake()
    Exchange { admin, analyst, .. } = mistake.exchange
    during = analyst.get("/blocks/1212555/days?{march}").text_at("as_of")
    paths = [
      "/blocks/1212555/serving?on=2026-03-15&",
      "/numbers/1212555001/history?",
      "/blocks/1212555/history.csv?",
      "/blocks/1212555/days?{march}&",
      "/blocks/1212555/changes?since={mistake.billed}&",
      "/blocks/1212555/changes.csv?since={mistake.billed}&",
    ].map(path => "{path}as_of={during}")
    answers = paths.map(path => analyst.get(path).body)
    expect answers.all(answer => answer.contains("acme"))

    scenarios.move_clock(each(0s, -1h))
    for _ in 0..2 {
      expect admin.delete(mistake.path).status() == 204
      expect paths.map(path => analyst.get(path).body) == answers
      expect analyst.get("/blocks/1212555/changes?since={during}").json_at("changes")
        == changes_json(["1212555001|2026-03-10||served|acme|served|bell"])

      expect admin.post(mistake.path, "").status() == 204
      scenarios.power_loss()
      start([])
      expect paths.map(path => analyst.get(path).body) == answers
    }
  })
}

test "whatever fails or overlaps it, a void is taken back whole, and its key never submits" {
  with_server(() => {
    mistake = set_up_mistake()
    Exchange { admin, analyst, bell, .. } = mistake.exchange
    (replies, _, (asked, answer), _) = simulate(
      () => tasks.all(
        () => tasks.map_index(2, _ => admin.delete(mistake.path)),
        () => submit(bell, [release("1313555001", "2026-03-10", version: 3)], "1313555"),
        () => {
          path = "/numbers/1212555001/history?as_of={Clock.now()}"
          (copy path, analyst.get(path))
        },
        () => ask_block(analyst, "2026-03-15"),
      )
    )

    for is_restarted in [false, true] {
      if is_restarted {
        scenarios.power_loss()
        start([])
      }

      is_void = mistake.listed("void") == "true"
      if replies.any(reply => reply.end is :status(204)) { expect not is_void }
      expect mistake.listed("revoked") == "true"
      expect mistake.in_both_blocks()
        == if is_void { ["served acme", "unassigned"] } else { ["served bell", "served bell"] }

      expect analyst.get("/numbers/1313555001/events").int_at("items.size") == 1
      if answer.end is :status(200) { expect analyst.get(asked).body == answer.body }
    }
  })
}
