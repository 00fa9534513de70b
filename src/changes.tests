import server/scenarios { wait }
import ./audited_block { Audit, set_up_audit }
import ./helpers {
  add_carrier, change_columns, changes_json, is_refused_for, long_ago, port_in, received_at, send,
  set_up_exchange, sheet_rows, with_server,
}

with scenarios

const number: Str = "1212555007"

fn check_changes(audit: Audit, query: Str, rows: [Text]) {
  expect audit.get("changes?{query}").json_at("changes") == changes_json(rows)
  sheet = sheet_rows(audit.get("changes.csv?{query}"))
  expect sheet[0] == change_columns and sheet[1..] == rows
}

test "the changes between two moments can be cut to some dates" {
  with_server(() => {
    audit = set_up_audit()
    query = "since={audit.bell_ported}&as_of={audit.zeta_disputed}"
    audit.check_for_good(() => {
      check_changes(audit, query, [
        "1212555001|2026-03-10|2026-03-20|served|acme|disputed|bell",
        "1212555001|2026-03-20||served|bell|disputed|bell",
      ])
      check_changes(audit, "{query}&from=2026-03-15&until=2026-04-01", [
        "1212555001|2026-03-15|2026-03-20|served|acme|disputed|bell",
        "1212555001|2026-03-20|2026-04-01|served|bell|disputed|bell",
      ])
      check_changes(audit, "{query}&from=2026-03-20", [
        "1212555001|2026-03-20||served|bell|disputed|bell",
      ])
      expect audit.get("changes?{query}&until=2026-03-10").body
        == "\{\"block\":\"1212555\",\"since\":\"{audit.bell_ported}\",\"as_of\":\"{audit.zeta_disputed}\",\"changes\":[]}"
      check_changes(audit, "{query}&until=2026-03-10", [])
    })
  })
}

test "a void or a release is a change, and a correction that was undone isn't" {
  with_server(() => {
    audit = set_up_audit()
    check_changes(audit, "since={audit.bell_voided}", [])
    audit.check_for_good(() => {
      check_changes(audit, "since={audit.zeta_disputed}&as_of={audit.bell_voided}", [
        "1212555001|2026-03-10||disputed|bell|served|zeta",
      ])
      check_changes(audit, "since={audit.bell_voided}&as_of={audit.acme_released}", [
        "1212555002|2026-02-01||served|acme|unassigned|",
      ])
      check_changes(audit, "since={audit.acme_released}&as_of={audit.acme_released}", [])
    })
  })
}

test "changes need a moment to start from, which may be later than every event" {
  with_server(() => {
    audit = set_up_audit()
    expect audit.get("changes?since={audit.acme_ported}").text_at("as_of")
      == audit.release_withdrawn
    now = "{Clock.now()}"
    expect audit.get("changes?since={now}").text_at("as_of") == now
    for route in ["changes", "changes.csv"] {
      for query in [
        "",
        "since=yesterday",
        "since={Clock.now() + 1h}",
        "since={audit.zeta_disputed}&as_of={audit.bell_ported}",
        "since={audit.bell_ported}&from=",
        "since={audit.bell_ported}&until=2026-02-30",
        "since={audit.bell_ported}&from=2026-03-01&until=2026-03-01",
      ] {
        expect audit.get("{route}?{query}").status() == 400
      }
    }
  })
}

test "the sheet of changes is a download, whose codes can't be taken for formulas or numbers" {
  with_server(() => {
    exchange = set_up_exchange()
    send(add_carrier(exchange.admin, "0042"), [port_in(number, "2026-01-01")])
    wait(10ms)
    send(add_carrier(exchange.admin, "-a1"), [port_in(number, "2026-02-01")])
    since = received_at(exchange.analyst, number, 0)
    reply = exchange.analyst.get("/blocks/1212555/changes.csv?since={since}")
    expect reply.header("content-type") == "text/csv; charset=utf-8"
    expect reply.header("content-disposition").contains("1212555-changes.csv")
    expect reply.body.starts_with(
      "\u{feff}number,from,until,was_status,was_carrier,status,carrier\r\n"
    )
    expect sheet_rows(reply)[1] == "{number}|2026-02-01||served|'0042|served|'-a1"
  })
}

test "of several bad parameters, the reply names the first of since, as_of, from and until" {
  with_server(() => {
    analyst = set_up_exchange().analyst
    refusals: List<(Text, Text)> = [
      ("until=x&from=x&as_of=x&since=x", "since"),
      ("until=x&from=x&as_of=x&since={long_ago}", "as_of"),
      ("until=x&from=x&since={long_ago}", "from"),
    ]
    for (query, name) in refusals {
      expect is_refused_for(analyst.get("/blocks/1212555/changes?{query}"), name)
    }
  })
}
