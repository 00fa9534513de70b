import server/saved_state
import server/scenarios
import ./audited_block { set_up_audit }
import ./helpers {
  Exchange, add_block, add_carrier, ask_block, days_json, exported_rows, long_ago, march_dates,
  periods_json, port_in, receipt, release, send, set_up_exchange, sheet_rows, submit, who_serves,
  with_server, withdraw,
}
import ./ledger { Report }
import ./replay { Sample, march }

with scenarios

const number: Str = "1212555007"

test "a block's answer has each of its numbers, served or not" {
  with_server(() => {
    exchange = set_up_exchange()
    send(exchange.acme, [port_in(number, "2026-03-05")])
    answer = ask_block(exchange.analyst, "2026-03-05")
    expect answer.int_at("numbers.size") == 1000
    expect answer.json_at("numbers.0")
      == `{"number":"1212555000","status":"unassigned","carrier":null}`
    expect answer.json_at("numbers.7")
      == `{"number":"1212555007","status":"served","carrier":"acme"}`
    expect answer.text_at("numbers.999.number") == "1212555999"
  })
}

test "a late correction shows from its date on, and not before" {
  with_server(() => {
    exchange = set_up_exchange()
    send(exchange.acme, [port_in(number, "2026-01-01")])
    day_before = ask_block(exchange.analyst, "2026-03-04").body
    expect who_serves(exchange.analyst, number, "2026-03-05") == "served acme"

    send(exchange.bell, [port_in(number, "2026-03-05")])
    expect ask_block(exchange.analyst, "2026-03-04").body == day_before
    expect who_serves(exchange.analyst, number, "2026-03-05") == "served bell"

    send(exchange.bell, [withdraw(number, "2026-03-05")])
    expect who_serves(exchange.analyst, number, "2026-03-05") == "served acme"
  })
}

test "a second port-in leaves the first in force, whatever its version, with no warning" {
  with_server(() => {
    Exchange { analyst, acme, bell, .. } = set_up_exchange()
    send(acme, [port_in("1212555001", "2026-03-05")])
    for (date, version) in [("2026-03-10", 1), ("2026-03-20", 2)] {
      expect submit(bell, [port_in("1212555001", date, version)]).body == receipt(stored: 1)
    }

    expect analyst.get("/numbers/1212555001/history").json_at("periods") == periods_json([
      "|2026-03-05|unassigned|",
      "2026-03-05|2026-03-10|served|acme",
      "2026-03-10||served|bell",
    ])
    days = analyst.get("/blocks/1212555/days?{march_dates}")
    expect days.json_at("carriers") == "[{days_json("acme", 5)},{days_json("bell", 22)}]"
    expect days.int_at("unassigned") == 30_973
  })
}

test "a release on its port-in's own date leaves nobody serving, unless its version is higher" {
  with_server(() => {
    Exchange { analyst, acme, bell, .. } = set_up_exchange()
    for (ported, version, expected) in [
      ("1212555002", 1, "unassigned"),
      ("1212555003", 2, "served acme"),
    ] {
      send(acme, [port_in(ported, "2026-01-01")])
      batch = [port_in(ported, "2026-03-10"), release(ported, "2026-03-10", version)]
      expect submit(bell, batch).body == receipt(stored: 2, overridden: [0])
      for date in ["2026-03-10", "9999-12-31"] {
        expect who_serves(analyst, ported, date) == expected
      }
    }
  })
}

test "a number's history covers all of time, out to the first and last dates" {
  with_server(() => {
    exchange = set_up_exchange()
    send(exchange.acme, [release(number, "9999-12-31")])
    send(exchange.acme, [port_in(number, "2026-03-05")])
    send(exchange.bell, [port_in(number, "2026-03-05")])
    send(exchange.bell, [port_in(number, "0000-01-01")])
    periods = periods_json([
      "|0000-01-01|unassigned|",
      "0000-01-01|2026-03-05|served|bell",
      "2026-03-05|9999-12-31|disputed|acme",
      "9999-12-31||served|bell",
    ])
    expect exchange.analyst.get("/numbers/{number}/history").json_at("periods") == periods
    expect exchange.analyst.get("/numbers/1212555008/history").json_at("periods")
      == `[{"from":null,"until":null,"status":"unassigned","carrier":null}]`
  })
}

test "a block whose digits begin another's keeps its own numbers" {
  with_server(() => {
    exchange = set_up_exchange()
    add_block(exchange.admin, "12125550")
    longer = port_in("12125550007", "2026-03-05")
    send(exchange.acme, [longer], block: "12125550")
    expect not ask_block(exchange.analyst, "2026-03-05").contains("acme")
    expect who_serves(exchange.analyst, "12125550007", "2026-03-05") == "served acme"
  })
}

test "a disputed number passes from one claimant to the next as each releases it" {
  with_server(() => {
    exchange = set_up_exchange()
    zeta = add_carrier(exchange.admin, "zeta")
    for carrier in [exchange.acme, exchange.bell, zeta] {
      send(carrier, [port_in(number, "2026-03-05")])
    }

    send(exchange.acme, [release(number, "2026-04-01")])
    send(zeta, [release(number, "2026-05-01")])
    send(exchange.bell, [release(number, "2026-06-01")])
    periods = periods_json([
      "|2026-03-05|unassigned|",
      "2026-03-05|2026-04-01|disputed|acme",
      "2026-04-01|2026-05-01|disputed|bell",
      "2026-05-01|2026-06-01|served|bell",
      "2026-06-01||unassigned|",
    ])
    expect exchange.analyst.get("/numbers/{number}/history").json_at("periods") == periods
    expect exported_rows(exchange.analyst).filter(row => row.starts_with(number)) == [
      "1212555007||2026-03-05|unassigned|",
      "1212555007|2026-03-05|2026-04-01|disputed|acme",
      "1212555007|2026-04-01|2026-05-01|disputed|bell",
      "1212555007|2026-05-01|2026-06-01|served|bell",
      "1212555007|2026-06-01||unassigned|",
    ]
  })
}

test "a rival's release settles a dispute, and the number never goes back to an earlier carrier" {
  with_server(() => {
    exchange = set_up_exchange()
    zeta = add_carrier(exchange.admin, "zeta")
    send(exchange.bell, [port_in(number, "2026-01-01")])
    for carrier in [exchange.acme, zeta] { send(carrier, [port_in(number, "2026-03-05")]) }
    send(zeta, [release(number, "2026-04-01")])
    expect who_serves(exchange.analyst, number, "2026-03-31") == "disputed acme"
    expect who_serves(exchange.analyst, number, "2026-04-01") == "served acme"

    send(exchange.acme, [release(number, "2026-05-01")])
    expect who_serves(exchange.analyst, number, "2026-05-01") == "unassigned"
  })
}

test "the sheet has every period of every number" {
  with_server(() => {
    exchange = set_up_exchange()
    expect exported_rows(exchange.analyst).size == 1001

    send(exchange.bell, [port_in(number, "2026-03-05")])
    send(exchange.acme, [port_in(number, "2026-01-01")])
    rows = exported_rows(exchange.analyst)
    expect rows.size == 1003
    expect rows[0] == "number|from|until|status|carrier"
    expect rows[7..12] == [
      "1212555006|||unassigned|",
      "1212555007||2026-01-01|unassigned|",
      "1212555007|2026-01-01|2026-03-05|served|acme",
      "1212555007|2026-03-05||served|bell",
      "1212555008|||unassigned|",
    ]
  })
}

test "a spreadsheet can't take a carrier's code for a formula or a number" {
  with_server(() => {
    exchange = set_up_exchange()
    send(add_carrier(exchange.admin, "-a1"), [port_in(number, "2026-01-01")])
    send(add_carrier(exchange.admin, "0042"), [port_in(number, "2026-02-01")])
    rows = exported_rows(exchange.analyst)
    expect rows[9].ends_with("|'-a1") and rows[10].ends_with("|'0042")
  })
}

test "a block's answer as of a moment is what was known then, in whatever order it's asked" {
  with_server(() => {
    audit = set_up_audit()
    just_before_move = (time.parse(audit.bell_moved) else panic("it's a moment")) - 1ms
    answers: List<(Text, Text)> = [
      (long_ago, "unassigned"),
      (audit.bell_ported, "served acme"),
      ("{just_before_move}", "served acme"),
      (audit.bell_moved, "served bell"),
      (audit.zeta_disputed, "disputed bell"),
      (audit.bell_voided, "served zeta"),
    ]
    is_reversed = each(true, false)
    audit.check_for_good(() => {
      for (moment, expected) in if is_reversed { answers.reversed() } else { copy answers } {
        expect who_serves(audit.exchange.analyst, "1212555001", "2026-03-15", moment) == expected
      }

      expect who_serves(audit.exchange.analyst, "1212555001", "2026-03-15") == "served zeta"
    })
  })
}

test "a history and the sheet as of a moment have the periods that were known then" {
  with_server(() => {
    audit = set_up_audit()
    periods = periods_json([
      "|2026-01-01|unassigned|",
      "2026-01-01|2026-03-20|served|acme",
      "2026-03-20||served|bell",
    ])
    audit.check_for_good(() => {
      expect audit.exchange.analyst.get(
        "/numbers/1212555001/history?as_of={audit.bell_ported}"
      ).body == "\{\"number\":\"1212555001\",\"periods\":{periods}}"
      expect sheet_rows(audit.get("history.csv?as_of={audit.bell_ported}"))
          .filter(row => row.starts_with("1212555001"))
        == [
          "1212555001||2026-01-01|unassigned|",
          "1212555001|2026-01-01|2026-03-20|served|acme",
          "1212555001|2026-03-20||served|bell",
        ]
    })
  })
}

// Events go to the first, the second or the last number of the block.
type Place = first | second | last

table line_of(place: Place) -> numbering.Line {
  :first  => 0
  :second => 1
  :last   => 999
}

test "a block's answer and each number's history agree with the model" (
  sent: List<(Place, Sample)>,
  on: replay.SampleDay,
) {
  var stored = Ledger.empty(), tx = saved_state.fake_tx("key:k", Moment.epoch())
  for (place, sample) in sent {
    report = Report {
      line: line_of(place),
      effective: march(sample.day),
      version: sample.version,
      action: sample.action,
    }

    _ = stored.record(edit tx, ledger.fake_submitter(sample.carrier.name), "1212555", [report])
  }

  answer = block_on(stored, "1212555", march(on), none)
  for place in Place.all {
    expected = replay.model(sent.filter(it => it.0 == place).map(it => it.1), on)
    row = answer.numbers[line_of(place)]
    expect (row.status, row.carrier) == (status_of(expected), expected.carrier())

    covering = number_history(stored, row.number, none).periods.filter(period => {
      (period.from else march(1)) <= march(on) < (period.until else march(31))
    })

    expect covering.map(period => (period.status, period.carrier)) == [(row.status, row.carrier)]
  }
}
