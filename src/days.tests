import server/scenarios
import ./audited_block { set_up_audit }
import ./helpers { days_json, long_ago, march_dates, set_up_exchange, with_server }

with scenarios

test "a month's days go to the carriers that were known to have served them" {
  with_server(() => {
    audit = set_up_audit()
    bills = [
      (audit.bell_ported, [days_json("acme", 50), days_json("bell", 12)]),
      (audit.bell_moved, [days_json("acme", 40), days_json("bell", 22)]),
      (audit.zeta_disputed, [days_json("acme", 40), days_json("bell", 0, disputed: 22)]),
      (audit.bell_voided, [days_json("acme", 40), days_json("zeta", 22)]),
    ]
    audit.check_for_good(() => {
      for (moment, carriers) in bills {
        answer = audit.get("days?{march_dates}&as_of={moment}")
        expect answer.text_at("as_of") == moment
        expect answer.int_at("unassigned") == 30_938
        expect answer.json_at("carriers") == "[{carriers.join(",")}]"
      }

      expect audit.get("days?{march_dates}&as_of={long_ago}").body
        == `{"block":"1212555","from":"2026-03-01","until":"2026-04-01",`
          + `"as_of":"2020-01-01T00:00:00.000Z","unassigned":31000,"carriers":[]}`
    })
  })
}

test "days can be counted over all of time, as of a moment that the service picks" {
  with_server(() => {
    audit = set_up_audit()
    path = "days?from=0000-01-01&until=9999-12-31"
    answer = audit.get(path)
    expect answer.int_at("unassigned") == 3_646_599_116
    expect answer.json_at("carriers")
      == "[{days_json("acme", 2_912_510)},{days_json("zeta", 2_912_374)}]"
    audit.check_for_good(() => {
      expect audit.get("{path}&as_of={answer.text_at("as_of")}").body == answer.body
    })
  })
}

test "counting days needs two real dates, in order" {
  with_server(() => {
    analyst = set_up_exchange().analyst
    expect analyst.get("/blocks/1212555/days?{march_dates}").int_at("unassigned") == 31_000
    expect analyst.get("/blocks/1999999/days?{march_dates}").status() == 404
    expect analyst.get("/blocks/1999999/days?from=2026-04-01&until=2026-03-01").status() == 400
    for dates in [
      "from=2026-03-01",
      "until=2026-03-01",
      "from=2026-03-01&until=2026-03-01",
      "from=2026-03-02&until=2026-03-01",
      "from=2026-02-30&until=2026-04-01",
    ] {
      expect analyst.get("/blocks/1212555/days?{dates}").status() == 400
    }
  })
}
