import server/scenarios { Reply, TestClient, anonymous }
import ./main { event_json, set_up_exchange, submit, with_server }

with scenarios

const number: Str = "1212555007"

fn send(carrier: TestClient, action: Str, effective: Str) {
  expect submit(carrier, [event_json(number, action, effective)]).status() == 200
}

fn block_on(analyst: TestClient, date: Str) -> Reply {
  analyst.get("/blocks/1212555/serving?on={date}")
}

fn carrier_on(analyst: TestClient, date: Str) -> Text {
  block_on(analyst, date).text_at("numbers.7.carrier")
}

test "a block's answer has each of its numbers, served or not" {
  with_server(() => {
    exchange = set_up_exchange()
    send(exchange.acme, "port_in", "2026-03-05")
    answer = block_on(exchange.analyst, "2026-03-05")
    expect answer.int_at("numbers.size") == 1000
    expect answer.json_at("numbers.0")
      == `{"number":"1212555000","status":"unassigned","carrier":null}`
    expect answer.json_at("numbers.7")
      == `{"number":"1212555007","status":"served","carrier":"acme"}`
    expect answer.text_at("numbers.999.number") == "1212555999"
  })
}

test "a late correction shows from its date on, and not before" {
  with_server(() => {
    exchange = set_up_exchange()
    send(exchange.acme, "port_in", "2026-01-01")
    day_before = block_on(exchange.analyst, "2026-03-04").body
    expect carrier_on(exchange.analyst, "2026-03-05") == "acme"

    send(exchange.bell, "port_in", "2026-03-05")
    expect block_on(exchange.analyst, "2026-03-04").body == day_before
    expect carrier_on(exchange.analyst, "2026-03-05") == "bell"

    send(exchange.bell, "withdraw", "2026-03-05")
    expect carrier_on(exchange.analyst, "2026-03-05") == "acme"
  })
}

test "a number's history covers all of time, out to the first and last dates" {
  with_server(() => {
    exchange = set_up_exchange()
    send(exchange.acme, "release", "9999-12-31")
    send(exchange.acme, "port_in", "2026-03-05")
    send(exchange.bell, "port_in", "2026-03-05")
    send(exchange.bell, "port_in", "0000-01-01")
    periods = [
      `{"from":null,"until":"0000-01-01","status":"unassigned","carrier":null}`,
      `{"from":"0000-01-01","until":"2026-03-05","status":"served","carrier":"bell"}`,
      `{"from":"2026-03-05","until":"9999-12-31","status":"disputed","carrier":"acme"}`,
      `{"from":"9999-12-31","until":null,"status":"unassigned","carrier":null}`,
    ]
    expect exchange.analyst.get("/numbers/{number}/history").json_at("periods")
      == "[{periods.join(",")}]"
    expect exchange.analyst.get("/numbers/1212555008/history").json_at("periods")
      == `[{"from":null,"until":null,"status":"unassigned","carrier":null}]`
  })
}

test "a block whose digits begin another's keeps its own numbers" {
  with_server(() => {
    exchange = set_up_exchange()
    expect exchange.admin.post("/blocks", `{"block":"12125550"}`).status() == 201
    longer = event_json("12125550007", "port_in", "2026-03-05")
    expect submit(exchange.acme, [longer], block: "12125550").status() == 200
    expect not block_on(exchange.analyst, "2026-03-05").contains("acme")
    expect exchange.analyst.get("/blocks/12125550/serving?on=2026-03-05")
        .text_at("numbers.7.carrier")
      == "acme"
  })
}

test "a question needs a member, a registered block and a real date" {
  with_server(() => {
    exchange = set_up_exchange()
    for path in ["/blocks/1212555/serving?on=2026-03-05", "/numbers/{number}/history"] {
      for client in [anonymous(), exchange.acme] { expect client.get(path).status() == 401 }
      expect exchange.admin.get(path).status() == 200
      expect exchange.analyst.get(path.replace("1212555", "1212556")).status() == 404
    }

    for date in ["", "2026-02-29", "5/3/2026"] {
      expect block_on(exchange.analyst, date).status() == 400
    }
  })
}
