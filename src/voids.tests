import json { Json }
import tasks
import time
import server/scenarios { Reply, TestClient, anonymous, kill, start, wait }
import ./helpers {
  Exchange, LatePorts, add_block, ask_block, changes_json, days_json, exported_rows, is_replayed,
  issue_key, key_path, march_dates, periods_json, port_in, receipt, release, send, set_up_exchange,
  set_up_late_ports, submit, void_first_key, who_serves, with_server, withdraw,
}

with scenarios

const number: Str = "1212555007"

test "only an admin voids a key, under its own carrier, and may do so again" {
  with_server(() => {
    exchange = set_up_exchange()
    (admin, path) = (exchange.admin, key_path(exchange.admin, "bell"))
    port = port_in("1212555007", "2026-03-05")
    expect exchange.analyst.post("{path}/void", "").status() == 403
    expect exchange.bell.post("{path}/void", "").status() == 401
    for wrong in [path.replace("bell", "acme"), path.replace("bell", "cora"), "{path}0"] {
      expect admin.post("{wrong}/void", "").status() == 404
    }

    send(exchange.bell, [port])

    if each(true, false) { expect admin.delete(path).status() == 204 }
    for _ in 0..2 { expect admin.post("{path}/void", "").status() == 204 }
    expect submit(exchange.bell, [port]).status() == 401
    send(exchange.acme, [port])
  })
}

test "a key is listed with the moment that it was first voided" {
  with_server(() => {
    admin = set_up_exchange().admin
    path = "{key_path(admin, "bell")}/void"
    began = Clock.now().round_down(1ms)
    expect admin.post(path, "").status() == 204
    voided_at = admin.get("/carriers/bell/keys").text_at("items.0.voided_at")
    expect time.parse(voided_at) is some(moment) and began <= moment <= Clock.now()

    wait(1s)
    expect admin.post(path, "").status() == 204
    expect admin.get("/carriers/bell/keys").text_at("items.0.voided_at") == voided_at
    expect admin.get("/carriers/acme/keys").json_at("items.0.voided_at") == "null"
  })
}

test "a key's list of voids explains an answer from during one that was taken back" {
  with_server(() => {
    Exchange { admin, analyst, .. } = set_up_late_ports().exchange
    key = key_path(admin, "bell")
    expect analyst.get("{key}/voids").body == `{"items":[],"next":null}`

    expect admin.post("{key}/void", "").status() == 204
    voided_at = admin.get("/carriers/bell/keys").json_at("items.0.voided_at")
    expect analyst.get("{key}/voids").json_at("items")
      == "[\{\"voided_at\":{voided_at},\"taken_back_at\":null}]"

    wait(10ms)
    expect admin.delete("{key}/void").status() == 204
    wait(10ms)
    expect admin.post("{key}/void", "").status() == 204
    kill()
    start([])
    expect analyst.get("{key}/voids").int_at("items.size") == 2
    first = analyst.get("{key}/voids?limit=1")
    second = analyst.get("{key}/voids?limit=1&from={first.text_at("next")}")
    expect first.json_at("items.0.voided_at") == voided_at
    expect second.json_at("items.0.taken_back_at") == "null" and second.json_at("next") == "null"

    expect who_serves(analyst, "1212555001", "2026-03-15", first.text_at("items.0.voided_at"))
      == "served acme"
    expect who_serves(analyst, "1212555001", "2026-03-15", first.text_at("items.0.taken_back_at"))
      == "served bell"
    expect who_serves(analyst, "1212555001", "2026-03-15", second.text_at("items.0.voided_at"))
      == "served acme"
  })
}

test "a list of voids needs a member, and a key under its own carrier" {
  with_server(() => {
    LatePorts { exchange, spare, .. } = set_up_late_ports()
    key = key_path(exchange.admin, "bell")
    expect exchange.admin.get("{key}/voids").status() == 200
    for wrong in [key.replace("bell", "acme"), key.replace("bell", "cora"), "{key}0"] {
      expect exchange.analyst.get("{wrong}/voids").status() == 404
    }

    for client in [spare, anonymous()] { expect client.get("{key}/voids").status() == 401 }
  })
}

test "a void that's taken back between two pages is on just one of them" {
  with_server(() => {
    admin = set_up_exchange().admin
    (key, other) = (key_path(admin, "bell"), key_path(admin, "acme"))
    for path in [key, other] {
      for method in ["POST", "DELETE", "POST"] {
        expect admin.call(method, "{path}/void", "").status() == 204
        wait(10ms)
      }
    }

    first = admin.get("{key}/voids?limit=1")
    for path in [other, key] { expect admin.delete("{path}/void").status() == 204 }
    rest = admin.get("{key}/voids?from={first.text_at("next")}")
    expect rest.json_at("items") == "[{admin.get("{key}/voids").json_at("items.1")}]"

    // As in every list, a `from` that isn't its own gets the first page.
    for from in ["1", "never", admin.get("{other}/voids?limit=1").text_at("next")] {
      expect admin.get("{key}/voids?from={from}").int_at("items.size") == 2
    }
  })
}

// One of bell's two keys.
type NthKey = Int where 0 <= it <= 1

type Step = port(NthKey) | void(NthKey) | take_back(NthKey) | pause | set_clock_back | crash
type Steps = List<Step> where it.size <= 12

data SeenEvent is Json { key_id: Text, received_at: Moment }
data SeenVoid is Json { voided_at: Moment, taken_back_at: Moment? }
data SeenPage<Item> { items: List<Item>, next: Text? }
SeenPage<Item: Json> is Json

fn read_list<Item: Json + Owned>(member: TestClient, path: Str) -> List<Item> {
  var items = List<Item>(), from = ""
  loop {
    SeenPage { items: more, next } =
      json.decode<SeenPage<Item>>(member.get("{path}?limit=2&from={from}").body)
    items.append(more)
    from = next else return items
  }
}

// Each port is of a number of its own, so that number's history shows whether it counts.
test "the lists alone tell an auditor whether an event counts, as of any moment" (steps: Steps) {
  with_server(() => {
    LatePorts { exchange, spare, .. } = set_up_late_ports()
    Exchange { admin, analyst, bell, .. } = exchange
    keys = [0, 1].map(nth => key_path(admin, "bell", nth))
    var numbers: List<Text> = ["1212555004"]
    for at, step in steps {
      match step {
        :port(nth) => {
          ported = "1212555{100 + at}"
          port = port_in(ported, "2026-03-05")
          if submit([bell, spare][nth], [port]).status() != 401 { numbers.push(ported) }
        }
        :void(nth) => expect admin.post("{keys[nth]}/void", "").status() == 204
        :take_back(nth) => expect admin.delete("{keys[nth]}/void").status() == 204
        :pause => wait(10ms)
        :set_clock_back => scenarios.move_clock(-1s)
        :crash => {
          kill()
          start([])
        }
      }
    }

    for ported in numbers {
      event = read_list<SeenEvent>(analyst, "/numbers/{ported}/events")[0]
      voids = read_list<SeenVoid>(analyst, "/carriers/bell/keys/{event.key_id}/voids")
      stamps = voids.flat_map(it => [it.voided_at, it.taken_back_at].filter_map(stamp => stamp))
      expect stamps.is_sorted()
      for stamp in stamps + [event.received_at] {
        for moment in [stamp - 1us, stamp] {
          is_void = voids.any(it => it.voided_at <= moment < (it.taken_back_at else moment + 1s))
          history = analyst.get("/numbers/{ported}/history?as_of={moment}")
          expect history.status() == 200
          expect history.contains("bell") == (event.received_at <= moment and not is_void)
        }
      }
    }
  })
}

test "a void undoes a key's events in every block, and leaves those that another key resent" {
  with_server(() => {
    exchange = set_up_exchange()
    add_block(exchange.admin, "1212556")
    (stolen, spare) = (exchange.acme, issue_key(exchange.admin, "acme"))
    port = port_in(number, "2026-01-01")
    send(stolen, [port])
    send(stolen, [port.replace("1212555", "1212556")], "1212556")
    expect submit(spare, [port]).int_at("stored") == 1
    last_word = withdraw(number, "2026-01-01", version: Int.max_value())
    send(stolen, [last_word])
    expect who_serves(exchange.analyst, number, "2026-02-01") == "unassigned"
    expect who_serves(exchange.analyst, "1212556007", "2026-02-01") == "served acme"

    expect exchange.admin.post("{key_path(exchange.admin, "acme")}/void", "").status() == 204
    for _ in 0..2 {
      expect who_serves(exchange.analyst, number, "2026-02-01") == "served acme"
      expect who_serves(exchange.analyst, "1212556007", "2026-02-01") == "unassigned"
      expect submit(spare, [port]).body == receipt(duplicates: 1)
      expect submit(stolen, [port]).status() == 401

      events = exchange.analyst.get("/numbers/{number}/events")
      expect events.int_at("items.size") == 3
      expect [0, 1, 2].map(i => events.json_at("items.{i}.void")) == ["true", "false", "true"]
      keys = exchange.admin.get("/carriers/acme/keys")
      for flag in ["revoked", "void"] {
        expect [0, 1].map(i => keys.json_at("items.{i}.{flag}")) == ["true", "false"]
      }

      kill()
      start([])
    }
  })
}

test "whatever fails or overlaps it, a void is whole, and nothing from its key outlasts it" {
  with_server(() => {
    exchange = set_up_exchange()
    send(exchange.acme, [port_in(number, "2026-01-01")])
    send(exchange.bell, [port_in(number, "2026-02-01")])
    path = "{key_path(exchange.admin, "bell")}/void"
    (reply, _, _) = simulate(
      () => tasks.all(
        () => exchange.admin.post(path, ""),
        () => submit(exchange.bell, [port_in(number, "2026-02-02")]),
        () => ask_block(exchange.analyst, "2026-03-05"),
      )
    )

    keys = exchange.admin.get("/carriers/bell/keys")
    is_void = keys.json_at("items.0.void") == "true"
    if reply.end is :status(204) { expect is_void }
    expect keys.json_at("items.0.revoked") == "{is_void}"
    expect who_serves(exchange.analyst, number, "2026-03-05")
      == if is_void { "served acme" } else { "served bell" }
  })
}

// Bell's first key was voided by mistake, after March was billed. `path` is that void's.
data Mistake { exchange: Exchange, spare: TestClient, path: Text, billed: Text }

fn check_march(analyst: TestClient) -> Reply {
  bill = analyst.get("/blocks/1212555/days?{march_dates}")
  expect bill.json_at("carriers") == "[{days_json("acme", 40)},{days_json("bell", 22)}]"
  expect bill.int_at("unassigned") == 30_938
  bill
}

fn set_up_mistake() -> Mistake {
  exchange = set_up_exchange()
  add_block(exchange.admin, "1313555")
  spare = issue_key(exchange.admin, "bell")
  send(exchange.acme, [port_in("1212555001", "2026-01-01"), port_in("1212555002", "2026-01-01")])
  wait(10ms)
  send(exchange.bell, [port_in("1212555001", "2026-03-10")])
  wait(10ms)
  send(exchange.bell, [port_in("1313555001", "2026-03-10", version: 2)], "1313555")
  wait(10ms)
  billed = check_march(exchange.analyst).text_at("as_of")
  wait(10ms)
  _ = void_first_key(exchange.admin, "bell")
  Mistake { exchange, spare, path: "{key_path(exchange.admin, "bell")}/void", billed }
}

fn Mistake.in_both_blocks(self) -> List<Text> {
  ["1212555001", "1313555001"].map(it => who_serves(@exchange.analyst, it, "2026-03-15"))
}

fn Mistake.listed(self, field: Str) -> Text {
  @exchange.admin.get("/carriers/bell/keys").json_at("items.0.{field}")
}

fn Mistake.events(self, field: Str) -> List<Text> {
  [("1212555001", 1), ("1313555001", 0)].map(((its_number, nth)) => {
    @exchange.analyst.get("/numbers/{its_number}/events").json_at("items.{nth}.{field}")
  })
}

fn Mistake.check_repaired(self) {
  expect @in_both_blocks() == ["served bell", "served bell"]
  periods = periods_json([
    "|2026-01-01|unassigned|",
    "2026-01-01|2026-03-10|served|acme",
    "2026-03-10||served|bell",
  ])
  expect @exchange.analyst.get("/numbers/1212555001/history").json_at("periods") == periods
  expect exported_rows(@exchange.analyst).filter(row => row.starts_with("1212555001")) == [
    "1212555001||2026-01-01|unassigned|",
    "1212555001|2026-01-01|2026-03-10|served|acme",
    "1212555001|2026-03-10||served|bell",
  ]

  _ = check_march(@exchange.analyst)
  expect @exchange.analyst.get("/blocks/1212555/changes?since={@billed}").json_at("changes") == "[]"
}

test "a void that's taken back leaves a key that's only revoked, and can be made again" {
  with_server(() => {
    mistake = set_up_mistake()
    Exchange { admin, analyst, acme, bell } = mistake.exchange
    (first_voided_at, stamps) = (mistake.listed("voided_at"), mistake.events("received_at"))
    expect mistake.in_both_blocks() == ["served acme", "unassigned"]
    expect submit(mistake.spare, [release("1313555001", "2026-03-10")], "1313555").body
      == receipt(stored: 1)

    path = mistake.path
    expect analyst.delete(path).status() == 403
    for client in [mistake.spare, anonymous()] { expect client.delete(path).status() == 401 }
    for (right, wrong) in [("/bell/", "/acme/"), ("/void", "0/void"), ("/bell/", "/cora/")] {
      expect admin.delete(path.replace(right, wrong)).status() == 404
    }

    expect mistake.listed("void") == "true"

    expect admin.delete(path).status() == 204
    mistake.check_repaired()
    expect ["revoked", "void", "voided_at"].map(it => mistake.listed(it))
      == ["true", "false", "null"]
    expect mistake.events("void") == ["false", "false"] and mistake.events("received_at") == stamps
    expect submit(bell, [release("1313555001", "2026-03-10")], "1313555").status() == 401
    expect submit(mistake.spare, [release("1313555001", "2026-03-10")], "1313555").body
      == receipt(duplicates: 1, overridden: [0])

    // Neither of these keys is void.
    expect admin.delete(path).status() == 204
    expect admin.delete("{key_path(admin, "acme")}/void").status() == 204
    expect not is_replayed(analyst, "2026-03-15")
    mistake.check_repaired()
    expect admin.get("/carriers/acme/keys").json_at("items.0.revoked") == "false"
    expect submit(acme, [port_in("1212555003", "2026-05-01")]).int_at("stored") == 1

    expect admin.post(path, "").status() == 204
    expect mistake.listed("void") == "true" and mistake.listed("voided_at") > first_voided_at
    expect mistake.in_both_blocks()[0] == "served acme"
    expect admin.delete(path).status() == 204
    kill()
    start([])
    expect mistake.in_both_blocks() == ["served bell", "served bell"]
    expect submit(bell, [release("1313555001", "2026-03-10")], "1313555").status() == 401
  })
}

test "what was answered while a key was void stays so, and taking it back is a change since then" {
  with_server(() => {
    mistake = set_up_mistake()
    Exchange { admin, analyst, .. } = mistake.exchange
    during = analyst.get("/blocks/1212555/days?{march_dates}").text_at("as_of")
    paths = [
      "/blocks/1212555/serving?on=2026-03-15&",
      "/numbers/1212555001/history?",
      "/blocks/1212555/history.csv?",
      "/blocks/1212555/days?{march_dates}&",
      "/blocks/1212555/changes?since={mistake.billed}&",
      "/blocks/1212555/changes.csv?since={mistake.billed}&",
    ].map(path => "{path}as_of={during}")
    answers = paths.map(path => analyst.get(path).body)
    expect answers.all(answer => answer.contains("acme"))

    scenarios.move_clock(each(0s, -1h))
    for _ in 0..2 {
      expect admin.delete(mistake.path).status() == 204
      expect paths.map(path => analyst.get(path).body) == answers
      expect analyst.get("/blocks/1212555/changes?since={during}").json_at("changes")
        == changes_json(["1212555001|2026-03-10||served|acme|served|bell"])

      expect admin.post(mistake.path, "").status() == 204
      scenarios.power_loss()
      start([])
      expect paths.map(path => analyst.get(path).body) == answers
    }
  })
}

test "whatever fails or overlaps it, a void is taken back whole, and its key never submits" {
  with_server(() => {
    mistake = set_up_mistake()
    Exchange { admin, analyst, bell, .. } = mistake.exchange
    (replies, _, (asked, answer), _) = simulate(
      () => tasks.all(
        () => tasks.map_index(2, _ => admin.delete(mistake.path)),
        () => submit(bell, [release("1313555001", "2026-03-10", version: 3)], "1313555"),
        () => {
          path = "/numbers/1212555001/history?as_of={Clock.now()}"
          (copy path, analyst.get(path))
        },
        () => ask_block(analyst, "2026-03-15"),
      )
    )

    for is_restarted in [false, true] {
      if is_restarted {
        scenarios.power_loss()
        start([])
      }

      is_void = mistake.listed("void") == "true"
      if replies.any(reply => reply.end is :status(204)) { expect not is_void }
      expect mistake.listed("revoked") == "true"
      expect mistake.in_both_blocks()
        == if is_void { ["served acme", "unassigned"] } else { ["served bell", "served bell"] }

      expect analyst.get("/numbers/1313555001/events").int_at("items.size") == 1
      if answer.end is :status(200) { expect analyst.get(asked).body == answer.body }
    }
  })
}
