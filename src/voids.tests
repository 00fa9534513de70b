import json { Json }
import time
import server/scenarios { TestClient, wait }
import ./helpers {
  Exchange, LatePorts, key_path, port_in, send, set_up_exchange, set_up_late_ports, submit,
  who_serves, with_server,
}

with scenarios

test "only an admin voids a key, under its own carrier, and may do so again" {
  with_server(() => {
    exchange = set_up_exchange()
    (admin, path) = (exchange.admin, key_path(exchange.admin, "bell"))
    port = port_in("1212555007", "2026-03-05")
    expect exchange.analyst.post("{path}/void", "").status() == 403
    expect exchange.bell.post("{path}/void", "").status() == 401
    for wrong in [path.replace("bell", "acme"), path.replace("bell", "cora"), "{path}0"] {
      expect admin.post("{wrong}/void", "").status() == 404
    }

    send(exchange.bell, [port])

    if each(true, false) { expect admin.delete(path).status() == 204 }
    for _ in 0..2 { expect admin.post("{path}/void", "").status() == 204 }
    expect submit(exchange.bell, [port]).status() == 401
    send(exchange.acme, [port])
  })
}

test "a key is listed with the moment that it was first voided" {
  with_server(() => {
    admin = set_up_exchange().admin
    path = "{key_path(admin, "bell")}/void"
    began = Clock.now().round_down(1ms)
    expect admin.post(path, "").status() == 204
    voided_at = admin.get("/carriers/bell/keys").text_at("items.0.voided_at")
    expect time.parse(voided_at) is some(moment) and began <= moment <= Clock.now()

    wait(1s)
    expect admin.post(path, "").status() == 204
    expect admin.get("/carriers/bell/keys").text_at("items.0.voided_at") == voided_at
    expect admin.get("/carriers/acme/keys").json_at("items.0.voided_at") == "null"
  })
}

test "a key's list of voids explains an answer from during one that was taken back" {
  with_server(() => {
    Exchange { admin, analyst, .. } = set_up_late_ports().exchange
    key = key_path(admin, "bell")
    expect analyst.get("{key}/voids").body == `{"items":[],"next":null}`

    expect admin.post("{key}/void", "").status() == 204
    voided_at = admin.get("/carriers/bell/keys").json_at("items.0.voided_at")
    expect analyst.get("{key}/voids").json_at("items")
      == "[\{\"voided_at\":{voided_at},\"taken_back_at\":null}]"

    wait(10ms)
    expect admin.delete("{key}/void").status() == 204
    wait(10ms)
    expect admin.post("{key}/void", "").status() == 204
    scenarios.kill()
    scenarios.start([])
    expect analyst.get("{key}/voids").int_at("items.size") == 2
    first = analyst.get("{key}/voids?limit=1")
    second = analyst.get("{key}/voids?limit=1&from={first.text_at("next")}")
    expect first.json_at("items.0.voided_at") == voided_at
    expect second.json_at("items.0.taken_back_at") == "null" and second.json_at("next") == "null"

    expect who_serves(analyst, "1212555001", "2026-03-15", first.text_at("items.0.voided_at"))
      == "served acme"
    expect who_serves(analyst, "1212555001", "2026-03-15", first.text_at("items.0.taken_back_at"))
      == "served bell"
    expect who_serves(analyst, "1212555001", "2026-03-15", second.text_at("items.0.voided_at"))
      == "served acme"
  })
}

test "a list of voids needs a member, and a key under its own carrier" {
  with_server(() => {
    LatePorts { exchange, spare, .. } = set_up_late_ports()
    key = key_path(exchange.admin, "bell")
    expect exchange.admin.get("{key}/voids").status() == 200
    for wrong in [key.replace("bell", "acme"), key.replace("bell", "cora"), "{key}0"] {
      expect exchange.analyst.get("{wrong}/voids").status() == 404
    }

    for client in [spare, scenarios.anonymous()] {
      expect client.get("{key}/voids").status() == 401
    }
  })
}

test "a void that's taken back between two pages is on just one of them" {
  with_server(() => {
    admin = set_up_exchange().admin
    (key, other) = (key_path(admin, "bell"), key_path(admin, "acme"))
    for path in [key, other] {
      for method in ["POST", "DELETE", "POST"] {
        expect admin.call(method, "{path}/void", "").status() == 204
        wait(10ms)
      }
    }

    first = admin.get("{key}/voids?limit=1")
    for path in [other, key] { expect admin.delete("{path}/void").status() == 204 }
    rest = admin.get("{key}/voids?from={first.text_at("next")}")
    expect rest.json_at("items") == "[{admin.get("{key}/voids").json_at("items.1")}]"

    // As in every list, a `from` that isn't its own gets the first page.
    for from in ["1", "never", admin.get("{other}/voids?limit=1").text_at("next")] {
      expect admin.get("{key}/voids?from={from}").int_at("items.size") == 2
    }
  })
}

// One of bell's two keys.
type NthKey = Int where 0 <= it <= 1

type Step = port(NthKey) | void(NthKey) | take_back(NthKey) | pause | set_clock_back | crash
type Steps = List<Step> where it.size <= 12

data SeenEvent is Json { key_id: Text, received_at: Moment }
data SeenVoid is Json { voided_at: Moment, taken_back_at: Moment? }
data SeenPage<Item> { items: List<Item>, next: Text? }
SeenPage<Item: Json> is Json

fn read_list<Item: Json + Owned>(member: TestClient, path: Str) -> List<Item> {
  var items = List<Item>(), from = ""
  loop {
    SeenPage { items: more, next } =
      json.decode<SeenPage<Item>>(member.get("{path}?limit=2&from={from}").body)
    items.append(more)
    from = next else return items
  }
}

// Each port is of a number of its own, so that number's history shows whether it counts.
test "the lists alone tell an auditor whether an event counts, as of any moment" (steps: Steps) {
  with_server(() => {
    LatePorts { exchange, spare, .. } = set_up_late_ports()
    Exchange { admin, analyst, bell, .. } = exchange
    keys = [0, 1].map(nth => key_path(admin, "bell", nth))
    var numbers: List<Text> = ["1212555004"]
    for at, step in steps {
      match step {
        :port(nth) => {
          number = "1212555{100 + at}"
          port = port_in(number, "2026-03-05")
          if submit([bell, spare][nth], [port]).status() != 401 { numbers.push(number) }
        }
        :void(nth) => expect admin.post("{keys[nth]}/void", "").status() == 204
        :take_back(nth) => expect admin.delete("{keys[nth]}/void").status() == 204
        :pause => wait(10ms)
        :set_clock_back => scenarios.move_clock(-1s)
        :crash => {
          scenarios.kill()
          scenarios.start([])
        }
      }
    }

    for number in numbers {
      event = read_list<SeenEvent>(analyst, "/numbers/{number}/events")[0]
      voids = read_list<SeenVoid>(analyst, "/carriers/bell/keys/{event.key_id}/voids")
      stamps = voids.flat_map(it => [it.voided_at, it.taken_back_at].filter_map(stamp => stamp))
      expect stamps.is_sorted()
      for stamp in stamps + [event.received_at] {
        for moment in [stamp - 1us, stamp] {
          is_void = voids.any(it => it.voided_at <= moment < (it.taken_back_at else moment + 1s))
          history = analyst.get("/numbers/{number}/history?as_of={moment}")
          expect history.status() == 200
          expect history.contains("bell") == (event.received_at <= moment and not is_void)
        }
      }
    }
  })
}
