import json
import tasks
import time
import server/scenarios { TestClient, day, wait }
import ./helpers {
  Exchange, LatePorts, add_analyst, add_carrier, key_path, log_in, port_in, send, set_up_exchange,
  set_up_late_ports, submit, who_serves, with_server,
}

with scenarios

test "an admin registers a carrier once, and an analyst can list it" {
  with_server(() => {
    admin = log_in("root")
    ann = add_analyst(admin, "ann")
    expect admin.post("/carriers", `{"carrier":"acme"}`).status() == 201
    expect admin.post("/carriers", `{"carrier":"acme"}`).status() == 409
    expect admin.post("/carriers", `{"carrier":"Acme"}`).status() == 400
    expect ann.post("/carriers", `{"carrier":"bell"}`).status() == 403
    expect ann.get("/carriers").body == `{"items":[{"carrier":"acme"}],"next":null}`
  })
}

test "only an admin manages keys, and only a registered carrier's" {
  with_server(() => {
    admin = log_in("root")
    ann = add_analyst(admin, "ann")
    _ = add_carrier(admin, "acme")
    id = admin.get("/carriers/acme/keys").text_at("items.0.id")
    expect ann.post("/carriers/acme/keys", `{"label":"mine"}`).status() == 403
    expect ann.get("/carriers/acme/keys").status() == 403
    expect ann.delete("/carriers/acme/keys/{id}").status() == 403
    expect admin.post("/carriers/bell/keys", `{"label":"typo"}`).status() == 404
    expect admin.get("/carriers/bell/keys").status() == 404
    expect admin.delete("/carriers/bell/keys/{id}").status() == 404

    expect admin.delete("/carriers/acme/keys/{id}").status() == 204
    expect admin.get("/carriers/acme/keys").json_at("items.0.revoked") == "true"
    expect admin.get("/carriers/acme/keys").json_at("items.0.void") == "false"
  })
}

test "an old session needs the password to issue a key" {
  with_server(() => {
    admin = log_in("root")
    _ = add_carrier(admin, "acme")
    wait(day)
    expect admin.post("/carriers/acme/keys", `{"label":"a"}`).status() == 403
    expect admin.post("/carriers/acme/keys", `{"label":"a","password":"root password"}`).status()
      == 201
  })
}

test "a revoked key is still listed after a hundred more have been issued" {
  run_as_written()
  with_server(() => {
    admin = log_in("root")
    _ = add_carrier(admin, "acme")
    id = admin.get("/carriers/acme/keys").text_at("items.0.id")
    expect admin.delete("/carriers/acme/keys/{id}").status() == 204
    for _ in 0..100 {
      expect admin.post("/carriers/acme/keys", `{"label":"later"}`).status() == 201
    }

    expect admin.get("/carriers/acme/keys").text_at("items.0.id") == id
  })
}

// For each of a carrier's systems, how many keys were issued and revoked before its current one.
type Replacements = Int where 0 <= it <= 150
type Systems = List<Replacements> where it.size <= 3

data KnownKey { id: Text, label: Text, revoked: Bool }

test "a carrier's list has every key that it was ever issued" (systems: Systems) {
  set_time_limit(120s)
  with_server(() => {
    admin = log_in("root")
    expect admin.post("/carriers", `{"carrier":"acme"}`).status() == 201
    var known = List<KnownKey>()
    for at, replacements in systems {
      label = "system {at}"
      body = json.object().put("label", label).finish()
      for nth in 0..=replacements {
        id = admin.post("/carriers/acme/keys", body).text_at("id")
        revoked = nth < replacements
        if revoked {
          expect admin.delete("/carriers/acme/keys/{id}").status() == 204
        }

        known.push(KnownKey { id, label, revoked })
      }
    }

    listed =
      json.decode<KeyList>(admin.get("/carriers/acme/keys").body).items.map(it => it.key.value)
    expect listed.size == known.size
    expect listed.map(key => KnownKey { id: key.id, label: key.label, revoked: key.revoked })
      == known
  })
}

test "only an admin voids a key, under its own carrier, and may do so again" {
  with_server(() => {
    exchange = set_up_exchange()
    (admin, path) = (exchange.admin, key_path(exchange.admin, "bell"))
    port = port_in("1212555007", "2026-03-05")
    expect exchange.analyst.post("{path}/void", "").status() == 403
    expect exchange.bell.post("{path}/void", "").status() == 401
    for wrong in [path.replace("bell", "acme"), path.replace("bell", "cora"), "{path}0"] {
      expect admin.post("{wrong}/void", "").status() == 404
    }

    send(exchange.bell, [port])

    if each(true, false) { expect admin.delete(path).status() == 204 }
    for _ in 0..2 { expect admin.post("{path}/void", "").status() == 204 }
    expect submit(exchange.bell, [port]).status() == 401
    send(exchange.acme, [port])
  })
}

test "a key is listed with the moment that it was first voided" {
  with_server(() => {
    admin = set_up_exchange().admin
    path = "{key_path(admin, "bell")}/void"
    began = Clock.now().round_down(1ms)
    expect admin.post(path, "").status() == 204
    voided_at = admin.get("/carriers/bell/keys").text_at("items.0.voided_at")
    expect time.parse(voided_at) is some(moment) and began <= moment <= Clock.now()

    wait(1s)
    expect admin.post(path, "").status() == 204
    expect admin.get("/carriers/bell/keys").text_at("items.0.voided_at") == voided_at
    expect admin.get("/carriers/acme/keys").json_at("items.0.voided_at") == "null"
  })
}

test "a key's list of voids explains an answer from during one that was taken back" {
  with_server(() => {
    Exchange { admin, analyst, .. } = set_up_late_ports().exchange
    key = key_path(admin, "bell")
    expect analyst.get("{key}/voids").body == `{"items":[],"next":null}`

    expect admin.post("{key}/void", "").status() == 204
    voided_at = admin.get("/carriers/bell/keys").json_at("items.0.voided_at")
    expect analyst.get("{key}/voids").json_at("items")
      == "[\{\"voided_at\":{voided_at},\"taken_back_at\":null}]"

    wait(10ms)
    expect admin.delete("{key}/void").status() == 204
    wait(10ms)
    expect admin.post("{key}/void", "").status() == 204
    scenarios.kill()
    scenarios.start([])
    expect analyst.get("{key}/voids").int_at("items.size") == 2
    first = analyst.get("{key}/voids?limit=1")
    second = analyst.get("{key}/voids?limit=1&from={first.text_at("next")}")
    expect first.json_at("items.0.voided_at") == voided_at
    expect second.json_at("items.0.taken_back_at") == "null" and second.json_at("next") == "null"

    expect who_serves(analyst, "1212555001", "2026-03-15", first.text_at("items.0.voided_at"))
      == "served acme"
    expect who_serves(analyst, "1212555001", "2026-03-15", first.text_at("items.0.taken_back_at"))
      == "served bell"
    expect who_serves(analyst, "1212555001", "2026-03-15", second.text_at("items.0.voided_at"))
      == "served acme"
  })
}

test "a list of voids needs a member, and a key under its own carrier" {
  with_server(() => {
    LatePorts { exchange, spare, .. } = set_up_late_ports()
    key = key_path(exchange.admin, "bell")
    expect exchange.admin.get("{key}/voids").status() == 200
    for wrong in [key.replace("bell", "acme"), key.replace("bell", "cora"), "{key}0"] {
      expect exchange.analyst.get("{wrong}/voids").status() == 404
    }

    for client in [spare, scenarios.anonymous()] {
      expect client.get("{key}/voids").status() == 401
    }
  })
}

test "a void that's taken back between two pages is on just one of them" {
  with_server(() => {
    admin = set_up_exchange().admin
    (key, other) = (key_path(admin, "bell"), key_path(admin, "acme"))
    for path in [key, other] {
      for method in ["POST", "DELETE", "POST"] {
        expect admin.call(method, "{path}/void", "").status() == 204
        wait(10ms)
      }
    }

    first = admin.get("{key}/voids?limit=1")
    for path in [other, key] { expect admin.delete("{path}/void").status() == 204 }
    rest = admin.get("{key}/voids?from={first.text_at("next")}")
    expect rest.json_at("items") == "[{admin.get("{key}/voids").json_at("items.1")}]"

    // As in every list, a `from` that isn't its own gets the first page.
    for from in ["1", "never", admin.get("{other}/voids?limit=1").text_at("next")] {
      expect admin.get("{key}/voids?from={from}").int_at("items.size") == 2
    }
  })
}

// One of bell's two keys.
type NthKey = Int where 0 <= it <= 1

type Step = port(NthKey) | void(NthKey) | take_back(NthKey) | pause | set_clock_back | crash
type Steps = List<Step> where it.size <= 12

data SeenEvent is Json { key_id: Text, received_at: Moment }
data SeenVoid is Json { voided_at: Moment, taken_back_at: Moment? }
data SeenPage<Item> { items: List<Item>, next: Text? }
SeenPage<Item: Json> is Json

fn read_list<Item: Json + Owned>(member: TestClient, path: Str) -> List<Item> {
  var items = List<Item>(), from = ""
  loop {
    SeenPage { items: more, next } =
      json.decode<SeenPage<Item>>(member.get("{path}?limit=2&from={from}").body)
    items.append(more)
    from = next else return items
  }
}

// Each port is of a number of its own, so that number's history shows whether it counts.
test "the lists alone tell an auditor whether an event counts, as of any moment" (steps: Steps) {
  with_server(() => {
    LatePorts { exchange, spare, .. } = set_up_late_ports()
    Exchange { admin, analyst, bell, .. } = exchange
    keys = [0, 1].map(nth => key_path(admin, "bell", nth))
    var numbers: List<Text> = ["1212555004"]
    for at, step in steps {
      match step {
        :port(nth) => {
          number = "1212555{100 + at}"
          port = port_in(number, "2026-03-05")
          if submit([bell, spare][nth], [port]).status() != 401 { numbers.push(number) }
        }
        :void(nth) => expect admin.post("{keys[nth]}/void", "").status() == 204
        :take_back(nth) => expect admin.delete("{keys[nth]}/void").status() == 204
        :pause => wait(10ms)
        :set_clock_back => scenarios.move_clock(-1s)
        :crash => {
          scenarios.kill()
          scenarios.start([])
        }
      }
    }

    for number in numbers {
      event = read_list<SeenEvent>(analyst, "/numbers/{number}/events")[0]
      voids = read_list<SeenVoid>(analyst, "/carriers/bell/keys/{event.key_id}/voids")
      stamps = voids.flat_map(it => [it.voided_at, it.taken_back_at].filter_map(stamp => stamp))
      expect stamps.is_sorted()
      for stamp in stamps + [event.received_at] {
        for moment in [stamp - 1us, stamp] {
          is_void = voids.any(it => it.voided_at <= moment < (it.taken_back_at else moment + 1s))
          history = analyst.get("/numbers/{number}/history?as_of={moment}")
          expect history.status() == 200
          expect history.contains("bell") == (event.received_at <= moment and not is_void)
        }
      }
    }
  })
}

test "revoking a key again succeeds, and changes nothing" {
  with_server(() => {
    LatePorts { exchange, spare, .. } = set_up_late_ports()
    admin = exchange.admin
    (first, second) = (key_path(admin, "bell"), key_path(admin, "bell", 1))
    expect admin.post("{first}/void", "").status() == 204
    expect admin.delete(second).status() == 204
    listed = admin.get("/carriers/bell/keys")
    expect [0, 1].map(i => listed.json_at("items.{i}.void")) == ["true", "false"]

    for path in [second, first] { expect admin.delete(path).status() == 204 }
    expect admin.get("/carriers/bell/keys").body == listed.body
    expect submit(spare, [port_in("1212555007", "2026-03-05")]).status() == 401
    for wrong in ["{second}0", second.replace("bell", "acme")] {
      expect admin.delete(wrong).status() == 404
    }
  })
}

table KeyCall | method: Str | suffix: Str {
  revoke      | "DELETE"    | ""
  void        | "POST"      | "/void"
  take_back   | "DELETE"    | "/void"
}

type KeyCalls = List<KeyCall> where it.size <= 6

test "whatever was done to a listed key, a call on it succeeds, even twice at once" (
  calls: KeyCalls,
) {
  with_server(() => {
    admin = set_up_exchange().admin
    key = key_path(admin, "bell")
    var is_revoked = false, is_void = false, void_count = 0
    for call in calls {
      replies = tasks.map_index(2, _ => admin.call(call.method, "{key}{call.suffix}", ""))
      expect replies.all(reply => reply.status() == 204)

      if call is :void and not is_void { void_count += 1 }
      if call is :revoke | :void { is_revoked = true }
      if call is :void | :take_back { is_void = call is :void }
      listed = admin.get("/carriers/bell/keys")
      expect listed.json_at("items.0.revoked") == "{is_revoked}"
      expect listed.json_at("items.0.void") == "{is_void}"
      expect admin.get("{key}/voids").int_at("items.size") == void_count
    }
  })
}
