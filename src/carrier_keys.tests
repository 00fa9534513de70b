import json
import tasks
import server/scenarios { day, wait }
import ./helpers {
  LatePorts, add_analyst, add_carrier, key_path, log_in, port_in, send, set_up_exchange,
  set_up_late_ports, submit, who_serves, with_server, withdraw,
}

with scenarios

test "only an admin manages keys, and only a registered carrier's" {
  with_server(() => {
    admin = log_in("root")
    ann = add_analyst(admin, "ann")
    _ = add_carrier(admin, "acme")
    id = admin.get("/carriers/acme/keys").text_at("items.0.id")
    expect ann.post("/carriers/acme/keys", `{"label":"mine"}`).status() == 403
    expect ann.get("/carriers/acme/keys").status() == 403
    expect ann.delete("/carriers/acme/keys/{id}").status() == 403
    expect admin.post("/carriers/bell/keys", `{"label":"typo"}`).status() == 404
    expect admin.get("/carriers/bell/keys").status() == 404
    expect admin.delete("/carriers/bell/keys/{id}").status() == 404

    expect admin.delete("/carriers/acme/keys/{id}").status() == 204
    expect admin.get("/carriers/acme/keys").json_at("items.0.revoked") == "true"
    expect admin.get("/carriers/acme/keys").json_at("items.0.void") == "false"
  })
}

test "an old session needs the password to issue a key" {
  with_server(() => {
    admin = log_in("root")
    _ = add_carrier(admin, "acme")
    wait(day)
    expect admin.post("/carriers/acme/keys", `{"label":"a"}`).status() == 403
    expect admin.post("/carriers/acme/keys", `{"label":"a","password":"root password"}`).status()
      == 201
  })
}

test "a revoked key is still listed after a hundred more have been issued" {
  run_as_written()
  with_server(() => {
    admin = log_in("root")
    _ = add_carrier(admin, "acme")
    id = admin.get("/carriers/acme/keys").text_at("items.0.id")
    expect admin.delete("/carriers/acme/keys/{id}").status() == 204
    for _ in 0..100 {
      expect admin.post("/carriers/acme/keys", `{"label":"later"}`).status() == 201
    }

    expect admin.get("/carriers/acme/keys").text_at("items.0.id") == id
  })
}

// For each of a carrier's systems, how many keys were issued and revoked before its current one.
type Replacements = Int where 0 <= it <= 150
type Systems = List<Replacements> where it.size <= 3

data KnownKey { id: Text, label: Text, revoked: Bool }

test "a carrier's list has every key that it was ever issued" (systems: Systems) {
  set_time_limit(120s)
  with_server(() => {
    admin = log_in("root")
    expect admin.post("/carriers", `{"carrier":"acme"}`).status() == 201
    var known = List<KnownKey>()
    for at, replacements in systems {
      label = "system {at}"
      body = json.object().put("label", label).finish()
      for nth in 0..=replacements {
        id = admin.post("/carriers/acme/keys", body).text_at("id")
        revoked = nth < replacements
        if revoked {
          expect admin.delete("/carriers/acme/keys/{id}").status() == 204
        }

        known.push(KnownKey { id, label, revoked })
      }
    }

    listed =
      json.decode<KeyList>(admin.get("/carriers/acme/keys").body).items.map(it => it.key.value)
    expect listed.size == known.size
    expect listed.map(key => KnownKey { id: key.id, label: key.label, revoked: key.revoked })
      == known
  })
}

test "revoking a key again succeeds, and changes nothing" {
  with_server(() => {
    LatePorts { exchange, spare, .. } = set_up_late_ports()
    admin = exchange.admin
    (first, second) = (key_path(admin, "bell"), key_path(admin, "bell", 1))
    expect admin.post("{first}/void", "").status() == 204
    expect admin.delete(second).status() == 204
    listed = admin.get("/carriers/bell/keys")
    expect [0, 1].map(i => listed.json_at("items.{i}.void")) == ["true", "false"]

    for path in [second, first] { expect admin.delete(path).status() == 204 }
    expect admin.get("/carriers/bell/keys").body == listed.body
    expect submit(spare, [port_in("1212555007", "2026-03-05")]).status() == 401
    for wrong in ["{second}0", second.replace("bell", "acme")] {
      expect admin.delete(wrong).status() == 404
    }
  })
}

table KeyCall | method: Str | suffix: Str {
  revoke      | "DELETE"    | ""
  void        | "POST"      | "/void"
  take_back   | "DELETE"    | "/void"
}

type KeyCalls = List<KeyCall> where it.size <= 6

test "whatever was done to a listed key, a call on it succeeds, even twice at once" (
  calls: KeyCalls,
) {
  with_server(() => {
    admin = set_up_exchange().admin
    key = key_path(admin, "bell")
    var is_revoked = false, is_void = false, void_count = 0
    for call in calls {
      replies = tasks.map_index(2, _ => admin.call(call.method, "{key}{call.suffix}", ""))
      expect replies.all(reply => reply.status() == 204)

      if call is :void and not is_void { void_count += 1 }
      if call is :revoke | :void { is_revoked = true }
      if call is :void | :take_back { is_void = call is :void }
      listed = admin.get("/carriers/bell/keys")
      expect listed.json_at("items.0.revoked") == "{is_revoked}"
      expect listed.json_at("items.0.void") == "{is_void}"
      expect admin.get("{key}/voids").int_at("items.size") == void_count
    }
  })
}

test "a revoked key's events still count, and the carrier's next key can correct them" {
  with_server(() => {
    exchange = set_up_exchange()
    send(exchange.acme, [port_in("1212555007", "2026-03-05")])
    id = exchange.admin.get("/carriers/acme/keys").text_at("items.0.id")
    expect exchange.admin.delete("/carriers/acme/keys/{id}").status() == 204
    expect who_serves(exchange.analyst, "1212555007", "2026-03-05") == "served acme"

    issued = exchange.admin.post("/carriers/acme/keys", `{"label":"replacement"}`)
    send(scenarios.as_user("acme").with_login(issued, token_at: "key"), [
      withdraw("1212555007", "2026-03-05"),
    ])
    expect who_serves(exchange.analyst, "1212555007", "2026-03-05") == "unassigned"
  })
}
