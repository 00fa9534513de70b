import tasks
import server/scenarios { TestClient, anonymous, start }
import ./helpers { key_path, port_in, send, set_up_exchange, with_server }
import ./main

with scenarios

test "only an admin adds an analyst" {
  with_server(() => {
    admin = helpers.log_in("root")
    ann = helpers.add_analyst(admin, "ann")
    bo: Str = `{"name":"bo","password":"a long password"}`
    expect anonymous().post("/members", bo).status() == 401
    expect ann.post("/members", bo).status() == 403
    expect admin.post("/members", bo).status() == 201
    expect admin.post("/members", bo).status() == 409
  })
}

test "a removed analyst is signed out, and the admin can't be removed" {
  with_server(() => {
    admin = helpers.log_in("root")
    ann = helpers.add_analyst(admin, "ann")
    first = admin.get("/members?limit=1")
    second = admin.get("/members?limit=1&from={first.text_at("next")}")
    expect second.json_at("next") == "null"
    for page in [first, second] {
      expected = if page.text_at("items.0.name") == "ann" { 204 } else { 403 }
      expect admin.delete("/members/{page.text_at("items.0.id")}").status() == expected
    }

    expect ann.post("/logout", "").status() == 401
    expect admin.get("/members").int_at("items.size") == 1
  })
}

test "an analyst can replace the password that the admin chose" {
  with_server(() => {
    ann = helpers.add_analyst(helpers.log_in("root"), "ann")
    expect ann.post("/password", `{"password":"a guess","new_password":"only ann knows"}`).status()
      == 403
    expect ann.post("/password", `{"password":"ann password","new_password":"only ann knows"}`)
        .status()
      == 200
    expect anonymous().post("/login", `{"name":"ann","password":"ann password"}`).status() == 401
    expect anonymous().post("/login", `{"name":"ann","password":"only ann knows"}`).status() == 200
  })
}

fn member_path(admin: TestClient, nth: Int) -> Text {
  "/members/{admin.get("/members").text_at("items.{nth}.id")}"
}

fn restart_with_admin(name: Str, rank: Int) {
  start(["ADMIN_NAME={name}", "ADMIN_PASSWORD={name} password", "ADMIN_RANK={rank}"])
}

test "an admin of higher rank removes another for good, and the keys that they issued still work" {
  with_server(() => {
    exchange = set_up_exchange()
    restart_with_admin("chief", rank: each(2, Int.max_value()))
    (root, chief) = (exchange.admin, helpers.log_in("chief"))
    (root_path, chief_path) = (member_path(chief, 0), member_path(chief, 2))
    for admin in [root, chief] { expect admin.delete(chief_path).status() == 403 }
    expect chief.delete(root_path).status() == 204

    for _ in 0..2 {
      expect root.get("/blocks").status() == 401
      expect anonymous().post("/login", `{"name":"root","password":"root password"}`).status()
        == 401
      port = port_in("1212555007", "2026-03-05")
      send(exchange.acme, [port])
      restart_with_admin("root", rank: 3)
    }

    expect chief.post("/blocks", `{"block":"1212556"}`).status() == 201
    expect chief.post("{key_path(chief, "acme")}/void", "").status() == 204
  })
}

test "an admin can't remove a peer, and a restart doesn't raise their rank" {
  with_server(() => {
    restart_with_admin("peer", rank: 1)
    restart_with_admin("root", rank: 2)
    root = helpers.log_in("root")
    expect root.get("/members").int_at("items.0.role") == 1
    expect root.delete(member_path(root, 1)).status() == 403
  })
}

test "the server doesn't start with a rank that isn't a whole number from 1" {
  rank = each("0", "two", "-1", "1.5")
  scenarios.run(main.main, autostart: false, settings: ["ADMIN_RANK={rank}"], () => {
    outcome = scenarios.run_command("")
    expect outcome.exit_code == 2
    expect outcome.stderr.contains("ADMIN_RANK")
  })
}

test "an analyst is listed with the admin who added them, even once that admin is removed" {
  with_server(() => {
    exchange = set_up_exchange()
    listed = exchange.admin.get("/members")
    root_id = listed.text_at("items.0.id")
    expect listed.json_at("items.0")
      == "\{\"id\":\"{root_id}\","
        + `"name":"root","role":1,"shut":false,"invited":false,"guest":false,"unconfirmed":false,`
        + `"creator":null}`
    expect listed.text_at("items.1.creator") == root_id

    restart_with_admin("boss", rank: 2)
    boss = helpers.log_in("boss")
    expect boss.delete("/members/{root_id}").status() == 204
    start([])
    left = boss.get("/members")
    expect [0, 1].map(i => left.text_at("items.{i}.name")) == ["ann", "boss"]
    expect left.text_at("items.0.creator") == root_id and left.json_at("items.1.creator") == "null"
    expect exchange.analyst.get("/numbers/1212555001/history").status() == 200
  })
}

// There are few names, so one is often used again, by an analyst or by an admin.
type Name = ann | bo | cy

type Step = add(name: Name, by: Name) | remove(Name) | start_with(Name)
type Steps = List<Step> where it.size <= 10

data SeenMember is Json { id: Text, name: Text, role: Int, creator: Text? }
data SeenMembers is Json { items: List<SeenMember> }

test "every member is listed with whoever added them, and nobody else" (steps: Steps) {
  with_server(() => {
    restart_with_admin("boss", rank: 2)
    boss = helpers.log_in("boss")
    var creators = Map<Text, Text>()
    var listed = json.decode<SeenMembers>(boss.get("/members").body).items
    for step in steps {
      match step {
        :add(name, by) => if not listed.any(it => it.name == name.name) {
          admin = listed.first_where(it => it.name == by.name and it.role > 0) else listed[0]
          _ = helpers.add_analyst(helpers.log_in(admin.name), name.name)
          creators[name.name] = admin.id
        }
        :remove(name) => if listed.first_where(it => it.name == name.name) is some(member) {
          expect boss.delete("/members/{member.id}").status() == 204
          _ = creators.swap_remove(name.name)
        }
        :start_with(name) => restart_with_admin(name.name, rank: 1)
      }

      listed = json.decode<SeenMembers>(boss.get("/members").body).items
      for member in listed { expect member.creator == creators.get(member.name) }
    }
  })
}

test "whatever fails or overlaps it, an analyst is never listed without their creator" {
  with_server(() => {
    admin = helpers.log_in("root")
    root_id = admin.get("/members").text_at("items.0.id")
    (_, during) = simulate(
      () => tasks.all(
        () => admin.post("/members", `{"name":"ann","password":"a long password"}`),
        () => admin.get("/members"),
      )
    )

    for reply in [during, admin.get("/members")] {
      if reply.end is :status(200) and reply.int_at("items.size") == 2 {
        expect reply.text_at("items.1.creator") == root_id
      }
    }
  })
}

test "logging out ends just that session, even after a restart" {
  with_server(() => {
    (kept, ended) = (set_up_exchange().analyst, helpers.log_in("ann"))
    expect ended.post("/logout", "").status() == 204
    for _ in 0..2 {
      expect ended.get("/blocks").status() == 401
      expect kept.get("/blocks").status() == 200
      start(["ADMIN_NAME=peer", "ADMIN_PASSWORD=peer password", "ADMIN_RANK="])
    }
  })
}

test "an empty rank counts as unset" {
  with_server(() => {
    start(["ADMIN_NAME=peer", "ADMIN_PASSWORD=peer password", "ADMIN_RANK="])
    listed = helpers.log_in("root").get("/members")
    expect listed.text_at("items.1.name") == "peer" and listed.int_at("items.1.role") == 1
  })
}
