import server/scenarios { anonymous, kill, start }
import ./helpers { add_analyst, add_carrier, log_in, with_server }

with scenarios

test "a block is registered once, and survives a crash" {
  with_server(() => {
    admin = log_in("root")
    expect anonymous().post("/blocks", `{"block":"1212555"}`).status() == 401
    expect admin.post("/blocks", `{"block":"1212555"}`).status() == 201

    kill()
    start([])
    expect admin.post("/blocks", `{"block":"1212555"}`).status() == 409
  })
}

test "a block has one spelling" {
  with_server(() => {
    admin = log_in("root")
    for block in ["", "121", "1234567890123", "01212555", "+1212555", "1212 555", "١٢١٢"] {
      expect admin.post("/blocks", json.object().put("block", block).finish()).status() == 400
    }
  })
}

test "an analyst can list the blocks, but not register one" {
  with_server(() => {
    admin = log_in("root")
    ann = add_analyst(admin, "ann")
    expect admin.post("/blocks", `{"block":"1212555"}`).status() == 201
    expect ann.post("/blocks", `{"block":"1212556"}`).status() == 403
    expect ann.get("/blocks").body == `{"items":[{"block":"1212555"}],"next":null}`
    expect anonymous().get("/blocks").status() == 401
  })
}

test "every number of a new block is unassigned, and has no events" {
  with_server(() => {
    admin = log_in("root")
    _ = add_carrier(admin, "acme")
    expect admin.post("/blocks", `{"block":"1212555"}`).status() == 201
    expect admin.get("/blocks/1212555/serving?on=9999-12-31").body.count("unassigned") == 1000
    expect admin.get("/numbers/1212555000/events").int_at("items.size") == 0
  })
}

test "an admin registers a carrier once, and an analyst can list it" {
  with_server(() => {
    admin = log_in("root")
    ann = add_analyst(admin, "ann")
    expect admin.post("/carriers", `{"carrier":"acme"}`).status() == 201
    expect admin.post("/carriers", `{"carrier":"acme"}`).status() == 409
    expect admin.post("/carriers", `{"carrier":"Acme"}`).status() == 400
    expect ann.post("/carriers", `{"carrier":"bell"}`).status() == 403
    expect ann.get("/carriers").body == `{"items":[{"carrier":"acme"}],"next":null}`
  })
}
