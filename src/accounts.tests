import server/scenarios { anonymous }
import ./main { with_server }

with scenarios

test "only an admin adds an analyst" {
  with_server(() => {
    admin = main.log_in("root")
    ann = main.add_analyst(admin, "ann")
    bo: Str = `{"name":"bo","password":"a long password"}`
    expect anonymous().post("/members", bo).status() == 401
    expect ann.post("/members", bo).status() == 403
    expect admin.post("/members", bo).status() == 201
    expect admin.post("/members", bo).status() == 409
  })
}

test "a removed analyst is signed out, and the admin can't be removed" {
  with_server(() => {
    admin = main.log_in("root")
    ann = main.add_analyst(admin, "ann")
    first = admin.get("/members?limit=1")
    second = admin.get("/members?limit=1&from={first.text_at("next")}")
    expect second.json_at("next") == "null"
    for page in [first, second] {
      expected = if page.text_at("items.0.name") == "ann" { 204 } else { 403 }
      expect admin.delete("/members/{page.text_at("items.0.id")}").status() == expected
    }

    expect ann.post("/logout", "").status() == 401
    expect admin.get("/members").int_at("items.size") == 1
  })
}

test "an analyst can replace the password that the admin chose" {
  with_server(() => {
    ann = main.add_analyst(main.log_in("root"), "ann")
    expect ann.post("/password", `{"password":"a guess","new_password":"only ann knows"}`).status()
      == 403
    expect ann.post("/password", `{"password":"ann password","new_password":"only ann knows"}`)
        .status()
      == 200
    expect anonymous().post("/login", `{"name":"ann","password":"ann password"}`).status() == 401
    expect anonymous().post("/login", `{"name":"ann","password":"only ann knows"}`).status() == 200
  })
}
