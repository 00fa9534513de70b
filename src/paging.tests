import server/scenarios { Reply }
import ./helpers {
  Exchange, add_block, is_refused_for, key_path, port_in, send, set_up_exchange, with_server,
}

with scenarios

fn events_on(page: Reply) -> List<Text> {
  List.filled_by(page.int_at("items.size"), i => {
    "{page.text_at("items.{i}.carrier")} {page.text_at("items.{i}.effective")}"
  })
}

test "a number's events are paged in the order that they arrived, even if one comes in between" {
  with_server(() => {
    Exchange { analyst, acme, bell, .. } = set_up_exchange()
    send(acme, [port_in("1212555001", "2026-03-05")])
    send(bell, [port_in("1212555001", "2026-03-10")])
    send(bell, [port_in("1212555001", "2026-03-20", version: 2)])
    first = analyst.get("/numbers/1212555001/events?limit=2")
    expect events_on(first) == ["acme 2026-03-05", "bell 2026-03-10"]

    send(acme, [port_in("1212555001", "2026-01-01")])
    second = analyst.get("/numbers/1212555001/events?limit=2&from={first.text_at("next")}")
    expect events_on(second) == ["bell 2026-03-20", "acme 2026-01-01"]
    expect second.json_at("next") == "null"
  })
}

test "blocks are paged in the order of their text, and not of their value" {
  with_server(() => {
    Exchange { admin, analyst, .. } = set_up_exchange()
    for block in ["9999", "100000000000"] { add_block(admin, block) }
    first = analyst.get("/blocks?limit=2")
    expect first.json_at("items") == `[{"block":"100000000000"},{"block":"1212555"}]`
    expect analyst.get("/blocks?limit=2&from={first.text_at("next")}").body
      == `{"items":[{"block":"9999"}],"next":null}`
  })
}

test "every list's limit is from 1 to 1,000" {
  with_server(() => {
    admin = set_up_exchange().admin
    lists: List<Text> = [
      "/blocks",
      "/carriers",
      "/members",
      "/numbers/1212555001/events",
      "{key_path(admin, "acme")}/voids",
    ]
    for path in lists {
      expect admin.get("{path}?limit=1000").status() == 200
      for limit in [0, 1001] {
        expect is_refused_for(admin.get("{path}?limit={limit}"), "limit")
      }
    }
  })
}
