// The tests that cover every route.
import server/access_test { Customer }
import server/request_search
import server/scenarios { anonymous }
import server/two_worlds
import ./helpers {
  add_analyst, add_block, add_carrier, key_path, log_in, long_ago, march_dates, port_in, release,
  send, set_up_exchange, submit, with_server, withdraw,
}

// A customer here is an analyst and a carrier, who have one event in a block of their own.
fn set_up_customer(name: Str) -> Customer {
  admin = log_in("root")
  block: Text = "1212{name.size}55"
  add_block(admin, block)
  (analyst, carrier) = (add_analyst(admin, "{name}-analyst"), add_carrier(admin, name))
  send(carrier, [port_in("{block}007", "2026-03-05")], block)
  for path in [
    "/blocks/{block}/serving?on=2026-03-05",
    "/blocks/{block}/history.csv",
    "/blocks/{block}/days?{march_dates}",
    "/blocks/{block}/changes?since={long_ago}",
    "/blocks/{block}/changes.csv?since={long_ago}",
    "/numbers/{block}007/history",
    "/numbers/{block}007/events",
    "{key_path(admin, name)}/voids",
  ] {
    expect analyst.get(path).status() == 200
  }

  Customer {
    people: [analyst, carrier],
    staff: [admin],
    staff_only: [
      "/members/*",
      "/carriers/:carrier/keys/* except /carriers/:carrier/keys/:id/voids",
      "POST /carriers",
      "POST /blocks",
    ],
    refused: [
      (carrier, "/* except /blocks/:block/events /login /healthz"),
      (analyst, "/blocks/:block/events"),
    ],
  }
}

// Every analyst may read every block, so this tests the roles, on each route that there is.
test "each route refuses those who may not use it" with scenarios {
  set_time_limit(5m)
  access_test.run(with_server, set_up_customer, [:shared("/*")])
}

test "no sequence of requests breaks a rule" (seed: request_search.Seed) with scenarios {
  request_search.run(with_server, seed, set_up_customer)
}

// The outsiders try every route, and then each write, so a count or a refusal would show too.
test "a carrier or a stranger can't tell what another carrier has reported" with scenarios {
  set_time_limit(120s)
  two_worlds.run(with_server, worlds => {
    exchange = set_up_exchange()
    port = port_in("1212555007", "2026-03-05")
    marker = withdraw("1212555008", "2026-03-05")
    _ = worlds.secretly(
      owner: exchange.acme,
      outsiders: [exchange.bell, anonymous()],
      () => submit(exchange.acme, [port, port.replace("007", "009"), marker]),
    )

    // Acme can tell the worlds apart, since this is a duplicate in one. An analyst could too, but
    // the test can't hold so many replies of 1,000 rows.
    // Storing it takes longer than skipping it, so wait until both worlds' clocks agree again.
    resume_at = Clock.now() + 1s
    _ = submit(exchange.acme, [marker])
    scenarios.wait(resume_at - Clock.now())

    // Bell's receipts are compared too. It withdraws one secret port, contradicts the other,
    // repeats itself, and releases.
    _ = submit(exchange.bell, [withdraw("1212555009", "2026-03-05")])
    release = release("1212555007", "2026-03-06")
    for events in [[port, port], [port, release]] { _ = submit(exchange.bell, events) }
    worlds.also_get(["/blocks/1212555/serving?on=2026-03-05"])
  })
}
