import server/scenarios { TestClient, anonymous }
import ./helpers {
  LatePorts, is_refused_for, key_path, periods_json, set_up_exchange, set_up_late_ports,
  with_server,
}

with scenarios

test "a misspelt as_of is refused, and doesn't get today's answer" {
  with_server(() => {
    LatePorts { exchange, billed, .. } = set_up_late_ports()
    periods = periods_json([
      "|2026-01-01|unassigned|",
      "2026-01-01||served|acme",
    ])
    for name in ["as_of", "as%5Fof"] {
      expect exchange.analyst.get("/numbers/1212555001/history?{name}={billed}").json_at("periods")
        == periods
    }

    for path in [
      "/numbers/1212555001/history?",
      "/blocks/1212555/serving?on=2026-03-15&",
      "/blocks/1212555/days?from=2026-03-01&until=2026-04-01&",
      "/blocks/1212555/changes?since={billed}&",
      "/blocks/1212555/history.csv?",
      "/blocks/1212555/changes.csv?since={billed}&",
    ] {
      expect exchange.analyst.get(path).status() == 200
      for name in ["asof", "asOf", "as-of"] {
        expect is_refused_for(exchange.analyst.get("{path}{name}={billed}"), name)
      }
    }
  })
}

test "a read refuses the first parameter that it doesn't take, after 401 and 403, and before 404" {
  with_server(() => {
    LatePorts { exchange, billed, .. } = set_up_late_ports()
    refusals: List<(Text, Text)> = [
      ("/numbers/1212555001/events?as_of={billed}", "as_of"),
      ("/numbers/1212555001/history?from=2026-06-01", "from"),
      ("/blocks/1212555/history.csv?from=2026-06-01", "from"),
      ("/blocks/1212555/serving?on=2026-03-15&limit=5", "limit"),
      ("/blocks/1212555/serving?on=never&x=", "x"),
      ("/blocks?x", "x"),
      ("/blocks/1999999/serving?on=2026-03-15&y=1&x=1", "y"),
      ("/blocks/no-block/serving?on=2026-03-15&y=1&x=1", "y"),
    ]
    for (path, name) in refusals { expect is_refused_for(exchange.analyst.get(path), name) }

    expect exchange.analyst.get("/members?x=1").status() == 403
    for client in [anonymous(), exchange.acme] {
      for path in ["/members?x=1", "/blocks?x=1"] { expect client.get(path).status() == 401 }
    }

    expect exchange.admin.call("HEAD", "/members?x=1", "").status() == 400
    expect is_refused_for(exchange.admin.get("/members?x=1"), "x")
  })
}

test "the health check and writes ignore a parameter, and a list ignores a from that isn't its own" {
  with_server(() => {
    exchange = set_up_exchange()
    expect anonymous().get("/healthz?x=1").status() == 200
    expect exchange.admin.post("/blocks?x=1", `{"block":"1212556"}`).status() == 201
    expect exchange.analyst.get("/blocks/1212555/serving?on=2026-03-15&").status() == 200
    expect exchange.analyst.get("/blocks?from=2026-06-01").int_at("items.size") == 2
  })
}

// Returns a request that works, up to where more parameters can go, for each route that's a read.
fn working_reads(admin: TestClient) -> List<Text> {
  key = key_path(admin, "acme")
  reads =
    scenarios.served_routes().filter(((method, path)) => method == "GET" and path != "/healthz")
  reads.map(((_, pattern)) => {
    path = pattern
      .replace("/carriers/:carrier/keys/:id", key)
      .replace(":carrier", "acme")
      .replace(":block", "1212555")
      .replace(":number", "1212555001")
    "{path}?{needed_by(pattern)}"
  })
}

table needed_by(pattern: Str) -> Str {
  "/blocks/:block/serving" => "on=2026-03-15&"
  "/blocks/:block/days"    => "from=2026-03-01&until=2026-04-01&"
  "/blocks/:block/changes" or "/blocks/:block/changes.csv" => "since=2020-01-01T00:00:00Z&"
  else                     => ""
}

type OddName = Text where it.size <= 40

// A route that reads a parameter refuses to be given it twice. So whether or not it takes this one,
// any other reply means that it was ignored.
test "no read ignores a parameter" (odd_name: OddName) {
  with_server(() => {
    admin = set_up_exchange().admin
    reads = working_reads(admin)
    expect not reads.is_empty()
    for path in reads {
      expect admin.get(path).status() == 200
      for name in ["as_of", "on", "since", "from", "until", "limit", "block", odd_name] {
        sent = name.percent_encode()
        expect is_refused_for(admin.get("{path}{sent}=1&{sent}=2"), name)
      }
    }
  })
}
