// These tests run the real main on a simulated network and clock.
import server/scenarios { checkpoint, send_sigterm, udp_connect_to, write_bytes }
import ./samples { after_rain, ask, request, tables_with, tables_with_least_drain }

with scenarios

const arguments = "--listen 127.0.0.1:8090 --tables tables.json"

fn with_server(scenario: fn()) { with_server_on(samples.tables, scenario) }

fn with_server_on(tables: [u8], scenario: fn()) {
  scenarios.run(
    main,
    settings: arguments.words().list(),
    files: [("tables.json", tables)],
    scenario,
  )
}

// Sends a datagram, and returns the next one that arrives within a second.
fn send(controller: Str, datagram: Str) -> Text {
  udp_connect_to(controller, 8090)
  write_bytes(controller, datagram, 1s).bytes().utf8_lossy()
}

test "a request that's sent again gets the same reply" {
  with_server(() => {
    datagram = request("800", after_rain)
    expect send("a", datagram) == ask(datagram)
    expect send("a", datagram) == ask(datagram)
  })
}

test "controllers that ask at once each get their own reply" {
  requests = List.filled_by(3, i => request("{700 + 100 * i}", after_rain, id: i))
  expected = requests.map(datagram => ask(datagram))
  with_server(() => {
    replies = simulate(only: [], () => tasks.map_index(3, i => send("roof-{i}", requests[i])))
    expect replies == expected
  })
}

test "noise and oversized datagrams are dropped, and the server carries on" {
  with_server(() => {
    datagram = request("800", after_rain)
    expect send("a", "GET / HTTP/1.1") == ""
    expect send("a", datagram.pad_end(max_datagram_size + 1)) == ""
    expect send("a", datagram.pad_end(max_datagram_size)) == ask(datagram)
  })
}

test "a flood from one address is dropped after its burst, until it lets up" {
  with_server(() => {
    replies = tasks.map_index(250, i => send("port-{i}", `{"id":7}`))
    expect replies.count(reply => not reply.is_empty()) == 200
    expect send("port-0", `{"id":7}`).contains("bad_request")
  })
}

test "after its burst, an address gets 100 answers a second" {
  with_server(() => {
    since = checkpoint()
    _ = tasks.map_index(200, i => send("port-{i}", `{"id":7}`))
    _ = tasks.sleep(1s)
    allowed = (checkpoint().at - since.at) / 10
    replies = tasks.map_index(200, i => send("port-{i}", `{"id":7}`))
    expect replies.count(reply => not reply.is_empty()) == allowed
  })
}

test "the server doesn't start on bad tables" {
  tables = each(tables_with(`"Fe"]`, `"Fe", "S"]`), tables_with("ceiling", "cieling"))
  scenarios.run(main, autostart: false, files: [("tables.json", tables)], () => {
    expect scenarios.run_command(arguments).exit_code == 2
  })
}

// Runs another server, which has to give up and say why, on standard error alone.
fn expect_no_start(command: Str, exit_code: u8, reason: Str) {
  ended = scenarios.run_command(command)
  expect ended.exit_code == exit_code and ended.stdout == ""
  expect ended.stderr.contains(reason)
}

test "the server doesn't start without its tables" {
  scenarios.run(main, autostart: false, () => {
    expect_no_start("--listen 127.0.0.1:8090", 2, "--tables")
    expect_no_start(arguments, 2, "no such file")
  })
}

test "the server doesn't start if its port is in use" {
  with_server(() => expect_no_start(arguments, 1, "in use"))
}

test "the server doesn't start on a bad least drain" {
  tables = tables_with_least_drain(each("0", "-5", "20.0001", "1000.001", "null", `"full"`))
  scenarios.run(main, autostart: false, files: [("tables.json", tables)], () => {
    expect scenarios.run_command(arguments).exit_code == 2
  })
}

test "the server starts on a least drain from a milliliter up to the capacity" {
  with_server_on(tables_with_least_drain(each("0.001", "1000")), () => {
    datagram = request("800", after_rain)
    expect send("a", datagram) == ask(datagram)
  })
}

test "a shutdown is prompt and clean" {
  with_server(() => {
    since = checkpoint()
    send_sigterm()
    expect since.exit_codes() == [0] and checkpoint().at - since.at < 1000
  })
}
