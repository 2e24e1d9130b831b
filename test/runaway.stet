// Runs the built server on tables that make a request slow, while one controller asks for far more
// work than the server can do. This can't be a scene, since work takes no time in one.
import exec
import io
import json
import net
import random
import settings
import tasks

const count = 32

fn per_nutrient(value: fn(Int) -> Text) -> Text {
  members = List.filled_by(count, i => "\"n{i}\":{value(i)}")
  "\{{members.join(",")}\}"
}

// Each stock is rich in about a third of the nutrients, so no mix is right, and the search is long.
fn tables() -> Text {
  var rng = random.new(1), stocks = List<Text>()
  for number in 0..count {
    strengths = List.filled_by(count, _ => if rng.below(3) == 0 { rng.below(30_000) } else { 0 })
    contents = per_nutrient(i => "{strengths[i]}")
    stocks.push("\{\"name\":\"s{number}\",\"pulse_ml\":5,\"mg_per_l\":{contents}\}")
  }

  goals = per_nutrient(_ => `{"target":100,"tolerance":5,"ceiling":120}`)
  """
    \{
      "nutrients": [{List.filled_by(count, i => "\"n{i}\"").join(",")}],
      "tanks": \{ "big": \{ "minimum_l": 200, "capacity_l": 10000 \} \},
      "stages": \{ "heading": {goals} \},
      "water": \{ "step_l": 1, "mg_per_l": \{\} \},
      "stocks": [{stocks.join(",")}],
      "incompatible": []
    \}
    """
}

fn request(mg_per_l: Str) -> Text {
  "\{\"id\":7,\"tank\":\"big\",\"stage\":\"heading\",\"volume_l\":9999,\"mg_per_l\":{mg_per_l}\}"
}

fn main() {
  program = Env.get("PROGRAM") else panic("PROGRAM isn't set")
  port = settings.port("PORT") else panic("PORT isn't set")
  io.save("tables.json", tables())
  command = exec.any_program(program, ["--listen", "127.0.0.1:{port}", "--tables", "tables.json"])
  :started(server) = exec.start(command, exec.Start { output: :pipe, error: :inherit })
    else panic("the server didn't start")
  if Exec.stream(server, :output)?.next() is none { panic("the server didn't start") }

  // This is 100 datagrams a second, which the limit on datagrams allows.
  runaway = net.listen_udp("127.0.0.2", 0)
  slow = request(per_nutrient(i => "{40 + 37 * i % 80}"))
  for _ in 0..500 {
    if Udp.send(runaway, "127.0.0.1", port, slow) is not :sent { panic("the request wasn't sent") }
    _ = tasks.sleep(10ms)
  }

  :ok(other) = Udp.connect("127.0.0.1", port) else panic("there's no socket to spare")
  if Udp.write(other, request(per_nutrient(_ => "100"))) is not :sent {
    panic("the request wasn't sent")
  }

  var reply = List<u8>()
  received = tasks.limit_waits(5s, () => Udp.receive(other, edit reply, 65_000))
  if received is not :ok(_, _) { panic("another controller was kept waiting") }
  if not json.parse(reply).at("on_target").bool() { panic("its tank is on target") }

  if exec.stop(server, :term, 10s) is not :exited(0) { panic("the server didn't stop cleanly") }
}
