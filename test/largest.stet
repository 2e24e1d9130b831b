// Runs the built server on real sockets, with the largest tables that it accepts: 32 nutrients and
// 32 stocks that are all incompatible, each with the longest name.
import exec
import io
import json
import net
import settings
import tasks

const count = 32

fn name(kind: Str, number: Int) -> Text { json.quote("{kind}-{number}".pad_end(32, '_')) }

fn per_nutrient(value: fn(Int) -> Text) -> Text {
  members = List.filled_by(count, i => "{name("nutrient", i)}:{value(i)}")
  "\{{members.join(",")}\}"
}

// Each stock is rich in one nutrient, and has a little of all the others.
fn stock(number: Int) -> Text {
  contents = per_nutrient(i => if i == number { "30000" } else { "{(7 * i + 13 * number) % 300}" })
  "\{\"name\":{name("stock", number)},\"pulse_ml\":5,\"mg_per_l\":{contents}\}"
}

fn tables() -> Text {
  var pairs = List<Text>()
  for first in 0..count {
    for second in 0..first {
      pairs.push("[{name("stock", first)},{name("stock", second)}]")
    }
  }

  goals = per_nutrient(_ => `{"target":100,"tolerance":5,"ceiling":120}`)
  """
    \{
      "nutrients": [{List.filled_by(count, i => name("nutrient", i)).join(",")}],
      "tanks": \{
        "big": \{ "minimum_l": 1000, "capacity_l": 1000000 \},
        "wide": \{ "minimum_l": 1000, "capacity_l": 1000000, "least_drain_l": 960000 \}
      \},
      "stages": \{ "heading": {goals} \},
      "water": \{ "step_l": 1, "mg_per_l": \{\} \},
      "stocks": [{List.filled_by(count, i => stock(i)).join(",")}],
      "incompatible": [{pairs.join(",")}]
    \}
    """
}

fn request(id: Int, volume_l: Int, mg_per_l: Str) -> Text {
  "\{\"id\":{id},\"tank\":\"big\",\"stage\":\"heading\",\"volume_l\":{volume_l},\"mg_per_l\":{mg_per_l}\}"
}

fn with_level(datagram: Str, level: Int) -> Text {
  "{datagram.trim_suffix("}")},\"fill_to_l\":{level}\}"
}

fn send(port: net.Port, datagram: Str) -> net.Socket {
  :ok(socket) = Udp.connect("127.0.0.1", port) else panic("there's no socket to spare")
  if Udp.write(socket, datagram) is not :sent { panic("the request wasn't sent") }
  socket
}

fn receive(socket: net.Socket) -> json.Doc {
  var bytes = List<u8>()
  received = tasks.limit_waits(30s, () => Udp.receive(socket, edit bytes, 65_000))
  if received is not :ok(_, _) { panic("there was no reply") }
  json.parse(bytes)
}

fn main() {
  program = Env.get("PROGRAM") else panic("PROGRAM isn't set")
  port = settings.port("PORT") else panic("PORT isn't set")
  io.save("tables.json", tables())
  command = exec.any_program(program, ["--listen", "127.0.0.1:{port}", "--tables", "tables.json"])
  :started(server) = exec.start(command, exec.Start { output: :pipe, error: :inherit })
    else panic("the server didn't start")
  if Exec.stream(server, :output)?.next() is none { panic("the server didn't start") }

  // Fifty controllers ask at once.
  diluted = per_nutrient(i => "{50 + i % 7}")
  var controllers = List<net.Socket>()
  for id in 0..50 {
    controllers.push(send(port, request(id, 800_000 + id, diluted)))
  }

  for id, controller in controllers {
    reply = receive(controller)
    if reply.at("id").int() != id { panic("a controller got another's reply") }
    if not reply.at("on_target").bool() { panic("the dose misses the targets") }
    if reply.at("steps").items().count() != count { panic("each stock needs a step of its own") }
  }

  // This is the slowest kind of request, since a dose is tried at every mark before the last. With
  // a level, each mark is tried both with the room above it and without.
  overdosed = per_nutrient(i => if i == 0 { "1900" } else { "50" })
  reply = receive(send(port, request(50, 1_000_000, overdosed)))
  if reply.at("down_to_l").float() > 50_000.0 { panic("the drain is too small") }

  refilled = receive(send(port, with_level(request(51, 1_000_000, overdosed), 999_999)))
  if refilled.at("down_to_l").float() > 50_000.0 { panic("the drain is too small") }

  // This would stop at the last mark, of 50,000 L, so its least drain has one more volume to try.
  strong = per_nutrient(i => if i == 0 { "1500" } else { "50" })
  wide = with_level(request(52, 1_000_000, strong), 999_999).replace(`"big"`, `"wide"`)
  if receive(send(port, wide)).at("down_to_l").float() != 40_000.0 {
    panic("the drain isn't the tank's least drain")
  }

  emptied = `{"id":53,"tank":"big","stage":"heading","empty":true}`
  fresh = receive(send(port, with_level(emptied, 999_999)))
  if not fresh.at("on_target").bool() { panic("the fresh tank misses the targets") }
  if not 999_998.0 < fresh.at("predicted").at("volume_l").float() <= 999_999.0 {
    panic("the fresh tank isn't at its level")
  }

  if exec.stop(server, :term, 10s) is not :exited(0) { panic("the server didn't stop cleanly") }
}
