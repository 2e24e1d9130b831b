// dose-advice --listen HOST:PORT --tables FILE
//
// Answers each dosing controller's datagram with advice. The server remembers nothing about a tank,
// so a controller that hears nothing can just ask again.

import cli
import io
import net
import serving
import settings
import tasks
import server/rate
import ./farm { Farm }
import ./protocol
import ./rules
import ./time_share

// Nothing is sent but the replies that `handle_datagram` has claims about.
claim never uses Udp except [Udp.listen, Udp.receive, Udp.close, handle_datagram]

// A longer datagram is dropped. The largest request that the tables allow is a quarter of this.
const max_datagram_size = 8192

// Far more than a gateway for a whole farm sends. It limits how many replies a forged sender's
// address can be flooded with.
const datagrams_per_address = rate.Rate { name: "datagrams", n: 100, per: 1s, burst: 200 }

data Options is cli.Cli {
  listen: net.Address,  // where controllers send their readings, over UDP
  tables: cli.File,     // the grower's tables, in JSON
}

data Datagram { sender: net.Peer, bytes: List<u8> }

fn next_datagram(socket: net.Socket) -> tasks.Next<Datagram> {
  var bytes = List<u8>()
  match Udp.receive(socket, edit bytes, max_datagram_size) {
    :ok(_, sender) => :ok(Datagram { sender, bytes })
    :refused | :timed_out => :not_yet
    :closed | :canceled | :malformed => :done
  }
}

fn handle_datagram(farm: Farm, socket: net.Socket, datagram: Datagram) {
  proved require rules.is_consistent(farm)
  claim before Udp.reply(_, to, bytes) {
    identical(to, datagram.sender) and protocol.is_answer(bytes, farm, datagram.bytes)
  }

  claim Udp.reply.calls.size <= 1
  claim never uses Udp except [Udp.reply]
  claim if protocol.is_request(datagram.bytes) {
    Udp.reply called or rate.spend returned false or time_share.has_time returned false
  }

  sender = datagram.sender.endpoint() else panic("a UDP sender has an address")
  address = "{sender.address}"
  if not time_share.has_time(address) { return }
  if not rate.spend(datagrams_per_address, address, 1) { return }

  started = Clock.monotonic_micros()
  answer = protocol.answer(farm, datagram.bytes)
  time_share.charge(address, Clock.monotonic_micros() - started)
  reply = answer else return

  // A reply that can't be sent is like one that's lost on the way: the controller asks again.
  _ = Udp.reply(socket, datagram.sender, reply)
}

// Returns true if it was canceled, and false if the socket failed.
fn serve(farm: Farm, socket: net.Socket) -> Bool {
  proved require rules.is_consistent(farm)

  tasks.workers<Datagram>(
    limits: tasks.request_limits,
    () => next_datagram(socket),
    datagram => handle_datagram(farm, socket, datagram),
  )
  tasks.is_canceled()
}

// The exit code is 2 for a bad option or bad tables, and 1 for any other failure.
fn main() -> u8 {
  Options { listen: address, tables } = cli.read<Options>("dose-advice") catch e {
    return cli.report(e)
  }

  farm = settings.json_file<Farm>(tables.path())
  farm.check() catch e { return io.report(2, "bad tables: {e.reason}") }

  _serving = serving.begin()
  socket = net.listen_udp(address.host, address.port)
  Console.line("listening on {address}")
  was_told_to_stop =
    tasks.cancel_when(() => serve(farm, socket), () => { _ = Signal.wait_for_term() })
  if was_told_to_stop { 0 } else { io.report(1, "the socket failed") }
}
