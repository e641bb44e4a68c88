// A relay that stands between a sender and the receiver, and loses some of their datagrams.
import io
import json { Json }
import net
import random
import server/scenarios { HostProcess, host, wait }
import /share/wire { Packet }

// What a relay does to the datagrams that it passes on. A range has its first and its last.
pub type Route =
  | clear
  | drops_packets(first: Int, last: Int)                  // of a run, and not of a fill
  | drops_packets_and_fingerprint(first: Int, last: Int)  // as if its sender were from before fills
  | drops_fill_packets_after(last: Int)
  | drops_datagrams_over(bytes: Int)
  | dies_after_packet(last: Int)  // nothing more goes either way
  | passes_one_heartbeat          // and nothing else
  | lossy(seed: Int)              // loses a third, and repeats and reorders

Route is Json

// The two losses that most tests begin with.
pub const tunnel: Route = :drops_packets(100, 150)
pub const dead_link: Route = :dies_after_packet(99)

pub data Relay { process: HostProcess, port: Int }

pub fn start_relay(route: Route) -> Relay { start_program("relay", json.encode(route)) }

// The numbers of the packets of samples that have been passed on, whether a run's or a fill's.
pub fn Relay.delivered(self) -> List<Int> {
  @printed().map(line => line.to_int() else panic("a number"))
}

pub fn relay_main() -> u8 {
  route = json.decode<Route>(read_settings()) catch _ { panic("the test wrote it") }
  socket = listen()
  var rng = random.new(if route is :lossy(seed) { seed } else { 0 })
  var car: net.Peer? = none, held = List<List<u8>>(), passed = 0
  loop {
    var datagram = List<u8>()
    :ok(_, from) = Udp.receive(socket, edit datagram, wire.max_datagram_size) else return 0
    if is_from_car(datagram) { car = from }
    if route is :drops_packets_and_fingerprint(_, _)
        and wire.decode_packet(datagram) is some(packet) {
      datagram = wire.encode_packet(Packet { ..packet, fingerprint: none })
    }

    if not route.passes(datagram, passed) { continue }
    passed += 1
    for _ in 0..if route is :lossy(_) { [0, 0, 1, 1, 1, 2][rng.below(6)] } else { 1 } {
      held.push(datagram)
    }

    while not held.is_empty() and (route is not :lossy(_) or rng.below(4) > 0) {
      next = held.remove(rng.below(held.size))
      if (sent_number(next) else filled_number(next)) is some(number) { Console.print("{number}") }
      if is_from_car(next) {
        _ = Udp.send(socket, "server", 8090, next)
      } else if car is some(address) {
        _ = Udp.reply(socket, address, next)
      }
    }
  }
}

fn Route.passes(self, datagram: [u8], passed: Int) -> Bool {
  match self {
    :clear | :lossy(_) => true
    :drops_packets(first, last) | :drops_packets_and_fingerprint(first, last) =>
      not (sent_number(datagram) is some(number) and first <= number <= last)
    :drops_fill_packets_after(last) =>
      not (filled_number(datagram) is some(number) and number > last)
    :drops_datagrams_over(bytes) => datagram.size <= bytes
    :dies_after_packet(last) =>
      wire.decode_packet(datagram) is some(packet) and packet.window.sent <= last + 1
    :passes_one_heartbeat => passed == 0 and sent_number(datagram) is none
  }
}

fn sent_number(datagram: [u8]) -> Int? { wire.decode_packet(datagram)?.batch?.number }

fn filled_number(datagram: [u8]) -> Int? {
  if wire.decode_fill(datagram)?.request is some(:samples(batch)) { batch.number } else { none }
}

fn is_from_car(datagram: [u8]) -> Bool {
  wire.decode_packet(datagram) is not none or wire.decode_fill(datagram) is not none
}

// ## What any kind of relay does

// They all run on the machine "relay". Each reads its settings, and then prints its port.
pub fn start_program(program: Str, settings: Str) -> Relay {
  host("relay").write_file("settings.json", settings)
  process = host("relay").start_command("", program: program)
  Relay { process, port: first_line(process).to_int() else panic("a port is a number") }
}

pub fn read_settings() -> Text {
  io.read_text("settings.json") catch _ { panic("the test wrote it") }
}

pub fn listen() -> net.Socket {
  for port in 9000..9100 {
    :ok(socket) = Udp.listen("0.0.0.0", net.Port(port)) else continue
    Console.print("{port}")
    return socket
  }

  panic("a scene has few relays")
}

// What it has printed after its port.
pub fn Relay.printed(self) -> List<Text> { @process.stdout().lines()[1..].map(line => "{line}") }

// Waits until the process has printed something.
pub fn first_line(process: HostProcess) -> Text {
  while process.stdout().is_empty() {
    expect process.exit_code() is none
    wait(10ms)
  }

  "{process.stdout().cut('\n').0}"
}
