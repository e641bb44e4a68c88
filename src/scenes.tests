// Helpers for the tests that send real runs and fills to the real receiver, and read their records.
import net
import random
import server/saved_state
import server/saved_state_disk
import server/scenarios { HostProcess, host, main_host, read_file, send_sigterm, start, wait }
import /share/track { Meters, Sample }
import /share/wire { Packet }
import ./main
import ./sender/main as sender
import ./state { database }

// ## The network

// What a relay does to the datagrams that it passes on. Each kind listens on a port of its own.
pub type Route =
  | clear
  | tunnel         // packets 100 to 150 never arrive
  | old_tunnel     // the same, from a sender that gives no fingerprint
  | dead           // nothing arrives after packet 99
  | one_heartbeat  // nothing else arrives
  | short_tunnel   // packets 1 and 2 never arrive
  | cut_off        // none of a fill's packets after 119 arrives
  | lossy          // a third are lost each way, and others are repeated or reordered
  | brief_tunnel   // packets 100 and 101 never arrive
  | narrow         // no datagram of more than 576 bytes arrives
  | long_tunnel    // packets 80 to 159 never arrive, which are from about 1,000 m to 2,000 m
  | cut_short      // none of a fill's packets after 109 arrives

fn Route.port(self) -> net.Port {
  net.Port.of(9000 + Int(self)) else panic("there are few routes")
}

fn Route.passes(self, datagram: [u8], passed: Int) -> Bool {
  packet = wire.decode_packet(datagram)
  match self {
    :clear | :lossy => true
    :tunnel | :old_tunnel => packet?.batch?.number is not some(100..=150)
    :dead => packet is some(sent) and sent.window.sent <= 100
    :one_heartbeat => passed == 0 and packet?.batch is none
    :short_tunnel => packet?.batch?.number is not some(1 | 2)
    :cut_off => (filled_number(datagram) else 0) < 120
    :brief_tunnel => packet?.batch?.number is not some(100 | 101)
    :narrow => datagram.size <= 576
    :long_tunnel => packet?.batch?.number is not some(80..=159)
    :cut_short => (filled_number(datagram) else 0) < 110
  }
}

fn filled_number(datagram: [u8]) -> Int? {
  if wire.decode_fill(datagram)?.request is some(:samples(batch)) { batch.number } else { none }
}

// It prints the number of each of a fill's batches that it delivers.
fn relay() -> u8 {
  [name, seed] = Env.args() else panic("the relay needs a route and a seed")
  route = Route.from_name(name) else panic("there's no such route")
  var rng = random.new(seed.to_int() else panic("a seed is a number"))
  :ok(socket) = Udp.listen("0.0.0.0", route.port()) else panic("the relay's port is free")
  var car: net.Peer? = none, held = List<List<u8>>(), passed = 0
  loop {
    var datagram = List<u8>()
    :ok(_, from) = Udp.receive(socket, edit datagram, wire.max_datagram_size) else return 0
    if is_from_car(datagram) { car = from }
    if route is :old_tunnel and wire.decode_packet(datagram) is some(packet) {
      datagram = wire.encode_packet(Packet { ..packet, fingerprint: none })
    }

    if not route.passes(datagram, passed) { continue }
    passed += 1
    for _ in 0..if route is :lossy { [0, 0, 1, 1, 1, 2][rng.below(6)] } else { 1 } {
      held.push(datagram)
    }

    while not held.is_empty() and (route is not :lossy or rng.below(4) > 0) {
      next = held.remove(rng.below(held.size))
      if filled_number(next) is some(number) { Console.print("{number}") }
      if is_from_car(next) {
        _ = Udp.send(socket, "server", 8090, next)
      } else if car is some(address) {
        _ = Udp.reply(socket, address, next)
      }
    }
  }
}

fn is_from_car(datagram: [u8]) -> Bool {
  wire.decode_packet(datagram) is not none or wire.decode_fill(datagram) is not none
}

pub fn with_receiver(scene: fn()) {
  settings: [Str] = ["--listen", "0.0.0.0:8090", "--data", "data", "--records", "records"]
  scenarios.run(
    main.main,
    settings: settings,
    other_programs: name => if name == "relay" { relay() } else { sender.main() },
    scene,
  )
}

pub fn start_relay(route: Route, seed: Int = 0) -> HostProcess {
  host("relay").start_command("{route.name} {seed}", program: "relay")
}

pub fn delivered_by(network: HostProcess) -> List<Int> {
  network.stdout().lines().map(line => line.to_int() else panic("a number"))
}

// With no route, it sends straight to the receiver.
pub fn start_sender(machine: Str, file: Str, options: Str, route: Route? = none) -> HostProcess {
  address = if route is some(taken) { "relay:{taken.port()}" } else { "server:8090" }
  host(machine).write_file("in.csv", file)
  host(machine).start_command("in.csv --to {address} {options}", program: "sender")
}

pub fn run_of(car: HostProcess) -> Text {
  while car.stdout().is_empty() {
    expect car.exit_code() is none
    wait(10ms)
  }

  "{car.stdout().cut(':').0}"
}

// Sends a run, and waits for its record.
pub fn send_run(route: Route, file: Str = survey(), options: Str = "") -> HostProcess {
  _ = start_relay(route)
  car = start_sender("car", file, options, route)
  expect car.wait_for_exit(2m) == if route is :dead | :one_heartbeat { 1 } else { 0 }
  expect record_of(run_of(car)) is not none
  car
}

// A fill is sent from another machine than its run.
pub fn start_fill(
  run: Str,
  file: Str = survey(),
  options: Str = "",
  route: Route? = none,
) -> HostProcess {
  start_sender("depot", file, "--fill {run} {options}", route)
}

// ## The survey and its records

// It has 30,000 samples, one every 0.25 m, and a wide gauge at 1,500 m.
pub fn sample(index: Int) -> Sample {
  Sample {
    chainage: Meters.units(250 * index),
    gauge: if index == 6000 { 1470 } else { 1435 },
    cant: 2,
  }
}

pub fn file_of(samples: [Sample]) -> Text {
  "chainage_m,gauge_mm,cant_mm\n"
    + samples.map(one => "{one.chainage},{one.gauge},{one.cant}\n").join("")
}

pub fn survey(sample_count: Size = 30_000) -> Text { file_of(List.filled_by(sample_count, sample)) }

pub fn record_of(run: Str) -> Text? { read_file("records/{run}.csv") }

pub fn stretches_of(run: Str) -> List<Text> {
  record = record_of(run) else return []
  record.lines()[1..].filter(line => not line.starts_with("sample,")).map(line => "{line}")
}

pub const header = "kind,chainage_m,to_chainage_m,gauge_mm,cant_mm,reason\n"

pub fn measured(first: Int, end: Int) -> Text {
  var text = "measured,{sample(first).chainage},{sample(end - 1).chainage},,,\n"
  for index in first..end {
    Sample { chainage, gauge, cant, .. } = sample(index)
    text.add("sample,{chainage},,{gauge},{cant},\n")
  }

  text
}

pub fn whole_record() -> Text { header + measured(0, 30_000) }

// The record of a tunnel run that has this many samples before its gap.
pub fn tunnel_record(before_gap: Int = 5000) -> Text {
  gap = "uninspected,{sample(before_gap - 1).chainage},1887.500,,,lost: left the sender's buffer\n"
  header + measured(0, before_gap) + gap + measured(7550, 30_000)
}

pub fn dead_record(before_gap: Int = 5000) -> Text {
  gap = "uninspected,{sample(before_gap - 1).chainage},7499.750,,,lost: the sender went silent\n"
  header + measured(0, before_gap) + gap
}

pub fn expect_filled(filler: HostProcess, run: Str, lacking: Int) {
  expect filler.wait_for_exit(5m) == 0 and filler.stderr() == ""
  expect filler.stdout()
    == "{run}: filling {lacking} of 30000 samples\n{run}: 30000 of 30000 samples were recorded\n"
  expect record_of(run) == whole_record()
}

// ## The data folder

pub type Backup = List<(Text, List<u8>)>

// These each stop the receiver, and start it again.
pub fn back_up() -> Backup {
  send_sigterm()
  backup = main_host().edit_disk(disk => {
    disk.files.filter_map((path, bytes) => if is_data(path) { (path, bytes) } else { none })
  })

  start([])
  backup
}

pub fn restore(backup: Backup) {
  send_sigterm()
  main_host().edit_disk(disk => {
    disk.files.retain((path, _) => not is_data(path))
    for (path, bytes) in backup { disk.write_file(path, bytes) }
  })

  start([])
}

// The store only moves rows to its tables as it grows, so this makes it do that. With `damaged_at`,
// one bit is then flipped that many thousandths of the way through the largest table.
pub fn move_to_tables(damaged_at: Int? = none) {
  send_sigterm()
  main_host().run_function(() => {
    with saved_state.Store = saved_state_disk.open_in(database, "data") {
      database.upkeep().run(() => database.erase_removed_data())
    }
  })

  if damaged_at is some(thousandths) {
    main_host().edit_disk(disk => {
      tables = disk.files.keys().filter(path => path.ends_with(".table"))
      path = tables.max_by(path => disk.files.get(path)?.size else 0) else panic("there's a table")
      edit bytes = disk.files.get(path) else panic("it was just listed")
      bytes[bytes.size * thousandths / 1000] ^= 1
    })
  }

  start([])
}

fn is_data(path: Str) -> Bool { path.starts_with("data/") }
