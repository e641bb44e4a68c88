// Runs the real sender with no receiver, so that a test can play one by hand.
import server/scenarios { HostProcess, start_command, udp_listen_at, write_bytes }
import /share/wire { Packet }
import /src/sender/main as sender

pub fn with_sender(file: Str, scene: fn()) {
  scenarios.run(sender.main, autostart: false, files: [("in.csv", file)], () => {
    udp_listen_at("receiver", 9000)
    scene()
  })
}

pub fn start_alone(options: Str = "") -> HostProcess {
  start_command("in.csv --to 127.0.0.1:9000 {options}")
}

pub fn next_packet() -> Packet? { wire.decode_packet(write_bytes("receiver", [], 1s).bytes()) }
