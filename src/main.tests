// These tests run the real receiver on a simulated network, disk and clock, and play the sender.
import server/scenarios { checkpoint, send_sigterm, udp_connect_to, wait, write_bytes }
import /share/examples
import /share/wire { Packet, Reply }

with scenarios

fn with_receiver(scene: fn()) {
  scenarios.run(main, settings: ["--listen", "127.0.0.1:8090", "--data", "data"], () => {
    udp_connect_to("car", 8090)
    scene()
  })
}

// Sends a packet, and returns the reply if there is one.
fn send(packet: Packet, from: Str = "car") -> Reply? {
  wire.decode_reply(packet.run, write_bytes(from, wire.encode_packet(packet), 50ms).bytes())
}

test "a gap is asked for until it's filled, or the sender's buffer has moved past it" {
  with_receiver(() => {
    expect send(examples.packet(500, 0)) is none
    expect send(examples.packet(500, 4)) == :nack([1, 2, 3])
    wait(1s)
    expect send(examples.packet(500, 2)) == :nack([1, 3])
    wait(1s)
    expect send(examples.packet(500, 5, oldest: 2)) == :nack([3])
    wait(1s)
    expect send(examples.packet(500, 3)) is none
  })
}

test "a heartbeat shows that the last packets were lost" {
  with_receiver(() => {
    expect send(examples.packet(120, 0)) is none
    expect send(examples.heartbeat(120, 0, 3)) == :nack([1, 2])
  })
}

test "a datagram that isn't a packet gets no reply" {
  with_receiver(() => expect write_bytes("car", "hello", 1s).bytes().is_empty())
}

test "a shutdown doesn't wait for a run to end" {
  with_receiver(() => {
    _ = send(examples.packet(120, 0))
    since = checkpoint()
    send_sigterm()
    expect since.exit_codes() == [0] and checkpoint().at - since.at < 1000
  })
}
