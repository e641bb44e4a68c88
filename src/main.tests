// These tests run the real receiver on a simulated network, disk and clock, and play the sender.
import server/scenarios { checkpoint, send_sigterm, udp_connect_to, write_bytes }
import /share/examples
import /share/wire

with scenarios

fn with_receiver(scene: fn()) {
  scenarios.run(main, settings: ["--listen", "127.0.0.1:8090", "--data", "data"], () => {
    udp_connect_to("car", 8090)
    scene()
  })
}

test "a datagram that isn't a packet gets no reply" {
  with_receiver(() => expect write_bytes("car", "hello", 1s).bytes().is_empty())
}

test "a shutdown doesn't wait for a run to end" {
  with_receiver(() => {
    _ = write_bytes("car", wire.encode_packet(examples.packet(120, 0)), 100ms)
    since = checkpoint()
    send_sigterm()
    expect since.exit_codes() == [0] and checkpoint().at - since.at < 1000
  })
}
