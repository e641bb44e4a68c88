// Plays a sender by hand, a datagram at a time, for the example run "east".
import server/scenarios { start_command, write_bytes }
import /share/examples
import /share/track { PacketNumber }
import /share/wire { Answer, Fill, Packet, Reply, Stamp }
import ./scenes { stretches_of }

// Sends a packet, and returns the reply if there is one.
pub fn send(packet: Packet, from: Str = "car") -> Reply? {
  wire.decode_reply(packet.run, write_bytes(from, wire.encode_packet(packet), 50ms).bytes())
}

pub fn nack(take wanted: List<PacketNumber>, sent: PacketNumber, beat: u32 = 0) -> Reply {
  :nack(wanted, Stamp { sent, beat })
}

// Sends a fill's datagram, and returns the answer if there is one.
pub fn ask(fill: Fill, from: Str = "car") -> Answer? {
  wire.decode_answer(fill.run, write_bytes(from, wire.encode_fill(fill), 50ms).bytes())
}

// Sends the first and the last of five packets, so that those between have left the buffer.
pub fn send_gapped_run() {
  _ = send(examples.fillable(examples.packet(220, 0)))
  _ = send(examples.fillable(examples.packet(220, 4, oldest: 4)))
  expect stretches_of("east") == gapped_from(1049)
}

// The stretches of that run, once its gap begins at this chainage.
pub fn gapped_from(chainage: Int) -> List<Text> {
  [
    "measured,1000.000,{chainage}.000,,,",
    "uninspected,{chainage}.000,1200.000,,,lost: left the sender's buffer",
    "measured,1200.000,1219.000,,,",
  ]
}

// Sends more at once than the receiver's socket holds. With an argument, none of it is a packet.
pub fn busy_car_main() -> u8 {
  :ok(socket) = Udp.connect("127.0.0.1", 8090) else panic("the receiver is on this machine")
  var datagram = wire.encode_packet(Packet { ..examples.heartbeat(120, 0, 0), run: "busy" })
  if Env.args().size > 0 { datagram.reverse() }
  for _ in 0..300 { _ = Udp.write(socket, datagram) }

  0
}

pub fn flood_socket(is_junk: Bool = false) {
  expect start_command(if is_junk { "junk" } else { "" }, program: "busy_car").wait_for_exit(1s)
    == 0
}
