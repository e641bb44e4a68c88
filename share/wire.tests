import codec
import ./examples

test "a packet reads back as it was written" {
  example =
    each(examples.packet(120, 0), examples.packet(120, 2, oldest: 1), examples.heartbeat(120, 1, 3))
  packet = Packet { ..example, fingerprint: each<Fingerprint?>(none, 0, 7) }
  expect decode_packet(encode_packet(packet)) == packet
}

test "any sample reads back as it was written" (sample: Sample, fingerprint: Fingerprint?) {
  plan = Plan { start: sample.chainage, end: sample.chainage, sample_count: 1, max_spacing: 1 }
  batch = Batch { number: 0, samples: [sample] }
  packet = Packet { run: "a", plan, window: Window { oldest: 0, sent: 1 }, batch, fingerprint }
  expect decode_packet(encode_packet(packet)) == packet
}

// These bytes were worked out from README.md, and not by this code. A round trip would miss a slip
// that's made in both directions, and cars and receivers aren't upgraded together.
test "the datagrams are laid out as README.md says" {
  samples = [
    Sample { chainage: -1, gauge: 1435.1, cant: -2.5 },
    Sample { chainage: -1.5, gauge: 1436, cant: 0.003 },
  ]
  plan = Plan { start: 2, end: -1.5, sample_count: 52, max_spacing: 0.75 }
  heartbeat = Packet {
    run: "east",
    plan,
    window: Window { oldest: 1, sent: 2 },
    batch: none,
    fingerprint: none,
  }

  packet = Packet { ..heartbeat, batch: Batch { number: 1, samples } }

  start = "04 65617374 00000000000007d0 fffffffffffffa24 00000034 000002ee 00000001 00000002"
  batch = "00000001 02 fffffffffffffc18 0015e5dc fffff63c fffffffffffffa24 0015e960 00000003"
  expect encode_packet(packet) == padded("52444731 01 {start} {batch}") + from_hex("0afefc97")
  expect encode_packet(heartbeat) == padded("52444731 02 {start}") + from_hex("e29fdca2")
  expect decode_packet(encode_packet(packet)) == packet

  expect encode_packet(Packet { ..packet, fingerprint: 0x0123456789abcdef })
    == padded("52444731 01 {start} {batch} 01 0123456789abcdef") + from_hex("bc657cab")

  expect encode_reply("east", :nack([7, 70_000]))
    == from_hex("52444731 03 04 65617374 02 00000007 00011170 cd2703c2")
  expect encode_reply("east", :recorded(100_000))
    == from_hex("52444731 04 04 65617374 000186a0 1d1190e3")
}

fn from_hex(text: Str) -> List<u8> { codec.from_hex(text.replace(" ", "")) else panic("it's hex") }

fn padded(text: Str) -> List<u8> {
  var bytes = from_hex(text)
  bytes.grow_to(336, 0)
  bytes
}

test "the last packet of the largest run reads back as it was written" {
  packet = examples.packet(
    track.max_samples,
    track.max_packets - 1,
    oldest: track.max_packets - max_buffer_size,
  )
  expect decode_packet(encode_packet(packet)) == packet
}

test "the largest packet fits in a datagram" {
  packet = Packet {
    ..examples.packet(120, 0),
    run: "a".repeat(track.max_name_size),
    fingerprint: 7,
  }

  expect encode_packet(packet).size <= max_datagram_size
}

test "a packet that's damaged or cut short is refused" {
  datagram = encode_packet(examples.packet(3, 0))
  for at in 0..datagram.size {
    var damaged = copy datagram
    damaged[at] ^= 1
    expect decode_packet(damaged) is none
    expect decode_packet(datagram[..at]) is none
  }
}

test "nonsense with a good checksum doesn't panic" (at: u8, byte: u8) {
  datagram = encode_packet(examples.packet(3, 0))
  var body = copy datagram[..datagram.size - 4]
  body[Int(at) % body.size] = byte
  if decode_packet(with_checksum(body)) is some(packet) {
    expect decode_packet(encode_packet(packet)) == packet
  }
}

test "a name that could leave the records' folder is refused" {
  datagram = encode_packet(examples.heartbeat(3, 0, 0))
  body = datagram[..datagram.size - 4]
  expect decode_packet(with_checksum(body.replace("east", "west"))) is not none
  expect decode_packet(with_checksum(body.replace("east", "../x"))) is none
}

test "a reply reads back as it was written, and only for its own run" (reply: Reply) {
  expect decode_reply("east", encode_reply("east", reply)) == reply
  expect decode_reply("west", encode_reply("east", reply)) is none
}

test "the largest reply is no larger than the smallest packet" {
  name = "a".repeat(track.max_name_size)
  reply = encode_reply(name, :nack(List.filled(max_nack_size, PacketNumber(0))))
  expect reply.size <= min_packet_size
  expect decode_packet(reply) is none

  heartbeat = encode_packet(examples.heartbeat(3, 0, 0))
  expect decode_packet(with_checksum(copy heartbeat[..100])) is none
}
