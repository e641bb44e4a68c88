import ./examples

test "a packet reads back as it was written" {
  packet =
    each(examples.packet(120, 0), examples.packet(120, 2, oldest: 1), examples.heartbeat(120, 1, 3))
  expect decode_packet(encode_packet(packet)) == packet
}

test "any sample reads back as it was written" (sample: Sample) {
  plan = Plan { start: sample.chainage, end: sample.chainage, sample_count: 1, max_spacing: 1 }
  batch = Batch { number: 0, samples: [sample] }
  packet = Packet { run: "a", plan, window: Window { oldest: 0, sent: 1 }, batch }
  expect decode_packet(encode_packet(packet)) == packet
}

test "the largest packet fits in a datagram" {
  packet = Packet { ..examples.packet(120, 0), run: "a".repeat(track.max_name_size) }
  expect encode_packet(packet).size <= max_datagram_size
}

test "a packet that's damaged or cut short is refused" {
  datagram = encode_packet(examples.packet(3, 0))
  for at in 0..datagram.size {
    var damaged = copy datagram
    damaged[at] ^= 1
    expect decode_packet(damaged) is none
    expect decode_packet(datagram[..at]) is none
  }
}

test "nonsense with a good checksum doesn't panic" (at: u8, byte: u8) {
  datagram = encode_packet(examples.packet(3, 0))
  var body = copy datagram[..datagram.size - 4]
  body[Int(at) % body.size] = byte
  if decode_packet(with_checksum(body)) is some(packet) {
    expect decode_packet(encode_packet(packet)) == packet
  }
}

test "a name that could leave the records' folder is refused" {
  datagram = encode_packet(examples.heartbeat(3, 0, 0))
  body = datagram[..datagram.size - 4]
  expect decode_packet(with_checksum(body.replace("east", "west"))) is not none
  expect decode_packet(with_checksum(body.replace("east", "../x"))) is none
}

test "a reply reads back as it was written, and only for its own run" (reply: Reply) {
  expect decode_reply("east", encode_reply("east", reply)) == reply
  expect decode_reply("west", encode_reply("east", reply)) is none
}

test "the largest reply is no larger than the smallest packet" {
  name = "a".repeat(track.max_name_size)
  reply = encode_reply(name, :nack(List.filled(max_nack_size, PacketNumber(0))))
  expect reply.size <= min_packet_size
  expect decode_packet(reply) is none

  heartbeat = encode_packet(examples.heartbeat(3, 0, 0))
  expect decode_packet(with_checksum(copy heartbeat[..100])) is none
}
