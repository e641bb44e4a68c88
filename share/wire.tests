import codec
import ./examples

test "a packet reads back as it was written" {
  example =
    each(examples.packet(120, 0), examples.packet(120, 2, oldest: 1), examples.heartbeat(120, 1, 3))
  packet = Packet { ..example, fingerprint: each<Fingerprint?>(none, 0, 7) }
  expect decode_packet(encode_packet(packet)) == packet
}

test "any sample reads back as it was written" (sample: Sample, fingerprint: Fingerprint?) {
  plan = Plan { start: sample.chainage, end: sample.chainage, sample_count: 1, max_spacing: 1 }
  batch = Batch { number: 0, samples: [sample] }
  packet = Packet { run: "a", plan, window: Window { oldest: 0, sent: 1 }, batch, fingerprint }
  expect decode_packet(encode_packet(packet)) == packet
}

// These bytes were worked out from PROTOCOL.md, and not by this code. A round trip would miss a
// slip that's made in both directions, and cars and receivers aren't upgraded together.
test "the datagrams are laid out as PROTOCOL.md says" {
  samples = [
    Sample { chainage: -1, gauge: 1435.1, cant: -2.5 },
    Sample { chainage: -1.5, gauge: 1436, cant: 0.003 },
  ]
  plan = Plan { start: 2, end: -1.5, sample_count: 52, max_spacing: 0.75 }
  heartbeat = Packet {
    run: "east",
    plan,
    window: Window { oldest: 1, sent: 2 },
    batch: none,
    fingerprint: none,
  }

  packet = Packet { ..heartbeat, batch: Batch { number: 1, samples } }

  start = "04 65617374 00000000000007d0 fffffffffffffa24 00000034 000002ee 00000001 00000002"
  batch = "00000001 02 fffffffffffffc18 0015e5dc fffff63c fffffffffffffa24 0015e960 00000003"
  expect encode_packet(packet) == padded("52444731 01 {start} {batch}") + from_hex("0afefc97")
  expect encode_packet(heartbeat) == padded("52444731 02 {start}") + from_hex("e29fdca2")
  expect decode_packet(encode_packet(packet)) == packet

  expect encode_packet(Packet { ..packet, fingerprint: 0x0123456789abcdef })
    == padded("52444731 01 {start} {batch} 01 0123456789abcdef") + from_hex("bc657cab")

  numbered = Packet { ..heartbeat, fingerprint: 0x0123456789abcdef, beat: 9 }
  expect encode_packet(numbered)
    == padded("52444731 02 {start} 01 0123456789abcdef 00000009") + from_hex("b5efe1f6")
  expect decode_packet(encode_packet(numbered)) == numbered

  expect encode_reply("east", :nack([7, 70_000], none))
    == from_hex("52444731 03 04 65617374 02 00000007 00011170 cd2703c2")
  expect encode_reply("east", :nack([7], Stamp { sent: 70_000, beat: 9 }))
    == from_hex("52444731 03 04 65617374 01 00000007 00011170 00000009 04409fca")
  expect encode_reply("east", :recorded(100_000))
    == from_hex("52444731 04 04 65617374 000186a0 1d1190e3")
}

// So were these.
test "skipped rows are laid out as PROTOCOL.md says" {
  samples = [
    Sample { chainage: -1, gauge: 1435.1, cant: -2.5 },
    Sample { chainage: -1.5, gauge: 1436, cant: 0.003, follows_skip: true },
  ]
  plan = Plan { start: 2, end: -1.5, sample_count: 52, max_spacing: 0.75 }
  packet = Packet {
    run: "east",
    plan: Plan { ..plan, is_start_skipped: true },
    window: Window { oldest: 1, sent: 2 },
    batch: Batch { number: 1, samples },
    fingerprint: 0x0123456789abcdef,
  }

  heartbeat = Packet { ..packet, plan: Plan { ..plan, is_end_skipped: true }, batch: none }

  start = "04 65617374 00000000000007d0 fffffffffffffa24"
  rest = "000002ee 00000001 00000002"
  batch = "00000001 82 fffffffffffffc18 0015e5dc fffff63c fffffffffffffa24 0015e960 00000003 40"
  expect encode_packet(packet)
    == padded("52444731 01 {start} 80000034 {rest} {batch} 01 0123456789abcdef")
      + from_hex("6a95f6e7")
  expect encode_packet(heartbeat)
    == padded("52444731 02 {start} 40000034 {rest} 01 0123456789abcdef") + from_hex("c38741a1")
  for sent in [packet, heartbeat] { expect decode_packet(encode_packet(sent)) == sent }
}

type PacketSize = Int where 1 <= it <= 50

test "skipped rows read back wherever they are, in a run's packet or a fill's" (
  size: PacketSize,
  skips: [Bool; 50],
) {
  samples = List.filled_by(size, i => Sample { ..examples.sample(i), follows_skip: skips[i] })
  packet = Packet {
    run: "a".repeat(track.max_name_size),
    plan: examples.plan_with_skipped_ends(size),
    window: Window { oldest: 0, sent: 1 },
    batch: Batch { number: 0, samples },
    fingerprint: 7,
  }

  fill = examples.fill(:samples(Batch { number: 0, samples }))
  expect decode_packet(encode_packet(packet)) == packet and decode_fill(encode_fill(fill)) == fill
  expect encode_packet(packet).size <= max_datagram_size
}

fn from_hex(text: Str) -> List<u8> { codec.from_hex(text.replace(" ", "")) else panic("it's hex") }

fn padded(text: Str) -> List<u8> {
  var bytes = from_hex(text)
  bytes.grow_to(336, 0)
  bytes
}

test "the last packet of the largest run reads back as it was written" {
  packet = examples.packet(
    track.max_samples,
    track.max_packets - 1,
    oldest: track.max_packets - max_buffer_size,
  )
  expect decode_packet(encode_packet(packet)) == packet
}

test "the largest packet fits in a datagram" {
  packet = Packet {
    ..examples.packet(120, 0),
    run: "a".repeat(track.max_name_size),
    fingerprint: 7,
  }

  expect encode_packet(packet).size <= max_datagram_size
}

test "a packet that's damaged or cut short is refused" {
  datagram = encode_packet(examples.packet(3, 0))
  for at in 0..datagram.size {
    var damaged = copy datagram
    damaged[at] ^= 1
    expect decode_packet(damaged) is none
    expect decode_packet(datagram[..at]) is none
  }
}

test "nonsense with a good checksum doesn't panic" (at: u8, byte: u8) {
  datagram = encode_packet(examples.packet(3, 0))
  var body = copy datagram[..datagram.size - 4]
  body[Int(at) % body.size] = byte
  if decode_packet(with_checksum(body)) is some(packet) {
    expect decode_packet(encode_packet(packet)) == packet
  }
}

test "a name that could leave the records' folder is refused" {
  datagram = encode_packet(examples.heartbeat(3, 0, 0))
  body = datagram[..datagram.size - 4]
  expect decode_packet(with_checksum(body.replace("east", "west"))) is not none
  expect decode_packet(with_checksum(body.replace("east", "../x"))) is none
}

test "a reply reads back as it was written, and only for its own run" (reply: Reply) {
  expect decode_reply("east", encode_reply("east", reply)) == reply
  expect decode_reply("west", encode_reply("east", reply)) is none
}

test "the largest reply is no larger than the smallest packet" {
  name = "a".repeat(track.max_name_size)
  reply = encode_reply(name, :nack(List.filled(max_nack_size, PacketNumber(0)), Stamp {
    sent: 0,
    beat: 0,
  }))

  expect reply.size <= min_packet_size
  expect decode_packet(reply) is none

  heartbeat = encode_packet(examples.heartbeat(3, 0, 0))
  expect decode_packet(with_checksum(copy heartbeat[..100])) is none
}

// ## Fills

// As above, these bytes were worked out from PROTOCOL.md.
test "a fill's datagrams are laid out as PROTOCOL.md says" {
  fill = Fill { run: "east", fingerprint: 0x0123456789abcdef, request: :begin }
  batch = Batch { number: 1, samples: [Sample { chainage: -1, gauge: 1435.1, cant: -2.5 }] }
  expect encode_fill(Fill { ..fill, request: :begin })
    == padded("52444731 05 04 65617374 0123456789abcdef") + from_hex("106f6683")
  expect encode_fill(Fill { ..fill, request: :question(70_000) })
    == padded("52444731 06 04 65617374 0123456789abcdef 00011170") + from_hex("7b8746d5")
  expect encode_fill(Fill { ..fill, request: :samples(batch) })
    == padded(
      "52444731 07 04 65617374 0123456789abcdef 00000001 01 fffffffffffffc18 0015e5dc fffff63c"
    ) + from_hex("04e694c5")
  expect encode_fill(Fill { ..fill, request: :heartbeat })
    == padded("52444731 08 04 65617374 0123456789abcdef") + from_hex("73d12410")

  expect encode_fill(Fill { ..fill, id: 9 })
    == padded("52444731 05 04 65617374 0123456789abcdef 00000009") + from_hex("24a99871")
  expect encode_answer("east", :recorded(100_000), id: 9)
    == from_hex("52444731 04 04 65617374 000186a0 00000009 519e7e57")

  expect encode_answer("east", :recorded(100_000))
    == from_hex("52444731 04 04 65617374 000186a0 1d1190e3")
  expect encode_answer("east", :accepted(100_000))
    == from_hex("52444731 09 04 65617374 000186a0 e8ef1b53")
  expect encode_answer("east", :refused(:too_old))
    == from_hex("52444731 0b 04 65617374 02 97a43a9e")
  expect FillRefusal.all.map(refusal => refusal.code) == [1, 2, 3, 4]

  page = Page { first: 70_000, is_stored: List.filled_by(2048, at => at is 0 | 9) }
  expect encode_answer("east", :page(page))
    == from_hex("52444731 0a 04 65617374 00011170 8040 {"00".repeat(254)} eade54b8")
}

test "a fill reads back as it was written, and is never taken for a run's packet" (
  fingerprint: Fingerprint,
  first: PacketNumber,
  id: FillId?,
) {
  requests: List<Request> = [:begin, :question(first), :samples(examples.batch(120, 1)), :heartbeat]
  for request in requests {
    fill = Fill { run: "a".repeat(track.max_name_size), fingerprint, request, id }
    datagram = encode_fill(fill)
    expect decode_fill(datagram) == fill
    expect decode_packet(datagram) is none and decode_answer(fill.run, datagram) is none
    expect min_packet_size <= datagram.size <= max_datagram_size
  }

  expect decode_fill(encode_packet(examples.packet(120, 1))) is none
}

test "an answer reads back as it was written, and only for its own run" (
  count: u32,
  refusal: FillRefusal,
  first: PacketNumber,
  stored: List<u16>,
) {
  name = "a".repeat(track.max_name_size)
  page = Page {
    first,
    is_stored: List.filled_by(page_size, at => stored.any(one => one % 2048 == at)),
  }

  answers: List<Answer> = [:accepted(count), :page(page), :recorded(count), :refused(refusal)]
  for answer in answers {
    datagram = encode_answer(name, answer)
    expect decode_answer(name, datagram) == answer
    expect decode_answer("west", datagram) is none

    to_ninth = encode_answer(name, answer, id: 9)
    expect decode_answer(name, to_ninth, id: 9) == answer
    expect decode_answer(name, to_ninth, id: 8) is none
    expect decode_answer(name, datagram, id: 9) == answer
    expect datagram.size < to_ninth.size <= min_packet_size
  }
}

test "samples from before fill ids are read, however little padding follows them" {
  fill = Fill { ..examples.fill_with(19, 0), run: "a".repeat(each(8..=14)) }
  var older = begin(:fill_samples, fill.run)
  older.put_be64(fill.fingerprint)
  put_batch(edit older, examples.batch(19, 0))
  older.grow_to(min_packet_size - checksum_size, 0)
  expect decode_fill(with_checksum(older)) == fill
}

// The datagram with this many bytes cut from the end of its body.
fn cut_short(datagram: [u8], count: Int) -> List<u8> {
  with_checksum(copy datagram[..datagram.size - checksum_size - count])
}

test "part of a stamp or a fingerprint spoils its datagram, but part of an id is no id" {
  nack = encode_reply("east", :nack([7], Stamp { sent: 9, beat: 9 }))
  packet = encode_packet(examples.fillable(examples.packet(120, 0)))
  for count in 1..8 {
    expect decode_reply("east", cut_short(nack, count)) is none
    expect decode_packet(cut_short(packet, count)) is none
  }

  expect decode_reply("east", cut_short(nack, 8)) == :nack([7], none)
  expect decode_packet(cut_short(packet, 9)) == examples.packet(120, 0)

  fill = examples.fill_with(120, 0)
  for count in 1..=4 {
    expect decode_fill(cut_short(encode_fill(Fill { ..fill, id: 0x0101_0101 }), count)) == fill
    expect decode_answer("east", cut_short(encode_answer("east", :accepted(1), 8), count), 9)
      == :accepted(1)
  }
}

test "an answer isn't padded, so one that ends with zeros is for another fill" {
  answer = encode_answer("east", :accepted(1), 9)
  var body = copy answer[..answer.size - checksum_size]
  body[body.size - 1] = 0
  expect decode_answer("east", with_checksum(body), 9) is none
}

test "a fill that's smaller than its answer could be is refused" {
  datagram = encode_fill(Fill { run: "east", fingerprint: 7, request: :question(0) })
  expect decode_fill(with_checksum(copy datagram[..335])) is none
}
