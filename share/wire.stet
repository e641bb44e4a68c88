// The layout of the datagrams, which PROTOCOL.md describes.
part wire_added, wire_fill

import crc
import cursor { Cursor }
import ./track {
  Chainage, Fingerprint, Meters, Millimeters, PacketNumber, Plan, Reading, RunName, Sample,
}

pub const max_datagram_size = 1200  // This fits any IPv6 path without being fragmented.
pub const max_buffer_size = 4096    // The most packets that a sender may keep.
pub const max_nack_size = 64        // The most packets that one reply asks for.

// A sender's datagrams are padded to this size, which no reply is over. So a forged address can't
// make the receiver send anyone more than it was sent.
const min_packet_size = 340

const checksum_size = 4
const magic = "RDG1"

// These are set in a run's count of samples, and in a batch's. A receiver from before skipped rows
// finds the count too large and drops the datagram, so it never shows one as measured.
const start_skipped_bit: u32 = 0x8000_0000
const end_skipped_bit: u32 = 0x4000_0000
const has_skips_bit: u8 = 0x80

table Kind       | code: u8 {
  samples        | 1
  heartbeat      | 2
  nack           | 3
  recorded       | 4
  fill_begin     | 5
  fill_question  | 6
  fill_samples   | 7
  fill_heartbeat | 8
  accepted       | 9
  page           | 10
  refused        | 11
}

// The sender has sent every packet before `sent`, and its buffer has those from `oldest` on.
pub data Window { oldest: PacketNumber, sent: PacketNumber }
  where oldest <= sent <= oldest + max_buffer_size

pub data Batch { number: PacketNumber, samples: List<Sample> }

// What a sender sends. Each one has the whole plan, so whichever arrives tells the receiver where
// the run ends. One with no batch is a heartbeat.
pub data Packet {
  run: RunName,
  plan: Plan,
  window: Window,
  batch: Batch?,
  fingerprint: Fingerprint?,
  beat: Beat? = none,
} where is_consistent(plan, window, batch)

// How far a sender has got, by its new packets and its heartbeats. Each of those has a greater
// stamp than any datagram before it. `beat` is 0 in the stamp of a packet that has none.
pub data Stamp { sent: PacketNumber, beat: u32 }

pub Stamp is Ordered

pub fn Packet.stamp(self) -> Stamp { Stamp { sent: @window.sent, beat: @beat else 0 } }

fn is_consistent(plan: Plan, window: Window, batch: Batch?) -> Bool {
  if window.sent > plan.packet_count() { return false }
  some(Batch { number, samples }) = batch else return true
  window.oldest <= number < window.sent and plan.fits(number, samples)
}

type Wanted = List<PacketNumber> where it.size <= max_nack_size

// What the receiver sends. A `nack` asks for packets again, which were still missing when the one
// with that stamp arrived. `recorded` says that the run's record is on disk,
// and how many samples are in it.
pub type Reply = nack(Wanted, as_of: Stamp?) | recorded(u32)

data Malformed {}

// ## From the sender

pub fn encode_packet(packet: Packet) -> List<u8> {
  var out = begin(if packet.batch is none { :heartbeat } else { :samples }, packet.run)
  put_plan(edit out, packet.plan)
  out.put_be32(u32(packet.window.oldest))
  out.put_be32(u32(packet.window.sent))
  if packet.batch is some(batch) { put_batch(edit out, batch) }

  put_fingerprint(edit out, packet.fingerprint)
  if carries_beat(packet.batch, packet.fingerprint) { put_beat(edit out, packet.beat) }

  out.grow_to(min_packet_size - checksum_size, 0)
  with_checksum(out)
}

// Returns none for a datagram that's damaged, isn't a sender's or contradicts itself.
pub fn decode_packet(datagram: [u8]) -> Packet? {
  if datagram.size < min_packet_size { return none }
  var input = cursor.new(try checked_body(datagram))
  read_packet(edit input) catch _ { none }
}

fn read_packet(edit input: Cursor) -> Packet {
  kind = read_kind(edit input)
  run = read_name(edit input)
  plan = read_plan(edit input)
  oldest = read_number(edit input)
  sent = read_number(edit input)
  if not oldest <= sent <= oldest + max_buffer_size { fail Malformed {} }
  window = Window { oldest, sent }
  batch: Batch? = match kind {
    :samples => read_batch(edit input)
    :heartbeat => none
    else => fail Malformed {}
  }

  if not is_consistent(plan, window, batch) { fail Malformed {} }
  fingerprint = read_fingerprint(edit input)
  beat = if carries_beat(batch, fingerprint) { read_beat(edit input) } else { none }
  Packet { run, plan, window, batch, fingerprint, beat }
}

// Only a heartbeat has one, and its place is after the fingerprint.
fn carries_beat(batch: Batch?, fingerprint: Fingerprint?) -> Bool {
  batch is none and fingerprint is not none
}

fn put_plan(edit out: List<u8>, plan: Plan) {
  var marked_count = u32(plan.sample_count)
  if plan.is_start_skipped { marked_count |= start_skipped_bit }
  if plan.is_end_skipped { marked_count |= end_skipped_bit }
  put_chainage(edit out, plan.start)
  put_chainage(edit out, plan.end)
  out.put_be32(marked_count)
  out.put_be32(u32(plan.max_spacing.units))
}

fn read_plan(edit input: Cursor) -> Plan {
  start = read_chainage(edit input)
  end = read_chainage(edit input)
  marked_count = input.be32()
  is_start_skipped = (marked_count & start_skipped_bit) != 0
  is_end_skipped = (marked_count & end_skipped_bit) != 0
  sample_count = track.SampleCount.of(marked_count & ~(start_skipped_bit | end_skipped_bit))
    else fail Malformed {}
  max_spacing = track.Spacing.of(Meters.units(input.be32())) else fail Malformed {}
  is_one_row = sample_count == 1 and not is_start_skipped and not is_end_skipped
  if is_one_row != (start == end) { fail Malformed {} }
  Plan { start, end, sample_count, max_spacing, is_start_skipped, is_end_skipped }
}

fn put_batch(edit out: List<u8>, batch: Batch) {
  has_skips = batch.samples.any(sample => sample.follows_skip)
  out.put_be32(u32(batch.number))
  out.push(u8(batch.samples.size) | (if has_skips { has_skips_bit } else { 0 }))
  for sample in batch.samples {
    put_chainage(edit out, sample.chainage)
    put_reading(edit out, sample.gauge)
    put_reading(edit out, sample.cant)
  }

  if has_skips {
    put_bits(edit out, batch.samples.map(sample => sample.follows_skip))
  }
}

fn read_batch(edit input: Cursor) -> Batch {
  var batch = Batch { number: read_number(edit input), samples: [] }
  marked_count = input.u8()
  for _ in 0..(marked_count & ~has_skips_bit) {
    chainage = read_chainage(edit input)
    gauge = read_reading(edit input)
    cant = read_reading(edit input)
    batch.samples.push(Sample { chainage, gauge, cant })
  }

  if (marked_count & has_skips_bit) != 0 {
    for at, is_set in read_bits(edit input, batch.samples.size) {
      batch.samples[at].follows_skip = is_set
    }
  }

  batch
}

// ## From the receiver

pub fn encode_reply(run: RunName, reply: Reply) -> List<u8> {
  match reply {
    :nack(wanted, as_of) => {
      var out = begin(:nack, run)
      out.push(u8(wanted.size))
      for number in wanted { out.put_be32(u32(number)) }

      put_stamp(edit out, as_of)
      with_checksum(out)
    }
    :recorded(sample_count) => {
      var out = begin(:recorded, run)
      out.put_be32(sample_count)
      with_checksum(out)
    }
  }
}

// Returns none for a datagram that's damaged, or isn't a reply about this run.
pub fn decode_reply(run: RunName, datagram: [u8]) -> Reply? {
  var input = cursor.new(try checked_body(datagram))
  read_reply(run, edit input) catch _ { none }
}

fn read_reply(run: RunName, edit input: Cursor) -> Reply {
  kind = read_kind(edit input)
  if read_name(edit input) != run { fail Malformed {} }
  match kind {
    :nack => {
      var wanted = List<PacketNumber>()
      for _ in 0..input.u8() { wanted.push(read_number(edit input)) }

      as_of = read_stamp(edit input)
      :nack(Wanted.of(wanted) else fail Malformed {}, as_of)
    }
    :recorded => :recorded(input.be32())
    else => fail Malformed {}
  }
}

// ## What every datagram has

fn begin(kind: Kind, run: RunName) -> List<u8> {
  var out = copy magic.bytes
  out.push(kind.code)
  out.push(u8(run.size))
  out.extend(run)
  out
}

// UDP's own checksum is weak and optional, and a damaged chainage would misplace a sample.
fn with_checksum(take out: List<u8>) -> List<u8> {
  out.put_be32(crc.crc32(0, out))
  out
}

// Returns what's between the magic and the checksum.
fn checked_body(datagram: [u8]) -> [u8]? {
  end = datagram.size - checksum_size
  if end < 0 or datagram.be32(end) != crc.crc32(0, datagram[..end]) { return none }
  datagram[..end].strip_prefix(magic)
}

fn read_kind(edit input: Cursor) -> Kind {
  code = input.u8()
  Kind.all.first_where(kind => kind.code == code) else fail Malformed {}
}

fn read_name(edit input: Cursor) -> RunName {
  size = input.u8()
  text = input.bytes(size).utf8() else fail Malformed {}
  RunName.of(text) else fail Malformed {}
}

// ## Lists of bits, with the highest bit of each byte first

fn put_bits(edit out: List<u8>, bits: [Bool]) {
  var packed = List.filled(bits.size.ceil_div(8), u8(0))
  for at, is_set in bits {
    if is_set { packed[at / 8] |= bit_for(at) }
  }

  out.extend(packed)
}

fn read_bits(edit input: Cursor, count: Size) -> List<Bool> {
  packed = input.bytes(count.ceil_div(8))
  List.filled_by(count, at => (packed[at / 8] & bit_for(at)) != 0)
}

fn bit_for(at: Size) -> u8 { u8(0x80) >> (at % 8) }

// ## Numbers. Signed ones are in two's complement, so they're meant to wrap.

fn read_number(edit input: Cursor) -> PacketNumber {
  PacketNumber.of(input.be32()) else fail Malformed {}
}

fn put_chainage(edit out: List<u8>, chainage: Chainage) { out.put_be64(u64.wrap(chainage.units)) }

fn read_chainage(edit input: Cursor) -> Chainage {
  Chainage.of(Meters.units(Int.wrap(input.be64()))) else fail Malformed {}
}

fn put_reading(edit out: List<u8>, reading: Reading) { out.put_be32(u32.wrap(reading.units)) }

fn read_reading(edit input: Cursor) -> Reading {
  Reading.of(Millimeters.units(i32.wrap(input.be32()))) else fail Malformed {}
}
