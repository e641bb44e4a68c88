// The datagrams of a fill, which sends the packets that a run lacks after its first sender has
// ended.
part of wire

// How many packets one reply describes. Any more would make it larger than the question.
pub const page_size = 2048

// Each one has the fingerprint, so the receiver needs to remember nothing about a fill.
pub data Fill { run: RunName, fingerprint: Fingerprint, request: Request, id: FillId? = none }

// A `question` asks which packets are stored, from this one on.
pub type Request = begin | question(PacketNumber) | samples(Batch) | heartbeat

// Which of a run's packets are stored, from number `first` on.
pub data Page { first: PacketNumber, is_stored: List<Bool> } where is_stored.size == page_size

pub table FillRefusal | code: u8 {
  no_such_run         | 1
  too_old             | 2
  other_survey        | 3
  still_being_sent    | 4
}

// What the receiver sends to a fill. `accepted` has how many samples are stored for the run, and
// `recorded` says that its record is on disk with that many.
pub type Answer = accepted(u32) | page(Page) | recorded(u32) | refused(FillRefusal)

// ## From the sender

pub fn encode_fill(fill: Fill) -> List<u8> {
  kind: Kind = match fill.request {
    :begin => :fill_begin
    :question(_) => :fill_question
    :samples(_) => :fill_samples
    :heartbeat => :fill_heartbeat
  }

  var out = begin(kind, fill.run)
  out.put_be64(fill.fingerprint)
  match fill.request {
    :question(first) => out.put_be32(u32(first))
    :samples(batch) => put_batch(edit out, batch)
    :begin | :heartbeat => {}
  }

  put_id(edit out, fill.id)
  out.grow_to(min_packet_size - checksum_size, 0)
  with_checksum(out)
}

// Returns none for a datagram that's damaged, or isn't a fill's. Only the receiver has the plan
// that its samples have to fit.
pub fn decode_fill(datagram: [u8]) -> Fill? {
  if datagram.size < min_packet_size { return none }
  var input = cursor.new(try checked_body(datagram))
  read_fill(edit input) catch _ { none }
}

fn read_fill(edit input: Cursor) -> Fill {
  kind = read_kind(edit input)
  run = read_name(edit input)
  fingerprint = input.be64()
  request: Request = match kind {
    :fill_begin => :begin
    :fill_question => :question(read_number(edit input))
    :fill_samples => :samples(read_batch(edit input))
    :fill_heartbeat => :heartbeat
    else => fail Malformed {}
  }

  Fill { run, fingerprint, request, id: read_id(edit input) }
}

// ## From the receiver

pub fn encode_answer(run: RunName, answer: Answer, id: FillId? = none) -> List<u8> {
  kind: Kind = match answer {
    :accepted(_) => :accepted
    :page(_) => :page
    :recorded(_) => :recorded
    :refused(_) => :refused
  }

  var out = begin(kind, run)
  match answer {
    :accepted(sample_count) | :recorded(sample_count) => out.put_be32(sample_count)
    :page(page) => put_page(edit out, page)
    :refused(refusal) => out.push(refusal.code)
  }

  put_id(edit out, id)
  with_checksum(out)
}

// Returns none for a datagram that's damaged, isn't an answer about this run, or is to another fill
// than the one with this id.
pub fn decode_answer(run: RunName, datagram: [u8], id: FillId? = none) -> Answer? {
  var input = cursor.new(try checked_body(datagram))
  (answer, answered_id) = (read_answer(run, edit input), read_answered_id(edit input)) catch _ {
    return none
  }

  if answered_id is none or answered_id == id { answer } else { none }
}

fn read_answer(run: RunName, edit input: Cursor) -> Answer {
  kind = read_kind(edit input)
  if read_name(edit input) != run { fail Malformed {} }
  match kind {
    :accepted => :accepted(input.be32())
    :page => :page(read_page(edit input))
    :recorded => :recorded(input.be32())
    :refused => {
      code = input.u8()
      :refused(FillRefusal.all.first_where(refusal => refusal.code == code) else fail Malformed {})
    }
    else => fail Malformed {}
  }
}

fn put_page(edit out: List<u8>, page: Page) {
  out.put_be32(u32(page.first))
  put_bits(edit out, page.is_stored)
}

fn read_page(edit input: Cursor) -> Page {
  first = read_number(edit input)
  Page { first, is_stored: read_bits(edit input, page_size) }
}
