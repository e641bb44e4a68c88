// The fields that were added to datagrams after the first version. Cars and receivers aren't
// updated together, so each comes last, where a program from before it doesn't look. It's none if
// such a program made the datagram.
//
// | Field         | In                      | Left out by a program from before |
// | `fingerprint` | a run's packet          | fills                             |
// | `beat`        | a run's heartbeat       | stamps                            |
// | `as_of`       | a nack                  | stamps                            |
// | `id`          | a fill, and its answers | fill ids                          |
part of wire

// A sender pads its datagrams with zeros, so none of its added fields can be all zeros. These two
// begin at 1, and a fingerprint has a 1 before it.

// A heartbeat's number in its run.
pub type Beat = u32 where it > 0

// A random number that tells a fill from others of its run.
pub type FillId = u32 where it > 0

// Returns none unless `min_size` bytes are left, and `read_field` finds more than padding there.
fn read_added<T>(
  edit input: Cursor,
  min_size: Size,
  read_field: fn(edit Cursor) -> T? fails Malformed | cursor.Error,
) -> T? {
  if input.remaining() < min_size { none } else { read_field(edit input) }
}

fn put_fingerprint(edit out: List<u8>, fingerprint: Fingerprint?) {
  given = fingerprint else return
  out.push(1)
  out.put_be64(given)
}

fn read_fingerprint(edit input: Cursor) -> Fingerprint? {
  read_added<Fingerprint>(edit input, 1, rest => if rest.u8() == 1 { rest.be64() } else { none })
}

fn put_beat(edit out: List<u8>, beat: Beat?) { out.put_be32(beat else return) }

fn read_beat(edit input: Cursor) -> Beat? {
  read_added<Beat>(edit input, 4, rest => Beat.of(rest.be32()))
}

fn put_stamp(edit out: List<u8>, stamp: Stamp?) {
  given = stamp else return
  out.put_be32(u32(given.sent))
  out.put_be32(given.beat)
}

// A reply isn't padded, so whatever is left has to be a whole stamp.
fn read_stamp(edit input: Cursor) -> Stamp? {
  read_added<Stamp>(edit input, 1, rest => Stamp {
    sent: read_number(edit rest),
    beat: rest.be32(),
  })
}

fn put_id(edit out: List<u8>, id: FillId?) { out.put_be32(id else return) }

fn read_id(edit input: Cursor) -> FillId? {
  read_added<FillId>(edit input, 4, rest => FillId.of(rest.be32()))
}

// An answer isn't padded, so even a 0 there says that it's to some other fill.
fn read_answered_id(edit input: Cursor) -> u32? {
  read_added<u32>(edit input, 4, rest => rest.be32())
}
