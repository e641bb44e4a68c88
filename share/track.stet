// What the sender and the receiver both know about a run: its samples, and how they're divided into
// packets.

pub const samples_per_packet = 50
pub const max_samples = 10_000_000  // This is 2,500 km, at four samples a meter.
pub const max_packets = max_samples / samples_per_packet
pub const max_name_size = 64

pub type Meters = Decimal(3)
pub type Millimeters = Decimal(3)
pub type Chainage = Meters where -1_000_000_000 <= it <= 1_000_000_000
pub type Spacing = Meters where 0 < it <= 1_000_000
pub type Reading = Millimeters where -1_000_000 <= it <= 1_000_000
pub type SampleCount = Int where 1 <= it <= max_samples

// A packet's place in its run, counting from 0, or a number of packets.
pub type PacketNumber = Int where 0 <= it <= max_packets

// A run's record is named after it, so this has to be safe as a file's name.
pub type RunName = Text where 1 <= it.size <= max_name_size and it.bytes.all(is_name_byte)

pub fn is_name_byte(byte: u8) -> Bool { byte.is_letter() or byte.is_digit() or byte is '-' | '_' }

// Gauge is the spacing of the rails, and cant is how far one is above the other. `follows_skip`
// says that a row with no reading lies between the run's previous sample and this one.
pub data Sample { chainage: Chainage, gauge: Reading, cant: Reading, follows_skip: Bool = false }

// A checksum of all of a run's samples, which tells its survey from any other.
pub type Fingerprint = u64

// The extent of a run. `start` and `end` are the chainages of its first and last rows, and either
// may be the greater. Each is a sample's, unless that row was skipped for having no reading. Track
// between samples that are over `max_spacing` apart wasn't measured.
pub data Plan {
  start: Chainage,
  end: Chainage,
  sample_count: SampleCount,
  max_spacing: Spacing,
  is_start_skipped: Bool = false,
  is_end_skipped: Bool = false,
} where (sample_count == 1 and not is_start_skipped and not is_end_skipped) == (start == end)

pub fn Plan.packet_count(self) -> PacketNumber { @sample_count.ceil_div(samples_per_packet) }

// How many samples one of the run's packets has.
pub fn Plan.packet_size(self, number: PacketNumber) -> Int {
  min(@sample_count - number * samples_per_packet, samples_per_packet)
}

// How far the car travels from one chainage to another. It's negative if `to` is behind `from`.
pub fn Plan.distance(self, from: Chainage, to: Chainage) -> Meters {
  if @start <= @end { to - from } else { from - to }
}

// Whether these could be the samples of that packet. Packet n has the run's samples from
// n * samples_per_packet on, so its number alone says where they belong.
pub fn Plan.fits(self, number: PacketNumber, samples: [Sample]) -> Bool {
  claim result == @could_be_packet(number, samples)

  left = @sample_count - number * samples_per_packet
  if left <= 0 or samples.size != min(left, samples_per_packet) { return false }
  for i in 1..samples.size {
    if @distance(samples[i - 1].chainage, samples[i].chainage) <= 0 { return false }
  }

  from_start = @distance(@start, samples[0].chainage)
  to_end = @distance(samples[samples.size - 1].chainage, @end)
  starts_well = if number == 0 and not @is_start_skipped { from_start == 0 } else { from_start > 0 }
  ends_well = if samples.size == left and not @is_end_skipped { to_end == 0 } else { to_end > 0 }
  starts_well and ends_well
}

// ## Terms for the claims

// Whether the car passes `a` before `b`.
pub spec fn Plan.is_behind(self, a: Chainage, b: Chainage) -> Bool {
  if @start <= @end { a < b } else { a > b }
}

// Whether the sample with this index could have that chainage. The first and the last are at the
// run's ends, unless those were skipped, and the others are in between.
pub spec fn Plan.could_be_at(self, index: Int, chainage: Chainage) -> Bool {
  is_first_row = index == 0 and not @is_start_skipped
  is_last_row = index == @sample_count - 1 and not @is_end_skipped
  0 <= index < @sample_count
    and (if is_first_row { chainage == @start } else { @is_behind(@start, chainage) })
    and (if is_last_row { chainage == @end } else { @is_behind(chainage, @end) })
}

pub spec fn Plan.could_be_packet(self, number: PacketNumber, samples: [Sample]) -> Bool {
  first = number * samples_per_packet
  0 < samples.size
    and samples.size == min(@sample_count - first, samples_per_packet)
    and every later in 0..samples.size {
      @could_be_at(first + later, samples[later].chainage) and every earlier in 0..later {
        @is_behind(samples[earlier].chainage, samples[later].chainage)
      }
    }
}
