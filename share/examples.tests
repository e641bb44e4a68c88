// Runs and packets that the tests share.
import ./track { Meters, Millimeters, PacketNumber, Plan, Sample, SampleCount }
import ./wire { Batch, Fill, Packet, Request, Window }

// An example run has a sample every meter from chainage 1000 on, and no two have the same readings.
pub fn sample(index: Int) -> Sample {
  Sample {
    chainage: Meters.units(1_000_000 + 1000 * index),
    gauge: Millimeters.units(1_435_000 + index),
    cant: Millimeters.units(-index),
  }
}

pub fn samples(sample_count: SampleCount) -> List<Sample> { List.filled_by(sample_count, sample) }

pub fn plan(sample_count: SampleCount) -> Plan {
  Plan { start: 1000, end: sample(sample_count - 1).chainage, sample_count, max_spacing: 1 }
}

// The same run, with a skipped row half a meter beyond each end.
pub fn plan_with_skipped_ends(sample_count: SampleCount) -> Plan {
  Plan {
    ..plan(sample_count),
    start: 999.5,
    end: sample(sample_count - 1).chainage + 0.5,
    is_start_skipped: true,
    is_end_skipped: true,
  }
}

pub fn batch(sample_count: SampleCount, number: PacketNumber) -> Batch {
  first = number * 50
  Batch { number, samples: List.filled_by(min(50, sample_count - first), i => sample(first + i)) }
}

// These packets have no fingerprint, like those of a sender from before fills.
pub fn heartbeat(sample_count: SampleCount, oldest: PacketNumber, sent: PacketNumber) -> Packet {
  Packet {
    run: "east",
    plan: plan(sample_count),
    window: Window { oldest, sent },
    batch: none,
    fingerprint: none,
  }
}

// The packet as it's first sent.
pub fn packet(sample_count: SampleCount, number: PacketNumber, oldest: PacketNumber = 0) -> Packet {
  Packet { ..heartbeat(sample_count, oldest, number + 1), batch: batch(sample_count, number) }
}

// The packet as it's sent by a sender whose run can be filled.
pub fn fillable(take example: Packet) -> Packet { Packet { ..example, fingerprint: 7 } }

pub fn fill(take request: Request) -> Fill { Fill { run: "east", fingerprint: 7, request } }

pub fn fill_with(sample_count: SampleCount, number: PacketNumber) -> Fill {
  fill(:samples(batch(sample_count, number)))
}

// The run as the sender reads it.
pub fn file(sample_count: SampleCount) -> Text {
  var text = "chainage_m,gauge_mm,cant_mm\n"
  for index in 0..sample_count {
    Sample { chainage, gauge, cant, .. } = sample(index)
    text.add("{chainage},{gauge},{cant}\n")
  }

  text
}
