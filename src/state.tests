import /share/examples

test "a packet is stored once, however often it arrives" {
  var state = State {}
  for number in [2, 0, 2, 0] { expect state.receive(examples.packet(120, number)) is none }

  expect state.batches.size() == 2
  expect state.run("east")?.progress.missing == [1]
}

test "a packet that contradicts what's stored is refused, and changes nothing" {
  var state = State {}
  expect state.receive(examples.packet(500, 4)) is none
  before = state.run("east")

  expect state.receive(examples.packet(501, 5)) == :other_plan
  (number, source) = each((2, 4), (2, 6), (6, 4), (6, 2))
  batch = Batch { number, samples: examples.batch(500, source).samples }
  expect state.receive(Packet { ..examples.packet(500, number), batch }) == :out_of_order
  expect state.run("east") == before and state.batches.size() == 1
}

test "a run has the fingerprint of its first packet, even if that's a heartbeat" {
  var state = State {}
  fingerprint = each<u64?>(none, 7)
  expect state.receive(Packet { ..examples.heartbeat(120, 0, 0), fingerprint }) is none
  expect state.receive(Packet { ..examples.packet(120, 0), fingerprint: 8 }) is none
  expect state.run("east")?.fingerprint == fingerprint
}

test "only so many runs are received at once" {
  var state = State {}
  first = examples.packet(120, 0)
  for i in 0..1000 {
    expect state.receive(Packet { ..first, run: "run-{i}" }) is none
  }

  expect state.receive(first) == :too_many_runs
  expect state.receive(Packet { ..examples.packet(120, 1), run: "run-0" }) is none
  state.give_up("run-0")
  expect state.receive(first) is none
}

test "with no room for another run, a settled one is still answered but a silent one can't reopen" {
  var state = State {}
  settled = Packet { ..examples.packet(3, 0), run: "settled" }
  silent = Packet { ..examples.packet(120, 0), run: "silent" }
  expect state.receive(settled) is none and state.receive(silent) is none
  state.give_up("silent")
  for i in 0..1000 {
    expect state.receive(Packet { ..silent, run: "run-{i}" }) is none
  }

  expect state.receive(settled) is none
  expect state.receive(silent) == :too_many_runs
}

type Car = east | west
type FewPackets = Int where 0 <= it <= 4

type Step =
  | samples(Car, number: FewPackets, oldest: FewPackets, is_altered: Bool)
  | heartbeat(Car, oldest: FewPackets, sent: FewPackets)

// The same packet with other readings, to show which of two copies was kept.
fn altered(packet: Packet) -> Packet {
  batch = packet.batch else panic("a heartbeat has no readings")
  samples = batch.samples.map(sample => Sample { ..sample, cant: 99 })
  Packet { ..packet, batch: Batch { ..batch, samples } }
}

test "in any order and with any repeats, each sample is kept once, at its own place" (
  steps: List<Step>,
) {
  var state = State {}, model = Map<(Text, Int), Sample>()
  for step in steps {
    (car, example) = match step {
      :samples(car, number, oldest, is_altered) => {
        original = examples.packet(220, number, min(oldest, number))
        (car, if is_altered { altered(original) } else { original })
      }
      :heartbeat(car, oldest, sent) => (car, examples.heartbeat(220, min(oldest, sent), sent))
    }

    expect state.receive(Packet { ..example, run: car.name }) is none
    if example.batch is some(batch) {
      for offset, sample in batch.samples {
        _ = model.get_or_insert((car.name, batch.number * 50 + offset), sample)
      }
    }
  }

  for car in Car.all {
    var expected = List<Received>()
    for index in 0..220 {
      if model.get((car.name, index)) is some(sample) { expected.push(Received { index, sample }) }
    }

    expect state.samples_from(car.name, 0, 5).0 == expected
    expect (state.run(car.name)?.samples_received else 0) == expected.size
  }
}

// Makes a change to a state in which "east" has the first of its three packets, and returns the
// rule that it breaks.
fn rule_broken_by(change: fn(edit State)) -> Text? {
  var before = State {}
  _ = before.receive(examples.packet(120, 0))
  var after = copy before, tx = saved_state.fake_tx("", Moment.epoch())
  change(edit after)
  saved_state.run_rules(before, after, edit tx)
  tx.broken_rule.map(broken => "{broken.text()}")
}

test "the rules let a run go on, settle or be given up on" {
  expect rule_broken_by(state => { _ = state.receive(examples.packet(120, 1)) }) is none
  expect rule_broken_by(state => { _ = state.receive(examples.heartbeat(120, 3, 3)) }) is none
  expect rule_broken_by(state => state.give_up("east")) is none
}

test "the rules refuse a change to a stored sample or plan" {
  fixed_samples = "a stored sample is never changed or removed"
  expect rule_broken_by(state => state.batches.remove(("east", 0))) == fixed_samples
  expect rule_broken_by(state => state.batches.put(("east", 0), StoredBatch { samples: [] }))
    == fixed_samples

  fixed_runs = "a run is never removed, and keeps its plan"
  expect rule_broken_by(state => state.runs.remove("east")) == fixed_runs
  expect rule_broken_by(state => state.runs.put("east", Run.new(examples.plan(50)))) == fixed_runs
}

test "the rules refuse to give a run another fingerprint" {
  expect rule_broken_by(state => state.runs.put("east", Run.new(examples.plan(120), 7)))
    == "a run keeps the fingerprint that it began with"
}

test "the rules refuse to end a run that has just been heard from, and still has a gap" {
  broken = rule_broken_by(state => {
    _ = state.receive(examples.packet(120, 2))
    state.give_up("east")
  })

  expect broken == "a run receives until it's settled or given up on"
}

test "the rules refuse to mark a run as recorded before its record could have been written" {
  broken = rule_broken_by(state => {
    state.give_up("east")
    state.mark_recorded("east", state.run("east") else panic("it's stored"))
  })

  expect broken == "a run is recorded only as it had ended"
}

// ## Fills

// "east" has the first of its five packets, and its sender has been given up on.
fn state_with_dead_run() -> State {
  var state = State {}
  _ = state.receive(examples.fillable(examples.packet(220, 0)))
  state.give_up("east")
  state
}

fn State.east(self) -> Run { @run("east") else panic("it's stored") }

test "a fill gets the first refusal that applies, and changes nothing" {
  var state = State {}
  _ = state.receive(examples.fillable(examples.packet(220, 0)))
  _ = state.receive(Packet { ..examples.packet(220, 0), run: "old" })
  before = state.east()

  for fill in [examples.fill(:begin), examples.fill_with(220, 1)] {
    expect state.fill(Fill { ..fill, run: "west" }) == :no_such_run
    expect state.fill(Fill { ..fill, run: "old" }) == :too_old
    expect state.fill(Fill { ..fill, fingerprint: 8 }) == :other_survey
  }

  expect state.fill(examples.fill(:begin)) == :still_being_sent
  expect state.east() == before and state.runs.size() == 2 and state.batches.size() == 2
}

test "samples that can't be the run's are refused, even with its fingerprint" {
  var state = state_with_dead_run()
  expect state.fill(examples.fill_with(220, 2)) is none
  samples = examples.batch(220, 3).samples
  batches = [
    Batch { number: 1, samples },
    Batch { number: 3, samples: [] },
    Batch { number: 4, samples },
    Batch { number: track.max_packets, samples },
  ]

  for batch in batches {
    expect state.fill(examples.fill(:samples(batch))) == :other_survey
  }

  expect state.batches.size() == 2
}

test "a fill's run ends when it's complete, and is only confirmed once it's recorded" {
  var state = state_with_dead_run()
  heartbeat = examples.fill(:heartbeat)
  state.mark_recorded("east", state.east())
  expect state.answer(heartbeat) == :accepted(50)

  for number in [4, 1, 4, 2] { expect state.fill(examples.fill_with(220, number)) is none }

  expect state.east().phase == :filling and state.fill(examples.fill(:begin)) is none
  expect state.fill(examples.fill_with(220, 3)) is none
  expect state.east().phase == :ended and state.answer(heartbeat) == :accepted(220)
  state.mark_recorded("east", state.east())
  expect state.answer(heartbeat) == :recorded(220)

  // The first sender has nothing to add.
  expect state.receive(examples.packet(220, 2)) is none
  expect state.east().phase == :recorded
}

test "a fill that begins has a complete run's record written again, unless it's refused" {
  var state = state_with_dead_run()
  state.mark_recorded("east", state.east())
  expect state.fill(examples.fill(:begin)) is none and state.east().phase == :recorded

  for number in 1..5 { _ = state.fill(examples.fill_with(220, number)) }

  state.mark_recorded("east", state.east())
  expect state.fill(Fill { ..examples.fill(:begin), fingerprint: 8 }) == :other_survey
  expect state.east().phase == :recorded
  expect state.fill(examples.fill(:begin)) is none and state.east().phase == :ended
}

test "a page shows the run's own packets, from the one that was asked about" {
  var state = State {}
  for number in [4, 5, 7, 2052, 2053, 199_999] {
    _ = state.receive(examples.fillable(examples.packet(10_000_000, number, oldest: number)))
  }

  _ = state.receive(Packet { ..examples.packet(500, 6), run: "east2" })
  (first, stored) =
    each<(PacketNumber, List<Int>)>((5, [0, 2, 2047]), (199_990, [9]), (200_000, []))
  expect state.answer(examples.fill(:question(first)))
    == :page(Page { first, is_stored: List.filled_by(2048, at => stored.has(at)) })
}

test "a first sender that comes back isn't asked for what a fill has brought" {
  var state = state_with_dead_run()
  expect state.fill(examples.fill_with(220, 2)) is none
  expect state.receive(examples.packet(220, 4)) is none
  expect state.east().phase == :receiving and state.east().progress.missing == [1, 3]

  expect state.fill(examples.fill_with(220, 1)) is none
  expect state.east().phase == :receiving and state.east().progress.missing == [3]
}

test "the rules refuse to let a fill take over a run that's waiting for its first sender" {
  broken = rule_broken_by(state => {
    state.give_up("east")
    _ = state.runs.update("east", run => run.fill(examples.batch(120, 1)))
  })

  expect broken == "a run receives until it's settled or given up on"
}
