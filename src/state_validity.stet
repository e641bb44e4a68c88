// What's true of the stored data after any number of changes. Nothing here runs.
part of state

pub spec fn State.is_valid(self) -> Bool {
  every name: RunName {
    @counts_its_samples(name) and match @stored_run(name) {
      some(run) => @is_in_order_for(name, run.plan) and @knows_its_gaps(name, run)
      none => every number: PacketNumber { @stored_batch(name, number) is none }
    }
  }
}

// Each of a run's stored batches fits its plan, and is further along than all those before it.
pub spec fn State.is_in_order_for(self, name: RunName, plan: Plan) -> Bool {
  every later: PacketNumber {
    if @stored_batch(name, later) is some(second) {
      plan.could_be_packet(later, second) and every earlier: PacketNumber {
        if earlier < later and @stored_batch(name, earlier) is some(first) {
          not turns_back(plan, first, second)
        }
      }
    }
  }
}

// Of the packets that its first sender has sent, a run awaits exactly those that aren't stored, and
// that the buffer hasn't moved past. It awaits all the later ones, though a fill may have stored
// some.
pub spec fn State.knows_its_gaps(self, name: RunName, run: Run) -> Bool {
  every number: PacketNumber {
    run.progress.awaits(number)
      == (number >= run.progress.window.sent
        or (@stored_batch(name, number) is none and number >= run.progress.window.oldest))
  }
}

// A run's count is that of the samples that are stored for it.
pub spec fn State.counts_its_samples(self, name: RunName) -> Bool {
  (@stored_run(name)?.samples_received else 0) == @stored_samples(name).size
}

// All that's stored of a run, in the order of its packets.
pub spec fn State.stored_samples(self, name: RunName) -> [Received] {
  opaque
  @samples_before(name, track.max_packets)
}

pub spec fn State.samples_before(self, name: RunName, end: PacketNumber) -> [Received] {
  if end == 0 { return [] }
  @samples_before(name, end - 1) + @samples_in(name, end - 1)
}

// The samples of one stored packet, each with its place in the run.
pub spec fn State.samples_in(self, name: RunName, number: PacketNumber) -> [Received] {
  samples = @stored_batch(name, number) else return []
  placed(number, samples)
}

pub spec fn placed(number: PacketNumber, samples: [Sample]) -> [Received] {
  require samples.size <= 1 << 48
  claim result.size == samples.size
  claim every offset in 0..samples.size {
    result[offset].index == number * track.samples_per_packet + offset
      and result[offset].sample == samples[offset]
  }

  sample = samples.last() else return []
  offset = samples.size - 1
  placed(number, samples[..offset])
    + [Received { index: number * track.samples_per_packet + offset, sample }]
}

// ## Lemmas

pub proof fn new_state_is_valid() {
  claim State {}.is_valid()

  prove every name: RunName { State {}.counts_its_samples(name) } by {
    gap_adds_nothing(State {}, name, 0, track.max_packets)
  }
}

proof fn gap_adds_nothing(state: State, name: RunName, first: PacketNumber, end: PacketNumber) {
  require first <= end
  require every number in first..end { state.stored_batch(name, number) is none }
  claim state.samples_before(name, end) == state.samples_before(name, first)

  if first < end { gap_adds_nothing(state, name, first, end - 1) }
}

pub proof fn earlier_samples_come_first(
  state: State,
  name: RunName,
  first: PacketNumber,
  end: PacketNumber,
) {
  require first <= end
  claim state.samples_before(name, first).is_prefix_of(state.samples_before(name, end))

  if first < end { earlier_samples_come_first(state, name, first, end - 1) }
}

// Whatever arrives, the samples that are stored for a run are each there once, and in the order
// that the car passed them. So a record can always be made of them.
pub proof fn stored_samples_are_in_order(state: State, name: RunName, run: Run) {
  require state.is_valid() and state.stored_run(name) == run
  claim stretches.are_in_order(run.plan, state.stored_samples(name))

  samples_before_are_in_order(state, name, run.plan, track.max_packets)
}

proof fn samples_before_are_in_order(state: State, name: RunName, plan: Plan, end: PacketNumber) {
  require state.is_in_order_for(name, plan)
  claim stretches.are_in_order(plan, state.samples_before(name, end))
  claim if state.samples_before(name, end).last() is some(last) {
    last.index < end * track.samples_per_packet and any number in 0..end {
      state.stored_batch(name, number) is some(samples) and samples.last() == last.sample
    }
  }

  if end > 0 { samples_before_are_in_order(state, name, plan, end - 1) }
}

// A run that has settled only lacks samples that have left the sender's buffer.
pub proof fn settled_run_lacks_only_what_has_left(
  state: State,
  name: RunName,
  run: Run,
  index: Int,
) {
  require state.is_valid() and state.stored_run(name) == run and run.is_settled()
  require run.progress.window.oldest * track.samples_per_packet <= index < run.plan.sample_count
  claim any one in state.stored_samples(name) { one.index == index }

  if run.is_complete() {
    stored_samples_are_in_order(state, name, run)
    stretches.full_count_has_every_sample(run.plan, state.stored_samples(name), index)
    return
  }

  number = index / track.samples_per_packet
  offset = index % track.samples_per_packet
  earlier_samples_come_first(state, name, number + 1, track.max_packets)
  at = state.samples_before(name, number).size + offset
  prove state.samples_before(name, number + 1)[at].index == index
}

// A change to one packet's batch changes its run's count by as much, and no other run's.
proof fn count_follows(
  before: State,
  after: State,
  name: RunName,
  changed: PacketNumber,
  end: PacketNumber,
) {
  require every number: PacketNumber {
    number == changed or after.stored_batch(name, number) == before.stored_batch(name, number)
  }

  claim after.samples_before(name, end).size - before.samples_before(name, end).size
    == if changed < end {
      after.samples_in(name, changed).size - before.samples_in(name, changed).size
    } else {
      0
    }

  if end > 0 { count_follows(before, after, name, changed, end - 1) }
}

proof fn counts_follow(before: State, after: State, changed: PacketNumber) {
  require changed < track.max_packets
  require every name: RunName {
    every number: PacketNumber {
      number == changed or after.stored_batch(name, number) == before.stored_batch(name, number)
    }
  }

  claim every name: RunName {
    after.stored_samples(name).size - before.stored_samples(name).size
      == (after.stored_batch(name, changed)?.size else 0)
        - (before.stored_batch(name, changed)?.size else 0)
  } by {
    count_follows(before, after, name, changed, track.max_packets)
  }
}
