// What a fill does to the stored data, and what it's told.
part of state

// Takes in a fill's datagram, or else changes nothing and returns why it was refused.
pub fn State.fill(edit self, fill: Fill) -> FillRefusal? {
  claim if result is not none or fill.request is :question(_) | :heartbeat {
    identical(self, old self)
  }

  claim @has_only_filled_since(old self)
  claim if (old self).is_valid() { @is_valid() }

  // The first refusal that applies is given, and there are no others.
  claim match (old self).stored_run(fill.run) {
    none => result == :no_such_run
    some(run) => if run.fingerprint is none {
      result == :too_old
    } else if run.fingerprint != fill.fingerprint {
      result == :other_survey
    } else {
      match fill.request {
        :begin => if run.phase is :receiving { result == :still_being_sent } else { result is none }
        :question(_) | :heartbeat => result is none
        :samples(batch) => result is none
          or (result == :other_survey
            and (not run.plan.could_be_packet(batch.number, batch.samples)
              or any other: PacketNumber { @contradicts(fill.run, run.plan, batch, other) }))
      }
    }
  }

  // Its samples are stored under their own number, unless that's taken, and no others are touched.
  claim if result is none and fill.request is :samples(batch) {
    every name: RunName {
      every number: PacketNumber {
        earlier = (old self).stored_batch(name, number)
        is_new = name == fill.run and number == batch.number and earlier is none
        if is_new {
          @stored_batch(name, number) == batch.samples
        } else {
          @stored_batch(name, number) == earlier
        }
      }
    }
  }

  // Once a fill has begun, no record that was written before then can confirm it.
  claim if result is none and fill.request is :begin {
    identical(@batches, old @batches) and not @is_recorded_whole(fill.run)
  }

  // No run ever gets samples from a fill that doesn't have its fingerprint.
  claim every name: RunName {
    if (old self).stored_run(name)?.fingerprint != fill.fingerprint {
      every number: PacketNumber {
        @stored_batch(name, number) == (old self).stored_batch(name, number)
      }
    }
  }

  var run = @runs.get(fill.run) else return :no_such_run
  fingerprint = run.fingerprint else return :too_old
  if fingerprint != fill.fingerprint { return :other_survey }

  // A fill that has begun goes on, even if the first sender comes back.
  if fill.request is :begin {
    if run.phase is :receiving { return :still_being_sent }
    was = run.phase
    run.begin_fill()
    if run.phase != was { @runs.put(fill.run, run) }
  }

  :samples(batch) = fill.request else return none
  if not run.plan.fits(batch.number, batch.samples) { return :other_survey }
  if @batches.has((fill.run, batch.number)) { return none }
  if not @is_in_order(fill.run, run.plan, batch) { return :other_survey }
  @batches.insert((fill.run, batch.number), StoredBatch { samples: batch.samples })
  run.fill(batch)
  @runs.put(fill.run, run)
  proof counts_follow(old self, self, batch.number)
  none
}

// The answer to a fill's datagram that has been accepted.
pub fn State.answer(self, fill: Fill) -> Answer {
  claim @stored_run(fill.run) is some(run) and match result {
    :recorded(count) =>
      run.phase is :recorded and count == run.samples_received == run.plan.sample_count
    :accepted(count) => count == run.samples_received
    :page(page) => fill.request == :question(page.first) and every number: PacketNumber {
      if 0 <= number - page.first < 2048 and number < track.max_packets {
        page.is_stored[number - page.first] == (@stored_batch(fill.run, number) is not none)
      }
    }
    :refused(_) => false
  }

  run = @runs.get(fill.run) else panic("an accepted fill's run is stored")
  if fill.request is :question(first) {
    stored = @stored_between(fill.run, first, min(first + wire.page_size, track.max_packets))
    return :page(Page {
      first,
      is_stored: List.filled_by(wire.page_size, at => stored.has(first + at)),
    })
  }

  count = u32(run.samples_received)
  is_whole = run.phase is :recorded and count == run.plan.sample_count
  if is_whole { :recorded(count) } else { :accepted(count) }
}

// Stops waiting for a fill that has gone silent, so that what it sent is put in the record.
pub fn State.end_fill(edit self, name: RunName) {
  claim @has_only_ended_runs_since(old self)
  claim if (old self).is_valid() { @is_valid() }
  claim every other: RunName {
    was = (old self).stored_run(other)
    if other == name and was?.phase == :filling {
      @stored_run(other)?.phase == :ended
    } else {
      @stored_run(other) == was
    }
  }

  if not @runs.update(name, run => run.end_fill()) { panic("a run is never removed") }
}

// ## Terms for the claims

pub spec fn State.is_recorded_whole(self, name: RunName) -> Bool {
  @stored_run(name) is some(run)
    and run.phase is :recorded
    and run.samples_received == run.plan.sample_count
}

// What any number of a fill's datagrams can do. They make no run, and leave what's known of the
// first sender's buffer as it was.
pub spec fn State.has_only_filled_since(self, before: State) -> Bool {
  keeps_batches = every key: (RunName, PacketNumber) {
    before.batches.row(key) is none or identical(@batches.row(key), before.batches.row(key))
  }

  keeps_batches and every name: RunName {
    identical(@runs.row(name), before.runs.row(name))
      or (before.runs.row(name) is some(was)
        and @runs.row(name) is some(run)
        and run.plan == was.plan
        and run.fingerprint == was.fingerprint
        and run.progress.window == was.progress.window
        and run.phase is not :recorded
        and (run.is_settled()
          or run.phase == if was.phase is :receiving { :receiving } else { :filling }))
  }
}
