// What's stored about one run, apart from its samples.
import bytes { Bytes }
import /share/track { Fingerprint, PacketNumber, Plan }
import /share/wire { Batch, Window }
import ./progress { Progress }

// A run is `ended` from when the receiver stops waiting for it until its record has been written.
// It's `filling` while a fill is adding to it, unless it's waiting for its first sender too.
pub type Phase = receiving | ended | recorded | filling

pub type Run {
  pub readonly plan: Plan,
  pub readonly progress: Progress,
  pub readonly phase: Phase = :receiving,
  pub readonly samples_received: Size = 0,
  pub readonly fingerprint: Fingerprint? = none,  // A run from before fills has none.
}
  // Unless its sender is given up on, a run goes on receiving until it's settled.
  claim every method except [give_up] {
    if old @phase is :receiving and @phase is not :receiving { @is_settled() }
  }

  // Nothing else makes it count as recorded.
  claim every method except [mark_recorded] {
    if @phase is :recorded {
      old @phase is :recorded and @samples_received == old @samples_received
    }
  }

pub Run is Bytes

pub fn Run.new(plan: Plan, fingerprint: Fingerprint? = none) -> Run {
  Run { plan, progress: Progress.new(), fingerprint }
}

pub fn Run.is_complete(self) -> Bool { @samples_received >= @plan.sample_count }

// Whether every packet has either arrived or left the sender's buffer. A fill may complete a run
// before its first sender has reached the end.
pub fn Run.is_settled(self) -> Bool {
  @is_complete() or (@progress.window.sent >= @plan.packet_count() and @progress.missing.is_empty())
}

// Takes in a packet from the sender. `new_batch` is its batch, unless that had arrived before.
// `filled` is as for `Progress.see_window`.
pub fn Run.hear(edit self, window: Window, new_batch: Batch?, filled: Set<Int> = Set()) {
  require if new_batch is some(batch) { batch.number < window.sent }

  // A packet stops being awaited only when it arrives, or the sender's buffer has moved past it.
  claim every number: PacketNumber {
    @progress.awaits(number)
      == ((old @progress).awaits(number)
        and number >= window.oldest
        and new_batch?.number != number
        and not (old @progress.window.sent <= number < window.sent and filled.has(number)))
  }

  // The run stays open as long as any of its packets is awaited, and no longer.
  claim every number in 0..@plan.packet_count() {
    if @progress.awaits(number) and @samples_received < @plan.sample_count { @phase is :receiving }
  }

  claim if @is_settled() { @phase is :ended | :recorded }

  // A record that lacks some samples that have arrived doesn't count as written.
  claim if @phase is :recorded { old @phase is :recorded and new_batch is none }

  // Nor does one that blames a silence, once the sender has been heard again.
  claim if @phase is :recorded { (old self).is_settled() }

  claim @plan == old @plan and @fingerprint == old @fingerprint
  claim @samples_received == old @samples_received + (new_batch?.samples.size else 0)
  claim @progress.window.oldest == max(old @progress.window.oldest, window.oldest)
  claim @progress.window.sent == max(old @progress.window.sent, window.sent)

  is_record_current = @phase is :recorded and @is_settled() and new_batch is none
  @progress.see_window(window, filled)
  if new_batch is some(batch) {
    @progress.see_arrival(batch.number)
    @samples_received += batch.samples.size
  }

  @phase = if not @is_settled() {
    :receiving
  } else if is_record_current {
    :recorded
  } else {
    :ended
  }
}

// Anyone may have deleted or changed the record since it was written. A fill that has nothing to
// add would be confirmed on the strength of it, so it has to be written again.
pub fn Run.begin_fill(edit self) {
  claim @phase == if old @phase is :recorded and @is_complete() { :ended } else { old @phase }
  claim self == Run { ..old self, phase: @phase }

  if @phase is :recorded and @is_complete() { @phase = :ended }
}

// Takes in a fill's batch that hadn't arrived before. The window stays the first sender's, since
// that gives the reason for whatever is still lost.
pub fn Run.fill(edit self, batch: Batch) {
  claim every number: PacketNumber {
    @progress.awaits(number)
      == ((old @progress).awaits(number)
        and (number != batch.number or number >= @progress.window.sent))
  }

  claim @progress.window == old @progress.window
  claim @plan == old @plan and @fingerprint == old @fingerprint
  claim @samples_received == old @samples_received + batch.samples.size
  claim if (old self).is_settled() { @is_settled() }

  // The record is out of date. It's written again at once if this was the last packet, and
  // otherwise when whoever is sending has stopped.
  claim @phase
    == if @samples_received >= @plan.sample_count {
      :ended
    } else if old @phase is :receiving and not @is_settled() {
      :receiving
    } else {
      :filling
    }

  if batch.number < @progress.window.sent { @progress.see_arrival(batch.number) }
  @samples_received += batch.samples.size
  if @is_complete() {
    @phase = :ended
  } else if @phase is not :receiving or @is_settled() {
    @phase = :filling
  }
}

pub fn Run.end_fill(edit self) {
  claim @phase == if old @phase is :filling { :ended } else { old @phase }
  claim self == Run { ..old self, phase: @phase }

  if @phase is :filling { @phase = :ended }
}

// Stops waiting for a sender that has gone silent. The gaps are kept, so if it comes back, as a car
// does from a tunnel, the run goes on.
pub fn Run.give_up(edit self) {
  claim @phase == if old @phase is :receiving { :ended } else { old @phase }
  claim self == Run { ..old self, phase: @phase }

  if @phase is :receiving { @phase = :ended }
}

// `written` is the run that the record was made from. If more has been heard since, the record has
// to be written again.
pub fn Run.mark_recorded(edit self, written: Run) {
  claim @phase == if old @phase is :ended and old self == written { :recorded } else { old @phase }
  claim self == Run { ..old self, phase: @phase }

  if @phase is :ended and self == written { @phase = :recorded }
}
