// A fill's side of its talk with the receiver. Unlike a run, it waits for answers and keeps no
// buffer, since whatever is lost can be read from the file again.
import net
import /share/track { Fingerprint, PacketNumber, RunName, SampleCount }
import /share/wire { Answer, Batch, Fill, FillId, FillRefusal, Page, Request }
import ./channel { Rate, heartbeat_interval, receive_within }
import ./headway { Headway }

// A batch that's later than this puts off the rest, or they'd be sent in a burst.
const max_lateness = 10ms

// While batches go unanswered, a heartbeat is sent among them this often. If that's answered, the
// receiver is there, and it's only the batches that are lost.
const probe_interval = 125ms

pub type Stop = refused(FillRefusal) | unanswered | unconfirmed | getting_nowhere

Stop is Shown {
  fn text(self) -> LogLine {
    match self {
      :refused(:no_such_run) => "no such run"
      :refused(:too_old) => "too old to fill"
      :refused(:other_survey) => "not the survey that this run was sent from"
      :refused(:still_being_sent) => "still being sent"
      :unanswered => "the receiver didn't answer"
      :unconfirmed => "the receiver didn't confirm the run's record"
      :getting_nowhere => "the fill is getting nowhere"
    }
  }
}

// `asked_at` is when the first datagram since the last answer was sent, and `probe_due` is when to
// send a heartbeat if there's still no answer.
pub type FillLink {
  socket: net.Socket,
  pub readonly run: RunName,
  pub readonly fingerprint: Fingerprint,
  id: FillId,
  rate: Rate,
  linger: Duration,
  sent_at: MonotonicTime,
  next_due: MonotonicTime? = none,
  asked_at: MonotonicTime? = none,
  probe_due: MonotonicTime? = none,
  headway: Headway = Headway.new(),
}

pub fn FillLink.new(
  take socket: net.Socket,
  run: RunName,
  fingerprint: Fingerprint,
  rate: Rate,
  linger: Duration,
) -> FillLink {
  id = FillId(1 + Random.below(u32.max_value()))
  FillLink { socket, run, fingerprint, id, rate, linger, sent_at: Clock.monotonic() }
}

// Returns how many samples the run has.
pub fn FillLink.begin(edit self) -> u32 {
  @send(:begin)
  loop {
    if @take_turn(:begin) is some(:accepted(sample_count) | :recorded(sample_count)) {
      return sample_count
    }
  }
}

// Returns those of these packets that the receiver says it lacks.
pub fn FillLink.find_lacking(edit self, numbers: [PacketNumber]) -> List<PacketNumber> {
  var lacking = List<PacketNumber>(), at = 0
  while at < numbers.size {
    page = @ask_about(numbers[at])
    while at < numbers.size and page.is_stored.get(numbers[at] - page.first) is some(is_stored) {
      if not is_stored { lacking.push(numbers[at]) }
      at += 1
    }
  }

  lacking
}

fn FillLink.ask_about(edit self, first: PacketNumber) -> Page {
  @send(:question(first))
  loop {
    if @take_turn(:question(first)) is some(:page(page)) and page.first == first { return page }
  }
}

// Sends a batch when it's due.
pub fn FillLink.stream(edit self, batch: Batch) {
  now = Clock.monotonic()
  due = if @next_due is some(planned) and now - planned <= max_lateness { planned } else { now }
  @idle(due - now)
  @send(:samples(batch))
  @headway.see_sent(@sent_at)
  @next_due = due + 1s * track.samples_per_packet / @rate
}

// Whether the batches seem to be having no effect. Their answers may only be lost or late, though.
pub fn FillLink.seems_stalled(self) -> Bool { @headway.is_stalled(@linger) }

// Fails if the fill is getting nowhere. `stored` is how many samples the run has, by the answers to
// questions that were asked after the last batch.
pub fn FillLink.check_headway(edit self, stored: Int) {
  @headway.see_stored(stored)
  if @seems_stalled() { fail Stop.getting_nowhere }
}

// Sends only heartbeats for this long. With no time at all, it still takes one turn.
pub fn FillLink.idle(edit self, time: Duration) {
  deadline = Clock.monotonic() + time
  loop {
    _ = @take_turn(:heartbeat, deadline)
    if Clock.monotonic() >= deadline { return }
  }
}

// Sends a heartbeat if one is due, while the next batch is still being looked for.
pub fn FillLink.keep_alive(edit self) { @idle(0s) }

// Returns once the receiver has said that the record is on disk with this many samples.
pub fn FillLink.confirm(edit self, sample_count: SampleCount) {
  claim if succeeds {
    any wire.decode_answer(run, _, id) returned some(:recorded(confirmed)) {
      run == old @run and id == old @id and confirmed == sample_count
    }
  }

  deadline = Clock.monotonic() + @linger
  while Clock.monotonic() < deadline {
    if @take_turn(:heartbeat, deadline) is some(:recorded(count)) and count == sample_count {
      return
    }
  }

  fail Stop.unconfirmed
}

// Sends `request` if a heartbeat is due, and takes in at most one answer, which it returns. It
// waits no later than `deadline`, or the next heartbeat.
fn FillLink.take_turn(edit self, request: Request, deadline: MonotonicTime? = none) -> Answer? {
  if Clock.monotonic() >= @heartbeat_due() { @send(request) }

  next_heartbeat = @heartbeat_due()
  answer = @receive(min(deadline else next_heartbeat, next_heartbeat) - Clock.monotonic())
  if answer is not none { (@asked_at, @probe_due) = (none, none) }
  if answer is some(:accepted(stored) | :recorded(stored)) { @headway.see_stored(stored) }
  if @asked_at is some(then) and Clock.monotonic() - then >= @linger { fail Stop.unanswered }

  if answer is some(:refused(refusal)) {
    // Once the fill has begun, this one can only be the answer to a `begin` that was delayed.
    is_stale = refusal is :still_being_sent and request is not :begin
    if not is_stale { fail Stop.refused(refusal) }
  }

  answer
}

fn FillLink.heartbeat_due(self) -> MonotonicTime {
  after_pause = @sent_at + heartbeat_interval
  min(@probe_due else after_pause, after_pause)
}

// A datagram that can't be sent is just one more that's lost.
fn FillLink.send(edit self, request: Request) {
  claim before Udp.write(_, datagram) {
    last wire.encode_fill returned encoded and datagram == encoded
  }

  fill = Fill { run: @run, fingerprint: @fingerprint, request, id: @id }
  _ = Udp.write(@socket, wire.encode_fill(fill))
  @sent_at = Clock.monotonic()
  if @asked_at is none { @asked_at = @sent_at }
  if @probe_due is none or request is not :samples(_) { @probe_due = @sent_at + probe_interval }
}

fn FillLink.receive(self, limit: Duration) -> Answer? {
  wire.decode_answer(@run, try receive_within(@socket, limit), @id)
}
