// Decides when a fill has sent so much, to no effect, that it's getting nowhere.

// A slow fill may send just one packet in all of --linger, and one loss says nothing of its link.
const min_packets = 20

// `stored` is the most samples that the run has been seen to have. The rest is about the packets
// that have been sent since then, and `span` is from the first of them to the last.
pub type Headway {
  stored: Int = 0,
  packets_sent: Int = 0,
  first_sent_at: MonotonicTime? = none,
  span: Duration = 0s,
}

pub fn Headway.new() -> Headway { Headway {} }

// Answers may be repeated or reordered, so only a higher count is news.
pub fn Headway.see_stored(edit self, sample_count: Int) {
  if sample_count > @stored { self = Headway { stored: sample_count } }
}

pub fn Headway.see_sent(edit self, now: MonotonicTime) {
  first = @first_sent_at else now
  @first_sent_at = first
  @span = now - first
  @packets_sent += 1
}

pub fn Headway.is_stalled(self, linger: Duration) -> Bool {
  @packets_sent >= min_packets and @span >= linger
}
