// Which of a run's packets the receiver is still waiting for.
import bytes { Bytes }
import /share/track { PacketNumber }
import /share/wire { Window }

// `window` is the latest that's known of the sender's buffer. `missing` has the packets in it that
// haven't arrived, oldest first.
pub type Progress {
  pub readonly window: Window = Window { oldest: 0, sent: 0 },
  pub readonly missing: List<PacketNumber> = [],
}
  claim every number in @missing { @window.oldest <= number < @window.sent }

pub Progress is Bytes

pub fn Progress.new() -> Progress { Progress {} }

// A packet is awaited from the start, until it arrives or is given up on.
pub spec fn Progress.awaits(self, number: Int) -> Bool {
  number >= @window.sent or @missing.has(number)
}

// Takes in what a packet says about the sender's buffer. One that was overtaken says nothing new.
// `filled` has those of the newly sent packets that a fill had already brought.
pub fn Progress.see_window(edit self, seen: Window, filled: Set<Int> = Set()) {
  // A packet is given up on exactly when the sender's buffer has moved past it.
  claim every number: PacketNumber {
    @awaits(number)
      == ((old self).awaits(number)
        and number >= seen.oldest
        and not (old @window.sent <= number < seen.sent and filled.has(number)))
  }

  claim @window.oldest == max(old @window.oldest, seen.oldest)
  claim @window.sent == max(old @window.sent, seen.sent)

  oldest = max(@window.oldest, seen.oldest)
  @missing.retain(number => number >= oldest)
  for number in max(@window.sent, oldest)..seen.sent {
    if not filled.has(number) { @missing.push(number) }
  }

  @window = Window { oldest, sent: max(@window.sent, seen.sent) }
}

pub fn Progress.see_arrival(edit self, arrived: PacketNumber) {
  require arrived < @window.sent
  claim every number: PacketNumber {
    @awaits(number) == ((old self).awaits(number) and number != arrived)
  }

  claim @window == old @window

  @missing.retain(number => number != arrived)
}
