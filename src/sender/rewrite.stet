// Decides when a file that lacks the next packet has changed for good.
//
// One bad reading doesn't show that. A change to another column may have moved the rows under it,
// or the same samples may be only partly written again. So the file is read again from its top.
import ./source { BadFile }

const rewrite_allowance = 1s  // how long a file that's being written again may lack the next packet
pub const reread_interval = 10ms

// `missing_since` is when a reading that was begun for the next batch first failed to find it.
pub type Allowance { missing_since: MonotonicTime? = none, is_last_chance: Bool = false }

pub fn Allowance.new() -> Allowance { Allowance {} }

pub fn Allowance.begin_reading(edit self) {
  @is_last_chance = @missing_since is some(since) and Clock.monotonic() - since >= rewrite_allowance
}

// Call this when a reading has stopped at a change. It fails unless another is worth trying.
pub fn Allowance.see_change(edit self, has_sent_more: Bool) {
  if has_sent_more {
    @missing_since = none
  } else if @missing_since is none {
    @missing_since = Clock.monotonic()
  } else if @is_last_chance {
    fail BadFile.changed
  }
}
