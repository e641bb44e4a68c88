// Feeds a run or a fill with the batches that it wants, though the file may be written meanwhile.
//
// One bad reading doesn't show that the file has changed for good. A change to another column may
// have moved the rows under it, or the same samples may be only partly written again. So the file
// is read again from its top.
import io
import /share/track { PacketNumber }
import /share/wire { Batch }
import ./source { BadFile, Survey }

const rewrite_allowance = 1s  // how long a file that's being written again may lack the next packet
const reread_interval = 10ms

// What a link is to do next.
pub type Step =
  | send(Batch, is_first_of_reading: Bool)
  | keep_alive(has_found_place: Bool)  // The batch that it wants is still being looked for.
  | idle(Duration)                     // The file will then be read again.

// Looks for batch number `first`, and then for whichever `f` returns, until that's none. The
// numbers can't fall. Fails with `changed` at the first of them that the file no longer has.
pub fn batches<E>(
  file: io.File,
  survey: Survey,
  first: PacketNumber,
  f: fn(Step) -> PacketNumber? fails E | BadFile,
) {
  var allowance = Allowance {}, wanted: PacketNumber? = first
  while wanted is some(number) {
    var has_sent = false
    allowance.begin_reading()
    source.read_batches(file, survey, number, found => {
      wanted = match found {
        :batch(batch) => f(:send(batch, is_first_of_reading: not has_sent))
        :earlier_rows => f(:keep_alive(has_found_place: false))
        :skipped_rows => f(:keep_alive(has_found_place: true))
      }

      if found is :batch(_) { has_sent = true }
      wanted
    }) catch BadFile.changed {
      allowance.see_change(has_sent_more: has_sent)
      wanted = f(:idle(reread_interval))
    }
  }
}

// `missing_since` is when a reading that was begun for the next batch first failed to find it.
type Allowance { missing_since: MonotonicTime? = none, is_last_chance: Bool = false }

fn Allowance.begin_reading(edit self) {
  @is_last_chance = @missing_since is some(since) and Clock.monotonic() - since >= rewrite_allowance
}

// Call this when a reading has stopped at a change. It fails unless another is worth trying.
fn Allowance.see_change(edit self, has_sent_more: Bool) {
  if has_sent_more {
    @missing_since = none
  } else if @missing_since is none {
    @missing_since = Clock.monotonic()
  } else if @is_last_chance {
    fail BadFile.changed
  }
}
