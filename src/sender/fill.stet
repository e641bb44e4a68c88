// Sends the packets that an earlier run lacks.
import io
import /share/track { PacketNumber }
import ./fill_link { FillLink }
import ./rewrite
import ./source { BadFile, Survey }

// Returns once the run's record is on disk with every sample. Each pass over the file sends what
// the run lacks, and the next sends what was lost from that.
pub fn complete_run(edit connection: FillLink, file: io.File, survey: Survey) {
  claim if succeeds {
    any FillLink.confirm(_, confirmed) returned _ { confirmed == survey.plan.sample_count }
  }

  sample_count = survey.plan.sample_count
  stored = connection.begin()
  Console.print("{connection.run}: filling {sample_count - stored} of {sample_count} samples")

  var lacking = List.filled_by(survey.plan.packet_count(), number => PacketNumber(number))
  loop {
    lacking = connection.find_lacking(lacking)
    if lacking.is_empty() { break }
    connection.check_headway(sample_count - lacking.sum(number => survey.plan.packet_size(number)))
    send_batches(edit connection, file, survey, lacking)
  }

  connection.confirm(sample_count)
}

// Sends each of these batches once, or fails with `changed` at the first that the file no longer
// has. The numbers have to rise. It stops early if the fill seems to be getting nowhere.
fn send_batches(edit connection: FillLink, file: io.File, survey: Survey, numbers: [PacketNumber]) {
  var allowance = rewrite.Allowance.new(), sent = 0
  while sent < numbers.size and not connection.seems_stalled() {
    sent_before = sent
    allowance.begin_reading()
    source.read_batches(file, survey, 0, found => {
      if found is some(batch) and batch.number == numbers[sent] {
        if not survey.has(batch) { fail BadFile.changed }
        connection.stream(batch)
        sent += 1
      } else {
        // The next gap may be seconds of reading away, which mustn't pass for silence.
        connection.idle(0s)
      }

      sent < numbers.size and not connection.seems_stalled()
    }) catch BadFile.changed {
      allowance.see_change(has_sent_more: sent > sent_before)
      connection.idle(rewrite.reread_interval)
    }
  }
}
