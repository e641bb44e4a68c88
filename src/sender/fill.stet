// Sends the packets that an earlier run lacks.
import io
import /share/track { PacketNumber }
import ./feed
import ./fill_link { FillLink }
import ./source { Survey }

// Returns once the run's record is on disk with every sample. Each pass over the file sends what
// the run lacks, and the next sends what was lost from that.
pub fn complete_run(edit connection: FillLink, file: io.File, survey: Survey) {
  claim if succeeds {
    any FillLink.confirm(_, confirmed) returned _ { confirmed == survey.plan.sample_count }
  }

  sample_count = survey.plan.sample_count
  stored = connection.begin()
  Console.print("{connection.run}: filling {sample_count - stored} of {sample_count} samples")

  var lacking = List.filled_by(survey.plan.packet_count(), number => PacketNumber(number))
  loop {
    lacking = connection.find_lacking(lacking)
    if lacking.is_empty() { break }
    connection.check_headway(sample_count - lacking.sum(number => survey.plan.packet_size(number)))
    send_batches(edit connection, file, survey, lacking)
  }

  connection.confirm(sample_count)
}

// Sends each of these batches once, or fails with `changed` at the first that the file no longer
// has. The numbers have to rise. It stops early if the fill seems to be getting nowhere.
fn send_batches(edit connection: FillLink, file: io.File, survey: Survey, numbers: [PacketNumber]) {
  require not numbers.is_empty()

  var sent = 0
  feed.batches(file, survey, numbers[0], step => {
    match step {
      :send(batch, _) => {
        connection.stream(batch)
        sent += 1
      }
      // The next gap may be seconds of reading away, which mustn't pass for silence.
      :keep_alive(_) => connection.keep_alive()
      :idle(time) => connection.idle(time)
    }

    if connection.seems_stalled() { none } else { numbers.get(sent) }
  })
}
