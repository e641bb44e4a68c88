// The receiver: a UDP server that assembles the runs that inspection cars send.
import cli
import io
import net
import serving
import tasks
import server/saved_state
import server/saved_state_disk
import ./changes
import ./receiver
import ./recorder
import ./responder
import ./run { Run }
import ./state { State, database }

// There's one way to give up on a run, and it claims that the sender has been silent.
claim never uses Run.give_up except [State.give_up]
claim never uses State.give_up except [receiver.Receiver.end_silent]

// The same goes for a fill. There's also one way to take in its samples, which checks their survey.
claim never uses Run.end_fill except [State.end_fill]
claim never uses State.end_fill except [receiver.Receiver.end_silent]
claim never uses Run.fill except [State.fill]

// There's one way to mark a run as recorded, and it claims that the record has been saved.
claim never uses Run.mark_recorded except [State.mark_recorded]
claim never uses State.mark_recorded except [recorder.write_record]

// There's one way to reply to a run and one to a fill, and each claims when it may be confirmed.
claim never uses Udp.reply except [
  responder.Responder.save_and_reply,
  responder.Responder.send_answer,
]

claim never uses responder.Responder.send_answer except [responder.Responder.save_and_answer]

// There's one way to change the stored data, and it outlasts a row that can't be read.
claim never uses saved_state.Database.change except [changes.make]

// A sender is heard from every 100 ms, so with less than this a few losses would pass for silence.
type SilenceLimit = Duration where it >= 1s, "must be at least 1s"

// Receives track measurements, and writes a record of each run.
data Options is cli.Cli {
  listen: net.Address,          // where senders send to
  data: cli.File,               // the folder for the receiver's own data
  records: cli.File,            // the folder that records are written to
  silence: SilenceLimit = 10s,  // how long to wait for a silent sender
}

fn serve(options: Options, records: Path) {
  _serving = serving.begin()
  io.make_folders(records)
  socket = net.listen_udp(options.listen.host, options.listen.port)
  Console.line("listening on {options.listen}")
  tasks.cancel_when(
    () => tasks.cancel_when(
      () => receiver.serve(socket, options.silence),
      () => recorder.write_records(records),
    ),
    () => { _ = Signal.wait_for_term() },
  )
}

// The exit code is 2 for a bad option, 3 if the data is in use, 4 if it's damaged, and 1 for any
// other failure.
fn main() {
  options = cli.read<Options>("receiver")
  records = options.records.path()
  with saved_state.Store = saved_state_disk.open_in(database, options.data.path()) {
    database.upkeep().run(() => serve(options, records))
  }
}
