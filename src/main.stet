// The receiver: a UDP server that assembles the runs that inspection cars send.
import cli
import net
import serving
import tasks
import server/saved_state
import server/saved_state_disk
import ./receiver
import ./state { database }

// Receives track measurements, and writes a record of each run.
data Options is cli.Cli {
  listen: net.Address,  // where senders send to
  data: cli.File,       // the folder for the receiver's own data
}

fn serve(options: Options) {
  _serving = serving.begin()
  socket = net.listen_udp(options.listen.host, options.listen.port)
  Console.line("listening on {options.listen}")
  tasks.cancel_when(() => receiver.serve(socket), () => { _ = Signal.wait_for_term() })
}

// The exit code is 2 for a bad option, 3 if the data is in use, 4 if it's damaged, and 1 for any
// other failure.
fn main() {
  options = cli.read<Options>("receiver")
  with saved_state.Store = saved_state_disk.open_in(database, options.data.path()) {
    database.upkeep().run(() => serve(options))
  }
}
