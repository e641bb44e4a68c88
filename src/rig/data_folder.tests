// Backs up, restores and damages the receiver's data folder.
import server/saved_state
import server/saved_state_disk
import server/scenarios { main_host, read_file_bytes, send_sigterm, start, write_file }
import /src/state { database }

pub type Backup = List<(Text, List<u8>)>

// These each stop the receiver, and start it again.
pub fn back_up() -> Backup {
  send_sigterm()
  backup = main_host().edit_disk(disk => {
    disk.files.filter_map((path, bytes) => if is_data(path) { (path, bytes) } else { none })
  })

  start([])
  backup
}

pub fn restore(backup: Backup) {
  send_sigterm()
  main_host().edit_disk(disk => {
    disk.files.retain((path, _) => not is_data(path))
    for (path, bytes) in backup { disk.write_file(path, bytes) }
  })

  start([])
}

// The store only moves rows to its tables as it grows, so this makes it do that. With `damaged_at`,
// one bit is then flipped that many thousandths of the way through the largest table.
pub fn move_to_tables(damaged_at: Int? = none) {
  send_sigterm()
  main_host().run_function(() => {
    with saved_state.Store = saved_state_disk.open_in(database, "data") {
      database.upkeep().run(() => database.erase_removed_data())
    }
  })

  if damaged_at is some(thousandths) {
    main_host().edit_disk(disk => {
      tables = disk.files.keys().filter(path => path.ends_with(".table"))
      path = tables.max_by(path => disk.files.get(path)?.size else 0) else panic("there's a table")
      edit bytes = disk.files.get(path) else panic("it was just listed")
      bytes[bytes.size * thousandths / 1000] ^= 1
    })
  }

  start([])
}

// Cuts the larger of the store's two journals to a third. The receiver has to be stopped.
pub fn cut_journal() {
  journals = ["data/state.0", "data/state.1"].map(path => (path, read_file_bytes(path) else []))
  (path, bytes) = journals.max_by(journal => journal.1.size) else panic("there are two")
  write_file(path, bytes[..bytes.size / 3])
}

fn is_data(path: Str) -> Bool { path.starts_with("data/") }
