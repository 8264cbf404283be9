// A store's folder, and how runs of the program share it.
//
// Writers take turns, by locking DIR. A reader doesn't wait for them: it sees the store as the
// manifest had it when the reader began. It holds a shared lock on DIR/files/, so that the files of
// that manifest aren't removed from under it.
import io
import ./cleanup { give_back_room }
import ./file_names { file_in, files_in, has_file, manifest_in }
import ./history { History }
import ./log { Position }
import ./manifest {
  Manifest, Settings, first_write_marker, load_manifest, read_manifest, save_manifest,
}
import ./store { Store }

pub type Problem = no_store | exists | not_folder

pub Problem is Shown {
  fn text(self) -> LogLine {
    match self {
      :no_store => "there's no store in that folder. Make one with init"
      :exists => "there's a store in that folder already"
      :not_folder => "that isn't a folder"
    }
  }
}

pub fn create(folder: Path, settings: Settings) {
  io.make_folders(files_in(folder)) catch io.Error { reason: :not_folder, .. } {
    fail Problem.not_folder
  }

  _turn = io.lock("{folder}/")
  if has_store(folder) { fail Problem.exists }
  save_manifest(folder, Manifest { settings, history: History.first() })
}

// Calls `use` with the store as it is now. Nothing that it writes is committed.
pub fn inspect<R: Owned, E>(folder: Path, use: fn(edit Store) -> R fails E) -> R {
  if not has_store(folder) { fail Problem.no_store }
  _reading = io.lock(files_in(folder), shared: true)
  var store = Store.open(files_in(folder), load_manifest(folder))
  use(edit store)
}

// Returns where the log ends. It takes no lock and syncs nothing, so it's cheap to ask often, but
// the commit may not be durable yet. Use it only to decide when to `inspect`.
pub fn peek_log_end(folder: Path) -> Position { read_manifest(folder).log.end }

// Waits for a writer's turn, and calls `work` with the saved manifest.
pub fn in_turn<R: Owned, E>(folder: Path, work: fn(edit Manifest) -> R fails E | io.Error) -> R {
  if not has_store(folder) { fail Problem.no_store }
  _turn = io.lock("{folder}/")
  var saved = load_manifest(folder)
  if first_write_marker(saved) is some(name) { io.save(file_in(folder, name), "") }
  work(edit saved) catch io.Error(e) {
    if e.reason is :full {
      _ = give_back_room(folder) catch left {
        Log.line("streamlog: unused files were left for later: {left}")
      }
    }

    fail e
  }
}

// Returns false if there's still a reader after `wait`. It holds no lock afterward, since a reader
// who starts from now on gets the latest manifest.
pub fn wait_for_readers(folder: Path, wait: Duration) -> Bool {
  _no_readers = io.lock(files_in(folder), wait) catch io.Error { reason: :busy, .. } {
    return false
  }

  true
}

// Either part alone is a damaged store, and a new one mustn't be made over it.
fn has_store(folder: Path) -> Bool {
  io.exists(manifest_in(folder)) or has_file(folder, _ => true)
}
