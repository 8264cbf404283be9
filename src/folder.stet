// A store's folder, and how runs of the program share it.
//
// Writers take turns, by locking DIR. A reader doesn't wait for them: it sees the store as the
// manifest had it when the reader began. It holds a shared lock on DIR/files/, so that the files of
// that manifest aren't removed from under it.
import io
import json { Json }
import ./disk { Stamp }
import ./file_names { file_in, files_in, has_file, manifest_in, marker_name }
import ./history { History }
import ./index_file
import ./log { Position }
import ./manifest {
  Manifest, Settings, first_write_marker, load_manifest, read_manifest, save_manifest,
}
import ./store { Store }

// The last commit before a scavenge may have woken a follower, which only reads for a moment.
const wait_for_followers = 250ms

pub type Problem = no_store | exists | not_folder

pub Problem is Shown {
  fn text(self) -> LogLine {
    match self {
      :no_store => "there's no store in that folder. Make one with init"
      :exists => "there's a store in that folder already"
      :not_folder => "that isn't a folder"
    }
  }
}

pub fn create(folder: Path, settings: Settings) {
  io.make_folders(files_in(folder)) catch io.Error { reason: :not_folder, .. } {
    fail Problem.not_folder
  }

  _turn = io.lock("{folder}/")
  if has_store(folder) { fail Problem.exists }
  save_manifest(folder, Manifest { settings, history: new_history() })
}

// Calls `use` with the store as it is now. Nothing that it writes is committed.
pub fn inspect<R: Owned, E>(folder: Path, use: fn(edit Store) -> R fails E) -> R {
  if not has_store(folder) { fail Problem.no_store }
  _reading = io.lock(files_in(folder), shared: true)
  var store = Store.open(files_in(folder), load_manifest(folder))
  use(edit store)
}

// Returns where the log ends. It takes no lock and syncs nothing, so it's cheap to ask often, but
// the commit may not be durable yet. Use it only to decide when to `inspect`.
pub fn peek_log_end(folder: Path) -> Position { read_manifest(folder).log.end }

// Keeps what it has read of the store between turns. It keeps no file open, since a restore may
// replace that with a copy, and a scavenge can't free the space of an open file.
pub type Writer { folder: Path, kept: Store? = none }

pub fn Writer.new(folder: Path) -> Writer { Writer { folder } }

// Calls `use` in a writer's turn, and commits all that it did, or nothing if it fails.
pub fn Writer.change<R: Owned, E>(edit self, use: fn(edit Store) -> R fails E | io.Error) -> R {
  // A turn only succeeds once the store's new manifest has been committed.
  claim before commit(_, _, manifest) { last Store.commit returned made and made == manifest }
  claim if succeeds { commit returned _ }

  // What was kept from an earlier turn is only used if the store follows on from it.
  claim before Store.catch_up(open, saved) { saved.history.follows(open.manifest.history) }

  in_turn(copy @folder, (edit saved) => {
    @upgrade_older_store(edit saved)
    @forget_if_restored(saved)
    var store = @catch_up_or_open(saved)

    result = use(edit store)
    _ = commit(@folder, edit saved, store.commit())
    matches_saved = merge_if_room(@folder, edit saved, edit store)
    if matches_saved {
      store.close_files()
      @kept = store
    }

    result
  })
}

// Gives an older store a history, without which a batch that only reads would have to open it
// afresh for each turn. That's still what it does if it can't write. A writer that has kept
// nothing has no use for one.
fn Writer.upgrade_older_store(self, edit saved: Manifest) {
  if @kept is none or not saved.history.is_empty() { return }
  manifest = Manifest { ..saved, history: new_history() }
  save_manifest(@folder, manifest) catch io.Error { reason: :full | :denied | :read_only, .. } {
    return
  }

  saved = manifest
}

// Drops what was kept unless the history shows that there has been no restore since.
fn Writer.forget_if_restored(edit self, saved: Manifest) {
  if @kept is some(kept) and not saved.history.follows(kept.manifest.history) { @kept = none }
}

fn Writer.catch_up_or_open(edit self, saved: Manifest) -> Store {
  var store = @kept.take() else return Store.open(files_in(@folder), saved)
  store.catch_up(saved)
  store
}

fn new_history() -> History { History {}.with_commit_by(history.new_writer()) }

// Takes just one turn.
pub fn change<R: Owned, E>(folder: Path, use: fn(edit Store) -> R fails E | io.Error) -> R {
  var writer = Writer.new(folder)
  writer.change(use)
}

// `files_left` counts the replaced files that couldn't be removed yet, because there's a reader.
pub data Scavenged is Json { removed_bytes: Int, log_bytes: Int, files_left: Int }

// The whole scavenge is one writer's turn.
pub fn scavenge(folder: Path) -> Scavenged {
  in_turn(folder, (edit saved) => {
    var store = Store.open(files_in(folder), saved)
    var wait = wait_for_followers
    removed_bytes = store.scavenge(manifest => {
      // The next segment needs the room of the ones just replaced. But don't wait twice in vain.
      if commit(folder, edit saved, manifest, wait) > 0 { wait = 0s }
    })

    _ = merge_if_room(folder, edit saved, edit store)

    // Here removing the old files is the point, so it has to succeed, and to last.
    files_left = sweep(folder, saved, wait: wait_for_followers)
    io.sync(files_in(folder))
    Scavenged { removed_bytes, log_bytes: store.log_bytes(), files_left }
  })
}

// Replaces the index, which may be damaged or missing, with one that's made from the log.
pub fn reindex(folder: Path) {
  in_turn(folder, (edit saved) => {
    var store = Store.reindexed(files_in(folder), saved)
    _ = commit(folder, edit saved, store.commit())
  })
}

// Makes the merges that the store has left, each in a commit of its own. Returns false at the first
// that the disk has no room for, and then `store` may be ahead of what's saved.
fn merge_if_room(folder: Path, edit saved: Manifest, edit store: Store) -> Bool {
  {
    while store.merge_index() { _ = commit(folder, edit saved, store.commit()) }
  } catch io.Error { reason: :full, .. } {
    saved = give_back_room(folder)
    return false
  }

  true
}

// Waits for a writer's turn, and calls `work` with the saved manifest.
fn in_turn<R: Owned, E>(folder: Path, work: fn(edit Manifest) -> R fails E | io.Error) -> R {
  if not has_store(folder) { fail Problem.no_store }
  _turn = io.lock("{folder}/")
  var saved = load_manifest(folder)
  if first_write_marker(saved) is some(name) { io.save(file_in(folder, name), "") }
  work(edit saved) catch io.Error(e) {
    if e.reason is :full {
      _ = give_back_room(folder) catch left {
        Log.line("streamlog: unused files were left for later: {left}")
      }
    }

    fail e
  }
}

// Frees all that wasn't committed. On a full disk that can't wait for the next commit, since it
// takes the room that the commit needs. Returns the manifest that's saved.
fn give_back_room(folder: Path) -> Manifest {
  manifest = load_manifest(folder)  // A save that failed may still have replaced it.
  _ = sweep(folder, manifest)
  log.cut_uncommitted(files_in(folder), manifest.log)
  manifest
}

// Whether a store with this stamp ever gives a file this name.
spec fn could_choose(stamp: Stamp?, name: Str) -> Bool {
  name == marker_name(stamp) or any id: Size {
    id >= 1 and (name == log.file_name(id) or name == index_file.file_name(id))
  }
}

// Makes `manifest` the store's state, in place of `saved`. Returns what `sweep` does.
fn commit(folder: Path, edit saved: Manifest, manifest: Manifest, wait: Duration = 0s) -> Size {
  claim if succeeds {
    manifest == old saved or save_manifest(folder, manifest) returned _
  }

  // Old files are only removed once the manifest that does without them has been saved.
  claim before sweep(_, swept_for) {
    swept_for == manifest and (manifest == old saved or save_manifest(folder, manifest) returned _)
  }

  if manifest != saved {
    save_manifest(folder, manifest)
    saved = manifest
  }

  // The change has been committed, so this mustn't make it look as if it had failed.
  sweep(folder, saved, wait) catch e {
    Log.line("streamlog: unused files were left for later: {e}")
    0
  }
}

// Removes the files that a durable manifest doesn't name: those that were replaced, and those of a
// run that didn't commit. If there's still a reader after `wait`, it may need those that were
// replaced, so they're left for the next writer. Returns how many were left.
fn sweep(folder: Path, manifest: Manifest, wait: Duration = 0s) -> Size {
  claim before remove_file(_, name) { not manifest.file_names().has(name) }
  claim before remove_file(_, name) { could_choose(manifest.settings.stamp, name) }

  var in_use = manifest.file_names()
  if first_write_marker(manifest) is some(name) { in_use.add(name) }
  unused = io.list_names(files_in(folder)).filter(name => not in_use.has(name))
  for name in unused {
    if why_unused(manifest, name) is :uncommitted { remove_file(folder, name) }
  }

  replaced = unused.filter(name => why_unused(manifest, name) is :replaced)
  if replaced.is_empty() { return 0 }

  // The lock needn't be held, since a reader who starts from now on gets this manifest.
  no_readers = io.lock(files_in(folder), wait) catch io.Error { reason: :busy, .. } {
    return replaced.size
  }

  _ = take no_readers

  for name in replaced { remove_file(folder, name) }
  0
}

type Unused = uncommitted | replaced | not_ours

// Ids only rise, so no manifest up to this one has named a file whose id hasn't been given out.
fn why_unused(manifest: Manifest, name: Str) -> Unused {
  match file_names.parse(name) {
    some(:segment(id)) => if id >= manifest.log.next_id { :uncommitted } else { :replaced }
    some(:index(id)) => if id >= manifest.index.next_id { :uncommitted } else { :replaced }
    some(:marker(stamp)) => if stamp == manifest.settings.stamp { :replaced } else { :not_ours }
    none => :not_ours
  }
}

fn remove_file(folder: Path, name: Str) { io.remove(file_in(folder, name), durable: false) }

// Either part alone is a damaged store, and a new one mustn't be made over it.
fn has_store(folder: Path) -> Bool {
  io.exists(manifest_in(folder)) or has_file(folder, _ => true)
}
