// What a writer does in its turn, and how that's committed.
import io
import json { Json }
import ./cleanup { give_back_room, sweep }
import ./file_names { files_in }
import ./folder { in_turn }
import ./history { History }
import ./manifest { Manifest, save_manifest }
import ./store { Store }

// The last commit before a scavenge may have woken a follower, which only reads for a moment.
const wait_for_followers = 250ms

// Keeps what it has read of the store between turns. It keeps no file open, since a restore may
// replace that with a copy, and a scavenge can't free the space of an open file.
pub type Writer { folder: Path, kept: Store? = none }

pub fn Writer.new(folder: Path) -> Writer { Writer { folder } }

// Calls `use` in a writer's turn, and commits all that it did, or nothing if it fails.
pub fn Writer.change<R: Owned, E>(edit self, use: fn(edit Store) -> R fails E | io.Error) -> R {
  // A turn only succeeds once the store's new manifest has been committed.
  claim before commit(_, _, manifest) { last Store.commit returned made and made == manifest }
  claim if succeeds { commit returned _ }

  // What was kept from an earlier turn is only used if the store follows on from it.
  claim before Store.catch_up(open, saved) { saved.history.follows(open.manifest.history) }

  in_turn(copy @folder, (edit saved) => {
    @upgrade_older_store(edit saved)
    @forget_if_restored(saved)
    var store = @catch_up_or_open(saved)

    result = use(edit store)
    _ = commit(@folder, edit saved, store.commit())
    matches_saved = merge_if_room(@folder, edit saved, edit store)
    if matches_saved {
      store.close_files()
      @kept = store
    }

    result
  })
}

// Gives an older store a history, without which a batch that only reads would have to open it
// afresh for each turn. That's still what it does if it can't write. A writer that has kept
// nothing has no use for one.
fn Writer.upgrade_older_store(self, edit saved: Manifest) {
  if @kept is none or not saved.history.is_empty() { return }
  manifest = Manifest { ..saved, history: History.first() }
  save_manifest(@folder, manifest) catch io.Error { reason: :full | :denied | :read_only, .. } {
    return
  }

  saved = manifest
}

// Drops what was kept unless the history shows that there has been no restore since.
fn Writer.forget_if_restored(edit self, saved: Manifest) {
  if @kept is some(kept) and not saved.history.follows(kept.manifest.history) { @kept = none }
}

fn Writer.catch_up_or_open(edit self, saved: Manifest) -> Store {
  var store = @kept.take() else return Store.open(files_in(@folder), saved)
  store.catch_up(saved)
  store
}

// Takes just one turn.
pub fn change_once<R: Owned, E>(folder: Path, use: fn(edit Store) -> R fails E | io.Error) -> R {
  var writer = Writer.new(folder)
  writer.change(use)
}

// `files_left` counts the replaced files that couldn't be removed yet, because there's a reader.
pub data Scavenged is Json { removed_bytes: Int, log_bytes: Int, files_left: Int }

// The whole scavenge is one writer's turn.
pub fn scavenge(folder: Path) -> Scavenged {
  in_turn(folder, (edit saved) => {
    var store = Store.open(files_in(folder), saved)
    var wait = wait_for_followers
    removed_bytes = store.scavenge(manifest => {
      // The next segment needs the room of the ones just replaced. But don't wait twice in vain.
      if commit(folder, edit saved, manifest, wait) > 0 { wait = 0s }
    })

    _ = merge_if_room(folder, edit saved, edit store)

    // Here removing the old files is the point, so it has to succeed, and to last.
    files_left = sweep(folder, saved, wait: wait_for_followers)
    io.sync(files_in(folder))
    Scavenged { removed_bytes, log_bytes: store.log_bytes(), files_left }
  })
}

// Replaces the index, which may be damaged or missing, with one that's made from the log.
pub fn reindex(folder: Path) {
  in_turn(folder, (edit saved) => {
    var store = Store.reindexed(files_in(folder), saved)
    _ = commit(folder, edit saved, store.commit())
  })
}

// Makes the merges that the store has left, each in a commit of its own. Returns false at the first
// that the disk has no room for, and then `store` may be ahead of what's saved.
fn merge_if_room(folder: Path, edit saved: Manifest, edit store: Store) -> Bool {
  {
    while store.merge_index() { _ = commit(folder, edit saved, store.commit()) }
  } catch io.Error { reason: :full, .. } {
    saved = give_back_room(folder)
    return false
  }

  true
}

// Makes `manifest` the store's state, in place of `saved`. Returns what `sweep` does.
fn commit(folder: Path, edit saved: Manifest, manifest: Manifest, wait: Duration = 0s) -> Size {
  claim if succeeds {
    manifest == old saved or save_manifest(folder, manifest) returned _
  }

  // Old files are only removed once the manifest that does without them has been saved.
  claim before sweep(_, swept_for) {
    swept_for == manifest and (manifest == old saved or save_manifest(folder, manifest) returned _)
  }

  if manifest != saved {
    save_manifest(folder, manifest)
    saved = manifest
  }

  // The change has been committed, so this mustn't make it look as if it had failed.
  sweep(folder, saved, wait) catch e {
    Log.line("streamlog: unused files were left for later: {e}")
    0
  }
}
