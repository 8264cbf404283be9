// Opening a store, catching up with other writers and reindexing, which all replay the log.
part of store

// Nobody opens an index while it's being rebuilt, so its tail can be longer than usual.
const tails_per_rebuilt_file = 32

pub fn Store.open(files: Path, manifest: Manifest) -> Store {
  var store = Store.without_tail(files, manifest)
  store.replay_from(manifest.index.end)
  store
}

// Takes in what other writers have committed, and reads only what's new. `manifest` has to follow
// on from this store's, and nothing may be left uncommitted.
pub fn Store.catch_up(edit self, manifest: Manifest) {
  if manifest == @manifest { return }

  // A scavenge seals the tail, so while that hasn't been sealed, the log has only been added to.
  start = if manifest.index.end == @index.sealed_end { @log.state.end } else { manifest.index.end }
  @log.catch_up(manifest.log)
  @index.catch_up(manifest.index)
  @manifest = manifest
  @replay_from(start)
}

fn Store.replay_from(edit self, start: Position) {
  @log.scan(
    start,
    (position, record) => replay(edit @index, position, record, may_be_scavenged: false),
  )
}

// Opens a store with a new index, which is made from the log alone. It doesn't read the old one.
pub fn Store.reindexed(files: Path, manifest: Manifest) -> Store {
  var store = Store.without_tail(files, Manifest {
    ..manifest,
    index: index.State { next_id: manifest.index.next_id },
  })

  store.log.scan(0, (position, record) => {
    if (position - store.index.sealed_end) / tails_per_rebuilt_file
        >= manifest.settings.tail_bytes {
      store.index.seal_and_merge(position)
    }

    replay(edit store.index, position, record, may_be_scavenged: true)
  })

  store.index.seal_and_merge(manifest.log.end)
  store
}

fn Store.without_tail(files: Path, manifest: Manifest) -> Store {
  Store {
    manifest,
    writer: history.new_writer(),
    log: SharedLog.new(
      files, manifest.settings.segment_bytes, manifest.log, manifest.settings.stamp,
    ),
    index: Index.open(files, manifest.index, manifest.settings.stamp),
  }
}

// Adds the log's next record to the index. Only a scavenge leaves gaps in a stream's numbers, and
// it seals the tail first.
fn replay(edit index: Index, position: Position, encoded: [u8], may_be_scavenged: Bool) {
  // No record is skipped, and none that breaks its stream's rules is let in.
  claim if succeeds { Index.put.calls.size == 1 }
  claim before Record.replay(record, head) {
    last Index.head(_, record.stream()) returned found and found == head
  }

  claim before Index.put(_, name, head, positions) {
    any Record.replay(record, replayed) returned true {
      name == record.stream()
        and head == replayed
        and if record is :changed(_, _) { positions.is_empty() } else { positions == [position] }
    }
  }

  record = Record.decode(position, encoded)
  var head = index.head(record.stream())
  version = head.version
  if not record.replay(edit head) { fail log.damaged(position) }

  is_change = record is :changed(_, _)
  next_version = if is_change { version } else { version + 1 }
  if head.version != next_version and not may_be_scavenged { fail log.damaged(position) }

  // A change has no number in its stream, so the index keeps no position for it.
  if is_change {
    index.put(record.stream(), head, [])
  } else {
    index.put(record.stream(), head, [position])
  }
}

// Keeps what has been read from the files, and opens them again as they're needed.
pub fn Store.close_files(edit self) {
  @log.close_files()
  @index.close_files()
}
