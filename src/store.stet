// The storage engine: streams of events, kept in one log and found through an index.
//
// Nothing that's written counts until `commit` has returned the state for the manifest, and that
// has been saved (see writer.stet). After any failure but a `Refusal`, a Store has to be dropped.
part store/opening, store/writing, store/reading_streams, store/reading_log
part store/scavenging, store/verifying

import bytes
import json { Json }
import ./audit { Audit }
import ./category
import ./history
import ./index { Index }
import ./index_file
import ./log { Position, SharedLog }
import ./log_query { LogPage, LogQuery }
import ./manifest { Manifest }
import ./marks { Marks }
import ./record { Address, Item, LogEntry, Payload, Record }
import ./scavenge { Sieve }
import ./stream { Change, Head, Query, Refusal, after_append, after_change }

// The merges of index files that are left for `merge_index`.
type PendingMerges =
  | nothing
  | due       // Those that a new index file has made due.
  | into_one  // Those, and then one of all the files.

// `manifest` is the one that it was opened with or last gave out, and `writer` is its id in the
// store's history. `has_appended` is since that manifest.
pub type Store {
  pub readonly manifest: Manifest,
  writer: Int,
  has_appended: Bool = false,
  pending_merges: PendingMerges = :nothing,
  log: SharedLog,
  index: Index,
  encoded: List<u8> = [],
  marks: Marks = Marks.new(),
}

pub fn Store.head(edit self, stream: Str) -> Head {
  claim if succeeds {
    last Index.head(_, stream) returned found and found == result
  }

  @index.head(stream)
}

// How many bytes the log's records take.
pub fn Store.log_bytes(self) -> Int { @log.state.segments.sum(segment => segment.size) }

// Makes all that has been written durable, and returns the manifest that names it.
pub fn Store.commit(edit self) -> Manifest {
  // The manifest names all of the log, and is only given out once the log has been synced.
  claim if succeeds { result.log == old @log.state and SharedLog.sync returned _ }

  @log.sync()
  if @log.state.end - @index.sealed_end >= @manifest.settings.tail_bytes { @seal_tail() }

  @has_appended = false
  made = Manifest { ..@manifest, log: @log.state, index: @index.state() }
  if made != @manifest {
    @manifest = Manifest { ..made, history: made.history.with_commit_by(@writer) }
  }

  @manifest
}

// Seals a new index file, and decides when the merges that it calls for are made. A commit that
// seals nothing starts none, so a merge that didn't fit isn't tried again at each turn.
//
// A merge can take as much room as the whole index, so it mustn't stand in the way of the changes
// that make room, and waits until they're committed. But appends do need theirs to fit. Otherwise
// they'd go on to fill the disk, and use up the room that a scavenge needs.
fn Store.seal_tail(edit self) {
  if @has_appended {
    @index.seal_and_merge(@log.state.end)
  } else {
    @index.seal(@log.state.end)
    @pending_merges = :due
  }
}

// Makes one of the merges that a commit or a scavenge left, or returns false if there are no more.
pub fn Store.merge_index(edit self) -> Bool {
  if @pending_merges is :nothing { return false }
  if @index.merge_newest() { return true }
  if replace(edit @pending_merges, :nothing) is :into_one { @index.merge_all() } else { false }
}
