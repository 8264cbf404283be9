// Checks that the sealed index files say just what the log that they cover does.
//
// The index is in order of stream and the log isn't, and a lookup for each record would take as
// long as writing it did. So each side adds up a hash of every event that can be read, with its
// position, and the sums have to be equal. Most streams have only been appended to, and then the
// events settle the head too. Only the other streams' heads take memory.
import xxh
import ./index_file { Run }
import ./log { Position }
import ./record { Record }
import ./stream { Head }

pub data Disagreement {}

pub Disagreement is Shown {
  fn text(self) -> LogLine { "the index doesn't agree with the log" }
}

data Heads { indexed: Head, replayed: Head = Head.new() }

// `stream` is that of the latest run, and `owed` is how many of its events have had no run yet.
pub type Audit {
  index_sum: u64 = 0,
  log_sum: u64 = 0,
  changed: Map<Text, Heads> = Map(),
  stream: Text? = none,
  owed: Int = 0,
}

pub fn Audit.new() -> Audit { Audit {} }

// Takes the index's runs as `merge.each_run` gives them. They all have to come before any record.
pub fn Audit.note_run(edit self, stream: Str, run: Run) {
  if @stream != stream {
    if @owed != 0 { fail Disagreement {} }
    @stream = Text(stream)
    @owed = run.head.count()
    if not run.head.is_only_appended() { @changed[stream] = Heads { indexed: run.head } }
  }

  if run.first != run.head.version + 1 - @owed { fail Disagreement {} }
  @owed -= run.positions.size
  for i, position in run.positions { @index_sum +%= hash_of(stream, run.first + i, position) }
}

// Takes the log's records, in order.
pub fn Audit.note_record(edit self, position: Position, record: Record) {
  var removed = 0
  if edit @changed.get(record.stream()) is some(heads) {
    if not record.replay(edit heads.replayed) { fail log.damaged(position) }
    removed = heads.indexed.removed
  } else if record is :changed(_, _) {
    fail Disagreement {}
  }

  if record is :event(stream, number, _, _) | :link(stream, number, _, _, _) and number > removed {
    @log_sum +%= hash_of(stream, number, position)
  }
}

pub fn Audit.finish(take self) {
  if @owed != 0
      or @index_sum != @log_sum
      or @changed.any((_, heads) => heads.replayed != heads.indexed) {
    fail Disagreement {}
  }
}

fn hash_of(stream: Str, number: Size, position: Position) -> u64 {
  xxh.xxh64(u64(position).le_bytes(), seed: xxh.xxh64(stream, seed: u64(number)))
}
