// Finds a stream's head, and the position of each of its events.
//
// Sealed files cover the log up to some position, each a later stretch of it than the one before.
// The tail covers the rest. It's only in memory, and is rebuilt from the log when a store is
// opened. The newest of these that has a stream has its current head.
import ./disk { Stamp }
import ./filter
import ./index_file { IndexFile, IndexFileBuilder, Lost, Run, Sealed }
import ./log { Position }
import ./merge
import ./stream { Head, Number }

// This many files of one level are merged into one of the next. So both the number of files and the
// number of times that a position is rewritten grow only with the logarithm of the index's size.
const files_per_merge = 4

// What the manifest keeps of the index. The files cover the log up to `end`, and the oldest is
// first.
pub data State { files: List<Sealed> = [], end: Position = 0, next_id: Size = 1 }

pub type Index {
  folder: Path,
  stamp: Stamp?,
  files: List<IndexFile>,
  pub readonly sealed_end: Position,
  next_id: Size,
  tail: Map<Text, Run> = Map(),
}

pub fn Index.open(folder: Path, state: State, stamp: Stamp?) -> Index {
  files = state.files.map(sealed => IndexFile.open(folder, sealed, stamp))
  Index { folder, stamp, files, sealed_end: state.end, next_id: state.next_id }
}

// Moves on to a later state, and keeps the files that it still has. The tail is emptied if it has
// been sealed.
pub fn Index.catch_up(edit self, state: State) {
  // Only the newest files are ever replaced.
  kept = @files.count(file => state.files.has(file.sealed))
  @files.truncate(kept)
  for sealed in state.files[kept..] { @files.push(IndexFile.open(@folder, sealed, @stamp)) }

  if state.end != @sealed_end { @tail.clear() }
  @sealed_end = state.end
  @next_id = state.next_id
}

pub fn Index.state(self) -> State {
  State { files: @files.map(file => file.sealed), end: @sealed_end, next_id: @next_id }
}

pub fn Index.close_files(edit self) {
  for edit file in @files { file.close() }
}

// What the tail has for a stream.
pub spec fn Index.tail_run(self, stream: Str) -> Run? { @tail.get(stream) }

pub fn Index.head(edit self, stream: Str) -> Head {
  claim if (old self).tail_run(stream) is some(run) { succeeds and result == run.head }
  claim identical(@tail, old @tail)

  if @tail.get(stream) is some(run) { return run.head }
  @newest_sealed_run(stream, Int.max_value())?.head else Head.new()
}

// Returns a run that has this event, which the stream's head has to have.
pub fn Index.run_with(edit self, stream: Str, number: Int) -> Run {
  if @tail.get(stream) is some(run) and run.has(number) { return run }
  if take @newest_sealed_run(stream, number) is some(run) and run.has(number) { return run }
  fail Lost { stream, number }
}

fn Index.newest_sealed_run(edit self, stream: Str, number: Int) -> Run? {
  // An older file mustn't answer for one that's damaged.
  claim if succeeds { disk.Input.with_frame never failed }

  hash = filter.hash_of(stream)
  for i in reverse 0..@files.size {
    if take @files[i].find(stream, hash, number) is some(run) { return run }
  }

  none
}

// Records a stream's new head, and the positions of the events that have just brought it there.
pub fn Index.put(edit self, stream: Str, head: Head, positions: [Position]) {
  // The tail then has that head, and has the positions under the stream's last numbers.
  claim @tail_run(stream) is some(run) and run.head == head and every i in 0..positions.size {
    run.position_of(head.version + 1 - positions.size + i) == positions[i]
  }

  // Unless there's a gap, the earlier events keep their positions. Other streams are left alone.
  claim if (old self).tail_run(stream) is some(was)
      and was.first + was.positions.size + positions.size == head.version + 1 {
    @tail_run(stream) is some(run)
      and run.first == was.first
      and run.positions == was.positions + positions
  }

  claim every other: Text {
    other == stream or @tail_run(other) == (old self).tail_run(other)
  }

  first = head.version + 1 - positions.size
  edit run = @tail.get_or_insert(stream, Run { head, first, positions: [] })

  // There's only a gap in a replay of a scavenged log, where all that came before it is removed.
  if run.first + run.positions.size != first { run = Run { head, first, positions: [] } }
  run.head = head
  run.positions.extend(positions)
}

// Moves the tail to a new file. It has to cover the log up to `end`.
pub fn Index.seal(edit self, end: Position) {
  if @tail.is_empty() { return }
  for _, edit run in @tail { run.drop_through(run.head.removed) }

  var builder = @new_file(@tail.size)
  var runs = List<(Str, read Run)>()
  for stream, run in @tail { runs.push((stream, run)) }
  runs.sort_by(((stream, _)) => stream)
  for (stream, run) in runs { builder.add(stream, run) }

  @files.push(IndexFile.open(@folder, builder.finish(level: 0), @stamp))
  @tail.clear()
  @sealed_end = end
}

pub fn Index.seal_and_merge(edit self, end: Position) {
  @seal(end)
  while @merge_newest() {}
}

// Merges the newest files if enough of them are of one level, and returns whether it did. That can
// make another merge due. Older files that were never merged don't stand in the way.
pub fn Index.merge_newest(edit self) -> Bool {
  if @files.size < files_per_merge { return false }
  start = @files.size - files_per_merge
  level = @files[start].sealed.level
  if not @files[start..].all(file => file.sealed.level == level) { return false }
  @merge_from(start, level + 1)
  true
}

// Merges all the files into one, which drops the positions of all removed events. Returns false if
// there was nothing to merge.
pub fn Index.merge_all(edit self) -> Bool {
  if @files.size <= 1 { return false }
  @merge_from(0, @files[0].sealed.level)
  true
}

// Calls `visit` with each stream's runs, in order. The tail has to have been sealed.
pub fn Index.each_run<E>(edit self, visit: fn(Str, Run) fails E) {
  require @tail.is_empty()

  merge.each_run(edit @files, visit)
}

// Reads all of every file, and fails if any is damaged. Calls `visit` with the files' runs, as
// `each_run` does, and leaves out the tail.
pub fn Index.verify<E>(edit self, visit: fn(Str, Run) fails E) {
  claim if succeeds { IndexFile.verify.calls.size == old @files.size }

  for edit file in @files { file.verify() }
  merge.each_run(edit @files, visit)
}

// Replaces the files from `start` on with one.
fn Index.merge_from(edit self, start: Size, level: Size) {
  var builder = @new_file(@files[start..].sum(file => file.sealed.streams))
  merge.each_run(edit @files[start..], (stream, run) => builder.add(stream, run))
  @files.truncate(start)
  @files.push(IndexFile.open(@folder, builder.finish(level), @stamp))
}

fn Index.new_file(edit self, max_streams: Size) -> IndexFileBuilder {
  @next_id += 1
  IndexFileBuilder.new(@folder, @next_id - 1, max_streams, @stamp)
}
