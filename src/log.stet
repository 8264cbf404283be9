// The one log that all streams share. It's a list of segment files, and only the last is added to.
// Reading within one of them is in segment.stet.
//
// A record's position is the number of bytes that had ever been added to the log before it. It
// stays the same when a scavenge moves the record to another file, and is never used again.
import io
import lru
import ./disk { Stamp }
import ./layout { Layout }
import ./layout_pages { LayoutPage }
import ./marks { Marks }
import ./segment { Reader, Segment }

const max_open_segments = 64

pub type Position = Size

// What the manifest keeps of the log.
pub data State { segments: List<Segment> = [], end: Position = 0, next_id: Size = 1 }

// `output` is the last segment, while it has records that aren't durable yet. `directories`
// outlast their segments' readers, so that opening one again costs no more for being scavenged.
pub type SharedLog {
  folder: Path,
  stamp: Stamp?,
  segment_bytes: Size,
  pub readonly state: State,
  output: disk.Output? = none,
  readers: lru.Lru<Size, Reader>,
  directories: Map<Size, Frozen<List<LayoutPage>>> = Map(),
}

pub fn SharedLog.new(
  folder: Path,
  segment_bytes: Size,
  take state: State,
  stamp: Stamp? = none,
) -> SharedLog {
  readers: lru.Lru<Size, Reader> = lru.Lru.new(max_entries: max_open_segments, max_weight: 0)
  SharedLog { folder, stamp, segment_bytes, state, readers }
}

pub fn file_name(id: Size) -> Text { "{id.zero_pad(8)}.segment" }

fn SharedLog.path_of(self, id: Size) -> Path { "{@folder}/{file_name(id)}" }

fn SharedLog.new_id(edit self) -> Size {
  @state.next_id += 1
  @state.next_id - 1
}

// Adds a record, and returns its position. It can be read at once, and is durable after `sync`.
pub fn SharedLog.add(edit self, record: [u8]) -> Position {
  // The log's end only moves forward, so no position is given twice.
  claim if succeeds { result == old @state.end and @state.end > result }

  position = @state.end
  if not @can_add_to_last() {
    @sync()
    id = @new_id()
    @state.segments.push(Segment { id, end: position, size: 0 })
  }

  at = @state.segments.size - 1
  if @output is none {
    @output = disk.Output.open(@path_of(@state.segments[at].id), @state.segments[at].size, @stamp)
  }

  edit output = @output else panic("the last segment was just opened")
  offset = output.size
  output.add(record, position)
  edit segment = @state.segments[at]
  segment.end += output.size - offset
  segment.size = output.size
  @state.end = segment.end
  position
}

fn SharedLog.can_add_to_last(self) -> Bool {
  last = @state.segments.last() else return false
  last.end == @state.end and last.kind() is :unscavenged and last.size < @segment_bytes
}

pub fn SharedLog.sync(edit self) {
  claim if succeeds and old @output is not none { io.File.sync returned _ }

  if take @output.take() is some(output) { output.finish() }
}

// Moves on to a later state.
pub fn SharedLog.catch_up(edit self, state: State) {
  ids = Set.of(state.segments.map(segment => segment.id))
  for segment in replace(edit @state, state).segments {
    if not ids.has(segment.id) { @forget(segment.id) }
  }
}

pub fn SharedLog.close_files(edit self) {
  for i in 0..@readers.size() { @readers.value(i).close() }
}

// Cuts off whatever a run that didn't commit added to the last segment.
pub fn cut_uncommitted(folder: Path, committed: State) {
  last = committed.segments.last() else return
  disk.cut("{folder}/{file_name(last.id)}", last.file_bytes())
}

// Calls `use` with the record at `position`, which has to be there.
pub fn SharedLog.with_record<R: Owned, E>(
  edit self,
  position: Position,
  use: fn([u8]) -> R fails E,
) -> R {
  segment = @state.segments.get(@state.segments.partition_point(segment => segment.end <= position))
    else fail damaged(position)

  @reader_of(copy segment).with_record(position, use)
}

// Calls `visit` with each record from `start` on, in order. `start` can't be inside a record.
pub fn SharedLog.scan<E>(edit self, start: Position, visit: fn(Position, [u8]) fails E) {
  for segment in @state.segments.filter(segment => segment.end > start) {
    @scan_segment(segment, start, (position, record, _) => visit(position, record))
  }
}

// `visit` also gets the size of the record's frame.
fn SharedLog.scan_segment<E>(
  edit self,
  segment: Segment,
  start: Position,
  visit: fn(Position, [u8], Size) fails E,
) {
  @reader_of(segment).scan(start, visit)
  @forget(segment.id)
}

// Calls `visit` with each record at or after `from`, or going backward at or before it, until that
// returns false. Unlike in a scan, `from` can be any position.
//
// Like a scan, it forgets each segment that it has passed, so its memory doesn't grow with the log.
pub fn SharedLog.walk<E>(
  edit self,
  edit marks: Marks,
  from: Position,
  is_backward: Bool,
  visit: fn(Position, [u8]) -> Bool fails E,
) {
  // It never steps over a damaged frame.
  claim if succeeds { disk.Input.with_frame never failed } except [visit]

  if is_backward {
    @walk_backward(edit marks, from, visit)
  } else {
    @walk_forward(edit marks, from, visit)
  }
}

fn SharedLog.walk_forward<E>(
  edit self,
  edit marks: Marks,
  from: Position,
  visit: fn(Position, [u8]) -> Bool fails E,
) {
  claim if succeeds { disk.Input.with_frame never failed } except [visit]

  for at in @state.segments.partition_point(segment => segment.end <= from)..@state.segments.size {
    if not @reader_of(copy @state.segments[at]).walk_forward(edit marks, from, visit) { return }
    @forget(@state.segments[at].id)
  }
}

fn SharedLog.walk_backward<E>(
  edit self,
  edit marks: Marks,
  from: Position,
  visit: fn(Position, [u8]) -> Bool fails E,
) {
  claim if succeeds { disk.Input.with_frame never failed } except [visit]

  passed = @state.segments.partition_point(segment => segment.end <= from)
  for at in reverse 0..min(passed + 1, @state.segments.size) {
    if not @reader_of(copy @state.segments[at]).walk_backward(edit marks, from, visit) { return }
    @forget(@state.segments[at].id)
  }
}

// Neighboring segments, whose wanted records take `kept_bytes`, and that are to become one.
pub data Group { segments: List<Segment>, kept_bytes: Size }

// Reads the whole log, and returns the groups that are worth rewriting, with the oldest first.
pub fn SharedLog.plan_rewrites<E>(
  edit self,
  is_wanted: fn(Position, [u8]) -> Bool fails E,
) -> List<Group> {
  var groups = List<Group>()
  for segment in copy @state.segments {
    var kept_bytes: Size = 0
    @scan_segment(segment, 0, (position, record, size) => if is_wanted(position, record) {
      kept_bytes += size
    })

    if edit groups.last() is some(group) and group.kept_bytes + kept_bytes <= @segment_bytes {
      group.segments.push(segment)
      group.kept_bytes += kept_bytes
    } else {
      groups.push(Group { segments: [segment], kept_bytes })
    }
  }

  groups.filter(
    group => group.segments.size > 1
      or group.kept_bytes < group.segments[0].size
      or group.segments[0].is_slow_to_read()
  )
}

// Replaces a group with a new segment that has just its wanted records, at the same positions. The
// old files stay as they are.
pub fn SharedLog.rewrite<E>(
  edit self,
  group: Group,
  is_wanted: fn(Position, [u8]) -> Bool fails E,
) {
  // Positions that were freed aren't given out again.
  claim @state.end == old @state.end

  @sync()
  at = @state.segments.find(group.segments[0]) else panic("a group is planned from this log")
  if group.kept_bytes > 0 {
    @state.segments.insert(at + group.segments.size, @copy_wanted(group, is_wanted))
  }

  @state.segments.remove_range(at, at + group.segments.size)
  for segment in group.segments { @forget(segment.id) }
}

fn SharedLog.copy_wanted<E>(
  edit self,
  group: Group,
  is_wanted: fn(Position, [u8]) -> Bool fails E,
) -> Segment {
  // The old segments are about to be removed, so a copy that missed anything mustn't succeed.
  claim if succeeds {
    SharedLog.scan_segment.calls.size == group.segments.size
      and SharedLog.scan_segment never failed
      and disk.Input.with_frame never failed
      and io.File.write_at never failed
      and io.File.sync returned _
  }

  id = @new_id()
  var output = disk.Output.open(@path_of(id), 0, @stamp), pages = List<Layout>()
  for i, segment in group.segments {
    invariant SharedLog.scan_segment.calls.size == i and SharedLog.scan_segment never failed
    invariant disk.Input.with_frame never failed and io.File.write_at never failed

    @scan_segment(segment, 0, (position, record, size) => if is_wanted(position, record) {
      output.add(record, position)
      layout_pages.add(edit pages, position, size)
    })
  }

  last = pages.last() else panic("only a group with wanted records is copied")
  directory_bytes = layout_pages.write(edit output, pages)
  layout_bytes = output.size - last.size
  output.finish()
  Segment { id, end: last.end, size: last.size, layout_bytes, directory_bytes }
}

// The failure for a position that doesn't have the record that it should.
pub fn damaged(position: Position) -> disk.Damaged {
  disk.Damaged { file: "the log", offset: position }
}

fn SharedLog.reader_of(edit self, segment: Segment) -> edit Reader fails io.Error | disk.Damaged {
  if edit @output is some(output) { output.flush() }
  if @readers.find_index(segment.id) is none {
    opened = Reader.open(@path_of(segment.id), segment, @stamp, edit @directories)
    _ = @readers.put(segment.id, opened, weight: 0)
  }

  edit reader = @readers.lookup(segment.id) else panic("the segment was just opened")
  reader.catch_up(segment)
  reader
}

fn SharedLog.forget(edit self, id: Size) {
  @readers.remove(id)
  _ = @directories.swap_remove(id)
}
