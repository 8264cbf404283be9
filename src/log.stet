// The one log that all streams share. It's a list of segment files, and only the last is added to.
//
// A record's position is the number of bytes that had ever been added to the log before it.
import io
import lru
import ./disk

const max_open_segments = 64

pub type Position = Size

// `start` is the position of the segment's first record, and `size` is how many bytes it has.
pub data Segment { id: Size, start: Position, size: Size }

// What the manifest keeps of the log.
pub data State { segments: List<Segment> = [], end: Position = 0, next_id: Size = 1 }

// `output` is the last segment, while it has records that aren't durable yet.
pub type SharedLog {
  folder: Path,
  segment_bytes: Size,
  pub readonly state: State,
  output: disk.Output? = none,
  inputs: lru.Lru<Size, disk.Input>,
}

pub fn SharedLog.new(folder: Path, segment_bytes: Size, take state: State) -> SharedLog {
  inputs: lru.Lru<Size, disk.Input> = lru.Lru.new(max_entries: max_open_segments, max_weight: 0)
  SharedLog { folder, segment_bytes, state, inputs }
}

pub fn Segment.file_name(self) -> Text { "{@id.zero_pad(8)}.segment" }

fn SharedLog.path_of(self, segment: Segment) -> Path { "{@folder}/{segment.file_name()}" }

// Adds a record, and returns its position. It can be read at once, and is durable after `sync`.
pub fn SharedLog.add(edit self, record: [u8]) -> Position {
  if not (@state.segments.last() is some(last) and last.size < @segment_bytes) {
    @sync()
    @state.segments.push(Segment { id: @state.next_id, start: @state.end, size: 0 })
    @state.next_id += 1
  }

  at = @state.segments.size - 1
  if @output is none {
    @output = disk.Output.open(@path_of(@state.segments[at]), @state.segments[at].size)
  }

  edit output = @output else panic("the last segment was just opened")
  position = @state.end
  output.add(record, position)
  @state.end += output.size - @state.segments[at].size
  @state.segments[at].size = output.size
  position
}

pub fn SharedLog.sync(edit self) {
  if take @output.take() is some(output) { output.finish() }
}

// Calls `use` with the record at `position`, which has to be there.
pub fn SharedLog.with_record<R: Owned, E>(
  edit self,
  position: Position,
  use: fn([u8]) -> R fails E,
) -> R {
  after = @state.segments.partition_point(segment => segment.start <= position)
  if after == 0 { fail damaged(position) }
  segment = @state.segments[after - 1]
  @input_of(segment).with_frame(position - segment.start, position, (record, _) => use(record))
}

// Calls `visit` with each record from `start` on, in order. A record has to begin at `start`,
// unless that's the end of the log.
pub fn SharedLog.scan<E>(edit self, start: Position, visit: fn(Position, [u8]) fails E) {
  for segment in copy @state.segments {
    var offset: Size = max(start - segment.start, 0)
    if offset >= segment.size { continue }
    edit input = @input_of(segment)
    while offset < segment.size {
      position = segment.start + offset
      offset += input.with_frame(offset, position, (record, size) => {
        visit(position, record)
        size
      })
    }
  }
}

// The failure for a position that doesn't have the record that it should.
pub fn damaged(position: Position) -> disk.Damaged {
  disk.Damaged { file: "the log", offset: position }
}

fn SharedLog.input_of(edit self, segment: Segment) -> edit disk.Input fails io.Error {
  if edit @output is some(output) { output.flush() }
  if @inputs.find_index(segment.id) is none {
    _ = @inputs.put(segment.id, disk.Input.open(@path_of(segment), segment.size), weight: 0)
  }

  edit input = @inputs.lookup(segment.id) else panic("the segment was just opened")
  input.size = segment.size  // The last segment grows.
  input
}
