// A sealed index file. It's written once, and maps a stream and an event number to a position.
//
// It has blocks of runs, sorted by stream and then by number, and ends with a summary, which has
// the first key of each block and a filter of the streams. Only the summary is kept in memory, so a
// lookup reads at most one block. Keys are whole names, so two streams can't be confused.
import bytes { Bytes }
import cursor
import io
import leb128
import ./disk { Stamp }
import ./filter { Filter }
import ./log { Position }
import ./stream { Head, Number }

const block_bytes = 2048
pub const max_run_size = 256

// The positions of consecutive events of one stream, from number `first` on. `head` is the stream's
// head as of the file that the run is in.
pub data Run { head: Head, first: Number, positions: List<Position> }

pub fn Run.has(self, number: Int) -> Bool { @first <= number < @first + @positions.size }

pub spec fn Run.position_of(self, number: Int) -> Position? {
  if @has(number) { @positions[number - @first] } else { none }
}

// Drops the positions of events up to and including `number`.
pub fn Run.drop_through(edit self, number: Size) {
  claim @head == old @head
  claim every other: Int {
    @position_of(other) == if other <= number { none } else { (old self).position_of(other) }
  }

  count = (number + 1 - @first).clamp(0, @positions.size)
  @positions.remove_range(0, count)
  @first += count
}

// Adds the positions of a later run of the same stream. Returns false if that doesn't start where
// this one ends.
pub fn Run.extend(edit self, later: Run) -> Bool {
  // Each event keeps its position, and no other gets one.
  claim every number: Int {
    if result {
      @position_of(number) == ((old self).position_of(number) else later.position_of(number))
    }
  }

  claim @head == old @head and if later.first == old @first + old @positions.size { result }

  if later.positions.is_empty() { return true }
  if @positions.is_empty() { @first = later.first }
  if later.first != @first + @positions.size { return false }
  @positions.extend(later.positions)
  true
}

// The index has no position for an event that the stream's head says is there.
pub data Lost { stream: Text, number: Int }

pub Lost is Shown {
  fn text(self) -> LogLine { "the index has lost event {@number} of {@stream}" }
}

// What the manifest keeps of a file. `level` counts the rounds of merging that went into it. The
// summary starts at `summary_at`.
pub data Sealed { id: Size, level: Size, streams: Size, summary_at: Size, size: Size }

pub fn file_name(id: Size) -> Text { "{id.zero_pad(8)}.index" }

// Where a block is, and its first key.
data Fence { stream: Text, first: Number, offset: Size }

data Summary is Bytes { fences: List<Fence>, filter: Filter }

// In a block, each run is its stream, its first number and this. A search skips it unread.
type Value = run(Head, List<Position>)

Value is Bytes

// Makes a frame's checksum depend on which file it's in.
fn place_of(id: Size, offset: Size) -> Int { offset ^ (Int(u32.wrap(id)) << 30) }

pub type IndexFileBuilder {
  id: Size,
  output: disk.Output,
  summary: Summary,
  streams: Size = 0,
  last_stream: Text? = none,
  block: List<u8> = [],
  value: List<u8> = [],
}

pub fn IndexFileBuilder.new(
  folder: Path,
  id: Size,
  max_streams: Size,
  stamp: Stamp? = none,
) -> IndexFileBuilder {
  output = disk.Output.open("{folder}/{file_name(id)}", 0, stamp)
  IndexFileBuilder { id, output, summary: Summary { fences: [], filter: Filter.new(max_streams) } }
}

// Runs have to be added in order. A long one is split.
pub fn IndexFileBuilder.add(edit self, stream: Str, run: Run) {
  if @last_stream != stream {
    @last_stream = Text(stream)
    @summary.filter.add(filter.hash_of(stream))
    @streams += 1
  }

  for start in 0..max(run.positions.size, 1) by max_run_size {
    first = run.first + start
    if @block.is_empty() {
      @summary.fences.push(Fence { stream, first, offset: @output.size })
    }

    @value.clear()
    bytes.encode_to(
      Value.run(run.head, run.positions[start..].first_items(max_run_size)),
      edit @value,
    )
    cursor.put_length_prefixed(edit @block, stream)
    leb128.put(edit @block, u64(first))
    cursor.put_length_prefixed(edit @block, @value)
    if @block.size >= block_bytes { @end_block() }
  }
}

fn IndexFileBuilder.end_block(edit self) {
  @output.add(@block, place_of(@id, @output.size))
  @block.clear()
}

// Makes the file durable.
pub fn IndexFileBuilder.finish(take self, level: Size) -> Sealed {
  claim if succeeds { io.File.sync returned _ }

  if not @block.is_empty() { @end_block() }
  summary_at = @output.size
  @output.add(bytes.encode(@summary), place_of(@id, summary_at))
  sealed = Sealed { id: @id, level, streams: @streams, summary_at, size: @output.size }
  @output.finish()
  sealed
}

// A run in a block, with its value still encoded.
data EncodedRun { stream: [u8], first: Size, value: [u8] }

fn next_run(edit block: cursor.Cursor) -> EncodedRun {
  stream = block.length_prefixed()
  first = block.varint_size()
  EncodedRun { stream, first, value: block.length_prefixed() }
}

// A block whose checksum is right doesn't hold runs.
data Malformed {}

fn EncodedRun.decode(self) -> Run {
  :run(head, positions) = bytes.try_decode<Value>(@value) else fail Malformed {}
  Run { head, first: Number.of(@first) else fail Malformed {}, positions }
}

pub type IndexFile { pub readonly sealed: Sealed, input: disk.Input, summary: Summary }

pub fn IndexFile.open(folder: Path, sealed: Sealed, stamp: Stamp? = none) -> IndexFile {
  var input = disk.Input.open("{folder}/{file_name(sealed.id)}", sealed.size, stamp)
  place = place_of(sealed.id, sealed.summary_at)
  summary = input.with_frame(sealed.summary_at, place, (body, _) => bytes.try_decode<Summary>(body))
    else fail input.damaged(sealed.summary_at)

  IndexFile { sealed, input, summary }
}

pub fn IndexFile.close(edit self) { @input.close() }

// Returns the stream's last run that starts at or before `number`. `hash` is that of its name.
pub fn IndexFile.find(edit self, stream: Str, hash: u64, number: Int) -> Run? {
  if not @summary.filter.may_have(hash) { return none }
  blocks = @summary.fences.partition_point(
    fence => (fence.stream[..], Int(fence.first)) <= (stream, number)
  )
  if blocks == 0 { return none }

  end = @summary.fences.get(blocks)?.offset else @sealed.summary_at
  @input.preload(@summary.fences[blocks - 1].offset, end)
  @with_block(blocks - 1, (edit block) => {
    var found: EncodedRun? = none
    while not block.is_at_end() {
      encoded = next_run(edit block)
      if encoded.stream == stream.bytes and encoded.first <= number {
        found = encoded
      } else if found is not none {
        break
      }
    }

    if found is some(encoded) { encoded.decode() } else { none }
  })
}

pub fn IndexFile.blocks(self) -> Size { @summary.fences.size }

pub fn IndexFile.runs_in(edit self, block: Size) -> List<(Text, Run)> {
  @with_block(block, (edit reader) => {
    var runs = List<(Text, Run)>()
    while not reader.is_at_end() {
      encoded = next_run(edit reader)
      runs.push((encoded.stream.utf8() else fail Malformed {}, encoded.decode()))
    }

    runs
  })
}

// Reads the whole file, and fails unless `find` would give the same as reading it in order does.
pub fn IndexFile.verify(edit self) {
  var previous: (Text, Run)? = none
  for block in 0..@blocks() {
    runs = @runs_in(block)
    fence = @summary.fences[block]
    if not (runs.first() is some((stream, run))
        and stream == fence.stream
        and run.first == fence.first) {
      fail @input.damaged(fence.offset)
    }

    for current in take runs {
      if not @summary.filter.may_have(filter.hash_of(current.0))
          or (previous is some(earlier) and not can_follow(earlier, current)) {
        fail @input.damaged(fence.offset)
      }

      previous = current
    }
  }
}

fn can_follow(earlier: (Text, Run), later: (Text, Run)) -> Bool {
  if earlier.0 != later.0 { return earlier.0 < later.0 }
  later.1.head == earlier.1.head and later.1.first == earlier.1.first + earlier.1.positions.size
}

fn IndexFile.with_block<R: Owned>(
  edit self,
  block: Size,
  use: fn(edit cursor.Cursor) -> R fails cursor.Error | Malformed,
) -> R {
  offset = @summary.fences[block].offset
  result = @input.with_frame(offset, place_of(@sealed.id, offset), (body, _) => {
    var reader = cursor.new(body)
    some(use(edit reader)) catch _ { none }
  })

  result else fail @input.damaged(offset)
}
