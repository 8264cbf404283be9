// Writes and reads files of frames. Segments and index files are both made of these.
import io
import leb128
import ./frame

const write_buffer_bytes = 256 << 10
const page_bytes = 4096
const max_kept_window_bytes = 64 << 10

// A file doesn't hold what was saved in it.
pub data Damaged { file: Text, offset: Int }

pub Damaged is Shown {
  fn text(self) -> LogLine { "{@file} is damaged at byte {@offset}" }
}

// A random number that a store is made with. It goes into the checksum of each frame, so a file
// from another store is refused. Stores that were made before there were stamps have none.
pub type Stamp = u32 where it != 0

pub fn new_stamp() -> Stamp { u32(1 + Random.below(u32.max_value())) }

fn stamped(place: Int, stamp: Stamp?) -> Int {
  if stamp is some(it) { place ^ Int(it) } else { place }
}

// A file that frames are being added to. `size` includes what's still in the buffer.
pub type Output { file: io.File, stamp: Stamp?, buffer: List<u8> = [], pub readonly size: Size }

// Opens or creates a file, to add to its first `size` bytes. Anything after those is cut off, since
// it was left by a run that didn't commit.
pub fn Output.open(path: Path, size: Size, stamp: Stamp? = none) -> Output {
  file = io.open_to_write(path, create: size == 0)
  cut_file(file, size)
  Output { file, stamp, size }
}

// Cuts off anything after a file's first `size` bytes. It's damaged if it doesn't have those.
pub fn cut(path: Path, size: Size) { cut_file(io.open_to_write(path, create: false), size) }

fn cut_file(file: io.File, size: Size) {
  found = file.size()
  if found < size { fail Damaged { file: file.name, offset: found } }
  if found > size { file.resize(size) }
}

pub fn Output.add(edit self, body: [u8], place: Int) {
  before = @buffer.size
  frame.put(edit @buffer, body, stamped(place, @stamp))
  @size += @buffer.size - before
  if @buffer.size >= write_buffer_bytes { @flush() }
}

// Makes what has been added readable, but not durable.
pub fn Output.flush(edit self) {
  if @buffer.is_empty() { return }
  @file.write_at(@size - @buffer.size, @buffer)
  @buffer.clear()
}

// Makes the file durable, and closes it.
pub fn Output.finish(take self) {
  // What was buffered is written first, so the sync covers it.
  claim before io.File.sync(_) { (old @buffer).is_empty() or io.File.write_at returned _ }
  claim if succeeds { io.File.sync returned _ }

  @flush()
  @file.sync()
}

// A file that frames are read from. It keeps the pages that it read last, so that reading
// neighbors, in either direction, takes few calls. Nothing past `size` is ever read.
pub type Input {
  path: Path,
  name: Text,
  file: io.File?,
  stamp: Stamp?,
  pub size: Size,
  window: List<u8> = [],
  window_start: Size = 0,
}

pub fn Input.open(path: Path, size: Size, stamp: Stamp? = none) -> Input {
  file = io.open(path)
  Input { path, name: copy file.name, file, stamp, size }
}

// The next read that needs the file opens it again, by its path.
pub fn Input.close(edit self) { @file = none }

pub fn Input.damaged(self, offset: Int) -> Damaged { Damaged { file: @name, offset } }

// Calls `use` with the body of the frame at `offset`, and the size of the whole frame.
pub fn Input.with_frame<R: Owned, E>(
  edit self,
  offset: Size,
  place: Int,
  use: fn([u8], Size) -> R fails E,
) -> R {
  // Many files are open at once, so none holds on to a large frame.
  claim if succeeds { @window.size <= max_kept_window_bytes }

  if offset >= @size { fail @damaged(offset) }
  @load(offset, min(offset + leb128.max_size, @size))
  size = frame.size_of(@window[offset - @window_start..]) else fail @damaged(offset)
  if size > @size - offset { fail @damaged(offset) }

  @load(offset, offset + size)
  body = frame.body_of(@window[offset - @window_start..], stamped(place, @stamp))
    else fail @damaged(offset)
  result = use(body, size)
  if @window.size > max_kept_window_bytes { @window = [] }
  result
}

// Reads just the bytes from `start` up to `end`. That's quicker than whole pages, for a caller who
// knows where a frame ends and won't want its neighbors.
pub fn Input.preload(edit self, start: Size, end: Size) {
  if not @has_loaded(start, end) { @read_window(start, end) }
}

// Makes the window cover the bytes from `start` up to `end`.
fn Input.load(edit self, start: Size, end: Size) {
  if @has_loaded(start, end) { return }
  page = start - start % page_bytes
  @read_window(page, min(max(end, page + 2 * page_bytes), @size))
}

fn Input.has_loaded(self, start: Size, end: Size) -> Bool {
  @window_start <= start and end <= @window_start + @window.size
}

fn Input.read_window(edit self, start: Size, end: Size) {
  if @file is none { @file = io.open(@path) }
  file = @file else panic("the file was just opened")
  @window_start = start
  @window.truncate(end - start)
  @window.grow_to(end - start, 0)
  found = file.read_at(start, edit @window)
  @window.truncate(found)
  if start + found < end { fail @damaged(start + found) }
}
