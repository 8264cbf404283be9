// One file of the log, and reading the records in it.
import ./disk { Stamp }
import ./layout { Extent, Layout }
import ./layout_pages { LayoutPage }
import ./log { Position }
import ./marks { Marks, bytes_between_marks }

// One page of a layout takes up to about this much. So a whole layout that's no larger is as quick
// to read, and isn't worth rewriting its segment for.
const max_unpaged_layout_bytes = 1024

// `end` is the position after the segment's last record, and `size` is how many bytes its records
// take. `layout_bytes` is all that follows them in the file, which includes `directory_bytes`.
pub data Segment {
  id: Size,
  end: Position,
  size: Size,
  layout_bytes: Size = 0,
  directory_bytes: Size = 0,
}

pub type Kind =
  // Its records have no gaps, so it needs no layout. Only this kind is added to.
  | unscavenged
  // An earlier build scavenged it, and saved its layout as one page of any size.
  | whole_layout
  // It was scavenged, and its layout is in pages, with a directory of them.
  | paged_layout

// The manifest only has the sizes, where a part that a segment doesn't have takes no bytes.
pub fn Segment.kind(self) -> Kind {
  if @layout_bytes == 0 {
    :unscavenged
  } else if @directory_bytes == 0 {
    :whole_layout
  } else {
    :paged_layout
  }
}

pub fn Segment.file_bytes(self) -> Size { @size + @layout_bytes }

pub fn Segment.is_slow_to_read(self) -> Bool {
  @kind() is :whole_layout and @layout_bytes > max_unpaged_layout_bytes
}

// Has one page of the layout in memory at a time. `layout` is that of the page at `page`, once
// there is one.
pub type Reader {
  id: Size,
  input: disk.Input,
  pages: Frozen<List<LayoutPage>>,
  page: Size? = none,
  layout: Layout = Layout.new(),
}

pub fn Reader.open(
  path: Path,
  segment: Segment,
  stamp: Stamp?,
  edit directories: Map<Size, Frozen<List<LayoutPage>>>,
) -> Reader {
  claim if succeeds { disk.Input.with_frame never failed }

  id = segment.id
  var input = disk.Input.open(path, segment.file_bytes(), stamp)
  match segment.kind() {
    // There's no layout to load, so it's on its one page already. `catch_up` fills that in.
    :unscavenged => Reader { id, input, pages: segment.as_one_page(), page: 0 }
    :whole_layout => Reader { id, input, pages: segment.as_one_page() }
    :paged_layout => {
      if not directories.has(id) { directories[id] = read_directory(edit input, segment) }
      Reader { id, input, pages: directories[id] }
    }
  }
}

// Stands in for the directory of a segment that has none.
fn Segment.as_one_page(self) -> Frozen<List<LayoutPage>> {
  Frozen.of([LayoutPage { end: @end, offset: 0, frame_at: @size, frame_bytes: @layout_bytes }])
}

fn read_directory(edit input: disk.Input, segment: Segment) -> Frozen<List<LayoutPage>> {
  at = segment.file_bytes() - segment.directory_bytes
  input.preload(at, segment.file_bytes())
  pages = input.with_frame(at, segment.end, (body, _) => layout_pages.decode(body, segment.size))
  Frozen.of(pages else fail input.damaged(at))
}

// An unscavenged segment is one extent, and may have grown.
pub fn Reader.catch_up(edit self, segment: Segment) {
  if segment.kind() is not :unscavenged or segment.size == @layout.size { return }
  added = segment.size - @layout.size
  @layout.add(segment.end - added, added)
  @input.size = segment.size
}

// The next read opens the file again.
pub fn Reader.close(edit self) { @input.close() }

// Calls `use` with the record at `position`, which has to be there.
pub fn Reader.with_record<R: Owned, E>(
  edit self,
  position: Position,
  use: fn([u8]) -> R fails E,
) -> R {
  @turn_to(@page_for(position))
  offset = @layout.offset_of(position) else fail log.damaged(position)
  @input.with_frame(offset, position, (record, _) => use(record))
}

// Calls `visit` with each record from `start` on, and the size of its frame. `start` can't be
// inside a record.
pub fn Reader.scan<E>(edit self, start: Position, visit: fn(Position, [u8], Size) fails E) {
  _ = @each_extent(start, (edit reader, extent) => {
    first = max(extent.position, start)
    reader.each_record(extent, first, extent.end(), (position, record, size) => {
      visit(position, record, size)
      true
    })
  })
}

// Calls `visit` with each record at or after `from`, and returns false as soon as that does.
pub fn Reader.walk_forward<E>(
  edit self,
  edit marks: Marks,
  from: Position,
  visit: fn(Position, [u8]) -> Bool fails E,
) -> Bool {
  claim if succeeds { disk.Input.with_frame never failed } except [visit]

  @each_extent(from, (edit reader, extent) => {
    reader.walk_extent(edit marks, extent, from, extent.end(), (position, record) => {
      position < from or visit(position, record)
    })
  })
}

// Calls `visit` with each record at or before `from`, newest first, and returns false as soon as
// that does.
pub fn Reader.walk_backward<E>(
  edit self,
  edit marks: Marks,
  from: Position,
  visit: fn(Position, [u8]) -> Bool fails E,
) -> Bool {
  claim if succeeds { disk.Input.with_frame never failed } except [visit]

  for page in reverse 0..=@page_for(from) {
    @turn_to(page)
    if not @walk_page_backward(edit marks, from, visit) { return false }
  }

  true
}

// Returns the first page that goes past `position`, or else the last.
fn Reader.page_for(self, position: Position) -> Size {
  @pages[..@pages.size - 1].partition_point(page => page.end <= position)
}

fn Reader.turn_to(edit self, index: Size) {
  claim if succeeds { disk.Input.with_frame never failed }

  if @page == index { return }
  page = copy @pages[index]
  @input.preload(page.frame_at, page.frame_at + page.frame_bytes)
  @layout = @input.with_frame(
    page.frame_at,
    page.end,
    (body, _) => layout.decode(body, page.offset),
  ) else fail @input.damaged(page.frame_at)
  @page = index
}

// Calls `visit` with each extent that goes past `from`, and returns false as soon as that does.
fn Reader.each_extent<E>(
  edit self,
  from: Position,
  visit: fn(edit Reader, Extent) -> Bool fails E,
) -> Bool {
  for page in @page_for(from)..@pages.size {
    @turn_to(page)
    for i in @layout.extents.partition_point(extent => extent.end() <= from)..@layout.extents.size {
      extent = copy @layout.extents[i]
      if not visit(edit self, extent) { return false }
    }
  }

  true
}

// Calls `visit` with the extent's records from the one at `start` up to `end`, and with the sizes
// of their frames. Returns false as soon as that does.
fn Reader.each_record<E>(
  edit self,
  extent: Extent,
  start: Position,
  end: Position,
  visit: fn(Position, [u8], Size) -> Bool fails E,
) -> Bool {
  var position = start
  while position < end {
    offset = extent.offset + position - extent.position
    (size, goes_on) =
      @input.with_frame(offset, position, (record, size) => (size, visit(position, record, size)))
    if not goes_on { return false }
    position += size
  }

  true
}

// Calls `visit` with the extent's records that start before `end`, and returns false as soon as
// that does. It begins at the last record that's known to start at or before `near`, or else the
// first, and leaves marks as it goes.
//
// Looking for a frame near a position would be quicker. But an event's data can look like one, and
// so can the next whole frame after a damaged one.
fn Reader.walk_extent<E>(
  edit self,
  edit marks: Marks,
  extent: Extent,
  near: Position,
  end: Position,
  visit: fn(Position, [u8]) -> Bool fails E,
) -> Bool {
  id = copy @id
  start = max(extent.position, marks.at_or_before(id, near) else 0)
  var marked = start
  @each_record(extent, start, end, (position, record, _) => {
    if position - marked >= bytes_between_marks {
      marks.add(id, position)
      marked = position
    }

    visit(position, record)
  })
}

// Calls `visit` with the page's records at or before `from`, newest first, and returns false as
// soon as that does.
fn Reader.walk_page_backward<E>(
  edit self,
  edit marks: Marks,
  from: Position,
  visit: fn(Position, [u8]) -> Bool fails E,
) -> Bool {
  claim if succeeds { disk.Input.with_frame never failed } except [visit]

  for i in reverse 0..@layout.extents.partition_point(extent => extent.position <= from) {
    extent = copy @layout.extents[i]
    var end = min(extent.end(), from + 1)
    while end > extent.position {
      invariant end <= from + 1

      for position in reverse @last_positions(edit marks, extent, end) {
        offset = extent.offset + position - extent.position
        if not @input.with_frame(offset, position, (record, _) => visit(position, record)) {
          return false
        }

        end = position
      }
    }
  }

  true
}

// Returns the positions of the extent's last records before `end`, back as far as a mark. A frame
// doesn't say where the one before it starts, so going backward takes one such stretch at a time.
fn Reader.last_positions(
  edit self,
  edit marks: Marks,
  extent: Extent,
  end: Position,
) -> List<Position> {
  claim if succeeds {
    every position in result { extent.position <= position < end }
  }

  var positions = List<Position>()
  _ = @walk_extent(edit marks, extent, end - 1, end, (position, _) => {
    invariant every found in positions { extent.position <= found < end }

    if positions.first() is some(mark) and position - mark >= bytes_between_marks {
      positions.clear()
    }

    positions.push(position)
    true
  })

  positions
}
