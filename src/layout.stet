// Says where each record is in a segment's file. Scavenging closes up the gaps between the records
// that it keeps, and this is what lets them keep their positions.
import bytes { Bytes }

// Bytes that are consecutive both in the log, from `position`, and in the file, from `offset`.
pub data Extent { position: Size, offset: Size, size: Size }

pub fn Extent.end(self) -> Int { @position + @size }

// `size` is the offset after the last extent, and `end` is the position after it.
pub type Layout {
  pub readonly extents: List<Extent> = [],
  pub readonly size: Size = 0,
  pub readonly end: Size = 0,
}
  claim every extent in @extents {
    extent.end() <= @end and extent.offset + extent.size <= @size
  }

  // No two extents overlap, in the log or in the file.
  claim every i in 0..@extents.size {
    every j in i + 1..@extents.size {
      @extents[i].end() <= @extents[j].position
        and @extents[i].offset + @extents[i].size <= @extents[j].offset
    }
  }

spec fn Extent.puts(self, position: Int, offset: Int) -> Bool {
  @position <= position < @position + @size and offset == @offset + position - @position
}

// Whether the log's byte at `position` is in the file at `offset`.
spec fn Layout.puts(self, position: Int, offset: Int) -> Bool {
  any i in 0..@extents.size { @extents[i].puts(position, offset) }
}

// Its first extent will be at `offset` in the file.
pub fn Layout.new(offset: Size = 0) -> Layout { Layout { size: offset } }

// Notes that the file's next `size` bytes are those of the log from `position` on.
pub fn Layout.add(edit self, position: Size, size: Size) {
  require position >= @end
  claim @size == old @size + size and @end == position + size

  // The new bytes are where they were written, and no other has moved.
  claim every at: Int, offset: Int {
    @puts(at, offset)
      == ((old self).puts(at, offset)
        or (position <= at < position + size and offset == old @size + at - position))
  }

  last = @extents.size - 1
  if last >= 0
      and @extents[last].end() == position
      and @extents[last].offset + @extents[last].size == @size {
    @extents[last].size += size
  } else {
    @extents.push(Extent { position, offset: @size, size })
  }

  @size += size
  @end = position + size
}

// Returns none if the file doesn't have that position.
pub fn Layout.offset_of(self, position: Size) -> Size? {
  claim if result is some(offset) { @puts(position, offset) }
  claim every offset: Int {
    if @puts(position, offset) { result == offset }
  }

  after = @extents.partition_point(extent => extent.position <= position)
  if after == 0 { return none }
  extent = @extents[after - 1]
  if position < extent.end() { extent.offset + position - extent.position } else { none }
}

// Each extent is saved as the gap before it, and its size.
data Saved is Bytes { gaps: List<Size> = [], sizes: List<Size> = [] }

pub fn Layout.encode(self) -> List<u8> {
  var saved = Saved {}, end = 0
  for extent in @extents {
    saved.gaps.push(extent.position - end)
    saved.sizes.push(extent.size)
    end = extent.end()
  }

  bytes.encode(saved)
}

pub fn decode(encoded: [u8], offset: Size = 0) -> Layout? {
  saved = try bytes.try_decode<Saved>(encoded)
  if saved.gaps.size != saved.sizes.size { return none }
  var layout = Layout.new(offset)
  for i, size in saved.sizes {
    end = try Size.of(layout.end + saved.gaps[i] + size)
    layout.add(end - size, size)
  }

  layout
}

test "kept bytes are found in order, and the others aren't" (is_kept: List<Bool>) {
  var built = Layout.new()
  for position, keeps in is_kept {
    if keeps { built.add(position, 1) }
  }

  layout = try decode(built.encode())
  for position, keeps in is_kept {
    expect layout.offset_of(position)
      == if keeps { is_kept[..position].count(kept => kept) } else { none }
  }

  expect layout.offset_of(is_kept.size) is none
}
