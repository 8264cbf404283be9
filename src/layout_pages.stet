// A scavenged segment's layout can take megabytes, so it's saved in pages, and finding a record
// reads just one of them. The directory says which.
//
//     | records | a frame for each page | a frame for the directory |
import bytes { Bytes }
import io
import ./disk
import ./layout { Layout }
import ./log { Position }

const extents_per_page = 128

// A page's records start at `offset` in the file, and `end` is the position after the last of them.
// Its own frame is at `frame_at`.
pub data LayoutPage { end: Position, offset: Size, frame_at: Size, frame_bytes: Size }

// Notes that the file's next `size` bytes are those of the log from `position` on.
pub fn add(edit pages: List<Layout>, position: Position, size: Size) {
  if not (pages.last() is some(last) and last.extents.size < extents_per_page) {
    pages.push(Layout.new(pages.last()?.size else 0))
  }

  pages[pages.size - 1].add(position, size)
}

// For each page, how much of the log it spans, and how many bytes its records and its frame take.
data Saved is Bytes { spans: List<Size> = [], sizes: List<Size> = [], frames: List<Size> = [] }

// Adds the pages and their directory after a segment's records, and returns the directory's size.
pub fn write(edit output: disk.Output, pages: [Layout]) -> Size {
  claim if succeeds { io.File.write_at never failed }

  var saved = Saved {}, end = 0, offset = 0
  for page in pages {
    frame_at = output.size
    output.add(page.encode(), page.end)
    saved.spans.push(page.end - end)
    saved.sizes.push(page.size - offset)
    saved.frames.push(output.size - frame_at)
    (end, offset) = (page.end, page.size)
  }

  start = output.size
  output.add(bytes.encode(saved), end)
  output.size - start
}

// The first page's frame is at `first_frame_at`.
pub fn decode(encoded: [u8], first_frame_at: Size) -> List<LayoutPage>? {
  saved = try bytes.try_decode<Saved>(encoded)
  count = saved.spans.size
  if count == 0 or saved.sizes.size != count or saved.frames.size != count { return none }
  var pages = List<LayoutPage>(), end: Size = 0, offset: Size = 0, frame_at = first_frame_at
  pages.reserve(count)
  for i, frame_bytes in saved.frames {
    end = try Size.of(end + saved.spans[i])
    pages.push(LayoutPage { end, offset, frame_at, frame_bytes })
    offset = try Size.of(offset + saved.sizes[i])
    frame_at = try Size.of(frame_at + frame_bytes)
  }

  pages
}
