// Remembers where some records start. The log can only be read on from the start of a record, so
// without these, each read from a position would have to begin at the start of its segment.
//
// A committed record's position is for good, so marks stay true until a backup is restored.
import lru
import ./log { Position }

pub const bytes_between_marks = 32 << 10
const max_marked_segments = 64

// Has each segment's marks in rising order, under its id.
pub type Marks { by_segment: lru.Lru<Size, List<Position>> }

pub fn Marks.new() -> Marks {
  Marks { by_segment: lru.Lru.new(max_entries: max_marked_segments, max_weight: 0) }
}

pub fn Marks.add(edit self, segment: Size, position: Position) {
  if @by_segment.find_index(segment) is none { _ = @by_segment.put(segment, [], weight: 0) }
  edit marked = @by_segment.lookup(segment) else panic("the segment was just added")
  at = marked.partition_point(mark => mark < position)
  if marked.get(at) != position { marked.insert(at, position) }
}

// Returns the segment's last mark that's at or before `position`.
pub fn Marks.at_or_before(edit self, segment: Size, position: Position) -> Position? {
  marked = try @by_segment.lookup(segment)
  try marked.get(marked.partition_point(mark => mark <= position) - 1)
}

test "the nearest mark of a segment is found" (added: List<(Bool, u8)>, position: u8) {
  var marks = Marks.new()
  for (is_ours, mark) in added {
    marks.add(if is_ours { 1 } else { 2 }, mark)
  }

  expect marks.at_or_before(1, position)
    == added.filter(((is_ours, mark)) => is_ours and mark <= position).map(it => Size(it.1)).max()
}
