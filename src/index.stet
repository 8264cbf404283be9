// Finds a stream's head, and the position of each of its events.
import ./log { Position }
import ./stream { Head, Number }

// The positions of consecutive events of one stream, from number `first` on.
pub data Run { head: Head, first: Number, positions: List<Position> }

pub fn Run.has(self, number: Int) -> Bool { @first <= number < @first + @positions.size }

// The index has no position for an event that the stream's head says is there.
pub data Lost { stream: Text, number: Int }

pub Lost is Shown {
  fn text(self) -> LogLine { "the index has lost event {@number} of {@stream}" }
}

pub type Index { tail: Map<Text, Run> = Map() }

pub fn Index.new() -> Index { Index {} }

pub fn Index.head(self, stream: Str) -> Head { @tail.get(stream)?.head else Head.new() }

// Returns a run that has this event.
pub fn Index.run_with(self, stream: Str, number: Number) -> Run? {
  if @tail.get(stream) is some(run) and run.has(number) { run } else { none }
}

// Records a stream's new head, and the positions of the events that have just brought it there.
pub fn Index.put(edit self, stream: Str, head: Head, positions: [Position]) {
  first = head.version + 1 - positions.size
  edit run = @tail.get_or_insert(stream, Run { head, first, positions: [] })
  run.head = head
  run.positions.extend(positions)
}
