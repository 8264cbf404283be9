// Decides which records the scavenger keeps.
import ./log { Position }
import ./record { Record }
import ./stream { Head }

// `head` is the current head of the record's stream.
pub fn is_wanted(record: Record, head: Head) -> Bool {
  // Nothing that a reader can get is thrown away, and whatever has been removed is.
  claim if record is :event(_, number, _, _) | :link(_, number, _, _, _) {
    (if head.has(number) { result }) and (if number <= head.removed { not result })
  }

  // The latest change stays. It may be all that's left to say how far the stream's numbers went.
  claim if record is :changed(_, saved) and saved.revision == head.revision { result }

  match record {
    :event(_, number, _, _) | :link(_, number, _, _, _) => number > head.removed
    :changed(_, saved) => saved.revision >= head.revision
  }
}

// The heads of just those streams that have unwanted records, so the others cost no memory.
pub type Sieve { heads: Map<Text, Head> = Map() }

pub fn Sieve.new() -> Sieve { Sieve {} }

pub fn Sieve.note(edit self, stream: Str, head: Head) {
  if head.removed > 0 or head.revision > 1 { @heads[stream] = head }
}

pub fn Sieve.keeps(self, position: Position, encoded: [u8]) -> Bool {
  record = Record.decode(position, encoded)
  head = @heads.get(record.stream()) else return true
  is_wanted(record, head)
}
