// The rules of one stream. Nothing here touches a file.
import bytes { Bytes }

// A stream's events are numbered from 1.
pub type Number = Size where it >= 1

// All that's known of a stream, apart from where its events are. `version` is the number of the
// last event that was ever appended, or 0.
pub type Head { pub readonly version: Size = 0 }
  // Event numbers are never reused.
  claim every method { @version >= old @version }

pub Head is Bytes

// Why a change to a stream was refused.
pub type Refusal = wrong_version(actual: Size)

pub Refusal is Shown {
  fn text(self) -> LogLine {
    match self {
      :wrong_version(actual) => "the stream is at version {actual}"
    }
  }
}

// The head of a stream that nothing has been done to.
pub fn Head.new() -> Head { Head {} }

// Takes the next `count` numbers for a writer who expects the stream to be at version `expected`.
pub fn Head.append(edit self, expected: Size, count: Size) {
  claim succeeds == (old @version == expected)
  claim if succeeds { @version == expected + count } else { self == old self }

  if @version != expected { fail Refusal.wrong_version(@version) }
  @version += count
}

// Of two writers who expect the same version, the second is refused.
pub proof fn one_writer_wins(head: Head, expected: Size, count: Number) {
  claim if after_append(head, expected, count) is some(next) {
    after_append(next, expected, 1) is none
  }
}

fn after_append(head: Head, expected: Size, count: Size) -> Head? {
  var next = head
  next.append(expected, count) catch _ { return none }
  next
}

// Catches up with an event that's found in the log.
pub fn Head.replay_event(edit self, number: Number) {
  require number > @version
  claim @version == number

  @version = number
}

// Whether a reader gets the event with this number.
pub fn Head.has(self, number: Int) -> Bool { 1 <= number <= @version }

// Which events to read. Without `from`, reading starts at the first or the last.
pub data Query { from: Size? = none, is_backward: Bool = false, limit: Size? = none }

// The `count` consecutive numbers that go up or down from `start`.
pub data Span { start: Int, count: Size, is_backward: Bool }

pub fn Span.number_at(self, step: Int) -> Int {
  if @is_backward { @start - step } else { @start + step }
}

spec fn Span.covers(self, number: Int) -> Bool {
  if @is_backward { @start - @count < number <= @start } else { @start <= number < @start + @count }
}

spec fn Query.asks_for(self, head: Head, number: Int) -> Bool {
  head.has(number)
    and if @from is some(from) {
      if @is_backward { number <= from } else { number >= from }
    }
}

pub fn Query.span_in(self, head: Head) -> Span {
  // A read has only events that were asked for, and no more than its limit.
  claim every number: Int {
    if result.covers(number) { @asks_for(head, number) }
  }

  claim result.is_backward == @is_backward and if @limit is some(limit) { result.count <= limit }

  // It leaves one out only if it has reached its limit before that one.
  claim every number: Int {
    if @asks_for(head, number) and not result.covers(number) {
      @limit == result.count
        and if @is_backward { number <= result.start } else { number >= result.start }
    }
  }

  var low = 1, high = Int(head.version)
  if @from is some(from) {
    if @is_backward { high = min(high, from) } else { low = max(low, from) }
  }

  available = max(high - low + 1, 0)
  count = min(available, @limit else available)
  Span { start: if @is_backward { high } else { low }, count, is_backward: @is_backward }
}

test "an append needs the right version" {
  var head = Head.new()
  head.append(0, 2)
  expect head.append(each(0, 1, 3), 1) fails :wrong_version(2)
  head.append(2, 1)
  expect head.version == 3
}
