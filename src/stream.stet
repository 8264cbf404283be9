// The rules of one stream. Nothing here touches a file.
import bytes { Bytes }

pub type Name = Text where not it.is_empty(), "can't be empty"

// A stream's events are numbered from 1.
pub type Number = Size where it >= 1

// All that's known of a stream, apart from where its events are.
// - `version` is the number of the last event that was ever appended, or 0.
// - `removed` is how many of the oldest events have been capped or truncated away.
// - `cap` is the most events that the stream keeps.
// - `revision` counts the changes other than appends. Each of those has a record in the log.
pub type Head {
  pub readonly version: Size = 0,
  pub readonly removed: Size = 0,
  pub readonly cap: Number? = none,
  pub readonly is_closed: Bool = false,
  pub readonly revision: Size = 0,
}
  claim @removed <= @version
  claim if @cap is some(cap) { @version - @removed <= cap }

  // Event numbers are never reused, and a removed event never comes back.
  claim every method { @version >= old @version and @removed >= old @removed }

  // A closed stream never opens again, and never gets another event.
  claim every method {
    if old @is_closed { @is_closed and @version == old @version }
  }

pub Head is Bytes

// What can be done to a stream besides appending. A cap of none lifts the cap.
pub type Change = cap(Number?) | truncate(through: Size) | close

// Why an append, a change or a read of the whole log was refused.
pub type Refusal =
  | wrong_version(actual: Size)
  | closed
  | past_end(version: Size)
  | category
  | past_log_end(end: Size)

pub Refusal is Shown {
  fn text(self) -> LogLine {
    match self {
      :wrong_version(actual) => "the stream is at version {actual}"
      :closed => "the stream is closed"
      :past_end(version) => "the stream only goes up to event {version}"
      :category => "only the store appends to a category stream"
      :past_log_end(end) => "the log ends at position {end}"
    }
  }
}

// The head of a stream that nothing has been done to.
pub fn Head.new() -> Head { Head {} }

// Whether a reader gets the event with this number.
pub fn Head.has(self, number: Int) -> Bool { @removed < number <= @version }

// How many events a reader gets.
pub fn Head.count(self) -> Int { @version - @removed }

// Whether this is the head that appends alone would give.
pub fn Head.is_only_appended(self) -> Bool { self == Head { version: @version } }

// Takes the next `count` numbers for a writer who expects the stream to be at version `expected`.
pub fn Head.append(edit self, expected: Size, count: Size) {
  claim succeeds == (old @version == expected and not old @is_closed)
  claim if succeeds { @version == expected + count } else { self == old self }
  claim @cap == old @cap and @is_closed == old @is_closed and @revision == old @revision

  // An append only costs the stream an event if that leaves it full to its cap.
  claim if @removed != old @removed { @cap == @version - @removed }

  if @is_closed { fail Refusal.closed }
  if @version != expected { fail Refusal.wrong_version(@version) }
  @version += count
  @removed = removed_under(@cap, @version, @removed)
}

pub fn Head.change(edit self, change: Change) {
  claim fails == (change is :truncate(through) and through > old @version)
  claim if fails { self == old self }
  claim @version == old @version and (self == old self or @revision == old @revision + 1)

  // Each change does what it says, and removes no event that it needn't.
  claim if succeeds {
    match change {
      :cap(cap) => @cap == cap and (@removed == old @removed or cap == @version - @removed)
      :truncate(through) => @cap == old @cap and @removed == max(old @removed, through)
      :close => @cap == old @cap and @removed == old @removed
    }
  }

  claim @is_closed == (old @is_closed or change is :close)

  before = self
  match change {
    :cap(cap) => {
      @removed = removed_under(cap, @version, @removed)
      @cap = cap
    }
    :truncate(through) => {
      if through > @version { fail Refusal.past_end(@version) }
      @removed = max(@removed, through)
    }
    :close => @is_closed = true
  }

  if self != before { @revision += 1 }
}

fn removed_under(cap: Number?, version: Size, removed: Size) -> Size {
  if cap is some(most) { max(removed, version - most) } else { removed }
}

// Of two writers who expect the same version, the second is refused.
pub proof fn one_writer_wins(head: Head, expected: Size, count: Number) {
  claim if after_append(head, expected, count) is some(next) {
    after_append(next, expected, 1) is none
  }
}

// Whether `log --changes` tells a report all about a stream with this head. `latest` is what the
// stream's latest change left, or a new head if it has had none.
spec fn Head.is_told_by(self, latest: Head) -> Bool {
  // That change still has its line. Unless it gives the version, the newest event has a line too.
  @revision == latest.revision
    and (@version == latest.version or @has(@version))
    // Those two say whether the stream is closed, and which of its events are gone.
    and @is_closed == latest.is_closed
    and @cap == latest.cap
    and every number in 1..=@version {
      is_gone = number <= latest.version - latest.count()
        or latest.cap is some(cap) and number <= @version - cap
      @has(number) == not is_gone
    }
}

// A change's line tells all at first, and goes on doing so through appends, which have no line for
// the events that they push out.
pub proof fn latest_change_tells_all(latest: Head, head: Head, expected: Size, count: Number) {
  claim latest.is_told_by(latest)
  claim if head.is_told_by(latest) and after_append(head, expected, count) is some(next) {
    next.is_told_by(latest)
  }
}

// The head after an append, or none if that's refused.
pub fn after_append(head: Head, expected: Size, count: Size) -> Head? {
  var next = head
  next.append(expected, count) catch _ { return none }
  next
}

// The head after a change, or none if that's refused.
pub fn after_change(head: Head, change: Change) -> Head? {
  var next = head
  next.change(change) catch _ { return none }
  next
}

// Catches up with an event that's found in the log. If those before it were scavenged, the stream's
// latest change is still in the log, and that accounts for them. Returns false if no append could
// have made the event.
pub fn Head.replay_event(edit self, number: Number) -> Bool {
  claim result == (number > old @version and not old @is_closed)
  claim if result { @version == number and @has(number) } else { self == old self }

  // Replaying an event does just what appending it did.
  claim if result and number == old @version + 1 { after_append(old self, old @version, 1) == self }

  if number <= @version or @is_closed { return false }
  @version = number
  @removed = removed_under(@cap, @version, @removed)
  true
}

// Catches up with the head that a change left in the log. Returns false if that would take the
// stream back in time.
pub fn Head.replay_change(edit self, saved: Head) -> Bool {
  claim self == if result { saved } else { old self }
  claim if result { @revision > old @revision }

  if saved.revision <= @revision or saved.version < @version or saved.removed < @removed {
    return false
  }

  if @is_closed and (not saved.is_closed or saved.version != @version) { return false }
  self = saved
  true
}

// Whatever change is really made, replaying it is accepted.
pub fn replays_change(head: Head, change: Change) -> Bool {
  claim result

  changed = after_change(head, change) else return true
  var replayed = head
  changed == head or replayed.replay_change(changed)
}

// Which events to read. Without `from`, reading starts at the first or the last.
pub data Query { from: Size? = none, is_backward: Bool = false, limit: Size? = none }

// The `count` consecutive numbers that go up or down from `start`.
pub data Span { start: Int, count: Size, is_backward: Bool }

pub fn Span.number_at(self, step: Int) -> Int {
  if @is_backward { @start - step } else { @start + step }
}

spec fn Span.covers(self, number: Int) -> Bool {
  if @is_backward { @start - @count < number <= @start } else { @start <= number < @start + @count }
}

spec fn Query.asks_for(self, head: Head, number: Int) -> Bool {
  head.has(number)
    and if @from is some(from) {
      if @is_backward { number <= from } else { number >= from }
    }
}

pub fn Query.span_in(self, head: Head) -> Span {
  // A read has only events that were asked for, and no more than its limit.
  claim every number: Int {
    if result.covers(number) { @asks_for(head, number) }
  }

  claim result.is_backward == @is_backward and if @limit is some(limit) { result.count <= limit }

  // It leaves one out only if it has reached its limit before that one.
  claim every number: Int {
    if @asks_for(head, number) and not result.covers(number) {
      @limit == result.count
        and if @is_backward { number <= result.start } else { number >= result.start }
    }
  }

  var low = head.removed + 1, high = Int(head.version)
  if @from is some(from) {
    if @is_backward { high = min(high, from) } else { low = max(low, from) }
  }

  available = max(high - low + 1, 0)
  count = min(available, @limit else available)
  Span { start: if @is_backward { high } else { low }, count, is_backward: @is_backward }
}

test "an append needs the right version" {
  var head = Head.new()
  head.append(0, 2)
  expect head.append(each(0, 1, 3), 1) fails :wrong_version(2)
  head.append(2, 1)
  expect head.version == 3
}
