// The storage engine: streams of events, kept in one log and found through an index.
//
// Nothing that's written counts until `commit` has returned the state for the manifest, and that
// has been saved (see folder.stet). After any failure but a `Refusal`, a Store has to be dropped.
import bytes { Bytes }
import ./index { Index }
import ./index_file
import ./log { Position, SharedLog }
import ./record { Record }
import ./stream { Change, Head, Number, Query }

pub type ByteCount = Size where it >= 1

// `segment_bytes` is the size at which a segment is full. `tail_bytes` is how much of the log it
// takes for a commit to seal a new index file, and so bounds what opening a store has to replay.
pub data Settings { segment_bytes: ByteCount, tail_bytes: ByteCount }

// Names all the files of a store, and how much of each counts.
pub data Manifest {
  settings: Settings,
  log: log.State = log.State {},
  index: index.State = index.State {},
}

pub Manifest is Bytes { is_saved = true }

pub fn Manifest.file_names(self) -> Set<Text> {
  Set.of(
    @log.segments.map(segment => segment.file_name())
      + @index.files.map(file => index_file.file_name(file.id))
  )
}

pub data NewEvent { kind: Text, data: Text }

pub data Event { stream: Text, number: Number, position: Position, kind: Text, data: Text }

pub type Store { settings: Settings, log: SharedLog, index: Index, encoded: List<u8> = [] }

pub fn Store.open(files: Path, manifest: Manifest) -> Store {
  settings = manifest.settings
  var store = Store {
    settings,
    log: SharedLog.new(files, settings.segment_bytes, manifest.log),
    index: Index.open(files, manifest.index),
  }

  store.replay()
  store
}

// Brings the index up to the end of the log.
fn Store.replay(edit self) {
  @log.scan(@index.sealed_end, (position, encoded) => {
    match bytes.try_decode<Record>(encoded) else fail log.damaged(position) {
      :event(stream, number, _, _) => {
        var head = @index.head(stream)
        if number <= head.version or head.is_closed { fail log.damaged(position) }
        head.replay_event(number)
        @index.put(stream, head, [position])
      }
      :changed(stream, head) => @index.put(stream, head, [])
    }
  })
}

// Makes all that has been written durable, and returns the manifest that names it.
pub fn Store.commit(edit self) -> Manifest {
  @log.sync()
  if @log.state.end - @index.sealed_end >= @settings.tail_bytes { @index.seal(@log.state.end) }
  Manifest { settings: @settings, log: @log.state, index: @index.state() }
}

pub fn Store.head(edit self, stream: Str) -> Head { @index.head(stream) }

// Appends the events if the stream is at version `expected`, and returns its new head.
pub fn Store.append(edit self, stream: Str, expected: Size, events: [NewEvent]) -> Head {
  var head = @head(stream)
  head.append(expected, events.size)

  var positions = List<Position>()
  for i, event in events {
    positions.push(@write(:event(stream, expected + 1 + i, event.kind, event.data)))
  }

  @index.put(stream, head, positions)
  head
}

// Caps, truncates or closes the stream, and returns its new head.
pub fn Store.change(edit self, stream: Str, change: Change) -> Head {
  before = @head(stream)
  var head = before
  head.change(change)
  if head != before {
    _ = @write(:changed(stream, head))
    @index.put(stream, head, [])
  }

  head
}

fn Store.write(edit self, record: Record) -> Position {
  @encoded.clear()
  bytes.encode_to(record, edit @encoded)
  @log.add(@encoded)
}

// Calls `visit` with each event that the query asks for.
pub fn Store.read<E>(edit self, stream: Str, query: Query, visit: fn(Event) fails E) {
  span = query.span_in(@head(stream))
  var done = 0
  while done < span.count {
    run = @index.run_with(stream, span.number_at(done))
    while done < span.count and run.has(span.number_at(done)) {
      number = span.number_at(done)
      visit(@event_at(run.positions[number - run.first], stream, number))
      done += 1
    }
  }
}

fn Store.event_at(edit self, position: Position, stream: Str, number: Number) -> Event {
  @log.with_record(position, encoded => {
    match bytes.try_decode<Record>(encoded) {
      some(:event(in_stream, found, kind, data))
        if in_stream == stream and found == number => Event { stream, number, position, kind, data }
      else => fail log.damaged(position)
    }
  })
}
