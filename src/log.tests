import io
import system { FakeDisk }

with Fs, Disk, FileInfo, FileControl = FakeDisk.new()

fn record_at(edit log: SharedLog, position: Position) -> List<u8> {
  log.with_record(position, record => copy record)
}

fn records_from(edit log: SharedLog, start: Position) -> List<(Position, List<u8>)> {
  var found = List<(Position, List<u8>)>()
  log.scan(start, (position, record) => found.push((position, copy record)))
  found
}

test "records read back at once, and after reopening" (records: List<List<u8>>, limit: u8) {
  var log = SharedLog.new(".", limit + Size(1), State {}), added = List<(Position, List<u8>)>()
  for record in records {
    position = log.add(record)
    expect record_at(edit log, position) == record
    added.push((position, record))
  }

  log.sync()
  var reopened = SharedLog.new(".", 1, log.state)
  for i, (position, record) in added {
    expect record_at(edit reopened, position) == record
    expect records_from(edit reopened, position) == added[i..]
  }

  expect records_from(edit reopened, log.state.end).is_empty()
}

test "a full segment is followed by a new one" {
  var log = SharedLog.new(".", 20, State {})
  for i in 0..5 { expect log.add("12345") == 10 * i }
  expect log.state.segments.map(segment => (segment.start, segment.size))
    == [(0, 20), (20, 20), (40, 10)]
  expect io.list_names(".") == ["00000001.segment", "00000002.segment", "00000003.segment"]
}

test "more segments can be read than are kept open" {
  var log = SharedLog.new(".", 1, State {})
  positions = List.filled_by(max_open_segments + 5, i => log.add("{i}"))
  for _ in 0..2 {
    for i, position in positions { expect record_at(edit log, position) == "{i}".bytes }
  }

  expect Disk.open_count() <= max_open_segments + 1
}

test "there's no record in the middle of one, or at the end" {
  var log = SharedLog.new(".", 100, State {})
  expect record_at(edit log, 0) fails disk.Damaged { .. }
  _ = log.add("12345")
  expect record_at(edit log, each(1..=10)) fails disk.Damaged { .. }
}
