import io
import random
import system { FakeDisk }
import tasks
import ./disk { bytes_read }
import ./frame

with Fs, Disk, FileInfo, FileControl = FakeDisk.new()

fn record_at(edit log: SharedLog, position: Position) -> List<u8> {
  log.with_record(position, record => copy record)
}

fn records_from(edit log: SharedLog, start: Position) -> List<(Position, List<u8>)> {
  var found = List<(Position, List<u8>)>()
  log.scan(start, (position, record) => found.push((position, copy record)))
  found
}

test "records read back at once, and after reopening" (records: List<List<u8>>, limit: u8) {
  var log = SharedLog.new(".", limit + Size(1), State {}), added = List<(Position, List<u8>)>()
  for record in records {
    position = log.add(record)
    expect record_at(edit log, position) == record
    added.push((position, record))
  }

  log.sync()
  var reopened = SharedLog.new(".", 1, log.state)
  for i, (position, record) in added {
    expect record_at(edit reopened, position) == record
    expect records_from(edit reopened, position) == added[i..]
  }

  expect records_from(edit reopened, log.state.end).is_empty()
}

test "a full segment is followed by a new one" {
  var log = SharedLog.new(".", 20, State {})
  for i in 0..5 { expect log.add("12345") == 10 * i }
  expect log.state.segments.map(segment => (segment.end, segment.size))
    == [(20, 20), (40, 20), (50, 10)]
  expect io.list_names(".") == ["00000001.segment", "00000002.segment", "00000003.segment"]
}

test "more segments can be read than are kept open" {
  var log = SharedLog.new(".", 1, State {})
  positions = List.filled_by(max_open_segments + 5, i => log.add("{i}"))
  for _ in 0..2 {
    for i, position in positions { expect record_at(edit log, position) == "{i}".bytes }
  }

  expect Disk.open_count() <= max_open_segments + 1
}

test "there's no record in the middle of one, or at the end" {
  var log = SharedLog.new(".", 100, State {})
  expect record_at(edit log, 0) fails disk.Damaged { .. }
  _ = log.add("12345")
  expect record_at(edit log, each(1..=10)) fails disk.Damaged { .. }
}

fn drop_all_but(edit log: SharedLog, wanted: Set<Position>) {
  for group in log.plan_rewrites((position, _) => wanted.has(position)) {
    log.rewrite(group, (position, _) => wanted.has(position))
  }
}

test "a rewrite keeps each wanted record at its position, and no position is used again" (
  rounds: List<List<(u8, Bool)>>,
  limit: u8,
) {
  var log = SharedLog.new(".", limit + Size(1), State {})
  var kept = List<(Position, List<u8>)>(), dropped = Set<Position>()
  for round in rounds.first_items(3) {
    for (size, is_wanted) in round {
      record = List.filled(size % 32, size)
      position = log.add(record)
      expect not dropped.has(position)
      if is_wanted { kept.push((position, record)) } else { _ = dropped.add(position) }
    }

    drop_all_but(edit log, Set.of(kept.map(((position, _)) => position)))
    expect records_from(edit log, 0) == kept
    for (position, record) in kept { expect record_at(edit log, position) == record }
    for position in dropped {
      expect record_at(edit log, position) fails disk.Damaged { .. }
    }
  }
}

test "a rewrite joins segments that have shrunk, and leaves the others alone" {
  var log = SharedLog.new(".", 20, State {})
  for _ in 0..8 { _ = log.add("12345") }
  drop_all_but(edit log, Set.of([0, 30, 40, 50]))
  expect log.state.segments.map(segment => (segment.end, segment.size)) == [(40, 20), (60, 20)]
  expect log.add("12345") == 80
}

test "a segment with nothing wanted is just dropped" {
  var log = SharedLog.new(".", 15, State {})
  for _ in 0..4 { _ = log.add("12345") }
  drop_all_but(edit log, Set.of([0, 10]))
  expect log.state.segments.map(segment => segment.id) == [1]
}

fn walked(
  edit log: SharedLog,
  edit marks: Marks,
  from: Position,
  limit: Int,
  is_backward: Bool = false,
) -> List<Position> {
  var found = List<Position>()
  log.walk(edit marks, from, is_backward, (position, record) => {
    expect record.starts_with("{position} ")
    found.push(position)
    found.size < limit
  })

  found
}

// Each record says its own position.
fn add_padded(edit log: SharedLog, padding: Size) -> Position {
  log.add("{log.state.end} {"z".repeat(padding)}")
}

// Half of these records are large, so that there are marks. Some are kept through a rewrite.
test "a walk gives the records from any position, wherever the walks before it went" (
  rewritten: List<(u16, Bool)>,
  later: List<u16>,
  walks: List<(u32, u8, Bool)>,
  segment_bytes: u8,
) {
  var log = SharedLog.new(".", Size(segment_bytes) * segment_bytes * 8 + 1, State {})
  var kept = List<Position>(), marks = Marks.new()
  for (size, is_wanted) in rewritten {
    position = add_padded(edit log, if size % 2 == 0 { size } else { size % 16 })
    if is_wanted { kept.push(position) }
  }

  _ = walked(edit log, edit marks, 0, rewritten.size)
  drop_all_but(edit log, Set.of(kept))
  for size in later {
    kept.push(add_padded(edit log, if size % 2 == 0 { size } else { size % 16 }))
  }

  edges = kept.flat_map(position => [max(position - 1, 0), position, position + 1])
  for (choice, extra, is_backward) in walks {
    from = edges.get(choice % (2 * edges.size + 1)) else Int(choice) % (log.state.end + 1)
    expected = if is_backward {
      kept.filter(position => position <= from).reversed()
    } else {
      kept.filter(position => position >= from)
    }

    limit = extra + Int(1)
    expect walked(edit log, edit marks, from, limit, is_backward) == expected.first_items(limit)
  }
}

test "a walk isn't fooled by a record that holds a frame" {
  var log = SharedLog.new(".", 100, State {}), marks = Marks.new(), forged = copy "0 ".bytes
  frame.put(edit forged, "3 forged", 3)
  _ = log.add(forged)
  next = add_padded(edit log, 0)
  expect record_at(edit log, 3) == "3 forged".bytes
  expect walked(edit log, edit marks, each(1..=3), 9) == [next]
}

test "a walk doesn't read a segment from its start again, even once the log is opened again" {
  var log = SharedLog.new(".", 1 << 20, State {}), marks = Marks.new()
  positions = List.filled_by(100, _ => add_padded(edit log, 1000))
  log.sync()
  _ = walked(edit log, edit marks, 0, 60)

  Fs.files[file_name(1)][500] ^= 1
  var reopened = SharedLog.new(".", 1 << 20, log.state), unmarked = Marks.new()
  expect walked(edit reopened, edit marks, positions[59] + 1, 100) == positions[60..]
  expect walked(edit reopened, edit unmarked, positions[59] + 1, 100) fails disk.Damaged { .. }
}

test "a backward walk crosses marks and segments, and stops at damage" {
  var log = SharedLog.new(".", 100_000, State {}), marks = Marks.new()
  positions = List.filled_by(250, _ => add_padded(edit log, 1000))
  log.sync()
  expect walked(edit log, edit marks, log.state.end, 999, is_backward: true) == positions.reversed()

  if each(false, true) { marks = Marks.new() }
  damaged_at = positions[50]
  flipped = damaged_at + each(0, 500)
  Fs.files[file_name(1)][flipped] ^= 1
  expect walked(edit log, edit marks, log.state.end, 999, is_backward: true) fails disk.Damaged {
    offset: damaged_at,
    ..,
  }
}

test "a walk doesn't keep the layout of each scavenged segment that it has passed" {
  var written = SharedLog.new(".", 10_000, State {})
  positions = List.filled_by(60_000, _ => add_padded(edit written, 0))
  drop_all_but(edit written, Set.of(positions.chunks(2).map(pair => pair[0])))
  state = written.state
  expect state.segments.size > 30

  is_backward = each(false, true)
  tasks.isolated(limits: tasks.Limits { memory: 400_000 }, () => {
    var log = SharedLog.new(".", 10_000, state), marks = Marks.new(), count = 0
    log.walk(edit marks, if is_backward { state.end } else { 0 }, is_backward, (_, _) => {
      count += 1
      true
    })

    expect count == 30_000
  })
}

// How many bytes it takes from the disk to open the log and read these records.
fn cost_of_reading(state: State, positions: [Position]) -> Int {
  before = bytes_read()
  var log = SharedLog.new(".", 1, state)
  for position in positions {
    expect record_at(edit log, position).starts_with("{position} ")
  }

  bytes_read() - before
}

test "a scavenge doesn't slow reads that go round more segments than are kept open" {
  set_time_limit(120s)
  var log = SharedLog.new(".", 80_000, State {})
  kept = List.filled_by(440_000, _ => add_padded(edit log, 0)).chunks(2).map(pair => pair[0])
  log.sync()
  wanted = List.filled_by(500, i => kept[i * 3001 % kept.size])
  before = cost_of_reading(log.state, wanted)

  drop_all_but(edit log, Set.of(kept))
  expect log.state.segments.size > max_open_segments
  expect 0 < cost_of_reading(log.state, wanted) <= before * 5 / 4
}

// Keeping more layouts in memory would only put the slowdown off. So this opens the log afresh and
// reads just a few records, which mustn't cost more as the segments grow in size or in number.
test "finding a record in a scavenged log costs about the same, however large the log is" {
  set_time_limit(120s)
  (segment_bytes, one_in) = (each(5000, 200_000, 1 << 30), each(2, 5))
  var log = SharedLog.new(".", segment_bytes, State {}), rng = random.new(1)
  kept = List.filled_by(150_000, _ => add_padded(edit log, 0)).filter(_ => rng.below(one_in) == 0)
  log.sync()
  wanted = List.filled_by(each(1, 20), _ => kept[rng.below(kept.size)])
  before = cost_of_reading(log.state, wanted)

  drop_all_but(edit log, Set.of(kept))
  expect 0 < cost_of_reading(log.state, wanted) <= 2 * before
}

// Returns the positions that are left in a log whose one segment has several pages.
fn fill_pages(edit log: SharedLog, seed: u64) -> List<Position> {
  var rng = random.new(seed)
  kept =
    List.filled_by(2000, _ => add_padded(edit log, rng.below(200))).filter(_ => rng.chance(0.5))
  drop_all_but(edit log, Set.of(kept))
  expect log.state.segments.size == 1 and log.reader_of(copy log.state.segments[0]).pages.size > 2
  kept
}

test "records are found, scanned and walked across a layout's pages" (seed: u64) {
  var log = SharedLog.new(".", 1 << 20, State {}), marks = Marks.new()
  kept = fill_pages(edit log, seed)
  expect records_from(edit log, 0).map(it => it.0) == kept
  expect walked(edit log, edit marks, log.state.end, 9999, is_backward: true) == kept.reversed()
  for i, position in kept {
    expect record_at(edit log, position).starts_with("{position} ")
    expect walked(edit log, edit marks, position + 1, 2) == kept[i + 1..].first_items(2)
    expect walked(edit log, edit marks, position, 2, is_backward: true)
      == kept[..i + 1].last_items(2).reversed()
  }
}

test "damage to any page or to the directory is reported" (seed: u64, at: u16, bit: u8) {
  var written = SharedLog.new(".", 1 << 20, State {}), marks = Marks.new()
  _ = fill_pages(edit written, seed)
  segment = written.state.segments[0]
  offset = segment.size + segment.layout_bytes - 1 - Int(at) % segment.layout_bytes
  Fs.files[file_name(segment.id)][offset] ^= u8(1) << (bit % 8)

  var log = SharedLog.new(".", 1 << 20, written.state)
  expect records_from(edit log, 0) fails disk.Damaged { .. }
  expect walked(edit log, edit marks, 0, 9999) fails disk.Damaged { .. }
  expect walked(edit log, edit marks, segment.end, 9999, is_backward: true) fails disk.Damaged {
    ..,
  }
}

test "a layout that an earlier build saved whole is read, and the next scavenge pages it" {
  var output = disk.Output.open("./{file_name(1)}", 0), whole = Layout.new(), marks = Marks.new()
  kept = List.filled_by(1000, i => Size(100 * i))
  for position in kept {
    output.add("{position} ", position)
    whole.add(position, output.size - whole.size)
  }

  output.add(whole.encode(), whole.end)
  segment = Segment {
    id: 1,
    end: whole.end,
    size: whole.size,
    layout_bytes: output.size - whole.size,
  }

  output.finish()

  var log = SharedLog.new(".", 1 << 20, State { segments: [segment], end: whole.end, next_id: 2 })
  for id in [1, 2, 2] {
    expect log.state.segments.map(it => it.id) == [id]
    for position in kept { expect record_at(edit log, position) == "{position} ".bytes }
    expect walked(edit log, edit marks, whole.end, 9999, is_backward: true) == kept.reversed()
    drop_all_but(edit log, Set.of(kept))
  }
}
