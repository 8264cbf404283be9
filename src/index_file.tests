import system { FakeDisk }

with Fs, Disk, FileInfo, FileControl = FakeDisk.new()

fn run_of(count: Size, first_position: Position) -> Run {
  var head = Head.new()
  head.append(0, count)
  Run { head, first: 1, positions: List.filled_by(count, i => first_position + 10 * i) }
}

fn write(id: Size, runs: [(Text, Run)]) -> Sealed {
  var builder = IndexFileBuilder.new(".", id, runs.size)
  for (stream, run) in runs { builder.add(stream, run) }
  builder.finish(level: 0)
}

fn IndexFile.position(edit self, stream: Str, number: Int) -> Position? {
  run = try @find(stream, filter.hash_of(stream), number)
  run.positions.get(number - run.first)
}

type RunSize = Size where it <= 700

test "every event is found, and no other" (sizes: Map<Text, RunSize>, other: Text) {
  names = sizes.keys().sorted()
  runs = List.filled_by(names.size, i => (copy names[i], run_of(sizes[names[i]], 100_000 * i)))
  var file = IndexFile.open(".", write(1, runs))
  expect file.sealed.streams == names.size
  for (stream, run) in runs {
    expect file.find(stream, filter.hash_of(stream), Int.max_value())?.head == run.head
    for number in [0, 1, 2, 256, 257, 512, 513, run.positions.size, run.positions.size + 1] {
      expect file.position(stream, number) == run.positions.get(number - 1)
    }
  }

  if not sizes.has(other) { expect file.position(other, 1) is none }
}

test "a stream isn't mistaken for its neighbor, even if the filter lets it through" {
  runs = List.filled_by(500, i => ("order-{(2 * i).zero_pad(4)}", run_of(2, 100 * i)))
  var file = IndexFile.open(".", write(1, runs))
  expect file.summary.fences.size > 3
  for i, (stream, _) in runs {
    expect file.position(stream, 2) == 100 * i + 10
    expect file.find("order-{(2 * i + 1).zero_pad(4)}", filter.hash_of(stream), 2) is none
  }
}

test "a file that's been swapped for another is damaged" {
  sealed = write(1, [("a", run_of(1, 0))])
  _ = write(2, [("a", run_of(1, 5))])
  Fs.files[file_name(1)] = Fs.files[file_name(2)]
  expect IndexFile.open(".", sealed) fails disk.Damaged { .. }
}

test "a file in which a lookup would go wrong is damaged, though its checksums are right" {
  var runs: List<(Text, Run)> = [("a", run_of(300, 0)), ("b", run_of(1, 5000))]
  var file = IndexFile.open(".", write(1, runs))
  file.verify()
  match each(0..6) {
    0 => file.summary.fences[0].stream = "b"
    1 => file.summary.fences[0].first = 2
    2 => file.summary.filter = Filter.new(2)
    3 => file = IndexFile.open(".", write(2, runs.reversed()))
    4 => file = IndexFile.open(".", write(2, [runs[0], runs[0]]))
    else =>
      file = IndexFile.open(".", write(2, [runs[0], ("a", Run { ..run_of(1, 0), first: 301 })]))
  }

  expect file.verify() fails disk.Damaged { .. }
}
