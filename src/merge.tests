import system { FakeDisk }
import ./index_file { IndexFileBuilder }
import ./log { Position }
import ./stream { Head }

with Fs, Disk, FileInfo, FileControl = FakeDisk.new()

type Name = a | ab | b
type Count = Size where it <= 600

// What happens to a stream in the part of the log that one file covers.
data Growth { appended: Count, truncated: Count = 0 }

// `positions` has those of the removed events too.
data Whole { head: Head = Head.new(), positions: List<Position> = [] }

fn write_file(id: Size, growths: Map<Name, Growth>, edit streams: Map<Text, Whole>) -> IndexFile {
  var builder = IndexFileBuilder.new(".", id, growths.size)
  for name in Name.all {
    growth = growths.get(name) else continue
    edit whole = streams.get_or_insert(name.name, Whole {})
    positions = List.filled_by(growth.appended, i => Size(10_000 * id + 1000 * Int(name) + i))
    first = whole.head.version + 1
    whole.positions.extend(positions)
    whole.head.append(whole.head.version, growth.appended)
    whole.head.change(:truncate(min(whole.head.removed + growth.truncated, whole.head.version)))
    builder.add(name.name, Run { head: whole.head, first, positions })
  }

  IndexFile.open(".", builder.finish(level: 0))
}

// Returns how many runs the merge made.
fn check_merge(history: [Map<Name, Growth>]) -> Size {
  var streams = Map<Text, Whole>(), files = List<IndexFile>(), runs = List<(Text, Run)>()
  for i, growths in history { files.push(write_file(i + 1, growths, edit streams)) }
  each_run(edit files, (stream, run) => runs.push((stream, run)))

  var names = runs.map(((stream, _)) => stream)
  names.dedup()
  expect names == streams.keys().sorted()

  for stream, whole in streams {
    var next = whole.head.removed + 1
    for (_, run) in runs.filter(((name, _)) => name == stream) {
      expect run.head == whole.head and run.first == next
      expect run.positions == whole.positions[next - 1..].first_items(run.positions.size)
      expect run.positions.size < 2 * max_run_size
      next += run.positions.size
    }

    expect next == whole.head.version + 1
  }

  runs.size
}

test "a merge gives each stream's newest head, and its positions that are left" (
  history: List<Map<Name, Growth>>,
) {
  _ = check_merge(history.first_items(5))
}

test "a long stream is merged in pieces, and each has its newest head" {
  growths = [
    Growth { appended: each(255, 256, 257, 600) },
    Growth { appended: 600 },
    Growth { appended: each(0, 1), truncated: each(0, 1, 256, 257) },
  ]

  expect check_merge(growths.map(growth => Map.of_pairs([(Name.a, growth)]))) > 1
}

test "files whose runs don't join up are damage" {
  var streams = Map<Text, Whole>(), files = List<IndexFile>()
  growths = Map.of_pairs([(Name.a, Growth { appended: 2 })])
  for id in 1..=3 { files.push(write_file(id, growths, edit streams)) }
  _ = files.remove(1)
  expect each_run(edit files, (_, _) => {}) fails Lost { stream: "a", number: 3 }
}
