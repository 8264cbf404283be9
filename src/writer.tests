import random
import system { FakeDisk }
import ./disk { bytes_read, bytes_written }
import ./folder
import ./manifest { ByteCount, Settings }
import ./record { Payload }

with Fs, Disk, FileInfo, FileControl = FakeDisk.new()

fn add_stream(edit store: Store, name: Str) {
  _ = store.append(name, 0, [Payload { kind: "t", data: "d" }])
}

// Returns writers that have each had a turn, on a store that takes over 40 KB of reading to open.
fn start_writers(count: Size, tail_bytes: ByteCount) -> List<Writer> {
  folder.create("db", Settings { segment_bytes: 1 << 30, tail_bytes })

  // Opening reads about 50 bytes for a stream in the tail, and 2 for one that's been sealed.
  streams = if tail_bytes > 1 << 20 { 2000 } else { 20_000 }
  change_once("db", (edit store) => for i in 0..streams { add_stream(edit store, "old-{i}") })
  var writers = List.filled_by(count, _ => Writer.new("db"))
  for edit writer in writers {
    writer.change(_ => {})
  }

  writers
}

test "two writers that take turns don't open the store again for each" {
  var writers = start_writers(2, 256 << 10)
  before = bytes_read()
  for i in 0..100 {
    writers[i % 2].change((edit store) => add_stream(edit store, "new-{i}"))
  }

  expect 0 < bytes_read() - before <= 100 * 10_000
}

type WriterCount = Size where 2 <= it <= 16

// Small tails make the writers seal and merge files, and a large one is long to replay.
test "a turn reads only as much as has been written since that writer's last" (
  count: WriterCount,
  seed: u64,
) {
  set_time_limit(120s)
  var rng = random.new(seed)
  var writers = start_writers(count, [500, 256 << 10, 1 << 30][rng.below(3)])
  var written_at = List.filled(count, bytes_written())
  for round in 0..20 {
    at = rng.below(count)
    for turn in 0..[1, 1, 20][rng.below(3)] {
      before = bytes_read()
      name = "new-{round}-{turn}"
      only_reads = rng.chance(0.2)
      writers[at].change((edit store) => if only_reads {
        _ = store.head(name)
      } else {
        add_stream(edit store, name)
      })

      written = bytes_written()
      expect bytes_read() - before <= 20_000 + 2 * (written - written_at[at])
      written_at[at] = written
    }
  }
}
