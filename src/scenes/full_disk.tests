// A command that fills the disk gives the room back, and the commands that make room still work.
import random
import server/scenarios { run_command }
import ../folder
import ../main { with_machine }
import ./helpers/commands { Example, fill_level, ok, with_orders }
import ./helpers/files {
  back_up, disk_has, index_files, restore, saved_manifest, set_free_bytes, stored_files,
}
import ./helpers/requests { append_request, ask, expect_end, run_batch }

// How many bytes the store's files have beyond those that the manifest counts.
fn wasted_bytes() -> Int {
  manifest = saved_manifest()
  files = back_up()
  files.values().sum(contents => contents.size)
    - files["manifest"].size
    - manifest.log.segments.sum(segment => segment.size + segment.layout_bytes)
    - manifest.index.files.sum(file => file.size)
}

type Room = Size where it <= 1000

test "a command keeps no room that it didn't commit, however little there was" (
  command: Example,
  room: Room,
) with scenarios {
  with_orders(() => {
    fill_level()
    _ = ok("truncate order-1 1")
    set_free_bytes(room)
    result = run_command(command.arguments)
    expect result.exit_code == if result.stderr.contains("the disk is full") { 3 } else { 0 }
    expect wasted_bytes() == 0
    _ = ok("verify")
  })
}

test "a batch that runs out of room keeps none of it" with scenarios {
  with_orders(() => {
    set_free_bytes(each(1, 150, 2000))
    input = List.filled_by(100, version => append_request("user-1", version)).join("")
    result = run_command("db batch", input: input)
    expect result.exit_code == 3 and result.stdout == "" and wasted_bytes() == 0
  })
}

test "the room that a killed run took is given back by the first command that lacks it"
    with scenarios {
  with_orders(() => {
    scenarios.write_file("db/files/00000009.segment", "z".repeat(3000))
    set_free_bytes(0)
    expect run_command(Example.append.arguments).exit_code == 3
    expect run_command(Example.append.arguments).exit_code == 0
  })
}

test "a scavenge that runs out of room leaves room for an append that fitted before it"
    with scenarios {
  with_orders(() => {
    _ = ok("append a --expect 0 -e t gone -e t {"z".repeat(5000)}")
    _ = ok("truncate a 1")
    _ = ok("append b --expect 0 -e a b")
    set_free_bytes(3000)
    expect run_command("db scavenge").exit_code == 3
    _ = ok("append b --expect 1 -e a b")
  })
}

// Runs a scene with a store whose next index file makes a merge due, which needs about 15 KB.
fn with_merge_ahead(tail_bytes: Int, scene: fn()) {
  with_machine(() => {
    _ = ok("init --tail-bytes {tail_bytes}")
    for file in 0..3 {
      run_batch(List.filled_by(200, i => append_request("s{file}.{i}", 0)))
    }

    scene()
  })
}

fn truncate_and_close() {
  for i in 0..15 {
    _ = ok("truncate s0.{i} 1")
    _ = ok("close s1.{i}")
  }
}

test "truncations and closes go on though there's no room to merge the index" with scenarios {
  with_merge_ahead(300, () => {
    set_free_bytes(6000)
    if each(false, true) {
      scenarios.main_host().run_function(() => folder.inspect("db", _ => truncate_and_close()))
    } else {
      truncate_and_close()
    }

    expect wasted_bytes() == 0 and index_files().size > 4
    set_free_bytes(100_000)
    _ = ok("scavenge")
    expect index_files().size == 1
    _ = ok("verify")
  })
}

test "an open batch's truncations stand, wherever their merge runs out of room" with scenarios {
  with_merge_ahead(1, () => {
    backup = back_up()
    _ = ok("truncate s0.0 1")
    merged_bytes = saved_manifest().index.files[0].size
    restore(backup)

    // In some of these the merged file fits, and its manifest doesn't.
    process = scenarios.start_command("db batch")
    set_free_bytes(merged_bytes + 50 * each(0..10))
    for i in 0..3 {
      expect ask(process, `{"op":"truncate","through":1,"stream":` + "\"s0.{i}\"}")
        .contains(`"count":0`)
      expect wasted_bytes() == 0
    }

    expect_end(process, 0)
    expect ok("log --changes --type none").lines().size == 3
    _ = ok("verify")
  })
}

test "an append whose merge doesn't fit fails, and leaves the room for a scavenge" with scenarios {
  with_merge_ahead(1, () => {
    set_free_bytes(13_000)
    expect run_command("db append a --expect 0 -e t d").stderr.contains("the disk is full")
    expect ok("read a") == ""
    _ = ok("truncate s0.0 1")
    expect not ok("scavenge").starts_with(`{"removed_bytes":0,`)
  })
}

test "a scavenge makes room on a nearly full disk" with scenarios {
  with_machine(() => {
    _ = ok("init --segment-bytes 1000 --tail-bytes 30000")
    for i in 0..150 {
      _ = ok("append s{i} --expect 0 -e t {"z".repeat(700)}")
      _ = ok("truncate s{i} 1")
    }

    set_free_bytes(3000)
    _ = ok("scavenge")
  })
}

test "a scavenge on a nearly full disk waits for a reader to give up the old segments"
    with scenarios {
  with_machine(() => {
    _ = ok("init --segment-bytes 5000 --tail-bytes 1")
    for i in 0..4 {
      _ = ok("append s{i} --expect 0 -e t removed -e t {"z".repeat(5000)}")
    }

    for i in 0..4 { _ = ok("truncate s{i} 1") }
    set_free_bytes(8000)
    scavenger = scenarios.main_host().run_function(() => folder.inspect("db", _ => {
      started = scenarios.start_command("db scavenge")
      scenarios.wait(200ms)
      started
    }))

    expect scavenger.wait_for_exit(1s) == 0 and not disk_has("removed")
  })
}

// What README.md says to keep free, with 1 KB in place of the 100 KB that covers a disk's blocks.
fn room_to_keep(segment_bytes: Int, tail_bytes: Int, largest_event: Int, changed: [Text]) -> Int {
  segment_bytes * 3 / 2
    + 4 * tail_bytes
    + largest_event
    + 1000
    + 100 * stored_files().size
    + changed.sum(name => 100 + 3 * name.size)
}

// Many small streams make an index that's larger than the room. Any number of its files can be
// waiting for a merge, and the tail can be any length.
test "with the room that README.md asks for, truncations and a scavenge free the space" (seed: u64)
    with scenarios {
  set_time_limit(120s)
  var rng = random.new(seed)
  segment_bytes = 2000 + rng.below(4000)
  tail_bytes = 1 + rng.below(600)
  with_machine(() => {
    _ = ok("init --segment-bytes {segment_bytes} --tail-bytes {tail_bytes}")
    var names = List<Text>()
    for _ in 0..[3, 15, 1 + rng.below(20)][rng.below(3)] {
      added =
        List.filled_by(100 + rng.below(200), i => "{["o-", "s"][rng.below(2)]}{names.size + i}")
      run_batch(added.map(name => append_request(name, 0)))
      names.extend(added)
    }

    largest_event = [100, 1 + rng.below(9000)][rng.below(2)]
    _ = ok("append last --expect 0 -e t removed -e t {"z".repeat(largest_event)}")
    changed = List.filled_by(rng.below(25), _ => copy names[rng.below(names.size)]) + ["last"]
    set_free_bytes(room_to_keep(segment_bytes, tail_bytes, largest_event, changed))
    for name in changed { _ = ok("truncate {name} 1") }

    before = ok("log --changes")
    expect ok("scavenge").contains(`"files_left":0`)
    expect not disk_has("removed") and wasted_bytes() == 0
    expect ok("log --changes") == before and ok("scavenge").starts_with(`{"removed_bytes":0,`)
  })
}
