// An open batch never answers or writes from a state that a restore has undone.
import bytes
import random
import server/scenarios { run_command }
import ../frame
import ../history
import ../main { with_machine }
import ../manifest { Manifest }
import ./helpers/commands { ok }
import ./helpers/files { Backup, Restore, back_up, restore, saved_manifest, set_free_bytes }
import ./helpers/requests { append_request, ask, expect_end }

test "an open batch notices a restore, though as much has been written since" with scenarios {
  with_machine(() => {
    _ = ok("init")
    _ = ok("append order-1 --expect 0 -e t d")
    backup = back_up()
    process = scenarios.start_command("db batch")
    _ = ask(process, append_request("order-2", 0))
    expect ask(process, `{"op":"read","stream":"order-2"}`).contains(`"number":1`)

    restore(backup, each(Restore.all))
    _ = ok("append order-3 --expect 0 -e t d")
    expect ask(process, `{"op":"read","stream":"order-2"}`) == `{"events":[]}`
    expect ask(process, append_request("order-3", 0)) == `{"error":"wrong_version","version":1}`
    expect_end(process, 1)
    _ = ok("verify")
  })
}

test "an open batch goes on with a copy of its store that has taken its place" with scenarios {
  with_machine(() => {
    _ = ok("init")
    _ = ok("append order-1 --expect 0 -e t d")
    process = scenarios.start_command("db batch")
    _ = ask(process, `{"op":"read","stream":"order-1"}`)

    restore(back_up())
    _ = ask(process, append_request("order-1", 1))
    expect ask(process, `{"op":"read","stream":"order-1"}`).contains(`"number":2`)
    expect_end(process, 0)
  })
}

test "an open batch forgets where records started before a restore" with scenarios {
  with_machine(() => {
    _ = ok("init")
    _ = ok("append a --expect 0 -e t d")
    backup = back_up()
    process = scenarios.start_command("db batch")
    _ = ok("append a --expect 1 -e t {"z".repeat(40_000)} -e t before")
    _ = ask(process, `{"op":"log"}`)

    restore(backup)
    _ = ok("append a --expect 1 -e t {"z".repeat(40_013)} -e t after")
    expect ask(process, `{"op":"log","backward":true,"limit":1}`).contains("after")
    expect_end(process, 0)
  })
}

// Leaves the manifest as a build from before there were histories would have.
fn remove_history() {
  var framed = List<u8>()
  manifest = Manifest { ..saved_manifest(), history: history.History {} }
  frame.put(edit framed, bytes.encode(manifest), 0)
  scenarios.write_file("db/manifest", framed)
}

test "an open batch tells two older copies apart, and reads them even on a full disk"
    with scenarios {
  is_full = each(false, true)
  with_machine(() => {
    _ = ok("init")
    empty = back_up()
    copies = ["a", "b"].map(name => {
      restore(empty)
      _ = ok("append {name} --expect 0 -e t d")
      remove_history()
      back_up()
    })

    expect copies[0]["manifest"] == copies[1]["manifest"]
    process = scenarios.start_command("db batch")
    for version in [0, 1, 0] {
      scenarios.wait(1s)
      set_free_bytes(10_000)
      restore(copies[version])
      if is_full { set_free_bytes(0) }
      expect ask(process, `{"op":"info","stream":"b"}`).contains("\"version\":{version},")
      expect saved_manifest().history.is_empty() == is_full
    }

    expect_end(process, 0)
  })
}

// Most of these are the same size, so that histories which differ often end at the same position.
fn random_write(edit rng: random.Rng) -> Text {
  name = "order-{rng.below(10)}"
  large = "\"{"z".repeat(33_000 + rng.below(9))}\"}," + `{"type":"t","data":"d"}`
  match rng.below(10) {
    0 => append_request(name, 0).replace(`"d"}`, large)
    1 => `{"op":"truncate","through":1,"stream":` + "\"{name}\"}"
    2 => `{"op":"cap","count":1,"stream":` + "\"{name}\"}"
    3 => append_request(name, 1)
    else => append_request(name, 0)
  }
}

const probes: List<Text> = [
  `{"op":"read","stream":"@order"}`,
  `{"op":"log","changes":true,"backward":true,"limit":1}`,
]

// A new batch on a copy of the store remembers nothing, so it says what's right.
fn check_against_new_batch(process: scenarios.HostProcess, requests: [Text]) {
  restore(back_up(), folder: "copy")
  expect requests.map(request => "{ask(process, request)}\n").join("")
    == run_command("copy batch", input: requests.join("\n")).stdout
}

test "an open batch answers as a new one would, whatever was written or restored meanwhile" (
  seed: u64,
) with scenarios {
  set_time_limit(120s)
  var rng = random.new(seed)
  segment_bytes = [60, 1_000_000][rng.below(2)]
  tail_bytes = [1, 100, 1_000_000][rng.below(3)]
  with_machine(() => {
    _ = ok("init --segment-bytes {segment_bytes} --tail-bytes {tail_bytes}")
    batches = List.filled_by(2, _ => scenarios.start_command("db batch"))
    for process in batches { check_against_new_batch(process, probes) }

    var backups = List<Backup>()
    for _ in 0..8 {
      backups.push(back_up())
      writes = rng.below(3)
      for _ in 0..writes {
        check_against_new_batch(batches[rng.below(2)], [random_write(edit rng)] + probes)
      }

      if rng.chance(0.7) {
        chosen = if rng.chance(0.7) { backups.size - 1 } else { rng.below(backups.size) }
        restore(backups[chosen], Restore.all[rng.below(2)])
      }

      for _ in 0..writes { _ = run_command("db batch", input: random_write(edit rng)) }
      if rng.chance(0.3) { _ = ok(["scavenge", "reindex"][rng.below(2)]) }
      check_against_new_batch(batches[rng.below(2)], probes)
    }

    for process in batches { process.signal(:kill) }
    _ = ok("verify")
  })
}
