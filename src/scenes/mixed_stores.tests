// Files from another store, or from a copy that went another way, in place of a store's own.
import server/scenarios { run_command }
import ../main { with_machine }
import ./helpers/commands { failure, ok, store_commands, with_orders }
import ./helpers/files { back_up, disk_has, restore }

// Puts one file of the store in other/ in place of ours.
fn take_from_other(name: Str) { scenarios.write_file("db/{name}", back_up("other")[name]) }

test "a file from another store is damage, and no number is used again because of it"
    with scenarios {
  (options, file) = each(("--tail-bytes 1", "00000001.index"), ("", "00000001.segment"))
  with_machine(() => {
    _ = ok("init {options}")
    _ = ok("append o-1 --expect 0 -e a b")
    expect run_command("other init {options}").exit_code == 0
    expect run_command("other append o-2 --expect 0 -e a b").exit_code == 0

    take_from_other("files/{file}")
    for command in [
      "verify",
      "info o-1",
      "read @o",
      "log",
      "append o-1 --expect 0 -e a b",
      "scavenge",
    ] {
      result = run_command("db {command}")
      expect result.exit_code == 3 and result.stdout == "" and result.stderr.contains(file)
    }

    if file.ends_with(".index") {
      _ = ok("reindex")
      expect run_command("db append o-1 --expect 0 -e a b")
        == failure(1, "refused: the stream is at version 1")
    }
  })
}

test "a new store's manifest, in place of a lost one, doesn't wipe the store" with scenarios {
  with_orders(() => {
    expect run_command("other init").exit_code == 0
    take_from_other("manifest")
    result = run_command("db append order-1 --expect 0 -e a b")
    expect disk_has("4.50") and result.exit_code == 3
  })
}

test "with any other store's manifest, every command fails and leaves the files alone"
    with scenarios {
  options = each("", "--tail-bytes 1")
  history = ["batch", "append a --expect 0 -e a b", "truncate a 1", "scavenge"][..each(0..=4)]
  with_orders(() => {
    expect run_command("other init {options}").exit_code == 0
    for command in history { expect run_command("other {command}").exit_code == 0 }
    take_from_other("manifest")

    before = back_up()
    for command in store_commands() { expect run_command(command).exit_code == 3 }
    expect back_up() == before
  })
}

test "verify reports an index file from a copy of the store that went another way" with scenarios {
  (ours, theirs) = each(
    ("append o-1 --expect 0 -e a b", "append o-2 --expect 0 -e a b"),
    ("cap o-1 1", "cap o-1 2"),
  )

  with_machine(() => {
    _ = ok("init --tail-bytes 1")
    restore(back_up(), folder: "other")
    _ = ok(ours)
    expect run_command("other {theirs}").exit_code == 0
    before = ok("info o-1")

    take_from_other("files/00000001.index")
    expect run_command("db verify") == failure(3, "the index doesn't agree with the log")
    _ = ok("reindex")
    _ = ok("verify")
    expect ok("info o-1") == before
  })
}

test "a scavenge removes no event on the word of an index that disagrees with the log"
    with scenarios {
  with_machine(() => {
    _ = ok("init --tail-bytes 1")
    _ = ok("append a --expect 0 -e t one -e t two -e t three")
    restore(back_up(), folder: "other")
    _ = ok("truncate a 1")
    expect run_command("other truncate a 3").exit_code == 0
    before = ok("read a")

    take_from_other("files/00000002.index")
    expect run_command("db scavenge") == failure(3, "the index doesn't agree with the log")
    _ = ok("reindex")
    expect ok("read a") == before
  })
}
