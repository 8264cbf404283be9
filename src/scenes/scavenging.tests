// A scavenge frees the space of removed events, and changes nothing that can be read.
// full_disk.tests has the room that it needs.
import server/scenarios { run_command }
import ../folder
import ../stream { Query }
import ./helpers/commands { ok, read_all, with_orders }
import ./helpers/files { disk_has }

test "a scavenge takes removed events off the disk, and changes nothing that can be read"
    with scenarios {
  with_orders(() => {
    _ = ok("truncate order-1 2")
    before = read_all()
    expect disk_has("4.50")
    expect ok("scavenge").starts_with(`{"removed_bytes":55,`)
    expect not disk_has("4.50") and read_all() == before
    expect ok("scavenge").starts_with(`{"removed_bytes":0,`)

    // The stream is empty, but its numbers go on, and the old links don't lead to the new event.
    expect run_command("db append order-1 --expect 0 -e a b").exit_code == 1
    _ = ok("append order-1 --expect 2 -e placed again")
    expect ok("read @order").lines().map(line => line.contains("gone"))
      == [true, true, false, false]
  })
}

test "whatever fails in a scavenge, nothing that can be read changes, and the next one finishes it"
    with scenarios {
  with_orders(() => {
    _ = ok("truncate order-1 2")
    _ = ok("cap order-2 1")
    _ = ok("append order-2 --expect 1 -e paid 3.00")
    before = read_all()
    simulate(() => { _ = run_command("db scavenge") })
    expect read_all() == before
    _ = ok("scavenge")
    scenarios.power_loss()
    scenarios.main_host().start()
    expect read_all() == before and not disk_has("4.50") and not disk_has("jam")
  })
}

test "a reader keeps the events that it began with, through a scavenge" with scenarios {
  with_orders(() => {
    scenarios.main_host().run_function(() => folder.inspect("db", (edit store) => {
      _ = ok("truncate order-1 2")
      expect not ok("scavenge").contains(`"files_left":0`)
      var count = 0
      store.read("order-1", Query {}, (_, _) => count += 1)
      expect count == 2
    }))

    expect ok("scavenge").contains(`"files_left":0`) and not disk_has("4.50")
  })
}

// A truncation wakes a follower, which has the store open for a moment even with nothing to print.
test "a scavenge frees its space though a reader has the store for a moment" with scenarios {
  with_orders(() => {
    _ = ok("truncate order-1 2")
    scavenger = scenarios.main_host().run_function(() => folder.inspect("db", _ => {
      started = scenarios.start_command("db scavenge")
      scenarios.wait(100ms)
      expect disk_has("4.50")
      started
    }))

    expect scavenger.wait_for_exit(1s) == 0 and scavenger.stdout().contains(`"files_left":0`)
    expect not disk_has("4.50")
  })
}
