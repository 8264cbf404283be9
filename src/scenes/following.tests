// `log --follow`. Following changes is in changes.tests, and the cost of resuming in log.tests.
import sim
import tasks
import server/scenarios { run_command }
import ../main { with_machine }
import ../record { Payload }
import ../writer
import ./helpers/commands { Example, ok, positions, start_follower, with_orders, write_and_give_up }
import ./helpers/files { disk_has }
import ./helpers/shop { remove_from_shop, shop, with_shop }

test "a follower ends at its limit, without waiting for more" with scenarios {
  with_shop(() => {
    remove_from_shop()
    expect ok("scavenge").trim() == `{"removed_bytes":197,"log_bytes":305,"files_left":0}`
    expect ok("log --follow --from 54 --limit 4") == shop.printed([2, 4, 5, 6])
    expect ok("log --follow --limit 0") == ""
  })
}

test "a follower prints each new event that matches within a second, up to its limit"
    with scenarios {
  with_shop(() => {
    options = "--from 206 --category order --category user --limit 4"
    follower = start_follower(options)
    for command in [
      "append settings --expect 1 -e changed tax",
      "append user-1 --expect 0 -e joined ann",
      "cap order-1 5",
      "append order-2 --expect 2 -e sent post -e received thanks -e rated 5",
    ] {
      scenarios.wait(3s)
      expect follower.exit_code() is none
      _ = ok(command)
      expected = ok("log {options}")
      expect scenarios.becomes_true(900ms, () => follower.stdout() == expected)
    }

    expect follower.wait_for_exit(1s) == 0 and follower.stdout().lines().size == 4
  })
}

test "a follower prints nothing that hasn't been committed" with scenarios {
  with_machine(() => {
    _ = ok("init")
    follower = start_follower("--limit 1")
    scenarios.main_host().run_function(() => write_and_give_up("", (edit store) => {
      _ = store.append("a", 0, [Payload { kind: "t", data: "uncommitted" }])
    }))

    expect disk_has("uncommitted")
    _ = ok("append a --expect 0 -e t d")
    expect follower.wait_for_exit(1s) == 0 and follower.stdout() == ok("read a")
  })
}

test "a follower gets each event once and in order, from several writers and a scavenger"
    with scenarios {
  with_orders(() => {
    before = ok("log")
    follower = start_follower("--limit 9")

    // Left to itself, the simulator can hold a task up for seconds, and the follower is one.
    is_prompt = each(true, false)
    if is_prompt { sim.set_max_delay(20ms) }
    scenarios.wait(1s)
    simulate(only: [], () => {
      _ = tasks.map_index(
        3,
        writer => for version in 0..3 {
          _ = tasks.sleep(20ms * (writer + version))
          _ = ok(
            if writer < 2 {
              "append user-{writer} --expect {version} -e t d"
            } else {
              ["truncate order-1 2", "scavenge", "reindex"][version]
            }
          )
        },
      )
    })

    expect follower.wait_for_exit(if is_prompt { 1s } else { 1m }) == 0
    expect follower.stdout() == before + ok("log --category user")
  })
}

test "a follower that waits keeps no file from a scavenge, and goes on after it" with scenarios {
  with_orders(() => {
    before = ok("log")
    follower = start_follower()
    scenarios.wait(1s)
    _ = ok("truncate order-1 2")
    scenarios.wait(1s)
    expect scenarios.main_host().edit_disk(disk => disk.open_count()) == 0
    expect ok("scavenge").contains(`"files_left":0`) and not disk_has("4.50")

    _ = ok("reindex")
    _ = ok("append order-1 --expect 2 -e placed again")
    expected = before + ok("read order-1")
    expect scenarios.becomes_true(900ms, () => follower.stdout() == expected)
    follower.signal(:kill)
  })
}

test "whatever fails, what a follower printed lasts, and it can resume from there" with scenarios {
  with_orders(() => {
    printed = simulate(() => {
      follower = start_follower()
      _ = run_command(Example.append.arguments)
      scenarios.wait(200ms)
      follower.signal(:kill)
      _ = follower.wait_for_exit(1h)
      follower.stdout()
    })

    scenarios.power_loss()
    scenarios.main_host().start()
    from = positions(printed).last().map(position => position + 1) else 0
    expect printed + ok("log --from {from}") == ok("log")
  })
}

test "a follower fails at damage, and doesn't go on past it" with scenarios {
  with_orders(() => {
    follower = start_follower()
    scenarios.wait(1s)
    before = follower.stdout()
    if each(false, true) {
      scenarios.write_file("db/manifest", "damaged")
    } else {
      scenarios.main_host().run_function(() => writer.change_once("db", (edit store) => {
        _ = store.append("a", 0, ["harmed", "whole"].map(data => Payload { kind: "t", data }))
        _ = store.commit()
        scenarios.main_host().edit_disk(
          disk => for _, edit contents in disk.files {
            if contents.find_bytes("harmed") is some(at) { contents[at] ^= 1 }
          }
        )
      }))
    }

    expect follower.wait_for_exit(1s) == 3 and follower.stdout() == before
  })
}
