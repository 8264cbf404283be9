// `log --changes`, which also prints where each stream was last capped, truncated or closed.
import server/scenarios { run_command }
import ./helpers/commands { ok, start_follower, with_orders, write_and_give_up }
import ./helpers/shop { changed_shop, remove_from_shop, with_changed_shop, with_shop }

test "log prints changes among the events, if it's asked to" with scenarios {
  with_changed_shop(() => {
    for command in ["verify", "scavenge", "reindex"] {
      _ = ok(command)
      expect ok("log --changes") == changed_shop.printed([0, 1, 2, 3, 4, 5, 6])
      expect ok("log") == changed_shop.printed([0, 3, 5])
      expect ok("log --changes --category order --type refunded") == changed_shop.printed([1, 4, 5])
      expect ok("log --changes --backward --from 289 --limit 3") == changed_shop.printed([4, 3, 2])
      expect ok("log --changes --follow --from 290 --limit 2") == changed_shop.printed([5, 6])
    }
  })
}

test "a batch pages through changes as it does events" with scenarios {
  with_changed_shop(() => {
    input = [
      `{"op":"log","changes":true,"limit":2}`,
      `{"op":"log","changes":true,"limit":2,"from":164}`,
      `{"op":"log","changes":true,"categories":["payment"],"limit":2}`,
      `{"op":"log","changes":true,"backward":true,"limit":1}`,
      `{"op":"log","changes":false,"limit":2}`,
    ].join("\n")

    result = run_command("db batch", input: input)
    expect result.exit_code == 0
      and result.stdout.lines() == [
        changed_shop.page([0, 1], 164),
        changed_shop.page([2, 3], 259),
        changed_shop.page([6], 445),
        changed_shop.page([6], none),
        changed_shop.page([0, 3], 259),
      ]
  })
}

test "a change that a later one replaced has no line, before a scavenge or after" with scenarios {
  with_shop(() => {
    remove_from_shop()  // This caps order-2 at 407, and then uncaps it.
    for command in ["verify", "scavenge", "reindex"] {
      _ = ok(command)
      expect ok("log --changes --from 373").lines() == [
        `{"stream":"payment-1","position":373,"change":{"version":1,"count":0,"closed":false}}`,
        `{"stream":"order-2","position":439,"change":{"version":2,"count":1,"closed":false}}`,
      ]
    }
  })
}

test "a request that changes nothing doesn't replace a stream's line" with scenarios {
  with_changed_shop(() => {
    for command in [
      "cap settings 1",
      "truncate settings 1",
      "uncap order-1",
      "truncate order-1 1",
    ] {
      _ = ok(command)
    }

    expect ok("log --changes") == changed_shop.printed([0, 1, 2, 3, 4, 5, 6])
  })
}

test "a follower prints each change within a second, and counts it toward its limit"
    with scenarios {
  with_changed_shop(() => {
    follower = start_follower("--changes --from 445 --category order --type other --limit 4")
    var expected = ""
    for command in ["cap order-1 1", "uncap order-1", "truncate order-1 3", "close order-1"] {
      _ = ok("cap settings {expected.lines().size + 2}")
      scenarios.wait(3s)
      expect follower.exit_code() is none
      info = ok(command).trim().replace(`"stream":"order-1",`, "")
      line = ok("log --changes --backward --limit 1")
      expect line.starts_with(`{"stream":"order-1",`) and line.ends_with("\"change\":{info}}\n")
      expected.add(line)
      expect scenarios.becomes_true(900ms, () => follower.stdout() == expected)
    }

    expect follower.wait_for_exit(1s) == 0
  })
}

test "a change that hasn't been committed isn't printed, and replaces no line" with scenarios {
  with_changed_shop(() => {
    follower = start_follower("--changes --from 445 --limit 1")
    committed = changed_shop.printed([0, 1, 2, 3, 4, 5, 6])
    scenarios.main_host().run_function(() => write_and_give_up(committed, (edit store) => {
      _ = store.change("uncommitted", :close)
      _ = store.change("settings", :close)
    }))

    _ = ok("close a")
    expect follower.wait_for_exit(1s) == 0
    expect follower.stdout()
      == `{"stream":"a","position":445,"change":{"version":0,"count":0,"closed":true}}` + "\n"
  })
}

test "whatever fails, a change that a follower or a batch printed lasts" with scenarios {
  set_time_limit(120s)
  with_orders(() => {
    printed = simulate(() => {
      follower = start_follower("--changes --from 163")
      input = `{"op":"close","stream":"order-1"}` + "\n" + `{"op":"log","changes":true,"from":163}`
      replies = run_command("db batch", input: input).stdout
      scenarios.wait(200ms)
      follower.signal(:kill)
      _ = follower.wait_for_exit(1h)
      follower.stdout() + replies
    })

    scenarios.power_loss()
    scenarios.main_host().start()
    if printed.contains(`"change":`) {
      expect ok("log --changes --from 163").trim()
        == `{"stream":"order-1","position":163,"change":{"version":2,"count":2,"closed":true}}`
    }
  })
}
