// Appending to streams, changing them and reading them back, also at once and through faults.
import tasks
import server/scenarios { check_all_or_nothing, check_concurrent, run_command }
import ../main { with_machine }
import ./helpers/commands { Example, failure, ok, reads, with_orders }

test "events are appended and read" with scenarios {
  with_orders(() => {
    expect ok(`append order-1 --expect 2 -e sent '"é"'`)
      == `{"stream":"order-1","version":3,"count":3,"closed":false}` + "\n"
    expect ok("read order-1 --backward --limit 2").lines() == [
      `{"stream":"order-1","number":3,"position":163,"type":"sent","data":"\"é\""}`,
      `{"stream":"order-1","number":2,"position":28,"type":"paid","data":"4.50"}`,
    ]
    expect ok("read order-1 --from 4") == ""
  })
}

test "a stream is capped, truncated and closed" with scenarios {
  with_orders(() => {
    expect ok("cap order-1 1").trim()
      == `{"stream":"order-1","version":2,"count":1,"cap":1,"closed":false}`
    expect ok("uncap order-1").trim() == `{"stream":"order-1","version":2,"count":1,"closed":false}`
    expect run_command("db truncate order-1 3")
      == failure(1, "refused: the stream only goes up to event 2")
    expect ok("truncate order-1 2").trim()
      == `{"stream":"order-1","version":2,"count":0,"closed":false}`
    expect ok("close order-1").trim() == `{"stream":"order-1","version":2,"count":0,"closed":true}`
    expect run_command("db append order-1 --expect 2 -e a b")
      == failure(1, "refused: the stream is closed")
    expect run_command("db cap order-2 0").exit_code == 2
  })
}

test "a link is printed with its event, or as gone" with scenarios {
  with_orders(() => {
    _ = ok("truncate order-1 1")
    expect ok("read @order --limit 2").lines() == [
      `{"stream":"@order","number":1,"position":55,"link":`
        + `{"stream":"order-1","number":1,"position":0,"gone":true}}`,
      `{"stream":"@order","number":2,"position":81,"link":`
        + `{"stream":"order-1","number":2,"position":28,"type":"paid","data":"4.50"}}`,
    ]
  })
}

test "refusals, caps, truncations and closes hold through a scavenge and a reindex" with scenarios {
  with_machine(() => {
    expect ok("init --segment-bytes 120 --tail-bytes 150") == ""
    requests = [
      `{"op":"append","stream":"order-1","expect":0,"events":`
        + `[{"type":"placed","data":"tea"},{"type":"paid","data":"4.50"}]}`,
      `{"op":"append","stream":"order-1","expect":1,"events":[{"type":"paid","data":"9.00"}]}`,
      `{"op":"append","stream":"@order","expect":2,"events":[{"type":"placed","data":"x"}]}`,
      "",
      `{"op":"cap","stream":"order-2","count":1}`,
      `{"op":"append","stream":"order-2","expect":0,"events":`
        + `[{"type":"placed","data":"jam"},{"type":"paid","data":"2.00"}]}`,
      `{"op":"uncap","stream":"order-2"}`,
      `{"op":"truncate","stream":"order-1","through":3}`,
      `{"op":"truncate","stream":"order-1","through":2}`,
      `{"op":"close","stream":"order-3"}`,
      `{"op":"append","stream":"order-3","expect":0,"events":[{"type":"placed","data":"rye"}]}`,
      `{"op":"close","stream":"@payment"}`,
      `{"op":"append","stream":"payment-1","expect":0,"events":[{"type":"paid","data":"2.00"}]}`,
      `{"op":"read","stream":"@payment"}`,
      `{"op":"info","stream":"order-9"}`,
    ]

    result = run_command("db batch", input: requests.join("\n") + "\n")
    expect result.exit_code == 1
      and result.stdout.lines() == [
        `{"stream":"order-1","version":2,"count":2,"closed":false}`,
        `{"error":"wrong_version","version":2}`,
        `{"error":"category"}`,
        `{"stream":"order-2","version":0,"count":0,"cap":1,"closed":false}`,
        `{"stream":"order-2","version":2,"count":1,"cap":1,"closed":false}`,
        `{"stream":"order-2","version":2,"count":1,"closed":false}`,
        `{"error":"past_end","version":2}`,
        `{"stream":"order-1","version":2,"count":0,"closed":false}`,
        `{"stream":"order-3","version":0,"count":0,"closed":true}`,
        `{"error":"closed"}`,
        `{"stream":"@payment","version":0,"count":0,"closed":true}`,
        `{"stream":"payment-1","version":1,"count":1,"closed":false}`,
        `{"events":[]}`,
        `{"stream":"order-9","version":0,"count":0,"closed":false}`,
      ]

    expect ok("scavenge").trim() == `{"removed_bytes":115,"log_bytes":292,"files_left":0}`
    expect ok("reindex") == ""
    expect run_command("db append order-1 --expect 0 -e placed again")
      == failure(1, "refused: the stream is at version 2")
    expect ok("append order-1 --expect 2 -e placed again").trim()
      == `{"stream":"order-1","version":3,"count":1,"closed":false}`
    expect ok("read @order --backward --limit 4").lines() == [
      `{"stream":"@order","number":5,"position":437,"link":`
        + `{"stream":"order-1","number":3,"position":407,"type":"placed","data":"again"}}`,
      `{"stream":"@order","number":4,"position":222,"link":`
        + `{"stream":"order-2","number":2,"position":168,"type":"paid","data":"2.00"}}`,
      `{"stream":"@order","number":3,"position":195,"link":`
        + `{"stream":"order-2","number":1,"position":140,"gone":true}}`,
      `{"stream":"@order","number":2,"position":81,"link":`
        + `{"stream":"order-1","number":2,"position":28,"gone":true}}`,
    ]
  })
}

test "of several writers who expect the same version, one wins" with scenarios {
  with_orders(() => {
    results = simulate(only: [], () => {
      tasks.map_index(3, i => run_command("db append order-2 --expect 1 -e paid by{i}"))
    })

    expect results.map(result => result.exit_code).sorted() == [0, 1, 1]
    winner = results.find_where(result => result.exit_code == 0) else panic("nobody won")
    expect ok("read order-2 --from 2").lines() is [line] and line.contains("by{winner}")
  })
}

test "two commands at once act as if one ran after the other" (first: Example, second: Example)
    with scenarios {
  with_orders(() => {
    _ = ok("truncate order-1 1")  // So that a scavenge has something to do.
    check_concurrent(first.arguments, second.arguments, reads: reads)
  })
}

test "whatever fails, a change is there whole or not at all" with scenarios {
  set_time_limit(120s)
  with_orders(() => check_all_or_nothing(each(Example.append, :truncate).arguments, reads: reads))
}

// What a first write leaves before its commit looks much the same, and isn't damage.
test "a store's first append can fail, or meet another command" with scenarios {
  set_time_limit(120s)
  with_machine(() => {
    _ = ok("init")
    first = "db append order-1 --expect 0 -e a b"
    if each(false, true) {
      check_concurrent(first, each(first, Example.read.arguments), reads: reads)
    } else {
      simulate(() => { _ = run_command(first) })
      _ = ok("append order-1 --expect {ok("read order-1").lines().size} -e c d")
    }

    _ = ok("verify")
  })
}
