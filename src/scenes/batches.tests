// `batch`'s requests and replies, and a batch that stays open beside other writers.
// Its `log` requests are in log.tests and changes.tests.
import server/scenarios { run_command }
import ./helpers/commands { ok, order_reads, read_all, with_orders }
import ./helpers/requests { append_request, ask, expect_end, reply_to }

test "a batch answers each request in order, and goes on after a refusal" with scenarios {
  with_orders(() => {
    input = append_request("a", 0)
      + append_request("a", 0)
      + "\r\n"
      + append_request("a", 1)
      + [
        `{"op":"read","stream":"a","backward":true,"limit":1}`,
        `{"op":"cap","stream":"a","count":1}`,
        `{"op":"uncap","stream":"a"}`,
        `{"op":"truncate","stream":"a","through":3}`,
        `{"op":"truncate","stream":"a","through":2}`,
        `{"op":"close","stream":"a"}`,
        append_request("a", 2) + append_request("@a", 0) + `{"op":"info","stream":"b"}`,
      ].join("\n")

    result = run_command("db batch", input: input)
    expect result.exit_code == 1
      and result.stdout.lines() == [
        `{"stream":"a","version":1,"count":1,"closed":false}`,
        `{"error":"wrong_version","version":1}`,
        `{"stream":"a","version":2,"count":2,"closed":false}`,
        `{"events":[{"stream":"a","number":2,"position":178,"type":"t","data":"d"}]}`,
        `{"stream":"a","version":2,"count":1,"cap":1,"closed":false}`,
        `{"stream":"a","version":2,"count":1,"closed":false}`,
        `{"error":"past_end","version":2}`,
        `{"stream":"a","version":2,"count":0,"closed":false}`,
        `{"stream":"a","version":2,"count":0,"closed":true}`,
        `{"error":"closed"}`,
        `{"error":"category"}`,
        `{"stream":"b","version":0,"count":0,"closed":false}`,
      ]
  })
}

test "a batch answers every request, when the replies are too large for one group" with scenarios {
  set_time_limit(120s)
  with_orders(() => {
    _ = ok("append large --expect 0 -e t {"z".repeat(100_000)}")
    var input = ""
    for version in 0..50 {
      input.add(`{"op":"read","stream":"large"}` + "\n" + append_request("a", version))
    }

    result = run_command("db batch", input: input)
    expect result.exit_code == 0 and result.stdout.size > 4 << 20
    replies = result.stdout.lines()
    expect replies.size == 100
    for i in 0..50 {
      expect replies[2 * i] == replies[0]
      expect replies[2 * i + 1].starts_with(`{"stream":"a","version":` + "{i + 1},")
    }
  })
}

test "a batch rejects what isn't a valid request" with scenarios {
  with_orders(() => {
    for line in [
      "nonsense",
      `{"op":"append","stream":"a","events":[{"type":"t","data":"d"}]}`,
      `{"op":"append","stream":"a","expect":0,"events":[]}`,
      `{"op":"read","stream":"a","limt":1}`,
      `{"op":"info","stream":""}`,
      `{"op":"log","categories":[]}`,
      `{"op":"log","types":[]}`,
      `{"op":"log","categories":["order",""]}`,
      `{"op":"log","categories":["order-1"]}`,
      `{"op":"log","categories":["@order"]}`,
      `{"op":"log","from":-1}`,
      `{"op":"log","follow":true}`,
      `{"op":"log","changes":"yes"}`,
    ] {
      expect run_command("db batch", input: line).stdout.starts_with(`{"error":"invalid"`)
    }

    expect run_command("db batch", input: append_request("a", -1)).exit_code == 1
    expect ok("batch") == "" and run_command("none batch").exit_code == 2
  })
}

test "a batch and the command read the same range" with scenarios {
  (from, is_backward, numbers) =
    each((0, false, "12"), (0, true, ""), (2, false, "23"), (2, true, "21"), (9, true, "32"))
  with_orders(() => {
    lines = ok("read @order --from {from} --limit 2 {if is_backward { "--backward" } else { "" }}")
      .lines()
    expect lines.map(line => line.trim_prefix(`{"stream":"@order","number":`)[..1]).join("")
      == numbers
    request =
      `{"op":"read","stream":"@order","limit":2,` + "\"from\":{from},\"backward\":{is_backward}}"
    expect run_command("db batch", input: request).stdout == "\{\"events\":[{lines.join(",")}]}\n"
  })
}

test "a batch waits for the rest of a line that arrives in pieces" with scenarios {
  with_orders(() => {
    process = scenarios.start_command("db batch")
    second = append_request("a", 1)
    expect reply_to(process, append_request("a", 0) + second[..20])
      == `{"stream":"a","version":1,"count":1,"closed":false}`
    expect reply_to(process, second[20..]) == `{"stream":"a","version":2,"count":2,"closed":false}`
    expect_end(process, 0)
  })
}

test "whatever fails in a batch, each append that got a reply lasts, with its link" with scenarios {
  with_orders(() => {
    // A fault may stop the batch at any point, so this can't use `ask`, which expects a reply.
    replies = simulate(() => {
      process = scenarios.start_command("db batch")
      for version in 0..3 {
        process.type_text(append_request("user-1", version))
        scenarios.wait(1s)
      }

      process.close_input()
      _ = process.wait_for_exit(1h)
      process.stdout().lines().size
    })

    // What a reader has seen has to last too, or its numbers could be used again.
    seen = ok("read user-1")
    scenarios.power_loss()
    scenarios.main_host().start()
    expect ok("read user-1") == seen and seen.lines().size >= replies
    expect ok("read @user").lines().size == seen.lines().size
  })
}

test "a batch that stays open sees what other writers do meanwhile" with scenarios {
  with_orders(() => {
    process = scenarios.start_command("db batch")
    expect ask(process, append_request("order-2", 1))
      == `{"stream":"order-2","version":2,"count":2,"closed":false}`

    _ = ok("append order-2 --expect 2 -e paid 3.00")
    _ = ok("truncate order-2 2")
    _ = ok("scavenge")
    expect ask(process, append_request("order-2", 2)) == `{"error":"wrong_version","version":3}`
    expect ask(process, append_request("order-2", 3))
      == `{"stream":"order-2","version":4,"count":2,"closed":false}`
    expect_end(process, 1)
  })
}

test "a batch that stays open notices that files were replaced, though the log didn't grow"
    with scenarios {
  with_orders(() => {
    _ = ok("truncate order-1 1")
    process = scenarios.start_command("db batch")
    expect ask(process, append_request("a", 0)).contains(`"version":1,`)

    before = read_all(order_reads)
    _ = ok(each("scavenge", "reindex"))
    expect ask(process, append_request("a", 1)).contains(`"version":2,`)
    expect_end(process, 0)
    _ = ok("verify")
    expect read_all(order_reads) == before and ok("read a").lines().size == 2
  })
}

test "an idle batch has no file open" with scenarios {
  with_orders(() => {
    process = scenarios.start_command("db batch")
    _ = ask(process, `{"op":"read","stream":"@order"}`)
    expect scenarios.main_host().edit_disk(disk => disk.open_count()) == 0
    expect_end(process, 0)
  })
}
