// Reading the events of all streams, by `log` and by a batch's `log` requests.
import server/scenarios { run_command }
import ../main { with_machine }
import ../record { Payload }
import ../writer
import ./helpers/commands { failure, ok, positions, start_follower, with_orders }
import ./helpers/files { disk_has }
import ./helpers/requests { append_request, ask, expect_end }
import ./helpers/shop { remove_from_shop, shop, with_shop }

test "log prints the events of all streams, either way and from anywhere" with scenarios {
  with_shop(() => {
    expect ok("log") == shop.printed([0, 1, 2, 3, 4, 5, 6])
    expect ok("log --from 55 --limit 2") == shop.printed([2, 3])
    expect ok("log --backward --limit 2") == shop.printed([6, 5])
    expect ok("log --backward --from 113") == shop.printed([1, 0])
    expect ok(
      "log --category order --category payment --type paid --type changed --backward --from 286"
    ) == shop.printed([5, 4, 1])
    for options in ["--limit 0", "--from 373", "--category settings", "--type ''"] {
      expect ok("log {options}") == ""
    }
  })
}

test "log leaves out removed events, and gives the same after a scavenge or a reindex"
    with scenarios {
  with_shop(() => {
    remove_from_shop()
    for command in ["verify", "scavenge", "reindex"] {
      _ = ok(command)
      expect ok("log") == shop.printed([0, 2, 4, 5, 6])
      expect ok("log --category order") == shop.printed([0, 4, 6])
      expect ok("log --backward --from 204") == shop.printed([2, 0])
      expect ok("log --from 502") == ""
        and ok("log --from 502 --backward --limit 1") == shop.printed([6])
      for options in [
        "503", "503 --backward", "503 --limit 0", "503 --follow", "18446744073709551615",
      ] {
        expect run_command("db log --from {options}")
          == failure(1, "refused: the log ends at position 502")
      }
    }
  })
}

test "log doesn't wait for a writer, or show what that hasn't committed" with scenarios {
  with_orders(() => {
    before = ok("log")
    scenarios.main_host().run_function(() => writer.change_once("db", (edit store) => {
      _ = store.append("a", 0, [Payload { kind: "t", data: "uncommitted" }])
      _ = store.commit()
      expect disk_has("uncommitted") and ok("log") == before
    }))

    expect ok("log").contains("uncommitted")
  })
}

test "a batch pages through the log" with scenarios {
  with_shop(() => {
    input = [
      `{"op":"log","limit":2}`,
      `{"op":"log","from":55,"limit":2}`,
      `{"op":"log","from":178,"limit":3}`,
      `{"op":"log","from":178,"limit":4}`,
      `{"op":"log","from":7,"limit":0}`,
      `{"op":"log","limit":0}`,
      `{"op":"log","types":["refunded"]}`,
      `{"op":"log","from":0,"backward":false,"limit":100,"categories":["order"],"types":["paid"]}`,
    ].join("\n")

    result = run_command("db batch", input: input)
    expect result.exit_code == 0
      and result.stdout.lines() == [
        shop.page([0, 1], 55),
        shop.page([2, 3], 178),
        shop.page([4, 5, 6], 316),
        shop.page([4, 5, 6], 373),
        shop.page([], 7),
        shop.page([], 0),
        shop.page([], 373),
        shop.page([4], 373),
      ]
  })
}

test "a batch's pages are the same after a scavenge or a reindex" with scenarios {
  with_shop(() => {
    remove_from_shop()
    input = [
      `{"op":"log","categories":["order"],"limit":3}`,
      `{"op":"log","from":54,"limit":2}`,
      `{"op":"log","from":204,"backward":true}`,
      `{"op":"log","from":503}`,
      `{"op":"log","from":503,"backward":true}`,
      `{"op":"log","from":502}`,
    ].join("\n")

    for command in ["verify", "scavenge", "reindex"] {
      _ = ok(command)
      result = run_command("db batch", input: input)
      expect result.exit_code == 1
        and result.stdout.lines() == [
          shop.page([0, 4, 6], 316),
          shop.page([2, 4], 206),
          shop.page([2, 0], none),
          `{"error":"past_end","end":502}`,
          `{"error":"past_end","end":502}`,
          shop.page([], 502),
        ]
    }
  })
}

test "a batch's log sees its earlier requests, from an empty store on" with scenarios {
  with_machine(() => {
    _ = ok("init")
    whole = `{"op":"log"}` + "\n"
    input = whole
      + `{"op":"log","backward":true}`
      + "\n"
      + append_request("a", 0)
      + whole
      + `{"op":"truncate","stream":"a","through":1}`
      + "\n"
      + whole

    expect run_command("db batch", input: input).stdout.lines() == [
      `{"events":[],"next":0}`,
      `{"events":[]}`,
      `{"stream":"a","version":1,"count":1,"closed":false}`,
      `{"events":[{"stream":"a","number":1,"position":0,"type":"t","data":"d"}],"next":15}`,
      `{"stream":"a","version":1,"count":0,"closed":false}`,
      `{"events":[],"next":41}`,
    ]
  })
}

// Leaves a mark after the segment's first record. Returns the position of the record there.
fn append_past_a_mark() -> Int {
  _ = ok("init --tail-bytes 1")
  _ = ok("append a --expect 0 -e t {"z".repeat(40_000)} -e t second")
  positions(ok("read a"))[1]
}

// Only a command that reads the segment from its start can notice this.
fn damage_first_record() {
  scenarios.main_host().edit_disk(disk => disk.files["db/files/00000001.segment"][100] ^= 1)
}

test "a batch resumes without reading the segment again, though others have written"
    with scenarios {
  with_machine(() => {
    from = append_past_a_mark() + 1
    process = scenarios.start_command("db batch")
    expect ask(process, `{"op":"log","limit":2}`).contains("second")

    _ = ok("append a --expect 2 -e t third")
    damage_first_record()
    expect ask(process, `{"op":"log","from":` + "{from}}").contains("third")
    expect_end(process, 0)
    expect run_command("db log --from {from}").exit_code == 3
  })
}

test "a follower doesn't read the segment again for each new event" with scenarios {
  with_machine(() => {
    _ = append_past_a_mark()
    follower = start_follower("--limit 3")
    scenarios.wait(1s)
    damage_first_record()
    _ = ok("append a --expect 2 -e t third")
    expect follower.wait_for_exit(1s) == 0 and follower.stdout().contains("third")
  })
}
