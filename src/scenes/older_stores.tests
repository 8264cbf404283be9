// Stores that earlier builds wrote.
import server/scenarios
import ../main { with_machine }
import ./helpers/commands { ok, positions }

fn unpack(files: [(Str, [u8])]) {
  for (name, contents) in files {
    scenarios.write_file(
      if name == "manifest" { "db/manifest" } else { "db/files/{name}" },
      contents,
    )
  }
}

// The first version of the program wrote this. It has scavenged segments, index files and a tail.
// Never make it again: it stands for the stores that users already have.
const first_format = embed "../golden/first_format/"

test "a store that the first version wrote can still be used" with scenarios {
  with_machine(() => {
    unpack(first_format)
    expect ok("verify").trim() == `{"records":10,"log_bytes":285,"segments":3,"index_files":2}`
    expect ok("info order-1").trim() == `{"stream":"order-1","version":2,"count":1,"closed":true}`
    links = ok("read @order")
    expect links.lines().map(line => line.cut_text(`"link":`).1 else "") == [
      `{"stream":"order-1","number":1,"position":0,"gone":true}}`,
      `{"stream":"order-1","number":2,"position":28,"type":"paid","data":"4.50"}}`,
      `{"stream":"order-2","number":1,"position":108,"type":"placed","data":"jam"}}`,
      `{"stream":"order-2","number":2,"position":227,"type":"paid","data":"3.00"}}`,
    ]

    expect positions(ok("log --category order")) == [28, 108, 227]
    expect ok("log --changes --type other").lines() == [
      `{"stream":"order-2","position":195,"change":{"version":1,"count":1,"cap":5,"closed":false}}`,
      `{"stream":"order-1","position":281,"change":{"version":2,"count":1,"closed":true}}`,
    ]
    expect ok("append order-2 --expect 2 -e sent post").trim()
      == `{"stream":"order-2","version":3,"count":3,"cap":5,"closed":false}`
    for command in ["scavenge", "reindex", "verify"] {
      _ = ok(command)
      expect ok("read @order --limit 4") == links
    }
  })
}

// The first version that saved layouts in pages wrote this, so never make it again either. It has a
// scavenged segment of two pages, and then an unscavenged one. Each event's data is its number.
const paged_format = embed "../golden/paged_format/"

test "a store whose layout was saved in pages can still be used" with scenarios {
  with_machine(() => {
    unpack(paged_format)
    expect ok("verify").trim() == `{"records":202,"log_bytes":4121,"segments":2,"index_files":1}`
    events = ok("read kept")
    expect events.lines().size == 201 and positions(events)[127..129] == [5072, 5114]
    for i, line in events.lines() { expect line.ends_with("\"data\":\"{i + 1}\"}") }

    expect ok("log") == events and ok("log --backward").lines() == events.lines().reversed()
    expect ok("scavenge").starts_with(`{"removed_bytes":0,`) and ok("read kept") == events
  })
}
