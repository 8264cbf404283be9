// Stores that earlier builds wrote.
import server/scenarios
import ../main { with_machine }
import ./helpers/commands { ok, positions }

// The first version of the program wrote this. It has scavenged segments, index files and a tail.
// Never make it again: it stands for the stores that users already have.
const first_format = embed "../golden/first_format/"

test "a store that the first version wrote can still be used" with scenarios {
  with_machine(() => {
    for (name, contents) in first_format {
      scenarios.write_file(
        if name == "manifest" { "db/manifest" } else { "db/files/{name}" },
        contents,
      )
    }

    expect ok("verify").trim() == `{"records":10,"log_bytes":285,"segments":3,"index_files":2}`
    expect ok("info order-1").trim() == `{"stream":"order-1","version":2,"count":1,"closed":true}`
    links = ok("read @order")
    expect links.lines().map(line => line.cut_text(`"link":`).1 else "") == [
      `{"stream":"order-1","number":1,"position":0,"gone":true}}`,
      `{"stream":"order-1","number":2,"position":28,"type":"paid","data":"4.50"}}`,
      `{"stream":"order-2","number":1,"position":108,"type":"placed","data":"jam"}}`,
      `{"stream":"order-2","number":2,"position":227,"type":"paid","data":"3.00"}}`,
    ]

    expect positions(ok("log --category order")) == [28, 108, 227]
    expect ok("log --changes --type other").lines() == [
      `{"stream":"order-2","position":195,"change":{"version":1,"count":1,"cap":5,"closed":false}}`,
      `{"stream":"order-1","position":281,"change":{"version":2,"count":1,"closed":true}}`,
    ]
    expect ok("append order-2 --expect 2 -e sent post").trim()
      == `{"stream":"order-2","version":3,"count":3,"cap":5,"closed":false}`
    for command in ["scavenge", "reindex", "verify"] {
      _ = ok(command)
      expect ok("read @order --limit 4") == links
    }
  })
}
