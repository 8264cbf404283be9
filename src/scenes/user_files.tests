// A user's own files in the store's folder are left alone, and never taken for a store.
import server/scenarios { run_command }
import ../main { with_machine }
import ./helpers/commands { Example, failure, ok }
import ./helpers/files { saved_manifest, set_free_bytes, stored_files }
import ./helpers/requests { expect_replies }

fn write_files(files: [(Text, Text)]) {
  for (name, contents) in files { scenarios.write_file("db/files/{name}", contents) }
}

fn has_files(files: [(Text, Text)]) -> Bool {
  files.all(((name, contents)) => scenarios.read_file("db/files/{name}") == contents)
}

const own_files: List<(Text, Text)> = [
  ("search.index", "mine\n"),
  ("saved.segment", "a copy\n"),
  ("todo.first", "back up\n"),
]

const later_files: List<(Text, Text)> = [
  ("00000001.copy.segment", "another copy\n"),
  ("2027-01-07.index", "dated\n"),
]

test "a user's files are left as they are, through init, writes and a scavenge" with scenarios {
  with_machine(() => {
    write_files(own_files)
    _ = ok("init --segment-bytes 120 --tail-bytes 150")
    expect_replies(
      [
        `{"op":"append","stream":"order-1","expect":0,"events":[{"type":"placed","data":"tea"}]}`,
        `{"op":"append","stream":"order-2","expect":0,"events":[{"type":"placed","data":"jam"}]}`,
        `{"op":"append","stream":"order-3","expect":0,"events":[{"type":"placed","data":"rye"}]}`,
        `{"op":"append","stream":"order-1","expect":1,"events":[{"type":"paid","data":"1.00"}]}`,
        `{"op":"append","stream":"order-2","expect":1,"events":[{"type":"paid","data":"2.00"}]}`,
        `{"op":"append","stream":"order-3","expect":1,"events":[{"type":"paid","data":"3.00"}]}`,
        `{"op":"truncate","stream":"order-2","through":2}`,
      ],
      [
        `{"stream":"order-1","version":1,"count":1,"closed":false}`,
        `{"stream":"order-2","version":1,"count":1,"closed":false}`,
        `{"stream":"order-3","version":1,"count":1,"closed":false}`,
        `{"stream":"order-1","version":2,"count":2,"closed":false}`,
        `{"stream":"order-2","version":2,"count":2,"closed":false}`,
        `{"stream":"order-3","version":2,"count":2,"closed":false}`,
        `{"stream":"order-2","version":2,"count":0,"closed":false}`,
      ],
    )

    write_files(later_files)
    expect ok("scavenge").trim() == `{"removed_bytes":55,"log_bytes":304,"files_left":0}`
    expect_replies(
      [
        `{"op":"read","stream":"order-3"}`,
        `{"op":"read","stream":"order-2"}`,
        `{"op":"read","stream":"order-1","backward":true}`,
        `{"op":"read","stream":"@order","from":4,"limit":2}`,
        `{"op":"append","stream":"order-2","expect":2,"events":[{"type":"refunded","data":"2.00"}]}`,
      ],
      [
        `{"events":[{"stream":"order-3","number":1,"position":109,"type":"placed","data":"rye"},`
          + `{"stream":"order-3","number":2,"position":272,"type":"paid","data":"3.00"}]}`,
        `{"events":[]}`,
        `{"events":[{"stream":"order-1","number":2,"position":164,"type":"paid","data":"1.00"},`
          + `{"stream":"order-1","number":1,"position":0,"type":"placed","data":"tea"}]}`,
        `{"events":[{"stream":"@order","number":4,"position":191,"link":`
          + `{"stream":"order-1","number":2,"position":164,"type":"paid","data":"1.00"}},`
          + `{"stream":"@order","number":5,"position":245,"link":`
          + `{"stream":"order-2","number":2,"position":218,"gone":true}}]}`,
        `{"stream":"order-2","version":3,"count":1,"closed":false}`,
      ],
    )

    expect ok("log --changes --backward --limit 3").lines() == [
      `{"stream":"order-2","number":3,"position":359,"type":"refunded","data":"2.00"}`,
      `{"stream":"order-2","position":327,"change":{"version":2,"count":0,"closed":false}}`,
      `{"stream":"order-3","number":2,"position":272,"type":"paid","data":"3.00"}`,
    ]
    expect has_files(own_files) and has_files(later_files)
  })
}

test "a user's files aren't taken for a store, but a store's are" with scenarios {
  left: Text = each("00000001.segment", "100000000.index", "7.first", "unstamped.first")
  with_machine(() => {
    write_files(own_files)
    expect run_command("db read order-1")
      == failure(2, "there's no store in that folder. Make one with init")

    write_files([(left, "left over\n")])
    expect run_command("db init") == failure(2, "there's a store in that folder already")
    expect has_files(own_files) and has_files([(left, "left over\n")])
  })
}

// Names that are like the store's, in every combination.
fn similar_names() -> List<Text> {
  var names: List<Text> = [""]
  for parts in [
    ["", "0", "+", "-", " ", "a", "."],
    ["", "00000000", "7", "0000077", "00000099", "123456789", "99999999999999999999"],
    ["", ".copy", "_"],
    [".segment", ".index", ".first", ".Segment", ".index~", ".index.first", "index"],
  ] {
    names = names.flat_map(name => parts.map(part => "{name}{part}"))
  }

  Set.of(names).keys()
}

test "a store removes its own leftovers, and touches no other file" with scenarios {
  leftovers = ["00000077", "00000099", "123456789"].flat_map(id => ["{id}.segment", "{id}.index"])
  other_markers: List<Text> = ["7.first", "123456789.first", "unstamped.first"]
  strangers =
    similar_names().filter(name => not leftovers.has(name) and not other_markers.has(name))
  with_machine(() => {
    write_files(strangers.map(name => (name, name)))
    expect run_command("db verify").exit_code == 2
    _ = ok("init --segment-bytes 100 --tail-bytes 50")
    write_files(other_markers.map(name => (name, name)))
    _ = ok("verify")
    _ = ok("append order-1 --expect 0 -e placed tea -e paid 4.50")

    write_files(leftovers.map(name => (name, name)))
    if each(false, true) { set_free_bytes(0) }
    _ = run_command(each(Example.append, :truncate, :scavenge, :reindex).arguments)
    kept = strangers + other_markers
    expect has_files(kept.map(name => (name, name)))
    expect stored_files().size == 1 + saved_manifest().file_names().size + kept.size
  })
}
