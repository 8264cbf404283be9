import system { FakeDisk }
import tasks
import ./disk
import ./manifest { ByteCount, Settings }
import ./stream { head_after }

with Fs, Disk, FileInfo, FileControl = FakeDisk.new()

fn new_store(segment_bytes: ByteCount = 64) -> Store {
  Store.open(".", Manifest { settings: Settings { segment_bytes, tail_bytes: 50 } })
}

fn Store.reopen(edit self) { self = Store.open(".", @commit()) }

fn Store.add(edit self, stream: Str, expected: Size, texts: [Str]) -> Size {
  @append(stream, expected, texts.map(data => Payload { kind: "noted", data })).version
}

fn Store.texts(edit self, stream: Str, query: Query = Query {}) -> Text {
  var found = List<Text>()
  @read(stream, query, (at, item) => found.push(match item {
    :event(payload) => "{at.number}{payload.data}"
    :link(to, payload) => "{at.number}>{to.stream}:{to.number}{payload?.data else " gone"}"
  }))

  found.join(" ")
}

test "streams share the log, and each has its own numbers" {
  var store = new_store()
  expect store.add("order-1", 0, ["a", "b"]) == 2
  expect store.add("order-2", 0, ["c"]) == 1
  expect store.add("order-1", 2, ["d"]) == 3
  if each(false, true) { store.reopen() }
  expect store.texts("order-1") == "1a 2b 3d"
  expect store.texts("order-2") == "1c"
  expect store.texts("order-3") == ""
}

test "a refused append writes nothing" {
  var store = new_store()
  _ = store.add("order-1", 0, ["a"])
  before = store.commit()
  expect store.add("order-1", each(0, 2), ["b"]) fails stream.Refusal.wrong_version(1)
  expect store.commit() == before
}

test "a reader goes either way, from anywhere" {
  var store = new_store()
  _ = store.add("order-1", 0, ["a", "b", "c", "d"])
  expect store.texts("order-1", Query { from: 2, limit: 2 }) == "2b 3c"
  expect store.texts("order-1", Query { from: 5 }) == ""
  expect store.texts("order-1", Query { is_backward: true, limit: 3 }) == "4d 3c 2b"
  expect store.texts("order-1", Query { is_backward: true, from: 2 }) == "2b 1a"
  expect store.texts("order-1", Query { is_backward: true, from: 9, limit: 1 }) == "4d"
  expect store.texts("order-1", Query { is_backward: true, from: 0 }) == ""
}

test "a long stream is read across index files and the tail" {
  var store = new_store(4000), all = List<Text>()
  for count in [300, 1, 2, 300, 1] {
    _ = store.add("long", all.size, List.filled(count, Str("x")))
    for _ in 0..count { all.push("{all.size + 1}x") }
    store.reopen()
  }

  expect store.index.state().files.size == 3 and store.index.sealed_end < store.log.state.end
  expect store.texts("long") == all.join(" ")
  expect store.texts("long", Query { is_backward: true }) == all.reversed().join(" ")
}

test "four index files of one level are merged into one of the next" {
  var store = new_store(4000)
  for round in 0..21 {
    _ = store.add("order-{round}", 0, ["a"])
    _ = store.add("long", 40 * round, List.filled(40, Str("x")))
    _ = store.commit()
  }

  expect store.index.state().files.map(file => file.level) == [2, 1, 0]
  for round in 0..21 { expect store.texts("order-{round}") == "1a" }
  expect store.texts("long") == List.filled_by(840, i => "{i + 1}x").join(" ")
}

test "an emptied stream goes on from its last number" {
  var store = new_store()
  _ = store.add("order-1", 0, ["a", "b"])
  expect store.change("order-1", :truncate(2)).count() == 0
  store.reopen()
  expect store.add("order-1", 0, ["c"]) fails stream.Refusal.wrong_version(2)
  expect store.add("order-1", 2, ["c"]) == 3
  expect store.texts("order-1") == "3c"
}

test "a cap keeps the newest events, and lifting it brings none back" {
  var store = new_store()
  _ = store.change("order-1", :cap(2))
  _ = store.add("order-1", 0, ["a", "b", "c"])
  expect store.texts("order-1") == "2b 3c"
  _ = store.change("order-1", :cap(none))
  _ = store.add("order-1", 3, ["d"])
  expect store.texts("order-1") == "2b 3c 4d"
}

test "a category links to its streams' events, in the order of the log" {
  var store = new_store()
  _ = store.add("order-1", 0, ["a"])
  _ = store.add("user-1", 0, ["b"])
  _ = store.add("order-2", 0, ["c"])
  _ = store.add("order-1", 1, ["d"])
  expect store.texts("@order") == "1>order-1:1a 2>order-2:1c 3>order-1:2d"
  expect store.add("@order", 3, ["e"]) fails Refusal.category
  expect store.add(each("@", "@order-1"), 0, ["e"]) fails Refusal.category
}

test "a link to a removed event is gone, even once its stream has new events" {
  var store = new_store()
  _ = store.add("order-1", 0, ["a"])
  _ = store.change("order-1", :truncate(1))
  _ = store.add("order-1", 1, ["b"])
  expect store.texts("@order") == "1>order-1:1 gone 2>order-1:2b"
}

test "a link that leads to another event is damage" {
  var store = new_store()
  _ = store.add("order-1", 0, ["a", "b"])
  _ = store.add("order-2", 0, ["c"])
  (stream, number) = each(("order-1", 2), ("order-2", 1))
  expect store.linked_payload(Address { stream, number, position: 0 }) fails disk.Damaged { .. }
}

test "an index that leads to any record but the one that's wanted is damage" {
  var store = new_store(), addresses = List<Address>()
  _ = store.add("order-1", 0, ["a", "b"])
  _ = store.add("user-1", 0, ["c", "d"])
  for name in ["order-1", "user-1", "@order", "@user"] {
    store.read(name, Query {}, (at, _) => addresses.push(at))
  }

  change_position = store.log.state.end
  _ = store.change("order-1", :close)
  for wanted in addresses {
    for position in addresses.map(at => at.position) + [change_position] {
      if position == wanted.position { continue }
      expect store.item_at(Address { ..wanted, position }) fails disk.Damaged { .. }
    }
  }
}

test "capping or closing a category leaves its streams alone" {
  var store = new_store()
  _ = store.change("@order", :cap(1))
  _ = store.add("order-1", 0, ["a", "b"])
  _ = store.change("@order", :close)
  _ = store.add("order-1", 2, ["c"])
  expect store.texts("@order") == "2>order-1:2b"
  expect store.texts("order-1") == "1a 2b 3c"
}

test "an index is rebuilt in pieces from a scavenged log" {
  var store = new_store()
  _ = store.change("@order", :cap(70))
  for i in 0..200 {
    _ = store.add("order-{i % 3}", i / 3, ["x"])
    if i % 50 == 49 { _ = store.change("order-1", :truncate(i / 3)) }
  }

  _ = store.change("order-2", :truncate(66))
  _ = store.scavenge(_ => {})
  var rebuilt = Store.reindexed(".", store.commit())
  expect rebuilt.index.state().files.any(file => file.level > 0)
  for name in ["@order", "order-0", "order-1", "order-2"] {
    expect rebuilt.head(name) == store.head(name) and rebuilt.texts(name) == store.texts(name)
  }
}

test "a rebuilt index skips the gap between a cap and the events that it kept" {
  var store = new_store()
  _ = store.change("plain", :cap(2))
  _ = store.add("plain", 0, ["a", "b", "c", "d"])
  _ = store.scavenge(_ => {})
  var rebuilt = Store.reindexed(".", store.commit())
  expect rebuilt.texts("plain") == "3c 4d"
}

test "all that a scavenge leaves of an emptied stream is its latest change" {
  var store = new_store()
  _ = store.add("emptied", 0, ["a", "b"])
  for through in 1..=2 { _ = store.change("emptied", :truncate(through)) }
  for cap in 1..=2 { _ = store.change("never used", :cap(cap)) }
  _ = store.scavenge(_ => {})
  expect store.verify().records == 2

  var rebuilt = Store.reindexed(".", store.commit())
  expect rebuilt.add("emptied", 0, ["c"]) fails Refusal.wrong_version(2)
  expect rebuilt.head("never used").cap == 2
}

// Commits, but leaves the tail to be replayed.
fn Store.unsealed_manifest(edit self) -> Manifest {
  @log.sync()
  Manifest { ..@manifest, log: @log.state, index: @index.state() }
}

// Writes a record that the stream's rules wouldn't allow, with a good checksum.
fn Store.expect_damage_from(edit self, record: Record) {
  position = @write(record)
  manifest = @unsealed_manifest()
  expect Store.open(".", manifest) fails disk.Damaged { offset: position, .. }
  expect Store.reindexed(".", manifest) fails disk.Damaged { offset: position, .. }
}

test "a record whose number was already used is damage" {
  var store = new_store()
  _ = store.add("order-1", 0, ["a", "b"])
  if each(false, true) { _ = store.change("order-1", :truncate(2)) }
  if each(false, true) { store.reopen() }
  number = each(1, 2)
  store.expect_damage_from(
    each(Record.event("order-1", number, "noted", "c"), :link("@order", number, "order-1", 1, 0))
  )
}

test "a record for a closed stream is damage" {
  var store = new_store()
  _ = store.add("order-1", 0, ["a"])
  for name in ["order-1", "@order"] { _ = store.change(name, :close) }
  if each(false, true) { store.reopen() }
  store.expect_damage_from(
    each(Record.event("order-1", 2, "noted", "b"), :link("@order", 2, "order-1", 1, 0))
  )
}

test "a change that would take a stream back in time is damage" {
  var store = new_store()
  _ = store.add("a", 0, ["a", "b"])
  for change in [Change.truncate(1), :close] { _ = store.change("a", change) }
  store.expect_damage_from(
    :changed(
      "a",
      each(
        head_after(1, [:truncate(1), :close, :cap(5)]),  // Number 2 would be free again.
        head_after(2, [:cap(4), :close, :cap(5)]),  // Event 1 would come back.
        head_after(2, [:truncate(1), :cap(4), :cap(5)]),  // The stream would be open.
        head_after(3, [:truncate(1), :close, :cap(5)]),  // It would have grown since it was closed.
        head_after(2, [:truncate(2), :close]),  // The scavenger couldn't tell which is the latest.
      ),
    )
  )
}

test "a gap in a stream's numbers is damage, where no scavenge has been" {
  var store = new_store()
  _ = store.add("a", 0, ["a"])
  store.reopen()
  position =
    store.write(each(Record.event("a", 3, "noted", "c"), :changed("a", head_after(2, [:close]))))
  expect Store.open(".", store.unsealed_manifest()) fails disk.Damaged { offset: position, .. }
}

test "a record that can't be decoded is damage, and isn't scavenged away" {
  var store = new_store()
  position = store.log.add("not a record")
  expect store.verify() fails disk.Damaged { offset: position, .. }
  query = LogQuery { is_backward: each(false, true), kinds: Set.of([Text("other")]) }
  expect store.read_log(query, _ => {}) fails disk.Damaged { offset: position, .. }
  expect store.scavenge(_ => {}) fails disk.Damaged { offset: position, .. }
  expect Store.open(".", store.unsealed_manifest()) fails disk.Damaged { offset: position, .. }
}

test "an event that the index has lost is reported, and not skipped" {
  var store = new_store()
  _ = store.add("a", 0, ["a"])
  store.index.put("a", head_after(3, []), [store.write(:event("a", 3, "noted", "c"))])
  store.index.seal(store.log.state.end)
  expect store.texts("a", Query { is_backward: each(false, true) }) fails index_file.Lost {
    stream: "a",
    ..,
  }

  expect store.verify() fails audit.Disagreement {}
}

test "an event that's in the log but not in the index is reported, and not skipped" {
  var store = new_store()
  _ = store.add("a", 0, ["a"])
  _ = store.write(each(Record.event("a", 2, "noted", "b"), :event("b", 1, "noted", "b")))
  query = LogQuery { is_backward: each(false, true) }
  expect store.read_log(query, _ => {}) fails index_file.Lost { .. }
}

test "a change that's in the log but not in the index is reported, and not skipped" {
  var store = new_store()
  _ = store.change("a", :cap(1))
  _ = store.write(:changed(each("a", "b"), head_after(0, [:cap(1), :close])))
  query = LogQuery { is_backward: each(false, true), has_changes: true }
  expect store.read_log(query, _ => {}) fails audit.Disagreement {}
}

test "a scavenge that's cut short keeps what it has done, and a whole one leaves one index file" {
  var store = new_store()
  for name in ["a", "b"] {
    _ = store.add(name, 0, List.filled(10, Str("x")))
    _ = store.change(name, :truncate(9))
    _ = store.add("kept {name}", 0, List.filled(10, Str("x")))
    _ = store.commit()
  }

  before = store.log_bytes()
  var commits = List<Manifest>()
  _ = store.scavenge(manifest => commits.push(manifest))
  while store.merge_index() { commits.push(store.commit()) }
  expect store.log_bytes() < Store.open(".", commits[0]).log_bytes() < before
  expect commits[0].index.files.size > 1 and commits.last()?.index.files.size == 1
  for manifest in commits {
    var reopened = Store.open(".", manifest)
    var rebuilt = Store.reindexed(".", Manifest { ..manifest, index: store.index.state() })
    expect reopened.verify().records == rebuilt.verify().records
    expect reopened.texts("b") == "10x" and rebuilt.texts("b") == "10x"
  }
}

type Pass = verify | read | read_links | read_log | read_log_backward | reindex | scavenge

test "a pass over a store holds only a few large events in memory at once" {
  var written = new_store(segment_bytes: 500_000)
  for version in 0..40 {
    _ = written.add("dropped", version, ["x"])
    _ = written.add("large-1", version, ["z".repeat(300_000)])
  }

  _ = written.change("dropped", :truncate(40))
  manifest = written.commit()
  pass = each(Pass.all)
  tasks.isolated(limits: tasks.Limits { memory: 3_000_000 }, () => {
    var store = Store.open(".", manifest)
    match pass {
      :verify => expect store.verify().records == 121
      :read => store.read("large-1", Query {}, (_, _) => {})
      :read_links => store.read("@large", Query { is_backward: true }, (_, _) => {})
      :read_log | :read_log_backward => {
        query = LogQuery { is_backward: pass is :read_log_backward }
        expect store.read_log(query, _ => {}).count == 40
      }
      :reindex => _ = Store.reindexed(".", manifest)
      :scavenge => expect store.scavenge(_ => {}) > 0
    }
  })
}
