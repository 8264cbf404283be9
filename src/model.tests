// Compares the store with a plain model of the spec, over generated histories. The model keeps
// every event in a list for ever, and calls none of the store's code.
import io
import random
import system { FakeDisk }
import ./log_query { LogQuery }
import ./manifest { Manifest, Settings }
import ./record { Address, Item, LogEntry, Payload }
import ./store { Store }
import ./stream { Change, Query }

with Fs, Disk, FileInfo, FileControl = FakeDisk.new()

// Some names begin with others, to catch a careless comparison of keys.
table Name | text: Str  | category: Str? {
  order_1  | "order-1"  | "@order"
  order_10 | "order-10" | "@order"
  user     | "user-1"   | "@user"
  plain    | "order"    | none
  orders   | "@order"   | none
  users    | "@user"    | none
}

type Few = Size where it <= 4

type Kind = made | paid | sent
type Category = order | user | other

// `from` is in 200ths of the log, so some are past its end.
data LogRead {
  from: u8?,
  is_backward: Bool,
  limit: Few?,
  categories: List<Category>,
  kinds: List<Kind>,
  has_changes: Bool,
}

type Step =
  | append(Name, extra_events: Few)
  | append_expecting(Name, version: Few)
  | read(Name, from: Few?, is_backward: Bool, limit: Few?)
  | read_log(LogRead)
  | read_next_page(limit: Few)
  | feed_report(limit: Few)
  | cap(Name, count: Few)  // 0 lifts the cap.
  | truncate(Name, events_left: Few)
  | close(Name)
  | commit
  | reopen
  | change_writer
  | crash
  | reindex
  | scavenge
  | crash_in_scavenge(commits_made: Few)

type ModelBody = event(Payload) | link(stream: Text, number: Int)

// `position` is what the store said when the event was first read, and it may never say another.
// `serial` counts the events of all streams, in the order that they were appended.
data ModelEvent {
  body: ModelBody,
  serial: Int = 0,
  position: Int? = none,
  is_removed: Bool = false,
}

// What `info` prints of a stream.
data Info { version: Int, count: Int, cap: Int?, is_closed: Bool }

// `position` is where the log ended just before it, and `serial` is that of the next event.
data ModelChange { info: Info, serial: Int, position: Int }

data ModelStream {
  events: List<ModelEvent> = [],
  cap: Int? = none,
  is_closed: Bool = false,
  latest_change: ModelChange? = none,
}

// What `log` prints of an event or a change.
data Line { stream: Text, position: Int, body: LineBody }

type LineBody = event(number: Int, Payload) | change(Info)

fn line_for(entry: LogEntry) -> Line {
  match entry {
    :event(at, payload) => Line {
      stream: at.stream,
      position: at.position,
      body: :event(at.number, payload),
    }
    :change(stream, position, head) => {
      cap = head.cap.map(most => Int(most))
      info = Info { version: head.version, count: head.count(), cap, is_closed: head.is_closed }
      Line { stream, position, body: :change(info) }
    }
  }
}

fn ModelStream.info(self) -> Info {
  Info { version: @events.size, count: @numbers().size, cap: @cap, is_closed: @is_closed }
}

fn ModelStream.numbers(self) -> List<Int> {
  List.filled_by(@events.size, i => i + 1).filter(number => not @events[number - 1].is_removed)
}

fn ModelStream.apply_cap(edit self) {
  cap = @cap else return
  for number in @numbers().reversed()[min(cap, @numbers().size)..] {
    @events[number - 1].is_removed = true
  }
}

// A report that follows `log --changes` as README.md says to, and knows only what it's given.
data Report { streams: Map<Text, Reported> = Map(), checkpoint: Int = 0 }

// The numbers of the events that it was given for a stream, and the last change.
data Reported { numbers: List<Int> = [], change: Info? = none }

fn Report.read_page(edit self, edit store: Store, limit: Size?) {
  query = LogQuery { from: u64(@checkpoint), limit, has_changes: true }
  page = store.read_log(query, entry => {
    line = line_for(entry)
    edit reported = @streams.get_or_insert(line.stream, Reported {})
    match line.body {
      :event(number, _) => reported.numbers.push(number)
      :change(info) => reported.change = info
    }
  })

  @checkpoint = page.next
}

fn Reported.is_gone(self, number: Int) -> Bool {
  change = @change else return false
  number <= change.version - change.count
    or change.cap is some(cap) and @numbers.any(newer => newer - number >= cap)
}

// A step's counts and numbers are multiplied by `scale`. `idle` is another writer's store.
type World {
  scale: Size,
  store: Store,
  idle: Store,
  model: Map<Text, ModelStream> = Map(),
  saved: Manifest,
  saved_model: Map<Text, ModelStream> = Map(),
  events_made: Int = 0,
  checkpoint: Int = 0,
  report: Report = Report {},
}

fn World.new(segment_bytes: u8, tail_bytes: u8, scale: Size = 1) -> World {
  settings = Settings { segment_bytes: segment_bytes * scale + 1, tail_bytes: tail_bytes + Size(1) }

  saved = Manifest { settings }
  World { scale, store: Store.open(".", saved), idle: Store.open(".", saved), saved }
}

fn World.stream(edit self, name: Str) -> edit ModelStream {
  @model.get_or_insert(name, ModelStream {})
}

fn World.append(edit self, which: Name, expected: Size, count: Size) {
  name = which.text
  first = @events_made
  events = List.filled_by(count, i => Payload {
    kind: Kind.all[(first + i) % Kind.all.size].name,
    data: "<event {first + i}>",
  })

  @events_made += count
  if which is :orders | :users {
    expect @store.append(name, expected, events) fails stream.Refusal.category
    return
  }

  if @stream(name).is_closed {
    expect @store.append(name, expected, events) fails stream.Refusal.closed
    return
  }

  if expected != @stream(name).events.size {
    expect @store.append(name, expected, events) fails stream.Refusal.wrong_version(_)
    return
  }

  expect @store.append(name, expected, events).version == expected + count
  for i, event in events {
    @stream(name).events.push(ModelEvent { body: :event(event), serial: first + i })
  }

  @stream(name).apply_cap()
  if which.category is some(category) and not @stream(category).is_closed {
    for i in 1..=count {
      @stream(category).events.push(ModelEvent { body: :link(name, expected + i) })
    }

    @stream(category).apply_cap()
  }
}

// Where the log ends, with what hasn't been committed.
fn World.log_end(edit self) -> Int {
  @store.read_log(LogQuery { from: u64(@saved.log.end) }, _ => {}).next
}

fn World.change(edit self, name: Str, change: Change) {
  position = @log_end()
  serial = @events_made
  _ = @store.change(name, change)

  edit changed = @stream(name)
  before = changed.info()
  match change {
    :cap(count) => changed.cap = count.map(most => Int(most))
    :truncate(through) => for edit event in changed.events[..through] { event.is_removed = true }
    :close => changed.is_closed = true
  }

  changed.apply_cap()
  info = changed.info()
  if info != before {
    changed.latest_change = ModelChange { info, serial, position }
  }
}

fn World.check_read(edit self, name: Str, query: Query) {
  var numbers = @stream(name).numbers()
  if query.is_backward { numbers.reverse() }
  if query.from is some(from) {
    numbers.retain(n => if query.is_backward { n <= from } else { n >= from })
  }

  if query.limit is some(limit) { numbers.truncate(limit) }

  var found = List<(Address, Item)>()
  @store.read(name, query, (at, item) => found.push((at, item)))
  expect found.map(((at, _)) => Int(at.number)) == numbers
  for (at, item) in found {
    expect at.stream == name
    @check_item(at, item)
  }
}

fn World.check_item(edit self, at: Address, item: Item) {
  @check_position(at)
  match copy @stream(at.stream).events[at.number - 1].body {
    :event(payload) => expect item == :event(payload)
    :link(stream, number) => {
      :link(to, payload) = item else panic("a category has only links")
      expect to.stream == stream and to.number == number
      @check_position(to)
      expect (payload is none) == @stream(stream).events[number - 1].is_removed
      if payload is some(found) { @check_item(to, :event(found)) }
    }
  }
}

fn World.check_position(edit self, at: Address) {
  edit event = @stream(at.stream).events[at.number - 1]
  expect (event.position else at.position) == at.position
  event.position = at.position
}

// Returns the events that haven't been removed and each stream's latest change, in the order that
// they were made. The events' positions are the ones that reading their own streams gives.
fn World.live_lines(edit self) -> List<Line> {
  var found = List<(Int, Line)>()
  for name in Name.all {
    stream = name.text
    if @stream(stream).events.any(event => event.position is none and not event.is_removed) {
      @check_read(stream, Query {})
    }

    for i, event in @stream(stream).events {
      :event(payload) = event.body else continue
      if event.is_removed { continue }
      position = event.position else panic("the event has been read")
      found.push((event.serial, Line { stream, position, body: :event(i + 1, payload) }))
    }

    if name is not :orders | :users and @stream(stream).latest_change is some(change) {
      found.push(
        (change.serial, Line { stream, position: change.position, body: :change(change.info) })
      )
    }
  }

  found.sorted_by(((serial, line)) => (serial, line.position)).map(it => it.1)
}

// Returns `next`.
fn World.check_log(edit self, query: LogQuery, end: Int) -> Int {
  var expected = @live_lines()
  if not query.has_changes { expected.retain(line => line.body is :event(_, _)) }
  if query.is_backward { expected.reverse() }
  if query.from is some(from) {
    expected.retain(line => if query.is_backward {
      u64(line.position) <= from
    } else {
      u64(line.position) >= from
    })
  }

  if not query.categories.is_empty() {
    expected.retain(line => query.categories.any(name => line.stream.starts_with("{name}-")))
  }

  if not query.kinds.is_empty() {
    expected.retain(line => match line.body {
      :event(_, payload) => query.kinds.has(payload.kind)
      :change(_) => true
    })
  }

  if query.limit is some(limit) { expected.truncate(limit) }

  var found = List<Line>()
  page = @store.read_log(query, entry => found.push(line_for(entry)))
  expect found == expected
  expect page.count == found.size
  if not query.is_backward {
    expect page.next
      == if query.limit != found.size {
        end
      } else if found.last() is some(line) {
        line.position + 1
      } else {
        Int(query.from else 0)
      }
  }

  page.next
}

fn World.read_log(edit self, read: LogRead) {
  @commit()
  end = @saved.log.end
  query = LogQuery {
    from: read.from.map(part => u64((end * part).ceil_div(200))),
    is_backward: read.is_backward,
    limit: read.limit.map(limit => Size(limit * @scale)),
    categories: Set.of(read.categories.map(category => Text(category.name))),
    kinds: Set.of(read.kinds.map(kind => Text(kind.name))),
    has_changes: read.has_changes,
  }

  if query.from is some(from) and from > u64(end) {
    expect @store.read_log(query, _ => panic("nothing is read")) fails stream.Refusal.past_log_end(
      end
    )
  } else {
    _ = @check_log(query, end)
  }
}

// Reads the page after the last one, whatever has happened to the store since.
fn World.read_next_page(edit self, limit: Size) {
  @commit()
  @checkpoint = @check_log(LogQuery { from: u64(@checkpoint), limit }, @saved.log.end)
}

// Lets a copy of the report read to the end. It then has to be right about every stream.
fn World.check_report(edit self, take report: Report) {
  report.read_page(edit @store, none)
  for name in Name.all.filter(name => name is not :orders | :users) {
    reported = report.streams.get(name.text) else Reported {}
    expect (reported.change?.is_closed else false) == @stream(name.text).is_closed
    expect reported.numbers.filter(number => not reported.is_gone(number))
      == @stream(name.text).numbers()
  }
}

fn World.commit(edit self) {
  @saved = @store.commit()
  while @store.merge_index() { @saved = @store.commit() }
  @saved_model = @model
}

data Crashed {}

// Leaves the store as if the program had been killed just before one of the scavenge's commits.
fn World.crash_in_scavenge(edit self, commits_made: Size) {
  @commit()
  var left = commits_made
  _ = @store.scavenge(manifest => {
    if left == 0 { fail Crashed {} }
    left -= 1
    @saved = manifest
  }) catch Crashed(_) {
    0
  }

  @store = Store.open(".", @saved)
}

fn World.scavenge(edit self) {
  _ = @store.scavenge(manifest => @saved = manifest)
  while @store.merge_index() { @saved = @store.commit() }
  @saved_model = @model

  // Just the removed events have left the disk.
  on_disk = @saved.file_names().keys().flat_map(name => io.read("./{name}"))
  texts = Set.of(on_disk.split('<').map(rest => concat(["<", rest.cut('>').0, ">"])))
  for _, stream in @model {
    for event in stream.events {
      if event.body is :event(payload) {
        expect texts.has(payload.data.bytes) == not event.is_removed
      }
    }
  }
}

fn World.take_step(edit self, step: Step) {
  match step {
    :append(name, extra) => @append(name, @stream(name.text).events.size, extra * @scale + 1)
    :append_expecting(name, version) => @append(name, version, 1)
    :read(name, from, is_backward, limit) =>
      @check_read(name.text, Query { from: from.map(n => Size(n * @scale)), is_backward, limit })
    :read_log(read) => @read_log(read)
    :read_next_page(limit) => @read_next_page(limit * @scale)
    :feed_report(limit) => {
      @commit()
      @report.read_page(edit @store, limit * @scale)
    }
    :cap(name, count) => @change(name.text, :cap(stream.Number.of(count * @scale)))
    :truncate(name, left) =>
      @change(name.text, :truncate(max(@stream(name.text).events.size - left * @scale, 0)))
    :close(name) => @change(name.text, :close)
    :commit => @commit()
    :reopen => {
      @commit()
      @store = Store.open(".", @saved)
    }
    :change_writer => {
      @commit()
      @store.close_files()
      swap(edit @store, edit @idle)
      @store.catch_up(@saved)
    }
    :reindex => {
      @commit()
      @store = Store.reindexed(".", @saved)
      @commit()
    }
    :scavenge => @scavenge()
    :crash_in_scavenge(commits_made) => @crash_in_scavenge(commits_made)
    :crash => {
      @store = Store.open(".", @saved)
      @model = @saved_model
    }
  }
}

fn World.check_all(edit self) {
  _ = @store.verify()
  for name in Name.all {
    head = @store.head(name.text)
    expected = @stream(name.text)
    expect head.version == expected.events.size and head.count() == expected.numbers().size
    expect head.cap == expected.cap and head.is_closed == expected.is_closed
    @check_read(name.text, Query {})
  }

  end = @log_end()
  for is_backward in [false, true] {
    for has_changes in [false, true] { _ = @check_log(LogQuery { is_backward, has_changes }, end) }
  }

  for report in [Report {}, @report] { @check_report(report) }
}

test "the store agrees with the model" (steps: List<Step>, segment_bytes: u8, tail_bytes: u8) {
  var world = World.new(segment_bytes, tail_bytes)
  for step in steps {
    world.take_step(step)
    world.check_all()
  }
}

fn random_step(edit rng: random.Rng) -> Step {
  name = Name.all[rng.below(Name.all.size)]
  match rng.below(27) {
    0..=8 => :append(name, rng.below(3))
    9 => :read(name, rng.below(5), rng.chance(0.5), rng.below(5))
    10 => :reopen
    11 => :crash
    12 => :cap(name, rng.below(5))
    13 => :truncate(name, rng.below(5))
    14 if rng.chance(0.2) => :close(name)
    15 if rng.chance(0.5) => if rng.chance(0.5) {
      :scavenge
    } else {
      :crash_in_scavenge(rng.below(5))
    }
    16 if rng.chance(0.5) => :reindex
    20 | 21 => :feed_report(rng.below(5))
    22 => :read_log(LogRead {
      from: u8(rng.below(210)),
      is_backward: rng.chance(0.5),
      limit: rng.below(5),
      categories: Category.all.filter(_ => rng.chance(0.3)),
      kinds: Kind.all.filter(_ => rng.chance(0.3)),
      has_changes: rng.chance(0.5),
    })
    23 | 24 => :read_next_page(rng.below(5))
    25 | 26 => :change_writer
    else => :commit
  }
}

// Generated lists are too short to pile up many index files.
test "the store agrees with the model over a long history" (
  seed: u64,
  segment_bytes: u8,
  tail_bytes: u8,
) {
  set_time_limit(120s)
  var world = World.new(segment_bytes, tail_bytes), rng = random.new(seed)
  for _ in 0..8 {
    for _ in 0..23 { world.take_step(random_step(edit rng)) }
    world.check_all()
  }
}

type Scale = Size where 100 <= it <= 150

// The index splits a run at 256 positions. Each round seals a file with more than that for one
// stream and its category, so the rounds go on to merge runs that have been split.
test "the store agrees with the model when streams are long" (
  seed: u64,
  scale: Scale,
  segment_bytes: u8,
) {
  set_time_limit(120s)
  var world = World.new(segment_bytes | 64, 255, scale), rng = random.new(seed)
  for _ in 0..5 {
    world.take_step(:append(:order_1, 3))
    world.take_step(:commit)
    for _ in 0..3 { world.take_step(random_step(edit rng)) }
  }

  world.check_all()
  world.take_step(:scavenge)
  world.check_all()
}
