// The storage engine: streams of events, kept in one log and found through an index.
//
// Nothing that's written counts until `commit` has returned the state for the manifest, and that
// has been saved (see writer.stet). After any failure but a `Refusal`, a Store has to be dropped.
import bytes { Bytes }
import json { Json }
import ./audit { Audit }
import ./category
import ./disk { Stamp }
import ./history { History }
import ./index { Index }
import ./index_file
import ./log { Position, SharedLog }
import ./log_query { LogQuery, Page }
import ./manifest { Manifest }
import ./marks { Marks }
import ./record { Address, Entry, Item, Payload, Record }
import ./scavenge { Sieve }
import ./stream { Change, Head, Query, Refusal, after_append, after_change }

// Nobody opens an index while it's being rebuilt, so its tail can be longer than usual.
const tails_per_rebuilt_file = 32

// The merges of index files that are left for `merge_index`.
type PendingMerges =
  | nothing
  | due       // Those that a new index file has made due.
  | into_one  // Those, and then one of all the files.

// `manifest` is the one that it was opened with or last gave out, and `writer` is its id in the
// store's history. `has_appended` is since that manifest.
pub type Store {
  pub readonly manifest: Manifest,
  writer: Int,
  has_appended: Bool = false,
  pending_merges: PendingMerges = :nothing,
  log: SharedLog,
  index: Index,
  encoded: List<u8> = [],
  marks: Marks = Marks.new(),
}

pub fn Store.open(files: Path, manifest: Manifest) -> Store {
  var store = Store.without_tail(files, manifest)
  store.replay_from(manifest.index.end)
  store
}

// Takes in what other writers have committed, and reads only what's new. `manifest` has to follow
// on from this store's, and nothing may be left uncommitted.
pub fn Store.catch_up(edit self, manifest: Manifest) {
  if manifest == @manifest { return }

  // A scavenge seals the tail, so while that hasn't been sealed, the log has only been added to.
  start = if manifest.index.end == @index.sealed_end { @log.state.end } else { manifest.index.end }
  @log.catch_up(manifest.log)
  @index.catch_up(manifest.index)
  @manifest = manifest
  @replay_from(start)
}

fn Store.replay_from(edit self, start: Position) {
  @log.scan(
    start,
    (position, record) => replay(edit @index, position, record, may_be_scavenged: false),
  )
}

// Opens a store with a new index, which is made from the log alone. It doesn't read the old one.
pub fn Store.reindexed(files: Path, manifest: Manifest) -> Store {
  var store = Store.without_tail(files, Manifest {
    ..manifest,
    index: index.State { next_id: manifest.index.next_id },
  })

  store.log.scan(0, (position, record) => {
    if (position - store.index.sealed_end) / tails_per_rebuilt_file
        >= manifest.settings.tail_bytes {
      store.index.seal_and_merge(position)
    }

    replay(edit store.index, position, record, may_be_scavenged: true)
  })

  store.index.seal_and_merge(manifest.log.end)
  store
}

fn Store.without_tail(files: Path, manifest: Manifest) -> Store {
  Store {
    manifest,
    writer: history.new_writer(),
    log: SharedLog.new(
      files, manifest.settings.segment_bytes, manifest.log, manifest.settings.stamp,
    ),
    index: Index.open(files, manifest.index, manifest.settings.stamp),
  }
}

// Adds the log's next record to the index. Only a scavenge leaves gaps in a stream's numbers, and
// it seals the tail first.
fn replay(edit index: Index, position: Position, encoded: [u8], may_be_scavenged: Bool) {
  // No record is skipped, and none that breaks its stream's rules is let in.
  claim if succeeds { Index.put.calls.size == 1 }
  claim before Record.replay(record, head) {
    last Index.head(_, record.stream()) returned found and found == head
  }

  claim before Index.put(_, name, head, positions) {
    any Record.replay(record, replayed) returned true {
      name == record.stream()
        and head == replayed
        and if record is :changed(_, _) { positions.is_empty() } else { positions == [position] }
    }
  }

  record = Record.decode(position, encoded)
  var head = index.head(record.stream())
  version = head.version
  if not record.replay(edit head) { fail log.damaged(position) }

  is_change = record is :changed(_, _)
  next_version = if is_change { version } else { version + 1 }
  if head.version != next_version and not may_be_scavenged { fail log.damaged(position) }

  // A change has no number in its stream, so the index keeps no position for it.
  if is_change {
    index.put(record.stream(), head, [])
  } else {
    index.put(record.stream(), head, [position])
  }
}

// Makes all that has been written durable, and returns the manifest that names it.
pub fn Store.commit(edit self) -> Manifest {
  // The manifest names all of the log, and is only given out once the log has been synced.
  claim if succeeds { result.log == old @log.state and SharedLog.sync returned _ }

  @log.sync()
  if @log.state.end - @index.sealed_end >= @manifest.settings.tail_bytes { @seal_tail() }

  @has_appended = false
  made = Manifest { ..@manifest, log: @log.state, index: @index.state() }
  if made != @manifest {
    @manifest = Manifest { ..made, history: made.history.with_commit_by(@writer) }
  }

  @manifest
}

// Seals a new index file, and decides when the merges that it calls for are made. A commit that
// seals nothing starts none, so a merge that didn't fit isn't tried again at each turn.
//
// A merge can take as much room as the whole index, so it mustn't stand in the way of the changes
// that make room, and waits until they're committed. But appends do need theirs to fit. Otherwise
// they'd go on to fill the disk, and use up the room that a scavenge needs.
fn Store.seal_tail(edit self) {
  if @has_appended {
    @index.seal_and_merge(@log.state.end)
  } else {
    @index.seal(@log.state.end)
    @pending_merges = :due
  }
}

// Makes one of the merges that a commit or a scavenge left, or returns false if there are no more.
pub fn Store.merge_index(edit self) -> Bool {
  if @pending_merges is :nothing { return false }
  if @index.merge_newest() { return true }
  if replace(edit @pending_merges, :nothing) is :into_one { @index.merge_all() } else { false }
}

// Keeps what has been read from the files, and opens them again as they're needed.
pub fn Store.close_files(edit self) {
  @log.close_files()
  @index.close_files()
}

pub fn Store.head(edit self, stream: Str) -> Head {
  claim if succeeds {
    last Index.head(_, stream) returned found and found == result
  }

  @index.head(stream)
}

// Appends the events if the stream is at version `expected`, and returns its new head.
pub fn Store.append(edit self, stream: Str, expected: Size, events: [Payload]) -> Head {
  // Nothing is written unless the index says that the stream is open and at that version.
  claim before Store.write(_, _) {
    last Store.head(_, stream) returned found and found.version == expected and not found.is_closed
  }

  // The events are written first, in order, under the stream's next numbers.
  claim before Store.write(_, record) {
    i = Store.write.calls.size
    if i < events.size {
      record is :event(name, number, kind, data)
        and name == stream
        and number == expected + 1 + i
        and kind == events[i].kind
        and data == events[i].data
    }
  }

  // Then come their links, under the category's next numbers. Each names its own event.
  claim before Store.write(_, record) {
    i = Store.write.calls.size - events.size
    if i >= 0 {
      record is :link(name, number, to_stream, to_number, to_position)
        and category.category_of(stream) == name
        and last Store.head(_, name) returned links
        and number == links.version + 1 + i
        and i < events.size
        and to_stream == stream
        and to_number == expected + 1 + i
        and Store.write.calls[i].result == to_position
    }
  }

  // The index gets the stream's new head and where its events were written, and then the
  // category's.
  claim before Index.put(_, name, head, positions) {
    done = Index.put.calls.size
    (name == stream and done == 0 or category.category_of(stream) == name and done == 1)
      and last Store.head(_, name) returned found
      and after_append(found, found.version, events.size) == head
      and positions.size == events.size
      and Store.write.calls.size == (done + 1) * events.size
      and every i in 0..events.size {
        Store.write.calls[done * events.size + i].result == positions[i]
      }
  }

  // None of that is left out, except the links if there's no category or it's closed.
  claim if succeeds {
    has_links = category.category_of(stream) is some(name)
      and not (last Store.head(_, name) returned links and links.is_closed)
    Index.put.calls.size == if has_links { 2 } else { 1 }
      and Store.write.calls.size == if has_links { 2 * events.size } else { events.size }
  }

  claim if succeeds {
    result.version == expected + events.size
      and any Index.put(_, name, head, _) returned _ { name == stream and head == result }
  }

  // It's only refused for a reason, and then it has written nothing.
  claim if fails Refusal {
    Store.write never called
      and Index.put never called
      and (category.is_category(stream)
        or last Store.head(_, stream) returned found
          and (found.version != expected or found.is_closed))
  }

  if category.is_category(stream) { fail Refusal.category }
  var head = @head(stream)
  head.append(expected, events.size)
  @has_appended = true

  var positions = List<Position>()
  for i, event in events {
    invariant positions.size == i and Store.write.calls.size == i
    invariant every done in 0..i { Store.write.calls[done].result == positions[done] }

    positions.push(@write(:event(stream, expected + 1 + i, event.kind, event.data)))
  }

  @index.put(stream, head, positions)
  if category.category_of(stream) is some(name) { @link(name, stream, expected + 1, positions) }
  head
}

// Adds links to a category stream, for the events of `stream` from number `first` on. Closing a
// category mustn't stop its streams, so then there are just no links.
fn Store.link(edit self, name: Str, stream: Str, first: Size, targets: [Position]) {
  var head = @head(name)
  if head.is_closed { return }
  version = head.version
  head.append(version, targets.size) catch _ { panic("an open stream is at its own version") }

  var positions = List<Position>()
  for i, target in targets {
    invariant positions.size == i and Store.write.calls.size == i
    invariant every done in 0..i { Store.write.calls[done].result == positions[done] }

    positions.push(@write(:link(name, version + 1 + i, stream, first + i, target)))
  }

  @index.put(name, head, positions)
}

// Caps, truncates or closes the stream, and returns its new head.
pub fn Store.change(edit self, stream: Str, change: Change) -> Head {
  // The new head is the one that the stream's rules give, and a refusal writes nothing.
  claim if succeeds {
    last Store.head(_, stream) returned found and after_change(found, change) == result
  }

  claim if fails Refusal { Store.write never called and Index.put never called }

  // It's only refused if those rules refuse it.
  claim if fails Refusal(_) {
    last Store.head(_, stream) returned found and after_change(found, change) is none
  }

  // If it differs from the old one, it's in both the log and the index.
  claim if succeeds {
    is_logged = any Store.write(_, record) returned _ {
      record is :changed(name, saved) and name == stream and saved == result
    }

    (last Store.head(_, stream) returned found and found == result)
      or (is_logged and @index.tail_run(stream)?.head == result)
  }

  before = @head(stream)
  var head = before
  head.change(change)
  if head != before {
    _ = @write(:changed(stream, head))
    @index.put(stream, head, [])
  }

  head
}

fn Store.write(edit self, record: Record) -> Position {
  claim before SharedLog.add(_, added) { added == bytes.encode(record) }
  claim if succeeds { result == old @log.state.end and @log.state.end > result }

  @encoded.clear()
  bytes.encode_to(record, edit @encoded)
  @log.add(@encoded)
}

// Calls `visit` with each event or link that the query asks for.
pub fn Store.read<E>(edit self, stream: Str, query: Query, visit: fn(Address, Item) fails E) {
  // It fetches the numbers that the query works out, in order, and all of them unless it fails.
  claim before Store.item_at(_, address) {
    any Query.span_in(asked, _) returned span {
      asked == query
        and address.stream == stream
        and Store.item_at.calls.size < span.count
        and address.number == span.number_at(Store.item_at.calls.size)
    }
  }

  claim before Query.span_in(_, head) {
    last Store.head(_, stream) returned found and found == head
  }

  claim if succeeds {
    last Query.span_in returned span and Store.item_at.calls.size == span.count
  }

  span = query.span_in(@head(stream))
  var done = 0
  while done < span.count {
    run = @index.run_with(stream, span.number_at(done))
    while done < span.count and run.has(span.number_at(done)) {
      invariant Store.item_at.calls.size == done and done <= span.count

      number = span.number_at(done)
      address = Address { stream, number, position: run.positions[number - run.first] }
      visit(address, @item_at(address))
      done += 1
    }
  }
}

fn Store.item_at(edit self, address: Address) -> Item {
  // A category has only links, and each is followed to the event that its own record names.
  claim if succeeds {
    match result {
      :event(payload) => not category.is_category(address.stream)
        and last Store.payload_at(_, address) returned found
        and found == payload
      :link(to, payload) => category.is_category(address.stream)
        and last Store.target_at(_, address) returned target
        and target == to
        and last Store.follow(_, to) returned followed
        and followed == payload
    }
  }

  if not category.is_category(address.stream) { return :event(@payload_at(address)) }
  target = @target_at(address)
  payload = @follow(target)
  :link(target, payload)
}

// The event's own stream says whether it's gone. So the answer is the same before and after a
// scavenge, and an event that's missing by mistake is damage.
fn Store.follow(edit self, target: Address) -> Payload? {
  claim if succeeds {
    last Store.head(_, target.stream) returned head
      and (result is none) == not head.has(target.number)
  }

  claim if succeeds and result is some(payload) {
    last Store.payload_at(_, target) returned found and found == payload
  }

  if @head(target.stream).has(target.number) { @payload_at(target) } else { none }
}

fn Store.payload_at(edit self, address: Address) -> Payload {
  claim if succeeds {
    last Record.payload_for(_, address) returned found and found == result
  }

  @find_in_record(address.position, record => record.payload_for(address))
}

fn Store.target_at(edit self, address: Address) -> Address {
  claim if succeeds {
    last Record.target_for(_, address) returned found and found == result
  }

  @find_in_record(address.position, record => record.target_for(address))
}

// It's damage if `find` doesn't find what it's looking for.
fn Store.find_in_record<R: Owned>(edit self, position: Position, find: fn(Record) -> R?) -> R {
  @log.with_record(position, encoded => find(Record.decode(position, encoded)))
    else fail log.damaged(position)
}

// Calls `visit` with each event or change of any stream that the query asks for, in order of
// position. It reads no further than the one that reaches the limit.
pub fn Store.read_log<E>(edit self, query: LogQuery, visit: fn(Entry) fails E) -> Page {
  // It looks at no record on the wrong side of `from`, so resuming repeats nothing from before it.
  claim before wanted_entry(_, asked, position, _) {
    identical(asked, query)
      and if query.from is some(from) {
        if query.is_backward { position <= from } else { position >= from }
      }
  }

  claim (fails Refusal) == (query.from is some(from) and from > old @log.state.end)
  claim if succeeds and query.limit is some(limit) { result.count <= limit }

  // A page that isn't full resumes at the log's end. A full one moves on, unless its limit is 0.
  claim if succeeds and not query.is_backward {
    if query.limit != result.count {
      result.next == @log.state.end
    } else if query.limit == 0 {
      result.next == (query.from else 0)
    } else {
      result.next > (query.from else 0)
    }
  }

  // Damage that the walk meets is reported.
  claim if succeeds { SharedLog.walk never failed }

  from = query.start_in(@log.state.end)
  var page = Page { count: 0, next: from }
  if query.limit == 0 { return page }

  @log.walk(edit @marks, from, query.is_backward, (position, encoded) => {
    invariant if query.limit is some(limit) { page.count < limit }

    if wanted_entry(edit @index, query, position, encoded) is some(entry) {
      visit(entry)
      page = Page { count: page.count + 1, next: position + 1 }
    }

    query.limit != page.count
  })

  if query.limit == page.count { page } else { Page { ..page, next: @log.state.end } }
}

// Reads the log with the caller's marks in place of this store's. It's for a follower, which opens
// the store afresh for each commit, and would otherwise read the last segment from its start each
// time.
pub fn Store.read_log_with_marks<E>(
  edit self,
  edit marks: Marks,
  query: LogQuery,
  visit: fn(Entry) fails E,
) -> Page {
  swap(edit @marks, edit marks)
  page = @read_log(query, visit)
  swap(edit @marks, edit marks)
  page
}

// As with a link, the event's own stream says whether it's gone, so a scavenge changes no answer.
// For the same reason only a stream's latest change is wanted, since a scavenge drops the others.
fn wanted_entry(edit index: Index, query: LogQuery, position: Position, encoded: [u8]) -> Entry? {
  // It's left out just if it's a link, doesn't match, or has been removed or replaced.
  claim if succeeds {
    match bytes.try_decode<Record>(encoded) {
      some(:event(stream, number, kind, data)) if query.matches(stream, kind) => last Index.head(
        _, stream,
      ) returned head
        and if number <= head.removed {
          result is none
        } else {
          result == Entry.event(Address { stream, number, position }, Payload { kind, data })
        }
      some(:changed(stream, saved)) if query.matches_change(stream) => last Index.head(
        _, stream,
      ) returned head
        and if saved.revision < head.revision {
          result is none
        } else {
          result == Entry.change(stream, position, saved)
        }
      some(_) => result is none
      none => false
    }
  }

  // Whatever it picks, a scavenge keeps.
  claim if succeeds and result is not none {
    bytes.try_decode<Record>(encoded) is some(picked)
      and last Index.head(_, picked.stream()) returned head
      and scavenge.is_wanted(picked, head)
  }

  record = Record.decode(position, encoded)
  match record {
    :event(stream, number, kind, data) if query.matches(stream, kind) => {
      head = index.head(stream)
      if number > head.version { fail index_file.Lost { stream, number } }
      if not head.has(number) { return none }
      :event(Address { stream, number, position }, Payload { kind, data })
    }
    :changed(stream, saved) if query.matches_change(stream) => {
      head = index.head(stream)
      if saved.revision > head.revision { fail audit.Disagreement {} }
      if saved.revision < head.revision { return none }
      :change(stream, position, saved)
    }
    else => none
  }
}

// Rewrites the log without the records that nobody can read any more, and returns how many bytes
// those took. It calls `commit` after each new segment, so it needs little spare room on the disk,
// and a scavenge that's cut short keeps what it has done. For the same reason it leaves merging for
// afterward.
pub fn Store.scavenge<E>(edit self, commit: fn(Manifest) fails E) -> Int {
  // A wrong index can be made again, but a dropped record can't. So the index only gets to say
  // what's dropped once it has been found to agree with the log.
  claim before SharedLog.rewrite(_, _, _) { Audit.finish returned _ }

  // The tail is rebuilt from its records, so those can only be dropped once it has been sealed.
  @index.seal(@log.state.end)
  _ = @verify()

  var sieve = Sieve.new()
  @index.each_run((stream, run) => sieve.note(stream, run.head))

  before = @log_bytes()
  for group in @log.plan_rewrites((position, record) => sieve.keeps(position, record)) {
    @log.rewrite(group, (position, record) => sieve.keeps(position, record))
    commit(@commit())
  }

  commit(@commit())
  @pending_merges = :into_one
  before - @log_bytes()
}

// How many bytes the log's records take.
pub fn Store.log_bytes(self) -> Int { @log.state.segments.sum(segment => segment.size) }

pub data Verified is Json { records: Int, log_bytes: Int, segments: Int, index_files: Int }

// Reads every record and every index block, and fails if any is damaged, or if the index doesn't
// agree with the log. The tail was checked as it was made, from the log.
pub fn Store.verify(edit self) -> Verified {
  var audit = Audit.new(), records = 0
  @index.verify((stream, run) => audit.note_run(stream, run))
  @log.scan(0, (position, encoded) => {
    record = Record.decode(position, encoded)
    if position < @index.sealed_end { audit.note_record(position, record) }
    records += 1
  })

  audit.finish()
  Verified {
    records,
    log_bytes: @log_bytes(),
    segments: @log.state.segments.size,
    index_files: @index.state().files.size,
  }
}
