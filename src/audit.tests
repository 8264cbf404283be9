import ./disk
import ./stream { head_after }

// Audits the runs against a log in which `a` has two events, and `b` has the second of its two.
fn audit(runs: [(Text, Run)]) {
  var checked = Audit.new()
  for (stream, run) in runs { checked.note_run(stream, run) }
  checked.note_record(10, :event("a", 1, "t", "d"))
  checked.note_record(20, :event("b", 1, "t", "d"))
  checked.note_record(30, :link("a", 2, "b", 1, 20))
  checked.note_record(40, :event("b", 2, "t", "d"))
  checked.note_record(50, :changed("b", head_after(2, [:truncate(1)])))
  checked.finish()
}

fn right_runs() -> List<(Text, Run)> {
  [
    ("a", Run { head: head_after(2, []), first: 1, positions: [10] }),
    ("a", Run { head: head_after(2, []), first: 2, positions: [30] }),
    ("b", Run { head: head_after(2, [:truncate(1)]), first: 2, positions: [40] }),
  ]
}

test "an index that says what the log does is passed" { audit(right_runs()) }

type Slip =
  | no_stream
  | no_changed_stream
  | no_last_run
  | other_name
  | extra_stream
  | extra_change
  | wrong_position
  | swapped_positions
  | low_version
  | high_version
  | high_last_version
  | closed
  | capped
  | event_back
  | event_lost

test "any other index is refused" {
  var runs = right_runs()
  match each(Slip.all) {
    :no_stream => runs.remove_range(0, 2)
    :no_changed_stream => runs.truncate(2)
    :no_last_run => _ = runs.remove(1)
    :other_name => for edit entry in runs[..2] { entry.0 = "aa" }
    :extra_stream => runs.push(("c", Run { head: head_after(1, []), first: 1, positions: [10] }))
    :extra_change =>
      runs.push(("c", Run { head: head_after(0, [:close]), first: 1, positions: [] }))
    :wrong_position => runs[2].1.positions = [20]
    :swapped_positions => (runs[0].1.positions, runs[1].1.positions) = ([30], [10])
    :low_version => for edit entry in runs[..2] { entry.1.head = head_after(1, []) }
    :high_version => for edit entry in runs[..2] { entry.1.head = head_after(3, []) }
    :high_last_version => runs.push(("c", Run { head: head_after(1, []), first: 1, positions: [] }))
    :closed => for edit entry in runs[..2] { entry.1.head = head_after(2, [:close]) }
    :capped => runs[2].1.head = head_after(2, [:cap(1)])
    :event_back => runs[2].1 = Run { head: head_after(2, []), first: 1, positions: [20, 40] }
    :event_lost => runs[2].1 = Run { head: head_after(2, [:truncate(2)]), first: 3, positions: [] }
  }

  expect audit(runs) fails Disagreement {}
}

test "a position that's given for a removed event in place of one that's left is refused" {
  var checked = Audit.new()
  expect checked.note_run("a", Run {
    head: head_after(2, [:truncate(1)]),
    first: 1,
    positions: [10],
  }) fails Disagreement {}
}

test "a log that breaks a stream's rules is damage, even among its removed events" {
  var checked = Audit.new()
  checked.note_run("a", Run { head: head_after(1, [:truncate(1)]), first: 2, positions: [] })
  checked.note_record(10, :event("a", 1, "t", "d"))
  expect checked.note_record(20, :event("a", 1, "t", "d")) fails disk.Damaged { offset: 20, .. }
}
