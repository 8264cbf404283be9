// Tells a store that has only been written to since it was last seen from one that was restored.
//
// The rest of a manifest can't: after a restore, other writes can give the same sizes and ids. So
// each writer takes a random id, and keeps it only while the store follows on from what it last
// saw. Its commits then form one chain, and a store that has one of them has all that came before
// it.
import clock

// A writer only gets a new id by opening the store afresh. So by the time that this many have
// pushed another out, having to open the store again costs it little beside what they've done.
const max_writers = 16

pub fn new_writer() -> Int { clock.random_id(Int.max_value()) }

// Commits are numbered from 1, whoever makes them.
pub data Commit { writer: Int, number: Size }

// The last commit of each recent writer, with the newest last. It's empty in a store that hasn't
// been written to since there were histories.
pub data History { commits: List<Commit> = [] }

// The history of a new store, or of an older one that is being given one.
pub fn History.first() -> History { History {}.with_commit_by(new_writer()) }

pub fn History.is_empty(self) -> Bool { @commits.is_empty() }

pub fn History.with_commit_by(self, writer: Int) -> History {
  claim result.follows(result)

  others = @commits.filter(commit => commit.writer != writer).last_items(max_writers - 1)
  History { commits: others + [Commit { writer, number: (@commits.last()?.number else 0) + 1 }] }
}

// Whether the store is known to be as it was at `earlier`, but for any commits since.
pub fn History.follows(self, earlier: History) -> Bool {
  seen = earlier.commits.last() else return false
  @commits.any(commit => commit.writer == seen.writer and commit.number >= seen.number)
}

test "a history follows its own past, and no other" {
  backup = History {}.with_commit_by(1)
  later = backup.with_commit_by(1).with_commit_by(2).with_commit_by(1)
  restored = backup.with_commit_by(3).with_commit_by(4).with_commit_by(3)
  expect later.follows(backup) and restored.follows(backup)
  expect not backup.follows(later) and not restored.follows(later) and not later.follows(restored)
  expect not History {}.follows(History {}) and not backup.follows(History {})
}

test "many commits don't push a writer out, but many writers do" {
  first = History {}.with_commit_by(0)
  var history = first
  for i in 0..1000 { history = history.with_commit_by(1 + i % (max_writers - 1)) }
  expect history.follows(first)
  history = history.with_commit_by(max_writers)
  expect not history.follows(first) and history.commits.size == max_writers
}
