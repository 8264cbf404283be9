// Prints the log's events and changes, and then goes on printing them as they're committed.
import tasks
import ./folder
import ./log { Position }
import ./log_query { LogQuery }
import ./marks { Marks }
import ./output
import ./store { Store }

const poll_interval = 100ms

// Returns at the query's limit, or once output has been lost. The store is only open while there's
// something new to read, since a scavenge can't free the space of files that a reader has.
pub fn run(path: Path, take query: LogQuery) {
  // Each read starts where the one before it stopped.
  claim before Store.read_log(_, asked, _) {
    if last Store.read_log returned page { asked.from == u64(page.next) }
  }

  var marks = Marks.new()
  loop {
    page = folder.inspect(path, (edit store) => {
      store.read_log_with_marks(edit marks, query, entry => Console.print(output.entry_line(entry)))
    })

    query.resume_after(page)
    if Stdout.flush() is :failed(_) or query.limit == 0 { return }
    wait_for_end_to_leave(path, page.next)
  }
}

// A scavenge or a reindex leaves the end where it is, so neither makes a follower open the store.
fn wait_for_end_to_leave(path: Path, end: Position) {
  loop {
    if tasks.sleep(poll_interval) is not :woke { fail NoAnswer {} }
    if folder.peek_log_end(path) != end { return }
  }
}
