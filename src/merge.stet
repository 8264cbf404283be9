// Reads several index files as if they were one, with just one block of each in memory.
import ./index_file { IndexFile, Lost, Run, max_run_size }

// How far a file has been read. `runs` is the rest of its current block, with the next run last.
type Source { next_block: Size = 0, runs: List<(Text, Run)> = [] }

fn Source.stream(self) -> Str? {
  if @runs.is_empty() { none } else { @runs[@runs.size - 1].0 }
}

// Afterwards `runs` is only empty at the end of the file.
fn Source.refill(edit self, edit file: IndexFile) {
  if not @runs.is_empty() or @next_block == file.blocks() { return }
  @runs = file.runs_in(@next_block)
  @runs.reverse()
  @next_block += 1
}

// Calls `visit` with at least one run for each stream in `files`, in order of stream and number.
// Every run has the stream's newest head, and none of the events that this says are removed.
// The files have to be neighbors, with the oldest first.
pub fn each_run<E>(edit files: [IndexFile], visit: fn(Str, Run) fails E) {
  var sources = List.filled_by(files.size, _ => Source {})
  for i in 0..files.size { sources[i].refill(edit files[i]) }

  while newest_with_least_stream(sources) is some(newest) {
    (stream, newest_run) = copy sources[newest].runs[sources[newest].runs.size - 1]
    var merged = Run { head: newest_run.head, first: newest_run.head.version + 1, positions: [] }
    for i in 0..=newest {
      while sources[i].stream() == stream {
        var run = (sources[i].runs.pop() else panic("the source has a run")).1
        run.drop_through(merged.head.removed)
        if merged.positions.size >= max_run_size and not run.positions.is_empty() {
          visit(stream, merged)
          merged.positions.clear()
        }

        if not merged.extend(run) {
          fail Lost { stream, number: merged.first + merged.positions.size }
        }

        sources[i].refill(edit files[i])
      }
    }

    visit(stream, merged)
  }
}

fn newest_with_least_stream(sources: [Source]) -> Size? {
  var best: Size? = none, least: Str = ""
  for i, source in sources {
    if source.stream() is some(stream) and (best is none or stream <= least) {
      best = i
      least = stream
    }
  }

  best
}
