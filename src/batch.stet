// Answers requests from standard input. Those that arrive together share one commit, and no reply
// is printed before its commit. Between commits, other writers can have their turns.
import io
import tasks
import ./request
import ./store { Store }
import ./writer { Writer }

// A group ends once it has about this much input, or this much in replies.
const group_bytes = 4 << 20

// When this much input arrives at once, more is likely to be on its way, and is worth a short wait.
const bulk_bytes = 4096
const bulk_wait = 5ms

// `used` is how many bytes of the input the replies are for.
type Answered { used: Size = 0, replies: Text = "", failures: Size = 0 }

// Returns how many requests were invalid or refused.
pub fn run(path: Path) -> Size {
  var writer = Writer.new(path), input = io.stdin(), failures: Size = 0
  writer.change(_ => {})  // Fails now, and not at the first request, if there's no store.
  loop {
    ready = wait_for_lines(edit input)
    if ready == 0 { return failures }
    failures += serve_group(edit writer, edit input, ready)
  }
}

// Answers the first `ready` bytes of the input, or as many of their lines as fit in one group.
// Returns how many requests were invalid or refused.
fn serve_group(edit writer: Writer, edit input: io.Reader, ready: Size) -> Size {
  // Replies are only printed once the turn that made them has been committed.
  claim before io.write_stdout(printed) {
    last Writer.change<Answered> returned answered and printed == answered.replies.bytes
  }

  // They are printed, and the input moves on by just the lines that they're for.
  claim if succeeds {
    io.write_stdout.calls.size == 1
      and last Writer.change<Answered> returned answered
      and input.position() == old input.position() + answered.used
      and result == answered.failures
  }

  answered = writer.change((edit store) => answer_group(edit store, input.buffered()[..ready]))
  io.write_stdout(answered.replies)
  input.skip(answered.used)
  answered.failures
}

// Returns how many of the buffered bytes are whole lines. That's 0 only at the end of the input.
fn wait_for_lines(edit input: io.Reader) -> Size {
  var searched = 0
  while not input.buffered()[searched..].has('\n') {
    searched = input.buffered().size
    if input.fill(searched + 1) == searched { return searched }
  }

  if input.buffered().size >= bulk_bytes {
    _ = tasks.limit_waits(bulk_wait, () => input.fill(group_bytes)) catch io.Error {
      reason: :busy | :canceled,
      ..,
    } {
      0
    }
  }

  (input.buffered().find_last('\n') else panic("a line's end was just found")) + 1
}

fn answer_group(edit store: Store, lines: [u8]) -> Answered {
  // A full group takes no more requests, which is what bounds the memory for replies.
  claim before request.answer(_, _, replies) { replies.size < group_bytes }

  var answered = Answered {}
  while answered.used < lines.size and answered.replies.size < group_bytes {
    (line, rest) = lines[answered.used..].cut('\n')
    answered.used = lines.size - (rest?.size else 0)
    if line.trim().is_empty() { continue }
    if not request.answer(edit store, line, edit answered.replies) { answered.failures += 1 }
  }

  answered
}
