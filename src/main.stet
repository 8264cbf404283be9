// The command that drives a store. README.md describes it.
import cli
import io
import json
import system
import ./batch
import ./disk
import ./folder
import ./follow
import ./manifest { ByteCount, Settings }
import ./output
import ./read_options { LogOptions, ReadOptions }
import ./record { Payload }
import ./stream { Change, Name, Number, Refusal }
import ./writer

// Keeps many streams of events in one log, in the folder DIR.
data Options { folder: cli.File, command: Command }

type Command =
  | init(Init)  // make a new store
  | append(stream: Name, Append)  // add events to a stream, all or none
  | read(ReadOptions)  // print a stream's events
  | log(LogOptions)  // print the events of all streams, in the order that they happened
  | info(stream: Name)  // print a stream's version, and how many events it has
  | cap(stream: Name, count: Number)  // keep only a stream's newest events, from now on
  | uncap(stream: Name)  // lift a stream's cap
  | truncate(stream: Name, through: Size)  // remove a stream's events, up to and including this one
  | close(stream: Name)  // refuse appends to a stream, for good
  | batch  // answer requests from standard input, each a line of JSON
  | scavenge  // free the space of removed events
  | verify  // check all the files for damage, and that the index agrees with the log
  | reindex  // make the index again from the log

data Init {
  segment_bytes: ByteCount = 64 << 20,  // start a new segment at this size
  tail_bytes: ByteCount = 256 << 10,    // seal an index file after this much of the log
}

data Append {
  expected: Size,              // the number of the stream's last event, or 0 if it never had one
  events: List<(Text, Text)>,  // an event to add. Repeat it for more
} where not events.is_empty(), "at least one --event is needed"

Options is cli.Cli { folder as "DIR", command as "COMMAND" }

Append is cli.Cli {
  expected as "--expect VERSION", events as "-e --event TYPE DATA"
}

const exit_refused: u8 = 1
const exit_misused: u8 = 2
const exit_storage_failed: u8 = 3

data NotUtf8 {}
data RequestsFailed { count: Int }

// The argument exactly as it was typed. std/cli escapes bytes that aren't UTF-8, and saving that
// would change them.
fn exact(argument: Str) -> Text {
  system.raw_name_bytes(argument).into_text() else fail NotUtf8 {}
}

fn run(path: Path, command: Command) {
  match command {
    :init(init) => folder.create(path, Settings {
      segment_bytes: init.segment_bytes,
      tail_bytes: init.tail_bytes,
      stamp: disk.new_stamp(),
    })
    :append(name, append) => {
      stream = exact(name)
      events = append.events.map(((kind, data)) => Payload { kind: exact(kind), data: exact(data) })
      head = writer.change_once(path, (edit store) => store.append(stream, append.expected, events))
      Console.print(output.head_line(stream, head))
    }
    :read(options) => print_stream(path, options)
    :log(options) => print_log(path, options)
    :info(name) => {
      stream = exact(name)
      Console.print(
        output.head_line(stream, folder.inspect(path, (edit store) => store.head(stream)))
      )
    }
    :cap(name, count) => change_stream(path, exact(name), :cap(count))
    :uncap(name) => change_stream(path, exact(name), :cap(none))
    :truncate(name, through) => change_stream(path, exact(name), :truncate(through))
    :close(name) => change_stream(path, exact(name), :close)
    :batch => {
      count = batch.run(path)
      if count > 0 { fail RequestsFailed { count } }
    }
    :scavenge => Console.print(json.encode(writer.scavenge(path)))
    :verify => Console.print(json.encode(folder.inspect(path, (edit store) => store.verify())))
    :reindex => writer.reindex(path)
  }
}

fn print_stream(path: Path, options: ReadOptions) {
  stream = exact(options.stream)
  folder.inspect(path, (edit store) => {
    store.read(stream, options.query(), (at, item) => Console.print(output.item_line(at, item)))
  })
}

fn print_log(path: Path, options: LogOptions) {
  query = options.query(name => exact(name))
  if options.follow { return follow.run(path, query) }
  _ = folder.inspect(
    path,
    (edit store) => store.read_log(query, entry => Console.print(output.entry_line(entry))),
  )
}

fn change_stream(path: Path, stream: Str, change: Change) {
  head = writer.change_once(path, (edit store) => store.change(stream, change))
  Console.print(output.head_line(stream, head))
}

fn main() -> u8 {
  options = cli.read<Options>("streamlog") catch e { return cli.report(e) }
  run(options.folder.path(), options.command) catch e {
    return match e {
      Refusal(refusal) => io.report(exit_refused, "streamlog: refused: {refusal}")
      RequestsFailed(failed) =>
        io.report(exit_refused, "streamlog: requests that were refused or invalid: {failed.count}")
      NotUtf8(_) => io.report(exit_misused, "streamlog: an argument isn't UTF-8")
      folder.Problem(problem) => io.report(exit_misused, "streamlog: {problem}")
      else => io.report(exit_storage_failed, "streamlog: {e}")
    }
  }

  if Stdout.flush() is :failed(_) {
    return io.report(exit_storage_failed, "streamlog: the command ran, but its output was lost")
  }

  0
}
