// What a user can ask of `read` and of `log`, on the command line or in a batch. The comments
// beside the fields are the text of `--help`.
import cli
import json { Json }
import ./category
import ./log_query { LogQuery }
import ./stream { Name, Query }

pub data ReadOptions {
  stream: Name,
  from: Size?,             // start at this event
  backward: Bool = false,  // go from newer to older
  limit: Size?,            // print at most this many
}

pub ReadOptions is cli.Cli { stream as "STREAM" }
pub ReadOptions is Json

pub fn ReadOptions.query(self) -> Query {
  Query { from: @from, is_backward: @backward, limit: @limit }
}

pub type Categories = List<category.Name> where not it.is_empty(), "can't be empty"
pub type Kinds = List<Text> where not it.is_empty(), "can't be empty"

pub data LogOptions {
  from: u64?,               // start at this position, or the nearest event past it
  backward: Bool = false,   // go from newer to older
  limit: Size?,             // print at most this many
  categories: Categories?,  // keep only this category's events. Repeat it for more
  kinds: Kinds?,            // keep only events of this type. Repeat it for more
  changes: Bool = false,    // also print each stream's latest cap, truncation or close
  follow: Bool = false,     // wait for new events, and print them as they're committed
} where not (follow and backward), "--follow can't go with --backward"

pub LogOptions is cli.Cli {
  from as "--from POSITION", categories as "--category NAME", kinds as "--type TYPE"
}

pub LogOptions is Json {
  kinds as "types"
  skip follow  // A batch has to go on to its next request, so it refuses this as unknown.
}

// `unescape` gives the text that a category or a type stands for, since the command line escapes
// some bytes and JSON doesn't.
pub fn LogOptions.query<E>(self, unescape: fn(Str) -> Text fails E) -> LogQuery {
  LogQuery {
    from: @from,
    is_backward: @backward,
    limit: @limit,
    categories: if @categories is some(names) {
      Set.of(names.map(name => unescape(name)))
    } else {
      Set()
    },
    kinds: if @kinds is some(kinds) { Set.of(kinds.map(kind => unescape(kind))) } else { Set() },
    has_changes: @changes,
  }
}
