// What a read of the whole log asks for, and where it resumes. Nothing here touches a file.
import ./category
import ./log { Position }
import ./stream { Refusal }

// Without `from`, reading starts at the oldest entry or the newest. An empty set is no filter.
pub data LogQuery {
  from: u64? = none,
  is_backward: Bool = false,
  limit: Size? = none,
  categories: Set<Text> = Set(),
  kinds: Set<Text> = Set(),
  has_changes: Bool = false,
}

pub fn LogQuery.matches(self, stream: Str, kind: Str) -> Bool {
  // An event has to pass both filters, and any one of a filter's names will do.
  claim {
    is_of_kind = @kinds.is_empty() or @kinds.has(kind)
    is_in_category = @categories.is_empty()
      or stream.find('-') is some(dash) and dash > 0 and @categories.has(stream[..dash])
    result == (is_of_kind and is_in_category)
  }

  (@kinds.is_empty() or @kinds.has(kind)) and @matches_category(stream)
}

pub fn LogQuery.matches_change(self, stream: Str) -> Bool {
  // Only the filter of categories applies, and a category stream's own changes are never wanted.
  claim {
    is_in_category = @categories.is_empty()
      or stream.find('-') is some(dash) and dash > 0 and @categories.has(stream[..dash])
    result == (@has_changes and not stream.starts_with("@") and is_in_category)
  }

  @has_changes and not category.is_category(stream) and @matches_category(stream)
}

fn LogQuery.matches_category(self, stream: Str) -> Bool {
  @categories.is_empty()
    or category.category_of(stream) is some(name) and @categories.has(name[1..])
}

// Returns the position to start from, in a log that ends at `end`.
pub fn LogQuery.start_in(self, end: Position) -> Position {
  claim fails == (@from is some(from) and from > end)
  claim if succeeds {
    if @from is some(from) {
      result == from
    } else {
      result == if @is_backward { end } else { 0 }
    }
  }

  from = @from else return if @is_backward { end } else { 0 }
  if from > u64(end) { fail Refusal.past_log_end(end) }
  Int(from)
}

// How many entries a read gave. If it went forward, `next` is the `from` to resume with.
pub data LogPage { count: Size, next: Position }

// Makes a forward query ask for what's left after one of its pages.
pub fn LogQuery.resume_after(edit self, page: LogPage) {
  @from = u64(page.next)
  if @limit is some(limit) { @limit = limit - page.count }
}

test "a category is all of a name before its first dash, and a type has to be exact" {
  query = LogQuery { categories: Set.of([Text("order"), "é"]), kinds: Set.of([Text("paid"), ""]) }
  expect query.matches(each("order-1", "order-", "order-1-b", "é-1"), each("paid", ""))
  expect not query.matches(each("order", "orders-1", "ord-er", "-order", "a-order-1"), "paid")
  expect not query.matches("order-1", each("Paid", "paid ", "pai"))
}
