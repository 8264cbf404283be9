// Category streams. `@order` has a link to each event of every stream whose name starts with
// `order-`.

// What a category is called, without the `@` of its stream.
pub type Name = Text
  where not it.is_empty(), "can't be empty",
    not it.contains("-"), "can't contain -",
    not it.starts_with("@"), "can't start with @"

// Only the store adds to these, so they hold nothing but links, and a link never leads to a link.
pub fn is_category(stream: Str) -> Bool { stream.starts_with("@") }

// Returns the category stream that links to this stream's events.
pub fn category_of(stream: Str) -> Text? {
  claim match stream.find('-') {
    some(dash) if dash > 0 =>
      result is some(name) and name.bytes == "@".bytes + stream.bytes[..dash]
    else => result is none
  }

  (prefix, rest) = stream.cut('-')
  if rest is none or prefix.is_empty() { none } else { "@{prefix}" }
}

test category_of {
  "order-17"   => "@order"
  "order-17-b" => "@order"
  "order-"     => "@order"
  "order"      => none
  "-17"        => none
}
