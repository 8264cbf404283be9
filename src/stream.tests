// The head of a stream that has had this many events, and then these changes.
pub fn head_after(appended: Size, changes: [Change]) -> Head {
  var head = Head.new()
  head.append(0, appended)
  for change in changes { head.change(change) }
  head
}
