// Searches the rest of a file for the close that an opening needs, such as the */ of a /*.
//
// A search that succeeds reads no further than what the opening encloses, and one that fails is
// never repeated. So a file takes time in proportion to its size, however many openings it has.

// One of these serves one file, and is asked about its openings in order.
pub type Lookahead { missing: List<Text> = [] }

pub fn Lookahead.new() -> Lookahead { Lookahead {} }

// `rest` is what follows the opening on its line, and `below` is the lines after that.
pub fn Lookahead.finds(edit self, close: Str, rest: [u8], below: [[u8]]) -> Bool {
  if @missing.has(close) { return false }

  is_found = rest.contains(close) or below.any(line => line.contains(close))
  if not is_found { @missing.push(close) }
  is_found
}

test "a close is found on the opening's line or below, and a missing one hides no other" {
  var lookahead = Lookahead()
  expect lookahead.finds("*/", "a */", []) and lookahead.finds("*/", "a", ["b", "*/"])
  expect not lookahead.finds("*/", "a *", ["/ %>"])
  expect lookahead.finds("%>", "a", ["%>"])
}
