type Character = letter | space | carriage_return
type Line = List<Character> where it.size <= 4

fn spell(line: Line) -> Text {
  line
    .map(character => {
      match character {
        :letter => "é"
        :space => " "
        :carriage_return => "\r"
      }
    })
    .join("")
}

// Returns the lines, which have to be the same in UTF-8 and UTF-16.
fn lines_in_any_encoding(text: Str) -> List<Text> {
  wide = text.char_list().flat_map(char => [u8(Int(char)), 0])
  expect lines_of(concat([utf16_little_mark, wide])) == lines_of(text)
  lines_of(text)
}

test "lines that end with CR are found, however the last one ends" (
  earlier: List<Line>,
  last: Line,
) {
  lines = (earlier + [last]).map(line => spell(line).replace("\r", ""))
  for ending in ["\r", "\r\n", "\n", ""] {
    // After a CR, an empty last line only shows if it has a CR of its own.
    if lines.last() == "" and not ending.starts_with("\r") { continue }
    expect lines_in_any_encoding(lines.join("\r") + ending) == lines
  }
}

expect lines_of("\n") == [""]

test "CR ends no line in a file with an LF before its end" (
  first: Line,
  more: List<Line>,
  last: Line,
) {
  lines = ([first] + more + [last]).map(line => spell(line))
  expect lines_in_any_encoding(lines.join("\n") + "\n") == lines
  if not last.is_empty() { expect lines_in_any_encoding(lines.join("\n")) == lines }
}
