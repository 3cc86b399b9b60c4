type Character = letter | space | carriage_return | ends_in_0x85
type Line = List<Character> where it.size <= 4

fn spell(line: Line) -> Text {
  line
    .map(character => {
      match character {
        :letter => "é"
        :space => " "
        :carriage_return => "\r"
        :ends_in_0x85 => "Å"
      }
    })
    .join("")
}

// Returns the lines, which have to be the same in UTF-8 and UTF-16.
fn lines_in_any_encoding(text: Str) -> List<Text> {
  wide = text.char_list().flat_map(char => [u8(Int(char)), 0])
  expect lines_of(concat([utf16_little_mark, wide])) == lines_of(text)
  lines_of(text)
}

test "lines that end with CR or NEL are found, however the last one ends" (
  earlier: List<Line>,
  last: Line,
) {
  lines = (earlier + [last]).map(line => spell(line).replace("\r", ""))
  for ending in ["\r", "\u{85}"] {
    for last_ending in ["{ending}", "{ending}\n", "\n", ""] {
      // An empty last line only shows if it has the same ending as the others.
      if lines.last() == "" and not last_ending.starts_with(ending) { continue }
      expect lines_in_any_encoding(lines.join(ending) + last_ending) == lines
    }
  }
}

expect lines_of("\n") == [""]

test "CR ends no line in a file with an LF before its end" (
  first: Line,
  more: List<Line>,
  last: Line,
) {
  lines = ([first] + more + [last]).map(line => spell(line))
  expect lines_in_any_encoding(lines.join("\n") + "\n") == lines
  if not last.is_empty() { expect lines_in_any_encoding(lines.join("\n")) == lines }
}

test "NEL ends no line in a file with a CR, or with an LF before its end" (
  before: Line,
  after: Line,
) {
  line = "{spell(before)}\u{85}{spell(after)}".replace("\r", "")
  for ending in ["\r", "\n"] {
    for last_ending in ["{ending}", "\n", ""] {
      expect lines_in_any_encoding("{line}{ending}{line}{last_ending}") == [line, line]
    }
  }

  expect lines_in_any_encoding("{line}{each("\r", "\r\n")}") == [line]
}

expect split_lines(['a', 0x85, 'b']).size == 1
expect lines_of("a\u{85}\u{85}\n") == ["a", ""]
