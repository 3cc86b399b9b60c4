// COBOL in its fixed format is laid out as punched cards were. Columns 1 to 6 hold a sequence
// number, column 7 says what kind of line it is, and columns 73 to 80 hold a label.

const left_margin = 6
const right_margin = 72
const card_width = 80
const indicators = ascii_set(" *-/$Dd\r")

// A few lines may be laid out otherwise, as a compiler's directives are. But they mustn't outnumber
// the lines that make no sense in the free format.
pub fn is_fixed_format(lines: [[u8]]) -> Bool {
  sure = lines.count(is_surely_card)
  if sure == 0 { return lines.all(may_be_card) }
  lines.count(line => not may_be_card(line) and tab_in_margin(line) is none) <= sure
}

// Returns a card from column 7 to its label, and any other line whole.
pub fn inside_margins(line: [u8]) -> [u8] {
  if tab_in_margin(line) is some(tab) { return line[tab..] }
  if not may_be_card(line) { return line }

  text = line.trim_end()
  has_label = first_columns(text, card_width).size == text.size
  after_left_margin(if has_label { first_columns(text, right_margin) } else { text })
}

fn may_be_card(line: [u8]) -> Bool {
  indicator = after_left_margin(line).first() else return true
  indicators.has(indicator) and tab_in_margin(line) is none
}

// It has a sequence number, or it's a comment that lacks the free format's marker.
fn is_surely_card(line: [u8]) -> Bool {
  indicator = after_left_margin(line).first() else return false
  is_numbered = first_columns(line, left_margin).all(byte => byte.is_digit())
  is_numbered or (indicator == '*' and not line.contains("*>"))
}

// A tab reaches past column 7, wherever it stands before it.
fn tab_in_margin(line: [u8]) -> Size? { first_columns(line, left_margin + 1).find('\t') }

fn after_left_margin(line: [u8]) -> [u8] { line[first_columns(line, left_margin).size..] }

// A column holds one character, which is one byte unless the line is in UTF-8.
fn first_columns(line: [u8], count: Size) -> [u8] {
  text = line.utf8() else return line.first_items(count)
  line[..text.first_chars(count).size]
}
