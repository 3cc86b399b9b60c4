// Python's rule that a string is a comment if it's a whole statement, as a docstring is.

pub const brackets = ascii_set(`()[]{}`)

// Follows a file's code far enough to know where a statement may begin.
pub type Statements { open_brackets: Size = 0 }

pub fn Statements.new() -> Statements { Statements {} }

// Python has no definition inside brackets, so one that was misread misleads no further than this.
pub fn Statements.begin_line(edit self, line: [u8]) {
  text = line.trim_start()
  if text.starts_with("def ") or text.starts_with("class ") { @open_brackets = 0 }
}

// Takes in a byte that's outside any comment or string.
pub fn Statements.read(edit self, byte: u8) {
  if byte is '(' | '[' | '{' { @open_brackets += 1 }
  if byte is ')' | ']' | '}' and @open_brackets > 0 { @open_brackets -= 1 }
}

// Whether a line's first code begins a statement. `earlier_code` is that of the last line with any.
pub fn Statements.begins_after(self, earlier_code: [u8]) -> Bool {
  @open_brackets == 0 and not earlier_code.ends_with(`\`)
}

// Whether a string that begins a statement is all of it, as it isn't in `", ".join(names)`.
pub fn is_whole_statement(after_string: [u8]) -> Bool {
  after_string.trim_start().first() is none | some('#')
}
