// Separates the code on each line of a file from its comments.
import ./markers { Marker, Place, Syntax }

// A line that has both code and a comment is code.
pub type LineKind = blank | comment | code

// The comment or string that the scanner is inside. `marker` is an index into the syntax's markers.
data Open { marker: Size, depth: Size = 1 }

// Reads a file's lines in order. `code` and `comment` describe the latest one.
pub type Scanner {
  // The line without its comments, and without the spaces that are outside its strings.
  pub readonly code: List<u8> = [],
  // The text of the line's comments, without their markers.
  pub readonly comment: List<u8> = [],
  open: Open? = none,
  last_code_byte: u8 = ';',  // of the lines before this one
}

const continues_expression = ascii_set(`([{,=+%\`)
const precedes_operand = ascii_set(`([{,=:;!&|?`)

pub fn Scanner.new() -> Scanner { Scanner {} }

pub fn Scanner.scan(edit self, syntax: Syntax, line: [u8]) -> LineKind {
  if @code.last() is some(byte) { @last_code_byte = byte }
  @code.clear()
  @comment.clear()

  text = line.trim_end()
  if text.is_empty() { return :blank }

  var at = 0
  while at < text.size {
    at = if @open is some(open) {
      @read_span(syntax.markers[open.marker], open, text, at)
    } else {
      @read_code(syntax, text, at)
    }
  }

  if @open is some(open) and not syntax.markers[open.marker].span.spans_lines { @open = none }
  if @code.is_empty() { :comment } else { :code }
}

// Reads up to the end of the next opening marker, or of the line, and returns where it stopped.
fn Scanner.read_code(edit self, syntax: Syntax, line: [u8], from: Size) -> Size {
  for at in from..line.size {
    byte = line[at]
    if syntax.first_bytes.has(byte) and @marker_at(syntax, line, at) is some(index) {
      marker = syntax.markers[index]
      if not marker.span.is_comment { @code.extend(marker.open) }
      @open = Open { marker: index }
      return at + marker.open.size
    }

    if not byte.is_space() { @code.push(byte) }
  }

  line.size
}

fn Scanner.marker_at(self, syntax: Syntax, line: [u8], at: Size) -> Size? {
  syntax.markers.find_where(marker => {
    line[at..].starts_with(marker.open)
      and @is_at(marker.place, line[..at], line[at + marker.open.size..])
  })
}

fn Scanner.is_at(self, place: Place, before: [u8], after: [u8]) -> Bool {
  match place {
    :anywhere => true
    :word_start => before.is_empty() or before[before.size - 1].is_space()
    :first_column => before.is_empty()
    :line_start => @code.is_empty()
    :first_word => @code.is_empty() and (after.is_empty() or after[0].is_space())
    :statement_start => @code.is_empty() and not continues_expression.has(@last_code_byte)
    :operand => precedes_operand.has(@code.last() else @last_code_byte) or @code.ends_with("return")
  }
}

// Reads up to the end of the open comment or string, or of the line, and returns where it stopped.
fn Scanner.read_span(edit self, marker: Marker, open: Open, line: [u8], from: Size) -> Size {
  (length, depth) = find_close(marker, open.depth, line[from..])
  inside_end = from + length
  end = if depth == 0 { inside_end + marker.close.size } else { inside_end }
  if marker.span.is_comment {
    @comment.extend(line[from..inside_end])
  } else {
    @code.extend(line[from..end])
  }

  @open = if depth == 0 { none } else { Open { ..open, depth } }
  end
}

// Returns how much of `rest` is inside the span, and the depth after it, which is 0 if it closed.
fn find_close(marker: Marker, start_depth: Size, rest: [u8]) -> (Size, Size) {
  if marker.close.is_empty() { return (rest.size, start_depth) }

  var at = 0, depth = start_depth
  while at < rest.size {
    if rest[at] == marker.close[0] and rest[at..].starts_with(marker.close) {
      depth -= 1
      if depth == 0 { return (at, 0) }
      at += marker.close.size
    } else if marker.span.nests and rest[at..].starts_with(marker.open) {
      depth += 1
      at += marker.open.size
    } else if marker.span.has_escapes and rest[at] == '\\' {
      at += 2
    } else {
      at += 1
    }
  }

  (rest.size, depth)
}
