// Separates the code on each line of a file from its comments.
import ./docstrings { Statements }
import ./html { Page }
import ./lookahead { Lookahead }
import ./markers { Marker, Place, Syntax }

// A line that has both code and a comment is code.
pub type LineKind = blank | comment | code

// The comment or string that the scanner is inside. `marker` is an index into the syntax's markers.
data Open { marker: Size, depth: Size = 1 }

// The code between ${ and } in a string, and how many of its braces are open.
data Hole {
  marker: Size,
  braces: Size = 1,
  spans_lines: Bool,  // whether its string does, and all the strings around that
}

// Why the reading of a comment or a string stopped.
type Stop = close | hole | line_end(depth: Size)

const hole_opening = `${`

// Reads a file's lines in order. `code` and `comment` describe the latest one.
pub type Scanner {
  // The line without its comments, and without the spaces that are outside its strings.
  pub readonly code: List<u8> = [],
  // The text of the line's comments, without their markers.
  pub readonly comment: List<u8> = [],
  open: Open? = none,
  holes: List<Hole> = [],       // outermost first
  earlier_code: List<u8> = [],  // of the last line before this one that had any
  lookahead: Lookahead = Lookahead(),
  statements: Statements = Statements(),  // only followed if the syntax has docstrings
  page: Page = Page(),                    // only followed if it has markup
}

const precedes_operand = ascii_set(`([{,=:;!&|?`)

pub fn Scanner.new() -> Scanner { Scanner {} }

// `below` is the rest of the file, which is only searched for a close that an opening needs.
pub fn Scanner.scan(edit self, syntax: Syntax, line: [u8], below: [[u8]]) -> LineKind {
  if not @code.is_empty() { swap(edit @code, edit @earlier_code) }
  @code.clear()
  @comment.clear()

  text = line.trim_end()
  if syntax.has_docstrings { @statements.begin_line(text) }

  var at = 0
  while at < text.size {
    at = if @open is some(open) {
      @read_span(syntax.markers[open.marker], open, text, at)
    } else {
      @read_code(syntax, text, at, below)
    }
  }

  @end_line(syntax, is_continued: text.ends_with(`\`))
  if text.is_empty() { :blank } else if @code.is_empty() { :comment } else { :code }
}

// Ends whatever can't go on to the next line.
fn Scanner.end_line(edit self, syntax: Syntax, is_continued: Bool) {
  if @open is some(open) and not syntax.markers[open.marker].span.goes_on(is_continued) {
    @open = none
  }

  // Holes that span lines can pile up, so they aren't searched at the end of each one.
  if @holes.last() is some(innermost) and innermost.spans_lines { return }

  short = @holes.find_where(hole => not syntax.markers[hole.marker].span.goes_on(is_continued))
  if short is some(first) { @holes.truncate(first) }
}

// Reads up to the end of the next opening marker, hole or line, and returns where it stopped.
fn Scanner.read_code(edit self, syntax: Syntax, line: [u8], from: Size, below: [[u8]]) -> Size {
  for at in from..line.size {
    byte = line[at]
    role = syntax.roles[byte]

    // Most bytes go no further, and the survey's speed depends on that.
    if role is :plain { @code.push(byte) }
    if role is :plain | :space { continue }

    if role is :marker_start and @marker_at(syntax, line, at) is some(index) {
      marker = syntax.markers[index]
      end = end_of_opening(marker, line, at)
      opens = not marker.needs_close or @lookahead.finds(marker.close, line[end..], below)
      if opens { @open = Open { marker: index } }
      if not (opens and marker.span.is_comment) { @code.extend(marker.open) }
      return end
    }

    @code.push(byte)
    if syntax.has_docstrings { @statements.read(byte) }
    if syntax.has_markup { @page.read(line, at, below) }
    if byte is '{' | '}' { @count_brace(byte) }
    if @open is not none { return at + 1 }
  }

  line.size
}

// A comment to the end of the line may draw its marker out, as in `;;` and `///`.
fn end_of_opening(marker: Marker, line: [u8], at: Size) -> Size {
  var end = at + marker.open.size
  while marker.span is :line_comment and line.get(end) == line[end - 1] { end += 1 }
  end
}

// The brace that closes a hole leads back into its string.
fn Scanner.count_brace(edit self, brace: u8) {
  hole = @holes.pop() else return
  braces = if brace == '{' { hole.braces + 1 } else { hole.braces - 1 }
  if braces == 0 {
    @open = Open { marker: hole.marker }
  } else {
    @holes.push(Hole { ..hole, braces })
  }
}

fn Scanner.marker_at(self, syntax: Syntax, line: [u8], at: Size) -> Size? {
  syntax.markers.find_where(marker => {
    line[at..].starts_with(marker.open)
      and @is_at(marker.place, line[..at], line[at + marker.open.size..])
  })
}

fn Scanner.is_at(self, place: Place, before: [u8], after: [u8]) -> Bool {
  match place {
    :anywhere => true
    :word_start => before.is_empty() or before[before.size - 1].is_space()
    :first_column => before.is_empty()
    :command => before.is_empty() and after.first() is some(byte) and byte.is_letter()
    :line_start => @code.is_empty()
    :first_word => @code.is_empty() and (after.is_empty() or after[0].is_space())
    :statement_start => @code.is_empty() and @statements.begins_after(@earlier_code)
    :operand => expects_operand(if @code.is_empty() { @earlier_code } else { @code })
    :unquoted => after.trim_start().first() is not some('"' | '\'')
    :markup => @page.is_in_markup()
  }
}

fn expects_operand(code: [u8]) -> Bool {
  last = code.last() else return true
  precedes_operand.has(last) or code.ends_with("=>") or code.ends_with("return")
}

// Reads up to a hole, or the end of the open span or of the line, and returns where it stopped.
fn Scanner.read_span(edit self, marker: Marker, open: Open, line: [u8], from: Size) -> Size {
  if marker.span is :document {
    if from == 0 and line.starts_with(marker.close) {
      @open = none
    } else {
      @comment.extend(line[from..])
    }

    return line.size
  }

  (length, stop) = find_stop(marker, open.depth, line[from..])
  inside_end = from + length
  var end = inside_end
  @open = none
  match stop {
    :close => end += marker.close.size
    :hole => {
      end += hole_opening.size
      spans_lines = marker.span.spans_lines and (@holes.last()?.spans_lines else true)
      @holes.push(Hole { marker: open.marker, spans_lines })
    }
    :line_end(depth) => @open = Open { ..open, depth }
  }

  is_comment = marker.span.is_comment
    and (marker.place is not :statement_start or docstrings.is_whole_statement(line[end..]))
  if is_comment { @comment.extend(line[from..inside_end]) } else { @code.extend(line[from..end]) }

  end
}

// Returns how much of `rest` is inside the span, and what comes after that.
fn find_stop(marker: Marker, start_depth: Size, rest: [u8]) -> (Size, Stop) {
  if marker.close.is_empty() { return (rest.size, :line_end(start_depth)) }

  var at = 0, depth = start_depth, is_in_class = false
  while at < rest.size {
    byte = rest[at]
    if marker.span is :verbatim_string and rest[at..].starts_with(`""`) {
      at += 2
    } else if byte == marker.close[0] and not is_in_class and rest[at..].starts_with(marker.close) {
      depth -= 1
      if depth == 0 { return (at, :close) }
      at += marker.close.size
    } else if marker.span.nests and rest[at..].starts_with(marker.open) {
      depth += 1
      at += marker.open.size
    } else if marker.span.has_escapes and byte == '\\' {
      at += 2
    } else if marker.has_holes and rest[at..].starts_with(hole_opening) {
      return (at, :hole)
    } else {
      if marker.span is :pattern and byte is '[' | ']' { is_in_class = byte == '[' }
      at += 1
    }
  }

  (rest.size, :line_end(depth))
}
