// The markers that begin and end comments and strings. A language is described by a list of them.
import ./docstrings
import ./html

// What a marker opens. One that doesn't span lines ends with its line, closed or not, unless a
// backslash continues it. So a stray quote can only mislead the count for that line.
//
// A pattern is a regular expression, which nothing closes between [ and ]. In a verbatim string, a
// doubled quote stands for one. A document ends with the first line that begins with its close.
pub table Span     | is_comment: Bool | spans_lines: Bool | has_escapes: Bool | nests: Bool {
  line_comment     | true             | false             | false             | false
  block_comment    | true             | true              | false             | false
  nested_comment   | true             | true              | false             | true
  document         | true             | true              | false             | false
  doc_string       | true             | true              | true              | false
  short_doc_string | true             | false             | true              | false
  string           | false            | false             | true              | false
  pattern          | false            | false             | true              | false
  raw_string       | false            | false             | false             | false
  long_string      | false            | true              | true              | false
  long_raw_string  | false            | true              | false             | false
  verbatim_string  | false            | true              | false             | false
}

// Whether it goes on after a line, which is continued if it ends with a backslash.
pub fn Span.goes_on(self, is_continued: Bool) -> Bool {
  @spans_lines or (is_continued and @has_escapes)
}

// Where a marker has to stand to open anything.
pub type Place =
  | anywhere
  | word_start       // as the shell's #, which isn't a comment in $#
  | first_column     // as Ruby's =begin
  | command          // the same, and before a letter, as the = of Perl's documentation
  | line_start       // after nothing but spaces
  | first_word       // the same, and before a space or the end of the line, as BASIC's REM
  | statement_start  // at the start of a statement, as Python's docstrings (docstrings.stet)
  | operand          // where a value is expected, as the slash of a regular expression
  | unquoted         // before anything but a quote, as the url( of a style sheet
  | markup           // outside a page's scripts, styles and server code, as HTML's <!--

pub type Opening = Text where it.size > 0

// An empty `close` means that only the end of the line closes it.
pub data Marker {
  span: Span,
  open: Opening,
  close: Text = "",
  place: Place = :anywhere,
  has_holes: Bool = false,    // whether ${ and } enclose code in it
  needs_close: Bool = false,  // whether its opening is mere code if no close follows in the file
}

// Returns markers for comments that run to the end of the line.
pub fn to_line_end(opens: [Opening], place: Place = :anywhere) -> List<Marker> {
  opens.map(open => Marker { span: :line_comment, open, place })
}

pub fn between(span: Span, open: Opening, close: Str, place: Place = :anywhere) -> List<Marker> {
  [Marker { span, open, close, place }]
}

// Returns markers for strings that end with the quote that they begin with.
pub fn quoted(span: Span, quotes: [Opening], place: Place = :anywhere) -> List<Marker> {
  quotes.map(quote => Marker { span, open: quote, close: quote, place })
}

pub fn with_holes(strings: [Marker]) -> List<Marker> {
  strings.map(marker => Marker { ..marker, has_holes: true })
}

pub fn only_if_closed(comments: [Marker]) -> List<Marker> {
  comments.map(marker => Marker { ..marker, needs_close: true })
}

// What a byte of code may do. A delimiter begins no marker, but may change how the rest is read.
pub type Role = space | plain | delimiter | marker_start

// The first marker that fits wins, so a longer one has to come before any that it begins with.
pub type Syntax {
  pub readonly markers: List<Marker>,
  pub readonly has_docstrings: Bool,  // whether any marker needs the statements to be followed
  pub readonly has_markup: Bool,  // whether any marker needs the page's elements to be followed
  pub readonly roles: [Role; 256] = [Role.plain; 256],  // of each byte
}

pub fn Syntax.new(parts: [List<Marker>]) -> Syntax {
  markers = parts.flat_map(part => copy part)
  has_docstrings = markers.any(marker => marker.place is :statement_start)
  has_markup = markers.any(marker => marker.place is :markup)
  var syntax = Syntax { markers, has_docstrings, has_markup }
  for byte in 0..256 { syntax.roles[byte] = syntax.role_of(u8(byte)) }
  syntax
}

fn Syntax.role_of(self, byte: u8) -> Role {
  if byte.is_space() { return :space }
  if @markers.any(marker => marker.open[0] == byte) { return :marker_start }

  is_delimiter = (byte is '{' | '}' and @markers.any(marker => marker.has_holes))
    or (@has_docstrings and docstrings.brackets.has(byte))
    or (@has_markup and html.delimiters.has(byte))
  if is_delimiter { :delimiter } else { :plain }
}
