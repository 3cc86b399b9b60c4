// Pages are built from their parts, so that it's known where each comment is.
import ./helpers { read, with_capitals }

// Whether the page's code is just what's outside the comments, which are between « and ».
fn is_read_rightly(marked: Str) -> Bool {
  var code = "", is_in_comment = false
  for char in marked.chars {
    if char is '«' | '»' {
      is_in_comment = char == '«'
    } else if char == '\n' or not is_in_comment {
      code.push_char(char)
    }
  }

  // JCL has no marker that these pages have, so it takes all that's left for code.
  read(:html, marked.replace("«", "").replace("»", "")).code == read(:jcl, code).code
}

// What may stand in an element or in server code, and ends neither.
table Inner      | text: Str {
  statement      | "pay(a > b, 'c');"
  new_line       | "\n"
  opening        | "<!--"
  closing        | "//-->"
  quote          | `"`
  script         | "<script>"
  style          | "<style>"
  closed_tag     | "<br/>"
  longer_name    | "</scripts></styles>"
  server_comment | "«<%-- </script>\n</style> %> --%>»"
}

table Attribute | text: Str {
  plain         | " type=text/css"
  new_line      | "\n"
  quoted        | ` title="it's/>"`
  single_quoted | ` title='6">\n/>'`
  server_code   | ` src=<%= a + '"/>' %>`
  server_tag    | ` src="<c:url value="/a.js"/>"`
  comment       | " «<%-- /> --%>»"
}

type Name = script | style

data Tag { name: Name, capitals: u16, attributes: List<Attribute> }

fn Tag.start(self) -> Text {
  "<{with_capitals(@name.name, @capitals)}{@attributes.map(each => each.text).join("")}"
}

table Outer      | text: Str {
  paragraph      | "<p>It's 6\" of script</p>"
  new_line       | "\n"
  comment        | "«<!-- a\nb -->»"
  hidden_tags    | "«<!-- <script>\n<style> <% -->»"
  server_comment | "«<%-- <script>\n<style> --%>»"
  longer_name    | "<scripts><style-guide><noscript>"
  stray_ends     | "</script></style>%>"
}

type Part =
  | outer(Outer)
  | server_code(List<Inner>)
  | closed_tag(Tag)
  | element(Tag, before: List<Inner>, server: List<Inner>, end_capitals: u16)

fn spell(pieces: [Inner]) -> Text { pieces.map(piece => piece.text).join(" ") }

fn Part.text(self) -> Text {
  match self {
    :outer(outer) => outer.text
    :server_code(code) => "<% {spell(code)} %>"
    :closed_tag(tag) => "{tag.start()}/>"
    :element(tag, before, server, end_capitals) => {
      other_end = if tag.name is :script { "</style>" } else { "</script>" }
      end = "</{with_capitals(tag.name.name, end_capitals)}>"
      "{tag.start()}>{other_end}<% {end} {spell(server)} %>{spell(before)}{end}"
    }
  }
}

test "a page's code is all that's outside its comments" (parts: List<Part>) {
  expect is_read_rightly(parts.map(part => part.text()).join("") + "«<!-- End -->»")
}

test "an element that nothing closes runs to the end of the page" {
  expect is_read_rightly("<{each("script", "style")}>\n<!--\na\n-->\n")
}

expect is_read_rightly("<script>\n<!--\n</script\n>«<!-- a -->»")
expect is_read_rightly(`<script src="a.js""><!-- a </script>«<!-- b -->»`)

test "a <% that nothing closes begins no server code" {
  expect is_read_rightly("%> {each("<%", "<%>")}\n«<!-- a -->»")
  expect is_read_rightly("<script>a = '<%'</script>\n«<!-- b -->»")
}

test "a Vue file isn't read as HTML is" {
  expect read(:vue, "<script>\n<!--\na\n-->\n</script>").comment == 3
}
