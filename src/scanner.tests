import ./helpers { scan, scan_bytes }
import ./markers { between, quoted, to_line_end }

const sample = Syntax([
  to_line_end(["//"]),
  to_line_end(["#"], :word_start),
  between(:block_comment, "/*", "*/"),
  between(:nested_comment, "(*", "*)"),
  quoted(:doc_string, ["'''"], :statement_start),
  quoted(:long_string, ["'''"]),
  quoted(:string, [`"`]),
  quoted(:string, ["/"], :operand),
])

fn kinds(lines: [Str]) -> List<LineKind> { scan(sample, lines).map(line => line.kind) }

fn code_and_comment(line: Str) -> (Text, Text) {
  found = scan(sample, [line])[0]
  (found.code, found.comment)
}

expect kinds(["a", " \t\r", "// b", "c // d"]) == [:code, :blank, :comment, :code]
expect code_and_comment(`f( "a  b" ) /* c */ ; // d`) == (`f("a  b");`, " c  d")

test "a block comment spans lines, and an empty line in it is blank" {
  expect kinds(["/* a", "", "b", "*/", "c"]) == [:comment, :blank, :comment, :comment, :code]
  expect kinds(["a /*", "*/ b", "/**/", "/*/", "c"]) == [:code, :code, :comment, :comment, :comment]
}

test "only a nested comment needs a close for each open" {
  expect kinds(["(* (* *)", "a *)", "b"]) == [:comment, :comment, :code]
  expect kinds(["/* /* */", "a"]) == [:comment, :code]
}

test "a comment's marker means nothing in a string, nor a quote in a comment" {
  expect kinds([`"/*"`, `"\"/*"`, "a"]) == [:code, :code, :code]
  expect kinds([`"\\" /*`, "a"]) == [:code, :comment]
  expect kinds(["a = '''", "// b", "'''", "// c"]) == [:code, :code, :code, :comment]
  expect kinds(["// '''", "// a"]) == [:comment, :comment]
}

test "a short string that's left open ends with its line" {
  expect kinds([`"a`, "// b"]) == [:code, :comment]
}

test "so does a hole in one" {
  holed = Syntax([to_line_end(["//"]), markers.with_holes(quoted(:string, [`"`]))])
  expect scan(holed, [`"${a`, "} // b"])[1].code == "}"
}

test "even if a string that spans lines has a hole inside it" {
  strings = quoted(:long_string, ["'"]) + quoted(:string, [`"`])
  holed = Syntax([to_line_end(["//"]), markers.with_holes(strings)])
  expect scan(holed, [`"${'${a`, "} // b"])[1].code == "}"
}

test "a marker opens nothing outside its place" {
  expect code_and_comment("echo $# # a") == ("echo$#", " a")
  expect kinds(["f():", "'''a", "'''"]) == [:code, :comment, :comment]
  expect kinds(["f(", "'''a", "''')"]) == [:code, :code, :code]
  expect kinds([`a = /\/*/`, "b"]) == [:code, :code]
  expect kinds(["a = b / c /*", "d"]) == [:code, :comment]
}

// Each of these leaves the scanner outside any comment or string.
table Piece   | text: Str        | is_code: Bool {
  name        | "a;"             | true
  block       | `/* " // */`     | false
  nested      | "(* (* /* *) *)" | false
  string      | `"/* \" (*";`    | true
  long_string | "a'''/*\"''';"   | true
}

test "a line is code if any piece of it is" (lines: List<List<Piece>>) {
  texts = lines.map(pieces => pieces.map(piece => piece.text).join(" "))
  for at, kind in kinds(texts.map(text => text[..])) {
    expect (kind == :blank) == lines[at].is_empty()
    expect (kind == :code) == lines[at].any(piece => piece.is_code)
  }
}

test "any bytes can be scanned" (lines: List<List<u8>>) {
  for at, line in scan_bytes(sample, lines.map(bytes => bytes[..])) {
    expect (line.kind == :blank) == lines[at].trim().is_empty()
  }
}
