// The library is the judge of whatever is UTF-8. test/patterns_in_git.py has git judge the rest.
import glob { GitPattern }

const names: List<Text> = [
  "a",
  "b",
  "ab",
  "aab",
  "-",
  "]",
  "[",
  ":",
  "!",
  `\`,
  "*",
  "5",
  "é",
  "a:]",
]

const paths =
  names + ["a/a", "a/b", "b/a", "ab/a", "a/a/b", "a/b/a", "b/a/b", "a/b/a/b", "a/a/a/b", "é/]"]

fn expect_as_in_library(text: Str) {
  (own, library) = (Pattern.parse(text), GitPattern.parse(text))
  expect (text, own is none) == (text, library is none)

  (some(pattern), some(judge)) = (own, library) else return
  for is_folder in [false, true] {
    expect (text, paths.filter(path => pattern.matches(path, is_folder)))
      == (text, paths.filter(path => judge.matches(path, is_folder)))
  }
}

// Returns every text of up to this many pieces.
fn texts(pieces: [Str], count: Size) -> List<Text> {
  if count == 0 { return [""] }
  [""] + texts(pieces, count - 1).flat_map(start => pieces.map(piece => "{start}{piece}"))
}

test "every short pattern is read as the library reads it" {
  for text in texts(["a", "b", "/", "*", "**", "?", `\`, "!", "[a/]"], 4) {
    expect_as_in_library(text)
  }
}

test "and so is every short set" {
  for text in texts(["a", "5", "-", "]", "[", ":", "!", "^", `\`, "[:digit:]", "é"], 4) {
    expect_as_in_library("[{text}]")
  }
}

table Piece | text: Str {
  a         | "a"
  b         | "b"
  slash     | "/"
  star      | "*"
  folders   | "**/"
  one       | "?"
}

test "and any longer pattern" (pieces: List<Piece>, text: Text) {
  expect_as_in_library(pieces.map(piece => piece.text).join(""))
  expect_as_in_library(text)
}

fn matches(text: [u8], path: [u8]) -> Bool? { Pattern.parse(text)?.matches(path, false) }

test "any name is matched by itself if each byte is escaped, and by as many ? as it has bytes" (
  bytes: List<u8>,
) {
  name = bytes.filter(byte => byte != '/') + ['a']
  expect matches(name.flat_map(byte => ['\\', byte]), name) == true
  expect matches("?".repeat(name.size), name) == true
  expect matches("?".repeat(name.size + each(-1, 1)), name) != true
}

test "many stars take no long search" {
  expect matches("*a".repeat(50) + "b", "a".repeat(255)) == false
  expect matches("**/a/".repeat(50) + "b", "a/".repeat(255) + "a") == false
}
