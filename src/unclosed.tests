// A /* that nothing closes is code in the languages that pages are written in.
import ./helpers { read }
import ./languages { Language }

const page_languages: List<Language> = [:php, :javascript, :typescript, :vue]

table Piece   | text: Str | opens: Bool {
  word        | "a"       | false
  equals      | "="       | false
  opening     | "/*"      | true
  path        | "/*.md"   | true
  overlapping | "/*/"     | true
  closing     | "*/"      | false
  slashes     | "//"      | false
  string      | `"// /*"` | false
  new_line    | "\n"      | false
}

fn spell(pieces: [Piece]) -> Text { pieces.map(piece => piece.text).join(" ") }

// Returns the pieces that are outside the comments, and every line's end.
fn without_comments(pieces: [Piece]) -> List<Piece> {
  var kept = List<Piece>(), is_in_block = false, is_after_slashes = false
  for at, piece in pieces {
    if piece is :new_line {
      is_after_slashes = false
      kept.push(piece)
    } else if is_in_block {
      is_in_block = not piece.text.contains("*/")
    } else if is_after_slashes or piece is :slashes {
      is_after_slashes = true
    } else if piece.opens and spell(pieces[at + 1..]).contains("*/") {
      is_in_block = true
    } else {
      kept.push(piece)
    }
  }

  kept
}

test "a page's code is all that's outside its closed comments" (pieces: List<Piece>) {
  // Ada has the same strings and none of these comments, so it takes all that's left for code.
  expected = read(:ada, spell(without_comments(pieces))).code
  for language in page_languages { expect read(language, spell(pieces)).code == expected }
}

test "in the other languages, a comment that nothing closes runs to the end of the file" {
  for language in Language.all.filter(each => not page_languages.has(each)) {
    expect read(language, " /* a\nb").comment == read(language, " /* a\nb */").comment
  }

  expect read(:vue, "<!-- a\nb").comment == 2
}
