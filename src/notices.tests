import ./entries { printable }
import ./generated { reason }
import ./helpers { with_capitals }
import ./languages { Language }
import ./source { Source }

fn header_of(lines: [Text]) -> List<HeaderLine> { lines.map(text => HeaderLine { text }) }

test "a generator's notice is quoted" {
  notice = each(
    "Code generated by protoc-gen-go. DO NOT EDIT.",
    "This file was generated by the JavaTM Architecture for XML Binding",
    "THIS CLASS HAS BEEN AUTO-GENERATED",
    "@generated",
    "generated by stringer",
  )

  expect reason("a.java", header_of(["Copyright 2020.", "* {notice}"]))
    == "the header says \"{notice}\""
}

expect reason("config.h", header_of(["config.h.  Generated from config.h.in by configure."]))
  is not none

expect reason("a.asm", Source(:assembly, [";; Generated by gcc"]).header) is not none
expect reason("a.cs", header_of(["<auto-generated>"])) is not none
expect reason("a.c", header_of(["Tables were generated for you.", "Do not edit."])) is not none

test "talk of generating isn't a notice" {
  header: List<Text> = each(
    ["The key is generated by the database."],
    ["Checks the statements that are", "generated by the night run."],
    ["Do not edit without asking Ann."],
    ["TODO Auto-generated method stub"],
    ["Auto-generated method stub"],
    ["Generated bytecode is cached here."],
    ["Generated files are written to out/."],
    ["@GeneratedValue ids are handed out here."],
  )

  expect reason("a.java", header_of(header)) is none
}

// Returns the reason that's given for a script that begins with these lines of comment.
fn reason_for(comments: [Text]) -> Text? {
  lines = comments.map(comment => "#{comment}")
  reason("a.sh", Source(:shell, lines.map(line => line.bytes)).header)
}

expect reason_for(["!/bin/sh", " generated by make"]) is not none

type LabelWord = note | notice | warning | caution | attention | important

table Mark    | sign: Str {
  colon       | ":"
  exclamation | "!"
}

table Padding | text: Str {
  nothing     | ""
  space       | " "
  tab         | "\t"
  form_feed   | "\u{c}"
  stars       | " *** "
  shouting    | "!! "
  dashes      | " -- "
}

data Label { word: LabelWord, capitals: u16, mark: Mark, after: Padding }
type Labels = List<Label> where 1 <= it.size <= 3

fn Label.text(self) -> Text {
  "{with_capitals(@word.name, @capitals)}{@mark.sign}{@after.text}"
}

fn spell(labels: Labels) -> Text { labels.map(label => label.text()).join("") }

test "a label never hides a notice, and is quoted with it" (labels: Labels) {
  for notice in openings {
    line = "{spell(labels)}{notice} x"
    expect reason_for(["An unfinished sentence", " * {line}"])
      == "the header says \"{printable(line)}\""
  }
}

// Notices, talk of generating, and lines that change how the lines near them are read.
const wordings: List<Text> = [
  "",
  "A whole sentence.",
  "An unfinished sentence",
  "Do not edit",
  "Generated by make.",
  "generated by the night run",
  "<auto-generated>",
  "the key is generated by the database.",
  "Auto-generated method stub",
  "Auto-generated method stub ***",
  "Returns: generated code",
]

// Whatever is above it, a line that follows an empty one begins a sentence.
test "what follows a label is judged as the start of a sentence" (labels: Labels, any_words: Text) {
  padding = labels[labels.size - 1].after.text
  for words in wordings + [any_words] {
    for other in wordings {
      for (above, below) in [(other, ""), ("", other)] {
        labeled = reason_for([above, "{spell(labels)}{words}", below])
        plain = reason_for([above, "", "{padding}{words}", below])
        expect (labeled is none) == (plain is none)
      }
    }
  }
}

test "nothing else is a label" {
  start = each(
    "Notes:",
    "Footnote:",
    "Please note:",
    "Important note:",
    "TODO:",
    "Note",
    "Note :",
    "Note -",
    ":",
  )
  expect reason_for(["{start} Generated by make."]) is none

  // This one ends a sentence, so only words in lower case can show that it's no label.
  expect reason_for(["Note. generated by make."]) is none
}

test "a notice counts wherever in its line its sentence begins" (labels: Labels) {
  for before in ["config.h.  ", "Copyright A. B. Ltd. ", "Hands off! ", "Why not edit? "] {
    for opening in openings {
      for notice in [opening.upper_ascii(), "{spell(labels)}{opening}"] {
        line = "{before}{notice} x"
        expect reason_for([line]) == "the header says \"{printable(line)}\""
      }
    }
  }
}

test "a notice counts in any comment, however often its marker is repeated" {
  for language in Language.all {
    for marker in language.syntax.markers.filter(each => each.span is :line_comment) {
      // A word such as REM can't be repeated.
      repeats = if marker.place is :first_word { 0 } else { 3 }
      line = "{marker.open}{marker.open.last_bytes(1).repeat(repeats)} Generated by make."
      header = Source(language, [line.bytes, "IDENTIFICATION DIVISION."]).header
      expect (line, reason("a", header) is none) == (line, false)
    }
  }
}

expect reason_for(["note! \u{c}-", "generated by the night run"]) is not none
expect reason_for(["Holds keys, ids, etc. generated by the database."]) is none

type Letter = u8 where 'a' <= it <= 'z'

test "a notice's last word has to be whole" (letter: Letter) {
  for opening in openings {
    expect reason_for(["{opening}{Char(letter)} x"]) is none
    for end in ["", ".", ": x", " x", ">"] { expect reason_for(["{opening}{end}"]) is not none }
  }
}

// How each line of a comment begins and ends.
table Frame | language: Language | open: Str  | close: Str {
  card      | :cobol             | "000100* " | ""
  boxed     | :cobol             | "      * " | "  * *"
  job       | :jcl               | "//* "     | ""
  block     | :pli               | " /* "     | " */"
  doxygen   | :cpp               | "//! "     | ""
  remark    | :batch             | "rem "     | "\t"
}

fn Frame.around(self, words: Str) -> Text { "{@open}{words}{@close}" }

fn Frame.has_notice(self, lines: [Text]) -> Bool {
  reason("a", Source(@language, lines.map(line => line.bytes)).header) is not none
}

table Word | text: Str {
  plain    | "POSTS"
  listed   | "FEES,"
  accented | "CRÉÉ"
  coded    | "2ND"
}

type Prose = List<(Word, Bool)> where 1 <= it.size <= 4

// Returns the lines of a sentence's start, which wraps after each word that says so.
fn wrapped(prose: Prose) -> List<Text> {
  text = prose.map(((word, wraps)) => "{word.text}{if wraps { "\n" } else { " " }}").join("")
  text.trim_end().lines().map(line => copy line)
}

test "wrapping a sentence in capitals makes no notice, but for THIS and @" (
  frame: Frame,
  prose: Prose,
) {
  for opening in openings {
    lines = (wrapped(prose) + ["{opening.upper_ascii()} X."]).map(line => frame.around(line))
    expect (lines, frame.has_notice(lines))
      == (lines, opening.starts_with("this ") or opening.starts_with("@"))
  }
}

test "a notice is still found under capitals, wherever else a sentence begins" (
  frame: Frame,
  prose: Prose,
  labels: Labels,
) {
  start = wrapped(prose).map(line => frame.around(line))
  notice = frame.around("GENERATED BY X")
  for between in ["", "ENDS.", "ENDS:", "V2", "123,", "ENDS in CAPITALS"] {
    expect frame.has_notice(start + [frame.around(between), notice])
  }

  for between in ["", "       PAY", "       PAY {frame.around("A")}"] {
    expect frame.has_notice(start + [between, notice])
  }

  label = spell(labels).upper_ascii()
  for line in ["{label}GENERATED BY X", "ENDS. GENERATED BY X", "GENERATED BY make"] {
    expect frame.has_notice(start + [frame.around(line)])
  }
}

test "a line of code ends no sentence in lower case" {
  expect not Frame.block.has_notice(["/* Keys that are */", "PAY;", "/* generated by us */"])
}

// What may be said of editing, and whether it forbids editing the file.
table Editing | text: Str                        | counts: Bool {
  nothing     | "x"                              | false
  bare        | "do not edit"                    | true
  dashed      | "do not edit - ask ann"          | true
  numbered    | "do not edit 2"                  | true
  file        | "please do not edit  this file"  | true
  below       | "do not edit below this line"    | true
  by_hand     | "do not edit\tby hand"           | true
  manually    | "do not edit manually"           | true
  directly    | "do not edit directly"           | true
  second_time | "do not edit the rates, do not edit this file" | true
  rates       | "do not edit  the rates by hand" | false
  section     | "do not edit this section"       | false
  accented    | "do not edit écritures"          | false
  longer      | "do not editorialize"            | false
}

// What may be said of generating, and whether it has the word. None begins as a notice does.
table Generating | text: Str                           | counts: Bool {
  nothing        | "x"                                 | false
  plain          | "it was generated"                  | true
  automatic      | "it's autogenerated"                | true
  hyphenated     | "it's auto-generated"               | true
  again          | "it's (regenerated) nightly"        | true
  after_knot     | "a knot generated it"               | true
  after_comma    | "like it or not, generated"         | true
  second_time    | "not generated here, but generated" | true
  denied         | "it's not \t generated"             | false
  denied_again   | "(not regenerated)"                 | false
  joined_denial  | "it's not-autogenerated"            | false
  other_word     | "handles degenerated ranges"        | false
  accented       | "it's dégenerated"                  | false
  names          | "sets generated_at, generatedby"    | false
}

type Remark = (Editing, Generating)

test "the pair is a notice just if both of its halves count" (
  remarks: List<Remark>,
  is_loud: Bool,
) {
  lines = remarks.map(((editing, generating)) => {
    line = "{generating.text}; {editing.text}"
    if is_loud { line.upper_ascii() } else { line }
  })

  expected = if remarks.any(((editing, _)) => editing.counts)
      and remarks.find_where(((_, generating)) => generating.counts) is some(first) {
    some("the header says \"{printable(lines[first])}\"")
  } else {
    none
  }

  expect reason_for(lines) == expected
}

test "each half counts as its table says, on a line of its own" {
  for editing in Editing.all {
    for generating in Generating.all {
      expect (editing, generating, reason_for([editing.text, generating.text]) is not none)
        == (editing, generating, editing.counts and generating.counts)
    }
  }
}

test "neither half looks past its own line" {
  expect reason_for(["Do not edit", "the rates, which are not", "generated"]) is not none
}

test "the earlier of the pair and another notice is quoted" {
  (pair, other) = ("It was generated. Do not edit.", "A Bison parser, made by GNU Bison.")
  expect reason_for([pair, other]) == "the header says \"{pair}\""
  expect reason_for([other, pair]) == "the header says \"{other}\""
}
