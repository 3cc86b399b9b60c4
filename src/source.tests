import ./encoding
import ./helpers { read }

fn fingerprints(language: Language, text: Str) -> List<u64> {
  read(language, text).code.map(line => line.fingerprint)
}

test "lines are counted by kind, and code keeps its line numbers" {
  source = read(:c, "// a\n\nint f() \{\n  /* b */\n}")
  expect (source.blank, source.comment) == (1, 2)
  expect source.code.map(line => (line.number, line.has_word)) == [(3, true), (5, false)]
}

test "comments, spacing and line endings don't make lines differ, but a string's spaces do" {
  expect fingerprints(:c, "a = b + 1;\n") == fingerprints(:c, "\ta=b /* c */ +1; // d\r\n")
  expect fingerprints(:c, `a = "b c";`) != fingerprints(:c, `a = "bc";`)
}

test "the header ends at the third line of code" {
  header = read(:php, "<?php\n/* a\n\n b */\nc();\n// d\ne();\n// f").header
  expect header.map(line => copy line.text) == ["a", "", "b", "d"]
  expect header.map(line => line.follows_code) == [true, false, false, true]
}

test "a comment that shares its line with code is no part of the header" {
  expect read(:php, "<?php // a\n// b\n/* c */ d();").header
    == [HeaderLine { text: "b", follows_code: true }]
}

expect read(:javascript, "#!/usr/bin/env node\na()").comment == 1

test "a #! line adds one comment to any script, and nothing else" (text: Text) {
  for language in Language.all.filter(each => not each.interpreters.is_empty()) {
    plain = read(language, "\n{text}")
    script = read(language, "#!/usr/bin/env a\n{text}")
    expect script.code == plain.code and script.header == plain.header
    expect script.comment == plain.comment + 1
  }
}

expect read(:rust, "#![no_std]").code.size == 1

test "a long opening comment isn't all header" {
  expect read(:shell, "# a\n".repeat(60)).header.size == 50
}

test "the margins of fixed-format COBOL aren't code" {
  labeled = "000300     MOVE A TO B.".pad_end(72) + "PAY001"
  source = read(:cobol, "000100* PAY\r\n000200\r\n{labeled}\r\n")
  expect (source.blank, source.comment, source.code.size) == (1, 1, 1)
  expect fingerprints(:cobol, labeled) == fingerprints(:cobol, "CHG001     MOVE A TO B.")
}

test "a compiler's directive doesn't take the margins off the rest of a program" {
  source = read(:cobol, "CBL APOST,NOSEQ\n000100* PAY\n000200     GOBACK.\n")
  expect (source.comment, source.code.size) == (1, 2)
}

test "a line that's indented by a tab doesn't either" {
  source = read(:cobol, "000100* PAY\n\t\tGOBACK.\n")
  expect (source.comment, source.code.size) == (1, 1)
}

test "a card's columns are characters, and not bytes" {
  card = "000100     MOVE 'Gebühr' TO B.".pad_end(72)
  expect fingerprints(:cobol, "{card}ACME0001") == fingerprints(:cobol, "{card}BETA0001")
}

expect fingerprints(:cobol, "01 A.\n\t05 B PIC X.") == fingerprints(:c, "01 A.\n05 B PIC X.")

test "free-format COBOL has no margins" {
  source = read(:cobol, "IDENTIFICATION DIVISION.\nMAIN.\n*> PAY")
  expect (source.blank, source.comment, source.code.size) == (0, 1, 2)
}

table Statement | indicator: Str | text: Str {
  comment       | "*"            | " PAY THE FEE"
  new_page      | "/"            | ""
  empty         | " "            | ""
  paragraph     | " "            | "MAIN."
  move          | " "            | "    MOVE A TO B."
  accented      | " "            | "    MOVE 'Gebühr' TO B."
  cyrillic      | " "            | "    MOVE 'Платёж по счёту за обслуживание' TO B."
  full_width    | " "            | "    COMPUTE TOTAL-OF-ALL-FEES = FEE-FOR-THE-ACCOUNT + CHARGES-1."
}

table Margin | text: Str {
  numbered   | "000200"
  empty      | "      "
  tagged     | "CHG001"
  accented   | "ÄND001"
}

data Card { margin: Margin, statement: Statement, is_labeled: Bool }

fn Card.text(self) -> Text {
  text = "{@margin.text}{@statement.indicator}{@statement.text}"
  if @is_labeled { "{text.pad_end(72)}PAY00001" } else { text }
}

// Code that's found among cards, but isn't laid out as one.
const strays: List<Text> = ["CBL APOST,NOSEQ", "PROCESS DYNAM", "-INC  PAYREC", "\tMOVE1 TO B."]

// Returns the fingerprints that the lines would have with no margins to remove.
fn plain_fingerprints(lines: [Text]) -> List<u64> { fingerprints(:c, lines.join("\n")) }

test "a program on cards is read as just its statements" (cards: List<Card>, position: u8) {
  stray = each(strays)
  var lines = cards.map(card => card.text())
  var code = cards.map(card => {
    if card.statement.indicator == " " { copy card.statement.text } else { "" }
  })

  at = Int(position) % (cards.size + 1)
  lines.insert(at, stray)
  code.insert(at, stray)
  expect fingerprints(:cobol, "000100* PAY\n{lines.join("\n")}") == plain_fingerprints(code)
}

type Indent = Int where 0 <= it <= 12

test "a free-format program loses none of its text" (statements: List<(Indent, Statement)>) {
  lines = ["IDENTIFICATION DIVISION."]
    + statements.map(((indent, statement)) => " ".repeat(indent) + statement.text.trim())

  banners = "*>********\n      *> PAY\n".repeat(3)
  expect fingerprints(:cobol, banners + lines.join("\n")) == plain_fingerprints(lines)
}

test "any bytes can be read as any language" (language: Language, bytes: List<u8>) {
  text = encoding.decode(bytes)
  lines = encoding.split_lines(text)
  source = Source(language, lines)
  expect source.blank + source.comment + source.code.size == lines.size
}
