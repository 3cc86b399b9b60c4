// What the tests of reading a file have in common.
import ./encoding
import ./languages { Language }
import ./markers { Syntax }
import ./scanner { LineKind, Scanner }
import ./source { Source }

pub fn read(language: Language, text: Str) -> Source {
  Source(language, encoding.split_lines(text))
}

// What the scanner found on one line.
pub data Scanned { kind: LineKind, code: Text, comment: Text }

// Scans the lines as a whole file.
pub fn scan(syntax: Syntax, lines: [Str]) -> List<Scanned> {
  scan_bytes(syntax, lines.map(line => line.bytes))
}

pub fn scan_bytes(syntax: Syntax, lines: [[u8]]) -> List<Scanned> {
  var scanner = Scanner()
  List.filled_by(lines.size, at => {
    kind = scanner.scan(syntax, lines[at], below: lines[at + 1..])
    Scanned { kind, code: scanner.code.utf8_lossy(), comment: scanner.comment.utf8_lossy() }
  })
}

// Each bit of `capitals` puts one letter of the word in upper case.
pub fn with_capitals(word: Str, capitals: u16) -> Text {
  var text = ""
  for at, letter in word.bytes {
    text.push(if (capitals >> at) & 1 == 1 { letter.upper_ascii() } else { letter })
  }

  text
}
