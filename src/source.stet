// Counts a source file's lines, and keeps what the later steps need to know about them.
import xxh
import ./cards
import ./customers { Customers }
import ./languages { Language }
import ./scanner { LineKind, Scanner }

// Lines that differ only in their comments and spacing have the same fingerprint.
pub data CodeLine {
  number: Size,
  fingerprint: u64,
  has_word: Bool,  // false for a line of mere punctuation, such as a closing brace
}

// A line of comment without its markers, or a blank one.
pub data HeaderLine {
  text: Text,
  follows_code: Bool = false,  // whether the file's line just above it is code
}

pub spec fn is_in_order(lines: [CodeLine]) -> Bool {
  every later in 0..lines.size {
    every at in 0..later { lines[at].number < lines[later].number }
  }
}

pub spec fn lines_numbered(lines: [CodeLine], numbers: [Size]) -> [CodeLine] {
  lines.filter(line => numbers.has(line.number))
}

pub spec fn are_same_lines(a: [CodeLine], b: [CodeLine]) -> Bool {
  a.size == b.size and every at in 0..a.size { a[at].number == b[at].number }
}

pub type Source {
  pub readonly language: Language,
  pub readonly blank: Size = 0,
  pub readonly comment: Size = 0,
  // The lines of code apart from customers' names, so it makes no difference whose name one has.
  pub readonly code: List<CodeLine> = [],
  // The same lines as written. To save time and memory, it's left empty if none has a name.
  written: List<CodeLine> = [],
  // The position of a customer's name, once for each line of code that has it.
  pub readonly mentions: List<Size> = [],
  // The lines of comment at the top of the file.
  pub readonly header: List<HeaderLine> = [],
}
  // No two lines have one number, and no number is outside the file.
  claim is_in_order(@code)
  claim every line in @code { 1 <= line.number <= @blank + @comment + @code.size }
  claim @written.is_empty() or are_same_lines(@written, @code)

// A header may come after a line or two such as `<?php` or `package pay`. It has room for a license
// and a notice, and any comments past that are taken to be documentation.
const max_code_lines_before_header = 2
const max_header_lines = 50

pub fn Source.new(
  language: Language,
  lines: [[u8]],
  named: Customers = customers.nobody,
) -> Source {
  // Every line is counted, as exactly one kind.
  claim result.blank + result.comment + result.code.size == lines.size
  claim result.language == language

  has_margins = language is :cobol and cards.is_fixed_format(lines)
  var source = Source { language }, scanner = Scanner()
  for index, line in lines {
    invariant if named.names.is_empty() {
      source.written.is_empty()
    } else {
      are_same_lines(source.written, source.code)
    }

    text = if has_margins { cards.inside_margins(line) } else { line }
    kind = if index == 0 and names_interpreter(line) {
      LineKind.comment
    } else {
      scanner.scan(language.syntax, text, below: lines[index + 1..])
    }

    match kind {
      :blank => source.blank += 1
      :comment => source.comment += 1
      :code => {
        var code = code_line(index + 1, scanner.code)
        if not named.names.is_empty() { source.written.push(code) }
        if named.mask(scanner.code) is some(masked) {
          code.fingerprint = xxh.xxh64(masked.text)
          source.mentions.extend(masked.customers)
        }

        source.code.push(code)
      }
    }

    is_near_top = index < max_header_lines and source.code.size <= max_code_lines_before_header
    if is_near_top and kind is not :code {
      follows_code = source.code.last()?.number == index
      source.header.push(HeaderLine { text: scanner.comment.trim().utf8_lossy(), follows_code })
    }
  }

  if source.mentions.is_empty() { source.written = [] }
  source
}

pub fn Source.has_customers(self) -> Bool { not @written.is_empty() }

pub fn Source.as_written(self) -> [CodeLine] {
  if @has_customers() { @written } else { @code }
}

// Returns what reading the file would have given if no customers had been named.
pub fn Source.without_customers(self) -> Source {
  Source {
    language: @language,
    blank: @blank,
    comment: @comment,
    code: @as_written(),
    header: @header,
  }
}

// It takes a path, since Rust's attributes begin with #! too.
fn names_interpreter(line: [u8]) -> Bool {
  line.strip_prefix("#!") is some(command) and command.trim_start().starts_with("/")
}

fn code_line(number: Size, code: [u8]) -> CodeLine {
  has_word = code.any(byte => byte.is_letter() or byte.is_digit() or byte >= 0x80)
  CodeLine { number, fingerprint: xxh.xxh64(code), has_word }
}
