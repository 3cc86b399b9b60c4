// Finds a generator's notice in a file's header.
import unicode
import ./source { HeaderLine }

// In lower case, with spaces for hyphens. A sentence that begins in one of these ways is about the
// file, but the same words further on may be about anything, as in "The key is generated by".
const openings: List<Text> = [
  "@generated",
  "auto generated",
  "autogenerated",
  "automatically generated",
  "machine generated",
  "generated by",
  "generated from",
  "generated automatically",
  "generated code",
  "generated file",
  "code generated",
  "file generated",
  "this is a generated",
  "this is an auto generated",
  "this is an autogenerated",
  "this is an automatically generated",
  "a bison parser, made by",
] + statements()

fn statements() -> List<Text> {
  var all = List<Text>()
  for subject in ["file", "code", "class"] {
    for verb in ["is", "was", "has been"] {
      for how in ["", "auto", "auto ", "automatically ", "machine "] {
        all.push("this {subject} {verb} {how}generated")
      }
    }
  }

  all
}

// Eclipse writes this in the empty methods that a person then fills in.
const stub = "auto generated method stub"

// The two halves of a notice that may be anywhere in the header. Any other words after "do not
// edit" may name a part of the file, as in "do not edit the rates".
const prohibition = "do not edit"
const prohibition_ends: List<Text> = ["this file", "below", "by hand", "manually", "directly"]
const generated_words: List<Text> = ["generated", "autogenerated", "regenerated"]

const decoration = ascii_set(" \t*/#!<-=")
const box_edge = ascii_set(" \t*")
const sentence_marks = ascii_set(".!?")
const letters = ascii_set_where(byte => byte.is_letter())

// A label is one of these words, in any case, followed at once by one of the marks.
const label_words: List<Text> = ["note", "notice", "warning", "caution", "attention", "important"]
const label_marks = ascii_set(":!")

// Returns the line of the header that says that the file is generated.
pub fn find(header: [HeaderLine]) -> Text? {
  is_read_only = header.any(line => forbids_edits(line.text))
  var follows_sentence = true
  for at, line in header {
    if is_read_only and says_generated(line.text) { return line.text.trim_chars(decoration) }

    var runs_on =
      at > 0 and not line.follows_code and runs_on_in_capitals(header[at - 1].text, line.text)
    for part in split_sentences(line.text) {
      // Labels come off first, since the mark of a lone "WARNING!" would be trimmed as decoration.
      var unlabeled: Str = part
      while after_label(unlabeled) is some(rest) {
        unlabeled = rest
        follows_sentence = true
      }

      text = unlabeled.trim_chars(decoration)
      words = text.lower_ascii().replace("-", " ")
      begins_sentence = not runs_on and (follows_sentence or not is_lower_case(text))
      if begins_sentence
          and openings.any(each => begins_with_words(words, each))
          and words != stub {
        return line.text.trim_chars(decoration)
      }

      follows_sentence = text.is_empty() or text.ends_with(".")
      if not text.is_empty() { runs_on = false }  // Decoration, as in `//! `, is a part of its own.
    }
  }

  none
}

fn forbids_edits(line: Str) -> Bool {
  text = line.lower_ascii()
  text.bytes.find_all_bytes(prohibition).any(at => {
    rest = text[at + prohibition.size..].trim_start()
    next = first_char(rest) else return true
    not unicode.is_letter(next) or prohibition_ends.any(end => rest.starts_with(end))
  })
}

// Whether the line has one of the words, and "not" isn't straight before it.
fn says_generated(line: Str) -> Bool {
  text = line.lower_ascii()
  generated_words.any(word => text.bytes.find_all_bytes(word).any(at => {
    (before, after) = (text[..at], text[at + word.size..])
    is_whole = not is_in_word(last_char(before)) and not is_in_word(first_char(after))
    is_whole and not ends_with_not(before.strip_suffix("-") else before.trim_end())
  }))
}

fn ends_with_not(text: Str) -> Bool {
  text.strip_suffix("not") is some(before) and not is_in_word(last_char(before))
}

fn is_in_word(char: Char?) -> Bool {
  char is some(found) and (unicode.is_letter(found) or found.is_digit() or found == '_')
}

// Whether the line goes on with the sentence above it, where their case can't show that.
fn runs_on_in_capitals(above: Str, line: Str) -> Bool {
  if not (is_in_capitals(above) and is_in_capitals(line)) { return false }

  last = last_char(above.trim_end_chars(box_edge)) else return false
  start = line.trim_start_chars(decoration)
  (unicode.is_letter(last) or last == ',')
    and not (start.starts_with("THIS") or start.starts_with("@"))
    and after_label(line) is none
}

fn is_in_capitals(line: Str) -> Bool {
  not line.bytes.any(byte => byte is 'a'..='z') and line.bytes.any(byte => byte is 'A'..='Z')
}

fn first_char(text: Str) -> Char? {
  var rest: Str = text
  rest.next_char()
}

fn last_char(text: Str) -> Char? {
  var rest: Str = text
  rest.next_back()
}

// A word in lower case begins no sentence inside a line, as after "etc.", unless it's a label.
fn split_sentences(line: Str) -> List<Str> {
  var parts = List<Str>(), start = 0
  for at in 1..line.size {
    if line[at] != ' ' or not sentence_marks.has(line[at - 1]) { continue }

    rest = line[at..].trim_start()
    if not is_lower_case(rest) or after_label(rest) is not none {
      parts.push(line[start..at])
      start = line.size - rest.size
    }
  }

  parts.push(line[start..])
  parts
}

fn begins_with_words(text: Str, words: Str) -> Bool {
  text.strip_prefix(words) is some(rest) and not is_lower_case(rest)
}

fn is_lower_case(text: Str) -> Bool { text.get(0) is some('a'..='z') }

// Returns what follows the label that the line begins with, or none if it has no label.
fn after_label(line: Str) -> Str? {
  text = line.trim_start_chars(decoration)
  mark = text.bytes.skip(0, letters)
  if not label_marks.has(try text.get(mark)) { return none }
  if not label_words.any(word => text[..mark].equals_no_case_ascii(word)) { return none }
  text[mark + 1..].trim_start()
}
