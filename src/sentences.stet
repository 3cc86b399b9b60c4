// Finds where the sentences of a file's header begin.
import unicode
import ./source { HeaderLine }

pub const decoration = ascii_set(" \t*/#!<-=")
const box_edge = ascii_set(" \t*")
const sentence_marks = ascii_set(".!?")
const letters = ascii_set_where(byte => byte.is_letter())

// A label is one of these words, in any case, followed at once by one of the marks.
const label_words: List<Text> = ["note", "notice", "warning", "caution", "attention", "important"]
const label_marks = ascii_set(":!")

// A line is cut into phrases wherever a sentence may begin. `text` has no label or decoration, so
// it's empty for a blank line, or for the start of `//! Pay`.
data Phrase { text: Str, has_label: Bool }

// Returns the sentences that begin on the header's line `at`, as far as they go on that line.
// Each phrase begins one, with two exceptions. A line in capitals may run on from the one above,
// and a phrase in lower case needs a label or the end of a sentence before it.
pub fn beginning_on(header: [HeaderLine], at: Size) -> List<Str> {
  line = header[at]
  above: Str = if at == 0 { "" } else { header[at - 1].text }
  phrases = phrases_of(line.text)
  first = phrases.find_where(phrase => not phrase.text.is_empty())

  var sentences = List<Str>()
  for index, phrase in phrases {
    begins_sentence = if phrase.text.is_empty() {
      false
    } else if index == first and runs_on_in_capitals(above, line) {
      false
    } else if phrase.has_label or not starts_in_lower_case(phrase.text) {
      true
    } else {
      ends_sentence(if index == 0 { last_phrase_of(above) } else { phrases[index - 1] })
    }

    if begins_sentence { sentences.push(phrase.text) }
  }

  sentences
}

fn ends_sentence(phrase: Phrase) -> Bool { phrase.text.is_empty() or phrase.text.ends_with(".") }

// Whether the line goes on with the sentence above it, where their case can't show that.
fn runs_on_in_capitals(above: Str, line: HeaderLine) -> Bool {
  if line.follows_code or not (is_all_capitals(above) and is_all_capitals(line.text)) {
    return false
  }

  last = last_char(above.trim_end_chars(box_edge)) else return false
  start = line.text.trim_start_chars(decoration)
  (unicode.is_letter(last) or last == ',')
    and not (start.starts_with("THIS") or start.starts_with("@"))
    and after_label(line.text) is none
}

// A word in lower case begins no phrase inside a line, as after "etc.", unless it's a label.
fn phrases_of(line: Str) -> List<Phrase> {
  var phrases = List<Phrase>(), start = 0
  for at in 1..line.size {
    if line[at] != ' ' or not sentence_marks.has(line[at - 1]) { continue }

    rest = line[at..].trim_start()
    if not starts_in_lower_case(rest) or after_label(rest) is not none {
      phrases.push(Phrase(line[start..at]))
      start = line.size - rest.size
    }
  }

  phrases.push(Phrase(line[start..]))
  phrases
}

fn last_phrase_of(line: Str) -> Phrase {
  phrases_of(line).last() else panic("every line has a phrase")
}

// Labels come off first, since the mark of a lone "WARNING!" would be trimmed as decoration.
fn Phrase.new(text: Str) -> Phrase {
  var unlabeled: Str = text
  while after_label(unlabeled) is some(rest) { unlabeled = rest }
  Phrase { text: unlabeled.trim_chars(decoration), has_label: unlabeled.size < text.size }
}

// Returns what follows the label that the text begins with, or none if it has no label.
fn after_label(text: Str) -> Str? {
  start = text.trim_start_chars(decoration)
  mark = start.bytes.skip(0, letters)
  if not label_marks.has(try start.get(mark)) { return none }
  if not label_words.any(word => start[..mark].equals_no_case_ascii(word)) { return none }
  start[mark + 1..].trim_start()
}

pub fn starts_in_lower_case(text: Str) -> Bool { text.get(0) is some('a'..='z') }

fn is_all_capitals(line: Str) -> Bool {
  not line.bytes.any(byte => byte is 'a'..='z') and line.bytes.any(byte => byte is 'A'..='Z')
}

pub fn last_char(text: Str) -> Char? {
  var rest: Str = text
  rest.next_back()
}
