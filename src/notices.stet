// Finds a generator's notice in a file's header. That's a sentence with one of the openings below,
// or else the pair "do not edit" and "generated", wherever they stand.
import unicode
import ./sentences { decoration, last_char, starts_in_lower_case }
import ./source { HeaderLine }

// In lower case, with spaces for hyphens. A sentence that begins in one of these ways is about the
// file, but the same words further on may be about anything, as in "The key is generated by".
const openings: List<Text> = [
  "@generated",
  "auto generated",
  "autogenerated",
  "automatically generated",
  "machine generated",
  "generated by",
  "generated from",
  "generated automatically",
  "generated code",
  "generated file",
  "code generated",
  "file generated",
  "this is a generated",
  "this is an auto generated",
  "this is an autogenerated",
  "this is an automatically generated",
  "a bison parser, made by",
] + statements()

fn statements() -> List<Text> {
  var all = List<Text>()
  for subject in ["file", "code", "class"] {
    for verb in ["is", "was", "has been"] {
      for how in ["", "auto", "auto ", "automatically ", "machine "] {
        all.push("this {subject} {verb} {how}generated")
      }
    }
  }

  all
}

// Eclipse writes this in the empty methods that a person then fills in.
const stub = "auto generated method stub"

// The two halves of a notice that may be anywhere in the header. Any other words after "do not
// edit" may name a part of the file, as in "do not edit the rates".
const prohibition = "do not edit"
const prohibition_ends: List<Text> = ["this file", "below", "by hand", "manually", "directly"]
const generated_words: List<Text> = ["generated", "autogenerated", "regenerated"]

// Returns the first line of the header that says that the file is generated.
pub fn find(header: [HeaderLine]) -> Text? {
  is_read_only = header.any(line => forbids_edits(line.text))
  for at, line in header {
    completes_pair = is_read_only and says_generated(line.text)
    if completes_pair or sentences.beginning_on(header, at).any(has_opening) {
      return line.text.trim_chars(decoration)
    }
  }

  none
}

fn has_opening(sentence: Str) -> Bool {
  words = sentence.lower_ascii().replace("-", " ")
  words != stub and openings.any(opening => begins_with_words(words, opening))
}

fn begins_with_words(text: Str, words: Str) -> Bool {
  text.strip_prefix(words) is some(rest) and not starts_in_lower_case(rest)
}

fn forbids_edits(line: Str) -> Bool {
  text = line.lower_ascii()
  text.bytes.find_all_bytes(prohibition).any(at => {
    rest = text[at + prohibition.size..].trim_start()
    next = first_char(rest) else return true
    not unicode.is_letter(next) or prohibition_ends.any(end => rest.starts_with(end))
  })
}

// Whether the line has one of the words, and "not" isn't straight before it.
fn says_generated(line: Str) -> Bool {
  text = line.lower_ascii()
  generated_words.any(word => text.bytes.find_all_bytes(word).any(at => {
    (before, after) = (text[..at], text[at + word.size..])
    is_whole = not is_in_word(last_char(before)) and not is_in_word(first_char(after))
    is_whole and not ends_with_not(before.strip_suffix("-") else before.trim_end())
  }))
}

fn ends_with_not(text: Str) -> Bool {
  text.strip_suffix("not") is some(before) and not is_in_word(last_char(before))
}

fn is_in_word(char: Char?) -> Bool {
  char is some(found) and (unicode.is_letter(found) or found.is_digit() or found == '_')
}

fn first_char(text: Str) -> Char? {
  var rest: Str = text
  rest.next_char()
}
