// Recognizes files that a program wrote.
import ./entries { folders_above, file_name, printable }

const name_endings: List<Text> = [
  ".min.js", ".min.css", ".bundle.js", ".pb.go", ".pb.cc", ".pb.h", "_pb2.py", "_pb2_grpc.py",
  ".designer.cs", ".designer.vb", ".g.cs", ".generated.cs", ".generated.ts", ".g.dart",
  ".freezed.dart", ".tab.c", ".tab.h", ".yy.c",
]

const folder_names: List<Text> = [
  "generated", "__generated__", "generated-sources", "generated-test-sources",
]

// In lower case, with spaces for hyphens. A sentence that begins in one of these ways is about the
// file, but the same words further on may be about anything, as in "The key is generated by".
const openings: List<Text> = [
  "@generated",
  "auto generated",
  "autogenerated",
  "automatically generated",
  "machine generated",
  "generated by",
  "generated from",
  "generated automatically",
  "generated code",
  "generated file",
  "code generated",
  "file generated",
  "this is a generated",
  "this is an auto generated",
  "this is an autogenerated",
  "this is an automatically generated",
  "a bison parser, made by",
] + statements()

fn statements() -> List<Text> {
  var all = List<Text>()
  for subject in ["file", "code", "class"] {
    for verb in ["is", "was", "has been"] {
      for how in ["", "auto", "auto ", "automatically ", "machine "] {
        all.push("this {subject} {verb} {how}generated")
      }
    }
  }

  all
}

// Eclipse writes this in the empty methods that a person then fills in.
const stub = "auto generated method stub"

const decoration = ascii_set(" \t*/#!<-=")

// A label is one of these words, in any case, followed at once by one of the marks.
const label_words: List<Text> = ["note", "notice", "warning", "caution", "attention", "important"]
const label_marks = ascii_set(":!")

// Returns why the file is taken to be generated, or none if it isn't.
pub fn reason(path: Str, header: [Text]) -> Text? {
  if notice_in(header) is some(line) { return "the header says \"{printable(line)}\"" }

  name = file_name(path).lower_ascii()
  if name_endings.first_where(ending => name.ends_with(ending)) is some(ending) {
    return "the name ends in {ending}"
  }

  folder =
    try folders_above(path).first_where(each => { folder_names.has(file_name(each).lower_ascii()) })

  "in {folder}/, a folder for generated code"
}

// Returns the line of the header that says that the file is generated.
fn notice_in(header: [Text]) -> Text? {
  forbids_edits = header.any(line => line.lower_ascii().contains("do not edit"))
  var follows_sentence = true
  for decorated in header {
    // Labels come off first, since the mark of a lone "WARNING!" would be trimmed as decoration.
    var unlabeled: Str = decorated
    while after_label(unlabeled) is some(rest) {
      unlabeled = rest
      follows_sentence = true
    }

    line = unlabeled.trim_chars(decoration)
    words = line.lower_ascii().replace("-", " ")
    begins_sentence = follows_sentence or not (line.get(0) is some('a'..='z'))
    opens_notice =
      begins_sentence and openings.any(each => words.starts_with(each)) and words != stub
    if opens_notice or (forbids_edits and words.contains("generated")) {
      return decorated.trim_chars(decoration)
    }

    follows_sentence = line.is_empty() or line.ends_with(".")
  }

  none
}

// Returns what follows the label that the line begins with, or none if it has no label.
fn after_label(line: Str) -> Str? {
  text = line.trim_start_chars(decoration)
  mark = try text.bytes.find_in(label_marks)
  if not label_words.any(word => text[..mark].equals_no_case_ascii(word)) { return none }
  text[mark + 1..].trim_start()
}
