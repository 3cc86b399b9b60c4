// What was found under each name in the delivery.
import codec
import system
import ./languages { Language }
import ./licenses { License }
import ./source { CodeLine, Source }

// `path` is relative to the delivery's top, and has the names' own bytes. `printable` shows it.
pub data Entry { path: List<u8>, content: Content, file: FileId? = none }

// Entries with the same id are hard links to one file, or reach it through a second mount.
pub data FileId { device: Int, inode: Int }

pub type Content = source(Source) | omitted(Omission)

// Why an entry is in no total.
pub type Omission =
  | unrecognized
  | binary
  | license(License)
  | history
  | special
  | symbolic_link(target: Text)
  | excluded(option: Text)
  | extra_link(of: List<u8>)
  | disputed_language(other_link: List<u8>)
  | unreadable(cause: Text)

pub fn Omission.reason(self) -> Text {
  match self {
    :unrecognized => "not in a known language"
    :binary => "binary data"
    :license(license) => "the {license.title} license"
    :history => "version control's own folder"
    :special => "a pipe, socket or device"
    :symbolic_link(target) => "symbolic link to {target}"
    :excluded(option) => "excluded by {option}"
    :extra_link(chosen) => "hard link to {printable(chosen)}"
    :disputed_language(other) =>
      "hard link to {printable(other)}, which isn't named as the same language"
    :unreadable(cause) => "COULD NOT BE READ: {cause}"
  }
}

pub fn Entry.language(self) -> Language? {
  if @content is :source(source) { source.language } else { none }
}

pub fn Entry.code(self) -> [CodeLine] {
  if @content is :source(source) { source.code } else { [] }
}

pub fn Entry.as_written(self) -> [CodeLine] {
  if @content is :source(source) { source.as_written() } else { [] }
}

pub fn Entry.is_excluded(self) -> Bool { @content is :omitted(:excluded(_)) }

pub fn Entry.has_customers(self) -> Bool { @content is :source(source) and source.has_customers() }

pub fn Entry.without_customers(self) -> Entry {
  :source(source) = @content else return self
  Entry { path: @path, content: :source(source.without_customers()), file: @file }
}

pub fn file_name(path: [u8]) -> [u8] {
  (whole, after_slash) = path.cut_last('/')
  after_slash else whole
}

// Returns the paths of the folders that hold `path`, outermost first, apart from the top.
pub fn folders_above(path: [u8]) -> List<[u8]> {
  var folders = List<[u8]>()
  for at, byte in path {
    if byte == '/' { folders.push(path[..at]) }
  }

  folders
}

// The supplier chose the names, so none may forge a line of the report or pass for another. Control
// characters, bytes that aren't UTF-8 and backslashes are written as escapes such as \x0a.
pub fn printable(name: [u8]) -> Text {
  if name.all(byte => byte is ' '..='~' and byte != '\\') { return name.utf8_lossy() }

  var text = ""
  for char in system.decode_file_name(name).chars {
    if char.is_unsafe_to_print() or char == '\\' {
      for byte in system.raw_name_bytes("{char}") { text.add("\\x{codec.hex([byte])}") }
    } else {
      text.push_char(char)
    }
  }

  text
}

expect file_name(each("a.c", "b/c/a.c")) == "a.c".bytes
expect folders_above("a/b/c.c") == ["a".bytes, "a/b".bytes]
expect printable("é a/b.c") == "é a/b.c"
expect printable(['a', '\n', 0xff, '\\']) == `a\x0a\xff\x5c`
