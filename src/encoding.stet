// Turns a file's bytes into lines. Any encoding that extends ASCII will do, and so will UTF-16 if
// it has a byte-order mark.

const utf8_mark: [u8; 3] = [0xef, 0xbb, 0xbf]
const utf16_little_mark: [u8; 2] = [0xff, 0xfe]
const utf16_big_mark: [u8; 2] = [0xfe, 0xff]

fn is_utf16(start: [u8]) -> Bool {
  start.starts_with(utf16_little_mark) or start.starts_with(utf16_big_mark)
}

// Returns whether `part` of the file that begins with `start` has a NUL character. In UTF-16, two
// neighboring characters can have two zero bytes between them, but never three.
pub fn is_binary(start: [u8], part: [u8]) -> Bool {
  if is_utf16(start) { part.contains([0, 0, 0]) } else { part.has(0) }
}

const ebcdic_space: u8 = 0x40

// A mainframe's file has its own spaces and none of ASCII's. A transfer may have given it line
// feeds, but fewer than it has spaces.
pub fn is_ebcdic(text: [u8]) -> Bool {
  not text.has(' ')
    and text.count(byte => byte == ebcdic_space) > text.count(byte => byte == '\n')
    and text.utf8() is none
}

// Removes any byte-order mark, and converts UTF-16 to UTF-8.
pub fn decode(take bytes: List<u8>) -> List<u8> {
  if bytes.starts_with(utf8_mark) { bytes.remove_range(0, utf8_mark.size) }
  if not is_utf16(bytes) { return bytes }

  is_big = bytes.starts_with(utf16_big_mark)
  units = bytes[2..].chunks(2).map(pair => {
    unit = if is_big { pair.be16(0) } else { pair.le16(0) }
    unit else replacement_character  // The file ends in the middle of a character.
  })

  Text.from_utf16(units).into_bytes()
}

const replacement_character: u16 = 0xfffd

// What EBCDIC's line ending becomes when it's converted to UTF-8.
const nel = "\u{85}"

// An LF that's the file's last character says nothing of how its other lines end.
fn line_ending(text: [u8]) -> Str {
  body = text.strip_suffix("\n") else text
  if body.has('\n') { "\n" } else if body.has('\r') { "\r" } else { nel }
}

// A last line counts even if nothing ends it. An LF may end it, alone or after the others' ending.
pub fn split_lines(text: [u8]) -> List<[u8]> {
  if text.is_empty() { return [] }

  body = text.strip_suffix("\n") else text
  ending = line_ending(text)
  if ending == "\n" { return body.split('\n').list() }
  (body.strip_suffix(ending) else body).split_bytes(ending)
}

// Whether the start of a file has a NEL, or the first byte of one, and nothing that rules it out.
pub fn may_have_nel_endings(start: [u8]) -> Bool { line_ending(start) == nel and start.has(nel[0]) }

fn lines_of(bytes: [u8]) -> List<Text> {
  text = decode(copy bytes)
  split_lines(text).map(line => line.utf8_lossy())
}

expect lines_of("").is_empty()
expect lines_of(each("a\n\nb", "a\n\nb\n", "a\r\rb\r", "\u{feff}a\n\nb")) == ["a", "", "b"]
expect lines_of([0xff, 0xfe, 'a', 0, '\n', 0, 0xe9, 0]) == ["a", "é"]
expect lines_of([0xfe, 0xff, 0, 'a', 0]) == ["a\u{fffd}"]

expect is_binary("ab", ['a', 0])
expect not is_binary(utf16_little_mark, ['a', 0, 0, 1])
expect is_binary(utf16_little_mark, ['a', 0, 0, 0])

expect is_ebcdic([0xc7, 0xd6, 0x40, 0xe3, 0xd6, 0x25])
expect not is_ebcdic(each("", "@é"))
expect not is_ebcdic(['@', 0xe9, '\n'])
