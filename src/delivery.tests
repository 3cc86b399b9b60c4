import file_details
import system { FakeDisk }

with Fs, Disk, FileInfo, FileControl = FakeDisk.new()

fn write(path: Str, contents: [u8]) { Fs.write_file(path, contents) }

fn listing() -> List<Text> {
  read("top").map(entry => {
    path = printable(entry.path)
    match entry.content {
      :source(source) => "{path}: {source.code.size} of {source.language.title}"
      :omitted(omission) => "{path}: {omission.reason()}"
    }
  })
}

test "every file is listed, in order" {
  write("top/src/a.c", "a;\nb;\n")
  write("top/run", "#!/bin/sh\nrun\n")
  write("top/notes", "hello")
  write("top/film.ts", ['G', 0, 1])
  write("top/a.txt", "#!/bin/sh\n")
  write("top/.git/hooks/a.sh", "run\n")
  expect listing() == [
    ".git: version control's own folder",
    "a.txt: not in a known language",
    "film.ts: binary data",
    "notes: not in a known language",
    "run: 1 of Shell",
    "src/a.c: 2 of C",
  ]
}

test "a script's #! line ends where its other lines do" {
  write("top/a", concat(["#!/usr/bin/perl\r# Geb", [0x9f], "hr\rpay;\n"]))  // in Mac OS Roman
  write("top/b", "#!/bin/unknown\r# Not for sh\rpay\n")
  expect listing() == ["a: 1 of Perl", "b: not in a known language"]
}

// Between them, they reach all that looks at a file's text.
table Line     | text: Str {
  empty        | ""
  interpreter  | "#!/bin/sh"
  unknown      | "#!/bin/unknown"
  mentions_sh  | "exec sh -c Å"
  notice       | "# Generated by make."
  card         | "000100* PAY"
  open_comment | "pay(); /* Pay"
  wrapped      | "Apache"
  rest         | "License */"
}

fn contents(lines: [Text], ending: Str, last_ending: Str) -> List<Content> {
  for name in ["a.c", "a.cbl", "a.py", "run", "LICENSE"] {
    write("top/{name}", lines.join(ending) + last_ending)
  }

  read("top").map(entry => copy entry.content)
}

test "a file is read in the same way whether its lines end with LF or NEL" (
  first: Line,
  rest: List<Line>,
) {
  lines = ([first] + rest).map(line => copy line.text)
  for last_ending in ["\u{85}", "\u{85}\n"] {
    expect contents(lines, "\u{85}", last_ending) == contents(lines, "\n", "\n")
  }
}

test "so is a license whose name runs over two lines" {
  write("top/LICENSE", "Apache\u{85}License\u{85}")
  expect listing() == ["LICENSE: the Apache license"]
}

test "the whole of a script decides whether NEL ends its #! line" {
  long = "#".repeat(start_size)
  write("top/a", "#!/bin/sh\u{85}{long}\u{85}pay\n")
  write("top/b", "#!/bin/sh\u{85}{long}{each("\r", "\n")}pay\n")
  write("top/c", "#!/bin/sh".pad_end(each(start_size - 2..=start_size)) + "\u{85}pay")
  expect listing() == ["a: 1 of Shell", "b: not in a known language", "c: 1 of Shell"]
}

test "a license file is identified, unless it's source code" {
  for name in ["COPYING.txt", "License.java"] { write("top/{name}", "Apache License") }
  write("top/LICENSE", "All rights reserved.")
  expect listing() == [
    "COPYING.txt: the Apache license",
    "LICENSE: not in a known language",
    "License.java: 1 of Java",
  ]
}

test "links aren't followed, and pipes aren't opened" {
  write("outside/a.c", "a;\n")
  io.make_folders("top")
  file_details.make_symlink("../outside", "top/folder")
  file_details.make_symlink("../outside/a.c", "top/link.c")
  file_details.make_pipe("top/pipe.c", 0o600)
  expect listing() == [
    "folder: symbolic link to ../outside",
    "link.c: symbolic link to ../outside/a.c",
    "pipe.c: a pipe, socket or device",
  ]
}

test "the names of one file have one id" {
  for path in ["top/a.c", "top/c.c"] { write(path, "a;\n") }
  file_details.make_hard_link("top/a.c", "top/b.txt")
  ids = read("top").map(entry => entry.file)
  expect ids[0] == ids[1] and ids[0] != ids[2]
}

test "what can't be read is listed, and the rest is still read" {
  for path in ["top/a.c", "top/b/c.c", "top/d.c"] { write(path, "a;\n") }
  file_details.chmod("top/a.c", 0)
  file_details.chmod("top/b", 0)
  expect listing() == [
    "a.c: COULD NOT BE READ: access is denied",
    "b: COULD NOT BE READ: access is denied",
    "d.c: 1 of C",
  ]
}

test "a file in EBCDIC is reported, and isn't counted as one line" {
  write("top/pay.cbl", [0xc7, 0xd6, 0x40, 0xe3, 0xd6, 0x25, 0xc5, 0xd5, 0xc4, 0x25])
  expect listing() == ["pay.cbl: COULD NOT BE READ: it seems to be in EBCDIC"]
}

test "so is one whose records were given ASCII's line endings" {
  write("top/pay.cbl", [0x40, 0x40, 0x5c, 0xc1, '\r', '\n', 0x40, 0x40, 0xc7, 0xd6, '\r', '\n'])
  expect listing() == ["pay.cbl: COULD NOT BE READ: it seems to be in EBCDIC"]
}

type Letter = u8 where 0xc1 <= it <= 0xc9  // A to I in EBCDIC
type Records = List<List<Letter>> where not it.is_empty()

test "no cards in EBCDIC are counted, however their records end" (records: Records) {
  endings: List<List<u8>> = [[], [0x15], [0x25], ['\n'], ['\r', '\n']]
  margin = List.filled(7, u8(0x40))
  for ending in endings {
    write("top/pay.cbl", records.flat_map(letters => concat([
      margin,
      letters.map(letter => u8(letter)),
      [0xc1],
      ending,
    ])))
    expect listing() == ["pay.cbl: COULD NOT BE READ: it seems to be in EBCDIC"]
  }
}

test "whichever call fails, no file goes missing unnoticed" {
  for path in ["top/a.c", "top/b/c.c"] { write(path, "a;\n") }
  Fs.failing_calls = [each(0..40)]
  lines = listing() catch io.Error(_) { return }
  expect lines == ["a.c: 1 of C", "b/c.c: 1 of C"]
    or lines.any(line => line.contains("COULD NOT BE READ"))
}

test "a missing delivery fails" { expect read("top") fails io.Error { reason: :missing, .. } }
