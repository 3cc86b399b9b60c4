// Every option's pattern matches a name's own bytes, however the report shows them.
import glob { GitPattern }
import shlex
import system
import server/scenarios { run_command }
import ../corrections { Effect }
import ../entries { printable }
import ./reports { Files, Report, Row, Steps, expect_report, with_files }

test "a pattern doesn't match the digits of a name's escapes" with scenarios {
  files: Files = [("top/a\tb.c", "a();\n"), ("top/a\\c.c", "b();\n"), ("top/v2.c", "c();\n")]

  expect_report(files, "top --generated '*[0-9]*'", Report {
    steps: Steps { raw: 3, generated: 1, distinct: 2 },
    surveyed_with: "--similarity 70 --generated *[0-9]*",
    generated: ["1  named by --generated *[0-9]*", "1    v2.c"],
    rows: [
      Row { path: `a\x09b.c`, code: 1, distinct: 1 },
      Row { path: `a\x5cc.c`, code: 1, distinct: 1 },
      Row { path: "v2.c", code: 1, distinct: 0 },
    ],
  })
}

test "a pattern matches a backslash in a name" with scenarios {
  files: Files = [("top/pay.c", "a();\n"), ("top/test\\unit\\a.c", "b();\nc();\n")]

  expect_report(files, "top --exclude 'test\\\\unit\\\\?.c'", Report {
    steps: Steps { raw: 1, distinct: 1 },
    surveyed_with: `--similarity 70 --exclude test\x5c\x5cunit\x5c\x5c?.c`,
    rows: [Row { path: "pay.c", code: 1, distinct: 1 }],
    not_counted: [`test\x5cunit\x5ca.c: excluded by --exclude test\x5c\x5cunit\x5c\x5c?.c`],
  })
}

// Returns the text that stands for the same name or argument in Latin-1.
fn latin_1(text: Str) -> Text {
  system.decode_file_name(text.char_list().map(char => u8(Int(char))))
}

fn with_latin_1_names(scene: fn()) {
  names = ["top/café.c", "top/prafung/c.c", "top/prüfung/b.c"].map(name => latin_1(name))
  with_files([(names[0], "a;\n"), (names[1], "c;\n"), (names[2], "b;\n")], scene)
}

test "a byte that isn't UTF-8 is no digit, and is one byte to a ?" with scenarios {
  with_latin_1_names(() => {
    expect run_command("top --exclude '*[0-9].c'").stderr
      == "howmuch: --exclude *[0-9].c matches no source file\n"
    expect run_command("top --exclude 'pr?fung'").stdout.ends_with(
      "NOT COUNTED\n"
        + "prafung/c.c: excluded by --exclude pr?fung\n"
        + "pr\\xfcfung/b.c: excluded by --exclude pr?fung\n"
    )
  })
}

test "a pattern may have bytes that aren't UTF-8, and is echoed as a name is" with scenarios {
  with_latin_1_names(() => {
    report = run_command(latin_1("top --exclude prüfung --bundled café.c")).stdout
    expect report.contains(`--similarity 70 --bundled caf\xe9.c --exclude pr\xfcfung` + "\n")
    expect report.contains(`1  named by --bundled caf\xe9.c` + "\n")
    expect report.ends_with(`pr\xfcfung/b.c: excluded by --exclude pr\xfcfung` + "\n")

    expect run_command(latin_1("top --exclude prüfen")).stderr
      == `howmuch: --exclude pr\xfcfen matches no source file` + "\n"
    expect run_command(latin_1("top --exclude '!ü'")).stderr
      == `howmuch: --exclude !\xfc isn't a valid pattern` + "\n"
  })
}

// The judge is the library's reading of .gitignore, which only takes UTF-8. So for the judge, the
// bytes bc, c3, e9 and fc are the last four printable ones of ASCII, which are in the same order.
table Symbol | bytes: List<u8> | shown: Str | judged: Str {
  letter     | ['x']           | "x"        | "x"
  digit      | ['5']           | "5"        | "5"
  backslash  | ['\\']          | `\x5c`     | `\`
  new_line   | ['\n']          | `\x0a`     | "\n"
  e_acute    | [0xe9]          | `\xe9`     | "}"
  u_umlaut   | [0xfc]          | `\xfc`     | "~"
  in_utf8    | [0xc3, 0xbc]    | "ü"        | `|{`
}

table Wildcard | text: Str {
  star         | "*"
  one          | "?"
  digit        | "[0-9]"
  not_ascii    | "[!\t-z]"
  control      | "[[:cntrl:]]"
  escape       | `\`
  slash        | "/"
  folders      | "**/"
  extension    | ".c"
}

type Piece = symbol(Symbol) | wildcard(Wildcard) | range(Symbol, Symbol)
type Pieces = List<Piece> where 1 <= it.size <= 4

fn Symbol.given(self) -> Text { system.decode_file_name(@bytes) }

fn spell(pieces: Pieces, form: fn(Symbol) -> Text) -> Text {
  pieces
    .map(piece => match piece {
      :symbol(symbol) => form(symbol)
      :wildcard(wildcard) => copy wildcard.text
      :range(low, high) => "[{form(low)}-{form(high)}]"
    })
    .join("")
}

// Returns the paths of the files whose one line is counted.
fn counted_in(report: Str) -> List<Text> {
  row = "  1      0        0     1         1  "
  report.lines().filter(line => line.starts_with(row)).map(line => copy line[row.size..]).sorted()
}

test "a pattern takes the files that it would in .gitignore, and is echoed as a name is" (
  effect: Effect,
  pieces: Pieces,
) with scenarios {
  // A --not- option brings back the files that it matches, and the others take them away.
  (top, brings_back) = match effect {
    :not_generated => ("generated", true)
    :not_bundled => ("vendor", true)
    else => ("src", false)
  }

  pattern = spell(pieces, symbol => symbol.given())
  echo = "{effect.option} {printable(system.raw_name_bytes(pattern))}"
  judge = GitPattern.parse(spell(pieces, symbol => copy symbol.judged))
  with_files([], () => {
    var counted = List<Text>(), is_idle = true
    for folder in Symbol.all {
      for name in Symbol.all {
        scenarios.write_file(
          "top/{top}/{folder.given()}/{name.given()}.c",
          "{folder.name}_{name.name};",
        )
        is_match = judge is some(rule)
          and (rule.matches(top, true)
            or rule.matches("{top}/{folder.judged}", true)
            or rule.matches("{top}/{folder.judged}/{name.judged}.c", false))

        if is_match { is_idle = false }
        if is_match == brings_back { counted.push("{top}/{folder.shown}/{name.shown}.c") }
      }
    }

    result = run_command(shlex.join(["top", effect.option, pattern]))
    if judge is none {
      expect result.stderr == "howmuch: {echo} isn't a valid pattern\n"
    } else if is_idle {
      expect result.stderr == "howmuch: {echo} matches no source file\n"
    } else {
      expect counted_in(result.stdout) == counted.sorted()
      expect result.stdout.contains("Surveyed with --similarity 70 {echo}\n")
    }
  })
}
