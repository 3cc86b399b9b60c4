// Every option's pattern matches a name's own bytes, however the report shows them.
import glob { GitPattern }
import shlex
import system
import server/scenarios { run_command }
import ./corrections { Effect }
import ./entries { printable }
import ./main

// The judge is the library's reading of .gitignore, which only takes UTF-8. So for the judge, the
// bytes bc, c3, e9 and fc are the last four printable ones of ASCII, which are in the same order.
table Symbol | bytes: List<u8> | shown: Str | judged: Str {
  letter     | ['x']           | "x"        | "x"
  digit      | ['5']           | "5"        | "5"
  backslash  | ['\\']          | `\x5c`     | `\`
  new_line   | ['\n']          | `\x0a`     | "\n"
  e_acute    | [0xe9]          | `\xe9`     | "}"
  u_umlaut   | [0xfc]          | `\xfc`     | "~"
  in_utf8    | [0xc3, 0xbc]    | "ü"        | `|{`
}

table Wildcard | text: Str {
  star         | "*"
  one          | "?"
  digit        | "[0-9]"
  not_ascii    | "[!\t-z]"
  control      | "[[:cntrl:]]"
  escape       | `\`
  slash        | "/"
  folders      | "**/"
  extension    | ".c"
}

type Piece = symbol(Symbol) | wildcard(Wildcard) | range(Symbol, Symbol)
type Pieces = List<Piece> where 1 <= it.size <= 4

fn Symbol.given(self) -> Text { system.decode_file_name(@bytes) }

fn spell(pieces: Pieces, form: fn(Symbol) -> Text) -> Text {
  pieces
    .map(piece => match piece {
      :symbol(symbol) => form(symbol)
      :wildcard(wildcard) => copy wildcard.text
      :range(low, high) => "[{form(low)}-{form(high)}]"
    })
    .join("")
}

// Returns the paths of the files whose one line is counted.
fn counted_in(report: Str) -> List<Text> {
  row = "  1      0        0     1         1  "
  report.lines().filter(line => line.starts_with(row)).map(line => copy line[row.size..]).sorted()
}

test "a pattern takes the files that it would in .gitignore, and is echoed as a name is" (
  effect: Effect,
  pieces: Pieces,
) with scenarios {
  // A --not- option brings back the files that it matches, and the others take them away.
  (top, brings_back) = match effect {
    :not_generated => ("generated", true)
    :not_bundled => ("vendor", true)
    else => ("src", false)
  }

  pattern = spell(pieces, symbol => symbol.given())
  echo = "{effect.option} {printable(system.raw_name_bytes(pattern))}"
  judge = GitPattern.parse(spell(pieces, symbol => copy symbol.judged))
  scenarios.run(main.main, autostart: false, () => {
    var counted = List<Text>(), is_idle = true
    for folder in Symbol.all {
      for name in Symbol.all {
        scenarios.write_file(
          "top/{top}/{folder.given()}/{name.given()}.c",
          "{folder.name}_{name.name};",
        )
        is_match = judge is some(rule)
          and (rule.matches(top, true)
            or rule.matches("{top}/{folder.judged}", true)
            or rule.matches("{top}/{folder.judged}/{name.judged}.c", false))

        if is_match { is_idle = false }
        if is_match == brings_back { counted.push("{top}/{folder.shown}/{name.shown}.c") }
      }
    }

    result = run_command(shlex.join(["top", effect.option, pattern]))
    if judge is none {
      expect result.stderr == "howmuch: {echo} isn't a valid pattern\n"
    } else if is_idle {
      expect result.stderr == "howmuch: {echo} matches no source file\n"
    } else {
      expect counted_in(result.stdout) == counted.sorted()
      expect result.stdout.contains("Surveyed with --similarity 70 {echo}\n")
    }
  })
}
