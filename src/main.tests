// These tests run the real main on a simulated machine.
import server/scenarios { CommandResult, main_host, run_command, start_command }
import ./end_to_end/reports { sample, with_files }

test "the report steps down from the raw total" with scenarios {
  expected = """
                       Lines  Leaves
    Raw total             17
    - Blank lines          1      16
    - Comments             2      14
    - Generated files      1      13
    - Bundled code         1      12
    - Copies               5       7
    = Distinct code        7

    Surveyed with --similarity 70

    BY LANGUAGE
    Files  Raw  Blank  Comment  Code  Distinct  Language
        3   15      1        1    13         7  C
        1    2      0        1     1         0  Python

    GENERATED FILES
            1  the header says "Generated by make."
            1    c.py

    BUNDLED CODE
            1  in vendor/, a folder for outside code
            1    vendor/d.c

    COPIES
            5  in the family of acme.c, which is counted in full
            5    beta.c, except 1 differing line: 3

    BLANK LINES AND COMMENTS, BY FILE
    Raw  Blank  Comment  Code  Distinct  File
      8      1        1     6         6  acme.c
      6      0        0     6         1  beta.c
      2      0        1     1         0  c.py
      1      0        0     1         0  vendor/d.c

    NOT COUNTED
    notes.txt: not in a known language

    """

  with_files(sample, () => {
    expect run_command("top") == CommandResult { stdout: expected }
  })
}

test "--quoted compares the supplier's count" with scenarios {
  sentence = "The quoted count of 14 is 3 below the raw total, and 7 above the distinct code."
  with_files(sample, () => {
    expect run_command("top --quoted 14").stdout.contains(sentence)
    expect run_command("top --quoted=-1").exit_code == 2
  })
}

test "--similarity sets how alike copies are" with scenarios {
  with_files(sample, () => {
    expect run_command("top --similarity 83").stdout.contains("COPIES")
    expect not run_command("top --similarity 84").stdout.contains("COPIES")
    expect run_command("top --similarity {each(0, 101)}").exit_code == 2
  })
}

test "a correction that can't apply is refused" with scenarios {
  with_files(sample, () => {
    expect run_command("top --bundled vender") == CommandResult {
      exit_code: 2,
      stderr: "howmuch: --bundled vender matches no source file\n",
    }

    expect run_command("top --bundled '!a'")
      == CommandResult { exit_code: 2, stderr: "howmuch: --bundled !a isn't a valid pattern\n" }
  })
}

test "a file that can't be read makes the report incomplete" with scenarios {
  with_files([("top/a.c", "a;\n"), ("top/b.c", "b;\n")], () => {
    main_host().edit_disk(disk => { disk.denied = ["top/a.c"] })
    result = run_command("top")
    expect result.exit_code == 1
    expect result.stdout.starts_with("INCOMPLETE: 1 entry could not be read.")
    expect result.stdout.contains("a.c: COULD NOT BE READ: access is denied\n")
  })
}

test "there's no report without a folder" with scenarios {
  with_files([("a.c", "a;\n")], () => {
    expect run_command("top")
      == CommandResult { exit_code: 2, stderr: "howmuch: \"top\": no such file or folder\n" }
    expect run_command("a.c").exit_code == 2
    expect run_command("").exit_code == 2
  })
}

test "a report that's lost is a failure" with scenarios {
  with_files([("top/a.c", "a;\n")], () => {
    process = start_command("top")
    process.close_output()
    expect process.wait_for_exit(1m) == 3
  })
}

test "a /* in a page's text hides no code, unless a */ follows" with scenarios {
  files: List<(Str, [u8])> = [
    ("top/a.php", "<p>Put them in docs/*.md</p>\n<?php\n// Totals\n$a = 1;\n\n$b = 2;\n"),
    (
      "top/b.jsx",
      "/* Help\n   page */\nconst Help = () => (\n  <p>Put them in docs/*.md</p>\n);\n// The only export\nexport default Help;\n",
    ),
    ("top/c.c", "int a;\n/* never closed\nint b;\n"),
    ("top/d.php", "<p>See logs/*.txt</p>\n<?php\n$c = 3;\n/* Done */\n$d = 4;\n"),
  ]

  expected = """
                       Lines  Leaves
    Raw total             21
    - Blank lines          1      20
    - Comments             9      11
    - Generated files      0      11
    - Bundled code         0      11
    - Copies               0      11
    = Distinct code       11

    Surveyed with --similarity 70

    BY LANGUAGE
    Files  Raw  Blank  Comment  Code  Distinct  Language
        1    3      0        2     1         1  C
        1    7      0        3     4         4  JavaScript
        2   11      1        4     6         6  PHP

    BLANK LINES AND COMMENTS, BY FILE
    Raw  Blank  Comment  Code  Distinct  File
      6      1        1     4         4  a.php
      7      0        3     4         4  b.jsx
      3      0        2     1         1  c.c
      5      0        3     2         2  d.php

    """

  with_files(files, () => {
    expect run_command("top") == CommandResult { stdout: expected }
  })
}

test "CR ends the lines of a file whose only LF is its last character" with scenarios {
  files: List<(Str, [u8])> = [
    ("top/a.c", "// Pay\rint a;\rint b;\rint c;\n"),
    ("top/b.c", "int d;\r\rint e;\r\n"),
    ("top/c.c", "int f;\r\n"),
    ("top/d.c", "int g;\rint h;\nint i;\n"),
  ]

  expected = """
                       Lines  Leaves
    Raw total             10
    - Blank lines          1       9
    - Comments             1       8
    - Generated files      0       8
    - Bundled code         0       8
    - Copies               0       8
    = Distinct code        8

    Surveyed with --similarity 70

    BY LANGUAGE
    Files  Raw  Blank  Comment  Code  Distinct  Language
        4   10      1        1     8         8  C

    BLANK LINES AND COMMENTS, BY FILE
    Raw  Blank  Comment  Code  Distinct  File
      4      0        1     3         3  a.c
      3      1        0     2         2  b.c
      1      0        0     1         1  c.c
      2      0        0     2         2  d.c

    """

  with_files(files, () => {
    expect run_command("top") == CommandResult { stdout: expected }
  })
}

test "names that can't tell customers apart are refused" with scenarios {
  (options, message): (Str, Str) = each(
    ("acme", "needs at least two names, and is given once for each"),
    ("acme --customer beta --customer ACME", "acme and --customer ACME are the same name"),
    ("acme --customer ''", `"" is empty, or mere punctuation or spacing`),
    ("'_ .' --customer acme", `"_ ." is empty, or mere punctuation or spacing`),
  )

  with_files([("top/a.c", "acme_go();\nbeta_go();\n")], () => {
    expect run_command("top --customer {options}")
      == CommandResult { exit_code: 2, stderr: "howmuch: --customer {message}\n" }
  })
}

test "--exclude is refused as the other patterns are" with scenarios {
  with_files([("top/docs/guide.md", "# Guide\n"), ("top/pay.c", "step1();\n")], () => {
    expect run_command("top --exclude docs")
      == CommandResult { exit_code: 2, stderr: "howmuch: --exclude docs matches no source file\n" }
    expect run_command("top --exclude '!a'")
      == CommandResult { exit_code: 2, stderr: "howmuch: --exclude !a isn't a valid pattern\n" }
  })
}

test "a program whose lines end with NEL is counted as one with LF is" with scenarios {
  files: List<(Str, [u8])> = [
    (
      "top/a/POST.cbl",
      "      * POSTS THE LEDGER.\u{85}\u{85}       IDENTIFICATION DIVISION.\u{85}       PROGRAM-ID. POST.\u{85}",
    ),
    (
      "top/b/POST.cbl",
      "      * POSTS THE LEDGER.\n\n       IDENTIFICATION DIVISION.\n       PROGRAM-ID. POST.\n",
    ),
    (
      "top/c/POST.cbl",
      "      * POSTS THE LEDGER.\u{85}\u{85}       IDENTIFICATION DIVISION.\u{85}       PROGRAM-ID. POST.\u{85}\n",
    ),
  ]

  expected = """
                       Lines  Leaves
    Raw total             12
    - Blank lines          3       9
    - Comments             3       6
    - Generated files      0       6
    - Bundled code         0       6
    - Copies               4       2
    = Distinct code        2

    Surveyed with --similarity 70

    BY LANGUAGE
    Files  Raw  Blank  Comment  Code  Distinct  Language
        3   12      3        3     6         2  COBOL

    COPIES
            4  in the family of a/POST.cbl, which is counted in full
            2    b/POST.cbl
            2    c/POST.cbl

    BLANK LINES AND COMMENTS, BY FILE
    Raw  Blank  Comment  Code  Distinct  File
      4      1        1     2         2  a/POST.cbl
      4      1        1     2         0  b/POST.cbl
      4      1        1     2         0  c/POST.cbl

    """

  with_files(files, () => {
    expect run_command("top") == CommandResult { stdout: expected }
  })
}

test "NEL ends no line beside a CR or an earlier LF, and a byte 0x85 never does" with scenarios {
  files: List<(Str, [u8])> = [
    ("top/cr.c", "a(\"\u{85}\");\rb();\r"),
    ("top/last.pli", " /* Pay */\u{85}\u{85} A = 1;\u{85} B = 2;\n"),
    ("top/lf.c", "c(\"\u{85}\");\nd();\n"),
    ("top/name.c", "e(\"Å…\");"),
  ]

  expected = """
                       Lines  Leaves
    Raw total              9
    - Blank lines          1       8
    - Comments             1       7
    - Generated files      0       7
    - Bundled code         0       7
    - Copies               0       7
    = Distinct code        7

    Surveyed with --similarity 70

    BY LANGUAGE
    Files  Raw  Blank  Comment  Code  Distinct  Language
        3    5      0        0     5         5  C
        1    4      1        1     2         2  PL/I

    BLANK LINES AND COMMENTS, BY FILE
    Raw  Blank  Comment  Code  Distinct  File
      2      0        0     2         2  cr.c
      4      1        1     2         2  last.pli
      2      0        0     2         2  lf.c
      1      0        0     1         1  name.c

    """

  with_files(files, () => {
    expect run_command("top") == CommandResult { stdout: expected }
  })
}

test "a script that's wrapped in <!-- is code" with scenarios {
  files: List<(Str, [u8])> = [
    (
      "top/pay.jsp",
      "<script>\n<!--\nfunction pay(form) \{\n  form.pay.submit();\n}\n//-->\n</script>\n",
    ),
    (
      "top/refund.jsp",
      "<script>\n<!--\nfunction refund(form) \{\n  form.refund.submit();\n}\n//-->\n</script>\n",
    ),
  ]

  expected = """
                       Lines  Leaves
    Raw total             14
    - Blank lines          0      14
    - Comments             0      14
    - Generated files      0      14
    - Bundled code         0      14
    - Copies               0      14
    = Distinct code       14

    Surveyed with --similarity 70

    BY LANGUAGE
    Files  Raw  Blank  Comment  Code  Distinct  Language
        2   14      0        0    14        14  HTML

    BLANK LINES AND COMMENTS, BY FILE
    Raw  Blank  Comment  Code  Distinct  File
      7      0        0     7         7  pay.jsp
      7      0        0     7         7  refund.jsp

    """

  with_files(files, () => {
    expect run_command("top") == CommandResult { stdout: expected }
  })
}

test "<!-- opens a comment just outside a page's scripts, styles and server code" with scenarios {
  files: List<(Str, [u8])> = [
    ("top/closed.html", "<script src=\"a.js\"/>\n<!-- Menu -->\n<p>Menu</p>\n"),
    ("top/off.html", "<!--\n<script>\nold();\n-->\n<!-- Gone -->\n<p>Off</p>\n"),
    ("top/open.jsp", "<%\nString open = \"<!--\";\nint n = 1;\n%>\n<!-- Total -->\n<p>Total</p>\n"),
    (
      "top/style.jsp",
      "<STYLE TYPE=\"text/css\">\n<!--\np \{ margin: 0 }\n<%-- Wide --%>\n-->\n</Style>\n<!-- Body -->\n<p>Body</p>\n",
    ),
  ]

  expected = """
                       Lines  Leaves
    Raw total             23
    - Blank lines          0      23
    - Comments             9      14
    - Generated files      0      14
    - Bundled code         0      14
    - Copies               0      14
    = Distinct code       14

    Surveyed with --similarity 70

    BY LANGUAGE
    Files  Raw  Blank  Comment  Code  Distinct  Language
        4   23      0        9    14        14  HTML

    BLANK LINES AND COMMENTS, BY FILE
    Raw  Blank  Comment  Code  Distinct  File
      3      0        1     2         2  closed.html
      6      0        5     1         1  off.html
      6      0        1     5         5  open.jsp
      8      0        2     6         6  style.jsp

    """

  with_files(files, () => {
    expect run_command("top") == CommandResult { stdout: expected }
  })
}

test "a pattern doesn't match the digits of a name's escapes" with scenarios {
  files: List<(Str, [u8])> = [
    ("top/a\tb.c", "a();\n"),
    ("top/a\\c.c", "b();\n"),
    ("top/v2.c", "c();\n"),
  ]

  expected = """
                       Lines  Leaves
    Raw total              3
    - Blank lines          0       3
    - Comments             0       3
    - Generated files      1       2
    - Bundled code         0       2
    - Copies               0       2
    = Distinct code        2

    Surveyed with --similarity 70 --generated *[0-9]*

    BY LANGUAGE
    Files  Raw  Blank  Comment  Code  Distinct  Language
        3    3      0        0     3         2  C

    GENERATED FILES
            1  named by --generated *[0-9]*
            1    v2.c

    BLANK LINES AND COMMENTS, BY FILE
    Raw  Blank  Comment  Code  Distinct  File
      1      0        0     1         1  a\\x09b.c
      1      0        0     1         1  a\\x5cc.c
      1      0        0     1         0  v2.c

    """

  with_files(files, () => {
    expect run_command("top --generated '*[0-9]*'") == CommandResult { stdout: expected }
  })
}

test "a pattern matches a backslash in a name" with scenarios {
  files: List<(Str, [u8])> = [("top/pay.c", "a();\n"), ("top/test\\unit\\a.c", "b();\nc();\n")]

  expected = """
                       Lines  Leaves
    Raw total              1
    - Blank lines          0       1
    - Comments             0       1
    - Generated files      0       1
    - Bundled code         0       1
    - Copies               0       1
    = Distinct code        1

    Surveyed with --similarity 70 --exclude test\\x5c\\x5cunit\\x5c\\x5c?.c

    BY LANGUAGE
    Files  Raw  Blank  Comment  Code  Distinct  Language
        1    1      0        0     1         1  C

    BLANK LINES AND COMMENTS, BY FILE
    Raw  Blank  Comment  Code  Distinct  File
      1      0        0     1         1  pay.c

    NOT COUNTED
    test\\x5cunit\\x5ca.c: excluded by --exclude test\\x5c\\x5cunit\\x5c\\x5c?.c

    """

  with_files(files, () => {
    expect run_command("top --exclude 'test\\\\unit\\\\?.c'") == CommandResult { stdout: expected }
  })
}

// Returns the text that stands for the same name or argument in Latin-1.
fn latin_1(text: Str) -> Text {
  system.decode_file_name(text.char_list().map(char => u8(Int(char))))
}

fn with_latin_1_names(scene: fn()) {
  names = ["top/café.c", "top/prafung/c.c", "top/prüfung/b.c"].map(name => latin_1(name))
  with_files([(names[0], "a;\n"), (names[1], "c;\n"), (names[2], "b;\n")], scene)
}

test "a byte that isn't UTF-8 is no digit, and is one byte to a ?" with scenarios {
  with_latin_1_names(() => {
    expect run_command("top --exclude '*[0-9].c'").stderr
      == "howmuch: --exclude *[0-9].c matches no source file\n"
    expect run_command("top --exclude 'pr?fung'").stdout.ends_with(
      "NOT COUNTED\n"
        + "prafung/c.c: excluded by --exclude pr?fung\n"
        + "pr\\xfcfung/b.c: excluded by --exclude pr?fung\n"
    )
  })
}

test "a pattern may have bytes that aren't UTF-8, and is echoed as a name is" with scenarios {
  with_latin_1_names(() => {
    report = run_command(latin_1("top --exclude prüfung --bundled café.c")).stdout
    expect report.contains(`--similarity 70 --bundled caf\xe9.c --exclude pr\xfcfung` + "\n")
    expect report.contains(`1  named by --bundled caf\xe9.c` + "\n")
    expect report.ends_with(`pr\xfcfung/b.c: excluded by --exclude pr\xfcfung` + "\n")

    expect run_command(latin_1("top --exclude prüfen")).stderr
      == `howmuch: --exclude pr\xfcfen matches no source file` + "\n"
    expect run_command(latin_1("top --exclude '!ü'")).stderr
      == `howmuch: --exclude !\xfc isn't a valid pattern` + "\n"
  })
}
