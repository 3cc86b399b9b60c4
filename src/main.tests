// These tests run the real main on a simulated machine.
import server/scenarios { CommandResult, main_host, run_command, start_command }
import ./end_to_end/reports { sample, with_files }

test "the report steps down from the raw total" with scenarios {
  expected = """
                       Lines  Leaves
    Raw total             17
    - Blank lines          1      16
    - Comments             2      14
    - Generated files      1      13
    - Bundled code         1      12
    - Copies               5       7
    = Distinct code        7

    Surveyed with --similarity 70

    BY LANGUAGE
    Files  Raw  Blank  Comment  Code  Distinct  Language
        3   15      1        1    13         7  C
        1    2      0        1     1         0  Python

    GENERATED FILES
            1  the header says "Generated by make."
            1    c.py

    BUNDLED CODE
            1  in vendor/, a folder for outside code
            1    vendor/d.c

    COPIES
            5  in the family of acme.c, which is counted in full
            5    beta.c, except 1 differing line: 3

    BLANK LINES AND COMMENTS, BY FILE
    Raw  Blank  Comment  Code  Distinct  File
      8      1        1     6         6  acme.c
      6      0        0     6         1  beta.c
      2      0        1     1         0  c.py
      1      0        0     1         0  vendor/d.c

    NOT COUNTED
    notes.txt: not in a known language

    """

  with_files(sample, () => {
    expect run_command("top") == CommandResult { stdout: expected }
  })
}

test "--quoted compares the supplier's count" with scenarios {
  sentence = "The quoted count of 14 is 3 below the raw total, and 7 above the distinct code."
  with_files(sample, () => {
    expect run_command("top --quoted 14").stdout.contains(sentence)
  })
}

test "--similarity sets how alike copies are" with scenarios {
  with_files(sample, () => {
    expect run_command("top --similarity 83").stdout.contains("COPIES")
    expect not run_command("top --similarity 84").stdout.contains("COPIES")
  })
}

test "a file that can't be read makes the report incomplete" with scenarios {
  with_files([("top/a.c", "a;\n"), ("top/b.c", "b;\n")], () => {
    main_host().edit_disk(disk => { disk.denied = ["top/a.c"] })
    result = run_command("top")
    expect result.exit_code == 1
    expect result.stdout.starts_with("INCOMPLETE: 1 entry could not be read.")
    expect result.stdout.contains("a.c: COULD NOT BE READ: access is denied\n")
  })
}

test "a report that's lost is a failure" with scenarios {
  with_files([("top/a.c", "a;\n")], () => {
    process = start_command("top")
    process.close_output()
    expect process.wait_for_exit(1m) == 3
  })
}

test "a pattern doesn't match the digits of a name's escapes" with scenarios {
  files: List<(Str, [u8])> = [
    ("top/a\tb.c", "a();\n"),
    ("top/a\\c.c", "b();\n"),
    ("top/v2.c", "c();\n"),
  ]

  expected = """
                       Lines  Leaves
    Raw total              3
    - Blank lines          0       3
    - Comments             0       3
    - Generated files      1       2
    - Bundled code         0       2
    - Copies               0       2
    = Distinct code        2

    Surveyed with --similarity 70 --generated *[0-9]*

    BY LANGUAGE
    Files  Raw  Blank  Comment  Code  Distinct  Language
        3    3      0        0     3         2  C

    GENERATED FILES
            1  named by --generated *[0-9]*
            1    v2.c

    BLANK LINES AND COMMENTS, BY FILE
    Raw  Blank  Comment  Code  Distinct  File
      1      0        0     1         1  a\\x09b.c
      1      0        0     1         1  a\\x5cc.c
      1      0        0     1         0  v2.c

    """

  with_files(files, () => {
    expect run_command("top --generated '*[0-9]*'") == CommandResult { stdout: expected }
  })
}

test "a pattern matches a backslash in a name" with scenarios {
  files: List<(Str, [u8])> = [("top/pay.c", "a();\n"), ("top/test\\unit\\a.c", "b();\nc();\n")]

  expected = """
                       Lines  Leaves
    Raw total              1
    - Blank lines          0       1
    - Comments             0       1
    - Generated files      0       1
    - Bundled code         0       1
    - Copies               0       1
    = Distinct code        1

    Surveyed with --similarity 70 --exclude test\\x5c\\x5cunit\\x5c\\x5c?.c

    BY LANGUAGE
    Files  Raw  Blank  Comment  Code  Distinct  Language
        1    1      0        0     1         1  C

    BLANK LINES AND COMMENTS, BY FILE
    Raw  Blank  Comment  Code  Distinct  File
      1      0        0     1         1  pay.c

    NOT COUNTED
    test\\x5cunit\\x5ca.c: excluded by --exclude test\\x5c\\x5cunit\\x5c\\x5c?.c

    """

  with_files(files, () => {
    expect run_command("top --exclude 'test\\\\unit\\\\?.c'") == CommandResult { stdout: expected }
  })
}

// Returns the text that stands for the same name or argument in Latin-1.
fn latin_1(text: Str) -> Text {
  system.decode_file_name(text.char_list().map(char => u8(Int(char))))
}

fn with_latin_1_names(scene: fn()) {
  names = ["top/café.c", "top/prafung/c.c", "top/prüfung/b.c"].map(name => latin_1(name))
  with_files([(names[0], "a;\n"), (names[1], "c;\n"), (names[2], "b;\n")], scene)
}

test "a byte that isn't UTF-8 is no digit, and is one byte to a ?" with scenarios {
  with_latin_1_names(() => {
    expect run_command("top --exclude '*[0-9].c'").stderr
      == "howmuch: --exclude *[0-9].c matches no source file\n"
    expect run_command("top --exclude 'pr?fung'").stdout.ends_with(
      "NOT COUNTED\n"
        + "prafung/c.c: excluded by --exclude pr?fung\n"
        + "pr\\xfcfung/b.c: excluded by --exclude pr?fung\n"
    )
  })
}

test "a pattern may have bytes that aren't UTF-8, and is echoed as a name is" with scenarios {
  with_latin_1_names(() => {
    report = run_command(latin_1("top --exclude prüfung --bundled café.c")).stdout
    expect report.contains(`--similarity 70 --bundled caf\xe9.c --exclude pr\xfcfung` + "\n")
    expect report.contains(`1  named by --bundled caf\xe9.c` + "\n")
    expect report.ends_with(`pr\xfcfung/b.c: excluded by --exclude pr\xfcfung` + "\n")

    expect run_command(latin_1("top --exclude prüfen")).stderr
      == `howmuch: --exclude pr\xfcfen matches no source file` + "\n"
    expect run_command(latin_1("top --exclude '!ü'")).stderr
      == `howmuch: --exclude !\xfc isn't a valid pattern` + "\n"
  })
}
