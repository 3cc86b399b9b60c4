// These tests run the real main on a simulated machine.
import server/scenarios { CommandResult, main_host, run_command, start_command }

fn with_files(files: [(Str, [u8])], scene: fn()) {
  scenarios.run(main, autostart: false, files: files, scene)
}

const sample: List<(Str, [u8])> = [
  ("top/acme.c", "// Acme\n\na;\nb;\nc;\nd;\ne;\nacme;\n"),
  ("top/beta.c", "a;\nb;\nbeta;\nc;\nd;\ne;\n"),
  ("top/c.py", "# Generated by make.\nc = 1\n"),
  ("top/notes.txt", "hello\n"),
  ("top/vendor/d.c", "int d;\n"),
]

test "the report steps down from the raw total" with scenarios {
  expected = """
                       Lines  Leaves
    Raw total             17
    - Blank lines          1      16
    - Comments             2      14
    - Generated files      1      13
    - Bundled code         1      12
    - Copies               5       7
    = Distinct code        7

    Surveyed with --similarity 70

    BY LANGUAGE
    Files  Raw  Blank  Comment  Code  Distinct  Language
        3   15      1        1    13         7  C
        1    2      0        1     1         0  Python

    GENERATED FILES
            1  the header says "Generated by make."
            1    c.py

    BUNDLED CODE
            1  in vendor/, a folder for outside code
            1    vendor/d.c

    COPIES
            5  in the family of acme.c, which is counted in full
            5    beta.c, except 1 differing line: 3

    BLANK LINES AND COMMENTS, BY FILE
    Raw  Blank  Comment  Code  Distinct  File
      8      1        1     6         6  acme.c
      6      0        0     6         1  beta.c
      2      0        1     1         0  c.py
      1      0        0     1         0  vendor/d.c

    NOT COUNTED
    notes.txt: not in a known language

    """

  with_files(sample, () => {
    expect run_command("top") == CommandResult { stdout: expected }
  })
}

test "--quoted compares the supplier's count" with scenarios {
  sentence = "The quoted count of 14 is 3 below the raw total, and 7 above the distinct code."
  with_files(sample, () => {
    expect run_command("top --quoted 14").stdout.contains(sentence)
    expect run_command("top --quoted=-1").exit_code == 2
  })
}

test "--similarity sets how alike copies are" with scenarios {
  with_files(sample, () => {
    expect run_command("top --similarity 83").stdout.contains("COPIES")
    expect not run_command("top --similarity 84").stdout.contains("COPIES")
    expect run_command("top --similarity {each(0, 101)}").exit_code == 2
  })
}

test "corrections overrule the survey, and are shown in the report" with scenarios {
  with_files(sample, () => {
    restored = run_command("top --not-bundled vendor --not-generated '*.py'").stdout
    expect restored.contains("= Distinct code        9\n")
    expect restored.contains("--similarity 70 --not-generated *.py --not-bundled vendor\n")

    removed = run_command("top --bundled acme.c --generated beta.c --not-bundled '*'").stdout
    expect removed.contains("= Distinct code        1\n")
    expect removed.contains("6  named by --bundled acme.c\n")
    expect removed.contains("6  named by --generated beta.c\n")
  })
}

test "a correction that can't apply is refused" with scenarios {
  with_files(sample, () => {
    expect run_command("top --bundled vender") == CommandResult {
      exit_code: 2,
      stderr: "howmuch: --bundled vender matches no source file\n",
    }

    expect run_command("top --bundled '!a'")
      == CommandResult { exit_code: 2, stderr: "howmuch: --bundled !a isn't a valid pattern\n" }
  })
}

test "a file that can't be read makes the report incomplete" with scenarios {
  with_files([("top/a.c", "a;\n"), ("top/b.c", "b;\n")], () => {
    main_host().edit_disk(disk => { disk.denied = ["top/a.c"] })
    result = run_command("top")
    expect result.exit_code == 1
    expect result.stdout.starts_with("INCOMPLETE: 1 entry could not be read.")
    expect result.stdout.contains("a.c: COULD NOT BE READ: access is denied\n")
  })
}

test "there's no report without a folder" with scenarios {
  with_files([("a.c", "a;\n")], () => {
    expect run_command("top")
      == CommandResult { exit_code: 2, stderr: "howmuch: \"top\": no such file or folder\n" }
    expect run_command("a.c").exit_code == 2
    expect run_command("").exit_code == 2
  })
}

test "a report that's lost is a failure" with scenarios {
  with_files([("top/a.c", "a;\n")], () => {
    process = start_command("top")
    process.close_output()
    expect process.wait_for_exit(1m) == 3
  })
}
