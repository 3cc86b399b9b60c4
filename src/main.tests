// These tests run the real main on a simulated machine.
import server/scenarios { CommandResult, main_host, run_command, start_command }

fn with_files(files: [(Str, [u8])], scene: fn()) {
  scenarios.run(main, autostart: false, files: files, scene)
}

test "the report steps down from the raw total" with scenarios {
  files: List<(Str, [u8])> = [
    ("top/a.c", "// a\n\nint a;\nint b;\n"),
    ("top/b.py", "b = 1\n"),
    ("top/c.py", "# Generated by make.\nc = 1\n"),
    ("top/vendor/d.c", "int d;\n"),
    ("top/notes.txt", "hello\n"),
  ]

  expected = """
                       Lines  Leaves
    Raw total              8
    - Blank lines          1       7
    - Comments             2       5
    - Generated files      1       4
    - Bundled code         1       3
    = Distinct code        3

    BY LANGUAGE
    Files  Raw  Blank  Comment  Code  Distinct  Language
        2    5      1        1     3         2  C
        2    3      0        1     2         1  Python

    GENERATED FILES
            1  the header says "Generated by make."
            1    c.py

    BUNDLED CODE
            1  in vendor/, a folder for outside code
            1    vendor/d.c

    BLANK LINES AND COMMENTS, BY FILE
    Raw  Blank  Comment  Code  Distinct  File
      4      1        1     2         2  a.c
      1      0        0     1         1  b.py
      2      0        1     1         0  c.py
      1      0        0     1         0  vendor/d.c

    NOT COUNTED
    notes.txt: not in a known language

    """

  with_files(files, () => {
    expect run_command("top") == CommandResult { stdout: expected }
  })
}

test "a file that can't be read makes the report incomplete" with scenarios {
  with_files([("top/a.c", "a;\n"), ("top/b.c", "b;\n")], () => {
    main_host().edit_disk(disk => { disk.denied = ["top/a.c"] })
    result = run_command("top")
    expect result.exit_code == 1
    expect result.stdout.starts_with("INCOMPLETE: 1 entry could not be read.")
    expect result.stdout.contains("a.c: COULD NOT BE READ: access is denied\n")
  })
}

test "there's no report without a folder" with scenarios {
  with_files([("a.c", "a;\n")], () => {
    expect run_command("top")
      == CommandResult { exit_code: 2, stderr: "howmuch: \"top\": no such file or folder\n" }
    expect run_command("a.c").exit_code == 2
    expect run_command("").exit_code == 2
  })
}

test "a report that's lost is a failure" with scenarios {
  with_files([("top/a.c", "a;\n")], () => {
    process = start_command("top")
    process.close_output()
    expect process.wait_for_exit(1m) == 3
  })
}
