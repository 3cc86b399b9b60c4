// The report as a whole, from the real main on a simulated machine. Each feature's tests, and the
// refusals, have a file in end_to_end/.
import server/scenarios { CommandResult, main_host, run_command, start_command }
import ./end_to_end/reports { sample, with_files }

test "the report steps down from the raw total" with scenarios {
  expected = """
                       Lines  Leaves
    Raw total             17
    - Blank lines          1      16
    - Comments             2      14
    - Generated files      1      13
    - Bundled code         1      12
    - Copies               5       7
    = Distinct code        7

    Surveyed with --similarity 70

    BY LANGUAGE
    Files  Raw  Blank  Comment  Code  Distinct  Language
        3   15      1        1    13         7  C
        1    2      0        1     1         0  Python

    GENERATED FILES
            1  the header says "Generated by make."
            1    c.py

    BUNDLED CODE
            1  in vendor/, a folder for outside code
            1    vendor/d.c

    COPIES
            5  in the family of acme.c, which is counted in full
            5    beta.c, except 1 differing line: 3

    BLANK LINES AND COMMENTS, BY FILE
    Raw  Blank  Comment  Code  Distinct  File
      8      1        1     6         6  acme.c
      6      0        0     6         1  beta.c
      2      0        1     1         0  c.py
      1      0        0     1         0  vendor/d.c

    NOT COUNTED
    notes.txt: not in a known language

    """

  with_files(sample, () => {
    expect run_command("top") == CommandResult { stdout: expected }
  })
}

test "--quoted compares the supplier's count" with scenarios {
  sentence = "The quoted count of 14 is 3 below the raw total, and 7 above the distinct code."
  with_files(sample, () => {
    expect run_command("top --quoted 14").stdout.contains(sentence)
  })
}

test "--similarity sets how alike copies are" with scenarios {
  with_files(sample, () => {
    expect run_command("top --similarity 83").stdout.contains("COPIES")
    expect not run_command("top --similarity 84").stdout.contains("COPIES")
  })
}

test "a file that can't be read makes the report incomplete" with scenarios {
  with_files([("top/a.c", "a;\n"), ("top/b.c", "b;\n")], () => {
    main_host().edit_disk(disk => { disk.denied = ["top/a.c"] })
    result = run_command("top")
    expect result.exit_code == 1
    expect result.stdout.starts_with("INCOMPLETE: 1 entry could not be read.")
    expect result.stdout.contains("a.c: COULD NOT BE READ: access is denied\n")
  })
}

test "a report that's lost is a failure" with scenarios {
  with_files([("top/a.c", "a;\n")], () => {
    process = start_command("top")
    process.close_output()
    expect process.wait_for_exit(1m) == 3
  })
}
