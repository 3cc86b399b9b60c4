// --exclude leaves source files out of every figure.
import server/scenarios { main_host, run_command }
import ./reports { Customer, Files, Report, Row, Steps, expect_report, sample, with_files }

test "an excluded folder's source files are in no figure, and its others keep their reasons"
    with scenarios {
  files: Files = [
    ("top/README.md", "# Pay\n"),
    ("top/src/pay.c", "// Pay\n\nopen();\npost();\nclose();\n"),
    ("top/test/data.json", "\{}\n"),
    ("top/test/pay_test.c", "// Test\n\ncheck(1);\ncheck(2);\n"),
    ("top/test/run/all.sh", "make test\n"),
    ("top/tools/pack.sh", "tar c src\n"),
  ]

  expect_report(files, "top --exclude test --quoted 11", Report {
    steps: Steps { raw: 6, blank: 1, comments: 1, distinct: 4 },
    comparison: "The quoted count of 11 is 5 above the raw total, and 7 above the distinct code.",
    surveyed_with: "--similarity 70 --exclude test",
    rows: [
      Row { path: "src/pay.c", blank: 1, comment: 1, code: 3, distinct: 3 },
      Row { path: "tools/pack.sh", language: "Shell", code: 1, distinct: 1 },
    ],
    not_counted: [
      "README.md: not in a known language",
      "test/data.json: not in a known language",
      "test/pay_test.c: excluded by --exclude test",
      "test/run/all.sh: excluded by --exclude test",
    ],
  })
}

test "what's binary or can't be read keeps its reason in an excluded folder" with scenarios {
  files: Files = [
    ("top/test/a.c", "a;\n"),
    ("top/test/b.c", "b;\n"),
    ("top/test/film.ts", "G\u{0}"),
  ]

  expected = """
    NOT COUNTED
    test/a.c: COULD NOT BE READ: access is denied
    test/b.c: excluded by --exclude test
    test/film.ts: binary data

    """

  with_files(files, () => {
    main_host().edit_disk(disk => { disk.denied = ["top/test/a.c"] })
    result = run_command("top --exclude test")
    expect result.exit_code == 1 and result.stdout.ends_with(expected)
  })
}

test "the figures are zeros if every source file is excluded" with scenarios {
  files: Files = [("top/a.c", "step1();\nstep2();\n"), ("top/b.py", "go()\n")]

  expect_report(files, "top --exclude '*.py' --exclude '*.c'", Report {
    steps: Steps { raw: 0, distinct: 0 },
    surveyed_with: "--similarity 70 --exclude *.py --exclude *.c",
    not_counted: ["a.c: excluded by --exclude *.c", "b.py: excluded by --exclude *.py"],
  })
}

test "an excluded file is never a family's full member" with scenarios {
  files: Files = [
    (
      "top/acme/pay.c",
      "step1();\nstep2();\nstep3();\nstep4();\nstep5();\nstep6();\nstep7();\nstep8();\nstep9();\n",
    ),
    (
      "top/beta/pay.c",
      "step1();\nstep2();\nstep3();\nstep4();\nstep5();\nstep6();\nstep7();\nstep20();\n",
    ),
    (
      "top/demo/pay.c",
      "step1();\nstep2();\nstep3();\nstep4();\nstep5();\nstep6();\nstep7();\nstep8();\nstep9();\nstep20();\n",
    ),
  ]

  expect_report(files, "top --exclude demo", Report {
    steps: Steps { raw: 17, copies: 7, distinct: 10 },
    surveyed_with: "--similarity 70 --exclude demo",
    copies: [
      "7  in the family of acme/pay.c, which is counted in full",
      "7    beta/pay.c, except 1 differing line: 8",
    ],
    rows: [
      Row { path: "acme/pay.c", code: 9, distinct: 9 },
      Row { path: "beta/pay.c", code: 8, distinct: 1 },
    ],
    not_counted: ["demo/pay.c: excluded by --exclude demo"],
  })
}

test "an excluded file joins no copies" with scenarios {
  files: Files = [
    (
      "top/a.c",
      "step1();\nstep2();\nstep3();\nstep4();\nstep5();\nstep6();\nstep7();\nstep8();\nstep9();\nstep10();\n",
    ),
    (
      "top/b_test.c",
      "step4();\nstep5();\nstep6();\nstep7();\nstep8();\nstep9();\nstep10();\nstep11();\nstep12();\nstep13();\n",
    ),
    (
      "top/c.c",
      "step7();\nstep8();\nstep9();\nstep10();\nstep11();\nstep12();\nstep13();\nstep14();\nstep15();\nstep16();\n",
    ),
  ]

  expect_report(files, "top --exclude '*_test.c'", Report {
    steps: Steps { raw: 20, distinct: 20 },
    surveyed_with: "--similarity 70 --exclude *_test.c",
    rows: [
      Row { path: "a.c", code: 10, distinct: 10 },
      Row { path: "c.c", code: 10, distinct: 10 },
    ],
    not_counted: ["b_test.c: excluded by --exclude *_test.c"],
  })
}

test "an excluded file's names are in no customer's row" with scenarios {
  files: Files = [
    ("top/acme/pay.c", "acme_open();\nacme_post();\naudit();\n"),
    ("top/beta/pay.c", "beta_open();\nbeta_post();\naudit();\n"),
    ("top/test/both.c", "check(acme);\ncheck(beta);\ncheck(crux);\n"),
  ]

  command = "top --customer acme --customer beta --customer crux --exclude test"
  expect_report(files, command, Report {
    steps: Steps { raw: 6, copies: 3, distinct: 3 },
    surveyed_with: "--similarity 70 --exclude test --customer acme --customer beta --customer crux",
    customers: [
      Customer { name: "acme", files: 1, lines: 2 },
      Customer { name: "beta", files: 1, lines: 2 },
      Customer { name: "crux", files: 0, lines: 0 },
    ],
    without_customers: 6,
    copies: [
      "3  in the family of acme/pay.c, which is counted in full",
      "3    beta/pay.c, including 2 renamed lines: 1-2",
    ],
    rows: [
      Row { path: "acme/pay.c", code: 3, distinct: 3 },
      Row { path: "beta/pay.c", code: 3, distinct: 0 },
    ],
    not_counted: ["test/both.c: excluded by --exclude test"],
  })
}

test "a license is the supplier's own if its folder holds all that isn't excluded" with scenarios {
  mit = "Permission is hereby granted, free of charge, to any person obtaining a copy\n"
  files: Files = [
    ("top/demo/LICENSE", mit),
    ("top/demo/show.c", "step9();\n"),
    ("top/pay/LICENSE", mit),
    ("top/pay/pay.c", "step1();\nstep2();\nstep3();\n"),
    ("top/pay/zip/LICENSE", mit),
    ("top/pay/zip/zip.c", "step4();\nstep5();\n"),
  ]

  expect_report(files, "top --exclude demo", Report {
    steps: Steps { raw: 5, bundled: 2, distinct: 3 },
    surveyed_with: "--similarity 70 --exclude demo",
    bundled: ["2  in pay/zip/, whose LICENSE is the MIT license", "2    pay/zip/zip.c"],
    rows: [
      Row { path: "pay/pay.c", code: 3, distinct: 3 },
      Row { path: "pay/zip/zip.c", code: 2, distinct: 0 },
    ],
    not_counted: [
      "demo/LICENSE: the MIT license",
      "demo/show.c: excluded by --exclude demo",
      "pay/LICENSE: the MIT license",
      "pay/zip/LICENSE: the MIT license",
    ],
  })
}

test "--exclude comes before the other options and the signs, and its first match is named"
    with scenarios {
  files: Files = [
    ("top/demo/show_test.c", "step11();\n"),
    ("top/demo/stub.c", "step1();\n"),
    ("top/demo/vendor/zip.c", "step2();\nstep3();\n"),
    ("top/src/gen_test.c", "// Generated by mock\nstep4();\n"),
    ("top/src/pay.c", "step5();\nstep6();\nstep7();\n"),
    ("top/vendor/tls.c", "step8();\nstep9();\n"),
    ("top/vendor/tls_test.c", "step10();\n"),
  ]

  command = "top --exclude '*_test.c' --generated stub.c --exclude demo --not-bundled 'demo/**'"
  expect_report(files, command, Report {
    steps: Steps { raw: 5, bundled: 2, distinct: 3 },
    surveyed_with: "--similarity 70 --generated stub.c --not-bundled demo/** --exclude *_test.c --exclude demo",
    bundled: ["2  in vendor/, a folder for outside code", "2    vendor/tls.c"],
    rows: [
      Row { path: "src/pay.c", code: 3, distinct: 3 },
      Row { path: "vendor/tls.c", code: 2, distinct: 0 },
    ],
    not_counted: [
      "demo/show_test.c: excluded by --exclude *_test.c",
      "demo/stub.c: excluded by --exclude demo",
      "demo/vendor/zip.c: excluded by --exclude demo",
      "src/gen_test.c: excluded by --exclude *_test.c",
      "vendor/tls_test.c: excluded by --exclude *_test.c",
    ],
  })
}

test "--exclude is shown after the other patterns and before the names" with scenarios {
  with_files(sample, () => {
    options = "--customer acme --exclude vendor --customer beta --exclude c.py --not-bundled vendor"
    expect run_command("top {options}").stdout.contains(
      "70 --not-bundled vendor --exclude vendor --exclude c.py --customer acme --customer beta\n"
    )
    expect run_command("--help").stdout.contains("--exclude PATTERN")
  })
}

test "a pattern that matches only excluded files is accepted" with scenarios {
  option = each("--generated", "--not-generated", "--bundled", "--not-bundled", "--exclude")
  with_files(sample, () => {
    result = run_command("top --exclude vendor {option} d.c")
    expect result.exit_code == 0
    expect result.stdout.ends_with("vendor/d.c: excluded by --exclude vendor\n")
  })
}

test "a pattern is as in .gitignore, but keeps its first # and its last spaces" with scenarios {
  files: Files = [
    ("top/#pay.c", "a();\n"),
    ("top/old/b.c", "b();\n"),
    ("top/old /c.c", "c();\n"),
    ("top/run", "#!/bin/sh\ngo\n"),
    ("top/src/run/d.c", "d();\n"),
    ("top/src/v1.c", "e();\n"),
    ("top/src/x/y/v2.c", "f();\n"),
    ("top/v3.c", "g();\n"),
  ]

  command = "top --exclude '#*' --exclude 'old ' --exclude 'src/**/v[[:digit:]].c' --exclude run/"
  expect_report(files, command, Report {
    steps: Steps { raw: 4, comments: 1, distinct: 3 },
    surveyed_with: "--similarity 70 --exclude #* --exclude old  --exclude src/**/v[[:digit:]].c --exclude run/",
    rows: [
      Row { path: "old/b.c", code: 1, distinct: 1 },
      Row { path: "run", language: "Shell", comment: 1, code: 1, distinct: 1 },
      Row { path: "v3.c", code: 1, distinct: 1 },
    ],
    not_counted: [
      "#pay.c: excluded by --exclude #*",
      "old /c.c: excluded by --exclude old ",
      "src/run/d.c: excluded by --exclude run/",
      "src/v1.c: excluded by --exclude src/**/v[[:digit:]].c",
      "src/x/y/v2.c: excluded by --exclude src/**/v[[:digit:]].c",
    ],
  })
}
