// The options that overrule the signs of generated and bundled files.
import server/scenarios { run_command }
import ./reports { Files, Report, Row, Steps, expect_report, sample, with_files }

test "corrections overrule the survey, and are shown in the report" with scenarios {
  with_files(sample, () => {
    restored = run_command("top --not-bundled vendor --not-generated '*.py'").stdout
    expect restored.contains("= Distinct code        9\n")
    expect restored.contains("--similarity 70 --not-generated *.py --not-bundled vendor\n")

    removed = run_command("top --bundled acme.c --generated beta.c --not-bundled '*'").stdout
    expect removed.contains("= Distinct code        1\n")
    expect removed.contains("6  named by --bundled acme.c\n")
    expect removed.contains("6  named by --generated beta.c\n")
  })
}

test "--generated and --bundled may be repeated" with scenarios {
  files: Files = [
    ("top/a.c", "a1();\n"),
    ("top/b.c", "b1();\nb2();\n"),
    ("top/c.c", "c1();\nc2();\nc3();\n"),
    ("top/d.c", "d1();\nd2();\nd3();\nd4();\n"),
    ("top/e.c", "e1();\ne2();\ne3();\ne4();\ne5();\n"),
  ]

  command = "top --generated a.c --generated b.c --bundled c.c --bundled d.c"
  expect_report(files, command, Report {
    steps: Steps { raw: 15, generated: 3, bundled: 7, distinct: 5 },
    surveyed_with: "--similarity 70 --generated a.c --generated b.c --bundled c.c --bundled d.c",
    generated: [
      "1  named by --generated a.c",
      "1    a.c",
      "2  named by --generated b.c",
      "2    b.c",
    ],
    bundled: ["3  named by --bundled c.c", "3    c.c", "4  named by --bundled d.c", "4    d.c"],
    rows: [
      Row { path: "a.c", code: 1, distinct: 0 },
      Row { path: "b.c", code: 2, distinct: 0 },
      Row { path: "c.c", code: 3, distinct: 0 },
      Row { path: "d.c", code: 4, distinct: 0 },
      Row { path: "e.c", code: 5, distinct: 5 },
    ],
  })
}

test "every pattern of an option takes effect" with scenarios {
  // The files' header, and the count once the option has named all three.
  (option, header, count): (Str, Str, Int) = each(
    ("--generated", "", 0),
    ("--bundled", "", 0),
    ("--not-generated", "Generated by make.", 3),
    ("--not-bundled", "@license React", 3),
  )

  with_files([], () => {
    for name in ["a", "b", "c"] {
      scenarios.write_file("top/{name}.c", "// {header}\n{name};\n")
    }

    report = run_command("top {option} a.c {option} b.c {option} c.c").stdout
    expect report.contains("= Distinct code        {count}\n")
  })
}

test "--not-generated clears no sign of bundled code" with scenarios {
  files: Files = [
    ("top/own.c", "// Generated by hand, once.\na1();\n"),
    ("top/vendor/table.c", "// Generated by maketables.\nb1();\nb2();\n"),
  ]

  expect_report(files, "top --not-generated '*.c'", Report {
    steps: Steps { raw: 5, comments: 2, bundled: 2, distinct: 1 },
    surveyed_with: "--similarity 70 --not-generated *.c",
    bundled: ["2  in vendor/, a folder for outside code", "2    vendor/table.c"],
    rows: [
      Row { path: "own.c", comment: 1, code: 1, distinct: 1 },
      Row { path: "vendor/table.c", comment: 1, code: 2, distinct: 0 },
    ],
  })
}

test "--generated comes before --bundled and --not-generated" with scenarios {
  files: Files = [
    ("top/own.c", "o1();\n"),
    ("top/stubs/a.c", "a1();\na2();\n"),
    ("top/stubs/b.c", "b1();\nb2();\nb3();\n"),
  ]

  expect_report(files, "top --generated stubs --not-generated a.c --bundled b.c", Report {
    steps: Steps { raw: 6, generated: 5, distinct: 1 },
    surveyed_with: "--similarity 70 --generated stubs --not-generated a.c --bundled b.c",
    generated: ["5  named by --generated stubs", "2    stubs/a.c", "3    stubs/b.c"],
    rows: [
      Row { path: "own.c", code: 1, distinct: 1 },
      Row { path: "stubs/a.c", code: 2, distinct: 0 },
      Row { path: "stubs/b.c", code: 3, distinct: 0 },
    ],
  })
}

const licensed_supplier: Files = [
  ("top/pay/LICENSE", "Permission is hereby granted, free of charge, to any person\n"),
  ("top/pay/jquery.js", "/*! jQuery JavaScript Library v3.7.1 */\nj1();\nj2();\n"),
  ("top/pay/pay.c", "p1();\np2();\np3();\n"),
  ("top/pay/vendor/ours/o.c", "o1();\no2();\no3();\no4();\no5();\no6();\n"),
  ("top/pay/vendor/v.c", "v1();\nv2();\nv3();\nv4();\n"),
  ("top/pay/zip/LICENSE", "Apache License\n"),
  ("top/pay/zip/z.c", "z1();\nz2();\nz3();\nz4();\nz5();\n"),
  ("top/tools/t.c", "t1();\n"),
]

test "--not-bundled clears a folder's own license, and not the libraries in it" with scenarios {
  expect_report(licensed_supplier, "top --not-bundled pay", Report {
    steps: Steps { raw: 22, comments: 1, bundled: 17, distinct: 4 },
    surveyed_with: "--similarity 70 --not-bundled pay",
    bundled: [
      "2  the header is that of jQuery",
      "2    pay/jquery.js",
      "10  in pay/vendor/, a folder for outside code",
      "6    pay/vendor/ours/o.c",
      "4    pay/vendor/v.c",
      "5  in pay/zip/, whose LICENSE is the Apache license",
      "5    pay/zip/z.c",
    ],
    rows: [
      Row { path: "pay/jquery.js", language: "JavaScript", comment: 1, code: 2, distinct: 0 },
      Row { path: "pay/pay.c", code: 3, distinct: 3 },
      Row { path: "pay/vendor/ours/o.c", code: 6, distinct: 0 },
      Row { path: "pay/vendor/v.c", code: 4, distinct: 0 },
      Row { path: "pay/zip/z.c", code: 5, distinct: 0 },
      Row { path: "tools/t.c", code: 1, distinct: 1 },
    ],
    not_counted: ["pay/LICENSE: the MIT license", "pay/zip/LICENSE: the Apache license"],
  })
}

test "the deepest match of any --not-bundled pattern decides" with scenarios {
  command = "top --not-bundled pay --not-bundled ours --not-bundled '*.js'"
  expect_report(licensed_supplier, command, Report {
    steps: Steps { raw: 22, comments: 1, bundled: 9, distinct: 12 },
    surveyed_with: "--similarity 70 --not-bundled pay --not-bundled ours --not-bundled *.js",
    bundled: [
      "4  in pay/vendor/, a folder for outside code",
      "4    pay/vendor/v.c",
      "5  in pay/zip/, whose LICENSE is the Apache license",
      "5    pay/zip/z.c",
    ],
    rows: [
      Row { path: "pay/jquery.js", language: "JavaScript", comment: 1, code: 2, distinct: 2 },
      Row { path: "pay/pay.c", code: 3, distinct: 3 },
      Row { path: "pay/vendor/ours/o.c", code: 6, distinct: 6 },
      Row { path: "pay/vendor/v.c", code: 4, distinct: 0 },
      Row { path: "pay/zip/z.c", code: 5, distinct: 0 },
      Row { path: "tools/t.c", code: 1, distinct: 1 },
    ],
    not_counted: ["pay/LICENSE: the MIT license", "pay/zip/LICENSE: the Apache license"],
  })
}

test "--not-bundled clears every sign of the files that it matches" with scenarios {
  expect_report(licensed_supplier, "top --not-bundled 'pay/**'", Report {
    steps: Steps { raw: 22, comments: 1, distinct: 21 },
    surveyed_with: "--similarity 70 --not-bundled pay/**",
    rows: [
      Row { path: "pay/jquery.js", language: "JavaScript", comment: 1, code: 2, distinct: 2 },
      Row { path: "pay/pay.c", code: 3, distinct: 3 },
      Row { path: "pay/vendor/ours/o.c", code: 6, distinct: 6 },
      Row { path: "pay/vendor/v.c", code: 4, distinct: 4 },
      Row { path: "pay/zip/z.c", code: 5, distinct: 5 },
      Row { path: "tools/t.c", code: 1, distinct: 1 },
    ],
    not_counted: ["pay/LICENSE: the MIT license", "pay/zip/LICENSE: the Apache license"],
  })
}

test "a bare name matches inside a library too, unless it begins with /" with scenarios {
  files: Files = [
    ("top/go/LICENSE", "Apache License\n"),
    ("top/go/a.go", "a()\n"),
    ("top/go/vendor/tools/go/b.go", "b()\n"),
    ("top/run.sh", "run\n"),
  ]

  with_files(files, () => {
    expect run_command("top --not-bundled go").stdout.contains("= Distinct code        3\n")
    expect run_command("top --not-bundled /go").stdout.contains("= Distinct code        2\n")
  })
}
