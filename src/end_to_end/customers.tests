// --customer sees through the names that a supplier changed to make a copy.
import server/scenarios { run_command }
import ./reports { Customer, Files, Report, Row, Steps, expect_report, sample, with_files }

test "copies for three customers count once, with their renamed lines as evidence" with scenarios {
  files: Files = [
    (
      "top/acme/pay.c",
      "// Payments for acme\nint acme_rate = ACME_BASE;\nopenAcmeLedger();\nsay(\"Welcome to Acme\");\nacme_post(1);\naudit();\nclose_acme();\nfee(1);\nround();\n",
    ),
    (
      "top/beta/pay.c",
      "// Payments for beta\nint beta_rate = BETA_BASE;\nopenBetaLedger();\nsay(\"Welcome to Beta\");\nbeta_post(1);\naudit();\nclose_beta();\nbeta_fee(2);\n",
    ),
    (
      "top/crux/pay.c",
      "// Payments for crux\nint crux_rate = CRUX_BASE;\nopenCruxLedger();\nsay(\"Welcome to Crux\");\ncrux_post(1);\naudit();\nclose_crux();\ncrux_fee(2);\n",
    ),
  ]

  expect_report(files, "top --customer acme --customer Beta --customer crux", Report {
    steps: Steps { raw: 25, comments: 3, copies: 13, distinct: 9 },
    surveyed_with: "--similarity 70 --customer acme --customer Beta --customer crux",
    customers: [
      Customer { name: "acme", files: 1, lines: 5 },
      Customer { name: "Beta", files: 1, lines: 6 },
      Customer { name: "crux", files: 1, lines: 6 },
    ],
    without_customers: 22,
    copies: [
      "13  in the family of acme/pay.c, which is counted in full",
      "6    beta/pay.c, including 5 renamed lines: 2-5, 7, except 1 differing line: 8",
      "7    crux/pay.c, including 6 renamed lines: 2-5, 7-8",
    ],
    rows: [
      Row { path: "acme/pay.c", comment: 1, code: 8, distinct: 8 },
      Row { path: "beta/pay.c", comment: 1, code: 7, distinct: 1 },
      Row { path: "crux/pay.c", comment: 1, code: 7, distinct: 0 },
    ],
  })
}

test "a name never equals other text, or nothing" with scenarios {
  files: Files = [
    ("top/a.c", "acme_go();\n"),
    ("top/b.c", "BETA_go( ); // dora\n"),
    ("top/c.c", "_go();\n"),
    ("top/d.c", "x_go();\n"),
    ("top/e.c", "acmebeta_go();\n"),
    ("top/f.c", "acme_go();\nbeta_go();\npay(acme, acme);\n"),
  ]

  expect_report(files, "top --customer beta --customer acme --customer dora", Report {
    steps: Steps { raw: 8, copies: 1, distinct: 7 },
    surveyed_with: "--similarity 70 --customer beta --customer acme --customer dora",
    customers: [
      Customer { name: "beta", files: 3, lines: 3 },
      Customer { name: "acme", files: 3, lines: 4 },
      Customer { name: "dora", files: 0, lines: 0 },
    ],
    without_customers: 8,
    copies: [
      "1  in the family of a.c, which is counted in full",
      "1    b.c, including 1 renamed line: 1",
    ],
    rows: [
      Row { path: "a.c", code: 1, distinct: 1 },
      Row { path: "b.c", code: 1, distinct: 0 },
      Row { path: "c.c", code: 1, distinct: 1 },
      Row { path: "d.c", code: 1, distinct: 1 },
      Row { path: "e.c", code: 1, distinct: 1 },
      Row { path: "f.c", code: 3, distinct: 3 },
    ],
  })
}

test "the longest name is taken, as plain text, in the line without its spacing" with scenarios {
  files: Files = [
    ("top/a.c", "say(\"Acme\");\n"),
    ("top/b.c", "say(\"ACMEBANK\");\n"),
    ("top/c.c", "say(\"first national\");\n"),
    ("top/d.c", "say(\"First  National\");\n"),
    ("top/e.c", "say(\"biz\");\n"),
    ("top/f.c", "int Acme Bank;\n"),
    ("top/g.c", "int b.z;\n"),
  ]

  command = "top --customer acme --customer AcmeBank --customer 'First National' --customer b.z"
  expect_report(files, command, Report {
    steps: Steps { raw: 7, copies: 3, distinct: 4 },
    surveyed_with: "--similarity 70 --customer acme --customer AcmeBank --customer First National --customer b.z",
    customers: [
      Customer { name: "acme", files: 1, lines: 1 },
      Customer { name: "AcmeBank", files: 2, lines: 2 },
      Customer { name: "First National", files: 1, lines: 1 },
      Customer { name: "b.z", files: 1, lines: 1 },
    ],
    without_customers: 7,
    copies: [
      "2  in the family of a.c, which is counted in full",
      "1    b.c, including 1 renamed line: 1",
      "1    c.c, including 1 renamed line: 1",
      "1  in the family of f.c, which is counted in full",
      "1    g.c, including 1 renamed line: 1",
    ],
    rows: [
      Row { path: "a.c", code: 1, distinct: 1 },
      Row { path: "b.c", code: 1, distinct: 0 },
      Row { path: "c.c", code: 1, distinct: 0 },
      Row { path: "d.c", code: 1, distinct: 1 },
      Row { path: "e.c", code: 1, distinct: 1 },
      Row { path: "f.c", code: 1, distinct: 1 },
      Row { path: "g.c", code: 1, distinct: 0 },
    ],
  })
}

test "naming customers doesn't part files that are copies as written" with scenarios {
  files: Files = [
    ("top/a.c", "acme_go();\nbeta_go();\ns1();\ns2();\ns3();\nown1();\n"),
    ("top/b.c", "acme_go();\nbeta_go();\ns1();\ns2();\ns3();\nown2();\n"),
  ]

  expect_report(files, "top --customer acme --customer beta", Report {
    steps: Steps { raw: 12, copies: 5, distinct: 7 },
    surveyed_with: "--similarity 70 --customer acme --customer beta",
    customers: [
      Customer { name: "acme", files: 2, lines: 2 },
      Customer { name: "beta", files: 2, lines: 2 },
    ],
    without_customers: 7,
    copies: [
      "5  in the family of a.c, which is counted in full",
      "5    b.c, except 1 differing line: 6",
    ],
    rows: [Row { path: "a.c", code: 6, distinct: 6 }, Row { path: "b.c", code: 6, distinct: 1 }],
  })
}

test "the later use of a line differs, and any earlier member's spelling isn't renamed"
    with scenarios {
  files: Files = [
    ("top/a.c", "acme_go();\ns1();\ns2();\ns3();\ns4();\ns5();\ns5();\ns5();\n"),
    ("top/b.c", "s1();\ns2();\ns3();\nbeta_go();\nacme_go();\ns4();\ns5();\n"),
    ("top/c.c", "s1();\ns2();\ns3();\ns4();\ns5();\nbeta_go();\n"),
  ]

  expect_report(files, "top --customer acme --customer beta --similarity 90", Report {
    steps: Steps { raw: 21, copies: 12, distinct: 9 },
    surveyed_with: "--similarity 90 --customer acme --customer beta",
    customers: [
      Customer { name: "acme", files: 2, lines: 2 },
      Customer { name: "beta", files: 2, lines: 2 },
    ],
    without_customers: 21,
    copies: [
      "12  in the family of a.c, which is counted in full",
      "6    b.c, including 1 renamed line: 4, except 1 differing line: 5",
      "6    c.c",
    ],
    rows: [
      Row { path: "a.c", code: 8, distinct: 8 },
      Row { path: "b.c", code: 7, distinct: 1 },
      Row { path: "c.c", code: 6, distinct: 0 },
    ],
  })
}

test "a bundled file joins its copies apart from names, and a lone file is counted in full"
    with scenarios {
  files: Files = [
    ("top/a.c", "acme1();\nacme2();\nacme3();\nacme4();\nacme5();\nacme6();\nacme7();\n"),
    ("top/b.c", "beta3();\nbeta4();\nbeta5();\nbeta6();\nbeta7();\nbeta8();\nbeta9();\n"),
    ("top/gen.c", "beta_table();\n"),
    ("top/own.c", "acme_table();\n"),
    (
      "top/vendor/v.c",
      "crux1();\ncrux2();\ncrux3();\ncrux4();\ncrux5();\ncrux6();\ncrux7();\ncrux8();\ncrux9();\n",
    ),
  ]

  command = "top --customer acme --customer beta --customer crux --generated gen.c --quoted 40"
  expect_report(files, command, Report {
    steps: Steps { raw: 25, generated: 1, bundled: 9, copies: 5, distinct: 10 },
    comparison: "The quoted count of 40 is 15 above the raw total, and 30 above the distinct code.",
    surveyed_with: "--similarity 70 --generated gen.c --customer acme --customer beta --customer crux",
    customers: [
      Customer { name: "acme", files: 2, lines: 8 },
      Customer { name: "beta", files: 2, lines: 8 },
      Customer { name: "crux", files: 1, lines: 9 },
    ],
    without_customers: 15,
    generated: ["1  named by --generated gen.c", "1    gen.c"],
    bundled: ["9  in vendor/, a folder for outside code", "9    vendor/v.c"],
    copies: [
      "5  in the family of a.c, which is counted in full",
      "5    b.c, including 5 renamed lines: 1-5, except 2 differing lines: 6-7",
    ],
    rows: [
      Row { path: "a.c", code: 7, distinct: 7 },
      Row { path: "b.c", code: 7, distinct: 2 },
      Row { path: "gen.c", code: 1, distinct: 0 },
      Row { path: "own.c", code: 1, distinct: 1 },
      Row { path: "vendor/v.c", code: 9, distinct: 0 },
    ],
  })
}

test "a customer's row counts lines of code with the name, in deducted files too" with scenarios {
  files: Files = [
    ("top/a.c", "// acme\nacme(ACME, beta);\nb(); // dora\nAc me;\n"),
    ("top/dora.txt", "dora\n"),
    ("top/vendor/b.c", "acme;\n"),
  ]

  expected = """
    CUSTOMERS
    Files  Lines  Name
        1      1  Beta
        2      3  acme
        0      0  dora
    Without these names, the distinct code would be 3.

    """

  with_files(files, () => {
    report = run_command("top --customer Beta --customer acme --customer dora").stdout
    expect report.contains("--customer dora\n\n{expected}")
  })
}

test "the customers are shown last, in the order given" with scenarios {
  with_files(sample, () => {
    report = run_command(`top --customer 'b\c' --bundled c.py --customer Acme`).stdout
    expect report.contains(`70 --bundled c.py --customer b\x5cc --customer Acme` + "\n")
  })
}
