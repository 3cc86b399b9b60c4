// A family of copies counts its largest member in full, and the others' differing lines.
import server/scenarios
import ./reports { Files, Report, Row, Steps, expect_report }

test "copies have 70% and five lines in common, not counting mere punctuation" with scenarios {
  files: Files = [
    ("top/a.c", "s1();\ns2();\ns3();\ns4();\ns5();\ns6();\ns7();\ns8();\ns9();\ns10();\n"),
    (
      "top/b.c",
      "\u{feff}s1();\r\ns2();\r\ns3();\r\ns4();\r\ns5();\r\ns6();\r\ns7();\r\nb0();\r\nb1();\r\nb2();\r\n",
    ),
    ("top/c.c", "s1();\ns2();\ns3();\ns4();\ns5();\ns6();\nc0();\nc1();\nc2();\nc3();\n"),
    ("top/d.c", "t0();\nt1();\nt2();\nt3();\n\{\n}\n"),
    ("top/e.c", "t0();\nt1();\nt2();\nt3();\n\{\n}\ne();\n"),
    ("top/f.c", ""),
    ("top/g.c", ""),
  ]

  expect_report(files, "top", Report {
    steps: Steps { raw: 43, copies: 7, distinct: 36 },
    copies: [
      "7  in the family of a.c, which is counted in full",
      "7    b.c, except 3 differing lines: 8-10",
    ],
    rows: [
      Row { path: "a.c", code: 10, distinct: 10 },
      Row { path: "b.c", code: 10, distinct: 3 },
      Row { path: "c.c", code: 10, distinct: 10 },
      Row { path: "d.c", code: 6, distinct: 6 },
      Row { path: "e.c", code: 7, distinct: 7 },
      Row { path: "f.c", code: 0, distinct: 0 },
      Row { path: "g.c", code: 0, distinct: 0 },
    ],
  })
}

test "a COBOL program is a copy whatever is in its margins" with scenarios {
  files: Files = [
    (
      "top/acme/FEES.cbl",
      "000100* POSTS THE FEES.                                                 ACME0001\n000200 IDENTIFICATION DIVISION.                                         ACME0001\n000300 PROGRAM-ID. FEES.                                                ACME0001\n000400                                                                  ACME0001\n000500 PROCEDURE DIVISION.                                              ACME0001\n000600     MOVE 1 TO RATE.                                              ACME0001\n000700     ADD RATE TO TOTAL.                                           ACME0001\n000800     GOBACK.                                                      ACME0001\n",
    ),
    (
      "top/beta/FEES.cbl",
      "000010* POSTS THE FEES.                                                 BETA0001\n000020 IDENTIFICATION DIVISION.                                         BETA0001\n000030 PROGRAM-ID. FEES.                                                BETA0001\n000040                                                                  BETA0001\n000050 PROCEDURE DIVISION.                                              BETA0001\n000060     MOVE 2 TO RATE.                                              BETA0001\n000070     ADD RATE TO TOTAL.                                           BETA0001\n000080     GOBACK.                                                      BETA0001\n",
    ),
  ]

  expect_report(files, "top", Report {
    steps: Steps { raw: 16, blank: 2, comments: 2, copies: 5, distinct: 7 },
    copies: [
      "5  in the family of acme/FEES.cbl, which is counted in full",
      "5    beta/FEES.cbl, except 1 differing line: 6",
    ],
    rows: [
      Row { path: "acme/FEES.cbl", language: "COBOL", blank: 1, comment: 1, code: 6, distinct: 6 },
      Row { path: "beta/FEES.cbl", language: "COBOL", blank: 1, comment: 1, code: 6, distinct: 1 },
    ],
  })
}
