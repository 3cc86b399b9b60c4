// A file's lines may end with LF, CR or NEL.
import server/scenarios
import ./reports { Files, Report, Row, Steps, expect_report }

test "CR ends the lines of a file whose only LF is its last character" with scenarios {
  files: Files = [
    ("top/a.c", "// Pay\rint a;\rint b;\rint c;\n"),
    ("top/b.c", "int d;\r\rint e;\r\n"),
    ("top/c.c", "int f;\r\n"),
    ("top/d.c", "int g;\rint h;\nint i;\n"),
  ]

  expect_report(files, "top", Report {
    steps: Steps { raw: 10, blank: 1, comments: 1, distinct: 8 },
    rows: [
      Row { path: "a.c", comment: 1, code: 3, distinct: 3 },
      Row { path: "b.c", blank: 1, code: 2, distinct: 2 },
      Row { path: "c.c", code: 1, distinct: 1 },
      Row { path: "d.c", code: 2, distinct: 2 },
    ],
  })
}

test "a program whose lines end with NEL is counted as one with LF is" with scenarios {
  files: Files = [
    (
      "top/a/POST.cbl",
      "      * POSTS THE LEDGER.\u{85}\u{85}       IDENTIFICATION DIVISION.\u{85}       PROGRAM-ID. POST.\u{85}",
    ),
    (
      "top/b/POST.cbl",
      "      * POSTS THE LEDGER.\n\n       IDENTIFICATION DIVISION.\n       PROGRAM-ID. POST.\n",
    ),
    (
      "top/c/POST.cbl",
      "      * POSTS THE LEDGER.\u{85}\u{85}       IDENTIFICATION DIVISION.\u{85}       PROGRAM-ID. POST.\u{85}\n",
    ),
  ]

  expect_report(files, "top", Report {
    steps: Steps { raw: 12, blank: 3, comments: 3, copies: 4, distinct: 2 },
    copies: [
      "4  in the family of a/POST.cbl, which is counted in full",
      "2    b/POST.cbl",
      "2    c/POST.cbl",
    ],
    rows: [
      Row { path: "a/POST.cbl", language: "COBOL", blank: 1, comment: 1, code: 2, distinct: 2 },
      Row { path: "b/POST.cbl", language: "COBOL", blank: 1, comment: 1, code: 2, distinct: 0 },
      Row { path: "c/POST.cbl", language: "COBOL", blank: 1, comment: 1, code: 2, distinct: 0 },
    ],
  })
}

test "NEL ends no line beside a CR or an earlier LF, and a byte 0x85 never does" with scenarios {
  files: Files = [
    ("top/cr.c", "a(\"\u{85}\");\rb();\r"),
    ("top/last.pli", " /* Pay */\u{85}\u{85} A = 1;\u{85} B = 2;\n"),
    ("top/lf.c", "c(\"\u{85}\");\nd();\n"),
    ("top/name.c", "e(\"Å…\");"),
  ]

  expect_report(files, "top", Report {
    steps: Steps { raw: 9, blank: 1, comments: 1, distinct: 7 },
    rows: [
      Row { path: "cr.c", code: 2, distinct: 2 },
      Row { path: "last.pli", language: "PL/I", blank: 1, comment: 1, code: 2, distinct: 2 },
      Row { path: "lf.c", code: 2, distinct: 2 },
      Row { path: "name.c", code: 1, distinct: 1 },
    ],
  })
}
