// A generator's notice in a file's header deducts the file, and is quoted as the reason.
import server/scenarios
import ./reports { Files, Report, Row, Steps, expect_report }

const labeled_client: Files = [
  (
    "top/client.py",
    """
      \"""Client for payments.\"""
      # NOTE: This file is autogenerated and should not be edited by hand.

      import api
      x = api.open()

      """,
  ),
  ("top/own.py", "y = 1\n"),
]

test "a notice that follows a label is deducted, and quoted with the label" with scenarios {
  expect_report(labeled_client, "top", Report {
    steps: Steps { raw: 6, blank: 1, comments: 2, generated: 2, distinct: 1 },
    generated: [
      `2  the header says "NOTE: This file is autogenerated and should not be edited by hand."`,
      "2    client.py",
    ],
    rows: [
      Row { path: "client.py", language: "Python", blank: 1, comment: 2, code: 2, distinct: 0 },
      Row { path: "own.py", language: "Python", code: 1, distinct: 1 },
    ],
  })
}

test "--not-generated overrules a labeled notice" with scenarios {
  expect_report(labeled_client, "top --not-generated client.py", Report {
    steps: Steps { raw: 6, blank: 1, comments: 2, distinct: 3 },
    surveyed_with: "--similarity 70 --not-generated client.py",
    rows: [
      Row { path: "client.py", language: "Python", blank: 1, comment: 2, code: 2, distinct: 2 },
      Row { path: "own.py", language: "Python", code: 1, distinct: 1 },
    ],
  })
}

test "a label in lower case counts, even after an unfinished sentence" with scenarios {
  files: Files = [
    (
      "top/stubs.c",
      "/*\n * Table of calls\n * warning: this file is automatically generated by the stub maker\n */\nint a;\nint b;\n",
    ),
  ]

  expect_report(files, "top", Report {
    steps: Steps { raw: 6, comments: 4, generated: 2, distinct: 0 },
    generated: [
      `2  the header says "warning: this file is automatically generated by the stub maker"`,
      "2    stubs.c",
    ],
    rows: [Row { path: "stubs.c", comment: 4, code: 2, distinct: 0 }],
  })
}

test "a label may end in an exclamation mark or a colon" with scenarios {
  files: Files = [
    ("top/a.go", "// WARNING! GENERATED FILE - DO NOT MODIFY\npackage a\n"),
    ("top/b.sql", "-- Important: Generated from the schema.\nselect 1;\nselect 2;\n"),
  ]

  expect_report(files, "top", Report {
    steps: Steps { raw: 5, comments: 2, generated: 3, distinct: 0 },
    generated: [
      `1  the header says "WARNING! GENERATED FILE - DO NOT MODIFY"`,
      "1    a.go",
      `2  the header says "Important: Generated from the schema."`,
      "2    b.sql",
    ],
    rows: [
      Row { path: "a.go", language: "Go", comment: 1, code: 1, distinct: 0 },
      Row { path: "b.sql", language: "SQL", comment: 1, code: 2, distinct: 0 },
    ],
  })
}

test "a label makes no notice of other words, or outside the header" with scenarios {
  files: Files = [
    ("top/a.c", "// Note: the key is generated by the database.\nint a;\n"),
    ("top/b.c", "// Returns: generated code for the form.\nint b;\n"),
    ("top/c.java", "// NOTE: Auto-generated method stub\nint c;\n"),
    ("top/d.c", "int d;\nint e;\nint f;\n// NOTE: This file is generated.\n"),
  ]

  expect_report(files, "top", Report {
    steps: Steps { raw: 10, comments: 4, distinct: 6 },
    rows: [
      Row { path: "a.c", comment: 1, code: 1, distinct: 1 },
      Row { path: "b.c", comment: 1, code: 1, distinct: 1 },
      Row { path: "c.java", language: "Java", comment: 1, code: 1, distinct: 1 },
      Row { path: "d.c", comment: 1, code: 3, distinct: 3 },
    ],
  })
}

test "a labeled notice comes before the signs of bundled code and copies" with scenarios {
  files: Files = [
    ("top/acme/rates.c", "// CAUTION: Auto-generated from the rate sheet.\nint low;\nint high;\n"),
    ("top/beta/rates.c", "// CAUTION: Auto-generated from the rate sheet.\nint low;\nint high;\n"),
    (
      "top/vendor/rates.c",
      "// CAUTION: Auto-generated from the rate sheet.\nint low;\nint high;\n",
    ),
  ]

  expect_report(files, "top", Report {
    steps: Steps { raw: 9, comments: 3, generated: 6, distinct: 0 },
    generated: [
      `6  the header says "CAUTION: Auto-generated from the rate sheet."`,
      "2    acme/rates.c",
      "2    beta/rates.c",
      "2    vendor/rates.c",
    ],
    rows: [
      Row { path: "acme/rates.c", comment: 1, code: 2, distinct: 0 },
      Row { path: "beta/rates.c", comment: 1, code: 2, distinct: 0 },
      Row { path: "vendor/rates.c", comment: 1, code: 2, distinct: 0 },
    ],
  })
}

test "a sentence in capitals that runs on to the next line is no notice" with scenarios {
  files: Files = [
    (
      "top/BOX.cbl",
      "      * PRINTS THE STATEMENTS,   *\n      * GENERATED FROM LEDGERS.  *\n       IDENTIFICATION DIVISION.\n       PROGRAM-ID. BOX.\n",
    ),
    (
      "top/GAP.cbl",
      "      * CUSTOMER RECORD\n\n      * GENERATED BY DCLGEN\n       IDENTIFICATION DIVISION.\n       PROGRAM-ID. GAP.\n",
    ),
    (
      "top/LABEL.cbl",
      "      * CUSTOMER SCREEN\n      * NOTE: GENERATED BY SDF\n       IDENTIFICATION DIVISION.\n       PROGRAM-ID. LABEL.\n",
    ),
    (
      "top/MIXED.cbl",
      "      * Copyright Acme\n      * GENERATED BY MAKE\n       IDENTIFICATION DIVISION.\n       PROGRAM-ID. MIXED.\n",
    ),
    (
      "top/POST.cbl",
      "      * POSTS THE TRANSACTIONS THAT ARE\n      * GENERATED BY THE NIGHT RUN.\n       IDENTIFICATION DIVISION.\n       PROGRAM-ID. POST.\n",
    ),
    (
      "top/STOP.cbl",
      "      * ACCOUNT RECORD.\n      * GENERATED BY PACBASE.\n       IDENTIFICATION DIVISION.\n       PROGRAM-ID. STOP.\n",
    ),
    (
      "top/THIS.cbl",
      "      * CUSTOMER UPDATE\n      * THIS CODE WAS GENERATED BY TELON\n       IDENTIFICATION DIVISION.\n       PROGRAM-ID. THIS.\n",
    ),
  ]

  expect_report(files, "top", Report {
    steps: Steps { raw: 29, blank: 1, comments: 14, generated: 10, distinct: 4 },
    generated: [
      `2  the header says "GENERATED BY DCLGEN"`,
      "2    GAP.cbl",
      `2  the header says "NOTE: GENERATED BY SDF"`,
      "2    LABEL.cbl",
      `2  the header says "GENERATED BY MAKE"`,
      "2    MIXED.cbl",
      `2  the header says "GENERATED BY PACBASE."`,
      "2    STOP.cbl",
      `2  the header says "THIS CODE WAS GENERATED BY TELON"`,
      "2    THIS.cbl",
    ],
    rows: [
      Row { path: "BOX.cbl", language: "COBOL", comment: 2, code: 2, distinct: 2 },
      Row { path: "GAP.cbl", language: "COBOL", blank: 1, comment: 2, code: 2, distinct: 0 },
      Row { path: "LABEL.cbl", language: "COBOL", comment: 2, code: 2, distinct: 0 },
      Row { path: "MIXED.cbl", language: "COBOL", comment: 2, code: 2, distinct: 0 },
      Row { path: "POST.cbl", language: "COBOL", comment: 2, code: 2, distinct: 2 },
      Row { path: "STOP.cbl", language: "COBOL", comment: 2, code: 2, distinct: 0 },
      Row { path: "THIS.cbl", language: "COBOL", comment: 2, code: 2, distinct: 0 },
    ],
  })
}

test "\"do not edit\" and \"generated\" are only a notice if they're about the file"
    with scenarios {
  files: Files = [
    (
      "top/Fees.java",
      "// Works out the fees on each generated invoice.\n// Do not edit the rates without asking Finance.\nclass Fees \{}\n",
    ),
    ("top/Hand.java", "// This file is NOT generated. Do not edit.\nclass Hand \{}\n"),
    (
      "top/Range.java",
      "// Handles degenerated ranges.\n// Do not edit this file.\nclass Range \{}\n",
    ),
    (
      "top/Rpc.java",
      "// Please do not edit this file.\n// It was generated using rpcgen.\nclass Rpc \{}\n",
    ),
    ("top/Stub.java", "// Stub class generated by rmic, do not edit.\nclass Stub \{}\n"),
    (
      "top/Table.java",
      "// DO NOT EDIT BY HAND\n// The build keeps it regenerated.\nclass Table \{}\n",
    ),
  ]

  expect_report(files, "top", Report {
    steps: Steps { raw: 16, comments: 10, generated: 3, distinct: 3 },
    generated: [
      `1  the header says "It was generated using rpcgen."`,
      "1    Rpc.java",
      `1  the header says "Stub class generated by rmic, do not edit."`,
      "1    Stub.java",
      `1  the header says "The build keeps it regenerated."`,
      "1    Table.java",
    ],
    rows: [
      Row { path: "Fees.java", language: "Java", comment: 2, code: 1, distinct: 1 },
      Row { path: "Hand.java", language: "Java", comment: 1, code: 1, distinct: 1 },
      Row { path: "Range.java", language: "Java", comment: 2, code: 1, distinct: 1 },
      Row { path: "Rpc.java", language: "Java", comment: 2, code: 1, distinct: 0 },
      Row { path: "Stub.java", language: "Java", comment: 1, code: 1, distinct: 0 },
      Row { path: "Table.java", language: "Java", comment: 2, code: 1, distinct: 0 },
    ],
  })
}

test "a folder or a name is a sign too, and a notice may begin inside a line" with scenarios {
  files: Files = [
    ("top/.svn/base.c", "old();\n"),
    ("top/Generated/b.c", "b1();\nb2();\n"),
    ("top/a.pb.go", "package a\n"),
    ("top/config.h", "/* config.h.  Generated from config.h.in by configure. */\nint c;\n"),
    ("top/film.ts", "G\u{0}\u{1}"),
    ("top/keys.c", "// Holds keys, ids, etc. generated by the database.\nint k;\n"),
  ]

  expect_report(files, "top", Report {
    steps: Steps { raw: 7, comments: 2, generated: 4, distinct: 1 },
    generated: [
      "2  in Generated/, a folder for generated code",
      "2    Generated/b.c",
      "1  the name ends in .pb.go",
      "1    a.pb.go",
      `1  the header says "config.h.  Generated from config.h.in by configure."`,
      "1    config.h",
    ],
    rows: [
      Row { path: "Generated/b.c", code: 2, distinct: 0 },
      Row { path: "a.pb.go", language: "Go", code: 1, distinct: 0 },
      Row { path: "config.h", comment: 1, code: 1, distinct: 0 },
      Row { path: "keys.c", comment: 1, code: 1, distinct: 1 },
    ],
    not_counted: [".svn: version control's own folder", "film.ts: binary data"],
  })
}
