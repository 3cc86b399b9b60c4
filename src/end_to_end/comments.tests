// Each language's comments are told from its code.
import server/scenarios
import ./reports { Files, Report, Row, Steps, expect_report }

test "a /* in a page's text hides no code, unless a */ follows" with scenarios {
  files: Files = [
    ("top/a.php", "<p>Put them in docs/*.md</p>\n<?php\n// Totals\n$a = 1;\n\n$b = 2;\n"),
    (
      "top/b.jsx",
      "/* Help\n   page */\nconst Help = () => (\n  <p>Put them in docs/*.md</p>\n);\n// The only export\nexport default Help;\n",
    ),
    ("top/c.c", "int a;\n/* never closed\nint b;\n"),
    ("top/d.php", "<p>See logs/*.txt</p>\n<?php\n$c = 3;\n/* Done */\n$d = 4;\n"),
  ]

  expect_report(files, "top", Report {
    steps: Steps { raw: 21, blank: 1, comments: 9, distinct: 11 },
    rows: [
      Row { path: "a.php", language: "PHP", blank: 1, comment: 1, code: 4, distinct: 4 },
      Row { path: "b.jsx", language: "JavaScript", comment: 3, code: 4, distinct: 4 },
      Row { path: "c.c", comment: 2, code: 1, distinct: 1 },
      Row { path: "d.php", language: "PHP", comment: 3, code: 2, distinct: 2 },
    ],
  })
}

test "a script that's wrapped in <!-- is code" with scenarios {
  files: Files = [
    (
      "top/pay.jsp",
      "<script>\n<!--\nfunction pay(form) \{\n  form.pay.submit();\n}\n//-->\n</script>\n",
    ),
    (
      "top/refund.jsp",
      "<script>\n<!--\nfunction refund(form) \{\n  form.refund.submit();\n}\n//-->\n</script>\n",
    ),
  ]

  expect_report(files, "top", Report {
    steps: Steps { raw: 14, distinct: 14 },
    rows: [
      Row { path: "pay.jsp", language: "HTML", code: 7, distinct: 7 },
      Row { path: "refund.jsp", language: "HTML", code: 7, distinct: 7 },
    ],
  })
}

test "<!-- opens a comment just outside a page's scripts, styles and server code" with scenarios {
  files: Files = [
    ("top/closed.html", "<script src=\"a.js\"/>\n<!-- Menu -->\n<p>Menu</p>\n"),
    ("top/off.html", "<!--\n<script>\nold();\n-->\n<!-- Gone -->\n<p>Off</p>\n"),
    ("top/open.jsp", "<%\nString open = \"<!--\";\nint n = 1;\n%>\n<!-- Total -->\n<p>Total</p>\n"),
    (
      "top/style.jsp",
      "<STYLE TYPE=\"text/css\">\n<!--\np \{ margin: 0 }\n<%-- Wide --%>\n-->\n</Style>\n<!-- Body -->\n<p>Body</p>\n",
    ),
  ]

  expect_report(files, "top", Report {
    steps: Steps { raw: 23, comments: 9, distinct: 14 },
    rows: [
      Row { path: "closed.html", language: "HTML", comment: 1, code: 2, distinct: 2 },
      Row { path: "off.html", language: "HTML", comment: 5, code: 1, distinct: 1 },
      Row { path: "open.jsp", language: "HTML", comment: 1, code: 5, distinct: 5 },
      Row { path: "style.jsp", language: "HTML", comment: 2, code: 6, distinct: 6 },
    ],
  })
}

test "a docstring is a comment and an argument isn't, in a script that only its #! names"
    with scenarios {
  files: Files = [
    ("top/Makefile", "# Build\nall:\n\tcc pay.c\n"),
    ("top/notes", "Call the bank\n"),
    (
      "top/pay",
      "#!/usr/bin/env python3\n\"\"\"Pays.\n\nTwice.\"\"\"\ndef pay(a):\n    \"One fee.\"\n    run(\n        \"\"\"select a\n        # from b\"\"\"\n    )\n    \", \".join(a)\n",
    ),
  ]

  expect_report(files, "top", Report {
    steps: Steps { raw: 14, blank: 1, comments: 5, distinct: 8 },
    rows: [
      Row { path: "Makefile", language: "Make", comment: 1, code: 2, distinct: 2 },
      Row { path: "pay", language: "Python", blank: 1, comment: 4, code: 6, distinct: 6 },
    ],
    not_counted: ["notes: not in a known language"],
  })
}

test "what only looks like a marker opens and closes nothing" with scenarios {
  files: Files = [
    ("top/a.js", "get(`$\{all ? `/api/*` : one}`);\nb = /[/*]/;\nc();\n/* Done */\n"),
    ("top/b.rs", "/* One /* two */\n   still one */\nfn f<'a>() \{}\n// End\n"),
    ("top/c.cs", "p = @\"C:\\\";\n// Path\nq = @\"\n// text\n\";\n"),
    ("top/d.jsp", "<p>5 <% 6</p>\n<!-- Menu -->\n<p>Menu</p>\n"),
  ]

  expect_report(files, "top", Report {
    steps: Steps { raw: 16, comments: 6, distinct: 10 },
    rows: [
      Row { path: "a.js", language: "JavaScript", comment: 1, code: 3, distinct: 3 },
      Row { path: "b.rs", language: "Rust", comment: 3, code: 1, distinct: 1 },
      Row { path: "c.cs", language: "C#", comment: 1, code: 4, distinct: 4 },
      Row { path: "d.jsp", language: "HTML", comment: 1, code: 2, distinct: 2 },
    ],
  })
}
