# Reviews

## 2027-01-09, at 0e8bc77

### What was tried
- Lines of code, file by file, against Python's own parser (11,650 files, of which 10 differ), and
  against Pygments for C, JavaScript, Perl, shell and others. Then awkward samples by hand.
- `--exclude` on 1,500 random deliveries, with git as the judge of each pattern. Each was refused
  rightly, or gave the same report as deleting the files. Then patterns on odd names.
- Hard links, a file that grows during the survey, the report written into the delivery, UTF-16, and
  300 nested folders with 64 file descriptors.
- 264,000 files with 12,000 licenses, 1,756 patterns, 60,000 links to one file, and two near copies of
  8 million lines. None took over 7 seconds. The first takes 1.5 seconds, but 6.9 with
  `--exclude node_modules`.

Nothing was found wrong in the sums, the families, the links or the customers' names.

### Bugs
Each can give a wrong count with exit code 0 and no warning.

**1. A script that's wrapped in `<!--` is deducted as comment.** Older HTML and JSP pages often wrap
their scripts in this way. Given `pay.jsp`:

    <script>
    <!--
    function pay(form) {
      form.pay.submit();
    }
    //-->
    </script>

- Right: the function's three lines are code, since a browser runs them. Inside a script, `<!--` opens
  no HTML comment. NOTES.md has even a script's real comments as code.
- Seen: 5 comments and 2 lines of code. A `refund.jsp` with another function in the same wrapper is
  then deducted as an identical copy, so the two pages' distinct code is 2.
- Likewise, `String open = "<!--";` in a JSP scriptlet turns the rest of the page into comment, up to
  any `-->`.

**2. A Python string that's an argument is deducted as comment, if an earlier one has a line that
begins with `def ` or `class `.** Given `a.py`:

    check("""
    class A: pass
    """,
    """
    one
    two
    """)

- Right: 7 lines of code. By NOTES.md, a string is a comment if it's a whole statement, and these are
  two arguments of a call. The same happens when the strings are indented, and not with `klass`.
- Seen: 4 lines of code and 3 comments. In real code, LibCST's `test_apply_type_annotations.py` has
  1,726 lines of code and is given 1,087, and CPython 3.11's `test_coroutines.py` loses 183 of 1,866.

**3. Patterns match the wrong files if a name isn't UTF-8, or has a backslash.** Latin-1 names come out
of old archives. README.md says that a pattern is written as in .gitignore, and each right answer here
is what `git ls-files -o -i -x PATTERN` gives. The names are in bash's notation.

| File | Option | Right | Seen |
|-|-|-|-|
| `$'src/caf\xe9.c'` | `--exclude '*[0-9].c'` | Counted, as the name has no digit | Excluded. `--generated` and `--bundled` deduct it too |
| `$'pr\xfcfung/b.c'`, beside `prafung/c.c` | `--exclude 'pr?fung'` | Both excluded | `b.c` is counted, against rule 13 |
| `$'pr\xfcfung/t.c'` | `--exclude $'pr\xfcfung'` | Excluded | Exit code 2, with "--exclude pr\xf4\x8f\xbb\xbcfung matches no source file", which also misquotes the pattern |
| `'test\unit\a.c'` | `--exclude 'test\\unit\\a.c'` | Excluded | Exit code 2, with "matches no source file" |

The last two are refusals, so they at least warn.

**4. A Python docstring that begins on the line of its `def` is counted as code.** Given `a.py`:

    def f(): """One
    two
    three"""

- Right: 1 line of code and 2 comments, since NOTES.md has a docstring as a comment.
- Seen: 3 lines of code. The style is rare, but CPython 3.11's `test_doctest.py` has 183 lines of code
  and is given 2,126.

### For the owner to decide
These follow the notes, or fall under "Markers aren't a parser", but could hurt a user.

- **Should a hard link in `test/` exclude production code?** With `test/pay.c` a hard link to
  `src/pay.c`, `--exclude test` gives a count of 0, where a plain copy gives 2. The report only says
  "src/pay.c: hard link to test/pay.c". A tool that replaces duplicates by links would cause this. A
  link named `pay.c.bak` also takes `pay.c` out of the count, with no option at all.
- **Should the report warn of a comment that runs to the end of its file?** In each of these, a `/*`
  that's no comment hides all the code after it, and nothing in the report shows that:
  - C#: `$"{(all ? "*/*" : "text/html")}"`, and the like in Scala and Swift
  - MySQL: `'it\'s in /data/*.csv'`
  - Groovy: `path =~ /^\/api\/*/`
  - assembly: `mov eax, 1 ; copies /tmp/*`
  - Rust: `r##"a "# b /* c"##`
- **Should a `;` after an instruction begin a comment in assembly?** It doesn't, so two `.asm` files
  that differ only in such comments, on every line, are both counted in full.
- **Should a license that merely mentions another mark a library?** If `app/LICENSE` says "Proprietary.
  Parts are under the Apache License." and any source lies outside `app/`, all of `app/` is deducted,
  and the report says that its "LICENSE is the Apache license". `--not-bundled app` corrects it.
