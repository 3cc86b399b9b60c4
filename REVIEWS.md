# Reviews

Settled since: the first review's bugs 1 and 3, and the second's bugs 1 and 2 and its question about
NEL. The other bugs stand.

## 2027-01-09, at 0e8bc77

### What was tried
- Lines of code, file by file, against Python's own parser (11,650 files, of which 10 differ), and
  against Pygments for C, JavaScript, Perl, shell and others. Then awkward samples by hand.
- `--exclude` on 1,500 random deliveries, with git as the judge of each pattern. Each was refused
  rightly, or gave the same report as deleting the files. Then patterns on odd names.
- Hard links, a file that grows during the survey, the report written into the delivery, UTF-16, and
  300 nested folders with 64 file descriptors.
- 264,000 files with 12,000 licenses, 1,756 patterns, 60,000 links to one file, and two near copies of
  8 million lines. None took over 7 seconds. The first takes 1.5 seconds, but 6.9 with
  `--exclude node_modules`.

Nothing was found wrong in the sums, the families, the links or the customers' names.

### Bugs
Each can give a wrong count with exit code 0 and no warning.

**1. A script that's wrapped in `<!--` is deducted as comment.** Older HTML and JSP pages often wrap
their scripts in this way. Given `pay.jsp`:

    <script>
    <!--
    function pay(form) {
      form.pay.submit();
    }
    //-->
    </script>

- Right: the function's three lines are code, since a browser runs them. Inside a script, `<!--` opens
  no HTML comment. NOTES.md has even a script's real comments as code.
- Seen: 5 comments and 2 lines of code. A `refund.jsp` with another function in the same wrapper is
  then deducted as an identical copy, so the two pages' distinct code is 2.
- Likewise, `String open = "<!--";` in a JSP scriptlet turns the rest of the page into comment, up to
  any `-->`.

**2. A Python string that's an argument is deducted as comment, if an earlier one has a line that
begins with `def ` or `class `.** Given `a.py`:

    check("""
    class A: pass
    """,
    """
    one
    two
    """)

- Right: 7 lines of code. By NOTES.md, a string is a comment if it's a whole statement, and these are
  two arguments of a call. The same happens when the strings are indented, and not with `klass`.
- Seen: 4 lines of code and 3 comments. In real code, LibCST's `test_apply_type_annotations.py` has
  1,726 lines of code and is given 1,087, and CPython 3.11's `test_coroutines.py` loses 183 of 1,866.

**3. Patterns match the wrong files if a name isn't UTF-8, or has a backslash.** Latin-1 names come out
of old archives. README.md says that a pattern is written as in .gitignore, and each right answer here
is what `git ls-files -o -i -x PATTERN` gives. The names are in bash's notation.

| File | Option | Right | Seen |
|-|-|-|-|
| `$'src/caf\xe9.c'` | `--exclude '*[0-9].c'` | Counted, as the name has no digit | Excluded. `--generated` and `--bundled` deduct it too |
| `$'pr\xfcfung/b.c'`, beside `prafung/c.c` | `--exclude 'pr?fung'` | Both excluded | `b.c` is counted, against rule 13 |
| `$'pr\xfcfung/t.c'` | `--exclude $'pr\xfcfung'` | Excluded | Exit code 2, with "--exclude pr\xf4\x8f\xbb\xbcfung matches no source file", which also misquotes the pattern |
| `'test\unit\a.c'` | `--exclude 'test\\unit\\a.c'` | Excluded | Exit code 2, with "matches no source file" |

The last two are refusals, so they at least warn.

**4. A Python docstring that begins on the line of its `def` is counted as code.** Given `a.py`:

    def f(): """One
    two
    three"""

- Right: 1 line of code and 2 comments, since NOTES.md has a docstring as a comment.
- Seen: 3 lines of code. The style is rare, but CPython 3.11's `test_doctest.py` has 183 lines of code
  and is given 2,126.

### For the owner to decide
These follow the notes, or fall under "Markers aren't a parser", but could hurt a user.

- **Should a hard link in `test/` exclude production code?** With `test/pay.c` a hard link to
  `src/pay.c`, `--exclude test` gives a count of 0, where a plain copy gives 2. The report only says
  "src/pay.c: hard link to test/pay.c". A tool that replaces duplicates by links would cause this. A
  link named `pay.c.bak` also takes `pay.c` out of the count, with no option at all.
- **Should the report warn of a comment that runs to the end of its file?** In each of these, a `/*`
  that's no comment hides all the code after it, and nothing in the report shows that:
  - C#: `$"{(all ? "*/*" : "text/html")}"`, and the like in Scala and Swift
  - MySQL: `'it\'s in /data/*.csv'`
  - Groovy: `path =~ /^\/api\/*/`
  - assembly: `mov eax, 1 ; copies /tmp/*`
  - Rust: `r##"a "# b /* c"##`
- **Should a `;` after an instruction begin a comment in assembly?** It doesn't, so two `.asm` files
  that differ only in such comments, on every line, are both counted in full.
- **Should a license that merely mentions another mark a library?** If `app/LICENSE` says "Proprietary.
  Parts are under the Apache License." and any source lies outside `app/`, all of `app/` is deducted,
  and the report says that its "LICENSE is the Apache license". `--not-bundled app` corrects it.

## 2027-01-09, second review, at c294036
The code hasn't changed since the review above, so its bugs stand. This one looked elsewhere.

### What was tried
- The signs of generated and bundled files, on the JDK, Go, the Google Cloud SDK and a system's headers
  and libraries. That took reading the notices that were found, searching for ones that were missed,
  and surveying 33,000 of the files again in capitals. Then 17 standard license files.
- Lines of code, file by file, against a separate lexer. All 15,224 Java files, 11,058 Go files and
  7,272 C and C++ headers agree. Of 642 files of Go's assembly, 6 differ, by 5 lines at most.
- Mainframe code (COBOL, PL/I, assembler, JCL and EBCDIC), Shift-JIS, and extensions with two meanings.
- A file that's replaced or cut short during the survey, and a folder that's swapped for a link, 300
  times each. A project inside a copy of itself, a path of 6,000 bytes, odd values of the options, and
  a closed or full output. Nothing was wrong in any of these.
- A file of 30 million lines (12 seconds, 2.3 GB), a line of 95 MB, and the JDK at `--similarity 1`.

### Bugs
All give exit code 0. Bugs 1, 2 and 5 show a reason in the report, which a reader may catch. Bugs 3, 4
and 6 show nothing.

**1. In a comment in capitals, the middle of a sentence is taken for a generator's notice.** COBOL, JCL
and PL/I are usually commented in capitals. Given `POST.cbl`, with its `*` in column 7:

          * POSTS THE TRANSACTIONS THAT ARE
          * GENERATED BY THE NIGHT RUN.
           IDENTIFICATION DIVISION.
           PROGRAM-ID. POST.

- Right: 2 distinct lines. By README.md, a notice is a sentence that begins "Generated by", and this
  one begins "POSTS". The same comment in lower case gives 2.
- Seen: 0. The whole program is deducted, as `the header says "GENERATED BY THE NIGHT RUN."`. Of the
  real files that were put in capitals, seven were lost in this way, `jpeglib.h` among them.

**2. A header that has "do not edit" and "generated" anywhere in it deducts the file.** Given
`Fees.java`:

    // Works out the fees on each generated invoice.
    // Do not edit the rates without asking Finance.
    class Fees {}

- Right: 1 distinct line. Neither sentence says that the file is generated, and neither README.md nor
  NOTES.md has such a rule.
- Seen: 0, as `the header says "Works out the fees on each generated invoice."`.
- So is a file that says "This file is NOT generated. Do not edit it without a review.", and one that
  says "Do not edit or remove this copyright notice." and "Handles degenerated ranges."

**3. In Shift-JIS, a Python docstring can turn the code after it into comment.** It takes a last
character whose second byte is 0x5c, such as the common 能 or 表. Given `pay.py`, saved in Shift-JIS:

    # coding: shift_jis
    """振込機能"""
    def pay(a):
        return a + 1
    print(pay(1))

- Right: 3 lines of code and 2 comments, as in UTF-8. Python runs it, and prints 2.
- Seen: 5 comments and no code. The file isn't listed as unreadable either.

**4. A notice in lower case is missed if the comment above it doesn't end with a period.** Given `a.py`,
which begins as dateutil's `_version.py` does:

    # coding: utf-8
    # file generated by setuptools_scm
    version = 1

- Right: deducted as generated, as it is without the first line, which is no part of the sentence.
- Seen: counted as original. So is `// generated by openapi-generator` under `/* eslint-disable */`,
  and `# generated by make` under `# Hands off!`, though not under `# Hands off.`. In real code, the
  4,108 lines of Go's `test/cmplxdivide1.go` are charged, since its notice is under `// skip`.
- Mind bug 1 in mending this: the two are mistakes in opposite directions.

**5. The supplier's own file is deducted as a library, if its header has a few of a banner's words.**

| First line of the file | Seen: bundled, as "the header is that of" |
|-|-|
| `/* Our theme. Built on Bootstrap (https://getbootstrap.com/). */` | Bootstrap |
| `/** @license Reactive Payments Ltd. Proprietary. */` | React |
| `// Dates are formatted by hand. Careful! moment.js is not loaded here.` | Moment.js |

- Right: each is counted. README.md deducts "files with a well-known library's banner", and none of
  these is one.

**6. In assembly, a directive with a space after its `#` is deducted as comment.** That's the GNU way
to indent them. Given `a.S`:

    #ifndef N
    # define N 1
    #endif
    mov $N, %eax

- Right: 4 lines of code. `gcc -E` turns the last into `mov $1, %eax`.
- Seen: 3 lines of code and 1 comment.

**7. The report names the wrong license.** No figure is affected.
- Right: a `COPYING` with the text of LGPL 2.0, the "GNU Library General Public License", is the LGPL,
  as 2.1 and 3 are. The GNU Free Documentation License isn't the GPL either.
- Seen: both are called "the GPL license".

### For the owner to decide
These follow the notes, or are gaps that README.md names, but could hurt a user.

- **Should NEL end a line?** NOTES.md says to convert an EBCDIC file first. But a z/OS text file ends
  its lines with 0x15, which `iconv -f IBM1047 -t UTF-8` turns into U+0085. The whole program is then
  one line, with exit code 0 and no warning. One that began with a comment had no code at all. A file
  of 80-byte records with no line endings is one line too.
- **Should the margins be ignored in PL/I, as in COBOL?** With sequence numbers in columns 73 to 80, its
  comments and blank lines are code, and a renumbered copy is counted in full. Two such copies of 10
  lines of code gave 24. Mainframe assembler's `*` comments are counted as code too, and so are
  MySQL's `#` comments.
- **Should a comment after the first line of code be a notice?** A hand-written `schema.sql` that begins
  `CREATE TABLE account (` and then `-- Auto-generated primary key` is deducted whole.
- **Should `>>SOURCE FORMAT FREE` be heeded?** If such a program is indented by seven spaces, its columns
  73 to 80 are dropped. Two that differed only in a rate there, 100 and 999, were reported as copies
  with no differing line.
- **Should a `.ts` file that begins `<?xml` be TypeScript?** Qt's translations have that extension, and
  all their lines are charged as code, though NOTES.md leaves XML out. MATLAB's `.m` is likewise taken
  for Objective-C, so its `%` comments are charged.
- **Should a source file with one NUL make the report incomplete?** A script with a NUL in a string is
  listed as binary data and is in no total, with exit code 0.
- **Is the slow case in README.md rare enough?** Batch jobs can have that shape. 40,000 made-up JCL jobs
  of 41 lines, drawn from 60 programs and 150 data sets, took 64 seconds. With `--similarity 30`, the
  run was stopped after 200.
