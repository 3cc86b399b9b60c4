# How Much Code Is There

`howmuch` is for a buyer who is quoted software maintenance by the line, and wants to check the
supplier's count. It reads a folder of delivered source code, and steps down from the raw total of
lines to the distinct code. It deducts blank lines, comments, generated files, bundled outside code and
copies, and lists the files and reasons behind every deduction. It runs on Linux, changes nothing, and
follows no symbolic link inside the delivery.

It's proved that the figures add up, that no line is deducted twice, and that links never raise the
count. Recognizing comments, generated files and libraries is only tested, and has
[known limits](#known-limits). [How sure it is](#how-sure-it-is) has the details.

## Running a survey
Build the program from the top of this project:

    stet build -o tmp/howmuch

Then give it the delivery's folder. These commands make a small delivery that has a program, a copy of
it for a second customer, a generated file and a library. The last one checks a quote of 22 lines.

    mkdir -p tmp/demo/acme tmp/demo/beta tmp/demo/vendor
    printf '// Pays a bill.\n\nopen();\ncheck();\nfee(1);\npost();\naudit();\nclose();\n' > tmp/demo/acme/pay.c
    sed 's/fee(1)/fee(2)/' tmp/demo/acme/pay.c > tmp/demo/beta/pay.c
    printf '# Generated by make.\nLOW = 1\nHIGH = 9\n' > tmp/demo/rates.py
    printf 'pack();\nunpack();\nverify();\n' > tmp/demo/vendor/zip.c
    tmp/howmuch tmp/demo --quoted 22

The report shows that only 7 of those lines are distinct code:

                       Lines  Leaves
    Raw total             22
    - Blank lines          2      20
    - Comments             3      17
    - Generated files      2      15
    - Bundled code         3      12
    - Copies               5       7
    = Distinct code        7

    The quoted count of 22 is equal to the raw total, and 15 above the distinct code.

    Surveyed with --similarity 70

    BY LANGUAGE
    Files  Raw  Blank  Comment  Code  Distinct  Language
        3   19      2        2    15         7  C
        1    3      0        1     2         0  Python

    GENERATED FILES
            2  the header says "Generated by make."
            2    rates.py

    BUNDLED CODE
            3  in vendor/, a folder for outside code
            3    vendor/zip.c

    COPIES
            5  in the family of acme/pay.c, which is counted in full
            5    beta/pay.c, except 1 differing line: 5

    BLANK LINES AND COMMENTS, BY FILE
    Raw  Blank  Comment  Code  Distinct  File
      8      1        1     6         6  acme/pay.c
      8      1        1     6         1  beta/pay.c
      3      0        1     2         0  rates.py
      3      0        0     3         0  vendor/zip.c

If anything wasn't counted, such as a document or a link, the report ends by listing it under NOT
COUNTED. The exit code is 0 for a full survey, 1 if something couldn't be read (the report says what),
2 for a wrong option or folder, and 3 if the report couldn't be written.

## What it deducts
Blank lines and comments are deducted first. The other three deductions take lines of code:

| Deduction | What it takes |
|-|-|
| Generated files | Files with a generator's notice in their header, a name such as `*.pb.go`, or a folder such as `generated/` |
| Bundled code | Folders such as `vendor/` and `node_modules/`, folders with an open-source license of their own, and files with a well-known library's banner |
| Copies | The lines that a copy shares with its family. The largest member is counted in full, and the report gives the numbers of the others' differing lines |

These are signs and not certainties, so read the reasons, and use the options to correct any that are
wrong.

## Options
Options follow the folder, as `--quoted` does in the example above.

| Option | Meaning |
|-|-|
| `--generated PATTERN`, `--bundled PATTERN` | Deduct these files too. A pattern may be a path such as `lib/zip`, or have wildcards, as in `'*_stub.c'` |
| `--not-generated PATTERN` | Ignore the signs that these files are generated |
| `--not-bundled PATTERN` | Ignore the signs of bundled code on these folders or files, and on the folders above them |
| `--exclude PATTERN` | Leave these source files out of every figure, as if they hadn't been delivered |
| `--similarity PERCENT` | The share of lines that copies have in common, 70 by default |
| `--customer NAME` | See through this customer's name in a copy. Give it once for each of two or more |
| `--quoted LINES` | Compare the supplier's count with the survey's |

### Patterns
Any option that takes a pattern may be repeated. A pattern is written as in .gitignore, but its first
`#` and its last spaces are part of it, as they are for git's own `--exclude`.

A pattern matches a name's own bytes, however the report shows them. So the folder that's shown as
`pr\xfcfung` is matched by `'pr?fung'`, or in bash by `$'pr\xfcfung'`. A `?` is one byte, and a backslash
in a name takes two in a pattern. The report echoes a pattern as it shows a name.

### Code that's taken for a library
`--not-bundled` has two uses:

    tmp/howmuch delivery --not-bundled pay        # pay/LICENSE is the supplier's own
    tmp/howmuch delivery --not-bundled 'pay/**'   # everything in pay/ is the supplier's own

The first still deducts `pay/vendor/`, and the second doesn't. On each file's path, the survey takes
the deepest folder, or the file itself, that any of these patterns matches. Signs at that level and
above it are ignored. Signs below it still count, and the outermost of them is the reason. A folder's
signs are its name and its license, and a file's is its banner.

As in .gitignore, a bare name matches at any depth, so `--not-bundled go` also clears
`go/src/cmd/vendor/golang.org/x/tools/go/`. To name just the folder at the top, write `/go`.

### Leaving out what the contract doesn't cover
If maintenance is quoted on production code alone, exclude the tests and demos:

    tmp/howmuch delivery --exclude test --exclude '*_test.c' --exclude /demo

A source file that a pattern matches, by its own path or a folder above it, is excluded, whatever the
other options and the signs say. That's no deduction: the file is in no total or table, not even the
raw total. It's listed under NOT COUNTED, with the first pattern that matches it:

    test/pay_test.c: excluded by --exclude test

The rest is surveyed as if those files hadn't been delivered. So excluding can raise the count, if an
excluded file was all that joined two copies, or all the source outside a licensed folder. What isn't
a source file, or can't be read, keeps its own reason, even in an excluded folder.

A file with hard links is excluded if any of its source names is. Its names that no pattern matches
are listed as hard links to that one. So that no link raises the count, they still join the file's
copies into one family, and are still source outside a licensed folder, unless you exclude them too.

### Customers' names
A supplier may make another customer's copy by changing the name throughout, so that `ACME_RATE`
becomes `BETA_RATE`. If you name the customers, such lines are deducted as copies:

    tmp/howmuch delivery --customer acme --customer Beta

A name is plain text, and A to Z match in either case. It's sought in each line of code, without the
line's comments or its spacing outside strings. So `'First National'` is only found in a string, and
`FirstNational` or `first_national` has to be given as a name of its own.

**A short name is also found inside ordinary words.** With `ing` and `ed` as customers, `opening()`
and `opened()` are the same line. The report shows how often each name was found, so look there for
one that's found too often, or never:

    CUSTOMERS
    Files  Lines  Name
        1      5  acme
        1      6  Beta
    Without these names, the distinct code would be 15.

Two files are copies if they are so as written, or apart from names, and a family's lines are always
compared apart from names. As evidence, each copy lists its renamed lines, which are the deducted
ones that no earlier member of its family has as written:

            6    beta/pay.c, including 5 renamed lines: 2-5, 7, except 1 differing line: 8

One name alone is refused. So are two that differ only in the case of A to Z, and one that's empty,
or mere punctuation or spacing.

## Known limits
In each of these cases a count can be wrong, with exit code 0 and no warning.

**An option corrects these.** Where a file is wrongly deducted, the report's reason shows it.

| What goes wrong | The count is | Correct it with |
|-|-|-|
| A generator's notice is missed if it's in unusual words. So is one in lower case under a comment that doesn't end with a period, such as `# coding: utf-8`. | Too high | `--generated` |
| A comment near the top is taken for a notice, as `-- Auto-generated primary key` is under `CREATE TABLE account (`. | Too low | `--not-generated` |
| The supplier's own file is taken for a library if its header has a few words of a banner, such as `(https://getbootstrap.com/)` or `@license Reactive Payments`. | Too low | `--not-bundled` |
| The supplier's own folder is taken for a library if its license merely mentions an open-source one, as in "Parts are under the Apache License". | Too low | `--not-bundled` |
| Qt's translations are counted as TypeScript, since their names end in `.ts`. | Too high | `--exclude` |

**No option corrects these,** so check such files by hand, in the report's table by file.

| What goes wrong | The count is |
|-|-|
| A `/*` that isn't a comment can hide all the code after it. That's been seen in a string inside a C#, Scala or Swift string, a MySQL string with `\'`, a Groovy `/pattern/`, a Rust `r##"` string, and after a `;` in assembly. | Too low |
| A Python string that's an argument is taken for a comment, if an earlier one has a line that begins with `def ` or `class `. | Too low |
| A Python docstring that begins on the line of its `def` is counted as code. | Too high |
| In Shift-JIS, a Python docstring that ends in a character such as 能 or 表 hides the code after it. Convert the file to UTF-8 first. | Too low |
| In assembly, a directive with a space after its `#`, such as `# define`, is taken for a comment. | Too low |
| In assembly, a `;` comment after an instruction is compared as code, so copies that differ in such comments can be missed. | Too high |
| Mainframe assembler's `*` comments, MySQL's `#` comments and MATLAB's `%` comments are counted as code. | Too high |
| Sequence numbers in PL/I's margins are code. So numbered comments and blank lines are counted, and a renumbered copy is missed. | Too high |
| COBOL's `>>SOURCE FORMAT FREE` isn't heeded. If such a program is indented by seven spaces, a difference in columns 73 to 80 is missed. | Too low |
| A file isn't counted if it has a hard link in an excluded folder, or under a name such as `pay.c.bak`. It's listed under NOT COUNTED. Survey a copy of the delivery that `cp -r` made. | Too low |
| A source file with even one NUL is in no total. It's listed under NOT COUNTED as binary data. | Too low |

One known mistake affects no figure: the report calls the LGPL 2.0 and the GNU Free Documentation
License "the GPL license". The finer points below give a few more limits, on notices, records with no
line endings, and comments in pages.

## Finer points
The languages and their markers are a table in src/languages.stet, and NOTES.md has the rules that
aren't given here.

### Generators' notices
A notice is known by its wording, such as a sentence that begins "Generated by" or "This file is
autogenerated". It may follow a label, which is note, notice, warning, caution, attention or
important, in any case, followed at once by `:` or `!`. A notice in other words is missed, and takes
`--generated`.

**In capitals,** case can't show where a sentence begins. So a line of comment in capitals (some A to
Z, and no a to z) begins none if the file's line just above is a comment in capitals that ends in a
letter or comma, stars and spaces aside. It still does if it begins with a label, `THIS` or `@`. This
can err both ways. "GENERATED BY DCLGEN" is missed straight under the title "CUSTOMER RECORD". And a
sentence that wraps onto "GENERATED BY" is still taken for a notice if the line above ends in a digit
or a bracket, or if either line has any lower case.

**"Do not edit" and "generated"** are a notice together if both of these hold, in any case:
- What follows "do not edit" on its line, after any spaces, is no letter, or begins "this file",
  "below", "by hand", "manually" or "directly".
- The header has the whole word "generated", "autogenerated" or "regenerated", not straight after the
  word "not" on its line. The first such line is quoted, unless another notice comes earlier.

This can err both ways too. "Do not edit." still deducts a file that says "each generated invoice",
"never generated" or "not auto-generated". And "Stubs generated by rmic. Do not edit them." is missed.

### Hard links, encodings and comments
A file whose hard links disagree about its language, as `pay.c` and `pay.c.bak` do, isn't counted,
and is listed. To count it, survey a copy of the delivery that was made without hard links, as
`cp -r` makes one.

A file in EBCDIC is reported as unreadable, so convert it to UTF-8 first, as with
`iconv -f IBM1047 -t UTF-8`. The NEL (U+0085) that this leaves ends lines, unless the file has a CR,
or an LF before its last character. **Records with no line endings count as one line,** with no
warning, so give each record one.

Comments are told by their markers. In PHP, JavaScript, TypeScript and Vue, a `/*` that no later `*/`
in the file closes is code, so a page's text such as `docs/*.md` hides nothing. But if a `*/` does
follow, the lines between still count as comment. In HTML, a script or a style that's wrapped in
`<!--` is code, and so is a `<!--` between `<%` and `%>`.

## How sure it is
The proofs begin once the files have been found and read, and end with the figures that the report is
printed from. So they don't show that a comment, a sign or a pattern's match was recognized rightly.
The mistakes that have been found there are under [Known limits](#known-limits).

They suppose that no file changes during the survey, and that different lines have different 64-bit
hashes. Lines are compared without their comments, or their spacing outside strings.

**These are proved:**
- The raw total minus the deductions equals the final count, and each is the sum of the files' shares.
- No line is deducted twice: a file's deductions and its counted lines add up to exactly its lines.
  Its code is only deducted with a reason, as one of generated, bundled or copied.
- Everything that was found is in the raw total or is listed as not counted. What couldn't be read is
  listed as that.
- Each source file that `--exclude` matches is listed with the first pattern that does. It's in the
  raw total under none of its names, whatever the other options. Its code affects no figure, unless
  it has a hard link that no pattern matches.
- Any other source file is in the raw total once, however many hard links it has, or not at all if
  their names disagree about its language. It's deducted as generated if any of its names would be,
  otherwise as bundled if any would be, and otherwise as neither.
- In judging a name, `--generated` comes first, then `--bundled`, and then the signs. `--not-generated`
  clears no sign of bundled code, and `--not-bundled` none of generated code.
- `--not-bundled` ignores a sign just where its pattern matches the sign's own folder or file, or
  something deeper on the path. The outermost sign that's left gives the reason.
- Two files are in one family just if a chain of copies joins them, as written or apart from customers'
  names, at any `--similarity`. An excluded file joins none, except through a hard link that no pattern
  matches.
- Of a family's files that aren't generated or bundled, the largest is counted in full, and the others
  name it and list their own differing lines. In all, the family counts each line as many times as the
  file that has it most, comparing lines apart from any customers' names.
- A copy lists as renamed just its deducted lines that no earlier member has as written. Members are
  taken largest first.
- Naming customers never raises the final count. That supposes that names are found in the same way
  wherever a line stands, and that they change nothing else about how a file is read.
- Adding a symbolic link, or a hard link to a file that the survey had found, never raises the raw
  total or the final count, whatever the licenses and the options. A hard link to any other file counts
  as a new file (NOTES.md).

**These are only tested:**
- Walking the tree, and that it shows a link as the proof supposes. That's tested on random deliveries
  on a simulated disk, and on a real file system.
- Decoding a file, splitting it into lines, and telling comments from code. Every language has a sample
  that needs each of its markers. Line endings, strings, unclosed comments, Python's docstrings,
  COBOL's cards and HTML's elements are drawn at random. A script times files with very many unclosed
  `/*` or `<%`.
- That a file is read in the same way with NEL as with LF, which is tested on random files.
- That a line has the right number. It's only proved that the numbers rise and are inside the file.
- Recognizing languages, and the signs of generated and bundled files. That a label neither hides a
  notice nor invents one is tested on random labels, and the rules for capitals and for "do not edit"
  on random headers.
- Finding customers' names in a line, which is compared with a slow search on random names and lines,
  and the figures in the table of customers. On random deliveries, it's tested that names change
  nothing else about how a file is read, and that the figure without them is what a survey without
  them gives.
- That excluding files gives the same figures as deleting them, which is tested on random deliveries.
- Reading the options, and which files and folders a pattern matches. That's compared with Stet's own
  library on random patterns, and by a script with git, on names that have every byte.
- That the judgment of a name, as generated, bundled or neither, is passed on unchanged to the count.
- The wording of the reasons, escaping names, and printing the report. The reports of random deliveries
  are read back, to see that each file is listed once, the figures add up, the differing lines rebuild
  each copy, and the renamed lines are the right ones.

**This is enforced as it runs:** it can't write a file, or open one outside the folder that it's given.

## Time and memory
On four cores, 15 million lines took 5 seconds and 600 MB. Finding copies slows down if thousands of
unrelated files have no rare lines: 20,000 files, each with 100 of the same 1,000 lines, took 84
seconds. Batch jobs can have that shape: 40,000 made-up JCL jobs took 64 seconds, and over 200 with
`--similarity 30`. Each hard link to a file takes as much memory as a copy would. Naming customers
takes about twice the time, and up to three times the memory.
