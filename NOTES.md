# Notes

## Rules that must always hold
1. The raw total minus the listed deductions is exactly the final count.
2. No line is deducted twice.
3. A family of copies keeps one member in full, and every line in which the others differ by more than
   customers' names.
4. Adding a link never increases the count, whatever the options. That's about symbolic links, and
   hard links to files that the survey finds.
5. Nothing is left out silently: each deduction names its files and its reason, and whatever wasn't
   counted or couldn't be read is listed.
6. The survey changes nothing, and reads nothing outside the delivery.
7. A label in front of a generator's notice never hides it.
8. A label never makes a notice of words that wouldn't be one at the start of a sentence.
9. `--not-bundled` ignores a sign only for files where its pattern matches the sign's own folder or
   file, or something deeper on the file's path.
10. A file with very many unclosed `/*` is counted about as fast as any other of its size.
11. Naming customers never gives a higher count than the same survey without names.
12. Every renamed line is listed. That's a copy's deducted line that no earlier member of its family
    has as written.
13. No line of an excluded file is in any figure.
14. Every excluded file is listed, with the pattern that excluded it.
15. A file's figures are the same whether its lines end with LF or NEL, where NEL may end them.
16. A pattern matches the same files that it would in .gitignore, whatever bytes their names have.

## Other rules
- The raw total is every line of every source file that isn't excluded. Blank lines and comments are
  the first two deductions.
- Data files and documents aren't code. JSON, XML, YAML and Markdown are listed, but are in no total.
  HTML and CSS are counted.
- A line with both code and a comment is code. An empty line is blank, even in a comment or a string.
  A `#!` line is a comment, and so is a Python string that's a whole statement, as a docstring is.
- A language is known by a file's extension or name, or by its `#!` line if the name has no dot.
- Markers aren't a parser. A here document, a plain string that runs over several lines in shell, SQL
  or PHP, and the text of a PHP or JSX page are read as if they were code. So what looks like a comment
  there counts as one, and after a `/*` that's everything up to the next `*/`, even one in a string or
  after a `//`. If there's none, the `/*` is code in PHP, JavaScript, TypeScript and Vue, and elsewhere
  its comment runs to the end of the file. Code inside a string is only followed as `${...}`, in
  JavaScript, TypeScript, Vue, Kotlin, Groovy and Dart. In HTML, the comments of scripts and styles are
  code.
  A bracket that its author may spell in many ways is only known in its shortest form, so Lua's
  `--[[` and C++'s `R"(` are known, but not `--[==[` or `R"x(`.
- In HTML, `<!--` opens no comment in a script or style element, or between `<%` and `%>`, but `<%--`
  does. An element runs from its start tag, in any case, to the first end tag of its name, or else to
  the end of the file. A tag that closes itself with `/>` opens none. A tag in a comment or between
  `<%` and `%>` neither opens nor closes one, but one in another tag's attribute does. A `<%` that no
  `%>` follows is mere text. None of this applies to Vue or PHP.
- The sequence numbers and labels in the margins of fixed-format COBOL are ignored, and a column is a
  character. A program is in that format unless more of its lines don't fit it, as `CBL APOST` doesn't,
  than have a sequence number or a `*` in column 7. A line that doesn't fit is read whole.
  `>>SOURCE FORMAT` isn't heeded.
- Lines end with LF, unless a file has no LF or its only LF is its last character. Then they end with
  CR, or with NEL (U+0085) if it has no CR. That LF, with the CR or NEL just before it if there is one,
  ends the last line. A mere byte 0x85 is no NEL.
- A file with a NUL character is binary. UTF-16 needs a byte-order mark. A file in EBCDIC is reported
  as unreadable. Archives aren't opened.
- `.git`, `.hg`, `.svn` and `.bzr` aren't entered. Mounted disks are.
- A file with several names is counted under one. If any name is generated or bundled, the file is.
  If the names disagree about its language, as `pay.c` and `pay.c.bak` do, it isn't counted, and is
  listed.
- A file is excluded if `--exclude` matches any name that shows it to be source code. Each such name is
  listed with the first pattern that matches it, and the file's other source names as hard links to
  the first of those. The file is in no figure, but so that rule 4 holds, its unmatched names still join
  copies, and count as source for a license's folder.
- Version control's folders and unreadable ones lie outside the survey. A hard link to a file there
  counts as a file, as one to a file outside the delivery does.
- A file that's both generated and bundled is listed as generated. `--exclude` comes first, then
  `--generated`, then `--bundled`, and then the signs and the `--not-` options. A pattern that matches
  no source file is refused, but one that matches only excluded ones isn't.
- The rest is surveyed as if the excluded files hadn't been delivered. What isn't a source file, or
  can't be read, is never excluded, so a license in an excluded folder is still listed as one, and an
  unreadable file there still makes the report incomplete.
- Where versions of git depart from its manual, a pattern follows the manual, so `a**/b` is `a*/b`.
- "Surveyed with" gives each `--exclude` in the order given, after the other patterns and before the
  names.
- A header is the lines of comment, among the first 50, that come before the third line of code.
  A comment that shares its line with code, as in `<?php // Generated by Twig`, is no part of it.
- A sentence also begins inside a line, after `.`, `!` or `?` and a space, unless it goes on with a
  word in lower case that isn't a label.
- In README.md's rules for notices, a letter is one of any script in UTF-8 or UTF-16, but only A to Z
  in other encodings, and a tab is a space. A word is whole if no letter, digit or `_` touches it, and
  is straight after "not" if only spaces, or only a hyphen, come between.
- What follows a label is judged as a line of its own that begins a sentence, so it may have
  decoration or another label, as in `WARNING!!! Note: generated by`. If a label is alone on its line,
  the next line begins a sentence. A notice's line is quoted with any labels that it has.
- A license marks no library if its folder holds all of the source. Otherwise it does, even if it's
  the supplier's own, which takes `--not-bundled` to correct.
- Copies are compared without their comments, or their spacing outside strings, in any language.
- Customers' names are sought in that form of a line, from the left, taking the longest at each place
  and going on after it. A name keeps its own spaces, so one that has any is only found in a string.
- Lines are the same apart from names if they differ only in which name stands at each place, or in
  its case. A name never equals other text, or nothing.
- Two files are copies if they are so as written, or if they are so apart from names. Within a family,
  lines are always compared apart from names.
- A name of mere punctuation or spacing is refused in any script. In ASCII, that's all but the letters
  and digits.
- Names are matched byte for byte, but for the case of A to Z, so one with an accent is only found in
  files of the same encoding, or in UTF-16 if it's given in UTF-8.
- A line counts once in a customer's row, however often it has the name, and so does a file that
  has hard links.
- Copies have 70% of their lines in common by default.
- Files with identical code are copies at any size. Others need five different lines in common, and
  lines of mere punctuation don't count toward that or the percentage.
- A family is all the files that a chain of copies joins. Its full member has the most lines of code,
  and of equals is the first in the report.
- A copy's differing lines are those that differ from the whole family so far, and not just from its
  full member, so an edit that several copies share counts once.
- A generated or bundled file is no member of a family, though it joins its own copies into one. So
  a lone copy of a bundled file, in a place that shows no sign of it, is counted in full.
- In a name, control characters, backslashes and bytes that aren't UTF-8 are shown as `\x0a` is.
