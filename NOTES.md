# Notes

## Rules that must always hold
1. The raw total minus the listed deductions is exactly the final count.
2. No line is deducted twice.
3. A family of copies keeps one member in full, and every line in which the others differ by more than
   customers' names.
4. Adding a link never increases the count, whatever the options. That's about symbolic links, and
   hard links to files that the survey finds.
5. Nothing is left out silently: each deduction names its files and its reason, and whatever wasn't
   counted or couldn't be read is listed.
6. The survey changes nothing, and reads nothing outside the delivery.
7. A label in front of a generator's notice never hides it, and never makes a notice of words that
   wouldn't be one at the start of a sentence.
8. `--not-bundled` ignores a sign only for files where its pattern matches the sign's own folder or
   file, or something deeper on the file's path.
9. A file with very many unclosed `/*` is counted about as fast as any other of its size.
10. Naming customers never gives a higher count than the same survey without names, and every renamed
    line is listed. That's a copy's deducted line that no earlier member of its family has as written.
11. No line of an excluded file is in any figure, and the file is listed with the pattern that
    excluded it.
12. A file's figures are the same whether its lines end with LF or NEL, where NEL may end them.
13. A pattern matches the same files that it would in .gitignore, whatever bytes their names have.

## Other rules
These are the ones that neither SPEC.md nor README.md gives.

### Files
- `.git`, `.hg`, `.svn` and `.bzr` aren't entered, and archives aren't opened. Mounted disks are entered.
- A hard link counts as a file of its own if the file's other links are all outside the survey. That
  is, they're outside the delivery, in version control's folders, or in folders that can't be read.
- A language is known by a file's extension or name, or by its `#!` line if the name has no dot.
- Data files and documents aren't code. JSON, XML, YAML and Markdown are listed, but are in no total.
  HTML and CSS are counted.
- UTF-16 needs a byte-order mark.
- Lines end with LF, unless a file has no LF or its only LF is its last character. Then they end with
  CR, or with NEL (U+0085) if it has no CR. That LF, with the CR or NEL just before it if there is one,
  ends the last line. A mere byte 0x85 is no NEL.

### Comments
- A line with both code and a comment is code. An empty line is blank, even in a comment or a string.
  A `#!` line is a comment, and so is a Python string that's a whole statement, as a docstring is.
- Markers aren't a parser. A here document, a plain string that runs over several lines in shell, SQL
  or PHP, and the text of a PHP or JSX page are read as if they were code. So what looks like a comment
  there counts as one, and after a `/*` that's everything up to the next `*/`, even one in a string or
  after a `//`. If there's none, the comment runs to the end of the file, except in the four languages
  that README.md names.
- Code inside a string is only followed as `${...}`, in JavaScript, TypeScript, Vue, Kotlin, Groovy and
  Dart.
- A bracket that its author may spell in many ways is only known in its shortest form, so Lua's `--[[`
  and C++'s `R"(` are known, but not `--[==[` or `R"x(`.
- In HTML, the only comment in a script or style element, or between `<%` and `%>`, is `<%--`. An
  element runs from its start tag, in any case, to the first end tag of its name, or else to the end of
  the file. A tag that closes itself with `/>` opens none. A tag in a comment or between `<%` and `%>`
  neither opens nor closes one, but one in another tag's attribute does. A `<%` that no `%>` follows is
  mere text.
- The sequence numbers and labels in the margins of fixed-format COBOL are ignored, and a column is a
  character. A program is in that format unless more of its lines don't fit it, as `CBL APOST` doesn't,
  than have a sequence number or a `*` in column 7. A line that doesn't fit is read whole.

### Generated and bundled files
- A file with the signs of both is listed as generated.
- A header is the lines of comment, among the first 50, that come before the third line of code.
  A comment that shares its line with code, as in `<?php // Generated by Twig`, is no part of it.
- A sentence also begins inside a line, after `.`, `!` or `?` and a space, unless it goes on with a
  word in lower case that isn't a label.
- What follows a label is judged as a line of its own that begins a sentence, so it may have
  decoration or another label, as in `WARNING!!! Note: generated by`. If a label is alone on its line,
  the next line begins a sentence. A notice's line is quoted with any labels that it has.
- In README.md's rules for notices, a letter is one of any script in UTF-8 or UTF-16, but only A to Z
  in other encodings, and a tab is a space. A word is whole if no letter, digit or `_` touches it, and
  is straight after "not" if only spaces, or only a hyphen, come between.
- A license marks no library if its folder holds all of the source. Otherwise it does, even if it's
  the supplier's own.

### Copies
- Files with identical code are copies at any size, even in different languages. Others need five
  different lines in common, and lines of mere punctuation don't count toward that or the percentage.
- A family's full member has the most lines of code, and of equals is the first in the report. A copy's
  differing lines are those that differ from the whole family so far, and not just from its full
  member, so an edit that several copies share counts once.
- A generated or bundled file is no member of a family, though it joins its own copies into one. So
  a lone copy of a bundled file, in a place that shows no sign of it, is counted in full.

### Customers' names
- Lines are the same apart from names if they differ only in which name stands at each place, or in
  its case, so a name never equals other text, or nothing. Names are sought from the left, taking the
  longest at each place and going on after it. They're matched byte for byte, but for the case of A to
  Z, so one with an accent is only found in files of the same encoding, or in UTF-16 if it's given in
  UTF-8.
- A name of mere punctuation or spacing is refused in any script. In ASCII, that's all but the letters
  and digits.
- A line counts once in a customer's row, however often it has the name, and so does a file that
  has hard links.

### Patterns and the report
- A pattern that matches no source file is refused, but one that matches only excluded ones isn't.
- Where versions of git depart from its manual, a pattern follows the manual, so `a**/b` is `a*/b`.
- If `--exclude` matches several of a file's hard links, its other source names are listed as hard links
  to the first of those.
- "Surveyed with" gives each `--exclude` in the order given, after the other patterns and before the
  customers' names.
- In a file's name, control characters, backslashes and bytes that aren't UTF-8 are shown as `\x0a` is.
