# Notes

## Open questions about the spec
- **What is the raw total?** Taken to be every line of every source file, since that's the largest
  number that a supplier could quote. Blank lines and comments are then the first two deductions.
- **Are data files and documents code?** Taken not to be. JSON, XML, YAML and Markdown are listed,
  but are in no total. HTML and CSS are counted.
- **What do a copy's "differing lines" differ from?** Taken to be the whole family so far, and not
  just its full member, so an edit that was made for two customers is counted once.
- **How light is "lightly edited"?** Taken to be 70% of lines in common.
- **Is a hard link to a file outside the delivery a link?** It can't be told from a delivered file
  that a backup has linked to, so it's counted as a file.

## Rules that must always hold
1. The raw total minus the listed deductions is exactly the final count.
2. No line is deducted twice.
3. A family of copies keeps one member in full, and every line in which the others differ.
4. Adding a link never increases the count.
5. Nothing is left out silently: each deduction names its files and its reason, and whatever wasn't
   counted or couldn't be read is listed.
6. The survey changes nothing, and reads nothing outside the delivery.
