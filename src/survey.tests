import ./drawn { File, Place }
import ./encoding
import ./entries { FileId, file_name, printable }
import ./languages

// Returns what reading a file with this text under this name would give.
fn entry(path: Str, text: Str, inode: Int, customer_names: [Text] = []) -> Entry {
  file = FileId { device: 1, inode }
  language = languages.of_name(printable(file_name(path)))
    else return Entry { path: path.bytes, content: :omitted(:unrecognized), file }

  source = Source(language, encoding.split_lines(text), Customers(customer_names))
  Entry { path: path.bytes, content: :source(source), file }
}

fn totals_of(all: [Entry]) -> ledger.Totals { ledger.totals(Survey(all).rows) }

fn omissions(all: [Entry]) -> List<Text> {
  Survey(all).omitted.map(each => "{printable(each.path)}: {each.omission.reason()}")
}

test "a file that's both generated and bundled is deducted once" {
  totals = totals_of([entry("vendor/a.pb.go", "a\nb\n", 1)])
  expect totals.steps.filter(step => step.lines > 0)
    == [ledger.Step { deduction: :generated, lines: 2 }]
}

test "a file with two links is counted once" {
  all = [entry("a.c", "a;", 1), entry("b.c", "a;", 1)]
  expect (totals_of(all).raw, totals_of(all).distinct) == (1, 1)
  expect omissions(all) == ["b.c: hard link to a.c"]
}

test "a link doesn't bring bundled code into the count" {
  all = [entry("src/a.c", "a;", 1), entry("vendor/a.c", "a;", 1)]
  expect (totals_of(all).raw, totals_of(all).distinct) == (1, 0)
  expect omissions(all) == ["src/a.c: hard link to vendor/a.c"]
}

test "a file with a generated link and a bundled one is listed as generated" {
  all = [entry("3rdparty/a.c", "a;", 1), entry("generated/a.c", "a;", 1)]
  expect omissions(all) == ["3rdparty/a.c: hard link to generated/a.c"]
}

test "a link doesn't turn a document into code" {
  all = [entry("a.c", "a;", 1), entry("a.txt", "a;", 1)]
  expect totals_of(all).raw == 0
  expect omissions(all) == [
    "a.c: hard link to a.txt, which isn't named as the same language",
    "a.txt: not in a known language",
  ]
}

// Returns a file with one line for each letter.
fn lines(letters: Str) -> Text { letters.char_list().map(letter => "{letter};\n").join("") }

fn verdicts(all: [Entry]) -> List<Verdict> { Survey(all).rows.map(row => row.verdict) }

test "the largest member of a family is the full one" {
  all = [entry("a.c", lines("abXdefgh"), 1), entry("b.c", lines("abcdefghi"), 2)]
  expect verdicts(all) == [:copied("b.c".bytes, [3], []), :original]
}

test "a copy isn't hidden by new comments, spacing or a new extension" {
  all = [entry("a.js", "a(1);\nb(2);\n", 1), entry("b.ts", "// Beta\r\n  a( 1 );\r\n\r\nb(2);", 2)]
  expect verdicts(all) == [:original, :copied("a.js".bytes, [], [])]
}

test "the full member is never a file that's already deducted" {
  all = [entry("a/vendor/a.c", "a;", 1), entry("b.c", "a;", 2), entry("c.c", "a;", 3)]
  expect verdicts(all)[1..] == [:original, :copied("b.c".bytes, [], [])]
}

test "a link that takes a file out of its family doesn't split the rest" {
  all = [
    entry("a.c", lines("abcdefghij"), 1),
    entry("b.c", lines("abcdefg"), 2),
    entry("c.c", lines("defghij"), 3),
  ]

  expect totals_of(all).distinct == 10
  expect totals_of(all + [entry(each("vendor/a.c", "a.txt"), lines("abcdefghij"), 1)]).distinct
    == 10
}

fn without_tests(all: [Entry]) -> Survey {
  correction = Correction.parse(:excluded, "test") else panic("the pattern is valid")
  Survey(all, Settings { corrections: [correction] })
}

test "a link doesn't bring an excluded file into the count" {
  paths = ["a.c", "a.py", "a.txt", "test/a.c", "test/b.c"]
  survey = without_tests(paths.map(path => entry(path, "a;", 1)))
  expect survey.rows.is_empty()
  expect survey.omitted.map(each => "{printable(each.path)}: {each.omission.reason()}") == [
    "a.c: hard link to test/a.c",
    "a.py: hard link to test/a.c",
    "a.txt: not in a known language",
    "test/a.c: excluded by --exclude test",
    "test/b.c: excluded by --exclude test",
  ]
}

test "a link that excludes a file doesn't split its family, though moving the file does" {
  ends = [entry("b.c", lines("abcdefg"), 2), entry("c.c", lines("defghij"), 3)]
  (middle, link) = (entry("a.c", lines("abcdefghij"), 1), entry("test/a.c", lines("abcdefghij"), 1))
  expect ledger.totals(without_tests(ends + [middle]).rows).distinct == 10
  expect ledger.totals(without_tests(ends + [middle, link]).rows).distinct == 10
  expect ledger.totals(without_tests(ends + [link]).rows).distinct == 14
}

test "nor does it make a library the supplier's own" {
  license = Entry { path: "zip/LICENSE".bytes, content: :omitted(:license(:mit)) }
  library = [license, entry("zip/zip.c", lines("abc"), 2)]
  (own, link) = (entry("a.c", "x;", 1), entry("test/a.c", "x;", 1))
  expect ledger.totals(without_tests(library + [own]).rows).distinct == 1
  expect ledger.totals(without_tests(library + [own, link]).rows).distinct == 0
  expect ledger.totals(without_tests(library + [link]).rows).distinct == 3
}

// Returns files in which A and B are customers' names, with one line for each word.
fn named_files(files: [Str]) -> List<Entry> {
  List.filled_by(files.size, at => entry("{at}.c", files[at].replace(" ", "\n"), at, ["A", "B"]))
}

test "files that differ only in names are copies, but a name equals no other text" {
  expect totals_of(named_files(["A_go", each("B_go", "a_go")])).distinct == 1
  expect totals_of(named_files(["A_go", each("_go", "x_go", "AB_go", "_goA", "A_Go")])).distinct
    == 2
}

test "a line that's only a name has a word in it" {
  expect totals_of(named_files(["A 1 2 3 4 x", "B 1 2 3 4 y"])).distinct == 7
}

test "copies as written stay copies, and are then compared apart from names" {
  expect totals_of(named_files(["A B 1 2 3 Ax", "A B 1 2 3 Bx"])).distinct == 6
  expect totals_of(named_files(["A B 1 2 3 x y", "A B 1 2 3 z"])).distinct == 8
}

test "a chain may have copies of both kinds" {
  expect totals_of(named_files(["A B 1 2 3 x", "A B 1 2 3 y", "B B 1 2 3 y"])).distinct == 7
}

test "a deducted line is renamed unless an earlier member has it as written" {
  expect verdicts(named_files(["A A A", "B B A", "B b A"]))
    == [:original, :copied("0.c".bytes, [], [1, 2]), :copied("0.c".bytes, [], [2])]
}

test "a line that a copy keeps isn't renamed" {
  expect verdicts(named_files(["A 1 2 3 4 5 5", "1 2 3 4 5 B B"]))[1]
    == :copied("0.c".bytes, [7], [6])
}

test "a bundled file's line doesn't stop a copy's from being renamed" {
  all = [entry("vendor/a.c", "B", 9, ["A", "B"])] + named_files(["A", "B"])
  expect verdicts(all)[2] == :copied("0.c".bytes, [], [1])
}

test "a file with hard links mentions its customers once" {
  all = ["a.c", "b.c"].map(path => entry(path, "B;", 1, ["A", "B"]))
  expect Survey(all).rows.map(row => row.mentions) == [[1]]
}

// With one opening and one customer, many files are copies, and only a path deducts any otherwise.
fn plain_text(file: File) -> Text { File { ..file, opening: :plain, customer: :acme }.text() }

fn tree(files: [File]) -> List<Entry> {
  List.filled_by(files.size, at => entry(files[at].place.path(at), plain_text(files[at]), at))
}

test "no link raises the raw total or the final count" (
  files: List<File>,
  links: List<(u8, Place, u8)>,
) {
  if files.is_empty() { return }

  var all = tree(files)
  for (target, place, position) in links {
    before = totals_of(all)
    at = Int(target) % files.size
    link = entry(place.path(all.size), plain_text(files[at]), at)
    all.insert(Int(position) % (all.size + 1), link)
    after = totals_of(all)
    expect after.raw <= before.raw and after.distinct <= before.distinct
  }
}

test "the count doesn't depend on the order of the files" (files: List<File>) {
  expect totals_of(tree(files)) == totals_of(tree(files).reversed())
}

test "a second copy of the whole delivery adds nothing" (files: List<File>) {
  expect totals_of(tree(files + files)).distinct == totals_of(tree(files)).distinct
}

test "every line of the supplier's own code is counted in some file" (files: List<File>) {
  all = tree(files)
  var own = Set<u64>(), counted = Set<u64>()
  for row in Survey(all).rows {
    if ["vendor/", "generated/", ".tab.c"].any(sign => row.path.contains(sign)) { continue }

    found = all.first_where(each => each.path == row.path) else panic("each row has an entry")
    for line in found.code() {
      own.add(line.fingerprint)
      is_kept = match row.verdict {
        :copied(_, differing, _) => differing.has(line.number)
        else => row.counted() == row.code
      }

      if is_kept { counted.add(line.fingerprint) }
    }
  }

  expect counted == own
}
