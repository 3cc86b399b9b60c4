// Audits the report of a drawn delivery as its reader could, from its text and the files alone.
import file_details
import io
import system { FakeDisk }
import ./delivery
import ./drawn { Files, Options, Pattern }

with Fs, Disk, FileInfo, FileControl = FakeDisk.new()

// Returns the lines under a heading, or no lines if the report doesn't have it.
fn section(report: Str, heading: Str) -> List<Str> {
  (_, some(rest)) = report.cut_text("\n{heading}\n") else return []
  rest.cut_text("\n\n").0.lines()
}

fn number(word: Str) -> Int {
  word.replace(",", "").to_int() else panic("{word} isn't a number")
}

// Returns the lines of the step that has this title.
fn step(report: Str, title: Str) -> Int {
  (_, some(rest)) = report.cut_text("{title} ") else panic("no step is called {title}")
  number(rest.words().list()[0])
}

// A file as a deduction lists it.
data Listed { heading: Text, lines: Int, reason: Text, renamed: List<Int>, differing: List<Int> }

fn listed_files(report: Str) -> Map<Text, Listed> {
  var files = Map<Text, Listed>()
  for heading in ["GENERATED FILES", "BUNDLED CODE", "COPIES"] {
    var reason = "", left_in_group = 0
    for line in section(report, heading) {
      (lines, label) = (number(line[..9].trim()), line[11..])
      if not label.starts_with("  ") {
        expect left_in_group == 0
        (reason, left_in_group) = (copy label, lines)
        continue
      }

      (rest, exceptions) = label.trim().cut_text(", except ")
      (path, inclusions) = rest.cut_text(", including ")
      expect not files.has(path) and not reason.is_empty()
      (renamed, differing) = (numbers_in(inclusions), numbers_in(exceptions))
      files[path] = Listed { heading, lines, reason, renamed, differing }
      left_in_group -= lines
    }

    expect left_in_group == 0
  }

  files
}

// Reads a text such as "4 differing lines: 3, 7-9".
fn numbers_in(clause: Str?) -> List<Int> {
  (count, some(list)) = (clause else "").cut_text(": ") else return []
  var numbers = List<Int>()
  for part in list.split_text(", ") {
    (first, last) = part.cut('-')
    for each_number in number(first)..=number(last else first) { numbers.push(each_number) }
  }

  expect numbers.size == number(count.cut(' ').0)
  numbers
}

// Writes the files, and returns the report and each file's text.
fn report_on(files: Files, options: Options) -> (Text, Map<Text, Text>) {
  var texts = Map<Text, Text>()
  for at, file in files { texts[file.place.path(at)] = file.text() }
  for path, text in texts { Fs.write_file("top/{path}", text) }
  settings = options.settings()
  (render(Survey(delivery.read("top", settings.customers), settings), none), texts)
}

test "the report lists every file once, and its figures add up" (files: Files, options: Options) {
  (report, texts) = report_on(files, options)
  listed = listed_files(report)
  var paths = section(report, "NOT COUNTED").map(line => copy line.cut(':').0)
  var totals = [0; 5]
  for at, line in section(report, "BLANK LINES AND COMMENTS, BY FILE") {
    if at == 0 { continue }

    words = line.words().list()
    path = words[5]
    [raw, blank, comment, code, distinct] = words[..5].map(number) else panic("five columns")
    expect raw == texts[path].lines().size and raw == blank + comment + code
    expect distinct == code - (listed.get(path)?.lines else 0)
    for column in 0..5 { totals[column] += number(words[column]) }
    paths.push(path)
  }

  expect paths.sorted() == texts.keys().sorted()
  expect ["Raw total", "Blank lines", "Comments"].map(title => step(report, title)) == totals[..3]
  expect step(report, "= Distinct code") == totals[4]
  for title in ["Generated files", "Bundled code", "Copies"] {
    own = listed.values().filter(file => file.heading == title.upper_ascii())
    expect step(report, title) == own.sum(file => file.lines)
  }
}

// The drawn files' statements are code in every language.
fn statements(text: Str) -> List<Str> { text.lines().filter(line => line.ends_with(";")) }

fn as_compared(line: Str, options: Options) -> Text {
  if not options.has_customers { return line }
  line.replace("acme", "#").replace("ACME", "#").replace("beta", "#")
}

test "the lines that the report names are enough to rebuild every copy, with none to spare" (
  files: Files,
  options: Options,
) {
  (report, texts) = report_on(files, options)
  listed = listed_files(report)
  copies = listed.keys().filter(path => listed[path].heading == "COPIES")
  for reason, family in copies.group_by(path => copy listed[path].reason) {
    full_member = reason.trim_prefix("in the family of ").cut(',').0
    expect not listed.has(full_member)

    var kept = statements(texts[full_member])
    for path in family {
      kept.extend(listed[path].differing.map(line => texts[path].lines()[line - 1]))
    }

    members = (family + [copy full_member]).map(
      path => statements(texts[path]).map(line => as_compared(line, options))
    )
    for line in members.flat_map(member => copy member) {
      most = members.map(member => member.count(other => other == line)).max()
      expect kept.count(other => as_compared(other, options) == line) == most
    }
  }
}

// Returns each file's lines of code, in the order of the table by file.
fn code_sizes(report: Str) -> Map<Text, Int> {
  rows = section(report, "BLANK LINES AND COMMENTS, BY FILE").map(line => line.words().list())
  Map.of(rows.filter(words => words[0] != "Raw"), words => (copy words[5], number(words[3])))
}

test "a copy lists just the deducted lines that no earlier member has as written" (
  files: Files,
  options: Options,
) {
  (report, texts) = report_on(files, options)
  (listed, sizes) = (listed_files(report), code_sizes(report))
  copies = listed.keys().filter(path => listed[path].heading == "COPIES")
  for reason, family in copies.group_by(path => copy listed[path].reason) {
    var earlier = texts[reason.trim_prefix("in the family of ").cut(',').0].lines()
    for path in family.sorted_by(path => -sizes[path]) {
      var renamed = List<Int>()
      for at, line in texts[path].lines() {
        is_deducted = line.ends_with(";") and not listed[path].differing.has(at + 1)
        if is_deducted and not earlier.has(line) { renamed.push(at + 1) }
      }

      expect listed[path].renamed == renamed
      earlier.extend(texts[path].lines())
    }
  }
}

test "the figure without names is that of a survey without them, and is never lower" (
  files: Files,
  options: Options,
) {
  (named, _) = report_on(files, Options { ..options, has_customers: true })
  (plain, _) = report_on(files, Options { ..options, has_customers: false })
  count = step(plain, "= Distinct code")
  expect section(named, "CUSTOMERS").last()
    == "Without these names, the distinct code would be {count}."
  expect step(named, "= Distinct code") <= count
  for title in ["Raw total", "Blank lines", "Comments", "Generated files", "Bundled code"] {
    expect step(named, title) == step(plain, title)
  }

  entries = delivery.read("top", Options { ..options, has_customers: true }.settings().customers)
  expect entries.map(entry => entry.without_customers()) == delivery.read("top")
}

type Patterns = List<Pattern> where 1 <= it.size <= 3

// Returns all but the options and the list of what wasn't counted.
fn figures(report: Str) -> List<Text> {
  parts = report.split_text("\n\n").map(part => copy part.trim_end())
  parts.filter(part => not part.starts_with("Surveyed") and not part.starts_with("NOT COUNTED"))
}

test "excluding files is like deleting them, except that each is listed with its first pattern" (
  files: Files,
  options: Options,
  patterns: Patterns,
) {
  others = options.corrections.filter(((effect, _)) => effect is not :excluded)
  plain = Options { ..options, corrections: others }
  (whole, _) = report_on(files, plain)
  settings = plain.settings()
  excluding = Settings {
    ..settings,
    corrections: settings.corrections + patterns.map(pattern => pattern.exclusion()),
  }

  report = render(Survey(delivery.read("top", settings.customers), excluding), none)
  var expected = section(whole, "NOT COUNTED").map(line => copy line)
  for path, _ in code_sizes(whole) {
    reason = patterns.first_where(pattern => pattern.covers(path)) else continue
    expected.push("{path}: excluded by --exclude {reason.text}")
    io.remove(system.any_path("/here/top/{path}"))
  }

  expected.sort_by(line => copy line.cut(':').0)
  expect section(report, "NOT COUNTED").map(line => copy line) == expected
  expect figures(report)
    == figures(render(Survey(delivery.read("top", settings.customers), settings), none))
}

// Returns the report of a folder that has a file for each reason that names a path.
fn report_of(top: Str, folder: Str) -> Text {
  for (name, text) in [
    ("a.c", "a;"),
    ("copy.c", "a;"),
    ("generated/b.c", "b;"),
    ("lib/LICENSE", "Apache License"),
    ("lib/c.c", "c;"),
    ("vendor/d.c", "d;"),
    ("e.c", "e;"),
  ] {
    Fs.write_file("{top}/{folder}/{name}", text)
  }

  for (name, link) in [("a.c", "link.c"), ("e.c", "e.txt")] {
    file_details.make_hard_link("./{top}/{folder}/{name}", "./{top}/{folder}/{link}")
  }

  render(Survey(delivery.read("./{top}")), none)
}

test "a name is escaped wherever the report shows it" {
  odd = system.decode_file_name(['\\', '\n', 0xfc])
  expect report_of("odd", odd) == report_of("plain", "FOLDER").replace("FOLDER", `\x5c\x0a\xfc`)
}
