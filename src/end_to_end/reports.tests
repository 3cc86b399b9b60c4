// Helpers for the tests in this folder, which run the real main on a simulated machine.
//
// A test gives the figures and the reasons that it expects, and they're laid out here as a whole
// report. That shares nothing with text_report.stet, so that it checks the layout too.
import server/scenarios { CommandResult, run_command }
import ../main

// Each file's path and contents.
pub type Files = List<(Str, [u8])>

pub fn with_files(files: [(Str, [u8])], scene: fn()) {
  scenarios.run(main.main, autostart: false, files: files, scene)
}

// The command has to succeed, and print exactly this report and nothing else.
pub fn expect_report(files: [(Str, [u8])], command: Str, report: Report) {
  with_files(files, () => {
    expect run_command(command) == CommandResult { stdout: report.text() }
  })
}

// A delivery with one file of each kind.
pub const sample: Files = [
  ("top/acme.c", "// Acme\n\na;\nb;\nc;\nd;\ne;\nacme;\n"),
  ("top/beta.c", "a;\nb;\nbeta;\nc;\nd;\ne;\n"),
  ("top/c.py", "# Generated by make.\nc = 1\n"),
  ("top/notes.txt", "hello\n"),
  ("top/vendor/d.c", "int d;\n"),
]

// A section that's left out here mustn't be in the report.
pub data Report {
  steps: Steps,
  comparison: Text = "",  // with the quoted count
  surveyed_with: Text = "--similarity 70",
  customers: List<Customer> = [],
  without_customers: Int = 0,  // the distinct code, which is only shown if there are customers
  // The lines under each deduction's heading, without the spaces that align their numbers.
  generated: List<Text> = [],
  bundled: List<Text> = [],
  copies: List<Text> = [],
  rows: List<Row> = [],  // The table by language is added up from these.
  not_counted: List<Text> = [],
}

pub data Steps {
  raw: Int,
  blank: Int = 0,
  comments: Int = 0,
  generated: Int = 0,
  bundled: Int = 0,
  copies: Int = 0,
  distinct: Int,
}

pub data Customer { name: Text, files: Int, lines: Int }

pub data Row {
  path: Text,
  language: Text = "C",
  blank: Int = 0,
  comment: Int = 0,
  code: Int,
  distinct: Int,
}

fn Report.text(self) -> Text {
  sections = [
    @steps.text(),
    if @comparison.is_empty() { "" } else { "{@comparison}\n" },
    "Surveyed with {@surveyed_with}\n",
    @by_customer(),
    section("BY LANGUAGE\nFiles  {count_headings}  Language", by_language(@rows)),
    section("GENERATED FILES", @generated.map(line => aligned(line))),
    section("BUNDLED CODE", @bundled.map(line => aligned(line))),
    section("COPIES", @copies.map(line => aligned(line))),
    section("BLANK LINES AND COMMENTS, BY FILE\n{count_headings}  File", by_file(@rows)),
    section("NOT COUNTED", @not_counted),
  ]

  sections.filter(text => not text.is_empty()).join("\n")
}

fn Steps.text(self) -> Text {
  deductions = [
    ("- Blank lines    ", @blank),
    ("- Comments       ", @comments),
    ("- Generated files", @generated),
    ("- Bundled code   ", @bundled),
    ("- Copies         ", @copies),
  ]

  var text = "                   Lines  Leaves\nRaw total        {right(@raw, 7)}\n", left = @raw
  for (title, lines) in deductions {
    left -= lines
    text.add("{title}{right(lines, 7)}{right(left, 8)}\n")
  }

  "{text}= Distinct code  {right(@distinct, 7)}\n"
}

fn Report.by_customer(self) -> Text {
  if @customers.is_empty() { return "" }

  lines = @customers.map(each => "{right(each.files, 5)}{right(each.lines, 7)}  {each.name}")
  section("CUSTOMERS\nFiles  Lines  Name", lines)
    + "Without these names, the distinct code would be {@without_customers}.\n"
}

fn by_language(rows: [Row]) -> List<Text> {
  Set.of(rows.map(row => copy row.language)).keys().sorted().map(language => {
    own = rows.filter(row => row.language == language)
    "{right(own.size, 5)}  {counts(own)}  {language}"
  })
}

fn by_file(rows: [Row]) -> List<Text> { rows.map(row => "{counts([row])}  {row.path}") }

const count_headings = "Raw  Blank  Comment  Code  Distinct"

fn counts(rows: [Row]) -> Text {
  right(rows.sum(row => row.blank + row.comment + row.code), 3)
    + right(rows.sum(row => row.blank), 7)
    + right(rows.sum(row => row.comment), 9)
    + right(rows.sum(row => row.code), 6)
    + right(rows.sum(row => row.distinct), 10)
}

fn section(heading: Str, lines: [Text]) -> Text {
  if lines.is_empty() { "" } else { "{heading}\n{lines.join("\n")}\n" }
}

// Puts the line's first word, which is a number, at the right of nine columns.
fn aligned(line: Str) -> Text { " ".repeat(9 - line.cut(' ').0.size) + line }

fn right(number: Int, width: Size) -> Text { "{number}".pad_start(width) }
