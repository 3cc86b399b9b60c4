// The report that people read: the steps first, and then the files behind each.
import unicode
import ./entries { printable }
import ./languages { Language }
import ./ledger { Deduction, Row, Totals }
import ./survey { Settings, Survey }

// `quoted` is the number of lines that the supplier gave.
pub fn render(survey: Survey, quoted: Size?) -> Text {
  totals = ledger.totals(survey.rows)
  sections = [
    warning(survey),
    steps(totals),
    if quoted is some(lines) { comparison(lines, totals) } else { "" },
    settings_used(survey.settings),
    by_customer(survey),
    by_language(survey.rows),
    by_reason(survey.rows, :generated),
    by_reason(survey.rows, :bundled),
    by_reason(survey.rows, :copied),
    by_file(survey.rows),
    omissions(survey),
  ]

  sections.filter(section => not section.is_empty()).join("\n")
}

fn warning(survey: Survey) -> Text {
  count = survey.unreadable_count()
  if count == 0 { return "" }
  "INCOMPLETE: {count.with_noun("entry", "entries")} could not be read. See NOT COUNTED, below.\n"
}

fn steps(totals: Totals) -> Text {
  var rows: List<List<Text>> = [["", "Lines", "Leaves"], ["Raw total", totals.raw.with_commas()]]
  var left = totals.raw
  for step in totals.steps {
    left -= step.lines
    rows.push(["- {step.deduction.title}", step.lines.with_commas(), left.with_commas()])
  }

  rows.push(["= Distinct code", totals.distinct.with_commas()])
  unicode.format_table(rows, [:left, :right, :right])
}

fn comparison(quoted: Size, totals: Totals) -> Text {
  "The quoted count of {quoted.with_commas()} is {relation(quoted, totals.raw)} the raw total, "
    + "and {relation(quoted, totals.distinct)} the distinct code.\n"
}

fn relation(quoted: Int, found: Int) -> Text {
  if quoted == found { return "equal to" }
  "{(quoted - found).abs().with_commas()} {if quoted > found { "above" } else { "below" }}"
}

expect relation(1500, 1500) == "equal to"
expect relation(1500, 200) == "1,300 above"

fn settings_used(settings: Settings) -> Text {
  options = ["--similarity {settings.similarity}"]
    + settings.corrections.map(each => each.option())
    + settings.customers.names.map(name => "--customer {name}")
  "Surveyed with {options.join(" ")}\n"
}

fn by_customer(survey: Survey) -> Text {
  without_customers = survey.count_without_customers else return ""
  names = survey.settings.customers.names
  var files = List.filled(names.size, 0), lines = List.filled(names.size, 0)
  for row in survey.rows {
    for customer in Set.of(row.mentions) { files[customer] += 1 }
    for customer in row.mentions { lines[customer] += 1 }
  }

  var table: List<List<Text>> = [["Files", "Lines", "Name"]]
  for at, name in names {
    table.push([files[at].with_commas(), lines[at].with_commas(), name])
  }

  "CUSTOMERS\n"
    + number_table(table)
    + "Without these names, the distinct code would be {without_customers.with_commas()}.\n"
}

fn by_language(rows: [Row]) -> Text {
  var table: List<List<Text>> = [["Files"] + count_headings + ["Language"]]
  for language in Language.all {
    own = rows.filter(row => row.language == language)
    if not own.is_empty() {
      table.push([own.size.with_commas()] + counts(own) + [language.title])
    }
  }

  if rows.is_empty() { "" } else { "BY LANGUAGE\n" + number_table(table) }
}

// Lists the files whose code a deduction takes, under each reason.
fn by_reason(rows: [Row], deduction: Deduction) -> Text {
  var groups = Map<Text, List<Row>>()
  for row in rows {
    if row.verdict.deduction() == deduction and row.verdict.reason() is some(reason) {
      groups.get_or_insert(reason, []).push(row)
    }
  }

  if groups.is_empty() { return "" }

  var text = "{deduction.title.upper_ascii()}\n"
  for reason, group in groups {
    text.add(item(group.sum(row => row.deducted(deduction)), reason))
    for row in group {
      text.add(item(row.deducted(deduction), "  {printable(row.path)}{listed_lines(row)}"))
    }
  }

  text
}

fn listed_lines(row: Row) -> Text {
  :copied(_, differing, renamed) = row.verdict else return ""
  line_list("including", "renamed", renamed) + line_list("except", "differing", differing)
}

fn line_list(lead: Str, kind: Str, numbers: [Size]) -> Text {
  if numbers.is_empty() { return "" }
  ", {lead} {numbers.size.with_noun("{kind} line", "{kind} lines")}: {ranges(numbers)}"
}

// Writes rising numbers as in "3, 7-9".
fn ranges(numbers: [Size]) -> Text {
  var parts = List<Text>(), start = 0
  for at, number in numbers {
    if numbers.get(at + 1) == number + 1 { continue }
    parts.push(if at == start { "{number}" } else { "{numbers[start]}-{number}" })
    start = at + 1
  }

  parts.join(", ")
}

expect ranges([3, 7, 8, 9, 11, 12]) == "3, 7-9, 11-12"

fn item(lines: Int, label: Str) -> Text { "{lines.with_commas().pad_start(9)}  {label}\n" }

fn by_file(rows: [Row]) -> Text {
  var table: List<List<Text>> = [count_headings + ["File"]]
  for at, row in rows { table.push(counts(rows[at..at + 1]) + [printable(row.path)]) }
  if rows.is_empty() { "" } else { "BLANK LINES AND COMMENTS, BY FILE\n" + number_table(table) }
}

const count_headings: List<Text> = ["Raw", "Blank", "Comment", "Code", "Distinct"]

fn counts(rows: [Row]) -> List<Text> {
  numbers = [
    rows.sum(row => row.lines()),
    rows.sum(row => row.blank),
    rows.sum(row => row.comment),
    rows.sum(row => row.code),
    rows.sum(row => row.counted()),
  ]

  numbers.map(number => number.with_commas())
}

// Aligns every column to the right but the last, which holds a name.
fn number_table(table: [List<Text>]) -> Text {
  unicode.format_table(table, List.filled(table[0].size - 1, unicode.Align.right))
}

fn omissions(survey: Survey) -> Text {
  if survey.omitted.is_empty() { return "" }

  var text = "NOT COUNTED\n"
  for each in survey.omitted {
    text.add("{printable(each.path)}: {each.omission.reason()}\n")
  }

  text
}
