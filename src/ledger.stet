// The arithmetic of the report: a row for each source file, and the steps from the raw total down.
import ./entries { printable }
import ./languages { Language }

// In the order in which they're made.
pub table Deduction | title: Str {
  blank             | "Blank lines"
  comment           | "Comments"
  generated         | "Generated files"
  bundled           | "Bundled code"
  copied            | "Copies"
}

// What becomes of a file's code. A file has just one, so no two deductions can take the same line.
pub type Verdict =
  | original
  | generated(reason: Text)
  | bundled(reason: Text)
  // With the numbers of the lines that it keeps, and of the deducted ones that are renamed.
  | copied(full_member: List<u8>, differing: List<Size>, renamed: List<Size>)

pub fn Verdict.deduction(self) -> Deduction? {
  match self {
    :original => none
    :generated(_) => :generated
    :bundled(_) => :bundled
    :copied(..) => :copied
  }
}

pub fn Verdict.reason(self) -> Text? {
  match self {
    :original => none
    :generated(reason) | :bundled(reason) => reason
    :copied(full_member, ..) =>
      "in the family of {printable(full_member)}, which is counted in full"
  }
}

pub data Row {
  path: List<u8>,
  language: Language,
  blank: Size,
  comment: Size,
  code: Size,
  verdict: Verdict = :original,
  mentions: List<Size> = [],  // as in Source
} where if verdict is :copied(_, differing, _) { differing.size <= code }

pub fn Row.lines(self) -> Int { @blank + @comment + @code }

pub fn Row.deducted(self, deduction: Deduction) -> Size {
  claim if deduction is :blank { result == @blank }
  claim if deduction is :comment { result == @comment }

  // Code is only taken by the deduction that the report lists the file under, with a reason.
  claim if deduction is not (:blank | :comment) and result > 0 {
    @verdict.deduction() == deduction and @verdict.reason() is not none
  }

  match deduction {
    :blank => @blank
    :comment => @comment
    :generated => if @verdict is :generated(_) { @code } else { 0 }
    :bundled => if @verdict is :bundled(_) { @code } else { 0 }
    :copied => if @verdict is :copied(_, differing, _) { @code - differing.size } else { 0 }
  }
}

pub fn Row.counted(self) -> Size {
  // Each of the file's lines is either counted or deducted once.
  claim result + Deduction.all.sum(deduction => @deducted(deduction)) == @lines()

  match @verdict {
    :original => @code
    :generated(_) | :bundled(_) => 0
    :copied(_, differing, _) => differing.size
  }
}

pub spec fn raw_total(rows: [Row]) -> Int { rows.sum(row => row.blank + row.comment + row.code) }

pub spec fn final_count(rows: [Row]) -> Int { rows.sum(row => row.counted()) }

pub data Step { deduction: Deduction, lines: Int }

pub data Totals { raw: Int, steps: List<Step>, distinct: Int }

// The final count is added up from the files and not found by subtraction, so it's a real claim
// that the two agree.
pub fn totals(rows: [Row]) -> Totals {
  claim result.raw - result.steps.sum(step => step.lines) == result.distinct
  claim result.steps.map(step => step.deduction) == Deduction.all
  claim result.raw == rows.sum(row => row.lines()) and result.raw == raw_total(rows)
  claim result.distinct == final_count(rows)
  claim every step in result.steps { step.lines == rows.sum(row => row.deducted(step.deduction)) }

  Totals {
    raw: rows.sum(row => row.lines()),
    steps: Deduction.all.map(deduction => step_of(rows, deduction)),
    distinct: rows.sum(row => row.counted()),
  }
}

fn step_of(rows: [Row], deduction: Deduction) -> Step {
  Step { deduction, lines: rows.sum(row => row.deducted(deduction)) }
}

test "the totals add up the rows" {
  sums = totals([
    Row { path: "a.c".bytes, language: :c, blank: 1, comment: 2, code: 4 },
    Row {
      path: "b.c".bytes,
      language: :c,
      blank: 10,
      comment: 20,
      code: 40,
      verdict: :generated(""),
    },
    Row { path: "c.c".bytes, language: :c, blank: 0, comment: 0, code: 100, verdict: :bundled("") },
    Row {
      path: "d.c".bytes,
      language: :c,
      blank: 0,
      comment: 0,
      code: 9,
      verdict: :copied([], [1], [2]),
    },
  ])

  expect (sums.raw, sums.distinct) == (186, 5)
  expect sums.steps.map(step => step.lines) == [11, 22, 40, 100, 8]
}
