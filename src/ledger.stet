// The arithmetic of the report: a row for each source file, and the steps from the raw total down.
import ./languages { Language }

// In the order in which they're made.
pub table Deduction | title: Str {
  blank             | "Blank lines"
  comment           | "Comments"
  generated         | "Generated files"
}

// What becomes of a file's code. A file has just one, so no two deductions can take the same line.
pub type Verdict = original | generated(reason: Text)

pub data Row {
  path: Text,
  language: Language,
  blank: Size,
  comment: Size,
  code: Size,
  verdict: Verdict = :original,
}

pub fn Row.lines(self) -> Int { @blank + @comment + @code }

pub fn Row.deducted(self, deduction: Deduction) -> Size {
  match deduction {
    :blank => @blank
    :comment => @comment
    :generated => if @verdict is :generated(_) { @code } else { 0 }
  }
}

pub fn Row.counted(self) -> Size {
  // Each of the file's lines is either counted or deducted once.
  claim result + @deducted(:blank) + @deducted(:comment) == @lines() - @deducted(:generated)

  match @verdict {
    :original => @code
    :generated(_) => 0
  }
}

pub data Step { deduction: Deduction, lines: Int }

pub data Totals { raw: Int, steps: List<Step>, distinct: Int }

// The final count is added up from the files and not found by subtraction, so it's a real claim
// that the two agree.
pub fn totals(rows: [Row]) -> Totals {
  claim result.raw - result.steps.sum(step => step.lines) == result.distinct
  claim result.raw == rows.sum(row => row.lines())
  claim result.distinct == rows.sum(row => row.counted())
  claim every step in result.steps { step.lines == rows.sum(row => row.deducted(step.deduction)) }

  Totals {
    raw: rows.sum(row => row.lines()),
    steps: [step_of(rows, :blank), step_of(rows, :comment), step_of(rows, :generated)],
    distinct: rows.sum(row => row.counted()),
  }
}

fn step_of(rows: [Row], deduction: Deduction) -> Step {
  Step { deduction, lines: rows.sum(row => row.deducted(deduction)) }
}

expect totals([]).steps.map(step => step.deduction) == Deduction.all

test "the totals add up the rows" {
  sums = totals([
    Row { path: "a.c", language: :c, blank: 1, comment: 2, code: 4 },
    Row { path: "b.c", language: :c, blank: 10, comment: 20, code: 40, verdict: :generated("") },
  ])

  expect (sums.raw, sums.distinct) == (77, 4)
  expect sums.steps.map(step => step.lines) == [11, 22, 40]
}
