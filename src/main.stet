// howmuch FOLDER
//
// Surveys a source delivery, and reports how much of it is distinct code.
import cli
import io
import ./delivery
import ./families { Percent }
import ./survey { Survey }
import ./text_report

// Counts the distinct code in a source delivery, and lists every deduction from the raw total.
data Options {
  folder: cli.File,                                   // the top of the delivery
  similarity: Percent = families.default_similarity,  // the share of lines that makes a file a copy
}

Options is cli.Cli { folder as "FOLDER", similarity as "--similarity PERCENT" }

const exit_incomplete: u8 = 1
const exit_no_survey: u8 = 2
const exit_output_lost: u8 = 3

fn main() -> u8 {
  options = cli.read<Options>("howmuch") catch e { return cli.report(e) }
  found = delivery.read(options.folder.path()) catch e {
    return io.report(exit_no_survey, "howmuch: {e}")
  }

  survey = Survey(found, options.similarity)
  io.write_stdout(text_report.render(survey)) catch e {
    return io.report(exit_output_lost, "howmuch: the report is incomplete: {e}")
  }

  unreadable = survey.unreadable_count()
  if unreadable == 0 { return 0 }
  io.report(
    exit_incomplete,
    "howmuch: the count is incomplete: could not read {unreadable} of the entries",
  )
}
