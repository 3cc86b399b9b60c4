// howmuch FOLDER
//
// Surveys a source delivery, and reports how much of it is distinct code.
import cli
import io
import system
import ./corrections { Correction, Effect }
import ./customers { Customers }
import ./delivery
import ./entries { printable }
import ./families { Percent }
import ./survey { Settings, Survey }
import ./text_report

// Counts the distinct code in a source delivery, and lists every deduction from the raw total.
// A PATTERN is written as in a .gitignore file, and each option that takes one may be repeated.
data Options {
  folder: cli.File,  // the top of the delivery
  quoted: Size?,     // the supplier's count, to compare with the survey's
  // the share of lines that copies have in common
  similarity: Percent = families.default_similarity,
  generated: List<Text>,      // deduct these files as generated
  not_generated: List<Text>,  // don't take these files for generated
  bundled: List<Text>,        // deduct these files as outside code
  not_bundled: List<Text>,    // ignore signs of outside code on these paths, and above them
  exclude: List<Text>,        // leave these source files out of every figure
  customer: List<Text>,       // compare copies apart from this name, one of two or more
}

Options is cli.Cli {
  folder as "FOLDER",
  quoted as "--quoted LINES",
  similarity as "--similarity PERCENT",
  generated as "--generated PATTERN",
  not_generated as "--not-generated PATTERN",
  bundled as "--bundled PATTERN",
  not_bundled as "--not-bundled PATTERN",
  exclude as "--exclude PATTERN",
  customer as "--customer NAME"
}

const exit_incomplete: u8 = 1
const exit_no_survey: u8 = 2
const exit_output_lost: u8 = 3

type BadOption { message: Text }

fn Options.patterns(self, effect: Effect) -> [Text] {
  match effect {
    :generated => @generated
    :not_generated => @not_generated
    :bundled => @bundled
    :not_bundled => @not_bundled
    :excluded => @exclude
  }
}

fn Options.settings(self) -> Settings {
  var settings = Settings { similarity: @similarity, customers: Customers(@customer) }
  for effect in Effect.all {
    for argument in @patterns(effect) {
      text = system.raw_name_bytes(argument)
      correction = Correction.parse(effect, text)
        else fail BadOption { message: "{effect.option} {printable(text)} isn't a valid pattern" }

      settings.corrections.push(correction)
    }
  }

  settings
}

fn run_survey(options: Options) -> Survey {
  settings = options.settings()
  found = delivery.read(options.folder.path(), settings.customers)
  if settings.corrections.first_where(each => each.is_idle(found)) is some(idle) {
    fail BadOption { message: "{idle.option()} matches no source file" }
  }

  Survey(found, settings)
}

fn complain(exit_code: u8, message: Str) -> u8 {
  io.report(exit_code, "howmuch: {system.unquoted_line(message)}")
}

fn main() -> u8 {
  options = cli.read<Options>("howmuch") catch e { return cli.report(e) }
  survey = run_survey(options) catch e {
    return match e {
      BadOption(bad) => complain(exit_no_survey, bad.message)
      customers.Refusal(refusal) => complain(exit_no_survey, refusal.message())
      io.Error(cause) => complain(exit_no_survey, "{cause}")
    }
  }

  io.write_stdout(text_report.render(survey, options.quoted)) catch e {
    return complain(exit_output_lost, "the report is incomplete: {e}")
  }

  unreadable = survey.unreadable_count()
  if unreadable == 0 { return 0 }
  complain(exit_incomplete, "the count is incomplete: could not read {unreadable} of the entries")
}
