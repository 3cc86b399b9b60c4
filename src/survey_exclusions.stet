// The claims about --exclude. Their lemmas are in proofs/exclusions.stet.
part of survey

pub spec fn is_excluded(entry: Entry, given: [Correction]) -> Bool {
  entry.content is :source(_) and is_named(given, :excluded, entry.path)
}

spec fn has_excluded_link(all: [Entry], given: [Correction], at: Int) -> Bool {
  any link in 0..all.size {
    are_one_file(all, at, link) and is_excluded(all[link], given)
  }
}

spec fn has_a_row(rows: [Row], all: [Entry], at: Int) -> Bool {
  any link in 0..all.size {
    are_one_file(all, at, link) and any row in rows { has_counts_of(row, all[link]) }
  }
}

// Each excluded file is listed with the first pattern that matches it.
spec fn lists_exclusions(omitted: [Omitted], all: [Entry], given: [Correction]) -> Bool {
  every entry in all {
    if is_excluded(entry, given) {
      any at, each in given {
        corrections.is_first_exclusion(given, at, entry.path)
          and omitted.has(Omitted { path: entry.path, omission: :excluded(each.option()) })
      }
    }
  }
}

pub proof fn excluded_files_are_listed(all: [Entry], settings: Settings) {
  claim if Survey(all, settings) returns survey {
    lists_exclusions(survey.omitted, all, settings.corrections)
  }

  if Survey(all, settings) returns survey
      and corrections.exclude(all, settings.corrections) returns rest {
    reasons_give_first_patterns(all, settings.corrections, rest, survey.omitted)
  }
}

// An excluded file has no row under any of its links, and every other source file has one.
pub proof fn just_the_rest_is_counted(all: [Entry], settings: Settings) {
  claim if Survey(all, settings) returns survey {
    every row in survey.rows {
      any at, entry in all {
        has_counts_of(row, entry) and not has_excluded_link(all, settings.corrections, at)
      }
    }
  }

  claim if Survey(all, settings) returns survey {
    every at in 0..all.size {
      if is_source_file(all, at) and not has_excluded_link(all, settings.corrections, at) {
        has_a_row(survey.rows, all, at)
      }
    }
  }

  if corrections.exclude(all, settings.corrections) returns rest
      and decide(rest, settings) returns outcomes {
    exclusions_have_no_rows(all, settings.corrections, rest, outcomes)
    the_rest_have_rows(all, settings.corrections, rest, outcomes)
  }
}

// Whatever a supplier writes in the excluded files, no figure changes.
pub proof fn excluded_text_changes_nothing(before: [Entry], after: [Entry], settings: Settings) {
  require before.size == after.size and every at, entry in before {
    after[at] == entry
      or (is_excluded(entry, settings.corrections)
        and after[at].content is :source(_)
        and after[at].path == entry.path
        and after[at].file == entry.file)
  }

  claim if Survey(before, settings) returns first and Survey(after, settings) returns second {
    first.rows == second.rows and first.count_without_customers == second.count_without_customers
  }

  if corrections.exclude(before, settings.corrections) returns rest_before
      and corrections.exclude(after, settings.corrections) returns rest_after {
    prove rest_before == rest_after
  }
}
