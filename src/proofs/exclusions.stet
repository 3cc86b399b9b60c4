// The lemmas about --exclude. `rest` is what's left of the entries once files have been excluded.
part of survey

proof fn reasons_give_first_patterns(
  all: [Entry],
  given: [Correction],
  rest: [Entry],
  omitted: [Omitted],
) {
  require are_left_of(rest, all, given)
  require every entry in rest {
    if entry.content is :omitted(omission) { omitted.has(Omitted { path: entry.path, omission }) }
  }

  claim lists_exclusions(omitted, all, given)
}

proof fn exclusions_have_no_rows(
  all: [Entry],
  given: [Correction],
  rest: [Entry],
  outcomes: [Outcome],
) {
  require are_left_of(rest, all, given), has_rows(outcomes, rest)
  claim every row in rows_of(outcomes) {
    any at, entry in all {
      has_counts_of(row, entry) and not has_excluded_link(all, given, at)
    }
  }

  prove every at, entry in all {
    if outcomes[at] is :row(row) {
      has_counts_of(row, entry) and not has_excluded_link(all, given, at)
    }
  }
}

proof fn the_rest_have_rows(all: [Entry], given: [Correction], rest: [Entry], outcomes: [Outcome]) {
  require are_left_of(rest, all, given), has_rows(outcomes, rest)
  claim every at in 0..all.size {
    if is_source_file(all, at) and not has_excluded_link(all, given, at) {
      has_a_row(rows_of(outcomes), all, at)
    }
  } by {
    prove is_source_file(rest, at) and has_one_row(outcomes, rest, at)
  }
}

// The proofs about links and customers suppose this of the entries, and need it of the rest.
proof fn adds_no_collision(all: [Entry], given: [Correction], rest: [Entry]) {
  require are_left_of(rest, all, given), has_no_collision(all)
  claim has_no_collision(rest)
}
