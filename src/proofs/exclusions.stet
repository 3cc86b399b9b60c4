// The lemmas about --exclude. `rest` is what's left of the entries once files have been excluded.
part of survey

proof fn reasons_name_first_patterns(
  all: [Entry],
  given: [Correction],
  rest: [Entry],
  omitted: [Omitted],
) {
  require are_left_of(rest, all, given)
  require every entry in rest {
    if entry.content is :omitted(omission) { omitted.has(Omitted { path: entry.path, omission }) }
  }

  claim lists_exclusions(omitted, all, given)
}

proof fn exclusions_have_no_rows(
  all: [Entry],
  given: [Correction],
  rest: [Entry],
  outcomes: [Outcome],
) {
  require are_left_of(rest, all, given), has_rows(outcomes, rest)
  claim every row in rows_of(outcomes) {
    any at, entry in all {
      has_counts_of(row, entry) and not has_excluded_name(all, given, at)
    }
  }

  prove every at, entry in all {
    if outcomes[at] is :row(row) {
      has_counts_of(row, entry) and not has_excluded_name(all, given, at)
    }
  } by {
    prove has_one_row(outcomes, rest, at)
  }
}

proof fn the_rest_have_rows(all: [Entry], given: [Correction], rest: [Entry], outcomes: [Outcome]) {
  require are_left_of(rest, all, given), has_rows(outcomes, rest)
  claim every at in 0..all.size {
    if is_source_file(all, at) and not has_excluded_name(all, given, at) {
      has_a_row(rows_of(outcomes), all, at)
    }
  } by {
    prove is_source_file(rest, at) and has_one_row(outcomes, rest, at)
  }
}

// What the proofs about links and names suppose of the entries is true of the rest, too.

proof fn stays_unchanging(all: [Entry], given: [Correction], rest: [Entry]) {
  require are_left_of(rest, all, given), is_unchanging(all)
  claim is_unchanging(rest)
}

proof fn adds_no_collision(all: [Entry], given: [Correction], rest: [Entry]) {
  require are_left_of(rest, all, given), has_no_collision(all)
  claim has_no_collision(rest)
}

proof fn stays_a_link(
  before: [Entry],
  after: [Entry],
  position: Size,
  given: [Correction],
  rest_before: [Entry],
  rest_after: [Entry],
) {
  require are_left_of(rest_before, before, given), are_left_of(rest_after, after, given)
  require adds_link(before, after, position), is_unchanging(after)
  claim adds_link(rest_before, rest_after, position), is_unchanging(rest_after)

  stays_unchanging(after, given, rest_after)
}

proof fn still_lacks_just_names(
  plain: [Entry],
  all: [Entry],
  given: [Correction],
  plain_rest: [Entry],
  rest: [Entry],
) {
  require are_left_of(plain_rest, plain, given), are_left_of(rest, all, given)
  require lacks_just_names(plain, all)
  claim lacks_just_names(plain_rest, rest)
}
