// The lemmas behind survey_links.stet. `was` and `now` are the outcomes before and after the link.
// The argument about the final count is in changes.stet.
part of survey

// A link is a change that masks nothing. These entries are what's left once files are excluded.
proof fn link_adds_nothing(before: [Entry], after: [Entry], position: Size, settings: Settings) {
  require adds_link(before, after, position), is_unchanging(after), has_no_collision(after)
  claim if decide(before, settings) returns was and decide(after, settings) returns now {
    final_count(rows_of(now)) <= final_count(rows_of(was))
  }

  change_adds_nothing(before, after, position, text => text, settings)
}

spec fn raw_lines(outcomes: [Outcome], at: Int) -> Int {
  if outcomes.get(at) is some(:row(row)) { row.blank + row.comment + row.code } else { 0 }
}

proof fn rows_add_up(outcomes: [Outcome]) {
  claim raw_total(rows_of(outcomes))
    == range_list(0, outcomes.size).sum(at => raw_lines(outcomes, at))

  if outcomes.is_empty() { return }
  rest = outcomes[..outcomes.size - 1]
  rows_add_up(rest)
}

proof fn raw_total_is_no_higher(
  before: [Entry],
  after: [Entry],
  position: Size,
  was: [Outcome],
  now: [Outcome],
) {
  require adds_link(before, after, position), is_unchanging(after)
  require has_rows(was, before), has_rows(now, after)
  claim range_list(0, after.size).sum(at => raw_lines(now, at))
    <= range_list(0, before.size).sum(at => raw_lines(was, at))

  with_rows = range_list(0, after.size).filter(at => now[at] is :row(_))
  formers = with_rows.map(at => former_link(after, position, was, at))
  prove every i, at in with_rows {
    0 <= formers[i] < before.size
      and are_one_file(after, at, moved(formers[i], position))
      and raw_lines(was, formers[i]) == raw_lines(now, at)
  } by {
    had_a_row(before, after, position, was, now, at)
  }

  prove every i in 0..formers.size {
    every j in 0..i { formers[i] != formers[j] }
  } by {
    prove with_rows[i] != with_rows[j] and has_one_row(now, after, with_rows[i])
  }

  sum_of_some(formers, range_list(0, before.size), at => raw_lines(was, at))
  prove formers.sum(at => raw_lines(was, at)) == with_rows.sum(at => raw_lines(now, at))
}
