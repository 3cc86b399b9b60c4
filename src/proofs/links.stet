// The lemmas behind survey_links.stet. `was` and `now` are the outcomes before and after the link.
part of survey

// Where an entry is once the link has been put in.
spec fn moved(at: Int, position: Int) -> Int {
  if at < position { at } else { at + 1 }
}

spec fn raw_lines(outcomes: [Outcome], at: Int) -> Int {
  if outcomes.get(at) is some(:row(row)) { row.blank + row.comment + row.code } else { 0 }
}

proof fn rows_add_up(outcomes: [Outcome]) {
  claim raw_total(rows_of(outcomes))
    == range_list(0, outcomes.size).sum(at => raw_lines(outcomes, at))

  if outcomes.is_empty() { return }
  rest = outcomes[..outcomes.size - 1]
  rows_add_up(rest)
}

// The link that the file at `at` had its row under before the new one.
spec fn former_link(after: [Entry], position: Int, was: [Outcome], at: Int) -> Int {
  range_list(0, was.size)
      .find_where(link => was[link] is :row(_) and are_one_file(after, at, moved(link, position)))
    else -1
}

// A file that has a row had one before, with the same content.
proof fn had_a_row(
  before: [Entry],
  after: [Entry],
  position: Size,
  was: [Outcome],
  now: [Outcome],
  at: Int,
) {
  require adds_link(before, after, position), is_unchanging(after)
  require has_rows(was, before), has_rows(now, after), 0 <= at < after.size, now[at] is :row(_)

  spec former = former_link(after, position, was, at)
  claim 0 <= former < before.size and was[former] is :row(_)
  claim are_one_file(after, at, moved(former, position))
    and before[former].content == after[at].content

  prove has_one_row(now, after, at) and is_source_file(after, at)
  link = if at == position {
    before.find_where(entry => entry.file == after[at].file) else -1
  } else if at < position {
    at
  } else {
    at - 1
  }

  prove every other in 0..before.size {
    if are_one_file(before, link, other) { are_one_file(after, at, moved(other, position)) }
  }

  prove is_source_file(before, link) and has_one_row(was, before, link)
}

proof fn raw_total_is_no_higher(
  before: [Entry],
  after: [Entry],
  position: Size,
  was: [Outcome],
  now: [Outcome],
) {
  require adds_link(before, after, position), is_unchanging(after)
  require has_rows(was, before), has_rows(now, after)
  claim range_list(0, after.size).sum(at => raw_lines(now, at))
    <= range_list(0, before.size).sum(at => raw_lines(was, at))

  with_rows = range_list(0, after.size).filter(at => now[at] is :row(_))
  formers = with_rows.map(at => former_link(after, position, was, at))
  prove every i, at in with_rows {
    0 <= formers[i] < before.size
      and are_one_file(after, at, moved(formers[i], position))
      and raw_lines(was, formers[i]) == raw_lines(now, at)
  } by {
    had_a_row(before, after, position, was, now, at)
  }

  prove every i in 0..formers.size {
    every j in 0..i { formers[i] != formers[j] }
  } by {
    prove with_rows[i] != with_rows[j] and has_one_row(now, after, with_rows[i])
  }

  sum_of_some(formers, range_list(0, before.size), at => raw_lines(was, at))
  prove formers.sum(at => raw_lines(was, at)) == with_rows.sum(at => raw_lines(now, at))
}

// The link takes no sign of being generated or bundled away from another entry.
proof fn signs_remain(before: [Entry], after: [Entry], position: Size, given: [Correction]) {
  require adds_link(before, after, position)
  claim if judge_each(before, given) returns was and judge_each(after, given) returns now {
    was.size == before.size and now.size == after.size and every at in 0..before.size {
      if now[moved(at, position)].is_original() { was[at].is_original() }
    }
  }

  if judge_each(before, given) returns was and judge_each(after, given) returns now {
    prove every at in 0..before.size {
      if now[moved(at, position)].is_original() { was[at].is_original() }
    } by {
      if before[at].content is :source(source) {
        cleared = corrections.cleared_levels(given, before[at].path)
        bundled.stays_bundled(before, after, before[at].path, source.header, cleared)
      }
    }
  }
}

spec fn splits_no_family(
  before: [List<Size>],
  after: [List<Size>],
  size: Size,
  position: Size,
) -> Bool {
  every at in 0..size {
    every other in family_of(before, at) {
      family_of(after, moved(at, position)).has(moved(other, position))
    }
  }
}

// Files that were copies are in one family after the link. `labels` gives each one's family.
proof fn copies_stay_together(
  before: [[CodeLine]],
  after: [[CodeLine]],
  position: Size,
  similarity: Percent,
  found_after: [List<Size>],
  labels: [Size],
) {
  require after.size == before.size + 1, after.size <= Size.largest(), labels.size == before.size
  require every at in 0..before.size { before[at] == after[moved(at, position)] }
  require every at in 0..before.size {
    labels[at] == family_of(found_after, moved(at, position))[0]
  }

  require groups.are_apart(found_after, after.size), families.has_no_collision(after)
  require families.misses_no_copy(after, similarity, found_after)
  claim families.labels_copies_alike(labels, before, similarity)

  prove every a in 0..before.size {
    every b in 0..before.size {
      if families.are_copies(before[a], before[b], similarity) { labels[a] == labels[b] }
    }
  } by {
    prove groups.are_together(found_after, moved(a, position), moved(b, position))
    family_is_whole(found_after, after.size, moved(a, position))
  }
}

proof fn no_family_splits(
  before: [Entry],
  after: [Entry],
  position: Size,
  similarity: Percent,
  found_before: [List<Size>],
  found_after: [List<Size>],
) {
  require adds_link(before, after, position), has_no_collision(after)
  require groups.are_apart(found_before, before.size), groups.are_apart(found_after, after.size)
  require are_families(before, similarity, found_before)
  require are_families(after, similarity, found_after)
  claim splits_no_family(found_before, found_after, before.size, position)

  labels = range_list(0, before.size).map(at => family_of(found_after, moved(at, position))[0])
  copies_stay_together(codes_of(before), codes_of(after), position, similarity, found_after, labels)
  copies_stay_together(
    written_codes_of(before),
    written_codes_of(after),
    position,
    similarity,
    found_after,
    labels,
  )
  prove every at in 0..before.size {
    every other in family_of(found_before, at) {
      family_of(found_after, moved(at, position)).has(moved(other, position))
    }
  } by {
    family_is_whole(found_before, before.size, at)
    prove labels[at] == labels[other]
    family_is_whole(found_after, after.size, moved(at, position))
    family_is_whole(found_after, after.size, moved(other, position))
  }
}

// The file at `at` was the supplier's own before the link, under one of its links.
spec fn was_own(before: [Entry], after: [Entry], position: Size, was: [Outcome], at: Int) -> Bool {
  former = former_link(after, position, was, at)
  0 <= former < before.size
    and 0 <= at < after.size
    and was[former].is_own()
    and before[former].code() == after[at].code()
}

// The lines that were counted before the link, by where their entry is after it.
spec fn counted_before(was: [Outcome], before: [Entry], position: Size, at: Int) -> [CodeLine] {
  if at == position {
    []
  } else {
    counted_lines(was, before, if at < position { at } else { at - 1 })
  }
}

proof fn final_count_is_no_higher(
  before: [Entry],
  after: [Entry],
  position: Size,
  was: [Outcome],
  now: [Outcome],
  found_before: [List<Size>],
  found_after: [List<Size>],
) {
  require adds_link(before, after, position)
  require is_counted_fairly(was, before, found_before), is_counted_fairly(now, after, found_after)
  require every at in 0..after.size {
    if now[at].is_own() { was_own(before, after, position, was, at) }
  }

  require splits_no_family(found_before, found_after, before.size, position),
    joins_identical(after, found_after)
  claim range_list(0, after.size).sum(at => counted_lines(now, after, at).size)
    <= range_list(0, before.size).sum(at => counted_lines(was, before, at).size)

  lines = range_list(0, after.size).map(at => counted_before(was, before, position, at))
  prove every at in 0..after.size {
    every text: u64 {
      counts_no_more(now, after, family_of(found_after, at), lines, text)
    }
  } by {
    line_is_counted_no_more(before, after, position, was, now, found_before, found_after, at, text)
  }

  no_more_in_all(now, after, found_after, lines)
  sum_around_link(was, before, position, before.size)
}

proof fn sum_around_link(was: [Outcome], before: [Entry], position: Size, size: Int) {
  require position <= size
  decreases size
  claim range_list(0, size + 1).sum(at => counted_before(was, before, position, at).size)
    == range_list(0, size).sum(at => counted_lines(was, before, at).size)

  if position < size { sum_around_link(was, before, position, size - 1) }
}

// A family counts a line as often as one of its files needs it. That file's former family counted
// it at least as often, and is a part of this one.
proof fn line_is_counted_no_more(
  before: [Entry],
  after: [Entry],
  position: Size,
  was: [Outcome],
  now: [Outcome],
  found_before: [List<Size>],
  found_after: [List<Size>],
  at: Size,
  text: u64,
) {
  require adds_link(before, after, position), at < after.size
  require is_counted_fairly(was, before, found_before), is_counted_fairly(now, after, found_after)
  require every each in 0..after.size {
    if now[each].is_own() { was_own(before, after, position, was, each) }
  }

  require splits_no_family(found_before, found_after, before.size, position),
    joins_identical(after, found_after)

  spec family = family_of(found_after, at)
  claim times_counted(now, after, family, text)
    <= family.sum(each => times(counted_before(was, before, position, each), text))

  is_fair_to(now, after, found_after, at, text)
  family_is_whole(found_after, after.size, at)
  counted = times_counted(now, after, family, text)
  if counted == 0 { return }
  needy = family.first_where(
    each => now[each].is_own() and times(after[each].code(), text) == counted
  ) else return
  prove was_own(before, after, position, was, needy)
  former = former_link(after, position, was, needy)
  former_family = family_of(found_before, former)
  is_fair_to(was, before, found_before, former, text)
  prove counted <= times_counted(was, before, former_family, text)

  prove families.are_identical(after[needy].code(), after[moved(former, position)].code())
  family_is_whole(found_after, after.size, needy)
  prove family.has(moved(former, position))
  family_is_whole(found_before, before.size, former)
  part = former_family.map(each => moved(each, position))
  prove every each in part { family.has(each) }
  sum_of_some(part, family, each => times(counted_before(was, before, position, each), text))
  prove part.sum(each => times(counted_before(was, before, position, each), text))
    == times_counted(was, before, former_family, text)
}
