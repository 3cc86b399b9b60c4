// Terms and lemmas about what one survey counts, which the other proofs share.
part of survey

spec fn has_rows(outcomes: [Outcome], all: [Entry]) -> Bool {
  describes(outcomes, all) and every at in 0..all.size { has_one_row(outcomes, all, at) }
}

spec fn joins_identical(all: [Entry], found: [List<Size>]) -> Bool {
  every a in 0..all.size {
    every b in 0..all.size {
      if families.are_identical(all[a].code(), all[b].code()) { groups.are_together(found, a, b) }
    }
  }
}

spec fn is_counted_fairly(outcomes: [Outcome], all: [Entry], found: [List<Size>]) -> Bool {
  outcomes.size == all.size
    and groups.are_apart(found, all.size)
    and (every at in 0..all.size {
      if outcomes[at].is_copy() {
        any family in found { family.has(at) }
      }
    })
    and every family in found {
      every text: u64 { counts_fairly(outcomes, all, family, text) }
    }
}

proof fn is_fair_to(outcomes: [Outcome], all: [Entry], found: [List<Size>], at: Size, text: u64) {
  require is_counted_fairly(outcomes, all, found), at < all.size
  claim counts_fairly(outcomes, all, family_of(found, at), text)
}

// The family counts the line no more often than `before` has it for the same entries.
spec fn counts_no_more(
  now: [Outcome],
  all: [Entry],
  family: [Size],
  before: [[CodeLine]],
  text: u64,
) -> Bool {
  times_counted(now, all, family, text) <= family.sum(each => times(before.get(each) else [], text))
}

proof fn no_more_in_all(now: [Outcome], all: [Entry], found: [List<Size>], before: [[CodeLine]]) {
  require before.size == all.size, all.size <= Size.largest(), groups.are_apart(found, all.size)
  require every at in 0..all.size {
    every text: u64 { counts_no_more(now, all, family_of(found, at), before, text) }
  }

  claim range_list(0, all.size).sum(at => counted_lines(now, all, at).size)
    <= range_list(0, all.size).sum(at => before[at].size)

  gains = range_list(0, all.size).map(at => counted_lines(now, all, at).size - before[at].size)
  prove every at in 0..all.size {
    family_of(found, at).sum(each => gains.get(each) else 0) <= 0
  } by {
    family = family_of(found, at)
    lines_now = family.map(each => counted_lines(now, all, each))

    fewer_of_each(lines_now, family.map(each => before.get(each) else []))
    sum_same(
      family,
      each => gains.get(each) else 0,
      each => counted_lines(now, all, each).size - (before.get(each) else []).size,
    )
  }

  no_gain_in_all(found, gains)
}

// So a row counts as many lines as are found by the numbers that it lists.
proof fn copies_list_own_lines(outcomes: [Outcome], all: [Entry], found: [List<Size>]) {
  require describes(outcomes, all), is_counted_fairly(outcomes, all, found)
  require every family in found { has_one_full_member(outcomes, all, family) }
  claim every at in 0..all.size {
    if outcomes[at] is :row(row) { row.counted() == counted_lines(outcomes, all, at).size }
  }
}

proof fn counts_add_up(outcomes: [Outcome], all: [Entry]) {
  require describes(outcomes, all)
  require every at in 0..all.size {
    if outcomes[at] is :row(row) { row.counted() == counted_lines(outcomes, all, at).size }
  }

  claim final_count(rows_of(outcomes))
    == range_list(0, all.size).sum(at => counted_lines(outcomes, all, at).size)

  if outcomes.is_empty() { return }
  (rest, others) = (outcomes[..outcomes.size - 1], all[..all.size - 1])

  counts_add_up(rest, others)
}
