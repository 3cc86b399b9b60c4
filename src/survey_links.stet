// The proof that adding a link never increases the count. None of this runs.
part of survey

// `after` is `before` with a link at `position`. That's another name for one of its files, or an
// entry that isn't source code, as no symbolic link is.
pub spec fn adds_link(before: [Entry], after: [Entry], position: Int) -> Bool {
  link = after.get(position) else return false
  is_other_name = link.file is not none and any entry in before { entry.file == link.file }
  after.without(position) == before and (is_other_name or link.content is :omitted(_))
}

// No file changed between the readings of two of its names.
pub spec fn is_unchanging(all: [Entry]) -> Bool {
  every a in all {
    every b in all {
      if a.file is not none
          and a.file == b.file
          and a.language() is not none
          and a.language() == b.language() {
        a.content == b.content
      }
    }
  }
}

pub proof fn no_link_raises_the_raw_total(
  before: [Entry],
  after: [Entry],
  position: Size,
  settings: Settings,
) {
  require adds_link(before, after, position), is_unchanging(after)
  claim if Survey(before, settings) returns first and Survey(after, settings) returns second {
    raw_total(second.rows) <= raw_total(first.rows)
  }

  if decide(before, settings) returns was and decide(after, settings) returns now {
    raw_total_is_no_higher(before, after, position, was, now)
    rows_add_up(was)
    rows_add_up(now)
  }
}

// Where an entry is once the link has been put in.
spec fn moved(at: Int, position: Int) -> Int {
  if at < position { at } else { at + 1 }
}

spec fn has_rows(outcomes: [Outcome], all: [Entry]) -> Bool {
  describes(outcomes, all) and every at in 0..all.size { has_one_row(outcomes, all, at) }
}

spec fn raw_lines(outcomes: [Outcome], at: Int) -> Int {
  if outcomes.get(at) is some(:row(row)) { row.blank + row.comment + row.code } else { 0 }
}

proof fn rows_add_up(outcomes: [Outcome]) {
  claim raw_total(rows_of(outcomes))
    == range_list(0, outcomes.size).sum(at => raw_lines(outcomes, at))

  if outcomes.is_empty() { return }
  rest = outcomes[..outcomes.size - 1]
  rows_add_up(rest)
  sum_same(range_list(0, rest.size), at => raw_lines(outcomes, at), at => raw_lines(rest, at))
  prove raw_total(rows_of(outcomes)) == raw_total(rows_of(rest)) + raw_lines(outcomes, rest.size)
}

// The name that the file at `at` had its row under before the link.
spec fn former_name(after: [Entry], position: Int, was: [Outcome], at: Int) -> Int {
  range_list(0, was.size)
      .find_where(name => was[name] is :row(_) and are_one_file(after, at, moved(name, position)))
    else -1
}

// A file that has a row had one before, with the same content.
proof fn had_a_row(
  before: [Entry],
  after: [Entry],
  position: Size,
  was: [Outcome],
  now: [Outcome],
  at: Int,
) {
  require adds_link(before, after, position), is_unchanging(after)
  require has_rows(was, before), has_rows(now, after), 0 <= at < after.size, now[at] is :row(_)

  spec former = former_name(after, position, was, at)
  claim 0 <= former < before.size and was[former] is :row(_)
  claim are_one_file(after, at, moved(former, position))
    and before[former].content == after[at].content

  prove every name in 0..before.size { before[name] == after[moved(name, position)] }
  prove has_one_row(now, after, at) and is_source_file(after, at)
  name = if at == position {
    before.find_where(entry => entry.file == after[at].file) else -1
  } else if at < position {
    at
  } else {
    at - 1
  }

  prove 0 <= name < before.size and are_one_file(after, at, moved(name, position))
  prove every other in 0..before.size {
    if are_one_file(before, name, other) { are_one_file(after, at, moved(other, position)) }
  }

  prove is_source_file(before, name) and has_one_row(was, before, name)
  prove any other in 0..before.size {
    was[other] is :row(_) and are_one_file(after, at, moved(other, position))
  }
}

proof fn raw_total_is_no_higher(
  before: [Entry],
  after: [Entry],
  position: Size,
  was: [Outcome],
  now: [Outcome],
) {
  require adds_link(before, after, position), is_unchanging(after)
  require has_rows(was, before), has_rows(now, after)
  claim range_list(0, after.size).sum(at => raw_lines(now, at))
    <= range_list(0, before.size).sum(at => raw_lines(was, at))

  with_rows = range_list(0, after.size).filter(at => now[at] is :row(_))
  formers = with_rows.map(at => former_name(after, position, was, at))
  prove every i, at in with_rows {
    0 <= formers[i] < before.size
      and are_one_file(after, at, moved(formers[i], position))
      and raw_lines(was, formers[i]) == raw_lines(now, at)
  } by {
    had_a_row(before, after, position, was, now, at)
  }

  prove every i in 0..formers.size {
    every j in 0..i { formers[i] != formers[j] }
  } by {
    prove with_rows[i] != with_rows[j] and has_one_row(now, after, with_rows[i])
  }

  sum_of_some(formers, range_list(0, before.size), at => raw_lines(was, at))
  prove formers.sum(at => raw_lines(was, at)) == with_rows.sum(at => raw_lines(now, at))
}

proof fn sum_of_some(some_of: [Int], all: [Int], amount: fn(Int) -> Int) {
  require every i, at in some_of {
    all.has(at) and every j in 0..i { some_of[j] != at }
  }

  require every at in all { amount(at) >= 0 }
  claim some_of.sum(amount) <= all.sum(amount)

  last = some_of.last() else return
  index = all.find(last) else return
  sum_of_some(some_of[..some_of.size - 1], all.without(index), amount)
}
