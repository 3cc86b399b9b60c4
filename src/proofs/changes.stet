// The one argument that neither a new link nor naming customers raises the final count.
//
// Each is a change that keeps the delivery's entries. It may put in a link at `position`, and
// `mask` may make some lines the same. No sign is lost and no family splits, so no line is counted
// more often. `was` and `now` are the outcomes before and after the change.
part of survey

// Where an entry is after the change. With no link, `position` is the end, and so none moves.
spec fn moved(at: Int, position: Int) -> Int {
  if at < position { at } else { at + 1 }
}

// The two differ at most in how their lines read apart from customers' names.
spec fn are_same_as_written(a: Entry, b: Entry) -> Bool {
  a.path == b.path and a.file == b.file and match a.content {
    :omitted(_) => b.content == a.content
    :source(source) => b.content is :source(other)
      and other.language == source.language
      and other.header == source.header
      and other.as_written() == source.as_written()
  }
}

spec fn keeps_entries(before: [Entry], after: [Entry], position: Size) -> Bool {
  fits = if after.get(position) is some(link) {
    after.size == before.size + 1
      and (link.content is :omitted(_)
        or (link.file is not none and any entry in before { entry.file == link.file }))
  } else {
    after.size == position and before.size == position
  }

  fits and every at, entry in before { are_same_as_written(entry, after[moved(at, position)]) }
}

spec fn masks_code(before: [Entry], after: [Entry], position: Size, mask: fn(u64) -> u64) -> Bool {
  every at, entry in before {
    after.get(moved(at, position)) is some(kept) and kept.code() == masked(entry.code(), mask)
  }
}

spec fn keeps_codes(before: [[CodeLine]], after: [[CodeLine]], position: Size) -> Bool {
  every at, code in before { after.get(moved(at, position)) == code }
}

proof fn change_adds_nothing(
  before: [Entry],
  after: [Entry],
  position: Size,
  mask: fn(u64) -> u64,
  settings: Settings,
) {
  require keeps_entries(before, after, position), masks_code(before, after, position, mask)
  require is_unchanging(after), has_no_collision(after)

  // The code that was compared before is still compared, in one form or the other.
  require keeps_codes(codes_of(before), codes_of(after), position)
    or keeps_codes(codes_of(before), written_codes_of(after), position)
  claim if decide(before, settings) returns was and decide(after, settings) returns now {
    final_count(rows_of(now)) <= final_count(rows_of(was))
  }

  if decide(before, settings) returns was and decide(after, settings) returns now {
    found_before = find_families(before, settings.similarity)
    found_after = find_families(after, settings.similarity)
    prove is_counted_fairly(was, before, found_before)
      and is_counted_fairly(now, after, found_after)
    signs_remain(before, after, position, settings.corrections)
    own_files_were_own(
      before,
      after,
      position,
      judge_each(before, settings.corrections),
      judge_each(after, settings.corrections),
      was,
      now,
    )
    no_family_splits(before, after, position, settings.similarity, found_before, found_after)
    final_count_is_no_higher(before, after, position, mask, was, now, found_before, found_after)

    // Without these two, what `counts_add_up` requires is only proved by the longer search.
    copies_list_own_lines(was, before, found_before)
    copies_list_own_lines(now, after, found_after)
    counts_add_up(was, before)
    counts_add_up(now, after)
  }
}

// The entry that the file at `at` had its row under before the change.
spec fn former_link(after: [Entry], position: Int, was: [Outcome], at: Int) -> Int {
  range_list(0, was.size)
      .find_where(link => was[link] is :row(_) and are_one_file(after, at, moved(link, position)))
    else -1
}

// A file that has a row had one before.
proof fn had_a_row(
  before: [Entry],
  after: [Entry],
  position: Size,
  was: [Outcome],
  now: [Outcome],
  at: Int,
) {
  require keeps_entries(before, after, position), is_unchanging(after)
  require has_rows(was, before), has_rows(now, after), 0 <= at < after.size, now[at] is :row(_)

  spec former = former_link(after, position, was, at)
  claim 0 <= former < before.size and was[former] is :row(_)
  claim are_one_file(after, at, moved(former, position))
    and after[moved(former, position)].content == after[at].content

  prove has_one_row(now, after, at) and is_source_file(after, at)
  link = if at == position {
    before.find_where(entry => entry.file == after[at].file) else -1
  } else if at < position {
    at
  } else {
    at - 1
  }

  prove every other in 0..before.size {
    if are_one_file(before, link, other) { are_one_file(after, at, moved(other, position)) }
  }

  prove is_source_file(before, link) and has_one_row(was, before, link)
}

// No entry loses a sign of being generated or bundled. These are the outcomes of each alone.
spec fn keeps_signs(alone_before: [Outcome], alone_after: [Outcome], position: Size) -> Bool {
  every at, outcome in alone_before {
    alone_after.get(moved(at, position)) is some(kept)
      and if kept.is_original() { outcome.is_original() }
  }
}

proof fn signs_remain(before: [Entry], after: [Entry], position: Size, given: [Correction]) {
  require keeps_entries(before, after, position)
  claim if judge_each(before, given) returns was and judge_each(after, given) returns now {
    keeps_signs(was, now, position)
  }

  if judge_each(before, given) returns was and judge_each(after, given) returns now {
    prove every at in 0..before.size {
      if now[moved(at, position)].is_original() { was[at].is_original() }
    } by {
      if before[at].content is :source(source) {
        cleared = corrections.cleared_levels(given, before[at].path)
        bundled.stays_bundled(before, after, before[at].path, source.header, cleared)
      }
    }
  }
}

// The file at `at` was the supplier's own before the change, under one of its links.
spec fn was_own(after: [Entry], position: Size, was: [Outcome], at: Int) -> Bool {
  former = former_link(after, position, was, at)
  0 <= former < was.size
    and 0 <= at < after.size
    and moved(former, position) < after.size
    and was[former].is_own()
    and after[moved(former, position)].code() == after[at].code()
}

spec fn were_own(after: [Entry], position: Size, was: [Outcome], now: [Outcome]) -> Bool {
  every at, outcome in now {
    if outcome.is_own() { was_own(after, position, was, at) }
  }
}

proof fn own_files_were_own(
  before: [Entry],
  after: [Entry],
  position: Size,
  alone_before: [Outcome],
  alone_after: [Outcome],
  was: [Outcome],
  now: [Outcome],
) {
  require keeps_entries(before, after, position), is_unchanging(after)
  require has_rows(was, before), has_rows(now, after)
  require alone_before.size == before.size, keeps_signs(alone_before, alone_after, position)
  require every at in 0..before.size {
    if was[at] is :row(_) {
      was[at].is_own() == has_only_own_links(alone_before, before, at)
    }
  }

  require every at in 0..after.size {
    if now[at] is :row(_) {
      now[at].is_own() == has_only_own_links(alone_after, after, at)
    }
  }

  claim were_own(after, position, was, now)

  prove every at in 0..after.size {
    if now[at].is_own() { was_own(after, position, was, at) }
  } by {
    had_a_row(before, after, position, was, now, at)
  }
}

spec fn splits_no_family(
  before: [List<Size>],
  after: [List<Size>],
  size: Size,
  position: Size,
) -> Bool {
  every at in 0..size {
    every other in family_of(before, at) {
      family_of(after, moved(at, position)).has(moved(other, position))
    }
  }
}

// Files that were copies are in one family after the change. `labels` gives each one's family.
proof fn copies_stay_together(
  before: [[CodeLine]],
  after: [[CodeLine]],
  position: Size,
  similarity: Percent,
  found_after: [List<Size>],
  labels: [Size],
) {
  require keeps_codes(before, after, position)
  require after.size <= Size.largest(), labels.size == before.size
  require every at in 0..before.size {
    labels[at] == family_of(found_after, moved(at, position))[0]
  }

  require groups.are_apart(found_after, after.size), families.has_no_collision(after)
  require families.misses_no_copy(after, similarity, found_after)
  claim families.labels_copies_alike(labels, before, similarity)

  prove every a in 0..before.size {
    every b in 0..before.size {
      if families.are_copies(before[a], before[b], similarity) { labels[a] == labels[b] }
    }
  } by {
    prove groups.are_together(found_after, moved(a, position), moved(b, position))
  }
}

proof fn no_family_splits(
  before: [Entry],
  after: [Entry],
  position: Size,
  similarity: Percent,
  found_before: [List<Size>],
  found_after: [List<Size>],
) {
  require keeps_entries(before, after, position), has_no_collision(after)
  require after.size <= Size.largest()
  require keeps_codes(codes_of(before), codes_of(after), position)
    or keeps_codes(codes_of(before), written_codes_of(after), position)
  require groups.are_apart(found_before, before.size), groups.are_apart(found_after, after.size)
  require are_families(before, similarity, found_before)
  require are_families(after, similarity, found_after)
  claim splits_no_family(found_before, found_after, before.size, position)

  labels = range_list(0, before.size).map(at => family_of(found_after, moved(at, position))[0])
  written = written_codes_of(after)
  copies_stay_together(written_codes_of(before), written, position, similarity, found_after, labels)
  if keeps_codes(codes_of(before), written, position) {
    copies_stay_together(codes_of(before), written, position, similarity, found_after, labels)
  } else {
    copies_stay_together(
      codes_of(before),
      codes_of(after),
      position,
      similarity,
      found_after,
      labels,
    )
  }

  prove every at in 0..before.size {
    every other in family_of(found_before, at) {
      family_of(found_after, moved(at, position)).has(moved(other, position))
    }
  } by {
    family_is_whole(found_before, before.size, at)
    prove labels[at] == labels[other]
    family_is_whole(found_after, after.size, moved(at, position))
  }
}

// The lines that were counted before the change, by where their entry is after it.
spec fn counted_before(was: [Outcome], before: [Entry], position: Size, at: Int) -> [CodeLine] {
  if at == position {
    []
  } else {
    counted_lines(was, before, if at < position { at } else { at - 1 })
  }
}

proof fn final_count_is_no_higher(
  before: [Entry],
  after: [Entry],
  position: Size,
  mask: fn(u64) -> u64,
  was: [Outcome],
  now: [Outcome],
  found_before: [List<Size>],
  found_after: [List<Size>],
) {
  require keeps_entries(before, after, position), masks_code(before, after, position, mask)
  require is_counted_fairly(was, before, found_before), is_counted_fairly(now, after, found_after)
  require after.size <= Size.largest(), were_own(after, position, was, now)
  require splits_no_family(found_before, found_after, before.size, position),
    joins_identical(after, found_after)
  claim range_list(0, after.size).sum(at => counted_lines(now, after, at).size)
    <= range_list(0, before.size).sum(at => counted_lines(was, before, at).size)

  lines =
    range_list(0, after.size).map(at => masked(counted_before(was, before, position, at), mask))
  prove every at in 0..after.size {
    every text: u64 {
      counts_no_more(now, after, family_of(found_after, at), lines, text)
    }
  } by {
    line_is_counted_no_more(
      before, after, position, mask, was, now, found_before, found_after, lines, at, text,
    )
  }

  no_more_in_all(now, after, found_after, lines)
  prove range_list(0, after.size).sum(at => lines[at].size)
    == range_list(0, after.size).sum(at => counted_before(was, before, position, at).size)
  sum_around_link(was, before, position, before.size)
}

proof fn sum_around_link(was: [Outcome], before: [Entry], position: Size, size: Int) {
  require position <= size
  decreases size
  claim range_list(0, size + 1).sum(at => counted_before(was, before, position, at).size)
    == range_list(0, size).sum(at => counted_lines(was, before, at).size)

  if position < size { sum_around_link(was, before, position, size - 1) }
}

// A family counts a line as often as one of its files needs it. That file's former family, which is
// a part of this one, counted each of the line's spellings as often as the file has it.
proof fn line_is_counted_no_more(
  before: [Entry],
  after: [Entry],
  position: Size,
  mask: fn(u64) -> u64,
  was: [Outcome],
  now: [Outcome],
  found_before: [List<Size>],
  found_after: [List<Size>],
  lines: [[CodeLine]],
  at: Size,
  text: u64,
) {
  require masks_code(before, after, position, mask), at < after.size, after.size <= Size.largest()
  require is_counted_fairly(was, before, found_before), is_counted_fairly(now, after, found_after)
  require were_own(after, position, was, now)
  require splits_no_family(found_before, found_after, before.size, position),
    joins_identical(after, found_after)
  require lines.size == after.size,
    every each in 0..after.size {
      lines[each] == masked(counted_before(was, before, position, each), mask)
    }

  spec family = family_of(found_after, at)
  claim counts_no_more(now, after, family, lines, text)

  is_fair_to(now, after, found_after, at, text)
  family_is_whole(found_after, after.size, at)
  counted = times_counted(now, after, family, text)
  if counted == 0 { return }
  needy = family.first_where(
    each => now[each].is_own() and times(after[each].code(), text) == counted
  ) else return
  prove was_own(after, position, was, needy)
  former = former_link(after, position, was, needy)
  former_family = family_of(found_before, former)
  family_is_whole(found_before, before.size, former)
  kept = former_family.map(each => counted_lines(was, before, each))
  prove every spelling: u64 {
    times(before[former].code(), spelling) <= kept.sum(file => times(file, spelling))
  } by {
    is_fair_to(was, before, found_before, former, spelling)
    prove kept.sum(file => times(file, spelling))
      == times_counted(was, before, former_family, spelling)
  }

  fewer_once_masked(before[former].code(), kept, mask, text)
  prove after[needy].code() == masked(before[former].code(), mask)
  part = former_family.map(each => moved(each, position))
  prove every i, each in part { lines.get(each) == masked(kept[i], mask) }
  prove counted <= part.sum(each => times(lines.get(each) else [], text))

  prove families.are_identical(after[needy].code(), after[moved(former, position)].code())
  family_is_whole(found_after, after.size, needy)
  prove family.has(moved(former, position))
  prove every each in part { family.has(each) }
  sum_of_some(part, family, each => times(lines.get(each) else [], text))
}
