// The lemmas behind survey_customers.stet. `plain` is `all` without names, and `was` and `now` are
// their outcomes.
part of survey

spec fn lacks_just_customers(plain: [Entry], all: [Entry]) -> Bool {
  plain.size == all.size and every at, entry in all {
    plain[at].path == entry.path and plain[at].file == entry.file and match entry.content {
      :omitted(_) => plain[at].content == entry.content
      :source(source) => plain[at].content is :source(bare)
        and bare.language == source.language
        and bare.header == source.header
        and bare.code == source.as_written()
        and not bare.has_customers()
    }
  }
}

proof fn customers_hide_no_sign(plain: [Entry], all: [Entry], given: [Correction]) {
  require lacks_just_customers(plain, all)
  claim if judge_each(plain, given) returns was and judge_each(all, given) returns now {
    was.size == all.size and now.size == all.size and every at in 0..all.size {
      if now[at].is_original() { was[at].is_original() }
    }
  }

  if judge_each(plain, given) returns was and judge_each(all, given) returns now {
    prove every at in 0..all.size {
      if now[at].is_original() { was[at].is_original() }
    } by {
      if all[at].content is :source(source) {
        cleared = corrections.cleared_levels(given, all[at].path)
        bundled.stays_bundled(plain, all, all[at].path, source.header, cleared)
      }
    }
  }
}

// The path that the file at `at` has its row under, without names.
spec fn plain_link(all: [Entry], was: [Outcome], at: Int) -> Int {
  range_list(0, was.size).find_where(link => was[link] is :row(_) and are_one_file(all, at, link))
    else -1
}

proof fn had_a_row_without_customers(
  plain: [Entry],
  all: [Entry],
  was: [Outcome],
  now: [Outcome],
  at: Int,
) {
  require lacks_just_customers(plain, all), is_unchanging(all)
  require has_rows(was, plain), has_rows(now, all), 0 <= at < all.size, now[at] is :row(_)

  spec link = plain_link(all, was, at)
  claim 0 <= link < all.size and was[link] is :row(_)
  claim are_one_file(all, at, link) and all[link].content == all[at].content

  prove has_one_row(now, all, at) and is_source_file(all, at)
}

spec fn was_own_without_customers(all: [Entry], was: [Outcome], at: Int) -> Bool {
  link = plain_link(all, was, at)
  0 <= link < all.size
    and 0 <= at < all.size
    and was[link].is_own()
    and all[link].code() == all[at].code()
}

spec fn keeps_families(found_plain: [List<Size>], found: [List<Size>], size: Size) -> Bool {
  every at in 0..size {
    every other in family_of(found_plain, at) { family_of(found, at).has(other) }
  }
}

proof fn customers_split_no_family(
  plain: [Entry],
  all: [Entry],
  similarity: Percent,
  found_plain: [List<Size>],
  found: [List<Size>],
) {
  require lacks_just_customers(plain, all), has_no_collision(all), all.size <= Size.largest()
  require groups.are_apart(found_plain, all.size), groups.are_apart(found, all.size)
  require are_families(plain, similarity, found_plain), are_families(all, similarity, found)
  claim keeps_families(found_plain, found, all.size)

  written = written_codes_of(all)
  labels = range_list(0, all.size).map(at => family_of(found, at)[0])
  prove codes_of(plain) == written and written_codes_of(plain) == written
  prove every a in 0..all.size {
    every b in 0..all.size {
      if families.are_copies(written[a], written[b], similarity) { labels[a] == labels[b] }
    }
  } by {
    prove groups.are_together(found, a, b)
    family_is_whole(found, all.size, a)
  }

  prove families.labels_copies_alike(labels, written, similarity)
  prove every at in 0..all.size {
    every other in family_of(found_plain, at) { family_of(found, at).has(other) }
  } by {
    family_is_whole(found_plain, all.size, at)
    prove labels[at] == labels[other]
    family_is_whole(found, all.size, at)
  }
}

// The lines that are counted for each entry without names, as they read apart from names.
spec fn masks_counted(
  lines: [[CodeLine]],
  was: [Outcome],
  plain: [Entry],
  mask: fn(u64) -> u64,
) -> Bool {
  lines.size == plain.size
    and every at in 0..plain.size { lines[at] == masked(counted_lines(was, plain, at), mask) }
}

proof fn count_with_customers_is_no_higher(
  plain: [Entry],
  all: [Entry],
  was: [Outcome],
  now: [Outcome],
  found_plain: [List<Size>],
  found: [List<Size>],
  mask: fn(u64) -> u64,
) {
  require lacks_just_customers(plain, all), is_masked_by(all, mask), all.size <= Size.largest()
  require is_counted_fairly(was, plain, found_plain), is_counted_fairly(now, all, found)
  require every at in 0..all.size {
    if now[at].is_own() { was_own_without_customers(all, was, at) }
  }

  require keeps_families(found_plain, found, all.size), joins_identical(all, found)
  claim range_list(0, all.size).sum(at => counted_lines(now, all, at).size)
    <= range_list(0, all.size).sum(at => counted_lines(was, plain, at).size)

  before = range_list(0, all.size).map(at => masked(counted_lines(was, plain, at), mask))
  prove every at in 0..all.size {
    every text: u64 { counts_no_more(now, all, family_of(found, at), before, text) }
  } by {
    masked_line_is_counted_no_more(plain, all, was, now, found_plain, found, mask, before, at, text)
  }

  no_more_in_all(now, all, found, before)
}

// A family counts a line as often as one of its files needs it. Without names, a part of this
// family counted each of that line's spellings as often as that file has it.
proof fn masked_line_is_counted_no_more(
  plain: [Entry],
  all: [Entry],
  was: [Outcome],
  now: [Outcome],
  found_plain: [List<Size>],
  found: [List<Size>],
  mask: fn(u64) -> u64,
  before: [[CodeLine]],
  at: Size,
  text: u64,
) {
  require lacks_just_customers(plain, all), is_masked_by(all, mask), all.size <= Size.largest()
  require is_counted_fairly(was, plain, found_plain), is_counted_fairly(now, all, found)
  require every each in 0..all.size {
    if now[each].is_own() { was_own_without_customers(all, was, each) }
  }

  require keeps_families(found_plain, found, all.size), joins_identical(all, found)
  require masks_counted(before, was, plain, mask), at < all.size

  spec family = family_of(found, at)
  claim counts_no_more(now, all, family, before, text)

  is_fair_to(now, all, found, at, text)
  family_is_whole(found, all.size, at)
  counted = times_counted(now, all, family, text)
  if counted == 0 { return }
  needy = family.first_where(
    each => now[each].is_own() and times(all[each].code(), text) == counted
  ) else return
  prove was_own_without_customers(all, was, needy)
  link = plain_link(all, was, needy)
  part = family_of(found_plain, link)
  family_is_whole(found_plain, all.size, link)
  kept = part.map(each => counted_lines(was, plain, each))
  prove every spelling: u64 {
    times(plain[link].code(), spelling) <= kept.sum(lines => times(lines, spelling))
  } by {
    is_fair_to(was, plain, found_plain, link, spelling)
    prove kept.sum(lines => times(lines, spelling)) == times_counted(was, plain, part, spelling)
  }

  fewer_once_masked(plain[link].code(), kept, mask, text)
  prove all[link].code() == masked(plain[link].code(), mask)
  prove counted <= part.sum(each => times(before.get(each) else [], text))

  prove families.are_identical(all[needy].code(), all[link].code())
  family_is_whole(found, all.size, needy)
  prove family.has(link)
  prove every each in part { family.has(each) }
  sum_of_some(part, family, each => times(before.get(each) else [], text))
}
