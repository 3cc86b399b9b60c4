// The lemmas behind the survey's claims about copies.
part of survey

// `members` has each of the family's original files once.
spec fn are_members(members: [Size], family: [Size], outcomes: [Outcome], all: [Entry]) -> Bool {
  if outcomes.size != all.size or family.any(at => at >= all.size) { return false }

  has_no_other = every i, at in members {
    family.has(at) and outcomes[at].is_original() and every j in 0..i { members[j] != at }
  }

  has_no_other and every at in family {
    if outcomes[at].is_original() { members.has(at) }
  }
}

// The first `count` members, but for the full one, have been marked as copies. Nothing else has
// changed.
spec fn marks_copies(
  was: [Outcome],
  now: [Outcome],
  all: [Entry],
  members: [Size],
  kept: [List<CodeLine>],
  count: Int,
) -> Bool {
  if was.size != all.size or now.size != all.size or members.any(at => at >= all.size) {
    return false
  }

  if kept.size != members.size or count > members.size { return false }

  leaves_rest = every at in 0..all.size {
    now[at] == was[at] or any i in 1..count { members[i] == at }
  }

  leaves_rest and every i in 1..count {
    now[members[i]] is :row(row)
      and row.verdict is :copied(full_member, differing, _)
      and full_member == all[members[0]].path
      and differing == kept[i].map(line => line.number)
  }
}

proof fn counts_just_kept_lines(
  was: [Outcome],
  now: [Outcome],
  all: [Entry],
  family: [Size],
  members: [Size],
  kept: [List<CodeLine>],
) {
  require marks_copies(was, now, all, members, kept, members.size),
    are_members(members, family, was, all)
  require members == family.filter(at => was[at].is_original()),
    every at in family { not was[at].is_copy() }
  require every i, at in members {
    is_in_order(all[at].code()) and copies.is_part_of(kept[i], all[at].code())
  }

  require if members.first() is some(full) { kept[0] == all[full].code() }
  claim every at in family { now[at].is_own() == members.has(at) }
  claim every i, at in members {
    lines_numbered(all[at].code(), kept[i].map(line => line.number)) == kept[i]
  } by {
    copies.numbers_lead_back(kept[i], all[at].code())
  }

  claim every text: u64 {
    times_counted(now, all, family, text) == kept.sum(lines => times(lines, text))
  }

  prove every i, at in members { counted_lines(now, all, at) == kept[i] }

  prove every text: u64 {
    times_counted(now, all, family, text) == kept.sum(lines => times(lines, text))
  } by {
    prove times_counted(now, all, family, text) == times_counted(now, all, members, text)
  }
}

spec fn is_most(count: Int, members: [[CodeLine]], text: u64) -> Bool {
  (every member in members { times(member, text) <= count })
    and (count == 0 or any member in members { times(member, text) == count })
}

proof fn family_is_counted_fairly(
  outcomes: [Outcome],
  all: [Entry],
  family: [Size],
  sorted: [Size],
  members: [Size],
  kept: [List<CodeLine>],
) {
  require outcomes.size == all.size,
    every at in family { at < all.size },
    is_permutation(sorted, family)
  require every at in members { family.has(at) },
    every at in family { outcomes[at].is_own() == members.has(at) }
  require every text: u64 {
    times_counted(outcomes, all, sorted, text) == kept.sum(lines => times(lines, text))
  }

  require every text: u64 {
    is_most(kept.sum(lines => times(lines, text)), members.map(at => all[at].code()), text)
  }

  claim every text: u64 { counts_fairly(outcomes, all, family, text) }

  prove every text: u64 { counts_fairly(outcomes, all, family, text) } by {
    counted = times_counted(outcomes, all, family, text)
    prove counted == times_counted(outcomes, all, sorted, text)
  }
}

spec fn marks_renamed(
  outcomes: [Outcome],
  members: [Size],
  renamed: [List<Size>],
  count: Int,
) -> Bool {
  renamed.size == members.size and count <= members.size and every i in 1..count {
    outcomes.get(members[i]) is some(:row(row))
      and row.verdict is :copied(_, _, listed)
      and listed == renamed[i]
  }
}

proof fn renamed_lines_are_listed(
  was: [Outcome],
  now: [Outcome],
  all: [Entry],
  family: [Size],
  members: [Size],
  kept: [List<CodeLine>],
  renamed: [List<Size>],
) {
  require marks_copies(was, now, all, members, kept, members.size),
    marks_renamed(now, members, renamed, members.size)
  require are_members(members, family, was, all), every at in family { not was[at].is_copy() }
  require every i in 0..members.size {
    every j in 0..i { is_earlier(all, members[j], members[i]) }
  }

  require copies.lists_renamed(renamed, members.map(at => all[at].as_written()), kept)
  claim lists_renamed_lines(now, all, family)

  written = members.map(at => all[at].as_written())
  prove every at in family { now[at].is_own() == members.has(at) }
  prove every i, at in members {
    every text: u64 {
      is_written_earlier(now, all, family, at, text) == any j in 0..i { has_text(written[j], text) }
    }
  }

  prove every i, at in members {
    every number: Size {
      renamed[i].has(number) == any line in all[at].as_written() {
        line.number == number
          and not kept[i].map(each => each.number).has(number)
          and not is_written_earlier(now, all, family, at, line.fingerprint)
      }
    }
  }
}

proof fn full_members_have_rows(outcomes: [Outcome], all: [Entry], found: [List<Size>]) {
  require describes(outcomes, all),
    every family in found { has_one_full_member(outcomes, all, family) }
  require every at in 0..all.size {
    if outcomes[at].is_copy() {
      any family in found { family.has(at) }
    }
  }

  claim cites_full_members(rows_of(outcomes))

  rows = rows_of(outcomes)
  prove every row in rows {
    if row.verdict is :copied(full_member, ..) {
      any full in rows {
        full.path == full_member and full.counted() == full.code and full.code >= row.code
      }
    }
  } by {
    if outcomes.find_where(outcome => outcome.as_row() == row) is some(at) {
      prove any full in 0..all.size {
        outcomes[full].is_original() and is_copy_of(outcomes[at], all[at], all[full])
      }
    }
  }
}
