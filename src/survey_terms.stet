// The terms that the survey's claims use. None of this runs.
part of survey

spec fn rows_of(outcomes: [Outcome]) -> [Row] { outcomes.filter_map(outcome => outcome.as_row()) }

pub spec fn codes_of(all: [Entry]) -> [[CodeLine]] { all.map(entry => entry.code()) }

pub spec fn written_codes_of(all: [Entry]) -> [[CodeLine]] { all.map(entry => entry.as_written()) }

pub spec fn has_no_collision(all: [Entry]) -> Bool {
  families.has_no_collision(written_codes_of(all)) and families.has_no_collision(codes_of(all))
}

// Files are copies if they are so as written, or apart from names.
spec fn are_families(all: [Entry], similarity: Int, found: [List<Size>]) -> Bool {
  families.are_families_in_either(written_codes_of(all), codes_of(all), similarity, found)
}

spec fn has_counts_of(row: Row, entry: Entry) -> Bool {
  entry.content is :source(source)
    and row.path == entry.path
    and row.language == source.language
    and row.blank == source.blank
    and row.comment == source.comment
    and row.code == source.code.size
    and row.mentions == source.mentions
}

// The full member that a copy cites is counted in full, and is no smaller than the copy.
spec fn cites_full_members(rows: [Row]) -> Bool {
  every row in rows {
    if row.verdict is :copied(full_member, ..) {
      any full in rows {
        full.path == full_member and full.counted() == full.code and full.code >= row.code
      }
    }
  }
}

// A row has its own file's counts, and what the walk left out keeps the walk's reason.
spec fn describes(outcomes: [Outcome], all: [Entry]) -> Bool {
  outcomes.size == all.size and every at, entry in all {
    match outcomes[at] {
      :row(row) => has_counts_of(row, entry)
      :omitted(omission) => if entry.content is :omitted(found) { omission == found }
    }
  }
}

spec fn are_one_file(all: [Entry], a: Int, b: Int) -> Bool {
  0 <= a < all.size
    and 0 <= b < all.size
    and (a == b or (all[a].file is not none and all[a].file == all[b].file))
}

// Whether all of a file's links show it to be source code, in the same language.
spec fn is_source_file(all: [Entry], at: Int) -> Bool {
  every link in 0..all.size {
    if are_one_file(all, at, link) {
      all[link].content is :source(_) and all[link].language() == all[at].language()
    }
  }
}

// A source file has a row under just one of its links, and no other file has any.
spec fn has_one_row(outcomes: [Outcome], all: [Entry], at: Int) -> Bool {
  outcomes.size == all.size
    and is_source_file(all, at)
      == (any link in 0..all.size { are_one_file(all, at, link) and outcomes[link] is :row(_) })
    and every link in 0..all.size {
      if link != at and are_one_file(all, at, link) {
        outcomes[at] is :omitted(_) or outcomes[link] is :omitted(_)
      }
    }
}

// Whether none of a file's links is taken for generated or bundled.
spec fn has_only_own_links(alone: [Outcome], all: [Entry], at: Int) -> Bool {
  alone.size == all.size and every link in 0..all.size {
    if are_one_file(all, at, link) { alone[link].is_original() }
  }
}

spec fn has_generated_link(alone: [Outcome], all: [Entry], at: Int) -> Bool {
  alone.size == all.size
    and any link in 0..all.size { are_one_file(all, at, link) and alone[link].is_generated() }
}

// A link that keeps its row keeps its verdict, which is a deduction if any other link's was, and is
// generated if any other link's was.
spec fn is_chosen_fairly(alone: [Outcome], outcomes: [Outcome], all: [Entry], at: Int) -> Bool {
  0 <= at < all.size
    and alone.size == all.size
    and outcomes.size == all.size
    and if outcomes[at] is :row(_) {
      outcomes[at] == alone[at] and every link in 0..all.size {
        if are_one_file(all, at, link) and outcomes[at].is_original() { alone[link].is_original() }
      }
    }
    and if outcomes[at] is :row(_) and has_generated_link(alone, all, at) {
      alone[at].is_generated()
    }
}

spec fn Outcome.is_copy(self) -> Bool { self is :row(row) and row.verdict is :copied(..) }

// Whether it's the supplier's own code, which is neither generated nor bundled.
spec fn Outcome.is_own(self) -> Bool { @is_original() or @is_copy() }

// The lines that the report counts for an entry. A copy's are looked up by the numbers that it
// lists.
spec fn counted_lines(outcomes: [Outcome], all: [Entry], at: Int) -> [CodeLine] {
  (some(:row(row)), some(entry)) = (outcomes.get(at), all.get(at)) else return []
  match row.verdict {
    :original => entry.code()
    :generated(_) | :bundled(_) => []
    :copied(_, differing, _) => lines_numbered(entry.code(), differing)
  }
}

spec fn times_counted(outcomes: [Outcome], all: [Entry], family: [Size], text: u64) -> Int {
  family.sum(at => times(counted_lines(outcomes, all, at), text))
}

// The family's own code has a member that's counted in full, and each of the others is a copy of
// it.
spec fn has_one_full_member(outcomes: [Outcome], all: [Entry], family: [Size]) -> Bool {
  if outcomes.size != all.size or family.any(at => at >= all.size) { return false }
  if every at in family { not outcomes[at].is_own() } { return true }

  any full in family {
    outcomes[full].is_original() and every at in family {
      if at != full and outcomes[at].is_own() { is_copy_of(outcomes[at], all[at], all[full]) }
    }
  }
}

// A copy cites its full member and is no larger. It lists numbers of its own lines of code, in
// order.
spec fn is_copy_of(outcome: Outcome, entry: Entry, full: Entry) -> Bool {
  :row(row) = outcome else return false
  :copied(full_member, differing, _) = row.verdict else return false
  full_member == full.path
    and entry.code().size <= full.code().size
    and differing == lines_numbered(entry.code(), differing).map(line => line.number)
}

// The line is counted as often as the member that has it most. With fewer the supplier would lose a
// line, and with more the bank would pay twice for one.
spec fn counts_fairly(outcomes: [Outcome], all: [Entry], family: [Size], text: u64) -> Bool {
  if outcomes.size != all.size or family.any(at => at >= all.size) { return false }

  counted = times_counted(outcomes, all, family, text)
  loses_none = every at in family {
    if outcomes[at].is_own() { times(all[at].code(), text) <= counted }
  }

  is_needed = any at in family {
    outcomes[at].is_own() and times(all[at].code(), text) == counted
  }

  loses_none and (counted == 0 or is_needed)
}

// A family's members are taken largest first, and equals in the order of the report.
spec fn is_earlier(all: [Entry], a: Size, b: Size) -> Bool {
  (some(first), some(second)) = (all.get(a), all.get(b)) else return false
  first.code().size > second.code().size or (first.code().size == second.code().size and a < b)
}

spec fn is_written_earlier(
  outcomes: [Outcome],
  all: [Entry],
  family: [Size],
  at: Size,
  text: u64,
) -> Bool {
  outcomes.size == all.size and any other in family {
    is_earlier(all, other, at)
      and outcomes[other].is_own()
      and has_text(all[other].as_written(), text)
  }
}

// A copy lists as renamed just the deducted lines that no earlier member has as written.
spec fn lists_renamed_lines(outcomes: [Outcome], all: [Entry], family: [Size]) -> Bool {
  if outcomes.size != all.size or family.any(at => at >= all.size) { return false }

  every at in family {
    if outcomes[at] is :row(row) and row.verdict is :copied(_, differing, renamed) {
      every number: Size {
        renamed.has(number) == any line in all[at].as_written() {
          line.number == number
            and not differing.has(number)
            and not is_written_earlier(outcomes, all, family, at, line.fingerprint)
        }
      }
    }
  }
}
