// The terms that the survey's claims use. None of this runs.
part of survey

spec fn has_counts_of(row: Row, entry: Entry) -> Bool {
  entry.content is :source(source)
    and row.path == entry.path
    and row.language == source.language
    and row.blank == source.blank
    and row.comment == source.comment
    and row.code == source.code.size
}

// A row has its own file's counts, and what the walk left out keeps the walk's reason.
spec fn describes(outcomes: [Outcome], all: [Entry]) -> Bool {
  outcomes.size == all.size and every at, entry in all {
    match outcomes[at] {
      :row(row) => has_counts_of(row, entry)
      :omitted(omission) => if entry.content is :omitted(found) { omission == found }
    }
  }
}

spec fn are_one_file(all: [Entry], a: Int, b: Int) -> Bool {
  0 <= a < all.size
    and 0 <= b < all.size
    and (a == b or (all[a].file is not none and all[a].file == all[b].file))
}

// Whether all of a file's names show it to be source code, in the same language.
spec fn is_source_file(all: [Entry], at: Int) -> Bool {
  every name in 0..all.size {
    if are_one_file(all, at, name) {
      all[name].content is :source(_) and all[name].language() == all[at].language()
    }
  }
}

// A source file has a row under just one of its names, and no other file has any.
spec fn has_one_row(outcomes: [Outcome], all: [Entry], at: Int) -> Bool {
  outcomes.size == all.size
    and is_source_file(all, at)
      == (any name in 0..all.size { are_one_file(all, at, name) and outcomes[name] is :row(_) })
    and every name in 0..all.size {
      if name != at and are_one_file(all, at, name) {
        outcomes[at] is :omitted(_) or outcomes[name] is :omitted(_)
      }
    }
}

// A name that keeps its row keeps its verdict, which is a deduction if any other name's was.
spec fn is_chosen_fairly(alone: [Outcome], outcomes: [Outcome], all: [Entry], at: Int) -> Bool {
  0 <= at < all.size
    and alone.size == all.size
    and outcomes.size == all.size
    and if outcomes[at] is :row(_) {
      outcomes[at] == alone[at] and every name in 0..all.size {
        if are_one_file(all, at, name) and outcomes[at].is_original() { alone[name].is_original() }
      }
    }
}
