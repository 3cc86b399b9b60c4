// The lemmas behind the search for families, and the terms for its invariants.
part of families

spec fn Wording.is_of(self, file: Size, code: [CodeLine], similarity: Int) -> Bool {
  @file == file and @lines == wording_of(code) and every shared: Size {
    (shared >= @needed) == (shared >= 5 and shared * 100 >= @lines.size * similarity)
  }
}

// The lower of two first lines is shared just if it's the other's first too.
proof fn shared_step(a: [u64], b: [u64]) {
  require is_rising(a), is_rising(b), a.size > 0, b.size > 0
  claim shared_count(a, b)
    == Int(a[0] == b[0]) + shared_count(a[Int(a[0] <= b[0])..], b[Int(b[0] <= a[0])..])
}

proof fn sharing_is_mutual(a: [u64], b: [u64]) {
  require is_rising(a), is_rising(b)
  decreases a.size + b.size
  claim shared_count(a, b) == shared_count(b, a)

  if a.is_empty() or b.is_empty() { return }
  shared_step(a, b)
  sharing_is_mutual(a[Int(a[0] <= b[0])..], b[Int(b[0] <= a[0])..])
}

spec fn Wording.shares_enough_with(self, other: Wording) -> Bool {
  shared_count(@lines, other.lines) >= max(@needed, other.needed)
}

spec fn holder_count(file_counts: Map<u64, Int>, line: u64) -> Int { file_counts.get(line) else 0 }

spec fn is_as_rare(line: u64, other: u64, file_counts: Map<u64, Int>) -> Bool {
  (ours, theirs) = (holder_count(file_counts, line), holder_count(file_counts, other))
  ours < theirs or (ours == theirs and line <= other)
}

// How many lines are left from `first` on, with the rarest first.
spec fn count_from(lines: [u64], first: u64, file_counts: Map<u64, Int>) -> Int {
  lines.count(line => is_as_rare(first, line, file_counts))
}

spec fn rarest_shared(a: [u64], b: [u64], file_counts: Map<u64, Int>) -> u64 {
  claim if shared_count(a, b) > 0 { a.has(result) and b.has(result) }
  claim every line in a {
    if b.has(line) { is_as_rare(result, line, file_counts) }
  }

  last = a.last() else return 0
  rest = a[..a.size - 1]
  best = rarest_shared(rest, b, file_counts)
  if b.has(last) and (shared_count(rest, b) == 0 or is_as_rare(last, best, file_counts)) {
    last
  } else {
    best
  }
}

// In both files, all the lines that they share come after the rarest of those.
proof fn rarest_comes_first(a: [u64], b: [u64], file_counts: Map<u64, Int>) {
  require is_rising(a), is_rising(b)

  spec rarest = rarest_shared(a, b, file_counts)
  claim count_from(a, rarest, file_counts) >= shared_count(a, b)
  claim count_from(b, rarest, file_counts) >= shared_count(a, b)

  sharing_is_mutual(a, b)
}

proof fn later_means_fewer_left(lines: [u64], counted: [(Int, u64)], file_counts: Map<u64, Int>) {
  require is_rising(lines),
    is_permutation(counted, lines.map(line => (holder_count(file_counts, line), line)))
  require every i in 0..counted.size {
    every j in 0..i { counted[j] < counted[i] }
  }

  claim every i in 0..counted.size {
    count_from(lines, counted[i].1, file_counts) <= counted.size - i
  }

  prove every (count, line) in counted {
    count == holder_count(file_counts, line)
      and count_from(lines, line, file_counts)
        == counted.count(((_, other)) => is_as_rare(line, other, file_counts))
  }

  prove every i in 0..counted.size {
    count_from(lines, counted[i].1, file_counts) <= counted.size - i
  } by {
    line = counted[i].1
    prove counted[..i].count(((_, other)) => is_as_rare(line, other, file_counts)) == 0
  }
}

spec fn has_telltales(lines: [u64], wording: Wording, file_counts: Map<u64, Int>) -> Bool {
  every line in wording.lines {
    if holder_count(file_counts, line) > 1
        and count_from(wording.lines, line, file_counts) >= wording.needed {
      lines.has(line)
    }
  }
}

spec fn lead_to_every_copy(telltales: [List<u64>], wordings: [Wording]) -> Bool {
  telltales.size == wordings.size and every at, wording in wordings {
    every other in 0..at {
      if wording.shares_enough_with(wordings[other]) {
        any line in telltales[at] { telltales[other].has(line) }
      }
    }
  }
}

proof fn copies_share_a_telltale(
  wordings: [Wording],
  file_counts: Map<u64, Int>,
  telltales: [List<u64>],
) {
  require every line: u64 {
    holder_count(file_counts, line) == wordings.count(each => each.lines.has(line))
  }

  require telltales.size == wordings.size,
    every at, wording in wordings { has_telltales(telltales[at], wording, file_counts) }
  claim lead_to_every_copy(telltales, wordings)

  prove every at, wording in wordings {
    every other in 0..at {
      if wording.shares_enough_with(wordings[other]) {
        any line in telltales[at] { telltales[other].has(line) }
      }
    }
  } by {
    line = rarest_shared(wording.lines, wordings[other].lines, file_counts)
    rarest_comes_first(wording.lines, wordings[other].lines, file_counts)

    // The line is in a file before this one, and in this one, so it has at least two holders.
    prove wordings[..at].count(each => each.lines.has(line)) > 0
    prove wordings[at..].count(each => each.lines.has(line)) > 0
  }
}

spec fn splits_none(before: UnionFind, after: UnionFind) -> Bool {
  every a: Size {
    every b: Size {
      if are_joined(before, a, b) { are_joined(after, a, b) }
    }
  }
}

spec fn labels_alike(labels: [Size], wordings: [Wording]) -> Bool {
  (every wording in wordings { wording.file < labels.size }) and every a in wordings {
    every b in wordings {
      if a.shares_enough_with(b) { labels[a.file] == labels[b.file] }
    }
  }
}

spec fn only_joins_alike(before: UnionFind, after: UnionFind, wordings: [Wording]) -> Bool {
  splits_none(before, after) and every labels: List<Size> {
    if labels_alike(labels, wordings) and fits_within(before, labels) { fits_within(after, labels) }
  }
}

// If the two are alike, they've been joined.
spec fn is_settled(joined: UnionFind, wordings: [Wording], at: Int, other: Int) -> Bool {
  0 <= at < wordings.size
    and 0 <= other < wordings.size
    and if wordings[at].shares_enough_with(wordings[other]) {
      are_joined(joined, wordings[at].file, wordings[other].file)
    }
}

spec fn remembers(
  last_compared_with: [Int],
  joined: UnionFind,
  wordings: [Wording],
  at: Int,
) -> Bool {
  0 <= at < wordings.size
    and last_compared_with.size == wordings.size
    and every other, last in last_compared_with {
      last < at or (last == at and is_settled(joined, wordings, at, other))
    }
}

spec fn is_one_family(
  relatives: [Size],
  joined: UnionFind,
  wordings: [Wording],
  count: Int,
) -> Bool {
  count <= wordings.size
    and relatives.size > 0
    and relatives[0] < count
    and every each in relatives {
      each < count and are_joined(joined, wordings[each].file, wordings[relatives[0]].file)
    }
}

spec fn are_related(holders: Holders, joined: UnionFind, wordings: [Wording], count: Int) -> Bool {
  every _, holding in holders {
    every relatives in holding { is_one_family(relatives, joined, wordings, count) }
  }
}

spec fn holds(holders: Holders, line: u64, at: Size) -> Bool {
  holders.get(line) is some(holding) and any relatives in holding { relatives.has(at) }
}

spec fn stand_for_all(different: [Size], files: [[CodeLine]]) -> Bool {
  (every first in different { first < files.size }) and every code in files {
    code.is_empty() or any first in different { are_identical(files[first], code) }
  }
}

spec fn joins_just_identical(joined: UnionFind, files: [[CodeLine]]) -> Bool {
  every a in 0..files.size {
    every b in 0..files.size {
      are_joined(joined, a, b) == (a == b or are_identical(files[a], files[b]))
    }
  }
}

proof fn joins_just_copies(
  files: [[CodeLine]],
  similarity: Percent,
  different: [Size],
  wordings: [Wording],
  identical_only: UnionFind,
  joined: UnionFind,
) {
  require stand_for_all(different, files), joins_just_identical(identical_only, files)
  require wordings.size == different.size,
    every i, file in different { wordings[i].is_of(file, files[file], similarity) }
  require only_joins_alike(identical_only, joined, wordings)
  require every at in 0..wordings.size {
    every other in 0..at { is_settled(joined, wordings, at, other) }
  }

  claim every a in 0..files.size {
    every b in 0..files.size {
      if has_no_collision(files) and are_copies(files[a], files[b], similarity) {
        are_joined(joined, a, b)
      }
    }
  }

  claim every labels: List<Size> {
    if labels_copies_alike(labels, files, similarity) { fits_within(joined, labels) }
  }

  prove every i, a in different {
    every j, b in different {
      wordings[i].shares_enough_with(wordings[j])
        == are_alike(wording_of(files[a]), wording_of(files[b]), similarity)
    }
  }

  prove every i, a in different {
    every j, b in different {
      if wordings[i].shares_enough_with(wordings[j]) { are_joined(joined, a, b) }
    }
  } by {
    sharing_is_mutual(wordings[i].lines, wordings[j].lines)
  }

  prove every a in 0..files.size {
    every b in 0..files.size {
      if has_no_collision(files) and are_copies(files[a], files[b], similarity) {
        are_joined(joined, a, b)
      }
    }
  } by {
    prove not files[a].is_empty() and not files[b].is_empty()
    if different.find_where(first => are_identical(files[first], files[a])) is some(i)
        and different.find_where(first => are_identical(files[first], files[b])) is some(j) {
      prove are_joined(identical_only, different[i], a)
        and are_joined(identical_only, different[j], b)
      prove are_joined(joined, different[i], different[j])
    }
  }
}
