// The terms and lemmas that the claims about families use. None of this runs.
part of families

// The different lines that have a word in them.
pub spec fn wording_of(code: [CodeLine]) -> [u64] {
  claim is_rising(result)

  code.filter(line => line.has_word).map(line => line.fingerprint).sorted().deduped()
}

pub spec fn is_rising(lines: [u64]) -> Bool {
  every later in 0..lines.size {
    every at in 0..later { lines[at] < lines[later] }
  }
}

pub spec fn shared_count(a: [u64], b: [u64]) -> Int { a.count(line => b.has(line)) }

// They share five lines, and the given percentage of each one's.
pub spec fn are_alike(a: [u64], b: [u64], similarity: Int) -> Bool {
  shared = shared_count(a, b)
  shared >= 5 and shared * 100 >= a.size * similarity and shared * 100 >= b.size * similarity
}

pub spec fn text_of(code: [CodeLine]) -> [u64] { code.map(line => line.fingerprint) }

pub spec fn are_identical(a: [CodeLine], b: [CodeLine]) -> Bool {
  not a.is_empty() and text_of(a) == text_of(b)
}

pub spec fn are_copies(a: [CodeLine], b: [CodeLine], similarity: Int) -> Bool {
  are_identical(a, b) or are_alike(wording_of(a), wording_of(b), similarity)
}

// Only two lines with one hash could make identical files differ in their wording.
pub spec fn has_no_collision(files: [[CodeLine]]) -> Bool {
  every a in files {
    every b in files {
      if are_identical(a, b) { wording_of(a) == wording_of(b) }
    }
  }
}

pub spec fn labels_copies_alike(labels: [Size], files: [[CodeLine]], similarity: Int) -> Bool {
  labels.size == files.size and every a in 0..files.size {
    every b in 0..files.size {
      if are_copies(files[a], files[b], similarity) { labels[a] == labels[b] }
    }
  }
}

// Copies are in one family. And only a chain of copies makes one, which is to say that any labeling
// that gives copies the same label gives it to their whole family.
pub spec fn are_families_of(files: [[CodeLine]], similarity: Int, found: [List<Size>]) -> Bool {
  misses_none = every a in 0..files.size {
    every b in 0..files.size {
      if has_no_collision(files) and are_copies(files[a], files[b], similarity) {
        groups.are_together(found, a, b)
      }
    }
  }

  joins_no_others = every labels: List<Size> {
    if labels_copies_alike(labels, files, similarity) {
      every a in 0..files.size {
        every b in 0..files.size {
          if groups.are_together(found, a, b) { labels[a] == labels[b] }
        }
      }
    }
  }

  misses_none and joins_no_others
}

// The lower of two first lines is shared just if it's the other's first too.
proof fn shared_step(a: [u64], b: [u64]) {
  require is_rising(a), is_rising(b), a.size > 0, b.size > 0
  claim shared_count(a, b)
    == Int(a[0] == b[0]) + shared_count(a[Int(a[0] <= b[0])..], b[Int(b[0] <= a[0])..])
}

proof fn sharing_is_mutual(a: [u64], b: [u64]) {
  require is_rising(a), is_rising(b)
  decreases a.size + b.size
  claim shared_count(a, b) == shared_count(b, a)

  if a.is_empty() or b.is_empty() { return }
  shared_step(a, b)
  sharing_is_mutual(a[Int(a[0] <= b[0])..], b[Int(b[0] <= a[0])..])
}

spec fn Wording.shares_enough_with(self, other: Wording) -> Bool {
  shared_count(@lines, other.lines) >= max(@needed, other.needed)
}

spec fn holder_count(file_counts: Map<u64, Int>, line: u64) -> Int { file_counts.get(line) else 0 }

spec fn is_as_rare(line: u64, other: u64, file_counts: Map<u64, Int>) -> Bool {
  (ours, theirs) = (holder_count(file_counts, line), holder_count(file_counts, other))
  ours < theirs or (ours == theirs and line <= other)
}

// How many lines are left from `first` on, with the rarest first.
spec fn count_from(lines: [u64], first: u64, file_counts: Map<u64, Int>) -> Int {
  lines.count(line => is_as_rare(first, line, file_counts))
}

spec fn rarest_shared(a: [u64], b: [u64], file_counts: Map<u64, Int>) -> u64 {
  claim if shared_count(a, b) > 0 { a.has(result) and b.has(result) }
  claim every line in a {
    if b.has(line) { is_as_rare(result, line, file_counts) }
  }

  last = a.last() else return 0
  rest = a[..a.size - 1]
  best = rarest_shared(rest, b, file_counts)
  if b.has(last) and (shared_count(rest, b) == 0 or is_as_rare(last, best, file_counts)) {
    last
  } else {
    best
  }
}

// In both files, all the lines that they share come after the rarest of those.
proof fn rarest_comes_first(a: [u64], b: [u64], file_counts: Map<u64, Int>) {
  require is_rising(a), is_rising(b)

  spec rarest = rarest_shared(a, b, file_counts)
  claim count_from(a, rarest, file_counts) >= shared_count(a, b)
  claim count_from(b, rarest, file_counts) >= shared_count(a, b)

  sharing_is_mutual(a, b)
}

spec fn are_joined(joined: UnionFind, a: Int, b: Int) -> Bool {
  joined.smallest_in_set(a) == joined.smallest_in_set(b)
}

spec fn splits_none(before: UnionFind, after: UnionFind) -> Bool {
  every a: Size {
    every b: Size {
      if are_joined(before, a, b) { are_joined(after, a, b) }
    }
  }
}

spec fn fits_within(joined: UnionFind, labels: [Size]) -> Bool {
  every a in 0..labels.size {
    every b in 0..labels.size {
      if are_joined(joined, a, b) { labels[a] == labels[b] }
    }
  }
}

spec fn labels_alike(labels: [Size], wordings: [Wording]) -> Bool {
  (every wording in wordings { wording.file < labels.size }) and every a in wordings {
    every b in wordings {
      if a.shares_enough_with(b) { labels[a.file] == labels[b.file] }
    }
  }
}

spec fn only_joins_alike(before: UnionFind, after: UnionFind, wordings: [Wording]) -> Bool {
  splits_none(before, after) and every labels: List<Size> {
    if labels_alike(labels, wordings) and fits_within(before, labels) { fits_within(after, labels) }
  }
}

// If the two are alike, they've been joined.
spec fn is_settled(joined: UnionFind, wordings: [Wording], at: Int, other: Int) -> Bool {
  0 <= at < wordings.size
    and 0 <= other < wordings.size
    and if wordings[at].shares_enough_with(wordings[other]) {
      are_joined(joined, wordings[at].file, wordings[other].file)
    }
}

spec fn remembers(
  last_compared_with: [Int],
  joined: UnionFind,
  wordings: [Wording],
  at: Int,
) -> Bool {
  0 <= at < wordings.size
    and last_compared_with.size == wordings.size
    and every other, last in last_compared_with {
      last < at or (last == at and is_settled(joined, wordings, at, other))
    }
}

spec fn is_one_family(
  relatives: [Size],
  joined: UnionFind,
  wordings: [Wording],
  count: Int,
) -> Bool {
  count <= wordings.size
    and relatives.size > 0
    and relatives[0] < count
    and every each in relatives {
      each < count and are_joined(joined, wordings[each].file, wordings[relatives[0]].file)
    }
}

spec fn are_related(holders: Holders, joined: UnionFind, wordings: [Wording], count: Int) -> Bool {
  every _, holding in holders {
    every relatives in holding { is_one_family(relatives, joined, wordings, count) }
  }
}

spec fn holds(holders: Holders, line: u64, at: Size) -> Bool {
  holders.get(line) is some(holding) and any relatives in holding { relatives.has(at) }
}
