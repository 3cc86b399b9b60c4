// The terms and lemmas that the claims about families use. None of this runs.
part of families

// The different lines that have a word in them.
pub spec fn wording_of(code: [CodeLine]) -> [u64] {
  claim is_rising(result)

  code.filter(line => line.has_word).map(line => line.fingerprint).sorted().deduped()
}

pub spec fn is_rising(lines: [u64]) -> Bool {
  every later in 0..lines.size {
    every at in 0..later { lines[at] < lines[later] }
  }
}

pub spec fn shared_count(a: [u64], b: [u64]) -> Int { a.count(line => b.has(line)) }

// They share five lines, and the given percentage of each one's.
pub spec fn are_alike(a: [u64], b: [u64], similarity: Int) -> Bool {
  shared = shared_count(a, b)
  shared >= 5 and shared * 100 >= a.size * similarity and shared * 100 >= b.size * similarity
}

// The lower of two first lines is shared just if it's the other's first too.
proof fn shared_step(a: [u64], b: [u64]) {
  require is_rising(a), is_rising(b), a.size > 0, b.size > 0
  claim shared_count(a, b)
    == Int(a[0] == b[0]) + shared_count(a[Int(a[0] <= b[0])..], b[Int(b[0] <= a[0])..])

  rest = b[1..]
  prove b == [b[0]] + rest and a == [a[0]] + a[1..]
  if a[0] < b[0] {
    prove not b.has(a[0])
  } else if a[0] == b[0] {
    count_same(a[1..], line => b.has(line), line => rest.has(line))
  } else {
    count_same(a, line => b.has(line), line => rest.has(line))
  }
}

proof fn sharing_is_mutual(a: [u64], b: [u64]) {
  require is_rising(a), is_rising(b)
  decreases a.size + b.size
  claim shared_count(a, b) == shared_count(b, a)

  if a.is_empty() or b.is_empty() { return }
  shared_step(a, b)
  shared_step(b, a)
  sharing_is_mutual(a[Int(a[0] <= b[0])..], b[Int(b[0] <= a[0])..])
}

spec fn Wording.shares_enough_with(self, other: Wording) -> Bool {
  shared_count(@lines, other.lines) >= max(@needed, other.needed)
}

spec fn holder_count(file_counts: Map<u64, Int>, line: u64) -> Int { file_counts.get(line) else 0 }

spec fn is_as_rare(line: u64, other: u64, file_counts: Map<u64, Int>) -> Bool {
  (ours, theirs) = (holder_count(file_counts, line), holder_count(file_counts, other))
  ours < theirs or (ours == theirs and line <= other)
}

// How many lines are left from `first` on, with the rarest first.
spec fn count_from(lines: [u64], first: u64, file_counts: Map<u64, Int>) -> Int {
  lines.count(line => is_as_rare(first, line, file_counts))
}

spec fn rarest_shared(a: [u64], b: [u64], file_counts: Map<u64, Int>) -> u64 {
  claim if shared_count(a, b) > 0 { a.has(result) and b.has(result) }
  claim every line in a {
    if b.has(line) { is_as_rare(result, line, file_counts) }
  }

  last = a.last() else return 0
  rest = a[..a.size - 1]
  best = rarest_shared(rest, b, file_counts)
  if b.has(last) and (shared_count(rest, b) == 0 or is_as_rare(last, best, file_counts)) {
    last
  } else {
    best
  }
}

// In both files, all the lines that they share come after the rarest of those.
proof fn rarest_comes_first(a: [u64], b: [u64], file_counts: Map<u64, Int>) {
  require is_rising(a), is_rising(b)

  spec rarest = rarest_shared(a, b, file_counts)
  claim count_from(a, rarest, file_counts) >= shared_count(a, b)
  claim count_from(b, rarest, file_counts) >= shared_count(a, b)

  sharing_is_mutual(a, b)
}
