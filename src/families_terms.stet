// What makes two files copies, and some files a family. None of this runs.
part of families

// The different lines that have a word in them.
pub spec fn wording_of(code: [CodeLine]) -> [u64] {
  claim is_rising(result)

  code.filter(line => line.has_word).map(line => line.fingerprint).sorted().deduped()
}

pub spec fn is_rising(lines: [u64]) -> Bool {
  every later in 0..lines.size {
    every at in 0..later { lines[at] < lines[later] }
  }
}

pub spec fn shared_count(a: [u64], b: [u64]) -> Int { a.count(line => b.has(line)) }

// They share five lines, and the given percentage of each one's.
pub spec fn are_alike(a: [u64], b: [u64], similarity: Int) -> Bool {
  shared = shared_count(a, b)
  shared >= 5 and shared * 100 >= a.size * similarity and shared * 100 >= b.size * similarity
}

pub spec fn text_of(code: [CodeLine]) -> [u64] { code.map(line => line.fingerprint) }

pub spec fn are_identical(a: [CodeLine], b: [CodeLine]) -> Bool {
  not a.is_empty() and text_of(a) == text_of(b)
}

pub spec fn are_copies(a: [CodeLine], b: [CodeLine], similarity: Int) -> Bool {
  are_identical(a, b) or are_alike(wording_of(a), wording_of(b), similarity)
}

// Only two lines with one hash could make identical files differ in their wording.
pub spec fn has_no_collision(files: [[CodeLine]]) -> Bool {
  every a in files {
    every b in files {
      if are_identical(a, b) { wording_of(a) == wording_of(b) }
    }
  }
}

pub spec fn labels_copies_alike(labels: [Size], files: [[CodeLine]], similarity: Int) -> Bool {
  labels.size == files.size and every a in 0..files.size {
    every b in 0..files.size {
      if are_copies(files[a], files[b], similarity) { labels[a] == labels[b] }
    }
  }
}

pub spec fn misses_no_copy(files: [[CodeLine]], similarity: Int, found: [List<Size>]) -> Bool {
  every a in 0..files.size {
    every b in 0..files.size {
      if has_no_collision(files) and are_copies(files[a], files[b], similarity) {
        groups.are_together(found, a, b)
      }
    }
  }
}

// Copies are in one family. And only a chain of copies makes one, which is to say that any labeling
// that gives copies the same label gives it to their whole family.
pub spec fn are_families_of(files: [[CodeLine]], similarity: Int, found: [List<Size>]) -> Bool {
  misses_no_copy(files, similarity, found) and every labels: List<Size> {
    if labels_copies_alike(labels, files, similarity) { groups.keeps_together(labels, found) }
  }
}

// The same, where each step of a chain may be in either form of the files.
pub spec fn are_families_in_either(
  first: [[CodeLine]],
  second: [[CodeLine]],
  similarity: Int,
  found: [List<Size>],
) -> Bool {
  misses_no_copy(first, similarity, found)
    and misses_no_copy(second, similarity, found)
    and every labels: List<Size> {
      if labels_copies_alike(labels, first, similarity)
          and labels_copies_alike(labels, second, similarity) {
        groups.keeps_together(labels, found)
      }
    }
}
