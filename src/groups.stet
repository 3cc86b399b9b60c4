// Groups of positions in a list, such as the hard links of one file or the members of one family.
import graph { UnionFind }

pub type Groups = List<List<Size>>

// No position is listed twice, in one group or in two.
pub spec fn are_apart(groups: [List<Size>], size: Int) -> Bool {
  every g, group in groups {
    every i, at in group {
      at < size and every h, other in groups {
        every j, each in other {
          if each == at { h == g and j == i }
        }
      }
    }
  }
}

pub spec fn are_together(groups: [List<Size>], a: Int, b: Int) -> Bool {
  a == b or any group in groups {
    (any at in group { at == a }) and (any at in group { at == b })
  }
}

// Returns the rising positions of each key that's there more than once.
pub fn by_key<K: Key + Copy>(keys: [K?]) -> Groups {
  claim are_apart(result, keys.size)
  claim every group in result { group.size > 1 }
  claim every a in 0..keys.size {
    every b in 0..keys.size {
      are_together(result, a, b) == (a == b or (keys[a] is not none and keys[a] == keys[b]))
    }
  }

  var positions = Map<K, List<Size>>()
  for at, key in keys {
    invariant every known, group in positions {
      every i, each in group {
        each < at and keys[each] == known and every j in 0..i { group[j] < each }
      }
    }

    invariant every each in 0..at {
      if keys[each] is some(known) { positions.get(known) is some(group) and group.has(each) }
    }

    if key is some(known) { positions.get_or_insert(known, []).push(at) }
  }

  positions.values().filter(group => group.size > 1)
}

expect by_key<u8>([1, none, 2, 1, none, 3, 2, 1]) == [[0, 3, 7], [2, 6]]

// Whether the positions in each group have one label.
pub spec fn keeps_together(labels: [Size], groups: [List<Size>]) -> Bool {
  every a in 0..labels.size {
    every b in 0..labels.size {
      if are_together(groups, a, b) { labels[a] == labels[b] }
    }
  }
}

pub spec fn are_joined(joined: UnionFind, a: Int, b: Int) -> Bool {
  joined.smallest_in_set(a) == joined.smallest_in_set(b)
}

pub spec fn fits_within(joined: UnionFind, labels: [Size]) -> Bool {
  every a in 0..labels.size {
    every b in 0..labels.size {
      if are_joined(joined, a, b) { labels[a] == labels[b] }
    }
  }
}

spec fn joins_each(joined: UnionFind, groups: [List<Size>]) -> Bool {
  every group in groups {
    every at in group { are_joined(joined, group[0], at) }
  }
}

spec fn joins_no_others(joined: UnionFind, groups: [List<Size>], size: Size) -> Bool {
  every labels: List<Size> {
    if labels.size == size and keeps_together(labels, groups) { fits_within(joined, labels) }
  }
}

// Merges the groups that overlap, and returns the rising positions of each.
pub fn merge(overlapping: [List<Size>], size: Size) -> Groups {
  proved require every group in overlapping {
    every at in group { at < size }
  }

  claim are_apart(result, size)
  claim every a in 0..size {
    every b in 0..size {
      if are_together(overlapping, a, b) { are_together(result, a, b) }
    }
  }

  // Only a chain of groups brings two positions together.
  claim every labels: List<Size> {
    if labels.size == size and keeps_together(labels, overlapping) {
      keeps_together(labels, result)
    }
  }

  var joined = UnionFind()
  for done, group in overlapping {
    invariant joins_each(joined, overlapping[..done])
    invariant joins_no_others(joined, overlapping, size)

    for count, at in group {
      invariant joins_no_others(joined, overlapping, size)
      invariant every each in group[..count] { are_joined(joined, group[0], each) }

      _ = joined.union(group[0], at)
    }
  }

  by_key(joined.labels(size).map(label => some(label)))
}

expect merge([[5, 7], [1, 4], [0, 2], [2, 7]], 8) == [[0, 2, 5, 7], [1, 4]]
