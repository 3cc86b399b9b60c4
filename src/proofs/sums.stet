// Lemmas about sums over some of a delivery's files or lines.
import ../copies { times }
import ../groups
import ../source { CodeLine }

// A sum over some of the items, each taken once, is at most the sum over all.
pub proof fn sum_of_some(some_of: [Int], all: [Int], amount: fn(Int) -> Int) {
  require every i, at in some_of {
    all.has(at) and every j in 0..i { some_of[j] != at }
  }

  require every at in all { amount(at) >= 0 }
  claim some_of.sum(amount) <= all.sum(amount)

  last = some_of.last() else return
  index = all.find(last) else return
  sum_of_some(some_of[..some_of.size - 1], all.without(index), amount)
}

// With no more of any one line, there are no more lines in all.
pub proof fn fewer_of_each(now: [[CodeLine]], was: [[CodeLine]]) {
  require every text: u64 {
    now.sum(lines => times(lines, text)) <= was.sum(lines => times(lines, text))
  }

  claim now.sum(lines => lines.size) <= was.sum(lines => lines.size)

  fewer_lines(all_lines(now), all_lines(was))
}

spec fn all_lines(files: [[CodeLine]]) -> [CodeLine] {
  claim result.size == files.sum(lines => lines.size)
  claim every text: u64 {
    times(result, text) == files.sum(lines => times(lines, text))
  }

  last = files.last() else return []
  all_lines(files[..files.size - 1]) + last
}

proof fn fewer_lines(now: [CodeLine], was: [CodeLine]) {
  require every text: u64 { times(now, text) <= times(was, text) }
  claim now.size <= was.size

  last = now.last() else return
  prove times(was, last.fingerprint) >= times(now, last.fingerprint) > 0
  index = was.find_where(line => line.fingerprint == last.fingerprint) else return
  fewer_lines(now[..now.size - 1], was.without(index))
}

pub spec fn masked(lines: [CodeLine], mask: fn(u64) -> u64) -> [CodeLine] {
  lines.map(line => CodeLine { ..line, fingerprint: mask(line.fingerprint) })
}

// With no more of any one line, there are no more of any once some are made the same.
pub proof fn fewer_once_masked(
  lines: [CodeLine],
  files: [[CodeLine]],
  mask: fn(u64) -> u64,
  text: u64,
) {
  require every spelling: u64 {
    times(lines, spelling) <= files.sum(file => times(file, spelling))
  }

  claim times(masked(lines, mask), text) <= files.sum(file => times(masked(file, mask), text))

  fewer_spellings(lines, all_lines(files), mask, text)
  masks_all_lines(files, mask, text)
}

proof fn masks_all_lines(files: [[CodeLine]], mask: fn(u64) -> u64, text: u64) {
  claim times(masked(all_lines(files), mask), text)
    == files.sum(file => times(masked(file, mask), text))

  if not files.is_empty() { masks_all_lines(files[..files.size - 1], mask, text) }
}

proof fn fewer_spellings(now: [CodeLine], was: [CodeLine], mask: fn(u64) -> u64, text: u64) {
  require every spelling: u64 { times(now, spelling) <= times(was, spelling) }
  claim now.count(line => mask(line.fingerprint) == text)
    <= was.count(line => mask(line.fingerprint) == text)

  last = now.last() else return
  prove times(was, last.fingerprint) >= times(now, last.fingerprint) > 0
  index = was.find_where(line => line.fingerprint == last.fingerprint) else return
  fewer_spellings(now[..now.size - 1], was.without(index), mask, text)
}

// The family that has `at`, or just `at` if none does.
pub spec fn family_of(found: [List<Size>], at: Size) -> [Size] {
  claim result.has(at)

  found.first_where(family => family.has(at)) else [at]
}

pub proof fn family_is_whole(found: [List<Size>], size: Size, at: Size) {
  require groups.are_apart(found, size), at < size
  claim every other: Size {
    family_of(found, at).has(other) == groups.are_together(found, at, other)
  }

  claim every i, other in family_of(found, at) {
    other < size
      and family_of(found, other) == family_of(found, at)
      and every j in 0..i { family_of(found, at)[j] != other }
  }
}

// If no family gains in all, and no file that has no family does, then nor does the whole delivery.
pub proof fn no_gain_in_all(found: [List<Size>], gains: [Int]) {
  require gains.size <= Size.largest(), groups.are_apart(found, gains.size)
  require every at in 0..gains.size {
    family_of(found, at).sum(each => gains.get(each) else 0) <= 0
  }

  claim gains.sum() <= 0

  gains_by_family(found, gains)
  prove every family in found { family.sum(each => gains.get(each) else 0) <= 0 } by {
    if family.first() is some(first) { prove family_of(found, first) == family }
  }

  prove every at in 0..gains.size { found.any(family => family.has(at)) or gains[at] <= 0 }
}

spec fn gains_outside(found: [List<Size>], gains: [Int]) -> Int {
  range_list(0, gains.size)
    .sum(at => if found.any(family => family.any(each => each == at)) { 0 } else { gains[at] })
}

proof fn gains_by_family(found: [List<Size>], gains: [Int]) {
  require groups.are_apart(found, gains.size)
  claim gains.sum()
    == found.sum(family => family.sum(each => gains.get(each) else 0)) + gains_outside(found, gains)

  last = found.last() else return
  rest = found[..found.size - 1]
  gains_by_family(rest, gains)
  gains_inside(last, gains)
}

proof fn gains_inside(family: [Size], gains: [Int]) {
  require every i, at in family {
    at < gains.size and every j in 0..i { family[j] != at }
  }

  claim family.sum(each => gains.get(each) else 0)
    == range_list(0, gains.size)
      .sum(at => if family.any(each => each == at) { gains[at] } else { 0 })

  last = family.last() else return
  rest = family[..family.size - 1]
  gains_inside(rest, gains)
  sum_differs_at(
    range_list(0, gains.size),
    last,
    at => if family.any(each => each == at) { gains[at] } else { 0 },
    at => if rest.any(each => each == at) { gains[at] } else { 0 },
  )
}
