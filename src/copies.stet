// Works out which lines a family of copies keeps.
import ./source { CodeLine, is_in_order, lines_numbered }

pub spec fn times(lines: [CodeLine], text: u64) -> Int {
  lines.count(line => line.fingerprint == text)
}

spec fn most_times(members: [List<CodeLine>], text: u64) -> Int {
  claim result >= 0
  claim every member in members { times(member, text) <= result }
  claim result == 0 or any member in members { times(member, text) == result }

  last = members.last() else return 0
  max(most_times(members[..members.size - 1], text), times(last, text))
}

pub spec fn is_part_of(kept: [CodeLine], member: [CodeLine]) -> Bool {
  is_in_order(kept) and every line in kept { member.has(line) }
}

// The report only gives the kept lines' numbers, but those lead back to just the same lines.
pub proof fn numbers_lead_back(kept: [CodeLine], member: [CodeLine]) {
  require is_in_order(member), is_part_of(kept, member)
  claim lines_numbered(member, kept.map(line => line.number)) == kept

  last = member.last() else return
  rest = member[..member.size - 1]
  numbers = kept.map(line => line.number)
  if kept.last() == last {
    others = kept[..kept.size - 1]
    numbers_lead_back(others, rest)
    filter_same(
      rest,
      line => numbers.has(line.number),
      line => others.map(each => each.number).has(line.number),
    )
  } else {
    numbers_lead_back(kept, rest)
  }
}

pub spec fn has_text(lines: [CodeLine], text: u64) -> Bool {
  any line in lines { line.fingerprint == text }
}

// Returns the lines that each member keeps. A line differs if no earlier member has it, or none has
// it as many times.
pub fn kept_lines(members: [List<CodeLine>]) -> List<List<CodeLine>> {
  claim result.size == members.size
  claim if not members.is_empty() { result[0] == members[0] }
  claim every at in 0..members.size { result[at].size <= members[at].size }

  // The lines that a member keeps are its own, in their order.
  claim every at in 0..members.size {
    if is_in_order(members[at]) { is_part_of(result[at], members[at]) }
  }

  // A member keeps a line just as often as it has it beyond every earlier member.
  claim every at in 0..members.size {
    every text: u64 {
      times(result[at], text) == max(times(members[at], text) - most_times(members[..at], text), 0)
    }
  }

  // So it keeps every use of a line that no earlier member has.
  claim every at in 0..members.size {
    every line in members[at] {
      result[at].has(line) or any other in 0..at { has_text(members[other], line.fingerprint) }
    }
  }

  // The family keeps each line just as often as the member that has it most.
  claim every text: u64 {
    result.sum(kept => times(kept, text)) == most_times(members, text)
  }

  // So the supplier loses nothing: any member could be rebuilt from the lines that are kept.
  claim every text: u64 {
    every member in members { times(member, text) <= result.sum(kept => times(kept, text)) }
  }

  // And the bank pays for nothing twice: some member needs every use of a line that's kept.
  claim every text: u64 {
    result.sum(kept => times(kept, text)) == 0
      or any member in members { times(member, text) == result.sum(kept => times(kept, text)) }
  }

  var family = Tally {}, all_kept = List<List<CodeLine>>()
  for at, member in members {
    invariant every text: u64 { family.times(text) == most_times(members[..at], text) }

    // The tally grows by just the lines that are kept.
    invariant every text: u64 {
      family.times(text) == all_kept.sum(kept => times(kept, text))
    }

    all_kept.push(family.absorb(member))
  }

  all_kept
}

// Whether the member at `at` has a line with this number that it doesn't keep, though no earlier
// member has it as written.
pub spec fn is_renamed(written: [[CodeLine]], at: Int, kept: [CodeLine], number: Size) -> Bool {
  0 <= at < written.size
    and not (any line in kept { line.number == number })
    and any line in written[at] {
      line.number == number
        and every other in 0..at { not has_text(written[other], line.fingerprint) }
    }
}

pub spec fn lists_renamed(
  renamed: [List<Size>],
  written: [[CodeLine]],
  kept: [List<CodeLine>],
) -> Bool {
  renamed.size == written.size and kept.size == written.size and every at in 0..written.size {
    every number: Size {
      renamed[at].has(number) == is_renamed(written, at, kept[at], number)
    }
  }
}

// Returns the numbers of each member's renamed lines.
pub fn renamed_lines(written: [[CodeLine]], kept: [List<CodeLine>]) -> List<List<Size>> {
  proved require kept.size == written.size
  claim lists_renamed(result, written, kept)

  var earlier = Set<u64>(), all_renamed = List<List<Size>>()
  for at, member in written {
    invariant every text: u64 {
      earlier.has(text) == any other in 0..at { has_text(written[other], text) }
    }

    invariant all_renamed.size == at and every done in 0..at {
      every number: Size {
        all_renamed[done].has(number) == is_renamed(written, done, kept[done], number)
      }
    }

    kept_numbers = Set.of(kept[at].map(line => line.number))
    renamed =
      member.filter(line => not kept_numbers.has(line.number) and not earlier.has(line.fingerprint))
    all_renamed.push(renamed.map(line => line.number))
    earlier.extend(member.map(line => line.fingerprint))
  }

  all_renamed
}

// How many times each line has been seen, by its fingerprint.
type Tally { counts: Map<u64, Size> = Map() }

fn Tally.times(self, text: u64) -> Size { @counts.get(text) else 0 }

// Adds and returns the lines that the member has beyond those in the tally.
fn Tally.absorb(edit self, member: [CodeLine]) -> List<CodeLine> {
  claim result.size <= member.size
  claim if is_in_order(member) { is_part_of(result, member) }
  claim every line in member { result.has(line) or (old self).times(line.fingerprint) > 0 }
  claim if (every text: u64 { (old self).times(text) == 0 }) { result == member }
  claim every text: u64 {
    @times(text) == max((old self).times(text), times(member, text))
  }

  claim every text: u64 { @times(text) == (old self).times(text) + times(result, text) }

  var own = Tally {}, differing = List<CodeLine>()
  for at, line in member {
    invariant if is_in_order(member) { is_part_of(differing, member[..at]) }
    invariant every text: u64 { own.times(text) == times(member[..at], text) }
    invariant every text: u64 { @times(text) == max((old self).times(text), own.times(text)) }

    // The tally grows by just the lines that are returned.
    invariant every text: u64 {
      @times(text) == (old self).times(text) + times(differing, text)
    }

    count = own.times(line.fingerprint) + 1
    own.counts[line.fingerprint] = count
    if count > @times(line.fingerprint) {
      @counts[line.fingerprint] = count
      differing.push(line)
    }
  }

  differing
}
