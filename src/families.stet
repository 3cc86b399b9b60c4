// Finds the families of files that are copies of one another.
//
// Two files are copies if their code is identical, or if each has enough of its wording in the
// other. A file's wording is the set of its code lines that have a word in them, since closing
// braces are common to all code. A family is all the files that a chain of copies joins, so it
// doesn't depend on their names or their order.
part families_terms, proofs/families

import graph { UnionFind }
import parallel
import ./groups { Groups, are_joined, fits_within }
import ./source { CodeLine }

pub type Percent = Int where 1 <= it <= 100, "must be from 1 to 100"

pub const default_similarity: Percent = 70

// Very short files can be alike by chance.
const min_shared_lines = 5

// Returns each family of two or more, as rising positions in `files`.
pub fn find(files: [[CodeLine]], similarity: Percent) -> Groups {
  claim groups.are_apart(result, files.size)
  claim are_families_of(files, similarity, result)

  var joined = UnionFind()
  different = join_identical(files, edit joined)
  wordings = parallel.map(different, file => Wording(file, files[file], similarity))
  spec identical_only = joined
  join_similar(wordings, edit joined)
  proof joins_just_copies(files, similarity, different, wordings, identical_only, joined)
  groups.by_key(joined.labels(files.size).map(label => some(label)))
}

// As `find`, for files that have two forms. They're copies if they are so in either.
pub fn find_in_either(first: [[CodeLine]], second: [[CodeLine]], similarity: Percent) -> Groups {
  proved require first.size == second.size
  claim groups.are_apart(result, first.size)
  claim are_families_in_either(first, second, similarity, result)

  groups.merge(find(first, similarity) + find(second, similarity), first.size)
}

// Returns the first file with each text, which can stand for the others from here on.
fn join_identical(files: [[CodeLine]], edit joined: UnionFind) -> List<Size> {
  proved require every k: Int { joined.smallest_in_set(k) == k }
  claim stand_for_all(result, files)
  claim joins_just_identical(joined, files)

  var first_with = Map<List<u64>, Size>()
  for file, code in files {
    invariant every text, first in first_with {
      first < file and not text.is_empty() and text == text_of(files[first])
    }

    invariant every at in 0..file {
      if files[at].is_empty() {
        joined.smallest_in_set(at) == at
      } else {
        first_with.get(text_of(files[at])) == joined.smallest_in_set(at)
      }
    }

    invariant every at in file..files.size { joined.smallest_in_set(at) == at }

    if code.is_empty() { continue }
    first = first_with.get_or_insert(code.map(line => line.fingerprint), file)
    _ = joined.union(first, file)
  }

  first_with.values()
}

// A copy has to have at least `needed` of the lines.
type Wording { file: Size, lines: List<u64>, needed: Size }
  claim is_rising(@lines) and @needed > 0

fn Wording.new(file: Size, code: [CodeLine], similarity: Percent) -> Wording {
  claim result.is_of(file, code, similarity)

  var lines = code.filter(line => line.has_word).map(line => line.fingerprint)
  lines.sort()
  lines.dedup()
  needed = max(min_shared_lines, (lines.size * similarity).ceil_div(100))
  Wording { file, lines, needed }
}

// Gives up as soon as either file has too few lines left.
fn Wording.is_like(self, other: Wording) -> Bool {
  claim result == @shares_enough_with(other)

  var missing = max(@needed, other.needed), ours = 0, theirs = 0
  while missing > 0 {
    invariant shared_count(@lines, other.lines) - max(@needed, other.needed)
      == shared_count(@lines[ours..], other.lines[theirs..]) - missing

    proof sharing_is_mutual(@lines[ours..], other.lines[theirs..])
    if min(@lines.size - ours, other.lines.size - theirs) < missing { return false }
    proof shared_step(@lines[ours..], other.lines[theirs..])
    a = @lines[ours]
    b = other.lines[theirs]
    missing -= Int(a == b)
    ours += Int(a <= b)
    theirs += Int(b <= a)
  }

  true
}

// Comparing every pair would be too slow. But if all files put their lines in the same order, two
// that share `needed` lines must share one before the last `needed - 1` of each. With the rarest
// lines first, few unrelated files do. This returns those lines, less any that no other file has.
fn Wording.telltale_lines(self, file_counts: Map<u64, Int>) -> List<u64> {
  claim has_telltales(result, self, file_counts)

  if @lines.size < @needed { return [] }

  var counted = @lines.map(line => (file_counts[line], line))
  counted.sort()
  proof later_means_fewer_left(@lines, counted, file_counts)
  counted.truncate(@lines.size - @needed + 1)
  counted.filter(((count, _)) => count > 1).map(((_, line)) => line)
}

fn all_telltale_lines(wordings: [Wording]) -> List<List<u64>> {
  claim result.size == wordings.size

  // So no copy is missed by comparing only the files that have one of these lines in common.
  claim lead_to_every_copy(result, wordings)

  var file_counts = Map<u64, Int>()
  for at, wording in wordings {
    for done, next in wording.lines {
      invariant every line: u64 {
        holder_count(file_counts, line)
          == wordings[..at].count(each => each.lines.has(line))
            + Int(wording.lines[..done].has(line))
      }

      file_counts.increment(next)
    }
  }

  telltales = parallel.map(wordings, wording => wording.telltale_lines(file_counts))
  proof copies_share_a_telltale(wordings, file_counts, telltales)
  telltales
}

// Positions in the list of wordings, of files that are known to be in one family. Keeping them
// together lets a new member of a large family pass over the rest of it in one step.
type Relatives = List<Size>

// The files so far that have each telltale line.
type Holders = Map<u64, List<Relatives>>

fn join_similar(wordings: [Wording], edit joined: UnionFind) {
  claim only_joins_alike(old joined, joined, wordings)
  claim every at in 0..wordings.size {
    every other in 0..at { is_settled(joined, wordings, at, other) }
  }

  telltales = all_telltale_lines(wordings)
  var holders = Holders()
  var last_compared_with = List.filled(wordings.size, -1)
  for at in 0..wordings.size {
    invariant only_joins_alike(old joined, joined, wordings)
    invariant every done in 0..at {
      every other in 0..done { is_settled(joined, wordings, done, other) }
    }

    invariant last_compared_with.size == wordings.size
      and every last in last_compared_with { last < at }
    invariant are_related(holders, joined, wordings, at)
    invariant every done in 0..at {
      every line in telltales[done] { holds(holders, line, done) }
    }

    spec start = joined
    for done, line in telltales[at] {
      invariant only_joins_alike(old joined, joined, wordings) and splits_none(start, joined)
      invariant remembers(last_compared_with, joined, wordings, at)
      invariant every each in telltales[at][..done] {
        every other in 0..at {
          if holds(holders, each, other) { is_settled(joined, wordings, at, other) }
        }
      }

      spec before_line = joined
      holding = holders.get(line) else continue
      for passed, relatives in holding {
        invariant only_joins_alike(old joined, joined, wordings)
          and splits_none(before_line, joined)
        invariant remembers(last_compared_with, joined, wordings, at)
        invariant every each in holding[..passed] {
          every other in each { is_settled(joined, wordings, at, other) }
        }

        join_if_alike(wordings, at, relatives, edit last_compared_with, edit joined)
      }
    }

    spec compared = joined
    spec earlier = holders
    for done, line in telltales[at] {
      invariant only_joins_alike(old joined, joined, wordings) and splits_none(compared, joined)
      invariant are_related(holders, joined, wordings, at + 1)
      invariant every each: u64 {
        every other in 0..at {
          if holds(earlier, each, other) { holds(holders, each, other) }
        }
      }

      invariant every each in telltales[at][..done] { holds(holders, each, at) }

      add_to_relatives(wordings, at, edit holders.get_or_insert(line, []), edit joined)
    }
  }
}

// Joins the file to the relatives if it's like any of them.
fn join_if_alike(
  wordings: [Wording],
  at: Size,
  relatives: Relatives,
  edit last_compared_with: [Int],
  edit joined: UnionFind,
) {
  proved require remembers(last_compared_with, joined, wordings, at)
  proved require is_one_family(relatives, joined, wordings, at)
  claim remembers(last_compared_with, joined, wordings, at)
  claim only_joins_alike(old joined, joined, wordings)
  claim every other in relatives { is_settled(joined, wordings, at, other) }

  wording = wordings[at]
  if joined.find(wordings[relatives[0]].file) == joined.find(wording.file) { return }
  for done, other in relatives {
    invariant remembers(last_compared_with, joined, wordings, at)
    invariant every each in relatives[..done] { is_settled(joined, wordings, at, each) }

    is_new_pair = replace(edit last_compared_with[other], at) != at
    if is_new_pair and wording.is_like(wordings[other]) {
      _ = joined.union(wordings[other].file, wording.file)
      return
    }
  }
}

fn add_to_relatives(
  wordings: [Wording],
  at: Size,
  edit holding: List<Relatives>,
  edit joined: UnionFind,
) {
  proved require at < wordings.size
  proved require every relatives in holding { is_one_family(relatives, joined, wordings, at + 1) }
  claim every k: Int { joined.smallest_in_set(k) == (old joined).smallest_in_set(k) }
  claim every relatives in holding { is_one_family(relatives, joined, wordings, at + 1) }
  claim any relatives in holding { relatives.has(at) }
  claim holding.size >= old holding.size and every i, relatives in old holding {
    every other in relatives { holding[i].has(other) }
  }

  family = joined.find(wordings[at].file)
  same = holding.find_where(relatives => {
    invariant every k: Int { joined.smallest_in_set(k) == (old joined).smallest_in_set(k) }

    joined.find(wordings[relatives[0]].file) == family
  })

  if same is some(index) { holding[index].push(at) } else { holding.push([at]) }
}
