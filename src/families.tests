import random

// Each number stands for a line's text. 0 is a closing brace.
fn code(lines: [Int]) -> List<CodeLine> {
  List.filled_by(lines.size, at => {
    CodeLine { number: at + 1, fingerprint: u64(lines[at]), has_word: lines[at] != 0 }
  })
}

fn families_of(files: [List<Int>], similarity: Percent = default_similarity) -> List<List<Size>> {
  codes = files.map(lines => code(lines))
  find(codes.map(each => each[..]), similarity)
}

fn run(first: Int, last: Int) -> List<Int> { List.filled_by(last - first + 1, at => first + at) }

test "a copy has 70% of the larger file's lines" {
  expect families_of([run(1, 10), run(4, 13)]) == [[0, 1]]
  expect families_of([run(1, 10), run(5, 14)]).is_empty()
  expect families_of([run(1, 7), run(1, 10)]) == [[0, 1]]
  expect families_of([run(1, 7), run(1, 11)]).is_empty()
}

test "short files have to be identical, and empty ones are never copies" {
  expect families_of([[1, 0], [], run(1, 4), [1, 0], run(1, 5), []]) == [[0, 3]]
}

test "closing braces don't make files alike" {
  braces = List.filled(100, 0)
  expect families_of([run(1, 10) + braces, run(6, 15) + braces]).is_empty()
}

test "a chain of copies is one family" {
  expect families_of([run(1, 10), run(50, 60), run(7, 16), run(4, 13)]) == [[0, 2, 3]]
}

fn plain_are_copies(a: [Int], b: [Int], similarity: Int) -> Bool {
  ours = Set.of(a.filter(line => line != 0))
  theirs = Set.of(b.filter(line => line != 0))
  shared = ours.intersection(theirs).size
  are_alike = shared >= 5 and shared * 100 >= similarity * max(ours.size, theirs.size)
  are_alike or (a == b and not a.is_empty())
}

fn plain_families(files: [List<Int>], similarity: Int) -> List<List<Size>> {
  var labels = List.filled_by(files.size, at => at)
  for a in 0..files.size {
    for b in 0..a {
      if not plain_are_copies(files[a], files[b], similarity) { continue }
      (low, high) = (min(labels[a], labels[b]), max(labels[a], labels[b]))
      labels = labels.map(label => if label == high { low } else { label })
    }
  }

  everyone: List<Size> = List.filled_by(files.size, at => at)
  everyone.map(label => everyone.filter(at => labels[at] == label)).filter(each => each.size > 1)
}

// Each file is new, or is an earlier one with a few edits.
fn edited_files(seed: u64) -> List<List<Int>> {
  var rng = random.new(seed), files = List<List<Int>>()
  for _ in 0..25 {
    var lines = if files.is_empty() or rng.below(4) == 0 {
      List.filled_by(rng.below(25), _ => Int(rng.below(60)))
    } else {
      copy files[rng.below(files.size)]
    }

    for _ in 0..rng.below(5) {
      if rng.below(2) == 0 and not lines.is_empty() { _ = lines.remove(rng.below(lines.size)) }
      if rng.below(2) == 0 { lines.push(rng.below(200)) }
    }

    files.push(lines)
  }

  files
}

test "finds what comparing every pair would" (seed: u64, similarity: Percent) {
  files = edited_files(seed)
  for percent in [similarity, default_similarity] {
    expect families_of(files, percent) == plain_families(files, percent)
  }
}
