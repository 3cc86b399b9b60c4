import ./encoding
import ./entries { file_name }
import ./languages

// Returns what reading a file with this text under this name would give.
fn entry(path: Str, text: Str, inode: Int) -> Entry {
  file = FileId { device: 1, inode }
  language = languages.of_name(file_name(path))
    else return Entry { path, content: :omitted(:unrecognized), file }

  Entry { path, content: :source(Source(language, encoding.split_lines(text))), file }
}

fn totals_of(all: [Entry]) -> ledger.Totals { ledger.totals(Survey(all).rows) }

fn omissions(all: [Entry]) -> List<Text> {
  Survey(all).omitted.map(each => "{each.path}: {each.omission.reason()}")
}

test "a file that's both generated and bundled is deducted once" {
  totals = totals_of([entry("vendor/a.pb.go", "a\nb\n", 1)])
  expect totals.steps.filter(step => step.lines > 0)
    == [ledger.Step { deduction: :generated, lines: 2 }]
}

test "a file with two names is counted once" {
  all = [entry("a.c", "a;", 1), entry("b.c", "a;", 1)]
  expect (totals_of(all).raw, totals_of(all).distinct) == (1, 1)
  expect omissions(all) == ["b.c: hard link to a.c"]
}

test "a link doesn't bring bundled code into the count" {
  all = [entry("src/a.c", "a;", 1), entry("vendor/a.c", "a;", 1)]
  expect (totals_of(all).raw, totals_of(all).distinct) == (1, 0)
  expect omissions(all) == ["src/a.c: hard link to vendor/a.c"]
}

test "a link doesn't turn a document into code" {
  all = [entry("a.c", "a;", 1), entry("a.txt", "a;", 1)]
  expect totals_of(all).raw == 0
  expect omissions(all) == [
    "a.c: hard link to a.txt, which isn't named as the same language",
    "a.txt: not in a known language",
  ]
}
