// These tests add links to a delivery on a simulated disk, and survey it again after each.
import file_details
import io
import system { FakeDisk }
import ./delivery
import ./drawn { Files, Folder, Options, Pattern, Place }
import ./entries { Entry, printable }
import ./ledger
import ./survey { Settings, Survey }

with Fs, Disk, FileInfo, FileControl = FakeDisk.new()

fn in_top(path: Str) -> Path { system.any_path("/here/top/{path}") }

// Returns the raw total and the final count.
fn counts(settings: Settings = Settings {}) -> (Int, Int) {
  totals = ledger.totals(Survey(delivery.read("top", settings.customers), settings).rows)
  (totals.raw, totals.distinct)
}

// The walk has to give what the proofs in survey_links.stet require.
fn expect_just_a_link(before: [Entry], after: [Entry], path: Str) {
  link = after.first_where(entry => entry.path == path.bytes) else panic("the link isn't listed")
  expect after.filter(entry => entry.path != path.bytes) == before
  if link.content is :omitted(:symbolic_link(_)) { return }

  other_links = before.filter(entry => entry.file == link.file)
  expect link.file is not none and not other_links.is_empty()
  for other in other_links {
    if other.language() is some(language) and link.language() == language {
      expect other.content == link.content
    }
  }
}

type Target = hard(file: u8) | symbolic(file: u8) | folder(Folder) | outside
type Links = List<(Place, Target)> where 1 <= it.size <= 6

test "no link raises a count, whatever the licenses and the options" (
  files: Files,
  links: Links,
  options: Options,
  excluded: Pattern,
) {
  Fs.write_file("outside/a.c", "a;\n")
  for folder in Folder.all { io.make_folders(in_top(folder.prefix)) }
  paths = List.filled_by(files.size, at => files[at].place.path(at))
  for at, file in files { Fs.write_file("top/{paths[at]}", file.text()) }

  all_settings = [
    options.settings(),
    Settings { ..options.settings(), similarity: 70 },
    Settings { ..options.settings(), corrections: [excluded.exclusion()] },
  ]

  named = options.settings().customers
  var before = all_settings.map(settings => counts(settings))
  for number, (place, target) in links {
    link = in_top(place.path(files.size + number))
    if io.exists(link) { continue }

    entries_before = delivery.read("top", named)
    match target {
      :hard(file) => file_details.make_hard_link(in_top(paths[Int(file) % files.size]), link)
      :symbolic(file) => file_details.make_symlink(in_top(paths[Int(file) % files.size]), link)
      :folder(folder) => file_details.make_symlink(in_top(folder.prefix), link)
      :outside => file_details.make_symlink("/here/outside/a.c", link)
    }

    expect_just_a_link(entries_before, delivery.read("top", named), place.path(files.size + number))
    after = all_settings.map(settings => counts(settings))
    for at, (raw, distinct) in after { expect raw <= before[at].0 and distinct <= before[at].1 }
    if target is not :hard(_) { expect after == before }
    before = after
  }
}

// The survey never sees the first link, so it can't tell the link from a new file (NOTES.md).
test "a hard link to a file that isn't surveyed counts as a file" {
  hidden: Path = each("outside/a.c", "top/.git/a.c")
  Fs.write_file("{hidden}", "a;\n")
  io.make_folders("top")
  expect counts() == (0, 0)

  file_details.make_hard_link(hidden, "top/a.c")
  file_details.make_hard_link(hidden, "top/b.c")
  expect counts() == (1, 1)
}

test "so does one to a file in a folder that can't be read" {
  Fs.write_file("top/locked/a.c", "a;\n")
  file_details.make_hard_link("top/locked/a.c", "top/a.c")
  file_details.chmod("top/locked", 0)
  expect counts() == (1, 1)
}

test "a file whose names disagree about its language only counts in a copy without hard links" {
  for path in ["top/pay.c", "copy/pay.c", "copy/pay.c.bak"] { Fs.write_file(path, "a;\n") }
  file_details.make_hard_link("top/pay.c", "top/pay.c.bak")
  expect counts() == (0, 0)
  expect Survey(delivery.read("top")).omitted.map(each => printable(each.path))
    == ["pay.c", "pay.c.bak"]
  expect ledger.totals(Survey(delivery.read("copy")).rows).distinct == 1
}
