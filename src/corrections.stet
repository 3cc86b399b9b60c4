// The user's corrections to what the survey would count, or take for generated or bundled.
import ./entries { Entry, folders_above, printable }
import ./patterns { Pattern }

pub table Effect | option: Str {
  generated      | "--generated"
  not_generated  | "--not-generated"
  bundled        | "--bundled"
  not_bundled    | "--not-bundled"
  excluded       | "--exclude"
}

pub type Correction { effect: Effect, text: List<u8>, pattern: Pattern }

// Returns none unless `text` is a pattern that a .gitignore file could have.
pub fn Correction.parse(effect: Effect, text: [u8]) -> Correction? {
  Correction { effect, text, pattern: try Pattern.parse(text) }
}

// Returns the correction as it was given on the command line.
pub fn Correction.option(self) -> Text { "{@effect.option} {printable(@text)}" }

fn Correction.covers(self, path: [u8]) -> Bool {
  @pattern.matches(path, false) or folders_above(path).any(each => @pattern.matches(each, true))
}

// One that covers no source file is probably misspelled.
pub fn Correction.is_idle(self, all: [Entry]) -> Bool {
  not all.any(entry => entry.content is :source(_) and @covers(entry.path))
}

// Whether an option with this effect has a pattern that matches the file, or a folder above it.
pub spec fn is_named(all: [Correction], effect: Effect, path: [u8]) -> Bool {
  any each in all { each.effect == effect and each.covers(path) }
}

// Whether this is the first --exclude whose pattern matches the file, or a folder above it.
pub spec fn is_first_exclusion(all: [Correction], at: Int, path: [u8]) -> Bool {
  0 <= at < all.size
    and all[at].effect is :excluded
    and all[at].covers(path)
    and not is_named(all[..at], :excluded, path)
}

// Whether a --not-bundled pattern matches the file, or one of its folders from `level` down.
pub spec fn clears(all: [Correction], folders: [[u8]], path: [u8], level: Int) -> Bool {
  any each in all {
    each.effect is :not_bundled
      and (each.pattern.matches(path, false)
        or any at, folder in folders { at >= level and each.pattern.matches(folder, true) })
  }
}

// Whether `rest` is `found`, with a reason in place of each source file that --exclude matches.
pub spec fn are_left_of(rest: [Entry], found: [Entry], given: [Correction]) -> Bool {
  rest.size == found.size and every at, entry in found {
    rest[at]
      == if entry.content is :source(_) and find(given, :excluded, entry.path) is some(first) {
        Entry { ..entry, content: :omitted(:excluded(first.option())) }
      } else {
        entry
      }
  }
}

// Returns the first correction that has this effect on the file.
pub fn find(all: [Correction], effect: Effect, path: [u8]) -> read Correction? {
  all.first_where(each => each.effect == effect and each.covers(path))
}

// Drops the code of each source file that --exclude matches. Its id stays, so that none of its hard
// links gets a row. Those that no pattern matches still join copies, and still count as source for
// a license's folder, since otherwise a new link could raise the count.
pub fn exclude(take found: List<Entry>, given: [Correction]) -> List<Entry> {
  claim are_left_of(result, old found, given)

  for edit entry in found {
    if entry.content is :source(_) and find(given, :excluded, entry.path) is some(correction) {
      entry.content = :omitted(:excluded(correction.option()))
    }
  }

  found
}

// Returns how many levels of the path have their signs of bundled code cleared. That's down to the
// deepest of its folders, or the file itself, that a --not-bundled pattern matches.
pub fn cleared_levels(all: [Correction], path: [u8]) -> Size {
  folders = folders_above(path)
  if is_not_bundled(all, path, is_folder: false) { return folders.size + 1 }

  deepest =
    folders.find_last_where(folder => is_not_bundled(all, folder, is_folder: true)) else return 0

  deepest + 1
}

fn is_not_bundled(all: [Correction], path: [u8], is_folder: Bool) -> Bool {
  all.any(each => each.effect is :not_bundled and each.pattern.matches(path, is_folder))
}

fn covers(text: Str, path: [u8]) -> Bool? { Correction.parse(:bundled, text)?.covers(path) }

expect covers(each("lib/zip", "lib/zip/", "zip", "*.c", "/lib"), "lib/zip/src/a.c") == true
expect covers(each("lib/z", "/zip", "*.h"), "lib/zip/src/a.c") == false
expect covers(each("", "!a.c"), "a.c") is none

fn cleared_by(texts: [Str], path: [u8]) -> Size {
  cleared_levels(texts.filter_map(text => Correction.parse(:not_bundled, text)), path)
}

expect cleared_by([each("zip", "a.c/", "/lib")], "pay/lib/pay/a.c") == 0
expect cleared_by([each("/pay", "/*")], "pay/lib/pay/a.c") == 1
expect cleared_by([each("pay", "pay/", "*/")], "pay/lib/pay/a.c") == 3
expect cleared_by([each("pay/**", "*.c", "*")], "pay/lib/pay/a.c") == 4
expect cleared_by(["lib", "/pay"], "pay/lib/pay/a.c") == 2
