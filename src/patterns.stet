// The patterns of .gitignore, on bytes. The library's only take UTF-8, which a name needn't be.

// Says of each byte whether it's a member.
type ByteSet = List<Bool> where it.size == 256

type Token = star | byte(u8) | set(ByteSet)

// What stands between two slashes. ** is any number of names, or none.
type Segment = any_names | name(List<Token>)

pub type Pattern {
  segments: List<Segment>,
  is_anchored: Bool,  // whether it's about the whole path, and not just the last name
  needs_folder: Bool,
  needle: List<u8>,  // what every match contains, which rules out most paths at once
}

// The classes that a set may have, as in [[:digit:]].
table Class | members: AsciiSet {
  alnum     | ascii_set_where(byte => byte.is_letter() or byte.is_digit())
  alpha     | ascii_set_where(byte => byte.is_letter())
  blank     | ascii_set(" \t")
  cntrl     | ascii_set_where(byte => byte is not ' '..='~')
  digit     | ascii_set("0123456789")
  graph     | ascii_set_where(byte => byte is '!'..='~')
  lower     | ascii_set_where(byte => byte is 'a'..='z')
  print     | ascii_set_where(byte => byte is ' '..='~')
  punct     | ascii_set_where(byte => byte is '!'..='/' | ':'..='@' | '['..='`' | '{'..='~')
  space     | ascii_set(" \t\n\r")
  upper     | ascii_set_where(byte => byte is 'A'..='Z')
  xdigit    | ascii_set("0123456789ABCDEFabcdef")
}

// Returns none if the pattern is empty or malformed, or begins with !. A first # and any last
// spaces are part of it, as they are for git's own --exclude.
pub fn Pattern.parse(text: [u8]) -> Pattern? {
  if text.is_empty() or text.starts_with("!") { return none }

  body = text.strip_suffix("/") else text
  tokens = try tokens_of(body.strip_prefix("/") else body)
  var segments = tokens.split_where(token => token is :byte('/')).map(name => {
    if name.size >= 2 and name.all(token => token is :star) {
      Segment.any_names
    } else {
      Segment.name(copy name)
    }
  })

  // A last ** is all that's inside a folder, and not the folder itself.
  if segments.last() is some(:any_names) { segments.push(:name([:star])) }
  Pattern {
    segments,
    is_anchored: body.has('/'),
    needs_folder: text.ends_with("/"),
    needle: longest_plain_run(tokens),
  }
}

// Returns the longest run of bytes that has no wildcard or slash.
fn longest_plain_run(tokens: [Token]) -> List<u8> {
  runs = tokens.split_where(token => token is not :byte(_) or token is :byte('/'))
  longest = runs.max_by(run => run.size) else return []
  longest.filter_map(token => if token is :byte(byte) { some(byte) } else { none })
}

fn tokens_of(text: [u8]) -> List<Token>? {
  var tokens = List<Token>(), rest = text
  while not rest.is_empty() {
    (token, after): (Token, [u8]) = match rest[0] {
      '*' => (:star, rest[1..])
      '?' => (:set(List.filled(256, true)), rest[1..])
      '[' => try read_set(rest[1..])
      else => {
        (byte, after_byte) = try read_byte(rest)
        (:byte(byte), after_byte)
      }
    }

    tokens.push(token)
    rest = after
  }

  tokens
}

// Returns the first byte, or the one that a backslash escapes, and what follows it.
fn read_byte(text: [u8]) -> (u8, [u8])? {
  unescaped = text.strip_prefix(`\`) else text
  (try unescaped.first(), unescaped[1..])
}

// Returns the set that follows a [, and what follows its ]. A ] that comes first is a member.
fn read_set(text: [u8]) -> (Token, [u8])? {
  is_negated = text.first() is some('!' | '^')
  var members = List.filled(256, is_negated), rest = if is_negated { text[1..] } else { text }
  loop {
    if class_name(rest) is some(name) {
      class = try Class.from_name(try name.utf8())
      for byte in 0..128 {
        if class.members.has(u8(byte)) { members[byte] = not is_negated }
      }

      rest = rest["[:".size + name.size + ":]".size..]
    } else {
      (low, after_low) = try read_byte(rest)
      is_range = after_low.starts_with("-") and not after_low.starts_with("-]")
      (high, after) = if is_range { try read_byte(after_low[1..]) } else { (low, after_low) }

      // A range that runs backward has just its first byte.
      for byte in Int(low)..=Int(max(low, high)) { members[byte] = not is_negated }
      rest = after
    }

    if rest.strip_prefix("]") is some(after_set) { return (:set(members), after_set) }
  }
}

fn class_name(text: [u8]) -> [u8]? {
  (inside, some(_)) = (try text.strip_prefix("[:")).cut(']') else return none
  inside.strip_suffix(":")
}

// Returns whether it matches the path itself, whatever the folders above it match.
pub fn Pattern.matches(self, path: [u8], is_folder: Bool) -> Bool {
  if @needs_folder and not is_folder { return false }

  (whole, last_name) = path.cut_last('/')
  subject = if @is_anchored { path } else { last_name else whole }
  subject.contains(@needle) and matches_path(@segments, subject)
}

// After a mismatch, only the latest ** has to try taking one more name. It has taken up to `taken`.
fn matches_path(segments: [Segment], path: [u8]) -> Bool {
  var next: Size = 0, at = 0, after_stars: Size? = none, taken = 0
  while at <= path.size {
    invariant 0 <= taken <= at
    decreases (path.size - taken, segments.size - next)

    name = path[at..].cut('/').0
    match segments.get(next) {
      some(:any_names) => (next, after_stars, taken) = (next + 1, some(next + 1), at)
      some(:name(tokens)) if matches_name(tokens, name) =>
        (next, at) = (next + 1, at + name.size + 1)
      else => {
        next = after_stars else return false
        taken += path[taken..].find_or_end('/') + 1
        at = taken
      }
    }
  }

  next == segments.size
}

// And only the latest * has to try taking one more byte.
fn matches_name(tokens: [Token], name: [u8]) -> Bool {
  var next: Size = 0, at = 0, after_star: Size? = none, taken = 0
  while at < name.size {
    decreases (name.size - taken, tokens.size - next)

    match tokens.get(next) {
      some(:star) => (next, after_star, taken) = (next + 1, some(next + 1), at)
      some(:byte(byte)) if byte == name[at] => (next, at) = (next + 1, at + 1)
      some(:set(members)) if members[name[at]] => (next, at) = (next + 1, at + 1)
      else => {
        next = after_star else return false
        taken += 1
        at = taken
      }
    }
  }

  tokens[next..].all(token => token is :star)
}
