// Each letter stands for a line.
fn kept(members: [Str]) -> List<Text> {
  lines = members.map(member => member.bytes.map(letter => {
    CodeLine { number: 1, fingerprint: letter, has_word: true }
  }))

  kept_lines(lines).map(each => each.map(line => u8(line.fingerprint)).utf8_lossy())
}

expect kept([]).is_empty()
expect kept(["abca", "abca", "acba"]) == ["abca", "", ""]
expect kept(["abc", "axc", "abyz"]) == ["abc", "x", "yz"]

test "an edit that two copies share is kept once" {
  expect kept(["abc", "abx", "axy"]) == ["abc", "x", "y"]
}

test "a further use of a line is a difference" { expect kept(["aab", "aaaab"]) == ["aab", "aa"] }
