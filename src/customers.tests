expect Customers([]).names.is_empty()

expect Customers(["b.z", "First National", "7", "銀行"]).names
  == ["b.z", "First National", "7", "銀行"]

expect Customers(["acme"]) fails :alone

test "only the case of A to Z makes two names the same" {
  expect Customers(["acme", "beta", each("acme", "ACME")]) fails :repeated("acme", _)
  expect Customers(["école", "École", "écol"]).names.size == 3
}

test "a name needs more than punctuation and spacing, in any script" {
  name = each("", " ", "\t\n", "_", "$+", ". -", "\u{a0}", "«—»", "。\u{3000}")
  expect Customers(["acme", name]) fails :wordless(_)
}

test "a name can't forge a line of the report" {
  expect Customers(["a\nb\\", system.decode_file_name([0xe9])]).names == [`a\x0ab\x5c`, `\xe9`]
}

fn masked(names: [Text], line: Str) -> Text? {
  (try Customers(names).mask(line)).text.utf8_lossy().replace("\n", "#")
}

test "a name is found anywhere, with A to Z in either case" {
  expect masked(["acme", "Beta"], `openACMELedger("beta")+Acme`) == `open#Ledger("#")+#`
  expect masked(["école", "b.z"], "éCOLE,École,biz,b.z") == "#,École,biz,#"
  expect masked(["acme", "beta"], each("", "acm", "ac me")) is none
}

test "the leftmost name wins, and then the longest" {
  expect masked(["ab", "bcde"], "abcde") == "#cde"
  expect masked(["acme", "acmebank"], "acmebank,acmeban,acmeacme") == "#,#ban,##"
  expect masked(["aa", "b"], "aaa") == "#a"
}

test "a name that isn't UTF-8 is found by its bytes" {
  customers = Customers(["a", system.decode_file_name([0xe9])])
  expect customers.mask(['x', 0xe9]) == Masked { text: ['x', '\n'], customers: [1] }
}

// Tries every name at each place.
fn plain_mask(names: [Text], line: Str) -> Masked? {
  var result = Masked {}, at = 0
  while at < line.size {
    rest = line[at..].lower_ascii()
    fitting = names.filter(name => rest.starts_with(name.lower_ascii()))
    if fitting.max_by(name => name.size) is some(longest) {
      result.text.push('\n')
      _ = result.customers.push_unique(names.find(longest) else panic("it's one of them"))
      at += longest.size
    } else {
      result.text.push(line[at])
      at += 1
    }
  }

  if result.customers.is_empty() { none } else { result }
}

// So few that names often overlap, and begin one another.
table Letter | text: Str {
  a          | "a"
  big_a      | "A"
  b          | "b"
  big_b      | "B"
  dot        | "."
}

type Word = List<Letter> where it.size <= 3

fn spell(letters: [Letter]) -> Text { letters.map(letter => letter.text).join("") }

test "finds what trying every name at each place would" (words: List<Word>, line: List<Letter>) {
  var names: List<Text> = ["ab", "BaB"]
  for name in words.map(word => spell(word)) {
    is_new = not names.any(other => other.equals_no_case_ascii(name))
    if is_new and not name.trim_chars(".").is_empty() { names.push(name) }
  }

  expect Customers(names).mask(spell(line)) == plain_mask(names, spell(line))
}
