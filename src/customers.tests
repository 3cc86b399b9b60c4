expect Customers([]).names.is_empty()

expect Customers(["b.z", "First National", "7", "銀行"]).names
  == ["b.z", "First National", "7", "銀行"]

expect Customers(["acme"]) fails :alone

test "only the case of A to Z makes two names the same" {
  expect Customers(["acme", "beta", each("acme", "ACME")]) fails :repeated("acme", _)
  expect Customers(["école", "École", "écol"]).names.size == 3
}

test "a name needs more than punctuation and spacing, in any script" {
  name = each("", " ", "\t\n", "_", "$+", ". -", "\u{a0}", "«—»", "。\u{3000}")
  expect Customers(["acme", name]) fails :wordless(_)
}

test "a name can't forge a line of the report" {
  expect Customers(["a\nb\\", system.decode_file_name([0xe9])]).names == [`a\x0ab\x5c`, `\xe9`]
}
