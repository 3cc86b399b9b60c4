// The claim that naming customers never raises the count. Its lemmas are in proofs/customers.stet.
part of survey

// `mask` takes each line's fingerprint as written to its fingerprint apart from names. There is
// such a function if the same text is always masked in the same way, and different texts' hashes
// differ.
pub spec fn is_masked_by(all: [Entry], mask: fn(u64) -> u64) -> Bool {
  every entry in all { entry.code() == masked(entry.as_written(), mask) }
}

pub proof fn no_customer_raises_the_final_count(
  all: [Entry],
  plain: [Entry],
  settings: Settings,
  mask: fn(u64) -> u64,
) {
  require plain == all.map(entry => entry.without_customers())
  require is_unchanging(all), has_no_collision(all), is_masked_by(all, mask)
  claim if Survey(plain, settings) returns first and Survey(all, settings) returns second {
    final_count(second.rows) <= final_count(first.rows)
  }

  if corrections.exclude(all, settings.corrections) returns rest
      and corrections.exclude(plain, settings.corrections) returns plain_rest {
    adds_no_collision(all, settings.corrections, rest)
    customers_add_nothing(rest, plain_rest, settings, mask)
  }
}
