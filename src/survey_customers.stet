// The claim that naming customers never raises the count. Its lemmas are in proofs/customers.stet.
part of survey

// `mask` takes each line's fingerprint as written to its fingerprint apart from names. There is
// such a function if the same text is always masked in the same way, and different texts' hashes
// differ.
pub spec fn is_masked_by(all: [Entry], mask: fn(u64) -> u64) -> Bool {
  every entry in all { entry.code() == masked(entry.as_written(), mask) }
}

pub proof fn no_customer_raises_the_final_count(
  all: [Entry],
  plain: [Entry],
  settings: Settings,
  mask: fn(u64) -> u64,
) {
  require plain == all.map(entry => entry.without_customers())
  require is_unchanging(all), has_no_collision(all), is_masked_by(all, mask)
  claim if Survey(plain, settings) returns first and Survey(all, settings) returns second {
    final_count(second.rows) <= final_count(first.rows)
  }

  if corrections.exclude(all, settings.corrections) returns rest
      and corrections.exclude(plain, settings.corrections) returns plain_rest {
    adds_no_collision(all, settings.corrections, rest)
    customers_add_nothing(rest, plain_rest, settings, mask)
  }
}

// The same, for what's left once files have been excluded.
proof fn customers_add_nothing(
  all: [Entry],
  plain: [Entry],
  settings: Settings,
  mask: fn(u64) -> u64,
) {
  require lacks_just_customers(plain, all)
  require is_unchanging(all), has_no_collision(all), is_masked_by(all, mask)
  claim if decide(plain, settings) returns was and decide(all, settings) returns now {
    final_count(rows_of(now)) <= final_count(rows_of(was))
  }

  if decide(plain, settings) returns was and decide(all, settings) returns now {
    found_plain = find_families(plain, settings.similarity)
    found = find_families(all, settings.similarity)
    prove is_counted_fairly(was, plain, found_plain) and is_counted_fairly(now, all, found)
    customers_hide_no_sign(plain, all, settings.corrections)
    prove every at in 0..all.size {
      if now[at].is_own() { was_own_without_customers(all, was, at) }
    } by {
      had_a_row_without_customers(plain, all, was, now, at)
    }

    customers_split_no_family(plain, all, settings.similarity, found_plain, found)
    count_with_customers_is_no_higher(plain, all, was, now, found_plain, found, mask)
    copies_list_own_lines(was, plain, found_plain)
    copies_list_own_lines(now, all, found)
    counts_add_up(was, plain)
    counts_add_up(now, all)
  }
}
