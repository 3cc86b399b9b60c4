// The lemma behind survey_customers.stet, whose argument is in changes.stet. `plain` is `all` as
// it's read if no customers are named.
part of survey

spec fn lacks_just_customers(plain: [Entry], all: [Entry]) -> Bool {
  plain.size == all.size and every at, entry in all {
    are_same_as_written(plain[at], entry) and not plain[at].has_customers()
  }
}

// Naming customers is a change with no link. These entries are what's left once files are excluded.
proof fn customers_add_nothing(
  all: [Entry],
  plain: [Entry],
  settings: Settings,
  mask: fn(u64) -> u64,
) {
  require lacks_just_customers(plain, all)
  require is_unchanging(all), has_no_collision(all), is_masked_by(all, mask)
  claim if decide(plain, settings) returns was and decide(all, settings) returns now {
    final_count(rows_of(now)) <= final_count(rows_of(was))
  }

  change_adds_nothing(plain, all, all.size, mask, settings)
}
