// What the proofs about links and names suppose is still true once files have been excluded.
part of survey

proof fn stays_unchanging(all: [Entry], given: [Correction], rest: [Entry]) {
  require are_left_of(rest, all, given), is_unchanging(all)
  claim is_unchanging(rest)
}

proof fn adds_no_collision(all: [Entry], given: [Correction], rest: [Entry]) {
  require are_left_of(rest, all, given), has_no_collision(all)
  claim has_no_collision(rest)
}

proof fn stays_a_link(
  before: [Entry],
  after: [Entry],
  position: Size,
  given: [Correction],
  rest_before: [Entry],
  rest_after: [Entry],
) {
  require are_left_of(rest_before, before, given), are_left_of(rest_after, after, given)
  require adds_link(before, after, position), is_unchanging(after)
  claim adds_link(rest_before, rest_after, position), is_unchanging(rest_after)

  stays_unchanging(after, given, rest_after)
}

proof fn still_lacks_just_names(
  plain: [Entry],
  all: [Entry],
  given: [Correction],
  plain_rest: [Entry],
  rest: [Entry],
) {
  require are_left_of(plain_rest, plain, given), are_left_of(rest, all, given)
  require lacks_just_names(plain, all)
  claim lacks_just_names(plain_rest, rest)
}
