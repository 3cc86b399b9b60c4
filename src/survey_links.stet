// The claims that adding a link never increases a count. Their lemmas are in proofs/links.stet.
part of survey

// `after` is `before` with a link at `position`. That's a hard link to one of its files, or an
// entry that isn't source code, as no symbolic link is.
pub spec fn adds_link(before: [Entry], after: [Entry], position: Int) -> Bool {
  link = after.get(position) else return false
  is_hard_link = link.file is not none and any entry in before { entry.file == link.file }
  after.without(position) == before and (is_hard_link or link.content is :omitted(_))
}

// No file changed between the readings of two of its links.
pub spec fn is_unchanging(all: [Entry]) -> Bool {
  every a in all {
    every b in all {
      if a.file is not none
          and a.file == b.file
          and a.language() is not none
          and a.language() == b.language() {
        a.content == b.content
      }
    }
  }
}

pub proof fn no_link_raises_the_raw_total(
  before: [Entry],
  after: [Entry],
  position: Size,
  settings: Settings,
) {
  require adds_link(before, after, position), is_unchanging(after)
  claim if Survey(before, settings) returns first and Survey(after, settings) returns second {
    raw_total(second.rows) <= raw_total(first.rows)
  }

  if corrections.exclude(before, settings.corrections) returns rest_before
      and corrections.exclude(after, settings.corrections) returns rest_after
      and decide(rest_before, settings) returns was
      and decide(rest_after, settings) returns now {
    raw_total_is_no_higher(rest_before, rest_after, position, was, now)
    rows_add_up(was)
    rows_add_up(now)
  }
}

pub proof fn no_link_raises_the_final_count(
  before: [Entry],
  after: [Entry],
  position: Size,
  settings: Settings,
) {
  require adds_link(before, after, position), is_unchanging(after), has_no_collision(after)
  claim if Survey(before, settings) returns first and Survey(after, settings) returns second {
    final_count(second.rows) <= final_count(first.rows)
  }

  if corrections.exclude(before, settings.corrections) returns rest_before
      and corrections.exclude(after, settings.corrections) returns rest_after {
    adds_no_collision(after, settings.corrections, rest_after)
    link_adds_nothing(rest_before, rest_after, position, settings)
  }
}
