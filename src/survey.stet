// Decides what becomes of each entry in the delivery.
//
// A file's links are its entries, of which it has several if it has hard links. A name here is
// always a customer's.
part proofs/changes, proofs/copies, proofs/counts
part proofs/customers, proofs/exclusions, proofs/links
part survey_customers, survey_exclusions, survey_links, survey_terms

import ./bundled { Libraries }
import ./copies { has_text, times }
import ./corrections { Correction, are_left_of, clears, is_named }
import ./customers { Customers }
import ./entries { Entry, Omission, folders_above }
import ./families { Percent }
import ./generated
import ./groups { Groups }
import ./hard_links
import ./ledger { Row, Verdict, final_count, raw_total }
import ./proofs/sums {
  family_is_whole, family_of, fewer_of_each, fewer_once_masked, masked, no_gain_in_all, sum_of_some,
}
import ./source { CodeLine, Source, is_in_order, lines_numbered }

pub data Omitted { path: List<u8>, omission: Omission }

pub data Settings {
  similarity: Percent = families.default_similarity,
  corrections: List<Correction> = [],
  customers: Customers = customers.nobody,
}

pub data Survey {
  settings: Settings,
  rows: List<Row> = [],
  omitted: List<Omitted> = [],
  count_without_customers: Int? = none,  // only if customers are named
}

type Outcome = row(Row) | omitted(Omission)

pub fn Survey.new(take found: List<Entry>, settings: Settings = Settings {}) -> Survey {
  // Each entry is either counted in a row or listed as left out.
  claim result.rows.size + result.omitted.size == (old found).size
  claim every entry in old found {
    result.rows.any(row => has_counts_of(row, entry))
      or result.omitted.any(each => each.path == entry.path)
  }

  claim every row in result.rows {
    any entry in old found { has_counts_of(row, entry) }
  }

  // Whatever couldn't be read is listed as that, and so is all else that the walk left out.
  claim every entry in old found {
    if entry.content is :omitted(omission) {
      result.omitted.has(Omitted { path: entry.path, omission })
    }
  }

  claim cites_full_members(result.rows)

  // So what `decide` claims is true of the rows.
  claim corrections.exclude(old found, settings.corrections) returns _
  spec rest = corrections.exclude(old found, settings.corrections)
  claim decide(rest, settings) returns _ and result.rows == rows_of(decide(rest, settings))

  // And the rest of the survey comes from what's left once files have been excluded, too.
  claim every entry in rest {
    if entry.content is :omitted(omission) {
      result.omitted.has(Omitted { path: entry.path, omission })
    }
  }

  claim if result.count_without_customers is some(count) {
    count == count_without_customers(rest, settings)
  }

  claim (result.count_without_customers is none) == settings.customers.names.is_empty()

  all = corrections.exclude(found, settings.corrections)
  outcomes = decide(all, settings)
  proof full_members_have_rows(outcomes, all, find_families(all, settings.similarity))

  var survey = Survey { settings }
  for at, outcome in outcomes {
    invariant every entry in all[..at] {
      if entry.content is :omitted(omission) {
        survey.omitted.has(Omitted { path: entry.path, omission })
      }
    }

    match outcome {
      :row(row) => survey.rows.push(row)
      :omitted(omission) => survey.omitted.push(Omitted { path: all[at].path, omission })
    }
  }

  if not settings.customers.names.is_empty() {
    survey.count_without_customers = count_without_customers(all, settings)
  }

  survey
}

// Returns the final count that the same survey gives if no customers are named.
fn count_without_customers(all: [Entry], settings: Settings) -> Int {
  outcomes = decide(all.map(entry => entry.without_customers()), settings)
  ledger.totals(outcomes.filter_map(outcome => outcome.as_row())).distinct
}

// Returns what becomes of each entry.
fn decide(all: [Entry], settings: Settings) -> List<Outcome> {
  claim describes(result, all)
  claim every at in 0..all.size { has_one_row(result, all, at) }

  // A file is generated or bundled just if one of its links is.
  claim judge_each(all, settings.corrections) returns _
  spec alone = judge_each(all, settings.corrections)
  claim every at in 0..all.size {
    if result[at] is :row(_) { result[at].is_own() == has_only_own_links(alone, all, at) }
  }

  // And it's generated, whatever else it is, just if one of its links is.
  claim every at in 0..all.size {
    if result[at] is :row(_) {
      result[at].is_generated() == has_generated_link(alone, all, at)
    }
  }

  // Only a family's members are copies, and each family keeps one in full and the others'
  // differences.
  claim find_families(all, settings.similarity) returns _
  spec found = find_families(all, settings.similarity)
  claim every at in 0..all.size {
    if result[at].is_copy() {
      any family in found { family.has(at) }
    }
  }

  claim every family in found { has_one_full_member(result, all, family) }
  claim every family in found { lists_renamed_lines(result, all, family) }
  claim every family in found {
    every text: u64 { counts_fairly(result, all, family, text) }
  }

  var outcomes = judge_each(all, settings.corrections)
  omit_extra_links(all, edit outcomes)
  deduct_copies(all, find_families(all, settings.similarity), edit outcomes)
  outcomes
}

// Returns what would become of each entry if it had no other links and no copies.
fn judge_each(all: [Entry], given: [Correction]) -> List<Outcome> {
  libraries = Libraries.find(all)
  all.map(entry => judge_alone(entry, libraries, given))
}

fn judge_alone(entry: Entry, libraries: Libraries, given: [Correction]) -> Outcome {
  match entry.content {
    :omitted(omission) => :omitted(omission)
    :source(source) => :row(Row {
      path: entry.path,
      language: source.language,
      blank: source.blank,
      comment: source.comment,
      code: source.code.size,
      verdict: origin(entry.path, source, libraries, given),
      mentions: source.mentions,
    })
  }
}

fn origin(path: [u8], source: Source, libraries: Libraries, given: [Correction]) -> Verdict {
  // --generated comes before all else, and a sign of being generated gives way to just two options.
  claim (result is :generated(_))
    == (is_named(given, :generated, path)
      or (generated.reason(path, source.header) is not none
        and not is_named(given, :bundled, path)
        and not is_named(given, :not_generated, path)))

  // Any other file is bundled just if --bundled names it, or it has a sign that still counts.
  spec folders = folders_above(path)
  claim if result is not :generated(_) {
    (result is :bundled(_))
      == (is_named(given, :bundled, path) or any level in 0..=folders.size {
        libraries.sign_at(folders, source.header, level) is not none
          and not clears(given, folders, path, level)
      })
  }

  // The reason is the outermost of those signs.
  claim if result is :bundled(reason) and not is_named(given, :bundled, path) {
    any level in 0..=folders.size {
      libraries.sign_at(folders, source.header, level) == reason
        and not clears(given, folders, path, level)
        and every above in 0..level {
          libraries.sign_at(folders, source.header, above) is none
            or clears(given, folders, path, above)
        }
    }
  }

  if corrections.find(given, :generated, path) is some(correction) {
    return :generated("named by {correction.option()}")
  }

  if corrections.find(given, :bundled, path) is some(correction) {
    return :bundled("named by {correction.option()}")
  }

  may_be_generated = corrections.find(given, :not_generated, path) is none
  if may_be_generated and generated.reason(path, source.header) is some(reason) {
    return :generated(reason)
  }

  cleared = corrections.cleared_levels(given, path)
  if libraries.reason(path, source.header, cleared) is some(reason) { return :bundled(reason) }

  :original
}

fn Outcome.as_row(self) -> Row? {
  if self is :row(row) { row } else { none }
}

fn Outcome.is_original(self) -> Bool { self is :row(row) and row.verdict is :original }

fn Outcome.is_generated(self) -> Bool { self is :row(row) and row.verdict is :generated(_) }

// Leaves at most one row for each file, however many links it has.
fn omit_extra_links(all: [Entry], edit outcomes: [Outcome]) {
  proved require describes(outcomes, all)
  proved require every at, entry in all {
    (outcomes[at] is :row(_)) == (entry.content is :source(_))
  }

  claim describes(outcomes, all)
  claim every at in 0..all.size { has_one_row(outcomes, all, at) }
  claim every at in 0..all.size { is_chosen_fairly(old outcomes, outcomes, all, at) }

  files = groups.by_key(all.map(entry => entry.file))
  for done, links in files {
    invariant every at in 0..all.size {
      if any file in files[..done] { file.has(at) } {
        has_one_row(outcomes, all, at) and is_chosen_fairly(old outcomes, outcomes, all, at)
      } else {
        outcomes[at] == (old outcomes)[at]
      }
    }

    keep_one_link(all, links, edit outcomes)
  }
}

fn keep_one_link(all: [Entry], links: [Size], edit outcomes: [Outcome]) {
  proved require describes(outcomes, all), links.size > 0
  proved require every i, at in links {
    at < all.size and every j in 0..i { links[j] != at }
  }

  proved require every at in links {
    every link in 0..all.size { are_one_file(all, at, link) == links.has(link) }
  }

  proved require every at in links { (outcomes[at] is :row(_)) == (all[at].content is :source(_)) }
  claim describes(outcomes, all)
  claim every at in 0..all.size { links.has(at) or outcomes[at] == (old outcomes)[at] }
  claim every at in links { has_one_row(outcomes, all, at) }
  claim every at in links { is_chosen_fairly(old outcomes, outcomes, all, at) }

  choice = hard_links.choose(links.map(at => {
    hard_links.Link {
      language: all[at].language(),
      is_deducted: not outcomes[at].is_original(),
      is_generated: outcomes[at].is_generated(),
      is_excluded: all[at].is_excluded(),
    }
  }))

  for index, at in links {
    invariant every other in 0..all.size {
      links[..index].has(other) or outcomes[other] == (old outcomes)[other]
    }

    invariant every i in 0..index {
      if choice is :counted(chosen) and chosen == i {
        outcomes[links[i]] == (old outcomes)[links[i]]
      } else {
        outcomes[links[i]] is :omitted(_)
      }
    }

    if outcomes[at] is :omitted(_) { continue }
    match choice {
      :counted(chosen) if chosen == index => {}
      :counted(chosen) | :excluded(chosen) =>
        outcomes[at] = :omitted(:extra_link(all[links[chosen]].path))
      :disputed => {
        other = links.first_where(each => all[each].language() != all[at].language())
          else panic("the links disagree")

        outcomes[at] = :omitted(:disputed_language(all[other].path))
      }
    }
  }
}

// Files that are already out of the count still join their copies into one family, though they
// aren't members of it. Otherwise taking a file out, as a new link can, might split its family and
// so raise the count.
fn find_families(all: [Entry], similarity: Percent) -> Groups {
  claim groups.are_apart(result, all.size)
  claim are_families(all, similarity, result)

  codes = all.map(entry => entry.code())
  if not all.any(entry => entry.has_customers()) { return families.find(codes, similarity) }

  // Lines that become one apart from names can leave two copies with too few in common.
  families.find_in_either(all.map(entry => entry.as_written()), codes, similarity)
}

fn deduct_copies(all: [Entry], found: Groups, edit outcomes: [Outcome]) {
  proved require describes(outcomes, all), groups.are_apart(found, all.size)
  proved require every outcome in outcomes { not outcome.is_copy() }
  claim describes(outcomes, all)
  claim every at in 0..all.size {
    outcomes[at] == (old outcomes)[at]
      or ((old outcomes)[at].is_original() and outcomes[at].is_copy())
  }

  claim every at in 0..all.size {
    if outcomes[at].is_copy() {
      any family in found { family.has(at) }
    }
  }

  claim every family in found { has_one_full_member(outcomes, all, family) }
  claim every family in found { lists_renamed_lines(outcomes, all, family) }
  claim every family in found {
    every text: u64 { counts_fairly(outcomes, all, family, text) }
  }

  for done, family in found {
    invariant every at in 0..all.size {
      outcomes[at] == (old outcomes)[at]
        or ((old outcomes)[at].is_original()
          and outcomes[at].is_copy()
          and any each in found[..done] { each.has(at) })
    }

    invariant every each in found[..done] { has_one_full_member(outcomes, all, each) }
    invariant every each in found[..done] { lists_renamed_lines(outcomes, all, each) }
    invariant every each in found[..done] {
      every text: u64 { counts_fairly(outcomes, all, each, text) }
    }

    deduct_family(all, family, edit outcomes)
  }
}

fn deduct_family(all: [Entry], family: [Size], edit outcomes: [Outcome]) {
  proved require describes(outcomes, all)
  proved require every i, at in family {
    at < all.size and every j in 0..i { family[j] != at }
  }

  proved require every at in family { not outcomes[at].is_copy() }
  claim describes(outcomes, all)
  claim every at in 0..all.size {
    outcomes[at] == (old outcomes)[at]
      or ((old outcomes)[at].is_original() and outcomes[at].is_copy() and family.has(at))
  }

  claim has_one_full_member(outcomes, all, family)
  claim lists_renamed_lines(outcomes, all, family)
  claim every text: u64 { counts_fairly(outcomes, all, family, text) }

  largest_first = family.sorted_by(at => (-all[at].code().size, at))
  members = largest_first.filter(at => outcomes[at].is_original())
  kept = copies.kept_lines(members.map(at => copy all[at].code()))
  renamed = renamed_lines(all, members, kept)
  prove are_members(members, family, outcomes, all)
  prove every at in members { all[at].code().size <= all[members[0]].code().size }

  for index in 1..members.size {
    invariant marks_copies(old outcomes, outcomes, all, members, kept, min(index, members.size))
    invariant marks_renamed(outcomes, members, renamed, min(index, members.size))

    :row(row) = edit outcomes[members[index]] else panic("an original file has a row")
    differing = kept[index].map(line => line.number)
    row.verdict = :copied(all[members[0]].path, differing, renamed[index])
  }

  proof counts_just_kept_lines(old outcomes, outcomes, all, largest_first, members, kept)
  proof family_is_counted_fairly(outcomes, all, family, largest_first, members, kept)
  proof renamed_lines_are_listed(old outcomes, outcomes, all, family, members, kept, renamed)
}

fn renamed_lines(all: [Entry], members: [Size], kept: [List<CodeLine>]) -> List<List<Size>> {
  proved require kept.size == members.size, every at in members { at < all.size }
  proved require every i, at in members {
    every line in all[at].code() {
      kept[i].has(line) or any j in 0..i { has_text(all[members[j]].code(), line.fingerprint) }
    }
  }

  claim copies.lists_renamed(result, members.map(at => all[at].as_written()), kept)

  // A family that has no names has no renamed lines, so it's spared the search.
  if not members.any(at => all[at].has_customers()) { return List.filled(members.size, []) }
  copies.renamed_lines(members.map(at => all[at].as_written()), kept)
}

pub fn Survey.unreadable_count(self) -> Size {
  @omitted.count(each => each.omission is :unreadable(_))
}
