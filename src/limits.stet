// Caps and kept slots: which titles they let start, and which limits make no sense.
part kept

import ./ledger { Run, slots_held_by }
import ./shares { Agreement, Division, Limit, Title }

// What the limits say about a title's next export.
pub table Access | is_held_back: Bool {
  title_kept     | false  // It can use a slot that's kept for its title,
  division_kept  | false  // or one that its division keeps beyond its titles' own,
  spare          | false  // or one that's kept for nobody.
  title_cap      | true
  division_cap   | true
  sisters_kept   | true  // The room under its division's cap is kept for its sisters.
  others_kept    | true  // The free slots are kept for others.
}

// The limits as README.md defines them, apart from the code that works them out.
pub spec fn due_held(runs: [Run], title: Title) -> Int {
  runs.count(run => run.ticket.title == title.name)
}

pub spec fn due_held_in(runs: [Run], division: Division) -> Int {
  division.titles.sum(title => due_held(runs, title))
}

spec fn due_kept(runs: [Run], title: Title) -> Int {
  max((title.keep else 0) - due_held(runs, title), 0)
}

spec fn due_kept_for_titles(runs: [Run], division: Division) -> Int {
  division.titles.sum(title => due_kept(runs, title))
}

spec fn due_kept_in(runs: [Run], division: Division) -> Int {
  max((division.keep else 0) - due_held_in(runs, division), due_kept_for_titles(runs, division))
}

spec fn due_all_kept(runs: [Run], agreement: Agreement) -> Int {
  agreement.divisions.sum(division => due_kept_in(runs, division))
}

spec fn is_within(count: Int, cap: Limit?) -> Bool {
  if cap is some(most) { count <= most } else { true }
}

pub spec fn is_allowed(
  runs: [Run],
  agreement: Agreement,
  held_count: Int,
  division: Division,
  title: Title,
) -> Bool {
  can_use_kept =
    due_kept(runs, title) > 0 or due_kept_in(runs, division) > due_kept_for_titles(runs, division)
  leaves_enough = max(agreement.slots - held_count, 1) - 1 >= due_all_kept(runs, agreement)
    and is_within(
      due_held_in(runs, division) + 1 + due_kept_for_titles(runs, division),
      division.at_most,
    )

  is_within(due_held(runs, title) + 1, title.at_most)
    and is_within(due_held_in(runs, division) + 1, division.at_most)
    and (can_use_kept or leaves_enough)
}

pub fn held_in(runs: [Run], division: Division) -> Int {
  claim result == due_held_in(runs, division)

  division.titles.sum(title => slots_held_by(runs, title.name))
}

// These count the slots that are kept empty.
fn kept_for(runs: [Run], title: Title) -> Int {
  claim result == due_kept(runs, title)

  keep = title.keep else return 0
  max(keep - slots_held_by(runs, title.name), 0)
}

fn kept_for_titles(runs: [Run], division: Division) -> Int {
  claim result == due_kept_for_titles(runs, division)

  division.titles.sum(title => kept_for(runs, title))
}

// Its titles' kept slots are among these.
fn kept_in(runs: [Run], division: Division) -> Int {
  claim result == due_kept_in(runs, division)

  keep = division.keep else return kept_for_titles(runs, division)
  max(keep - held_in(runs, division), kept_for_titles(runs, division))
}

fn all_kept(runs: [Run], agreement: Agreement) -> Int {
  claim result == due_all_kept(runs, agreement)

  agreement.divisions.sum(division => kept_in(runs, division))
}

// Says whether a free slot is kept for nobody. With none free, it judges as if one were.
pub fn has_spare(runs: [Run], agreement: Agreement, held_count: Size) -> Bool {
  max(agreement.slots - held_count, 1) > all_kept(runs, agreement)
}

// The access of any title of this division that has no limits of its own.
pub fn division_access(runs: [Run], division: Division, has_spare_slot: Bool) -> Access {
  for_titles = kept_for_titles(runs, division)
  room = division.at_most.map(cap => cap - held_in(runs, division))
  if room is some(left) and left <= 0 { return :division_cap }
  if kept_in(runs, division) > for_titles { return :division_kept }
  if room is some(left) and left <= for_titles { return :sisters_kept }
  if has_spare_slot { :spare } else { :others_kept }
}

pub fn title_access(runs: [Run], title: Title, of_division: Access) -> Access {
  if title.at_most is some(cap) and slots_held_by(runs, title.name) >= cap { return :title_cap }
  if kept_for(runs, title) > 0 and of_division is not :division_cap { return :title_kept }
  of_division
}

// `held_count` is how many slots are locked.
pub fn access(
  runs: [Run],
  agreement: Agreement,
  held_count: Size,
  division: Division,
  title: Title,
) -> Access {
  claim result.is_held_back == not is_allowed(runs, agreement, held_count, division, title)

  title_access(runs, title, division_access(runs, division, has_spare(runs, agreement, held_count)))
}

// Whom the slots that are kept empty in this division are for.
pub fn keepers(runs: [Run], division: Division) -> List<Text> {
  titles = division.titles.filter(title => kept_for(runs, title) > 0).map(title => title.name)
  if kept_in(runs, division) > kept_for_titles(runs, division) {
    [division.name] + titles
  } else {
    titles
  }
}

pub type Fault =
  | above_cap(name: Text, keep: Limit, cap: Limit)
  | titles_above_cap(division: Text, kept: Int, cap: Limit)
  | too_many_kept(kept: Int, slots: Int)
  | never_starts(title: Text)

pub Fault is Shown {
  fn text(self) -> LogLine {
    match self {
      :above_cap(name, keep, cap) => "{name} keeps {keep} slots, but has a cap of {cap}"
      :titles_above_cap(division, kept, cap) =>
        "the titles of {division} keep {kept} slots, but it has a cap of {cap}"
      :too_many_kept(kept, slots) => "{kept} slots are kept, out of only {slots}"
      :never_starts(title) => "{title} couldn't start, even with nothing running"
    }
  }
}

spec fn keeps_within_caps(division: Division) -> Bool {
  is_within(due_kept_in([], division), division.at_most)
    and every title in division.titles { is_within(title.keep else 0, title.at_most) }
}

pub spec fn are_sound(agreement: Agreement) -> Bool {
  due_all_kept([], agreement) <= agreement.slots and every division in agreement.divisions {
    keeps_within_caps(division)
      and every title in division.titles { is_allowed([], agreement, 0, division, title) }
  }
}

// Returns the first reason why these limits can't be agreed.
pub fn fault(agreement: Agreement) -> Fault? {
  claim (result is none) == are_sound(agreement)

  for division in agreement.divisions {
    if cap_fault(division) is some(found) { return found }
  }

  kept = all_kept([], agreement)
  if kept > agreement.slots { return :too_many_kept(kept, agreement.slots) }

  has_spare_slot = has_spare([], agreement, 0)
  for division in agreement.divisions {
    of_division = division_access([], division, has_spare_slot)
    for title in division.titles {
      if title_access([], title, of_division).is_held_back { return :never_starts(title.name) }
    }
  }

  none
}

fn cap_fault(division: Division) -> Fault? {
  claim (result is none) == keeps_within_caps(division)

  for title in division.titles {
    if title.keep is some(keep) and title.at_most is some(cap) and keep > cap {
      return :above_cap(title.name, keep, cap)
    }
  }

  cap = try division.at_most
  if division.keep is some(keep) and keep > cap { return :above_cap(division.name, keep, cap) }
  kept = kept_for_titles([], division)
  if kept > cap { :titles_above_cap(division.name, kept, cap) } else { none }
}
