// What's proved of kept slots: a title that holds fewer than it keeps never waits for an export to
// end.
//
// The exports that began under the present limits always leave room for what's kept. That's so
// while there are none, and stays so at each start and each end. Once they're the only exports, the
// room is really there.
part of limits

// The slots that it holds or that are kept for it.
spec fn taken_by(runs: [Run], title: Title) -> Int { max(title.keep else 0, due_held(runs, title)) }

spec fn taken_by_titles(runs: [Run], division: Division) -> Int {
  division.titles.sum(title => taken_by(runs, title))
}

spec fn taken_in(runs: [Run], division: Division) -> Int {
  max(division.keep else 0, taken_by_titles(runs, division))
}

spec fn all_taken(runs: [Run], agreement: Agreement) -> Int {
  agreement.divisions.sum(division => taken_in(runs, division))
}

spec fn all_held(runs: [Run], agreement: Agreement) -> Int {
  agreement.divisions.sum(division => due_held_in(runs, division))
}

spec fn leave_room(runs: [Run], agreement: Agreement) -> Bool {
  all_taken(runs, agreement) <= agreement.slots and every division in agreement.divisions {
    is_within(taken_in(runs, division), division.at_most)
  }
}

// No title has more exports in `few` than in `many`.
spec fn are_among(few: [Run], many: [Run]) -> Bool {
  every name: Text {
    few.count(run => run.ticket.title == name) <= many.count(run => run.ticket.title == name)
  }
}

pub proof fn new_limits_leave_room(agreement: Agreement) {
  require are_sound(agreement)

  claim leave_room([], agreement)
}

pub proof fn an_end_leaves_room(before: [Run], after: [Run], agreement: Agreement) {
  require leave_room(before, agreement) and are_among(after, before)

  claim leave_room(after, agreement)

  fewer_take_less(after, before, agreement)
}

// `recent` are the exports that began under these limits, but the start is judged by all that run.
pub proof fn a_start_leaves_room(
  runs: [Run],
  recent: [Run],
  run: Run,
  agreement: Agreement,
  held_count: Int,
  at: Size,
  place: Size,
) {
  require is_title_of(run, agreement, at, place)
  require runs.size <= held_count < agreement.slots
  require is_allowed(
    runs,
    agreement,
    held_count,
    agreement.divisions[at],
    agreement.divisions[at].titles[place],
  )
  require leave_room(recent, agreement) and are_among(recent, runs)

  claim leave_room(recent + [run], agreement)

  division = agreement.divisions[at]
  title = division.titles[place]
  one_more(recent, run, agreement, at, place)
  fewer_take_less(recent, runs, agreement)
  taken_is_held_or_kept(runs, agreement)
  each_run_is_held_once(runs, agreement)
  sum_differs_at(
    agreement.divisions,
    at,
    one => taken_in(recent + [run], one),
    one => taken_in(recent, one),
  )
  prove taken_by_titles(recent + [run], division) <= taken_by_titles(runs, division) + 1
  prove if due_kept(runs, title) > 0 {
    taken_in(recent + [run], division) == taken_in(recent, division)
  }
}

// Here every locked slot is held by one of `runs`.
pub proof fn a_kept_slot_is_there(runs: [Run], agreement: Agreement, at: Size, place: Size) {
  require shares.has_distinct_names(agreement.divisions) and are_agreed(runs, agreement)
  require are_sound(agreement) and leave_room(runs, agreement)
  require at < agreement.divisions.size and place < agreement.divisions[at].titles.size
  require due_kept(runs, agreement.divisions[at].titles[place]) > 0

  claim runs.size < agreement.slots
  claim is_allowed(
    runs,
    agreement,
    runs.size,
    agreement.divisions[at],
    agreement.divisions[at].titles[place],
  )

  taken_is_held_or_kept(runs, agreement)
  each_run_is_held_once(runs, agreement)
  sum_gap(agreement.divisions[at].titles, place, _ => 0, one => due_kept(runs, one))
  sum_gap(agreement.divisions, at, _ => 0, one => due_kept_in(runs, one))
}

spec fn is_title_of(run: Run, agreement: Agreement, at: Size, place: Size) -> Bool {
  shares.has_distinct_names(agreement.divisions)
    and at < agreement.divisions.size
    and place < agreement.divisions[at].titles.size
    and agreement.divisions[at].titles[place].name == run.ticket.title
}

spec fn is_agreed(run: Run, agreement: Agreement) -> Bool {
  any division in agreement.divisions {
    any title in division.titles { title.name == run.ticket.title }
  }
}

spec fn are_agreed(runs: [Run], agreement: Agreement) -> Bool {
  every run in runs { is_agreed(run, agreement) }
}

proof fn sum_gap<T: Exact>(items: [T], at: Size, low: fn(T) -> Int, high: fn(T) -> Int) {
  require at < items.size and every item in items { low(item) <= high(item) }

  claim items.sum(high) - items.sum(low) >= high(items[at]) - low(items[at])
}

proof fn taken_is_held_or_kept(runs: [Run], agreement: Agreement) {
  claim every division in agreement.divisions {
    taken_by_titles(runs, division)
      == due_held_in(runs, division) + due_kept_for_titles(runs, division)
  }

  claim all_taken(runs, agreement) == all_held(runs, agreement) + due_all_kept(runs, agreement)
}

proof fn fewer_take_less(few: [Run], many: [Run], agreement: Agreement) {
  require are_among(few, many)

  claim every division in agreement.divisions {
    taken_by_titles(few, division) <= taken_by_titles(many, division)
  }

  claim all_taken(few, agreement) <= all_taken(many, agreement)
}

// An export counts for its own title and division, and for no other.
proof fn one_more(runs: [Run], run: Run, agreement: Agreement, at: Size, place: Size) {
  require is_title_of(run, agreement, at, place)

  spec title = agreement.divisions[at].titles[place]
  claim every index, division in agreement.divisions {
    taken_by_titles(runs + [run], division) - taken_by_titles(runs, division)
      == if index == at { taken_by(runs + [run], title) - taken_by(runs, title) } else { 0 }
  }

  claim all_held(runs + [run], agreement) == all_held(runs, agreement) + 1

  titles = agreement.divisions[at].titles
  sum_differs_at(titles, place, one => taken_by(runs + [run], one), one => taken_by(runs, one))
  sum_differs_at(titles, place, one => due_held(runs + [run], one), one => due_held(runs, one))
  sum_differs_at(
    agreement.divisions,
    at,
    one => due_held_in(runs + [run], one),
    one => due_held_in(runs, one),
  )
}

proof fn each_run_is_held_once(runs: [Run], agreement: Agreement) {
  require shares.has_distinct_names(agreement.divisions)

  claim all_held(runs, agreement) <= runs.size
  claim if are_agreed(runs, agreement) { all_held(runs, agreement) == runs.size }

  run = runs.last() else return
  earlier = runs[..runs.size - 1]
  each_run_is_held_once(earlier, agreement)
  prove runs == earlier + [run]
  if agreement.divisions.find_where(
    division => division.titles.any(title => title.name == run.ticket.title)
  ) is some(at)
      and agreement.divisions[at].titles.find_where(title => title.name == run.ticket.title)
        is some(place) {
    one_more(earlier, run, agreement, at, place)
  } else {
    prove all_held(earlier + [run], agreement) == all_held(earlier, agreement)
  }
}
