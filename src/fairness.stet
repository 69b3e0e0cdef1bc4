// What's proved of the next turn, for any ledger and any waiters.
part of ranking

spec fn is_in(division: Division, name: Text) -> Bool {
  any title in division.titles { title.name == name }
}

// One of its titles is waiting, and isn't held back.
spec fn is_asking(book: Ledger, held_count: Size, waiting: [Ticket], division: Division) -> Bool {
  any title in division.titles {
    is_waiting(title.name, waiting) and may_start(book, held_count, division, title)
  }
}

// Someone gets the turn whenever the limits allow it to an agreed title that's waiting, and nobody
// else ever does.
pub proof fn an_agreed_title_gets_the_turn(book: Ledger, held_count: Size, waiting: [Ticket]) {
  claim if next_turn(book, held_count, waiting) is some(next) {
    any division in book.agreement.divisions {
      any title in division.titles {
        title.name == next.title and may_start(book, held_count, division, title)
      }
    }
  } else {
    every division in book.agreement.divisions {
      not is_asking(book, held_count, waiting, division)
    }
  }
}

// With the export that's next, its title and its division still hold no more than their caps.
pub proof fn no_turn_is_beyond_a_cap(
  book: Ledger,
  held_count: Size,
  waiting: [Ticket],
  division: Division,
  title: Title,
) {
  require shares.has_distinct_names(book.agreement.divisions)
  require book.agreement.divisions.has(division) and division.titles.has(title)
  require next_turn(book, held_count, waiting) is some(next) and next.title == title.name

  claim if title.at_most is some(cap) { limits.due_held(book.runs, title) < cap }
  claim if division.at_most is some(cap) { limits.due_held_in(book.runs, division) < cap }
}

// No waiting division has a lower score than the one whose turn it is, and no waiting sister has a
// lower score than the title. A tie goes to the longest without a slot, and then by name. Titles
// that are held back don't count.
pub proof fn the_lowest_score_goes_first(
  book: Ledger,
  held_count: Size,
  waiting: [Ticket],
  division: Division,
  title: Title,
) {
  require shares.has_distinct_names(book.agreement.divisions)
  require book.agreement.divisions.has(division) and division.titles.has(title)
  require next_turn(book, held_count, waiting) is some(next) and next.title == title.name

  claim every rival in book.agreement.divisions {
    if is_asking(book, held_count, waiting, rival) {
      (due_division_score(book, division), due_last_held_in(book, division), division.name)
        <= (due_division_score(book, rival), due_last_held_in(book, rival), rival.name)
    }
  }

  claim every sister in division.titles {
    if is_waiting(sister.name, waiting) and may_start(book, held_count, division, sister) {
      (due_title_score(book, title), due_last_held(book, title), title.name)
        <= (due_title_score(book, sister), due_last_held(book, sister), sister.name)
    }
  }

  first = rank(standings(book, held_count), waiting)[0]
  prove is_standing_of(first, book, held_count, division, title)
  prove every sister in division.titles {
    every other in standings(book, held_count) {
      if is_standing_of(other, book, held_count, division, sister) {
        other.division == first.division
      }
    }
  }

  prove every other in standings(book, held_count) {
    if is_waiting(other.title.name, waiting)
        and not other.is_held_back
        and other.division == first.division {
      (first.title.score, first.title.last_held, first.title.name)
        <= (other.title.score, other.title.last_held, other.title.name)
    }
  }
}

spec fn has_had_a_slot(book: Ledger, title: Title) -> Bool {
  account = book.account(title.name)
  account.total > 0 or account.saved_last_held > 0 or limits.due_held(book.runs, title) > 0
}

spec fn is_newcomer(book: Ledger, title: Title) -> Bool {
  book.account(title.name) == usage.Account {} and limits.due_held(book.runs, title) == 0
}

// A title that has had a slot doesn't get another while a sister that could start has never had
// one.
pub proof fn a_newcomer_goes_first(
  book: Ledger,
  held_count: Size,
  waiting: [Ticket],
  division: Division,
  title: Title,
  sister: Title,
) {
  require shares.has_distinct_names(book.agreement.divisions)
  require book.agreement.divisions.has(division)
  require division.titles.has(title) and division.titles.has(sister)
  require has_had_a_slot(book, title) and is_newcomer(book, sister)
  require is_waiting(sister.name, waiting) and may_start(book, held_count, division, sister)

  claim if next_turn(book, held_count, waiting) is some(next) { next.title != title.name }

  if next_turn(book, held_count, waiting) is some(next) and next.title == title.name {
    the_lowest_score_goes_first(book, held_count, waiting, division, title)
  }
}

// The order in which the tickets were found makes no difference.
pub proof fn any_order_gives_the_same_turn(
  book: Ledger,
  held_count: Size,
  listed: [Ticket],
  relisted: [Ticket],
) {
  require is_permutation(listed, relisted)

  claim next_turn(book, held_count, listed) == next_turn(book, held_count, relisted)
}

// `reserve_slot` ranks each title's oldest waiter alone, and `status` and `why` rank them all.
pub proof fn the_fronts_give_the_same_turn(
  book: Ledger,
  held_count: Size,
  waiting: [Ticket],
  fronts: [Ticket],
) {
  require every front in fronts { waiting.has(front) }
  require every ticket in waiting { is_behind_a_front(ticket, fronts) }

  claim next_turn(book, held_count, fronts) == next_turn(book, held_count, waiting)
}

// Only which titles are waiting matters, and not how many exports they have or when those came.
pub proof fn more_exports_gain_nothing(
  book: Ledger,
  held_count: Size,
  few: [Ticket],
  many: [Ticket],
) {
  require every ticket in few { is_waiting(ticket.title, many) }
  require every ticket in many { is_waiting(ticket.title, few) }

  claim (next_turn(book, held_count, few) is none) == (next_turn(book, held_count, many) is none)
  claim if next_turn(book, held_count, few) is some(one)
      and next_turn(book, held_count, many) is some(other) {
    one.title == other.title
  }
}

// If it would have been a division's turn and any titles go idle, it's still that division's turn
// so long as one of its titles is waiting and isn't held back.
pub proof fn idle_share_stays_in_its_division(
  book: Ledger,
  held_count: Size,
  before: [Ticket],
  after: [Ticket],
  division: Division,
) {
  require shares.has_distinct_names(book.agreement.divisions)
  require book.agreement.divisions.has(division)
  require every ticket in after { before.has(ticket) }
  require next_turn(book, held_count, before) is some(idle) and is_in(division, idle.title)
  require is_asking(book, held_count, after, division)

  claim next_turn(book, held_count, after) is some(next) and is_in(division, next.title)

  // The sister is an agreed title, so someone gets the turn.
  proof an_agreed_title_gets_the_turn(book, held_count, after)

  earlier = rank(standings(book, held_count), before)[0]
  later = rank(standings(book, held_count), after)[0]
  prove earlier.division.name == division.name
  prove earlier <= later
  prove every one in standings(book, held_count) {
    if one.division.name == division.name { one.division == earlier.division }
  }

  prove any one in standings(book, held_count) {
    one.division.name == division.name
      and is_waiting(one.title.name, after)
      and not one.is_held_back
  }

  prove later.division <= earlier.division
}
