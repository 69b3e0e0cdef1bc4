// Whose turn is next. Nothing here reads the clock or knows who's asking, so everyone who has the
// same ledger and the same waiters gets the same answer.
part fairness

import ./ledger { Ledger, Ticket, slots_held_by }
import ./limits
import ./shares { Division, Title }
import ./usage { Micros, Tick }

// Where a division stands among divisions, or a title among its sisters. A score is a load for each
// share. Both of these are compared field by field, and the lowest goes first.
pub data Rank { score: Int, last_held: Tick, name: Text }
pub data Standing { division: Rank, title: Rank, is_held_back: Bool }

pub Rank is Ordered
pub Standing is Ordered

// The `last_held` of one that holds a slot.
pub const holding_now: Tick = Int.max_value()

// What each slot that's held adds to a load, though it's never charged. Without it, a title that's
// barely ahead would take every slot that's free, before any of them showed in its use.
pub fn advance(book: Ledger) -> Micros { book.agreement.half_life.micros() / 60 }

// A load as README.md defines it, apart from the code that works it out.
spec fn due_load(book: Ledger, title: Title) -> Int {
  recent = if book.accounts.get(title.name) is some(account) { account.recent } else { 0 }
  running = book.runs.count(run => run.ticket.title == title.name)
  recent + running * (book.agreement.half_life.micros() / 60)
}

spec fn due_title_score(book: Ledger, title: Title) -> Int { due_load(book, title) / title.share }

// It counts all of the division's titles, idle ones included.
spec fn due_division_score(book: Ledger, division: Division) -> Int {
  division.titles.sum(title => due_load(book, title)) / division.share
}

spec fn due_last_held(book: Ledger, title: Title) -> Int {
  if limits.due_held(book.runs, title) > 0 { return holding_now }
  ledger.last_held_of(book.accounts, title.name)
}

// A division goes by the latest of its titles.
spec fn due_last_held_in(book: Ledger, division: Division) -> Int {
  division.titles.map(title => due_last_held(book, title)).max() else 0
}

spec fn may_start(book: Ledger, held_count: Size, division: Division, title: Title) -> Bool {
  limits.is_allowed(book.runs, book.agreement, held_count, division, title)
}

spec fn is_standing_of(
  one: Standing,
  book: Ledger,
  held_count: Size,
  division: Division,
  title: Title,
) -> Bool {
  one.division.name == division.name
    and one.division.score == due_division_score(book, division)
    and one.division.last_held == due_last_held_in(book, division)
    and one.title.name == title.name
    and one.title.score == due_title_score(book, title)
    and one.title.last_held == due_last_held(book, title)
    and one.is_held_back == not may_start(book, held_count, division, title)
}

fn title_load(book: Ledger, title: Title) -> Int {
  claim result == due_load(book, title)

  book.account(title.name).recent + slots_held_by(book.runs, title.name) * advance(book)
}

fn division_load(book: Ledger, division: Division) -> Int {
  claim result == division.titles.sum(title => due_load(book, title))

  division.titles.sum(title => title_load(book, title))
}

// As `Account.last_held`, but one that holds a slot now is later than all that don't.
fn last_held(book: Ledger, title: Title) -> Tick {
  claim result == due_last_held(book, title)

  if slots_held_by(book.runs, title.name) > 0 {
    holding_now
  } else {
    book.account(title.name).last_held()
  }
}

fn last_held_in(book: Ledger, division: Division) -> Tick {
  claim result == due_last_held_in(book, division)

  division.titles.map(title => last_held(book, title)).max() else usage.never_held
}

// Returns the standing of every title, waiting or not. `held_count` is how many slots are locked.
pub fn standings(book: Ledger, held_count: Size) -> List<Standing> {
  // Every agreed title has its standing, and there are no others.
  claim every division in book.agreement.divisions {
    every title in division.titles {
      any one in result { is_standing_of(one, book, held_count, division, title) }
    }
  }

  claim every one in result {
    any division in book.agreement.divisions {
      any title in division.titles { is_standing_of(one, book, held_count, division, title) }
    }
  }

  has_spare_slot = limits.has_spare(book.runs, book.agreement, held_count)
  book.agreement.divisions.flat_map(division => {
    of_division = limits.division_access(book.runs, division, has_spare_slot)
    division_rank = Rank {
      score: division_load(book, division) / division.share,
      last_held: last_held_in(book, division),
      name: division.name,
    }

    division.titles.map(title => Standing {
      division: division_rank,
      title: Rank {
        score: title_load(book, title) / title.share,
        last_held: last_held(book, title),
        name: title.name,
      },
      is_held_back: limits.title_access(book.runs, title, of_division).is_held_back,
    })
  })
}

spec fn is_waiting(title: Text, waiting: [Ticket]) -> Bool {
  any ticket in waiting { ticket.title == title }
}

// A front counts as being behind itself.
pub spec fn is_behind_a_front(ticket: Ticket, fronts: [Ticket]) -> Bool {
  any front in fronts { front.title == ticket.title and front <= ticket }
}

// Returns the titles that are waiting and aren't held back, with the next one first.
pub fn rank(all: [Standing], waiting: [Ticket]) -> List<Standing> {
  claim every one in result {
    all.has(one) and is_waiting(one.title.name, waiting) and not one.is_held_back
  }

  claim every one in all {
    if is_waiting(one.title.name, waiting) and not one.is_held_back {
      result.has(one) and result[0] <= one
    }
  }

  titles = Set.of(waiting.map(ticket => ticket.title))
  all.filter(one => titles.has(one.title.name) and not one.is_held_back).sorted()
}

// Returns the export that gets the next free slot.
pub fn next_turn(book: Ledger, held_count: Size, waiting: [Ticket]) -> Ticket? {
  claim (result is none) == rank(standings(book, held_count), waiting).is_empty()
  claim if result is some(next) {
    waiting.has(next) and next.title == rank(standings(book, held_count), waiting)[0].title.name
  }

  // It's that title's oldest export, and pids settle a tie.
  claim if result is some(next) {
    every other in waiting {
      if other.title == next.title { next.arrived <= other.arrived and next <= other }
    }
  }

  ranked = rank(standings(book, held_count), waiting)
  first = try ranked.first()
  waiting.filter(ticket => ticket.title == first.title.name).min()
}
