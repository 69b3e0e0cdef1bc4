// Whose turn is next. Nothing here reads the clock or knows who's asking, so everyone who has the
// same ledger and the same waiters gets the same answer.
import ./ledger { Ledger, Ticket }
import ./shares { Division, Title }
import ./usage { Micros }

// A score is a load for each share, and the lowest goes first. Standings are compared field by
// field, so divisions come before titles, and names break ties.
pub data Standing { division_score: Int, division: Text, title_score: Int, title: Text }

pub Standing is Ordered

// What each slot that's held adds to a load, though it's never charged. Without it, a title that's
// barely ahead would take every slot that's free, before any of them showed in its use.
pub fn advance(book: Ledger) -> Micros { book.agreement.half_life.micros() / 60 }

pub fn title_load(book: Ledger, title: Title) -> Int {
  book.account(title.name).recent + book.slots_held_by(title.name) * advance(book)
}

pub fn division_load(book: Ledger, division: Division) -> Int {
  division.titles.sum(title => title_load(book, title))
}

// Returns the standing of every title, waiting or not.
pub fn standings(book: Ledger) -> List<Standing> {
  // Every title has one, and it has its whole division's score, idle sisters included.
  claim every division in book.agreement.divisions {
    every title in division.titles {
      any one in result {
        one.title == title.name
          and one.title_score == title_load(book, title) / title.share
          and one.division == division.name
          and one.division_score == division_load(book, division) / division.share
      }
    }
  }

  book.agreement.divisions.flat_map(division => {
    division_score = division_load(book, division) / division.share
    division.titles.map(title => Standing {
      division_score,
      division: division.name,
      title_score: title_load(book, title) / title.share,
      title: title.name,
    })
  })
}

spec fn is_waiting(title: Text, waiting: [Ticket]) -> Bool {
  any ticket in waiting { ticket.title == title }
}

// Returns the titles that are waiting, with the next one first.
pub fn rank(all: [Standing], waiting: [Ticket]) -> List<Standing> {
  claim every one in result { all.has(one) and is_waiting(one.title, waiting) }
  claim every one in all {
    if is_waiting(one.title, waiting) { result.has(one) and result[0] <= one }
  }

  all.filter(one => waiting.any(ticket => ticket.title == one.title)).sorted()
}

// Returns the export that gets the next free slot.
pub fn next_turn(all: [Standing], waiting: [Ticket]) -> Ticket? {
  claim (result is none) == rank(all, waiting).is_empty()
  claim if result is some(next) {
    waiting.has(next) and next.title == rank(all, waiting)[0].title
  }

  claim if result is some(next) {
    every other in waiting {
      if other.title == next.title { next.arrived <= other.arrived }
    }
  }

  ranked = rank(all, waiting)
  first = try ranked.first()
  waiting.filter(ticket => ticket.title == first.title).min()
}

// Only which titles are waiting matters, and not how many exports they have or when those came.
pub proof fn more_exports_gain_nothing(all: [Standing], few: [Ticket], many: [Ticket]) {
  require every ticket in few { is_waiting(ticket.title, many) }
  require every ticket in many { is_waiting(ticket.title, few) }

  claim (next_turn(all, few) is none) == (next_turn(all, many) is none)
  claim if next_turn(all, few) is some(one) and next_turn(all, many) is some(other) {
    one.title == other.title
  }
}

// If a title would have been next and goes idle, its turn goes to a sister that's waiting.
pub proof fn idle_share_stays_in_its_division(
  all: [Standing],
  before: [Ticket],
  after: [Ticket],
  sister: Standing,
) {
  require every ticket in after { before.has(ticket) }
  require all.has(sister) and is_waiting(sister.title, after)

  claim if rank(all, before).first() is some(idle)
      and (sister.division, sister.division_score) == (idle.division, idle.division_score) {
    rank(all, after).first() is some(next) and next.division == idle.division
  }
}
