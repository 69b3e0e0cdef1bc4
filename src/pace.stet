// How soon a waiter looks for a slot again.
//
// Nothing wakes a waiter, so it has to keep looking. If it looks too seldom, a slot stays empty,
// and if a thousand look too often, they swamp the machine. So each one sleeps for a
// `look_interval` for every turn up to its own. `Pace.look` is the place to start reading.
//
// None of this decides a turn. It's all worked out with no lock, and `reserve_slot` ranks the
// waiters again before it gives anyone a slot.
import ./folder { SharedFolder, View }
import ./ledger { Ledger, Run, Ticket, slots_held_by }
import ./limits
import ./ranking { Rank, Standing }
import ./shares { Agreement, Division, Share, Title }
import ./usage { Instant }

// How often the waiter that's next looks for a slot.
const look_interval = 25ms

// Many titles may each be next when an export ends. More than this many would swamp the machine at
// that rate, so they all slow down.
const max_quick_crowd = 8

// An export that has run for less than this may be a short one.
const short_export = 1s

// What one waiter remembers from look to look.
pub type Pace { title: Text, earlier: EarlierExports, known: Prospect? = none }

// With `may_be_next`, it's worth locking the folder to ask for a slot.
pub data Advice { may_be_next: Bool, pause: Duration }

pub fn Pace.new(shared: SharedFolder, own: Ticket) -> Pace {
  tickets = shared.tickets().filter(ticket => ticket.title == own.title and ticket < own)
  Pace { title: own.title, earlier: EarlierExports { tickets } }
}

// Only the front of a title's line reads the ledger. Those behind it just look at that line, which
// is what makes a thousand exports of one title cheap.
pub fn Pace.look(edit self, shared: SharedFolder) -> Advice {
  if @earlier.count_from_first_awake(shared) is some(count) {
    return Advice { may_be_next: false, pause: pause_for(count) }
  }

  latest = prospect(shared, @title, @known)
  advice = Advice { may_be_next: latest.may_be_next, pause: pause_for(latest.intervals()) }
  @known = latest
  advice
}

// However far back a waiter is, it has to wake in time to show that it's alive.
fn pause_for(intervals: Int) -> Duration { min(look_interval * intervals, folder.stamp_interval) }

// The exports of a waiter's own title that came before it. The first `passed_over` weren't awake.
type EarlierExports { tickets: List<Ticket>, passed_over: Size = 0 }

// Returns none if none is awake. A thousand may have been passed over, so those are only looked at
// again when none of the rest is awake.
fn EarlierExports.count_from_first_awake(edit self, shared: SharedFolder) -> Size? {
  if not @find_awake(shared) {
    @passed_over = 0
    if not @find_awake(shared) { return none }
  }

  @tickets.size - @passed_over
}

// Goes on to the first that's awake, and forgets those before it that have gone.
fn EarlierExports.find_awake(edit self, shared: SharedFolder) -> Bool {
  while @passed_over < @tickets.size {
    match shared.presence(@tickets[@passed_over]) {
      :awake => return true
      :no_room | :silent => @passed_over += 1
      :gone => _ = @tickets.remove(@passed_over)
    }
  }

  false
}

// Where the front of a title's line stands, by the ledger of the moment `recorded`.
//
// There are two estimates, because a held slot adds to a score only until its export ends, which is
// just when the slot falls free. So a title that ranks last now may be next at that very moment.
data Prospect {
  as_ranked_now: Estimate,
  if_exports_end: Estimate,
  may_be_next: Bool,
  recorded: Instant,
}

// `turns_first` is the fewest turns that can come before the waiter's own. `crowd` is how many may
// be expecting the same place, and so looking just as often.
data Estimate { turns_first: Size, crowd: Int }

// Either estimate may come true, so the waiter goes by the sooner. `if_exports_end` never has more
// turns, but its crowd may be every title that holds a slot. That crowd mustn't slow down the few
// that are at the front as things stand, since they're the ones that fill the free slots.
fn Prospect.intervals(self) -> Int { min(@as_ranked_now.intervals(), @if_exports_end.intervals()) }

fn Estimate.intervals(self) -> Int {
  slowdown = max(@crowd.ceil_div(max_quick_crowd), 1)
  (@turns_first + 1) * slowdown
}

// Fails if the title is no longer agreed.
fn prospect(shared: SharedFolder, title: Str, known: Prospect?) -> Prospect {
  view = shared.look()
  view.check_title(title)
  has_usable_slot = view.book.free_slot(view.held) is not none and not is_held_back(view, title)

  // Listing and ranking a long line is the costly part, so with no slot to use, it's once a record.
  if not has_usable_slot and known is some(same) and same.recorded == view.book.recorded {
    return Prospect { ..same, may_be_next: false }
  }

  tickets = shared.tickets()
  ahead = ranked_ahead(view, title)
  (as_ranked_now, if_exports_end) = estimate(view, tickets, ahead, title)
  may_be_next = has_usable_slot and not can_any_start(shared, ahead, tickets)
  Prospect { as_ranked_now, if_exports_end, may_be_next, recorded: view.book.recorded }
}

fn is_held_back(view: View, name: Str) -> Bool {
  (division, title) = view.book.agreement.find_title(name) else panic("its title is agreed")
  limits.access(view.book.runs, view.book.agreement, view.held.size, division, title).is_held_back
}

// Returns the titles that rank ahead of this one, whether or not they're waiting.
fn ranked_ahead(view: View, title: Str) -> List<Standing> {
  all = ranking.standings(view.book, view.held.size)
  own = all.first_where(one => one.title.name == title) else panic("its title is agreed")
  all.filter(one => one < own)
}

fn can_any_start(shared: SharedFolder, standings: [Standing], tickets: [Ticket]) -> Bool {
  titles = Set.of(standings.filter(one => not one.is_held_back).map(one => one.title.name))
  tickets.any(ticket => titles.has(ticket.title) and shared.presence(ticket) is :awake)
}

// Returns a Prospect's two estimates. A waiter sleeps through the turns that it expects, so one too
// many leaves a slot empty. These only count a title ahead if it's asking, and the limits can't
// stop it from taking the slot.
fn estimate(view: View, tickets: [Ticket], ahead: [Standing], title: Str) -> (Estimate, Estimate) {
  book = view.book
  (division, own) = book.agreement.find_title(title) else panic("its title is agreed")
  asking = asking_titles(book, tickets, title)
  unhindered = unhindered_titles(book.runs, book.agreement, view.held.size, division, own)
  first = ahead.filter(one => asking.has(one.title.name) and unhindered.has(one.title.name))
  still_first = staying_ahead(book, first, division, own)

  limited = limited_holders(book, division, own)
  holders = holding_titles(book, division, title)
  (
    Estimate { turns_first: fewest_turns(first, division), crowd: limited },
    Estimate { turns_first: fewest_turns(still_first, division), crowd: max(limited, holders) },
  )
}

// One turn can send another division to the back, with all of its titles.
fn fewest_turns(ahead: [Standing], own_division: Division) -> Size {
  others = ahead.filter(one => one.division.name != own_division.name)
  ahead.size - others.size + Set.of(others.map(one => one.division.name)).size
}

// The titles that seem to have a waiter that's awake. It would cost too much for each waiter to ask
// all the others, so this goes by what the last start found. Until the next start, it may count a
// title whose waiters have just died or been suspended.
fn asking_titles(book: Ledger, tickets: [Ticket], own: Str) -> Set<Text> {
  // If the last start passed over `own` too, it's out of date, and a crowd that had woken together
  // would each think that it was next.
  is_stale = tickets.all(ticket => ticket.title != own or was_passed_over(book, ticket))
  Set.of(tickets.filter_map(ticket => {
    if is_stale or not was_passed_over(book, ticket) { ticket.title } else { none }
  }))
}

// Each start notes, for each title, the newest waiter that it found wasn't awake.
fn was_passed_over(book: Ledger, ticket: Ticket) -> Bool {
  book.passed_over.get(ticket.title) is some(newest) and ticket.arrived <= newest
}

// The titles that may start whenever `own` may, whichever exports end, until they or their division
// have had a turn. Who's held back changes with each start and end, so being held back now isn't
// what counts.
fn unhindered_titles(
  runs: [Run],
  agreement: Agreement,
  held_count: Size,
  own_division: Division,
  own: Title,
) -> Set<Text> {
  has_spare_slot = limits.has_spare(runs, agreement, held_count)
  var found = Set<Text>()
  for division in agreement.divisions {
    is_sister = division.name == own_division.name
    of_division = limits.division_access(runs, division, has_spare_slot)
    for title in division.titles {
      is_unhindered = match limits.title_access(runs, title, of_division) {
        :title_kept => true
        :division_kept => not is_sister or own.keep is none
        :spare | :others_kept => own.keep is none and (is_sister or own_division.keep is none)
        :division_cap | :sisters_kept => own.keep is none and is_sister
        :title_cap => false
      }

      if is_unhindered { found.add(title.name) }
    }
  }

  found
}

// Those of `ahead` that stay ahead of `own` until they've had a turn, whichever exports end. One
// that holds a slot may not, since it's still being charged.
fn staying_ahead(
  book: Ledger,
  ahead: [Standing],
  division: Division,
  own: Title,
) -> List<Standing> {
  title_at_best = rank_if_exports_end(book, own.name, own.share, [own])
  division_at_best = rank_if_exports_end(book, division.name, division.share, division.titles)
  ahead.filter(one => if one.division.name == division.name {
    one.title.last_held != ranking.holding_now and one.title < title_at_best
  } else {
    one.division.last_held != ranking.holding_now and one.division < division_at_best
  })
}

// The best that a title, or a division of these titles, can do if its exports end now.
fn rank_if_exports_end(book: Ledger, name: Str, share: Share, titles: [Title]) -> Rank {
  accounts = titles.map(title => book.account(title.name))
  Rank {
    score: accounts.sum(account => account.recent) / share,
    last_held: accounts.map(account => account.last_held()).max() else usage.never_held,
    name,
  }
}

// Counts the titles and divisions that have limits and hold slots, or returns 0 if neither `own`
// nor its division is one. Each may be next as soon as one of its own exports ends, however it
// ranks, so they're a crowd in both estimates.
fn limited_holders(book: Ledger, own_division: Division, own: Title) -> Int {
  if not division_is_limited_holder(book, own_division) and not title_is_limited_holder(book, own) {
    return 0
  }

  divisions = book.agreement.divisions
  divisions.count(division => division_is_limited_holder(book, division)) + divisions.sum(
    division => division.titles.count(title => title_is_limited_holder(book, title))
  )
}

fn title_is_limited_holder(book: Ledger, title: Title) -> Bool {
  (title.keep is not none or title.at_most is not none) and slots_held_by(book.runs, title.name) > 0
}

fn division_is_limited_holder(book: Ledger, division: Division) -> Bool {
  (division.keep is not none or division.at_most is not none)
    and limits.held_in(book.runs, division) > 0
}

// Counts the titles that hold slots, since each may rank first once its export ends. Those whose
// exports may be short lose most by a delay, so they don't count the rest. A title with no export
// running goes by its sisters.
fn holding_titles(book: Ledger, division: Division, title: Str) -> Size {
  all = Set.of(book.runs.map(run => run.ticket.title))
  fresh = book.runs.filter(run => book.recorded.uptime - run.started < short_export.micros())
  short = Set.of(fresh.map(run => run.ticket.title))
  is_short = if all.has(title) {
    short.has(title)
  } else {
    division.titles.any(sister => short.has(sister.name))
  }

  if is_short { short.size } else { all.size }
}
