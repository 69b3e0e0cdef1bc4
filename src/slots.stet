// Taking a slot, being charged for it and giving it back.
part of folder

// These give up on a busy folder, so that their callers can go on showing that they're alive.
const short_wait = 500ms
const last_wait = 10s

pub const record_interval = 1s

// An export that has run for less than this may be a short one.
const short_export = 1s

// The part of a saved Ledger that says when it was recorded.
data LastRecord { recorded: Instant }

LastRecord is json.Json

// The right to run one export.
pub type Turn { ticket: Ticket, pub readonly lock: SlotLock }

// A turn that can still be given back for nothing. The folder is still locked, so nobody has
// charged it, and `view` is from before its start.
pub type Offer { turn: Turn, folder_lock: io.Lock, view: View }

// `turns_ahead` is the fewest turns that can come first, whichever exports end, and
// `turns_ahead_now` is the fewest by the present ranking. Until the next start, they may count a
// title whose waiters have just died or been suspended. See `limits.watchers` and `View.runners`
// for the other counts.
pub data Prospect {
  turns_ahead: Size,
  turns_ahead_now: Size,
  watchers: Int,
  runners: Size,
  may_be_next: Bool,
  recorded: Instant,
}

// A cheap look with no lock, so that only the waiter that's next goes on to `reserve_slot`. Fails
// if the title is no longer agreed.
pub fn SharedFolder.prospect(self, title: Str, previous: Prospect? = none) -> Prospect {
  view = @look()
  view.check_title(title)
  has_room = view.book.free_slot(view.held) is not none and not view.holds_back(title)

  // Listing and ranking a long line is the costly part, so with no slot to use, it's once a record.
  if not has_room and previous is some(known) and known.recorded == view.book.recorded {
    return Prospect { ..known, may_be_next: false }
  }

  tickets = @tickets()
  (division, own) = view.book.agreement.find_title(title) else panic("it was just checked")
  all = ranking.standings(view.book, view.held.size)
  standing = all.first_where(one => one.title.name == title) else panic("it was just checked")
  ahead = all.filter(one => one < standing)

  // Who's held back changes with each start and end, so being held back now isn't what counts.
  rivals = limits.rivals(view.book.runs, view.book.agreement, view.held.size, division, own)
  asking = view.asking_titles(tickets, title)
  ahead_now = ahead.filter(one => asking.has(one.title.name) and rivals.has(one.title.name))

  // A held slot adds to a score only until its export ends, which is just when the slot falls free.
  title_at_rest = ranking.rank_at_rest(view.book, title, own.share, [own])
  division_at_rest = ranking.rank_at_rest(view.book, division.name, division.share, division.titles)
  staying_ahead = ahead_now.filter(one => if one.division == standing.division {
    one.title.stays_ahead_of(title_at_rest)
  } else {
    one.division.stays_ahead_of(division_at_rest)
  })

  Prospect {
    turns_ahead: fewest_turns(staying_ahead, division.name),
    turns_ahead_now: fewest_turns(ahead_now, division.name),
    watchers: limits.watchers(view.book.runs, view.book.agreement, division, own),
    runners: view.runners(division, title),
    may_be_next: has_room and not @can_any_start(ahead, tickets),
    recorded: view.book.recorded,
  }
}

// One turn can send another division to the back, with all of its titles.
fn fewest_turns(ahead: [Standing], own_division: Str) -> Size {
  others = ahead.filter(one => one.division.name != own_division)
  ahead.size - others.size + Set.of(others.map(one => one.division.name)).size
}

fn SharedFolder.can_any_start(self, standings: [Standing], tickets: [Ticket]) -> Bool {
  titles = Set.of(standings.filter(one => not one.is_held_back).map(one => one.title.name))
  tickets.any(ticket => titles.has(ticket.title) and @presence(ticket) is :awake)
}

// The titles that seem to have a waiter that's awake. It would cost too much for each waiter to ask
// all the others, so this goes by what the last start found. If that passed over `own` too, it's
// out of date, and a crowd that had woken together would each think that it was next.
fn View.asking_titles(self, tickets: [Ticket], own: Str) -> Set<Text> {
  is_stale = tickets.all(ticket => ticket.title != own or @book.was_passed_over(ticket))
  Set.of(tickets.filter_map(ticket => {
    if is_stale or not @book.was_passed_over(ticket) { ticket.title } else { none }
  }))
}

// How many titles hold slots, and so may each be next when an export ends. Those whose exports may
// be short lose most by a delay, so they don't count the rest. A title with none goes by its
// sisters.
fn View.runners(self, division: shares.Division, title: Str) -> Size {
  all = Set.of(@book.runs.map(run => run.ticket.title))
  fresh = @book.runs.filter(run => @book.recorded.uptime - run.started < short_export.micros())
  short = Set.of(fresh.map(run => run.ticket.title))
  is_short = if all.has(title) {
    short.has(title)
  } else {
    division.titles.any(sister => short.has(sister.name))
  }

  if is_short { short.size } else { all.size }
}

fn View.holds_back(self, name: Str) -> Bool {
  (division, title) = @book.agreement.find_title(name) else panic("the caller has checked it")
  limits.access(@book.runs, @book.agreement, @held.size, division, title).is_held_back
}

// Takes a slot if one is free and this export is next.
pub fn SharedFolder.reserve_slot(self, place: Place) -> Offer? {
  // Only the export that's next gets a slot, going by a line that was read under the lock.
  claim before Ledger.start(_, slot, ticket) {
    ticket == place.ticket
      and last SharedFolder.look returned view
      and last SharedFolder.line returned line
      and ranking.next_turn(view.book, view.held.size, line.fronts) == ticket
      and view.book.free_slot(view.held) == slot
  }

  claim before SharedFolder.line(_) { io.Folder.lock returned _ }

  // The slot that's locked is the one that was recorded, and only once that has been saved.
  claim before slot_lock.acquire(_, name, _) {
    (after Ledger.start returned _ { durable.save returned _ })
      and any Ledger.start(_, slot, _) returned _ { name == slot_file(slot) }
  }

  claim if succeeds and result is some(offer) {
    offer.turn.ticket == place.ticket and slot_lock.acquire returned some(_)
  }

  // The export that's next is only refused if there's no free slot or a lock was busy.
  claim if succeeds and result is none {
    SharedFolder.try_lock returned none
      or slot_lock.acquire returned none
      or (last SharedFolder.look returned view and view.book.free_slot(view.held) is none)
      or (last SharedFolder.look returned view
        and last SharedFolder.line returned line
        and ranking.next_turn(view.book, view.held.size, line.fronts) != place.ticket)
  }

  lock = try @try_lock(short_wait)
  view = @look()
  slot = try view.book.free_slot(view.held)
  line = @line()
  if ranking.next_turn(view.book, view.held.size, line.fronts) != place.ticket { return none }

  // The ledger comes first. If this slot's last export was killed, it has to be off the ledger
  // before the slot is locked again, or it would look alive and be charged for the gap.
  // allow(slow-guard): there's one run for each of a few slots
  @commit(lock, view, (edit book) => {
    book.start(slot, place.ticket)
    book.pass_over(line.passed_over)
  })

  held = try slot_lock.acquire(@top, slot_file(slot), short_wait)
  for ticket in line.gone { @clear_away(ticket) }
  Offer { turn: Turn { ticket: place.ticket, lock: held }, folder_lock: lock, view }
}

pub fn SharedFolder.accept(self, take offer: Offer) -> Turn {
  @clear_away(offer.turn.ticket)
  take offer.turn
}

// The waiter keeps its place. If its start can't be taken off the ledger, that counts as an export
// that was killed at once.
pub fn SharedFolder.decline(self, take offer: Offer) {
  @commit(offer.folder_lock, offer.view, (edit _book) => {}) catch _ {}
  _ = take offer.turn
}

pub fn View.check_title(self, title: Str) {
  if not @book.agreement.has_title(title) { fail error.other("{title} has no agreed share") }
}

fn SharedFolder.try_lock(self, wait: Duration) -> io.Lock? {
  @top.lock(wait) catch io.Error { reason: :busy, .. } { return none }
}

// Charges all running exports, unless another has just done so or has the folder locked.
pub fn SharedFolder.record_progress(self) {
  if not @is_record_due() { return }
  lock = @try_lock(short_wait) else return
  if @is_record_due() {
    @commit(lock, @look(), (edit _book) => {})
  }
}

// Every running export asks this each second, so it doesn't look at the slots or decode the runs.
fn SharedFolder.is_record_due(self) -> Bool {
  // If the ledger is damaged, `look` says how.
  saved = json.decode<LastRecord>(@ledger_bytes()) catch json.Error(_) { return true }
  machine.now(@boot).since(saved.recorded) >= record_interval.micros() / 2
}

// Charges the export to its end, and frees its slot. After a failure the slot is free too, and the
// export is charged as one that was killed.
pub fn SharedFolder.end_turn(self, take turn: Turn) {
  claim before SlotLock.release(_) { durable.save returned _ }

  lock = @top.lock(last_wait)
  @commit(lock, @look(), (edit book) => book.finish(turn.ticket))
  (take turn.lock).release()
}
