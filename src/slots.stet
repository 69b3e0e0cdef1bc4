// Taking a slot, being charged for it and giving it back.
part of folder

// These give up on a busy folder, so that their callers can go on showing that they're alive.
const short_wait = 500ms
const last_wait = 10s

pub const record_interval = 1s

// The part of a saved Ledger that says when it was recorded.
data LastRecord { recorded: Instant }

LastRecord is json.Json

// The right to run one export.
pub type Turn { ticket: Ticket, pub readonly lock: SlotLock }

// A turn that can still be given back for nothing. The folder is still locked, so nobody has
// charged it, and `view` is from before its start.
pub type Offer { turn: Turn, folder_lock: io.Lock, view: View }

// Takes a slot if one is free and this export is next.
pub fn SharedFolder.reserve_slot(self, place: Place) -> Offer? {
  // Only the export that's next gets a slot, going by a line that was read under the lock.
  claim before Ledger.start(_, slot, ticket) {
    ticket == place.ticket
      and last SharedFolder.look returned view
      and last SharedFolder.line returned line
      and ranking.next_turn(view.book, view.held.size, line.fronts) == ticket
      and view.book.free_slot(view.held) == slot
  }

  claim before SharedFolder.line(_) { io.Folder.lock returned _ }

  // The slot that's locked is the one that was recorded, and only once that has been saved.
  claim before slot_lock.acquire(_, name, _) {
    (after Ledger.start returned _ { durable.save returned _ })
      and any Ledger.start(_, slot, _) returned _ { name == slot_file(slot) }
  }

  claim if succeeds and result is some(offer) {
    offer.turn.ticket == place.ticket and slot_lock.acquire returned some(_)
  }

  // The export that's next is only refused if there's no free slot or a lock was busy.
  claim if succeeds and result is none {
    SharedFolder.try_lock returned none
      or slot_lock.acquire returned none
      or (last SharedFolder.look returned view and view.book.free_slot(view.held) is none)
      or (last SharedFolder.look returned view
        and last SharedFolder.line returned line
        and ranking.next_turn(view.book, view.held.size, line.fronts) != place.ticket)
  }

  lock = try @try_lock(short_wait)
  view = @look()
  slot = try view.book.free_slot(view.held)
  line = @line()
  if ranking.next_turn(view.book, view.held.size, line.fronts) != place.ticket { return none }

  // The ledger comes first. If this slot's last export was killed, it has to be off the ledger
  // before the slot is locked again, or it would look alive and be charged for the gap.
  // allow(slow-guard): there's one run for each of a few slots
  @commit(lock, view, (edit book) => {
    book.start(slot, place.ticket)
    book.pass_over(line.passed_over)
  })

  held = try slot_lock.acquire(@top, slot_file(slot), short_wait)
  for ticket in line.gone { @clear_away(ticket) }
  Offer { turn: Turn { ticket: place.ticket, lock: held }, folder_lock: lock, view }
}

pub fn SharedFolder.accept(self, take offer: Offer) -> Turn {
  @clear_away(offer.turn.ticket)
  take offer.turn
}

// The waiter keeps its place. If its start can't be taken off the ledger, that counts as an export
// that was killed at once.
pub fn SharedFolder.decline(self, take offer: Offer) {
  @commit(offer.folder_lock, offer.view, (edit _book) => {}) catch _ {}
  _ = take offer.turn
}

pub fn View.check_title(self, title: Str) {
  if not @book.agreement.has_title(title) { fail error.other("{title} has no agreed share") }
}

fn SharedFolder.try_lock(self, wait: Duration) -> io.Lock? {
  @top.lock(wait) catch io.Error { reason: :busy, .. } { return none }
}

// Charges all running exports, unless another has just done so or has the folder locked.
pub fn SharedFolder.record_progress(self) {
  if not @is_record_due() { return }
  lock = @try_lock(short_wait) else return
  if @is_record_due() {
    @commit(lock, @look(), (edit _book) => {})
  }
}

// Every running export asks this each second, so it doesn't look at the slots or decode the runs.
fn SharedFolder.is_record_due(self) -> Bool {
  // If the ledger is damaged, `look` says how.
  saved = json.decode<LastRecord>(@ledger_bytes()) catch json.Error(_) { return true }
  machine.now(@boot).since(saved.recorded) >= record_interval.micros() / 2
}

// Charges the export to its end, and frees its slot. After a failure the slot is free too, and the
// export is charged as one that was killed.
pub fn SharedFolder.end_turn(self, take turn: Turn) {
  claim before SlotLock.release(_) { durable.save returned _ }

  lock = @top.lock(last_wait)
  @commit(lock, @look(), (edit book) => book.finish(turn.ticket))
  (take turn.lock).release()
}
