// Setting up the folder, and putting new shares in force.
part of folder

spec fn is_free_if_a_slot(name: Text) -> Bool {
  if slot_named(name) is some(slot) {
    SharedFolder.is_held(slot: slot) returned false
  } else {
    true
  }
}

spec fn were_all_found_free() -> Bool {
  any io.Folder.list_names(_, listed) returned names {
    listed == "slots" and every name in names { is_free_if_a_slot(name) }
  }
}

// Puts these shares in force, and keeps all past use.
pub fn SharedFolder.agree(self, agreement: Agreement, former_names: [FormerName]) {
  proved require shares.has_distinct_names(agreement.divisions)
  proved require limits.are_sound(agreement)

  // A ledger is only started afresh if there's none, going by a look that was made under the lock.
  claim before Ledger.new(_, _) {
    last io.Folder.exists(_, name) returned false and name == ledger_file
  }

  claim before io.Folder.exists(_, _) { io.Folder.lock returned _ }

  // Nor is it started while any slot that has a file is held, whatever the new number of slots.
  claim before Ledger.new(_, _) { were_all_found_free() }

  // The ledger is only saved over once nothing is left that could refuse the shares.
  claim before durable.save(_, _, _, _) {
    SharedFolder.check_nobody_is_dropped returned _ and Ledger.inherit returned _
  }

  claim before Ledger.inherit(book, names) { book.agreement == agreement and names == former_names }

  lock = @top.lock()
  @make_folder("waiting")
  @make_folder("slots")
  if @top.exists(ledger_file) {
    @change_shares(lock, agreement, former_names)
  } else {
    @start_afresh(lock, agreement)
  }

  @open_up(@top.open(ledger_file))
}

// One save changes the shares and moves the former names' use, so it's both or neither.
fn SharedFolder.change_shares(
  self,
  lock: io.Lock,
  agreement: Agreement,
  former_names: [FormerName],
) {
  proved require shares.has_distinct_names(agreement.divisions)

  @make_slots(agreement)
  view = @look()
  @check_nobody_is_dropped(view.book, agreement)
  @commit(lock, view, (edit book) => {
    book.agree(agreement)
    book.inherit(former_names)
  })
}

// Writes a first ledger. No name has any history, so former names have nothing to move.
fn SharedFolder.start_afresh(self, _lock: io.Lock, agreement: Agreement) {
  proved require shares.has_distinct_names(agreement.divisions)

  @check_nothing_is_running()
  @make_slots(agreement)

  // Every later ledger is saved by `commit`, with `durable.save`, since a waiter has to tell a full
  // disk from a failing one. Here any failure just ends `agree`, so the plain save is enough, and
  // it's just as durable. It also lets the claims tell starting a ledger from saving over one.
  @top.save(ledger_file, json.encode(Ledger.new(agreement, machine.now(@boot))))
}

// This comes before the ledger is saved, since every reader of that opens the slots' files.
fn SharedFolder.make_slots(self, agreement: Agreement) {
  for slot in 1..=agreement.slots {
    @open_up(@top.open_to_write(slot_file(slot), durable: false))
  }

  @top.sync("slots")
}

// With no ledger, only the slots' files show what's running, or how many slots there were. Either
// of a slot's locks is enough: an export whose `turns` was killed has only the handle that it was
// lent, and may have released the other.
fn SharedFolder.check_nothing_is_running(self) {
  claim if succeeds { were_all_found_free() }

  names = @top.list_names("slots")
  for at, name in names {
    invariant every passed in names[..at] { is_free_if_a_slot(passed) }

    slot = slot_named(name) else continue
    if @is_held(slot) or is_locked(@top.open(slot_file(slot))) {
      fail error.other("can't start afresh, since exports are still running")
    }
  }
}

// Without this, one misspelled title would turn away all of its exports.
fn SharedFolder.check_nobody_is_dropped(self, book: Ledger, agreement: Agreement) {
  waiting = @tickets().filter(ticket => @presence(ticket) is not :gone)
  for ticket in waiting + book.runs.map(run => run.ticket) {
    if book.agreement.has_title(ticket.title) and not agreement.has_title(ticket.title) {
      fail error.other("{ticket.title} can't be dropped while it has exports")
    }
  }
}

fn SharedFolder.make_folder(self, name: Str) {
  @top.make_folders(name)
  @open_up(@top.subfolder(name))
}

fn slot_named(name: Str) -> Slot? {
  slot = try Slot.of(try name.to_int())
  if name == "{slot}" { slot } else { none }
}
