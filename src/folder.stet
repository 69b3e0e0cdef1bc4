// The shared folder.
//
//   ledger.json  the shares, the running exports and each title's use. It's only ever replaced
//                whole, by a process that has locked the folder.
//   slots/N      locked for as long as an export has slot N (see slot_lock.stet).
//   waiting/     a locked file for each export that's waiting.
//   .trial       there for an instant, as a waiter finds out whether it has room (see room.stet).
//
// The kernel drops a dead process's locks, so the locks say who's alive, and no pid is trusted.
part agreeing, room, slots, waiting

import error
import file_details
import io
import json
import unix { Process }
import ./byte_lock
import ./durable
import ./ledger { Ledger, Ticket }
import ./limits
import ./machine
import ./ranking
import ./report
import ./shares { Agreement, FormerName, Slot }
import ./slot_lock { SlotLock }
import ./usage { Instant, Micros }

const ledger_file = "ledger.json"

pub type SharedFolder { top: io.Folder, boot: Text }

// What the files say. `book` is as it was last recorded, less the exports that have been killed.
pub type View {
  pub readonly book: Ledger,
  pub readonly now: Instant,
  pub readonly held: List<Slot>,
}
  // No title has two shares, however the ledger was written. The proofs of fairness need this.
  claim shares.has_distinct_names(@book.agreement.divisions)

  // The proofs about kept slots need these.
  claim limits.are_sound(@book.agreement)
  claim @book.runs.size <= @held.size

pub fn SharedFolder.open_to_read(path: Path) -> SharedFolder {
  top = io.Folder.open_to_read(path) catch io.Error { reason: :missing, .. } {
    fail not_set_up(path.display())
  }

  SharedFolder { top, boot: machine.boot_id() }
}

pub fn SharedFolder.open_to_edit(path: Path) -> SharedFolder {
  top = io.Folder.open_to_edit(path) catch io.Error { reason: :missing, .. } {
    fail not_set_up(path.display())
  }

  SharedFolder { top, boot: machine.boot_id() }
}

pub fn SharedFolder.open_or_create(path: Path) -> SharedFolder {
  SharedFolder { top: io.Folder.open_or_create(path), boot: machine.boot_id() }
}

// A missing folder is no different from one whose first `agree` was cut short.
fn not_set_up(name: Str) -> error.Error { error.other("no shares have been agreed in {name}") }

spec fn is_listed_unless_free(slot: Slot, held: [Slot]) -> Bool {
  held.has(slot) or SharedFolder.is_held(slot: slot) returned false
}

// This needs no lock, but without one the view may be out of date by the time it's returned.
pub fn SharedFolder.look(self) -> View {
  // The clock is read first, so a slot that's found locked was still held at `now`.
  claim before machine.now(_) { not byte_lock.is_held called }
  claim if succeeds { last machine.now returned read and result.now == read }

  // `held` is just the slots that were found locked, out of all that are agreed or in use.
  claim if succeeds {
    every slot in result.held { SharedFolder.is_held(slot: slot) returned true }
  }

  claim if succeeds {
    every slot in 1..=result.book.agreement.slots { is_listed_unless_free(slot, result.held) }
  }

  claim if succeeds {
    last SharedFolder.read_ledger returned saved
      and every run in saved.runs { is_listed_unless_free(run.slot, result.held) }
  }

  // The book is the saved one, less the exports that weren't found alive.
  claim if succeeds {
    last SharedFolder.read_ledger returned saved
      and result.book.agreement == saved.agreement
      and result.book.recorded == saved.recorded
      and identical(result.book.accounts, saved.accounts)
      and result.book.runs
        == saved.runs.filter(run => @boot == saved.recorded.boot and result.held.has(run.slot))
  }

  var book = @read_ledger()
  now = machine.now(@boot)
  var held = List<Slot>()
  for slot in 1..=book.agreement.slots {
    if @is_held(slot) { held.push(slot) }
  }

  for run in book.runs {
    if run.slot > book.agreement.slots and @is_held(run.slot) { held.push(run.slot) }
  }

  book.drop_killed(@boot, held)
  proof pigeonhole(book.runs, run => run.slot, held)
  View { book, now, held }
}

fn SharedFolder.ledger_bytes(self) -> List<u8> {
  @top.read(ledger_file) catch io.Error { reason: :missing, .. } { fail not_set_up(@top.name) }
}

fn SharedFolder.read_ledger(self) -> Ledger {
  claim if succeeds { shares.has_distinct_names(result.agreement.divisions) }
  claim if succeeds { limits.are_sound(result.agreement) }

  saved = @ledger_bytes()
  book = json.decode_saved<Ledger>(saved) catch e {
    fail error.other("{@top.name_of(ledger_file)} is damaged: {e}")
  }

  if book.agreement.repeated_name() is some(name) {
    fail error.other("{@top.name_of(ledger_file)} is damaged: {name} is listed twice")
  }

  if limits.fault(book.agreement) is some(fault) {
    fail error.other("{@top.name_of(ledger_file)} is damaged: {fault}")
  }

  book
}

fn slot_file(slot: Slot) -> Text { "slots/{slot}" }

fn SharedFolder.is_held(self, slot: Slot) -> Bool { byte_lock.is_held(@top.open(slot_file(slot))) }

// Records what has been used up to the view's moment, makes the change and saves the ledger. The
// view has to have been read under the lock. If the change fails, nothing is saved.
fn SharedFolder.commit<E>(self, _lock: io.Lock, view: View, change: fn(edit Ledger) fails E) {
  claim before Ledger.record(book, now, held) {
    identical(book, view.book) and now == view.now and held == view.held
  }

  claim before durable.save(_, _, _, _) { Ledger.record returned _ }

  var book = copy view.book
  book.record(view.now, view.held)
  change(edit book)
  durable.save(@top, ledger_file, json.encode(book))
}

// Gives a file or a folder of ours the permissions of the shared folder, whatever our umask.
fn SharedFolder.open_up(self, file: any file_details.Opened) {
  details = file_details.metadata_of(file)
  mask = if details.kind is :folder { 0o2777 } else { 0o666 }
  mode = file_details.metadata_of(@top).mode & mask
  if details.mode != mode and details.user == Process.user() {
    file_details.set_metadata(file, mode: mode)
  }
}
