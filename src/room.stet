// Waiting through a full disk. A quota may hit only some users, so each waiter finds out for itself
// whether it has room, and others pass it over while it hasn't.
part of folder

const room_interval = 2s
const trial_file = ".trial"

// Call this when a write has failed for lack of room.
pub fn Place.run_short(edit self) {
  if not @has_room { return }
  @note_room(false)
  @room_checked = machine.uptime()
}

// A lock tells the others, since a write might fail.
fn Place.note_room(edit self, has_room: Bool) {
  byte_lock.set(@file, if has_room { :unlock } else { :shared })
  @has_room = has_room
}

// Keeps the waiter awake, and finds out when it has room again. Call this at least once in each
// `stamp_interval`.
pub fn SharedFolder.keep_place(self, edit place: Place) {
  is_due = machine.uptime() - place.room_checked >= room_interval.micros()
  @stay_awake(edit place)
  if is_due and not place.has_room {
    place.room_checked = machine.uptime()
    place.note_room(@has_room_to_save())
  }
}

// Saves a copy of the ledger, and removes it. That needs no free slot, and no lock that a running
// export could be waiting for. Any other failure is left for a real save to report.
fn SharedFolder.has_room_to_save(self) -> Bool {
  claim io.Folder.lock never called
  claim before durable.save(_, name, _) { name != ledger_file }

  var has_room = true
  durable.save(@top, trial_file, @ledger_bytes()) catch e {
    has_room = e is not io.Error { reason: :full, .. }
  }

  @top.remove(trial_file, durable: false) catch _ {}
  has_room
}
