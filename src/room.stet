// Waiting through a full disk. A quota may hit only some users, so each waiter finds out for itself
// whether it has room, and others pass it over while it hasn't.
part of folder

const room_interval = 2s
const trial_file = ".trial"

// Call this when a write has failed for lack of room. Those behind this waiter may have none
// either, and the slot would stay empty while each found that out in its turn. So this raises an
// alarm for one `room_interval`, at which they all find out together.
pub fn SharedFolder.run_short(self, edit place: Place) {
  if not place.has_room { return }
  place.note_room(false)
  place.room_checked = machine.uptime()
  alarm = @alarm_file() catch io.Error { reason: :full, .. } { return }
  byte_lock.set(alarm, :shared)
  place.alarm = alarm
}

// No file can be made on a full disk, so the alarm is a lock on the folder of waiters.
fn SharedFolder.alarm_file(self) -> io.File {
  io.File.of(@top.subfolder("waiting").into_handle(), @top.name_of("waiting"))
}

// A lock tells the others, since a write might fail.
fn Place.note_room(edit self, has_room: Bool) {
  byte_lock.set(@file, if has_room { :unlock } else { :shared })
  @has_room = has_room
}

// Keeps the waiter awake, and finds out whether it has room if that's in doubt. Call this at least
// once in each `stamp_interval`.
pub fn SharedFolder.keep_place(self, edit place: Place) {
  is_due = machine.uptime() - place.room_checked >= room_interval.micros()
  if is_due { place.alarm = none }
  @stay_awake(edit place)
  if is_due and (not place.has_room or byte_lock.is_held(@alarm_file())) {
    place.room_checked = machine.uptime()
    place.note_room(@has_room_to_save())
  }
}

// Saves a copy of the ledger, and removes it. That needs no free slot, and no lock that a running
// export could be waiting for. Any other failure is left for a real save to report.
fn SharedFolder.has_room_to_save(self) -> Bool {
  claim io.Folder.lock never called
  claim before durable.save(_, name, _, _) { name != ledger_file }

  // Another user's trial may be there, which this one can replace but not write.
  var has_room = true
  durable.save(@top, trial_file, @ledger_bytes(), overwrite: :any_file) catch e {
    has_room = e is not io.Error { reason: :full, .. }
  }

  @top.remove(trial_file, durable: false) catch _ {}
  has_room
}
