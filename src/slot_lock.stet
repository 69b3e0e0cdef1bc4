// How a slot shows that it's held: by a lock on the first byte of its file.
//
// An export inherits a handle on that file, and can release whatever the handle has locked. So a
// second handle, which it never gets, locks the byte too.
import io
import ./byte_lock

// `lent` is for the export's processes. It keeps the slot while they outlive this one.
pub type SlotLock { kept: io.File, pub readonly lent: io.File }

// Returns none if the file's flock is held elsewhere for all of `wait`.
pub fn acquire(folder: io.Folder, name: Str, wait: Duration) -> SlotLock? {
  lock = SlotLock { kept: folder.open(name), lent: folder.open(name) }

  // The byte's locks are shared, so it takes this to keep out a second owner. It also keeps the
  // slot for a dying export whose `turns` was killed, if that export has released its byte lock.
  lock.lent.lock(wait) catch io.Error { reason: :busy, .. } { return none }
  byte_lock.set(lock.kept, :shared)
  byte_lock.set(lock.lent, :shared)
  lock
}

// Dropping a lock frees its slot too, but not while an unkillable process has a copy of `lent`.
pub fn SlotLock.release(take self) {
  @lent.unlock()
  byte_lock.set(@lent, :unlock)
}
