// A lock on a file's first byte, as a sign that other processes can read. It takes no room on the
// disk, and asking about it takes no lock, so a process that's suspended as it asks is in nobody's
// way.
import io
import system { Disk }

pub fn set(file: io.File, mode: system.Lock) {
  if Disk.lock(file.handle, 0, 1, mode) is :failed(reason) { fail file.error(reason) }
}

// Whether any other handle has the lock.
pub fn is_held(file: io.File) -> Bool {
  match Disk.is_locked(file.handle, 0, 1) {
    :locked => true
    :unlocked => false
    :failed(reason) => fail file.error(reason)
  }
}
