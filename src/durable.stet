// Saving a file as `io.Folder.save` does, but with the true reason for every failure. That call
// gives `:other` if its last step fails, so a lack of room there would look like a failing disk.
import file_changes { PendingFile, SaveOptions }
import io
import system { Disk, FsError, Overwrite }

pub fn save(folder: io.Folder, name: Str, contents: [u8], overwrite: Overwrite = :writable) {
  // The contents are synced before they get the name, and the name is before this returns.
  claim before PendingFile.commit_unsynced(_) {
    Disk.write_at returned :done
      and (after Disk.write_at returned _ { Disk.sync_yielding returned :done })
  }

  claim if succeeds {
    PendingFile.commit_unsynced returned _
      and (after PendingFile.commit_unsynced returned _ {
        Disk.sync_yielding returned :done | :failed(:invalid)
      })
  }

  options = SaveOptions { mode: 0o666, overwrite }
  file_changes.with_uncommitted_file_in(folder, name, options, draft => {
    if Disk.write_at(draft.file, 0, contents) is :failed(reason) { fail folder.error(name, reason) }
    if sync(draft.file) is :failed(reason) { fail folder.error(name, reason) }
    draft.commit_unsynced()
  })

  sync_names(folder) catch reason { fail folder.error(name, reason) }
}

// After a sync fails, so does every later one through its handle, so this opens its own.
fn sync_names(folder: io.Folder) {
  handle = match take Disk.open(folder.handle.below([]), :read, :default) {
    :ok(opened) => opened
    :failed(reason) => fail reason
  }

  synced = sync(handle.id())
  _ = Disk.close(handle)

  // A disk that can't sync folders at all says `:invalid`.
  if synced is :failed(reason) and reason is not :invalid { fail reason }
}

type Synced = done | failed(FsError)

fn sync(file: system.FileId) -> Synced {
  match Disk.sync_yielding(file, true) {
    :done => :done
    :failed(reason) => :failed(reason)
    else => :failed(:other)
  }
}
