import system { FakeDisk }

with Fs, Disk, FileInfo, FileControl = FakeDisk.new()

test "a save that has no room leaves the old file, and nothing else" {
  folder = io.Folder.open_or_create("f")
  Fs.can_sync_folders = each(true, false)
  save(folder, "name", "old")
  Fs.free_bytes = 0
  expect save(folder, "name", "new") fails io.Error { reason: :full, .. }
  expect folder.list_names() == ["name"] and folder.read_text("name") == "old"
}

test "a save outlasts a power cut" {
  save(io.Folder.open_or_create("f"), "name", "new")
  Disk.restart(each(0..10))
  expect io.read_text("f/name") == "new"
}
