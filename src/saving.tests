import system { FakeDisk }

with Fs, Disk, FileInfo, FileControl = FakeDisk.new()

test "a save starts again if a file comes or goes while it's written" {
  was_there = each(false, true)
  if was_there { io.save("winter", "old") }
  var attempts = 0
  Place.open("winter").save((edit out) => {
    attempts += 1
    if attempts == 1 and was_there { io.remove("winter") }
    if attempts == 1 and not was_there { file_changes.create("winter").add("theirs") }
    out.add("attempt {attempts}")
  })

  expect io.read_text("winter") == "attempt 2" and io.list_names(".") == ["winter"]
}

type Hindrance = no_locks | no_folder_syncs | unreadable_folder

test "a save works where there are no locks, or the folder can't be synced" {
  io.make_folders("box")
  match each(Hindrance.all) {
    :no_locks => Fs.has_flock = false
    :no_folder_syncs => Fs.can_sync_folders = false
    :unreadable_folder => file_details.chmod("box", 0o333)
  }

  for text in ["first", "second"] {
    Place.open("box/winter").save((edit out) => out.add(text))
    expect io.read_text("box/winter") == text
  }
}

test "an update takes a touch for a change, but not a chmod or a new hard link" {
  io.save("winter", archive.encode([], 1))
  update("winter", (_, edit out) => {
    file_details.chmod("winter", 0o600)
    file_details.make_hard_link("winter", "backup")
    out.add(archive.encode([], 2))
  })

  expect update("winter", (_, edit out) => {
    long_ago = system.FileTime { seconds: 1, subsecond_nanos: 0 }
    file_details.set_times("winter", long_ago, long_ago)
    out.add(archive.encode([], 3))
  }) fails io.Error { reason: :changed, .. }

  expect io.read("winter") == archive.encode([], 2)
}
