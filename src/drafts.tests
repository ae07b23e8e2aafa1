import system { FakeDisk }

fn disk() -> FakeDisk {
  var fake = FakeDisk.new()
  for path in ["backup/d/x", "live/other", "work/draft"] { fake.files[path] = copy path.bytes }
  fake
}

with Fs, Disk, FileInfo, FileControl = disk()

fn with_places<E>(f: fn(Places) fails E) {
  backup = io.Folder.open_to_read("backup")
  live = io.Folder.open_to_edit("live")
  workspace = io.Folder.open_to_edit("work")
  f(Places { backup, live, workspace })
}

fn version_in(folder: io.Folder, path: Str) -> Version {
  stat = folder.stat(path) else panic("the test made it")
  versions.read(folder, path, stat, Search {}) else panic("it's a file or a link")
}

fn draft_mode() -> Int? { file_details.metadata("work/draft", follow: false)?.mode }

test "a draft has the backup's contents and time, and the live file's mode if there is one" {
  file_details.chmod("backup/d/x", 0o754)
  file_details.set_metadata(
    io.Folder.open_to_edit("backup"),
    "d/x",
    modified: system.FileTime.from_seconds(5),
  )
  with_places(places => {
    wanted = version_in(places.backup, "d/x")
    _ = prepare_version(places, "d/x", "d/x", wanted)
    expect version_in(places.workspace, name) == wanted
    expect draft_mode() == 0o754

    places.live.make_folders("d")
    places.live.save("d/x", "", mode: 0o640)
    _ = prepare_version(places, "d/x", "d/x", wanted)
    expect draft_mode() == 0o640
  })
}

test "a link is copied as a link" {
  file_details.make_symlink("../elsewhere", "backup/link")
  with_places(places => {
    wanted = version_in(places.backup, "link")
    _ = prepare_version(places, "link", "moved", wanted)
    expect version_in(places.workspace, name) == wanted
  })
}

test "a backup that has changed is refused" {
  with_places(places => {
    wanted = version_in(places.backup, "d/x")
    io.save("backup/d/x", "backup/d/y")
    expect prepare_version(places, "d/x", "d/x", wanted) fails error.Error { .. }
  })
}

test "a folder keeps others out as the backup's does, and lets its owner write" {
  file_details.chmod("backup/d", 0o2550)
  with_places(places => prepare_folder(places, "d"))
  expect draft_mode() == 0o2750
}
