import file_details
import system { FakeDisk }

with Fs, Disk, FileInfo, FileControl = FakeDisk.new()

// Each of the backup's folders has a mode of its own.
fn restore_missing(given: Str, source: Str, path: Str) {
  Fs.files["backups/Monday/a/b/c/x"] = [1]
  for (folder, mode) in [("a", 0o701), ("a/b", 0o702), ("a/b/c", 0o703)] {
    file_details.chmod(system.any_path("backups/Monday/{folder}"), mode)
  }

  io.make_folders("live")
  root = io.Folder.open_to_read("backups")
  :version(wanted) = look(root, "Monday/{source}") else panic("the test made it")
  site = Site.open(io.Folder.open_to_edit("live"), "aside", given.words().map(moves.parse))
  site.restore(root, Job { path, planned: :nothing, backup: "Monday", source, wanted })
  expect look(site.live, path) == :version(wanted)
  expect source == path or not site.live.exists(source)
}

fn modes(folders: [Str]) -> List<Int> {
  live = io.Folder.open_to_read("live")
  folders.filter_map(folder => file_details.metadata_in(live, folder)?.mode)
}

test "a folder takes after the one that was given its name" {
  restore_missing("a/b=d d=a/e", "a/b/c/x", "a/e/c/x")
  expect modes(["a", "a/e", "a/e/c"]) == [0o701, 0o702, 0o703]
}

test "a folder whose contents went into one inside it is the counterpart of both" {
  restore_missing("a=a/2019", "a/b/c/x", "a/2019/b/c/x")
  expect modes(["a", "a/2019", "a/2019/b", "a/2019/b/c"]) == [0o701, 0o701, 0o702, 0o703]
}

test "a folder that the backup doesn't have takes after the one that the copy is in" {
  restore_missing("a/b=d/e", "a/b/c/x", "d/e/c/x")
  expect modes(["d", "d/e", "d/e/c"]) == [0o703, 0o702, 0o703]
}

test "the moves have no bearing on the folders of a file that isn't followed" {
  restore_missing("a/b=a", "a/b/c/x", "a/b/c/x")
  expect modes(["a", "a/b", "a/b/c"]) == [0o701, 0o702, 0o703]
}
