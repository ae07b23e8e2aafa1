import file_details
import system { FakeDisk }

with Fs, Disk, FileInfo, FileControl = FakeDisk.new()

fn period() -> Period { Period { start: 100, end: 200 } }

fn open(name: Str) -> io.Folder { io.Folder.open_to_read("./{name}") }
fn is_ignored(path: Str) -> Bool { path == "ignored" }
fn add(edit scan: Scan, name: Str) -> Bool { scan.add_backup(open(name), period(), is_ignored) }

fn survey_of(backups: [Text], live: Str) -> Survey {
  var scan = Scan.new()
  for name in backups { _ = add(edit scan, name) }
  scan.finish(open(live), period(), is_ignored)
}

// Returns what's at the path in each backup, and then in the live folder.
fn found_at(survey: Survey, path: Str) -> List<Found> {
  findings = survey.examine(path, Search {})
  findings.copies + [findings.live]
}

fn sizes(survey: Survey, path: Str) -> List<Int?> {
  found_at(survey, path).map(found => {
    if found is :version(version) { version.contents.size } else { none }
  })
}

test "each tree's version of each path is found" {
  for (path, text) in [("a/z", "1"), ("a/d/x", "22"), ("b/ignored/x", ""), ("c/z", "333")] {
    Fs.files[path] = copy text.bytes
  }

  survey = survey_of(["a", "b"], "c")
  expect survey.paths() == ["d/x", "z"]
  expect sizes(survey, "z") == [1, none, 3]
  expect found_at(survey, "d/x")[1..] == [:nothing, :nothing]
}

test "what can't be read isn't taken to be absent" {
  for path in ["a/d/e/x", "b/d/e/x", "c/d/e/x"] { Fs.files[path] = [1] }
  file_details.chmod("b/d", 0)
  file_details.chmod("c/d/e/x", 0)
  survey = survey_of(["a", "b"], "c")
  findings = survey.examine("d/e/x", Search {})
  expect findings.copies[1] == :unlisted and findings.live == :unreadable
  expect survey.problems.size == 1 and findings.problems.size == 1
}

test "a folder in a file's place, or a file in a folder's, is an obstacle" {
  for path in ["a/d/x", "b/d"] { Fs.files[path] = [1] }
  survey = survey_of(["a"], "b")
  expect found_at(survey, "d")[0] == :obstacle
  expect found_at(survey, "d/x")[1] == :obstacle
}

test "a file or a folder that was modified during the accident is noticed" {
  Fs.files["a/d/x"] = [1]
  var scan = Scan.new()
  expect not add(edit scan, "a")
  during = system.FileTime.from_seconds(150)
  file_details.set_metadata(io.Folder.open_to_edit("a"), each("", "d", "d/x"), modified: during)
  expect add(edit scan, "a")
}

test "only a hard link is taken to be the same as the copy before it" {
  for (path, text) in [("a/x", "one"), ("b/x", "two"), ("c/other", "")] {
    Fs.files[path] = copy text.bytes
  }

  file_details.make_hard_link("b/x", "c/x")
  expect io.stat("a/x")?.modified == io.stat("b/x")?.modified
  found = found_at(survey_of(["a", "b"], "c"), "x")
  expect found[0] != found[1] and found[1] == found[2]
}

test "a link is a path of its own, and isn't followed" {
  Fs.files["a/d/x"] = [1]
  file_details.make_symlink("d", "a/link")
  expect survey_of([], "a").paths() == ["d/x", "link"]
}

test "whichever call fails during a listing, no file is taken to be absent" {
  for path in ["a/d/e/x", "a/y"] { Fs.files[path] = [1] }
  Fs.failing_calls = [each(0..60)]
  survey = survey_of(["a"], "a") catch _ { return }  // Then no plan is made.
  Fs.failing_calls = []
  for path in ["d/e/x", "y"] {
    expect found_at(survey, path) is [:version(_) | :unlisted, :version(_) | :unlisted]
  }
}
