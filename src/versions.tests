import system { FakeDisk }

with Fs, Disk, FileInfo, FileControl = FakeDisk.new()

fn version_of(name: Str, search: Search) -> Version? {
  folder = io.Folder.open_to_read(".")
  read(folder, name, try folder.stat(name), search)
}

fn signs_in(contents: [u8], search: Search) -> List<Sign>? {
  io.save("file", contents)
  version_of("file", search)?.signs
}

test "only the signs that were asked for are reported" {
  every_sign = Search { emptied: true, zeroed: true, markers: ["OOPS", "null"] }
  expect signs_in("", every_sign) == [:emptied]
  expect signs_in([0, 0], every_sign) == [:zeroed]
  expect signs_in([0, 1, 0], every_sign) == []
  expect signs_in("a null b", every_sign) == [:contains("null")]
  expect signs_in("", Search {}) == []
  expect signs_in([0, 0], Search {}) == []
}

test "how a file is cut into pieces makes no difference" (pieces: List<List<Bool>>) {
  search = Search { markers: ["ab", "abba"] }
  texts = pieces.map(piece => piece.map(is_a => if is_a { "a" } else { "b" }).join(""))
  whole = texts.join("")
  var inspection = Inspection {}
  for text in texts { inspection.add(text, search) }
  expected = search.markers.filter(marker => whole.contains(marker))
  expect inspection.signs(search) == expected.map(marker => Sign.contains(marker))
  expect inspection.hash.digest() == sha256.sha256(whole)
}

test "a link is read and not followed, and a folder has no version" {
  file_details.make_symlink("elsewhere", "link")
  io.make_folders("folder")
  expect version_of("link", Search {})?.contents == link_contents("elsewhere")
  expect version_of("folder", Search {}) is none
}

test "a file is only zeroed if every piece is" (pieces: List<List<Bool>>) {
  search = Search { zeroed: true }
  var inspection = Inspection {}
  for piece in pieces {
    inspection.add(piece.map(is_set => if is_set { u8(1) } else { 0 }), search)
  }

  whole = pieces.join([])
  expect inspection.signs(search).has(:zeroed) == (not whole.is_empty() and not whole.has(true))
}
