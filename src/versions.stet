// Reads a file or a link once, to learn its digest and the signs of damage in it.
import file_details
import io
import sha256
import system
import ./history { Contents, Sign, Version }
import ./stamps { Stamp }

pub type Marker = Text where not it.is_empty(), "can't be empty"

// The signs to look for in a file's contents.
pub data Search { emptied: Bool = false, zeroed: Bool = false, markers: List<Marker> = [] }

// What's known of a file from the pieces so far. `tail` is their end, in which a marker may begin.
type Inspection {
  hash: sha256.Sha256 = sha256.Sha256.new(),
  size: Size = 0,
  is_all_zeros: Bool = true,
  markers_found: Set<Text> = Set(),
  tail: List<u8> = [],
}

fn Inspection.add(edit self, piece: [u8], search: Search) {
  @hash.add(piece)
  @size += piece.size
  @is_all_zeros = @is_all_zeros and piece.all(byte => byte == 0)
  longest = search.markers.map(marker => marker.size).max() else return
  window = @tail + piece
  for marker in search.markers {
    if window.contains(marker) { @markers_found.add(marker) }
  }

  @tail = copy window.last_items(longest - 1)
}

fn Inspection.signs(self, search: Search) -> List<Sign> {
  var signs = List<Sign>()
  if search.emptied and @size == 0 { signs.push(:emptied) }
  if search.zeroed and @size > 0 and @is_all_zeros { signs.push(:zeroed) }
  for marker in search.markers {
    if @markers_found.has(marker) { signs.push(:contains(marker)) }
  }

  signs
}

// Passes each piece of the file to `use_piece` too, so a copy is made of the very bytes that the
// digest is of.
pub fn read_file(file: io.File, search: Search, use_piece: fn([u8]) fails io.Error) -> Version {
  file.fail_if_changed(() => {
    var inspection = Inspection {}
    file.read_with(piece => {
      inspection.add(piece, search)
      use_piece(piece)
    })

    Version {
      contents: Contents { kind: :file, size: inspection.size, digest: inspection.hash.digest() },
      modified: Stamp.of(file.stat().modified),
      signs: inspection.signs(search),
    }
  })
}

pub fn link_contents(target: [u8]) -> Contents {
  Contents { kind: :link, size: target.size, digest: sha256.sha256(target) }
}

// Returns none unless `stat` is of a regular file or a symbolic link.
pub fn read(folder: io.Folder, path: Str, stat: system.Stat, search: Search) -> Version? {
  match stat.kind {
    :file => read_file(folder.open(path), search, _ => {})
    :link => Version {
      contents: link_contents(file_details.link_target_in(folder, path)),
      modified: Stamp.of(stat.modified),
    }
    else => none
  }
}
