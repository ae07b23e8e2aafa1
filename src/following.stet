// Joins the paths that the moves give one name into one file, with one history.
import ./history { Found }
import ./moves { Move, is_at_or_below }
import ./plans { Item, NotFollowed }

fn is_same_contents(found: Found, other: Found) -> Bool {
  found is :version(one) and other is :version(two) and one.contents == two.contents
}

// Returns the name whose finding in this backup stands for the file's. `own` is the new name.
fn name_that_counts(own: Item, names: [Item], backup: Size) -> read Item {
  if own.copy_in(backup).is_file() { return own }
  names.first_where(name => name.copy_in(backup).is_file()) else own
}

// `names` has an item for each path that ends up as `new_name`, in order. `is_hidden` says for each
// backup, and then the live folder, whether it can't be read at an old name. Returns none if they
// may be different files.
fn join(new_name: Str, names: [Item], is_hidden: [Bool]) -> Item? {
  own = try names.first_where(name => name.path == new_name)  // Or else the moves rename it too.
  backups = is_hidden.size - 1
  if names.any(name => name.path != new_name and (name.live.is_file() or name.live is :unlisted)) {
    return none
  }

  // If the new name can't be read, that may be all that's hidden, and the file is left anyway.
  if is_hidden[backups] and own.live is not :unlisted { return none }

  var copies = List<Found>(), old_names = List<Text?>()
  for at in 0..backups {
    counted = name_that_counts(own, names, at)
    found = counted.copy_in(at)
    for name in names {
      other = name.copy_in(at)
      if name.path != counted.path and other.is_file() and not is_same_contents(found, other) {
        return none
      }
    }

    copies.push(if is_hidden[at] and not found.is_file() { :unlisted } else { found })
    old_names.push(if counted.path == new_name { none } else { counted.path })
  }

  Item.of(new_name, copies, own.live, old_names)
}

fn was_seen(item: Item) -> Bool {
  item.live.is_file() or item.changes.any(change => change.found.is_file())
}

pub fn is_among(path: Str, nested_backups: Text?) -> Bool {
  nested_backups is some(folder) and is_at_or_below(path, folder)
}

pub data Followed { items: List<Item> = [], not_followed: List<NotFollowed> = [] }

// `found` has an item for each path at which a file was seen, and for its new name, in order.
// `unlisted` has the folders that couldn't be read in each backup, and then in the live folder.
pub fn follow(
  take found: List<Item>,
  made: [Move],
  unlisted: [List<Text>],
  nested_backups: Text?,
) -> Followed {
  if made.is_empty() { return Followed { items: found } }

  // Such a folder may hide a file under a name that no scan saw, as between two moves.
  hidden = unlisted.map(folders => folders.flat_map(folder => moves.destinations(folder, made)))
  seen_paths = Set.of(found.filter_map(item => if was_seen(item) { item.path } else { none }))
  var followed = Followed {}
  for new_name, names in found.group_by(item => moves.new_name(item.path, made)) {
    seen = names.filter(was_seen)
    if seen.is_empty() { continue }
    is_hidden = hidden.map(places => places.any(place => is_at_or_below(new_name, place)))
    if join(new_name, names, is_hidden) is some(file) {
      // Scans would have ignored it if it had always been among the backups.
      if not is_among(new_name, nested_backups) { followed.items.push(file) }
      continue
    }

    has_one_name = seen.size == 1 and not seen_paths.has(new_name)
    for item in seen {
      has_not_moved = has_one_name and item.live.is_file()
      if item.path != new_name and not has_not_moved {
        followed.not_followed.push(NotFollowed { path: item.path, new_name })
      }
    }

    followed.items.append(seen)
  }

  followed.items.sort_by(item => item.path[..])
  followed.not_followed.sort_by(file => file.path[..])
  followed
}
