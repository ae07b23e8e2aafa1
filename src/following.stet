// Joins the paths that the moves give one name into one file, with one history.
import ./history { Found }
import ./moves { Move }
import ./paths { is_among, is_at_or_below }
import ./plans { Item, NotFollowed }
import ./survey { Unlisted }

fn is_same_contents(found: Found, other: Found) -> Bool {
  found is :version(one) and other is :version(two) and one.contents == two.contents
}

// Returns the name whose finding in this backup stands for the file's. `own` is the new name.
fn name_that_counts(own: Item, names: [Item], backup: Size) -> read Item {
  if own.copy_in(backup).is_file() { return own }
  names.first_where(name => name.copy_in(backup).is_file()) else own
}

// Says that `held` is what this backup has at `path`, which is one of the names, and that any file
// under another of them has the same contents. It may also say that the backup can't be read there.
spec fn stands_for(held: Found, path: Str, names: [Item], backup: Size) -> Bool {
  any name in names {
    name.path == path and (name.copy_in(backup) == held or held is :unlisted)
  }
    and every name in names {
      if name.copy_in(backup).is_file() {
        held.is_file() and (name.path == path or is_same_contents(held, name.copy_in(backup)))
      }
    }
}

// Says that the file's history is made of its names', and that it's only live under the new one.
spec fn is_made_of(file: Item, names: [Item], backups: Size) -> Bool {
  file.choice is none
    and any own in names { own.path == file.path and own.live == file.live }
    and every name in names { name.path == file.path or not name.live.is_file() }
    and every at in 0..backups { stands_for(file.copy_in(at), file.path_in(at), names, at) }
}

// Whether each backup, and the live folder, can't be read at one of a file's old names.
data Hidden { in_backups: List<Bool>, in_live: Bool }

fn all_destinations(folders: [Text], made: [Move]) -> List<Text> {
  folders.flat_map(folder => moves.destinations(folder, made))
}

// A folder that can't be read may hide a file under a name that no scan saw, as between two moves.
// Returns the places that the moves take such files to.
fn after_moves(unlisted: Unlisted, made: [Move]) -> Unlisted {
  Unlisted {
    backups: unlisted.backups.map(folders => all_destinations(folders, made)),
    live: all_destinations(unlisted.live, made),
  }
}

fn hidden_at(new_name: Str, places: Unlisted) -> Hidden {
  Hidden {
    in_backups: places.backups.map(folders => folders.any(one => is_at_or_below(new_name, one))),
    in_live: places.live.any(one => is_at_or_below(new_name, one)),
  }
}

// `names` has an item for each path that ends up as `new_name`, in order. Returns none if they may
// be different files.
fn join(new_name: Str, names: [Item], hidden: Hidden) -> Item? {
  claim if result is some(file) {
    file.path == new_name and is_made_of(file, names, hidden.in_backups.size)
  }

  own = try names.first_where(name => name.path == new_name)  // Or else the moves rename it too.
  if names.any(name => name.path != new_name and (name.live.is_file() or name.live is :unlisted)) {
    return none
  }

  // If the new name can't be read, that may be all that's hidden, and the file is left anyway.
  if hidden.in_live and own.live is not :unlisted { return none }

  var copies = List<Found>(), old_names = List<Text?>()
  for at, is_hidden in hidden.in_backups {
    invariant copies.size == at and old_names.size == at
    invariant every done in 0..at {
      stands_for(copies[done], old_names[done] else new_name, names, done)
    }

    counted = name_that_counts(own, names, at)
    found = counted.copy_in(at)
    for name in names {
      other = name.copy_in(at)
      if name.path != counted.path and other.is_file() and not is_same_contents(found, other) {
        return none
      }
    }

    copies.push(if is_hidden and not found.is_file() { :unlisted } else { found })
    old_names.push(if counted.path == new_name { none } else { counted.path })
  }

  Item.of(new_name, copies, own.live, old_names)
}

fn was_seen(item: Item) -> Bool {
  item.live.is_file() or item.changes.any(change => change.found.is_file())
}

// Returns the old names to tell a person about. A live file with no other name just didn't move.
fn to_list(seen: [Item], new_name: Str, was_new_name_seen: Bool) -> List<NotFollowed> {
  if seen is [only] and only.live.is_file() and not was_new_name_seen { return [] }
  seen.filter(item => item.path != new_name).map(item => NotFollowed { path: item.path, new_name })
}

// Says that the file is made of all the paths that the moves lead to its name, and of no others.
spec fn is_joined(file: Item, found: [Item], made: [Move], backups: Size) -> Bool {
  is_made_of(file, found.filter(item => moves.new_name(item.path, made) == file.path), backups)
}

// Says that the moves leave the file's name as it is, and lead no other item's path to it.
spec fn is_alone(file: Item, items: [Item], made: [Move]) -> Bool {
  moves.new_name(file.path, made) == file.path and every other in items {
    if moves.new_name(other.path, made) == file.path { other.path == file.path }
  }
}

// Says that a file which was seen has its own item, is part of a followed one, or is moved in among
// the backups.
spec fn is_accounted_for(
  item: Item,
  items: [Item],
  found: [Item],
  made: [Move],
  backups: Size,
  nested_backups: Text?,
) -> Bool {
  name = moves.new_name(item.path, made)
  not was_seen(item)
    or is_among(name, nested_backups)
    or items.has(item)
    or any file in items { file.path == name and is_joined(file, found, made, backups) }
}

// What holds of the items so far isn't undone by those that end up with another name.
proof fn adding_a_group(
  before: [Item],
  added: [Item],
  name: Str,
  found: [Item],
  made: [Move],
  backups: Size,
  nested_backups: Text?,
) {
  require every file in before { moves.new_name(file.path, made) != name }
  require every file in added { moves.new_name(file.path, made) == name }
  claim every file in before {
    if is_alone(file, before, made) { is_alone(file, before + added, made) }
  }

  claim every file in added {
    if is_alone(file, added, made) { is_alone(file, before + added, made) }
  }

  claim every item in found {
    if is_accounted_for(item, before, found, made, backups, nested_backups)
        or is_accounted_for(item, added, found, made, backups, nested_backups) {
      is_accounted_for(item, before + added, found, made, backups, nested_backups)
    }
  }
}

pub data Followed { items: List<Item> = [], not_followed: List<NotFollowed> = [] }

// `found` has an item for each path at which a file was seen, and for its new name, in order.
pub fn follow(
  take found: List<Item>,
  made: [Move],
  unlisted: Unlisted,
  nested_backups: Text?,
) -> Followed {
  spec backups = unlisted.backups.size
  claim if made.is_empty() { result.items == old found }

  // No file has what was found at a path that the moves don't lead to it from.
  claim every file in result.items {
    (old found).has(file) or is_joined(file, old found, made, backups)
  }

  // A followed file has no item under an old name, so nothing can be restored there.
  claim every file in result.items { (old found).has(file) or is_alone(file, result.items, made) }

  // No file is lost.
  claim every item in old found {
    is_accounted_for(item, result.items, old found, made, backups, nested_backups)
  }

  if made.is_empty() { return Followed { items: found } }

  hiding_places = after_moves(unlisted, made)
  seen_paths = Set.of(found.filter_map(item => if was_seen(item) { item.path } else { none }))
  groups = found.group_by(item => moves.new_name(item.path, made))
  var followed = Followed {}
  for new_name, names in groups {
    // Each item so far is from a group that's done, and is the only one from it if it was joined.
    invariant every file in followed.items { not _rest.has(moves.new_name(file.path, made)) }
    invariant every file in followed.items {
      found.has(file) or is_alone(file, followed.items, made)
    }

    invariant every item in found {
      _rest.has(moves.new_name(item.path, made))
        or is_accounted_for(item, followed.items, found, made, backups, nested_backups)
    }

    prove every item in names {
      found.has(item) and moves.new_name(item.path, made) == new_name
    }

    prove every item in found {
      if moves.new_name(item.path, made) == new_name { names.has(item) }
    }

    seen = names.filter(was_seen)
    if seen.is_empty() { continue }
    added: List<Item> = match join(new_name, names, hidden_at(new_name, hiding_places)) {
      // Scans would have ignored it if it had always been among the backups.
      some(file) => if is_among(new_name, nested_backups) { [] } else { [file] }
      none => {
        followed.not_followed.append(to_list(seen, new_name, seen_paths.has(new_name)))
        seen
      }
    }

    prove every file in added { moves.new_name(file.path, made) == new_name }
    prove every file in added { found.has(file) or is_alone(file, added, made) }
    prove every item in names {
      is_accounted_for(item, added, found, made, backups, nested_backups)
    }

    proof adding_a_group(followed.items, added, new_name, found, made, backups, nested_backups)
    followed.items.append(added)
  }

  followed.items.sort_by(item => item.path[..])
  followed.not_followed.sort_by(file => file.path[..])
  followed
}
