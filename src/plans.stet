// A plan is the evidence about every path. Decisions aren't saved but worked out from it, so a plan
// can't hold one that breaks the rules.
import bytes { Bytes }
import error
import io
import ./decisions { Choice, Decision }
import ./history { Accident, Backup, Found, History }
import ./moves { Move }

// What the backups hold, from the one at position `since` until the next change. `old_name` is
// the copy's path in them, if that isn't the item's.
pub data Change { since: Size, found: Found, old_name: Text? = none }

pub data Item { path: Text, changes: List<Change>, live: Found, choice: Choice? = none }

// A path that the moves rename, but that's decided under its own name.
pub data NotFollowed { path: Text, new_name: Text }

// `live_folder` is the real path of the folder that the plan was made for, and `workspace` is the
// name of the folder in it where displaced files go. `skipped` has the names of the backups that
// weren't read, in order. They aren't among `backups`, so nothing can be picked from them.
pub data Plan {
  live_folder: Text,
  workspace: Text,
  accident: Accident,
  backups: List<Backup>,
  items: List<Item>,
  moves: List<Move> = [],
  not_followed: List<NotFollowed> = [],
  skipped: List<Text> = [],
}

pub Plan is Bytes { is_saved = true }

// Says that the item gives back `copies`, which has what each backup held, oldest first.
pub spec fn Item.holds(self, copies: [Found]) -> Bool {
  every at in 0..copies.size { @copy_in(at) == copies[at] }
}

// `old_names` has an item for each backup, or is empty if no copy has another name.
pub fn Item.of(path: Str, copies: [Found], live: Found, old_names: [Text?] = []) -> Item {
  require old_names.is_empty() or old_names.size == copies.size
  claim result.path == path and result.live == live and result.choice is none
  claim result.holds(copies)
  claim every at in 0..copies.size {
    result.old_name_in(at) == if old_names.is_empty() { none } else { old_names[at] }
  }

  var changes = List<Change>()
  for at, found in copies {
    invariant every change in changes { change.since < at }

    // A new change only bears on later backups, so those so far are still given back.
    invariant every done in 0..at { found_in(changes, done) == copies[done] }
    invariant every done in 0..at {
      old_name_in(changes, done) == if old_names.is_empty() { none } else { old_names[done] }
    }

    old_name = if old_names.is_empty() { none } else { old_names[at] }
    if found != (changes.last()?.found else :nothing) or old_name != changes.last()?.old_name {
      changes.push(Change { since: at, found, old_name })
    }
  }

  Item { path, changes, live }
}

fn found_in(changes: [Change], backup: Size) -> Found {
  changes.last_where(change => change.since <= backup)?.found else :nothing
}

fn old_name_in(changes: [Change], backup: Size) -> Text? {
  changes.last_where(change => change.since <= backup)?.old_name
}

pub fn Item.copy_in(self, backup: Size) -> Found { found_in(@changes, backup) }
pub fn Item.old_name_in(self, backup: Size) -> Text? { old_name_in(@changes, backup) }
pub fn Item.path_in(self, backup: Size) -> Text { @old_name_in(backup) else @path }

pub fn Plan.history(self, item: Item) -> History {
  copies = List.filled_by(@backups.size, at => item.copy_in(at))
  History.of(@backups, copies, item.live, @accident)
}

pub fn Plan.decision(self, item: Item) -> Decision { decisions.decide(@history(item), @accident) }

pub fn Plan.source(self, item: Item) -> Size? {
  decisions.source(@history(item), @accident, item.choice)
}

pub fn Plan.waiting_count(self) -> Size {
  @items.count(item => item.choice is none and @decision(item) is :ask(_, _))
}

// The file is private because it names files that others may not be allowed to see.
pub fn Plan.save_new(self, path: Path) {
  claim never uses files except [io.save_new_private]
  claim before io.save_new_private(to, saved, _) {
    to == path and bytes.try_decode<Plan>(saved) == self
  }

  claim if succeeds { io.save_new_private returned _ }

  io.save_new_private(path, bytes.encode(self))
}

pub fn decode(saved: [u8], path: Path) -> Plan {
  claim if bytes.try_decode<Plan>(saved) is some(plan) {
    succeeds and result == plan
  } else {
    fails
  }

  bytes.try_decode<Plan>(saved) else fail error.other("{path} isn't a plan, or is damaged")
}

pub fn load(path: Path) -> Plan {
  claim if succeeds {
    any io.read(from, _) returned saved { from == path and bytes.try_decode<Plan>(saved) == result }
  }

  decode(io.read(path), path)
}

// Returns the positions of the items at or below `path`, which is "." for all of them.
pub fn Plan.select(self, path: Str) -> List<Size> {
  name = path.trim_prefix("./").trim_suffix("/")
  folder = if path is "." | "./" { "" } else { "{name}/" }
  var selected = List<Size>()
  for at, item in @items {
    if item.path == name or item.path.starts_with(folder) { selected.push(at) }
  }

  if selected.is_empty() { fail error.other("the plan has nothing at {path}") }
  selected
}
