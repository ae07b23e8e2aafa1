// Guesses at moves, from missing files whose contents have turned up under other names.
import ./history { Contents, Found }
import ./paths { folders_above }
import ./plans { Item, Plan }

// `option` is what to give --moved.
pub data Suggestion { option: Text, files: Size }

fn is_lacking(found: Found) -> Bool { found is :nothing | :obstacle }

// Returns the contents of a missing file's last readable copy, and that backup's position.
fn last_copy(plan: Plan, item: Item) -> (Contents, Size)? {
  if not is_lacking(item.live) or plan.decision(item) is :leave(:deleted_before) { return none }
  for at in reverse 0..plan.backups.size {
    if item.copy_in(at) is :version(held) { return (held.contents, at) }
  }

  none
}

// The missing files that have the same last copy, and the live files that match them. Thousands of
// files may be alike, so the matches are never listed pair by pair.
data Alike { missing: List<Text> = [], live_count: Size = 0 }

// Returns each missing path and live path that match each other, and nothing else.
fn pairs(plan: Plan) -> List<(Text, Text)> {
  var by_contents = Map<Contents, Map<Size, Alike>>()
  for item in plan.items {
    (contents, backup) = last_copy(plan, item) else continue
    by_contents
      .get_or_insert(contents, Map())
      .get_or_insert(backup, Alike {}).missing
      .push(item.path)
  }

  var candidates = List<(Contents, Size, Text)>()
  for item in plan.items {
    :version(live) = item.live else continue
    edit by_backup = by_contents.get(live.contents) else continue
    matched = by_backup.keys().filter(backup => is_lacking(item.copy_in(backup)))
    for backup in matched { by_backup[backup].live_count += 1 }
    if matched is [backup] { candidates.push((live.contents, backup, item.path)) }
  }

  candidates.filter_map(((contents, backup, path)) => {
    alike = by_contents[contents][backup]
    if alike.missing is [missing] and alike.live_count == 1 { (missing, path) } else { none }
  })
}

// Returns the folders that have a live file below them.
fn folders_in_use(plan: Plan) -> Set<Text> {
  var folders = Set<Text>()
  for item in plan.items {
    if not item.live.is_file() { continue }
    for above in folders_above(item.path) {
      if folders.has(above) { break }
      folders.add(above)
    }
  }

  folders
}

fn widest_move(missing: Str, live: Str, in_use: Set<Text>) -> Text {
  var from = missing, to = live
  while from.cut_last('/') is (from_folder, some(from_name))
      and to.cut_last('/') is (to_folder, some(to_name))
      and from_name == to_name
      and not in_use.has(from_folder) {
    from = from_folder
    to = to_folder
  }

  "{from}={to}"
}

pub fn suggest(plan: Plan) -> List<Suggestion> {
  matched = pairs(plan)
  if matched.is_empty() { return [] }

  in_use = folders_in_use(plan)
  var counts = Map<Text, Size>()
  for (missing, live) in matched {
    counts.get_or_insert(widest_move(missing, live, in_use), 0) += 1
  }

  counts.map((option, files) => Suggestion { option, files }).sorted_by(one => one.option[..])
}
