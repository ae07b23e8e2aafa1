// Finds out what the backups and the live folder hold at every path. It only reads.
import io
import system
import ./history { Found }
import ./paths { folders_above }
import ./periods { Period }
import ./versions { Search }

// A backup or the live folder. `unlisted` has the folders in it that couldn't be read, and `column`
// is its position in each path's stats.
type Tree { folder: io.Folder, unlisted: Set<Text>, column: Size }

// Each path has a stat for each tree, in the order that they were listed, up to the last tree that
// has the path.
type Stats = Map<Text, List<system.Stat?>>

// A survey that's under way, and has listed some backups.
pub type Scan { backups: List<Tree> = [], stats: Stats = Map(), problems: List<io.Error> = [] }

pub type Survey {
  backups: List<Tree>,
  live: Tree,
  stats: Stats,
  pub readonly problems: List<io.Error>,
}

pub fn Scan.new() -> Scan { Scan {} }

// The backups' folders, in the order that they were added.
pub spec fn Scan.backup_names(self) -> [Text] { @backups.map(tree => tree.folder.name) }
pub spec fn Survey.backup_names(self) -> [Text] { @backups.map(tree => tree.folder.name) }
pub spec fn Survey.live_name(self) -> Text { @live.folder.name }

spec fn is_within(stat: system.Stat, period: Period) -> Bool {
  period.start <= stat.modified.seconds < period.end
}

// Lists the next tree, and returns it and whether anything in it was modified during `period`.
fn Scan.list(
  edit self,
  take folder: io.Folder,
  period: Period,
  is_ignored: fn(Str) -> Bool,
) -> (Tree, Bool) {
  claim if succeeds { result.0.folder.name == folder.name }
  claim if succeeds {
    any io.Folder.walk(walked, start, _, _) returned listed {
      walked.name == folder.name
        and start == ""
        and any io.Folder.stat(of, path) returned some(own) {
          of.name == folder.name
            and path == ""
            and result.1
              == (is_within(own, period) or any entry in listed {
                not is_ignored(entry.name) and is_within(entry.stat, period)
              })
        }
    }
  }

  var unlisted = Set<Text>(), problems = List<io.Error>()
  entries = folder.walk(enter: path => not is_ignored(path), on_failure: (path, failure) => {
    unlisted.add(path)
    problems.push(failure)
  })

  column = @backups.size
  var was_modified = false
  for at, entry in entries {
    invariant was_modified
      == any done in entries[..at] { not is_ignored(done.name) and is_within(done.stat, period) }

    if is_ignored(entry.name) { continue }
    if period.era_of_second(entry.stat.modified.seconds) is :during { was_modified = true }
    edit stats = @stats.get_or_insert(entry.name, [])
    stats.grow_to(column, none)
    stats.push(entry.stat)
  }

  top = folder.stat() else fail folder.error("", :missing)
  @problems.append(problems)
  if period.era_of_second(top.modified.seconds) is :during { was_modified = true }
  (Tree { folder, unlisted, column }, was_modified)
}

// Lists a backup, and returns whether anything in it was modified during `period`.
pub fn Scan.add_backup(
  edit self,
  take folder: io.Folder,
  period: Period,
  is_ignored: fn(Str) -> Bool,
) -> Bool {
  claim if succeeds { @backup_names() == (old self).backup_names() + [folder.name] }
  claim if succeeds {
    any Scan.list(folder: listed, period: accident) returned (_, was_modified) {
      listed.name == folder.name and accident == period and result == was_modified
    }
  }

  (tree, was_modified) = @list(folder, period, is_ignored)
  @backups.push(tree)
  was_modified
}

// Lists the live folder.
pub fn Scan.finish(
  take self,
  take folder: io.Folder,
  period: Period,
  is_ignored: fn(Str) -> Bool,
) -> Survey {
  claim if succeeds {
    result.backup_names() == (old self).backup_names() and result.live_name() == folder.name
  }

  (live, _) = @list(folder, period, is_ignored)
  Scan { backups, stats, problems } = take self
  Survey { backups, live, stats, problems }
}

fn Survey.paths_in_first(self, columns: Size) -> List<Text> {
  var paths = List<Text>()
  for path, stats in @stats {
    if stats.first_items(columns).any(stat => stat?.kind is some(:file | :link)) {
      paths.push(path)
    }
  }

  paths.sort()
  paths
}

// Returns each path at which some tree has a file or a link, in order.
pub fn Survey.paths(self) -> List<Text> { @paths_in_first(@live.column + 1) }
pub fn Survey.paths_in_backups(self) -> List<Text> { @paths_in_first(@backups.size) }

fn Survey.stat(self, path: Str, column: Size) -> system.Stat? {
  stats = try @stats.get(path)
  try stats.get(column)
}

// Says why a tree's listing lacks the path, going by the nearest name above it that's listed.
fn Survey.explain_absence(self, path: Str, tree: Tree) -> Found {
  for above in folders_above(path) {
    if tree.unlisted.has(above) { return :unlisted }
    if @stat(above, tree.column) is some(stat) {
      return if stat.kind is :folder { :nothing } else { :obstacle }
    }
  }

  :nothing
}

// Whether the live folder is known to have nothing of any kind at the path.
pub fn Survey.live_lacks(self, path: Str) -> Bool {
  @stat(path, @live.column) is none and @explain_absence(path, @live) is not :unlisted
}

// The folders that couldn't be read, in each backup and in the live folder.
pub data Unlisted { backups: List<List<Text>>, live: List<Text> }

pub fn Survey.unlisted(self) -> Unlisted {
  claim result.backups.size == @backup_names().size

  Unlisted { backups: @backups.map(tree => tree.unlisted.keys()), live: @live.unlisted.keys() }
}

// `earlier` has what was found at the path in the trees before this one.
fn Survey.find(
  self,
  path: Str,
  tree: Tree,
  earlier: [Found],
  search: Search,
  edit problems: List<io.Error>,
) -> Found {
  stat = @stat(path, tree.column) else return @explain_absence(path, tree)

  // Backups often share an unchanged file by a hard link, and it's only read once.
  if earlier.last() is some(previous) and @stat(path, earlier.size - 1) == stat { return previous }

  version = versions.read(tree.folder, path, stat, search) catch failure {
    problems.push(failure)
    return :unreadable
  }

  :version(version else return :obstacle)
}

// `copies` has an item for each backup.
pub data Findings { copies: List<Found>, live: Found, problems: List<io.Error> }

pub fn Survey.examine(self, path: Str, search: Search) -> Findings {
  claim result.copies.size == @backup_names().size

  var copies = List<Found>(), problems = List<io.Error>()
  for backup in @backups {
    found = @find(path, backup, copies, search, edit problems)
    copies.push(found)
  }

  live = @find(path, @live, copies, search, edit problems)
  Findings { copies, live, problems }
}
