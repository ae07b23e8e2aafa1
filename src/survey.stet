// Finds out what the backups and the live folder hold at every path. It only reads.
import io
import system
import ./history { Found }
import ./periods { Period }
import ./versions { Search }

// `unlisted` has the folders in it that couldn't be read.
type Tree { folder: io.Folder, unlisted: Set<Text> }

// Each path has a stat for each tree, up to the last tree that has the path.
pub type Survey {
  trees: List<Tree> = [],
  stats: Map<Text, List<system.Stat?>> = Map(),
  pub readonly problems: List<io.Error> = [],
}

pub fn Survey.new() -> Survey { Survey {} }

// The trees' folders, in the order that they were added.
pub spec fn Survey.names(self) -> [Text] { @trees.map(tree => tree.folder.name) }

// Returns "a" for "a/b", and none for "a".
pub fn folder_above(path: Str) -> Str? {
  (folder, name) = path.cut_last('/')
  if name is none { none } else { folder }
}

spec fn is_within(stat: system.Stat, period: Period) -> Bool {
  period.start <= stat.modified.seconds < period.end
}

// Lists a tree, and returns whether anything in it was modified during `period`.
pub fn Survey.add_tree(
  edit self,
  take folder: io.Folder,
  period: Period,
  is_ignored: fn(Str) -> Bool,
) -> Bool {
  claim if succeeds { @names() == (old self).names() + [folder.name] }
  claim if succeeds {
    any io.Folder.walk(walked, start, _, _) returned listed {
      walked.name == folder.name
        and start == ""
        and any io.Folder.stat(of, path) returned some(own) {
          of.name == folder.name
            and path == ""
            and result
              == (is_within(own, period) or any entry in listed {
                not is_ignored(entry.name) and is_within(entry.stat, period)
              })
        }
    }
  }

  var unlisted = Set<Text>(), problems = List<io.Error>()
  entries = folder.walk(enter: path => not is_ignored(path), on_failure: (path, failure) => {
    unlisted.add(path)
    problems.push(failure)
  })

  var was_modified = false
  for at, entry in entries {
    invariant was_modified
      == any done in entries[..at] { not is_ignored(done.name) and is_within(done.stat, period) }

    if is_ignored(entry.name) { continue }
    if period.era_of_second(entry.stat.modified.seconds) is :during { was_modified = true }
    edit stats = @stats.get_or_insert(entry.name, [])
    stats.grow_to(@trees.size, none)
    stats.push(entry.stat)
  }

  top = folder.stat() else fail folder.error("", :missing)
  @problems.append(problems)
  @trees.push(Tree { folder, unlisted })
  was_modified or period.era_of_second(top.modified.seconds) is :during
}

// Returns each path at which some tree has a file or a link, in order.
pub fn Survey.paths(self) -> List<Text> { @paths_in_first(@trees.size) }

pub fn Survey.paths_in_first(self, trees: Size) -> List<Text> {
  var paths = List<Text>()
  for path, stats in @stats {
    if stats.first_items(trees).any(stat => stat?.kind is some(:file | :link)) { paths.push(path) }
  }

  paths.sort()
  paths
}

fn Survey.stat(self, path: Str, tree: Size) -> system.Stat? {
  stats = try @stats.get(path)
  try stats.get(tree)
}

// Says why a tree's listing lacks the path, going by the nearest name above it that's listed.
fn Survey.explain_absence(self, path: Str, tree: Size) -> Found {
  var below = path
  while folder_above(below) is some(above) {
    if @trees[tree].unlisted.has(above) { return :unlisted }
    if @stat(above, tree) is some(stat) {
      return if stat.kind is :folder { :nothing } else { :obstacle }
    }

    below = above
  }

  :nothing
}

// Returns the folders that couldn't be read in each tree.
pub fn Survey.unlisted(self) -> List<List<Text>> {
  claim result.size == @names().size

  @trees.map(tree => tree.unlisted.keys())
}

// Whether the tree is known to have nothing of any kind at the path.
pub fn Survey.lacks(self, path: Str, tree: Size) -> Bool {
  @stat(path, tree) is none and @explain_absence(path, tree) is not :unlisted
}

// `found` has an item for each tree, in the order that they were added.
pub data Findings { found: List<Found> = [], problems: List<io.Error> = [] }

pub fn Survey.examine(self, path: Str, search: Search) -> Findings {
  claim result.found.size == @names().size

  var findings = Findings {}
  for at, tree in @trees {
    stat = @stat(path, at) else {
      findings.found.push(@explain_absence(path, at))
      continue
    }

    // Backups often share an unchanged file by a hard link, and it's only read once.
    if at > 0 and @stat(path, at - 1) == stat {
      findings.found.push(findings.found[at - 1])
      continue
    }

    version = versions.read(tree.folder, path, stat, search) catch failure {
      findings.found.push(:unreadable)
      findings.problems.push(failure)
      continue
    }

    findings.found.push(if version is some(one) { :version(one) } else { :obstacle })
  }

  findings
}
