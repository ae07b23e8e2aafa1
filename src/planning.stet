// Makes a plan from the live folder and its backups. It only reads.
import codec
import cores
import io
import zone
import ./backups { Completeness, Dated, Listing, is_named }
import ./following
import ./history { Accident, Backup }
import ./moves { Move }
import ./paths { is_among }
import ./periods { Period }
import ./plans { Item, Plan }
import ./restoring { workspace_prefix }
import ./survey { Scan, Survey }
import ./versions { Search }

// What the options ask for. `skip` has patterns for the names of backups, and `local` is the zone
// that those names are in.
pub data Request {
  accident: Accident,
  search: Search,
  completeness: Completeness,
  skip: List<Text>,
  moves: List<Move>,
  local: zone.Zone,
}

// The folder of backups. `nested_at` is its path in the live folder, if it's there.
data Root { folder: read io.Folder, skipped: [Dated], nested_at: Text? }

// `problems` says what couldn't be read.
pub data Planned { plan: Plan, problems: List<io.Error> }

fn is_ignored(path: Str, nested_backups: Text?) -> Bool {
  path.starts_with(workspace_prefix) or is_among(path, nested_backups)
}

fn new_workspace_name(local: zone.Zone) -> Text {
  "{workspace_prefix}{local.format("%F", Clock.now())}-{codec.hex(Random.bytes(6))}"
}

// Says what the name and the options alone settle about how a backup is listed.
spec fn is_listed(backup: Backup, dated: Dated, request: Request, skipped: [Dated]) -> Bool {
  (period, completeness) = (request.accident.period, request.completeness)
  backup.name == dated.name
    and (backup.taken is :after) == (dated.taken.start >= period.end)
    and (backup.taken is not :before or dated.taken.end <= period.start)
    and backup.is_complete
      == (is_named(dated.name, completeness.complete)
        and not is_named(dated.name, completeness.incomplete))
    and backup.is_named_incomplete == is_named(dated.name, completeness.incomplete)
    and backup.may_precede_skipped == backups.leaves_room(dated, skipped, period)
}

// Lists a backup's files, and says how it counts as evidence.
fn add_backup(edit scan: Scan, root: Root, backup: Dated, request: Request) -> Backup {
  claim if succeeds { is_listed(result, backup, request, root.skipped) }
  claim if succeeds {
    scan.backup_names() == (old scan).backup_names() + [root.folder.name_of(backup.name)]
  }

  claim if succeeds {
    any Scan.add_backup(folder: scanned, period: accident) returned was_modified {
      scanned.name == root.folder.name_of(backup.name)
        and accident == request.accident.period
        and (result.taken is :before) == (backup.taken.end <= accident.start and not was_modified)
    }
  }

  period = request.accident.period
  folder = root.folder.subfolder(backup.name)
  ran_into_accident = scan.add_backup(folder, period, path => is_ignored(path, root.nested_at))

  // A name only says when the backup began, and it may have been running when the accident did.
  named = period.era_of(backup.taken)
  Backup {
    name: backup.name,
    taken: if named is :before and ran_into_accident { :during } else { named },
    is_complete: request.completeness.is_complete(backup.name),
    is_named_incomplete: request.completeness.is_named_incomplete(backup.name),
    may_precede_skipped: backups.may_precede(backup, root.skipped, period),
  }
}

// Says that `add_backup` described the backup so, for this accident.
spec fn was_added(described: Backup, dated: Dated, period: Period) -> Bool {
  any add_backup(backup: scanned, request: given) returned listed {
    scanned == dated and given.accident.period == period and listed == described
  }
}

// Says that the item holds what was found at its path.
spec fn is_as_found(item: Item, search: Search) -> Bool {
  item.choice is none
    and any Survey.examine(_, path, sought) returned findings {
      path == item.path
        and sought == search
        and findings.live == item.live
        and item.holds(findings.copies)
        and every at in 0..findings.copies.size { item.old_name_in(at) is none }
    }
}

fn examine_path(trees: Survey, path: Str, search: Search) -> (Item, List<io.Error>) {
  claim result.0.path == path and is_as_found(result.0, search)

  findings = trees.examine(path, search)
  (Item.of(path, findings.copies, findings.live), findings.problems)
}

// Returns an item for each of the paths, and adds what couldn't be read to `problems`.
fn examine_all(
  trees: Survey,
  paths: [Text],
  search: Search,
  edit problems: List<io.Error>,
) -> List<Item> {
  claim result.size == paths.size
  claim every at, item in result { item.path == paths[at] and is_as_found(item, search) }

  examined = cores.map(paths, path => examine_path(trees, path, search))
  spec all = examined

  var items = List<Item>()
  for at, (item, unread) in take examined {
    invariant items.size == at and every done in 0..at { items[done] == all[done].0 }

    items.push(item)
    problems.append(unread)
  }

  items
}

// A mistyped move would otherwise restore files to the wrong place. One slip can spoil several
// moves, so each is named.
fn check_moves(trees: Survey, made: [Move], nested_backups: Text?) {
  if made.is_empty() { return }

  var faults = List<(Text, Text)>()
  for move in moves.without_effect(made, trees.paths_in_backups()) {
    faults.push((move.given, "renames no backup's file"))
  }

  for at, move in made {
    end = moves.new_name(move.to, made[at + 1..])
    if is_ignored(end, nested_backups) {
      faults.push((move.given, "leads to {end}, which scans ignore"))
    } else if trees.live_lacks(end) {
      faults.push((move.given, "leads to {end}, which isn't in the live folder"))
    }
  }

  if not faults.is_empty() { fail moves.refusal(faults) }
}

// Returns each path at which some tree has a file, and its new name, in order.
fn paths_to_examine(trees: Survey, made: [Move]) -> List<Text> {
  claim any Survey.paths(_) returned listed {
    every path in listed { result.has(path) } and if made.is_empty() { result == listed }
  }

  listed = trees.paths()
  if made.is_empty() { return listed }

  var paths = listed + listed.map(path => moves.new_name(path, made))
  paths.sort()
  paths.dedup()
  paths
}

pub fn make_plan(live: Path, backups_root: Path, request: Request) -> Planned {
  claim never uses files except [files.read, io.Folder.lock]
  claim if succeeds { result.plan.accident == request.accident }

  // The plan has the dated folders that aren't skipped in order, each as `add_backup` described it.
  claim if succeeds {
    any backups.list(skip: patterns, local: zone_used) returned found {
      patterns == request.skip
        and zone_used == request.local
        and result.plan.skipped == found.skipped.map(backup => backup.name)
        and result.plan.backups.size == found.used.size
        and every at, backup in found.used {
          is_listed(result.plan.backups[at], backup, request, found.skipped)
            and was_added(result.plan.backups[at], backup, request.accident.period)
        }
    }
  }

  // A skipped backup isn't scanned. Nor is it among the plan's, which are all that `apply` can use.
  claim before io.Folder.subfolder(_, name) { not is_named(name, request.skip) }
  claim if succeeds {
    every backup in result.plan.backups { not is_named(backup.name, request.skip) }
  }

  // Once a backup is listed as after the accident, so is every later one.
  claim if succeeds {
    every at, backup in result.plan.backups {
      if backup.taken is :after {
        every later in result.plan.backups[at..] { later.taken is :after }
      }
    }
  }

  // The trees that are examined are the backups' folders, in that order, and the live folder.
  claim before examine_all(trees: examined) {
    any backups.list(root: top) returned found {
      examined.backup_names().size == found.used.size
        and every at, backup in found.used {
          examined.backup_names()[at] == top.name_of(backup.name)
        }
        and any io.Folder.open_to_read(path) returned opened {
          path == live and examined.live_name() == opened.name
        }
    }
  }

  // Each path is examined, and the plan has what following these moves makes of the findings.
  claim if succeeds {
    result.plan.moves == request.moves
      and any following.follow(found, given, unlisted, _) returned followed {
        given == request.moves
          and unlisted.backups.size == result.plan.backups.size
          and result.plan.items == followed.items
          and every item in found { is_as_found(item, request.search) }
          and any Survey.paths(_) returned listed {
            every path in listed {
              any item in found { item.path == path }
            }
          }
      }
  }

  // With no moves, there's an item for each path, and it holds what was found there in each tree.
  claim if succeeds and request.moves.is_empty() {
    any Survey.paths(_) returned listed {
      result.plan.items.size == listed.size and every at, item in result.plan.items {
        item.path == listed[at] and is_as_found(item, request.search)
      }
    }
  }

  (period, completeness) = (request.accident.period, request.completeness)
  live_folder = io.Folder.open_to_read(live)
  _lock = live_folder.lock(shared: true)  // While a plan is applied, files are briefly missing.
  folder = io.Folder.open_to_read(backups_root)
  Listing { used, skipped } = backups.list(folder, request.skip, request.local)
  backups.check_matches(completeness.complete + completeness.incomplete, used + skipped)
  root = Root { folder, skipped, nested_at: backups.path_below(live, backups_root) }
  backups.check_outside(live, "the live folder", backups_root)

  var scan = Scan.new(), described = List<Backup>()
  for at, backup in used {
    invariant described.size == at and scan.backup_names().size == at
    invariant every done in 0..at { scan.backup_names()[done] == folder.name_of(used[done].name) }
    invariant every done in 0..at { is_listed(described[done], used[done], request, skipped) }
    invariant every done in 0..at { was_added(described[done], used[done], period) }

    described.push(add_backup(edit scan, root, backup, request))
  }

  trees = scan.finish(live_folder, period, path => is_ignored(path, root.nested_at))
  check_moves(trees, request.moves, root.nested_at)
  var problems = copy trees.problems
  found = examine_all(trees, paths_to_examine(trees, request.moves), request.search, edit problems)
  followed = following.follow(found, request.moves, trees.unlisted(), root.nested_at)
  Planned {
    plan: Plan {
      live_folder: io.real_path(live),
      workspace: new_workspace_name(request.local),
      accident: request.accident,
      backups: described,
      items: followed.items,
      moves: request.moves,
      not_followed: followed.not_followed,
      skipped: skipped.map(backup => backup.name),
    },
    problems,
  }
}
