// Makes a plan from the live folder and its backups. It only reads.
import codec
import cores
import error
import io
import zone
import ./backups { Completeness }
import ./history { Accident, Backup }
import ./plans { Item, Plan }
import ./restoring { workspace_prefix }
import ./survey { Survey }
import ./versions { Search }

// `problems` says what couldn't be read.
pub data Planned { plan: Plan, problems: List<io.Error> }

// Returns where the backups are inside the live folder, as in ".snapshots", if they're there.
fn path_below(live: Path, backups_root: Path) -> Text? {
  if io.is_same_file(live, backups_root) {
    fail error.other("the live folder can't be the folder of backups")
  }

  io.real_path(backups_root).strip_prefix("{io.real_path(live).trim_suffix("/")}/")
}

fn is_ignored(path: Str, nested_backups: Text?) -> Bool {
  path.starts_with(workspace_prefix) or nested_backups == path
}

fn new_workspace_name(local: zone.Zone) -> Text {
  "{workspace_prefix}{local.format("%F", Clock.now())}-{codec.hex(Random.bytes(6))}"
}

pub fn make_plan(
  live: Path,
  backups_root: Path,
  accident: Accident,
  search: Search,
  completeness: Completeness,
  local: zone.Zone,
) -> Planned {
  claim never uses files except [files.read, io.Folder.lock]

  live_folder = io.Folder.open_to_read(live)
  _lock = live_folder.lock(shared: true)  // While a plan is applied, files are briefly missing.
  root = io.Folder.open_to_read(backups_root)
  dated = backups.list(root, local)
  completeness.check_matches(dated)
  nested_backups = path_below(live, backups_root)

  var trees = Survey.new(), described = List<Backup>()
  for backup in dated {
    if io.is_within(live, "{backups_root}/{backup.name}") {
      fail error.other("the live folder is part of the backup {backup.name}")
    }

    ran_into_accident = trees.add_tree(
      root.subfolder(backup.name),
      accident.period,
      path => is_ignored(path, nested_backups),
    )

    // A name only says when the backup began, and it may have been running when the accident did.
    named = accident.period.era_of(backup.taken)
    described.push(Backup {
      name: backup.name,
      taken: if named is :before and ran_into_accident { :during } else { named },
      is_complete: completeness.is_complete(backup.name),
    })
  }

  _ = trees.add_tree(live_folder, accident.period, path => is_ignored(path, nested_backups))
  examined = cores.map(trees.paths(), path => {
    findings = trees.examine(path, search)
    (Item.of(path, findings.found[..dated.size], findings.found[dated.size]), findings.problems)
  })

  var items = List<Item>(), problems = copy trees.problems
  for (item, unread) in take examined {
    items.push(item)
    problems.append(unread)
  }

  Planned {
    plan: Plan {
      live_folder: io.real_path(live),
      workspace: new_workspace_name(local),
      accident,
      backups: described,
      items,
    },
    problems,
  }
}
