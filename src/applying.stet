// Carries out a plan. It's safe to do so again, after more choices or after a crash.
import error
import io
import printf
import sockets
import unix
import ./backups
import ./history { Found, Version }
import ./plans { Item, Plan }
import ./restoring { Site }

pub data Tally {
  restored: Size = 0,
  restored_earlier: Size = 0,
  failed: Size = 0,
  stopped_by: unix.SignalKind? = none,
}

type Outcome = left | restored(backup: Text) | restored_earlier

// Says that the plan picks this backup for the path, and saw `live` there and `wanted` in the
// backup.
pub spec fn picks(plan: Plan, path: Str, backup: Str, live: Found, wanted: Version) -> Bool {
  any item in plan.items {
    item.path == path
      and item.live == live
      and plan.source(item) is some(at)
      and at < plan.backups.size
      and plan.backups[at].name == backup
      and item.copy_in(at) == :version(wanted)
  }
}

fn apply_item(site: Site, backups_root: io.Folder, plan: Plan, item: Item) -> Outcome {
  // This comes first, since the choice may have been changed after a run was cut short.
  site.recover(item.path)
  at = plan.source(item) else return :left
  backup = plan.backups[at].name
  if site.restored_from(item.path) is some(earlier) {
    if earlier != backup {
      fail error.other("it has already been restored from {earlier}")
    }

    return :restored_earlier
  }

  :version(wanted) =
    item.copy_in(at) else panic("a file is only restored from a backup that has it")
  site.restore(backups_root, backup, item.path, item.live, wanted)
  :restored(backup)
}

fn apply_items(site: Site, root: io.Folder, plan: Plan, signals: sockets.SignalQueue) -> Tally {
  var tally = Tally {}
  for item in plan.items {
    if plan.decision(item) is :leave(_) { continue }
    tally.stopped_by = signals.next(wait: 0s)
    if tally.stopped_by is not none { break }
    outcome = apply_item(site, root, plan, item) catch e {
      Log.line("restore-live: can't restore {item.path}: {e}")
      tally.failed += 1
      continue
    }

    match outcome {
      :left => {}
      :restored(backup) => {
        Console.print(printf.replace_control_chars("restored {item.path} from {backup}"))
        tally.restored += 1
      }
      :restored_earlier => tally.restored_earlier += 1
    }
  }

  tally
}

fn is_at_or_below(path: Str, folder: Str) -> Bool {
  path == folder or path.starts_with("{folder}/")
}

// The backups needn't be where they were when the plan was made, so they may be in its way.
fn check_spares_backups(plan: Plan, live: Path, backups_root: Path) {
  backups.check_outside(live, "the live folder", backups_root)
  nested = backups.path_below(live, backups_root) else return
  if is_at_or_below(nested, plan.workspace) {
    fail error.other("the backups can't be in the folder where files are set aside")
  }

  for item in plan.items {
    if is_at_or_below(item.path, nested) and plan.decision(item) is not :leave(_) {
      fail error.other("the plan could change {item.path}, which is among the backups")
    }
  }
}

pub fn apply(plan: Plan, live: Path, backups_root: Path) -> Tally {
  claim before Site.restore(_, from, backup, path, planned, wanted) {
    picks(plan, path, backup, planned, wanted)
      and any io.Folder.open_to_read(opened) returned folder {
        opened == backups_root and from.name == folder.name
      }
  }

  root = io.Folder.open_to_read(backups_root)
  live_folder = io.Folder.open_to_edit(live)
  if io.real_path(live) != plan.live_folder {
    fail error.other("the plan was made for another folder, {plan.live_folder}")
  }

  check_spares_backups(plan, live, backups_root)
  _lock = live_folder.lock()
  site = Site.open(live_folder, plan.workspace)

  // A signal is only acted on between files, so that it never leaves one missing.
  tally =
    sockets.receive_signals([:int, :term, :hup], signals => apply_items(site, root, plan, signals))
  site.discard_draft()
  tally
}
