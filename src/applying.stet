// Carries out a plan. It's safe to do so again, after more choices or after a crash.
import error
import file_details
import io
import printf
import sockets
import system { OpenFile }
import unix { FileControl }
import ./backups
import ./drafts
import ./notices
import ./paths { is_at_or_below }
import ./plans { Item, Plan }
import ./report
import ./restoring { Job, Site }

pub data Tally {
  restored: Size = 0,
  restored_earlier: Size = 0,
  failed: Size = 0,
  stopped_by: unix.SignalKind? = none,
}

type Outcome = left | restored(origin: Text) | restored_earlier

// Says that the plan picks the job's backup for its path, and saw just what the job says it did.
pub spec fn picks(plan: Plan, job: Job) -> Bool {
  any item in plan.items {
    item.path == job.path
      and item.live == job.planned
      and plan.source(item) is some(at)
      and at < plan.backups.size
      and plan.backups[at].name == job.backup
      and item.path_in(at) == job.source
      and item.copy_in(at) == :version(job.wanted)
  }
}

fn place_aside(plan: Plan, path: Str) -> Text {
  "{plan.live_folder}/{plan.workspace}/{restoring.aside(path)}"
}

// Returns "from" and the backup that an earlier run restored the file from. A backup's name alone
// is quoted unless it's a plain word, as other names in messages are. With the copy's old name it's
// a phrase, which is printed as the plan prints it.
fn earlier_origin(plan: Plan, item: Item, backup: Str) -> LogLine {
  if plan.backups.find_where(one => one.name == backup) is some(at)
      and item.old_name_in(at) is not none {
    return system.unquoted_line("from {report.origin(plan, item, at)}")
  }

  "from {backup}"
}

fn apply_item(site: Site, backups_root: io.Folder, plan: Plan, item: Item) -> Outcome {
  // This comes first, since the choice may have been changed after a run was cut short.
  site.recover(item.path)
  at = plan.source(item) else {
    // If it's still set aside, a run that was killed may have replaced it already.
    if site.is_set_aside(item.path) {
      site.check_after_killed_run(item.path, item.live, item.changes.map(change => change.found))
      notices.log_too_late_to_keep(item.path, place_aside(plan, item.path))
    }

    return :left
  }

  backup = plan.backups[at].name
  if site.restored_from(item.path) is some(earlier) {
    if earlier == backup { return :restored_earlier }
    fail error.other("it has already been restored {earlier_origin(plan, item, earlier)}")
  }

  :version(wanted) =
    item.copy_in(at) else panic("a file is only restored from a backup that has it")
  job = Job { path: item.path, planned: item.live, backup, source: item.path_in(at), wanted }
  site.restore(backups_root, job)
  :restored(report.origin(plan, item, at))
}

// A file that has a choice may have been set aside by an earlier program, whose rules asked about
// it.
fn may_change(plan: Plan, item: Item) -> Bool {
  item.choice is not none or plan.decision(item) is not :leave(_)
}

fn apply_items(site: Site, root: io.Folder, plan: Plan, signals: sockets.SignalQueue) -> Tally {
  var tally = Tally {}
  for item in plan.items {
    if not may_change(plan, item) { continue }
    tally.stopped_by = signals.next(wait: 0s)
    if tally.stopped_by is not none { break }
    outcome = apply_item(site, root, plan, item) catch e {
      is_set_aside: Bool? = site.is_set_aside(item.path) catch _ { none }
      notices.log_failure(item.path, "{e}", is_set_aside, place_aside(plan, item.path))
      tally.failed += 1
      continue
    }

    match outcome {
      :left => {}
      :restored(origin) => {
        Console.print(printf.replace_control_chars("restored {item.path} from {origin}"))
        tally.restored += 1
      }
      :restored_earlier => tally.restored_earlier += 1
    }
  }

  tally
}

// The backups needn't be where they were when the plan was made, so they may be in its way.
fn check_spares_backups(plan: Plan, live: Path, backups_root: Path) {
  backups.check_outside(live, "the live folder", backups_root)
  nested = backups.path_below(live, backups_root) else return
  if is_at_or_below(nested, plan.workspace) or is_at_or_below(plan.workspace, nested) {
    fail error.other("the backups can't be in the folder where files are set aside")
  }

  for at, item in plan.items {
    invariant every done in plan.items[..at] {
      not is_at_or_below(done.path, nested) or not may_change(plan, done)
    }

    if is_at_or_below(item.path, nested) and may_change(plan, item) {
      fail error.other("the plan could change {item.path}, which is among the backups")
    }
  }
}

// The only folder that's opened to be changed.
spec fn is_live(folder: io.Folder) -> Bool {
  any io.Folder.open_to_edit(_) returned opened { identical(folder, opened) }
}

spec fn is_workspace(folder: io.Folder, plan: Plan) -> Bool {
  any io.Folder.subfolder(above, name) returned opened {
    is_live(above) and name == plan.workspace and identical(folder, opened)
  }
}

spec fn is_draft_folder(folder: io.Folder, plan: Plan) -> Bool {
  any io.Folder.subfolder(above, name) returned opened {
    is_workspace(above, plan) and name == drafts.name and identical(folder, opened)
  }
}

// A file that this run made, and so not one that a backup shares by a hard link.
spec fn is_new(file: io.File) -> Bool {
  any io.Folder.create_new(_, _, _, _, _) returned made { identical(file, made) }
}

spec fn is_second_name(aside: Str, plan: Plan) -> Bool {
  any io.Folder.stat(folder, path) returned some(displaced) {
    is_workspace(folder, plan)
      and path == aside
      and any io.Folder.stat(other, _) returned some(current) {
        is_live(other) and current.is_same_file(displaced)
      }
  }
}

// Says that a path in the live folder isn't among backups that are kept there.
spec fn is_clear_of_backups(path: Str, live: Path, backups_root: Path) -> Bool {
  any backups.path_below(outer, inner) returned nested {
    outer == live
      and inner == backups_root
      and if nested is some(folder) { not is_at_or_below(path, folder) }
  }
}

pub fn apply(plan: Plan, live: Path, backups_root: Path) -> Tally {
  // These are the only ways in which a file is changed, and the rules below say where each is used.
  claim never uses files except [
    files.read,
    io.Folder.open_to_edit,
    io.Folder.lock,
    io.Folder.sync,
    io.File.sync,
    io.Folder.make_folders,
    io.Folder.save,
    io.Folder.create_new,
    io.Folder.remove,
    io.Folder.rename,
    io.Folder.rename_new,
    io.File.add,
    file_details.set_metadata,
    file_details.copy_permissions,
    drafts.copy_default_acl,
    FileControl.any_link_in,
  ]

  // Neither the live folder nor the workspace is part of a backup.
  claim before io.Folder.open_to_edit(opened) {
    opened == live
      and is_clear_of_backups(plan.workspace, live, backups_root)
      and any backups.check_outside(checked, _, top) returned _ {
        checked == live and top == backups_root
      }
  }

  // Everything is written in the workspace.
  claim before io.Folder.make_folders(folder, path, _, _) {
    is_workspace(folder, plan) or (is_live(folder) and path == plan.workspace)
  }

  claim before io.Folder.save(folder, _, _, _, _) { is_workspace(folder, plan) }
  claim before io.Folder.create_new(folder, _, _, _, _) { is_workspace(folder, plan) }
  claim before io.Folder.remove(folder, _, _) { is_workspace(folder, plan) }
  claim before io.File.add(file, _) { is_new(file) }
  claim before file_details.set_metadata<io.File>(file, _, _, _, _, _, _) { is_new(file) }
  claim before file_details.copy_permissions<io.File, io.File>(_, to, _) { is_new(to) }
  claim before file_details.copy_permissions<io.Folder, io.Folder>(_, to, _) {
    is_draft_folder(to, plan)
  }

  claim before file_details.set_metadata<io.Folder>(folder, path, _, _, _, _, _) {
    (is_workspace(folder, plan) and path == drafts.name)
      or (is_draft_folder(folder, plan) and path == "")
  }

  claim before drafts.copy_default_acl(_, to) { is_draft_folder(to, plan) }

  // The rules on file_details are each about one type, so std's other kinds of open file are ruled
  // out.
  claim file_details.set_metadata<OpenFile> never called
    and file_details.copy_permissions<OpenFile> never called
    and file_details.copy_permissions<io.File, OpenFile> never called
    and file_details.copy_permissions<io.File, io.Folder> never called
    and file_details.copy_permissions<io.Folder, OpenFile> never called
    and file_details.copy_permissions<io.Folder, io.File> never called

  claim before FileControl.any_link_in(_, handle, _) {
    any io.Folder.subfolder(_, _) returned folder {
      is_workspace(folder, plan) and identical(handle, folder.handle)
    }
  }

  // The live folder only changes by a move to or from the workspace, which spares the backups.
  claim before io.Folder.rename(folder, from, _, _, into) {
    is_live(folder)
      and into is some(other)
      and is_workspace(other, plan)
      and is_clear_of_backups(from, live, backups_root)
  }

  // On a network disk, `rename_new` ends by removing the old name, and with it anything that has
  // just been saved there. So it only moves what's private.
  claim before io.Folder.rename_new(folder, _, to, _, into) {
    is_workspace(folder, plan)
      and into is some(other)
      and is_live(other)
      and is_clear_of_backups(to, live, backups_root)
  }

  // What's displaced goes under files/. Nothing there is overwritten, and it's only removed if it's
  // a second name for a live file.
  claim never uses io.Folder.rename except [Site.restore]
  claim before io.Folder.rename(_, _, to, _, _) { to.starts_with("files/") }
  claim before io.Folder.save(_, path, _, _, _) { path.starts_with("done/") }
  claim before io.Folder.remove(_, path, _) {
    path == drafts.name or path == drafts.stencil_name or is_second_name(path, plan)
  }

  // What's restored is what the plan picks, from the backups that were given. No other code
  // makes a file or a link that could be moved in.
  claim never uses io.Folder.create_new except [drafts.prepare_version]
  claim never uses FileControl.any_link_in except [drafts.prepare_version]
  claim never uses drafts.prepare_version except [Site.restore]
  claim before Site.restore(_, from, job) {
    picks(plan, job) and any io.Folder.open_to_read(opened) returned folder {
      opened == backups_root and from.name == folder.name
    }
  }

  root = io.Folder.open_to_read(backups_root)
  if io.real_path(live) != plan.live_folder {
    fail error.other("the plan was made for another folder, {plan.live_folder}")
  }

  check_spares_backups(plan, live, backups_root)
  live_folder = io.Folder.open_to_edit(live)
  _lock = live_folder.lock()
  site = Site.open(live_folder, plan.workspace, plan.moves)

  // A signal is only acted on between files, so that it never leaves one missing.
  tally =
    sockets.receive_signals([:int, :term, :hup], signals => apply_items(site, root, plan, signals))
  site.discard_draft()
  tally
}
