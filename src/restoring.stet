// Restores one path in a folder that people are still using.
//
// Nothing in the live folder is ever overwritten or removed. The old file is moved aside in one
// step, and the draft is moved in only if the name is still free. That works on network disks too,
// which can't swap two files. If a run ends between the two, `recover` undoes the first.
// A write between them makes a new file, which keeps the old one out, so nothing slow happens
// there.
//
// The steps, each with the check that guards it:
// 1. `check_before_drafting`, and then the backup's copy is drafted in the workspace.
// 2. `check_just_before_move`, and then the old file is moved aside.
// 3. `check_just_after_move`, and then the draft is moved in.
// 4. `check_before_recording`, and then a receipt is saved.
import codec
import error
import file_details
import io
import sha256
import unix { Metadata }
import ./drafts { Places, Prepared }
import ./history { Found, Version }
import ./moves { Move }
import ./notices { Ownership }
import ./paths { folder_above, folder_or_top, folders_above }
import ./versions { Search }

// Each plan has a private workspace at the top of the live folder, whose name begins with this.
pub const workspace_prefix = ".set-aside-"

// In the workspace, files/ has what was displaced, and done/ a receipt for each restored path.
pub type Site { live: io.Folder, workspace: io.Folder, moves: List<Move> }

// One file to restore. `source` is its copy's path in the backup, and `planned` is what the live
// folder held at `path` when the plan was made.
pub data Job { path: Text, planned: Found, backup: Text, source: Text, wanted: Version }

pub fn Site.open(take live: io.Folder, workspace_name: Str, made: [Move]) -> Site {
  live.make_folders(workspace_name, mode: 0o700)
  workspace = live.subfolder(workspace_name)
  workspace.make_folders("files")
  workspace.make_folders("done")
  Site { live, workspace, moves: made }
}

pub fn aside(path: Str) -> Text { "files/{path}" }
fn receipt(path: Str) -> Text { "done/{codec.hex(sha256.sha256(path))}" }

// Returns the name of the backup that this plan has restored the path from, if it has.
pub fn Site.restored_from(self, path: Str) -> Text? {
  @workspace.read_text(receipt(path)) catch io.Error { reason: :missing, .. } { none }
}

// Whether the path's file was set aside by a restore that hasn't finished.
pub fn Site.is_set_aside(self, path: Str) -> Bool {
  @workspace.exists(aside(path)) and @restored_from(path) is none
}

pub fn Site.discard_draft(self) {
  @workspace.remove(drafts.stencil_name, durable: false)
  @workspace.remove(drafts.name)
}

// Looking at a file

fn changed() -> error.Error { error.other("it has changed since the plan") }

fn look(folder: io.Folder, path: Str) -> Found {
  stat = folder.stat(path) else return :nothing
  version = versions.read(folder, path, stat, Search {}) catch io.Error { reason: :changed, .. } {
    fail changed()
  }

  :version(version else return :obstacle)
}

fn is_same(found: Found, planned: Found) -> Bool {
  match (found, planned) {
    (:version(now), :version(then)) =>
      now.contents == then.contents and now.modified == then.modified
    (:nothing, :nothing) => true
    else => false
  }
}

// Says that a look at the path found the contents and time that the plan did, or nothing if it did.
spec fn was_as_planned(folder: io.Folder, path: Str, planned: Found) -> Bool {
  any look(place, name) returned found {
    identical(place, folder) and name == path and match planned {
      :version(then) =>
        found is :version(now) and now.contents == then.contents and now.modified == then.modified
      :nothing => found is :nothing
      :obstacle | :unreadable | :unlisted => false
    }
  }
}

fn check_closed(folder: io.Folder, path: Str) {
  if folder.is_open_for_writing(path) == true {
    fail error.other("a program has it open for writing")
  }
}

// Fails if the file shows any sign of a write since `seen`. It takes no longer for a large file.
fn metadata_if_unwritten(folder: io.Folder, path: Str, seen: Metadata) -> Metadata {
  check_closed(folder, path)
  now = file_details.metadata_in(folder, path) else fail changed()
  if now.size != seen.size or now.modified != seen.modified { fail changed() }
  now
}

// The checks, in the order of the moments that they guard

// `found` is what has just been read at the path.
fn Site.check_before_drafting(self, job: Job, found: Found) {
  check_closed(@live, job.path)
  if not is_same(found, job.planned) { fail changed() }
}

// Drafting takes time, so the file is read again. `seen` is from just before this reading, so that
// a write in the middle of it shows too.
fn Site.check_just_before_move(self, job: Job, seen: Metadata) {
  if not is_same(look(@live, job.path), job.planned) { fail changed() }

  // Nobody can put back the time of a file's last change, but a rename counts as one.
  now = metadata_if_unwritten(@live, job.path, seen)
  if now.changed != seen.changed or not now.is_same_file(seen) { fail changed() }
}

// Someone may have saved the file since the last check. Where it is now, nobody else can open it.
fn Site.check_just_after_move(self, job: Job, seen: Metadata) {
  _ = metadata_if_unwritten(@workspace, aside(job.path), seen)
}

// Only its contents show a write that kept a file's size and time, and came just as it was moved.
fn Site.check_before_recording(self, path: Str, planned: Found) {
  if @workspace.exists(aside(path)) and not is_same(look(@workspace, aside(path)), planned) {
    fail error.other("it was written to just as it was replaced")
  }
}

// Fails unless a file that's set aside was replaced by one of `copies`, in a run that was killed
// before it could record that.
pub fn Site.check_after_killed_run(self, path: Str, planned: Found, copies: [Found]) {
  found = look(@live, path)
  if not copies.any(one => is_same(found, one)) { fail error.other("another file has its name") }
  @check_before_recording(path, planned)
}

// Making the folders above a missing file

// Returns the backup's folder that `folder` takes after, when it's made for the copy at `source`.
fn Site.counterpart(self, backup: io.Folder, source: Str, folder: Str) -> Text {
  for above in folders_above(source) {
    if moves.new_name(above, @moves) == folder { return above }
  }

  // The file was moved into this folder, which has been removed since the plan.
  if backup.stat(folder)?.kind == :folder { folder } else { folder_or_top(source) }
}

// A run that was killed may have made the nearest folder above the path. If its name hasn't reached
// the disk, a power cut would take with it whatever is restored below.
fn Site.sync_nearest_folder(self, path: Str) {
  for above in folders_above(path) {
    if @live.exists(above) { return @live.sync(folder_or_top(above)) }
  }
}

fn Site.make_folders_above(self, places: Places, source: Str, path: Str) {
  for at, byte in path.bytes {
    if byte != '/' or @live.exists(path[..at]) { continue }
    folder = path[..at]
    original: Text = if source == path {
      folder
    } else {
      @counterpart(places.backup, source, folder)
    }

    drafts.prepare_folder(places, original)
    @workspace.rename_new(drafts.name, folder, into: @live)
  }
}

// The steps of a restore

// A plain rename takes whatever has the name at that moment, so a save can't slip through.
fn Site.move_aside(self, job: Job) {
  path = job.path
  if folder_above(path) is some(folder) { @workspace.make_folders(aside(folder)) }
  if @workspace.exists(aside(path)) { fail @workspace.error(aside(path), :exists) }
  seen = file_details.metadata_in(@live, path) else fail changed()

  // A durable rename would do this after the last check, and it can take long for a large file.
  if seen.kind is :file { @live.sync(path) }
  @check_just_before_move(job, seen)
  @live.rename(path, aside(path), durable: false, into: @workspace)
  @workspace.sync(folder_or_top(aside(path)))
  @live.sync(folder_or_top(path))
  @check_just_after_move(job, seen)
}

// Drafts the wanted version, moves any old file aside and moves the draft in.
fn Site.replace(self, backups_root: io.Folder, job: Job) -> Prepared {
  if job.planned is :nothing { @sync_nearest_folder(job.path) }
  backup = backups_root.subfolder(job.backup)
  places = Places { backup, live: @live, workspace: @workspace }
  @make_folders_above(places, job.source, job.path)
  draft = drafts.prepare_version(places, job.source, job.path, job.wanted)
  if job.planned is :version(_) { @move_aside(job) }
  @workspace.rename_new(drafts.name, job.path, into: @live)
  draft
}

// Only root can give a file away, and others only to a group of theirs. A restored file should have
// the owner and group of the regular file that it displaced, or else of its copy in the backup.
fn Site.log_lost_ownership(self, backups_root: io.Folder, job: Job) {
  restored = file_details.metadata_in(@live, job.path) else return
  if restored.kind is not :file { return }
  displaced = file_details.metadata_in(@workspace, aside(job.path))
  model = if displaced?.kind == :file {
    displaced
  } else {
    file_details.metadata_in(backups_root, "{job.backup}/{job.source}")
  }

  had = model else return
  lost: Ownership = match (restored.user == had.user, restored.group == had.group) {
    (true, true) => return
    (false, true) => :owner
    (true, false) => :group
    (false, false) => :both
  }

  notices.log_lost(job.path, lost)
}

// The live file, `now`, has the wanted contents already. A run that was killed may have put it
// there, and not yet synced it or said that it lost its owner.
fn Site.finish_killed_run(self, backups_root: io.Folder, job: Job, now: Version) {
  @live.sync(folder_or_top(job.path))
  if now.modified == job.wanted.modified and (job.planned is :nothing or @is_set_aside(job.path)) {
    @log_lost_ownership(backups_root, job)
  }
}

// Sees that the path has the wanted contents, whether or not an earlier run got that far.
fn Site.put_in_place(self, backups_root: io.Folder, job: Job) {
  claim before io.Folder.rename(_, _, _, _, _) { was_as_planned(@live, job.path, job.planned) }
  claim before io.Folder.rename_new(_, _, _, _, _) { was_as_planned(@live, job.path, job.planned) }

  // The draft only takes a file's place once it's ready, and the file was checked after it moved.
  claim before io.Folder.rename_new(_, _, to, _, _) {
    if to == job.path {
      drafts.prepare_version returned _
        and (job.planned is :nothing or any metadata_if_unwritten(folder, name, _) returned _ {
          identical(folder, @workspace) and name == aside(job.path)
        })
    }
  }

  // While the file is out of its place, no time goes on reading it or any other.
  claim before versions.read_file(_, _, _) { io.Folder.rename never called }

  found = look(@live, job.path)
  if found is :version(now) and now.contents == job.wanted.contents {
    return @finish_killed_run(backups_root, job, now)
  }

  @check_before_drafting(job, found)
  draft = @replace(backups_root, job)
  if draft.is_narrowed { notices.log_narrowed(job.path) }
  @log_lost_ownership(backups_root, job)
}

// Puts back a file that was set aside and never replaced.
pub fn Site.recover(self, path: Str) {
  displaced = @workspace.stat(aside(path)) else return
  if @restored_from(path) is not none { return }
  current = @live.stat(path) else return @workspace.rename_new(aside(path), path, into: @live)

  // Whatever has the name now may not have reached the disk, and a power cut would leave a gap.
  @live.sync(folder_or_top(path))

  // A crash in the middle of a rename can leave the file with both names.
  if current.is_same_file(displaced) { @workspace.remove(aside(path)) }
}

// If the live folder holds anything but what was planned, this fails, and leaves it unless
// `is_set_aside` says otherwise. The receipt keeps a later run from undoing what people do next.
pub fn Site.restore(self, backups_root: io.Folder, job: Job) {
  // The draft is made from the job's source in its backup.
  claim before drafts.prepare_version(places, from, to, version) {
    places.backup.name == backups_root.name_of(job.backup)
      and from == job.source
      and to == job.path
      and version == job.wanted
  }

  // The old file only leaves its place once the new one is ready, and for a name that's free.
  claim io.Folder.rename.calls.size <= 1
  claim before io.Folder.rename(_, from, to, _, into) {
    from == job.path
      and drafts.prepare_version returned _
      and any io.Folder.exists(folder, name) returned false {
        into is some(other) and identical(folder, other) and name == to
      }
  }

  // A restore is only recorded once what it displaced has been read, and found to be as planned.
  claim before io.Folder.save(_, _, _, _, _) {
    was_as_planned(@workspace, aside(job.path), job.planned)
      or (last io.Folder.exists(folder, name) returned false
        and identical(folder, @workspace)
        and name == aside(job.path))
  }

  @put_in_place(backups_root, job) catch failure {
    @recover(job.path) catch e { notices.log_not_put_back(job.path, "{e}") }
    fail failure
  }

  @check_before_recording(job.path, job.planned)
  @workspace.save(receipt(job.path), job.backup)
}
