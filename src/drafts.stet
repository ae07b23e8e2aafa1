// Prepares a copy of a backup's file, link or folder in a private workspace, so that one rename can
// put it into the live folder whole.
import error
import file_details
import io
import system
import unix { FileControl, FileInfo }
import ./history { Contents, Version }
import ./permissions
import ./versions { Search }

// A draft's name in the workspace. There's only one at a time.
pub const name = "draft"

// The name of an empty file there that a draft takes its permissions from.
pub const stencil_name = "stencil"

pub data Places { backup: read io.Folder, live: read io.Folder, workspace: read io.Folder }

fn copy_permissions(from: any file_details.Opened, to: any file_details.Opened) {
  if not file_details.copy_permissions(from, to) {
    fail error.other("this user can't give it the group that it has in the backup")
  }
}

// Creates a draft with the live file's permissions, less the `withheld` bits of its mode. It never
// has those, even while it's empty, since whoever opened it then could read it later.
fn create_narrowed(places: Places, path: Str, withheld: Int) -> io.File {
  places.workspace.remove(stencil_name, durable: false)
  stencil = places.workspace.create_new(stencil_name, replacing: path, replacing_in: places.live)
  file_details.set_metadata(stencil, mode: file_details.metadata_of(stencil).mode & ~withheld)
  places.workspace.create_new(name, replacing: stencil_name)
}

// `is_narrowed` means that the backup's permissions took access away from the live file's.
pub data Prepared { contents: Contents, is_narrowed: Bool = false }

// Someone may have changed who can use the file since the backup, so its live permissions win,
// unless they let in people whom the backup's keep out.
fn copy_file(places: Places, source: Str, path: Str, modified: system.FileTime) -> Prepared {
  original = places.backup.open(source)
  displaced = file_details.metadata_in(places.live, path)
  is_replacement = displaced?.kind == :file
  withheld = permissions.withheld_by(original)
  is_narrowed = is_replacement and displaced is some(live) and (live.mode & withheld) != 0
  draft = if is_narrowed {
    create_narrowed(places, path, withheld)
  } else if is_replacement {
    places.workspace.create_new(name, replacing: path, replacing_in: places.live)
  } else {
    places.workspace.create_new(name, replacing: none, mode: 0o600)
  }

  // Some disks ignore modes, and the live file's may just have changed.
  if (file_details.metadata_of(draft).mode & withheld) != 0 {
    fail error.other("it can't be made as private as its backup")
  }

  copied = versions.read_file(original, Search {}, piece => draft.add(piece))
  if not is_replacement { copy_permissions(original, draft) }
  file_details.set_metadata(draft, modified: modified)
  draft.sync()
  Prepared { contents: copied.contents, is_narrowed }
}

fn copy_link(places: Places, path: Str, modified: system.FileTime) -> Contents {
  original =
    file_details.metadata_in(places.backup, path) else fail places.backup.error(path, :missing)
  target = file_details.link_target_in(places.backup, path)
  if FileControl.any_link_in(target, places.workspace.handle, name) is :failed(reason) {
    fail places.workspace.error(name, reason)
  }

  // Only root can give a link away, and its owner has no bearing on who can follow it.
  file_details.set_metadata(
    places.workspace,
    name,
    user: original.user,
    group: original.group,
  ) catch io.Error { reason: :denied, .. } {}
  file_details.set_metadata(places.workspace, name, modified: modified)
  versions.link_contents(target)
}

// Fails unless the backup still holds the contents that the plan was made from. `source` is the
// copy's path in the backup, and `path` is the file's in the live folder.
pub fn prepare_version(places: Places, source: Str, path: Str, wanted: Version) -> Prepared {
  claim before io.Folder.open(folder, name_opened) {
    folder.name == places.backup.name and name_opened == source
  }

  claim before versions.read_file(file, _, _) { file.name == places.backup.name_of(source) }
  claim before file_details.link_target_in(folder, link) {
    folder.name == places.backup.name and link == source
  }

  claim if succeeds {
    match wanted.contents.kind {
      :file => any versions.read_file(_, _, _) returned found { found.contents == wanted.contents }
      :link => any file_details.link_target_in(_, _) returned target {
        versions.link_contents(target) == wanted.contents
      }
    }
  }

  places.workspace.remove(name, durable: false)
  copied = match wanted.contents.kind {
    :file => copy_file(places, source, path, wanted.modified.file_time())
    :link => Prepared { contents: copy_link(places, source, wanted.modified.file_time()) }
  }

  if copied.contents != wanted.contents {
    fail error.other("its copy in the backup has changed since the plan")
  }

  copied
}

// It says who can use what's made in a folder later on.
const default_acl = "system.posix_acl_default"

// Returns no bytes if the folder has none.
fn default_acl_of(folder: io.Folder) -> List<u8> {
  match FileInfo.get_attribute(folder.handle, default_acl) {
    :ok(acl) => acl
    :failed(:missing | :unsupported) => []
    :failed(reason) => fail folder.error("", reason)
  }
}

// A new folder inherits one, and setting it to no bytes removes that.
pub fn copy_default_acl(from: io.Folder, to: io.Folder) {
  claim never uses files except [files.read, FileControl.set_attribute]
  claim before FileControl.set_attribute(handle, _, _) { identical(handle, to.handle) }

  acl = default_acl_of(from)
  if acl == default_acl_of(to) { return }
  if FileControl.set_attribute(to.handle, default_acl, acl) is :failed(reason) {
    fail to.error("", reason)
  }
}

// The draft is empty. Its owner can always write to it, even if the backup has been made read-only.
pub fn prepare_folder(places: Places, path: Str) {
  original = places.backup.subfolder(path)
  places.workspace.remove(name, durable: false)
  places.workspace.make_folders(name, mode: 0o700, durable: false)
  draft = places.workspace.subfolder(name)
  copy_default_acl(original, draft)
  copy_permissions(original, draft)
  file_details.set_metadata(draft, mode: file_details.metadata_of(original).mode | 0o700)
}
