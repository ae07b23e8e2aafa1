// Works with the paths inside a backup or the live folder, such as "a/b/c". They never begin or end
// with a slash.

// Returns "a" for "a/b", and none for "a".
pub fn folder_above(path: Str) -> Str? {
  (folder, name) = path.cut_last('/')
  if name is none { none } else { folder }
}

// Like `folder_above`, but returns "" for "a", which is what an open folder calls itself.
pub fn folder_or_top(path: Str) -> Str { folder_above(path) else "" }

pub type FoldersAbove { below: Str }

pub FoldersAbove is Iterator {
  fn next(edit self) -> Str? {
    @below = try folder_above(@below)
    @below
  }
}

// Goes up from the path, so "a/b/c" gives "a/b" and then "a".
pub fn folders_above(path: Str) -> FoldersAbove { FoldersAbove { below: path } }

pub fn is_at_or_below(path: Str, folder: Str) -> Bool {
  path.starts_with(folder) and (path.size == folder.size or path[folder.size] == '/')
}

// `nested_backups` is where the backups are in the live folder, if they're there.
pub fn is_among(path: Str, nested_backups: Text?) -> Bool {
  nested_backups is some(folder) and is_at_or_below(path, folder)
}
