// Words all that `apply` says about a file on standard error. A `place` is the full path that a
// file has, or would have, in the set-aside folder.

// `is_set_aside` is none if that couldn't be found out. The reason alone would mean that the file
// was left as it was.
pub fn log_failure(path: Str, reason: LogLine, is_set_aside: Bool?, place: Str) {
  failure: LogLine = "restore-live: can't restore {path}: {reason}"
  match is_set_aside {
    some(false) => Log.line(failure)
    some(true) => Log.line("{failure}; the old file is set aside as {place}")
    none => Log.line("{failure}; the old file may be set aside as {place}")
  }
}

pub fn log_not_put_back(path: Str, reason: LogLine) {
  Log.line("{path} may still be set aside, so apply the plan again: {reason}")
}

pub fn log_too_late_to_keep(path: Str, place: Str) {
  Log.line("restore-live: {path} was restored earlier; the old file is set aside as {place}")
}

pub fn log_narrowed(path: Str) {
  Log.line("restore-live: {path}: its permissions were narrowed, since its backup is more private")
}

pub table Ownership | text: Literal {
  owner             | "owner"
  group             | "group"
  both              | "owner and group"
}

pub fn log_lost(path: Str, lost: Ownership) {
  Log.line("restore-live: {path}: its {lost.text} couldn't be kept")
}
