// Generated weeks of edits, deletions and backups, compared with what really happened.
import server/scenarios { read_file, run_command }
import ../main {
  apply_plan, during, mode_of, put, run_plan, set_aside, snapshot, sunday, with_machine,
}
import ../periods { Era }

// What can happen in a week

table Name | path: Str {
  a        | "a"
  b        | "b"
  c        | "d/e/c"
}

// Only a `complete` backup is named by --complete, and only a `suspect` one by --incomplete. That
// and an `unvouched` one have every file all the same. A `junk` one has rubbish under every name,
// and is named by --skip.
type Coverage = complete | unvouched | suspect | losing(Name) | junk
type Event = edit_file(Name) | delete(Name) | back_up(Coverage)
type Events = List<Event> where it.size <= 8
type Harm = spared | emptied | deleted

// Tuesday's backup has no time in its name, so nothing shows which side of the script it's on.
data Tuesday { coverage: Coverage, is_after_script: Bool }

data Written { text: Text, time: Text }

// Everything is in a folder that's moved twice. These are about how many backups see it in its
// first place and its second.
data Moving { first: Few, second: Few }
type Few = Int where 0 <= it <= 3

const moved_top = "last/in/"

// The model

// What really happened, which the program has to work out from the folders.
type Truth {
  minute: Int = 0,
  files: Map<Name, Written> = Map(),
  // The latest good contents that a backup took, unless a complete one then saw the file was gone.
  last_copy: Map<Name, Text> = Map(),
  seen_deleted: Set<Name> = Set(),
  // Since its last good copy, a backup that may be from before the accident has lacked it, or was
  // junk.
  in_doubt: Set<Name> = Set(),
  // What the latest backup after the accident to have a copy took.
  outlived_as: Map<Name, Text> = Map(),
  // The script emptied or deleted it, and nobody has touched it since.
  harmed: Set<Name> = Set(),
  // The backups that took each text. No two edits write the same one.
  holders: Map<Text, List<Coverage>> = Map(),
  has_suspect_backup: Bool = false,
  has_junk_backup: Bool = false,
  moving: Moving? = none,
  backups_made: Size = 0,
}

// The folder that the files are in now, with a slash.
fn Truth.top(self) -> Str {
  moving = @moving else return ""
  if @backups_made <= moving.first { return "first/" }
  if @backups_made <= moving.first + moving.second { "second/" } else { moved_top }
}

fn Truth.back_up(edit self, dated: Str, coverage: Coverage, listed: Era) {
  suffix = match coverage {
    :complete => ".full"
    :suspect => ".died"
    :junk => ".junk"
    :unvouched | :losing(_) => ""
  }

  if coverage is :suspect { @has_suspect_backup = true }
  if coverage is :junk { @has_junk_backup = true }
  folder = "backups/{dated}{suffix}/{@top()}"
  @backups_made += 1
  put("{folder}filler", "text", sunday)
  for name in Name.all {
    if coverage is :junk {
      put("{folder}{name.path}", "rubbish", sunday)
      if listed is not :after { @in_doubt.add(name) }
    } else if coverage != :losing(name) and @files.get(name) is some(file) {
      put("{folder}{name.path}", file.text, file.time)
      @holders.get_or_insert(file.text, []).push(coverage)
      if file.time < during {
        @last_copy[name] = file.text
        _ = @in_doubt.swap_remove(name)
      }

      if listed is :after { @outlived_as[name] = file.text }
      _ = @seen_deleted.swap_remove(name)
    } else if listed is not :after {
      @in_doubt.add(name)
      if listed is :before and coverage is :complete {
        _ = @last_copy.swap_remove(name)
        @seen_deleted.add(name)
      }
    }
  }
}

fn Truth.play(edit self, day: Str, events: [Event]) {
  for event in events {
    @minute += 1
    now = "{day}T10:{@minute.zero_pad(2)}:00Z"
    match event {
      :edit_file(name) => @files[name] = Written { text: "written at {now}", time: now }
      :delete(name) => if @files.swap_remove(name) is none { continue }
      :back_up(coverage) => @back_up(now, coverage, if now < during { :before } else { :after })
    }

    if event is :edit_file(name) | :delete(name) { _ = @harmed.swap_remove(name) }
  }
}

fn Truth.run_script(edit self, harms: [Harm; 3]) {
  for name in Name.all {
    if not @files.has(name) { continue }
    match harms[Int(name)] {
      :spared => continue
      :emptied => @files[name] = Written { text: "", time: during }
      :deleted => _ = @files.swap_remove(name)
    }

    @harmed.add(name)
  }
}

// Returns the last good copy, unless only a suspect backup has those contents.
fn Truth.trusted_copy(self, name: Name) -> Text? {
  text = try @last_copy.get(name)
  if @holders.get(text) is some([:suspect]) { none } else { text }
}

// What the live folder should hold once a plan is applied with no choices.
fn Truth.unasked(self, name: Name, with_missing: Bool) -> Text? {
  if @files.get(name) is some(file) {
    return if file.text == "" { @trusted_copy(name) else "" } else { file.text }
  }

  if not with_missing or @in_doubt.has(name) or @outlived_as.has(name) { return none }
  @trusted_copy(name)
}

// Comparing the program with the model

fn check_week(
  before: [Event],
  tuesday: Tuesday?,
  harms: [Harm; 3],
  after: [Event],
  with_missing: Bool,
  moving: Moving? = none,
) {
  var truth = Truth { moving }
  truth.play("2020-03-02", [:edit_file(:a), :edit_file(:b), :back_up(:complete)])
  truth.play("2020-03-02", before)
  if tuesday is some(Tuesday { coverage, is_after_script: false }) {
    truth.back_up("2020-03-03", coverage, :during)
  }

  truth.run_script(harms)
  if tuesday is some(Tuesday { coverage, is_after_script: true }) {
    truth.back_up("2020-03-03", coverage, :during)
  }

  truth.play("2020-03-05", after)
  (top, moved) = if moving is none {
    ("", "")
  } else {
    (moved_top, " --moved first=second --moved second={moved_top}")
  }

  put("live/{top}filler", "text", sunday)
  for name, file in truth.files { put("live/{top}{name.path}", file.text, file.time) }
  (backups_before, live_before) = (snapshot("backups"), snapshot("live"))

  missing = if with_missing { " --missing" } else { "" }
  incomplete = if truth.has_suspect_backup { " --incomplete *.died" } else { "" }
  skip = if truth.has_junk_backup { " --skip *.junk" } else { "" }
  expect run_plan("--emptied --complete *.full{incomplete}{skip}{missing}{moved}").exit_code == 0
  expect snapshot("live") == live_before
  expect run_command(apply_plan).exit_code == 0
  for name in Name.all {
    expect read_file("live/{top}{name.path}") == truth.unasked(name, with_missing)
  }

  // Saying yes to every question undoes all that the script did, whichever backups lost the file.
  // It harms no later work, and brings back nothing that's known to have been deleted on purpose.
  expect run_command("choose plan . --good --all").exit_code == 0
  expect run_command(apply_plan).exit_code == 0
  for name in Name.all {
    (text, now) = (truth.files.get(name)?.text, read_file("live/{top}{name.path}"))
    outlived_healthy = truth.outlived_as.get(name) is some(held) and held != ""
    if truth.harmed.has(name) {
      expect now == (truth.last_copy.get(name) else text)
    } else if text is not none or truth.seen_deleted.has(name) or outlived_healthy {
      expect now == text
    }

    expect set_aside("{top}{name.path}") == if now == text { none } else { text }
  }

  expect snapshot("backups") == backups_before
  expect mode_of("live/first") is none and mode_of("live/second") is none
}

test "any week ends as its true story says it should" (
  before: Events,
  tuesday: Tuesday?,
  harms: [Harm; 3],
  after: Events,
) with scenarios {
  with_missing = each(false, true)
  with_machine(() => check_week(before, tuesday, harms, after, with_missing))
}

test "it ends just the same if the files were moved on the way" (
  before: Events,
  tuesday: Tuesday?,
  harms: [Harm; 3],
  after: Events,
  moving: Moving,
) with scenarios {
  with_missing = each(false, true)
  with_machine(() => check_week(before, tuesday, harms, after, with_missing, moving))
}

test "a file that a backup lost looks just like one that was deleted and made again"
    with scenarios {
  tuesday = Tuesday { coverage: :unvouched, is_after_script: true }
  with_machine(() => {
    check_week([:back_up(:losing(:a))], tuesday, [:emptied, :emptied, :spared], [:delete(:a)], true)
  })
}
