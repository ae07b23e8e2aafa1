// Describes a plan for a person.
import codec
import printf
import unicode
import zone
import ./decisions { Question, Reason }
import ./history { Backup, Sign, State }
import ./plans { Item, Plan }
import ./suggestions { Suggestion }

// Lines up the rows in columns, indented. Control characters in names are replaced.
fn columns(rows: [List<Text>]) -> Text {
  unicode.format_table(rows, []).lines().map(line => "  {line}\n").join("")
}

fn section(title: Str, rows: [List<Text>]) -> Text {
  if rows.is_empty() { "" } else { "\n{title} ({rows.size})\n{columns(rows)}" }
}

fn sign_text(sign: Sign) -> Text {
  match sign {
    :emptied => "emptied"
    :zeroed => "zeroed"
    :contains(marker) => "contains {marker}"
    :shrunk => "shrunk"
    :backdated => "changed under an old time"
  }
}

fn condition(state: State) -> Text {
  match state {
    :present(seen) => match seen.health {
      :sound => "looks healthy"
      :damaged(sign) => sign_text(sign)
      :doubtful => "may be cut short"
    }
    :absent => "missing"
    :unreadable => "unreadable"
    :unlisted | :unknown => "unknown"
  }
}

fn backup_row(backup: Backup) -> List<Text> {
  completeness = if backup.is_complete { "complete" } else { "may be incomplete" }
  [backup.name, "{backup.taken.name} the accident", completeness]
}

fn suggestion_row(suggestion: Suggestion) -> List<Text> {
  [suggestion.option, if suggestion.files == 1 { "1 file" } else { "{suggestion.files} files" }]
}

// Follows the name of a backup, if the copy has another name there.
fn as_old_name(item: Item, backup: Size) -> Text {
  name = item.old_name_in(backup) else return ""
  " as {printf.replace_control_chars(name)}"
}

pub fn origin(plan: Plan, item: Item, backup: Size) -> Text {
  plan.backups[backup].name + as_old_name(item, backup)
}

// What applying the plan does to a file, once any choice is taken into account.
type Action = restore(backup: Text) | keep | ask(Question, good: Text) | leave(Reason)

fn action(plan: Plan, item: Item) -> Action {
  if plan.source(item) is some(at) { return :restore(origin(plan, item, at)) }
  match plan.decision(item) {
    :leave(reason) => :leave(reason)
    :ask(question, good) if item.choice is none => :ask(question, origin(plan, item, good))
    :ask(_, _) | :restore(_) => :keep
  }
}

pub fn summary(plan: Plan) -> Text {
  var restored = List<List<Text>>(), kept = List<List<Text>>()
  var asked = Map<Question, List<List<Text>>>(), left = Map<Reason, List<List<Text>>>()
  for item in plan.items {
    row: List<Text> = [item.path, condition(plan.history(item).live)]
    match action(plan, item) {
      :restore(backup) => restored.push(row + ["from {backup}"])
      :keep => kept.push(row)
      :ask(question, good) => asked.get_or_insert(question, []).push(row + ["good in {good}"])
      :leave(reason) => left.get_or_insert(reason, []).push(row)
    }
  }

  var text = "Backups\n{columns(plan.backups.map(backup_row))}"
  text += section("Skipped", plan.skipped.map(name => [name]))
  text += section("Restore", restored) + section("Leave, as chosen", kept)
  for question in Question.all {
    if asked.get(question) is some(rows) { text += section("Choose: {question.text}", rows) }
  }

  var counts = List<List<Text>>()
  for reason in Reason.all {
    rows = left.get(reason) else continue
    if reason.is_notable {
      text += section("Leave, but check: {reason.text}", rows)
    } else {
      counts.push(["{rows.size}", reason.text])
    }
  }

  if not counts.is_empty() { text += "\nLeave\n{columns(counts)}" }
  text += section(
    "Not followed: its names may belong to different files",
    plan.not_followed.map(file => [file.path, "to {file.new_name}"]),
  )
  text += section(
    "Possible moves: plan again with --moved if they're right",
    suggestions.suggest(plan).map(suggestion_row),
  )
  text
}

fn history_row(place: Str, state: State, local: zone.Zone) -> List<Text> {
  :present(seen) = state else return [place, condition(state)]
  contents = seen.version.contents
  [
    place,
    condition(state),
    if contents.kind is :link { "link" } else { contents.size.with_noun("byte", "bytes") },
    local.format("%F %T", seen.version.modified.file_time().moment()),
    codec.hex(contents.digest[..4]),
  ]
}

// Has a line for each backup and one for the live folder, and then the decision.
pub fn history(plan: Plan, item: Item, local: zone.Zone) -> Text {
  past = plan.history(item)
  var rows = List<List<Text>>()
  for at, entry in past.entries {
    rows.push(history_row(plan.backups[at].name, entry.state, local))
  }

  rows.push(history_row("live", past.live, local))
  var lines = ""
  for at, line in columns(rows).lines() {
    lines += if at < plan.backups.size { "{line}{as_old_name(item, at)}\n" } else { "{line}\n" }
  }

  verdict = match action(plan, item) {
    :restore(backup) => "Restore from {backup}"
    :keep => "Leave, as chosen"
    :ask(question, good) => "Choose: {question.text} (good in {good})"
    :leave(reason) => "Leave: {reason.text}"
  }

  "{printf.replace_control_chars(item.path)}\n{lines}{columns([[verdict]])}"
}
