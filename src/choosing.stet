// Records a person's choices in a plan.
import bytes
import error
import io
import ./decisions { Choice }
import ./plans { Item, Plan }

pub type Answer = keep | good | backup(Text)

fn choice_for(plan: Plan, item: Item, answer: Answer) -> Choice {
  good = match plan.decision(item) {
    :leave(reason) => fail error.other("{item.path} has to be left as it is: {reason.text}")
    :ask(_, at) | :restore(at) => at
  }

  match answer {
    :keep => :keep
    :good => :use(good)
    :backup(name) => {
      at = plan.backups.find_where(backup => backup.name == name)
        else fail error.other("the plan has no backup named {name}")
      if not decisions.is_usable(plan.history(item).entries, at) {
        fail error.other("{name} has no copy of {item.path} that can be restored")
      }

      :use(at)
    }
  }
}

// Says that two plans differ in nothing but their choices.
spec fn has_same_evidence(plan: Plan, other: Plan) -> Bool {
  plan == Plan { ..other, items: plan.items }
    and plan.items.size == other.items.size
    and every at, item in plan.items { item == Item { ..other.items[at], choice: item.choice } }
}

// Returns the number of files that were chosen for. For a folder, those are the ones that are
// waiting for a choice, or with `everything` all that may be restored. A name can be both a file's
// and a folder's, in different backups.
fn choose(edit plan: Plan, path: Str, answer: Answer, everything: Bool) -> Size {
  claim has_same_evidence(plan, old plan)

  if answer is :backup(name) and plan.skipped.has(name) {
    fail error.other("the backup {name} was skipped, so nothing can be restored from it")
  }

  selected = plan.select(path)
  targets = selected.filter(at => {
    item = plan.items[at]
    is_named = item.path == path.trim_prefix("./")
    match plan.decision(item) {
      :leave(_) => is_named and selected.size == 1  // It's refused, with the reason.
      :ask(_, _) => is_named or everything or item.choice is none
      :restore(_) => is_named or everything
    }
  })

  for at in targets {
    plan.items[at].choice = choice_for(plan, plan.items[at], answer)
  }

  targets.size
}

pub data Progress { chosen: Size = 0, waiting: Size = 0 }

// Several runs may do this at once. If it fails for one file, no choice is saved.
pub fn record(plan_file: Path, path: Str, answer: Answer, everything: Bool) -> Progress {
  claim never uses files except [io.update_private]
  claim before io.update_private(updated, _, _, _) { updated == plan_file }

  var progress = Progress {}
  io.update_private(plan_file, contents => {
    claim if succeeds {
      contents is some(saved)
        and bytes.try_decode<Plan>(saved) is some(was)
        and bytes.try_decode<Plan>(result) is some(now)
        and has_same_evidence(now, was)
    }

    var plan = plans.decode(contents else fail io.error(plan_file, :missing), plan_file)
    progress.chosen = choose(edit plan, path, answer, everything)
    progress.waiting = plan.waiting_count()
    bytes.encode(plan)
  })

  progress
}
