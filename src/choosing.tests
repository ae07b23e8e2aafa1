import ./history { Backup }
import ./samples { file, plan_of }

fn sunday() -> Backup { Backup { name: "Sunday", taken: :before, is_complete: true } }

type Standing = left | restored | asked | answered

fn item_at(path: Str, standing: Standing) -> Item {
  live = match standing {
    :left => file("edit", 250)
    :restored => file("", 150)
    :asked | :answered => file("edit", 150)
  }

  choice: Choice? = if standing is :answered { :use(0) } else { none }
  Item { ..Item.of(path, [file("good", 1)], live), choice }
}

test "a choice settles the file that it names and the open questions below it, and no more" (
  standings: [Standing?; 4],
) {
  var items = List<Item>(), expected = List<Choice?>()
  named = each("d", "d/x")
  for at, path in ["d", "d/x", "d/x/y", "dx"] {
    standing = standings[at] else continue
    item = item_at(path, standing)
    is_settled = if path == named {
      standing is not :left
    } else {
      path.starts_with("{named}/") and standing is :asked
    }

    expected.push(if is_settled { :keep } else { item.choice })
    items.push(item)
  }

  var plan = plan_of([sunday()], items)
  chosen = choose(edit plan, "{each("", "./")}{named}", :keep, false) catch error.Error(_) { 0 }
  expect plan.items.map(item => item.choice) == expected
  expect chosen == expected.count(choice => choice == :keep)
}

test "a skipped backup is refused by name, even if there's nothing to choose" {
  var plan = plan_of([sunday()], [item_at("d/x", each(Standing.all))])
  plan.skipped = ["Monday"]

  var message = ""
  _ = choose(edit plan, each("d/x", "d", "stray"), :backup("Monday"), each(false, true)) catch e {
    message = "{e}"
  }

  expect message == "the backup Monday was skipped, so nothing can be restored from it"
}
