import ./history { Backup }
import ./samples { accident, file }

type Standing = left | restored | asked | answered

fn item_at(path: Str, standing: Standing) -> Item {
  live = match standing {
    :left => file("edit", 250)
    :restored => file("", 150)
    :asked | :answered => file("edit", 150)
  }

  choice: Choice? = if standing is :answered { :use(0) } else { none }
  Item { ..Item.of(path, [file("good", 1)], live), choice }
}

test "a choice settles the file that it names and the open questions below it, and no more" (
  standings: [Standing?; 4],
) {
  var items = List<Item>(), expected = List<Choice?>()
  named = each("d", "d/x")
  for at, path in ["d", "d/x", "d/x/y", "dx"] {
    standing = standings[at] else continue
    item = item_at(path, standing)
    is_settled = if path == named {
      standing is not :left
    } else {
      path.starts_with("{named}/") and standing is :asked
    }

    expected.push(if is_settled { :keep } else { item.choice })
    items.push(item)
  }

  backup = Backup { name: "Monday", taken: :before, is_complete: true }
  var plan = Plan {
    live_folder: "/live",
    workspace: "aside",
    accident: accident(),
    backups: [backup],
    items,
  }

  chosen = choose(edit plan, "{each("", "./")}{named}", :keep, false) catch error.Error(_) { 0 }
  expect plan.items.map(item => item.choice) == expected
  expect chosen == expected.count(choice => choice == :keep)
}

test "a skipped backup is refused by name, even if there's nothing to choose" {
  var plan = Plan {
    live_folder: "/live",
    workspace: "aside",
    accident: accident(),
    backups: [Backup { name: "Sunday", taken: :before, is_complete: true }],
    items: [item_at("d/x", each(Standing.all))],
    skipped: ["Monday"],
  }

  var message = ""
  _ = choose(edit plan, each("d/x", "d", "stray"), :backup("Monday"), each(false, true)) catch e {
    message = "{e}"
  }

  expect message == "the backup Monday was skipped, so nothing can be restored from it"
}
