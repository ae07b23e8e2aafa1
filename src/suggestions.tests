import ./history { Backup }
import ./samples { file, plan_of }

// The first backup is complete, and the second may not be.
fn suggested(items: [Item]) -> List<Text> {
  backups = [
    Backup { name: "first", taken: :before, is_complete: true },
    Backup { name: "second", taken: :before, is_complete: false },
  ]

  suggest(plan_of(backups, items)).map(one => "{one.option} {one.files}")
}

fn gone(path: Str, text: Str) -> Item { Item.of(path, [file(text, 1), file(text, 1)], :nothing) }
fn new(path: Str, text: Str) -> Item { Item.of(path, [:nothing, :nothing], file(text, 250)) }

test "pairs are counted for the widest folder that seems to have moved" {
  expect suggested([gone("a/b/x", "1"), gone("a/y", "2"), new("c/b/x", "1"), new("c/y", "2")])
    == ["a=c 2"]
  expect suggested([gone("a/b/x", "1"), new("c/d/x", "1")]) == ["a/b=c/d 1"]
  expect suggested([gone("a/x", "1"), new("b/a/x", "1")]) == ["a=b/a 1"]
  expect suggested([gone("a/x", "1"), new("x", "1")]) == ["a/x=x 1"]
}

test "a folder that still has a live file didn't move" {
  stayed = Item.of("a/c/d/y", [:nothing, :nothing], each(file("2", 1), :unreadable))
  expect suggested([gone("a/b/x", "1"), stayed, new("e/b/x", "1")]) == ["a/b=e/b 1"]
}

test "suggestions are in the order of their whole text" {
  expect suggested([gone("a", "1"), gone("a-b", "2"), new("c", "1"), new("d", "2")])
    == ["a-b=d 1", "a=c 1"]
}

test "a file may have gone into a folder that took its name" {
  expect suggested([Item { ..gone("a", "1"), live: :obstacle }, new("a/b", "1")]) == ["a=a/b 1"]
}

data Sketch { first: Held, second: Held, live: Held }
type Held = red | blue | nothing | unreadable | unlisted

fn Held.found(self) -> Found {
  match self {
    :red | :blue => file(@name, 1)
    :nothing => :nothing
    :unreadable => :unreadable
    :unlisted => :unlisted
  }
}

// A missing file matches a live one that has its last copy's contents, if that backup lacks the
// live one. Only the first backup can show a deletion, and no copy comes before it.
fn is_match(missing: Sketch, live: Sketch) -> Bool {
  (held, there) = if missing.second is :red | :blue {
    (missing.second, live.second)
  } else {
    (missing.first, live.first)
  }

  missing.live is :nothing and held is :red | :blue and live.live == held and there is :nothing
}

fn expect_plain_pairs(files: [Sketch]) {
  var items = List<Item>(), expected = List<Text>()
  for at, one in files {
    items.push(Item.of("{at}", [one.first.found(), one.second.found()], one.live.found()))
    for other_at, other in files {
      if is_match(one, other)
          and files.count(rival => is_match(one, rival)) == 1
          and files.count(rival => is_match(rival, other)) == 1 {
        expected.push("{at}={other_at} 1")
      }
    }
  }

  expect suggested(items) == expected
}

test "a pair is kept just if neither file has another match, among any three files" {
  set_time_limit(120s)
  var kinds = List<Sketch>()
  for first in Held.all {
    for second in Held.all {
      for live in [Held.red, :nothing] { kinds.push(Sketch { first, second, live }) }
    }
  }

  for one in kinds {
    for two in kinds {
      for three in kinds { expect_plain_pairs([one, two, three]) }
    }
  }
}
