import ./samples { file }

// `in_backups` and `in_live` have the folders that couldn't be read.
fn follow_given(
  given: Str,
  found: [Item],
  in_backups: [List<Text>] = [[], []],
  in_live: [Text] = [],
) -> Followed {
  follow(
    found,
    given.words().map(moves.parse),
    Unlisted { backups: in_backups, live: in_live },
    none,
  )
}

fn lacking(path: Str, live: Found = :nothing) -> Item { Item.of(path, [:nothing, :nothing], live) }

fn listed(followed: Followed) -> List<Text> {
  followed.not_followed.map(file => "{file.path} to {file.new_name}")
}

test "paths that end up with one name have one history" {
  (first, second, live) = (file("1", 1), file("2", 2), file("", 150))
  found = [
    Item.of("a/x", [first, :nothing], :nothing),
    Item.of("b/x", [:obstacle, second], :obstacle),
    lacking("c/x", live),
    lacking("c/y"),
  ]

  expect follow_given("a=b b=c", found)
    == Followed { items: [Item.of("c/x", [first, second], live, ["a/x", "b/x"])] }
}

test "of equal copies, the new name's counts, or else the first by path" {
  found = [
    Item.of("a", [file("same", 1), file("same", 1)], :nothing),
    Item.of("b", [file("same", 2), file("same", 2)], :nothing),
    Item.of("c", [:nothing, file("same", 3)], :nothing),
  ]

  expect follow_given("b=c a=c", found).items
    == [Item.of("c", [file("same", 1), file("same", 3)], :nothing, ["a", none])]
}

test "a backup doesn't lack a file if it can't be read at one of its names" {
  found = [
    Item.of("d/a", [:unreadable, :unlisted], :nothing),
    Item.of("e/b", [:unlisted, :nothing], :nothing),
  ]

  expect follow_given("d/a=e/b", found, [["e"], ["d"]]).items
    == [Item.of("e/b", [:unreadable, :unlisted], :nothing, ["d/a", none])]
}

test "a file isn't followed if the live folder may have one at an old name" {
  live = each(file("1", 250), :unreadable, :unlisted)
  found = [Item.of("a/x", [file("1", 1), :nothing], live), lacking("b/x", file("", 150))]
  followed = follow_given("a=b", found, in_live: if live is :unlisted { ["a"] } else { [] })
  expect followed.items == found and listed(followed) == ["a/x to b/x"]
}

test "nor if a backup has two that aren't known to be the same" {
  (one, other) = each<(Found, Found)>(
    (file("1", 1), file("2", 1)),
    (file("1", 1), :unreadable),
    (:unreadable, file("1", 1)),
    (:unreadable, :unreadable),
  )

  found = [Item.of("a", [:nothing, one], :nothing), Item.of("b", [:nothing, other], :nothing)]
  followed = follow_given("a=c b=c", found + [lacking("c")])
  expect followed.items == found and listed(followed) == ["a to c", "b to c"]
}

test "nor if the moves would rename its new name too" {
  (a, b) = (Item.of("a", [file("a", 1), :nothing], :nothing), file("b", 1))
  followed = follow_given("b=c a=b", [a, Item.of("b", [b, b], :nothing), lacking("c", b)])
  expect followed.items == [a, Item.of("c", [b, b], b, ["b", "b"])]
  expect listed(followed) == ["a to b"]
}

test "a live file that was never seen under another name isn't listed" {
  stayed = Item.of("a/x", [file("1", 1), :nothing], each(file("1", 1), :unreadable))
  expect follow_given("a=b", [stayed, lacking("b/x")]) == Followed { items: [stayed] }

  hidden = Item { ..stayed, live: :unlisted }
  expect listed(follow_given("a=b", [hidden, lacking("b/x")], in_live: ["a"])) == ["a/x to b/x"]
}

test "a folder that was renamed and back is followed, even if it can't be read now" {
  found = [lacking("a/x", :unlisted), Item.of("b/x", [file("1", 1), :nothing], :nothing)]
  expect follow_given("a=b b=a", found, in_live: ["a"])
    == Followed { items: [Item.of("a/x", [file("1", 1), :nothing], :unlisted, ["b/x", none])] }
}
