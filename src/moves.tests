fn after(path: Str, given: Str) -> Text { new_name(path, given.words().map(parse)) }

test "a leading ./ and a trailing / are ignored" {
  given = each("a/b=c", "./a/b/=c", "a/b=./c/")
  expect parse(given) == Move { from: "a/b", to: "c", given }
}

test "a move has just one =" {
  expect parse(each("", "a", "a==b", "a=b=c", "a=b=")) fails error.Error { .. }
}

test "a side that's absolute, or has an empty, . or .. part, is refused" {
  side =
    each("/a", "/", "", ".", "./", "..", "../a", "a/..", "a/./b", "a//b", "a//", ".//a", "././a")
  expect parse(each("{side}=b", "b={side}")) fails error.Error { .. }
}

test "a move renames what's at or below OLD, and nothing that only begins like it" {
  expect after("a", "a=b/c") == "b/c" and after("a/x/y", "a=b/c") == "b/c/x/y"
  expect after("ab/x", "a=b") == "ab/x" and after("x/a", "a=b") == "x/a"
  expect after("a/b/b/x", "a/b=a") == "a/b/x"
}

test "what's in NEW stays if that's inside OLD" {
  expect after("a/x", "a=a/b") == "a/b/x" and after("a/bc", "a=a/b") == "a/b/bc"
  expect after("a/b/x", "a=a/b") == "a/b/x" and after("a/b", "a=a/b") == "a/b"
}

test "moves are made in turn" {
  expect after("a/x", "a=b b=c") == "c/x" and after("a/x", "b=c a=b") == "b/x"
}

test "a move's effect is judged in its turn" {
  made = "b=c a=b a=d b=b b/x=e".words().map(parse)
  expect without_effect(made, ["a/x"]).map(move => move.given) == ["b=c", "a=d", "b=b"]
}

test "a folder's contents are traced, whether all or part of them move" {
  made = "a/x=b a=c/d c=e a=f".words().map(parse)
  expect destinations("a", made) == ["b", "e/d"]
  expect destinations("a/x/y", made) == ["b/y"] and destinations("b", made) == []

  // The first move leaves what's in a/b/a for the second.
  expect destinations("a/b", "a=a/b/a a=c".words().map(parse)) == ["c/b/a/b", "c/b/a"]
}

const few_paths: List<Text> = ["a", "b", "a/a", "a/b", "b/a", "b/b", "a/b/a", "b/a/b"]

test "nothing that's moved out of a folder misses its destinations" (picks: List<(u8, u8)>) {
  made = picks.map(((from, to)) => parse("{few_paths[from % 8]}={few_paths[to % 8]}"))
  for folder in few_paths {
    places = destinations(folder, made)
    for below in few_paths {
      path = "{folder}/{below}"
      name = new_name(path, made)
      expect name == path or places.any(place => is_at_or_below(name, place))
    }
  }
}
