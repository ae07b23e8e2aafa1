test "the folders above a path come nearest first, and the top isn't one of them" {
  expect folders_above("a/b/c").list() == ["a/b", "a"] and folders_above("a").count() == 0
  expect folder_or_top("a/b") == "a" and folder_or_top("a") == ""
}

test "a path isn't below a folder whose name it only begins with" {
  expect is_at_or_below(each("a/b", "a/b/c"), "a/b")
  expect not is_at_or_below(each("a", "a/bc"), "a/b")
  expect is_among("a/b", "a") and not is_among("ab", "a") and not is_among("a", none)
}
