import ./samples { file }

test "an item gives back what each backup held" (picks: List<u8>) {
  kinds: List<Found> = [:nothing, :unlisted, file("a", 1), file("a", 2)]
  copies = picks.map(pick => kinds[pick % 4])
  item = Item.of("path", copies, :nothing)
  expect List.filled_by(copies.size, at => item.copy_in(at)) == copies
}
