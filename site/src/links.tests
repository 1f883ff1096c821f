test "a design reads back from its link, but not from any start of it" (design: Design) {
  link = write(design)
  expect read(link) == design
  expect every size in 0..link.size { read(link.first_bytes(size)) is none }
}

test "a link with a bad part is refused" {
  good = "dark.card=203040&warmth=-20&target=450&brand=5b4bd6"
  expect read(good)?.pinned(:dark, :card) == Rgb(0x203040)
  (from, to) =
    each(("dark", "dusk"), ("card", "cart"), ("203040", "20304g"), ("-20", "101"), ("450", "299"))
  expect read(good.replace(from, to)) is none
}
