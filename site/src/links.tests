import ./fixtures { any_design, banner, having, tooltip, tower }

test "a design reads back from its link, but not from any start of it" (design: Design) {
  link = write(design)
  expect read(link) == design
  expect every size in 0..link.size { read(link.first_bytes(size)) is none }
}

test "a design with surfaces reads back from its link, but not from one that's cut short" (
  seed: u64,
) {
  design = any_design(seed)
  link = write(design)
  expect read(link) == design
  for size in 0..link.size {
    if link[size] == '&' or size >= link.size - 6 { expect read(link.first_bytes(size)) is none }
  }
}

test "a link with a bad part is refused" {
  good = "dark.card=203040&warmth=-20&target=450&brand=5b4bd6"
  expect read(good)?.pinned(:dark, :card) == Rgb(0x203040)
  (from, to) =
    each(("dark", "dusk"), ("card", "cart"), ("203040", "20304g"), ("-20", "101"), ("450", "299"))
  expect read(good.replace(from, to)) is none
}

test "a link whose surfaces break the rules is refused" {
  good = "own.1=banner.page.brand.soft&own.2=tooltip.card.gray.solid&light.banner_link=0064e1"
    + "&warmth=20&target=450&brand=5b4bd6"
  expect read(good) == having([banner, tooltip], [(:own_link(1), 0x0064e1)])
  (from, to) = each(
    ("tooltip", "Tooltip"),
    ("tooltip", "banner-muted"),
    ("tooltip", ""),
    ("own.2", "own.1"),
    ("own.2", "own.-2"),
    ("own.2", "own.4294967296"),
    (".card.", ".button."),
    (".card.", ".2."),
    (".card.", ".3."),
    ("page.brand.soft&own.2=tooltip.card", "2.brand.soft&own.2=tooltip.1"),
    ("gray", "blue"),
    ("solid", "sol"),
    (".solid", ""),
    (".solid", ".solid.solid"),
    ("banner_link", "footer_link"),
    ("banner_link", "own_link"),
  )

  expect read(good.replace(from, to)) is none
}

test "a link can have twelve surfaces, but not thirteen" {
  expect read(write(tower())) == tower()
  expect read("own.99=x.page.gray.soft&{write(tower())}") is none
}
