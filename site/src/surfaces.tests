fn named(id: SurfaceId, name: Str, base: Role = :page) -> OwnSurface {
  OwnSurface { id, name, base, tint: :gray, fill: :soft }
}

fn beside_banner(name: Str) -> Refusal? { refusal_of([named(1, "banner"), named(2, name)]) }

test beside_banner {
  ""                          => some(:bad_name)
  "Promo"                     => some(:bad_name)
  "2col"                      => some(:bad_name)
  "my banner"                 => some(:bad_name)
  "promo-"                    => some(:bad_name)
  "-promo"                    => some(:bad_name)
  "a--b"                      => some(:bad_name)
  "a_b"                       => some(:bad_name)
  "café"                      => some(:bad_name)
  "abcdefghijklmnopqrstuvwxy" => some(:bad_name)
  "card"                      => some(:name_taken("card"))
  "banner"                    => some(:name_taken("banner"))
  "banner-link"               => some(:name_taken("banner-link"))
  "banner-muted"              => some(:name_taken("banner-muted-text"))
  "muted"                     => some(:name_taken("muted-text"))
  "banner-2"                  => none
  "x"                         => none
  "abcdefghijklmnopqrstuvwx"  => none
}

test "a surface's old names don't stand in the way of its new ones" {
  expect refusal_of(with_surface([named(1, "banner")], named(1, "banner-muted"))) is none
}

test "twelve surfaces can sit each on the next, and a thirteenth is refused" {
  tower = List.filled_by(12, at => {
    named(u32(at), "s{at}", if at == 11 { :card } else { :own_fill(u32(at + 1)) })
  })

  expect refusal_of(tower) is none and beneath(tower, 0).size == 12
  expect beneath(tower, 10) == [Role.own_fill(11), :card]
  expect refusal_of(with_surface(tower, named(12, "x"))) == :too_many
  expect refusal_of(with_surface(tower, named(11, "x", :own_fill(0)))) == :groundless
}

test "a surface sits on the page, the card, the sidebar or another one that's there" {
  base = each<Role>(:own_fill(2), :own_fill(3), :own_text(1), :button, :text)
  expect refusal_of([named(1, "a"), named(2, "b", base)]) == :groundless
}

test "two surfaces can't share an id" {
  expect refusal_of([named(1, "a"), named(1, "b")]) is not none
}

test "what sat on a surface that goes sits on what that sat on" {
  (low, middle, top) =
    (named(1, "a", :card), named(2, "b", :own_fill(1)), named(3, "c", :own_fill(2)))
  expect without([top, middle, low], 2) == [named(3, "c", :own_fill(1)), low]
  expect without([top, middle, low], 1) == [top, named(2, "b", :card)]
}
