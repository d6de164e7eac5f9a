import ./campaign
import ./fixtures { plan_of, small, small_plan }

test "a link has the rows from north to south, and the trucks in number order" {
  expect small.plan() == small_plan
  expect "{Link.of(Plan.of(campaign.routes[0]), "").address()}"
    == "?map=ggggggo-ggggrrg-rrrgrgg-rgggggg-dgggggg&trucks=C2.24-E5.3-A2.13-B4.18-A1.16"
  expect Link.of(plan_of(".~#!DO", "J10:0 A1:1 A1:2 A1:3 A1:24"), "")
    == Link { map: "gsrmdo", trucks: "J10.0-A1.1-A1.2-A1.3-A1.24" }
}

test "a link that can't be read says why" {
  expect Link { ..small, map: "" }.plan() fails Malformed.no_map
  expect Link {
    ..small,
    map: each("gggo-gsr-dggg", "gggo--dggg", "ggo-ggg-dgg-"),
  }.plan() fails Malformed.uneven_rows

  expect Link {
    ..small,
    map: each("ggxo", "GGGO", "ggéo", "gg o"),
  }.plan() fails Malformed.strange_letter
}

test "a link needs just five trucks" {
  trucks =
    each("", "A1.4-B1.4-C1.4-A2.4", "A1.4-B1.4-C1.4-A2.4-D3.4-A1.4", "A1.-4-A1.4-A1.4-A1.4-A1.4")
  expect Link { ..small, trucks }.plan() fails Malformed.wrong_truck_count
}

test "a truck needs a square and a whole number of cans" {
  entry =
    each("", "A1", "A1.", ".4", "A.4", "a1.4", "é1.4", "Aé.4", "A1.4.5", "A1.+4", "A+1.4", "A1:4")
  expect Link { ..small, trucks: "A1.4-{entry}-C1.4-A2.4-D3.4" }.plan() fails Malformed.unreadable(
    1
  )
}

test "a title is cut to 40 characters, however many bytes they take" {
  letter = each("x", "é", "🚚")
  expect Link { ..small, title: letter.repeat(each(40, 41, 500)) }.shown_title()
    == letter.repeat(40)
}

expect Link { ..small, title: each("", "  ", "\u{a0}\n") }.shown_title() == "A homemade route"

test "a title can't add to the link's other parts" {
  expect "{Link { ..small, title: "a&map=b #+%" }.address()}"
    == "?map={small.map}&trucks={small.trucks}&title=a%26map%3Db%20%23%2B%25"
}

test "no text makes the reader panic" (map: Text, entry: Text) {
  _ = Link { ..small, map }.plan().flaws() catch _ { [] }
  _ = Link { ..small, trucks: "{entry}-B1.4-C1.4-A2.4-D3.4" }.plan().flaws() catch _ { [] }
}
