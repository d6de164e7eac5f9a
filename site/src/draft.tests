import ./fixtures { small_plan }

const small = Draft { plan: small_plan }

fn squares(names: Str) -> List<Square> {
  names.split(' ').list().map(name => Square.parse(name) else panic("it's a real square"))
}

test "resizing keeps what still fits, and a truck that doesn't is off the map until there's room" {
  narrow = small.resized(3, 4)
  expect narrow.link().map == "ggg-gsr-dgg-ggg"
  expect narrow.plan.flaws() == [:no_outpost, :off_map(4)]
  expect narrow.resized(4, 3).link() == Link { ..small.link(), map: "gggg-gsrg-dggg" }
}

test "a tool changes just the squares that it's used on, and none beyond the edge" {
  expect small.worked(:ground(:marker), squares("A1 D2 E2 A0")).link()
    == Link { ..small.link(), map: "mggo-gsrm-dggg" }
  expect small.worked(:truck(1), squares("C3 D3 E3")).link()
    == Link { ..small.link(), trucks: "A1.4-D3.4-C1.4-A2.4-D3.4" }
}

test "a line has no gaps, whichever way it runs" {
  expect line_between(squares("A1")[0], squares("D2")[0]) == squares("B1 C2 D2")
  expect line_between(squares("C4")[0], squares("C1")[0]) == squares("C3 C2 C1")
  expect line_between(squares("D1")[0], squares("A4")[0]) == squares("C2 B3 A4")
  expect line_between(squares("C4")[0], squares("C4")[0]) == []
}

type Side = Int where 3 <= it <= 10
type Place = Int where -1 <= it <= 10
type Number = Int where 0 <= it < 5
type Fuel = Int where 0 <= it <= 24

type Change =
  | resize(Side, Side)
  | paint(Ground, Place, Place)
  | park(Number, Place, Place)
  | fill(Number, Fuel)
  | name(Text)

test "whatever is done to a draft, it reads back as it was saved" (changes: List<Change>) {
  var made = copy blank
  for change in changes {
    made = match change {
      :resize(width, height) => made.resized(width, height)
      :paint(ground, x, y) => made.worked(:ground(ground), [Square { x, y }])
      :park(truck, x, y) => made.worked(:truck(truck), [Square { x, y }])
      :fill(truck, cans) => made.fueled(truck, cans)
      :name(title) => made.titled(title)
    }

    expect Draft.read(made.link()) == made
  }
}

test "a saved draft that the workshop couldn't show is refused" {
  expect Draft.read(Link { ..small.link(), map: each("gg-gg", "", "ggg-gg-ggg") }) is none
  expect Draft.read(Link { ..small.link(), trucks: "A1.25-B1.4-C1.4-A2.4-D3.4" }) is none
}
