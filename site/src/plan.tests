import ./campaign
import ./desert { Ground }
import ./fixtures { plan_of, small_map }

fn complaints(drawing: Str, trucks: Str) -> List<Text> {
  plan_of(drawing, trucks).flaws().map(flaw => flaw.words())
}

test "trucks may start together, on sand or in a depot, empty or full" {
  expect complaints(small_map, "A1:0 A1:24 B2:4 A3:4 D3:4") == []
}

test "each of the twelve is legal" {
  for charted in campaign.routes {
    expect Plan.of(charted).flaws() == [] and Plan.of(charted).start() == charted.start
  }
}

test "each flaw of a truck is told, under its number" {
  expect complaints(small_map, "C2:4 D1:4 E1:25 A4:4 A0:4") == [
    "Truck 1 is on a ridge.",
    "Truck 2 is on the outpost.",
    "Truck 3 is off the map.",
    "Truck 3 has more than 24 cans.",
    "Truck 4 is off the map.",
    "Truck 5 is off the map.",
  ]
}

test "a map needs one outpost, and any number of depots but none" {
  trucks = "A1:4 A1:4 A1:4 A1:4 A1:4"
  expect complaints("...\n...\n...", trucks) == ["There's no outpost.", "There's no depot."]
  expect complaints("..O\n..O\nD..", trucks) == ["There's more than one outpost."]
  expect complaints("..O\nD..\nD.D", trucks) == []
}

test "a side has from 3 to 10 squares" {
  (width, height) = (each(2, 3, 10, 11), each(2, 3, 10, 11))
  var plan = plan_of("D", "A1:4 A1:4 A1:4 A1:4 A1:4")
  plan.land.rows = List.filled(height, List.filled(width, Ground.depot))
  plan.land.rows[1][1] = :outpost
  expect plan.flaws() == (if width is 3 | 10 and height is 3 | 10 { [] } else { [:wrong_size] })
}
