import ./fixtures { places_along }

test "leftover cans go to the lowest numbers, whoever brought them" {
  expect evened_out([0, 0, 0, 0, 13], places_along([0, 0, 0, 0, 0])) == [3, 3, 3, 2, 2]
  expect evened_out([0, 0, 0, 0, 1], places_along([0, 0, 0, 0, 0])) == [1, 0, 0, 0, 0]
}

test "each meeting shares only its own fuel" {
  expect evened_out([9, 0, 4, 2, 7], places_along([0, 1, 2, 0, 1])) == [6, 4, 4, 5, 3]
}

type Column = Int where 0 <= it < 3
type FewCans = Int where 0 <= it < 40

test "sharing is the same as dealing out each pool a can at a time" (
  cans: [FewCans; 5],
  columns: [Column; 5],
) {
  var tanks: Tanks = [0; 5], dealt: Tanks = [0; 5], xs = [0; 5]
  for truck in 0..5 {
    tanks[truck] = cans[truck]
    xs[truck] = columns[truck]
  }

  for column in 0..3 {
    trucks = [0, 1, 2, 3, 4].filter(truck => xs[truck] == column)
    for can in 0..trucks.sum(truck => tanks[truck]) { dealt[trucks[can % trucks.size]] += 1 }
  }

  expect evened_out(tanks, places_along(xs)) == dealt
}
