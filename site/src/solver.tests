import ./desert { Ground }
import ./fixtures { convoy_along, desert_of }

test "the round trip takes six cans each, and five won't do" {
  road = desert_of("D~O")
  expect solve(road, convoy_along([0; 5], [6; 5])) == :found([:east, :west])
  expect solve(road, convoy_along([0; 5], [5; 5])) == :hopeless
}

test "a search that's cut short doesn't call the position hopeless" {
  expect solve(desert_of("D~O"), convoy_along([0; 5], [6; 5]), limit: 1) == :gave_up
}

fn can_win_within(land: Desert, trucks: Convoy, orders: Int) -> Bool {
  if trucks.has_won(land) { return true }
  if orders == 0 { return false }

  // An order that changes nothing can't shorten a win.
  ends = Direction.all.map(way => Leg(land, trucks, way).end)
  ends.any(end => end != trucks and can_win_within(land, end, orders - 1))
}

type FewCans = Int where 0 <= it < 12

test "what's found wins, and trying every shorter list of orders doesn't" (
  grounds: [Ground; 4],
  first: FewCans,
  second: FewCans,
) {
  land = Desert { rows: [[:depot, grounds[0], grounds[1]], [grounds[2], grounds[3], :outpost]] }
  start = convoy_along([1, 2, 0, 0, 0], [first, second, 9, 9, 9])
  match solve(land, start) {
    :found(orders) => {
      var trucks = start
      for way in orders { trucks = Leg(land, trucks, way).end }
      expect trucks.has_won(land)
      expect not can_win_within(land, start, orders.size - 1)
    }
    :hopeless => expect not can_win_within(land, start, 5)
    :gave_up => panic("this desert is too small to give up on")
  }
}
