// The five trucks, and the two things that happen to them: they roll, and they share fuel.
// In the code a truck is an index from 0, and on the page it's a number from 1.
import ./desert { Desert, Direction, Square }
import ./sharing { Cans, Group, Places, Tanks, held_by, meets_apart, truck_count }

pub const all_trucks: [Int; truck_count] = [0, 1, 2, 3, 4]

pub type Convoy {
  pub readonly places: Places,
  pub readonly tanks: Tanks,
  pub readonly burned: Cans,
  pub readonly issued: Cans,
  pub readonly has_delivered: Bool,
}
  claim @tanks.sum() + @burned == @issued

// The reasons why a truck goes no further.
pub type Halt = empty | marker | ridge | stranded_truck | short_of_fuel

pub fn Convoy.new(places: Places, tanks: Tanks) -> Convoy {
  claim result.tanks == tanks and result.burned == 0
  claim result.places == places and not result.has_delivered

  Convoy { places, tanks, burned: 0, issued: tanks.sum(), has_delivered: false }
}

// Trucks that have fuel make room for each other. An empty one blocks its square.
pub fn Convoy.is_blocking(self, square: Square) -> Bool {
  claim result == (any truck in 0..truck_count { @places[truck] == square and @tanks[truck] == 0 })

  for truck in 0..truck_count {
    if @tanks[truck] == 0 and @places[truck] == square { return true }
  }

  false
}

// What keeps a truck from its next square, if anything. It may set off from a marker.
pub fn Convoy.halt(
  self,
  desert: Desert,
  truck: Int,
  way: Direction,
  is_setting_off: Bool,
) -> Halt? {
  require 0 <= truck < truck_count

  next = @places[truck].toward(way)
  ground = desert.ground_at(next)
  if @tanks[truck] == 0 { return :empty }
  if not is_setting_off and desert.ground_at(@places[truck]).has_marker { return :marker }
  if ground == :ridge { return :ridge }
  if @is_blocking(next) { return :stranded_truck }
  if ground.cost > @tanks[truck] { return :short_of_fuel }
  none
}

// The convoy after every truck that can has gone one square, all at the same moment.
pub fn Convoy.rolled(self, desert: Desert, way: Direction, is_setting_off: Bool) -> Convoy {
  claim result.issued == @issued
  claim every truck in 0..truck_count {
    has_obeyed(self, result.places, result.tanks, desert, truck, way, is_setting_off)
  }

  claim result.has_delivered
    == (@has_delivered or result.places.any(place => desert.ground_at(place) == :outpost))

  var places = @places, tanks = @tanks, burned = @burned
  for truck in 0..truck_count {
    if @halt(desert, truck, way, is_setting_off) is not none { continue }
    places[truck] = @places[truck].toward(way)
    cost = desert.ground_at(places[truck]).cost
    tanks[truck] -= cost
    burned += cost
  }

  is_at_outpost = places.any(place => desert.ground_at(place) == :outpost)
  Convoy { places, tanks, burned, issued: @issued, has_delivered: @has_delivered or is_at_outpost }
}

// A truck moves just when it can pay and nothing is in its way, and then it pays in full.
spec fn has_obeyed(
  before: Convoy,
  places: Places,
  tanks: Tanks,
  desert: Desert,
  truck: Int,
  way: Direction,
  is_setting_off: Bool,
) -> Bool {
  (here, fuel) = (before.places[truck], before.tanks[truck])
  next = here.toward(way)
  ground = desert.ground_at(next)
  is_flagged_down = desert.ground_at(here).has_marker and not is_setting_off
  if ground == :ridge or ground.cost > fuel or before.is_blocking(next) or is_flagged_down {
    places[truck] == here and tanks[truck] == fuel
  } else {
    places[truck] == next and tanks[truck] == fuel - ground.cost
  }
}

// Trucks have stopped together if they have the same meeting place. That's a truck's own square,
// unless it has pulled up behind empty trucks, and then it's the square of the furthest of those.
pub fn Convoy.meeting_places(self, way: Direction) -> Places {
  claim every truck in 0..truck_count {
    every other in 0..truck_count {
      if other != truck and is_alone(self, truck, way) { result[other] != result[truck] }
    }
  }

  claim every truck in 0..truck_count {
    every other in 0..truck_count {
      if are_together(self, truck, other, way) { result[truck] == result[other] }
    }
  }

  claim every group: Group {
    if is_separate(self, group, way) { meets_apart(result, group) }
  }

  var meetings = @places
  for truck in 0..truck_count {
    invariant every done in 0..truck { meetings[done] == @front_of_queue(@places[done], way) }

    meetings[truck] = @front_of_queue(@places[truck], way)
  }

  // The claims are far quicker to prove for one pair of trucks at a time.
  prove every truck in 0..truck_count {
    every other in 0..truck_count {
      is_right_to_meet(self, truck, other, way, meetings[truck] == meetings[other])
    }
  } by {
    fronts_are_right(self, truck, other, way)
  }

  meetings
}

fn Convoy.front_of_queue(self, square: Square, way: Direction) -> Square {
  claim if not @is_blocking(square.toward(way)) {
    result == square
  } else {
    @is_blocking(result)
      and (square.toward(way) == result or any place in @places { place.toward(way) == result })
  }

  claim every group: Group {
    every back in 0..truck_count {
      every front in 0..truck_count {
        if is_separate(self, group, way) and @places[back] == square and @places[front] == result {
          group[back] == group[front]
        }
      }
    }
  }

  decreases @places.count(place => is_ahead(place, square, way))

  next = square.toward(way)
  if @is_blocking(next) { @front_of_queue(next, way) } else { square }
}

// Two trucks that stopped together have to meet, and two from separate groups mustn't.
spec fn is_right_to_meet(
  convoy: Convoy,
  truck: Int,
  other: Int,
  way: Direction,
  do_meet: Bool,
) -> Bool {
  if not do_meet { return not are_together(convoy, truck, other, way) }
  (other == truck or not is_alone(convoy, truck, way)) and every group: Group {
    if is_separate(convoy, group, way) { group[truck] == group[other] }
  }
}

proof fn fronts_are_right(convoy: Convoy, truck: Int, other: Int, way: Direction) {
  require 0 <= truck < truck_count and 0 <= other < truck_count

  spec front = convoy.front_of_queue(convoy.places[truck], way)
  spec other_front = convoy.front_of_queue(convoy.places[other], way)
  claim is_right_to_meet(convoy, truck, other, way, front == other_front)
}

spec fn is_ahead(place: Square, square: Square, way: Direction) -> Bool {
  (place.x - square.x) * way.dx + (place.y - square.y) * way.dy > 0
}

// The convoy after the trucks that stopped together, heading this way, have evened out their tanks.
pub fn Convoy.shared(self, way: Direction) -> Convoy {
  claim result.places == @places and result.has_delivered == @has_delivered
  claim result.burned == @burned and result.issued == @issued
  claim every high in 0..truck_count {
    every low in 0..high {
      if are_together(self, low, high, way) or are_together(self, high, low, way) {
        0 <= result.tanks[low] - result.tanks[high] <= 1
      }
    }
  }

  // That goes for the two ends of a queue too, since all of it has one meeting place.
  claim every place in @meeting_places(way) {
    sharing.is_even_at(result.tanks, @meeting_places(way), place)
  }

  // A truck that met nobody keeps what it had.
  claim every truck in 0..truck_count {
    if is_alone(self, truck, way) { result.tanks[truck] == @tanks[truck] }
  }

  // Two separate groups never share: no can enters or leaves a group that met no outsider.
  claim every group: Group {
    if is_separate(self, group, way) { held_by(result.tanks, group) == held_by(@tanks, group) }
  }

  meetings = @meeting_places(way)

  // A lone truck is the only one at its meeting place, so sharing leaves its tank as it is.
  prove every truck in 0..truck_count {
    if is_alone(self, truck, way) { sharing.is_only_one(meetings, truck) }
  }

  Convoy { ..self, tanks: sharing.evened_out(@tanks, meetings) }
}

// Whether a truck is on the same square as another, or has pulled up behind one that's empty.
spec fn are_together(convoy: Convoy, truck: Int, other: Int, way: Direction) -> Bool {
  convoy.places[truck] == convoy.places[other]
    or (convoy.places[truck].toward(way) == convoy.places[other] and convoy.tanks[other] == 0)
}

spec fn is_alone(convoy: Convoy, truck: Int, way: Direction) -> Bool {
  every other in 0..truck_count {
    other == truck
      or not (are_together(convoy, truck, other, way) or are_together(convoy, other, truck, way))
  }
}

// No member of the group has stopped together with a truck that's outside it.
spec fn is_separate(convoy: Convoy, group: Group, way: Direction) -> Bool {
  every truck in 0..truck_count {
    every other in 0..truck_count {
      if are_together(convoy, truck, other, way) { group[truck] == group[other] }
    }
  }
}

pub fn Convoy.trucks_at(self, square: Square) -> List<Int> {
  all_trucks.filter(truck => @places[truck] == square)
}

pub fn Convoy.home_count(self, desert: Desert) -> Int {
  @places.count(place => desert.ground_at(place) == :depot)
}

pub fn Convoy.has_won(self, desert: Desert) -> Bool {
  claim result == (@has_delivered and every place in @places { desert.ground_at(place) == :depot })

  @has_delivered and @home_count(desert) == truck_count
}
