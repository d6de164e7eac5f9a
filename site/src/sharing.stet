// How trucks that have stopped together even out their tanks.
import ./desert { Square }

pub const truck_count = 5

// Fuel only comes in whole cans.
pub type Cans = Int where it >= 0

// Each of these has an item for each truck, in the order of their numbers.
pub type Tanks = [Cans; truck_count]
pub type Places = [Square; truck_count]

// Some of the trucks, with true for each member.
pub type Group = [Bool; truck_count]

pub spec fn held_by(tanks: Tanks, group: Group) -> Int {
  range_list(0, truck_count).sum(truck => if group[truck] { tanks[truck] } else { 0 })
}

// No member has the same place as a truck outside the group.
pub spec fn meets_apart(places: Places, group: Group) -> Bool {
  every truck in 0..truck_count {
    every other in 0..truck_count {
      if places[truck] == places[other] { group[truck] == group[other] }
    }
  }
}

// The fuel that's held at one place, by the first `count` trucks.
pub spec fn pool_at(tanks: Tanks, places: Places, place: Square, count: Int) -> Int {
  if not 0 < count <= truck_count { return 0 }
  last = count - 1
  pool_at(tanks, places, place, last) + (if places[last] == place { tanks[last] } else { 0 })
}

// Of any two trucks at this place, the lower number has as much as the other, or one can more.
pub spec fn is_even_at(tanks: Tanks, places: Places, place: Square) -> Bool {
  every high in 0..truck_count {
    every low in 0..high {
      if places[low] == place and places[high] == place { 0 <= tanks[low] - tanks[high] <= 1 }
    }
  }
}

pub spec fn is_only_one(places: Places, truck: Int) -> Bool {
  every other in 0..truck_count { other == truck or places[other] != places[truck] }
}

// The tanks after every truck has shared with the others that have the same meeting place.
pub fn evened_out(tanks: Tanks, places: Places) -> Tanks {
  claim every place in places { is_even_at(result, places, place) }

  // No can is made or lost, and none passes between trucks that didn't meet.
  claim result.sum() == tanks.sum()
  claim every place: Square {
    pool_at(result, places, place, truck_count) == pool_at(tanks, places, place, truck_count)
  }

  claim every truck in 0..truck_count {
    if is_only_one(places, truck) { result[truck] == tanks[truck] }
  }

  claim every group: Group {
    if meets_apart(places, group) { held_by(result, group) == held_by(tanks, group) }
  }

  var shared = tanks
  for done, place in places {
    invariant every earlier in places[..done] { is_even_at(shared, places, earlier) }

    // Each meeting only moves fuel about.
    invariant shared.sum() == tanks.sum()

    shared = evened_out_at(shared, places, place)
  }

  shared
}

fn evened_out_at(tanks: Tanks, places: Places, place: Square) -> Tanks {
  claim is_even_at(result, places, place)
  claim result.sum() == tanks.sum()
  claim pool_at(result, places, place, truck_count) == pool_at(tanks, places, place, truck_count)
  claim every truck in 0..truck_count { places[truck] == place or result[truck] == tanks[truck] }
  claim every group: Group {
    if meets_apart(places, group) { held_by(result, group) == held_by(tanks, group) }
  }

  sharers = places.count(other => other == place)
  if sharers == 0 { return tanks }

  var pool: Cans = 0
  for truck in 0..truck_count {
    invariant pool == pool_at(tanks, places, place, truck)

    if places[truck] == place { pool += tanks[truck] }
  }

  share = pool / sharers
  var shared = tanks, leftover = pool % sharers
  for truck in 0..truck_count {
    spec waiting = places[truck..].count(other => other == place)

    invariant 0 <= leftover <= waiting
    invariant pool_at(shared, places, place, truck) + share * waiting + leftover == pool
    invariant shared.sum() - pool_at(shared, places, place, truck)
      == tanks.sum() - pool_at(tanks, places, place, truck)
    invariant every other in 0..truck_count {
      if other >= truck or places[other] != place {
        shared[other] == tanks[other]
      } else {
        shared[other] == share + 1 or (shared[other] == share and leftover == 0)
      }
    }

    invariant every high in 0..truck {
      every low in 0..high {
        if places[low] == place and places[high] == place { shared[low] >= shared[high] }
      }
    }

    if places[truck] != place { continue }
    extra = min(leftover, 1)
    shared[truck] = share + extra
    leftover -= extra
  }

  shared
}
