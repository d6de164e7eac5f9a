import random
import ./campaign
import ./desert { Ground, Square }
import ./fixtures { columns_of, convoy_along, desert_of }
import ./sharing { Tanks }

test "trucks drive until a ridge, a marker or the map's edge" {
  leg = Leg(desert_of("..#..!.D.O.."), convoy_along([0, 3, 5, 7, 9], [9; 5]), :east)
  expect columns_of(leg.end) == [1, 5, 7, 9, 11]
  expect leg.end.tanks == [8, 7, 7, 7, 7]
  expect leg.steps.size == 2 and leg.burned() == 9 and not leg.has_sharing()
}

test "a truck that passes a parked one doesn't share with it" {
  leg = Leg(desert_of("..~.#."), convoy_along([0, 1, 5, 5, 5], [9, 1, 1, 1, 1]), :east)
  expect columns_of(leg.end) == [3, 1, 5, 5, 5]
  expect leg.end.tanks == [5, 1, 1, 1, 1]
}

test "a truck that runs dry stops the one behind it, which helps it" {
  leg = Leg(desert_of("......#."), convoy_along([2, 0, 7, 7, 7], [1, 9, 1, 1, 1]), :east)
  expect columns_of(leg.end) == [3, 2, 7, 7, 7]
  expect leg.stopped.tanks == [0, 7, 1, 1, 1]
  expect leg.end.tanks == [4, 3, 1, 1, 1]
  expect (leg.gain(0), leg.gain(1)) == (4, -4)
}

test "an order that only passes fuel isn't idle" {
  trucks = convoy_along([0, 0, 0, 0, 1], [3, 3, 3, 3, 0])
  expect not Leg(desert_of(".."), trucks, :east).is_idle()
  expect Leg(desert_of(".."), trucks, :west).is_idle()
}

type Column = Int where 0 <= it < 5
type Row = Int where 0 <= it < 2
type FewCans = Int where 0 <= it < 12
data Start { x: Column, y: Row, fuel: FewCans }
data PlainTruck { at: Square, fuel: Int, is_rolling: Bool = true }

// The plain model keeps a flag for each truck that's still rolling.
fn drive_plainly(land: Desert, edit trucks: List<PlainTruck>, way: Direction) {
  for edit truck in trucks { truck.is_rolling = true }
  while trucks.any(truck => truck.is_rolling) {
    wrecks = trucks.filter(truck => truck.fuel == 0).map(truck => truck.at)
    for edit truck in trucks {
      next = truck.at.toward(way)
      ground = land.ground_at(next)
      price = if ground == :sand { 2 } else { 1 }
      if ground == :ridge or wrecks.has(next) or truck.fuel < price { truck.is_rolling = false }
      if not truck.is_rolling { continue }
      truck = PlainTruck {
        at: next,
        fuel: truck.fuel - price,
        is_rolling: ground is :sand | :gravel,
      }
    }
  }
}

// It joins trucks into groups pair by pair, and deals out each group's fuel a can at a time.
fn share_plainly(edit trucks: List<PlainTruck>, way: Direction) {
  var groups: List<Int> = [0, 1, 2, 3, 4]
  for a, one in trucks {
    for b, other in trucks {
      if one.at == other.at or (other.fuel == 0 and one.at.toward(way) == other.at) {
        (kept, merged) = (groups[a], groups[b])
        groups = groups.map(group => if group == merged { kept } else { group })
      }
    }
  }

  for group in 0..5 {
    members = [0, 1, 2, 3, 4].filter(truck => groups[truck] == group)
    pool = members.sum(truck => trucks[truck].fuel)
    for truck in members { trucks[truck].fuel = 0 }
    for can in 0..pool { trucks[members[can % members.size]].fuel += 1 }
  }
}

fn expect_as_plain_model(land: Desert, take plain: List<PlainTruck>, orders: [Direction]) {
  var places = [Square { x: 0, y: 0 }; 5], tanks: Tanks = [0; 5]
  for i, truck in plain {
    places[i] = truck.at
    tanks[i] = truck.fuel
  }

  var trucks = Convoy(places, tanks)
  for way in orders {
    leg = Leg(land, trucks, way)
    trucks = leg.end
    drive_plainly(land, edit plain, way)

    // The claim on `halt` doesn't say that it has an answer for every truck.
    for i, truck in plain { expect (leg.halt(land, i) == :empty) == (truck.fuel == 0) }
    share_plainly(edit plain, way)
    for i, truck in plain {
      expect trucks.places[i] == truck.at and trucks.tanks[i] == truck.fuel
    }
  }
}

fn truck_at(x: Int, y: Int, fuel: Int) -> PlainTruck { PlainTruck { at: Square { x, y }, fuel } }

test "a run of orders matches a plain model" (
  grounds: [Ground; 10],
  starts: [Start; 5],
  orders: List<Direction>,
) {
  land = Desert { rows: [grounds[..5], grounds[5..]] }
  expect_as_plain_model(land, starts.map(start => truck_at(start.x, start.y, start.fuel)), orders)
}

// Most squares are open, so that drives are long.
const open_country = desert_of("..............~~~~~~#!DO").rows[0]

// A map that's one square wide keeps the trucks in a line, where they form queues.
test "long drives and queues match the plain model in every direction" (seed: Int) {
  var rng = random.new(seed)
  for (width, height) in [(12, 1), (1, 12), (2, 7), (12, 12)] {
    rows = List.filled_by(height, _ => rng.sample(open_country, width))
    trucks = List.filled_by(5, _ => {
      fuel = rng.below(if rng.chance(0.5) { 3 } else { 60 })
      truck_at(rng.below(width), rng.below(height), fuel)
    })

    orders = List.filled_by(12, _ => Direction.all[rng.below(4)])
    expect_as_plain_model(Desert { rows }, trucks, orders)
  }
}

test "any orders on the twelve routes match the plain model" (orders: [Direction; 16]) {
  for charted in campaign.routes {
    start = charted.start
    trucks = List.filled_by(5, i => PlainTruck { at: start.places[i], fuel: start.tanks[i] })
    expect_as_plain_model(charted.land, trucks, orders)
  }
}

// A convoy on open gravel, each truck this many squares along a line that runs the way of the
// order.
fn leg_in_line(way: Direction, distances: [Int; 5], tanks: Tanks) -> Leg {
  var places = [Square { x: 0, y: 0 }; 5]
  for truck, distance in distances {
    places[truck] = match way {
      :north => Square { x: 3, y: 25 - distance }
      :east => Square { x: distance, y: 3 }
      :south => Square { x: 3, y: distance }
      :west => Square { x: 25 - distance, y: 3 }
    }
  }

  Leg(Desert { rows: List.filled(26, List.filled(26, Ground.gravel)) }, Convoy(places, tanks), way)
}

test "a truck crosses the widest map to help a queue of four" {
  leg = leg_in_line(each(Direction.all), [25, 22, 0, 24, 23], [0, 0, 33, 0, 0])
  expect leg.steps.size == 21 and leg.end.tanks == [3, 3, 2, 2, 2]
}

test "two queues that touch don't share, since the truck that joins them isn't empty" {
  // One faces Two, who is empty and faces Three. Three has fuel, and faces Four and Five.
  leg = leg_in_line(each(Direction.all), [0, 5, 6, 7, 8], [9, 0, 31, 0, 0])
  expect leg.end.tanks == [3, 2, 11, 10, 10]
}
