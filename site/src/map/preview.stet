// Draws what an order would do: where each truck would stop, and the fuel that it would have.
import ../convoy { all_trucks }
import ../frames { Frame, angle_of }
import ../leg { Leg }
import ./geometry { center }
import ./terrain { At }
import ./trucks { FuelTag, offset_of }

// An arrow begins under its truck, and is in its lane this far from the middle of the square.
const merge_distance = 70

// Trucks that drive along one row or column each get a lane, so that their arrows can be told
// apart. The lanes are in the order that the trucks stand in, from left to right.
fn lane_of(frame: Frame, leg: Leg, truck: Int) -> Int {
  roads = leg.start.places.map(place => if leg.way.dx == 0 { place.x } else { place.y })
  traffic = all_trucks.filter(other => roads[other] == roads[truck] and leg.moves(other))
  ranks = all_trucks.map(other => (offset_of(frame, other, leg.way).1, other))
  traffic.count(other => ranks[other] < ranks[truck]) * 16 - (traffic.size - 1) * 8
}

pub view Arrows(frame: Frame, leg: Leg) {
  for truck in all_trucks if leg.moves(truck) {
    (from, to) = (center(leg.start.places[truck]), center(leg.end.places[truck]))
    length = (to.x - from.x).abs() + (to.y - from.y).abs()
    (ahead, aside) = offset_of(frame, truck, leg.way)
    lane = lane_of(frame, leg, truck)
    tail = "M{merge_distance},{lane + 3}L{ahead},{aside + 3}v-6L{merge_distance},{lane - 3}"
    <path
      class="arrow truck-{truck + 1}"
      transform="translate({from.pair()}) rotate({angle_of(leg.way)})"
      d="{tail}H{length}v-6l17,9l-17,9v-6z"
    />
  }
}

pub view Stops(leg: Leg) {
  for truck, place in leg.end.places key truck {
    crowd = leg.end.trucks_at(place)
    if crowd[0] != truck or not crowd.any(other => leg.affects(other)) { continue }

    <At square={place} class="stop">
      <rect x="-46" y="-46" width="92" height="92" rx="14"/>
      <FuelTag trucks={leg.end} place={place}/>
    </At>
  }
}
