// Draws what an order would do: where each truck would stop, and the fuel that it would have.
import ../frames { angle_of }
import ../leg { Leg }
import ../sharing { truck_count }
import ./geometry { center }
import ./terrain { At }
import ./trucks { FuelTag }

pub view Arrows(leg: Leg) {
  for truck in 0..truck_count {
    (from, to) = (center(leg.start.places[truck]), center(leg.end.places[truck]))
    length = (to.x - from.x).abs() + (to.y - from.y).abs()
    if length == 0 { continue }

    // Each truck has a lane of its own, so that arrows along one road can be told apart.
    lane = (truck - 2) * 12
    <path
      class="arrow truck-{truck + 1}"
      transform="translate({from.pair()}) rotate({angle_of(leg.way)})"
      d="M0,{lane - 3}H{length}v-6l17,9l-17,9v-6H0z"
    />
  }
}

pub view Stops(leg: Leg) {
  for truck, place in leg.end.places key truck {
    crowd = leg.end.trucks_at(place)
    if crowd[0] != truck or not crowd.any(other => leg.affects(other)) { continue }

    <At square={place} class="stop">
      <rect x="-46" y="-46" width="92" height="92" rx="14"/>
      <FuelTag trucks={leg.end} place={place}/>
    </At>
  }
}
