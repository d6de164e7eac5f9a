// Draws the trucks, their fuel and the tracks that they leave.
import ../convoy { Convoy, all_trucks }
import ../desert { Direction, Square }
import ../frames { Frame, angle_of }
import ../sharing { truck_count }
import ./geometry { center }

// Where each truck parks in a square that holds several, as seen when they face east.
table berth(crowd: Int, rank: Int) -> (Int, Int) {
  2 | 0 => (0, -19)
  2 | 1 => (0, 19)
  3 | 0 => (0, -27)
  3 | 2 => (0, 27)
  4 | 0 => (23, -15)
  4 | 1 => (23, 15)
  5 | 0 => (23, -26)
  5 | 1 => (23, 0)
  5 | 2 => (23, 26)
  4 | 2 => (-23, -15)
  4 | 3 => (-23, 15)
  5 | 3 => (-23, -14)
  5 | 4 => (-23, 14)
  _ | _ => (0, 0)
}

fn berth_of(trucks: Convoy, truck: Int) -> (Int, Int) {
  crowd = trucks.trucks_at(trucks.places[truck])
  berth(crowd.size, crowd.count(other => other < truck))
}

// How far a truck is drawn ahead of its square's middle, and to the right of it, for someone who
// looks this way. A crowd turns as one, so that depends on the way that it faces.
pub fn offset_of(frame: Frame, truck: Int, way: Direction) -> (Int, Int) {
  (x, y) = berth_of(frame.trucks, truck)
  match (frame.angles[truck] - angle_of(way)).floor_mod(360) {
    0 => (x, y)
    90 => (-y, x)
    180 => (-x, -y)
    else => (y, -x)
  }
}

table scale_in(crowd: Int) -> F64 {
  1    => 1.05
  2    => 0.88
  3    => 0.7
  else => 0.62
}

pub view Trucks(frame: Frame, shown: List<Int> = all_trucks) {
  for truck in reverse 0..truck_count if shown.has(truck) { <Truck frame={frame} truck={truck}/> }

  // The tags come after all the trucks, so that no truck covers one.
  for truck, place in frame.trucks.places key truck {
    if not shown.has(truck) { continue }

    <g class="gliding" style.translate="{center(place).x}px {center(place).y}px">
      if frame.trucks.trucks_at(place).first() == truck {
        <FuelTag trucks={frame.trucks} place={place}/>
      }
    </g>
  }
}

view Truck(frame: Frame, truck: Int) {
  place = frame.trucks.places[truck]
  crowd = frame.trucks.trucks_at(place)
  (x, y) = berth_of(frame.trucks, truck)

  <g
    class="gliding truck truck-{truck + 1}"
    class.dry={frame.trucks.tanks[truck] == 0}
    style.translate="{center(place).x}px {center(place).y}px"
  >
    if frame.gains[truck] > 0 { <circle class="splash" r="56"/> }
    <g class="turning" style.rotate="{frame.angles[truck]}deg">
      <g class="turning" style.translate="{x}px {y}px" style.scale="{scale_in(crowd.size)}">
        <Body/>
        <g class="turning" style.translate="-11px 0" style.rotate="{-frame.angles[truck]}deg">
          <text class="numeral" y="9">"{truck + 1}"</text>
        </g>
      </g>
    </g>
  </g>
}

view Body() {
  <rect class="shade" x="-37" y="-21" width="75" height="42" rx="10"/>
  for x in [-30, -15, 17] {
    <rect class="wheels" x={x} y="-20" width="12" height="40" rx="3"/>
  }
  <rect class="painted" x="20" y="-12" width="15" height="24" rx="5"/>
  <rect class="painted" x="10" y="-15" width="16" height="30" rx="4"/>
  <path class="glass" d="M20,-11l5,1v20l-5,1z"/>
  <path class="lamps" d="M34,-9v3m0,12v3"/>
  <rect class="painted" x="-34" y="-17" width="45" height="34" rx="5"/>
  <path class="ribs" d="M-27,-15v30M4,-15v30"/>
}

// Shows the fuel in each tank on a square, as "7", or as "6–7" if they differ.
pub view FuelTag(trucks: Convoy, place: Square) {
  tanks = trucks.trucks_at(place).map(truck => trucks.tanks[truck])
  least = tanks.min() else return
  most = tanks.max() else return
  half_width = if least == most and most > 0 { 24 } else { 36 }

  <g class="fuel-tag" class.dry={least == 0} transform="translate(0 47)">
    <rect x={-half_width} y="-11" width={2 * half_width} height="22" rx="11"/>
    if most == 0 {
      <text y="5">"EMPTY"</text>
    } else {
      <path d="M{8 - half_width},6v-9l3,-3h6v12z"/>
      <text x="6" y="5">
        if least == most { "{most}" } else { "{least}–{most}" }
      </text>
    }
  </g>
}

pub view Tracks(film: List<Frame>) {
  for truck in 0..truck_count {
    <polyline
      class="tracks"
      points={film.map(frame => center(frame.trucks.places[truck]).pair()).join(" ")}
    />
  }
}
