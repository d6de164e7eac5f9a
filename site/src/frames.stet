// A trip as a film, with a frame for each square driven and one for the end of each order.
import ./convoy { Convoy }
import ./desert { Direction }
import ./leg { Leg }
import ./sharing { truck_count }

pub data Frame {
  trucks: Convoy,
  angles: [Int; truck_count] = [0; truck_count],  // In degrees, clockwise from east.
  gains: [Int; truck_count] = [0; truck_count],   // The cans that have just changed hands.
  legs_done: Int = 0,
}

pub fn film(start: Convoy, legs: [Leg]) -> List<Frame> {
  // It shows each step of each leg and then the shared tanks, in order, and nothing else.
  claim result.map(frame => frame.trucks) == [start] + legs.flat_map(leg => leg.steps + [leg.end])

  var frame = Frame { trucks: start }
  var frames: List<Frame> = [frame]
  for done, leg in legs {
    invariant frames.map(it => it.trucks)
      == [start] + legs[..done].flat_map(it => it.steps + [it.end])

    spec before = frames.map(it => it.trucks)
    for driven, step in leg.steps {
      invariant frames.map(it => it.trucks) == before + leg.steps[..driven]

      frame = frame.followed_by(step, leg.way)
      frames.push(frame)
    }

    frame = frame.followed_by(leg.end, leg.way)
    frame.legs_done += 1
    for truck in 0..truck_count { frame.gains[truck] = leg.gain(truck) }
    frames.push(frame)
  }

  frames
}

// Trucks turn to face the order, except on a square where one is stranded.
fn Frame.followed_by(self, trucks: Convoy, way: Direction) -> Frame {
  var angles = @angles
  for truck, place in @trucks.places {
    is_stranded = @trucks.is_blocking(place) and trucks.is_blocking(trucks.places[truck])
    if not is_stranded or trucks.places[truck] != place {
      angles[truck] = turned(angles[truck], way)
    }
  }

  Frame { trucks, angles, legs_done: @legs_done }
}

pub table angle_of(way: Direction) -> Int {
  :east  => 0
  :south => 90
  :west  => 180
  :north => 270
}

// The angle isn't wrapped at 360, so that a truck is always seen to take the shorter turn.
fn turned(angle: Int, way: Direction) -> Int {
  angle + (angle_of(way) - angle + 90).floor_mod(360) - 90
}
