// The route that's being made, and the changes that can be made to it.
import ./desert { Desert, Ground, Square }
import ./link { Link, longest_title }
import ./plan { Plan, fullest_tank, has_legal_size }
import ./route { Route }
import ./sharing { truck_count }

pub data Draft { plan: Plan, title: Text = "" }

// What a click on the map puts there.
pub type Tool = ground(Ground) | truck(Int)

// The trucks stand where the smallest map still has room for them.
pub const blank = Draft {
  plan: Plan {
    land: Desert { rows: List.filled(5, List.filled(7, Ground.gravel)) },
    places: [
      Square { x: 0, y: 0 },
      Square { x: 2, y: 0 },
      Square { x: 1, y: 1 },
      Square { x: 0, y: 2 },
      Square { x: 2, y: 2 },
    ],
    tanks: [16; truck_count],
  },
}

pub fn Draft.copy_of(charted: Route) -> Draft {
  Draft { plan: Plan.of(charted), title: charted.title }
}

// A draft is saved as its link.
pub fn Draft.link(self) -> Link { Link.of(@plan, @title) }

// It's none if the workshop couldn't have saved this.
pub fn Draft.read(saved: Link) -> Draft? {
  plan = saved.plan() catch _ { return none }
  if not has_legal_size(plan.land) or plan.tanks.any(cans => cans > fullest_tank) { return none }
  Draft { plan }.titled(saved.title)
}

pub fn Draft.titled(self, title: Str) -> Draft {
  Draft { plan: @plan, title: title.first_chars(longest_title) }
}

// The north-west corner stays, and new ground is gravel. No truck moves, so one may be left off.
pub fn Draft.resized(self, width: Size, height: Size) -> Draft {
  claim result.plan.places == @plan.places and result.plan.tanks == @plan.tanks
  claim result.plan.land.rows.size == height and every y, row in result.plan.land.rows {
    row.size == width and every x, ground in row {
      ground == (if @plan.land.has(Square { x, y }) { @plan.land.rows[y][x] } else { :gravel })
    }
  }

  rows = List.filled_by(height, y => List.filled_by(width, x => kept(@plan.land, Square { x, y })))
  Draft { ..self, plan: Plan { ..@plan, land: Desert { rows } } }
}

fn kept(land: Desert, square: Square) -> Ground {
  if land.has(square) { land.ground_at(square) } else { :gravel }
}

pub fn Draft.fueled(take self, truck: Int, cans: Int) -> Draft {
  @plan.tanks[truck] = cans
  self
}

// Uses the tool on each square in turn. A drag can leave the map, so those beyond it are passed by.
pub fn Draft.worked(take self, tool: Tool, squares: [Square]) -> Draft {
  for square in squares {
    if not @plan.land.has(square) { continue }
    match tool {
      :ground(ground) => @plan.land.rows[square.y][square.x] = ground
      :truck(truck) => @plan.places[truck] = square
    }
  }

  self
}

// The squares after one, on a straight line to another. A quick drag is heard only now and then.
pub fn line_between(from: Square, to: Square) -> List<Square> {
  (dx, dy) = (to.x - from.x, to.y - from.y)
  steps = max(dx.abs(), dy.abs())
  List.filled_by(steps, i => Square {
    x: from.x + (2 * dx * (i + 1) + steps).floor_div(2 * steps),
    y: from.y + (2 * dy * (i + 1) + steps).floor_div(2 * steps),
  })
}
