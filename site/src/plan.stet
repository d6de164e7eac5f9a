// A route's map, trucks and fuel before it has a par, and what makes them legal.
import ./convoy { Convoy }
import ./desert { Desert, Ground, Square }
import ./route { Route }
import ./sharing { Places, Tanks, truck_count }

pub const shortest_side = 3
pub const longest_side = 10
pub const fullest_tank = 24

// It may be illegal, as a player's draft usually is.
pub data Plan { land: Desert, places: Places, tanks: Tanks }

// The route as it starts.
pub fn Plan.of(charted: Route) -> Plan {
  Plan { land: charted.land, places: charted.start.places, tanks: charted.start.tanks }
}

pub fn Plan.start(self) -> Convoy { Convoy(@places, @tanks) }

pub spec fn is_legal(plan: Plan) -> Bool {
  is_legal_map(plan.land.rows) and every truck in 0..truck_count { is_legal_truck(plan, truck) }
}

spec fn is_legal_map(rows: List<List<Ground>>) -> Bool {
  3 <= rows.size <= 10
    and (every row in rows { 3 <= row.size <= 10 and row.size == rows[0].size })
    and rows.sum(row => row.count(ground => ground == :outpost)) == 1
    and rows.sum(row => row.count(ground => ground == :depot)) >= 1
}

spec fn is_legal_truck(plan: Plan, truck: Int) -> Bool {
  (rows, place) = (plan.land.rows, plan.places[truck])
  0 <= place.y < rows.size
    and 0 <= place.x < rows[place.y].size
    and rows[place.y][place.x] is not (:ridge | :outpost)
    and plan.tanks[truck] <= 24
}

pub type Flaw =
  | wrong_size
  | no_outpost
  | several_outposts
  | no_depot
  | off_map(truck: Int)
  | on_ridge(truck: Int)
  | on_outpost(truck: Int)
  | overfilled(truck: Int)

spec fn is_flaw_of(plan: Plan, flaw: Flaw) -> Bool {
  land = plan.land
  match flaw {
    :wrong_size => not has_legal_size(land)
    :no_outpost => land.count_of(:outpost) == 0
    :several_outposts => land.count_of(:outpost) > 1
    :no_depot => land.count_of(:depot) == 0
    :off_map(truck) => plan.places.get(truck) is some(place) and not land.has(place)
    :on_ridge(truck) =>
      plan.places.get(truck) is some(place) and land.has(place) and land.ground_at(place) == :ridge
    :on_outpost(truck) =>
      plan.places.get(truck) is some(place) and land.ground_at(place) == :outpost
    :overfilled(truck) => plan.tanks.get(truck) is some(cans) and cans > 24
  }
}

// All that makes the plan illegal.
pub fn Plan.flaws(self) -> List<Flaw> {
  claim result.is_empty() == is_legal(self)
  claim every flaw in result { is_flaw_of(self, flaw) }

  var flaws = List<Flaw>()
  if not has_legal_size(@land) { flaws.push(:wrong_size) }
  if @land.count_of(:outpost) == 0 { flaws.push(:no_outpost) }
  if @land.count_of(:outpost) > 1 { flaws.push(:several_outposts) }
  if @land.count_of(:depot) == 0 { flaws.push(:no_depot) }
  prove flaws.is_empty() == is_legal_map(@land.rows)
  for truck in 0..truck_count {
    invariant flaws.is_empty()
      == (is_legal_map(@land.rows) and every done in 0..truck { is_legal_truck(self, done) })

    if misplacement(@land, truck, @places[truck]) is some(flaw) { flaws.push(flaw) }
    if @tanks[truck] > fullest_tank { flaws.push(:overfilled(truck)) }
  }

  flaws
}

pub fn has_legal_size(land: Desert) -> Bool {
  shortest_side <= land.height() <= longest_side
    and shortest_side <= land.width() <= longest_side
    and land.rows.all(row => row.size == land.width())
}

fn misplacement(land: Desert, truck: Int, place: Square) -> Flaw? {
  if not land.has(place) { return :off_map(truck) }
  match land.ground_at(place) {
    :ridge => :on_ridge(truck)
    :outpost => :on_outpost(truck)
    else => none
  }
}

pub fn Flaw.words(self) -> Text {
  match self {
    :wrong_size => "Each side needs {shortest_side} to {longest_side} squares."
    :no_outpost => "There's no outpost."
    :several_outposts => "There's more than one outpost."
    :no_depot => "There's no depot."
    :off_map(truck) => "Truck {truck + 1} is off the map."
    :on_ridge(truck) => "Truck {truck + 1} is on a ridge."
    :on_outpost(truck) => "Truck {truck + 1} is on the outpost."
    :overfilled(truck) => "Truck {truck + 1} has more than {fullest_tank} cans."
  }
}
