// Makes each day's run, and the weekend's long hauls. The date is the only seed, so everyone gets
// the same ones. Addresses and scores name only the kind and the date, so a map must never change,
// even for a date that's still to come. To make maps in another way, add a kind.
import random { Rng }
import time
import ./convoy { Convoy }
import ./desert { Desert, Direction, Ground, Square }
import ./plan { Plan, is_legal }
import ./route { Route }
import ./sharing { Tanks, truck_count }
import ./solver
import ./trip { Trip, is_true_par }
import ./verdict { judge }

const width = 8
const height = 6

// A kind's prefix is in its saved ids and its row is in its seeds, so neither may change. Ground is
// counted in patches. A run's tanks begin uneven, so that some trucks need the others. Few such
// candidates last ten orders, so a long haul's begin full, and it has less sand to burn them and
// more ridges to turn at.
pub table Kind | id_prefix: Str | title: Str | least_par: Int | sand: Int | ridges: Int
    | markers: Int | issue: Tanks {
  run  | "day-"  | "The run"       | 7  | 3 | 6  | 2 | [24, 24, 24, 16, 7]
  haul | "haul-" | "The long haul" | 10 | 2 | 10 | 1 | [24, 24, 24, 24, 24]
}

// The kind that "Today's run" opens on a date.
pub fn kind_on(date: time.Date) -> Kind {
  if date.weekday() >= saturday { :haul } else { :run }
}

const saturday = 6

const spare_cans = 14

pub const most_candidates = 2000

// A candidate that takes a longer search than this is dropped, so that the page isn't kept waiting.
const search_limit = 600

// It's none if no candidate was good enough.
pub fn route_for(date: time.Date, kind: Kind = :run, candidates: Int = most_candidates) -> Route? {
  claim if result is some(charted) {
    is_true_par(charted.land, charted.start, charted.par) and charted.par >= 7
  }

  claim if kind == :haul and result is some(charted) { charted.par >= 10 }

  // So a copy in the workshop is legal, and gets the same par.
  claim if result is some(charted) {
    is_legal(Plan.of(charted)) and judge(Plan.of(charted)) == :par(charted.par)
  }

  // So it shares no score with a made route, or with the other kind.
  claim if result is some(charted) {
    charted.id.starts_with(if kind == :haul { "haul-" } else { "day-" })
  }

  // So the scout always has advice on it.
  claim if result is some(charted) { solver.solve(charted.land, charted.start) is :found(_) }

  var rng = random.stream(date.year * 10_000 + date.month * 100 + date.day, Int(kind))
  for _ in 0..candidates {
    if vetted(candidate(edit rng, kind), kind.least_par, edit rng) is some((plan, par)) {
      return Route {
        id: "{kind.id_prefix}{date}",
        title: "{kind.title} of {date}",
        briefing: "The dunes shift every night. Everyone gets the same map for the day, "
          + "so send this page's address to a friend and compare.",
        land: plan.land,
        start: plan.start(),
        par,
      }
    }
  }

  none
}

// Rations a candidate's fuel, and finds its par. It's none if no win is found, or if winning is too
// easy.
fn vetted(plan: Plan, least_par: Int, edit rng: Rng) -> (Plan, Int)? {
  if is_walled_off(plan) { return none }
  solution = try solver.sketch(plan.land, plan.start(), search_limit)
  if solution.size < least_par { return none }

  // The sketch may have missed a shorter win, and less fuel can open one, so par is found last.
  lean = rationed(plan, solution, edit rng)
  :par(par) = judge(lean) else return none
  if par < least_par { return none }
  (lean, par)
}

// Whether ridges keep a truck or the outpost from the depot. No orders can win such a candidate,
// and this is far quicker than a search.
fn is_walled_off(plan: Plan) -> Bool {
  land = plan.land
  var reached = land.squares_of(:depot), from = 0
  while from < reached.size {
    for way in Direction.all {
      next = reached[from].toward(way)
      if land.ground_at(next) != :ridge and not reached.has(next) { reached.push(next) }
    }

    from += 1
  }

  plan.places.any(place => not reached.has(place))
    or land.squares_of(:outpost).any(outpost => not reached.has(outpost))
}

// A random map with its trucks and their fuel, which may be no good.
fn candidate(edit rng: Rng, kind: Kind) -> Plan {
  var land = Desert { rows: List.filled(height, List.filled(width, Ground.gravel)) }
  for _ in 0..kind.sand { scatter(edit land, edit rng, :sand, 6) }
  for _ in 0..kind.ridges { scatter(edit land, edit rng, :ridge, 2) }
  for _ in 0..kind.markers { scatter(edit land, edit rng, :marker, 1) }

  depot = Square { x: rng.below(2) * (width - 1), y: rng.below(2) * (height - 1) }
  land.rows[depot.y][depot.x] = :depot
  land.rows[height - 1 - depot.y][width - 1 - depot.x] = :outpost

  muster(land, kind.issue, edit rng)
}

// Lays a patch of ground along a short random walk.
fn scatter(edit land: Desert, edit rng: Rng, ground: Ground, steps: Int) {
  var at = Square { x: rng.below(width), y: rng.below(height) }
  for _ in 0..steps {
    land.rows[at.y][at.x] = ground
    next = at.toward(Direction.all[rng.below(4)])
    if 0 <= next.x < width and 0 <= next.y < height { at = next }
  }
}

fn muster(take land: Desert, take tanks: Tanks, edit rng: Rng) -> Plan {
  var places = [Square { x: 0, y: 0 }; truck_count]
  for truck, place in rng.sample(land.squares_of(:gravel), truck_count) { places[truck] = place }
  rng.shuffle(edit tanks)
  Plan { land, places, tanks }
}

// Drains one truck after another, for as long as the solution still wins with cans to spare.
fn rationed(take plan: Plan, solution: [Direction], edit rng: Rng) -> Plan {
  for truck in rng.sample(convoy.all_trucks, truck_count) {
    while plan.tanks[truck] > 0 {
      var leaner = copy plan.tanks
      leaner[truck] -= 1
      end = Trip(plan.land, Convoy(plan.places, leaner), solution).trucks
      if not end.has_won(plan.land) or end.tanks.sum() < spare_cans { break }
      plan.tanks = leaner
    }
  }

  plan
}
