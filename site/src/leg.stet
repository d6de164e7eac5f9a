// One order, from the call on the radio until the fuel has been shared.
import ./convoy { Convoy, Halt }
import ./desert { Desert, Direction }
import ./sharing { truck_count }

pub type Leg {
  pub readonly way: Direction,
  pub readonly start: Convoy,
  pub readonly steps: List<Convoy>,  // The convoy after each square of the drive.
  pub readonly stopped: Convoy,      // Every truck has halted, but none has shared yet.
  pub readonly end: Convoy,
}

pub fn Leg.new(desert: Desert, start: Convoy, way: Direction) -> Leg {
  claim terminates

  claim result.way == way and result.start == start

  // The drive is nothing but steps, each from the one before, and only the first leaves a marker.
  claim are_steps_from(desert, start, way, result.steps)
  claim result.stopped == (result.steps.last() else start)

  // An order is idle just when it changes nothing.
  claim result.is_idle() == (result.end == start)

  // No fuel is issued or written off on the road.
  claim result.end.issued == start.issued
  claim every step in result.steps { step.issued == start.issued }

  // The drive goes on for as long as any truck can, and only then is fuel shared.
  claim result.stopped.rolled(desert, way, result.steps.is_empty()).places == result.stopped.places
  claim result.end == result.stopped.shared(way)

  // Nobody is driven into a ridge, and an empty truck stays where it is.
  claim every truck in 0..truck_count { is_unharmed(desert, start, result.end, truck) }

  var steps = List<Convoy>(), stopped = start
  loop {
    decreases stopped.tanks.sum()
    invariant every truck in 0..truck_count { stopped.tanks[truck] <= start.tanks[truck] }

    // The prover can find these by itself, but takes much longer.
    invariant stopped == (steps.last() else start) and are_steps_from(desert, start, way, steps)

    next = stopped.rolled(desert, way, steps.is_empty())
    if next.burned == stopped.burned { break }
    stopped = next
    steps.push(next)
  }

  Leg { way, start, steps, stopped, end: stopped.shared(way) }
}

spec fn are_steps_from(desert: Desert, start: Convoy, way: Direction, steps: [Convoy]) -> Bool {
  every i, step in steps {
    before = if i == 0 { start } else { steps[i - 1] }
    step == before.rolled(desert, way, i == 0) and step.places != before.places
  }
}

spec fn is_unharmed(desert: Desert, before: Convoy, after: Convoy, truck: Int) -> Bool {
  after.places[truck] == before.places[truck]
    or (before.tanks[truck] > 0 and desert.ground_at(after.places[truck]) != :ridge)
}

// Whether the order moved no truck and no fuel.
pub fn Leg.is_idle(self) -> Bool { @steps.is_empty() and not @has_sharing() }

pub fn Leg.has_sharing(self) -> Bool { @end.tanks != @stopped.tanks }

pub fn Leg.burned(self) -> Int { @end.burned - @start.burned }

// The cans that a truck was given when the tanks were evened out. It's negative for a giver.
pub fn Leg.gain(self, truck: Int) -> Int { @end.tanks[truck] - @stopped.tanks[truck] }

pub fn Leg.moves(self, truck: Int) -> Bool { @end.places[truck] != @start.places[truck] }

pub fn Leg.affects(self, truck: Int) -> Bool {
  @moves(truck) or @end.tanks[truck] != @start.tanks[truck]
}

// Why a truck went no further.
pub fn Leg.halt(self, desert: Desert, truck: Int) -> Halt {
  spec here = @stopped.places[truck]
  spec fuel = @stopped.tanks[truck]

  // The reason is true. A marker stops a truck that comes to it, and not one that began on it.
  claim match result {
    :empty => fuel == 0
    :marker => desert.ground_at(here).has_marker and @moves(truck)
    :ridge => desert.ground_at(here.toward(@way)) == :ridge
    :stranded_truck => @stopped.is_blocking(here.toward(@way))
    :short_of_fuel => desert.ground_at(here.toward(@way)) == :sand and fuel == 1
  }

  @stopped.halt(desert, truck, @way, not @moves(truck)) else panic("every truck has halted")
}
