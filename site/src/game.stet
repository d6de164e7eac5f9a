// The state of the route that's being played. The orders are all that's stored: every position
// and every tank is worked out from them.
import ./campaign
import ./desert { Direction }
import ./frames
import ./leg { Leg }
import ./trip { Trip }

pub var route = campaign.routes[0]
pub var orders = List<Direction>()

// An order takes effect at once, and the picture catches up with it a frame at a time.
pub var playhead = 0

// The latest order, if it did nothing.
pub var refused: Direction? = none

pub live trip = Trip(@route, @orders)
pub live film = frames.film(@route.start, @trip.legs)
pub live frame = @film[@playhead]
pub live is_rolling = @playhead < @film.size - 1
pub live has_won = @trip.trucks.has_won(@route.land)

// The trucks hurry when another order is waiting.
pub live frame_time = if @orders.size - @frame.legs_done > 1 { 60ms } else { 130ms }

action roll() {
  skip if running

  while @is_rolling {
    @playhead += 1
    await sleep(@frame_time)
  }
}

pub fn send(way: Direction) {
  if @has_won { return }
  if Leg(@route.land, @trip.trucks, way).is_idle() {
    @refused = way
    return
  }

  @refused = none
  @orders.push(way)
  roll()
}
