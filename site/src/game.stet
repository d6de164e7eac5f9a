// The state of the route that's being played. The orders are all that's stored: every position
// and every tank is worked out from them.
import extra/undo
import ./beeps
import ./campaign
import ./convoy { Convoy }
import ./desert { Direction }
import ./frames
import ./leg { Leg }
import ./progress
import ./route { Route }
import ./trip { Trip }

pub var route = campaign.routes[0]
pub var orders = List<Direction>()
pub var history = undo.History<List<Direction>>.new()

// An order takes effect at once, and the picture catches up with it a frame at a time.
pub var playhead = 0

// The latest order, if it did nothing and the radio has had no news since.
pub var refused: Direction? = none

// The order that the player is weighing up.
pub var aim: Direction? = none

pub live trip = Trip(@route.land, @route.start, @orders)
pub live film = frames.film(@route.start, @trip.legs)
pub live frame = @film[@playhead]
pub live is_rolling = @playhead < @film.size - 1
pub live has_won = @trip.trucks.has_won(@route.land)
pub live is_stuck = not @has_won and Direction.all.all(way => next_leg(way).is_idle())

// What the order that's aimed would do.
pub live preview: Leg? = if @is_rolling or @has_won { none } else { @aim.map(way => next_leg(way)) }

// The trucks hurry when another order is waiting.
pub live frame_time = if @orders.size - @frame.legs_done > 1 { 60ms } else { 130ms }

// The score counts just the orders that the rules do, and the picture comes to rest on their
// result.
tested claim @orders == @trip.orders()
tested claim @is_rolling or @frame.trucks == @trip.trucks

action roll() {
  skip if running

  while @is_rolling {
    before = @frame.trucks
    @playhead += 1
    announce_frame(before)
    await sleep(@frame_time)
  }
}

fn announce_frame(before: Convoy) {
  if @has_won and not @is_rolling {
    beeps.play(:win)
  } else if @frame.trucks.has_delivered and not before.has_delivered {
    beeps.play(:delivery)
  } else if @frame.gains.any(gain => gain > 0) {
    beeps.play(:sharing)
  }
}

// Picks a route up where it was left. The saved orders are played again under the rules, so
// nothing in the browser's storage can put a truck or a can where it shouldn't be.
pub fn open(charted: Route) {
  @route = charted
  @orders = []
  @history.clear()
  for way in Trip(charted.land, charted.start, progress.unfinished(charted)).orders() {
    @history.change(edit @orders, it => it.push(way))
  }

  show_latest()
}

// A route has one saved drive. If another tab changes it, this one has to follow, or its next
// save would erase that work. A win leaves no drive saved.
task follow_other_tabs {
  restart on progress.unfinished(@route)

  own_save: List<Direction> = if @has_won { [] } else { @orders }
  if progress.unfinished(@route) != own_save { open(@route) }
}

fn next_leg(way: Direction) -> Leg { Leg(@route.land, @trip.trucks, way) }

pub fn take_aim(way: Direction?) { @aim = way }

pub fn send(way: Direction) {
  @aim = none
  if @has_won { return }
  if next_leg(way).is_idle() {
    @refused = way
    beeps.play(:refusal)
    return
  }

  @refused = none
  @history.change(edit @orders, it => it.push(way))
  save()
  beeps.play(:order)
  roll()
}

pub fn forget_refusal() { @refused = none }

pub fn undo_order() {
  if @history.undo(edit @orders) { finish_jump() }
}

pub fn redo_order() {
  if @history.redo(edit @orders) { finish_jump() }
}

// A restart is a step like any other, so one that was a slip can be undone.
pub fn restart() {
  @history.change(edit @orders, it => it.clear())
  finish_jump()
}

fn finish_jump() {
  show_latest()
  save()
}

fn save() {
  if @has_won {
    progress.save_win(@route.id, @orders.size)
  } else {
    progress.save_unfinished(@route.id, @orders)
  }
}

fn show_latest() {
  @playhead = @film.size - 1
  @aim = none
  @refused = none
}
