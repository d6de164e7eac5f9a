// What the scout says when the player asks for a hint.
import ./desert { Direction }
import ./route { Route }
import ./solver { most_seen }
import ./trip { Trip, can_be_won, played, takes_at_least, wins }

pub type Advice =
  | head(way: Direction, orders_left: Int)
  | surely_lost(undo: Int)  // There's no win from here, and this is the fewest orders to undo.
  | maybe_lost(undo: Int)   // It can't see that far. Undoing this many will do, but fewer might.
  | already_won
  | no_win_in_sight  // Not even from the start.

// A hint is paid for in full searches, each of which may see `limit` positions. The search from
// here is paid out of the shared ones, and those on the way back get what it leaves. The search
// from the start has one of its own, so that there's always a win to go back to.
const shared_searches = 2

// What README.md promises for a whole hint. Only the claim on `advise` reads this.
const searches_per_hint = 3

// Gives the next order of a shortest win, or else how many orders to undo for there to be one.
// It searches from here, then from each earlier position, and last from the start.
pub fn advise(charted: Route, orders: [Direction], limit: Int = solver.most_positions) -> Advice {
  claim if result is :head(way, orders_left) {
    begins_shortest_win(charted, orders, way, orders_left)
  }

  // It never says "You can't finish from here" wrongly, or sends the player back too far.
  claim if result is :surely_lost(count) {
    0 < count <= orders.size
      and can_finish(charted, orders[..orders.size - count])
      and every fewer in 0..count { not can_finish(charted, orders[..orders.size - fewer]) }
  }

  claim if result is :maybe_lost(count) {
    0 < count <= orders.size and can_finish(charted, orders[..orders.size - count])
  }

  claim (result == :already_won) == wins(charted.land, charted.start, orders)

  // Wherever the player has got to, there's advice, so long as the solver can win from the start.
  claim if solver.solve(charted.land, charted.start, limit: limit) is :found(_) {
    result != :no_win_in_sight
  }

  // However long the drive, it sees no more positions than its full searches can.
  claim positions_seen() <= searches_per_hint * most_seen(limit)

  // That never keeps it from naming an order, and it doesn't give up before a search's worth.
  claim if solver.solve(
    charted.land,
    Trip(charted.land, charted.start, orders).trucks,
    limit: limit,
  ) is :found(rest) {
    rest.is_empty() or result == :head(rest[0], rest.size)
  }

  claim if result is :maybe_lost(_) { positions_seen() > limit }

  ahead = solver.explore(charted.land, Trip(charted.land, charted.start, orders).trucks, limit)
  if ahead.outcome is :found(rest) {
    return rest.first().map(way => Advice.head(way, rest.size)) else :already_won
  }

  if orders.is_empty() { return :no_win_in_sight }

  back = step_back(charted, orders, limit, shared_searches * limit - ahead.seen)
  is_certain = ahead.outcome == :hopeless and back.is_certain
  if back.undo is some(count) {
    return if is_certain { :surely_lost(count) } else { :maybe_lost(count) }
  }

  :found(win) =
    solver.explore(charted.land, charted.start, limit).outcome else return :no_win_in_sight
  if is_certain {
    :surely_lost(orders.size)
  } else {
    :maybe_lost(undo_to_join(charted, orders, win))
  }
}

// How many orders to undo for a win, if one was found, and whether every position that was passed
// over is known to be lost.
data Retreat { undo: Int?, is_certain: Bool }

// Tries the positions between here and the start, the latest first, until the budget is spent.
fn step_back(charted: Route, orders: [Direction], limit: Int, budget: Int) -> Retreat {
  var spare = budget, is_certain = true
  for undone in 1..orders.size {
    invariant if is_certain {
      every fewer in 1..undone { not can_finish(charted, orders[..orders.size - fewer]) }
    }

    invariant positions_seen() == budget - spare
    invariant spare == budget or -solver.overrun <= spare < budget
    invariant is_certain or positions_seen() > min(limit, budget)

    if spare <= 0 { return Retreat { undo: none, is_certain: false } }
    trucks = Trip(charted.land, charted.start, orders[..orders.size - undone]).trucks
    effort = solver.explore(charted.land, trucks, min(limit, spare))
    spare -= effort.seen
    if effort.outcome is :found(_) { return Retreat { undo: undone, is_certain } }
    if effort.outcome == :gave_up { is_certain = false }
  }

  Retreat { undo: none, is_certain }
}

// A way back that was cut short may have passed over orders that begin the win from the start.
// Those can stay, so long as at least one order is undone.
fn undo_to_join(charted: Route, orders: [Direction], win: [Direction]) -> Int {
  proved require orders.size > 0 and wins(charted.land, charted.start, win)
  claim 0 < result <= orders.size and can_finish(charted, orders[..orders.size - result])

  kept = shared_start(orders[..orders.size - 1], win)
  proof trip.plays_on_from(charted.land, charted.start, win, kept)
  orders.size - kept
}

// How many orders the two begin with alike.
fn shared_start(one: [Direction], other: [Direction]) -> Int {
  claim 0 <= result <= min(one.size, other.size) and one[..result] == other[..result]

  var count = 0
  while count < min(one.size, other.size) and one[count] == other[count] { count += 1 }

  count
}

// By all the searches so far.
spec fn positions_seen() -> Int { solver.explore.calls.sum(call => call.result?.seen else 0) }

spec fn can_finish(charted: Route, orders: [Direction]) -> Bool {
  can_be_won(charted.land, played(charted.land, charted.start, orders))
}

spec fn begins_shortest_win(
  charted: Route,
  orders: [Direction],
  way: Direction,
  size: Int,
) -> Bool {
  trucks = played(charted.land, charted.start, orders)
  takes_at_least(charted.land, trucks, size) and any rest: List<Direction> {
    rest.size == size and rest.first() == way and wins(charted.land, trucks, rest)
  }
}

pub fn Advice.words(self) -> Text {
  match self {
    :head(way, 1) => "Head {way.name}, and you're home."
    :head(way, orders_left) => "Head {way.name}. You can finish in {orders_left} orders from here."
    :surely_lost(count) => "You can't finish from here. Undo {count.with_noun("order", "orders")}."
    :maybe_lost(count) =>
      "I can't see that far. Undo {count.with_noun("order", "orders")}, and I know a way."
    :already_won => "You're home."
    :no_win_in_sight => "I can't see that far."
  }
}
