// What the scout says when the player asks for a hint.
import ./desert { Direction }
import ./route { Route }
import ./solver
import ./trip { Trip, can_be_won, played, takes_at_least, wins }

pub type Advice =
  | head(way: Direction, orders_left: Int)
  | undo(count: Int)
  | turn_back(count: Int)
  | unsure

// Gives the next order of a shortest win, or else the fewest orders to undo for there to be one.
// If it can't see that far, it turns back to a win that it can see. A search may see `limit`
// positions. Those on the way back share twice that, and the one from the start has its own.
pub fn advise(charted: Route, orders: [Direction], limit: Int = solver.most_positions) -> Advice {
  claim if result is :head(way, orders_left) {
    begins_shortest_win(charted, orders, way, orders_left)
  }

  // It never says "You can't finish from here" wrongly, or sends the player back too far.
  claim if result is :undo(count) {
    0 < count <= orders.size
      and can_finish(charted, orders[..orders.size - count])
      and every fewer in 0..count { not can_finish(charted, orders[..orders.size - fewer]) }
  }

  claim if result is :turn_back(count) {
    0 < count <= orders.size and can_finish(charted, orders[..orders.size - count])
  }

  // Wherever the player has got to, there's advice, so long as the solver can win from the start.
  claim if solver.solve(charted.land, charted.start, limit: limit) is :found(_) {
    (result == :unsure) == wins(charted.land, charted.start, orders)
  }

  // However long the drive, it sees no more positions than three full searches can.
  claim positions_seen() <= 3 * (max(limit, 0) + 4)

  // That never keeps it from naming an order, and it doesn't give up before a search's worth.
  claim if solver.solve(charted.land, Trip(charted, orders).trucks, limit: limit) is :found(rest) {
    rest.is_empty() or result == :head(rest[0], rest.size)
  }

  claim if result is :turn_back(_) { positions_seen() > limit }

  var is_certain = true, spare = 2 * limit
  for undone in 0..=orders.size {
    // Until a search gives up, every position that has been passed over is lost.
    invariant if is_certain {
      every fewer in 0..undone { not can_finish(charted, orders[..orders.size - fewer]) }
    }

    invariant undone == 0 or not wins(charted.land, charted.start, orders)
    invariant undone <= orders.size
      or solver.solve(charted.land, charted.start, limit: limit) is not :found(_)

    // Each search is paid for.
    invariant positions_seen() == 2 * limit - spare
    invariant if undone == 0 { positions_seen() == 0 } else { positions_seen() > 0 }
    invariant positions_seen() <= (if undone <= orders.size { 2 } else { 3 }) * (max(limit, 0) + 4)
    invariant is_certain or positions_seen() > limit
    invariant undone == 0
      or solver.solve(charted.land, Trip(charted, orders).trucks, limit: limit) is not :found(_)

    is_between = 0 < undone < orders.size
    if is_between and spare <= 0 {
      is_certain = false
      continue
    }

    trucks = Trip(charted, orders[..orders.size - undone]).trucks
    effort =
      solver.explore(charted.land, trucks, if is_between { min(limit, spare) } else { limit })
    spare -= effort.seen
    match effort.outcome {
      :found(rest) if undone == 0 =>
        return rest.first().map(way => Advice.head(way, rest.size)) else :unsure
      :found(_) if is_certain => return :undo(undone)
      :found(_) if is_between => return :turn_back(undone)
      :found(win) => {
        // The way back was cut short, so it may have passed over orders that begin this very win.
        kept = shared_start(orders[..orders.size - 1], win)
        proof trip.plays_on_from(charted.land, charted.start, win, kept)
        return :turn_back(orders.size - kept)
      }
      :gave_up => is_certain = false
      :hopeless => continue
    }
  }

  :unsure
}

// How many orders the two begin with alike.
fn shared_start(one: [Direction], other: [Direction]) -> Int {
  claim 0 <= result <= min(one.size, other.size) and one[..result] == other[..result]

  var count = 0
  while count < min(one.size, other.size) and one[count] == other[count] { count += 1 }

  count
}

// By all the searches so far.
spec fn positions_seen() -> Int { solver.explore.calls.sum(call => call.result?.seen else 0) }

spec fn can_finish(charted: Route, orders: [Direction]) -> Bool {
  can_be_won(charted.land, played(charted.land, charted.start, orders))
}

spec fn begins_shortest_win(
  charted: Route,
  orders: [Direction],
  way: Direction,
  size: Int,
) -> Bool {
  trucks = played(charted.land, charted.start, orders)
  takes_at_least(charted.land, trucks, size) and any rest: List<Direction> {
    rest.size == size and rest.first() == way and wins(charted.land, trucks, rest)
  }
}

pub fn Advice.words(self) -> Text {
  match self {
    :head(way, 1) => "Head {way.name}, and you're home."
    :head(way, orders_left) => "Head {way.name}. You can finish in {orders_left} orders from here."
    :undo(count) => "You can't finish from here. Undo {count.with_noun("order", "orders")}."
    :turn_back(count) =>
      "I can't see that far. Undo {count.with_noun("order", "orders")}, and I know a way."
    :unsure => "I can't see that far."
  }
}
