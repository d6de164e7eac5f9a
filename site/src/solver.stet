// Finds the fewest orders that win from any position. Hints and pars both come from here.
import ./convoy { Convoy }
import ./desert { Desert, Direction }
import ./leg { Leg }
import ./trip { can_be_won, played, takes_at_least, wins }

part solver_proof

// The survey drops candidates that need more, so another limit would change some dates' maps.
pub const most_positions = 150_000

// A search checks its limit between positions, and the last one can lead to a new one each way.
pub const overrun = 4

pub spec fn most_seen(limit: Int) -> Int { max(limit, 0) + overrun }

pub type Search = found(List<Direction>) | hopeless | gave_up

// What a search came to, and how many positions it saw on the way.
pub data Effort { outcome: Search, seen: Int }

// How the search first came to a position: by this order, from the visit at that index.
data Approach { from: Int, way: Direction }

// The path is all the orders that led here. Only the proofs keep it.
data Visit { trucks: Convoy, approach: Approach?, path: ProofOnly<List<Direction>> }

// Gives up once it has seen more than `limit` positions.
pub fn solve(land: Desert, start: Convoy, limit: Int = most_positions) -> Search {
  claim if result is :found(orders) { wins(land, start, orders) }
  claim if result is :found(orders) { takes_at_least(land, start, orders.size) }
  claim if result is :hopeless { not can_be_won(land, start) }
  claim if start.has_won(land) { result is :found([]) }

  explore(land, start, limit).outcome
}

// The same search, for a caller that makes several and has to keep count.
pub fn explore(land: Desert, start: Convoy, limit: Int) -> Effort {
  search(land, start, limit, trucks => trucks)
}

// A much quicker search, which doesn't return to the same squares with different fuel. What it
// finds does win, but it may miss a win, or the shortest one.
pub fn sketch(land: Desert, start: Convoy, limit: Int) -> List<Direction>? {
  claim if result is some(orders) { wins(land, start, orders) }

  outcome = search(land, start, limit, trucks => (trucks.places, trucks.has_delivered)).outcome
  if outcome is :found(orders) { orders } else { none }
}

// Searches breadth first. Of positions that have the same identity, it visits only the first.
fn search<K: Key + Copy + Owned>(
  land: Desert,
  start: Convoy,
  limit: Int,
  identity: fn(Convoy) -> K,
) -> Effort {
  spec is_exact = every one: Convoy {
    every other: Convoy {
      if identity(one) == identity(other) { one == other }
    }
  }

  claim if result.outcome is :found(orders) { wins(land, start, orders) }
  claim if start.has_won(land) { result.outcome is :found([]) }

  claim 1 <= result.seen <= most_seen(limit)
  claim if result.outcome is :gave_up { result.seen > limit }

  // If no two positions are taken for one, it misses no win.
  claim if is_exact and result.outcome is :found(orders) {
    takes_at_least(land, start, orders.size)
  }

  claim if is_exact and result.outcome is :hopeless { not can_be_won(land, start) }

  if start.has_won(land) { return Effort { outcome: :found([]), seen: 1 } }

  var visits: List<Visit> = [Visit { trucks: start, approach: none, path: proof_only([]) }]
  var seen = Set.of([identity(start)]), from = 0
  while from < visits.size {
    invariant from <= visits.size and is_on_track(land, start, visits, from)
    invariant every key in seen {
      any visit in visits { identity(visit.trucks) == key }
    }

    invariant if is_exact { are_explored(land, visits, from) }

    if visits.size > limit { return Effort { outcome: :gave_up, seen: visits.size } }
    spec depth = visits[from].path.size
    spec here = visits[from].trucks
    proof if is_exact { no_win_is_nearer(land, start, visits, from) }
    for tried, way in Direction.all {
      invariant from < visits.size and is_on_track(land, start, visits, from)
      invariant visits[from].path.size == depth and visits[from].trucks == here
      invariant every key in seen {
        any visit in visits { identity(visit.trucks) == key }
      }

      invariant if is_exact { are_explored(land, visits, from) }
      invariant if is_exact {
        every earlier in Direction.all[..tried] {
          is_reached(visits, Leg(land, here, earlier).end, depth + 1)
        }
      }

      trucks = Leg(land, visits[from].trucks, way).end
      if seen.has(identity(trucks)) { continue }
      seen.add(identity(trucks))
      visits.push(Visit {
        trucks,
        approach: Approach { from, way },
        path: proof_only(visits[from].path + [way]),
      })

      if trucks.has_won(land) {
        return Effort { outcome: :found(orders_to_last(visits)), seen: visits.size }
      }
    }

    from += 1
  }

  proof if is_exact { no_win_is_left(land, start, visits) }
  Effort { outcome: :hopeless, seen: visits.size }
}

fn orders_to_last(visits: [Visit]) -> List<Direction> {
  proved require visits.size > 0 and are_traceable(visits)
  claim result == visits[visits.size - 1].path

  var orders = List<Direction>(), at = visits.size - 1
  while visits[at].approach is some(approach) {
    invariant visits[at].path + orders.reversed() == visits[visits.size - 1].path

    orders.push(approach.way)
    at = approach.from
  }

  orders.reversed()
}
