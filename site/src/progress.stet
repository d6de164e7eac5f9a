// What the browser remembers between visits.
import json { Json }
import storage
import ./desert { Direction }
import ./route { Route, stars_for }

// Both maps are keyed by a route's id.
data Logbook { best: Map<Text, Int> = Map(), unfinished: Map<Text, List<Direction>> = Map() }
Logbook is Json

fn Logbook.drive_on(self, id: Str) -> List<Direction> { @unfinished.get(id) else [] }

live logbook = storage.slot("logbook", Logbook {})

// The fewest orders that the route has been won in.
pub fn best(charted: Route) -> Int? { @logbook.value.best.get(charted.id) }

pub fn stars(charted: Route) -> Int {
  best(charted).map(orders => stars_for(orders, charted.par)) else 0
}

pub fn unfinished(charted: Route) -> List<Direction> { @logbook.value.drive_on(charted.id) }

// A tab that was frozen can miss another's saves, so these replace only a drive that it has seen.
pub fn save_unfinished(id: Text, orders: List<Direction>) {
  seen = @logbook.value.drive_on(id)
  @logbook.change(it => {
    if it.drive_on(id) == seen { it.unfinished[id] = orders }
  })
}

pub fn save_win(id: Text, orders: Int) {
  seen = @logbook.value.drive_on(id)
  @logbook.change(it => {
    it.best[id] = min(orders, it.best.get(id) else orders)
    if it.drive_on(id) == seen { _ = it.unfinished.swap_remove(id) }
  })
}
