// The scores and the unfinished drives, which the browser remembers between visits.
import storage
import ./damage
import ./desert { Direction }
import ./logbook { Logbook, storage_key }
import ./route { Route, stars_for }

live slot = storage.slot(storage_key, Logbook {}, from_text: read_logbook)
live monitor = damage.monitor(@slot.value)

// It's never none, since damage.stet deals with whatever can't be read.
fn read_logbook(text: Str) -> Logbook? { Logbook.read(text).kept }

// The fewest orders that the route has been won in.
pub fn best(charted: Route) -> Int? { @slot.value.best.get(charted.id) }

pub fn stars(charted: Route) -> Int {
  best(charted).map(orders => stars_for(orders, charted.par)) else 0
}

pub fn unfinished(charted: Route) -> List<Direction> { @slot.value.drive_on(charted.id) }

// A tab that was frozen can miss another's saves, so these replace only a drive that it has seen.
pub fn save_unfinished(id: Text, orders: List<Direction>) {
  seen = @slot.value.drive_on(id)
  save(it => {
    if it.drive_on(id) == seen { it.unfinished[id] = orders }
  })
}

pub fn save_win(id: Text, orders: Int) {
  seen = @slot.value.drive_on(id)
  save(it => {
    it.best[id] = min(orders, it.best.get(id) else orders)
    if it.drive_on(id) == seen { _ = it.unfinished.swap_remove(id) }
  })
}

// Such a tab can miss damage too, which has to be set aside before it's saved over.
fn save(change: pure fn(edit Logbook)) {
  @monitor.check()
  @slot.change(change)
}
