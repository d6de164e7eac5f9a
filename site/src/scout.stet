// Asks for a hint on another thread, so that a long search doesn't hold up the page.
import worker
import ./advice { Advice, advise }
import ./game

pub var hint: Advice? = none

pub action ask() {
  skip if running

  if game.has_won { return }
  (charted, orders) = (game.route, game.orders)
  @hint = await worker.run(() => advise(charted, orders)) else advise(charted, orders)
}

// A hint is about one position, so it's dropped when that changes, even if it hasn't come yet.
task forget {
  restart on game.route.id, game.orders

  ask.stop()
  @hint = none
}
