// Asks for a hint on another thread, so that a long search doesn't hold up the page.
import worker
import ./advice { Advice, advise }
import ./game
import ./navigation

pub var hint: Advice? = none
pub live is_searching = look.running

pub fn ask() {
  game.forget_refusal()
  look()
}

action look() {
  skip if running

  if game.has_won { return }
  (charted, orders) = (game.route, game.orders)
  @hint = await worker.run(() => advise(charted, orders)) else advise(charted, orders)
  game.forget_refusal()
}

// A hint is about one position, so it's dropped when that changes, even if it hasn't come yet.
task forget {
  restart on game.route.id, game.orders

  look.stop()
  @hint = none
}

// On a device with one core, a survey or a verdict would have to wait for the search.
task make_way {
  run while navigation.screen != :play

  look.stop()
}
