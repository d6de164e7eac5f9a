// The radio, from which the orders go out.
import icons { Icon }
import ../chatter
import ../desert { Direction }
import ../game
import ../scout

const most_lines = 3
const greeting: List<Text> = ["Five trucks standing by.", "Press an arrow, or drag on the map."]

live transcript = latest_lines()

fn latest_lines() -> List<Text> {
  if game.refused is none {
    if scout.is_searching { return ["Scout here.", "Having a look…"] }
    if scout.hint is some(hint) { return ["Scout here.", hint.words()] }
  }

  if game.is_stuck and not game.is_rolling {
    return ["Mayday! Nobody can move.", "Undo, or restart."]
  }

  if game.refused is some(way) {
    return ["Nobody can go {way.name}.", "That order wasn't counted."]
  }

  leg = game.trip.legs.last() else return greeting
  if game.is_rolling { return ["All trucks, head {leg.way.name}."] }

  var lines = chatter.reports(game.route.land, leg)
  lines.truncate(most_lines)
  lines
}

pub view Radio() {
  <section class="radio" aria-label="Radio">
    <div class="display">
      <OrderCount/>
      <div class="chatter" role="status">
        for i, line in @transcript key i { <p>{line}</p> }
      </div>
    </div>
    <Keypad/>
  </section>
}

table arrow(way: Direction) -> Str {
  :north => "↑"
  :east  => "→"
  :south => "↓"
  :west  => "←"
}

view OrderCount() {
  <p class="tally"><b>"Orders {game.orders.size}"</b> <span>"Par {game.route.par}"</span></p>
  <ol class="orders" aria-label="Orders given">
    for i, way in game.orders key i {
      <li class="given" class.over={i >= game.route.par} aria-label={way.name}>{arrow(way)}</li>
    }
    for i in game.orders.size..game.route.par key i { <li aria-hidden="true"></li> }
  </ol>
}

view Keypad() {
  <div class="keypad">
    for way in Direction.all { <OrderKey way={way}/> }
    <button class="aside undo" disabled={not game.history.can_undo()} on.click={game.undo_order()}>
      <Icon name={icons.undo_2}/>"Undo"
    </button>
    <button class="aside redo" disabled={not game.history.can_redo()} on.click={game.redo_order()}>
      <Icon name={icons.redo_2}/>"Redo"
    </button>
    <button class="aside restart" disabled={game.orders.is_empty()} on.click={game.restart()}>
      <Icon name={icons.rotate_ccw}/>"Restart"
    </button>
    <button class="aside hint" disabled={game.has_won} on.click={scout.ask()}>
      <Icon name={icons.binoculars}/>"Hint"
    </button>
    <div class="speaker" class.on-air={game.is_rolling}></div>
  </div>
}

view OrderKey(way: Direction) {
  <button
    class="order {way.name}"
    class.hinted={scout.hint is some(:head(advised, _)) and advised == way}
    aria-label={way.label}
    disabled={game.has_won}
    on.click={game.send(way)}
    on.pointerenter={game.take_aim(way)}
    on.pointerleave={game.take_aim(none)}
  >
    <Icon name={icons.arrow_big_up}/>
  </button>
}
