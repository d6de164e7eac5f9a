// The radio, from which the orders go out.
import icons { Icon }
import ../desert { Direction }
import ../game

pub view Radio() {
  <section class="radio" aria-label="Radio">
    <div class="display">
      <OrderCount/>
    </div>
    <div class="keypad">
      for way in Direction.all { <OrderKey way={way}/> }
    </div>
  </section>
}

table arrow(way: Direction) -> Str {
  :north => "↑"
  :east  => "→"
  :south => "↓"
  :west  => "←"
}

view OrderCount() {
  <p class="tally"><b>"Orders {game.orders.size}"</b> <span>"Par {game.route.par}"</span></p>
  <ol class="orders" aria-label="Orders given">
    for i, way in game.orders key i {
      <li class="given" class.over={i >= game.route.par} aria-label={way.name}>{arrow(way)}</li>
    }
    for i in game.orders.size..game.route.par key i { <li aria-hidden="true"></li> }
  </ol>
}

view OrderKey(way: Direction) {
  <button
    class="order {way.name}"
    aria-label={way.label}
    disabled={game.has_won}
    on.click={game.send(way)}
  >
    <Icon name={icons.arrow_big_up}/>
  </button>
}
