// Every can that was issued: which tank it's in, or that it has been burned.
import ../convoy { Convoy }
import ../game
import ../sharing { truck_count }

pub view FuelPanel() {
  <section class="fuel" aria-label="Fuel">
    <ol>
      for truck in 0..truck_count { <Tank truck={truck}/> }
    </ol>
    <Ledger trucks={game.frame.trucks}/>
  </section>
}

view Tank(truck: Int) {
  live cans = game.frame.trucks.tanks[truck]
  live gain = game.frame.gains[truck]

  <li class="tank truck-{truck + 1}">
    <b class="plate">"{truck + 1}"</b>
    <span class="place">{game.frame.trucks.places[truck].name()}</span>
    <span class="cans">
      for can in 0..@cans key can { <i class="can"></i> }
      if @cans == 0 { <em>"Empty"</em> }
    </span>
    <b class="amount">"{@cans}"</b>
    <span class="change">
      if game.preview is some(leg) {
        if leg.affects(truck) { "→ {leg.end.tanks[truck]}" }
      } else if @gain > 0 {
        <ins>"+{@gain}"</ins>
      } else if @gain < 0 {
        "−{-@gain}"
      }
    </span>
  </li>
}

view Ledger(trucks: Convoy) {
  <div class="split-bar" aria-hidden="true">
    for truck, cans in trucks.tanks key truck {
      <span class="truck-{truck + 1}" style.flex-grow="{cans}"></span>
    }
    <span style.flex-grow="{trucks.burned}"></span>
  </div>
  <p class="ledger">
    <b>"{trucks.tanks.sum()}"</b>
    " in tanks + "
    <b>"{trucks.burned}"</b>
    " burned = "
    <b>"{trucks.issued}"</b>
    " cans issued"
  </p>
}
