// What the scout says when the player asks for a hint.
import ./desert { Direction }
import ./route { Route }
import ./solver
import ./trip { Trip }

pub type Advice = head(way: Direction, orders_left: Int) | undo(count: Int) | unsure

// Gives the next order of a shortest win, or else the fewest orders to undo for there to be one.
// It's unsure if a search sees more than `limit` positions.
pub fn advise(charted: Route, orders: [Direction], limit: Int = solver.most_positions) -> Advice {
  for undone in 0..=orders.size {
    trucks = Trip(charted, orders[..orders.size - undone]).trucks
    match solver.solve(charted.land, trucks, limit: limit) {
      :found(_) if undone > 0 => return :undo(undone)
      :found(rest) => return rest.first().map(way => Advice.head(way, rest.size)) else :unsure
      :gave_up => break
      :hopeless => continue
    }
  }

  :unsure
}

pub fn Advice.words(self) -> Text {
  match self {
    :head(way, 1) => "Head {way.name}, and you're home."
    :head(way, orders_left) => "Head {way.name}. You can finish in {orders_left} orders from here."
    :undo(count) => "You can't finish from here. Undo {count.with_noun("order", "orders")}."
    :unsure => "I can't see that far."
  }
}
