// The card that the outpost sends back when a route is won.
import icons { Icon }
import widgets/dialog { Dialog }
import ../campaign { routes }
import ../game
import ../navigation
import ../route { stars_for }
import ./stars { Stars }

pub view Postcard(must_wait: Bool, on.browse) {
  var is_open = false

  // The pause lets the player see the last truck park.
  task arrive {
    await sleep(600ms)
    @is_open = true
  }

  fn browse() {
    @is_open = false
    on.browse()
  }

  if @is_open and not must_wait {
    <Dialog class="postcard light" aria-label="Route complete" on.close={@is_open = false}>
      <Message/>
      <footer>
        <button on.click={game.restart()}>"Drive it again"</button>
        if navigation.route_index is some(index) and index + 1 < routes.size {
          <a class="button primary" autofocus href={navigation.address_of(index + 1)}>
            "Next route"
          </a>
        } else {
          <button class="primary" autofocus on.click={browse()}>"More routes"</button>
        }
      </footer>
    </Dialog>
  }
}

view Message() {
  live orders = game.orders.size
  live over_par = @orders - game.route.par

  <div class="stamp"><Icon name={icons.truck}/></div>
  <div class="rating"><Stars earned={stars_for(@orders, game.route.par)}/></div>
  <h2>"The mail got through"</h2>
  <p class="verdict">
    if @over_par <= 0 {
      "All five are home, and it can't be done in fewer orders."
    } else {
      "All five are home. It can be done with {@over_par.with_noun("order", "orders")} fewer."
    }
  </p>
  <dl>
    <div><dt>"Orders"</dt><dd>"{@orders}"</dd></div>
    <div><dt>"Cans burned"</dt><dd>"{game.trip.trucks.burned}"</dd></div>
    <div><dt>"Cans left"</dt><dd>"{game.trip.trucks.tanks.sum()}"</dd></div>
  </dl>
}
