// The dialog in which a route is chosen.
import icons { Icon }
import router
import widgets/dialog { Dialog }
import ../campaign { routes }
import ../draft { Draft, blank }
import ../drafting
import ../game
import ../navigation
import ../progress
import ../route { most_stars }
import ./cards { RouteCard, LinkCard }
import ./todays_run { TodaysRun }
import ./your_routes { YourRoutes }

pub view Atlas(on.close) {
  live earned = routes.sum(charted => progress.stars(charted))

  <Dialog class="atlas" aria-label="Choose a route" on.close={on.close()}>
    <header>
      <h2>"Routes"</h2>
      <p class="total">"{@earned} of {routes.size * most_stars} stars"</p>
      <button class="ghost icon" aria-label="Close" on.click={on.close()}>
        <Icon name={icons.x}/>
      </button>
    </header>
    <nav>
      <TodaysRun on.choose={on.close()}/>
      <MakeRoute on.choose={on.close()}/>
      for index, charted in routes {
        <RouteCard
          name="{index + 1}. {charted.title}"
          charted={charted}
          href={navigation.address_of(index)}
          on.click={on.close()}
        />
      }
    </nav>
    <YourRoutes on.choose={on.close()}/>
  </Dialog>
}

// The link leaves the draft as it is. The buttons replace it, which Undo takes back.
view MakeRoute(on.choose) {
  fn start_from(fresh: Draft) {
    drafting.replace_with(fresh)
    if navigation.screen != :workshop { router.push(navigation.workshop_address) }
    on.choose()
  }

  <div class="make">
    <LinkCard href={navigation.workshop_address} on.click={on.choose()}>
      <Icon name={icons.pencil_ruler}/>
      <b>"Make a route"</b>
      <small>"Work on your draft"</small>
    </LinkCard>
    <button on.click={start_from(blank)}>"From blank gravel"</button>

    // Until the wait ends, the game still holds the route that was left.
    if navigation.screen != :waiting {
      <button on.click={start_from(Draft.copy_of(game.route))}>
        "From a copy of {game.route.title}"
      </button>
    }
  </div>
}
