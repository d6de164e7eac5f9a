// The dialog in which a route is chosen.
import icons { Icon }
import widgets/dialog { Dialog }
import ../campaign { routes }
import ../map/board { Chart }
import ../navigation
import ../progress
import ../route { Route, most_stars }
import ./stars { Stars }

pub view Atlas(on.close) {
  var today = navigation.today()
  live earned = routes.sum(charted => progress.stars(charted))

  <Dialog class="atlas" aria-label="Choose a route" on.close={on.close()}>
    <header>
      <h2>"Routes"</h2>
      <p class="total">"{@earned} of {routes.size * most_stars} stars"</p>
      <button class="ghost icon" aria-label="Close" on.click={on.close()}>
        <Icon name={icons.x}/>
      </button>
    </header>
    <nav>
      <a class="daily" href={navigation.address_of_day(@today)} on.click={on.close()}>
        <Icon name={icons.sunrise}/>
        <b>"Today's run"</b>
        <small>"A new desert every day"</small>
      </a>
      for index, charted in routes {
        <a
          href={navigation.address_of(index)}
          aria-current={if navigation.route_index == index { "page" }}
          on.click={on.close()}
        >
          <Summary number={index + 1} charted={charted}/>
        </a>
      }
    </nav>
  </Dialog>
}

view Summary(number: Int, charted: Route) {
  <Chart
    class="thumbnail"
    land={charted.land}
    aria-hidden="true"
    preserveAspectRatio="xMidYMid slice"
  ></Chart>
  <b>"{number}. {charted.title}"</b>
  <span class="score">
    <small>
      "Par {charted.par}"
      if progress.best(charted) is some(best) { " · best {best}" }
    </small>
    <Stars earned={progress.stars(charted)}/>
  </span>
}
