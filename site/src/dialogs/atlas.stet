// The dialog in which a route is chosen.
import icons { Icon }
import router
import widgets/dialog { Dialog }
import ../campaign { routes }
import ../desert { Desert }
import ../draft { Draft, blank }
import ../drafting
import ../game
import ../link { Link }
import ../map/board { Chart }
import ../navigation
import ../progress
import ../route { Route, most_stars }
import ../shelf { Card }
import ../survey { Kind }
import ./stars { Stars }

table tagline(kind: Kind) -> Str {
  :run  => "A new desert every day"
  :haul => "A long haul for the weekend"
}

pub view Atlas(on.close) {
  live earned = routes.sum(charted => progress.stars(charted))

  <Dialog class="atlas" aria-label="Choose a route" on.close={on.close()}>
    <header>
      <h2>"Routes"</h2>
      <p class="total">"{@earned} of {routes.size * most_stars} stars"</p>
      <button class="ghost icon" aria-label="Close" on.click={on.close()}>
        <Icon name={icons.x}/>
      </button>
    </header>
    <nav>
      <TodaysRun on.choose={on.close()}/>
      <MakeRoute on.choose={on.close()}/>
      for index, charted in routes {
        <a
          href={navigation.address_of(index)}
          aria-current={if navigation.is_showing(charted) { "page" }}
          on.click={on.close()}
        >
          <Summary name="{index + 1}. {charted.title}" charted={charted}/>
        </a>
      }
    </nav>
    <YourRoutes on.choose={on.close()}/>
  </Dialog>
}

view TodaysRun(on.choose) {
  var today = navigation.today()

  // One long sleep until midnight would overrun if the device slept too, or its clock was set.
  task follow_date {
    loop {
      await sleep(10s)
      @today = navigation.today()
    }
  }

  fn choose(event: PointerEvent) {
    pressed_on = navigation.today()
    if pressed_on != @today {
      event.prevent_default()
      router.push(navigation.address_on(pressed_on))
    }

    on.choose()
  }

  // The middle button and the link's menu send no click, so the address is renewed at the press.
  <a
    class="daily"
    href={navigation.address_on(@today)}
    on.pointerdown={@today = navigation.today()}
    on.click={choose(event)}
  >
    <Icon name={icons.sunrise}/>
    <b>"Today's run"</b>
    <small>{tagline(survey.kind_on(@today))}</small>
  </a>
}

// The link leaves the draft as it is. The buttons replace it, which Undo takes back.
view MakeRoute(on.choose) {
  fn start_from(fresh: Draft) {
    drafting.replace_with(fresh)
    if navigation.screen != :workshop { router.push(navigation.workshop_address) }
    on.choose()
  }

  <div class="make">
    <a href={navigation.workshop_address} on.click={on.choose()}>
      <Icon name={icons.pencil_ruler}/>
      <b>"Make a route"</b>
      <small>"Work on your draft"</small>
    </a>
    <button on.click={start_from(blank)}>"From blank gravel"</button>

    // Until the wait ends, the game still holds the route that was left.
    if navigation.screen != :waiting {
      <button on.click={start_from(Draft.copy_of(game.route))}>
        "From a copy of {game.route.title}"
      </button>
    }
  </div>
}

view YourRoutes(on.choose) {
  live listing = shelf.listing()

  // One button both removes and undoes, so a double click or a held Enter counts only once.
  fn press(event: PointerEvent, card: Card) {
    if event.click_count > 1 { return }
    if card.is_removed { @listing.undo(card.charted.id) } else { @listing.remove(card.charted.id) }
  }

  <h3>"Your routes"</h3>
  if @listing.cards.is_empty() {
    <small>"Routes that you make or are sent go here, once you open them."</small>
  }
  <ul class="yours" aria-label="Your routes" tabindex="-1">
    for card in @listing.cards key card.charted.id {
      charted = card.charted
      <li>
        if card.is_removed {
          <div class="removed">
            <Thumbnail land={charted.land} is_cropped={false}/>
            <s>{charted.title}</s>
            <span>"Removed"</span>
          </div>
        } else {
          <a
            href={Link.to(charted).address()}
            aria-current={if navigation.is_showing(charted) { "page" }}
            on.click={on.choose()}
          >
            <Summary name={charted.title} charted={charted} is_cropped={false}/>
          </a>
        }
        <button
          class="remove"
          class.icon={not card.is_removed}
          aria-label="{if card.is_removed { "Undo removing" } else { "Remove" }} {charted.title}"
          on.click={press(event, card)}
          on.keydown.enter={if event.repeat { event.prevent_default() }}
        >
          if card.is_removed {
            <Icon name={icons.undo_2}/>"Undo"
          } else {
            <Icon name={icons.trash_2}/>
          }
        </button>
      </li>
    }
  </ul>
}

view Thumbnail(land: Desert, is_cropped: Bool) {
  <Chart
    class="thumbnail"
    land={land}
    aria-hidden="true"
    preserveAspectRatio={if is_cropped { "xMidYMid slice" } else { "xMidYMid meet" }}
  ></Chart>
}

view Summary(name: Str, charted: Route, is_cropped: Bool = true) {
  <Thumbnail land={charted.land} is_cropped={is_cropped}/>
  <b>{name}</b>
  <span class="score">
    <small>
      "Par {charted.par}"
      if progress.best(charted) is some(best) { " · best {best}" }
    </small>
    <Stars earned={progress.stars(charted)}/>
  </span>
}
