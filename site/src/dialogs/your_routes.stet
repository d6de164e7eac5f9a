// The list of made routes in Routes.
import icons { Icon }
import ../link { Link }
import ../shelf
import ./cards { RemovedCard, RouteCard }

pub view YourRoutes(on.choose) {
  live listing = shelf.listing()

  <h3>"Your routes"</h3>
  if @listing.cards.is_empty() {
    <small>"Routes that you make or are sent go here, once you open them."</small>
  }
  <ul class="yours" aria-label="Your routes" tabindex="-1">
    for card in @listing.cards key card.charted.id {
      charted = card.charted
      <li>
        if card.is_removed {
          <RemovedCard charted={charted}/>
        } else {
          <RouteCard
            name={charted.title}
            charted={charted}
            is_cropped={false}
            href={Link.to(charted).address()}
            on.click={on.choose()}
          />
        }
        <CardButton
          offer={if card.is_removed { :undo } else { :remove }}
          title={charted.title}
          on.press={@listing.toggle(charted.id)}
        />
      </li>
    }
  </ul>
}

table Offer | verb: Str       | icon: icons.Drawing | caption: Str? {
  remove    | "Remove"        | icons.trash_2       | none
  undo      | "Undo removing" | icons.undo_2        | "Undo"
}

// One button both removes and undoes, so that it keeps the focus. A double click or a held Enter
// would then take itself back, so each counts only once.
view CardButton(offer: Offer, title: Str, on.press) {
  <button
    class="remove"
    class.icon={offer.caption is none}
    aria-label="{offer.verb} {title}"
    on.click={if event.click_count <= 1 { on.press() }}
    on.keydown.enter={if event.repeat { event.prevent_default() }}
  >
    <Icon name={offer.icon}/>{offer.caption else ""}
  </button>
}
