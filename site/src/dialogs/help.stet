// The rules, in a player's words.
import icons { Icon }
import widgets/dialog { Dialog }
import widgets/shortcuts
import ../controls
import ../desert { Ground }
import ../map/terrain { Swatch }
import ../route { two_star_margin }

table meaning(ground: Ground) -> Str {
  :gravel  => "One can a square."
  :sand    => "Two cans a square."
  :ridge   => "Trucks stop before it."
  :marker  => "One can. Trucks stop on it."
  :depot   => "A marker, and home."
  :outpost => "A marker, where the mail goes."
}

pub view Help(on.close) {
  <Dialog class="help" aria-label="The rules" on.close={on.close()}>
    <header>
      <h2>"How to play"</h2>
      <button class="ghost icon" aria-label="Close" on.click={on.close()}>
        <Icon name={icons.x}/>
      </button>
    </header>
    <p>
      "Every order goes to all five trucks. Get any one of them to the outpost, and then have all "
      "five in depots at once. Par earns three stars, and up to {two_star_margin} over earns two."
    </p>
    <ul class="legend">
      for ground in Ground.all { <Sample ground={ground}/> }
    </ul>
    <Rules/>
    <details>
      <summary>"Keyboard"</summary>
      <shortcuts.Sheet commands={controls.commands}/>
    </details>
  </Dialog>
}

view Sample(ground: Ground) {
  <li>
    <Swatch ground={ground} class="swatch"/>
    <span><b>{ground.name}</b> {meaning(ground)}</span>
  </li>
}

view Rules() {
  <ul class="rules">
    <li><b>"No credit. "</b> "A truck stops before any square that it can't pay for."</li>
    <li>
      <b>"Stop together, share. "</b>
      "Trucks that end an order on one square even out their tanks. Leftover cans go to the "
      "lowest numbers. Driving past doesn't count."
    </li>
    <li>
      <b>"An empty truck blocks the road, "</b>
      "even in a depot. A truck that stops facing it shares with it, and with any empty ones "
      "that are lined up beyond."
    </li>
    <li>
      <b>"Look before you send. "</b>
      "Point at an arrow on the radio, or drag on the map, to see what an order will do. Let go "
      "to send it, or drag back to call it off."
    </li>
  </ul>
}
