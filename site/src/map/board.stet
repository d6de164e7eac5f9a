// The map that the game is played on.
import ../desert { Desert }
import ./geometry { full_height, full_width, margin }
import ./terrain { Margins, Terrain }

// A picture of a desert, with its children drawn on top.
pub view Chart(land: Desert, children: view(), ...svg) {
  <svg viewBox="{-margin} {-margin} {full_width(land)} {full_height(land)}" ...>
    <Terrain land={land}/>
    children()
  </svg>
}

pub view Board(land: Desert) {
  <Chart land={land} role="img" aria-label="Map"><Margins land={land}/></Chart>
}
