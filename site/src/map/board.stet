// The map that the game is played on.
import ../desert { Desert }
import ../game
import ./geometry { full_height, full_width, margin }
import ./preview { Arrows, Stops }
import ./swipe
import ./terrain { At, Margins, Terrain }
import ./trucks { Tracks, Trucks }

// A picture of a desert, with its children drawn on top.
pub view Chart(land: Desert, children: view(), ...svg) {
  <svg viewBox="{-margin} {-margin} {full_width(land)} {full_height(land)}" ...>
    <Terrain land={land}/>
    children()
  </svg>
}

// The frame round a full-sized map. It narrows for a tall one, so that all of it is in sight.
pub view Mat(land: Desert, children: view(), ...div) {
  <div class="mat" style.--shape="{F64(full_width(land)) / F64(full_height(land))}" ...>
    children()
  </div>
}

pub view Board() {
  live land = game.route.land
  live drags = swipe.drags()

  <Mat
    land={@land}
    class="board"
    style.--frame-time="{game.frame_time.ms()}ms"
    on.pointerdown={@drags.press(event)}
    on.pointermove={@drags.move(event)}
    on.pointerup={@drags.lift(event)}
    on.pointercancel={@drags.cancel(event)}
  >
    <Chart land={@land} role="img" aria-label="Map">
      <Margins land={@land}/>
      <Tracks film={game.film[..game.playhead]}/>
      if game.preview is some(leg) { <Arrows frame={game.frame} leg={leg}/> }
      <Trucks frame={game.frame}/>
      if game.frame.trucks.has_delivered { <Postmarks land={@land}/> }
      if game.preview is some(leg) { <Stops leg={leg}/> }
    </Chart>
  </Mat>
}

view Postmarks(land: Desert) {
  for i, square in land.squares_of(:outpost) key i {
    <At square={square}>
      <g class="postmark"><circle r="17"/><path d="M-8,0l6,6l10,-12"/></g>
    </At>
  }
}
