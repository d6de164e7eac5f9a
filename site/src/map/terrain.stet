// Draws the desert: its ground, its ridges and what's built on it.
import ../desert { Desert, Ground, Square }
import ./geometry { center, full_height, full_width, margin, square_size, wobble }
import ./outline

pub view Terrain(land: Desert) {
  <rect class="gravel" x={-margin} y={-margin} width={full_width(land)} height={full_height(land)}/>
  <path class="dunes" d={outline.smooth(land.squares_of(:sand), 2)}/>
  <path class="grid" d={grid_lines(land)}/>
  for i, square in land.squares_of(:gravel) key i { <Pebbles square={square}/> }
  for i, square in land.squares_of(:sand) key i { <Ripples square={square}/> }
  <Ridges squares={rock_squares(land)}/>
  for i, square in land.squares_of(:marker) key i {
    <At square={square} class="marker"><Marker/></At>
  }
  for i, square in land.squares_of(:depot) key i { <At square={square} class="depot"><Depot/></At> }
  for i, square in land.squares_of(:outpost) key i {
    <At square={square} class="outpost"><Outpost/></At>
  }
}

// A picture of one square of a ground.
pub view Swatch(ground: Ground, ...svg) {
  <svg viewBox="85 85 130 130" aria-hidden="true" ...><Terrain land={among_gravel(ground)}/></svg>
}

fn among_gravel(ground: Ground) -> Desert {
  var rows = List.filled(3, List.filled(3, Ground.gravel))
  rows[1][1] = ground
  Desert { rows }
}

// Draws its children with the middle of a square as their origin.
pub view At(square: Square, children: view(), ...g) {
  <g transform="translate({center(square).x} {center(square).y})" ...>children()</g>
}

fn grid_lines(land: Desert) -> Text {
  var path = ""
  for x in 1..land.width() {
    path.add("M{x * square_size},0v{land.height() * square_size}")
  }

  for y in 1..land.height() {
    path.add("M0,{y * square_size}h{land.width() * square_size}")
  }

  path
}

// The map's ridges, and the ring of rock just outside it.
fn rock_squares(land: Desert) -> List<Square> {
  var squares = List<Square>()
  for y in -1..=land.height() {
    for x in -1..=land.width() { squares.push(Square { x, y }) }
  }

  squares.filter(square => land.ground_at(square) == :ridge)
}

view Ridges(squares: List<Square>) {
  live rim = outline.jagged(squares, 4)

  <path class="ridge-shadow" transform="translate(12 17)" d={@rim}/>
  <path class="ridge-foot" transform="translate(0 7)" d={@rim}/>
  <path class="ridge-face" d={@rim}/>
  <path class="ridge-top" transform="translate(0 -7)" d={@rim}/>
  <path class="ridge-crest" transform="translate(-2 -11)" d={outline.jagged(squares, 27)}/>
}

view Pebbles(square: Square) {
  <At square={square} class="pebbles">
    for i in 0..6 {
      <ellipse
        cx={wobble(square, i, 38)}
        cy={wobble(square, i + 40, 38)}
        rx={2 + i % 3}
        ry={1 + i % 3}
      />
    }
    if wobble(square, 9, 2) == 0 {
      <path class="scrub" d="M{wobble(square, 7, 28)},32l-9,-8m9,8l-4,-13m4,13l3,-14m-3,14l9,-9"/>
    }
  </At>
}

view Ripples(square: Square) {
  <At square={square} class="ripples">
    for row in -1..=1 {
      <path d="M{wobble(square, row, 9) - 27},{row * 24}q9,-8 18,-1t18,0t18,-1"/>
    }
  </At>
}

view Flag() {
  <path class="pole" d="M-38,-12v-46"/>
  <path class="pennant" d="M-38,-58l32,10l-32,11z"/>
}

view Marker() {
  <circle class="stop-ring" r="35"/>
  <g transform="translate(34 26)">
    <ellipse class="cairn" cx="-38" cy="-10" rx="12" ry="6"/>
    <Flag/>
  </g>
}

view Depot() {
  <rect class="apron" x="-45" y="-45" width="90" height="90" rx="10"/>
  <rect class="paint" x="-38" y="-38" width="76" height="76" rx="5"/>
  <path class="emblem" d="M-18,8v-17l18,-13l18,13v17h-10v-14h-16v14z"/>
  <text y="27">"DEPOT"</text>
  <Flag/>
}

view Outpost() {
  <rect class="yard" x="-40" y="-40" width="80" height="80"/>
  for x in [-47, 29] {
    for y in [-47, 29] {
      <rect class="tower" x={x} y={y} width="18" height="18" rx="3"/>
    }
  }
  <path class="envelope" d="M-18,-21h36v25h-36zl18,14l18,-14"/>
  <text y="22">"OUTPOST"</text>
  <Flag/>
}

// A larger map is drawn smaller, so its letters and numbers grow to make up for that.
pub view Margins(land: Desert) {
  <g class="margins" style.--span="{max(full_width(land), full_height(land) * 5 / 4)}px">
    for x in 0..land.width() {
      <text x={center(Square { x, y: 0 }).x} y="-23">{desert.column_name(x)}</text>
    }
    for y in 0..land.height() {
      <text x="-21" y={center(Square { x: 0, y }).y}>"{y + 1}"</text>
    }
  </g>
}
