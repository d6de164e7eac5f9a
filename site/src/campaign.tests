import ./convoy { Convoy }
import ./fixtures { fingerprint, picture_of }
import ./solver

test "each route can be won in its par, and in no fewer orders" {
  set_time_limit(120s)
  for charted in routes {
    :found(orders) = solver.solve(charted.land, charted.start) else panic("a route can't be won")
    expect orders.size == charted.par
  }
}

test "each route has one outpost, and its trucks begin on open ground" {
  for charted in routes {
    expect charted.land.squares_of(:outpost).size == 1
    expect charted.start.places.all(place => charted.land.ground_at(place) is :gravel | :sand)
  }
}

expect Set.of(routes.map(charted => charted.id)).size == 12

test "the last route would take four orders with fuel to spare, as its briefing says" {
  last = routes[11]
  expect solver.solve(last.land, Convoy(last.start.places, [99; 5])) is :found([_, _, _, _])
}

// Players' scores are saved under these ids. If a route's map, trucks or par has to change, give
// it a new id here and in campaign.stet, so that an old score isn't taken for the new puzzle's.
test "each id still names the puzzle that it always has" {
  expect routes.map(charted => (charted.id, fingerprint(picture_of(charted)))) == [
    ("radio-check", "ee05346e1d78"),
    ("flagged-down", "630a72bfcfb6"),
    ("soft-going", "104fca83be30"),
    ("three-is-dry", "2218fcfea1dd"),
    ("the-two-canyons", "620c59dc113d"),
    ("behind-the-wall", "a0062913fd0b"),
    ("either-door", "b7c10dfcc737"),
    ("jump-start", "ebfd688208dc"),
    ("the-sand-sea", "276e48bc3acb"),
    ("smugglers-gap", "0571b43e6e9a"),
    ("dead-reckoning", "aebb60c9ca0d"),
    ("the-last-post", "dd5f59fd065f"),
  ]
}
