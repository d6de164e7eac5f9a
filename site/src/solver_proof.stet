// What the search keeps true as it goes. None of this runs.
part of solver

// Following a visit's links back spells out its path.
spec fn are_linked(visits: [Visit]) -> Bool {
  every at, visit in visits {
    if visit.link is some(link) {
      0 <= link.from < at and visit.path == visits[link.from].path + [link.way]
    } else {
      visit.path.is_empty()
    }
  }
}

// Each visit is where its path leads, and none is a win.
spec fn are_unwon_positions(land: Desert, start: Convoy, visits: [Visit]) -> Bool {
  every visit in visits {
    visit.trucks == played(land, start, visit.path) and not visit.trucks.has_won(land)
  }
}
