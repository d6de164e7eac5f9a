import ./fixtures { fingerprint, picture_of, plan_of }

fn date_in_2027(offset: Int) -> time.Date {
  time.Date.parse("2027-01-01")?.plus_days(offset) else panic("it's a real date")
}

test "each day of a year has a route that can be won at its par, and never changes" {
  set_time_limit(240s)
  var pictures = List<Text>()
  for offset in 0..365 {
    charted = route_for(date_in_2027(offset)) else panic("a day has no route")
    :found(orders) = solver.solve(charted.land, charted.start) else panic("it can't be won")
    expect orders.size == charted.par and charted.par >= 7
    expect Trip(charted.land, charted.start, orders).trucks.has_won(charted.land)
    pictures.push("{charted.id}\n{picture_of(charted)}")
  }

  // Shared addresses and saved scores mean these maps, so don't update this to suit a change.
  expect fingerprint(pictures.join("\n")) == "79d1728db34f"
}

test "a day always has the same route, and the next day has another" {
  expect route_for(date_in_2027(7)) == route_for(date_in_2027(7))
  expect route_for(date_in_2027(7))?.land != route_for(date_in_2027(8))?.land
}

fn route_on(written: Str, kind: Kind = :run) -> Route {
  date = time.Date.parse(written) else panic("it's a real date")
  route_for(date, kind: kind) else panic("it has no route")
}

test "a day keeps the id and the map that players were given" {
  charted = route_on("2027-01-08")
  expect charted.id == "day-2027-01-08"
  expect picture_of(charted) == """
    par 7
    F5:16 F4:24 F6:7 C3:24 F3:24
    ~..~...D
    ~.!#~...
    !~.##..#
    .~~##..#
    ..~##.##
    O.......
    """
}

test "a leap day, and the first and last days that an address can name, keep their maps" {
  expect fingerprint(picture_of(route_on("2028-02-29"))) == "ecc24f2fcf50"
  expect fingerprint(picture_of(route_on("0000-01-01"))) == "b01602730a8a"
  expect fingerprint(picture_of(route_on("9999-12-31"))) == "f51a12bb64d1"
}

test "each Saturday and Sunday of a year has its own long haul, which never changes" {
  set_time_limit(240s)
  (first_saturday, pinned) = each(("2027-01-02", "a8ae70e46ee3"), ("2028-01-01", "bf62f8bbe22b"))
  first = time.Date.parse(first_saturday) else panic("it's a real date")
  var pictures = List<Text>(), maps = Set<Desert>()
  for offset, date in first.through(time.Date { year: first.year, month: 12, day: 31 }) {
    is_weekend = offset % 7 < 2
    expect (kind_on(date) == :haul) == is_weekend
    if not is_weekend { continue }
    charted = route_for(date, kind: :haul) else panic("a weekend has no long haul")
    :found(orders) = solver.solve(charted.land, charted.start) else panic("it can't be won")
    expect orders.size == charted.par and charted.par >= 10
    expect Trip(charted.land, charted.start, orders).trucks.has_won(charted.land)
    expect Plan.of(charted).flaws() == [] and not maps.has(charted.land)
    maps.add(charted.land)
    pictures.push("{charted.id}\n{picture_of(charted)}")
  }

  // Shared addresses and saved scores mean these maps, so don't update this to suit a change.
  expect fingerprint(pictures.join("\n")) == pinned
}

test "a long haul keeps the id and the map that players were given" {
  charted = route_on("2027-03-06", kind: :haul)
  expect charted.id == "haul-2027-03-06" and charted.title == "The long haul of 2027-03-06"
  expect picture_of(charted) == """
    par 14
    F6:24 H5:24 H2:3 G4:15 G5:24
    O..#....
    #..##...
    #!..##..
    .##..#..
    .##..#..
    ~~##...D
    """
}

test "the first and last weekends that an address can name keep their long hauls" {
  expect fingerprint(picture_of(route_on("0000-01-01", kind: :haul))) == "fd51911ebbc7"
  expect fingerprint(picture_of(route_on("9999-12-26", kind: :haul))) == "dd698ef05e52"
}

test "a candidate is walled off only if a truck or the outpost has no way round to the depot" {
  trucks = "A1:9 A1:9 A1:9 A1:9 C1:9"
  expect not is_walled_off(plan_of(".#.O\nD~!#", trucks))
  expect is_walled_off(plan_of(".#.#\nDO#.", trucks))
  expect is_walled_off(plan_of("...#\nD.#O", trucks))
}
