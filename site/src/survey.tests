import ./fixtures { fingerprint, picture_of }

fn day_of_2027(offset: Int) -> time.Date {
  time.Date.parse("2027-01-01")?.plus_days(offset) else panic("it's a real day")
}

test "each day of a year has a route that can be won at its par, and never changes" {
  set_time_limit(240s)
  var pictures = List<Text>()
  for offset in 0..365 {
    charted = route_for(day_of_2027(offset)) else panic("a day has no route")
    :found(orders) = solver.solve(charted.land, charted.start) else panic("it can't be won")
    expect orders.size == charted.par and charted.par >= 7
    expect Trip(charted, orders).trucks.has_won(charted.land)
    pictures.push("{charted.id}\n{picture_of(charted)}")
  }

  // Shared addresses and saved scores mean these maps, so don't update this to suit a change.
  expect fingerprint(pictures.join("\n")) == "79d1728db34f"
}

test "a day always has the same route, and the next day has another" {
  expect route_for(day_of_2027(7)) == route_for(day_of_2027(7))
  expect route_for(day_of_2027(7))?.land != route_for(day_of_2027(8))?.land
}

fn route_on(date: Str) -> Route {
  route_for(time.Date.parse(date) else panic("it's a real day")) else panic("it has no route")
}

test "a day keeps the id and the map that players were given" {
  charted = route_on("2027-01-08")
  expect charted.id == "day-2027-01-08"
  expect picture_of(charted) == """
    par 7
    F5:16 F4:24 F6:7 C3:24 F3:24
    ~..~...D
    ~.!#~...
    !~.##..#
    .~~##..#
    ..~##.##
    O.......
    """
}

test "a leap day, and the first and last days that an address can name, keep their maps" {
  expect fingerprint(picture_of(route_on("2028-02-29"))) == "ecc24f2fcf50"
  expect fingerprint(picture_of(route_on("0000-01-01"))) == "b01602730a8a"
  expect fingerprint(picture_of(route_on("9999-12-31"))) == "f51a12bb64d1"
}
