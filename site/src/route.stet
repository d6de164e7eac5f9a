// A puzzle: a desert, where the trucks begin, and the number of orders to aim for.
import ./convoy { Convoy }
import ./desert { Desert, Square }
import ./sharing { Cans, Tanks, truck_count }

pub data Route {
  key id: Text,  // Scores are saved under this, so a route whose map changes needs a new one.
  title: Text,
  briefing: Text,
  land: Desert,
  start: Convoy,
  par: Int,  // The fewest orders that win.
}

// Reads each truck's square and fuel, as in "C2:24 E5:3 A2:13 B4:18 A1:16".
pub fn parse_convoy(text: Str) -> Convoy? {
  entries = text.split(' ').list()
  if entries.size != truck_count { return none }

  var places = [Square { x: 0, y: 0 }; truck_count], tanks: Tanks = [0; truck_count]
  for truck, entry in entries {
    (name, some(fuel)) = entry.cut(':') else return none
    places[truck] = try Square.parse(name)
    tanks[truck] = try Cans.of(try fuel.to_int())
  }

  Convoy(places, tanks)
}

pub const most_stars = 3

// A win that's this many orders over par still earns two stars.
pub const two_star_margin = 2

pub fn stars_for(orders: Int, par: Int) -> Int {
  claim 1 <= result <= most_stars
  claim (result == most_stars) == (orders <= par)

  if orders <= par { 3 } else if orders <= par + two_star_margin { 2 } else { 1 }
}

expect [7, 8, 9, 10, 40].map(orders => stars_for(orders, 7)) == [3, 2, 2, 1, 1]
expect parse_convoy("A1:1 B1:0 A2:3 C9:4 A1:5")?.tanks == some([1, 0, 3, 4, 5])
expect parse_convoy(each("A1:1", "A1:1 A1:1 A1:1 A1:1 A1:-1", "A1:1 A1:1 A1:1 A1:1 7:1")) is none
