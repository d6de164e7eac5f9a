// A made route as text. A link that's been sent can't be recalled, so this form must never change.
import json { Json }
import unicode
import ./convoy { all_trucks }
import ./desert { Desert, Ground, Square }
import ./plan { Plan, has_legal_size, is_legal }
import ./route { Route }
import ./sharing { Cans, Tanks, truck_count }

part link_proof

pub const longest_title = 40
pub const untitled = "A homemade route"

// The three parts of a link, as in "gggo-gsrg-dggg", "A1.4-B1.4-C1.4-A2.4-D3.4" and "Salt".
pub data Link { map: Text, trucks: Text, title: Text = "" }
pub Link is Json

pub type Malformed =
  | no_map
  | strange_letter
  | uneven_rows
  | wrong_truck_count
  | unreadable(truck: Int)

pub fn Link.of(plan: Plan, title: Str) -> Link {
  claim not result.map.has(':')

  Link { map: map_text(plan.land), trucks: trucks_text(plan), title }
}

pub fn Link.to(charted: Route) -> Link { Link.of(Plan.of(charted), charted.title) }

fn map_text(land: Desert) -> Text {
  claim if land.rows.size > 0 { result.bytes.parts('-') == land.rows.map(letters) }
  claim not result.has(':')

  rows = land.rows.map(row_text)
  proof joins_without(rows.map(row => row.bytes), ':')
  rows.join("-")
}

fn row_text(row: List<Ground>) -> Text {
  claim result.bytes == letters(row)

  var text = ""
  for ground in row { text.push(ground.letter) }
  text
}

fn trucks_text(plan: Plan) -> Text {
  claim if every place in plan.places { place.y >= 0 } { names_trucks(result.bytes, plan) }

  all_trucks.map(truck => truck_text(plan.places[truck], plan.tanks[truck])).join("-")
}

fn truck_text(place: Square, cans: Cans) -> Text {
  claim if place.y >= 0 {
    names_truck(result.bytes, place, cans) and not result.has('-')
  }

  "{place.name()}.{cans}"
}

// What it reads may still be illegal.
pub fn Link.plan(self) -> Plan fails Malformed {
  claim if succeeds { names(self, result) }
  claim every plan: Plan {
    if is_legal(plan) and names(self, plan) { succeeds and result == plan }
  }

  land = read_map(@map)
  entries = @trucks.split('-').list()
  if entries.size != truck_count { fail Malformed.wrong_truck_count }

  var places = [Square { x: 0, y: 0 }; truck_count], tanks: Tanks = [0; truck_count]
  for truck, entry in entries {
    (place, cans) = read_truck(entry) else fail Malformed.unreadable(truck)
    places[truck] = place
    tanks[truck] = cans
  }

  Plan { land, places, tanks }
}

fn read_map(text: Str) -> Desert fails Malformed {
  claim if succeeds { text.bytes.parts('-') == result.rows.map(letters) }
  claim every land: Desert {
    if has_legal_size(land) and text.bytes.parts('-') == land.rows.map(letters) {
      succeeds and result == land
    }
  }

  if text.is_empty() { fail Malformed.no_map }
  land = Desert { rows: text.split('-').list().map(row => read_row(row)) }
  if land.rows.any(row => row.size != land.width()) { fail Malformed.uneven_rows }
  land
}

fn read_row(text: Str) -> List<Ground> fails Malformed {
  claim if succeeds { letters(result) == text.bytes }
  claim every row: List<Ground> {
    if letters(row) == text.bytes { succeeds and result == row }
  }

  text.bytes.map(letter => ground_for(letter) else fail Malformed.strange_letter)
}

fn ground_for(letter: u8) -> Ground? { Ground.all.first_where(ground => ground.letter == letter) }

fn read_truck(text: Str) -> (Square, Cans)? {
  claim every place: Square {
    every cans: Cans {
      (result == some((place, cans))) == names_truck(text.bytes, place, cans)
    }
  }

  (name, some(cans)) = text.cut('.') else return none
  (try Square.parse(name), try cans.bytes.parse_digits(10))
}

// The title that players see.
pub fn Link.shown_title(self) -> Text {
  title = @title.first_chars(longest_title)
  if unicode.trim(title).is_empty() { untitled } else { title }
}

pub fn Link.address(self) -> Href {
  title = @shown_title()
  if title == untitled { return "?map={@map}&trucks={@trucks}" }
  "?map={@map}&trucks={@trucks}&title={title}"
}

pub fn Malformed.words(self) -> Text {
  match self {
    :no_map => "It has no map."
    :strange_letter => "Its map has a letter that stands for no ground."
    :uneven_rows => "Its map's rows aren't all the same length."
    :wrong_truck_count => "It doesn't have five trucks."
    :unreadable(truck) => "Truck {truck + 1}'s square and fuel can't be read."
  }
}
