// A made route as text. A link that's been sent can't be recalled, so this form must never change.
import json { Json }
import unicode
import ./convoy { all_trucks }
import ./desert { Desert, Ground, Square }
import ./plan { Plan }
import ./route { Route }
import ./sharing { Cans, Tanks, truck_count }

pub const longest_title = 40
pub const untitled = "A homemade route"

// The three parts of a link, as in "gggo-gsrg-dggg", "A1.4-B1.4-C1.4-A2.4-D3.4" and "Salt".
pub data Link { map: Text, trucks: Text, title: Text = "" }
pub Link is Json

pub type Malformed =
  | no_map
  | strange_letter
  | uneven_rows
  | wrong_truck_count
  | unreadable(truck: Int)

pub fn Link.of(plan: Plan, title: Str) -> Link {
  Link { map: map_text(plan.land), trucks: trucks_text(plan), title }
}

pub fn Link.to(charted: Route) -> Link { Link.of(Plan.of(charted), charted.title) }

fn map_text(land: Desert) -> Text { land.rows.map(row_text).join("-") }

fn row_text(row: List<Ground>) -> Text { row.map(ground => ground.letter).join("") }

fn trucks_text(plan: Plan) -> Text {
  all_trucks.map(truck => truck_text(plan.places[truck], plan.tanks[truck])).join("-")
}

fn truck_text(place: Square, cans: Cans) -> Text { "{place.name()}.{cans}" }

// What it reads may still be illegal.
pub fn Link.plan(self) -> Plan fails Malformed {
  land = read_map(@map)
  entries = @trucks.split('-').list()
  if entries.size != truck_count { fail Malformed.wrong_truck_count }

  var places = [Square { x: 0, y: 0 }; truck_count], tanks: Tanks = [0; truck_count]
  for truck, entry in entries {
    (place, cans) = read_truck(entry) else fail Malformed.unreadable(truck)
    places[truck] = place
    tanks[truck] = cans
  }

  Plan { land, places, tanks }
}

fn read_map(text: Str) -> Desert fails Malformed {
  if text.is_empty() { fail Malformed.no_map }
  land = Desert { rows: text.split('-').list().map(row => read_row(row)) }
  if land.rows.any(row => row.size != land.width()) { fail Malformed.uneven_rows }
  land
}

fn read_row(text: Str) -> List<Ground> fails Malformed {
  text.bytes.map(letter => ground_for(letter) else fail Malformed.strange_letter)
}

fn ground_for(letter: u8) -> Ground? {
  Ground.all.first_where(ground => ground.letter[0] == letter)
}

fn read_truck(text: Str) -> (Square, Cans)? {
  (name, some(cans)) = text.cut('.') else return none
  (try Square.parse(name), try cans.bytes.parse_digits(10))
}

// The title that players see.
pub fn Link.shown_title(self) -> Text {
  title = @title.first_chars(longest_title)
  if unicode.trim(title).is_empty() { untitled } else { title }
}

pub fn Link.address(self) -> Href {
  title = @shown_title()
  if title == untitled { return "?map={@map}&trucks={@trucks}" }
  "?map={@map}&trucks={@trucks}&title={title}"
}

pub fn Malformed.words(self) -> Text {
  match self {
    :no_map => "It has no map."
    :strange_letter => "Its map has a letter that stands for no ground."
    :uneven_rows => "Its map's rows aren't all the same length."
    :wrong_truck_count => "It doesn't have five trucks."
    :unreadable(truck) => "Truck {truck + 1}'s square and fuel can't be read."
  }
}
