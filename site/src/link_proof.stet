// What a link means, and that it opens just what was sent. None of this runs.
part of link

spec fn letter_of(ground: Ground) -> u8 {
  match ground {
    :gravel => 'g'
    :sand => 's'
    :ridge => 'r'
    :marker => 'm'
    :depot => 'd'
    :outpost => 'o'
  }
}

spec fn letters(row: List<Ground>) -> [u8] { row.map(letter_of) }

// A column's letter, a row's number, a dot and the cans.
spec fn names_truck(entry: [u8], place: Square, cans: Int) -> Bool {
  (name, some(fuel)) = entry.cut('.') else return false
  name.size > 0
    and 0 <= place.x < 26
    and Int(name[0]) == 65 + place.x
    and name[1..].parse_digits(10) == place.y + 1
    and fuel.parse_digits(10) == cans
}

spec fn names_trucks(text: [u8], plan: Plan) -> Bool {
  entries = text.parts('-')
  entries.size == truck_count and every truck in 0..truck_count {
    names_truck(entries[truck], plan.places[truck], plan.tanks[truck])
  }
}

pub spec fn names(sent: Link, plan: Plan) -> Bool {
  sent.map.bytes.parts('-') == plan.land.rows.map(letters) and names_trucks(sent.trucks.bytes, plan)
}

pub proof fn reads_back(plan: Plan, title: Str) {
  require is_legal(plan)
  claim if Link.of(plan, title) returns sent { sent.plan() returns found and found == plan }
}

proof fn joins_without(pieces: [[u8]], byte: u8) {
  require byte != '-' and every piece in pieces { not piece.has(byte) }
  claim not pieces.join("-").has(byte)

  if pieces.size > 1 { joins_without(pieces[..pieces.size - 1], byte) }
}
