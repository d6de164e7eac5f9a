// What the drivers say on the radio after an order.
import ./convoy { all_trucks }
import ./desert { Desert }
import ./leg { Leg }

const call_signs: [Str; 5] = ["One", "Two", "Three", "Four", "Five"]

// The news from a leg, with what matters most first. There's always some.
pub fn reports(land: Desert, leg: Leg) -> List<Text> {
  if leg.end.has_won(land) { return ["All five home. Put the kettle on."] }

  (before, after) = (leg.start, leg.end)
  grounds = after.places.map(place => land.ground_at(place))
  var lines = List<Text>()
  if not before.has_delivered {
    report(edit lines, "delivered the mail!", truck => grounds[truck] == :outpost)
  }

  report(edit lines, "ran dry.", truck => before.tanks[truck] > 0 and after.tanks[truck] == 0)
  report(edit lines, "got help.", truck => before.tanks[truck] == 0 and after.tanks[truck] > 0)
  report(edit lines, "couldn't pay for the sand.", truck => leg.halt(land, truck) == :short_of_fuel)
  lines.append(sharing_reports(leg))
  report(edit lines, "held at a marker.", truck => grounds[truck] == :marker and leg.moves(truck))

  lines.push("{leg.way.label}: burned {leg.burned().with_noun("can", "cans")}. Over.")
  lines
}

// Adds a line about the trucks that something happened to, if there are any.
fn report(edit lines: List<Text>, news: Str, happened_to: fn(Int) -> Bool) {
  trucks = all_trucks.filter(truck => happened_to(truck))
  if not trucks.is_empty() { lines.push("{names(trucks)} {news}") }
}

fn sharing_reports(leg: Leg) -> List<Text> {
  meetings = leg.stopped.meeting_places(leg.way)
  var lines = List<Text>()
  for place in Set.of(meetings) {
    sharers = all_trucks.filter(truck => meetings[truck] == place)
    if sharers.all(truck => leg.gain(truck) == 0) { continue }
    pool = sharers.sum(truck => leg.end.tanks[truck])
    lines.push("{names(sharers)} split {pool.with_noun("can", "cans")}.")
  }

  lines
}

fn names(trucks: [Int]) -> Text {
  if trucks.size == all_trucks.size { return "All five" }

  last = call_signs[trucks[trucks.size - 1]]
  others = trucks[..trucks.size - 1].map(truck => call_signs[truck])
  if others.is_empty() { last } else { "{others.join(", ")} and {last}" }
}
