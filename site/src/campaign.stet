// The twelve routes of the mail run, from the easiest to the hardest.
import ./desert { Desert }
import ./route { Route }

// Scores are saved under the id, so it stays as it is when a title changes.
fn chart(id: Str, title: Str, briefing: Str, par: Int, trucks: Str, map: Str) -> Route {
  land = Desert.parse(map) else panic("a route's map can't be read")
  start = route.parse_convoy(trucks) else panic("a route's trucks can't be read")
  Route { id, title, briefing, land, start, par }
}

pub const routes: List<Route> = [
  chart(
    "radio-check",
    "Radio Check",
    "One order moves all five trucks, each until it meets a ridge. Get any one of them to "
      + "the outpost, and then bring them all to the depot.",
    par: 3,
    trucks: "C2:24 E5:3 A2:13 B4:18 A1:16",
    map: """
      ......O
      ....##.
      ###.#..
      #......
      D......
      """,
  ),
  chart(
    "flagged-down",
    "Flagged Down",
    "A marker stops every truck that reaches it. Trucks that stop on one square even out "
      + "their tanks, and Four won't get far without that.",
    par: 4,
    trucks: "B2:17 F5:16 C4:24 B4:5 E5:10",
    map: """
      #...#.O
      #......
      #...!..
      #......
      ##D....
      """,
  ),
  chart(
    "soft-going",
    "Soft Going",
    "Gravel costs one can a square, and sand costs two. A truck stops short of any square "
      + "that it can't pay for.",
    par: 5,
    trucks: "C1:11 C3:20 A3:19 B5:12 A1:22",
    map: """
      .#....O
      ~~##.#.
      ~~~~~..
      D.....!
      ....###
      """,
  ),
  chart(
    "three-is-dry",
    "Three Is Dry",
    "An empty truck blocks the road. Drive another up to it, and they'll split their fuel "
      + "and go on together.",
    par: 6,
    trucks: "A2:24 C5:13 D1:0 A4:20 E1:24",
    map: """
      D.....#
      .~~....
      .~~##..
      ..###..
      ...!#.O
      """,
  ),
  chart(
    "the-two-canyons",
    "The Two Canyons",
    "Four has five cans and a long way to go. Find it some company before you think about "
      + "the mail.",
    par: 7,
    trucks: "B4:20 H2:24 C3:22 F3:5 B6:13",
    map: """
      O...~.##
      #..#~...
      #...#~~.
      #.#.#~~.
      ~~.!....
      ~..#...D
      """,
  ),
  chart(
    "behind-the-wall",
    "Behind the Wall",
    "The outpost has one way in. Send the truck that's nearest, and keep the others from "
      + "burning the fuel for home.",
    par: 8,
    trucks: "A3:24 C1:10 B5:9 D3:15 F2:21",
    map: """
      D~....##
      .~..#..!
      .~~.#...
      .~~.#~~.
      ..#.#...
      ..#.!##O
      """,
  ),
  chart(
    "either-door",
    "Either Door",
    "There are two depots here, and either one is home. The convoy doesn't have to finish "
      + "together.",
    par: 9,
    trucks: "E2:24 C1:17 D2:9 D1:15 B4:19",
    map: """
      D..~~~~#
      ...~..~#
      #...!.~.
      #..##~~.
      ...##..O
      D.~!#..#
      """,
  ),
  chart(
    "jump-start",
    "Jump Start",
    "Two trucks are dry before the day begins, and the other three carry all the fuel that "
      + "there is.",
    par: 10,
    trucks: "G4:20 H6:0 F5:0 G3:24 H4:22",
    map: """
      #.###..#
      .......#
      O.#!..~.
      #.#.~~~.
      #!..~~~.
      .....~D.
      """,
  ),
  chart(
    "the-sand-sea",
    "The Sand Sea",
    "Dunes lie across every road. Sometimes the cheapest place for a truck is against a "
      + "ridge, going nowhere.",
    par: 11,
    trucks: "A2:22 D2:21 A4:7 B3:12 G3:23",
    map: """
      ..#.####O
      ..#.~~~~.
      .~~.~~.~.
      ~~.~~..~~
      ~..~###!~
      #..~~!..#
      D...~~.##
      """,
  ),
  chart(
    "smugglers-gap",
    "Smugglers' Gap",
    "Three ran dry within sight of home. The outpost is on the other side of the range.",
    par: 12,
    trucks: "I6:24 C3:24 H2:0 I5:15 E5:23",
    map: """
      .....~~.D
      .###.....
      ....~!#..
      ~!.#~##D.
      ~.~#~#...
      ~.~~~#...
      .O##.#!..
      """,
  ),
  chart(
    "dead-reckoning",
    "Dead Reckoning",
    "A truck that runs dry isn't lost. In the right place, it's the only thing that will "
      + "stop the others.",
    par: 14,
    trucks: "H7:24 B5:16 B3:13 C5:24 B7:9",
    map: """
      ~~##...O#
      ......#..
      ..~~~~..#
      ..~#!.###
      .~~~...#.
      .~~.#!#.!
      D.......#
      """,
  ),
  chart(
    "the-last-post",
    "The Last Post",
    "With fuel to spare, this would take four orders. You don't have fuel to spare.",
    par: 16,
    trucks: "E7:20 F7:24 H2:0 D3:16 E3:24",
    map: """
      !.......D
      ..~~##~~.
      .....#~~.
      ...##..!#
      O~.~~~...
      #~..~##..
      ##..~~!##
      """,
  ),
]

// So none of the twelve shares its score with a made route, or with a long haul.
claim every charted in routes { not charted.id.starts_with("made:") }
claim every charted in routes { not charted.id.starts_with("haul-") }
