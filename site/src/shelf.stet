// The made routes that have been opened for play. They're saved apart from the scores, so that
// removing one, or losing the list, costs none.
import json { Json }
import storage
import ./homemade
import ./link { Link }
import ./route { Route }
import ./salvage

// The par is only for the list to show. Opening the route works it out again.
data Entry { sent: Link, par: Int }
Entry is Json

// The last that was opened comes first.
data Shelf { entries: List<Entry> = [] }
Shelf is Json { is_saved = true }

fn Entry.of(charted: Route) -> Entry { Entry { sent: Link.to(charted), par: charted.par } }

// It's none if the entry has been damaged.
fn Entry.route(self) -> Route? {
  plan = @sent.plan() catch _ { return none }
  if not plan.flaws().is_empty() { return none }
  homemade.route_of(plan, @sent.shown_title(), @par)
}

fn Shelf.routes(self) -> List<Route> {
  var routes = Map<Text, Route>()
  for entry in @entries {
    if entry.route() is some(charted) and not routes.has(charted.id) {
      routes[charted.id] = charted
    }
  }

  routes.values()
}

fn Shelf.remove(edit self, id: Str) { @entries.retain(entry => entry.route()?.id != id) }

// An entry that can't be read costs only itself. Unlike the logbook's, it goes with no notice, and
// salvage.stet says why.
fn read_shelf(text: Str) -> Shelf? {
  if json.try_decode<Shelf>(text) is some(sound) { return sound }
  Shelf { entries: try salvage.read_list<Entry>(text, "entries") }
}

live shelf = storage.slot("made-routes", Shelf {}, from_text: read_shelf)

pub fn put_first(charted: Route) {
  @shelf.change(it => {
    it.remove(charted.id)
    it.entries.insert(0, Entry.of(charted))
  })
}

// Another tab may change the list, so a removed route's place is kept as the ids that came after
// it.
data Removal { charted: Route, behind: Set<Text> }

// It goes just after the last route that it wasn't ahead of. A damaged entry has no id.
fn Removal.place_among(self, ids: [Text?]) -> Int {
  ahead = ids.find_last_where(id => id is some(other) and not @behind.has(other)) else return 0
  ahead + 1
}

fn Shelf.put_back(edit self, removal: Removal) {
  ids = @entries.map(entry => entry.route()?.id)
  if ids.has(removal.charted.id) { return }
  @entries.insert(removal.place_among(ids), Entry.of(removal.charted))
}

pub data Card { charted: Route, is_removed: Bool = false }

fn cards_of(routes: [Route], removals: [Removal]) -> List<Card> {
  var cards = routes.map(charted => Card { charted })
  for removal in removals {
    ids = cards.map(card => some(card.charted.id))
    if ids.has(removal.charted.id) { continue }
    cards.insert(removal.place_among(ids), Card { charted: removal.charted, is_removed: true })
  }

  cards
}

// The list as a view shows it. A removal is saved at once, but keeps its card, and can be undone,
// for as long as that view is drawn.
pub helper listing() {
  var removals = List<Removal>()
  live routes = @shelf.value.routes()
  pub live cards = cards_of(@routes, @removals)

  // Removes the route, or puts it back.
  pub fn toggle(id: Text) {
    at = @cards.find_where(card => card.charted.id == id) else return
    if @cards[at].is_removed { put_back(id) } else { remove(id, at) }
  }

  fn remove(id: Text, at: Int) {
    behind = Set.of(@cards[at + 1..].map(card => card.charted.id))
    removal = Removal { charted: @cards[at].charted, behind }
    @removals.retain(earlier => earlier.charted.id != id)
    @removals.push(removal)
    @shelf.change(it => it.remove(id))
  }

  fn put_back(id: Text) {
    removal = @removals.remove(@removals.find_where(it => it.charted.id == id) else return)
    @shelf.change(it => it.put_back(removal))
  }
}
