// The made routes that have been opened for play. They're saved apart from the scores, so that
// removing one, or losing the list, costs none.
import json { Json }
import storage
import ./homemade
import ./link { Link }
import ./route { Route }

// The par is only for the list to show. Opening the route works it out again.
data Entry { sent: Link, par: Int }
Entry is Json

// The last that was opened comes first.
data Shelf { entries: List<Entry> = [] }
Shelf is Json

// It's none if the entry has been damaged.
fn Entry.route(self) -> Route? {
  plan = @sent.plan() catch _ { return none }
  if not plan.flaws().is_empty() { return none }
  homemade.route_of(plan, @sent.shown_title(), @par)
}

fn Shelf.routes(self) -> List<Route> {
  var routes = Map<Text, Route>()
  for entry in @entries {
    if entry.route() is some(charted) and not routes.has(charted.id) {
      routes[charted.id] = charted
    }
  }

  routes.values()
}

fn Shelf.remove(edit self, id: Str) { @entries.retain(entry => entry.route()?.id != id) }

live shelf = storage.slot("made-routes", Shelf {})

pub fn routes() -> List<Route> { @shelf.value.routes() }

pub fn put_first(charted: Route) {
  @shelf.change(it => {
    it.remove(charted.id)
    it.entries.insert(0, Entry { sent: Link.to(charted), par: charted.par })
  })
}

pub fn remove(id: Text) { @shelf.change(it => it.remove(id)) }
