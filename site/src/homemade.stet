// The route that a link opens.
import ./link { Link, Malformed }
import ./plan { Plan, is_legal }
import ./route { Route }
import ./verdict { Fault, is_true_of, judge }

pub type Refusal = malformed(Malformed) | faulty(Fault)
pub type Opening = playable(Route) | refused(Refusal)

// This can take seconds, so the page calls it on another thread.
pub fn open(sent: Link) -> Opening {
  claim match result {
    :playable(charted) => sent.plan() returns plan
      and charted == route_of(plan, sent.shown_title(), charted.par)
      and is_true_of(plan, :par(charted.par))
    :refused(:faulty(fault)) => sent.plan() returns plan and is_true_of(plan, :faulty(fault))
    :refused(:malformed(problem)) => sent.plan() fails found and found == problem
  }

  plan = sent.plan() catch problem { return :refused(:malformed(problem)) }
  match judge(plan) {
    :par(par) => :playable(route_of(plan, sent.shown_title(), par))
    :faulty(fault) => :refused(:faulty(fault))
  }
}

// Scores are saved under the id. It spells out the whole plan, so no two plans can share one.
fn id_of(plan: Plan) -> Text {
  written = Link.of(plan, "")
  "made:{written.map}:{written.trucks}"
}

pub proof fn ids_are_apart(one: Plan, other: Plan) {
  require is_legal(one) and is_legal(other)
  claim if id_of(one) returns id and id_of(other) returns other_id {
    id.starts_with("made:") and (id == other_id) == (one == other)
  }

  link.reads_back(one, "")
  link.reads_back(other, "")
}

pub fn route_of(plan: Plan, title: Str, par: Int) -> Route {
  claim result.land == plan.land and result.start == plan.start()
  claim result.id == id_of(plan) and result.par == par

  Route {
    id: id_of(plan),
    title,
    briefing: "A player made this route, and the scout has checked that it can be won.",
    land: plan.land,
    start: plan.start(),
    par,
  }
}

pub fn is_made(charted: Route) -> Bool { charted.id == id_of(Plan.of(charted)) }

pub fn Refusal.words(self) -> Text {
  match self {
    :malformed(problem) => "That link is malformed. {problem.words()}"
    :faulty(:illegal(flaws)) =>
      "That link's route is illegal. {flaws.map(flaw => flaw.words()).join(" ")}"
    :faulty(:unwinnable) => "That link's route is unwinnable. No orders can win it."
    :faulty(:too_big) => "That link's route is too big for the scout to check."
  }
}
