// Whether a plan can be played, and in how few orders. The workshop and links both go by this.
import ./plan { Flaw, Plan, is_legal }
import ./solver
import ./trip { can_be_won, is_true_par }

pub type Fault = illegal(List<Flaw>) | unwinnable | too_big
pub type Verdict = par(Int) | faulty(Fault)

pub spec fn is_true_of(plan: Plan, verdict: Verdict) -> Bool {
  match verdict {
    :faulty(:illegal(flaws)) => not is_legal(plan) and flaws == plan.flaws()
    :faulty(:unwinnable) => is_legal(plan) and not can_be_won(plan.land, plan.start())
    :faulty(:too_big) => is_legal(plan) and solver.solve(plan.land, plan.start()) == :gave_up

    // The solver can win from the start, so the scout always has advice.
    :par(par) => is_legal(plan)
      and is_true_par(plan.land, plan.start(), par)
      and solver.solve(plan.land, plan.start()) is :found(_)
  }
}

// This can take seconds, so the page calls it on another thread.
pub fn judge(plan: Plan) -> Verdict {
  claim is_true_of(plan, result)

  flaws = plan.flaws()
  if not flaws.is_empty() { return :faulty(:illegal(flaws)) }
  match solver.solve(plan.land, plan.start()) {
    :found(orders) => :par(orders.size)
    :hopeless => :faulty(:unwinnable)
    :gave_up => :faulty(:too_big)
  }
}

// A verdict is kept with the plan that it's about, so that it can't be taken for another's.
pub type Ruling { plan: Plan, verdict: Verdict }
  claim is_true_of(@plan, @verdict)

pub fn Ruling.new(plan: Plan) -> Ruling {
  claim known_verdict(plan, result) is not none

  Ruling { plan, verdict: judge(plan) }
}

// The verdict, if it can be given without a new search.
pub fn known_verdict(plan: Plan, latest: Ruling?) -> Verdict? {
  claim if result is some(verdict) { is_true_of(plan, verdict) } else { is_legal(plan) }

  flaws = plan.flaws()
  if not flaws.is_empty() { return :faulty(:illegal(flaws)) }
  ruling = try latest
  if ruling.plan == plan { ruling.verdict } else { none }
}

pub fn Verdict.lines(self) -> List<Text> {
  match self {
    :par(par) => ["Par {par}"]
    :faulty(:illegal(flaws)) => ["Not a legal route"] + flaws.map(flaw => flaw.words())
    :faulty(:unwinnable) => ["No orders can win this route"]
    :faulty(:too_big) => ["Too big for the scout to check"]
  }
}
