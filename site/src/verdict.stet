// Whether a plan can be played, and in how few orders. The workshop and links both go by this.
import ./plan { Flaw, Plan, is_legal }
import ./solver
import ./trip { can_be_won, is_true_par }

pub type Fault = illegal(List<Flaw>) | unwinnable | too_big
pub type Verdict = par(Int) | faulty(Fault)

pub spec fn is_true_of(plan: Plan, verdict: Verdict) -> Bool {
  match verdict {
    :faulty(:illegal(flaws)) => not is_legal(plan) and flaws == plan.flaws()
    :faulty(:unwinnable) => is_legal(plan) and not can_be_won(plan.land, plan.start())
    :faulty(:too_big) => is_legal(plan) and solver.solve(plan.land, plan.start()) == :gave_up

    // The solver can win from the start, so the scout always has advice.
    :par(par) => is_legal(plan)
      and is_true_par(plan.land, plan.start(), par)
      and solver.solve(plan.land, plan.start()) is :found(_)
  }
}

// This can take seconds, so the page calls it on another thread.
pub fn judge(plan: Plan) -> Verdict {
  claim is_true_of(plan, result)

  flaws = plan.flaws()
  if not flaws.is_empty() { return :faulty(:illegal(flaws)) }
  match solver.solve(plan.land, plan.start()) {
    :found(orders) => :par(orders.size)
    :hopeless => :faulty(:unwinnable)
    :gave_up => :faulty(:too_big)
  }
}
