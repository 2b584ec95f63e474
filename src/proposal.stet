// Puts the workshop to the solver, and its answer into a plan.
import ./audit
import ./bids { BidsByReviewer }
import ./conflicts { Paper, Reviewer }
import ./plan { Entry, Outcome, Plan, Reason }
import ./solver { Candidate, Problem }

// `plan` is for the workshop as it was when the run began. See `solver.Solution` for `is_best`.
pub data Proposal { plan: Plan, total_bid: Int, is_best: Bool }

// The solver's answer didn't pass a check, which is a bug.
pub data WrongAnswer {}

// Starts afresh, whatever outcomes the plan has.
pub fn propose(current: Plan, placed: BidsByReviewer) -> Proposal {
  claim if succeeds { result.plan.is_same_workshop(current) }
  claim if succeeds { audit.has_highest_total(result.plan, placed) }
  claim if succeeds { audit.has_no_room_for_more(result.plan) }
  claim if succeeds {
    every entry in result.plan.entries { has_right_reason(current, entry) }
  }

  claim if succeeds { result.total_bid == audit.total_of(result.plan, placed) }

  reviewers = current.reviewers.values().filter(reviewer => reviewer.load_cap > 0)
  problem = Problem {
    load_caps: reviewers.map(reviewer => reviewer.load_cap),
    candidates: current.entries.map(entry => candidates_for(entry.paper, reviewers, placed)),
  }

  solution = solver.solve(problem)
  var outcomes = List<Outcome?>()
  for at, panel in solution.panels {
    outcomes.push(
      if not panel.is_empty() {
        :assigned(panel.map(chosen => reviewers[chosen.reviewer].address))
      } else if problem.candidates[at].size < plan.panel_size {
        :unassigned(:too_few_reviewers, [])
      } else {
        :unassigned(:reviewers_full, [])
      }
    )
  }

  var proposed = copy current
  set_outcomes(edit proposed, outcomes) catch _ { fail WrongAnswer {} }

  var prices = audit.Prices()
  for at, price in solver.prices_for(problem, solution) { prices[reviewers[at].address] = price }
  if not audit.shows_highest_total(prices, proposed, placed) { fail WrongAnswer {} }

  bottlenecks = solver.bottlenecks_for(problem, solution).map((group, shuts_out) => {
    audit.Bottleneck { reviewers: Set.of(group.map(at => reviewers[at].address)), shuts_out }
  })

  if not audit.shows_no_room(bottlenecks, proposed) { fail WrongAnswer {} }

  total_bid = audit.total_bid(proposed, placed)
  Proposal { plan: proposed, total_bid, is_best: solution.is_best }
}

spec fn has_right_reason(current: Plan, entry: Entry) -> Bool {
  eligible = current.reviewers.values().count(reviewer => audit.is_eligible(reviewer, entry.paper))
  if entry.outcome is :unassigned(reason, _) {
    reason == if eligible < 3 { Reason.too_few_reviewers } else { Reason.reviewers_full }
  }
}

fn candidates_for(paper: Paper, reviewers: [Reviewer], placed: BidsByReviewer) -> List<Candidate> {
  claim result.size == reviewers.count(reviewer => conflicts.is_impartial(reviewer, paper))

  var candidates = List<Candidate>()
  for at, reviewer in reviewers {
    if conflicts.find(reviewer, paper) is not none { continue }
    points = bids.points_for(placed, reviewer.address, paper.id)
    candidates.push(Candidate { reviewer: at, points })
  }

  candidates
}

// The workshop may have changed since the proposal was made. A paper that's been withdrawn is
// skipped, and a new one is left as it is. Fails if a panel is no longer allowed.
pub fn Proposal.apply_to(self, edit current: Plan) {
  claim current.is_same_workshop(old current)
  claim if succeeds { @is_kept_by(current) }
  claim every at, entry in (old current).entries {
    if @plan.outcome_of(entry.paper.id) is none { current.entries[at].outcome == entry.outcome }
  }

  outcomes = current.entries.map(entry => @plan.outcome_of(entry.paper.id))
  set_outcomes(edit current, outcomes)
}

// Each of its papers that's still there has the proposed reviewers, or the proposed reason.
pub spec fn Proposal.is_kept_by(self, current: Plan) -> Bool {
  every entry in current.entries {
    if @plan.outcome_of(entry.paper.id) is some(proposed) { entry.outcome == proposed }
  }
}

// A paper whose outcome is none is left as it is.
fn set_outcomes(edit current: Plan, outcomes: [Outcome?]) {
  require outcomes.size == current.entries.size
  claim current.is_same_workshop(old current)
  claim every at, outcome in outcomes {
    if outcome is some(given) {
      fails or current.entries[at].outcome == given
    } else {
      current.entries[at].outcome == (old current).entries[at].outcome
    }
  }

  for at, outcome in outcomes {
    if outcome is not none { current.unassign(at, :awaiting_run) }
  }

  for at, outcome in outcomes {
    invariant every i, each in outcomes {
      if each is some(given) {
        i >= at or current.entries[i].outcome == given
      } else {
        current.entries[i].outcome == (old current).entries[i].outcome
      }
    }

    match outcome {
      some(:assigned(panel)) => current.assign(at, panel)
      some(:unassigned(reason, old_panel)) => current.unassign(at, reason, old_panel)
      none => {}
    }
  }
}
