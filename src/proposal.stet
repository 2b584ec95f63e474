// Puts the workshop to the solver, and its answer into a plan.
import ./addresses { Address }
import ./bids { Bid }
import ./conflicts { Paper, Reviewer }
import ./plan { Outcome, Plan }
import ./solver { Candidate, Problem }

// Each reviewer's bids, by paper id.
pub type BidsByReviewer = Map<Address, Map<Int, Bid>>

// `outcomes` is by paper id. See `solver.Solution` for `is_best`.
pub data Proposal { outcomes: Map<Int, Outcome>, total_bid: Int, is_best: Bool }

// Starts afresh, whatever outcomes the plan has.
pub fn propose(current: Plan, placed: BidsByReviewer) -> Proposal {
  reviewers = current.reviewers.values().filter(reviewer => reviewer.load_cap > 0)
  problem = Problem {
    load_caps: reviewers.map(reviewer => reviewer.load_cap),
    candidates: current.entries.map(entry => candidates_for(entry.paper, reviewers, placed)),
  }

  solution = solver.solve(problem)
  var outcomes = Map<Int, Outcome>()
  for at, panel in solution.panels {
    outcomes[current.entries[at].paper.id] = if not panel.is_empty() {
      :assigned(panel.map(chosen => reviewers[chosen.reviewer].address))
    } else if problem.candidates[at].size < plan.panel_size {
      :unassigned(:too_few_reviewers)
    } else {
      :unassigned(:reviewers_full)
    }
  }

  total_bid = solution.panels.sum(panel => solver.points_of(panel))
  Proposal { outcomes, total_bid, is_best: solution.is_best }
}

fn candidates_for(paper: Paper, reviewers: [Reviewer], placed: BidsByReviewer) -> List<Candidate> {
  var candidates = List<Candidate>()
  for at, reviewer in reviewers {
    if conflicts.find(reviewer, paper) is not none { continue }
    bid = placed.get(reviewer.address)?.get(paper.id)
    candidates.push(Candidate { reviewer: at, points: bids.points(bid) })
  }

  candidates
}

// The workshop may have changed since the proposal was made. A paper that's been withdrawn is
// skipped, and a new one is left as it is. Fails if a panel is no longer allowed.
pub fn Proposal.apply_to(self, edit current: Plan) {
  outcomes = current.entries.map(entry => @outcomes.get(entry.paper.id))
  for at, outcome in outcomes {
    if outcome is not none { current.unassign(at, :awaiting_run) }
  }

  for at, outcome in outcomes {
    match outcome {
      some(:assigned(panel)) => current.assign(at, panel)
      some(:unassigned(reason)) => current.unassign(at, reason)
      none => {}
    }
  }
}
