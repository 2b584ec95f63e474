// Puts the workshop to the solver, and its answer into a plan.
import ./audit
import ./bids { BidsByReviewer }
import ./conflicts { Paper, Reviewer }
import ./plan { Entry, Outcome, Plan, Reason }
import ./solver { Candidate, Problem }
import ./addresses { Address }

// `plan` is for the workshop as it was when the run began. See `solver.Solution` for `is_best`.
pub data Proposal { plan: Plan, total_bid: Int, is_best: Bool }

// The solver's answer didn't pass a check, which is a bug.
pub data WrongAnswer {}

// Starts afresh, whatever outcomes the plan has.
pub fn propose(current: Plan, placed: BidsByReviewer) -> Proposal {
  claim if succeeds { result.plan.is_same_workshop(current) }
  claim if succeeds { audit.has_highest_total(result.plan, placed) }
  claim if succeeds { audit.has_no_room_for_more(result.plan) }
  claim if succeeds {
    every entry in result.plan.entries { has_right_reason(current, entry) }
  }

  claim if succeeds {
    every entry in result.plan.entries { entry.outcome is :assigned(_) | :unassigned(_, []) }
  }

  claim if succeeds { result.total_bid == audit.total_of(result.plan, placed) }

  fill_holes(
    current,
    List.filled(current.entries.size, Outcome.unassigned(:awaiting_run, [])),
    placed,
  )
}

// Starts from these outcomes, in place of the plan's own. It keeps their panels, and tries the
// rest.
pub fn fill_holes(current: Plan, start: [Outcome], placed: BidsByReviewer) -> Proposal {
  require start.size == current.entries.size
  claim if succeeds { result.plan.is_same_workshop(current) }
  claim if succeeds { audit.keeps_panels_of(result.plan, start) }
  claim if succeeds { keeps_old_panels_of(result.plan, start) }
  claim if succeeds { audit.has_best_panels(result.plan, start, placed) }
  claim if succeeds { audit.has_no_room_beside(result.plan, start) }
  claim if succeeds {
    every entry in result.plan.entries { has_right_reason(current, entry) }
  }

  claim if succeeds { result.total_bid == audit.total_of(result.plan, placed) }

  reviewers = current.reviewers.values().filter(reviewer => reviewer.load_cap > 0)
  problem = Problem {
    load_caps: reviewers.map(reviewer => room_left(reviewer, start)),
    candidates: List.filled_by(start.size, at => {
      if start[at] is :assigned(_) { return [] }
      paper = current.entries[at].paper
      candidates_for(paper, reviewers, member => audit.worth(placed, start, at, paper.id, member))
    }),
  }

  solution = solver.solve(problem)
  outcomes: List<Outcome?> = List.filled_by(start.size, at => {
    panel = solution.panels[at].map(chosen => reviewers[chosen.reviewer].address)
    outcome_for(start[at], panel, problem.candidates[at].size)
  })

  var proposed = copy current
  proposed.set_outcomes(outcomes) catch _ { fail WrongAnswer {} }

  var prices = audit.Prices()
  for at, price in solver.prices_for(problem, solution) { prices[reviewers[at].address] = price }
  if not audit.shows_best_panels(prices, proposed, start, placed) { fail WrongAnswer {} }

  bottlenecks = solver.bottlenecks_for(problem, solution).map((group, shuts_out) => {
    audit.Bottleneck {
      reviewers: Set.of(group.map(at => reviewers[at].address)),
      shuts_out: shuts_out.filter(at => start[at] is :unassigned(_, _)),
    }
  })

  if not audit.shows_no_room(bottlenecks, proposed, start) { fail WrongAnswer {} }

  total_bid = audit.total_bid(proposed, placed)
  Proposal { plan: proposed, total_bid, is_best: solution.is_best }
}

fn room_left(reviewer: Reviewer, start: [Outcome]) -> u32 {
  load = start.count(was => was is :assigned(panel) and panel.has(reviewer.address))
  u32(reviewer.load_cap - load)
}

// A paper's candidates include those who have no room left.
fn outcome_for(was: Outcome, chosen: List<Address>, candidates: Size) -> Outcome {
  :unassigned(_, old_panel) = was else return was
  if not chosen.is_empty() { return :assigned(chosen) }
  :unassigned(
    if candidates < plan.panel_size { :too_few_reviewers } else { :reviewers_full },
    old_panel,
  )
}

// Each paper that's left out has the old panel that it started with.
pub spec fn keeps_old_panels_of(current: Plan, start: [Outcome]) -> Bool {
  every at, entry in current.entries {
    if entry.outcome is :unassigned(_, kept) {
      start.get(at) is some(:unassigned(_, old_panel)) and kept == old_panel
    }
  }
}

pub spec fn has_right_reason(current: Plan, entry: Entry) -> Bool {
  eligible = current.reviewers.values().count(reviewer => audit.is_eligible(reviewer, entry.paper))
  if entry.outcome is :unassigned(reason, _) {
    reason == if eligible < 3 { Reason.too_few_reviewers } else { Reason.reviewers_full }
  }
}

fn candidates_for(
  paper: Paper,
  reviewers: [Reviewer],
  worth: fn(Address) -> Int,
) -> List<Candidate> {
  claim result.size == reviewers.count(reviewer => conflicts.is_impartial(reviewer, paper))

  var candidates = List<Candidate>()
  for at, reviewer in reviewers {
    if conflicts.find(reviewer, paper) is not none { continue }
    candidates.push(Candidate { reviewer: at, points: worth(reviewer.address) })
  }

  candidates
}
