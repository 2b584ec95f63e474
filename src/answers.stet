// What a run has worked out, whether it still fits the workshop, and what it then changes there.
import ./bids { BidsByReviewer }
import ./conflicts { Paper }
import ./plan { Outcome, Plan, Refusal }
import ./proposal { Proposal }
import ./repair { Change, Repair }
import ./runs { Kind }

pub type Answer = fresh(Proposal) | repair(Repair)

pub fn Answer.new(kind: Kind, current: Plan, placed: BidsByReviewer) -> Answer {
  claim if succeeds {
    match result {
      :fresh(made) => kind == :fresh and any proposal.propose(given, bid) returned proposed {
        identical((given, bid, proposed), (current, placed, made))
      }
      :repair(made) => kind == :repair
        and any Repair.new(given, bid) returned proposed {
          identical((given, bid, proposed), (current, placed, made))
        }
    }
  }

  match kind {
    :fresh => :fresh(proposal.propose(current, placed))
    :repair => :repair(Repair(current, placed))
  }
}

pub fn Answer.proposed(self) -> read Proposal {
  match self {
    :fresh(proposed) => proposed
    :repair(repaired) => repaired.proposed
  }
}

// Why an answer no longer fits the workshop. Only the chair can bring any of these about.
pub type Misfit =
  | panels_changed    // An adjustment or a dropout was saved just as a repair began.
  | over_load_cap     // A cap that it relied on was lowered, or a reviewer was removed.
  | refused(Refusal)  // The plan has the last word, and counts papers that the answer doesn't have.

// The workshop may have changed since the answer was worked out. A paper that's been withdrawn is
// skipped, and a new one is left as it is. Returns the changes to record.
pub fn Answer.apply_to(self, edit current: Plan) -> List<Change> {
  claim current.is_same_workshop(old current)
  claim if succeeds { @is_kept_by(current) }
  claim every at, entry in (old current).entries {
    if @works_around(entry.paper.id) or @proposed().plan.outcome_of(entry.paper.id) is none {
      current.entries[at].outcome == entry.outcome
    }
  }

  claim if succeeds and self is :repair(_) { @fills_only_holes(old current, current) }

  // A repair lists its changes to the papers that are still there, and a fresh run lists none.
  claim if succeeds {
    every change: Change {
      result.has(change)
        == (self is :repair(repaired)
          and repaired.changes.has(change)
          and any entry in current.entries { entry.paper.id == change.paper_id })
    }
  }

  // No author or reviewer can make a run start again.
  claim never fails Misfit.refused(:conflict(_, _))

  if self is :repair(repaired) and have_panels_changed(repaired, current) {
    fail Misfit.panels_changed
  }

  if not is_within_caps(@proposed().plan, current) { fail Misfit.over_load_cap }

  outcomes: List<Outcome?> = current.entries.map(entry => {
    after_conflicts(current, entry.paper, try @outcome_for(entry.paper.id))
  })

  current.set_outcomes(outcomes) catch refusal { fail Misfit.refused(refusal) }

  match self {
    :fresh(_) => []
    :repair(repaired) => {
      repaired.changes.filter(change => current.position_of(change.paper_id) is not none)
    }
  }
}

// A panel that has been lost to a conflict doesn't count. That paper just stays without.
fn have_panels_changed(repaired: Repair, current: Plan) -> Bool {
  current.entries.any(entry => {
    outcome = repaired.proposed.plan.outcome_of(entry.paper.id) else return false
    stood = repaired.standing.has(entry.paper.id)
    match entry.outcome {
      :assigned(_) => not stood or entry.outcome != outcome
      :unassigned(reason, _) => stood and reason != :late_conflict
    }
  })
}

// This counts a panel that has a conflict too, since that's treated as having come afterwards.
fn is_within_caps(proposed: Plan, current: Plan) -> Bool {
  ids = Set.of(current.entries.map(entry => entry.paper.id))
  proposed.reviewers.all((address, _) => {
    load =
      proposed.entries.count(entry => entry.is_reviewed_by(address) and ids.has(entry.paper.id))
    load <= (current.reviewers.get(address)?.load_cap else 0)
  })
}

// Returns none for a paper that the answer doesn't decide.
fn Answer.outcome_for(self, paper_id: Int) -> Outcome? {
  if self is :repair(repaired) and repaired.standing.has(paper_id) { return none }
  @proposed().plan.outcome_of(paper_id)
}

fn after_conflicts(current: Plan, paper: Paper, proposed: Outcome) -> Outcome {
  claim follows(result, proposed, current, paper)

  :assigned(panel) = proposed else return proposed
  has_conflict = panel.any(member => {
    current.reviewers.get(member) is some(reviewer) and conflicts.find(reviewer, paper) is not none
  })

  if has_conflict { :unassigned(:late_conflict, panel) } else { proposed }
}

// Whether it's a repair, and the paper had a panel when that began.
spec fn Answer.works_around(self, paper_id: Int) -> Bool {
  self is :repair(repaired) and repaired.standing.has(paper_id)
}

// Each paper that it decides, and that's still there, has what was proposed.
pub spec fn Answer.is_kept_by(self, current: Plan) -> Bool {
  every entry in current.entries {
    if not @works_around(entry.paper.id)
        and @proposed().plan.outcome_of(entry.paper.id) is some(proposed) {
      follows(entry.outcome, proposed, current, entry.paper)
    }
  }
}

// It's the proposed reviewers, or the proposed reason. But if one of those reviewers now has a
// conflict with the paper, they're its old panel.
spec fn follows(outcome: Outcome, proposed: Outcome, current: Plan, paper: Paper) -> Bool {
  if proposed is :assigned(panel) and any member in panel { current.has_conflict(member, paper) } {
    outcome is :unassigned(:late_conflict, old_panel) and old_panel == panel
  } else {
    outcome == proposed
  }
}

// Each paper that has a panel, or had one when the repair began, is left as it is.
pub spec fn Answer.fills_only_holes(self, before: Plan, after: Plan) -> Bool {
  after.entries.size == before.entries.size and every at, entry in before.entries {
    if entry.outcome is :assigned(_) or @works_around(entry.paper.id) {
      after.entries[at].outcome == entry.outcome
    }
  }
}
