// A repair fills the table's holes, and leaves each panel that stands alone.
import ./audit
import ./bids { BidsByReviewer }
import ./plan { Plan }
import ./proposal { Proposal }

// `holes` has the ids of the papers that were unassigned when it began.
pub data Repair { proposed: Proposal, holes: Set<Int> }

pub fn Repair.new(current: Plan, placed: BidsByReviewer) -> Repair {
  spec start = current.entries.map(entry => entry.outcome)
  claim if succeeds {
    repaired = result.proposed.plan
    repaired.is_same_workshop(current)
      and audit.keeps_panels_of(repaired, start)
      and audit.has_best_panels(repaired, start, placed)
      and audit.has_no_room_beside(repaired, start)
      and proposal.keeps_old_panels_of(repaired, start)
      and result.proposed.total_bid == audit.total_of(repaired, placed)
  }

  holes = current.entries.filter_map(entry => {
    if entry.outcome is :unassigned(_, _) { entry.paper.id } else { none }
  })

  Repair {
    proposed: proposal.fill_holes(current, current.entries.map(entry => entry.outcome), placed),
    holes: Set.of(holes),
  }
}

// The panels that stand aren't those that the repair worked around.
pub data Stale {}

// Like `Proposal.apply_to`, but also fails if a panel has come or gone since the repair began. A
// late conflict can take one away, and the room that it leaves may allow a better repair.
pub fn Repair.apply_to(self, edit current: Plan) {
  claim current.is_same_workshop(old current)
  claim if succeeds { @proposed.is_kept_by(current) }
  claim if succeeds { keeps_panels(old current, current) }

  is_stale = current.entries.any(entry => {
    outcome = @proposed.plan.outcome_of(entry.paper.id) else return false
    if entry.outcome is :assigned(_) {
      entry.outcome != outcome
    } else {
      not @holes.has(entry.paper.id)
    }
  })

  if is_stale { fail Stale {} }
  @proposed.apply_to(edit current)
}

pub spec fn keeps_panels(before: Plan, after: Plan) -> Bool {
  after.entries.size == before.entries.size and every at, entry in before.entries {
    if entry.outcome is :assigned(_) { after.entries[at].outcome == entry.outcome }
  }
}
