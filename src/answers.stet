// What a run of either kind has worked out.
import ./bids { BidsByReviewer }
import ./plan { Plan }
import ./proposal { Proposal }
import ./repair { Change, Repair }
import ./runs { Kind }

pub type Answer = fresh(Proposal) | repair(Repair)

pub fn Answer.new(kind: Kind, current: Plan, placed: BidsByReviewer) -> Answer {
  claim if succeeds {
    match result {
      :fresh(made) => kind == :fresh and any proposal.propose(given, bid) returned proposed {
        identical((given, bid, proposed), (current, placed, made))
      }
      :repair(made) => kind == :repair
        and any Repair.new(given, bid) returned proposed {
          identical((given, bid, proposed), (current, placed, made))
        }
    }
  }

  match kind {
    :fresh => :fresh(proposal.propose(current, placed))
    :repair => :repair(Repair(current, placed))
  }
}

pub fn Answer.proposed(self) -> read Proposal {
  match self {
    :fresh(proposed) => proposed
    :repair(repaired) => repaired.proposed
  }
}

// Returns the changes to record, of which a fresh run has none.
pub fn Answer.apply_to(self, edit current: Plan) -> List<Change> {
  match self {
    :fresh(proposed) => {
      proposed.apply_to(edit current)
      []
    }
    :repair(repaired) => repaired.apply_to(edit current)
  }
}

pub spec fn Answer.is_kept_by(self, saved: Plan) -> Bool {
  match self {
    :fresh(proposed) => proposed.is_kept_by(saved, Set())
    :repair(repaired) => repaired.proposed.is_kept_by(saved, repaired.standing)
  }
}
