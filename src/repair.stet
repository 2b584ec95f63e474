// A repair fills the table's holes, and leaves each panel that stands alone.
import json { Json }
import sql { Row }
import ./addresses { Address }
import ./audit
import ./bids { BidsByReviewer }
import ./plan { Entry, Outcome, Plan }
import ./proposal { Proposal }

// `standing` has the ids of the papers that had a panel when it began.
pub data Repair { proposed: Proposal, standing: Set<Int>, changes: List<Change> }

pub fn Repair.new(current: Plan, placed: BidsByReviewer) -> Repair {
  spec start = current.entries.map(entry => entry.outcome)
  claim if succeeds {
    repaired = result.proposed.plan
    repaired.is_same_workshop(current)
      and audit.keeps_panels_of(repaired, start)
      and audit.has_best_panels(repaired, start, placed)
      and audit.has_no_room_beside(repaired, start)
      and proposal.keeps_old_panels_of(repaired, start)
      and (every entry in repaired.entries { proposal.has_right_reason(current, entry) })
      and result.proposed.total_bid == audit.total_of(repaired, placed)
  }

  claim if succeeds {
    are_changes(result.changes, start, result.proposed.plan.entries)
  }

  claim if succeeds {
    every id: Int {
      result.standing.has(id)
        == any entry in current.entries { entry.paper.id == id and entry.outcome is :assigned(_) }
    }
  }

  standing = current.entries.filter_map(entry => {
    if entry.outcome is :assigned(_) { entry.paper.id } else { none }
  })

  before = current.entries.map(entry => entry.outcome)
  proposed = proposal.fill_holes(current, before, placed)
  changes = changes_between(before, proposed.plan.entries)
  Repair { proposed, standing: Set.of(standing), changes }
}

// Whom to tell about a paper that was filled.
pub data Change is Json, Row { paper_id: Int, added: List<Address>, dropped: List<Address> }

fn changes_between(before: [Outcome], after: [Entry]) -> List<Change> {
  require before.size == after.size
  claim are_changes(result, before, after)

  var changes = List<Change>()
  for at, entry in after {
    :unassigned(_, old_panel) = before[at] else continue
    :assigned(panel) = entry.outcome else continue
    changes.push(Change {
      paper_id: entry.paper.id,
      added: all_but(panel, old_panel),
      dropped: all_but(old_panel, panel),
    })
  }

  changes
}

fn all_but(people: [Address], others: [Address]) -> List<Address> {
  claim is_all_but(result, people, others)

  addresses.sorted(people.filter(person => not others.has(person)))
}

// Each paper that was filled has its change, and there are no others.
spec fn are_changes(changes: [Change], before: [Outcome], after: [Entry]) -> Bool {
  before.size == after.size
    and (every at, entry in after {
      if before[at] is :unassigned(_, _) and entry.outcome is :assigned(_) {
        any change in changes { change.describes(before[at], entry) }
      }
    })
    and every change in changes {
      any at, entry in after { change.describes(before[at], entry) }
    }
}

spec fn Change.describes(self, was: Outcome, entry: Entry) -> Bool {
  @paper_id == entry.paper.id
    and was is :unassigned(_, old_panel)
    and entry.outcome is :assigned(panel)
    and is_all_but(@added, panel, old_panel)
    and is_all_but(@dropped, old_panel, panel)
}

spec fn is_all_but(listed: [Address], people: [Address], others: [Address]) -> Bool {
  (every person in listed { people.has(person) and not others.has(person) })
    and every person in people { others.has(person) or listed.has(person) }
}
