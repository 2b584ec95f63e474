// Who reviews which paper. The workshop's rules are claims on Plan, so the chair's changes and the
// solver's answers can't make one that breaks them.
import json { Json }
import sql { Row }
import ./addresses { Address }
import ./conflicts { Conflict, Paper, Reviewer }

pub const panel_size = 3

// Why a paper has no reviewers.
pub table Reason    | explanation: Str {
  awaiting_run      | "No run has included this paper yet."
  too_few_reviewers | "Fewer than three confirmed reviewers had no conflict with it and a cap above 0."
  reviewers_full    | "Covering it would have put a reviewer over their cap, or left another paper out."
  late_conflict     | "One of its reviewers turned out to have a conflict with it."
  cleared_by_chair  | "The chair removed its reviewers."
  reviewer_left     | "One of its reviewers dropped out."
}

pub Reason is Json
pub Reason is Row

// An old panel is the three who were taken from the paper, or is empty. They aren't assigned to it.
pub type Outcome = assigned(List<Address>) | unassigned(reason: Reason, old_panel: List<Address>)

pub data Entry { paper: Paper, outcome: Outcome }

pub fn Entry.is_reviewed_by(self, address: Address) -> Bool {
  claim result == (@outcome is :assigned(panel) and any member in panel { member == address })

  @outcome is :assigned(panel) and panel.has(address)
}

pub type Plan { pub readonly reviewers: Map<Address, Reviewer>, pub readonly entries: List<Entry> }
  claim every address, reviewer in @reviewers { reviewer.address == address }

  // A paper has three different reviewers, or else a reason.
  claim every entry in @entries {
    if entry.outcome is :assigned(panel) {
      panel.size == 3 and panel[0] != panel[1] and panel[0] != panel[2] and panel[1] != panel[2]
    }
  }

  // Each is one of the workshop's reviewers, and has no conflict with it.
  claim every entry in @entries {
    if entry.outcome is :assigned(panel) {
      every address in panel {
        @reviewers.get(address) is some(reviewer) and conflicts.is_impartial(reviewer, entry.paper)
      }
    }
  }

  // Nobody is over their cap.
  claim every address, reviewer in @reviewers {
    @entries.count(entry => entry.is_reviewed_by(address)) <= reviewer.load_cap
  }

pub fn Plan.new(reviewers: [Reviewer], papers: [Paper]) -> Plan {
  // No paper is lost, and the rules are judged by the reviewers and papers as they were given.
  claim result.entries.size == papers.size
  claim every at in 0..papers.size { result.entries[at].paper == papers[at] }
  claim every entry in result.entries { entry.outcome is :unassigned(:awaiting_run, []) }
  claim result.has_just(reviewers)

  Plan {
    reviewers: Map.of(reviewers, reviewer => (reviewer.address, reviewer)),
    entries: papers.map(paper => Entry { paper, outcome: :unassigned(:awaiting_run, []) }),
  }
}

// Whether these are the plan's reviewers, with none lost, added or altered. If two have the same
// address, which the database rules out, the plan has one of them.
pub spec fn Plan.has_just(self, reviewers: [Reviewer]) -> Bool {
  (every reviewer in reviewers { @reviewers.has(reviewer.address) })
    and every _, kept in @reviewers {
      any given in reviewers { identical(kept, given) }
    }
}

// Returns where a paper is in `entries`.
pub fn Plan.position_of(self, paper_id: Int) -> Size? {
  @entries.find_where(entry => entry.paper.id == paper_id)
}

pub fn Plan.outcome_of(self, paper_id: Int) -> Outcome? {
  claim if result is some(outcome) {
    any entry in @entries { entry.paper.id == paper_id and entry.outcome == outcome }
  } else {
    every entry in @entries { entry.paper.id != paper_id }
  }

  @entries[try @position_of(paper_id)].outcome
}

pub type Refusal =
  | already_assigned
  | not_three_different
  | not_a_reviewer(Address)
  | conflict(Address, Conflict)
  | at_load_cap(Address)

// Gives reviewers to a paper that has none.
pub fn Plan.assign(edit self, at: Size, panel: [Address]) {
  require at < @entries.size
  claim succeeds == (old self).allows(at, panel)
  claim if succeeds { @entries[at].outcome is :assigned(given) and given == panel }
  claim if fails { identical(self, old self) }
  claim if fails :conflict(who, _) { panel.has(who) and @has_conflict(who, @entries[at].paper) }
  claim @differs_only_in_outcome(old self, at)

  entry = @entries[at]
  if entry.outcome is :assigned(_) { fail Refusal.already_assigned }
  [first, second, third] = panel else fail Refusal.not_three_different
  if first == second or first == third or second == third { fail Refusal.not_three_different }

  for address in panel {
    reviewer = @reviewers.get(address) else fail Refusal.not_a_reviewer(address)
    if conflicts.find(reviewer, entry.paper) is some(found) {
      fail Refusal.conflict(address, found)
    }

    if @load_of(address) >= reviewer.load_cap { fail Refusal.at_load_cap(address) }
  }

  @entries[at].outcome = :assigned(copy panel)
}

// Any old panel that the paper had is replaced.
pub fn Plan.unassign(edit self, at: Size, reason: Reason, old_panel: [Address] = []) {
  require at < @entries.size
  claim @entries[at].outcome is :unassigned(given, kept) and given == reason and kept == old_panel
  claim @differs_only_in_outcome(old self, at)

  @entries[at].outcome = :unassigned(reason, copy old_panel)
}

// Gives each paper its outcome, or leaves it as it is if that's none.
pub fn Plan.set_outcomes(edit self, outcomes: [Outcome?]) {
  require outcomes.size == @entries.size
  claim @is_same_workshop(old self)
  claim every at, outcome in outcomes {
    if outcome is some(given) {
      fails or @entries[at].outcome == given
    } else {
      @entries[at].outcome == (old self).entries[at].outcome
    }
  }

  // All of the panels that are being replaced go first, or a reviewer who's moving between papers
  // could be refused as over their cap. Any reason would do, since the next loop overwrites it.
  for at, outcome in outcomes {
    if outcome is not none { @unassign(at, :awaiting_run) }
  }

  for at, outcome in outcomes {
    invariant every i, each in outcomes {
      if each is some(given) {
        i >= at or @entries[i].outcome == given
      } else {
        @entries[i].outcome == (old self).entries[i].outcome
      }
    }

    match outcome {
      some(:assigned(panel)) => @assign(at, panel)
      some(:unassigned(reason, old_panel)) => @unassign(at, reason, old_panel)
      none => {}
    }
  }
}

pub fn Plan.load_of(self, address: Address) -> Size {
  @entries.count(entry => entry.is_reviewed_by(address))
}

pub spec fn Plan.has_conflict(self, address: Address, paper: Paper) -> Bool {
  @reviewers.get(address) is some(reviewer) and not conflicts.is_impartial(reviewer, paper)
}

spec fn Plan.allows(self, at: Size, panel: [Address]) -> Bool {
  @entries.get(at) is some(entry)
    and entry.outcome is :unassigned(_, _)
    and panel.size == 3
    and panel[0] != panel[1]
    and panel[0] != panel[2]
    and panel[1] != panel[2]
    and every address in panel {
      @reviewers.get(address) is some(reviewer)
        and conflicts.is_impartial(reviewer, entry.paper)
        and @entries.count(each => each.is_reviewed_by(address)) < reviewer.load_cap
    }
}

// Whether the two have the same reviewers and papers, whatever the outcomes.
pub spec fn Plan.is_same_workshop(self, other: Plan) -> Bool {
  identical(@reviewers, other.reviewers)
    and @entries.size == other.entries.size
    and every i in 0..@entries.size { @entries[i].paper == other.entries[i].paper }
}

spec fn Plan.differs_only_in_outcome(self, before: Plan, at: Size) -> Bool {
  @is_same_workshop(before)
    and every i in 0..@entries.size { i == at or @entries[i].outcome == before.entries[i].outcome }
}
