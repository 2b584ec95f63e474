// Loads and saves the plan. No other module writes who reviews what.
import error
import sql { Row }
import server/db { Tx }
import server/http
import server/marks
import ./access { OnCommittee }
import ./addresses { Address }
import ./conflicts { Paper, Reviewer }
import ./history
import ./plan { Entry, Outcome, Plan, Reason }

// For a route that loads the plan, which checks every assignment again. At the quotas, with the
// longest addresses, that takes about 500 MB.
pub const route_options: http.Options = http.Options { cpu: 10s, memory: 768 << 20 }

pub fn load(edit tx: Tx) -> Plan {
  claim if succeeds { was_loaded(result) }

  restore(load_reviewers(edit tx), load_papers(edit tx))
}

spec fn was_loaded(loaded: Plan) -> Bool {
  any load_reviewers(_) returned reviewers {
    any load_papers(_) returned stored { is_restored_from(loaded, reviewers, stored) }
  }
}

// Lets `change` edit the plan, and saves the outcomes that then differ from the stored ones.
// Returns what `change` does.
pub fn update<T: Owned>(edit tx: Tx, change: pure fn(edit Plan) -> T fails error.Error) -> T {
  // No `change` can swap in other papers or reviewers, by which the rules would then be judged.
  claim before save(_, stored, saved) {
    (any load_papers(_) returned papers { identical(papers, stored) })
      and any load_reviewers(_) returned reviewers { is_plan_for(saved, reviewers, stored) }
  }

  claim if succeeds { save returned _ }

  stored = load_papers(edit tx)
  var current = restore(load_reviewers(edit tx), stored)
  answer = change(edit current)
  save(edit tx, stored, current)
  answer
}

// Runs `work` in a transaction that every other change to the plan waits for, so that none can make
// it start again. It isn't serializable, since it has to see the changes that it has waited for.
pub fn exclusively(work: marks.Change<Tx>) {
  db.read_committed(tx => {
    tx.must_change("update {access.plan_turn()} set taken = taken + 1")
    work(edit tx)
  })
}

fn save(edit tx: Tx, stored: [StoredPaper], saved: Plan) {
  require stored.size == saved.entries.size
  claim before write(_, changes) { changes.are_just(changed_entries(stored, saved)) }
  claim if succeeds { write returned _ }

  write(edit tx, Changes(changed_entries(stored, saved)))
}

fn changed_entries(stored: [StoredPaper], saved: Plan) -> List<Entry> {
  require stored.size == saved.entries.size
  claim every at, entry in saved.entries { stored[at].has(entry.outcome) or result.has(entry) }
  claim every entry in result { saved.entries.has(entry) }

  var changed = List<Entry>()
  for at, entry in saved.entries {
    if entry.outcome != stored[at].outcome() { changed.push(entry) }
  }

  changed
}

// The papers whose rows are replaced, and their new rows. A reason of none means assigned.
data Changes {
  ids: List<Int>,
  seats: List<Seat>,
  old_seats: List<Seat>,
  ids_by_reason: Map<Reason?, List<Int>>,
}

fn Changes.new(changed: [Entry]) -> Changes {
  claim result.are_just(changed)

  var ids = List<Int>(), seats = List<Seat>(), old_seats = List<Seat>()
  var ids_by_reason = Map<Reason?, List<Int>>()
  for at, entry in changed {
    invariant Changes { ids, seats, old_seats, ids_by_reason }.are_just(changed[..at])

    paper_id = entry.paper.id
    ids.push(paper_id)
    match entry.outcome {
      :assigned(panel) => {
        seats += panel.map(reviewer => Seat { paper_id, reviewer })
        ids_by_reason.get_or_insert(none, []).push(paper_id)
      }
      :unassigned(reason, old_panel) => {
        old_seats += old_panel.map(reviewer => Seat { paper_id, reviewer })
        ids_by_reason.get_or_insert(reason, []).push(paper_id)
      }
    }
  }

  Changes { ids, seats, old_seats, ids_by_reason }
}

spec fn Changes.are_just(self, changed: [Entry]) -> Bool {
  @ids == changed.map(entry => entry.paper.id)
    and (every entry in changed {
      @ids_by_reason.get(reason_in(entry.outcome)) is some(ids) and ids.has(entry.paper.id)
    })
    and (every reason, ids in @ids_by_reason {
      every id in ids {
        any entry in changed { entry.paper.id == id and reason_in(entry.outcome) == reason }
      }
    })
    and (every entry in changed {
      if entry.outcome is :assigned(panel) {
        every reviewer in panel { @seats.has(Seat { paper_id: entry.paper.id, reviewer }) }
      }
    })
    and (every seat in @seats {
      any entry in changed {
        entry.paper.id == seat.paper_id and entry.is_reviewed_by(seat.reviewer)
      }
    })
    and (every entry in changed {
      if entry.outcome is :unassigned(_, old_panel) {
        every reviewer in old_panel { @old_seats.has(Seat { paper_id: entry.paper.id, reviewer }) }
      }
    })
    and every seat in @old_seats {
      any entry in changed {
        entry.paper.id == seat.paper_id
          and entry.outcome is :unassigned(_, old_panel)
          and old_panel.has(seat.reviewer)
      }
    }
}

spec fn reason_in(outcome: Outcome) -> Reason? {
  if outcome is :unassigned(reason, _) { reason } else { none }
}

spec fn StoredPaper.has(self, outcome: Outcome) -> Bool {
  @unassigned_reason == reason_in(outcome) and match outcome {
    :assigned(panel) => panel == @panel
    :unassigned(_, old_panel) => old_panel == @old_panel
  }
}

fn write(edit tx: Tx, changes: Changes) {
  tx.execute("delete from {access.assignments_to_save()} where paper_id = any({changes.ids})")
  _ = tx.insert_all(access.assignments_to_save(), changes.seats)
  tx.execute("delete from {access.old_seats()} where paper_id = any({changes.ids})")
  _ = tx.insert_all(access.old_seats(), changes.old_seats)
  for reason, papers in changes.ids_by_reason {
    tx.execute(
      "update {access.papers_to_save()} set unassigned_reason = {reason} where id = any({papers})"
    )
  }
}

// ## Taking a panel away
// There's a function for each event that can cost a paper its panel. None says whether it did, so
// an author's or a reviewer's route can't give that away.

// The history has grown, which can bring a conflict to any paper. `restore` unassigns each paper
// whose panel has one, and `update` saves whatever differs from what's stored, so there's nothing
// left to change here. This loads the whole plan, so it's only for the chair's routes.
pub fn release_after_import(edit tx: Tx) {
  update(edit tx, _ => {})
}

// A reviewer has declared a conflict with this paper.
pub fn release_after_declaration(edit tx: Tx, me: OnCommittee, paper_id: Int) {
  if access.is_assigned(edit tx, me, paper_id) { release(edit tx, [paper_id], :late_conflict) }
}

// This paper has new authors. They can bring any conflict but a declared one.
pub fn release_after_correction(edit tx: Tx, paper_id: Int, authors: [Address]) {
  panel = tx.all<Address>("select reviewer from {access.assignments()} where paper_id = {paper_id}")
  has_conflict = history.have_written_together(edit tx, panel, authors)
    or panel.any(member => conflicts.find_by_address(member, authors) is not none)
  if has_conflict { release(edit tx, [paper_id], :late_conflict) }
}

// A reviewer has dropped out, which costs each of their papers its panel.
pub fn release_after_dropout(edit tx: Tx, reviewer: Address) {
  ids = tx.all<Int>("select paper_id from {access.assignments()} where reviewer = {reviewer}")
  release(edit tx, ids, :reviewer_left)
}

// Makes each of these papers' panels its old one. Taking a paper's reviewers away can't break a
// rule, so this needn't load the plan.
fn release(edit tx: Tx, ids: List<Int>, reason: Reason) {
  old_seats = tx.all<Seat>(
    "select paper_id, reviewer from {access.assignments()} where paper_id = any({ids})"
  )
  write(edit tx, Changes {
    ids,
    seats: [],
    old_seats,
    ids_by_reason: Map.of_pairs([(some(reason), ids)]),
  })
}

// ## Rows, and the plan that they make

data Seat is Row { paper_id: Int, reviewer: Address }

data StoredPaper is Row {
  id: Int,
  title: Text,
  authors: List<Address>,
  panel: List<Address>,
  unassigned_reason: Reason?,
  old_panel: List<Address>,
}

fn StoredPaper.outcome(self) -> Outcome {
  if @unassigned_reason is some(reason) {
    :unassigned(reason, @old_panel)
  } else {
    :assigned(@panel)
  }
}

// A paper whose panel now has a conflict comes back unassigned, with that as its old panel.
fn restore(reviewers: [Reviewer], stored: [StoredPaper]) -> Plan {
  claim is_restored_from(result, reviewers, stored)

  papers = stored.map(paper => Paper { id: paper.id, title: paper.title, authors: paper.authors })
  var restored = Plan(reviewers, papers)
  for at, paper in stored {
    invariant every i in 0..at { has_outcome_of(restored, restored.entries[i], stored[i]) }

    match paper.outcome() {
      :unassigned(reason, old_panel) => restored.unassign(at, reason, old_panel)
      :assigned(panel) => restored.assign(at, panel) catch refusal {
        if refusal is not :conflict(_, _) { panic("the database keeps the plan's other rules") }
        restored.unassign(at, :late_conflict, old_panel: panel)
      }
    }
  }

  restored
}

spec fn is_restored_from(restored: Plan, reviewers: [Reviewer], stored: [StoredPaper]) -> Bool {
  is_plan_for(restored, reviewers, stored)
    and every at in 0..stored.size { has_outcome_of(restored, restored.entries[at], stored[at]) }
}

spec fn is_plan_for(current: Plan, reviewers: [Reviewer], stored: [StoredPaper]) -> Bool {
  current.has_just(reviewers)
    and current.entries.size == stored.size
    and every at, entry in current.entries {
      entry.paper.id == stored[at].id
        and entry.paper.title == stored[at].title
        and entry.paper.authors == stored[at].authors
    }
}

// A stored panel is kept unless one of its members has a conflict.
spec fn has_outcome_of(restored: Plan, entry: Entry, stored: StoredPaper) -> Bool {
  match entry.outcome {
    :assigned(panel) => stored.unassigned_reason is none and panel == stored.panel
    :unassigned(reason, old_panel) => if stored.unassigned_reason is some(given) {
      reason == given and old_panel == stored.old_panel
    } else {
      reason == :late_conflict
        and old_panel == stored.panel
        and any member in stored.panel { restored.has_conflict(member, entry.paper) }
    }
  }
}

fn load_papers(edit tx: Tx) -> List<StoredPaper> {
  tx.all<StoredPaper>("""
    select id, title, authors, unassigned_reason, array(
      select assignment.reviewer from {access.assignments()}
      where assignment.paper_id = paper.id order by assignment.reviewer) as panel, array(
      select old_seat.reviewer from {access.old_seats()}
      where old_seat.paper_id = paper.id order by old_seat.reviewer) as old_panel
    from {access.all_papers()} order by id
    """)
}

data StoredReviewer is Row { address: Address, load_cap: u32, declared_papers: Set<Int> }

// A reviewer who hasn't confirmed their address is left out.
fn load_reviewers(edit tx: Tx) -> List<Reviewer> {
  // Each row becomes a reviewer with its cap and its declarations, and with that person's history.
  claim if succeeds {
    any Tx.all<StoredReviewer>(_, _) returned rows {
      any history.past_coauthors(_, _, _) returned theirs {
        result.size == rows.size and every at in 0..rows.size {
          result[at].address == rows[at].address
            and result[at].load_cap == rows[at].load_cap
            and result[at].declared_papers == rows[at].declared_papers
            and identical(result[at].past_coauthors, theirs[at])
        }
      }
    }
  }

  claim before history.past_coauthors(_, asked, _) {
    any Tx.all<StoredReviewer>(_, _) returned rows { asked == rows.map(row => row.address) }
  }

  stored = tx.all<StoredReviewer>("""
    select address, load_cap, array(
      select declaration.paper_id from {access.all_declarations()}
      where declaration.reviewer = reviewer.address) as declared_papers
    from {access.confirmed_reviewers()} order by id
    """)
  people = stored.map(reviewer => reviewer.address)
  coauthors = history.past_coauthors(edit tx, people, access.all_papers())

  List.filled_by(stored.size, at => {
    StoredReviewer { address, load_cap, declared_papers } = stored[at]
    Reviewer { address, load_cap, declared_papers, past_coauthors: coauthors[at] }
  })
}
