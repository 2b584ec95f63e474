import random
import ./addresses { address }
import ./answers { Answer, Misfit }
import ./bids { Bid }

fn reviewer(name: Str, load_cap: u32) -> Reviewer {
  Reviewer { address: address("{name}@{name}.edu"), load_cap }
}

fn paper(id: Int, author: Str = "ann@mit.edu") -> Paper {
  Paper { id, title: "On Flows", authors: [address(author)] }
}

fn outcomes_in(current: Plan) -> List<Text> {
  current.entries.map(entry => match entry.outcome {
    :assigned(panel) => panel.map(member => member.lowercase[..1]).join(" ")
    :unassigned(reason, _) => Text(reason.name)
  })
}

fn bids_on(paper_id: Int, placed: [(Str, Bid)]) -> BidsByReviewer {
  Map.of(placed, ((name, bid)) => (address("{name}@{name}.edu"), Map.of_pairs([(paper_id, bid)])))
}

test "the highest bids win, and no bid beats an unwilling one, but a conflict beats them all" {
  var current =
    Plan(["a", "b", "c", "d", "e"].map(name => reviewer(name, 1)), [paper(7, "ann@b.edu")])
  proposed =
    propose(current, bids_on(7, [("a", :unwilling), ("b", :eager), ("d", :willing), ("e", :eager)]))
  _ = Answer.fresh(proposed).apply_to(edit current)
  expect outcomes_in(current) == ["c d e"] and proposed.total_bid == 3 and proposed.is_best
}

test "each paper that's left out has its own reason" {
  reviewers = [reviewer("a", 1), reviewer("z", 0), reviewer("b", 1), reviewer("c", 1)]
  var current = Plan(reviewers, [paper(1, "ann@a.edu"), paper(2), paper(3)])
  _ = Answer.fresh(propose(current, bids_on(3, [("b", :willing)]))).apply_to(edit current)
  expect outcomes_in(current) == ["too_few_reviewers", "reviewers_full", "a b c"]
}

test "a proposal survives a withdrawal, a new paper and a conflict, but not a lower cap" {
  reviewers = ["a", "b", "c"].map(name => reviewer(name, 2))
  proposed = propose(Plan(reviewers, [paper(1), paper(2)]), Map())

  var later = Plan(reviewers, [paper(2), paper(3)])
  _ = Answer.fresh(proposed).apply_to(edit later)
  expect outcomes_in(later) == ["a b c", "awaiting_run"]

  declarer = Reviewer { ..reviewer("c", 2), declared_papers: Set.of([2]) }
  later = Plan([reviewers[0], reviewers[1], declarer], [paper(1), paper(2)])
  _ = Answer.fresh(proposed).apply_to(edit later)
  expect outcomes_in(later) == ["a b c", "late_conflict"]

  lowered = Reviewer { ..each(reviewers[2], declarer), load_cap: 1 }
  var stale = Plan([reviewers[0], reviewers[1], lowered], [paper(1), paper(2)])
  expect Answer.fresh(proposed).apply_to(edit stale) fails Misfit.over_load_cap
}

test "a proposal is refused if a paper that it doesn't have has taken a reviewer's last place" {
  reviewers = ["a", "b", "c"].map(name => reviewer(name, 1))
  proposed = propose(Plan(reviewers, [paper(1)]), Map())

  var later = Plan(reviewers, [paper(1), paper(2)])
  later.assign(1, reviewers.map(one => one.address))
  expect Answer.fresh(proposed).apply_to(edit later) fails Misfit.refused(:at_load_cap(_))
}

// The proof says that an answer which passes the audit is right. This says that the solver's does.
test "a workshop always gets a proposal, however short of reviewers or full of conflicts it is" {
  var rng = random.new(3)
  for _ in 0..400 {
    papers = List.filled_by(rng.below(10), id => paper(id))
    var reviewers = List<Reviewer>(), placed = BidsByReviewer()
    conflicts_in_ten = rng.below(8)
    for at in 0..rng.below(12) {
      var next = reviewer("r{at}", u32(rng.below(5))), theirs = Map<Int, Bid>()
      for id in 0..papers.size {
        if rng.below(10) < conflicts_in_ten { next.declared_papers.add(id) }
        if Bid.all.get(rng.below(4)) is some(bid) { theirs[id] = bid }
      }

      placed[next.address] = theirs
      reviewers.push(next)
    }

    var current = Plan(reviewers, papers)
    proposed = propose(current, placed)
    _ = Answer.fresh(proposed).apply_to(edit current)
    expect current.entries == proposed.plan.entries
  }
}
