// Checks a run's plan against evidence from the solver. A plan that passes is proved to be as good
// as any other, so neither the solver nor its evidence has to be trusted.
part proofs/audit

import ./addresses { Address }
import ./bids { BidsByReviewer }
import ./conflicts { Paper, Reviewer }
import ./plan { Entry, Plan }

// Whether the reviewer could be on the paper's panel, if they had no other papers.
pub fn is_eligible(reviewer: Reviewer, paper: Paper) -> Bool {
  claim result == (reviewer.load_cap > 0 and conflicts.is_impartial(reviewer, paper))

  reviewer.load_cap > 0 and conflicts.find(reviewer, paper) is none
}

// ## The highest total bid

pub fn total_bid(current: Plan, placed: BidsByReviewer) -> Int {
  claim result == total_of(current, placed)

  var total = 0
  for at, entry in current.entries {
    invariant total == current.entries[..at].sum(done => panel_total(done, placed))

    :assigned(panel) = entry.outcome else continue
    total += panel.sum(member => Int(bids.points_for(placed, member, entry.paper.id)))
  }

  total
}

pub spec fn total_of(current: Plan, placed: BidsByReviewer) -> Int {
  current.entries.sum(entry => panel_total(entry, placed))
}

spec fn panel_total(entry: Entry, placed: BidsByReviewer) -> Int {
  over_panel(entry, member => bids.points_for(placed, member, entry.paper.id))
}

spec fn over_panel(entry: Entry, f: fn(Address) -> Int) -> Int {
  if entry.outcome is :assigned([a, b, c]) { f(a) + f(b) + f(c) } else { 0 }
}

// No plan that keeps the workshop's rules, and covers the same papers, has a higher total.
pub spec fn has_highest_total(current: Plan, placed: BidsByReviewer) -> Bool {
  every rival: Plan {
    if rival.is_same_workshop(current)
        and covers_all_of(rival, current)
        and covers_all_of(current, rival) {
      total_of(rival, placed) <= total_of(current, placed)
    }
  }
}

pub spec fn covers_all_of(one: Plan, other: Plan) -> Bool {
  one.entries.size == other.entries.size and every at, entry in other.entries {
    if entry.outcome is :assigned(_) { one.entries[at].outcome is :assigned(_) }
  }
}

// What each reviewer's time costs, in points. Anyone who isn't listed is free.
pub type Prices = Map<Address, u32>

// Say that only reviewers who are at their caps have a price, and that each paper has the three
// whose bids are highest after their prices. Then another plan can only gain points by paying more
// in prices, and it can't pay more, since the reviewers who cost anything have no room.
pub fn shows_highest_total(prices: Prices, current: Plan, placed: BidsByReviewer) -> Bool {
  claim if result { has_highest_total(current, placed) }

  for address, reviewer in current.reviewers {
    if price_of(prices, address) > 0 and current.load_of(address) < reviewer.load_cap {
      return false
    }
  }

  for entry in current.entries {
    if not has_best_buys(prices, current, entry, placed) { return false }
  }

  prove has_highest_total(current, placed) by { best_buys_are_highest(prices, current, placed) }
  true
}

fn has_best_buys(prices: Prices, current: Plan, entry: Entry, placed: BidsByReviewer) -> Bool {
  claim if result { are_best_buys(prices, current, entry, placed) }

  :assigned([a, b, c]) = entry.outcome else return true
  id = entry.paper.id
  least =
    min(gain(prices, placed, a, id), min(gain(prices, placed, b, id), gain(prices, placed, c, id)))
  current.reviewers.all((address, reviewer) => {
    gain(prices, placed, address, id) <= least
      or entry.is_reviewed_by(address)
      or not is_eligible(reviewer, entry.paper)
  })
}

fn price_of(prices: Prices, address: Address) -> u32 { prices.get(address) else 0 }

fn gain(prices: Prices, placed: BidsByReviewer, address: Address, paper_id: Int) -> Int {
  bids.points_for(placed, address, paper_id) - Int(price_of(prices, address))
}

// ## No paper left out for nothing

// No plan that keeps the workshop's rules covers these papers and another as well.
pub spec fn has_no_room_for_more(current: Plan) -> Bool {
  every rival: Plan {
    if rival.is_same_workshop(current) and covers_all_of(rival, current) {
      covers_all_of(current, rival)
    }
  }
}

// Reviewers whose caps don't stretch to the covered papers and any one of those in `shuts_out`,
// even if each paper turns to everyone else first. Papers go by their position in the plan.
pub data Bottleneck { reviewers: Set<Address>, shuts_out: List<Size> }

pub fn shows_no_room(bottlenecks: [Bottleneck], current: Plan) -> Bool {
  claim if result { has_no_room_for_more(current) }

  if not bottlenecks.all(bottleneck => bottleneck.holds_in(current)) { return false }
  for at, entry in current.entries {
    if entry.outcome is :assigned(_) { continue }
    if not bottlenecks.any(bottleneck => bottleneck.shuts_out.has(at)) { return false }
  }

  prove has_no_room_for_more(current) by { bottlenecks_leave_no_room(bottlenecks, current) }
  true
}

fn Bottleneck.holds_in(self, current: Plan) -> Bool {
  claim if result {
    every at in @shuts_out { is_shut_out(@reviewers, current, at) }
  }

  everyone = current.reviewers.keys()
  others = everyone.filter(address => not @reviewers.has(address))
  var spare = everyone.sum(address => cap_within(@reviewers, current, address))
  for at, entry in current.entries {
    invariant spare == spare_after(@reviewers, current, current.entries[..at])

    if uses_any(@reviewers, entry) { spare -= shortfall(others, current, entry.paper) }
  }

  @shuts_out.all(at => {
    current.entries.get(at) is some(entry) and shortfall(others, current, entry.paper) > spare
  })
}

fn cap_within(group: Set<Address>, current: Plan, address: Address) -> Int {
  if group.has(address) and current.reviewers.get(address) is some(reviewer) {
    reviewer.load_cap
  } else {
    0
  }
}

fn uses_any(group: Set<Address>, entry: Entry) -> Bool {
  entry.outcome is :assigned(panel) and panel.any(member => group.has(member))
}

// How many of the paper's three reviewers can't come from `others`.
fn shortfall(others: [Address], current: Plan, paper: Paper) -> Int {
  max(plan.panel_size - others.count(address => could_review(current, address, paper)), 0)
}

fn could_review(current: Plan, address: Address, paper: Paper) -> Bool {
  current.reviewers.get(address) is some(reviewer) and is_eligible(reviewer, paper)
}
