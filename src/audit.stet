// Checks a run's plan against evidence from the solver. A plan that passes is proved to be as good
// as any other, so neither the solver nor its evidence has to be trusted.
//
// `start` is the outcome that each paper starts from. Its panels stand, and its other papers are
// the holes to fill. A fresh run starts from a table that's all holes, with no old panels.
part proofs/audit

import ./addresses { Address }
import ./bids { BidsByReviewer }
import ./conflicts { Paper, Reviewer }
import ./plan { Entry, Outcome, Plan }

// Whether the reviewer could be on the paper's panel, if they had no other papers.
pub fn is_eligible(reviewer: Reviewer, paper: Paper) -> Bool {
  claim result == (reviewer.load_cap > 0 and conflicts.is_impartial(reviewer, paper))

  reviewer.load_cap > 0 and conflicts.find(reviewer, paper) is none
}

// ## The highest total bid

pub fn total_bid(current: Plan, placed: BidsByReviewer) -> Int {
  claim result == total_of(current, placed)

  var total = 0
  for at, entry in current.entries {
    invariant total == current.entries[..at].sum(done => panel_total(done, placed))

    :assigned(panel) = entry.outcome else continue
    total += panel.sum(member => Int(bids.points_for(placed, member, entry.paper.id)))
  }

  total
}

pub spec fn total_of(current: Plan, placed: BidsByReviewer) -> Int {
  current.entries.sum(entry => panel_total(entry, placed))
}

spec fn panel_total(entry: Entry, placed: BidsByReviewer) -> Int {
  over_panel(entry, member => bids.points_for(placed, member, entry.paper.id))
}

spec fn over_panel(entry: Entry, f: fn(Address) -> Int) -> Int {
  if entry.outcome is :assigned([a, b, c]) { f(a) + f(b) + f(c) } else { 0 }
}

// No plan that keeps the workshop's rules, and covers the same papers, has a higher total.
pub spec fn has_highest_total(current: Plan, placed: BidsByReviewer) -> Bool {
  every rival: Plan {
    if rival.is_same_workshop(current)
        and covers_all_of(rival, current)
        and covers_all_of(current, rival) {
      total_of(rival, placed) <= total_of(current, placed)
    }
  }
}

pub spec fn covers_all_of(one: Plan, other: Plan) -> Bool {
  one.entries.size == other.entries.size and every at, entry in other.entries {
    if entry.outcome is :assigned(_) { one.entries[at].outcome is :assigned(_) }
  }
}

// ## The best panels for the holes

// Whether each panel that stands in `start` is as it was.
pub spec fn keeps_panels_of(current: Plan, start: [Outcome]) -> Bool {
  current.entries.size == start.size and every at, was in start {
    if was is :assigned(_) { current.entries[at].outcome == was }
  }
}

// How many members of the old panels in `start` are back on their papers.
pub spec fn returned_of(current: Plan, start: [Outcome]) -> Int {
  range_list(0, start.size).sum(at => returned_at(current, start, at))
}

spec fn returned_at(current: Plan, start: [Outcome], at: Int) -> Int {
  if current.entries.get(at) is some(entry) and start.get(at) is some(was) {
    returned_to(entry, was)
  } else {
    0
  }
}

spec fn returned_to(entry: Entry, was: Outcome) -> Int {
  over_panel(entry, member => {
    if was is :unassigned(_, old_panel) and old_panel.has(member) { 1 } else { 0 }
  })
}

// No plan that keeps the workshop's rules and the panels that stand, and covers the same papers,
// brings back more old members, or as many with a higher total.
pub spec fn has_best_panels(current: Plan, start: [Outcome], placed: BidsByReviewer) -> Bool {
  every rival: Plan {
    if is_rival(rival, current, start) and covers_all_of(current, rival) {
      is_no_better(rival, current, start, placed)
    }
  }
}

spec fn is_rival(rival: Plan, current: Plan, start: [Outcome]) -> Bool {
  rival.is_same_workshop(current)
    and keeps_panels_of(rival, start)
    and covers_all_of(rival, current)
}

spec fn is_no_better(rival: Plan, current: Plan, start: [Outcome], placed: BidsByReviewer) -> Bool {
  returned_of(rival, start) < returned_of(current, start)
    or (returned_of(rival, start) == returned_of(current, start)
      and total_of(rival, placed) <= total_of(current, placed))
}

// What an old member adds by being back. Two panels' bids differ by at most 9, so it outweighs all
// of the bids together.
pub fn bonus(start: [Outcome]) -> Int { 9 * start.size + 1 }

// What a reviewer adds by being on the panel of the paper at this position.
pub fn worth(
  placed: BidsByReviewer,
  start: [Outcome],
  at: Size,
  paper_id: Int,
  member: Address,
) -> Int {
  require at < start.size

  is_old = start[at] is :unassigned(_, old_panel) and old_panel.has(member)
  bids.points_for(placed, member, paper_id) + if is_old { bonus(start) } else { 0 }
}

// What each reviewer's time costs, in points. Anyone who isn't listed is free.
pub type Prices = Map<Address, u32>

// Say that only reviewers who are at their caps have a price, and that each hole has the three who
// are worth the most after their prices. Then another plan can only gain points by paying more in
// prices, and it can't pay more, since the reviewers who cost anything have no room.
pub fn shows_best_panels(
  prices: Prices,
  current: Plan,
  start: [Outcome],
  placed: BidsByReviewer,
) -> Bool {
  proved require keeps_panels_of(current, start)
  claim if result { has_best_panels(current, start, placed) }

  for address, reviewer in current.reviewers {
    if price_of(prices, address) > 0 and current.load_of(address) < reviewer.load_cap {
      return false
    }
  }

  for at, was in start {
    if was is :unassigned(_, _) and not has_best_buys(prices, current, start, placed, at) {
      return false
    }
  }

  prove has_best_panels(current, start, placed) by {
    best_buys_are_best(prices, current, start, placed)
  }

  true
}

fn has_best_buys(
  prices: Prices,
  current: Plan,
  start: [Outcome],
  placed: BidsByReviewer,
  at: Size,
) -> Bool {
  require at < start.size, at < current.entries.size
  claim if result { are_best_buys(prices, current, start, placed, at) }

  entry = current.entries[at]
  :assigned([a, b, c]) = entry.outcome else return true
  id = entry.paper.id
  gains = [a, b, c].map(member => worth(placed, start, at, id, member) - price_of(prices, member))
  least = min(gains[0], min(gains[1], gains[2]))
  current.reviewers.all((address, reviewer) => {
    worth(placed, start, at, id, address) - price_of(prices, address) <= least
      or entry.is_reviewed_by(address)
      or not is_eligible(reviewer, entry.paper)
  })
}

fn price_of(prices: Prices, address: Address) -> u32 { prices.get(address) else 0 }

// ## No paper left out for nothing

// No plan that keeps the workshop's rules covers these papers and another as well.
pub spec fn has_no_room_for_more(current: Plan) -> Bool {
  every rival: Plan {
    if rival.is_same_workshop(current) and covers_all_of(rival, current) {
      covers_all_of(current, rival)
    }
  }
}

// The same, of the plans that keep the panels that stand.
pub spec fn has_no_room_beside(current: Plan, start: [Outcome]) -> Bool {
  every rival: Plan {
    if is_rival(rival, current, start) { covers_all_of(current, rival) }
  }
}

// Reviewers whose caps don't stretch to the covered papers and any one of those in `shuts_out`,
// even if each hole turns to everyone else first. Papers go by their position in the plan.
pub data Bottleneck { reviewers: Set<Address>, shuts_out: List<Size> }

pub fn shows_no_room(bottlenecks: [Bottleneck], current: Plan, start: [Outcome]) -> Bool {
  proved require keeps_panels_of(current, start)
  claim if result { has_no_room_beside(current, start) }

  if not bottlenecks.all(bottleneck => bottleneck.holds_in(current, start)) { return false }
  for at, entry in current.entries {
    if entry.outcome is :assigned(_) { continue }
    if not bottlenecks.any(bottleneck => bottleneck.shuts_out.has(at)) { return false }
  }

  prove has_no_room_beside(current, start) by {
    bottlenecks_leave_no_room(bottlenecks, current, start)
  }

  true
}

fn Bottleneck.holds_in(self, current: Plan, start: [Outcome]) -> Bool {
  require start.size == current.entries.size
  claim if result {
    every at in @shuts_out { is_shut_out(@reviewers, current, start, at) }
  }

  everyone = current.reviewers.keys()
  others = everyone.filter(address => not @reviewers.has(address))
  var spare = everyone.sum(address => cap_within(@reviewers, current, address))
  for at, entry in current.entries {
    invariant spare == spare_after(@reviewers, current, start, at)

    if start[at] is :assigned(_) {
      spare -= seats_in(@reviewers, entry)
    } else if seats_in(@reviewers, entry) > 0 {
      spare -= shortfall(others, current, entry.paper)
    }
  }

  @shuts_out.all(at => {
    current.entries.get(at) is some(entry) and shortfall(others, current, entry.paper) > spare
  })
}

fn cap_within(group: Set<Address>, current: Plan, address: Address) -> Int {
  if group.has(address) and current.reviewers.get(address) is some(reviewer) {
    reviewer.load_cap
  } else {
    0
  }
}

fn seats_in(group: Set<Address>, entry: Entry) -> Int {
  claim result == seats_of(group, entry)

  :assigned([a, b, c]) = entry.outcome else return 0
  [a, b, c].count(member => group.has(member))
}

// How many of the paper's three reviewers can't come from `others`.
fn shortfall(others: [Address], current: Plan, paper: Paper) -> Int {
  max(plan.panel_size - others.count(address => could_review(current, address, paper)), 0)
}

fn could_review(current: Plan, address: Address, paper: Paper) -> Bool {
  current.reviewers.get(address) is some(reviewer) and is_eligible(reviewer, paper)
}
