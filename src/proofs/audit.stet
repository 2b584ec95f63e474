// Why the audit's checks are enough.
part of audit

// ## What any plan asks of its reviewers

proof fn members_are_eligible(current: Plan, at: Int, address: Address) {
  require 0 <= at < current.entries.size, current.entries[at].is_reviewed_by(address)
  claim current.reviewers.get(address) is some(reviewer)
    and is_eligible(reviewer, current.entries[at].paper)
}

proof fn sum_of_one(keys: [Address], member: Address, value: Int) {
  claim keys.sum(key => if key == member { value } else { 0 }) == keys.count_of(member) * value
}

proof fn panel_by_reviewer(current: Plan, at: Int, price: fn(Address) -> Int) {
  require 0 <= at < current.entries.size
  claim over_panel(current.entries[at], price)
    == current.reviewers.keys()
      .sum(key => if current.entries[at].is_reviewed_by(key) { price(key) } else { 0 })

  keys = current.reviewers.keys()
  if current.entries[at].outcome is :assigned([a, b, c]) {
    sum_of_one(keys, a, price(a))
    sum_of_one(keys, b, price(b))
    sum_of_one(keys, c, price(c))
    prove keys.count_of(a) == 1 and keys.count_of(b) == 1 and keys.count_of(c) == 1
  }
}

spec fn load(current: Plan, address: Address) -> Int {
  current.entries.count(entry => entry.is_reviewed_by(address))
}

// The prices that a plan pays can be added up by paper or by reviewer.
proof fn paid_by_reviewer(current: Plan, price: fn(Address) -> Int) {
  claim current.entries.sum(entry => over_panel(entry, price))
    == current.reviewers.keys().sum(key => price(key) * load(current, key))

  keys = current.reviewers.keys()
  prove every at, entry in current.entries {
    over_panel(entry, price)
      == keys.sum(key => if entry.is_reviewed_by(key) { price(key) } else { 0 })
  } by {
    panel_by_reviewer(current, at, price)
  }

  sum_by_rows_or_columns(
    current.entries,
    keys,
    (entry, key) => if entry.is_reviewed_by(key) { price(key) } else { 0 },
    entry => over_panel(entry, price),
    key => price(key) * load(current, key),
  )
}

// ## The best panels for the holes

spec fn gain(
  prices: Prices,
  placed: BidsByReviewer,
  was: Outcome,
  bonus_points: Int,
  paper_id: Int,
  member: Address,
) -> Int {
  bids.points_for(placed, member, paper_id)
    - price_of(prices, member)
    + if was is :unassigned(_, old_panel) and old_panel.has(member) { bonus_points } else { 0 }
}

spec fn are_best_buys(
  prices: Prices,
  current: Plan,
  start: [Outcome],
  placed: BidsByReviewer,
  at: Int,
) -> Bool {
  if start.get(at) is some(was)
      and was is :unassigned(_, _)
      and current.entries.get(at) is some(entry)
      and entry.outcome is :assigned([a, b, c]) {
    (id, extra) = (entry.paper.id, 9 * start.size + 1)
    every address, reviewer in current.reviewers {
      if is_eligible(reviewer, entry.paper) and not entry.is_reviewed_by(address) {
        other = gain(prices, placed, was, extra, id, address)
        other <= gain(prices, placed, was, extra, id, a)
          and other <= gain(prices, placed, was, extra, id, b)
          and other <= gain(prices, placed, was, extra, id, c)
      }
    }
  }
}

spec fn paid(prices: Prices, entry: Entry) -> Int {
  over_panel(entry, member => Int(price_of(prices, member)))
}

spec fn passes(prices: Prices, current: Plan, start: [Outcome], placed: BidsByReviewer) -> Bool {
  keeps_panels_of(current, start)
    and (every address, reviewer in current.reviewers {
      price_of(prices, address) == 0 or load(current, address) >= reviewer.load_cap
    })
    and every at in 0..start.size { are_best_buys(prices, current, start, placed, at) }
}

// An entry's points with the bonuses, less its prices.
spec fn gained(
  prices: Prices,
  entry: Entry,
  was: Outcome,
  extra: Int,
  placed: BidsByReviewer,
) -> Int {
  panel_total(entry, placed) + extra * returned_to(entry, was) - paid(prices, entry)
}

proof fn rival_gains_no_more(
  prices: Prices,
  current: Plan,
  start: [Outcome],
  rival: Plan,
  placed: BidsByReviewer,
  at: Int,
) {
  require 0 <= at < start.size, keeps_panels_of(current, start)
  require is_rival(rival, current, start), covers_all_of(current, rival)
  require are_best_buys(prices, current, start, placed, at)
  claim gained(prices, rival.entries[at], start[at], 9 * start.size + 1, placed)
    <= gained(prices, current.entries[at], start[at], 9 * start.size + 1, placed)

  if rival.entries[at].outcome is :assigned([a, b, c]) {
    members_are_eligible(rival, at, a)
    members_are_eligible(rival, at, b)
    members_are_eligible(rival, at, c)
  }
}

spec fn returned_before(current: Plan, start: [Outcome], end: Int) -> Int {
  range_list(0, end).sum(at => returned_at(current, start, at))
}

// The same, added up over the papers before `end`. Their bids alone differ by at most 9 each.
proof fn rival_gains_no_more_before(
  prices: Prices,
  current: Plan,
  start: [Outcome],
  rival: Plan,
  placed: BidsByReviewer,
  end: Int,
) {
  require 0 <= end <= start.size, passes(prices, current, start, placed)
  require is_rival(rival, current, start), covers_all_of(current, rival)

  spec more_total = rival.entries[..end].sum(entry => panel_total(entry, placed))
    - current.entries[..end].sum(entry => panel_total(entry, placed))
  spec more_paid = rival.entries[..end].sum(entry => paid(prices, entry))
    - current.entries[..end].sum(entry => paid(prices, entry))
  spec more_returned = returned_before(rival, start, end) - returned_before(current, start, end)
  claim more_total + (9 * start.size + 1) * more_returned <= more_paid
  claim more_total >= -9 * end

  if end > 0 {
    rival_gains_no_more_before(prices, current, start, rival, placed, end - 1)
    rival_gains_no_more(prices, current, start, rival, placed, end - 1)
  }
}

proof fn rival_pays_no_more(prices: Prices, current: Plan, rival: Plan) {
  require rival.is_same_workshop(current)
  require every address, reviewer in current.reviewers {
    price_of(prices, address) == 0 or load(current, address) >= reviewer.load_cap
  }

  claim rival.entries.sum(entry => paid(prices, entry))
    <= current.entries.sum(entry => paid(prices, entry))

  paid_by_reviewer(current, member => Int(price_of(prices, member)))
  paid_by_reviewer(rival, member => Int(price_of(prices, member)))
  sum_le(
    current.reviewers.keys(),
    key => Int(price_of(prices, key)) * load(rival, key),
    key => Int(price_of(prices, key)) * load(current, key),
  )
}

// Points are the gains after prices, plus the prices paid, and a rival has no more of either. So it
// has no more old members, since no loss of bids could cancel out one more bonus.
proof fn rival_is_no_better(
  prices: Prices,
  current: Plan,
  start: [Outcome],
  rival: Plan,
  placed: BidsByReviewer,
) {
  require passes(prices, current, start, placed)
  require is_rival(rival, current, start), covers_all_of(current, rival)
  claim is_no_better(rival, current, start, placed)

  rival_gains_no_more_before(prices, current, start, rival, placed, start.size)
  rival_pays_no_more(prices, current, rival)
}

proof fn best_buys_are_best(
  prices: Prices,
  current: Plan,
  start: [Outcome],
  placed: BidsByReviewer,
) {
  require passes(prices, current, start, placed)
  claim has_best_panels(current, start, placed)

  prove every rival: Plan {
    if is_rival(rival, current, start) and covers_all_of(current, rival) {
      is_no_better(rival, current, start, placed)
    }
  } by {
    rival_is_no_better(prices, current, start, rival, placed)
  }
}

// ## No paper left out for nothing

// The fewest of the group that can be on a panel for this paper.
spec fn needed_from(group: Set<Address>, current: Plan, paper: Paper) -> Int {
  others = current.reviewers.keys().filter(address => not group.has(address))
  max(3 - others.count(address => could_review(current, address, paper)), 0)
}

spec fn taken_by(group: Set<Address>, current: Plan, start: [Outcome], at: Int) -> Int {
  entry = current.entries.get(at) else return 0
  if start.get(at) is some(:assigned(_)) { return seats_of(group, entry) }
  if seats_of(group, entry) > 0 { needed_from(group, current, entry.paper) } else { 0 }
}

spec fn spare_after(group: Set<Address>, current: Plan, start: [Outcome], count: Int) -> Int {
  current.reviewers.keys().sum(address => cap_within(group, current, address))
    - range_list(0, count).sum(at => taken_by(group, current, start, at))
}

spec fn is_shut_out(group: Set<Address>, current: Plan, start: [Outcome], at: Int) -> Bool {
  0 <= at < current.entries.size
    and needed_from(group, current, current.entries[at].paper)
      > spare_after(group, current, start, current.entries.size)
}

spec fn seats_of(group: Set<Address>, entry: Entry) -> Int {
  over_panel(entry, member => if group.has(member) { 1 } else { 0 })
}

proof fn panel_takes_what_is_needed(group: Set<Address>, current: Plan, rival: Plan, at: Int) {
  require rival.is_same_workshop(current), 0 <= at < rival.entries.size
  require rival.entries[at].outcome is :assigned(_)
  claim seats_of(group, rival.entries[at]) >= needed_from(group, current, current.entries[at].paper)

  (keys, entry) = (rival.reviewers.keys(), rival.entries[at])
  panel_by_reviewer(rival, at, member => if group.has(member) { 0 } else { 1 })
  prove every key in keys {
    if entry.is_reviewed_by(key) { could_review(current, key, entry.paper) }
  }
}

proof fn group_keeps_its_caps(group: Set<Address>, current: Plan, rival: Plan) {
  require rival.is_same_workshop(current)
  claim rival.entries.sum(entry => seats_of(group, entry))
    <= current.reviewers.keys().sum(address => cap_within(group, current, address))

  paid_by_reviewer(rival, member => if group.has(member) { 1 } else { 0 })
}

// Of the papers before `end`, a rival that covers `extra` gives the group that paper's seats too.
proof fn rival_takes_more(
  group: Set<Address>,
  current: Plan,
  start: [Outcome],
  rival: Plan,
  extra: Int,
  end: Int,
) {
  require keeps_panels_of(current, start), is_rival(rival, current, start)
  require 0 <= end <= start.size, 0 <= extra < start.size
  require current.entries[extra].outcome is :unassigned(_, _),
    rival.entries[extra].outcome is :assigned(_)
  claim rival.entries[..end].sum(entry => seats_of(group, entry))
    >= range_list(0, end).sum(at => taken_by(group, current, start, at))
      + if extra < end { needed_from(group, current, current.entries[extra].paper) } else { 0 }

  if end > 0 {
    rival_takes_more(group, current, start, rival, extra, end - 1)
    if rival.entries[end - 1].outcome is :assigned(_) {
      panel_takes_what_is_needed(group, current, rival, end - 1)
    }
  }
}

// If it covered this paper too, the papers together would need more of the group than its caps.
proof fn rival_leaves_it_out(
  group: Set<Address>,
  current: Plan,
  start: [Outcome],
  rival: Plan,
  at: Int,
) {
  require keeps_panels_of(current, start), is_rival(rival, current, start)
  require is_shut_out(group, current, start, at), current.entries[at].outcome is :unassigned(_, _)
  claim rival.entries[at].outcome is :unassigned(_, _)

  if rival.entries[at].outcome is :assigned(_) {
    rival_takes_more(group, current, start, rival, at, start.size)
    group_keeps_its_caps(group, current, rival)
  }
}

proof fn bottlenecks_leave_no_room(bottlenecks: [Bottleneck], current: Plan, start: [Outcome]) {
  require keeps_panels_of(current, start)
  require every at, entry in current.entries {
    entry.outcome is :assigned(_)
      or any bottleneck in bottlenecks { is_shut_out(bottleneck.reviewers, current, start, at) }
  }

  claim has_no_room_beside(current, start)

  prove every rival: Plan {
    every at, entry in current.entries {
      every bottleneck in bottlenecks {
        if is_rival(rival, current, start)
            and is_shut_out(bottleneck.reviewers, current, start, at)
            and entry.outcome is :unassigned(_, _) {
          rival.entries[at].outcome is :unassigned(_, _)
        }
      }
    }
  } by {
    rival_leaves_it_out(bottleneck.reviewers, current, start, rival, at)
  }
}
