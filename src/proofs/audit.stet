// Why the audit's checks are enough.
part of audit

// ## What any plan asks of its reviewers

proof fn members_are_eligible(current: Plan, at: Int, address: Address) {
  require 0 <= at < current.entries.size, current.entries[at].is_reviewed_by(address)
  claim current.reviewers.get(address) is some(reviewer)
    and is_eligible(reviewer, current.entries[at].paper)
}

proof fn sum_of_one(keys: [Address], member: Address, value: Int) {
  claim keys.sum(key => if key == member { value } else { 0 }) == keys.count_of(member) * value
}

proof fn panel_by_reviewer(current: Plan, at: Int, price: fn(Address) -> Int) {
  require 0 <= at < current.entries.size
  claim over_panel(current.entries[at], price)
    == current.reviewers.keys()
      .sum(key => if current.entries[at].is_reviewed_by(key) { price(key) } else { 0 })

  keys = current.reviewers.keys()
  if current.entries[at].outcome is :assigned([a, b, c]) {
    sum_of_one(keys, a, price(a))
    sum_of_one(keys, b, price(b))
    sum_of_one(keys, c, price(c))
    prove keys.count_of(a) == 1 and keys.count_of(b) == 1 and keys.count_of(c) == 1
  }
}

spec fn load(current: Plan, address: Address) -> Int {
  current.entries.count(entry => entry.is_reviewed_by(address))
}

// The prices that a plan pays can be added up by paper or by reviewer.
proof fn paid_by_reviewer(current: Plan, price: fn(Address) -> Int) {
  claim current.entries.sum(entry => over_panel(entry, price))
    == current.reviewers.keys().sum(key => price(key) * load(current, key))

  keys = current.reviewers.keys()
  prove every at, entry in current.entries {
    over_panel(entry, price)
      == keys.sum(key => if entry.is_reviewed_by(key) { price(key) } else { 0 })
  } by {
    panel_by_reviewer(current, at, price)
  }

  sum_by_rows_or_columns(
    current.entries,
    keys,
    (entry, key) => if entry.is_reviewed_by(key) { price(key) } else { 0 },
    entry => over_panel(entry, price),
    key => price(key) * load(current, key),
  )
}

proof fn sum_le_by_position(
  ones: [Entry],
  others: [Entry],
  f: fn(Entry) -> Int,
  g: fn(Entry) -> Int,
) {
  require ones.size == others.size, every at in 0..ones.size { f(ones[at]) <= g(others[at]) }
  claim ones.sum(f) <= others.sum(g)

  if ones.size > 0 {
    sum_le_by_position(ones[..ones.size - 1], others[..ones.size - 1], f, g)
  }
}

// ## The highest total bid

spec fn are_best_buys(prices: Prices, current: Plan, entry: Entry, placed: BidsByReviewer) -> Bool {
  if entry.outcome is :assigned([a, b, c]) {
    every address, reviewer in current.reviewers {
      if is_eligible(reviewer, entry.paper) and not entry.is_reviewed_by(address) {
        other = gain(prices, placed, address, entry.paper.id)
        other <= gain(prices, placed, a, entry.paper.id)
          and other <= gain(prices, placed, b, entry.paper.id)
          and other <= gain(prices, placed, c, entry.paper.id)
      }
    }
  }
}

spec fn paid(prices: Prices, entry: Entry) -> Int {
  over_panel(entry, member => Int(price_of(prices, member)))
}

spec fn passes(prices: Prices, current: Plan, placed: BidsByReviewer) -> Bool {
  (every address, reviewer in current.reviewers {
    price_of(prices, address) == 0 or load(current, address) >= reviewer.load_cap
  }) and every entry in current.entries { are_best_buys(prices, current, entry, placed) }
}

proof fn rival_gains_no_more(
  prices: Prices,
  current: Plan,
  rival: Plan,
  placed: BidsByReviewer,
  at: Int,
) {
  require 0 <= at < current.entries.size, rival.is_same_workshop(current)
  require are_best_buys(prices, current, current.entries[at], placed)
  require (rival.entries[at].outcome is :assigned(_))
    == (current.entries[at].outcome is :assigned(_))
  claim panel_total(rival.entries[at], placed) - paid(prices, rival.entries[at])
    <= panel_total(current.entries[at], placed) - paid(prices, current.entries[at])

  if rival.entries[at].outcome is :assigned([a, b, c]) {
    members_are_eligible(rival, at, a)
    members_are_eligible(rival, at, b)
    members_are_eligible(rival, at, c)
  }
}

proof fn rival_pays_no_more(prices: Prices, current: Plan, rival: Plan) {
  require rival.is_same_workshop(current)
  require every address, reviewer in current.reviewers {
    price_of(prices, address) == 0 or load(current, address) >= reviewer.load_cap
  }

  claim rival.entries.sum(entry => paid(prices, entry))
    <= current.entries.sum(entry => paid(prices, entry))

  paid_by_reviewer(current, member => Int(price_of(prices, member)))
  paid_by_reviewer(rival, member => Int(price_of(prices, member)))
  sum_le(
    current.reviewers.keys(),
    key => Int(price_of(prices, key)) * load(rival, key),
    key => Int(price_of(prices, key)) * load(current, key),
  )
}

// A total is the gains after prices, plus the prices paid, and a rival has no more of either.
proof fn rival_is_no_higher(prices: Prices, current: Plan, rival: Plan, placed: BidsByReviewer) {
  require passes(prices, current, placed)
  require rival.is_same_workshop(current),
    covers_all_of(rival, current),
    covers_all_of(current, rival)
  claim total_of(rival, placed) <= total_of(current, placed)

  prove every at in 0..current.entries.size {
    panel_total(rival.entries[at], placed) - paid(prices, rival.entries[at])
      <= panel_total(current.entries[at], placed) - paid(prices, current.entries[at])
  } by {
    rival_gains_no_more(prices, current, rival, placed, at)
  }

  sum_le_by_position(
    rival.entries,
    current.entries,
    entry => panel_total(entry, placed) - paid(prices, entry),
    entry => panel_total(entry, placed) - paid(prices, entry),
  )
  rival_pays_no_more(prices, current, rival)
}

proof fn best_buys_are_highest(prices: Prices, current: Plan, placed: BidsByReviewer) {
  require passes(prices, current, placed)
  claim has_highest_total(current, placed)

  prove every rival: Plan {
    if rival.is_same_workshop(current)
        and covers_all_of(rival, current)
        and covers_all_of(current, rival) {
      total_of(rival, placed) <= total_of(current, placed)
    }
  } by {
    rival_is_no_higher(prices, current, rival, placed)
  }
}

// ## No paper left out for nothing

// The fewest of the group that can be on a panel for this paper.
spec fn needed_from(group: Set<Address>, current: Plan, paper: Paper) -> Int {
  others = current.reviewers.keys().filter(address => not group.has(address))
  max(3 - others.count(address => could_review(current, address, paper)), 0)
}

spec fn taken_by(group: Set<Address>, current: Plan, entry: Entry) -> Int {
  if uses_any(group, entry) { needed_from(group, current, entry.paper) } else { 0 }
}

spec fn spare_after(group: Set<Address>, current: Plan, entries: [Entry]) -> Int {
  current.reviewers.keys().sum(address => cap_within(group, current, address))
    - entries.sum(entry => taken_by(group, current, entry))
}

spec fn is_shut_out(group: Set<Address>, current: Plan, at: Int) -> Bool {
  0 <= at < current.entries.size
    and needed_from(group, current, current.entries[at].paper)
      > spare_after(group, current, current.entries)
}

spec fn seats_of(group: Set<Address>, entry: Entry) -> Int {
  over_panel(entry, member => if group.has(member) { 1 } else { 0 })
}

proof fn panel_takes_what_is_needed(group: Set<Address>, current: Plan, rival: Plan, at: Int) {
  require rival.is_same_workshop(current), 0 <= at < rival.entries.size
  require rival.entries[at].outcome is :assigned(_)
  claim seats_of(group, rival.entries[at]) >= needed_from(group, current, current.entries[at].paper)

  (keys, entry) = (rival.reviewers.keys(), rival.entries[at])
  panel_by_reviewer(rival, at, member => if group.has(member) { 0 } else { 1 })
  prove every key in keys {
    if entry.is_reviewed_by(key) { could_review(current, key, entry.paper) }
  }
}

proof fn group_keeps_its_caps(group: Set<Address>, current: Plan, rival: Plan) {
  require rival.is_same_workshop(current)
  claim rival.entries.sum(entry => seats_of(group, entry))
    <= current.reviewers.keys().sum(address => cap_within(group, current, address))

  paid_by_reviewer(rival, member => if group.has(member) { 1 } else { 0 })
}

// If it covered this paper too, the papers together would need more of the group than its caps.
proof fn rival_leaves_it_out(group: Set<Address>, current: Plan, rival: Plan, at: Int) {
  require rival.is_same_workshop(current), covers_all_of(rival, current)
  require is_shut_out(group, current, at), current.entries[at].outcome is :unassigned(_, _)
  claim rival.entries[at].outcome is :unassigned(_, _)

  if rival.entries[at].outcome is :assigned(_) {
    prove every i, entry in rival.entries {
      if entry.outcome is :assigned(_) {
        seats_of(group, entry) >= needed_from(group, current, current.entries[i].paper)
      }
    } by {
      panel_takes_what_is_needed(group, current, rival, i)
    }

    prove every i, entry in rival.entries {
      taken_by(group, current, current.entries[i]) <= seats_of(group, entry)
    }

    group_keeps_its_caps(group, current, rival)
  }
}

proof fn bottlenecks_leave_no_room(bottlenecks: [Bottleneck], current: Plan) {
  require every at, entry in current.entries {
    entry.outcome is :assigned(_)
      or any bottleneck in bottlenecks { is_shut_out(bottleneck.reviewers, current, at) }
  }

  claim has_no_room_for_more(current)

  prove every rival: Plan {
    every at, entry in current.entries {
      every bottleneck in bottlenecks {
        if rival.is_same_workshop(current)
            and covers_all_of(rival, current)
            and is_shut_out(bottleneck.reviewers, current, at)
            and entry.outcome is :unassigned(_, _) {
          rival.entries[at].outcome is :unassigned(_, _)
        }
      }
    }
  } by {
    rival_leaves_it_out(bottleneck.reviewers, current, rival, at)
  }
}
