// Why the audit's checks are enough.
part of audit

// ## What any plan asks of its reviewers

proof fn members_are_eligible(current: Plan, at: Int, address: Address) {
  require 0 <= at < current.entries.size, current.entries[at].is_reviewed_by(address)
  claim current.reviewers.get(address) is some(reviewer)
    and is_eligible(reviewer, current.entries[at].paper)

  prove current.entries.count(entry => entry.is_reviewed_by(address)) > 0
}

proof fn sum_of_one(keys: [Address], member: Address, value: Int) {
  claim keys.sum(key => if key == member { value } else { 0 }) == keys.count_of(member) * value
}

proof fn panel_by_reviewer(current: Plan, at: Int, price: fn(Address) -> Int) {
  require 0 <= at < current.entries.size
  claim over_panel(current.entries[at], price)
    == current.reviewers.keys()
      .sum(key => if current.entries[at].is_reviewed_by(key) { price(key) } else { 0 })

  keys = current.reviewers.keys()
  if current.entries[at].outcome is :assigned([a, b, c]) {
    sum_of_one(keys, a, price(a))
    sum_of_one(keys, b, price(b))
    sum_of_one(keys, c, price(c))
    prove keys.count_of(a) == 1 and keys.count_of(b) == 1 and keys.count_of(c) == 1
  }
}

spec fn load(current: Plan, address: Address) -> Int {
  current.entries.count(entry => entry.is_reviewed_by(address))
}

proof fn reviewer_by_paper(entries: [Entry], address: Address, value: Int) {
  claim entries.sum(entry => if entry.is_reviewed_by(address) { value } else { 0 })
    == value * entries.count(entry => entry.is_reviewed_by(address))
}

// The prices that a plan pays can be added up by paper or by reviewer.
proof fn paid_by_reviewer(current: Plan, price: fn(Address) -> Int) {
  claim current.entries.sum(entry => over_panel(entry, price))
    == current.reviewers.keys().sum(key => price(key) * load(current, key))

  keys = current.reviewers.keys()
  prove every at, entry in current.entries {
    over_panel(entry, price)
      == keys.sum(key => if entry.is_reviewed_by(key) { price(key) } else { 0 })
  } by {
    panel_by_reviewer(current, at, price)
  }

  prove every key in keys {
    price(key) * load(current, key)
      == current.entries.sum(entry => if entry.is_reviewed_by(key) { price(key) } else { 0 })
  } by {
    reviewer_by_paper(current.entries, key, price(key))
  }

  sum_by_rows_or_columns(
    current.entries,
    keys,
    (entry, key) => if entry.is_reviewed_by(key) { price(key) } else { 0 },
    entry => over_panel(entry, price),
    key => price(key) * load(current, key),
  )
}

proof fn sum_le_by_position(
  ones: [Entry],
  others: [Entry],
  f: fn(Entry) -> Int,
  g: fn(Entry) -> Int,
) {
  require ones.size == others.size, every at in 0..ones.size { f(ones[at]) <= g(others[at]) }
  claim ones.sum(f) <= others.sum(g)

  if ones.size > 0 {
    sum_le_by_position(ones[..ones.size - 1], others[..ones.size - 1], f, g)
  }
}

// ## The highest total bid

spec fn are_best_buys(prices: Prices, current: Plan, entry: Entry, placed: BidsByReviewer) -> Bool {
  if entry.outcome is :assigned([a, b, c]) {
    every address, reviewer in current.reviewers {
      if is_eligible(reviewer, entry.paper) and not entry.is_reviewed_by(address) {
        other = gain(prices, placed, address, entry.paper.id)
        other <= gain(prices, placed, a, entry.paper.id)
          and other <= gain(prices, placed, b, entry.paper.id)
          and other <= gain(prices, placed, c, entry.paper.id)
      }
    }
  }
}

spec fn paid(prices: Prices, entry: Entry) -> Int {
  over_panel(entry, member => Int(price_of(prices, member)))
}

spec fn passes(prices: Prices, current: Plan, placed: BidsByReviewer) -> Bool {
  (every address, reviewer in current.reviewers {
    price_of(prices, address) == 0 or load(current, address) >= reviewer.load_cap
  }) and every entry in current.entries { are_best_buys(prices, current, entry, placed) }
}

proof fn rival_gains_no_more(
  prices: Prices,
  current: Plan,
  rival: Plan,
  placed: BidsByReviewer,
  at: Int,
) {
  require 0 <= at < current.entries.size, rival.is_same_workshop(current)
  require are_best_buys(prices, current, current.entries[at], placed)
  require (rival.entries[at].outcome is :assigned(_))
    == (current.entries[at].outcome is :assigned(_))
  claim panel_total(rival.entries[at], placed) - paid(prices, rival.entries[at])
    <= panel_total(current.entries[at], placed) - paid(prices, current.entries[at])

  if rival.entries[at].outcome is :assigned([a, b, c]) {
    members_are_eligible(rival, at, a)
    members_are_eligible(rival, at, b)
    members_are_eligible(rival, at, c)
  }
}

proof fn rival_pays_no_more(prices: Prices, current: Plan, rival: Plan) {
  require rival.is_same_workshop(current)
  require every address, reviewer in current.reviewers {
    price_of(prices, address) == 0 or load(current, address) >= reviewer.load_cap
  }

  claim rival.entries.sum(entry => paid(prices, entry))
    <= current.entries.sum(entry => paid(prices, entry))

  paid_by_reviewer(current, member => Int(price_of(prices, member)))
  paid_by_reviewer(rival, member => Int(price_of(prices, member)))
  sum_le(
    current.reviewers.keys(),
    key => Int(price_of(prices, key)) * load(rival, key),
    key => Int(price_of(prices, key)) * load(current, key),
  )
}

proof fn rival_is_no_higher(prices: Prices, current: Plan, rival: Plan, placed: BidsByReviewer) {
  require passes(prices, current, placed)
  require rival.is_same_workshop(current),
    covers_all_of(rival, current),
    covers_all_of(current, rival)
  claim total_of(rival, placed) <= total_of(current, placed)

  prove every at in 0..current.entries.size {
    panel_total(rival.entries[at], placed) - paid(prices, rival.entries[at])
      <= panel_total(current.entries[at], placed) - paid(prices, current.entries[at])
  } by {
    rival_gains_no_more(prices, current, rival, placed, at)
  }

  sum_le_by_position(
    rival.entries,
    current.entries,
    entry => panel_total(entry, placed) - paid(prices, entry),
    entry => panel_total(entry, placed) - paid(prices, entry),
  )
  rival_pays_no_more(prices, current, rival)
}

proof fn best_buys_are_highest(prices: Prices, current: Plan, placed: BidsByReviewer) {
  require passes(prices, current, placed)
  claim has_highest_total(current, placed)

  prove every rival: Plan {
    if rival.is_same_workshop(current)
        and covers_all_of(rival, current)
        and covers_all_of(current, rival) {
      total_of(rival, placed) <= total_of(current, placed)
    }
  } by {
    rival_is_no_higher(prices, current, rival, placed)
  }
}
