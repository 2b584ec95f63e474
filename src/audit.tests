import ./addresses { address }
import ./bids { Bid }

fn email_of(letter: Str) -> Address { address("{letter}@{letter}.edu") }

// The reviewers are a, b and so on. Each paper has a panel such as "a b c", or "" for none, and is
// by a colleague of the reviewers in `conflicted`.
fn plan_of(load_caps: [u32], panels: [Str], conflicted: [Str] = []) -> Plan {
  reviewers = List.filled_by(load_caps.size, at => {
    Reviewer { address: email_of("abcdefgh"[at..at + 1]), load_cap: load_caps[at] }
  })

  papers = List.filled_by(panels.size, id => {
    authors = (conflicted.get(id) else "").words().map(letter => address("ann@{letter}.edu"))
    Paper { id, title: "On Flows", authors }
  })

  var made = Plan(reviewers, papers)
  for at, panel in panels {
    if panel != "" { made.assign(at, panel.words().map(email_of)) }
  }

  made
}

fn hole(old_panel: Str = "") -> Outcome {
  :unassigned(:late_conflict, old_panel.words().map(email_of))
}

fn shows_highest_total(prices: Prices, fresh: Plan, placed: BidsByReviewer) -> Bool {
  shows_best_panels(prices, fresh, fresh.entries.map(_ => hole()), placed)
}

fn shows_no_room_afresh(bottlenecks: [Bottleneck], fresh: Plan) -> Bool {
  shows_no_room(bottlenecks, fresh, fresh.entries.map(_ => hole()))
}

// c is eager for both papers. d is willing to take the first and unwilling to take the second.
fn two_bidders() -> BidsByReviewer {
  Map.of_pairs([
    (email_of("c"), Map.of_pairs([(0, Bid.eager), (1, Bid.eager)])),
    (email_of("d"), Map.of_pairs([(0, Bid.willing), (1, Bid.unwilling)])),
  ])
}

expect total_bid(plan_of([2, 2, 1, 1], ["a b d", "a b c"]), two_bidders()) == 3
expect total_bid(plan_of([2, 2, 1, 1], ["a b c", "a b d"]), two_bidders()) == 1

test "the right prices show that the highest total is, and no prices show it of a lower one" {
  (best, worse) =
    (plan_of([2, 2, 1, 1], ["a b d", "a b c"]), plan_of([2, 2, 1, 1], ["a b c", "a b d"]))
  expect shows_highest_total(Map.of_pairs([(email_of("c"), u32(2))]), best, two_bidders())
  expect not shows_highest_total(Map(), best, two_bidders())

  prices = Map.of(["a", "b", "c", "d"], letter => (email_of(letter), u32(each(0..4))))
  expect not shows_highest_total(prices, worse, two_bidders())
}

test "a price can't excuse passing over an eager reviewer who has room, but a conflict can" {
  prices: Prices = Map.of_pairs([(email_of("c"), u32(2))])
  expect not shows_highest_total(prices, plan_of([1, 1, 1, 1], ["a b d"]), two_bidders())
  expect shows_highest_total(Map(), plan_of([1, 1, 1, 1], ["a b d"], ["c"]), two_bidders())
  expect shows_highest_total(Map(), plan_of([1, 1, 0, 1], ["a b d"]), two_bidders())
}

test "no prices excuse passing over an old member who has room, whatever the others have bid" {
  (back, passed_over) = (plan_of([1, 1, 1, 1, 1], ["a b e"]), plan_of([1, 1, 1, 1, 1], ["a b c"]))
  expect shows_best_panels(Map(), back, [hole("a b e")], two_bidders())

  prices = Map.of(["a", "c", "e"], letter => (email_of(letter), u32(each(0, 1, 10, 20))))
  expect not shows_best_panels(prices, passed_over, [hole("a b e")], two_bidders())
}

test "a panel that stands needn't be the best" {
  current = plan_of([2, 2, 1, 1], ["a b c", "a b d"])
  prices: Prices = Map.of_pairs([(email_of("c"), u32(3))])
  expect shows_best_panels(prices, current, [current.entries[0].outcome, hole()], two_bidders())
  expect not shows_highest_total(prices, current, two_bidders())
}

fn bottleneck(letters: Str, shuts_out: [Size]) -> Bottleneck {
  Bottleneck { reviewers: Set.of(letters.words().map(email_of)), shuts_out: copy shuts_out }
}

expect shows_no_room_afresh([], plan_of([1, 1, 1], ["a b c"]))
expect shows_no_room_afresh([bottleneck("", [0])], plan_of([1, 1, 1, 0], [""], ["a"]))

test "each paper that's left out needs a bottleneck, which may have too little room and not none" {
  short = plan_of([2, 2, 1], ["a b c", "", ""])
  expect shows_no_room_afresh([bottleneck(each("c", "a b c"), [1, 2])], short)
  expect not shows_no_room_afresh([bottleneck("c", [1])], short)
  expect not shows_no_room_afresh([bottleneck("a b", [1, 2])], short)
}

test "no bottleneck shuts out a paper that could be covered by moving a reviewer" {
  movable = plan_of([2, 2, 1, 1], ["a b c", ""], ["", "d"])
  group = "{each("", "a")} {each("", "b")} {each("", "c")} {each("", "d")}"
  expect not shows_no_room_afresh([bottleneck(group, [1])], movable)
}

test "a bottleneck does shut it out if that reviewer's panel stands" {
  current = plan_of([2, 2, 1, 1], ["a b c", ""], ["", "d"])
  start = [current.entries[0].outcome, hole()]
  expect shows_no_room([bottleneck("c", [1])], current, start)
  expect not shows_no_room([bottleneck("a b", [1])], current, start)
}
