// Guesses which papers to cover when reviewers run short, by Lagrangian relaxation. Each reviewer
// has a price, which rises while more papers want them than their cap allows. The papers that keep
// outbidding the others are the ones to cover.
//
// This only puts the papers in order, so a poor guess can cost points but can't break a rule.
part of solver

// A guess costs about as much as a step of the search. These numbers were found by trial.
const most_guesses = 100
const rounds_per_guess = 20
const first_price_step = 0.1
const last_price_step = 0.002
const share_kept_per_round = 0.98

// Returns the best of a series of guesses. `relaxed` may have short panels, and scores at least as
// well as any whole ones.
fn Network.guess(self, relaxed: Panels, guesses: Int) -> Panels {
  var best = @round(relaxed), market = Market(@problem)
  count = relaxed.sum(panel => panel.size) / panel_size

  // In a repair, prices have to get as high as an old member's bonus.
  first_step = first_price_step * (F64(@most_cost) / F64(most_points - least_points))
  for at in 0..guesses {
    if score(best) == score(relaxed) { break }

    step = first_step * (last_price_step / first_step).pow(F64(at) / F64(guesses))
    for _ in 0..rounds_per_guess { market.trade(count, step) }

    panels = @cover_in_order(market.papers_by_share())
    if score(panels) > score(best) { best = panels }
  }

  best
}

// A paper's share says how often it has been among the buyers, counting recent rounds the most.
type Market { problem: read Problem, prices: List<F64>, shares: List<F64> }

fn Market.new(problem: Problem) -> Market {
  Market {
    problem,
    prices: List.filled(problem.load_caps.size, 0.0),
    shares: List.filled(problem.candidates.size, 0.0),
  }
}

// The `count` papers that gain the most buy their panels, whatever the caps. Then the prices move.
fn Market.trade(edit self, count: Int, step: F64) {
  wanted = @problem.candidates.map(candidates => @best_buys(candidates))
  gains = wanted.map(panel => panel.sum(member => @gain(member)))
  buyers = List
    .filled_by(wanted.size, paper => paper)
    .filter(paper => wanted[paper].size == panel_size)
    .sorted_by(paper => -gains[paper])

  for edit share in @shares { share *= share_kept_per_round }
  var demand = List.filled(@prices.size, 0)
  for paper in buyers.first_items(count) {
    @shares[paper] += 1.0
    for member in wanted[paper] { demand[member.reviewer] += 1 }
  }

  for reviewer, load_cap in @problem.load_caps {
    @prices[reviewer] = max(@prices[reviewer] + step * F64(demand[reviewer] - load_cap), 0.0)
  }
}

// Returns up to three candidates, with the highest gain first.
fn Market.best_buys(self, candidates: [Candidate]) -> List<Candidate> {
  var panel = List<Candidate>()
  for candidate in candidates {
    if panel.size == panel_size and @gain(candidate) <= @gain(panel[panel_size - 1]) { continue }
    panel.insert(panel.count(member => @gain(member) >= @gain(candidate)), candidate)
    panel.truncate(panel_size)
  }

  panel
}

fn Market.gain(self, candidate: Candidate) -> F64 {
  F64(candidate.points) - @prices[candidate.reviewer]
}

fn Market.papers_by_share(self) -> List<Int> {
  List.filled_by(@shares.size, paper => paper).sorted_by(paper => -@shares[paper])
}
