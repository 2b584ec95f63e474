// Works out the evidence by which audit.stet checks a solution.
part of solver

// Returns a price for each reviewer, at which no paper would rather have someone else. Prices rise
// only as far as they have to, as in Bellman-Ford, and they settle if the total is the highest.
pub fn prices_for(problem: Problem, solution: Solution) -> List<u32> {
  var prices = List.filled(problem.load_caps.size, u32(0))
  for _ in 0..prices.size {
    var has_risen = false
    for paper, panel in solution.panels {
      least = panel.map(member => member.points - Int(prices[member.reviewer])).min() else continue
      for candidate in problem.candidates[paper] {
        price = candidate.points - least
        if price > prices[candidate.reviewer] and not panel.has(candidate) {
          prices[candidate.reviewer] = u32(price)
          has_risen = true
        }
      }
    }

    if not has_risen { break }
  }

  prices
}

// Returns groups of reviewers, each with the papers that it has no room for. A paper that's left
// out but could be covered is in none of them.
pub fn bottlenecks_for(problem: Problem, solution: Solution) -> Map<List<Size>, List<Size>> {
  var seating = Seating(problem), bottlenecks = Map<List<Size>, List<Size>>()
  for paper, panel in solution.panels {
    for member in panel { seating.seat(paper, member.reviewer) }
  }

  for paper, panel in solution.panels {
    if not panel.is_empty() { continue }
    seating.cover(paper) catch all_full {
      bottlenecks.get_or_insert(all_full.reviewers, []).push(paper)
    }
  }

  bottlenecks
}
