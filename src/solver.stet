// Chooses each paper's reviewers. It works on positions and points, and knows nothing of conflicts.
//
// For a given set of papers this is a minimum-cost flow, which is exact: three units go from the
// source to each paper, one to each of its reviewers, and at most a reviewer's cap on to the sink.
// A paper has all three reviewers or none, though, so when they run short the set has to be chosen.
// That's NP-hard, since it includes set packing, so the search for the best set has a budget.
part seating, pricing, evidence

import graph
import ./plan { panel_size }

// What a bid may add.
const least_points = -1
const most_points = 2

pub type Points = Int where least_points <= it <= most_points

// A reviewer who may take a paper, by their position in `load_caps`, and what that adds to the
// total. That's their bid, and in a repair a large bonus if they were on the paper's old panel.
pub data Candidate { reviewer: Size, points: Int } where points >= least_points

// `candidates` has a list for each paper, which names no reviewer twice.
pub data Problem { load_caps: List<u32>, candidates: List<List<Candidate>> }

// Each paper's panel has three of its candidates, or none. No paper that's left out could be added,
// and no other panels for the same papers have more points.
// If `is_best`, no other set of papers is larger either, or as large and with more points.
pub data Solution { panels: List<List<Candidate>>, is_best: Bool }

// Each step of the search costs as much as the network has edges. This is a few seconds' worth.
const usual_budget = 20_000_000

pub fn solve(given: Problem, budget: Size = usual_budget) -> Solution {
  // In a repair most reviewers may have no room, and the budget isn't to be spent on them.
  problem = Problem {
    load_caps: given.load_caps,
    candidates: given.candidates.map(all => all.filter(one => given.load_caps[one.reviewer] > 0)),
  }

  network = Network(problem)
  start: List<Choice> = problem.candidates.map(candidates => {
    if candidates.size < panel_size { :left_out } else { :open }
  })

  relaxed = network.cheapest_flow(start, network.reach(start))
  if relaxed.all(panel => not is_short(panel)) {
    return Solution { panels: relaxed, is_best: true }
  }

  steps = budget / network.edges.edge_count
  found = network.search(start, network.guess(relaxed, min(steps, most_guesses)), steps)
  if found.is_best { return found }

  // A search that was cut short may have found a set that still has room for a paper.
  Solution { panels: network.round(found.panels), is_best: false }
}

// Whether a paper gets reviewers. An open one may get any number up to three.
type Choice = covered | open | left_out

type Panels = List<List<Candidate>>

fn points_of(panel: [Candidate]) -> Int { panel.sum(candidate => candidate.points) }

fn is_short(panel: [Candidate]) -> Bool { 0 < panel.size < panel_size }

// Covering papers comes before points.
fn score(panels: Panels) -> (Int, Int) {
  (panels.sum(panel => panel.size), panels.sum(panel => points_of(panel)))
}

// The edges are numbered in this order: source to paper, paper to candidate, reviewer to sink.
type Network {
  problem: read Problem,
  edges: graph.Network,
  source: Size,
  sink: Size,
  capacities: List<u32>,
  costs: List<u32>,
  most_cost: Int,
}

fn Network.new(problem: Problem) -> Network {
  papers = problem.candidates.size
  source = papers + problem.load_caps.size
  sink = source + 1
  var top = most_points
  for candidates in problem.candidates {
    for candidate in candidates { top = max(top, candidate.points) }
  }

  var ends = List<(Int, Int)>(), capacities = List<u32>(), costs = List<u32>()
  for paper in 0..papers {
    ends.push((source, paper))
    capacities.push(panel_size)
    costs.push(0)
  }

  for paper, candidates in problem.candidates {
    for candidate in candidates {
      ends.push((paper, papers + candidate.reviewer))
      capacities.push(1)
      costs.push(u32(top - candidate.points))
    }
  }

  for reviewer, load_cap in problem.load_caps {
    ends.push((papers + reviewer, sink))
    capacities.push(load_cap)
    costs.push(0)
  }

  edges = graph.Network.from_edges(sink + 1, ends) else panic("each candidate is a reviewer")
  Network { problem, edges, source, sink, capacities, costs, most_cost: top - least_points }
}

// Nobody can review more papers than are covered, which is at most `count`.
fn Network.capacities_for(self, choices: [Choice], count: Int) -> List<u32> {
  var capacities = copy @capacities
  for paper, choice in choices {
    if choice == :left_out { capacities[paper] = 0 }
  }

  for edge in capacities.size - @problem.load_caps.size..capacities.size {
    capacities[edge] = min(capacities[edge], u32(count))
  }

  capacities
}

// Returns a limit on how many papers can be covered. That many panels' worth of reviews can flow.
fn Network.reach(self, choices: [Choice]) -> Int {
  var count: Int = choices.count(choice => choice != :left_out)
  loop {
    flowing = @edges.max_flow(@source, @sink, @capacities_for(choices, count)).total / panel_size
    if flowing >= count { return count }
    count = flowing
  }
}

// Returns the panels with the most points that add up to the reviews of `count` papers. Some may
// be short, but a covered paper's only is if the covered papers can't all be whole.
fn Network.cheapest_flow(self, choices: [Choice], count: Int) -> Panels {
  // A review for an open paper costs more than all the points together could make up for.
  var costs = copy @costs
  for paper, choice in choices {
    if choice == :open {
      costs[paper] = u32(choices.size * panel_size * @most_cost + 1)
    }
  }

  flow =
    @edges.min_cost_flow(@source, @sink, @capacities_for(choices, count), costs, count * panel_size)

  var panels = Panels(), edge = choices.size
  for candidates in @problem.candidates {
    var panel = List<Candidate>()
    for candidate in candidates {
      if flow.edge_flows[edge] > 0 { panel.push(candidate) }
      edge += 1
    }

    panels.push(panel)
  }

  panels
}

// Turns panels that may be short into whole ones. The papers that are nearest to a whole panel come
// first.
fn Network.round(self, partial: Panels) -> Panels {
  var papers = List.filled_by(partial.size, paper => paper)
  papers.sort_by(paper => (-partial[paper].size, -points_of(partial[paper])))
  @cover_in_order(papers)
}

// Takes every paper once, and covers it if it can be together with those before it.
fn Network.cover_in_order(self, papers: [Int]) -> Panels {
  var seating = Seating(@problem), choices = List.filled(papers.size, Choice.left_out)
  for paper in papers {
    seating.cover(paper) catch _ { continue }
    choices[paper] = :covered
  }

  @cheapest_flow(choices, choices.count(choice => choice == :covered))
}

// Branch and bound. A flow that may have short panels scores at least as well as any whole ones
// under the same choices. Where it beats the best so far, try a short paper both in and out.
fn Network.search(self, start: [Choice], take first_best: Panels, max_steps: Int) -> Solution {
  var best = first_best, pending: List<List<Choice>> = [copy start]
  for _ in 0..max_steps {
    choices = pending.pop() else break
    panels = @cheapest_flow(choices, @reach(choices))
    papers = List.filled_by(choices.size, paper => paper)
    if papers.any(paper => choices[paper] == :covered and panels[paper].size < panel_size) {
      continue
    }

    if score(panels) <= score(best) { continue }

    short = papers.filter(paper => is_short(panels[paper]))
    next = short.max_by(paper => (panels[paper].size, points_of(panels[paper]))) else {
      best = panels
      continue
    }

    for choice in [Choice.left_out, Choice.covered] {
      var branch = copy choices
      branch[next] = choice
      pending.push(branch)
    }
  }

  Solution { panels: best, is_best: pending.is_empty() }
}
