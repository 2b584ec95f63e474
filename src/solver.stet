// Chooses each paper's reviewers. It works on positions and points, and knows nothing of conflicts.
//
// For a given set of papers this is a minimum-cost flow, which is exact: three units go from the
// source to each paper, one to each of its reviewers, and at most a reviewer's cap on to the sink.
// A paper has all three reviewers or none, though, so when they run short the set has to be chosen.
import graph
import ./plan { panel_size }

const most_points = 2
pub type Points = Int where -1 <= it <= most_points

// A reviewer who may take a paper, by their position in `load_caps`, and what that adds to the
// total.
pub data Candidate { reviewer: Size, points: Points }

// `candidates` has a list for each paper, which names no reviewer twice.
pub data Problem { load_caps: List<u32>, candidates: List<List<Candidate>> }

// Each paper's panel has three of its candidates, or none. No paper that's left out could be added,
// and no other panels for the same papers have more points.
pub data Solution { panels: List<List<Candidate>> }

pub fn solve(problem: Problem) -> Solution {
  network = Network(problem)
  choices: List<Choice> = problem.candidates.map(candidates => {
    if candidates.size < panel_size { :left_out } else { :open }
  })

  Solution {
    panels: network.round(choices, network.cheapest_flow(choices, network.reach(choices))),
  }
}

// Whether a paper gets reviewers. An open one may get any number up to three.
type Choice = covered | open | left_out

type Panels = List<List<Candidate>>

fn points_of(panel: [Candidate]) -> Int { panel.sum(candidate => Int(candidate.points)) }

// The edges are numbered in this order: source to paper, paper to candidate, reviewer to sink.
type Network {
  problem: read Problem,
  edges: graph.Network,
  source: Size,
  sink: Size,
  capacities: List<u32>,
  costs: List<u32>,
}

fn Network.new(problem: Problem) -> Network {
  papers = problem.candidates.size
  source = papers + problem.load_caps.size
  sink = source + 1

  var ends = List<(Int, Int)>(), capacities = List<u32>(), costs = List<u32>()
  for paper in 0..papers {
    ends.push((source, paper))
    capacities.push(panel_size)
    costs.push(0)
  }

  for paper, candidates in problem.candidates {
    for candidate in candidates {
      ends.push((paper, papers + candidate.reviewer))
      capacities.push(1)
      costs.push(u32(most_points - candidate.points))
    }
  }

  for reviewer, load_cap in problem.load_caps {
    ends.push((papers + reviewer, sink))
    capacities.push(load_cap)
    costs.push(0)
  }

  edges = graph.Network.from_edges(sink + 1, ends) else panic("each candidate is a reviewer")
  Network { problem, edges, source, sink, capacities, costs }
}

fn Network.capacities_for(self, choices: [Choice]) -> List<u32> {
  var capacities = copy @capacities
  for paper, choice in choices {
    if choice == :left_out { capacities[paper] = 0 }
  }

  capacities
}

// Returns how many panels' worth of reviews the papers that aren't left out can get. No more
// papers than that can be covered.
fn Network.reach(self, choices: [Choice]) -> Int {
  @edges.max_flow(@source, @sink, @capacities_for(choices)).total / panel_size
}

// Returns the panels with the most points that add up to the reviews of `count` papers. Some may
// be short.
fn Network.cheapest_flow(self, choices: [Choice], count: Int) -> Panels {
  flow = @edges.min_cost_flow(@source, @sink, @capacities_for(choices), @costs, count * panel_size)

  var panels = Panels(), edge = choices.size
  for candidates in @problem.candidates {
    var panel = List<Candidate>()
    for candidate in candidates {
      if flow.edge_flows[edge] > 0 { panel.push(candidate) }
      edge += 1
    }

    panels.push(panel)
  }

  panels
}

// Turns panels that may be short into whole ones. The papers that are nearest to a whole panel come
// first, and each is covered if it can be together with those before it.
fn Network.round(self, choices: [Choice], partial: Panels) -> Panels {
  limit = @reach(choices)
  var rounded = List.filled(choices.size, Choice.left_out), count = 0, short = List<Size>()
  for paper, panel in partial {
    if panel.size == panel_size {
      rounded[paper] = :covered
      count += 1
    } else if choices[paper] != :left_out {
      short.push(paper)
    }
  }

  short.sort_by(paper => (-partial[paper].size, -points_of(partial[paper])))
  for paper in short {
    if count == limit { break }
    rounded[paper] = :covered
    if @reach(rounded) > count { count += 1 } else { rounded[paper] = :left_out }
  }

  @cheapest_flow(rounded, count)
}
