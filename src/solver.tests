import random

// Each row is a paper, with a letter for each reviewer: eager, willing, unwilling, "." for no bid,
// or "x" for a conflict.
fn problem_of(load_caps: [u32], rows: [Text]) -> Problem {
  candidates = rows.map(row => {
    var found = List<Candidate>()
    for reviewer, letter in row.bytes {
      points = "u.we".find(letter) else continue
      found.push(Candidate { reviewer, points: points - 1 })
    }

    found
  })

  Problem { load_caps: copy load_caps, candidates }
}

fn reviewers_of(solution: Solution) -> List<Text> {
  solution.panels.map(panel => panel.map(candidate => "{candidate.reviewer}").join(""))
}

fn solved(load_caps: [u32], rows: [Text]) -> List<Text> {
  reviewers_of(solve(problem_of(load_caps, rows)))
}

expect solved([], []).is_empty() and solved([], [""]) == [""] and solved([1, 1, 1], []).is_empty()
expect solved([1, 1, 1, 1], ["u.we"]) == ["123"]
expect solved([1, 1, 1, 1], ["uuxu"]) == ["013"]
expect solved([4_294_967_295, 4_294_967_295, 4_294_967_295], ["...", "..."]) == ["012", "012"]

test "a reviewer goes where they add the most, and not to the first paper that they want" {
  expect solved([2, 2, 1, 1], ["eeew", "eeeu"]) == ["013", "012"]
}

test "a paper that can't be covered holds nobody back from one that can" {
  expect solved([1, 1, 1], ["eex", "uuu"]) == ["", "012"]
  expect solved([1, 1, 1, 0], ["eexe", "uuux"]) == ["", "012"]
}

test "two papers are covered before one that has better bids" {
  expect solved([1, 1, 1, 1, 1, 1], ["xeeexx", "uuuxxx", "xxxuuu"]) == ["", "012", "345"]
}

test "when only one paper can be covered, it's the one with the higher total" {
  expect solved([1, 1, 1], ["eeu", "wwe", "..."]) == ["", "012", ""]
}

// ## A plain model, which tries every assignment

// Returns the most points that exactly the papers in `wanted` can get, or none if they can't all
// be covered.
fn best_points(problem: Problem, wanted: [Size], edit room: List<u32>) -> Int? {
  paper = wanted.first() else return 0
  candidates = problem.candidates[paper]
  var best: Int? = none
  for i in 0..candidates.size {
    for j in 0..i {
      for k in 0..j {
        trio = [candidates[i], candidates[j], candidates[k]]
        if trio.any(one => room[one.reviewer] == 0) { continue }
        for one in trio { room[one.reviewer] -= 1 }
        rest = best_points(problem, wanted[1..], edit room)
        for one in trio { room[one.reviewer] += 1 }

        total = (rest else continue) + trio.sum(one => Int(one.points))
        best = max(best else total, total)
      }
    }
  }

  best
}

fn model_points(problem: Problem, wanted: [Size]) -> Int? {
  var room = copy problem.load_caps
  best_points(problem, wanted, edit room)
}

fn random_problem(edit rng: random.Rng, papers: Size, reviewers: Size, most_load: Size) -> Problem {
  var load_caps = List<u32>(), rows = List<Text>()
  for _ in 0..reviewers { load_caps.push(u32(rng.below(most_load + 1))) }
  for _ in 0..papers {
    var row = ""
    for _ in 0..reviewers {
      at = rng.below(6)
      row.add("u.wexx"[at..at + 1])
    }

    rows.push(row)
  }

  problem_of(load_caps, rows)
}

// Checks the panels' shape and the caps, and returns the papers that are covered.
fn covered_papers(problem: Problem, solution: Solution) -> List<Size> {
  var covered = List<Size>()
  expect solution.panels.size == problem.candidates.size
  for paper, panel in solution.panels {
    if panel.is_empty() { continue }
    expect panel.size == 3 and Set.of(panel.map(one => one.reviewer)).size == 3
    expect panel.all(one => problem.candidates[paper].has(one))
    covered.push(paper)
  }

  for reviewer, load_cap in problem.load_caps {
    expect solution.panels.count(panel => panel.any(one => one.reviewer == reviewer)) <= load_cap
  }

  covered
}

fn total_points(solution: Solution) -> Int {
  solution.panels.sum(panel => panel.sum(one => Int(one.points)))
}

test "with any budget, the covered papers have the most points that they can, and no other paper could be added" {
  var rng = random.new(1)
  for _ in 0..1_500 {
    (papers, reviewers) = (1 + rng.below(5), 3 + rng.below(5))
    problem = random_problem(edit rng, papers, reviewers, 3)
    solution = solve(problem, budget: rng.below(200))
    covered = covered_papers(problem, solution)
    expect model_points(problem, covered) == total_points(solution)
    for paper in 0..papers {
      expect covered.has(paper) or model_points(problem, covered + [paper]) is none
    }
  }
}

// Returns the most papers that can be covered, and the most points for that many.
fn model_best(problem: Problem) -> (Int, Int) {
  var best = (0, 0), subsets: List<List<Size>> = [[]]
  for paper in 0..problem.candidates.size { subsets += subsets.map(subset => subset + [paper]) }

  for subset in subsets {
    score_of_subset = (Int(subset.size), model_points(problem, subset) else continue)
    if score_of_subset > best { best = score_of_subset }
  }

  best
}

test "a small workshop gets the best of all assignments, and a search only says so if it has" {
  var rng = random.new(2), improved = 0
  for _ in 0..1_000 {
    (papers, reviewers) = (1 + rng.below(6), 3 + rng.below(5))
    problem = random_problem(edit rng, papers, reviewers, 3)
    (solution, best) = (solve(problem), model_best(problem))
    expect solution.is_best
    expect (covered_papers(problem, solution).size, total_points(solution)) == best

    hurried = solve(problem, budget: rng.below(100))
    if (covered_papers(problem, hurried).size, total_points(hurried)) != best {
      expect not hurried.is_best
      improved += 1
    }
  }

  expect improved > 0  // or these problems wouldn't try the search
}

// A good guess leaves the search little to find, which could hide a slip in it.
test "the search finds the best with no guess to start from" {
  var rng = random.new(7)
  for _ in 0..500 {
    (papers, reviewers) = (1 + rng.below(6), 3 + rng.below(5))
    problem = random_problem(edit rng, papers, reviewers, 3)
    (all_open, no_panels) =
      (List.filled(papers, Choice.open), List.filled(papers, List<Candidate>()))
    solution = Network(problem).search(all_open, no_panels, 1_000)
    expect solution.is_best
    expect (covered_papers(problem, solution).size, total_points(solution)) == model_best(problem)
  }
}

// ## Large workshops whose best is known

// One workshop made of tracks that share no reviewers, so its best is the sum of theirs.
fn joined(tracks: [Problem]) -> Problem {
  var whole = Problem { load_caps: [], candidates: [] }
  for track in tracks {
    first = whole.load_caps.size
    whole.load_caps += track.load_caps
    for candidates in track.candidates {
      whole.candidates.push(candidates.map(one => Candidate {
        ..one,
        reviewer: first + one.reviewer,
      }))
    }
  }

  whole
}

// Returns tracks of five papers, each of which needs the search.
fn short_tracks(edit rng: random.Rng, count: Size) -> List<Problem> {
  var tracks = List<Problem>()
  while tracks.size < count {
    track = random_problem(edit rng, 5, 7, 3)
    if not solve(track, budget: 0).is_best { tracks.push(track) }
  }

  tracks
}

fn best_of(tracks: [Problem]) -> (Int, Int) {
  bests = tracks.map(model_best)
  (bests.sum(best => best.0), bests.sum(best => best.1))
}

test "with 15 papers and too few reviewers, the search finds the best papers to leave out" {
  var rng = random.new(4), improved = 0
  for _ in 0..20 {
    tracks = short_tracks(edit rng, 3)
    problem = joined(tracks)
    solution = solve(problem)
    expect solution.is_best
    expect (covered_papers(problem, solution).size, total_points(solution)) == best_of(tracks)
    if score(solve(problem, budget: 0).panels) < score(solution.panels) { improved += 1 }
  }

  expect improved > 0  // or the first guess would do
}

test "with 300, a search that runs out says so, and each track has the best for its covered papers" {
  var rng = random.new(5)
  tracks = short_tracks(edit rng, 60)
  problem = joined(tracks)
  solution = solve(problem, budget: 200_000)
  covered = covered_papers(problem, solution)
  expect (covered.size, total_points(solution)) <= best_of(tracks) and not solution.is_best
  expect score(solution.panels) >= score(solve(problem, budget: 0).panels)

  for at, track in tracks {
    papers: List<Size> = covered.filter(paper => paper / 5 == at).map(paper => paper % 5)
    points = solution.panels[at * 5..at * 5 + 5].sum(panel => points_of(panel))
    expect model_points(track, papers) == points
    for paper in 0..5 {
      expect papers.has(paper) or model_points(track, papers + [paper]) is none
    }
  }
}

// ## Large workshops with a perfect answer hidden in them

// Each reviewer has one of these letters for each paper, at random. Then some papers are dealt
// three eager reviewers each until everyone is at their cap, which no assignment can beat.
fn planted(
  edit rng: random.Rng,
  papers: Size,
  reviewers: Size,
  load_cap: u32,
  letters: Str,
) -> Problem {
  var rows = List<List<u8>>(), undealt = List.filled_by(papers, paper => paper)
  for paper in 0..papers {
    rows.push([])
    for _ in 0..reviewers { rows[paper].push(letters.bytes[rng.below(letters.size)]) }
  }

  var deck = List.filled_by(reviewers, reviewer => reviewer)
  rng.shuffle(edit undealt)
  for _ in 0..load_cap {
    rng.shuffle(edit deck)
    for trio in deck.chunks(3) {
      paper = undealt.pop() else panic("reviewers run short")
      for reviewer in trio { rows[paper][reviewer] = 'e' }
    }
  }

  problem_of(List.filled(reviewers, load_cap), rows.map(row => row.utf8_lossy()))
}

test "with room for 189 of 300 papers, those are covered that can have three eager reviewers" {
  var rng = random.new(6)
  problem = planted(edit rng, 300, 81, 7, "eux" + ".".repeat(47))
  solution = solve(problem)
  expect (covered_papers(problem, solution).size, total_points(solution)) == (189, 189 * 6)
}

// Choosing the papers is NP-hard, so a run can't promise the best. These say how near it has to
// get.
fn expect_near_best(problem: Problem, best: (Int, Int)) {
  edges = problem.candidates.sum(candidates => candidates.size + 1) + problem.load_caps.size
  solution = solve(problem, budget: min(usual_budget, 100 * edges))  // which saves time
  found = (Int(covered_papers(problem, solution).size), total_points(solution))
  expect found <= best and (found == best or not solution.is_best)
  expect found.0 * 100 >= best.0 * 99
  expect found.1 * 100 >= best.1 * 97
}

test "a short-handed workshop comes near its best, whether bids are few or conflicts are many" {
  set_time_limit(120s)
  (reviewers, load_cap, letters) = each(
    (60, 8, "eeux" + ".".repeat(60)),
    (99, 4, "ewwux" + ".".repeat(60)),
    (99, 2, "ew." + "x".repeat(97)),
    (150, 2, "e.u" + "x".repeat(147)),
  )

  var rng = random.new(u64(each(0..3)))
  most = reviewers * load_cap / 3
  expect_near_best(planted(edit rng, 300, reviewers, u32(load_cap), letters), (most, most * 6))
}

test "so does one whose best has to leave some reviewers with room, or with papers they don't want" {
  set_time_limit(120s)
  var rng = random.new(u64(each(0..3)))
  tracks = short_tracks(edit rng, 60)
  expect_near_best(joined(tracks), best_of(tracks))
}

// ## Repairs

// As in a repair of 2,000 papers.
const bonus = 18_001

// Draws an old panel, some of whom may no longer be candidates.
fn add_old_panel(edit rng: random.Rng, reviewers: Size, edit candidates: List<Candidate>) {
  old_panel = List.filled_by(3, _ => rng.below(reviewers))
  for edit one in candidates {
    if old_panel.has(one.reviewer) { one.points += bonus }
  }
}

fn with_old_panels(edit rng: random.Rng, take problem: Problem) -> Problem {
  for edit candidates in problem.candidates {
    if rng.below(3) > 0 {
      add_old_panel(edit rng, problem.load_caps.size, edit candidates)
    }
  }

  problem
}

test "with old panels too, a small workshop gets the best of all assignments" {
  var rng = random.new(8)
  for _ in 0..1_000 {
    (papers, reviewers) = (1 + rng.below(6), 3 + rng.below(5))
    plain = random_problem(edit rng, papers, reviewers, 3)
    problem = with_old_panels(edit rng, plain)
    solution = solve(problem)
    expect solution.is_best
    expect (covered_papers(problem, solution).size, total_points(solution)) == model_best(problem)
  }
}

test "with old panels, a short-handed workshop of 300 papers comes near its best" {
  set_time_limit(120s)
  var rng = random.new(u64(each(0..3)))
  tracks = short_tracks(edit rng, 60).map(track => with_old_panels(edit rng, track))
  expect_near_best(joined(tracks), best_of(tracks))
}

test "so does one whose old panels can fill every seat, among others that would get in their way" {
  set_time_limit(120s)
  (reviewers, load_cap) = each((60, 8), (99, 2))
  var rng = random.new(u64(each(0..3)))
  var problem = planted(edit rng, 300, reviewers, u32(load_cap), "wux....")
  for edit candidates in problem.candidates {
    if candidates.all(one => one.points < 2) { add_old_panel(edit rng, reviewers, edit candidates) }
    for edit one in candidates {
      if one.points == 2 { one.points += bonus }
    }
  }

  most = reviewers * load_cap / 3
  expect_near_best(problem, (most, most * 3 * (bonus + 2)))
}
