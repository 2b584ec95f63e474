// Finds out whether one more paper can be covered, whatever the bids. A new flow for each paper
// would say the same, but takes minutes in a large workshop.
part of solver

// Some way to cover the papers so far: each paper's reviewers, and each reviewer's papers.
type Seating { problem: read Problem, reviewers_of: List<List<Size>>, papers_of: List<List<Size>> }

fn Seating.new(problem: Problem) -> Seating {
  Seating {
    problem,
    reviewers_of: List.filled(problem.candidates.size, List<Size>()),
    papers_of: List.filled(problem.load_caps.size, List<Size>()),
  }
}

// Every reviewer who could have made room for a paper is at their cap.
data AllFull { reviewers: List<Size> }

// The papers that were covered stay covered, though perhaps by other reviewers.
fn Seating.cover(edit self, paper: Size) {
  for _ in 0..panel_size {
    @add_reviewer(paper) catch all_full {
      for reviewer in copy @reviewers_of[paper] { @unseat(paper, reviewer) }
      fail all_full
    }
  }
}

// Searches breadth first for an augmenting path: the paper takes a reviewer from a second paper,
// which takes one from a third, and so on, until one takes a reviewer who has room.
fn Seating.add_reviewer(edit self, wanting: Size) {
  var taken_by: List<Size?> = List.filled(@papers_of.size, none)
  var gives_up: List<Size?> = List.filled(@reviewers_of.size, none)
  var queue = Deque<Size>()
  queue.push_back(wanting)

  while queue.pop_front() is some(paper) {
    for candidate in @problem.candidates[paper] {
      reviewer = candidate.reviewer
      if taken_by[reviewer] is not none or @reviewers_of[paper].has(reviewer) { continue }
      taken_by[reviewer] = paper
      if @papers_of[reviewer].size < @problem.load_caps[reviewer] {
        @move_along(reviewer, taken_by, gives_up)
        return
      }

      for other in @papers_of[reviewer] {
        if other == wanting or gives_up[other] is not none { continue }
        gives_up[other] = reviewer
        queue.push_back(other)
      }
    }
  }

  everyone: List<Size> = List.filled_by(taken_by.size, reviewer => reviewer)
  fail AllFull { reviewers: everyone.filter(reviewer => taken_by[reviewer] is not none) }
}

// Follows the path back from the reviewer who has room to the paper that wanted one.
fn Seating.move_along(edit self, with_room: Size, taken_by: [Size?], gives_up: [Size?]) {
  var reviewer = with_room
  loop {
    paper = taken_by[reviewer] else panic("the search reached this reviewer")
    @seat(paper, reviewer)
    reviewer = gives_up[paper] else return
    @unseat(paper, reviewer)
  }
}

fn Seating.seat(edit self, paper: Size, reviewer: Size) {
  @reviewers_of[paper].push(reviewer)
  @papers_of[reviewer].push(paper)
}

fn Seating.unseat(edit self, paper: Size, reviewer: Size) {
  @reviewers_of[paper].retain(each => each != reviewer)
  @papers_of[reviewer].retain(each => each != paper)
}
