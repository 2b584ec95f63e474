import ./addresses { address }

fn panel_of(names: [Text]) -> List<Address> { names.map(name => address("{name}@{name}.edu")) }

// Four reviewers with room for one paper each. The second paper is by a colleague of di's.
fn two_papers() -> Plan {
  Plan(panel_of(["al", "bo", "cy", "di"]).map(email => Reviewer { address: email, load_cap: 1 }), [
    Paper { id: 10, title: "On Flows", authors: [address("ann@mit.edu")] },
    Paper { id: 20, title: "On Cuts", authors: [address("ann@di.edu")] },
  ])
}

expect two_papers().entries.all(entry => entry.outcome == :unassigned(:awaiting_run, []))
expect two_papers().position_of(20) == 1 and two_papers().position_of(1) is none

test "a panel is three different reviewers without a conflict" {
  var plan = two_papers()
  for names in [
    panel_of(["al", "bo"]),
    panel_of(["al", "bo", "al"]),
    panel_of(["al", "bo", "cy", "di"]),
  ] {
    expect plan.assign(0, names) fails :not_three_different
  }

  expect plan.assign(0, panel_of(["al", "bo", "ed"])) fails :not_a_reviewer(_)
  expect plan.assign(1, panel_of(["al", "bo", "di"])) fails :conflict(_, :same_domain)
}

test "a reviewer who is at their cap has room again once a paper is taken from them" {
  var plan = two_papers()
  plan.assign(0, panel_of(["al", "bo", "di"]))
  expect plan.assign(0, panel_of(["al", "bo", "cy"])) fails :already_assigned
  expect plan.assign(1, panel_of(["cy", "bo", "al"])) fails :at_load_cap(_)

  plan.unassign(0, :cleared_by_chair)
  plan.assign(1, panel_of(["cy", "bo", "al"]))
  expect plan.entries.map(entry => entry.is_reviewed_by(address("al@al.edu"))) == [false, true]
}
