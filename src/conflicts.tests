import ./addresses { address }
import ./coauthors { Bits }

fn paper_by(authors: [Text]) -> Paper {
  Paper { id: 7, title: "On Flows", authors: authors.map(author => address(author)) }
}

fn reviewer_at(email: Str) -> Reviewer { Reviewer { address: address(email), load_cap: 1 } }

expect find(reviewer_at("rae@eth.ch"), paper_by(["ann@mit.edu"])) is none
expect find(reviewer_at("rae@eth.ch"), paper_by(["ann@mit.edu", "bo@ETH.ch"])) == :same_domain
expect find(reviewer_at("rae@cs.mit.edu"), paper_by(["ann@mit.edu"])) == :same_domain

test "a webmail address has no institution, whichever side it's on" {
  (webmail, other) = each(("qq.com", "lab.qq.com"), ("vip.qq.com", "a.vip.qq.com"))
  expect find(reviewer_at("rae@{webmail}"), paper_by(["ann@{other}"])) is none
  expect find(reviewer_at("rae@{other}"), paper_by(["ann@{webmail}"])) is none
  expect find(reviewer_at("rae@{other}"), paper_by(["ann@{webmail}", "bo@x.qq.com"]))
    == :same_domain
}

test "a shared webmail domain is no conflict, but being the author is" {
  expect find(reviewer_at("rae@gmail.com"), paper_by(["ann@gmail.com"])) is none
  expect find(reviewer_at("rae@gmail.com"), paper_by(["ann@mit.edu", "Rae@gmail.com"]))
    == :own_paper
}

test "the large providers' domains for other countries are no conflict either" {
  domain = each("hotmail.ca", "live.com.au", "outlook.in", "yahoo.com.tw", "gmx.fr", "sina.cn")
  expect find(reviewer_at("rae@{domain}"), paper_by(["ann@{domain}"])) is none
}

test "having written with any of the authors is a conflict" {
  var bits_by_author = Map<Text, Bits>()
  bits_by_author["bo@gmail.com"] = [1]
  bits_by_author["ann@mit.edu"] = [~1]
  past_coauthors = Coauthors { bits_by_author: Frozen.of(bits_by_author), place: 63 }

  rae = Reviewer { ..reviewer_at("rae@eth.ch"), past_coauthors }
  expect find(rae, paper_by(["ann@mit.edu", "bo@gmail.com"])) == :past_coauthor
  expect find(rae, paper_by(["ann@mit.edu"])) is none
}

test "a declared conflict is with one paper" {
  rae = Reviewer { ..reviewer_at("rae@eth.ch"), declared_papers: Set.of([7]) }
  expect find(rae, paper_by(["ann@mit.edu"])) == :declared
  expect find(rae, Paper { ..paper_by(["ann@mit.edu"]), id: 8 }) is none
}
