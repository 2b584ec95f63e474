// Whether a reviewer has a conflict of interest with a paper.
import json { Json }
import ./addresses { Address }
import ./coauthors { Coauthors }

// The authors include whoever submitted it.
pub data Paper { id: Int, title: Text, authors: List<Address> }

pub data Reviewer {
  address: Address,
  load_cap: u32,
  past_coauthors: Coauthors = Coauthors.nobody(),
  declared_papers: Set<Int> = Set(),  // the ids of those that they've declared a conflict with
}

pub type Conflict = own_paper | same_domain | past_coauthor | declared
pub Conflict is Json

// If there are several conflicts, returns the first in the type's order.
pub fn find(reviewer: Reviewer, paper: Paper) -> Conflict? {
  claim (result is none) == is_impartial(reviewer, paper)

  // However institutions are told apart, a whole domain that isn't webmail is never split.
  claim every author in paper.authors {
    if author.domain == reviewer.address.domain and not addresses.is_webmail(author.domain) {
      result is some(:own_paper | :same_domain)
    }
  }

  if find_by_address(reviewer.address, paper.authors) is some(found) { return found }
  if paper.authors.any(author => reviewer.past_coauthors.has(author)) { return :past_coauthor }
  if reviewer.declared_papers.has(paper.id) { return :declared }
  none
}

// Finds the conflicts that the addresses alone show, with no history or declarations.
pub fn find_by_address(reviewer: Address, authors: [Address]) -> Conflict? {
  claim (result is none)
    == every author in authors { author != reviewer and not are_colleagues(author, reviewer) }

  if authors.has(reviewer) { return :own_paper }
  if has_colleague_among(reviewer, authors) { return :same_domain }
  none
}

fn has_colleague_among(reviewer: Address, authors: [Address]) -> Bool {
  claim result == any author in authors { are_colleagues(author, reviewer) }

  if addresses.is_webmail(reviewer.domain) { return false }

  // A run asks this of every reviewer and author, and the first test rules most out quickly.
  institution = reviewer.institution()
  authors.any(author => {
    author.domain.bytes.ends_with(institution)
      and author.institution() == institution
      and not addresses.is_webmail(author.domain)
  })
}

spec fn are_colleagues(one: Address, other: Address) -> Bool {
  one.institution() == other.institution()
    and not addresses.is_webmail(one.domain)
    and not addresses.is_webmail(other.domain)
}

pub spec fn is_impartial(reviewer: Reviewer, paper: Paper) -> Bool {
  not reviewer.declared_papers.has(paper.id) and every author in paper.authors {
    author != reviewer.address
      and not are_colleagues(author, reviewer.address)
      and not reviewer.past_coauthors.has(author)
  }
}
