// Whether a reviewer has a conflict of interest with a paper.
import json { Json }
import ./addresses { Address }
import ./coauthors { Coauthors }

// The authors include whoever submitted it.
pub data Paper { id: Int, title: Text, authors: List<Address> }

pub data Reviewer {
  address: Address,
  load_cap: u32,
  past_coauthors: Coauthors = Coauthors.nobody(),
  declared_papers: Set<Int> = Set(),  // the ids of those that they've declared a conflict with
}

pub type Conflict = own_paper | same_domain | past_coauthor | declared
pub Conflict is Json

// If there are several conflicts, returns the first in the type's order.
pub fn find(reviewer: Reviewer, paper: Paper) -> Conflict? {
  claim (result is none) == is_impartial(reviewer, paper)

  if paper.authors.has(reviewer.address) { return :own_paper }

  domain = reviewer.address.domain
  if paper.authors.any(author => author.domain == domain) and not addresses.is_webmail(domain) {
    return :same_domain
  }

  if paper.authors.any(author => reviewer.past_coauthors.has(author)) { return :past_coauthor }
  if reviewer.declared_papers.has(paper.id) { return :declared }
  none
}

pub spec fn is_impartial(reviewer: Reviewer, paper: Paper) -> Bool {
  not reviewer.declared_papers.has(paper.id) and every author in paper.authors {
    author != reviewer.address
      and (author.domain != reviewer.address.domain or addresses.is_webmail(author.domain))
      and not reviewer.past_coauthors.has(author)
  }
}
