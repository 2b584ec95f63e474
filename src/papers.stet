// The routes by which authors submit, correct and withdraw papers.
import error
import json { Json }
import sql { Row }
import server/db { Page, Tx }
import server/http { Created, MaybeStaff, SignedIn }
import server/owned
import server/row
import server/verbs { Verbs }
import ./access { Papers }
import ./addresses { Address }
import ./steady
import ./stored_plan

pub fn add_routes(edit router: http.Router<Text>) {
  // Loading the plan is costly, so only the chair and the run may cause that.
  claim stored_plan.load_papers never called

  router.with(http.Options { max_body }, group => {
    group.change("POST /papers", submit)

    // What a correction does depends on who reviews the paper.
    steady.change(edit group, "PATCH /papers/:id", correct)
  })

  router.read("GET /papers", list)
  router.change("DELETE /papers/:id", withdraw)
}

// Quotas, which keep a run within its time and memory, and one account from using up the rest.
const max_papers = 2_000
const max_papers_per_submitter = 50

type Title = Text
  where not it.is_blank() and it.char_count() <= 500, "must have 1 to 500 characters"

type Abstract = Text where it.char_count() <= 10_000
type Coauthors = List<Address> where it.size <= 100

// A paper at all three limits takes 280 KB of JSON, if every character is written as an escape.
const max_body = 300_000

data NewPaper is Json { title: Title, abstract: Abstract = "", coauthors: Coauthors = [] }
data Submitted is Json, Row { id: Int }

fn submit(author: SignedIn<Text>, edit tx: Tx, new: NewPaper) -> Created<Submitted> {
  own = access.own_papers(author)
  if row.required(tx.one<Int>("select count(*) from {own}")) >= max_papers_per_submitter {
    fail error.conflict("You've submitted as many papers as one account may.", code: "quota")
  }

  if access.count_papers(edit tx) >= max_papers {
    fail error.conflict("The workshop has as many papers as it can take.", code: "quota")
  }

  authors = authors_of(access.own_address(edit tx, author), new.coauthors)
  Created(row.required(tx.execute_one<Submitted>("""
    insert into {own} (title, abstract, authors)
    values ({new.title}, {new.abstract}, {authors}::text[]) returning id
    """)))
}

fn authors_of(submitter: Address, coauthors: [Address]) -> List<Address> {
  claim result.first() == submitter
  claim every author: Address {
    result.has(author) == (author == submitter or coauthors.has(author))
  }

  var authors: List<Address> = [submitter]
  for coauthor in coauthors { authors.push_unique(coauthor) }

  authors
}

// The database counts each address that a correction takes off.
pub data Submission is Json, Row {
  id: Int,
  title: Text,
  abstract: Text,
  authors: List<Address>,
  coauthors_removed: Int,
}

fn list(user: MaybeStaff<Text>, paging: owned.Wanted<100>) -> Page<Submission> {
  db.page<Submission>(access.visible_papers(user), "id", paging.page())
}

data Correction is Json { title: Title?, abstract: Abstract?, coauthors: Coauthors? }

fn correct(user: MaybeStaff<Text>, edit tx: Tx, id: Int, body: http.Later<Correction>) {
  if user.staff is some(chair) {
    correct_among(edit tx, access.papers_for_chair(chair), id, body)
  } else {
    correct_among(edit tx, access.own_papers(user.caller), id, body)
  }
}

fn correct_among<W: sql.Ownership>(
  edit tx: Tx,
  papers: sql.Writable<Papers, W>,
  id: Int,
  body: http.Later<Correction>,
) {
  was = error.found(tx.find<Submission>(papers, id))
  wanted = body.read()
  title = wanted.title else was.title
  abstract = wanted.abstract else was.abstract
  authors = wanted.coauthors.map(listed => authors_of(was.authors[0], listed)) else copy was.authors
  tx.save(papers, was, Submission { ..was, title, abstract, authors })

  if authors != was.authors { stored_plan.release_after_correction(edit tx, id, authors) }
}

// The database keeps its declared conflicts, for the papers that its submitter adds later.
fn withdraw(user: MaybeStaff<Text>, edit tx: Tx, id: Int) {
  if user.staff is some(chair) {
    tx.must_change("delete from {access.papers_for_chair(chair)} where id = {id}")
  } else {
    tx.must_change("delete from {access.own_papers(user.caller)} where id = {id}")
  }
}
