// The routes by which a reviewer reads the papers, bids on them and declares conflicts.
import error
import json { Json }
import sql { Row }
import server/db { Page, Tx }
import server/http
import server/owned
import server/verbs { Verbs }
import ./access { OnCommittee }
import ./addresses { Address }
import ./conflicts { Conflict, Paper, Reviewer }
import ./history
import ./stored_plan
import ./bids { Bid }

pub fn add_routes(edit router: http.Router<Text>) {
  // Loading the plan is costly, so only the chair and the run may cause that.
  claim stored_plan.load_papers never called

  router.query("GET /bids", list)
  router.change("PUT /papers/:id/bid", place_bid)
  router.change("PUT /papers/:id/conflict", declare_conflict)
  router.change("DELETE /papers/:id/conflict", retract_conflict)
}

data PaperAndBid is Row { id: Int, title: Text, abstract: Text, authors: List<Address>, bid: Bid? }

// The authors are shown so that a reviewer can tell which conflicts to declare.
data Listed {
  id: Int,
  title: Text,
  abstract: Text,
  authors: List<Address>,
  bid: Bid?,
  conflict: Conflict?,
}

Listed is Json { writes_null = true }

fn list(me: OnCommittee, edit tx: Tx, paging: owned.Wanted<100>) -> Page<Listed> {
  rows: sql.Rows<PaperAndBid> = """
    select paper.id, title, abstract, authors, bid.level as bid
    from {access.papers_for_reviewer(me)} left join {access.own_bids(me)} on bid.paper_id = paper.id
    """
  page = tx.page<PaperAndBid>(rows, "id", paging.page())
  ids = page.items.map(paper => paper.id)
  shown = access.papers_for_reviewer(me).where("id = any({ids})")
  reviewer = Reviewer {
    address: me.address,
    load_cap: me.load_cap,
    past_coauthors: history.past_coauthors(edit tx, [me.address], shown)[0],
    declared_papers: Set.of(tx.all<Int>("select paper_id from {access.own_declarations(me)}")),
  }

  items = page.items.map(found => {
    PaperAndBid { id, title, abstract, authors, bid } = found
    conflict = conflicts.find(reviewer, Paper { id, title, authors })
    Listed { id, title, abstract, authors, bid, conflict }
  })

  Page { items, next: page.next }
}

fn check_paper_exists(edit tx: Tx, me: OnCommittee, id: Int) {
  _ = error.found(tx.one<Int>("select id from {access.papers_for_reviewer(me)} where id = {id}"))
}

data NewBid is Json { bid: Bid }

fn place_bid(me: OnCommittee, edit tx: Tx, id: Int, new: NewBid) {
  check_paper_exists(edit tx, me, id)
  tx.execute("""
    insert into {access.own_bids(me)} (reviewer, paper_id, level)
    values ({me.address}, {id}, {new.bid})
    on conflict (reviewer, paper_id) do update set level = excluded.level
    """)
}

fn declare_conflict(me: OnCommittee, edit tx: Tx, id: Int) {
  check_paper_exists(edit tx, me, id)
  tx.execute("""
    insert into {access.own_declarations(me)} (reviewer, paper_id) values ({me.address}, {id})
    on conflict (reviewer, paper_id) do nothing
    """)

  stored_plan.release_after_declaration(edit tx, me, id)
}

fn retract_conflict(me: OnCommittee, edit tx: Tx, id: Int) {
  tx.must_change("delete from {access.own_declarations(me)} where paper_id = {id}")
}
