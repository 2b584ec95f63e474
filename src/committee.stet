// The routes by which the chair says who reviews, and how many papers each may be given.
import error
import json { Json }
import sql { Row }
import server/db { Page, Tx }
import server/http { Created, Staff }
import server/owned
import server/row
import server/verbs { Verbs }
import ./access
import ./addresses { Address }
import ./runs
import ./stored_plan

pub fn add_routes(edit router: http.Router<Text>) {
  router.change("POST /reviewers", add)
  router.read("GET /reviewers", list)
  router.change("PATCH /reviewers/:id", set_load_cap)
  router.change("POST /reviewers/:id/dropout", drop_out)
  router.change("DELETE /reviewers/:id", remove)
}

// A quota, which keeps a run within its time and memory.
const max_reviewers = 1_000

data NewReviewer is Json { email: Address, load_cap: u32 }
data Added is Json, Row { id: Int }

fn add(chair: Staff<Text>, edit tx: Tx, new: NewReviewer) -> Created<Added> {
  reviewers = access.reviewers_for_chair(chair)
  if row.required(tx.one<Int>("select count(*) from {reviewers}")) >= max_reviewers {
    fail error.conflict("The workshop has as many reviewers as it can take.", code: "quota")
  }

  Created(
    tx.execute_one<Added>("""
      insert into {reviewers} (address, load_cap) values ({new.email}, {new.load_cap})
      on conflict (address) do nothing returning id
      """)
      else fail error.conflict("That address is already a reviewer's.", code: "already_listed")
  )
}

data Listed is Json, Row { id: Int, email: Address, load_cap: u32, is_confirmed: Bool }

fn list(chair: Staff<Text>, paging: owned.Wanted<100>) -> Page<Listed> {
  rows: sql.Rows<Listed> = """
    select id, address as email, load_cap,
      address in (select person.address from {access.people_for_chair(chair)}) as is_confirmed
    from {access.reviewers_for_chair(chair)}
    """
  db.page<Listed>(rows, "id", paging.page())
}

data NewCap is Json { load_cap: u32 }

fn set_load_cap(chair: Staff<Text>, edit tx: Tx, id: Int, new: NewCap) {
  tx.must_change(
    "update {access.reviewers_for_chair(chair)} set load_cap = {new.load_cap} where id = {id}"
  )
}

fn address_of(edit tx: Tx, chair: Staff<Text>, id: Int) -> Address {
  error.found(
    tx.one<Address>("select address from {access.reviewers_for_chair(chair)} where id = {id}")
  )
}

fn drop_out(chair: Staff<Text>, edit tx: Tx, id: Int) {
  address = address_of(edit tx, chair, id)
  runs.check_none_is_running(edit tx, chair)
  stored_plan.release_after_dropout(edit tx, address)
  set_load_cap(chair, edit tx, id, NewCap { load_cap: 0 })
}

fn remove(chair: Staff<Text>, edit tx: Tx, id: Int) {
  address = address_of(edit tx, chair, id)
  if tx.one<Int>("select paper_id from {access.assignments()} where reviewer = {address} limit 1")
      is not none {
    fail error.conflict("The reviewer has papers. Reassign them first.", code: "has_papers")
  }

  tx.must_change("delete from {access.reviewers_for_chair(chair)} where id = {id}")
}
