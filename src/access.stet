// Who is calling, and which rows they may reach. A statement takes each table from one of these
// functions.
import error
import sql
import server/auth
import server/db { Tx }
import server/http { MaybeStaff, SignedIn, Staff }
import server/row
import server/tables
import server/verbs
import ./addresses { Address }

// ## People
// Everyone who has an account, with their address. It's confirmed, or else it's the chair's.

pub type People {}

People is tables.OfMember {
  name = "person"
  member_column = "member_id"
}

pub fn own_person(member: auth.Owner) -> sql.Writable<People> { People.writable(member) }

pub fn own_address(edit tx: Tx, member: SignedIn<Text>) -> Address {
  row.required(tx.one<Address>("select address from {People.readable(member.owner())}"))
}

pub fn people_for_chair(chair: Staff<Text>) -> sql.Rows<People> {
  People.whole().for_staff(chair).read_only()
}

// ## Papers

pub type Papers {}

Papers is tables.OfMember {
  name = "paper"
  member_column = "submitter_id"
}

pub fn own_papers(author: SignedIn<Text>) -> sql.Writable<Papers> {
  Papers.writable(author.owner())
}

pub fn papers_for_chair(chair: Staff<Text>) -> sql.Writable<Papers, sql.Everyone> {
  Papers.whole().for_staff(chair)
}

pub fn visible_papers(user: MaybeStaff<Text>) -> sql.Rows<Papers> {
  if user.staff is some(chair) { return papers_for_chair(chair).read_only() }
  Papers.readable(user.caller.owner())
}

pub fn all_papers() -> sql.Rows<Papers> { Papers.whole().shared().read_only() }

pub fn count_papers(edit tx: Tx) -> Int {
  row.required(tx.one<Int>("select count(*) from {all_papers()}"))
}

// ## Reviewers
// The addresses that the chair has listed, whether or not they have an account yet.

pub type Reviewers {}
Reviewers is tables.Shared { name = "reviewer" }

pub fn reviewers_for_chair(_: Staff<Text>) -> sql.Writable<Reviewers, sql.Everyone> {
  Reviewers.rows()
}

pub fn confirmed_reviewers() -> sql.Rows<Reviewers> {
  people = People.whole().shared().read_only()
  Reviewers.rows().read_only().where("address in (select person.address from {people})")
}

// A caller whose confirmed address the chair has listed.
pub check OnCommittee { pub readonly address: Address, pub readonly load_cap: u32 }

pub OnCommittee is verbs.Caller<Text> {
  checks = ["reviewer"]

  fn admit(take by: SignedIn<Text>, _given: (), edit tx: Tx) -> OnCommittee {
    address = own_address(edit tx, by)
    load_cap = tx.one<u32>("select load_cap from {Reviewers.rows()} where address = {address}")
      else fail error.forbidden("The chair hasn't listed you as a reviewer.")
    OnCommittee { address, load_cap }
  }
}

pub fn papers_for_reviewer(_: OnCommittee) -> sql.Rows<Papers> { all_papers() }

// ## Bids and declared conflicts

pub type Bids {}
Bids is tables.Shared { name = "bid" }

pub type Declarations {}
Declarations is tables.Shared { name = "declaration" }

pub fn own_bids(me: OnCommittee) -> sql.Writable<Bids, sql.Everyone> {
  Bids.rows().restrict_to("reviewer = {me.address}")
}

pub fn own_declarations(me: OnCommittee) -> sql.Writable<Declarations, sql.Everyone> {
  Declarations.rows().restrict_to("reviewer = {me.address}")
}

pub fn all_bids() -> sql.Rows<Bids> { Bids.rows().read_only() }

pub fn all_declarations() -> sql.Rows<Declarations> { Declarations.rows().read_only() }

// ## The history
// It has a row for each author of each past paper.

pub type PastAuthors {}
PastAuthors is tables.Shared { name = "past_author" }

pub fn history_for_chair(_: Staff<Text>) -> sql.Writable<PastAuthors, sql.Everyone> {
  PastAuthors.rows()
}

pub fn history() -> sql.Rows<PastAuthors> { PastAuthors.rows().read_only() }

// ## Assignments
// package.stet lets only stored_plan.stet write these.

pub type Assignments {}
Assignments is tables.Shared { name = "assignment" }

pub fn assignments() -> sql.Rows<Assignments> { Assignments.rows().read_only() }

pub fn is_assigned(edit tx: Tx, me: OnCommittee, paper_id: Int) -> Bool {
  tx.one<Int>(
    "select 1 from {assignments()} where paper_id = {paper_id} and reviewer = {me.address}"
  ) is not none
}

pub fn assignments_to_save() -> sql.Writable<Assignments, sql.Everyone> { Assignments.rows() }

pub fn papers_to_save() -> sql.Writable<Papers, sql.Everyone> { Papers.whole().shared() }

pub type OldSeats {}
OldSeats is tables.Shared { name = "old_seat" }

pub fn old_seats() -> sql.Writable<OldSeats, sql.Everyone> { OldSeats.rows() }

pub type PlanTurn {}
PlanTurn is tables.Shared { name = "plan_turn" }

pub fn plan_turn() -> sql.Writable<PlanTurn, sql.Everyone> { PlanTurn.rows() }

// ## Runs

pub type Runs {}
Runs is tables.Shared { name = "run" }

pub fn runs_for_chair(_: Staff<Text>) -> sql.Writable<Runs, sql.Everyone> { Runs.rows() }

pub fn runs_for_job() -> sql.Writable<Runs, sql.Everyone> { Runs.rows() }

pub type RepairChanges {}
RepairChanges is tables.Shared { name = "repair_change" }

pub fn changes_for_chair(_: Staff<Text>) -> sql.Rows<RepairChanges> {
  RepairChanges.rows().read_only()
}

pub fn changes_for_job() -> sql.Writable<RepairChanges, sql.Everyone> { RepairChanges.rows() }
