// Who is calling, and which rows they may reach. A statement takes each table from one of these
// functions.
import sql
import server/auth
import server/tables

// ## People
// Everyone who has an account, with their address. It's confirmed, or else it's the chair's.

pub type People {}

People is tables.OfMember {
  name = "person"
  member_column = "member_id"
}

pub fn own_person(member: auth.Owner) -> sql.Writable<People> { People.writable(member) }
