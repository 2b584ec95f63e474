// The routes by which people get an account and sign in.
import error
import json { Json }
import server/account
import server/db { Tx }
import server/email_codes
import server/http { Anyone, NoLimit, Request, Response, SignedIn }
import server/members
import server/password_reset
import server/verbs { Verbs }
import ./database
import ./access
import ./addresses { Address }

pub fn add_routes(edit router: http.Router<Text>) {
  router.write("POST /email-codes", request_code)
  router.write("POST /reset-codes", request_reset_code)
  router.write("POST /logout", log_out)
  router.with(members.slow, group => {
    group.write("POST /signup", sign_up)
    group.write("POST /login", log_in)
    group.write("POST /reset", reset_password)
  })
}

// The chair is the only staff. Everyone who signs up has the role 0.
pub const chair_role = 1

pub fn add_chair_from_settings() {
  members.add_admin_from_env_with(
    "CHAIR_EMAIL",
    "CHAIR_PASSWORD",
    database.accounts,
    chair_role,
    (tx, chair) => {
      address = Address.read(chair.name)
        else fail error.other("CHAIR_EMAIL has to be an email address, in ASCII")
      add_person(edit tx, chair, address)
    },
  )
}

fn add_person(edit tx: Tx, member: members.NewMember, address: Address) {
  tx.execute("insert into {access.own_person(member.owner())} (address) values ({address})")
}

data CodeRequest is Json { email: Address }

fn request_code(_: Anyone<NoLimit>, request: Request, wanted: CodeRequest) -> Response {
  email_codes.request(request, wanted.email.lowercase, database.accounts)
  http.empty(202)
}

data SignUp is Json { email: Address, code: Text, password: account.Password }

// An account is confirmed as it's made, so whoever is signed in has a confirmed address.
fn sign_up(_: Anyone<NoLimit>, request: Request, new: SignUp) -> Response {
  // This comes first, so that only an address's owner can learn whether it has an account.
  if not email_codes.is_valid(new.email.lowercase, new.code, database.accounts) {
    fail error.new(403, "That code is wrong or has expired.", code: "bad_code")
  }

  login = members.Login(new.email.lowercase, new.password)
  members.sign_up_and_log_in(request, login, database.accounts, (tx, member) => {
    email_codes.confirm(edit tx, member.owner(), new.code, database.accounts)
    add_person(edit tx, member, new.email)
    http.json(201, json.object().put("email", member.name).finish())
  })
}

data Credentials is Json { email: Text, password: account.Password }

// The library adds the session's token to the reply.
fn log_in(_: Anyone<NoLimit>, request: Request, given: Credentials) -> Response {
  login = members.Login(given.email, given.password)
  members.log_in(request, login, database.accounts, (_, member) => {
    http.json(200, json.object().put("email", member.name).finish())
  })
}

fn log_out(caller: SignedIn<Text>, request: Request) -> Response {
  members.log_out(request, caller, database.accounts)
}

fn request_reset_code(_: Anyone<NoLimit>, request: Request, wanted: CodeRequest) -> Response {
  password_reset.request_code(request, wanted.email.lowercase, database.accounts)
  http.empty(202)
}

data Reset is Json { code: Text, password: account.Password }

fn reset_password(_: Anyone<NoLimit>, request: Request, reset: Reset) -> Response {
  password_reset.finish(
    request,
    reset.code,
    reset.password,
    database.accounts,
    (_, _) => http.empty(204),
  )
}
