// Signing up, logging in and being admitted. Anyone can make an account, but it's of no use until
// the registrar admits it. That's what keeps one person from being both an owner and, under another
// name, the second person who approves.
//
// An account is never removed or renamed, since the record has to say who decided what.
import error
import json
import server/account
import server/http { Anyone, NoLimit, Request, Response, SignedIn }
import server/members
import server/saved_state { Tx }
import server/verbs { Verbs }
import ./noes { No }
import ./retries
import ./state { database }

const waiting_role = 0
pub const admitted_role = 1
pub const registrar_role = 2

// The caller of every route that's about an artwork, except for a withdrawal of consent.
pub type Admitted = verbs.HasRole<Text, admitted_role>

type Registrar = verbs.HasRole<Text, registrar_role>

pub fn add_routes(edit router: http.Router<Text>) {
  router.write("POST /logout", log_out)
  router.write("PUT /admissions/:name", admit)
  router.write("DELETE /admissions/:name", suspend)

  // These hash a password, so they get a longer time limit.
  router.with(members.slow, group => {
    group.write("POST /join", join)
    group.write("POST /login", log_in)
    group.write("PUT /password", change_password)
  })
}

// server/members limits the rate of these two itself.
fn join(_: Anyone<NoLimit>, request: Request) -> Response {
  members.sign_up_by_name(request, database)
}

fn log_in(_: Anyone<NoLimit>, request: Request) -> Response {
  members.log_in_by_name(request, database)
}

fn log_out(caller: SignedIn<Text>, request: Request) -> Response {
  members.log_out(request, caller, database)
}

data NewPassword is json.Json { old_password: account.Password, new_password: account.Password }

// This ends all of the caller's sessions, and responds with a new token.
fn change_password(caller: SignedIn<Text>, request: Request, sent: NewPassword) -> Response {
  members.new_password(
    request,
    caller,
    sent.old_password,
    sent.new_password,
    database,
    (_, member) => { member.to_response() },
  )
}

// A name that looks like an email address is just a name. Nothing confirms the address, so it's for
// the registrar to check whose account it is, as with any other.
pub fn named(tx: Tx, name: Str) -> members.Member? { tx.members.any_by_name(name) }

fn admit(registrar: Registrar, request: Request, name: Str) -> Response {
  set_role(registrar, request, name, admitted_role)
}

fn suspend(registrar: Registrar, request: Request, name: Str) -> Response {
  set_role(registrar, request, name, waiting_role)
}

fn set_role(registrar: Registrar, request: Request, name: Str, role: Int) -> Response {
  no: No? = if role == waiting_role { :suspension } else { none }
  database.write(request, retries.sender(registrar.caller, no), (_, tx) => {
    member = error.found(named(tx, name))
    if member.role >= registrar_role { fail error.forbidden("outranked", code: "outranked") }

    // This is in no artwork's history, so it doesn't go through `State.record` or count in a quota.
    if no?.uses_reserve == :always { tx.allow_when_full() }
    members.set_role(edit tx, member.id, role, members.allowed_by_app(), database)
    http.empty(204)
  })
}
