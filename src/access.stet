// Who is calling, and which rows they may reach. A statement takes each table from one of these
// functions, each of which needs a caller whose token is current.

import error
import json { Json }
import keys
import sql { Row }
import server/auth
import server/db { Tx }
import server/http { SignedIn }
import server/row_ids
import server/tables
import server/verbs

// ## Callers

// In order of rank, since the library knows a role by its number.
pub type Role = member | staff
pub Role is Json
pub Role is Row

// The first migration adds this account, which is staff.
pub const admin_id = 1

// Who signed in. The admin's token is a setting. Every other is stored, as its hash.
pub type Bearer { account_id: Int, token_hash: [u8; 32]? }

data TokenOwner is Row { id: Int, role: Role }

pub fn sign_in(request: http.SignInRequest, admin_token: keys.Key) -> auth.SignIn<Bearer> {
  proof = auth.verify_key("ADMIN_TOKEN", request.bearer(), admin_token) catch e {
    return auth.key_unavailable(e)
  }

  if proof is not none {
    return auth.by_proof_lookup_with_id(
      proof,
      _ => :found(Bearer { account_id: admin_id, token_hash: none }, Int(Role.staff)),
      bearer => "{bearer.account_id}",
    )
  }

  auth.by_hash_with_id(request.bearer(), find_bearer, bearer => "{bearer.account_id}")
}

fn find_bearer(take hash: [u8; 32]) -> auth.LookupResult<Bearer> {
  owner = Accounts.whole().find_by_token<TokenOwner>("token_hash", hash) else return :unknown
  :found(Bearer { account_id: owner.id, token_hash: hash }, Int(owner.role))
}

// A caller signs in before their request's body has arrived, and their token may be ended in
// between. So it's looked up again in the transaction that serves them.
fn check_token(caller: SignedIn<Bearer>, edit tx: Tx) {
  hash = caller.id.token_hash else return
  own = Accounts.readable(caller.owner())
  if tx.one<Int>("select id from {own} where token_hash = {hash}") is none {
    fail error.new(401, "that token has ended", code: "token_ended")
  }
}

// Anyone on the team, with a current token.
pub check Member {}

pub Member is verbs.Caller<Bearer> {
  checks = ["current token"]

  fn admit(take by: SignedIn<Bearer>, _given: (), edit tx: Tx) -> Member {
    check_token(by, edit tx)
    Member {}
  }
}

// One of the staff, with a current token.
pub check Staff { by: http.Staff<Bearer> }

pub fn Staff.account_id(self) -> Int { http.caller_of_staff(@by).id.account_id }

pub Staff is verbs.Caller<Bearer> {
  checks = ["current token"]

  fn admit(take by: http.Staff<Bearer>, _given: (), edit tx: Tx) -> Staff {
    check_token(http.caller_of_staff(by), edit tx)
    Staff { by }
  }
}

// ## Tables

pub type Accounts {}

Accounts is tables.OfMember {
  name = "account"
  member_column = "id"
}

pub fn accounts_for_staff(staff: Staff) -> sql.Writable<Accounts, sql.Everyone> {
  Accounts.whole().for_staff(staff.by)
}

// The service belongs to one finance team, so anyone with an account shares all of the rest.
pub type Parties {}
Parties is tables.Shared { name = "party" }
pub fn parties(_: Member) -> sql.Writable<Parties, sql.Everyone> { Parties.rows() }

pub Parties is row_ids.Table {
  Key = Int
  fn column() -> row_ids.Column { Parties.whole().ids_in("id") }
}

pub type Holidays {}
Holidays is tables.Shared { name = "holiday" }
pub fn holidays(_: Member) -> sql.Writable<Holidays, sql.Everyone> { Holidays.rows() }

pub type CompleteYears {}
CompleteYears is tables.Shared { name = "complete_year" }

pub fn complete_years(_: Member) -> sql.Writable<CompleteYears, sql.Everyone> {
  CompleteYears.rows()
}

pub type Chains {}
Chains is tables.Shared { name = "chain" }
pub fn chains(_: Member) -> sql.Writable<Chains, sql.Everyone> { Chains.rows() }

pub Chains is row_ids.Table {
  Key = Int
  fn column() -> row_ids.Column { Chains.whole().ids_in("id") }
}

pub type Contracts {}
Contracts is tables.Shared { name = "contract" }
pub fn contracts(_: Member) -> sql.Writable<Contracts, sql.Everyone> { Contracts.rows() }

pub type Claims {}
Claims is tables.Shared { name = "claim" }
pub fn claims(_: Member) -> sql.Writable<Claims, sql.Everyone> { Claims.rows() }

pub Claims is row_ids.Table {
  Key = Int
  fn column() -> row_ids.Column { Claims.whole().ids_in("id") }
}

pub type Deliveries {}
Deliveries is tables.Shared { name = "delivery" }
pub fn deliveries(_: Member) -> sql.Writable<Deliveries, sql.Everyone> { Deliveries.rows() }
