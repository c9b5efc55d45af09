// Who is calling, and which rows they may reach. A statement takes each table from one of these
// functions, each of which needs a caller who is signed in.

import json { Json }
import keys
import sql { Row }
import server/auth
import server/http { SignedIn, Staff }
import server/row_ids
import server/tables

// ## Callers

// In order of rank, since the library knows a role by its number.
pub type Role = member | staff
pub Role is Json
pub Role is Row

// The first migration adds this account, which is staff.
const admin_id: Str = "1"

data TokenOwner is Row { id: Int, role: Role }

// The admin's token is a setting. Every other is stored, as its hash.
pub fn sign_in(request: http.SignInRequest, admin_token: keys.Key) -> auth.SignIn<Text> {
  proof = auth.verify_key("ADMIN_TOKEN", request.bearer(), admin_token) catch e {
    return auth.key_unavailable(e)
  }

  if proof is not none {
    return auth.by_proof_lookup(proof, _ => :found(copy admin_id, Int(Role.staff)))
  }

  auth.by_hash(request.bearer(), hash => {
    owner = Accounts.whole().find_by_token<TokenOwner>("token_hash", hash) else return :unknown
    :found("{owner.id}", Int(owner.role))
  })
}

// ## Tables

pub type Accounts {}

Accounts is tables.OfMember {
  name = "account"
  member_column = "id"
}

pub fn accounts_for_staff(staff: Staff<Text>) -> sql.Writable<Accounts, sql.Everyone> {
  Accounts.whole().for_staff(staff)
}

// The service belongs to one finance team, so anyone with an account shares all of the rest.
pub type Member = SignedIn<Text>

pub type Parties {}
Parties is tables.Shared { name = "party" }
pub fn parties(_: Member) -> sql.Writable<Parties, sql.Everyone> { Parties.rows() }

pub Parties is row_ids.Table {
  Key = Int
  fn column() -> row_ids.Column { Parties.whole().ids_in("id") }
}

pub type Holidays {}
Holidays is tables.Shared { name = "holiday" }
pub fn holidays(_: Member) -> sql.Writable<Holidays, sql.Everyone> { Holidays.rows() }

pub type Chains {}
Chains is tables.Shared { name = "chain" }
pub fn chains(_: Member) -> sql.Writable<Chains, sql.Everyone> { Chains.rows() }

pub Chains is row_ids.Table {
  Key = Int
  fn column() -> row_ids.Column { Chains.whole().ids_in("id") }
}

pub type Contracts {}
Contracts is tables.Shared { name = "contract" }
pub fn contracts(_: Member) -> sql.Writable<Contracts, sql.Everyone> { Contracts.rows() }

pub type Claims {}
Claims is tables.Shared { name = "claim" }
pub fn claims(_: Member) -> sql.Writable<Claims, sql.Everyone> { Claims.rows() }

pub Claims is row_ids.Table {
  Key = Int
  fn column() -> row_ids.Column { Claims.whole().ids_in("id") }
}
