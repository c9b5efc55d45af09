// Staff add, list and close accounts, and hand out their tokens.
import error
import json { Json }
import sql { Row }
import server/auth
import server/db { Page, Tx }
import server/http { Created }
import server/owned
import server/row
import server/verbs { Verbs }
import ./access { Role, Staff }

pub fn add_routes(edit router: http.Router<access.Bearer>) {
  claim before http.Router.adds(_, route, _) { route.entry is :staff }

  router.query("GET /accounts", list_accounts)
  router.change("POST /accounts", add_account)
  router.change("DELETE /accounts/:id", close_account)

  // A token is never stored, so a repeat under the same key can't be sent it. It gets 409.
  router.change("POST /accounts/:id/token", replace_token)
}

type AccountName = Text where 1 <= it.char_count() <= 100

data NewAccount is Json { name: AccountName, role: Role }
data Added is Json, Row { id: Int }
data Account is Json, Row { id: Int, name: AccountName, role: Role, has_token: Bool }

fn list_accounts(staff: Staff, edit tx: Tx, paging: owned.Wanted<100>) -> Page<Account> {
  rows: sql.Rows<Account> = """
    select id, name, role, (token_hash is not null or id = {access.admin_id}) as has_token
    from {access.accounts_for_staff(staff)}
    """
  tx.page<Account>(rows, "id", paging.page())
}

fn add_account(staff: Staff, edit tx: Tx, new: NewAccount) -> Created<Added> {
  Created(row.required(tx.execute_one<Added>("""
    insert into {access.accounts_for_staff(staff)} (name, role) values ({new.name}, {new.role})
    returning *
    """)))
}

// The account's last token stops working. `must_change` fails with 404 if no row matches.
fn replace_token(staff: Staff, edit tx: Tx, id: Int) -> http.Response {
  if id == access.admin_id {
    fail error.conflict("to replace the admin's token, change ADMIN_TOKEN", code: "is_admin")
  }

  // The new token takes over the issuers of the caller's, since that one may be replaced first.
  accounts = access.accounts_for_staff(staff)
  issuers = tx.all<Int>("""
    select distinct unnest(token_issuers || id) from {accounts} where id = {staff.account_id()}
    """)

  token = auth.new_token()
  tx.must_change("""
    update {accounts} set token_hash = {token.hash}, token_issuers = {issuers}::int8[] where id = {id}
    """)
  http.json_with_token(201, "token", token)
}

// Every token that came from the account ends too. Its own token's hash is in the same row, so that
// can't outlast it. Its id is never used again.
fn close_account(staff: Staff, edit tx: Tx, id: Int) {
  if id == access.admin_id {
    fail error.conflict("the admin's account can't be closed", code: "is_admin")
  }

  accounts = access.accounts_for_staff(staff)
  tx.execute("""
    update {accounts} set token_hash = null, token_issuers = '\{}' where {id} = any(token_issuers)
    """)
  tx.must_change("delete from {accounts} where id = {id}")
}
