import keys { KeyChecks }
import server/scenarios { Reply, TestClient, anonymous, move_clock }
import ./api {
  admin, expect_conflict, expect_refusal, holder_of, in_any_order, issue, open_account, pages_of,
  party, sign_up, with_token,
}
import ./main { test_keys, with_server, with_upgraded_server }

with scenarios, Keys, KeyChecks = test_keys()

fn sign_in_statuses(clients: [TestClient]) -> List<Int> {
  clients.map(client => client.get("/parties").status())
}

data ListedAccount is Json { id: Int, name: Text, role: Role, has_token: Bool }

fn listed_accounts() -> List<ListedAccount> {
  pages_of("/accounts", "limit=2")
    .flat_map(page => json.decode_strict<List<ListedAccount>>(page.json_at("items")))
}

test "an account's name has up to 100 characters, and may be the same as another's" {
  with_server(() => {
    longest = "船".repeat(100)
    for name in [longest, "B", "B"] { _ = open_account(name, :staff) }
    too_long = json.object().put("name", "{longest}s").put("role", "staff").finish()
    expect_refusal(admin().post("/accounts", too_long), "name")
    expect listed_accounts().map(account => account.name) == ["admin", longest, "B", "B"]
  })
}

// ## Issuing tokens

test "only staff hand out tokens, and a new token ends the last one" {
  with_server(() => {
    ann = sign_up("ann")
    expect ann.get("/parties").status() == 200 and anonymous().get("/parties").status() == 401
    expect ann.post("/accounts/2/token", "").status() == 403
    expect admin().post("/accounts/2/token", "").status() == 201
    expect ann.get("/parties").status() == 401
  })
}

test "the admin's token is a setting, so the API doesn't claim to replace it" {
  with_server(() => {
    for staff in [admin(), sign_up("ann", :staff)] {
      expect staff.post("/accounts/1/token", "").status() == 409
    }
  })
}

test "a token that an older build issued to the admin stops working, and a member's doesn't" {
  tokens: Sql = """
    insert into account (name, role) values ('ann', 'member');
    update account set token_hash = sha256(convert_to('the token of ' || name, 'utf8'))
    """
  with_upgraded_server(:before_admin_token_rule, tokens, () => {
    expect with_token("spare", "the token of admin").get("/parties").status() == 401
    expect with_token("ann", "the token of ann").get("/parties").status() == 200
  })
}

test "each account has one token that works, whoever asks for another" {
  with_server(() => {
    boss = sign_up("boss", :staff)
    holders = [(1, admin()), (3, sign_up("ann")), (4, sign_up("bo", :staff))]
    for (id, holder) in holders {
      reply = boss.post("/accounts/{id}/token", "")
      var clients: List<TestClient> = [holder]
      if reply.status() == 201 { clients.push(holder_of(reply)) }
      expect clients.count(client => client.get("/parties").status() == 200) == 1
    }
  })
}

// ## Repeating a request for a token

fn ask_with_key(by: TestClient, id: Int, key: Str) -> Reply {
  by.with_header("idempotency-key", key).post("/accounts/{id}/token", "")
}

pub fn expect_already_done(reply: Reply) {
  expect_conflict(reply, "already_done")
  expect json.parse(reply.body).at("token").opt_text() is none
}

test "a repeated request for a token gets none, and doesn't end the first" {
  with_server(() => {
    _ = open_account("A", :staff)
    first = holder_of(ask_with_key(admin(), 2, "tok-1"))
    expect_already_done(ask_with_key(admin(), 2, "tok-1"))
    expect sign_in_statuses([first]) == [200]

    second = holder_of(ask_with_key(admin(), 2, "tok-2"))
    expect sign_in_statuses([first, second]) == [401, 200]
  })
}

test "of ten requests for a token at once under one key, one gets a token, and it works" {
  with_server(() => {
    _ = open_account("A", :staff)
    replies =
      in_any_order(10, _ => ask_with_key(admin(), 2, "tok-3")).sorted_by(reply => reply.status())
    for reply in replies[1..] { expect_already_done(reply) }
    expect sign_in_statuses([holder_of(replies[0])]) == [200]
  })
}

test "a key is one account's, whichever token it uses, and is kept for a day" {
  with_server(() => {
    _ = open_account("A", :staff)
    old_token = holder_of(ask_with_key(admin(), 2, "k"))
    own = holder_of(ask_with_key(old_token, 2, "k"))
    expect ask_with_key(old_token, 2, "k").status() == 401

    move_clock(23h)
    expect_already_done(ask_with_key(own, 2, "k"))
    move_clock(2h)
    expect ask_with_key(own, 2, "k").status() == 201
  })
}

// ## Closing accounts

test "the admin sees an account that staff added, and can close it or theirs" {
  with_server(() => {
    ann = sign_up("Ann", :staff)
    expect ann.post("/accounts", `{"name": "Bob", "role": "member"}`).int_at("id") == 3
    bob = issue(ann, 3)
    expect ann.post("/accounts", `{"name": "Cy", "role": "member"}`).int_at("id") == 4
    expect ann.post("/parties", party("Straits", 3)).status() == 201
    rows = [
      `{"id":1,"name":"admin","role":"staff","has_token":true}`,
      `{"id":2,"name":"Ann","role":"staff","has_token":true}`,
      `{"id":3,"name":"Bob","role":"member","has_token":true}`,
      `{"id":4,"name":"Cy","role":"member","has_token":false}`,
    ]
    expect admin().get("/accounts").json_at("items") == "[{rows.join(",")}]"
    expect bob.get("/accounts").status() == 403 and bob.delete("/accounts/4").status() == 403

    expect admin().delete("/accounts/2").status() == 204
    expect ann.get("/parties").status() == 401
    expect admin().delete("/accounts/2").status() == 404
    expect admin().post("/accounts/2/token", "").status() == 404
    expect bob.get("/parties").status() == 401
    expect issue(admin(), 3).get("/parties").text_at("items.0.name") == "Straits"
    expect admin().get("/accounts").json_at("items") == "[{rows[0]},{rows[2]},{rows[3]}]"
    expect admin().delete("/accounts/1").status() == 409
  })
}

test "closing an account ends the tokens that came from it, even through one that's been replaced" {
  with_server(() => {
    for name in ["A", "B", "C", "D"] { _ = open_account(name, :staff) }
    a = issue(admin(), 2)
    c = issue(issue(a, 3), 4)
    d = issue(c, 5)
    b = issue(admin(), 3)
    expect sign_in_statuses([a, b, c, d]) == [200, 200, 200, 200]

    expect admin().delete("/accounts/2").status() == 204
    expect sign_in_statuses([a, b, c, d]) == [401, 200, 401, 401]
    expect listed_accounts()[1..].map(account => "{account.name} {account.has_token}")
      == ["B true", "C false", "D false"]
    expect sign_in_statuses([issue(admin(), 4)]) == [200]

    // D's new token owes nothing to C, who issued its last one.
    from_b = issue(b, 5)
    expect admin().delete("/accounts/4").status() == 204
    expect sign_in_statuses([from_b]) == [200]
    expect b.delete("/accounts/3").status() == 204
    expect sign_in_statuses([b, from_b]) == [401, 401]
  })
}

test "replacing your own token doesn't free it from its issuer, even if it's you who closes them" {
  with_server(() => {
    for name in ["A", "B"] { _ = open_account(name, :staff) }
    first = issue(issue(admin(), 2), 3)
    second = issue(first, 3)
    expect sign_in_statuses([first, second]) == [401, 200]

    expect second.delete("/accounts/2").status() == 204
    expect sign_in_statuses([second]) == [401]
    expect listed_accounts()[1..]
      == [ListedAccount { id: 3, name: "B", role: :staff, has_token: false }]
  })
}

test "an account that's closed just as it's issued a token is left with none that works" {
  with_server(() => {
    ann = sign_up("ann", :staff)
    issuer = if each(true, false) { ann } else { admin() }
    replies = in_any_order(2, i => {
      if i == 0 { admin().delete("/accounts/2") } else { issuer.post("/accounts/2/token", "") }
    })

    expect replies[0].status() == 204 and listed_accounts().size == 1
    expect ann.get("/parties").status() == 401
    if replies[1].status() == 201 { expect holder_of(replies[1]).get("/parties").status() == 401 }
  })
}

test "a token that's issued just as an account is closed only works if it didn't come from there" {
  with_server(() => {
    for name in ["A", "B", "C"] { _ = open_account(name, :staff) }
    a = issue(admin(), 2)
    b = issue(a, 3)
    (issuer, id) = (each(0..3), each(3, 4))
    replies = in_any_order(2, i => {
      if i == 0 { return admin().delete("/accounts/2") }
      [admin(), a, b][issuer].post("/accounts/{id}/token", "")
    })

    expect replies[0].status() == 204 and sign_in_statuses([a, b]) == [401, 401]
    if issuer == 0 or replies[1].status() != 401 {
      expect sign_in_statuses([holder_of(replies[1])]) == [if issuer == 0 { 200 } else { 401 }]
    }

    expect listed_accounts().count(account => account.has_token) == 1 + Int(issuer == 0)
  })
}

test "a token that an older build issued outlasts its issuer, but not its own account" {
  older: Sql = """
    insert into account (name, role) values ('A', 'staff'), ('B', 'staff'), ('C', 'staff');
    update account set token_hash = sha256(convert_to('the token of ' || name, 'utf8')) where id > 1
    """
  with_upgraded_server(:before_token_issuers, older, () => {
    (a, b) = (with_token("A", "the token of A"), with_token("B", "the token of B"))
    c = issue(b, 4)
    expect admin().delete("/accounts/2").status() == 204
    expect sign_in_statuses([a, b, c]) == [401, 200, 200]
    expect admin().delete("/accounts/3").status() == 204
    expect sign_in_statuses([b, c]) == [401, 401]
  })
}

test "staff may close their own account, and of two who close each other's at once, one stays" {
  with_server(() => {
    staff = [sign_up("ann", :staff), sign_up("bo", :staff)]
    statuses =
      in_any_order(2, i => staff[i].delete("/accounts/{3 - i}")).map(reply => reply.status())
    expect statuses.sorted() == [204, 401]
    left = if statuses[0] == 204 { 0 } else { 1 }
    expect staff[left].delete("/accounts/{2 + left}").status() == 204
    expect staff.all(client => client.get("/parties").status() == 401)
    expect listed_accounts().size == 1
  })
}

// ## A plain model of accounts and tokens

type DrawnId = Int where 1 <= it <= 4
type AccountAction = add(Role) | issue(DrawnId) | close(DrawnId)

// Each is done with one of the tokens that have been issued so far, even one that has ended.
type AccountActions = List<(u8, AccountAction)> where it.size <= 12

// `issued_with` is the place, among all tokens so far, of the one that asked for this.
data Holder { id: Int, client: TestClient, issued_with: Int? = none, is_current: Bool = true }

// Whether the token at this place is that account's, or leads back to one that was.
fn came_from(holders: [Holder], at: Int, id: Int) -> Bool {
  holders[at].id == id or (holders[at].issued_with is some(used) and came_from(holders, used, id))
}

test "each token that works is a listed account's, and came from no account that's been closed" (
  actions: AccountActions,
  starts_with_handover: Bool,
) {
  set_time_limit(5m)

  // Ann issues account 3's token, which is used to issue account 4's.
  handover: AccountActions = [(0, :add(:staff)), (0, :add(:staff)), (1, :issue(3)), (2, :issue(4))]
  with_server(() => {
    var holders: List<Holder> = [
      Holder { id: 1, client: admin() },
      Holder { id: 2, client: sign_up("ann", :staff) },
    ]
    var model: List<ListedAccount> = [
      ListedAccount { id: 1, name: "admin", role: :staff, has_token: true },
      ListedAccount { id: 2, name: "ann", role: :staff, has_token: true },
    ]
    for (pick, action) in if starts_with_handover { handover + actions } else { actions } {
      used = Int(pick) % holders.size
      by = holders[used]
      reply = match action {
        :add(role) => by.client.post(
          "/accounts",
          json.object().text("name", "new").text("role", role.name).finish(),
        )
        :issue(id) => by.client.post("/accounts/{id}/token", "")
        :close(id) => by.client.delete("/accounts/{id}")
      }

      if not by.is_current {
        expect reply.status() == 401
      } else if model.any(account => account.id == by.id and account.role == :member) {
        expect reply.status() == 403
      } else {
        match action {
          :add(role) => model.push(ListedAccount {
            id: reply.int_at("id"),
            name: "new",
            role,
            has_token: false,
          })
          :issue(1) | :close(1) => expect reply.status() == 409
          :issue(id) | :close(id) if not model.any(account => account.id == id) =>
            expect reply.status() == 404
          :issue(id) => {
            for edit account in model {
              if account.id == id { account.has_token = true }
            }

            for edit holder in holders {
              if holder.id == id { holder.is_current = false }
            }

            holders.push(Holder { id, client: holder_of(reply), issued_with: used })
          }
          :close(id) => {
            expect reply.status() == 204
            model.retain(account => account.id != id)
            for at in 0..holders.size {
              if came_from(holders, at, id) { holders[at].is_current = false }
            }

            for edit account in model {
              account.has_token =
                holders.any(holder => holder.id == account.id and holder.is_current)
            }
          }
        }
      }

      listed = listed_accounts()
      expect listed == model
      working = holders.filter(holder => holder.client.get("/parties").status() == 200)
      expect working.map(holder => holder.id).sorted()
        == listed.filter(account => account.has_token).map(account => account.id)
    }
  })
}
