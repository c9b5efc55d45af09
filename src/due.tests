import keys { KeyChecks }
import server/scenarios
import ./api { admin, column, deliver, due_ids, file_claim, in_any_order, is_saved }
import ./main { test_keys, with_server, with_upgraded_server }
import ./ships { add_lotus_claim, merlion, straits, with_delivery, with_lotus }

with scenarios, Keys, KeyChecks = test_keys()

test "what's due has the claims that can still be passed on, by status or by holder" {
  with_lotus(() => {
    expect admin().get("/due").body == admin().get("/claims").body
    expect due_ids() == [1, 2] and due_ids("status=missed") == []
    expect due_ids("status=in_time") == [2] and due_ids("status=late") == [1]
    expect due_ids("party_id=3") == [1] and due_ids("party_id=9") == []
    expect due_ids("party_id=3&status=in_time") == []

    _ = file_claim(1, "2026-12-22")
    expect due_ids() == [2] and due_ids("status=missed") == [1]
    expect due_ids("party_id=2") == [] and due_ids("party_id=2&status=missed") == [1]
    _ = deliver(1, straits, "2026-12-30")
    expect due_ids() == [2] and due_ids("status=missed") == []
  })
}

test "nothing is due before there are any claims" {
  with_server(() => expect admin().get("/due").json_at("items") == "[]")
}

test "what's due refuses a bad status, holder or page" {
  with_lotus(() => {
    by_id = admin().get("/claims?limit=1").text_at("next")
    for query in ["status=soon", "party_id=x", "limit=0", "after=x", "after={by_id}"] {
      expect admin().get("/due?{query}").status() == 400
    }
  })
}

test "what's due is in order of due_on, with nulls first, and then of id" {
  with_delivery(() => {
    for incident_on in ["2026-12-01", "2026-11-22", "2026-12-01", "2026-11-22"] {
      _ = file_claim(add_lotus_claim("main_engine", 9_000, incident_on), "2027-01-08")
    }

    for limit in [1, 3, 50] { expect due_ids("limit={limit}") == [4, 6, 1, 3, 5, 2] }

    // Dealing with one page's claims doesn't make the next page skip any.
    after = admin().get("/due?limit=2").text_at("next")
    for id in [4, 6] { expect admin().delete("/claims/{id}").status() == 204 }
    expect admin().get("/due?after={after}").body == admin().get("/due").body
  })
}

test "what's due has each claim once, when there are more than it reads at a time" {
  with_lotus(() => {
    expect is_saved("""
      insert into claim (chain_id, claimant_id, kind, cause, amount, incident_on)
      select 1 + n % 2, 3, 'breakdown', 'main_engine', 9000, '2026-12-01' from generate_series(3, 230) n
      """)
    odd = List.filled_by(114, n => 3 + 2 * n)
    expect due_ids() == [1] + odd.map(id => id + 1) + [2] + odd
  })
}

test "a claim that's delivered while the list is read is listed once, for one holder" {
  with_lotus(() => {
    _ = file_claim(2, "2027-01-04")
    before = admin().get("/due?party_id=3").body
    replies = in_any_order(2, i => {
      if i == 0 { deliver(2, merlion, "2027-01-09") } else { admin().get("/due?party_id=3") }
    })

    after = admin().get("/due?party_id=3").body
    expect after != before and (replies[1].body == before or replies[1].body == after)
  })
}

test "a claim that an older build filed is due, and can be delivered" {
  older: Sql = """
    insert into party (name, forwarding_days) values ('Pacific', 0), ('Straits', 3), ('Merlion', 2);
    with added as (insert into chain (ship, owner_id) values ('Orchid', 1))
    insert into contract select 1, n, n + 2, 30, 30, 0, false, '\{}', '\{}' from generate_series(0, 1) n;
    insert into claim (chain_id, claimant_id, kind, cause, amount, incident_on, filed_on)
    values (1, 3, 'fuel', 'off_spec', 100, '2027-02-22', '2027-02-23')
    """
  with_upgraded_server(:before_deliveries, older, () => {
    expect due_ids("party_id=2") == [1]
    expect column(deliver(1, straits, "2027-02-24"), "delivered_on") == ["2027-02-23", "2027-02-24"]
    expect due_ids() == []
  })
}
