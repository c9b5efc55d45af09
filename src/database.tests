// The rules that the database keeps by itself. These tests' writes go around the handlers.
import error
import keys { KeyChecks }
import tasks
import server/scenarios
import server/test_db
import ./api { admin, is_saved, issue, open_account, party, plain_chain, sign_up }
import ./main { test_keys, with_server }
import ./parties { every_white_space }
import ./ships {
  add_jasmine_parties, with_delivery, with_example, with_filing, with_jasmine, with_jasmine_claim,
}

with scenarios, Keys, KeyChecks = test_keys()

// ## Accounts

test "the database stores no token for the admin" {
  with_server(() => {
    _ = sign_up("ann")
    expect not is_saved("update account set token_hash = sha256('spare') where id = 1")
    expect is_saved("update account set token_hash = sha256('spare') where id = 2")
  })
}

test "the database keeps the admin's account, since its token works without one" {
  with_server(() => {
    _ = sign_up("ann")
    expect not is_saved("delete from account where id = 1")
    expect is_saved("delete from account where id = 2")
  })
}

test "the database keeps an account for as long as a token that came from it" {
  with_server(() => {
    for name in ["A", "B", "C"] { _ = open_account(name, :staff) }
    _ = issue(issue(issue(admin(), 2), 3), 4)
    _ = issue(admin(), 3)
    for id in [2, 3] { expect not is_saved("delete from account where id = {id}") }
    _ = issue(admin(), 4)
    for id in [2, 3] { expect is_saved("delete from account where id = {id}") }
  })
}

// ## Parties' names

test "the database gives no party a twin, a blank name or outer spaces" {
  with_server(() => {
    add_jasmine_parties()
    for name in ["HEAD", "Head ", " Keppel", " ", ""] {
      expect not is_saved("insert into party (name, forwarding_days) values ({name}, 1)")
      expect not is_saved("update party set name = {name} where id = 1")
    }

    expect is_saved("update party set name = 'OWNER' where id = 1")
    expect is_saved("insert into party (name, forwarding_days) values ('Keppel', 1)")
  })
}

test "the database takes just what Unicode calls white space for white space" {
  with_server(() => {
    expect admin().post("/parties", party("Lion City", 1)).int_at("id") == 1
    expect admin().post("/parties", party("Keppel", 1)).int_at("id") == 2
    spaces = every_white_space()
    for c in spaces {
      for name in ["{c}", "{c}Kallang", "Kallang{c}", "lion{c}{c}city"] {
        expect not is_saved("insert into party (name, forwarding_days) values ({name}, 1)")
        expect not is_saved("update party set name = {name} where id = 2")
      }
    }

    // Each other character, up to and beyond the last of them, makes a name of its own.
    codes = spaces.map(c => Int(c))
    expect is_saved("""
      insert into party (name, forwarding_days)
      select 'Lion City' || chr(n), 1 from generate_series(1, 12300) n
      where n <> all({codes}) and n not between ascii('A') and ascii('Z')
      """)
  })
}

// ## Chains

test "the database refuses a chain that's missing a contract" {
  with_jasmine(() => {
    with db.Pool = db.new_pool(), db.Db = test_db.of_scene() {
      for last in [0, 2] {
        expect db.execute("delete from contract where position <= {last}") fails error.Error { .. }
      }
    }

    expect admin().get("/chains/1").int_at("contracts.size") == 3
  })
}

test "the database keeps a party to one place in a chain" {
  with_jasmine(() => {
    expect admin().post("/parties", party("Newcomer", 1)).int_at("id") == 5
    expect not is_saved("update chain set owner_id = 3")
    expect not is_saved("update contract set charterer_id = 1 where position = 2")
    expect not is_saved("update contract set charterer_id = 2 where position = 2")
    for charterer_id in [1, 5] {
      expect (charterer_id == 5) == is_saved("""
        insert into contract values (1, 3, {charterer_id}, 30, 30, 0, false, '\{}', '\{}')
        """)
    }

    // One ship's owner may charter another.
    expect admin().post("/chains", plain_chain("Tulip", [2, 1])).status() == 201
    expect is_saved("update chain set owner_id = 3 where id = 2")
  })
}

test "two writes at once can't make a party both the owner and a charterer" {
  with_jasmine(() => {
    expect admin().post("/parties", party("Newcomer", 1)).int_at("id") == 5
    saved = simulate(only: [], () => tasks.map_index(2, i => {
      if i == 0 { return is_saved("update chain set owner_id = 5") }
      is_saved("update contract set charterer_id = 5 where position = 2")
    }))

    expect saved[0] != saved[1]
    chain = admin().get("/chains/1")
    expect [chain.int_at("owner.id") == 5, chain.int_at("contracts.2.charterer.id") == 5] == saved
  })
}

test "the database keeps a maximum in range" {
  with_example(() => {
    expect not is_saved("update contract set maximum = 0")
    expect not is_saved("update contract set maximum = 1000000000000.01")
    expect is_saved("update contract set maximum = 0.01")
  })
}

// ## Claims

test "the database keeps a claim's claimant in its chain" {
  with_jasmine_claim(() => {
    expect not is_saved("update claim set claimant_id = 1")
    expect not is_saved("update claim set chain_id = 2")
    expect not is_saved("delete from contract where position = 2")
    expect not is_saved("delete from chain")
    expect is_saved("update claim set claimant_id = 3")
    expect is_saved("delete from contract where position = 2")
  })
}

test "the database keeps a filed claim's chain and claimant" {
  with_filing(() => {
    expect not is_saved("update claim set claimant_id = 2")
    expect not is_saved("update claim set chain_id = 2, filed_on = '2026-12-23'")
    expect is_saved("update claim set claimant_id = 2, filed_on = null")
    expect is_saved("update claim set chain_id = 2, filed_on = '2026-12-23'")
  })
}

// ## Deliveries

test "the database keeps a claim's deliveries unbroken and in order of date" {
  with_delivery(() => {
    expect not is_saved(
      "insert into delivery values (1, 1, 3, '2027-01-04', 1, 2, 1, '2027-01-09')"
    )
    expect not is_saved(
      "insert into delivery values (2, 2, 4, '2027-01-04', 2, 2, 1, '2027-01-08')"
    )
    expect not is_saved("update delivery set delivered_on = '2027-01-03'")
    expect not is_saved("update claim set filed_on = null")
    expect not is_saved("update claim set filed_on = '2027-01-10' where id = 2")
    expect is_saved("insert into delivery values (2, 2, 4, '2027-01-04', 2, 2, 1, '2027-01-09')")
    expect not is_saved("update delivery set delivered_on = '2027-01-10' where step = 1")
    expect not is_saved("delete from delivery where step = 1")
    expect is_saved("delete from delivery where step = 2")
  })
}

test "the database keeps each delivery between the companies that it was made by and to" {
  with_delivery(() => {
    expect admin().post("/parties", party("Keppel", 1)).int_at("id") == 5
    expect admin().post("/chains", plain_chain("Tulip", [1, 3, 2, 4])).int_at("id") == 3
    expect not is_saved("update claim set claimant_id = 3 where id = 2")
    expect not is_saved("update claim set chain_id = 3 where id = 2")
    for position in [0, 1] {
      expect not is_saved(
        "update contract set charterer_id = 5 where chain_id = 2 and position = {position}"
      )
    }

    expect is_saved("update chain set owner_id = 5 where id = 2")
    expect not is_saved(
      "insert into delivery values (2, 2, 4, '2027-01-04', 2, 2, 1, '2027-01-09')"
    )
    expect not is_saved(
      "insert into delivery values (2, 2, 4, '2027-01-04', 2, 3, 5, '2027-01-09')"
    )
    expect is_saved("insert into delivery values (2, 2, 4, '2027-01-04', 2, 2, 5, '2027-01-09')")
    expect not is_saved(
      "insert into delivery values (2, 2, 4, '2027-01-04', 3, 5, 1, '2027-01-09')"
    )
    expect not is_saved("update chain set owner_id = 1 where id = 2")
  })
}
