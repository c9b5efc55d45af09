import keys { KeyChecks }
import server/scenarios
import ./api {
  admin, column, correct_chain, expect_conflict, expect_refusal, in_any_order, party, plain_chain,
  sign_up,
}
import ./main { test_keys, with_server, with_upgraded_server }
import ./ships { add_jasmine_parties, jasmine, with_example, with_jasmine }

with scenarios, Keys, KeyChecks = test_keys()

fn party_names() -> List<Text> {
  listed = admin().get("/parties")
  List.filled_by(listed.int_at("items.size"), at => listed.text_at("items.{at}.name"))
}

test "the team shares its parties, and can correct or remove one" {
  with_server(() => {
    (ann, bo) = (sign_up("ann"), sign_up("bo"))
    id = ann.post("/parties", party("Straits", 3)).int_at("id")
    expect bo.put("/parties/{id}", party("Straits Bulk", 4)).status() == 200
    expect ann.get("/parties").json_at("items")
      == `[{"id":1,"name":"Straits Bulk","forwarding_days":4}]`
    expect bo.delete("/parties/{id}").status() == 204
    expect bo.put("/parties/{id}", party("Straits", 4)).status() == 404
  })
}

test "a party needs a name of its own, and a forwarding time in range" {
  with_server(() => {
    for name in ["Straits", "Merlion"] { _ = admin().post("/parties", party(name, 3)) }
    expect admin().post("/parties", party("Straits", 1)).status() == 409
    expect admin().put("/parties/2", party("Straits", 1)).status() == 409
    expect_refusal(admin().post("/parties", party("", 1)), "name")
    for days in [-1, 91] {
      expect_refusal(admin().post("/parties", party("Keppel", days)), "forwarding_days")
    }
  })
}

test "a party can only be removed once no chain has it" {
  with_jasmine(() => {
    for id in [1, 4] { expect admin().delete("/parties/{id}").status() == 409 }
    expect correct_chain(1, [1, 3, 2]).int_at("contracts.0.charterer.id") == 3
    expect admin().delete("/parties/4").status() == 204
    expect admin().delete("/chains/1").status() == 204
    expect admin().delete("/parties/1").status() == 204
    expect admin().get("/chains/1").status() == 404
    expect admin().put("/chains/1", plain_chain("Tulip", [2, 3])).status() == 404
  })
}

// ## Names

test "a company can't be recorded again in another case or with spaces, nor with a blank name" {
  with_example(() => {
    expect_conflict(admin().post("/parties", party("straits ", 1)), "name_taken")
    expect_refusal(admin().post("/parties", party(" ", 1)), "name")
    expect_conflict(admin().put("/parties/3", party("PACIFIC", 2)), "name_taken")
    expect admin().put("/parties/3", party(" MERLION ", 2)).text_at("name") == "MERLION"
    expect party_names() == ["Pacific", "Straits", "MERLION"]
  })
}

test "a name that's pasted with other white space is a twin, or blank" {
  with_example(() => {
    expect admin().post("/parties", party("Kallang", 1)).int_at("id") == 4
    for name in ["Straits\u{a0}", "straits\t", "Straits\n", "\u{3000}Straits"] {
      expect_conflict(admin().post("/parties", party(name, 1)), "name_taken")
      expect_conflict(admin().put("/parties/4", party(name, 1)), "name_taken")
    }

    for name in ["\t", "\u{a0} "] {
      expect_refusal(admin().post("/parties", party(name, 1)), "name")
    }

    expect admin().post("/parties", party("\tLion  City\u{a0}", 1)).status() == 201
    for name in ["Lion City", "lion\u{a0}city"] {
      expect_conflict(admin().post("/parties", party(name, 1)), "name_taken")
    }

    expect admin().post("/parties", party("LionCity", 1)).status() == 201
    expect party_names()[3..] == ["Kallang", "Lion  City", "LionCity"]
  })
}

test "a name's outer spaces don't count toward its limit, and a ship's are kept" {
  with_jasmine(() => {
    longest = "船".repeat(200)
    expect admin().post("/parties", party(" {longest} ", 1)).text_at("name") == longest
    expect_refusal(admin().post("/parties", party("{longest}s", 1)), "name")
    expect admin().put("/chains/1", jasmine.replace("Jasmine", " Jasmine ")).text_at("ship")
      == " Jasmine "
  })
}

// Every character that Unicode calls white space.
pub fn every_white_space() -> List<Char> {
  var found = List<Char>()
  for code in 0..=0xffff {
    if Char.of(u32(code)) is some(c) and c.is_space() { found.push(c) }
  }

  expect found.size == 25
  found
}

test "any white space comes off a name's ends, and a run of it inside counts as one space" {
  with_server(() => {
    expect admin().post("/parties", party("Lion City", 1)).int_at("id") == 1
    expect admin().post("/parties", party("Keppel", 1)).int_at("id") == 2
    for c in every_white_space() {
      expect_refusal(admin().post("/parties", party("{c}", 1)), "name")
      for twin in ["{c}Lion City{c}", "lion{c}city", "Lion{c} {c}City"] {
        expect_conflict(admin().post("/parties", party(twin, 1)), "name_taken")
      }

      longest = "{"船".repeat(197)}{c}{c}船"
      expect admin().put("/parties/2", party("{c} {longest} {c}", 1)).text_at("name") == longest
      expect_refusal(admin().put("/parties/2", party("s{longest}", 1)), "name")
    }
  })
}

test "of two people who give parties the same name at once, only one does" {
  with_server(() => {
    add_jasmine_parties()
    names = ["Lion City", each("Lion City", "lion city ", "Lion\u{a0}City")]
    renames = each(0..3)
    replies = in_any_order(2, i => {
      if i < renames { return admin().put("/parties/{i + 1}", party(names[i], 1)) }
      admin().post("/parties", party(names[i], 1))
    })

    expect party_names().count(name => name.lower_ascii().starts_with("lion")) == 1
    expect_conflict(replies[if replies[0].status() < 300 { 1 } else { 0 }], "name_taken")
  })
}

// ## Names that older builds saved

test "twins and blank names that an older build saved stay, and can be given a forwarding time" {
  older: Sql =
    "insert into party (name, forwarding_days) values ('Straits', 3), ('straits ', 3), (' ', 3)"
  with_upgraded_server(:before_name_rules, older, () => {
    names: List<Text> = ["Straits", "straits ", " "]
    expect party_names() == names
    for at, name in names {
      expect admin().put("/parties/{at + 1}", party(name, 4)).status() == 200
      expect admin().get("/parties").int_at("items.{at}.forwarding_days") == 4
    }

    expect_conflict(admin().post("/parties", party("STRAITS", 1)), "name_taken")
    expect_conflict(admin().put("/parties/2", party("straits", 1)), "name_taken")
    expect party_names() == names

    // The twin that's left still holds the name.
    expect admin().delete("/parties/1").status() == 204
    expect_conflict(admin().post("/parties", party("Straits", 1)), "name_taken")
  })
}

test "twins that an older build didn't see as twins stay, and so do their claims" {
  older: Sql = """
    insert into party (name, forwarding_days)
    values ('Pacific', 0), ('Straits', 3), ('Straits' || chr(160), 1), ('Merlion' || chr(9), 2);
    with added as (insert into chain (ship, owner_id) values ('Orchid', 1))
    insert into contract select 1, n, n + 2, 30, 30, 0, false, '\{}', '\{}' from generate_series(0, 2) n;
    insert into claim (chain_id, claimant_id, kind, cause, amount, incident_on, filed_on)
    values (1, 4, 'fuel', 'off_spec', 100, '2027-02-22', '2027-02-22')
    """
  with_upgraded_server(:before_white_space_rules, older, () => {
    names: List<Text> = ["Pacific", "Straits", "Straits\u{a0}", "Merlion\t"]
    expect party_names() == names
    expect column(admin().get("/claims/1"), "arrives_on")
      == ["2027-02-22", "2027-02-23", "2027-02-26"]
    for at, name in names {
      expect admin().put("/parties/{at + 1}", party(name, 4)).int_at("forwarding_days") == 4
    }

    expect_conflict(admin().put("/parties/3", party("Straits\t", 4)), "name_taken")
    expect party_names() == names[..3] + ["Merlion"]
  })
}

// ## A plain model of names

// Names with the same `company` are twins. Only the case of A to Z, outer white space and the kind
// and length of an inner run of it don't count.
table Spelling   | typed: Str        | saved: Str       | company: Int {
  plain          | "Kai Li"          | "Kai Li"         | 1
  lower          | "kai li "         | "kai li"         | 1
  upper          | "  KAI LI"        | "KAI LI"         | 1
  inner_spaces   | "Kai  Li "        | "Kai  Li"        | 1
  pasted         | "\tKai\u{a0}Li\n" | "Kai\u{a0}Li"    | 1
  joined         | "KaiLi\u{3000}"   | "KaiLi"          | 2
  accented       | "Éa"              | "Éa"             | 3
  accented_upper | " ÉA"             | "ÉA"             | 3
  accented_lower | "éa"              | "éa"             | 4
  zero_width     | "Kai Li\u{200b}"  | "Kai Li\u{200b}" | 5
  marked         | "\u{feff}"        | "\u{feff}"       | 6
  one_space      | " "               | ""               | 0
  two_spaces     | "  "              | ""               | 0
  tab            | "\t"              | ""               | 0
}

// It adds a party, or else saves the one at that place in the list.
data DrawnParty { at: DrawnPlace?, name: Spelling }
type DrawnPlace = Int where 0 <= it <= 6
type DrawnParties = List<DrawnParty> where it.size <= 10
data ModelParty { id: Int, name: Text, company: Int }

test "whatever is added or renamed, no party gains a twin or a blank name" (saves: DrawnParties) {
  older: Sql = """
    insert into party (name, forwarding_days)
    values ('Kai Li', 1), ('kai li ', 1), (' ', 1), (' ÉA', 1), ('Kai  Li ', 1), (chr(9), 1)
    """
  with_upgraded_server(:before_name_rules, older, () => {
    var model = List<ModelParty>()
    for at, name in [Spelling.plain, :lower, :one_space, :accented_upper, :inner_spaces, :tab] {
      model.push(ModelParty { id: at + 1, name: name.typed, company: name.company })
    }

    for DrawnParty { at, name } in saves {
      own = if at is some(place) { model.get(place) } else { none }
      body = party(name.typed, 4)
      reply = if own is some(known) {
        admin().put("/parties/{known.id}", body)
      } else {
        admin().post("/parties", body)
      }

      has_twin = model.any(other => other.company == name.company and other.id != own?.id)
      if name.saved != "" and not has_twin {
        saved = ModelParty { id: reply.int_at("id"), name: name.saved, company: name.company }
        model = (model.filter(other => other.id != own?.id) + [saved]).sorted_by(other => other.id)
      } else if own is some(known) and known.name == name.typed {
        expect reply.int_at("forwarding_days") == 4
      } else if name.saved == "" {
        expect_refusal(reply, "name")
      } else {
        expect_conflict(reply, "name_taken")
      }

      expect party_names() == model.map(known => known.name)
    }
  })
}
