// Starts the real server for a test, beside a database of its own, on a simulated network and
// clock. The clock starts on Monday 2027-03-01, just after 17:00 in Singapore.
//
// Each subject's tests are in the .tests file of that name. They share the requests in api.tests,
// and the records in ships.tests.
import json
import keys { FakeKeys }
import sql
import server/db { Schema }
import server/scenarios { day, move_clock }
import server/test_db
import ./api {
  admin, column, deliver, due_ids, expect_conflict, expect_refusal, file_claim, in_any_order,
  is_saved, set_holidays, shares, step_of, undeliver,
}
import ./ships {
  add_jasmine_parties, add_lotus_claim, engine_claim, example_report, lotus, merlion, straits,
  with_delivery, with_lotus,
}

with scenarios, Keys, KeyChecks = test_keys()

pub const admin_token: Str = "the admin's token for tests"

// The test database accepts any client, so its password is empty.
pub fn test_keys() -> FakeKeys {
  FakeKeys.with_keys([("DATABASE_URL", "".bytes), ("ADMIN_TOKEN", admin_token.bytes)])
}

pub fn with_server(scene: fn()) { test_db.run(main, database.Migrations.steps, scene) }

// The databases that older builds left, by how many of the migrations each had run. One build often
// brought several changes, so a database may have a name for each.
pub table OlderDatabase    | migrations_run: Size {
  before_admin_token_rule  | 9
  before_complete_years    | 10
  before_name_rules        | 10
  before_deliveries        | 15
  before_maximums          | 18
  before_token_issuers     | 19
  before_white_space_rules | 19
}

// Starts the server on an older database that has these rows, so that it has to upgrade it.
pub fn with_upgraded_server(from: OlderDatabase, rows: Sql, scene: fn()) {
  test_db.run(main, database.Migrations.steps[..from.migrations_run], inserts: [rows], scene)
}

// ## Next steps

test "a claim's next step is its claimant's, and then that of each company that receives it" {
  with_lotus(() => {
    expect admin().get("/claims/1").json_at("next_step")
      == `{"from":{"id":3,"name":"Merlion"},"to":{"id":2,"name":"Straits"},"amount":42000.50,`
        + `"deadline":"2027-01-30","due_on":"2026-12-23","status":"late"}`
    expect step_of(file_claim(1, "2026-12-22")) == "Straits 42000.50 2026-12-29 2026-12-29 missed"
    expect step_of(example_report()) == "Straits 42000.50 2026-12-29 2026-12-29 missed"
    expect step_of(deliver(1, straits, "2026-12-30")) == "null"
    expect step_of(example_report()) == "null"

    unfiled = admin().get("/claims/2")
    expect step_of(unfiled) == "Kallang 12000.00 2027-01-11 2027-01-30 in_time"
    expect unfiled.text_at("next_step.to.name") == "Merlion"
    expect step_of(admin().get("/claims/2?if_filed_on=2027-02-01")) == step_of(unfiled)
    expect step_of(file_claim(2, "2027-01-04")) == "Merlion 12000.00 2027-01-13 2027-01-20 in_time"
    passed_on = deliver(2, merlion, "2027-01-09")
    expect step_of(passed_on) == "Straits 12000.00 2027-01-18 2027-01-18 in_time"
    expect passed_on.text_at("next_step.to.name") == "Pacific"
    expect step_of(deliver(2, straits, "2027-01-09")) == "null"
  })
}

test "the next step follows a correction to the chain" {
  with_delivery(() => {
    before = admin().get("/claims/2").body
    expect admin().put("/chains/2", lotus.replace("48", "38")).status() == 200
    expect step_of(admin().get("/claims/2")) == "Straits 12000.00 null 2027-01-08 missed"
    expect admin().put("/chains/2", lotus).status() == 200
    expect admin().get("/claims/2").body == before
  })
}

test "a claim has a next step until it comes to the contract that excludes it" {
  with_lotus(() => {
    filed = file_claim(add_lotus_claim("crane", 8_000, "2026-12-01"), "2027-01-04")
    expect step_of(filed) == "Merlion 8000.00 2027-01-13 2027-01-20 in_time"
    held = deliver(3, merlion, "2027-01-05")
    expect step_of(held) == "null" and shares(held)[2] == "Straits 8000.00 excluded"
    expect shares(deliver(3, straits, "2027-01-06")) == shares(held)
  })
}

test "a holder that's quicker than its recorded time can save a claim that was shown as too late" {
  with_lotus(() => {
    filed = file_claim(add_lotus_claim("main_engine", 9_000, "2026-11-22"), "2027-01-08")
    expect column(filed, "outcome") == ["accepted", "too_late", "not_reached"]
    expect shares(filed)[1] == "Merlion 9000.00 too_late"
    expect step_of(filed) == "Merlion 9000.00 null 2027-01-11 late"
    expect step_of(deliver(3, merlion, "2027-01-08"))
      == "Straits 9000.00 2027-01-09 2027-01-09 in_time"
    expect shares(deliver(3, straits, "2027-01-09"))[2..]
      == ["Straits 5000.00 deductible", "Pacific 4000.00 owner"]
    expect admin().delete("/claims/3").status() == 204
  })
}

test "a status changes at midnight in Singapore, after due_on and after the deadline" {
  with_lotus(() => {
    _ = file_claim(2, "2027-01-04")
    move_clock(day * 4 + 6h)  // It's now 23:00 on 2027-01-13.
    for (time, status) in [(0h, "in_time"), (1h, "late"), (day * 7 - 1h, "late"), (1h, "missed")] {
      move_clock(time)
      expect admin().get("/claims/2").text_at("next_step.status") == status
    }
  })
}

// ## What's due

test "what's due has the claims that can still be passed on, by status or by holder" {
  with_lotus(() => {
    expect admin().get("/due").body == admin().get("/claims").body
    expect due_ids() == [1, 2] and due_ids("status=missed") == []
    expect due_ids("status=in_time") == [2] and due_ids("status=late") == [1]
    expect due_ids("party_id=3") == [1] and due_ids("party_id=9") == []
    expect due_ids("party_id=3&status=in_time") == []

    _ = file_claim(1, "2026-12-22")
    expect due_ids() == [2] and due_ids("status=missed") == [1]
    expect due_ids("party_id=2") == [] and due_ids("party_id=2&status=missed") == [1]
    _ = deliver(1, straits, "2026-12-30")
    expect due_ids() == [2] and due_ids("status=missed") == []
  })
}

test "nothing is due before there are any claims" {
  with_server(() => expect admin().get("/due").json_at("items") == "[]")
}

test "a claim that an older build filed is due, and can be delivered" {
  older: Sql = """
    insert into party (name, forwarding_days) values ('Pacific', 0), ('Straits', 3), ('Merlion', 2);
    with added as (insert into chain (ship, owner_id) values ('Orchid', 1))
    insert into contract select 1, n, n + 2, 30, 30, 0, false, '\{}', '\{}' from generate_series(0, 1) n;
    insert into claim (chain_id, claimant_id, kind, cause, amount, incident_on, filed_on)
    values (1, 3, 'fuel', 'off_spec', 100, '2027-02-22', '2027-02-23')
    """
  with_upgraded_server(:before_deliveries, older, () => {
    expect due_ids("party_id=2") == [1]
    expect column(deliver(1, straits, "2027-02-24"), "delivered_on") == ["2027-02-23", "2027-02-24"]
    expect due_ids() == []
  })
}

test "what's due refuses a bad status, holder or page" {
  with_lotus(() => {
    by_id = admin().get("/claims?limit=1").text_at("next")
    for query in ["status=soon", "party_id=x", "limit=0", "after=x", "after={by_id}"] {
      expect admin().get("/due?{query}").status() == 400
    }
  })
}

test "what's due is in order of due_on, with nulls first, and then of id" {
  with_delivery(() => {
    for incident_on in ["2026-12-01", "2026-11-22", "2026-12-01", "2026-11-22"] {
      _ = file_claim(add_lotus_claim("main_engine", 9_000, incident_on), "2027-01-08")
    }

    for limit in [1, 3, 50] { expect due_ids("limit={limit}") == [4, 6, 1, 3, 5, 2] }

    // Dealing with one page's claims doesn't make the next page skip any.
    after = admin().get("/due?limit=2").text_at("next")
    for id in [4, 6] { expect admin().delete("/claims/{id}").status() == 204 }
    expect admin().get("/due?after={after}").body == admin().get("/due").body
  })
}

test "what's due has each claim once, when there are more than it reads at a time" {
  with_lotus(() => {
    expect is_saved("""
      insert into claim (chain_id, claimant_id, kind, cause, amount, incident_on)
      select 1 + n % 2, 3, 'breakdown', 'main_engine', 9000, '2026-12-01' from generate_series(3, 230) n
      """)
    odd = List.filled_by(114, n => 3 + 2 * n)
    expect due_ids() == [1] + odd.map(id => id + 1) + [2] + odd
  })
}

test "a claim that's delivered while the list is read is listed once, for one holder" {
  with_lotus(() => {
    _ = file_claim(2, "2027-01-04")
    before = admin().get("/due?party_id=3").body
    replies = in_any_order(2, i => {
      if i == 0 { deliver(2, merlion, "2027-01-09") } else { admin().get("/due?party_id=3") }
    })

    after = admin().get("/due?party_id=3").body
    expect after != before and (replies[1].body == before or replies[1].body == after)
  })
}

// ## A plain model of deliveries and what's due

const model_today = 12
const model_forwarding_days = [0, 9, 2, 3, 7]  // by id, as in `add_jasmine_parties`

type DrawnParty = Int where 1 <= it <= 4
type DrawnDate = Int where 1 <= it <= 13
type DrawnClaim = Int where 0 <= it <= 1
type DrawnWait = Int where 0 <= it <= 4
type DrawnMaximum = Int where 1 <= it <= 4

data DrawnTerms {
  days: Int where 6 <= it <= 24,
  deductible: Int where 0 <= it <= 2,
  maximum: DrawnMaximum?,
}

// A chain's parties, from the owner down. Each has both of the claimants, which are 3 and 4.
type DrawnOrder = Int where 0 <= it <= 4
const orders: List<List<Int>> = [[1, 2, 3, 4], [2, 3, 4], [2, 1, 3, 4], [1, 3, 2, 4], [1, 2, 4, 3]]

type TrailAction =
  | pass_on(DrawnClaim, DrawnWait)
  | record(DrawnClaim, DrawnParty, DrawnDate)
  | remove(DrawnClaim, DrawnParty)
  | refile(DrawnClaim, DrawnDate?)
  | swap_claimant(DrawnClaim)
  | reorder(DrawnOrder)

type TrailActions = List<TrailAction> where it.size <= 12

// `days` starts with the filing. The incident is on the 1st, and the claim is for 4.00.
data ModelClaim { claimant: Int, days: List<Int> = [] }

// `terms` has each party's contract with the company above it, by id less one.
data Trails { terms: [DrawnTerms; 4], order: List<Int>, claims: List<ModelClaim> }

fn in_march(n: Int) -> Text { "2027-03-{n.zero_pad(2)}" }

fn Trails.chain(self, order: [Int]) -> Text {
  contracts = order[1..].map(id => {
    DrawnTerms { days, deductible, maximum } = @terms[id - 1]
    """
      \{"charterer_id": {id}, "terms": \{"deadline_days": \{"breakdown": {days}, "fuel": 0},
        "minimum": {deductible}, "minimum_is_deductible": true, "maximum": {json.encode(maximum)}}}
      """
  })

  "\{\"ship\": \"Tulip\", \"owner_id\": {order[0]}, \"contracts\": [{contracts.join(", ")}]}"
}

// The companies from the claimant up to the owner.
fn ModelClaim.way_up(self, order: [Int]) -> List<Int> {
  order[..(order.find(@claimant) else panic("each order has it")) + 1].reversed()
}

fn Trails.meets_deadlines(self, senders: [Int], first_day: Int) -> Bool {
  var n = first_day
  for at, id in senders {
    if at > 0 {
      for step in 0..=model_forwarding_days[id] {
        if step > 0 { n += 1 }
        while n == 5 or n % 7 is 6 | 0 { n += 1 }
      }
    }

    if n > 1 + @terms[id - 1].days { return false }
  }

  true
}

data ModelStep { id: Int, holder: Int, amount: Int, due_on: Int?, deadline: Int, status: Text }

fn Trails.next_step(self, at: Int) -> ModelStep? {
  (days, way) = (@claims[at].days, @claims[at].way_up(@order))
  if days.size == way.size - 1 { return none }
  var amount = 4
  for step, n in days {
    if n > 1 + @terms[way[step] - 1].days { return none }
    amount -= @terms[way[step] - 1].deductible
    if @terms[way[step] - 1].maximum is some(most) { amount = min(amount, most) }
  }

  holder = way[days.size]
  if amount <= @terms[holder - 1].deductible { return none }
  var due_on: Int? = none
  for n in (days.last() else 1)..=31 {
    if @meets_deadlines(way[days.size..way.size - 1], n) { due_on = n }
  }

  deadline = 1 + @terms[holder - 1].days
  is_in_time = @meets_deadlines(way[days.size..way.size - 1], model_today)
  status = if is_in_time { "in_time" } else if model_today <= deadline { "late" } else { "missed" }
  ModelStep { id: at + 1, holder, amount, due_on, deadline, status }
}

// Sends the action to the server, checks the reply, and does the same to the model.
fn Trails.apply(edit self, action: TrailAction) {
  match action {
    :pass_on(at, wait) => {
      n = min((@claims[at].days.last() else 1) + wait, model_today)
      if @claims[at].days.is_empty() { return @apply(:refile(at, n)) }
      @apply(:record(at, @claims[at].way_up(@order)[@claims[at].days.size], n))
    }
    :record(at, id, n) => {
      (reply, way) = (deliver(at + 1, id, in_march(n)), @claims[at].way_up(@order))
      step = way.find(id) else 0
      if step == 0 or step == way.size - 1 { return expect_refusal(reply, "party_id") }
      if n > model_today { return expect_refusal(reply, "delivered_on") }
      var days = @claims[at].days
      if step > days.size { return expect_conflict(reply, "out_of_order") }
      if step == days.size { days.push(n) } else { days[step] = n }
      if not days.is_sorted() { return expect_conflict(reply, "out_of_order") }
      expect reply.status() == 200
      @claims[at].days = days
    }
    :remove(at, id) => {
      (reply, step) = (undeliver(at + 1, id), @claims[at].way_up(@order).find(id) else 0)
      is_recorded = 0 < step < @claims[at].days.size
      if step < @claims[at].days.size - 1 and is_recorded {
        return expect_conflict(reply, "out_of_order")
      }

      expect reply.status() == if is_recorded { 204 } else { 404 }
      if is_recorded { @claims[at].days.truncate(step) }
    }
    :refile(at, none) => {
      reply = admin().patch("/claims/{at + 1}", `{"filed_on": null}`)
      if @claims[at].days.size > 1 { return expect_conflict(reply, "has_deliveries") }
      @claims[at].days.clear()
    }
    :refile(at, some(n)) => {
      reply = file_claim(at + 1, in_march(n))
      if n > model_today { return expect_refusal(reply, "filed_on") }
      var days = @claims[at].days
      if days.is_empty() { days.push(n) } else { days[0] = n }
      if not days.is_sorted() { return expect_conflict(reply, "has_deliveries") }
      @claims[at].days = days
    }
    :swap_claimant(at) => {
      other = 7 - @claims[at].claimant
      reply = admin().patch("/claims/{at + 1}", "\{\"claimant_id\": {other}}")
      if @claims[at].days.size > 1 { return expect_conflict(reply, "has_deliveries") }
      if @claims[at].days.size == 1 { return expect_conflict(reply, "is_filed") }
      @claims[at].claimant = other
    }
    :reorder(n) => {
      reply = admin().put("/chains/1", @chain(orders[n]))
      for own in @claims {
        reached = own.days.size + 1
        if own.days.size > 1
            and own.way_up(orders[n]).first_items(reached) != own.way_up(@order)[..reached] {
          return expect_conflict(reply, "has_deliveries")
        }
      }

      for own in @claims {
        if own.days.size == 1 and own.way_up(orders[n])[1] != own.way_up(@order)[1] {
          return expect_conflict(reply, "is_filed")
        }
      }

      expect reply.status() == 200
      @order = orders[n]
    }
  }
}

fn Trails.expect_shown(self) {
  names = ["", "Owner", "Head", "Middle", "Shipper"]
  var steps = List<ModelStep>()
  for at, own in @claims {
    shown = admin().get("/claims/{at + 1}")
    expect column(shown, "delivered_on") == List.filled_by(
      own.way_up(@order).size - 1,
      i => own.days.get(i).map(n => in_march(n)) else "null",
    )
    step = @next_step(at)
    expected = step.map(next => {
      due_on = next.due_on.map(n => in_march(n)) else "null"
      "{names[next.holder]} {next.amount}.00 {due_on} {in_march(next.deadline)} {next.status}"
    })

    expect step_of(shown) == (expected else "null")
    if step is some(next) { steps.push(next) }
  }

  steps.sort_by(step => (step.due_on else 0, step.id))
  expect due_ids("limit=1") == steps.filter(step => step.status != "missed").map(step => step.id)
  for status in ["in_time", "late", "missed"] {
    expect due_ids("status={status}")
      == steps.filter(step => step.status == status).map(step => step.id)
  }
}

test "whatever is delivered or corrected, claims and what's due agree with the plain model" (
  drawn: [DrawnTerms; 4],
  actions: TrailActions,
) {
  set_time_limit(5m)
  with_server(() => {
    move_clock(day * (model_today - 1))
    add_jasmine_parties()
    _ = set_holidays(2027, [in_march(5)])
    var model = Trails {
      terms: drawn,
      order: orders[0],
      claims: List.filled(2, ModelClaim { claimant: 4 }),
    }

    expect admin().post("/chains", model.chain(model.order)).status() == 201
    for _ in 0..2 {
      _ = admin().post("/claims", engine_claim.replace("12000.50", "4"))
    }

    // The first claim starts with a delivery, so that most runs have one to disturb.
    opening: List<TrailAction> = [:pass_on(0, 1), :pass_on(0, 2)]
    for action in opening + actions {
      model.apply(action)
      model.expect_shown()
    }
  })
}
