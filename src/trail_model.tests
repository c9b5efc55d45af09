// A plain model of deliveries and what's due. It keeps each claim's trail of companies and days,
// and finds `due_on` by trying every day. A day is a date in March 2027, which begins on a Monday.
// The 5th is a holiday, and today is the 12th.
import json
import keys { KeyChecks }
import server/scenarios { day, move_clock }
import ./api {
  admin, column, deliver, due_ids, expect_conflict, expect_refusal, file_claim, set_holidays,
  step_of, undeliver,
}
import ./main { test_keys, with_server }
import ./ships { add_jasmine_parties, engine_claim }

with scenarios, Keys, KeyChecks = test_keys()

const model_today = 12
const model_forwarding_days = [0, 9, 2, 3, 7]  // by id, as in `add_jasmine_parties`

type DrawnParty = Int where 1 <= it <= 4
type DrawnDate = Int where 1 <= it <= 13
type DrawnClaim = Int where 0 <= it <= 1
type DrawnWait = Int where 0 <= it <= 4
type DrawnMaximum = Int where 1 <= it <= 4

data DrawnTerms {
  days: Int where 6 <= it <= 24,
  deductible: Int where 0 <= it <= 2,
  maximum: DrawnMaximum?,
}

// A chain's parties, from the owner down. Each has both of the claimants, which are 3 and 4.
type DrawnOrder = Int where 0 <= it <= 4
const orders: List<List<Int>> = [[1, 2, 3, 4], [2, 3, 4], [2, 1, 3, 4], [1, 3, 2, 4], [1, 2, 4, 3]]

type TrailAction =
  | pass_on(DrawnClaim, DrawnWait)
  | record(DrawnClaim, DrawnParty, DrawnDate)
  | remove(DrawnClaim, DrawnParty)
  | refile(DrawnClaim, DrawnDate?)
  | swap_claimant(DrawnClaim)
  | reorder(DrawnOrder)

type TrailActions = List<TrailAction> where it.size <= 12

// `days` starts with the filing. The incident is on the 1st, and the claim is for 4.00.
data ModelClaim { claimant: Int, days: List<Int> = [] }

// `terms` has each party's contract with the company above it, by id less one.
data Trails { terms: [DrawnTerms; 4], order: List<Int>, claims: List<ModelClaim> }

fn in_march(n: Int) -> Text { "2027-03-{n.zero_pad(2)}" }

fn Trails.chain(self, order: [Int]) -> Text {
  contracts = order[1..].map(id => {
    DrawnTerms { days, deductible, maximum } = @terms[id - 1]
    """
      \{"charterer_id": {id}, "terms": \{"deadline_days": \{"breakdown": {days}, "fuel": 0},
        "minimum": {deductible}, "minimum_is_deductible": true, "maximum": {json.encode(maximum)}}}
      """
  })

  "\{\"ship\": \"Tulip\", \"owner_id\": {order[0]}, \"contracts\": [{contracts.join(", ")}]}"
}

// The companies from the claimant up to the owner.
fn ModelClaim.way_up(self, order: [Int]) -> List<Int> {
  order[..(order.find(@claimant) else panic("each order has it")) + 1].reversed()
}

fn Trails.meets_deadlines(self, senders: [Int], first_day: Int) -> Bool {
  var n = first_day
  for at, id in senders {
    if at > 0 {
      for waited in 0..=model_forwarding_days[id] {
        if waited > 0 { n += 1 }
        while n == 5 or n % 7 is 6 | 0 { n += 1 }
      }
    }

    if n > 1 + @terms[id - 1].days { return false }
  }

  true
}

data ModelStep { id: Int, holder: Int, amount: Int, due_on: Int?, deadline: Int, status: Text }

fn Trails.next_step(self, at: Int) -> ModelStep? {
  (days, way) = (@claims[at].days, @claims[at].way_up(@order))
  if days.size == way.size - 1 { return none }
  var amount = 4
  for number, n in days {
    if n > 1 + @terms[way[number] - 1].days { return none }
    amount -= @terms[way[number] - 1].deductible
    if @terms[way[number] - 1].maximum is some(most) { amount = min(amount, most) }
  }

  holder = way[days.size]
  if amount <= @terms[holder - 1].deductible { return none }
  var due_on: Int? = none
  for n in (days.last() else 1)..=31 {
    if @meets_deadlines(way[days.size..way.size - 1], n) { due_on = n }
  }

  deadline = 1 + @terms[holder - 1].days
  is_in_time = @meets_deadlines(way[days.size..way.size - 1], model_today)
  status = if is_in_time { "in_time" } else if model_today <= deadline { "late" } else { "missed" }
  ModelStep { id: at + 1, holder, amount, due_on, deadline, status }
}

// Sends the action to the server, checks the reply, and does the same to the model.
fn Trails.apply(edit self, action: TrailAction) {
  match action {
    :pass_on(at, wait) => {
      n = min((@claims[at].days.last() else 1) + wait, model_today)
      if @claims[at].days.is_empty() { return @apply(:refile(at, n)) }
      @apply(:record(at, @claims[at].way_up(@order)[@claims[at].days.size], n))
    }
    :record(at, id, n) => {
      (reply, way) = (deliver(at + 1, id, in_march(n)), @claims[at].way_up(@order))
      number = way.find(id) else 0
      if number == 0 or number == way.size - 1 { return expect_refusal(reply, "party_id") }
      if n > model_today { return expect_refusal(reply, "delivered_on") }
      var days = @claims[at].days
      if number > days.size { return expect_conflict(reply, "out_of_order") }
      if number == days.size { days.push(n) } else { days[number] = n }
      if not days.is_sorted() { return expect_conflict(reply, "out_of_order") }
      expect reply.status() == 200
      @claims[at].days = days
    }
    :remove(at, id) => {
      (reply, number) = (undeliver(at + 1, id), @claims[at].way_up(@order).find(id) else 0)
      is_recorded = 0 < number < @claims[at].days.size
      if number < @claims[at].days.size - 1 and is_recorded {
        return expect_conflict(reply, "out_of_order")
      }

      expect reply.status() == if is_recorded { 204 } else { 404 }
      if is_recorded { @claims[at].days.truncate(number) }
    }
    :refile(at, none) => {
      reply = admin().patch("/claims/{at + 1}", `{"filed_on": null}`)
      if @claims[at].days.size > 1 { return expect_conflict(reply, "has_deliveries") }
      @claims[at].days.clear()
    }
    :refile(at, some(n)) => {
      reply = file_claim(at + 1, in_march(n))
      if n > model_today { return expect_refusal(reply, "filed_on") }
      var days = @claims[at].days
      if days.is_empty() { days.push(n) } else { days[0] = n }
      if not days.is_sorted() { return expect_conflict(reply, "has_deliveries") }
      @claims[at].days = days
    }
    :swap_claimant(at) => {
      other = 7 - @claims[at].claimant
      reply = admin().patch("/claims/{at + 1}", "\{\"claimant_id\": {other}}")
      if @claims[at].days.size > 1 { return expect_conflict(reply, "has_deliveries") }
      if @claims[at].days.size == 1 { return expect_conflict(reply, "is_filed") }
      @claims[at].claimant = other
    }
    :reorder(n) => {
      reply = admin().put("/chains/1", @chain(orders[n]))
      for own in @claims {
        reached = own.days.size + 1
        if own.days.size > 1
            and own.way_up(orders[n]).first_items(reached) != own.way_up(@order)[..reached] {
          return expect_conflict(reply, "has_deliveries")
        }
      }

      for own in @claims {
        if own.days.size == 1 and own.way_up(orders[n])[1] != own.way_up(@order)[1] {
          return expect_conflict(reply, "is_filed")
        }
      }

      expect reply.status() == 200
      @order = orders[n]
    }
  }
}

fn Trails.expect_shown(self) {
  names = ["", "Owner", "Head", "Middle", "Shipper"]
  var steps = List<ModelStep>()
  for at, own in @claims {
    shown = admin().get("/claims/{at + 1}")
    expect column(shown, "delivered_on") == List.filled_by(
      own.way_up(@order).size - 1,
      i => own.days.get(i).map(n => in_march(n)) else "null",
    )
    step = @next_step(at)
    expected = step.map(next => {
      due_on = next.due_on.map(n => in_march(n)) else "null"
      "{names[next.holder]} {next.amount}.00 {due_on} {in_march(next.deadline)} {next.status}"
    })

    expect step_of(shown) == (expected else "null")
    if step is some(next) { steps.push(next) }
  }

  steps.sort_by(step => (step.due_on else 0, step.id))
  expect due_ids("limit=1") == steps.filter(step => step.status != "missed").map(step => step.id)
  for status in ["in_time", "late", "missed"] {
    expect due_ids("status={status}")
      == steps.filter(step => step.status == status).map(step => step.id)
  }
}

test "whatever is delivered or corrected, claims and what's due agree with the plain model" (
  drawn: [DrawnTerms; 4],
  actions: TrailActions,
) {
  set_time_limit(5m)
  with_server(() => {
    move_clock(day * (model_today - 1))
    add_jasmine_parties()
    _ = set_holidays(2027, [in_march(5)])
    var model = Trails {
      terms: drawn,
      order: orders[0],
      claims: List.filled(2, ModelClaim { claimant: 4 }),
    }

    expect admin().post("/chains", model.chain(model.order)).status() == 201
    for _ in 0..2 {
      _ = admin().post("/claims", engine_claim.replace("12000.50", "4"))
    }

    // The first claim starts with a delivery, so that most runs have one to disturb.
    opening: List<TrailAction> = [:pass_on(0, 1), :pass_on(0, 2)]
    for action in opening + actions {
      model.apply(action)
      model.expect_shown()
    }
  })
}
