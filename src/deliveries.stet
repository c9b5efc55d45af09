// The days on which the charterers above a claimant passed its claim on. They're kept in order,
// from the lowest company up, and none is missing.
import error
import json { Json }
import time { Date }
import server/db { Tx }
import server/http
import server/row_ids { Id }
import server/verbs { Verbs }
import ./access { Claims, Member, Parties }
import ./calendar { today_in_singapore }
import ./chains
import ./claims { ClaimView }
import ./refusals { bad_field }

pub fn add_routes(edit router: http.Router<access.Bearer>) {
  router.change("PUT /claims/:id/deliveries/:party_id", record_delivery)
  router.change("DELETE /claims/:id/deliveries/:party_id", remove_delivery)
}

data NewDelivery is Json { delivered_on: Date }

// Transactions are serializable, so the days and the chain can't change between check and write.
fn record_delivery(
  member: Member,
  edit tx: Tx,
  id: Id<Claims>,
  party_id: Id<Parties>,
  new: NewDelivery,
) -> ClaimView {
  saved = claims.load(member, edit tx, id)
  chain = chains.load(member, edit tx, saved.details.chain_id)
  start = saved.position_in(chain)
  own = chain.position_of(party_id) else fail not_above()
  if own >= start { fail not_above() }
  if new.delivered_on > today_in_singapore() {
    fail bad_field("delivered_on", "can't be after today")
  }

  // Its number is its index among the claim's handovers. The table calls that `step`.
  number = start - own
  check_order(claims.load_handovers(member, edit tx, saved), number, new.delivered_on)
  tx.execute("""
    insert into {access.deliveries(member)}
      (claim_id, chain_id, claimant_id, filed_on, step, sender_id, receiver_id, delivered_on)
    values ({saved.id}, {chain.id}, {saved.details.claimant_id}, {saved.details.filed_on},
      {number}, {party_id}, {chain.party_above(own).id}, {new.delivered_on})
    on conflict (claim_id, step) do update set delivered_on = excluded.delivered_on
    """)
  claims.load_view(member, edit tx, saved)
}

fn not_above() -> error.Error {
  bad_field("party_id", "isn't a charterer above the claimant")
}

// Refuses a delivery unless its day can go at `handovers[number]`.
fn check_order(handovers: [Date], number: Size, day: Date) {
  require number >= 1

  if number > handovers.size {
    fail out_of_order("record the filing and each delivery below first")
  }

  if day < handovers[number - 1] {
    fail out_of_order("that's before the company received the claim")
  }

  if handovers.get(number + 1) is some(next) and next < day {
    fail out_of_order("that's after the company above passed the claim on")
  }
}

fn remove_delivery(member: Member, edit tx: Tx, id: Id<Claims>, party_id: Id<Parties>) {
  senders = tx.all<Id<Parties>>(
    "select sender_id from {access.deliveries(member)} where claim_id = {id} order by step"
  )
  if not senders.has(party_id) { fail error.not_found() }
  if senders.last() != party_id { fail out_of_order("remove each delivery above it first") }
  tx.must_change("""
    delete from {access.deliveries(member)} where claim_id = {id} and sender_id = {party_id}
    """)
}

fn out_of_order(take reason: error.Sentence) -> error.Error {
  error.conflict(reason, code: "out_of_order")
}
