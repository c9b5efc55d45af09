// The days on which the charterers above a claimant passed its claim on. They're kept in order,
// from the lowest company up, and none is missing.
import error
import sql { Row }
import time { Date }
import server/db { Tx }
import server/row_ids { Id }
import ./access { Chains, Claims, Member, Parties }
import ./calendar { today }
import ./chains
import ./claims { Claim, Details }
import ./refusals { bad_field }

data Delivery is Row { claim_id: Id<Claims>, delivered_on: Date }

// Returns the recorded days of each of these claims: its filing, and then each delivery.
pub fn load_all(member: Member, edit tx: Tx, saved: [Claim]) -> List<List<Date>> {
  ids = saved.map(each => each.id)
  found = tx.all<Delivery>("""
    select claim_id, delivered_on from {access.deliveries(member)}
    where claim_id in ({ids}) order by claim_id, step
    """)

  var later = Map<Id<Claims>, List<Date>>()
  for row in found { later.get_or_insert(row.claim_id, []).push(row.delivered_on) }
  saved.map(each => {
    var days = List<Date>()
    if each.details.filed_on is some(filed_on) { days.push(filed_on) }
    if later.get(each.id) is some(delivered) { days.extend(delivered) }
    days
  })
}

pub fn load(member: Member, edit tx: Tx, saved: Claim) -> List<Date> {
  load_all(member, edit tx, [saved])[0]
}

// Transactions are serializable, so the days and the chain can't change between check and write.
pub fn record(member: Member, edit tx: Tx, saved: Claim, sender_id: Id<Parties>, day: Date) {
  chain = chains.load(member, edit tx, saved.details.chain_id)
  start = saved.position_in(chain)
  own = chain.position_of(sender_id) else fail not_above()
  if own >= start { fail not_above() }
  if day > today() { fail bad_field("delivered_on", "can't be after today") }

  step = start - own
  check_order(load(member, edit tx, saved), step, day)
  tx.execute("""
    insert into {access.deliveries(member)}
      (claim_id, chain_id, claimant_id, filed_on, step, sender_id, receiver_id, delivered_on)
    values ({saved.id}, {chain.id}, {saved.details.claimant_id}, {saved.details.filed_on},
      {step}, {sender_id}, {chain.party_above(own).id}, {day})
    on conflict (claim_id, step) do update set delivered_on = excluded.delivered_on
    """)
}

fn not_above() -> error.Error {
  bad_field("party_id", "isn't a charterer above the claimant")
}

// `days` starts with the filing, and `day` is to go at the index `step`.
fn check_order(days: [Date], step: Size, day: Date) {
  require step >= 1

  if step > days.size {
    fail out_of_order("record the filing and each delivery below first")
  }

  if day < days[step - 1] {
    fail out_of_order("that's before the company received the claim")
  }

  if days.get(step + 1) is some(next) and next < day {
    fail out_of_order("that's after the company above passed the claim on")
  }
}

pub fn remove(member: Member, edit tx: Tx, claim_id: Id<Claims>, sender_id: Id<Parties>) {
  senders = tx.all<Id<Parties>>(
    "select sender_id from {access.deliveries(member)} where claim_id = {claim_id} order by step"
  )
  if not senders.has(sender_id) { fail error.not_found() }
  if senders.last() != sender_id { fail out_of_order("remove each delivery above it first") }
  tx.must_change("""
    delete from {access.deliveries(member)} where claim_id = {claim_id} and sender_id = {sender_id}
    """)
}

fn out_of_order(take reason: error.Sentence) -> error.Error {
  error.conflict(reason, code: "out_of_order")
}

// Refuses a correction to a claim that would cut it off from its deliveries.
pub fn check_claim(member: Member, edit tx: Tx, saved: Claim, new: Details) {
  first = load(member, edit tx, saved).get(1) else return
  if new.chain_id != saved.details.chain_id or new.claimant_id != saved.details.claimant_id {
    fail has_deliveries("a claim that has deliveries can't change its chain or claimant")
  }

  if not (new.filed_on is some(filed_on) and filed_on <= first) {
    fail has_deliveries("filed_on can't be cleared, or be after the first delivery")
  }
}

data Handover is Row {
  claimant_id: Id<Parties>,
  step: Int,
  sender_id: Id<Parties>,
  receiver_id: Id<Parties>,
}

// Refuses a correction to a chain unless each delivery's two companies stay just as far above its
// claimant. `party_ids` are the corrected chain's, from the owner down.
pub fn check_chain(member: Member, edit tx: Tx, id: Id<Chains>, party_ids: [Id<Parties>]) {
  handovers = tx.all<Handover>("""
    select distinct claimant_id, step, sender_id, receiver_id
    from {access.deliveries(member)} where chain_id = {id}
    """)
  if not handovers.all(handover => handover.fits(party_ids)) {
    fail has_deliveries("that changes the companies that a claim has been delivered through")
  }
}

fn Handover.fits(self, party_ids: [Id<Parties>]) -> Bool {
  party_ids.find(@claimant_id) is some(start)
    and party_ids.get(start - @step) == @sender_id
    and party_ids.get(start - @step - 1) == @receiver_id
}

fn has_deliveries(take reason: error.Sentence) -> error.Error {
  error.conflict(reason, code: "has_deliveries")
}
