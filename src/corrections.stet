// Corrections to a chain or a claim. Neither may change where a claim has been, which is with its
// claimant and each company that it's been filed with or delivered to.
//
// Each route puts together the corrected record, compares it with the saved one, and only then
// writes it. Transactions are serializable, so no claim can be filed or delivered in between. A
// request gets the first of these refusals that applies:
//
// 1. 400 or 404, if it's wrong in itself or there's nothing to correct.
// 2. `has_deliveries`, if it would cut a claim off from its deliveries.
// 3. A 409 with no code, if it would take a claimant out of its chain.
// 4. `is_filed`, if it would change who filed a claim or who received it.
import error
import sql { Row }
import server/db { Tx }
import server/http
import server/row_ids { Id }
import server/verbs { Verbs }
import ./access { Chains, Claims, Member, Parties }
import ./chains { Chain, NewChain }
import ./claims { Claim, ClaimView, Details }

pub fn add_routes(edit router: http.Router<access.Bearer>) {
  router.change("PUT /chains/:id", replace_chain)
  router.change("PATCH /claims/:id", change_claim)
}

// ## Chains

fn replace_chain(member: Member, edit tx: Tx, id: Id<Chains>, new: NewChain) -> Chain {
  corrected = new.as_chain(id, chains.load_parties(member, edit tx, new))
  saved = chains.load(member, edit tx, id)
  check_chain(member, edit tx, saved, corrected)
  chains.save(member, edit tx, id, new)
  corrected
}

data Claimant is Row { id: Id<Parties>, has_filed: Bool }

fn check_chain(member: Member, edit tx: Tx, saved: Chain, corrected: Chain) {
  // A correction that moves nobody reads no claims, so it doesn't conflict with writes to them.
  moved = moved_charterers(saved, corrected)
  if moved.is_empty() { return }

  // A claim that has deliveries was handed up by its claimant, and then by each sender.
  cut_off = tx.one<Id<Claims>>("""
    select claim_id from {access.deliveries(member)}
    where chain_id = {saved.id} and (claimant_id in ({moved}) or sender_id in ({moved})) limit 1
    """)
  if cut_off is not none {
    fail has_deliveries("that changes the companies that a claim has been delivered through")
  }

  claimants = tx.all<Claimant>("""
    select claimant_id as id, bool_or(filed_on is not null) as has_filed
    from {access.claims(member)}
    where chain_id = {saved.id} and claimant_id in ({moved}) group by claimant_id
    """)
  if claimants.any(claimant => corrected.position_of(claimant.id) is none) {
    fail loses_claimant(corrected)
  }

  if claimants.any(claimant => claimant.has_filed) {
    fail is_filed("that changes the company that a claim was filed with")
  }
}

// The charterers that would have another company directly above them, or be charterers no longer.
fn moved_charterers(saved: Chain, corrected: Chain) -> List<Id<Parties>> {
  saved.contracts
    .map(contract => contract.charterer.id)
    .filter(id => id_above(saved, id) != id_above(corrected, id))
}

fn id_above(chain: Chain, charterer_id: Id<Parties>) -> Id<Parties>? {
  chain.party_above(try chain.position_of(charterer_id)).id
}

// ## Claims

fn change_claim(
  member: Member,
  edit tx: Tx,
  id: Id<Claims>,
  patch: http.Patch<Details>,
) -> ClaimView {
  saved = claims.load(member, edit tx, id)
  corrected = Claim { id, details: patch.applied_to(saved.details) }
  claims.check_details(member, edit tx, corrected.details)
  check_claim(member, edit tx, saved, corrected)
  tx.save(access.claims(member), saved, corrected)
  claims.load_view(member, edit tx, corrected)
}

// A claimant that isn't in the claim's chain is wrong in itself, so it has had its 400 by now.
fn check_claim(member: Member, edit tx: Tx, saved: Claim, corrected: Claim) {
  (was, now) = (saved.details, corrected.details)
  is_moved = now.chain_id != was.chain_id or now.claimant_id != was.claimant_id

  if claims.load_handovers(member, edit tx, saved).get(1) is some(first_delivery) {
    if is_moved {
      fail has_deliveries("a claim that has deliveries can't change its chain or claimant")
    }

    if not (now.filed_on is some(filed_on) and filed_on <= first_delivery) {
      fail has_deliveries("filed_on can't be cleared, or be after the first delivery")
    }
  }

  if is_moved and was.filed_on is not none and now.filed_on is not none {
    fail is_filed("a claim that's filed can't change its chain or claimant")
  }
}

// ## Refusals

fn has_deliveries(take reason: error.Sentence) -> error.Error {
  error.conflict(reason, code: "has_deliveries")
}

// This is the answer that saving the chain would get from the database, whose foreign key keeps the
// same rule. It would first refuse a NUL in the ship's name, which Postgres can't store.
fn loses_claimant(corrected: Chain) -> error.Error {
  if corrected.ship.has('\0') { return error.bad_request("a value is invalid") }
  error.conflict("a link to another record doesn't allow this change")
}

fn is_filed(take reason: error.Sentence) -> error.Error { error.conflict(reason, code: "is_filed") }
