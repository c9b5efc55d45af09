// While a claim stays filed, no correction changes who filed it or who received it.
import error
import sql { Row }
import server/db { Tx }
import server/row_ids { Id }
import ./access { Member, Parties }
import ./chains { Chain }
import ./claims { Details }

pub fn check_claim(saved: Details, new: Details) {
  if saved.filed_on is none or new.filed_on is none { return }
  if new.chain_id != saved.chain_id or new.claimant_id != saved.claimant_id {
    fail is_filed("a claim that's filed can't change its chain or claimant")
  }
}

data Claimant is Row { id: Id<Parties>, has_filed: Bool }

// `party_ids` are the corrected chain's, from the owner down. Transactions are serializable, so no
// claim can be filed between this check and the write.
pub fn check_chain(member: Member, edit tx: Tx, saved: Chain, party_ids: [Id<Parties>]) {
  var moved = List<Id<Parties>>()
  for position, contract in saved.contracts {
    if above(party_ids, contract.charterer.id) != saved.party_above(position).id {
      moved.push(contract.charterer.id)
    }
  }

  // A correction that moves nobody reads no claims, so it doesn't conflict with writes to them.
  if moved.is_empty() { return }
  claimants = tx.all<Claimant>("""
    select claimant_id as id, bool_or(filed_on is not null) as has_filed
    from {access.claims(member)}
    where chain_id = {saved.id} and claimant_id in ({moved}) group by claimant_id
    """)

  // A foreign key refuses to take any claimant out of its chain, and that refusal comes first.
  if claimants.any(claimant => above(party_ids, claimant.id) is none) { return }
  if claimants.any(claimant => claimant.has_filed) {
    fail is_filed("that changes the company that a claim was filed with")
  }
}

// It's none if the party isn't one of the charterers.
fn above(party_ids: [Id<Parties>], id: Id<Parties>) -> Id<Parties>? {
  at = try party_ids.find(id)
  party_ids.get(at - 1)
}

fn is_filed(take reason: error.Sentence) -> error.Error { error.conflict(reason, code: "is_filed") }
