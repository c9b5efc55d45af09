// A ship's chain of charters, from its owner down to the last company that rents it.
import error
import json { Json }
import sql { Row }
import server/db { Page, Tx }
import server/http { Created }
import server/owned
import server/row
import server/row_ids { Id }
import server/verbs { Verbs }
import ./access { Chains, Member, Parties }
import ./parties { Party }
import ./refusals { bad_field }
import ./schedule { Link }
import ./terms { Terms }

// The route that corrects a chain is in src/corrections.stet.
pub fn add_routes(edit router: http.Router<access.Bearer>) {
  router.query("GET /chains", list_chains)
  router.query("GET /chains/:id", load)
  router.change("POST /chains", add_chain)
  router.change("DELETE /chains/:id", remove_chain)
}

// It's saved and searched for just as it's typed, and any number of chains may have the same one.
pub type ShipName = Text where 1 <= it.char_count() <= 200

// The first contract is with the owner, and each of the others is with the charterer before it.
pub data Chain is Json { id: Id<Chains>, ship: ShipName, owner: Party, contracts: List<Contract> }
pub data Contract is Json, Row { charterer: Party, terms: Terms }
pub Contract is row_ids.Searchable { skip terms }

pub fn Chain.position_of(self, charterer_id: Id<Parties>) -> Int? {
  claim match result {
    some(position) =>
      0 <= position < @contracts.size and @contracts[position].charterer.id == charterer_id
    none => every contract in @contracts { contract.charterer.id != charterer_id }
  }

  @contracts.find_where(contract => contract.charterer.id == charterer_id)
}

// The company that rents the ship out under the contract at this position.
pub fn Chain.party_above(self, position: Size) -> Party {
  if position == 0 { @owner } else { @contracts[position - 1].charterer }
}

pub fn Contract.link(self) -> Link {
  Link { forwarding_days: @charterer.forwarding_days, terms: @terms }
}

// The way from the contract at this position up to the owner.
pub fn Chain.links_from(self, position: Size) -> List<Link> {
  require position < @contracts.size
  claim result.size == position + 1
  claim every at, link in result {
    link.terms == @contracts[position - at].terms
      and link.forwarding_days == @contracts[position - at].charterer.forwarding_days
  }

  @contracts[..position + 1].reversed().map(contract => contract.link())
}

pub data NewChain is Json {
  ship: ShipName,
  owner_id: Id<Parties>,
  contracts: List<NewContract> where 1 <= it.size <= 30,
}

pub data NewContract is Json, Row { charterer_id: Id<Parties>, terms: Terms }

// The chain as it reads once it's saved. `named` has its parties, as `load_parties` returns them.
pub fn NewChain.as_chain(self, id: Id<Chains>, named: [Party]) -> Chain {
  require named.size == @contracts.size + 1

  contracts = List.filled_by(@contracts.size, at => Contract {
    charterer: named[at + 1],
    terms: @contracts[at].terms,
  })

  Chain { id, ship: @ship, owner: named[0], contracts }
}

data ChainRow is Json, Row { id: Id<Chains>, ship: ShipName, owner_id: Id<Parties> }
data ContractRow is Row { chain_id: Id<Chains>, position: Int, contract: NewContract }

data Filter is http.Query { ship: ShipName? = none }

fn list_chains(
  member: Member,
  edit tx: Tx,
  filter: Filter,
  paging: owned.Wanted<100>,
) -> Page<ChainRow> {
  var rows = access.chains(member)
  if filter.ship is some(ship) { rows = rows.where("ship = {ship}") }
  tx.page<ChainRow>(rows, "id", paging.page())
}

pub fn find(member: Member, edit tx: Tx, id: Id<Chains>) -> Chain? {
  var found = find_all(member, edit tx, [id])
  found.swap_remove(id)
}

data OwnedShip is Row { chain_id: Id<Chains>, ship: ShipName, owner: Party }
data ChainContract is Row { chain_id: Id<Chains>, contract: Contract }

pub fn find_all(member: Member, edit tx: Tx, ids: [Id<Chains>]) -> Map<Id<Chains>, Chain> {
  ships = tx.all<OwnedShip>("""
    select chain.id as chain_id, ship, party.*
    from {access.chains(member)} join {access.parties(member)} on party.id = owner_id
    where chain.id in ({ids})
    """)
  contracts = tx.all<ChainContract>("""
    select party.*, contract.*
    from {access.contracts(member)} join {access.parties(member)} on party.id = charterer_id
    where chain_id in ({ids}) order by chain_id, position
    """)

  var found = Map<Id<Chains>, Chain>()
  for OwnedShip { chain_id, ship, owner } in take ships {
    found[chain_id] = Chain { id: chain_id, ship, owner, contracts: [] }
  }

  for ChainContract { chain_id, contract } in take contracts {
    edit chain = found.get(chain_id) else panic("a foreign key keeps a contract's chain")
    chain.contracts.push(contract)
  }

  found
}

pub fn load(member: Member, edit tx: Tx, id: Id<Chains>) -> Chain {
  error.found(find(member, edit tx, id))
}

fn add_chain(member: Member, edit tx: Tx, new: NewChain) -> Created<Chain> {
  named = load_parties(member, edit tx, new)
  added = row.required(tx.execute_one<ChainRow>("""
    insert into {access.chains(member)} (ship, owner_id) values ({new.ship}, {new.owner_id})
    returning *
    """))
  add_contracts(member, edit tx, added.id, new.contracts)
  Created(new.as_chain(added.id, named))
}

// Replaces all of a chain that's already recorded.
pub fn save(member: Member, edit tx: Tx, id: Id<Chains>, new: NewChain) {
  tx.must_change("""
    update {access.chains(member)} set ship = {new.ship}, owner_id = {new.owner_id} where id = {id}
    """)
  tx.execute("delete from {access.contracts(member)} where chain_id = {id}")
  add_contracts(member, edit tx, id, new.contracts)
}

fn remove_chain(member: Member, edit tx: Tx, id: Id<Chains>) {
  if tx.one<Int>("select id from {access.claims(member)} where chain_id = {id} limit 1")
      is not none {
    fail error.conflict("a chain that has claims can't be deleted", code: "has_claims")
  }

  tx.must_change("delete from {access.chains(member)} where id = {id}")
}

fn add_contracts(member: Member, edit tx: Tx, chain_id: Id<Chains>, contracts: [NewContract]) {
  var rows = List<ContractRow>()
  for position, contract in contracts { rows.push(ContractRow { chain_id, position, contract }) }
  _ = tx.insert_all(access.contracts(member), rows)
}

// Returns the parties that a new chain names, from the owner down. It refuses one that's there
// twice, since it wouldn't be clear where its claims start.
pub fn load_parties(member: Member, edit tx: Tx, new: NewChain) -> List<Party> {
  ids = [new.owner_id] + new.contracts.map(contract => contract.charterer_id)
  found = tx.all<Party>("select * from {access.parties(member)} where id = any({ids})")
  var named = List<Party>()
  for at, id in ids {
    field: Text = if at == 0 { "owner_id" } else { "contracts[{at - 1}].charterer_id" }
    party = found.first_where(each => each.id == id) else fail bad_field(field, "isn't a party")
    if ids[..at].has(id) { fail bad_field(field, "is already in this chain") }
    named.push(party)
  }

  named
}
