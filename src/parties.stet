// The companies in the chains, and the working days that each needs to forward a claim.
import error
import json { Json }
import sql { Row }
import server/db { Page, Tx }
import server/http { Created }
import server/owned
import server/row_ids { Id }
import server/verbs { Verbs }
import ./access { Member, Parties }
import ./schedule { ForwardingDays }

pub fn add_routes(edit router: http.Router<access.Bearer>) {
  router.query("GET /parties", list_parties)
  router.change("POST /parties", add_party)
  router.change("PUT /parties/:id", replace_party)
  router.change("DELETE /parties/:id", remove_party)
}

pub type Name = Text where 1 <= it.char_count() <= 200

pub data Party is Json, Row { id: Id<Parties>, name: Name, forwarding_days: ForwardingDays }
data NewParty is Json { name: Name, forwarding_days: ForwardingDays }

// How a report names a party.
pub data Mention is Json { id: Id<Parties>, name: Name }

pub fn Party.mention(self) -> Mention { Mention { id: @id, name: @name } }

pub spec fn Mention.names(self, party: Party) -> Bool { @id == party.id and @name == party.name }

fn list_parties(member: Member, edit tx: Tx, paging: owned.Wanted<100>) -> Page<Party> {
  tx.page<Party>(access.parties(member), "id", paging.page())
}

fn add_party(member: Member, edit tx: Tx, new: NewParty) -> Created<Party> {
  added = tx.execute_one<Party>("""
    insert into {access.parties(member)} (name, forwarding_days)
    values ({new.name}, {new.forwarding_days})
    on conflict (name) do nothing returning *
    """)
  Created(added else fail error.conflict("another party has that name", code: "name_taken"))
}

// If another party has the name, the unique key makes the reply a 409.
fn replace_party(member: Member, edit tx: Tx, id: Id<Parties>, new: NewParty) -> Party {
  error.found(tx.execute_one<Party>("""
    update {access.parties(member)} set name = {new.name}, forwarding_days = {new.forwarding_days}
    where id = {id} returning *
    """))
}

// If the party is in a chain, a foreign key makes the reply a 409.
fn remove_party(member: Member, edit tx: Tx, id: Id<Parties>) {
  tx.must_change("delete from {access.parties(member)} where id = {id}")
}
