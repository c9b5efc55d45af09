// The companies in the chains, and the working days that each needs to forward a claim.
import error
import json { Json }
import sql { Row }
import unicode
import server/db { Page, Tx }
import server/http { Created }
import server/owned
import server/row
import server/row_ids { Id }
import server/verbs { Verbs }
import ./access { Member, Parties }
import ./refusals { bad_field }
import ./schedule { ForwardingDays }

pub fn add_routes(edit router: http.Router<access.Bearer>) {
  router.query("GET /parties", list_parties)
  router.change("POST /parties", add_party)
  router.change("PUT /parties/:id", replace_party)
  router.change("DELETE /parties/:id", remove_party)
}

// `name_to_save` has the other rules, which a name that an older build saved may break.
pub type PartyName = Text where 1 <= it.char_count() <= 200

pub data Party is Json, Row { id: Id<Parties>, name: PartyName, forwarding_days: ForwardingDays }
data NewParty is Json { name: TypedName, forwarding_days: ForwardingDays }

// Outer white space isn't saved, so it doesn't count toward the limit.
type TypedName = Text
  where not it.is_empty() and unicode.trim(it).char_count() <= 200, "must have 1 to 200 characters"

// How a report names a party.
pub data Mention is Json { id: Id<Parties>, name: PartyName }

pub fn Party.mention(self) -> Mention { Mention { id: @id, name: @name } }

pub spec fn Mention.names(self, party: Party) -> Bool { @id == party.id and @name == party.name }

fn list_parties(member: Member, edit tx: Tx, paging: owned.Wanted<100>) -> Page<Party> {
  tx.page<Party>(access.parties(member), "id", paging.page())
}

fn add_party(member: Member, edit tx: Tx, new: NewParty) -> Created<Party> {
  name = name_to_save(member, edit tx, new.name, none)
  Created(row.required(write_party(edit tx, """
    insert into {access.parties(member)} (name, forwarding_days)
    values ({name}, {new.forwarding_days}) returning *
    """)))
}

fn replace_party(member: Member, edit tx: Tx, id: Id<Parties>, new: NewParty) -> Party {
  saved = error.found(tx.find<Party>(access.parties(member), id))
  name = name_to_save(member, edit tx, new.name, saved)
  error.found(write_party(edit tx, """
    update {access.parties(member)} set name = {name}, forwarding_days = {new.forwarding_days}
    where id = {id} returning *
    """))
}

// If two people take twin names at once, one transaction is run again, and then finds the twin. But
// if the names are exactly the same, the unique index may refuse the second write before that.
fn write_party(edit tx: Tx, statement: sql.Statement<sql.Returning<Party>>) -> Party? {
  tx.execute_one<Party>(statement) catch error.Error { cause: :duplicate(_), .. } {
    fail name_taken()
  }
}

// If the party is in a chain, a foreign key makes the reply a 409.
fn remove_party(member: Member, edit tx: Tx, id: Id<Parties>) {
  tx.must_change("delete from {access.parties(member)} where id = {id}")
}

// ## Names

// `saved` is the party that's to have the name, unless it's a new one.
fn name_to_save(member: Member, edit tx: Tx, typed: TypedName, saved: Party?) -> PartyName {
  // A free name comes first, so that an old name loses its outer white space whenever it can.
  trimmed = PartyName.of(unicode.trim(typed))
  if trimmed is some(name) and not has_twin(member, edit tx, name, saved?.id) { return name }

  // Older builds allowed twins and blank names. A party that has one may keep it, exactly as it is,
  // so that its forwarding time can still be corrected.
  if saved is some(party) and party.name == typed { return party.name }

  fail if trimmed is none { bad_field("name", "can't be blank") } else { name_taken() }
}

// A run of Unicode's white space. Postgres only uses the index party_by_name_key if this comes to
// just the same text as its pattern, and isn't sent as a value. A statement can't have SQL's
// escapes.
const white_space: Sql = """
  '[' || chr(9) || '-' || chr(13) || ' ' || chr(133)
    || '\u{a0}\u{1680}\u{2000}-\u{200a}\u{2028}\u{2029}\u{202f}\u{205f}\u{3000}]+'
  """

// Whether another party's name is the same, apart from the case of A to Z, white space at its ends,
// and the kind and length of each run inside. `name` has already been trimmed.
fn has_twin(member: Member, edit tx: Tx, name: PartyName, own_id: Id<Parties>?) -> Bool {
  // With the collation "C", only A to Z have a lower case, whatever the database's locale is.
  twin = tx.one<Id<Parties>>("""
    select id from {access.parties(member)}
    where lower(btrim(regexp_replace(name, {white_space}, ' ', 'g')) collate "C")
        = lower(regexp_replace({name}, {white_space}, ' ', 'g') collate "C")
      and id is distinct from {own_id}
    limit 1
    """)
  twin is not none
}

fn name_taken() -> error.Error {
  error.conflict("another party has that name", code: "name_taken")
}
