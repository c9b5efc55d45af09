// The companies in the chains, and the working days that each needs to forward a claim.
import json { Json }
import sql { Row }
import server/db { Page, Tx }
import server/http
import server/owned
import server/verbs { Verbs }
import ./access { Member }
import ./schedule { ForwardingDays }

pub fn add_routes(edit router: http.Router<Text>) { router.read("GET /parties", list_parties) }

pub type Name = Text where 1 <= it.char_count() <= 200

pub data Party is Json, Row { id: Int, name: Name, forwarding_days: ForwardingDays }

fn list_parties(member: Member, paging: owned.Wanted<100>) -> Page<Party> {
  db.page<Party>(access.parties(member), "id", paging.page())
}
