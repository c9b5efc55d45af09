// The claims that someone still has to pass on, with the most urgent first.
import error
import sql { Row }
import tasks
import time { Date }
import server/db { Page, PageRequest, Tx }
import server/http
import server/owned
import server/row_ids { Id }
import server/verbs { Verbs }
import ./access { Claims, Member, Parties }
import ./calendar { Calendar, Day, today_in_singapore }
import ./chains
import ./claims { Claim, ClaimView }
import ./holidays
import ./next_step { NextStep, Status }

pub fn add_routes(edit router: http.Router<access.Bearer>) { router.query("GET /due", list_due) }

data Filter is http.Query { status: Status? = none, party_id: Id<Parties>? = none }

fn Filter.keeps(self, step: NextStep) -> Bool {
  has_status = if @status is some(status) { step.status == status } else { step.status != :missed }
  has_status and (@party_id is none or @party_id == step.from.id)
}

// A page would put nulls last, so a claim with no `due_on` is sorted by a day before any incident.
const no_due_day: Day = 0

data Due { id: Id<Claims>, day: Day }
data Listed is Row { due_day: Day, saved: Claim }

// Next steps aren't stored, so that they follow every correction. They're worked out for all
// claims, and the database only sorts and pages them.
fn list_due(
  member: Member,
  edit tx: Tx,
  filter: Filter,
  paging: owned.Wanted<50>,
) -> Page<ClaimView> {
  // The day is read once, so that no claim is shown with another status than it was listed for.
  (public_holidays, today) = (holidays.load(member, edit tx), today_in_singapore())
  found = find_due(member, edit tx, filter, public_holidays.calendar, today)
  (ids, days) = (found.map(due => due.id), found.map(due => due.day))
  rows: sql.Rows<Listed> = """
    select due_day, claim.* from {access.claims(member)}
    join unnest({ids}::bigint[], {days}::bigint[]) as due (claim_id, due_day) on claim_id = claim.id
    """
  page = tx.page<Listed>(rows, "due_day, id", paging.page())
  saved = page.items.map(listed => listed.saved)
  Page { items: claims.load_views(member, edit tx, saved, public_holidays, today), next: page.next }
}

// Each claim in a batch may have a chain of its own, and the largest takes about 200 KB.
const batch_size = 100

fn find_due(
  member: Member,
  edit tx: Tx,
  filter: Filter,
  calendar: Calendar,
  today: Date,
) -> List<Due> {
  var found = List<Due>(), after: Text? = none
  loop {
    batch = tx.page<Claim>(access.claims(member), "chain_id, id", PageRequest {
      after,
      limit: batch_size,
    })

    loaded = chains.find_all(member, edit tx, batch.items.map(saved => saved.details.chain_id))
    handovers = claims.load_all_handovers(member, edit tx, batch.items)
    for at, saved in batch.items {
      chain = loaded.get(saved.details.chain_id) else panic("a foreign key keeps a claim's chain")
      step = saved.next_step(chain, calendar, handovers[at], today)
      if step is some(open) and filter.keeps(open) {
        found.push(Due {
          id: saved.id,
          day: open.due_on.map(date => date.day_number()) else no_due_day,
        })
      }

      if not tasks.yield_now() {
        fail error.unavailable("there wasn't time to read every claim")
      }
    }

    after = batch.next else return found
  }
}
