// Breakdown and fuel claims, each raised by one charterer in a chain.
import error
import format { Flat }
import json { Json }
import sql { Row }
import time { Date }
import server/db { Page, Tx }
import server/http { Created }
import server/owned
import server/row
import server/row_ids { Id }
import server/verbs { Verbs }
import ./access { Chains, Claims, Member, Parties }
import ./calendar { Calendar, today_in_singapore }
import ./chains { Chain }
import ./holidays { PublicHolidays, Year }
import ./next_step { NextStep }
import ./refusals { bad_field }
import ./report { Report }
import ./terms { Cause, ClaimAmount, Kind, Loss }

// The route that corrects a claim is in src/corrections.stet.
pub fn add_routes(edit router: http.Router<access.Bearer>) {
  router.query("GET /claims", list_claims)
  router.query("GET /claims/:id", show_claim)
  router.change("POST /claims", add_claim)
  router.change("DELETE /claims/:id", remove_claim)
}

pub data Details is Row {
  chain_id: Id<Chains>,
  claimant_id: Id<Parties>,
  kind: Kind,
  cause: Cause,
  amount: ClaimAmount,
  incident_on: Date,
  filed_on: Date? = none,
}

pub Details is Json { writes_null = true }

fn Details.loss(self) -> Loss {
  Loss { kind: @kind, cause: @cause, amount: @amount, incident_on: @incident_on }
}

pub data Claim is Row { id: Id<Claims>, details: Details }

// The position of the claimant's own contract.
pub fn Claim.position_in(self, chain: Chain) -> Int {
  claim chain.position_of(@details.claimant_id) == result

  chain.position_of(@details.claimant_id) else panic("a foreign key keeps it in its chain")
}

pub data ClaimView {
  id: Id<Claims>,
  details: Flat<Details>,
  report: Flat<Report>,
  next_step: NextStep?,
}

pub ClaimView is Json { writes_null = true }
pub ClaimView is row_ids.Searchable { skip details }

// A report is worked out each time, so it follows any correction to a chain, a party or a holiday.
// A claim that hasn't been filed is assessed as if it were filed today.
fn Claim.view(
  self,
  chain: Chain,
  public_holidays: PublicHolidays,
  handovers: [Date],
  today: Date,
  if_filed_on: Date? = none,
) -> ClaimView {
  // The report starts at the claimant's own contract, and is about the loss that's shown beside it.
  claim result.id == @id and result.details.value == @details
  claim result.report.value.contracts[0].from.id == @details.claimant_id
  claim chain.position_of(@details.claimant_id) is some(start)
    and result.report.value == report.of(
      chain,
      start,
      public_holidays,
      Loss {
        kind: @details.kind,
        cause: @details.cause,
        amount: @details.amount,
        incident_on: @details.incident_on,
      },
      arrivals_to_assume(handovers, today, if_filed_on),
      handovers,
    )

  // The next step follows the handovers, whatever filing is supposed.
  claim chain.position_of(@details.claimant_id) is some(start)
    and result.next_step
      == next_step.of(chain, start, public_holidays.calendar, @details.loss(), handovers, today)

  (position, loss) = (@position_in(chain), @details.loss())
  assumed_arrivals = arrivals_to_assume(handovers, today, if_filed_on)
  ClaimView {
    id: @id,
    details: Flat(@details),
    report: Flat(report.of(chain, position, public_holidays, loss, assumed_arrivals, handovers)),
    next_step: @next_step(chain, public_holidays.calendar, handovers, today),
  }
}

pub fn Claim.next_step(
  self,
  chain: Chain,
  calendar: Calendar,
  handovers: [Date],
  today: Date,
) -> NextStep? {
  next_step.of(chain, @position_in(chain), calendar, @details.loss(), handovers, today)
}

fn arrivals_to_assume(handovers: [Date], today: Date, if_filed_on: Date?) -> List<Date> {
  claim match if_filed_on {
    some(supposed) => result == [supposed]
    none => if handovers.size == 0 { result == [today] } else { result == handovers }
  }

  if if_filed_on is some(supposed) { return [supposed] }
  if handovers.is_empty() { [today] } else { copy handovers }
}

pub fn load(member: Member, edit tx: Tx, id: Id<Claims>) -> Claim {
  error.found(tx.find<Claim>(access.claims(member), id))
}

data Delivery is Row { claim_id: Id<Claims>, delivered_on: Date }

// A claim's handovers are the days on which it's recorded as moving up by one company: its filing,
// and then each delivery.
pub fn load_handovers(member: Member, edit tx: Tx, saved: Claim) -> List<Date> {
  load_all_handovers(member, edit tx, [saved])[0]
}

pub fn load_all_handovers(member: Member, edit tx: Tx, saved: [Claim]) -> List<List<Date>> {
  ids = saved.map(each => each.id)
  found = tx.all<Delivery>("""
    select claim_id, delivered_on from {access.deliveries(member)}
    where claim_id in ({ids}) order by claim_id, step
    """)

  var later = Map<Id<Claims>, List<Date>>()
  for row in found { later.get_or_insert(row.claim_id, []).push(row.delivered_on) }
  saved.map(each => {
    var days = List<Date>()
    if each.details.filed_on is some(filed_on) { days.push(filed_on) }
    if later.get(each.id) is some(delivered) { days.extend(delivered) }
    days
  })
}

pub fn load_view(
  member: Member,
  edit tx: Tx,
  saved: Claim,
  if_filed_on: Date? = none,
) -> ClaimView {
  chain = chains.load(member, edit tx, saved.details.chain_id)
  handovers = load_handovers(member, edit tx, saved)
  saved.view(chain, holidays.load(member, edit tx), handovers, today_in_singapore(), if_filed_on)
}

pub fn load_views(
  member: Member,
  edit tx: Tx,
  listed: [Claim],
  public_holidays: PublicHolidays,
  today: Date,
) -> List<ClaimView> {
  handovers = load_all_handovers(member, edit tx, listed)
  var views = List<ClaimView>()
  for at, saved in listed {
    chain = chains.load(member, edit tx, saved.details.chain_id)
    views.push(saved.view(chain, public_holidays, handovers[at], today))
  }

  views
}

data Filter is http.Query { chain_id: Id<Chains>? = none, is_filed: Bool? = none }

fn list_claims(
  member: Member,
  edit tx: Tx,
  filter: Filter,
  paging: owned.Wanted<50>,
) -> Page<ClaimView> {
  var rows = access.claims(member)
  if filter.chain_id is some(chain_id) { rows = rows.where("chain_id = {chain_id}") }
  if filter.is_filed is some(is_filed) {
    rows = rows.where(if is_filed { "filed_on is not null" } else { "filed_on is null" })
  }

  page = tx.page<Claim>(rows, "id", paging.page())
  public_holidays = holidays.load(member, edit tx)
  Page {
    items: load_views(member, edit tx, page.items, public_holidays, today_in_singapore()),
    next: page.next,
  }
}

data WhatIf is http.Query { if_filed_on: Date? = none }

fn show_claim(member: Member, edit tx: Tx, id: Id<Claims>, what_if: WhatIf) -> ClaimView {
  saved = load(member, edit tx, id)
  if what_if.if_filed_on is some(date)
      and (date < saved.details.incident_on or Year.of(date.year) is none) {
    fail bad_field("if_filed_on", "must be from the day of the incident to the year 2099")
  }

  load_view(member, edit tx, saved, what_if.if_filed_on)
}

fn add_claim(member: Member, edit tx: Tx, new: Details) -> Created<ClaimView> {
  check_details(member, edit tx, new)
  added = row.required(tx.execute_one<Claim>("""
    insert into {access.claims(member)}
      (chain_id, claimant_id, kind, cause, amount, incident_on, filed_on)
    values ({new.chain_id}, {new.claimant_id}, {new.kind}, {new.cause}, {new.amount},
      {new.incident_on}, {new.filed_on})
    returning *
    """))
  Created(load_view(member, edit tx, added))
}

fn remove_claim(member: Member, edit tx: Tx, id: Id<Claims>) {
  tx.must_change("delete from {access.claims(member)} where id = {id}")
}

pub fn check_details(member: Member, edit tx: Tx, details: Details) {
  today = today_in_singapore()

  // A mistyped year in the future would make every deadline look further off than it is.
  if details.incident_on > today or Year.of(details.incident_on.year) is none {
    fail bad_field("incident_on", "must be from the year 2000 to today")
  }

  if details.filed_on is some(filed_on) and not (details.incident_on <= filed_on <= today) {
    fail bad_field("filed_on", "must be from the day of the incident to today")
  }

  chain =
    chains.find(member, edit tx, details.chain_id) else fail bad_field("chain_id", "isn't a chain")
  if chain.position_of(details.claimant_id) is none {
    fail bad_field("claimant_id", "isn't a charterer in that chain")
  }
}
