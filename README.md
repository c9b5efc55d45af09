# Ship Charter Chain Deadlines

An HTTP service on Postgres for a Singapore finance team. It follows a breakdown or fuel claim up a
ship's chain of charters, and gives the last safe day to file it, the contract at which it stops, and
how much each company is left holding. It records each company's delivery of the claim, and lists
what's due next. It also shows mismatched terms before there's any claim.

## Running it

Build it with `stet release`, which writes the program to out/. It needs a UTF8 database on Postgres
14 or later, and makes its own tables. It listens on 127.0.0.1:8080, unless you set HOST or PORT. To
reach it by a name, list that in HOSTS.

    export ADMIN_TOKEN=$(openssl rand -hex 16)
    DATABASE_URL=postgres://… out/main

To try it on a local development database, start it with `kit/bin/with-database out/main`.

## An example

Pacific owns the Orchid and rents it to Straits, who rents it on to Merlion.

    api() { curl -s "127.0.0.1:8080$1" -H "Authorization: Bearer $ADMIN_TOKEN" "${@:2}"; echo; }

    api /holidays/2026 -X PUT --json '{"days": ["2026-12-25"]}'
    api /parties --json '{"name": "Pacific", "forwarding_days": 0}'
    api /parties --json '{"name": "Straits", "forwarding_days": 3}'
    api /parties --json '{"name": "Merlion", "forwarding_days": 2}'
    api /chains --json '{"ship": "Orchid", "owner_id": 1, "contracts": [
      {"charterer_id": 2, "terms": {"deadline_days": {"breakdown": 28, "fuel": 14},
        "minimum": 5000, "minimum_is_deductible": true, "excluded_causes": ["crane"]}},
      {"charterer_id": 3, "terms": {"deadline_days": {"breakdown": 60, "fuel": 7}}}]}'
    api /claims --json '{"chain_id": 1, "claimant_id": 3, "kind": "breakdown",
      "cause": "main_engine", "amount": 42000.50, "incident_on": "2026-12-01"}'

    api '/claims/1?if_filed_on=2026-12-23'
    api '/claims/1?if_filed_on=2026-12-24'
    api /chains/1/gaps

Merlion's own contract gives it until January 30, but the `safe_date` is December 23, since Straits
needs three working days and has to reach Pacific by the 29th. Filed then, the claim leaves 5,000.00
with Straits and 37,000.50 with Pacific. Filed a day later, it leaves all 42,000.50 with Straits.
The report warns of 2026 and 2027, since nobody has said that their holidays are complete.

Merlion files on the 22nd, and Straits has until the 29th, but only passes the claim on a day later.

    api /claims/1 -X PATCH --json '{"filed_on": "2026-12-22"}'
    api '/due?status=missed'
    api /claims/1/deliveries/2 -X PUT --json '{"delivered_on": "2026-12-30"}'

## The API

Every route but /healthz takes a bearer token. Bodies are JSON, and a list gives `items` and a `next`
to pass as `?after=`. A POST that's repeated with the same `idempotency-key` header is only done once.
A key is one account's, and is kept for a day.

| Route | What it does |
|-|-|
| `POST /accounts`, `POST /accounts/:id/token` | Staff add a `name` with a `role` of `member` or `staff`, and issue its token, which ends the last one |
| `GET /accounts`, `DELETE /accounts/:id` | Staff list each account's `id`, `name`, `role` and `has_token`, and close any but the admin's. That keeps all that it recorded |
| `GET`, `PUT /holidays/:year` | A year's public holidays, as `days`, and whether that list `is_complete`. A save may have `removing` too |
| `GET`, `POST /parties`; `PUT`, `DELETE /parties/:id` | Companies, and the working days that each needs to forward a claim |
| `GET /chains?ship=`, `POST /chains`; `GET`, `PUT`, `DELETE /chains/:id` | Chains, with the owner's contract first. Deleting one that has any claim gets 409, with the code `has_claims` |
| `GET /chains/:id/gaps` | The companies that mismatched terms leave exposed |
| `GET /claims?chain_id=&is_filed=`, `POST /claims`; `GET /claims/:id?if_filed_on=`, `PATCH`, `DELETE /claims/:id` | Claims, each with its report. Set `filed_on` once one is filed |
| `PUT`, `DELETE /claims/:id/deliveries/:party_id` | The day, `delivered_on`, on which that company delivered the claim to the one above it. A save returns the claim |
| `GET /due?status=&party_id=` | The claims whose next step is `in_time` or `late`, or has the given status, or is that company's. They're in order of `due_on`, with nulls first, and then of id |
| `GET /healthz` | Only tells that the server is up, and not its database |

**A request for a token** that's repeated with the same key gets 409, with the code `already_done` and
no token, and changes nothing. Tokens are never stored, so if you lost the first reply, ask again with
a new key. A request with no key replaces the token every time.

**Closing an account** ends its token for good. It also ends every token that it issued, and every
token that was issued by using one of those, at any remove, even if one in between has been replaced.
The other accounts stay open, with `has_token` false until they're given new tokens. Replacing a token
ends only that one. **A token from a build that didn't record issuers has no known issuer,** so it
works until it's replaced or its own account is closed.

**A save of a year** lists all of its `days`. If it leaves out a recorded holiday, it gets 409 with a
message that names each such day, and changes nothing. To drop a holiday, list it in `removing`. A day
there that isn't recorded is ignored, so a save can be repeated, and a day in both lists gets 400.
A year is only complete if its latest save said `"is_complete": true`, which needs at least one holiday.
Its holidays count as days off either way.

**A party's name** is saved without white space at either end, and can't be blank. That's all that
Unicode calls white space, such as tabs and no-break spaces. Inside a name it's saved as typed, but any
run of it counts as one space. A name that's then the same as another party's, apart from the case of
A to Z, gets 409, with the code `name_taken`. **Other characters that look alike or don't show still
make a different name,** such as a Cyrillic `а` or a zero-width space.

**A contract's terms** need `deadline_days`, in calendar days after the incident. They may have a
`minimum`, `minimum_is_deductible`, `maximum`, `excluded_kinds` (`breakdown` or `fuel`) and
`excluded_causes`, which are your own codes, such as `main_engine`.

**A `maximum`** is the most that a contract pays on one claim, after any deductible. It's from 0.01 to
1,000,000,000,000.00. Null, or leaving it out, means no limit, even in a correction. A contract that
pays its maximum is still `accepted`, and only what it pays goes on up. If Straits's contract in the
example had one of 30,000, Pacific would be left with that, and Straits with 12,000.50.

**A filed claim** can't change its chain or claimant, except in the request that clears its
`filed_on` or sets it on an unfiled claim. Nor can a correction to its chain change the company
directly above its claimant. Those get 409, with the code `is_filed`.

**A delivery** is by a charterer above the claimant, on any day up to today, or else it gets 400. The
filing and each delivery below it come first, days never go backward up the chain, and only the
highest can be removed. Otherwise it's 409, with the code `out_of_order`. A claim that has deliveries
can't change its chain or claimant, or have `filed_on` cleared or moved past the first. Nor can its
chain change the companies from the claimant up to the last that received it. Those get 409, with the
code `has_deliveries`. Deleting a claim deletes its deliveries.

**A claim's report** is for its `filed_on`, or for today in Singapore if it hasn't been filed. It
follows the recorded deliveries, and estimates the rest from the last of them. With `if_filed_on`,
arrivals and outcomes ignore deliveries, but `delivered_on` and `next_step` don't change.

| Field | Meaning |
|-|-|
| `safe_date` | The last day of filing that meets every deadline up to the owner, or null if no day does |
| `contracts` | For each contract on the way up: its `deadline`, the day to `file_by` to meet that one deadline, the day that the claim `arrives_on`, the day that it was recorded as `delivered_on` or null, what's `claimed` and `paid`, and an `outcome` of `accepted`, `excluded`, `too_late`, `below_minimum` or `not_reached` |
| `left_with` | Each party's `amount`, and the `reason` for it. That's `over_maximum` if a maximum cut what it recovers, even where a deductible took part too |
| `years_without_holidays` | Years in the report that aren't complete. **Until they are, its dates may be too late** |
| `next_step` | What the holder has to do. That's the claimant until it files, and then the last company recorded as receiving the claim. It's null if the owner has the claim, a contract below stopped it, or the holder's would stop it even in time |

**A next step** is `from` the holder `to` the company above it, with the `amount` that it can claim
and their contract's `deadline`. That contract's maximum doesn't cut the amount. `due_on` is the last
day to deliver it and meet every deadline up to the owner, or null if no day since the holder got it
would do. Its `status` is `in_time` through `due_on`, else `late` through `deadline`, else `missed`.

**A chain's gaps** list, for each `exposed` company, the `excluded_kinds` and `excluded_causes` that
it has to accept but can't pass on, the `most_held` on one claim because of the minimum and the
maximum above it, and its `deadlines` that are `days_short` of the time it needs. Deadlines are
compared for an incident on each of the 366 days from today, and for each earlier one whose deadline
below hasn't passed. The worst is shown. Gaps have `years_without_holidays` too.

NOTES.md has the rules for counting days, and the limits.

## What's proved, and what's only tested

These are proved of the reports that the routes return, for every chain, calendar and claim.

They go by the recorded holidays. Until a company's delivery is recorded, they take it to pass the
claim on in its recorded forwarding time, even if that day has gone by. **So a report can show a
contract paying on a claim whose next step is `missed`,** and a company that has no gaps can still
lose a claim by being slow.

**A claim's report**
- Filing by `safe_date` meets every deadline above, and filing any later misses one. It's only null
  if no day from the incident on would do. The same goes for each contract's `file_by` and its own
  deadline.
- The claim starts at its claimant's contract. Each contract shows its own parties, deadline and
  `delivered_on`. The claim arrives there on that day, or if there's none, on the day estimated from
  the contract below. An unfiled claim starts today. With `if_filed_on`, it starts on that day, and
  every later arrival is estimated.
- It stops at the first contract that excludes it, that it reaches too late or whose minimum it
  doesn't meet, and nobody above pays anything.
- Otherwise a contract takes off any deductible, and pays the rest or its maximum, whichever is less.
  Only what it pays is passed on. So no contract pays more than its maximum, and one that has no
  maximum takes off nothing but its deductible.
- Each charterer is left with just what it can't recover, for the reason shown, and the owner with
  what it pays. Those amounts add up to the claim to the cent, and none is negative.
- `years_without_holidays` has every incomplete year from the incident to the last deadline or
  arrival, and no complete one. No other incomplete year's holidays could change the safe date or
  the next step's `due_on`.

**A claim's next step**
- Delivering by `due_on` meets every deadline above, and delivering any later misses one. It's only
  null if no day since the holder got the claim would do.
- It's `in_time` just when delivering today would meet them all, and `missed` just when the holder's
  own deadline has passed.
- A claim has a next step just when the holder's contract would pay something if it were delivered
  in time. `if_filed_on` doesn't change the step.
- Its companies and amount are those that the report shows for that contract, without `if_filed_on`.
  The amount is never over the maximum of the contract below the holder.

**A chain's gaps**
- Each company in the middle is compared on just its own two contracts and forwarding time, and is
  listed if it has any gap. Nobody else is. Its gaps show each kind, cause and deadline only once.
- If a claim from below reaches such a company today or later and leaves it with a cost, its gaps show
  why: the exclusion, the deadline, or a `most_held` of at least that cost. That's for any incident up
  to `incidents_to`, however old. A claim that reached it before today isn't covered.
- Each exclusion and deadline that's shown could cost the company a claim from the one just below it.
  `days_short` is exact, for the worst of those incidents that can still be claimed for.
- `most_held` is exactly the most that it can be left with on a claim that's in time and isn't
  excluded. Claims go up to 1,000,000,000,000.00, so a maximum above with none below puts it near
  that figure, which hides any deductible.
- `years_without_holidays` has every incomplete year in which working days were counted, and no
  complete one.

**Access:** every route but /healthz requires a caller who is signed in, and the accounts' routes
require staff. Working out who is signed in, and whether they're staff, is only tested.

**Where the proofs stop.** They start once the records and today's date have been read, and end
before the report is written as JSON. They don't show that a request always gets a report. Nothing
can tell whether a year that's called complete really is.

**The database checks at each commit,** whoever wrote it, that a chain has no contract missing from
its numbering, that a party is in it only once, even as its owner, that a maximum is in range, that a
claim's claimant is in its chain, that neither of those changes while it stays filed, that its
deliveries run unbroken up that chain from its filing and in order of date, that no party is given a
blank name or a twin of another's, that no account goes while a token lists it as an issuer, and that
the admin's account stays and has no token stored. Tests send it writes that break each of those.

**These are only tested:**
- Saving and loading the right rows, today's date in Singapore, the JSON, and refusing bad input.
- A contract from before there were maximums has none, and its claims are as they were.
- `GET /due` lists each claim that has a next step under its status, once and in order. Gaps list
  each exposed company once and in order.
- Each token that works is a listed account's, and signs in as that account. Every route refuses one
  that ended during the request, and an outsider can't tell whether there's a claim.
- Each token's issuers are recorded, so closing an account ends just the tokens that came from it.
- Repeating a POST under the same key changes nothing.
- A holiday only goes when it's named for removal, and a year is complete only if its last save said so.
- No correction to a chain changes the company that a claim was filed with.
- Which deliveries, corrections and deletions are refused, and what simultaneous edits and retries do.

Tests also compare the safe date, the amounts and next steps with plain day-by-day models, and random
runs of changes to holidays, names, accounts, filings and deliveries with plain lists.
test/largest.py sends the largest chain through the built server, and test/due.py pages through 5,000
due claims, each page within two seconds.
