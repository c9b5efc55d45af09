# Ship Charter Chain Deadlines

This service tells a Singapore finance team how early a breakdown or fuel claim has to be filed, and
which companies will be left with its cost. It has an HTTP API, and keeps its data in Postgres.

A ship's owner rents it to a company, called a charterer, which often rents it on to another. That
line of contracts is a **charter chain**. We picture the owner at the top. When a charterer has a
loss, it files a claim with the company directly above it, which passes the claim on up, and so on to
the owner. Each company needs some working days to do that, and each contract has its own deadline,
exclusions and minimum. So a claim can be in time for the first contract and too late for a higher
one, and a company in the middle then has to pay for it.

The service works out the last day of filing that meets every deadline, which it calls the **safe
date**. It also records each delivery of a claim, lists what's due next, and shows mismatched terms
before there's any claim.

## An example

You need Stet, Postgres 14 or later, bash, openssl, jq, and curl 7.82 or later. Run these from the
top of the project. They build the server, and start it on a local development database. The ids
below assume that the database is new.

```sh
stet build
export ADMIN_TOKEN=$(openssl rand -hex 16)
kit/bin/with-database tmp/main > server.log 2>&1 &
curl -s --retry 30 --retry-delay 1 --retry-connrefused 127.0.0.1:8080/healthz
api() { curl -s "127.0.0.1:8080$1" -H "Authorization: Bearer $ADMIN_TOKEN" "${@:2}"; echo; }
```

Pacific owns the Orchid and rents it to Straits, who rents it on to Merlion. Record Christmas, the
three companies, their chain, and Merlion's claim for an engine breakdown on December 1.

```sh
api /holidays/2026 -X PUT --json '{"days": ["2026-12-25"]}'
api /parties --json '{"name": "Pacific", "forwarding_days": 0}'
api /parties --json '{"name": "Straits", "forwarding_days": 3}'
api /parties --json '{"name": "Merlion", "forwarding_days": 2}'
api /chains --json '{"ship": "Orchid", "owner_id": 1, "contracts": [
  {"charterer_id": 2, "terms": {"deadline_days": {"breakdown": 28, "fuel": 14},
    "minimum": 5000, "minimum_is_deductible": true, "excluded_causes": ["crane"]}},
  {"charterer_id": 3, "terms": {"deadline_days": {"breakdown": 60, "fuel": 7}}}]}'
api /claims --json '{"chain_id": 1, "claimant_id": 3, "kind": "breakdown",
  "cause": "main_engine", "amount": 42000.50, "incident_on": "2026-12-01"}'
```

**By when does Merlion have to file?**

```sh
api /claims/1 | jq -c '{safe_date, deadlines: [.contracts[].deadline], years_without_holidays}'
```
```json
{"safe_date":"2026-12-23","deadlines":["2027-01-30","2026-12-29"],"years_without_holidays":[2026,2027]}
```

Merlion's own contract gives it until January 30, but the safe date is December 23, since Straits
needs three working days and has to reach Pacific by the 29th. The reply warns of 2026 and 2027,
because nobody has said that their lists of holidays are complete.

**Who is left with the cost?** Filed on the safe date, the claim reaches Pacific, and Straits only
bears its deductible. Filed a day later, all of it stays with Straits.

```sh
api '/claims/1?if_filed_on=2026-12-23' | jq -c '.left_with[] | [.party.name, .amount, .reason]'
```
```json
["Merlion",0,null]
["Straits",5000,"deductible"]
["Pacific",37000.5,"owner"]
```
```sh
api '/claims/1?if_filed_on=2026-12-24' | jq -c '.left_with[] | [.party.name, .amount, .reason]'
```
```json
["Merlion",0,null]
["Straits",42000.5,"too_late"]
["Pacific",0,null]
```

The server writes amounts with two decimal places, and some versions of jq drop the zeros, as here.

**Who has to act next?** Once Merlion has filed on the 22nd, Straits has until the 29th. Suppose that
it only passes the claim on a day after that.

```sh
api /claims/1 -X PATCH --json '{"filed_on": "2026-12-22"}' | jq -c '.next_step | [.from.name, .due_on]'
api /claims/1/deliveries/2 -X PUT --json '{"delivered_on": "2026-12-30"}' | jq -c '[.contracts[].outcome]'
```
```json
["Straits","2026-12-29"]
["accepted","too_late"]
```

**Where don't the terms match?** Straits has to accept a claim for a crane, which it can't pass on.
It also bears up to 5,000.00 of any other, and its deadline for a breakdown comes too soon.

```sh
api /chains/1/gaps | jq -c '.exposed[] | [.party.name, .excluded_causes, .most_held, .deadlines[].kind]'
```
```json
["Straits",["crane"],5000,"breakdown"]
```

Stop the server with `kill $!`.

## Chains and claims

**A party** is a company. It has a `name`, and the `forwarding_days` that it needs to pass a claim on,
which are working days.

**A chain** has a `ship`, an `owner_id` and its `contracts`, starting with the owner's. Each contract
has a `charterer_id` and these `terms`, of which only the first is required.

| Field | Meaning |
|-|-|
| `deadline_days` | The calendar days after an incident in which a `breakdown` claim and a `fuel` claim have to arrive |
| `minimum` | The smallest claim that the contract pays. A claim that reaches it is paid in full, up to any maximum |
| `minimum_is_deductible` | If this is true, the minimum comes off every claim, so a claim that only equals it stops there |
| `maximum` | The most that the contract pays on one claim, after any deductible. Null, or leaving it out, means no limit, even in a correction |
| `excluded_kinds` | Which of `breakdown` and `fuel` the contract doesn't pay for |
| `excluded_causes` | The causes that it doesn't pay for. They're your own codes, such as `main_engine` |

A contract that pays its maximum is still `accepted`, and only what it pays goes on up. If Straits's
contract in the example had one of 30,000, Pacific would be left with that, and Straits with 12,000.50.

**A claim** has these fields, of which only the last is optional.

| Field | Meaning |
|-|-|
| `chain_id` | The ship's chain |
| `claimant_id` | The charterer that had the loss. The owner can't claim |
| `kind` | Either `breakdown` or `fuel` |
| `cause` | Your code for what went wrong, in 1 to 60 lower-case letters, digits or underscores. Only exactly the same code excludes it |
| `amount` | The loss, in whole cents. Like a maximum, it's from 0.01 to 1,000,000,000,000.00 |
| `incident_on` | The day of the incident, which can't be in the future |
| `filed_on` | The day on which the claimant delivered the claim to the company directly above it, from the day of the incident to today. It's null until then |

**A claim's report** comes with the claim in every reply. It's for the claim's `filed_on`, or for today
in Singapore if it hasn't been filed. It follows the recorded deliveries, and estimates the rest from
the last of them. With `?if_filed_on=`, arrivals and outcomes ignore deliveries, but `delivered_on`
and `next_step` don't change.

| Field | Meaning |
|-|-|
| `safe_date` | The last day of filing that meets every deadline up to the owner, or null if no day does |
| `assessed_as_filed_on` | The day of filing that the report is for |
| `contracts` | For each contract on the way up: its `deadline`, the day to `file_by` to meet that one deadline, the day that the claim `arrives_on`, the day that it was recorded as `delivered_on` or null, what's `claimed` and `paid`, and an `outcome` of `accepted`, `excluded`, `too_late`, `below_minimum` or `not_reached` |
| `left_with` | Each party's `amount`, and the `reason` for it. That's `over_maximum` if a maximum cut what it recovers, even where a deductible took part too |
| `years_without_holidays` | Years in the report that aren't complete. **Until they are, its dates may be too late** |
| `next_step` | What the holder has to do. That's the claimant until it files, and then the last company recorded as receiving the claim. It's null if the owner has the claim, a contract below stopped it, or the holder's would stop it even in time |

**A next step** is `from` the holder `to` the company above it, with the `amount` that it can claim
and their contract's `deadline`. That contract's maximum doesn't cut the amount. `due_on` is the last
day to deliver it and meet every deadline up to the owner, or null if no day since the holder got it
would do. Its `status` is `in_time` through `due_on`, else `late` through `deadline`, else `missed`.

**A delivery** is the day, `delivered_on`, on which a charterer above the claimant passed the claim to
the company above it. Any other party, or a day after today, gets 400. The filing and each delivery
below it come first, days never go backward up the chain, and only the highest can be removed.
Otherwise the reply is 409, with the code `out_of_order`. Deleting a claim deletes its deliveries.

**A chain's gaps** show each `exposed` company, which is one that mismatched terms could leave with a
cost. They list the `excluded_kinds` and `excluded_causes` that it has to accept but can't pass on,
the `most_held` on one claim because of the minimum and the maximum above it, and its `deadlines` that
are `days_short` of the time it needs. Deadlines are compared for an incident on each of the 366 days
from today, and for each earlier one whose deadline below hasn't passed. The worst is shown. Gaps have
`years_without_holidays` too.

**A correction** to a chain or a claim can't change where a claim has been.
- A claim that has deliveries can't change its chain or claimant, or have `filed_on` cleared or moved
  past the first. Nor can its chain change the companies from the claimant up to the last that
  received it. Those get 409, with the code `has_deliveries`.
- A chain can't lose the claimant of any of its claims. That gets 409, with no code.
- A filed claim can't change its chain or claimant, except in the request that clears its `filed_on`.
  An unfiled one may do so as it's filed. Nor can a chain change the company directly above the
  claimant of a filed claim. Those get 409, with the code `is_filed`.

A correction that breaks several of those rules gets the first of their refusals.

## Holidays and names

**Working days** are Monday to Friday, less the public holidays that you record. None is built in.

**A save of a year** lists all of its `days`. If it leaves out a recorded holiday, it gets 409 with a
message that names each such day, and changes nothing. To drop a holiday, list it in `removing`. A day
there that isn't recorded is ignored, so a save can be repeated, and a day in both lists gets 400.
A year is only complete if its latest save said `"is_complete": true`, which needs at least one holiday.
Its holidays count as days off either way.

**A party's name** is saved without white space at either end, and can't be blank. That's all that
Unicode calls white space, such as tabs and no-break spaces. Inside a name it's saved as typed, but any
run of it counts as one space. A name that's then the same as another party's, apart from the case of
A to Z, gets 409, with the code `name_taken`. **Other characters that look alike or don't show still
make a different name,** such as a Cyrillic `а` or a zero-width space.

## The routes

Every route but /healthz takes a bearer token. Bodies are JSON, and a list gives `items` and a `next`
to pass as `?after=`. A POST that's repeated with the same `idempotency-key` header is only done once.
A key is one account's, and is kept for a day.

| Route | What it does |
|-|-|
| `GET /claims?chain_id=&is_filed=`, `POST /claims`; `GET /claims/:id?if_filed_on=`, `PATCH`, `DELETE /claims/:id` | These list, add, show, correct and delete claims, each with its report. Set `filed_on` once one is filed |
| `PUT`, `DELETE /claims/:id/deliveries/:party_id` | These record and remove that company's delivery. A save returns the claim |
| `GET /due?status=&party_id=` | This lists the claims whose next step is `in_time` or `late`, or has the given status, or is that company's. They're in order of `due_on`, with nulls first, and then of id |
| `GET /chains?ship=`, `POST /chains`; `GET`, `PUT`, `DELETE /chains/:id` | These list, add, show, correct and delete chains. Deleting one that has any claim gets 409, with the code `has_claims` |
| `GET /chains/:id/gaps` | This shows a chain's gaps |
| `GET`, `POST /parties`; `PUT`, `DELETE /parties/:id` | These list, add, correct and delete parties. Deleting one that's in a chain gets 409 |
| `GET`, `PUT /holidays/:year` | These show and save a year's public holidays, as `days`, and whether that list `is_complete` |
| `POST /accounts`, `POST /accounts/:id/token` | Staff add a `name` with a `role` of `member` or `staff`, and issue its token, which ends the last one |
| `GET /accounts`, `DELETE /accounts/:id` | Staff list each account's `id`, `name`, `role` and `has_token`, and close any but the admin's. That keeps all that it recorded |
| `GET /healthz` | This only tells that the server is up, and not its database |

## Accounts and tokens

The whole team shares the parties, holidays, chains and claims. Account 1 is the admin, who is staff
and whose token is the setting ADMIN_TOKEN. Staff add an account for everyone else.

**A request for a token** that's repeated with the same key gets 409, with the code `already_done` and
no token, and changes nothing. Tokens are never stored, so if you lost the first reply, ask again with
a new key. A request with no key replaces the token every time.

**Closing an account** ends its token for good. It also ends every token that it issued, and every
token that was issued by using one of those, at any remove, even if one in between has been replaced.
The other accounts stay open, with `has_token` false until they're given new tokens. Replacing a token
ends only that one. **A token from a build that didn't record issuers has no known issuer,** so it
works until it's replaced or its own account is closed.

## Running it for your team

Build it with `stet release`, which writes the program to out/. It needs a UTF8 database on Postgres
14 or later, and makes its own tables. Set DATABASE_URL to that database and ADMIN_TOKEN to a secret of
at least 16 bytes, and run `out/main`. It listens on 127.0.0.1:8080, unless you set HOST or PORT. To
reach it by a name, list that in HOSTS.

## Limits to know about

- **Stop the old build before an upgrade.** One that's left running ignores maximums, and doesn't
  record who issued a token.
- **The last correction to a chain replaces all of it,** even if it was made from a stale copy, and no
  history is kept.
- **`GET /chains?ship=` needs the exact name,** with the same case and spaces.
- **An unknown query name is ignored.** So a misspelled `?if_filed=` gives the ordinary report.
- **`GET /due` works out every claim for each page.** So it can fail with thousands of claims on the
  largest chain and many callers.

NOTES.md has the finer rules, such as how days are counted, and the largest sizes.

## What's proved, and what's only tested

The rules in the next three lists are proved of the reports that the routes return, for every chain,
calendar and claim.

They go by the recorded holidays. Until a company's delivery is recorded, they take it to pass the
claim on in its recorded forwarding time, even if that day has gone by. **So a report can show a
contract paying on a claim whose next step is `missed`,** and a company that has no gaps can still
lose a claim by being slow.

**A claim's report**
- Filing by `safe_date` meets every deadline above, and filing any later misses one. It's only null
  if no day from the incident on would do. The same goes for each contract's `file_by` and its own
  deadline.
- The claim starts at its claimant's contract. Each contract shows its own parties, deadline and
  `delivered_on`. The claim arrives there on that day, or if there's none, on the day estimated from
  the contract below. An unfiled claim starts today. With `if_filed_on`, it starts on that day, and
  every later arrival is estimated.
- It stops at the first contract that excludes it, that it reaches too late or whose minimum it
  doesn't meet, and nobody above pays anything.
- Otherwise a contract takes off any deductible, and pays the rest or its maximum, whichever is less.
  Only what it pays is passed on. So no contract pays more than its maximum, and one that has no
  maximum takes off nothing but its deductible.
- Each charterer is left with just what it can't recover, for the reason shown, and the owner with
  what it pays. Those amounts add up to the claim to the cent, and none is negative.
- `years_without_holidays` has every incomplete year from the incident to the last deadline or
  arrival, and no complete one. No other incomplete year's holidays could change the safe date or
  the next step's `due_on`.

**A claim's next step**
- Delivering by `due_on` meets every deadline above, and delivering any later misses one. It's only
  null if no day since the holder got the claim would do.
- It's `in_time` just when delivering today would meet them all, and `missed` just when the holder's
  own deadline has passed.
- A claim has a next step just when the holder's contract would pay something if it were delivered
  in time. `if_filed_on` doesn't change the step.
- Its companies and amount are those that the report shows for that contract, without `if_filed_on`.
  The amount is never over the maximum of the contract below the holder.

**A chain's gaps**
- Each company in the middle is compared on just its own two contracts and forwarding time, and is
  listed if it has any gap. Nobody else is. Its gaps show each kind, cause and deadline only once.
- If a claim from below reaches such a company today or later and leaves it with a cost, its gaps show
  why: the exclusion, the deadline, or a `most_held` of at least that cost. That's for any incident up
  to `incidents_to`, however old. A claim that reached it before today isn't covered.
- Each exclusion and deadline that's shown could cost the company a claim from the one just below it.
  `days_short` is exact, for the worst of those incidents that can still be claimed for.
- `most_held` is exactly the most that it can be left with on a claim that's in time and isn't
  excluded. Claims go up to 1,000,000,000,000.00, so a maximum above with none below puts it near
  that figure, which hides any deductible.
- `years_without_holidays` has every incomplete year in which working days were counted, and no
  complete one.

**Access:** every route but /healthz requires a caller who is signed in, and the accounts' routes
require staff. Working out who is signed in, and whether they're staff, is only tested.

**Where the proofs stop.** They start once the records and today's date have been read, and end
before the report is written as JSON. They don't show that a request always gets a report. Nothing
can tell whether a year that's called complete really is.

**The database checks at each commit,** whoever wrote it, that a chain has no contract missing from
its numbering, that a party is in it only once, even as its owner, that a maximum is in range, that a
claim's claimant is in its chain, that neither of those changes while it stays filed, that its
deliveries run unbroken up that chain from its filing and in order of date, that no party is given a
blank name or a twin of another's, that no account goes while a token lists it as an issuer, and that
the admin's account stays and has no token stored. Tests send it writes that break each of those.

**These are only tested:**
- The right rows are saved and loaded, today is the date in Singapore, the JSON is right, and bad input
  is refused.
- A contract from before there were maximums has none, and its claims are as they were.
- `GET /due` lists each claim that has a next step under its status, once and in order. Gaps list
  each exposed company once and in order.
- Each token that works is a listed account's, and signs in as that account. Every route refuses one
  that ended during the request, and an outsider can't tell whether there's a claim.
- Each token's issuers are recorded, so closing an account ends just the tokens that came from it.
- Repeating a POST under the same key changes nothing.
- A holiday only goes when it's named for removal, and a year is complete only if its last save said so.
- No correction to a chain changes the company that a claim was filed with.
- Deliveries, corrections and deletions are refused as this page says, and simultaneous edits and
  retries keep these rules.

Tests also compare the safe date, the amounts and next steps with plain day-by-day models, and random
runs of changes to holidays, names, accounts, filings and deliveries with plain lists.
test/largest.py sends the largest chain through the built server, and test/due.py pages through 5,000
due claims, each page within two seconds.

To check all of this, run `stet prove --thorough` and `stet test --thorough --scripts`. Each subject's
tests are in the .tests file of that name in src/, and src/main.tests says what they share.
