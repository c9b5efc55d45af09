# Reviews

## 2027-01-09, of commit 69ed5fd

One small bug. No wrong date or amount, lost data or panic was found.

### What was tried
All of it was on the built server and Postgres.
- 3,000 random claims on 300 chains, with maximums, minimums a cent apart, exclusions, holidays and
  deliveries. Reports, supposed filings, next steps, the pages of /due, `most_held` and `days_short`
  all matched a day-by-day model that was written for this review.
- Odd amounts (`3e4`, `1e400`, a fraction of a cent), misspelled and repeated fields, a cause called
  `null`, names with NUL or 200 emoji, and bad dates, ids and pages. Each was read exactly or got a 4xx,
  except that an unknown query name, such as `?if_filed=`, is ignored.
- Strangers on each route, a member on the accounts' routes, a closed account, a token that ended
  during its request, and a restart with a new ADMIN_TOKEN. All were kept out.
- 6,000 deliveries, corrections and reads from 30 clients at once, on four claims. There was no 5xx,
  mixed chain or delivery out of order. 30 POSTs at once under one key made one claim.
- `kill -9` during 2,000 POSTs of chains, and then all of them again. Each was saved once, and whole.
- The largest chain's gaps took 0.01 s. A page of /due took 0.2 s with 13,000 claims, and 1.4 s with
  103,000.

### Bugs
1. **A repeated request for a token is done twice, and ends the first token** (minor).
   - Input: add account 2. Send `POST /accounts/2/token` twice, as the admin, with
     `idempotency-key: tok-1` both times. Then use each token for `GET /parties`.
   - Right answer: the first token still works. README.md says, with no exception, "A POST that's
     repeated with the same `idempotency-key` header is only done once."
   - What it did: both POSTs got 201, with different tokens. The first token then got 401. So a late
     retry shuts out whoever was handed the first one. If that's wanted, README.md has to say so.

### For the owner to decide
These follow a ticket, README.md or NOTES.md, so they aren't bugs. Each could hurt a user, and the
worst is first. The companies are those of README.md's example, and today is 2027-01-09.

1. **A missed claim still shows its recovery.** File the example's claim on 2026-12-22, and record no
   delivery. Straits's next step is `missed`, and plain `GET /due` leaves it out. But the report has
   it reaching Pacific on the 28th, `accepted`, with Pacific paying 37,000.50. The only signs are that
   status and a null `delivered_on`. Should `left_with` say when it rests on an estimate that's past?
2. **A correction can erase a maximum, with no warning.** Give the upper contract a maximum of 30,000
   and no deductible, and deliver the claim to Pacific. Then correct only a deadline, from a copy of the
   chain that has no `maximum`. It gets 200, and the finished claim now has Pacific paying 42,000.50.
   The ticket asks for that, but a colleague's stale copy does the same to any term, and no history is
   kept. Should a correction have to name the version that it replaces?
3. **A correction can change who received a filing.** File with Straits on 2026-12-22, and then put
   Kallang between Straits and Merlion. It gets 200. Kallang is shown as having received the claim on
   the 22nd and is now its holder, though nobody sent it anything. In the same way, changing a filed
   claim's claimant to Straits shows it delivered to Pacific, and it has no next step. Both get 409
   once there's a delivery. Should a filing alone be enough for that?
4. **With a maximum above and none below, `most_held` is of no practical use.** A deductible of 5,000
   shows 5,000.00. Add a maximum of 30,000, and it's 999,999,970,000.00, with or without the
   deductible. So that mismatch can no longer be seen. This is NOTES.md's open question.
5. **A misspelled cause gets past an exclusion.** With `main_engine` excluded above, a claim for
   `mainengine` shows Pacific paying all 42,000.50. Should causes come from a recorded list?
6. **A year that's wrongly called complete gives a late date, with no warning.** Save 2026 as complete
   with only January 1. The example's safe date becomes December 24, which is a day too late.
7. **A claim can be `late` for a deadline that can't matter.** The upper contract excludes the cause
   and allows 2 days, and the lower allows 60. For an incident on 2027-01-08, `safe_date` and `due_on`
   are null, and it's sorted first in /due. Yet Merlion recovers in full until March 9, and no day of
   filing changes what Pacific pays. A user may give up on a good claim.
8. **Gaps leave out a claim that the company already holds.** The deadlines are 36 days above and 30
   below, and January 8 and 11 are holidays. A claim for 2026-12-08 is filed on January 7. Its report
   leaves Straits with all of it as `too_late`, while the chain shows no gaps.
9. **An idempotency key is one account's, and is kept for a day.** README.md says neither. The same
   key and claim from a second account made a second claim.
