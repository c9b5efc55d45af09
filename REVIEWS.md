# Reviews

## 2027-01-09, of commit 69ed5fd

One small bug. No wrong date or amount, lost data or panic was found.

### What was tried
All of it was on the built server and Postgres.
- 3,000 random claims on 300 chains, with maximums, minimums a cent apart, exclusions, holidays and
  deliveries. Reports, supposed filings, next steps, the pages of /due, `most_held` and `days_short`
  all matched a day-by-day model that was written for this review.
- Odd amounts (`3e4`, `1e400`, a fraction of a cent), misspelled and repeated fields, a cause called
  `null`, names with NUL or 200 emoji, and bad dates, ids and pages. Each was read exactly or got a 4xx,
  except that an unknown query name, such as `?if_filed=`, is ignored.
- Strangers on each route, a member on the accounts' routes, a closed account, a token that ended
  during its request, and a restart with a new ADMIN_TOKEN. All were kept out.
- 6,000 deliveries, corrections and reads from 30 clients at once, on four claims. There was no 5xx,
  mixed chain or delivery out of order. 30 POSTs at once under one key made one claim.
- `kill -9` during 2,000 POSTs of chains, and then all of them again. Each was saved once, and whole.
- The largest chain's gaps took 0.01 s. A page of /due took 0.2 s with 13,000 claims, and 1.4 s with
  103,000.

### Bugs
1. **A repeated request for a token is done twice, and ends the first token** (minor).
   - Input: add account 2. Send `POST /accounts/2/token` twice, as the admin, with
     `idempotency-key: tok-1` both times. Then use each token for `GET /parties`.
   - Right answer: the first token still works. README.md says, with no exception, "A POST that's
     repeated with the same `idempotency-key` header is only done once."
   - What it did: both POSTs got 201, with different tokens. The first token then got 401. So a late
     retry shuts out whoever was handed the first one. If that's wanted, README.md has to say so.

### For the owner to decide
These follow a ticket, README.md or NOTES.md, so they aren't bugs. Each could hurt a user, and the
worst is first. The companies are those of README.md's example, and today is 2027-01-09.

1. **A missed claim still shows its recovery.** File the example's claim on 2026-12-22, and record no
   delivery. Straits's next step is `missed`, and plain `GET /due` leaves it out. But the report has
   it reaching Pacific on the 28th, `accepted`, with Pacific paying 37,000.50. The only signs are that
   status and a null `delivered_on`. Should `left_with` say when it rests on an estimate that's past?
2. **A correction can erase a maximum, with no warning.** Give the upper contract a maximum of 30,000
   and no deductible, and deliver the claim to Pacific. Then correct only a deadline, from a copy of the
   chain that has no `maximum`. It gets 200, and the finished claim now has Pacific paying 42,000.50.
   The ticket asks for that, but a colleague's stale copy does the same to any term, and no history is
   kept. Should a correction have to name the version that it replaces?
3. **A correction can change who received a filing.** File with Straits on 2026-12-22, and then put
   Kallang between Straits and Merlion. It gets 200. Kallang is shown as having received the claim on
   the 22nd and is now its holder, though nobody sent it anything. In the same way, changing a filed
   claim's claimant to Straits shows it delivered to Pacific, and it has no next step. Both get 409
   once there's a delivery. Should a filing alone be enough for that?
4. **With a maximum above and none below, `most_held` is of no practical use.** A deductible of 5,000
   shows 5,000.00. Add a maximum of 30,000, and it's 999,999,970,000.00, with or without the
   deductible. So that mismatch can no longer be seen. This is NOTES.md's open question.
5. **A misspelled cause gets past an exclusion.** With `main_engine` excluded above, a claim for
   `mainengine` shows Pacific paying all 42,000.50. Should causes come from a recorded list?
6. **A year that's wrongly called complete gives a late date, with no warning.** Save 2026 as complete
   with only January 1. The example's safe date becomes December 24, which is a day too late.
7. **A claim can be `late` for a deadline that can't matter.** The upper contract excludes the cause
   and allows 2 days, and the lower allows 60. For an incident on 2027-01-08, `safe_date` and `due_on`
   are null, and it's sorted first in /due. Yet Merlion recovers in full until March 9, and no day of
   filing changes what Pacific pays. A user may give up on a good claim.
8. **Gaps leave out a claim that the company already holds.** The deadlines are 36 days above and 30
   below, and January 8 and 11 are holidays. A claim for 2026-12-08 is filed on January 7. Its report
   leaves Straits with all of it as `too_late`, while the chain shows no gaps.
9. **An idempotency key is one account's, and is kept for a day.** README.md says neither. The same
   key and claim from a second account made a second claim.

## 2027-01-09, second review, of commit 8f5a62e

One more small bug. No wrong date or amount, lost data or panic was found. The code hasn't changed
since the review above, so its bug and its nine points still stand.

### What was tried
All of it was on the built server and Postgres, in places that the first review didn't look.
- 40,000 random steps that add, correct or delete chains, claims and deliveries. Each status was
  compared with the one that README.md and NOTES.md call for. Only the bug below differed.
- Odd PATCH bodies, filters and page sizes. Idempotency keys on PUT and DELETE, with another body, and
  after the row was deleted.
- Two servers on one database, with races between them: deleting a party or a chain as it's first used,
  twin names, PATCHes of different fields, ten people adding holidays, tokens, and one key. No write
  was lost or done twice.
- Real upgrades, from the builds of 634da3f, 412b86a, 75179d1 and 738ccd9, with 200 claims each. Every
  date, amount, token and key carried over, and each old build then refused to start.
- Cutting the database's connections again and again during 3,000 POSTs of chains. With retries, each
  was saved once, and whole. A server and a database in other time zones, with day-first dates, gave
  the example's safe date.
- The largest chain with 14,500 deliveries. A correction took 0.4 s, or 1.9 s while others delivered.

### Bugs
1. **Deleting a chain gets 500 once one of its claims has a delivery** (minor).
   - Input: run all of README.md's example, which ends by recording Straits's delivery. Then send
     `DELETE /chains/1`.
   - Right answer: 409. NOTES.md says, "A chain that has claims can't be deleted, or lose one of their
     claimants. Each gets 409." It does get 409 until the delivery is recorded.
   - What it did: 500, with `{"error": "it failed"}`, on every try. Nothing was deleted. But the user
     isn't told why, and a client that retries a 500 will never get through.

### For the owner to decide
These aren't bugs, but each could hurt a user. The worst is first, and the numbers go on from above.

10. **Closing a staff account may not shut its holder out.** Staff member A issues a token for staff
    member B's account, and keeps it. The admin closes A's account, and A still has staff access, as B.
    `GET /accounts` is the same before and after the token is issued, so it only shows when B finds
    that their own has ended. Should closing an account end the tokens that it issued?
11. **A pasted name can make a twin that looks the same.** `Straits` with a no-break space after it is
    accepted beside `Straits`, even in the same chain. Give the twin 1 forwarding day and use it in the
    example: the safe date is December 28, where the real Straits needs the 23rd. A trailing tab or
    newline gets through too, as does a name that's only a tab. Should all white space be trimmed?
12. **An old build that's still running ignores maximums.** It can't start on the new database, but one
    that was up during the upgrade goes on serving. With a maximum of 30,000, it showed the owner paying
    42,000.50, and a correction sent to it erased the maximum. Should README.md say to stop it first?
13. **Paging through /due can miss the most urgent claim.** Read page 1, and then correct the incident
    of a claim from page 2 so that it's due first. It's on neither page, as NOTES.md warns.
14. **`GET /chains?ship=` needs the exact name.** `orchid` finds nothing, and `Orchid` misses chains
    saved as `ORCHID` or with a trailing space. A user may then record the chain a second time.
15. **/due can get 500 under extreme load.** With 5,000 open claims on the largest chain, a page took
    3.7 s, and 8 of 16 callers at once got 500 from the server's CPU limit. With 15,000 it took 11 s.
    There was no failure with 50,000 claims on chains of five, and 20 callers at once.
