# Notes

## Open questions about the spec
None.

## Rules that must always hold
1. If I file by the safe date, the claim meets every deadline above me, given the recorded
   forwarding times.
2. The safe date is the last such day, so I'm never told that it's too late while there's time.
3. A claim stops at the first contract that excludes it, whose deadline has passed or whose minimum
   it's under. Nobody above that contract pays anything, and nothing else stops a claim.
4. The amounts left with all parties add up to the claim to the cent, and none is negative.
5. If the terms above a company would leave it holding a cost that it had to accept from below, I'm
   shown that, for any claim still to reach it whose incident is past or in the next 366 days. I'm
   shown no gap that couldn't cost it anything.
6. A claim always belongs to a whole chain that has its claimant in it, whoever else is editing.
7. Only our team can see or change any of this. Once a token has ended, it can't even finish a
   request that it had begun to send.
8. A party has only one place in a chain, so the owner is never also one of its charterers.
9. If a date or a gap that I'm shown depends on a year that nobody has called complete, I'm warned
   of that year.
10. Each account has only one token that works, so replacing it shuts out whoever had the last.
11. A recorded holiday is never lost unless someone names it for removal, even when two people save
    at once.
12. No party is added under, or renamed to, a name that's the same as another's apart from the case
    of A to Z, white space at its ends, and the kind and length of each run of white space inside it.
13. Every token that works belongs to an account that staff can see in the list.
14. If the holder delivers a claim by `due_on`, it meets every deadline above, given the recorded
    forwarding times. Any later, and it misses one.
15. A claim's deliveries run unbroken up its chain from its filing, in order of date, whoever else
    is editing.
16. Every claim that has a next step is listed under its status, once.
17. No contract pays more than its maximum on one claim.
18. A chain that has no maximum keeps every amount, date and outcome that it had before there were
    maximums.
19. While a claim stays filed, nothing changes who filed it or who received it, whoever else is
    editing.
20. Once an account is closed, no token works that came from it, directly or through other tokens,
    since issuers were first recorded.
21. Repeating a successful POST under the same key, while that key is kept, changes nothing.

## Other rules
- To file a claim is to deliver it to the company directly above the claimant, on any day of the
  week. So the claimant's forwarding time isn't counted, and nor is the owner's.
- Every deadline runs from the day of the incident. One that a contract counts from redelivery or
  from a delivery of fuel has to be recorded as days from the incident.
- The safe date and `due_on` count every deadline up to the owner, even beyond a contract that would
  stop the claim anyway.
- Working days are Singapore's, for every party: Monday to Friday, less the recorded holidays. A
  party abroad needs a longer forwarding time to cover its own holidays.
- A claim that arrives on the day of a deadline is in time. A deadline isn't moved for a day off.
- A party that needs N working days passes a claim on N working days after it picks it up. It picks
  it up on the day that it arrives, or on the next working day if that's a day off. So the safe date
  is a day off only if it's the claimant's own deadline, and `due_on` only if it's the holder's.
- No holidays are built in. Record the Monday that's given in place of a Sunday holiday too.
- A save only changes its own year, so another year's day in `removing` is ignored. The 409 for a
  holiday that's left out has the code `holiday_left_out`.
- Years that were saved before there was `is_complete` aren't complete. A build from before then
  won't start on this database, since it could drop a holiday from a complete year.
- A minimum is a threshold unless it's marked as a deductible. A claim that equals a threshold passes
  in full, up to any maximum. One that equals a deductible stops there.
- A maximum applies to each claim by itself, of either kind, and may be less than the minimum.
  Exclusions, the deadline and the minimum go by all that's claimed under that contract. Then any
  deductible comes off, and the contract pays what remains or its maximum, whichever is less.
- A maximum never stops a claim at its own contract, but what it lets through may be under a
  minimum further up.
- A build from before there were maximums won't start on this database, since it would ignore them
  in reports and drop them in a correction.
- Gaps count a maximum. `most_held` is one exact figure for the minimum and the maximum together, and
  doesn't say which it's from.
- Gaps look a year ahead, so they say nothing of a later incident.
- If a contract has several reasons to stop a claim, the one shown is the first of: excluded, too
  late, below the minimum.
- A cause is 1 to 60 lower-case letters, digits or underscores, and is only excluded by exactly the
  same code. So the team has to use the same codes in contracts and in claims.
- All amounts in a chain are taken to be in one currency. A fraction of a cent is refused.
- Reports aren't stored. Correcting a chain, a party or a holiday changes them, even for a claim
  that's been filed. For a new set of charters on the same ship, record a new chain.
- Account 1 is the admin, whose token is only replaced by changing ADMIN_TOKEN. Asking the API for
  one, or closing that account, gets 409.
- Staff may close their own account. No record of a closed account is kept, and its id isn't used
  again. The accounts that it added stay open.
- A token that an account issues to itself comes from all that its last one came from. So replacing
  your own token doesn't free it from its issuer, and closing that issuer ends it, even if it's you who
  closes them.
- If you replace your own token, a repeat that's sent with the old one gets 401 and not 409, as rule 7
  requires. If you lost the reply, other staff have to issue your next token.
- A build from before tokens had issuers won't start on this database, since it would close an
  account without ending the tokens that came from it.
- Twins and blank names that are already recorded stay. Each can be saved under exactly the name that
  it has, or be renamed to one that's free, but a twin can't just change its case. Any other old
  name loses its outer white space when its party is next saved.
- White space comes off the ends of a party's name before its length is counted. It stays around a
  ship's or an account's name.
- The owner can't claim.
- A party that's in a chain can't be deleted. A chain that has claims can't lose one of their
  claimants. Each gets 409.
- An incident can't be in the future, and `filed_on` is from the day of the incident to today.
- A contract above one that stopped the claim shows its `delivered_on`, but stays `not_reached`, with
  no `arrives_on`.
- A request that's wrong in itself gets its 400 before any `out_of_order` or `has_deliveries`. So
  does a delivery by a party that doesn't exist. Removing a delivery that isn't recorded gets 404,
  whoever the party is.
- `is_filed` is the last refusal. A correction that also breaks another rule gets that one's 400,
  `has_deliveries`, or the plain 409 for taking any claimant out of its chain.
- A correction may add, drop or change companies below a claim's claimant, or above the last that
  received it. That last one may become the owner. If it was the owner and is put under a new one,
  it may have a next step.
- Each page of `GET /due` is worked out afresh. A claim whose `due_on` changes between two pages may
  be on both or on neither.
- Limits: 30 contracts in a chain, 100 excluded causes in a contract, a deadline of 3,660 days, 90
  working days to forward, 100 holidays in a year, the years 2000 to 2099, names of 200 characters,
  and amounts up to 1,000,000,000,000.00.
