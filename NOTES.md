# Notes

## Open questions about the spec
None.

## Rules that must always hold
1. If I file by the safe date, or deliver a claim that I hold by `due_on`, it meets every deadline
   above me, given the recorded forwarding times. Each is the last such day, so I'm never told that
   it's too late while there's time.
2. A claim stops at the first contract that excludes it, whose deadline has passed or whose minimum
   it's under. Nobody above that contract pays anything, and nothing else stops a claim.
3. The amounts left with all parties add up to the claim to the cent, and none is negative.
4. No contract pays more than its maximum on one claim.
5. If the terms above a company would leave it holding a cost that it had to accept from below, I'm
   shown that, for any claim still to reach it whose incident is past or in the next 366 days. I'm
   shown no gap that couldn't cost it anything.
6. If a date or a gap that I'm shown depends on a year that nobody has called complete, I'm warned
   of that year.
7. Every claim that has a next step is listed under its status, once.
8. A chain is whole, and has the claimant of each of its claims, whoever else is editing. A party has
   only one place in it, so the owner is never also one of its charterers.
9. Nothing changes where a claim has been, whoever else is editing. While it stays filed, it keeps
   who filed it and who received it, and its deliveries run unbroken up its chain from its filing, in
   order of date.
10. A recorded holiday is never lost unless someone names it for removal, even when two people save
    at once.
11. No party is added under, or renamed to, a name that's the same as another's apart from the case
    of A to Z, white space at its ends, and the kind and length of each run of white space inside it.
12. Only our team can see or change any of this. Once a token has ended, it can't even finish a
    request that it had begun to send.
13. Every token that works is the only one of an account that staff can see in the list. So replacing
    it shuts out whoever had the last.
14. Once an account is closed, no token works that came from it, directly or through other tokens,
    since issuers were first recorded.
15. Repeating a successful POST under the same key, while that key is kept, changes nothing.

## Other rules

### Counting days
- A claim may be filed on any day of the week. The claimant's forwarding time isn't counted, and nor
  is the owner's.
- A deadline that a contract counts from redelivery, or from a delivery of fuel, has to be recorded as
  days from the incident.
- The safe date and `due_on` count the deadlines even at and beyond a contract that would stop the
  claim anyway.
- Working days are Singapore's, for every party. A party abroad needs a longer forwarding time to
  cover its own holidays. Record the Monday that's given in place of a Sunday holiday too.
- A claim that arrives on the day of a deadline is in time. A deadline isn't moved for a day off.
- A party that needs N working days passes a claim on N working days after it picks it up. It picks
  it up on the day that it arrives, or on the next working day if that's a day off. So the safe date
  is a day off only if it's the claimant's own deadline, and `due_on` only if it's the holder's.
- A save only changes its own year, so another year's day in `removing` is ignored. The 409 for a
  holiday that's left out has the code `holiday_left_out`.

### Amounts and reports
- A maximum may be less than the minimum, which goes by all that's claimed under that contract. A
  maximum never stops a claim at its own contract, but what it lets through may be under a minimum
  further up.
- If a contract has several reasons to stop a claim, the one shown is the first of: excluded, too
  late, below the minimum.
- A contract above one that stopped the claim shows its `delivered_on`, but stays `not_reached`, with
  no `arrives_on`.
- All amounts in a chain are taken to be in one currency. A fraction of a cent is refused.
- Reports aren't stored. Correcting a chain, a party or a holiday changes them, even for a claim
  that's been filed. For a new set of charters on the same ship, record a new chain.
- A claim whose `due_on` changes between two pages of `GET /due` may be on both or on neither.

### Corrections and deliveries
- A request that's wrong in itself gets its 400 before `out_of_order` or any of a correction's 409s.
  Removing a delivery that isn't recorded gets 404, whoever the party is.
- A correction may add, drop or change companies below a claim's claimant, or above the last that
  received it. That last one may become the owner. If it was the owner and is put under a new one,
  it may have a next step.

### Accounts
- Asking the API for the admin's token, or closing that account, gets 409.
- Staff may close their own account. No record of a closed account is kept, and its id isn't used
  again.
- A token that an account issues to itself comes from all that its last one came from. So replacing
  your own token doesn't free it from its issuer, and closing that issuer ends it, even if it's you who
  closes them.
- If you replace your own token, a repeat that's sent with the old one gets 401 and not 409, as rule 12
  requires. If you lost the reply, other staff have to issue your next token.

### Older builds and their data
- A build from before there were complete years, maximums or tokens' issuers won't start on this
  database. It could drop a holiday from a complete year, ignore or erase a maximum, or close an
  account without ending the tokens that came from it.
- Years that were saved before there was `is_complete` aren't complete.
- Twins and blank names that are already recorded stay. Each can be saved under exactly the name that
  it has, or be renamed to one that's free, but a twin can't just change its case. Any other old
  name loses its outer white space when its party is next saved.

### Sizes
- The limits are 30 contracts in a chain, 100 excluded causes in a contract, a deadline of 3,660 days,
  90 working days to forward, 100 holidays in a year, and the years 2000 to 2099.
- A party's name has up to 200 characters, once the white space is off its ends. A ship's has up to
  200 and an account's up to 100, counting all white space, and neither has to be unique.
- A page's `limit` is at most 50 for `/claims` and `/due`, and 100 for the other lists.
