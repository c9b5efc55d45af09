# Notes

## Open questions about the spec
- **Is a contract's minimum a threshold or a deductible?** Both are usual, so each contract says
  which. By default it's a threshold: a claim of at least the minimum passes in full.
- **Does the safe date count the deadlines beyond a contract that would stop the claim anyway?** Yes,
  since the spec says "every deadline above". Each contract also shows its own last filing date.
- **Whose working days?** Singapore's, for every party: Monday to Friday, less the holidays that the
  team has recorded. A party abroad needs a longer forwarding time to cover its own holidays.
- **What starts a deadline?** The day of the incident, in every contract. A deadline that runs from
  redelivery or from a delivery of fuel has to be recorded as days from the incident.

## Rules that must always hold
1. If I file by the safe date, the claim meets every deadline above me, given the recorded
   forwarding times.
2. The safe date is the last such day, so I'm never told that it's too late while there's time.
3. A claim stops at the first contract that excludes it, whose deadline has passed or whose minimum
   it's under. Nobody above that contract pays anything, and nothing else stops a claim.
4. The amounts left with all parties add up to the claim to the cent, and none is negative.
5. If the terms above a company would leave it holding a cost that it had to accept from below, I'm
   shown that.
6. A claim always belongs to a whole chain that has its claimant in it, whoever else is editing.
7. Only our team can see or change any of this.
