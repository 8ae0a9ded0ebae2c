# Notes

## Open questions
SPEC.md leaves these open. Each has the answer that the program gives today.

- **How does a suspended subscription resume?** The spec names only starts, suspensions and address
  changes, so a start resumes it, at the address that the start gives.
- **What else does the house reject?** The spec gives one example. The house also rejects a start of
  an active subscription, a second suspension, an address change for a subscription that never
  started, and a blank address. It accepts an address change during a suspension.
- **When is a change "made"?** When its publisher has saved it. A subscriber who finds the publisher
  down, or whose call is cut off before the save, calls again later.

## Rules that must always hold
1. **No change is lost.** Once my publisher has saved a valid change, it takes effect, whatever is
   lost and whoever crashes.
2. **No change takes effect twice,** even if the house crashes before it acknowledges it.
3. **My changes take effect in the order that I made them.**
4. **The house's record of me is right.** It accepts each valid change, and rejects each other one
   without touching my record.
5. **A rejected change holds up my later ones** until a clerk corrects or withdraws it, and what
   the clerk replaced or withdrew never takes effect.
6. **Somebody else's rejected change never holds up mine.**
7. **A run can be repeated.** The same options give the same run, event for event.
