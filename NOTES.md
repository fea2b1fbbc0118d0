# Notes

## Open questions
1. **Where does a depot's stock come from?** SPEC.md doesn't say. Here a manager reports a count of
   the yard, and each transfer after that count moves the stock. A late transfer that took place
   before the count changes only the balances, since the count already has its pallets.
2. **What if a depot owes more than it holds?** Then it ends below zero whatever the movements are,
   so no plan can keep the rules. The plan is refused, and the reply names each depot that is short.
3. **Must the plan be the very shortest?** SPEC.md says both "fewest" and "a short list". Finding
   the fewest is NP-hard, so it's done exactly for small pools and by a limited search for large
   ones. The plan says whether it's known to be the shortest.
4. **What is the plan of a settled pool?** It can't have fewer than zero movements, so it's empty.
5. **Which transfers would break the zero sum?** A transfer has one number for both of its sides, so
   only one that names a party outside the pool could. That is refused.
6. **Do carriers have a stock?** SPEC.md gives one only to depots, so a carrier is taken to be able
   to hand over whatever it owes.
7. **Can managers share a pool?** Here a pool belongs to the one account that made it.

## Rules that must always hold
1. Once the trucks have made a plan's movements, nobody owes or is owed a pallet.
2. No depot is asked for pallets that aren't on its yard, at any point in the plan.
3. A plan has fewer movements than there are parties with a nonzero balance.
4. A pool's balances always sum to zero, and each is just what the party's transfers add up to.
5. I'm never shown a plan that leaves out a transfer or a yard count that I've recorded.
6. No other manager can see or change my pools.
