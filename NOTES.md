# Notes

## Open questions
1. **Where does a depot's stock come from?** SPEC.md doesn't say. Here a manager reports a count of
   the yard, and each transfer after that count moves the stock. A late transfer that took place
   before the count changes only the balances, since the count already has its pallets.
2. **What if a depot owes more than it holds?** Then it ends below zero whatever the movements are,
   so no plan can keep the rules. The plan is refused, and the reply names each depot that is short.
3. **Must the plan be the very shortest?** SPEC.md says both "fewest" and "a short list". Finding
   the fewest is NP-hard, so it's done exactly for small pools and by a limited search for large
   ones. The plan says whether it's known to be the shortest. One pool of 60 parties got 42
   movements where 40 would do, and one of 400 got 344 where 300 would.
4. **What is the plan of a settled pool?** It can't have fewer than zero movements, so it's empty.
5. **Which transfers would break the zero sum?** A transfer has one number for both of its sides, so
   only one that names a party outside the pool could. That is refused.
6. **Do carriers have a stock?** SPEC.md gives one only to depots, so a carrier is taken to be able
   to hand over whatever it owes.
7. **Can managers share a pool?** Here a pool belongs to the one account that made it.
8. **Is it a secret how busy other managers are?** Here it isn't. Ids come from counters that all
   managers share, so their gaps show how many pools, parties and transfers others have added.
9. **What if the database's clock has run ahead?** Here a pool that changed meanwhile goes on from
   that time until the clock catches up. Its counts are dated in the future, so a transfer with a
   true `exchanged_at` doesn't move the stock. The alternative is to refuse its changes until then.
10. **Must `?revision=` hold across a restore of the database?** Here revisions are given out again
    after one, so a plan that was reviewed before it has to be reviewed again. The alternative is a
    long revision that's never reused.
11. **Should the CSV have the parties' ids?** Here it has only names, and two can still look alike by
    using different alphabets, as with a Latin and a Cyrillic e.
12. **How is someone's access ended?** Here staff give the account a new token and discard it. No
    route lists, demotes or removes accounts, so one that departed staff made is easily missed.
13. **Does a manager need limits?** Here there's none on pools, transfers or requests at once. So if
    a pool's lock is stuck, as behind an open psql session, enough writes to that pool take all of a
    server's database connections, and other managers wait too.

## Rules that must always hold
1. Once the trucks have made a plan's movements, nobody owes or is owed a pallet.
2. No depot is asked for pallets that aren't on its yard, at any point in the plan.
3. A plan has fewer movements than there are parties with a nonzero balance.
4. A pool's balances always sum to zero, and each is just what the party's transfers add up to.
5. I'm never shown a plan that leaves out a transfer or a yard count that I've recorded.
6. No other manager can see or change my pools.
7. A depot's stock is its last count, moved by just the transfers dated at or after that count.
8. A transfer is never listed before one that was saved earlier.
9. A token that has been replaced no longer works.
10. A refused transfer changes no balance, stock or revision.

## Other rules
- A transfer with no `exchanged_at` took place now. One in the future is refused, and one at the very
  time of a yard's count comes after that count.
- A pool's changes are dated in the order that they're saved, at least a microsecond apart, even if
  the database's clock is put back. So of a count and a transfer that are sent together, the transfer
  either is dated before the count, which is taken to include it, or moves the counted stock.
- A transfer after the count is refused if the giving depot doesn't hold that many pallets. Record
  its receipts first, or count its yard again.
- A transfer can't be edited or deleted. To undo one, record its opposite with the same `exchanged_at`.
- A saved transfer that's dated before 2000 stays, and still counts. To undo it, record its opposite
  at `2000-01-01T00:00:00Z`. That's before every count too, so it moves just the balances back. Then
  record the transfer again with its true date, which moves the stock if it's after the last count.
- Asking for a plan changes nothing. Record each movement as a transfer once a truck has made it.
- A movement goes straight from a party that owes to one that's owed, even if they never exchanged.
- A plan is marked `is_shortest` if at most 20 parties have a nonzero balance, leaving out pairs whose
  balances are exact opposites. The same balances always get the same plan.
- A pool has at most 1,000 parties. A transfer, a stock or a balance is at most a billion pallets.
- A name is one line of 1 to 100 characters. Something in it has to be visible, and it can't have a
  control character or a mark that changes the text's direction.
- A party can't be added if its name differs from another's in the pool only in case, in the kind or
  number of spaces around its words, or in invisible characters.
- In the CSV, a name has a ' before it if a spreadsheet might run or convert it, as it might any name
  with a digit. The JSON has each name as it is.
- Staff manage accounts, and see only the pools that they made. They can issue the token of any
  account but the admin's.
