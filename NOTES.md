# Notes

## Open questions
1. Should a null `pallets` or `exchanged_at` get 400, as a null `revision` does? For now it's read as
   left out, so confirming with `{"pallets": null}` records the whole movement.

## Rules that must always hold
1. Once the trucks have made a plan's movements, nobody owes or is owed a pallet.
2. No depot is asked for pallets that aren't on its yard, at any point in the plan.
3. A plan has fewer movements than there are parties with a nonzero balance.
4. A pool's balances always sum to zero, and each is just what the party's transfers add up to.
5. I'm never shown a plan that leaves out a transfer or a yard count that I've recorded.
6. No other manager can see or change my pools.
7. A depot's stock is its last count, moved by just the transfers dated at or after that count.
8. A transfer is never listed before one that was saved earlier.
9. A token that has been replaced no longer works. Once its replacement has been answered, nothing is
   saved or issued on the strength of it, however early the request began.
10. A refused transfer changes no balance, stock or revision.
11. Trucks sent by the CSV's ids make exactly the plan's movements, in its order.
12. The list of accounts never shows a token, anything made from one, or anything of a manager's pools.
13. A run's movements never change. Each is recorded as a transfer exactly once if it shows as
    confirmed, and otherwise never, even with simultaneous requests or a crash.
14. A run's sheet never asks a depot for pallets that aren't on its yard.
15. Made in full, with nothing else recorded, a run leaves exactly its `carried` balances. Nobody
    hands over more than they owe, or gets more than they're owed.
16. A pool has at most one open run, and a run never reopens.
17. Opening or closing a run changes no balance, stock or revision, and nor does a refused confirmation.
18. Retiring a party or bringing it back changes no balance, stock, transfer or run.
19. No transfer or yard count is recorded for a party while it's retired, even with simultaneous requests.
20. A retired party's balance is zero, so no plan or newly opened run names it.
21. A pool never offers the plan's CSV and a run's sheet at the same time.
22. No party is retired while an open run has an unconfirmed movement for it, even with simultaneous
    requests, unless an earlier build retired it.

## Other rules
- A depot's stock comes from a manager's count of its yard. A late transfer that took place before
  the count changes only the balances, since the count already has its pallets.
- A carrier has no stock, and is taken to be able to hand over whatever it owes.
- A transfer has one number for both of its sides, so only one that names a party outside the pool
  could break the zero sum. That is refused.
- A transfer with no `exchanged_at` took place now. One that's dated before 2000 in UTC or in the
  future is refused, and one at the very time of a yard's count comes after that count.
- A pool's changes are dated in the order that they're saved, at least a microsecond apart, even if
  the database's clock is put back. So of a count and a transfer that are sent together, the transfer
  either is dated before the count, which is taken to include it, or moves the counted stock.
- If the database's clock has run ahead, a pool that changed meanwhile goes on from that time until
  the clock catches up. Its new counts are dated in the future, so a transfer with a true
  `exchanged_at` doesn't move those stocks.
- A transfer after the count is refused if the giving depot doesn't hold that many pallets. Record
  its receipts first, or count its yard again.
- A transfer can't be edited or deleted. To undo one, record its opposite with the same `exchanged_at`.
- A saved transfer that's dated before 2000 stays, and still counts. To undo it, record its opposite
  at `2000-01-01T00:00:00Z`. That's before every count too, so it moves just the balances back. Then
  record the transfer again with its true date, which moves the stock if it's after the last count.
- Asking for a plan changes nothing. To keep its movements and tick them off, open a run.
- A movement goes straight from a party that owes to one that's owed, even if they never exchanged.
- If a depot owes more than it holds, no plan can keep the rules. The plan is refused, and the reply
  names each depot that is short.
- Only a plan that's sent with 200 has `open_run`. Its 409 doesn't.
- The plan's CSV is refused with `stale_plan`, `run_open` or `not_enough_stock`, in that order.
- The plan of a settled pool is empty.
- A plan needn't be the very shortest. The fewest movements are found exactly for small pools, and
  by a limited search for large ones, which can miss them, as with 344 where 300 would do.
- A plan is marked `is_shortest` if at most 20 parties have a nonzero balance, leaving out pairs whose
  balances are exact opposites. The same balances always get the same plan.
- Revisions are given out again after a restore of the database, so a plan that was reviewed before
  it has to be reviewed again.
- In a run, each party that owes hands over all of it, but a depot no more than its stock. Those who
  are owed share that in proportion, rounded down. Leftover pallets go one each to the largest
  fractions, with ties to the lowest id. The movements are those of a plan for these amounts.
- A run is opened unchecked only if its `revision` is left out. A null one gets 400.
- Opening a run is refused with `stale_plan`, `run_open` or `nothing_to_move`, in that order.
- A run's `opened_at` is never before the last change to its pool that it includes.
- What's recorded while a run is open goes into the next plan or run. Only a run's sheet looks at the
  stocks again, and it's refused if a depot holds less than all its unconfirmed movements take.
- A run's sheet takes no `?revision=`, since its movements don't depend on the pool's.
- A confirmation is refused with `already_confirmed`, `run_closed` or `more_than_planned`, in that
  order, and then as any transfer is. So it's refused if the taker's stock would pass a billion.
- A body that's empty or can't be read, as with `pallets` below 1, gets 400 before a run's 404 or 409.
  Any `pallets` above the movement's is `more_than_planned`, even past a billion.
- A movement is confirmed once, even if it's short. The rest of its pallets stay in the balances.
  Undoing its transfer doesn't undo the confirmation.
- A truck that's typed in as a transfer and also confirmed is recorded twice.
- Opening a run again under the same `Idempotency-Key` shows it as it was opened, and not as it is now.
- A run closes once every movement is confirmed, or when its manager closes it.
- A pool belongs to the one account that made it, and can't be shared.
- It's no secret how busy other managers are. Ids come from counters that all managers share, so
  their gaps show how many pools, parties, transfers and runs others have added.
- A manager has no limit on pools, transfers, runs or requests at once. So if a pool's lock is stuck,
  enough writes to that pool take all of a server's database connections, and other managers wait too.
- A pool has at most 1,000 parties. A transfer, a stock or a balance is at most a billion pallets.
- A name is one line of 1 to 100 characters. Something in it has to be visible, and it can't have a
  control character or a mark that changes the text's direction.
- A party can't be added if its name differs from another's in the pool only in case, in the kind or
  number of spaces around its words, or in invisible characters. The letters i, I, ı and İ count as
  one, and U+2800 as a space. Names that are already saved stay, even if they'd now be refused.
- Retiring a party or bringing it back raises the revision by one. Asking for the state that it already
  has changes nothing. A depot can be retired with pallets on its yard, and keeps that stock and count.
- Retiring a party is refused with `not_settled` or `in_open_run`, in that order. A confirmed movement
  or a closed run doesn't stop it.
- `party_retired` comes before a transfer's or a count's other 409s, and after their other refusals.
  So counting a retired carrier gets it, and a transfer between a retired party and an outsider gets 422.
- A retired party's name stays taken, and it counts toward the 1,000 parties.
- The list of parties gets 400 if its `all` is empty, or can't be read as true or false.
- The CSV's columns are `step,from,to,pallets,from_id,to_id`. The ids are the JSON's, in plain digits.
- In the CSV, a name has a ' before it if a spreadsheet might run or convert it, as it might any name
  with a digit. The JSON has each name as it is.
- Staff manage accounts, and see only the pools that they made. They can issue the token of any
  account but the admin's.
- Only staff can list the accounts. The list has the `id`, `name` and `role` of every one, the admin's
  too, in order of id. No account is demoted or removed, so access is ended by a new token.
- A write that overlaps its token's replacement is saved before it, or gets 401 and saves nothing. The
  replacement waits for the account's writes that are already being saved, and for no later ones. A
  read that's under way may finish.
- A write with anything after its `?` gets 400 `unexpected_query`, and saves nothing. That comes after
  the 404 or 405 for a route that doesn't exist and the 401 or 403 for its caller, and before the rest.
