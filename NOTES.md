# Notes

## Open questions
None.

## Rules that must always hold
1. Once the trucks have made a plan's movements, nobody owes or is owed a pallet. A plan has fewer
   movements than there are parties with a nonzero balance, or none if the pool is settled.
2. Neither a plan, at any of its steps, nor a run's sheet asks a depot for pallets that aren't on its yard.
3. A plan never leaves out a transfer or a count that has been recorded. Trucks sent by its CSV's ids
   make exactly its movements, in its order.
4. A pool's balances sum to zero, and each is just what its party's transfers add up to. A depot's stock
   is its last count, moved by just the transfers dated at or after that count.
5. A transfer is never listed before one that was saved earlier.
6. No balance, stock or revision is changed by a refused transfer or confirmation, or by opening or
   closing a run.
7. A run's movements never change. Each is recorded as a transfer exactly once if it shows as
   confirmed, and otherwise never, even with simultaneous requests or a crash.
8. Made in full, with nothing else recorded, a run leaves exactly its `carried` balances. Nobody hands
   over more than they owe, or gets more than they're owed.
9. A pool has at most one open run, and a run never reopens. A pool never offers the plan's CSV and a
   run's sheet at the same time.
10. Retiring a party or bringing it back changes no balance, stock, transfer or run. A retired party's
    balance is zero, and no plan, new run, new transfer or count names it. Nor does an unconfirmed
    movement of an open run, unless an earlier build retired it. That holds with simultaneous requests.
11. No manager can see or change another's pools. The list of accounts never shows a token, anything
    made from one, or anything of a manager's pools.
12. A token that has been replaced no longer works. Once its replacement has been answered, nothing is
    saved or issued on the strength of it, however early the request began.

## Other rules
These are the ones that neither SPEC.md nor README.md gives.

**Transfers and counts**
- A pool's changes are dated in the order that they're saved, at least a microsecond apart, even if the
  database's clock is put back. A run's `opened_at` is never before the last change that it includes.
- A transfer has one number for both of its sides, so only one that names a party outside the pool
  could break the zero sum. That is refused.
- A saved transfer that's dated before 2000 still counts. To undo it, record its opposite at
  `2000-01-01T00:00:00Z`, which moves just the balances back. Then record it again with its true date.

**Plans and runs**
- Asking for a plan changes nothing, and the same balances always get the same plan. A movement may be
  between two parties that never exchanged. Only a plan that's sent with 200 has `open_run`.
- Shares of a run are rounded down. Leftover pallets go one each to the largest fractions, with ties to
  the lowest id. The movements are those of a plan for these amounts.
- A run's sheet takes no `?revision=`, since its movements don't depend on the pool's.
- Undoing a movement's transfer doesn't undo its confirmation.
- Opening a run again under the same `Idempotency-Key` shows it as it was opened, and not as it is now.

**Names, parties and accounts**
- A name is one line of 1 to 100 characters. Something in it has to be visible, and it can't have a
  control character or a mark that changes the text's direction.
- Retiring a party or bringing it back raises the revision by one, unless it's already in that state.
  A depot can be retired with pallets on its yard, and keeps that stock and count.
- The list of parties gets 400 if its `all` is empty, or can't be read as true or false.
- The list of accounts has every one, the admin's too, in order of id.
- A token's replacement waits for the account's writes that are already being saved, and for no later ones.

**The order of refusals**
- `unexpected_query` comes after the 404 or 405 for a route that doesn't exist and the 401 or 403 for
  its caller, and before the rest. A body that's empty or can't be read, as with `pallets` below 1,
  gets 400 before a run's 404 or 409.
- The plan's CSV gets `stale_plan`, `run_open` and then `not_enough_stock`. Opening a run gets
  `stale_plan`, `run_open` and then `nothing_to_move`.
- A confirmation gets `already_confirmed`, `run_closed` and then `more_than_planned`, even for `pallets`
  past a billion. After those, it's refused as any transfer is.
- Retiring gets `not_settled` and then `in_open_run`. `party_retired` comes before a transfer's or a
  count's other 409s, and after their other refusals. So counting a retired carrier gets it, and a
  transfer between a retired party and an outsider gets 422.
