# Reviews

## 2027-01-07, of ea81eb6
One small bug, in names. No wrong balance, stock, plan or run was found.

### Bug: a blank character passes for a visible one in a name
- **Input:** in a pool with the depot Leeds and the retired carrier Dart, `POST /pools/:id/parties`
  with `"kind": "carrier"` and the name `"\u2800"`, `"Leeds\u2800"` or `"Dart\u2800"`. U+2800 is the
  blank Braille pattern, which people paste as an invisible character.
- **Right answer:** 400 for the first, and 409 `name_taken` for the others. NOTES.md says that
  something in a name has to be visible, and that two names can't differ only in invisible characters.
- **What it did:** 201 for all three. A plan's CSV then shows such a party as a blank or as the other's
  twin, though with the right id. A pool and an account can be named `"\u2800"` too.

### For the owner to decide
Each of these was seen, and could hurt a user. The program keeps to NOTES.md in all of them.
1. **README.md's way to retire a depot that has shut fails if its yard is empty.** York gets 20 from
   Swift, and is then counted at 0. Retiring it gets `not_settled` (open question 1), and the transfer
   that README.md advises gets `not_enough_stock`. The manager has to count pallets that aren't there,
   or give the transfer a false date, and README.md mentions neither.
2. **A sheet still sends a truck for a debt that's gone.** Dart owes Leeds 20, a run is opened, and the
   20 are typed in as a transfer. The sheet still lists them. Confirming gets 201, and then Leeds owes
   20 and has 20 too many in its stock. If Dart is settled and retired instead, the sheet still sends
   the truck, which then can't be confirmed (open question 2).
3. **The plan's CSV repeats an open run's trucks.** With that run open, plan.csv and sheet.csv have
   the same line. Only the plan's JSON warns of the run, so a dispatcher with both may send two trucks.
4. **A wrong year leaves pallets in a stock.** Leeds holds 120 and owes 20. Its movement is confirmed
   on 2027-01-07 with an `exchanged_at` of 2026-01-07, a year before the run was opened. That gets 201,
   the stock stays 120, and a later plan asks for 110 of the 100 that are there. A transfer of 500
   from a yard of 100 is accepted too if it's dated 2017.
5. **A truck that's confirmed after a count moves the stock twice,** unless it's given its time. Leeds
   is counted at 100 with the truck's 20, and confirming with `{}` makes that 120.
6. **`?revision=` can let another plan through.** After a restore, revision 5's CSV had "Dart, 70" where
   the reviewed one had "Swift, 10". And a misspelling such as `?revison=1` is ignored, and gets 200.
7. **A wrong clock leaves a stock too high.** With a pool's time a day ahead, a yard counted at 50 still
   had 50 after it handed them all over with a true `exchanged_at`.
8. **One stuck pool holds up everyone.** With a pool locked for 25 s and 100 writes waiting for it,
   another manager's plan took 23 s. With no stuck lock, 200 writes at once held up nobody.
9. **Staff can read any manager's pools,** by issuing that manager's token, which ends the old one.
10. **A large pool's plan can have more movements than there were transfers.** 40 transfers among 60
    parties got 42 movements, and 300 among 450 got 303. Neither plan was marked `is_shortest`.
11. **Names can look alike.** Swift is accepted beside a Swift with a Cyrillic i.

### What else was tried
All of it was over HTTP, on the built server and a real Postgres, and turned up nothing more.
- 18,000 random steps in 150 pools, against a separate model of balances, stocks, refusals, shares,
  sheets and the fewest movements. They had amounts up to a billion, and times that tie with a count.
- Twelve callers in one pool for a minute, through two copies of the server. One copy was killed 20
  times, and writes were retried under their keys. Each write was saved once, and everything added up.
- Plans fetched during transfers. Each was that of its revision.
- Each pool route as another manager, as the admin and with no token. Ids from other pools, and reused keys.
- Odd dates, numbers, bodies, queries and names, and names that a spreadsheet would run.
- Pools of 1,000 parties with the longest names, and one with 300,000 transfers, which were put in by
  SQL. Plans and runs took at most 0.15 s.
- Writes by hand that README.md says Postgres refuses, to balances, stocks, transfers and movements.
