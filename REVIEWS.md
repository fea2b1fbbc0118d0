# Reviews

## 2027-01-07, of ea81eb6
One small bug, in names. No wrong balance, stock, plan or run was found.

### Bug: a blank character passes for a visible one in a name
- **Input:** in a pool with the depot Leeds and the retired carrier Dart, `POST /pools/:id/parties`
  with `"kind": "carrier"` and the name `"\u2800"`, `"Leeds\u2800"` or `"Dart\u2800"`. U+2800 is the
  blank Braille pattern, which people paste as an invisible character.
- **Right answer:** 400 for the first, and 409 `name_taken` for the others. NOTES.md says that
  something in a name has to be visible, and that two names can't differ only in invisible characters.
- **What it did:** 201 for all three. A plan's CSV then shows such a party as a blank or as the other's
  twin, though with the right id. A pool and an account can be named `"\u2800"` too.

### For the owner to decide
Each of these was seen, and could hurt a user. The program keeps to NOTES.md in all of them.
1. **README.md's way to retire a depot that has shut fails if its yard is empty.** York gets 20 from
   Swift, and is then counted at 0. Retiring it gets `not_settled` (open question 1), and the transfer
   that README.md advises gets `not_enough_stock`. The manager has to count pallets that aren't there,
   or give the transfer a false date, and README.md mentions neither.
2. **A sheet still sends a truck for a debt that's gone.** Dart owes Leeds 20, a run is opened, and the
   20 are typed in as a transfer. The sheet still lists them. Confirming gets 201, and then Leeds owes
   20 and has 20 too many in its stock. If Dart is settled and retired instead, the sheet still sends
   the truck, which then can't be confirmed (open question 2).
3. **The plan's CSV repeats an open run's trucks.** With that run open, plan.csv and sheet.csv have
   the same line. Only the plan's JSON warns of the run, so a dispatcher with both may send two trucks.
4. **A wrong year leaves pallets in a stock.** Leeds holds 120 and owes 20. Its movement is confirmed
   on 2027-01-07 with an `exchanged_at` of 2026-01-07, a year before the run was opened. That gets 201,
   the stock stays 120, and a later plan asks for 110 of the 100 that are there. A transfer of 500
   from a yard of 100 is accepted too if it's dated 2017.
5. **A truck that's confirmed after a count moves the stock twice,** unless it's given its time. Leeds
   is counted at 100 with the truck's 20, and confirming with `{}` makes that 120.
6. **`?revision=` can let another plan through.** After a restore, revision 5's CSV had "Dart, 70" where
   the reviewed one had "Swift, 10". And a misspelling such as `?revison=1` is ignored, and gets 200.
7. **A wrong clock leaves a stock too high.** With a pool's time a day ahead, a yard counted at 50 still
   had 50 after it handed them all over with a true `exchanged_at`.
8. **One stuck pool holds up everyone.** With a pool locked for 25 s and 100 writes waiting for it,
   another manager's plan took 23 s. With no stuck lock, 200 writes at once held up nobody.
9. **Staff can read any manager's pools,** by issuing that manager's token, which ends the old one.
10. **A large pool's plan can have more movements than there were transfers.** 40 transfers among 60
    parties got 42 movements, and 300 among 450 got 303. Neither plan was marked `is_shortest`.
11. **Names can look alike.** Swift is accepted beside a Swift with a Cyrillic i.

### What else was tried
All of it was over HTTP, on the built server and a real Postgres, and turned up nothing more.
- 18,000 random steps in 150 pools, against a separate model of balances, stocks, refusals, shares,
  sheets and the fewest movements. They had amounts up to a billion, and times that tie with a count.
- Twelve callers in one pool for a minute, through two copies of the server. One copy was killed 20
  times, and writes were retried under their keys. Each write was saved once, and everything added up.
- Plans fetched during transfers. Each was that of its revision.
- Each pool route as another manager, as the admin and with no token. Ids from other pools, and reused keys.
- Odd dates, numbers, bodies, queries and names, and names that a spreadsheet would run.
- Pools of 1,000 parties with the longest names, and one with 300,000 transfers, which were put in by
  SQL. Plans and runs took at most 0.15 s.
- Writes by hand that README.md says Postgres refuses, to balances, stocks, transfers and movements.

## 2027-01-07, second review, of 2c16550
The code is the same as above, so those findings still stand. There are two more bugs, and the first
is serious. No wrong balance, stock, plan or run was found.

### Bug 1: one of the staff can keep their access after their token is replaced
- **Input:** Sam is staff, with account 3.
  1. With his token, Sam sends the headers of `POST /accounts/3/token`, with `Content-Type:
     application/json` and `Content-Length: 2`, and just the `{` of its body.
  2. The admin sends `POST /accounts/3/token`, gets 201, and discards the token, as README.md says to.
     Sam's `GET /pools` now gets 401.
  3. Within 2 s of step 1, Sam sends the `}`.
- **Right answer:** 401, and no token. NOTES.md's rule 9 says that a replaced token no longer works,
  and replacing it is the only way to end someone's access.
- **What it did:** 201, with a new staff token that goes on working. Sam needn't know when the admin
  will act. A script that began such a request every half second, and finished it on seeing a 401, got
  back in after 20 of 20 replacements, made on either of two copies of the server. It then issued the
  manager Ann's token, read her parties and recorded a transfer in her pool. The admin got 201 each
  time, as if it had worked.
- **Other writes do the same.** Finished after the token was replaced, `POST /accounts` added a staff
  account, `POST /accounts/2/token` gave out Ann's token, and a manager's transfer was saved. A transfer
  that was waiting for a locked pool was saved 11 s after its token was replaced.

### Bug 2, small: a Turkish name is accepted again in capitals
- **Input:** add the carrier `"Işık Lojistik"`, and then `"IŞIK LOJİSTİK"`. Or `"Kırıkkale"` and then
  `"KIRIKKALE"`, or `"İpek"` and then `"ipek"`.
- **Right answer:** 409 `name_taken`. NOTES.md refuses a name that differs from another only in case.
- **What it did:** 201 for the second of each pair, and also with the first carrier retired, though a
  retired party's name should stay taken. One firm can then have two balances. The ids stay right.

### For the owner to decide
Each of these was seen, and could hurt a user. They're numbered on from the list above.

12. **A count can't be given its time.** Leeds has 100 in the morning, and then hands over 60, which is
    recorded. If the morning's count is typed in after that, the stock goes back to 100, and the plan
    asks for 90 of the 40 that are there. Sending `counted_at` gets 400. README.md says that a count is
    of what the yard holds now, but doesn't warn of this.
13. **Closing a run sends its trucks again.** README.md says to close a run that names a retired party,
    and open another. A truck that's already out is then on the new sheet too, with no warning, and
    confirming it in the old run gets `run_closed`.
14. **`POST /pools/:id/runs?revision=3` opens a run at revision 4.** The CSV takes its revision in the
    query, but a run only in the body, and the query is ignored. A reviewed 20 pallets became a run of
    70. `{"revision": null}` skips the check too, and `confirm?pallets=1` confirms the whole movement.
15. **A build from before retiring still starts on the new database, and counts a retired yard.** With
    580044d running beside this build, as during an upgrade, retired York's stock went from 30 to 1.
    Its transfer for York was refused. README.md says that copies can share a database, and doesn't
    say that they have to be of one build.

### What else was tried
All of it was over HTTP, on the built server and a real Postgres, and turned up nothing more.
- The database's connections cut at random 2,300 times, during 7,500 transfers and 15 whole runs. Each
  write under a key was saved once, none without a key was saved twice, and everything added up.
- Upgrading the data of aac547b and of 580044d, with keys in use, and the second with an open run.
- `pg_dump` and a restore under a running server, in the middle of a run.
- A database role with another isolation level, date style and time zone, and 16 callers at once.
- 200 tokens replaced on one copy and then used in a new request on the other. Each got 401.
- Times within a microsecond of a count, a leap second, misspelled and repeated fields, odd keys and
  page limits, and names in other scripts.
- 200 pools planned at once, and then their runs opened at once, in about 2 s each way. Another manager
  waited 0.13 s at most. Also 25 runs of one 1,000-party pool, and 1,000 names full of accents.
- The commands under "Running it" in README.md, against the built server.
