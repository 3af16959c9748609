# Reviews

## 2027-01-09, at e68b112: no bug found

### What I tried, through the built server
- 500 random rounds against a separate model that tries every minute: entries, amendments,
  withdrawals, costs, 838 handovers and 848 revisions, with restarts after a kill. Refusals,
  baselines, histories and each agent's list matched, and every outcome was safe, fair and balanced.
- Odd bodies, names, paths and cursors, and times at both ends of the calendar. A stranger, the
  center and a former agent each tried to reach a cost.
- 200 races of a handover, two costs and two closings, and one idempotency key sent three times at
  once or by several accounts.
- Seven kinds of traffic at 60, 100 and 200 ships, with up to 64 tides and 20 revisions. The slowest
  request took 0.55 s.
- Data from the build before handovers, a journal cut short, a linked data folder, two servers on
  one folder, and a round that closed late by the real clock. I didn't try a full disk.

### For the owner to decide
The notes or a ticket allow each of these, or say nothing of it, but each could hurt a user. I saw
them all. Unless it says otherwise, the gap is 10, and Aurora and then Borealis are waiting, take 50
minutes, and state 10000 and 90000.

1. **A late closing can give away the time of a ship that's already in the channel.** Arrival order
   gave Aurora 13:27. The server was down from before the deadline until 13:27:50, and then gave
   Borealis 13:27 for a charge of 50000, and Aurora 14:27. NOTES.md takes the channel to run in
   arrival order meanwhile, so Aurora had entered 50 seconds before. A revision would have left her
   alone. Should closing too, once her minute has begun?
2. **A mistaken emergency can't be put right.** One entered with 800 minutes for 80, in a round of
   14 hours, held both ships over for good, and Borealis still owed 50000. Amending it gets 409
   `closed`. So does withdrawing a ship that's no longer coming, or canceling a round that was closed
   by mistake.
3. **Selling a time can cost a ship its passage.** In a round from 06:00 to 08:00, Aurora sells 06:00
   and an emergency then takes it. Aurora is held over. With equal costs there's no trade, and
   Borealis is held over instead. That follows the ticket's steps, but rule 3's "No trade holds a
   ship over" is only true of the same revision's trades.
4. **Whoever runs the server can read the costs.** A cost of 987654321 is in data/state.1 as a plain
   number, and the log has a line with the account's id for each one stated. Rule 5 holds against
   the center only if it can't reach those.
5. **An amount can give a cost away exactly.** Bo's 90000 and his charge of 50000 tell him that Ann
   stated 10000. An agent who guesses the other's cost can also take nearly all of the saving: by
   stating 89000, Ann got 89500 in place of 50000.
6. **A handover switches a cost off or on, and nobody is told.** Handed to cy just before closing,
   Borealis didn't trade. Handed to cy and back, it was charged 50000 on a cost that bo had tried to
   retract meanwhile, and got 404. The second is the open question in NOTES.md.
7. **Before closing, an emergency can be refused for ordinary ships' sake:** when it would take a
   deep ship's only tide, or the round already has 200. The center has to amend or withdraw a ship
   first.
8. **A stranger can join under a name that looks like an agent's,** such as "аnn" with a Cyrillic а,
   or "STRASSE" and "IŞIK" beside "Straße" and "Işık". Those last two get 400 until someone takes
   them, although a name may be "in any case". From then on, naming one gives the stranger the ship.
9. **The largest rounds miss some of their saving.** Beside a build with 100 times the limit of work,
   200 ships lost up to 6.4% of it, 150 up to 0.8%, and 100 none.
