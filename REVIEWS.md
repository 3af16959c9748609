# Reviews

## 2027-01-09, at e68b112: no bug found

### What I tried, through the built server
- 500 random rounds against a separate model that tries every minute: entries, amendments,
  withdrawals, costs, 838 handovers and 848 revisions, with restarts after a kill. Refusals,
  baselines, histories and each agent's list matched, and every outcome was safe, fair and balanced.
- Odd bodies, names, paths and cursors, and times at both ends of the calendar. A stranger, the
  center and a former agent each tried to reach a cost.
- 200 races of a handover, two costs and two closings, and one idempotency key sent three times at
  once or by several accounts.
- Seven kinds of traffic at 60, 100 and 200 ships, with up to 64 tides and 20 revisions. The slowest
  request took 0.55 s.
- Data from the build before handovers, a journal cut short, a linked data folder, two servers on
  one folder, and a round that closed late by the real clock. I didn't try a full disk.

### For the owner to decide
The notes or a ticket allow each of these, or say nothing of it, but each could hurt a user. I saw
them all. Unless it says otherwise, the gap is 10, and Aurora and then Borealis are waiting, take 50
minutes, and state 10000 and 90000.

1. **A late closing can give away the time of a ship that's already in the channel.** Arrival order
   gave Aurora 13:27. The server was down from before the deadline until 13:27:50, and then gave
   Borealis 13:27 for a charge of 50000, and Aurora 14:27. NOTES.md takes the channel to run in
   arrival order meanwhile, so Aurora had entered 50 seconds before. A revision would have left her
   alone. Should closing too, once her minute has begun?
2. **A mistaken emergency can't be put right.** One entered with 800 minutes for 80, in a round of
   14 hours, held both ships over for good, and Borealis still owed 50000. Amending it gets 409
   `closed`. So does withdrawing a ship that's no longer coming, or canceling a round that was closed
   by mistake.
3. **Selling a time can cost a ship its passage.** In a round from 06:00 to 08:00, Aurora sells 06:00
   and an emergency then takes it. Aurora is held over. With equal costs there's no trade, and
   Borealis is held over instead. That follows the ticket's steps, but rule 3's "No trade holds a
   ship over" is only true of the same revision's trades.
4. **Whoever runs the server can read the costs.** A cost of 987654321 is in data/state.1 as a plain
   number, and the log has a line with the account's id for each one stated. Rule 5 holds against
   the center only if it can't reach those.
5. **An amount can give a cost away exactly.** Bo's 90000 and his charge of 50000 tell him that Ann
   stated 10000. An agent who guesses the other's cost can also take nearly all of the saving: by
   stating 89000, Ann got 89500 in place of 50000.
6. **A handover switches a cost off or on, and nobody is told.** Handed to cy just before closing,
   Borealis didn't trade. Handed to cy and back, it was charged 50000 on a cost that bo had tried to
   retract meanwhile, and got 404. The second is the open question in NOTES.md.
7. **Before closing, an emergency can be refused for ordinary ships' sake:** when it would take a
   deep ship's only tide, or the round already has 200. The center has to amend or withdraw a ship
   first.
8. **A stranger can join under a name that looks like an agent's,** such as "аnn" with a Cyrillic а,
   or "STRASSE" and "IŞIK" beside "Straße" and "Işık". Those last two get 400 until someone takes
   them, although a name may be "in any case". From then on, naming one gives the stranger the ship.
9. **The largest rounds miss some of their saving.** Beside a build with 100 times the limit of work,
   200 ships lost up to 6.4% of it, 150 up to 0.8%, and 100 none.

## 2027-01-09, at cdac45a: no bug found

This second review of the same code looked where the first didn't.

### What I tried, through the built server
- A full disk, a failing sync and a limit on file size, each injected across a deadline. Writes were
  refused, nothing was lost, and the round closed as soon as the fault ended. Also full memory.
- 12 times, 30 emergencies at once, a kill, and all 30 again under the same idempotency keys. Each
  round got just 20 revisions, which balanced and kept the gap, and repeats got their first replies.
- 2,500 rounds of up to 6 ships against the best of all orders, and 244 rounds of 200 ships drawn to
  make the search slow. The slowest closing or revision took 0.57 s.
- Deadlines with microseconds, about 400 at the same moment, and one while the process was paused.
- 300 rounds of 200 ships and 20 revisions in one store, with paging and a restart.
- Data from the builds at b6604dd and 4e2f808, then handed over, closed and revised. Those builds
  refuse to start on the new data, and leave it whole.
- Handovers to 22 unusual account names, misspelled fields, odd patches and methods, changed
  `CENTER_` settings, and README.md's examples of closing and of an emergency.
- Whether a new agent can tell that a former one stated a cost, from 40,000 timed reads or when
  memory is full. Neither showed it.

### For the owner to decide
These add to the nine above. A ticket, the notes or the server library allows each, and I saw them
all. Unless it says otherwise, the round runs from 06:00 to 20:00 with a gap of 10, and ships take
50 minutes.

10. **A revision can hold a ship over although all would fit.** Aurora has 06:00 and a tide that
    lasts all day, and Borealis has 07:00 and only the tide from 07:00 to 08:00. An emergency takes
    06:00, Aurora moves to 07:00, and Borealis is held over, with the channel empty from 08:00.
    Aurora could have gone then. Should step 3 first serve ships that have no other time?
11. **Any tide window, however wide, puts a ship ahead in a revision.** Aurora arrived first and had
    06:00. The 13 ships behind her had windows of 24 hours. One emergency at 06:00 held her over,
    unpaid, and moved none of them.
12. **An emergency can be refused while the channel is empty.** One arriving at 19:01 gets
    `no_passage`, even if the next round begins at 20:00 and both have no ships. In that round it
    waits until 20:00. A round's 21st emergency is refused too, so it can't be given a safe time.
13. **A ship that waited for word through an outage can't get another time in its round.** Aurora
    had 13:58, and the server was down until 13:59:10. She kept 13:58. Declaring her an emergency
    gets `not_waiting`, and entering her again as one gets `duplicate_ship`.
14. **Once memory is quite full, no round closes and no emergency is taken.** With `STET_MEMORY=96M`,
    about 37,000 ships of 64 tides, entered with idempotency keys, filled it. A round then stayed
    unclosed for four minutes, until I canceled others. Meanwhile closing it got `closed`, an
    emergency got `not_closed`, and `/healthz` got 200, as it does on a full disk. The log does say
    why. Closed rounds can never be removed, so the data only grows.
15. **Others can keep the center from logging in.** While wrong passwords for its name came from the
    same address, two of its four logins got 429. With the same 96 MB, six agents who restated their
    costs about 250,000 times under new idempotency keys filled memory until they got 507, and a
    login then got 503. The center's existing session worked in both cases.
16. **A leaked password works for good.** After a restart with a new `CENTER_PASSWORD`, the old one
    logged in and the new one didn't. With a new `CENTER_NAME`, the first account kept its rights.
17. **A ship that isn't coming may be impossible to withdraw on its own.** In order of arrival,
    Aurora takes 20 minutes in the tide from 07:00 to 07:20, Borealis takes 80, and Cygnus needs the
    tide from 06:00 to 07:00. Withdrawing Aurora gets `no_passage` for Cygnus, since Borealis would
    move up, although the other two could keep their times.
18. **Small rounds can miss a saving too.** Of the 2,500 above, 53 missed the cheapest order, none
    with under 4 ships. One of 5 ships made no exchange, where another order saved $850.
19. **Rounds opened by the first build can still break the longer gap.** With gaps of 10 and then
    120, one round's last ship left at 09:10 and the next one's first entered at 09:20. The present
    build closed both, and gave no warning.
