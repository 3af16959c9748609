# Notes

## Open questions
There are none.

## What must always hold
1. By the cost that I stated, closing never leaves my ship worse off than under arrival order, and a
   revision never leaves it worse off than at its baseline.
2. My ship is never sent into the channel before it has arrived, outside its tide windows, or
   within the safe gap of another ship, in its own round or any other.
3. Nobody can buy emergency priority, or pay to move a ship that has it.
4. The charges and compensation of closing, and of each revision, balance to the cent, and the
   center keeps nothing.
5. Nobody but me can read or change the cost that I stated, and that includes the center. After
   closing, I can't change it either.
6. At closing every ship gets one passage time and one amount. After that, only an emergency changes
   my ship's time, and never to an earlier one unless my ship is that emergency. Its history is only
   ever added to, so earlier amounts stand.
7. Once my ship's entry minute has begun, neither closing nor a revision changes its time or its
   amount. Nor is it ever moved to a minute that's over, or charged for one.
8. No ship is held over unless the center's request allowed it. Neither closing's trades nor a
   revision's own hold a ship over, though a ship that sold its time may be held over later.
9. A ship has exactly one agent at a time, and only the center changes who that is, never after
   closing. That alone changes no ship's details, and no ship's time under arrival order.
10. Once the center's account is replaced, no earlier one can read or change anything.

## Other rules
These are the ones that neither SPEC.md nor README.md gives.

### Times
- There's one channel, which holds one ship at a time in either direction. The gap runs from one
  ship's exit to the next one's entry.
- A ship's whole passage lies inside one tide window. Its windows are listed in order, with time
  between them. A ship that needs no tide has none, and an empty list is refused.
- A ship's passage and the gap after it end by the round's `ends_at`, and rounds can't overlap.
- If a round's gap is longer than that of the round before it, it has to begin later by the
  difference, or the second of the two to be opened gets a 409. Between two rounds that the first
  release opened, only the earlier one's gap is sure to be kept.
- The channel is kept clear for an emergency that's yet to arrive, and a ship is owed nothing for
  waiting behind it. An emergency obeys tides and gaps too, and any cost stated for it is ignored.
- Before closing, an entry, amendment or withdrawal is refused if arrival order would then leave a
  ship with no time, even if another order would fit them all. That includes an emergency, since the
  center can still amend the other ship.
- `closes_at` may be as late as `starts_at`, so no notice of a time is promised.
- If the server is down at `closes_at`, the round closes when it's back, with the costs that were
  stated in time. Ships that haven't entered trade from the current minute on.

### Trades
- Stating a cost of 0 offers a ship's time to anyone, for a share of the saving.
- An exchange swaps two ships or moves one past several. Every ship whose time it changes shares
  the saving, even one that only moves up into room that was made.
- A ship that goes earlier may also be paid, if its shares of the savings come to more than its
  gain.
- An agent can get a larger part of a saving by misstating a cost. Rule 1 then holds only for the
  cost that was stated.
- Parts of a cent are rounded in each ship's favor, and an exchange has to save a cent after that.
  Odd cents of a saving go to the ships that were first in arrival order, in a revision too.
- The result needn't be the cheapest possible. In a round of over 100 ships or so, the search may
  also reach its limit of work and stop early. The rules above hold all the same.
- After closing, a reply depends on someone else's cost only through the times and amounts that the
  caller may see, which are every ship's for the center, and their own ships' for an agent.
- A cost stays when the center amends its ship, and is deleted with the ship or the round. An agent
  can't retract it while the ship is someone else's.
- The service says who owes what, and moves no money.

### Revisions
- A ship that comes after closing, and isn't an emergency, needs a later round.
- A round whose deadline has passed gets `not_closed` until it has really closed.
- If several refusals apply, the first of these is given: `not_closed`, a bad agent or tide windows,
  `duplicate_ship` or `not_waiting`, `no_passage`, `too_many_revisions`, `would_hold_over`.
- A `may_hold_over` that isn't exactly `true` or `false`, or is sent twice, gets 400.

### Accounts and limits
- An account's name can't have an @, and the center can't be an agent.
- No password can be changed, no account can be deleted, and an agent's can't be shut. A center's
  account that was shut keeps its name, so nobody can join under it.
- Two ships in a round can't share a name, whatever its case, and a held-over ship keeps its own.
- A round lasts at most 31 days. A ship has at most 64 tide windows, and a cost of at most
  1,000,000,000 cents an hour.
