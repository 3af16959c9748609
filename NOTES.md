# Notes

## Open questions
- Should a start shut the older of two center's accounts that an earlier release created? Rule 12
  suggests so, but a start that creates no account is to change none. For now both work until the
  next replacement, as README.md warns.

## What must always hold
1. By the cost that I stated, closing never leaves my ship worse off than under arrival order, and a
   revision never leaves it worse off than at its baseline.
2. My ship is never sent into the channel before it has arrived, outside its tide windows, or
   within the safe gap of another ship, in its own round or any other.
3. Nobody can buy emergency priority, or pay to move a ship that has it. Neither closing's trades
   nor a revision's own hold a ship over, though a ship that sold its time may be held over later.
4. The charges and compensation of closing, and of each revision, balance to the cent, and the
   center keeps nothing.
5. Nobody but me can read or change the cost that I stated, and that includes the center. After
   closing, I can't change it either.
6. At closing every ship gets one passage time and one amount. After that, only an emergency changes
   my ship's time: never once it has entered, and never to an earlier time unless it is the
   emergency. Its history is only ever added to, so earlier amounts stand.
7. My ship is never moved to a time that has gone by, or charged for one.
8. A ship has exactly one agent at a time, and only the center changes who that is, never after
   closing.
9. A change of agent alone changes no ship's details, and no ship's time under arrival order.
10. No ship is held over unless the center's request allowed it.
11. Once my ship's entry minute has begun, neither closing nor a revision changes its time or its
    amount.
12. Once the center's account is replaced, no earlier one can read or change anything.

## Other rules
### Times
- There's one channel, which holds one ship at a time in either direction. The gap runs from one
  ship's exit to the next one's entry.
- A ship's whole passage lies inside one tide window. Its windows are listed in order, with time
  between them. A ship that needs no tide has none, and an empty list is refused.
- A ship counts as having entered from the first second of its entry minute, by the server's clock.
- A ship's passage and the gap after it end by the round's `ends_at`, and rounds can't overlap.
- Between two rounds, the longer of their gaps counts. So if the later round's gap is longer, it has
  to begin later by the difference, or the second of the two to be opened gets a 409. Between two
  rounds that were opened before this rule, only the earlier one's gap is sure to be kept.
- Arrival order is emergencies first, and then the rest as they arrived. A ship is owed nothing for
  waiting behind an emergency.
- Under arrival order, a ship may use time that those ahead of it can't, as when they wait for the
  tide, if it delays none of them. Ships that arrive together go in the order they were entered.
- The channel is kept clear for an emergency that's yet to arrive. An emergency obeys tides and gaps
  too, and any cost stated for it is ignored.
- Before closing, an entry, amendment or withdrawal is refused if arrival order would then leave a
  ship with no time, even if another order would fit them all. That includes an emergency, since the
  center can still amend the other ship.

### Trades
- A ship with no stated cost takes no part in trades. Stating 0 offers its time to anyone, for a
  share of the saving.
- An exchange swaps two ships or moves one past several. Every ship whose time it changes shares
  the saving, even one that only moves up into room that was made.
- A ship that goes earlier may also be paid, if its shares of the savings come to more than its
  gain.
- An agent can get a larger part of a saving by misstating a cost. Rule 1 then holds only for the
  cost that was stated.
- Parts of a cent are rounded in each ship's favor, and an exchange has to save a cent after that.
  Odd cents of a saving go to the ships that were first in arrival order, in a revision too.
- The result needn't be the cheapest possible. In a round of over 100 ships or so, the search may
  also reach its limit of work and stop early. Rules 1 to 7 hold all the same.
- Before closing, no reply to anyone else depends on a cost, or on whether one was stated. After
  closing, a reply depends on it only through the times and amounts that the caller may see, which
  are every ship's for the center, and their own ships' for an agent. In a small round, those can
  let either work out another ship's cost, and each revision's amounts can tell more.
- A cost stays when the center amends or hands over its ship, and is deleted with the ship or the
  round. It stays its own agent's, and only counts while the ship is theirs. So a new agent starts
  with no stated cost, and a former one who gets the ship back finds theirs as they left it, and
  counting again. They can't retract it while the ship is someone else's.
- If the server is down at `closes_at`, the round closes when it's back, with the costs that were
  stated in time. Ships whose arrival-order minutes haven't begun trade from the current minute on.
  The channel is taken to have run in arrival order meanwhile, so a ship that waited for word is
  left with a time that has gone by.
- No notice is promised. `closes_at` may be `starts_at`, and a ship may be moved to the very minute
  of closing, if the channel is free then.
- The service says who owes what, and moves no money.

### Revisions
- In a closed round, the center may enter a new emergency or declare a ship one. Each makes one
  revision, in the five steps that README.md gives, and can't be undone. Any other late ship needs a
  later round.
- A held-over ship stays held over, even if a later revision leaves room, unless it's declared an
  emergency. It keeps its name in the round.
- Declaring a ship an emergency adds nothing to its history if its time stays the same.
- A round whose deadline has passed gets `not_closed` until it has really closed.
- If several refusals apply, the first of these is given: `not_closed`, a bad agent or tide windows,
  `duplicate_ship` or `not_waiting`, `no_passage`, `too_many_revisions`, `would_hold_over`.
- A `may_hold_over` that isn't exactly `true` or `false`, or is sent twice, gets 400.

### Accounts and limits
- Anyone may join as an agent, so the center has to learn an agent's account name from them. A name
  can't have an @, an account can't be deleted, and the center can't be an agent.
- No password can be changed, and an agent's account can't be shut. A center's account that was shut
  keeps its name, so nobody can join under it.
- Two ships in a round can't share a name, whatever its case.
- A round lasts at most 31 days, and has at most 200 ships at closing and 20 revisions after it. A
  ship has at most 64 tide windows, and a cost of at most 1,000,000,000 cents an hour.
