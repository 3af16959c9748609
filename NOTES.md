# Notes

## Open questions
- **Which gap counts between two rounds?** Here it's the longer of the two, which is the safer
  reading. A round's last gap ends by its `ends_at`, so the next may begin right then, unless its own
  gap is longer. Then it has to begin later by the difference, or the second of the two to be opened
  gets a 409. Rounds that were opened before this rule still close as they are, so between two of
  those only the earlier one's gap is sure to be kept.
- **Is a ship owed anything for waiting behind an emergency?** Here it isn't. "Arrival order" means
  emergencies first and then the rest as they arrived, and only moves away from that are paid for.
- **What if a ship fits no tide window?** Every agent has to get a passage time, so the center's
  entry is refused, even an emergency's, until it gives the ship another window or takes it out.
  That's so even if another order would fit them all, and for a withdrawal that would strand a ship.
- **What happens after closing?** The timetable and the payments are final. A late ship or a new
  emergency after closing has to be handled outside this service, or in a later round.
- **What if a round closes after it has begun,** because the server was down? Here the channel is
  taken to have run in arrival order meanwhile, so only the times still to come are traded. A ship that
  waited for word instead is left with a time that has gone by. Nor is any notice promised:
  `closes_at` may be `starts_at`, and a ship may be moved to the very minute of closing.
- **May a ship that goes earlier also be paid?** Here it may, if its shares of the savings come to
  more than its gain, as when it states a low cost and moves up into room that others made. The
  other reading gives such a ship no share.
- **What if a password is lost or stolen?** The spec has no accounts, and here none can be changed
  or shut. New `CENTER_` settings add a second center's account, and the first keeps its rights.
- **Should honesty pay?** The spec asks for savings to be divided, and an agent can get a larger
  part by misstating a cost. Its guarantee then holds only for the cost that it stated.

## What must always hold
1. By the cost that I stated, my ship is never worse off than under arrival order.
2. My ship is never sent into the channel before it has arrived, outside its tide windows, or
   within the safe gap of another ship, in its own round or any other.
3. Nobody can buy emergency priority, or pay to delay a ship that has it.
4. Charges and compensation balance to the cent, and the center keeps nothing.
5. Nobody but me can read or change the cost that I stated, and that includes the center.
6. At closing every ship gets one passage time and one amount, and neither ever changes.
7. My ship is never moved to a time that has gone by, or charged for one.

## Other rules
- There's one channel, which holds one ship at a time in either direction. The gap runs from one
  ship's exit to the next one's entry.
- A ship's whole passage lies inside one tide window. Its windows are listed in order, with time
  between them. A ship that needs no tide has none, and an empty list is refused.
- A ship's passage and the gap after it end by the round's `ends_at`, and rounds can't overlap.
- Under arrival order, a ship may use time that those ahead of it can't, as when they wait for the
  tide, if it delays none of them. Ships that arrive together go in the order they were entered.
- The channel is kept clear for an emergency that's yet to arrive. An emergency obeys tides and gaps
  too, and any cost stated for it is ignored.
- Stating no cost keeps a ship's time. Stating 0 offers it to anyone, for a share of the saving.
- An exchange swaps two ships or moves one past several. Every ship whose time it changes shares
  the saving, even one that only moves up into room that was made.
- Parts of a cent are rounded in each ship's favor, and an exchange has to save a cent after that.
  Odd cents of a saving go to the ships that were first in line.
- The result needn't be the cheapest possible. In a round of over 100 ships or so, the search may
  also reach its limit of work and stop early. Rules 1 to 7 hold all the same.
- Before closing, no reply to anyone else depends on a cost, or on whether one was stated. After
  closing, a reply depends on it only through the times and amounts that the caller may see, which
  are every ship's for the center, and their own ships' for an agent. In a small round, those can
  let either work out another ship's cost.
- A cost stays when the center amends its ship, and is deleted with the ship or the round.
- If the server is down at `closes_at`, the round closes when it's back, with the costs that were
  stated in time. A ship whose arrival-order time has gone by keeps that time, and neither pays nor is
  paid. The others trade from the current minute on.
- The service says who owes what, and moves no money.
- Anyone may join as an agent, so the center has to learn an agent's account name from them. A name
  can't have an @, an account can't be deleted, and the center can't be an agent.
- Two ships in a round can't share a name, whatever its case.
- A round lasts at most 31 days and has at most 200 ships. A ship has at most 64 tide windows, and
  a cost of at most 1,000,000,000 cents an hour.
