# Notes

## Open questions
- **Is a ship owed anything for waiting behind an emergency?** Here it isn't. "Arrival order" means
  emergencies first and then the rest as they arrived, and only moves away from that are paid for.
- **What if a ship fits no tide window?** Every agent has to get a passage time, so the center's
  entry is refused, even an emergency's, until it gives the ship another window or takes it out.
- **What happens after closing?** The timetable and the payments are final. A late ship or a new
  emergency after closing has to be handled outside this service, or in a later round.
- **Should honesty pay?** The spec asks for savings to be divided, and an agent can get a larger
  part by misstating a cost. Its guarantee then holds only for the cost that it stated.

## What must always hold
1. By the cost that I stated, my ship is never worse off than under arrival order.
2. My ship is never sent into the channel before it has arrived, outside its tide windows, or
   within the safe gap of another ship.
3. Nobody can buy emergency priority, or pay to delay a ship that has it.
4. Charges and compensation balance to the cent, and the center keeps nothing.
5. Nobody but me can read or change the cost that I stated, and that includes the center.
6. At closing every ship gets one passage time and one amount, and neither ever changes.
