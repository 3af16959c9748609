// What time is worth to a ship, and how an exchange's saving is divided. Amounts are in cents. A
// payment is what a ship receives, so a charge is a negative one.

// What an hour of waiting costs, in cents, up to ten million dollars.
pub type HourlyCost = Int where 0 <= it <= 1_000_000_000

// What an exchange does to one ship. The delay is in minutes, and is negative if it moves forward.
pub data Move { cost: HourlyCost, delay: Int }

// The payment that leaves the ship as well off as before. A part of a cent goes in its favor.
pub fn Move.break_even(self) -> Int {
  claim 60 * (result - 1) < @cost * @delay <= 60 * result

  (@cost * @delay).ceil_div(60)
}

// Each ship's payment for an exchange, or none if it doesn't save a cent. Every ship that moves
// breaks even, and then gets an equal share of the saving. Odd cents go to the first ones.
pub fn divide_saving(moves: [Move]) -> List<Int>? {
  claim (result is not none) == (moves.map(move => move.break_even()).sum() < 0)
  claim if result is some(payments) { payments.size == moves.size and payments.sum() == 0 }
  claim if result is some(payments) {
    every i, move in moves {
      move.cost * move.delay <= 60 * payments[i] and (move.delay != 0 or payments[i] == 0)
    }
  }

  // No ship gains over a cent more than another that moves.
  claim if result is some(payments) {
    every i, a in moves {
      every j, b in moves {
        if a.delay != 0 and b.delay != 0 {
          payments[i] - a.break_even() <= payments[j] - b.break_even() + 1
        }
      }
    }
  }

  amounts = moves.map(move => move.break_even())
  saving = -amounts.sum()
  if saving <= 0 { return none }

  involved = moves.count(move => move.delay != 0)
  (share, odd_cents) = (saving / involved, saving % involved)
  var payments = List<Int>(), paid = 0
  for i, move in moves {
    invariant payments.size == i and paid == moves[..i].count(each => each.delay != 0)
    invariant payments.sum() == amounts[..i].sum() + paid * share + min(paid, odd_cents)
    invariant every k in 0..i {
      if moves[k].delay == 0 {
        payments[k] == 0
      } else {
        share <= payments[k] - amounts[k] <= share + 1
      }
    }

    if move.delay == 0 {
      payments.push(0)
    } else {
      payments.push(amounts[i] + share + if paid < odd_cents { 1 } else { 0 })
      paid += 1
    }
  }

  payments
}
