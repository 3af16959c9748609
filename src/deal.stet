// A timetable and its payments. Only `exchange` can change them, so the claims on Deal hold
// whatever exchanges are proposed.
import ./minutes { Minute }
import ./money { HourlyCost, Move }
import ./timetable { Channel, has_entered, is_safe, keeps_gap, may_enter, Ship }

// Each list has an item for each ship in the line. A cost is none if its agent stated none.
pub type Deal {
  pub readonly channel: Channel,
  pub readonly made_at: Minute,  // which may be after the round has begun
  pub readonly line: List<Ship>,
  pub readonly costs: List<HourlyCost?>,
  pub readonly baseline: List<Minute>,  // the starts if nobody pays
  pub readonly starts: List<Minute>,
  pub readonly payments: List<Int>,
}
  claim @costs.size == @line.size and @baseline.size == @line.size and @payments.size == @line.size
  claim is_safe(@channel, @line, @starts)
  claim @payments.sum() == 0

  // By its own stated cost, no ship is worse off than at its baseline.
  claim every i in 0..@line.size {
    if @costs[i] is some(cost) { cost * (@starts[i] - @baseline[i]) <= 60 * @payments[i] }
  }

  // No money moves an emergency, or a ship whose cost isn't known, and neither pays or is paid.
  claim every i in 0..@line.size {
    if @line[i].is_emergency or @costs[i] is none {
      @starts[i] == @baseline[i] and @payments[i] == 0
    }
  }

  // Nobody is moved to a minute that's over, or from one that has begun, since that ship has
  // entered.
  claim every i in 0..@line.size {
    (@starts[i] >= @made_at and @baseline[i] > @made_at)
      or (@starts[i] == @baseline[i] and @payments[i] == 0)
  }

  // No method changes the terms, or pays anyone but by an equal share of what it saves.
  claim every method {
    has_same_terms(old self, self) and shares_equally(old self, self)
  }

pub spec fn has_same_terms(was: Deal, now: Deal) -> Bool {
  now.channel == was.channel
    and now.made_at == was.made_at
    and now.line == was.line
    and now.costs == was.costs
    and now.baseline == was.baseline
}

// The cents that a ship loses by moving to `start`, with a part of a cent rounded in its favor.
spec fn Deal.loss(self, index: Int, start: Int) -> Int {
  ((@costs[index] else 0) * (start - @starts[index])).ceil_div(60)
}

// What a ship is paid from one deal to the next, beyond its loss.
spec fn share(was: Deal, now: Deal, index: Int) -> Int {
  now.payments[index] - was.payments[index] - was.loss(index, now.starts[index])
}

// The ships that move get the same share to within a cent, and the others get nothing. Since the
// payments balance, the shares add up to the whole saving.
spec fn shares_equally(was: Deal, now: Deal) -> Bool {
  every i in 0..was.line.size {
    if now.starts[i] == was.starts[i] {
      now.payments[i] == was.payments[i]
    } else {
      share(was, now, i) >= 0 and every j in 0..was.line.size {
        if now.starts[j] != was.starts[j] { share(was, now, i) <= share(was, now, j) + 1 }
      }
    }
  }
}

// Any safe timetable, in which nobody pays.
pub fn Deal.new(
  channel: Channel,
  now: Minute,
  line: [Ship],
  costs: [HourlyCost?],
  baseline: [Minute],
) -> Deal {
  require costs.size == line.size and baseline.size == line.size
  proved require is_safe(channel, line, baseline)

  Deal {
    channel,
    made_at: now,
    line,
    costs,
    baseline,
    starts: baseline,
    payments: List.filled(line.size, 0),
  }
}

// The cost by which a ship trades its time, or none if it keeps its time.
pub fn Deal.trading_cost(self, index: Size) -> HourlyCost? {
  require index < @line.size

  if @line[index].is_emergency or has_entered(@baseline[index], @made_at) { return none }
  @costs[index]
}

// Moves the ships to `starts` and divides the saving. Returns false, and changes nothing, if that
// isn't safe, moves a ship that keeps its time, uses a time that has gone by, or saves nothing.
pub fn Deal.exchange(edit self, starts: [Minute]) -> Bool {
  require starts.size == @line.size
  claim if result { @starts == starts } else { self == old self }

  // It's made if and only if it's allowed and saves a cent.
  claim result
    == (is_safe(@channel, @line, starts)
      and every i in 0..starts.size {
        starts[i] == (old @starts)[i]
          or (not @line[i].is_emergency
            and @costs[i] is not none
            and starts[i] >= @made_at
            and @baseline[i] > @made_at)
      }
      and range_list(0, starts.size).sum(i => (old self).loss(i, starts[i])) < 0)

  if not @may_move_to(starts) { return false }
  moves =
    List.filled_by(starts.size, i => Move { cost: @costs[i] else 0, delay: starts[i] - @starts[i] })
  prove every i in 0..starts.size { moves[i].break_even() == @loss(i, starts[i]) }
  prove moves.map(move => move.break_even())
    == range_list(0, starts.size).map(i => @loss(i, starts[i]))
  payments = money.divide_saving(moves) else return false
  @payments = added(@payments, payments)
  @starts = starts
  true
}

// Ships that stay put are already safe from each other, so this only looks at those that move.
fn Deal.may_move_to(self, starts: [Minute]) -> Bool {
  require starts.size == @line.size
  claim result
    == (is_safe(@channel, @line, starts) and every i in 0..starts.size {
      starts[i] == @starts[i] or (@trading_cost(i) is not none and starts[i] >= @made_at)
    })

  for i, start in starts {
    invariant every k in 0..i {
      every j in 0..starts.size {
        starts[k] == @starts[k]
          or j == k
          or keeps_gap(@channel, @line[k], starts[k], @line[j], starts[j])
      }
    }

    if start == @starts[i] { continue }
    if @trading_cost(i) is none or start < @made_at { return false }
    if @channel.first_entry(@line[i], start) != some(start) { return false }

    cleared = start + @channel.time_held(@line[i])
    for j, other in starts {
      invariant every k in 0..j {
        k == i or keeps_gap(@channel, @line[i], start, @line[k], starts[k])
      }

      if j != i and other < cleared and start < other + @channel.time_held(@line[j]) {
        return false
      }
    }
  }

  true
}

fn added(a: [Int], b: [Int]) -> List<Int> {
  require a.size == b.size
  claim result.size == a.size and result.sum() == a.sum() + b.sum()
  claim every i in 0..a.size { result[i] == a[i] + b[i] }

  var sums = List<Int>()
  for i in 0..a.size { sums.push(a[i] + b[i]) }

  sums
}
