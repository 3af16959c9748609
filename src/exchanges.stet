// The search for exchanges that lower the total cost. It only proposes them, and `Deal.exchange`
// decides, so a mistake here can miss a saving but can't harm a ship.
import ./deal { Deal, has_same_terms }
import ./minutes { Minute }
import ./money { HourlyCost }
import ./timetable { Channel, Ship, Window }

// Roughly how many times the search may look at a ship. Other writers wait while a round closes or
// is revised, so a round that needs more keeps the exchanges that were found by then. This much
// takes up to half a second, and a change to the store is meant to take no more than one.
const max_work = 15_000_000

// Makes exchanges until none saves anything. Neighbors go first, so that a saving is divided
// between just the two ships that produce it wherever that's possible.
pub fn make_all(edit deal: Deal) {
  claim has_same_terms(old deal, deal)

  var search = Search(deal)
  loop {
    while search.sweep(edit deal, 1) {}

    var has_saved = false
    for distance in 2..search.order.size {
      if search.sweep(edit deal, distance) { has_saved = true }
    }

    if not has_saved { return }
  }
}

// A ship that trades its time, and its index in the line. Its `openings` are the stretches, in
// order, in which it could enter if only the ships that keep their times were there.
data Trader { index: Size, cost: HourlyCost, time_held: Int, openings: List<Opening> }

data Opening { first: Minute, last: Minute }

fn Trader.first_entry(self, earliest: Minute) -> Minute? {
  opening = try @openings.get(@openings.partition_point(each => each.last < earliest))
  max(earliest, opening.first)
}

// `kept` is the time that's held by the ships that keep theirs, in order.
fn openings_for(channel: Channel, ship: Ship, kept: [Window]) -> List<Opening> {
  time_held = channel.time_held(ship)
  var openings = List<Opening>()
  for tide in ship.tides else [Window { from: channel.from, until: channel.until }] {
    var first = max(tide.from, max(ship.arrives, channel.from))
    last = min(tide.until - ship.crossing, channel.until - time_held)
    for held in kept {
      last_before = min(last, held.from - time_held)
      if first <= last_before { openings.push(Opening { first, last: last_before }) }
      first = max(first, held.until)
    }

    if first <= last { openings.push(Opening { first, last }) }
  }

  openings
}

// The two ships trade places, or the last passes all from the first on, or they all pass the first.
type Kind = swap | advance | defer

// A change to the order of passage, from the place `first` to the place `last`.
data Exchange { kind: Kind, first: Int, last: Int }

// The old place of the ship that has this place afterward.
fn Exchange.source(self, place: Int) -> Int {
  if place < @first or place > @last { return place }
  match @kind {
    :swap => if place == @first { @last } else if place == @last { @first } else { place }
    :advance => if place == @first { @last } else { place - 1 }
    :defer => if place == @last { @first } else { place + 1 }
  }
}

// `order` has indexes into `traders`, in the order of passage.
type Search { traders: List<Trader>, order: List<Int>, work_left: Int }

fn Search.new(deal: Deal) -> Search {
  by_time = List.filled_by(deal.line.size, i => i).sorted_by(i => deal.starts[i])
  kept = by_time.filter(i => deal.trading_cost(i) is none).map(i => {
    Window { from: deal.starts[i], until: deal.starts[i] + deal.channel.time_held(deal.line[i]) }
  })

  traders = by_time.filter_map(index => {
    cost = try deal.trading_cost(index)
    ship = deal.line[index]
    Trader {
      index,
      cost,
      time_held: deal.channel.time_held(ship),
      openings: openings_for(deal.channel, ship, kept),
    }
  })

  Search { traders, order: List.filled_by(traders.size, i => i), work_left: max_work }
}

// Tries every exchange whose ends are this far apart, and returns whether it made any.
fn Search.sweep(edit self, edit deal: Deal, distance: Int) -> Bool {
  var has_saved = false
  for first in 0..@order.size - distance {
    for kind in Kind.all {
      if @work_left <= 0 { return false }
      if distance == 1 and kind is not :swap { continue }  // For neighbors, the kinds are the same.
      if @attempt(edit deal, Exchange { kind, first, last: first + distance }) { has_saved = true }
    }
  }

  has_saved
}

fn Search.attempt(edit self, edit deal: Deal, exchange: Exchange) -> Bool {
  // Most exchanges save nothing, so find that out before building a timetable.
  var saving = 0, work = 1
  fits = @retime(deal, exchange, (trader, start) => {
    saving += trader.cost * (deal.starts[trader.index] - start)
    work += 1
  })

  @work_left -= work
  if not fits or saving <= 0 { return false }

  var starts = copy deal.starts
  _ = @retime(deal, exchange, (trader, start) => starts[trader.index] = start)
  @work_left -= work * starts.size
  if not deal.exchange(starts) { return false }
  @order = List.filled_by(@order.size, place => @order[exchange.source(place)])
  true
}

// Gives `visit` the new start of each ship that the exchange may move, which includes later ones if
// it makes or takes room. Returns false if a ship would have no passage.
fn Search.retime(self, deal: Deal, exchange: Exchange, visit: fn(Trader, Minute)) -> Bool {
  var earliest = deal.made_at
  if exchange.first > 0 {
    ahead = @traders[@order[exchange.first - 1]]
    earliest = deal.starts[ahead.index] + ahead.time_held
  }

  for place in exchange.first..@order.size {
    trader = @traders[@order[exchange.source(place)]]
    start = trader.first_entry(earliest) else return false
    if place > exchange.last and start == deal.starts[trader.index] { break }
    visit(trader, start)
    earliest = start + trader.time_held
  }

  true
}
