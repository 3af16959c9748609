// The routes for rounds.
import error
import json { Json }
import server/http { Created, Reply, Request, Response, SignedIn, Staff }
import server/verbs { Verbs }
import ./closing
import ./minutes { WholeMinute }
import ./state { database, Round, State }
import ./timetable { Channel, Length, max_length }

pub fn add_routes(edit router: http.Router<Text>) {
  router.write("POST /rounds", open)
  router.read("GET /rounds", list)
  router.read("GET /rounds/:round_id", show)
  router.write("DELETE /rounds/:round_id", cancel)

  // Closing the largest round comes too near the usual limit.
  router.with(
    http.Options { cpu: 2s },
    group => group.write("POST /rounds/:round_id/close", close_early),
  )
}

data NewRound is Json {
  closes_at: Moment,
  starts_at: WholeMinute,
  ends_at: WholeMinute,
  gap_minutes: Length,
}

pub data RoundResponse is Json {
  id: Text,
  closes_at: Moment,
  starts_at: Moment,
  ends_at: Moment,
  gap_minutes: Int,
  is_closed: Bool,
  revision: Int,
}

fn response_for(id: Str, round: Round) -> RoundResponse {
  RoundResponse {
    id,
    closes_at: round.closes_at,
    starts_at: minutes.to_moment(round.channel.from),
    ends_at: minutes.to_moment(round.channel.until),
    gap_minutes: round.channel.gap,
    is_closed: round.is_closed(),
    revision: round.revisions.size,
  }
}

fn NewRound.to_round(self, now: Moment) -> Round {
  claim if succeeds {
    60 * result.channel.from == @starts_at.seconds()
      and 60 * result.channel.until == @ends_at.seconds()
      and result.channel.gap == @gap_minutes
      and result.closes_at == @closes_at
      and result.is_open(now)
  }

  (from, until) = (minutes.from_moment(@starts_at), minutes.from_moment(@ends_at))
  error.check(now < @closes_at, "closes_at must be in the future")
  error.check(@closes_at <= @starts_at, "closes_at can't be after starts_at")
  error.check(from < until, "ends_at must be after starts_at")
  error.check(until - from <= max_length, "a round can't be longer than 31 days")
  Round { closes_at: @closes_at, channel: Channel { from, until, gap: @gap_minutes } }
}

fn open(center: Staff<Text>, request: Request, new: NewRound) -> Response {
  database.write(request, center, (state, tx) => {
    (id, round) = (tx.new_id(), new.to_round(tx.now))
    state.rounds.insert(id, round)
    if state.is_channel_taken(id, round.channel) {
      fail error.conflict("another round has the channel at that time, or within the safe gap")
    }

    Created(response_for(id, round)).respond()
  })
}

fn cancel(center: Staff<Text>, request: Request, round_id: Str) -> Response {
  database.write(request, center, (state, tx) => {
    _ = state.open_round(round_id, tx.now)
    state.rounds.remove(round_id)
    _ = state.ships.remove_range(:under(round_id))
    state.remove_round_costs(round_id)
    http.empty(204)
  })
}

fn close_early(center: Staff<Text>, request: Request, round_id: Str) -> Response {
  database.write(request, center, (state, tx) => {
    _ = state.open_round(round_id, tx.now)
    closing.close(edit state, edit tx, round_id)
    http.json_of(200, round_for(state, round_id))
  })
}

type PageSize = Int where 1 <= it <= 200
pub data Wanted is http.Query { from: Text = "", limit: PageSize = 50 }

pub data RoundsResponse { rounds: List<RoundResponse>, next: Text? }
RoundsResponse is Json { writes_null = true }

fn list(_: SignedIn<Text>, request: Request, wanted: Wanted) -> RoundsResponse {
  database.read(request, state => page_of(state, wanted))
}

fn show(_: SignedIn<Text>, request: Request, round_id: Str) -> RoundResponse {
  database.read(request, state => round_for(state, round_id))
}

// The round that starts last comes first.
pub fn page_of(state: State, wanted: Wanted) -> RoundsResponse {
  rounds = state.rounds.all_by(it => it.start).reversed()
  page = rounds.page(wanted.from, wanted.limit, (id, round) => response_for(id, round))
  RoundsResponse { rounds: page.items, next: page.next }
}

pub fn round_for(state: State, round_id: Str) -> RoundResponse {
  response_for(round_id, error.found(state.rounds.get(round_id)))
}
