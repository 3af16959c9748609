# Paying to Pass the Queue

An HTTP service that reorders the ships waiting for a narrow channel by their sealed costs of delay.
The traffic center opens a *round*, which is a stretch of the channel's time, and enters its ships.
Each agent privately states what an hour of waiting costs. At closing the service starts from
arrival order, makes exchanges that lower the total cost, and divides each saving equally between
the ships that it moves. Every ship gets a passage time, and a charge or compensation. After that,
only an emergency changes the timetable.

NOTES.md has the finer rules.

## Run it

    stet build
    CENTER_NAME=center CENTER_PASSWORD='a long password' tmp/main

It listens on 127.0.0.1:8080 and saves to data/, unless you set `HOST`, `PORT` or `DATA`. The two
`CENTER_` settings create the center's account, if its name was never taken. Then, with curl and jq:

    api=127.0.0.1:8080
    token() { curl -s $api/$1 --json '{"name":"'$2'","password":"a long password"}' | jq -r .token; }
    call() { curl -s -H "Authorization: Bearer $1" -X $2 $api$3 --json "$4"; }
    center=$(token login center) ann=$(token join ann) bo=$(token join bo)

    round=/rounds/$(call $center POST /rounds '{"closes_at":"2040-05-01T05:00:00Z",
      "starts_at":"2040-05-01T06:00:00Z", "ends_at":"2040-05-01T20:00:00Z", "gap_minutes":10}' | jq -r .id)
    aurora=$(call $center POST $round/ships '{"name":"Aurora", "agent":"ann",
      "arrives_at":"2040-05-01T03:00:00Z", "passage_minutes":50}' | jq -r .id)
    borealis=$(call $center POST $round/ships '{"name":"Borealis", "agent":"bo",
      "arrives_at":"2040-05-01T04:00:00Z", "passage_minutes":50,
      "tide_windows":[{"from":"2040-05-01T05:30:00Z", "until":"2040-05-01T09:00:00Z"}]}' | jq -r .id)

    call $ann PUT $round/ships/$aurora/cost '{"cents_per_hour":10000}'
    call $bo PUT $round/ships/$borealis/cost '{"cents_per_hour":90000}'
    call $center POST $round/close | jq .is_closed
    call $center GET $round/ships | jq -c '.ships[] | [.name, .passage[]]'

Trading places saves $800. Borealis pays Aurora the $100 that the hour costs her, and half of the
saving:

    ["Borealis","2040-05-01T06:00:00.000Z","2040-05-01T06:50:00.000Z",50000,0]
    ["Aurora","2040-05-01T07:00:00.000Z","2040-05-01T07:50:00.000Z",0,50000]

**A round has to close before `starts_at` for a ship due then to trade.** A ship counts as having
entered from the first second of its minute. So at any closing, on time or late, one whose
arrival-order minute has begun keeps that time, and neither pays nor is paid.

## Handing a ship to another agent

Until closing, the center may amend a ship's `agent`, alone or with its other fields. In the
example, before the round is closed:

    cy=$(token join cy)
    call $center PATCH $round/ships/$aurora '{"agent":"cy"}' | jq -r .agent

The ship keeps its id, its other details and its place in arrival order. From then on it's Cy's, and
Ann gets 404 for it. The name may be in any case. One with no account, a center's, or null gets 400,
and a refused request saves nothing.

**A cost isn't handed over.** Cy can't see Ann's, and it doesn't count while the ship is his, so the
ship takes no part in trades until he states his own. If it's handed back to Ann, hers counts again,
as she left it.

## Emergencies after closing

**Agents: an emergency can cost your ship its time, and nothing is refunded.** Making room is
unpaid, and earlier amounts stand, even if your ship loses a time that it bought, is held over or
becomes an emergency. So it can end up worse off than under arrival order. That promise is judged at
closing, and a revision's promise is judged against its baselines.

In a closed round, the center may enter a new emergency or declare a ship one. Each makes one
*revision*, which is saved whole or not at all:
1. Ships whose entry minute has begun, and earlier emergencies, keep their times.
2. The emergency takes the first safe time that those leave, from the current minute on.
3. The others make room, in order of when the tide window that holds their previous time ends,
   soonest first. The round's end counts instead for a ship with no windows, or whose window ends
   after the round does. Ties go by previous time. Each takes the first safe time left that isn't
   before its previous one. That is its *baseline*.
4. A ship with no such time in the round is *held over*. It has no time from then on, unless it's
   declared an emergency. **A ship can still be held over where another order would fit them all,**
   as when its last tide goes to a ship that could have waited for another.
5. The ships of step 3 that have a baseline and a stated cost trade as at closing, starting from
   their baselines. None may go before its previous time. New amounts are added to the old.

**An accepted emergency can't be undone or amended.** So a revision that would hold a ship over gets
409 `would_hold_over` and changes nothing, unless the request's query has `may_hold_over=true`.
Check the emergency's details before you send that. A mistake that only delays ships is accepted at
once.

To go on with the example:

    call $center POST $round/emergencies '{"name":"Mercy", "agent":"ann",
      "arrives_at":"2040-05-01T06:00:00Z", "passage_minutes":50}' | jq -r .passage.enters_at
    call $bo GET $round/ships/$borealis | jq -c '.history[] | [.[]]'

Mercy takes 06:00. Borealis is back at 07:00, and still owes the $500:

    2040-05-01T06:00:00.000Z
    [0,"2040-05-01T07:00:00.000Z","2040-05-01T06:00:00.000Z",50000,0]
    [1,"2040-05-01T07:00:00.000Z","2040-05-01T07:00:00.000Z",0,0]

## Replacing a leaked center password

Restart with a new password **and a name that no account has ever had:**

    CENTER_NAME=harbor CENTER_PASSWORD='another long password' tmp/main

That creates a new center's account, and shuts every earlier one for good. Their logins get 403, and
their tokens 401. Agents and rounds are untouched, so whatever was done with the leaked password
stands.

**A new password under the same name is ignored.** A start that creates no account changes no
account and ends no session. That's also so if the name is unset, an agent has joined under it, or
the password is refused, and the server starts all the same. So check that the new account logs in,
and that the old one doesn't.

If an earlier release left you with two center's accounts, both work until you replace them in this
way, with a third name.

## Routes

| Route | Who | What |
|-|-|-|
| `POST /join`, `/login` | anyone | `name` and `password` give a bearer `token`. Whoever joins is an agent |
| `POST /logout` | signed in | Ends the session |
| `POST /rounds` | center | `closes_at`, `starts_at`, `ends_at`, `gap_minutes` |
| `GET /rounds`, `/rounds/:r` | signed in | A round's `revision` is the number made so far. The list takes `limit`, and a page's `next` as `from` |
| `DELETE /rounds/:r` | center | Cancels an open round |
| `POST /rounds/:r/close` | center | Closes it now. Otherwise it closes itself at `closes_at` |
| `POST /rounds/:r/ships` | center | `name`, `agent`, `arrives_at`, `passage_minutes`, and optionally `tide_windows` and `is_emergency` |
| `PATCH`, `DELETE /rounds/:r/ships/:s` | center | Amends any of an entry's fields, including `agent`, or withdraws the ship |
| `POST /rounds/:r/emergencies` | center | Enters an emergency in a closed round, with any entry's fields but `is_emergency`. The query may have `may_hold_over` |
| `POST /rounds/:r/ships/:s/emergency` | center | Declares a ship of a closed round an emergency. The query may have `may_hold_over` |
| `GET /rounds/:r/ships`, `/rounds/:r/ships/:s` | center, or the ship's agent | Adds `arrival_order_enters_at`, `history`, and after closing a `passage` with `enters_at`, `leaves_at`, `charge_cents` and `compensation_cents` |
| `PUT`, `GET`, `DELETE /rounds/:r/ships/:s/cost` | the ship's agent | `cents_per_hour` |
| `GET /healthz` | anyone | Whether the server is ready |

A `passage` has the ship's latest times, which are null if it's held over, and its net amount. A
closed round's list goes by those times, with held-over ships last, in the order entered.
`arrival_order_enters_at` stays as at closing, and for a new emergency is the time that it gets.

`history` is empty before closing. It then has an item for closing, which is revision 0, and one for
each revision that entered the ship or changed its time or amount, oldest first. An item has
`revision`, `baseline_enters_at`, `enters_at`, and that step's own `charge_cents` and
`compensation_cents`.

Times are RFC 3339, and all but `closes_at` are whole minutes. A write may carry an
`idempotency-key` header. A refusal has an `error` and a `message`. These 409s are the service's
own:

| `error` | Why |
|-|-|
| `closed`, `not_closed` | The round has closed, or for an emergency's route, hasn't |
| `duplicate_ship` | The round has a ship of that name |
| `no_passage` | The `ship` that it names would be left without a time. In a revision, that's the emergency |
| `not_waiting` | The declared ship is already an emergency, or its entry minute has begun |
| `too_many_revisions` | The round has had 20 |
| `would_hold_over` | The revision would hold ships over, and `may_hold_over` isn't `true`. Of those, `ship` names the one whose previous time is earliest. Ships already held over don't count |

## Limits to know about

- **Nobody is told of a handover,** although it switches a cost off or on. The center has to tell
  both agents itself.
- **The server's log shows who stated a cost,** by the account's id, though it doesn't show the
  amount. Keep the log from anyone who mustn't know that.
- **A stranger can join under a name that looks like an agent's,** such as "ann" with a Cyrillic
  first letter, and naming that account gives the stranger the ship. Anyone may join, so the center
  has to learn an agent's exact account name from them.
- **An emergency can't run past its round's end.** It gets `no_passage`, even if the channel is empty
  and the next round begins right then.
- **A ship that waited through an outage gets no other time in its round.** The channel is taken to
  have run in arrival order while the server was down, so a ship whose minute began then counts as
  having entered, and can't be declared an emergency or entered again under its name.
- **With memory full, no round closes** and no emergency is taken, although `/healthz` still answers
  200. Closed rounds are never removed, so the data only grows, but canceling open ones makes room.
- **Others' wrong passwords can slow the center's login,** which may get 429 while they come from
  the same address. A session that the center already has goes on working.

## What's proved

**Of the closing of every round in the store,** by its stored ships and costs, whichever route or
job saved it (src/promises.stet):
- Each ship gets just one passage.
- By the cost that its agent at closing stated, no ship is worse off than under arrival order. None
  is charged unless it goes earlier.
- Arrival order puts emergencies first and the rest as they arrived, with ties in order of id. It
  gives each ship the first safe time that those ahead of it leave.
- Each ship passes after it has arrived, inside the round and one of its tide windows, and at least
  the safe gap from every other ship. Between two rounds, that's the longer of their gaps.
- An emergency, or a ship with no stated cost, keeps its arrival-order time, and neither pays nor is
  paid.
- Charges and compensation add up to exactly zero.

**Of every revision,** in the same way (src/revision_promises.stet and src/state.stet):
- It's the only change that a closed round can have, and only the center makes one, up to 20 times.
  It adds one emergency or declares one ship, and changes no other ship's details, no cost, and
  nothing that closing or an earlier revision saved.
- The emergency gets a time, and the baselines are those of steps 2 and 3. A ship is held over only
  if step 3 leaves it no time. The revision looks at no cost for this, but it goes by the times that
  earlier trades gave. So a ship that sold its time may be held over in place of the buyer.
- No ship but the emergency goes earlier than before, or gets a time after being held over.
- Arrivals, tides and gaps are respected as at closing, between rounds too.
- By its stated cost, no ship is worse off than at its baseline. An emergency, or a ship with no
  stated cost, keeps its baseline, and neither pays nor is paid.
- The revision's own charges and compensation add up to exactly zero.

**Of hold-overs** (src/revising.stet and src/emergencies.stet): on both emergency routes, each ship
that had a time still has one afterward, unless the request's `may_hold_over` was `true`. That
`would_hold_over` is only given where a ship would be held over, which ship it names, and that
`true` changes nothing else, are only tested.

**Of times that have gone by** (src/state.stet): however late a round is closed or revised, no ship
is moved from or to a minute that's over by the server's clock, or is charged or paid for one. And
at closing, a ship whose arrival-order minute has begun, even by a second, keeps that time, and
neither pays nor is paid. Another ship may still be moved to the minute that's under way, if the
channel is free.

The proofs above cover what this release saves, starting from an empty store. They don't cover
rounds that an earlier release saved (NOTES.md), or say that a round ever closes.

**Of each exchange that the search proposes** (src/deal.stet):
- It's made if and only if it's safe, saves a cent, uses no time that has gone by, and moves no
  emergency, no ship that has entered and no ship without a stated cost.
- The ships that it moves are paid for their delay or charged for their gain, and get equal shares
  of the saving, to within a cent. The others get nothing from it.

That a round makes any exchange, and that its saved amounts are the sums of those shares, is only
tested.

**Of who may change what** (src/state.stet):
- Only the center changes a ship, its emergency priority or its agent.
- Only a ship's agent states its cost. While the ship is in its round, nobody else changes or erases
  that cost, though it stops counting if the center hands the ship to someone else.
- Once the round has closed or its deadline has come, nobody can change any of that, except that a
  revision adds or declares its emergency.

**Of a handover** (src/ships_proofs.stet): changing just a ship's agent changes no ship's details,
place in line or time under arrival order. That the route changes just the agent, and to the one who
was named, is only tested.

**Of sealed costs:**
- A cost is sealed without change, and is what its owner then reads. Closing and revisions read only
  the one that the ship's present agent stated.
- No GET tells anyone else anything of a cost, even whether one was stated, except through the times
  and amounts of a closed round. That includes the center and the ship's next agent. It's proved of
  the five GETs that src/privacy.stet lists.
- A cost is unsealed only for its owner, for closing and for a revision (src/main.stet). Only the
  deadline's job and the center's route close a round, and only the two emergency routes revise one.

That a write's reply or refusal gives no cost away is only tested, and nothing checks how long a
reply takes.

**A cost can still be learned in two ways.** In a small round, times and amounts can give it away:
in the first example, Bo can work out Ann's cost from his own cost and his charge. And the data
folder isn't encrypted, so whoever can read it can read every cost.

**Of replies** (src/ships.stet and src/history.stet):
- A GET shows a ship only to the center and its agent, with its stored name, agent and details.
- After closing, both can always read it and find it in their lists, with its latest times, net
  amount and history as they were saved. A revision only adds to a history.

**Of requests:** a ship's times, tides and priority, and a round's times and gap, are converted for
storing without change.

All of this trusts the libraries that store rows, sign callers in and read and write JSON. The
proofs of replies are about the functions that build them, and stop short of the handlers that call
those.

**Checked on every write, and not proved:** until closing, every ship has a passage under arrival
order, whether the ship or its round changes, and a round has at most 200 ships. Closing relies on
both.

**Checked on every revision:** ships that have entered, and earlier emergencies, keep their times.
It's proved that a revision isn't saved otherwise, but only tested that the check always passes.

**Only tested:**
- That the search finds the savings, against a plain model, and the known best order where every
  ship is waiting and there are no tides.
- That valid requests are accepted, and that a ship or an emergency is refused only if it really has
  no time. Revisions are compared with a plain model.
- That where ships and the emergency arrive on the hour, each take an hour and have at most one
  tide, none is held over if any order fits them all.
- That each handler passes on its real caller and inputs, such as the cost or the new emergency that
  was sent, and that ids rise in the order that ships are entered.
- The times that an open round shows, the order of lists, a round's `revision`, and the replies to
  writes.
- That the whole server keeps a cost secret. Two worlds differ only in one cost, and others try
  every route: before closing, with an exchange to come in one of them, after it, after revisions,
  and after handovers.
- That a round closes on time, through races and crashes, and that a revision or a handover is saved
  whole.
- That a new center's account shuts every earlier one, on every route and through crashes, and that
  other starts change no account.

test/run.stet runs rounds of the largest size through the built server, and leaves one of them to
close itself. In each, it hands ships over and back, takes 20 emergencies, and has one refused that
would hold ships over. Then it replaces the center's account.
