# Paying to Pass the Queue

Ships wait for a narrow port channel in the order that they arrived, although an hour of waiting
costs some of them far more than others. This HTTP service lets a ship in a hurry go earlier, and
has it pay the ships that wait longer. By the cost that it stated, no ship ends up worse off at
closing than if it had kept its place, and the port keeps none of the money.

Two kinds of people use it. The traffic *center* opens a *round*, which is a stretch of the
channel's time, and enters the ships that will pass in it. Each ship has an *agent*, who privately
states what an hour of waiting costs that ship.

When the round *closes*, the service first works out *arrival order*. That puts emergencies first
and the other ships as they arrived, with ties in the order that they were entered. Each ship takes
the first safe time that those ahead of it leave, so one may pass while another waits for the tide.
The service then makes exchanges that lower the total cost, and divides each saving equally between
the ships that it moves. Every ship gets a passage time, and a charge or compensation. After that,
only an emergency changes the timetable.

This page runs an example, and then lists the routes, the limits, what is proved and what is only
tested. NOTES.md has the finer rules, and AGENTS.md says where things are in the code.

## Running a round

The commands on this page make one example, which needs curl and jq. Run them in order, in one
shell, from the project's top folder, and with no data/ folder left from an earlier run.

First build the server and start it. It listens on 127.0.0.1:8080 and saves to data/, unless you set
`HOST`, `PORT` or `DATA`. The two `CENTER_` settings create the center's account, if its name was
never taken.

```sh
stet build
CENTER_NAME=center CENTER_PASSWORD='a long password' tmp/main > server.log 2>&1 &
server=$! api=127.0.0.1:8080
until curl -sf $api/healthz > /dev/null; do sleep 1; done
```

The center logs in, and three agents join. Each gets a token, which `call` sends with a request.

```sh
token() { curl -s $api/$1 --json '{"name":"'$2'","password":"a long password"}' | jq -r .token; }
call() { curl -s -H "Authorization: Bearer $1" -X $2 $api$3 --json "$4"; }
center=$(token login center) ann=$(token join ann) bo=$(token join bo) cy=$(token join cy)
```

### Opening the round and entering its ships

The center opens a round from 06:00 to 20:00, with a safe gap of 10 minutes between ships. It enters
Aurora, and then Borealis, which arrives an hour later and can only pass inside a tide window.

```sh
round=/rounds/$(call $center POST /rounds '{"closes_at":"2040-05-01T05:00:00Z",
  "starts_at":"2040-05-01T06:00:00Z", "ends_at":"2040-05-01T20:00:00Z", "gap_minutes":10}' | jq -r .id)
aurora=$(call $center POST $round/ships '{"name":"Aurora", "agent":"ann",
  "arrives_at":"2040-05-01T03:00:00Z", "passage_minutes":50}' | jq -r .id)
borealis=$(call $center POST $round/ships '{"name":"Borealis", "agent":"cy",
  "arrives_at":"2040-05-01T04:00:00Z", "passage_minutes":50,
  "tide_windows":[{"from":"2040-05-01T05:30:00Z", "until":"2040-05-01T09:00:00Z"}]}' | jq -r .id)
```

### Handing a ship to another agent

Until closing, the center may amend a ship's `agent`, alone or with its other fields. Here it hands
Borealis from Cy to Bo.

```sh
call $center PATCH $round/ships/$borealis '{"agent":"bo"}' | jq -r .agent
```
```text
bo
```

The ship keeps its id, its other details and its place in arrival order. From then on it's Bo's, and
Cy gets 404 for it. The name may be in any case. A name with no account, a center's name or null
gets 400, and a refused request saves nothing.

**A cost isn't handed over.** If Cy had stated one, Bo couldn't see it, and it wouldn't count while
the ship is Bo's. If the ship were handed back to Cy, that cost would count again, as Cy left it.

### Stating costs and closing

An hour costs Ann's ship $100 and Bo's $900. A ship whose agent states no cost keeps its time, and
takes no part in trades. The round would close itself at `closes_at`, but here the center closes it
early, and then lists each ship's entry, exit, charge and compensation.

```sh
call $ann PUT $round/ships/$aurora/cost '{"cents_per_hour":10000}'
call $bo PUT $round/ships/$borealis/cost '{"cents_per_hour":90000}'
call $center POST $round/close | jq .is_closed
call $center GET $round/ships | jq -c '.ships[] | [.name, .passage[]]'
```
```text
true
["Borealis","2040-05-01T06:00:00.000Z","2040-05-01T06:50:00.000Z",50000,0]
["Aurora","2040-05-01T07:00:00.000Z","2040-05-01T07:50:00.000Z",0,50000]
```

Trading places saves $800. Borealis pays Aurora the $100 that the hour costs her and half of the
saving, which comes to 50,000 cents.

**A round has to close before `starts_at` for a ship with that time to trade.** A ship counts as
having entered from the first second of its minute. So at any closing, on time or late, one whose
arrival-order minute has begun keeps that time, and neither pays nor is paid.

## Emergencies after closing

**Agents: an emergency can cost your ship its time, and nothing is refunded.** Making room is
unpaid, and earlier amounts stand, even if your ship loses a time that it bought, is held over or
becomes an emergency. So it can end up worse off than under arrival order. That promise is judged at
closing, and a revision's promise is judged against its baselines.

In a closed round, the center may enter a new emergency or declare a ship one. Each makes one
*revision*, which is saved whole or not at all:
1. Ships whose entry minute has begun, and earlier emergencies, keep their times.
2. The emergency takes the first safe time that those leave, from the current minute on.
3. The others make room, in order of when the tide window that holds their previous time ends,
   soonest first. The round's end counts instead for a ship with no windows, or whose window ends
   after the round does. Ties go by previous time. Each takes the first safe time left that isn't
   before its previous one. That is its *baseline*.
4. A ship with no such time in the round is *held over*. It has no time from then on, unless it's
   declared an emergency. **A ship can still be held over where another order would fit them all,**
   as when its last tide goes to a ship that could have waited for another.
5. The ships of step 3 that have a baseline and a stated cost trade as at closing, starting from
   their baselines. None may go before its previous time. New amounts are added to the old.

**An accepted emergency can't be undone or amended.** So a revision that would hold a ship over gets
409 `would_hold_over` and changes nothing, unless the request's query has `may_hold_over=true`.
Check the emergency's details before you send that. A mistake that only delays ships is accepted at
once.

To go on with the example, the center enters the emergency Mercy, and Bo reads his ship's history.

```sh
call $center POST $round/emergencies '{"name":"Mercy", "agent":"ann",
  "arrives_at":"2040-05-01T06:00:00Z", "passage_minutes":50}' | jq -r .passage.enters_at
call $bo GET $round/ships/$borealis | jq -c '.history[] | [.[]]'
```
```text
2040-05-01T06:00:00.000Z
[0,"2040-05-01T07:00:00.000Z","2040-05-01T06:00:00.000Z",50000,0]
[1,"2040-05-01T07:00:00.000Z","2040-05-01T07:00:00.000Z",0,0]
```

Mercy takes 06:00. Borealis is back at 07:00, and still owes the $500.

## Replacing a leaked center password

Restart the server with a new password **and a name that no account has ever had.** The example then
tries the old center's login, and ends by stopping the server.

```sh
kill $server; wait $server
CENTER_NAME=harbor CENTER_PASSWORD='another long password' tmp/main > server.log 2>&1 &
server=$!
until curl -sf $api/healthz > /dev/null; do sleep 1; done
curl -s $api/login --json '{"name":"center","password":"a long password"}' | jq -r .error
kill $server
```
```text
shut_out
```

The restart creates a new center's account, and shuts every earlier one for good. Their logins get 403, and
their tokens 401. Agents and rounds are untouched, so whatever was done with the leaked password
stands.

**A new password under the same name is ignored.** A start that creates no account changes no
account and ends no session. That's also so if the name is unset, an agent has joined under it, or
the password is refused, and the server starts all the same. So check that the new account logs in,
and that the old one doesn't.

If an earlier release left you with two center's accounts, both work until you replace them in this
way, with a third name.

## Routes

| Route | Who | What |
|-|-|-|
| `POST /join`, `/login` | anyone | `name` and `password` give a bearer `token`. Whoever joins is an agent |
| `POST /logout` | signed in | Ends the session |
| `POST /rounds` | center | `closes_at`, `starts_at`, `ends_at`, `gap_minutes` |
| `GET /rounds`, `/rounds/:r` | signed in | A round's `revision` is the number made so far. The list takes `limit`, and a page's `next` as `from` |
| `DELETE /rounds/:r` | center | Cancels an open round |
| `POST /rounds/:r/close` | center | Closes it now. Otherwise it closes itself at `closes_at` |
| `POST /rounds/:r/ships` | center | `name`, `agent`, `arrives_at`, `passage_minutes`, and optionally `tide_windows` and `is_emergency` |
| `PATCH`, `DELETE /rounds/:r/ships/:s` | center | Amends any of an entry's fields, including `agent`, or withdraws the ship |
| `POST /rounds/:r/emergencies` | center | Enters an emergency in a closed round, with any entry's fields but `is_emergency`. The query may have `may_hold_over` |
| `POST /rounds/:r/ships/:s/emergency` | center | Declares a ship of a closed round an emergency. The query may have `may_hold_over` |
| `GET /rounds/:r/ships`, `/rounds/:r/ships/:s` | center, or the ship's agent | Adds `arrival_order_enters_at`, `history`, and after closing a `passage` with `enters_at`, `leaves_at`, `charge_cents` and `compensation_cents` |
| `PUT`, `GET`, `DELETE /rounds/:r/ships/:s/cost` | the ship's agent | `cents_per_hour` |
| `GET /healthz` | anyone | Whether the server is ready |

A `passage` has the ship's latest times, which are null if it's held over, and its net amount. A
closed round's list goes by those times, with held-over ships last, in the order entered.
`arrival_order_enters_at` stays as at closing, and for a new emergency is the time that it gets.

`history` is empty before closing. It then has an item for closing, which is revision 0, and one for
each revision that entered the ship or changed its time or amount, oldest first. An item has
`revision`, `baseline_enters_at`, `enters_at`, and that step's own `charge_cents` and
`compensation_cents`.

Times are RFC 3339, and all but `closes_at` are whole minutes. A write may carry an
`idempotency-key` header. A refusal has an `error` and a `message`. These 409s are the service's
own:

| `error` | Why |
|-|-|
| `closed`, `not_closed` | The round has closed, or for an emergency's route, hasn't |
| `duplicate_ship` | The round has a ship of that name |
| `no_passage` | The `ship` that it names would be left without a time. In a revision, that's the emergency |
| `not_waiting` | The declared ship is already an emergency, or its entry minute has begun |
| `too_many_revisions` | The round has had 20 |
| `would_hold_over` | The revision would hold ships over, and `may_hold_over` isn't `true`. Of those, `ship` names the one whose previous time is earliest. Ships already held over don't count |

## Limits to know about

- **A cost can be worked out or read from the disk.** In a small round, times and amounts can give
  it away to the center or another agent, and each revision's amounts can tell more. In the example,
  Bo can work out Ann's cost from his own cost and his charge. And the data folder isn't encrypted,
  so whoever can read it can read every cost.
- **The server's log shows who stated a cost,** by the account's id, though it doesn't show the
  amount. Keep the log from anyone who mustn't know that.
- **Nobody is told of a handover,** although it switches a cost off or on. The center has to tell
  both agents itself.
- **A stranger can join under a name that looks like an agent's,** such as "ann" with a Cyrillic
  first letter, and naming that account gives the stranger the ship. Anyone may join, so the center
  has to learn an agent's exact account name from them.
- **An emergency can't run past its round's end.** It gets `no_passage`, even if the channel is empty
  and the next round begins right then.
- **A ship that waited through an outage gets no other time in its round.** The channel is taken to
  have run in arrival order while the server was down, so a ship whose minute began then counts as
  having entered, and can't be declared an emergency or entered again under its name.
- **With memory full, no round closes** and no emergency is taken, although `/healthz` still answers
  200. Closed rounds are never removed, so the data only grows, but canceling open ones makes room.
- **Others' wrong passwords can slow the center's login,** which may get 429 while they come from
  the same address. A session that the center already has goes on working.

## What is proved

The compiler proves each statement in this section for every input. The two sections after it list
what is checked as the server runs, and what is only tested.

The proofs trust the libraries that store rows, sign callers in, and read and write JSON. They cover
what this release saves, starting from an empty store, and not rounds that an earlier release saved.

**Closing is safe and fair,** by the round's stored ships and costs, whichever route or job saved it
(src/promises.stet).
- Each ship gets just one passage.
- By the cost that its agent at closing stated, no ship is worse off than under arrival order. None
  is charged unless it goes earlier.
- Arrival order puts emergencies first and the rest as they arrived, with ties in order of id. It
  gives each ship the first safe time that those ahead of it leave.
- Each ship passes after it has arrived, inside the round and one of its tide windows, and at least
  the safe gap from every other ship. Between two rounds, that's the longer of their gaps.
- An emergency, or a ship with no stated cost, keeps its arrival-order time, and neither pays nor is
  paid.
- Charges and compensation add up to exactly zero.

**So is every revision** (src/revision_promises.stet, src/rules/ and src/emergencies.stet).
- It's the only change that a closed round can have, and only the center makes one, up to 20 times.
  It adds one emergency or declares one ship, and changes no other ship's details, no cost, and
  nothing that closing or an earlier revision saved.
- The emergency gets a time, and the baselines are those of steps 2 and 3. A ship is held over only
  if step 3 leaves it no time. That looks at no cost, but it goes by the times that earlier trades
  gave, so a ship that sold its time may be held over in place of the buyer.
- On both emergency routes, each ship that had a time still has one afterward, unless the request's
  `may_hold_over` was `true`.
- No ship but the emergency goes earlier than before, or gets a time after being held over.
- Arrivals, tides and gaps are respected as at closing, between rounds too.
- By its stated cost, no ship is worse off than at its baseline. An emergency, or a ship with no
  stated cost, keeps its baseline, and neither pays nor is paid.
- The revision's own charges and compensation add up to exactly zero.

**Time that has gone by isn't traded** (src/rules/rounds.stet).
- However late a round is closed or revised, no ship is moved from or to a minute that's over by the
  server's clock, or is charged or paid for one. A ship may still be moved to the minute that's
  under way, if the channel is free.
- At closing, a ship whose arrival-order minute has begun, even by a second, keeps that time, and
  neither pays nor is paid.

**Each exchange that the search proposes is judged correctly** (src/deal.stet).
- It's made if and only if it's safe, saves a cent, uses no time that has gone by, and moves no
  emergency, no ship that has entered and no ship without a stated cost.
- The ships that it moves are paid for their delay or charged for their gain, and get equal shares
  of the saving, to within a cent. The others get nothing from it.

**Only the right people change a ship or a cost** (src/rules/ and src/ships_proofs.stet).
- Only the center changes a ship, its emergency priority or its agent.
- Changing just a ship's agent changes no ship's details, place in line or time under arrival order.
- Only a ship's agent states its cost. While the ship is in its round, nobody else changes or erases
  that cost, though it stops counting if the center hands the ship to someone else.
- Once the round has closed or its deadline has come, nobody can change any of that, except that a
  revision adds or declares its emergency.

**Costs stay sealed** (src/sealed.stet, src/privacy.stet and src/main.stet).
- A cost is sealed without change, and is what its owner then reads. Closing and revisions read only
  the one that the ship's present agent stated.
- None of the five GETs that read the stored data tells anyone else anything of a cost, even whether
  one was stated, except through the times and amounts of a closed round. That includes the center
  and the ship's next agent.
- A cost is unsealed only for its owner, for closing and for a revision. Only the deadline's job and
  the center's route close a round, and only the two emergency routes revise one.

**What is stored and shown is what was given** (src/ship_details.stet, src/rounds.stet,
src/ship_replies.stet and src/history.stet). These proofs are about the functions that convert a
request or build a reply, and stop short of the handlers that call those.
- A ship's times, tides and priority, and a round's times and gap, are converted for storing without
  change.
- A GET shows a ship only to the center and its agent, with its stored name, agent and details.
- After closing, both can always read it and find it in their lists, with its latest times, net
  amount and history as they were saved. A revision only adds to a history.

## What is checked as the server runs

It isn't proved that these checks always pass, but a change that fails one saves nothing.
- Every write checks that until closing each ship has a passage under arrival order, whether the
  ship or its round changes, and that a round has at most 200 ships. Closing relies on both.
- Every revision checks that ships that have entered, and earlier emergencies, keep their times.

## What is only tested

Nothing in this section is proved.

**Closing and trades**
- A round closes at all, and does so on time, through races and crashes.
- The search finds the savings. It's compared with a plain model, and with the known best order
  where every ship is waiting and there are no tides.
- A round makes any exchange, and its saved amounts are the sums of its exchanges' shares.

**Revisions**
- A revision is saved whole, and always passes the check that ships keep their times. Revisions are
  compared with a plain model.
- `would_hold_over` is only given where a ship would be held over, it names the right ship, and
  `may_hold_over=true` changes nothing else.
- Where ships and the emergency arrive on the hour, each take an hour and have at most one tide,
  none is held over if any order fits them all.

**Requests and replies**
- Valid requests are accepted, and a ship or an emergency gets `no_passage` only if a ship really
  has no time.
- Each handler passes on its real caller and inputs, such as the cost or the new emergency that was
  sent, and ids rise in the order that ships are entered.
- A handover changes just the agent, to the one who was named, and is saved whole.
- The times that an open round shows, the order of lists, a round's `revision` and the replies to
  writes are right.

**Secrecy and accounts**
- The whole server keeps a cost secret, in the replies and refusals of writes too. Two worlds differ
  only in one cost, and others try every route before closing, after it, after revisions and after
  handovers. Nothing checks how long a reply takes.
- A new center's account shuts every earlier one, on every route and through crashes, and other
  starts change no account.

**The largest rounds**
- test/run.stet runs rounds of the largest size through the built server. In each, it hands ships
  over and back, takes 20 emergencies, and has one refused that would hold ships over. Then it
  replaces the center's account.
- It leaves one of those rounds to close itself, and fails if that's over 20 seconds late.

`stet prove --thorough` runs the proofs, and `stet test --thorough --scripts` runs the tests.
