# Paying to Pass the Queue

An HTTP service that reorders the ships waiting for a narrow channel by their sealed costs of delay.
The traffic center opens a *round*, which is a stretch of the channel's time, and enters its ships.
Each agent privately states what an hour of waiting costs. At closing the service starts from
arrival order, makes exchanges that lower the total cost, and divides each saving equally between
the ships that it moves. Every ship gets a passage time, and a charge or compensation.

NOTES.md has the open questions and the finer rules.

## Run it

    stet build
    CENTER_NAME=center CENTER_PASSWORD='a long password' tmp/main

It listens on 127.0.0.1:8080 and saves to data/, unless you set `HOST`, `PORT` or `DATA`. The two
`CENTER_` settings create the center's account, once. Then, with curl and jq:

    api=127.0.0.1:8080
    token() { curl -s $api/$1 --json '{"name":"'$2'","password":"a long password"}' | jq -r .token; }
    call() { curl -s -H "Authorization: Bearer $1" -X $2 $api$3 --json "$4"; }
    center=$(token login center) ann=$(token join ann) bo=$(token join bo)

    round=/rounds/$(call $center POST /rounds '{"closes_at":"2040-05-01T05:00:00Z",
      "starts_at":"2040-05-01T06:00:00Z", "ends_at":"2040-05-01T20:00:00Z", "gap_minutes":10}' | jq -r .id)
    aurora=$(call $center POST $round/ships '{"name":"Aurora", "agent":"ann",
      "arrives_at":"2040-05-01T03:00:00Z", "passage_minutes":50}' | jq -r .id)
    borealis=$(call $center POST $round/ships '{"name":"Borealis", "agent":"bo",
      "arrives_at":"2040-05-01T04:00:00Z", "passage_minutes":50,
      "tide_windows":[{"from":"2040-05-01T05:30:00Z", "until":"2040-05-01T09:00:00Z"}]}' | jq -r .id)

    call $ann PUT $round/ships/$aurora/cost '{"cents_per_hour":10000}'
    call $bo PUT $round/ships/$borealis/cost '{"cents_per_hour":90000}'
    call $center POST $round/close | jq .is_closed
    call $center GET $round/ships | jq -c '.ships[] | [.name, .passage[]]'

Trading places saves $800. Borealis pays Aurora the $100 that the hour costs her, and half of the
saving:

    ["Borealis","2040-05-01T06:00:00.000Z","2040-05-01T06:50:00.000Z",50000,0]
    ["Aurora","2040-05-01T07:00:00.000Z","2040-05-01T07:50:00.000Z",0,50000]

## Routes

| Route | Who | What |
|-|-|-|
| `POST /join`, `/login` | anyone | `name` and `password` give a bearer `token`. Whoever joins is an agent |
| `POST /logout` | signed in | Ends the session |
| `POST /rounds` | center | `closes_at`, `starts_at`, `ends_at`, `gap_minutes` |
| `GET /rounds`, `/rounds/:r` | signed in | The list takes `limit`, and a page's `next` as `from` |
| `DELETE /rounds/:r` | center | Cancels an open round |
| `POST /rounds/:r/close` | center | Closes it now. Otherwise it closes itself at `closes_at` |
| `POST /rounds/:r/ships` | center | `name`, `agent`, `arrives_at`, `passage_minutes`, and optionally `tide_windows` and `is_emergency` |
| `PATCH`, `DELETE /rounds/:r/ships/:s` | center | Amends anything but the agent, or withdraws the ship |
| `GET /rounds/:r/ships`, `/rounds/:r/ships/:s` | center, or the ship's agent | Adds `arrival_order_enters_at`, and after closing a `passage` with `enters_at`, `leaves_at`, `charge_cents` and `compensation_cents` |
| `PUT`, `GET`, `DELETE /rounds/:r/ships/:s/cost` | the ship's agent | `cents_per_hour` |
| `GET /healthz` | anyone | Whether the server is ready |

Times are RFC 3339, and all but `closes_at` are whole minutes. A refusal has an `error` and a
`message`. Three 409s are the service's own: `closed`, `duplicate_ship`, and `no_passage`, which
names the `ship` that would be left without a time. A write may carry an `idempotency-key` header.

## What's proved

Of the passages that closing works out, for any ships and costs:
- By its stated cost, no ship is worse off than under arrival order. None is charged unless it goes
  earlier.
- Each ship passes after it has arrived, inside the round and one of its tide windows, and at least
  the safe gap from every other ship in the round.
- An emergency, or a ship with no stated cost, keeps its arrival-order time, and neither pays nor is
  paid.
- Charges and compensation add up to exactly zero.

The search only proposes exchanges. Each is checked as it's proposed, and dropped if it's unsafe or
saves nothing, and it's that check and the payments that are proved. Also proved:
- Arrival order puts emergencies first and the rest as they arrived, and gives each ship the first
  safe time that those ahead of it leave.
- The ships in one exchange get equal shares of its saving, to within a cent.
- No route lets anyone but the center change a ship or its emergency priority, or anyone but its
  agent state or change its cost. None does either after closing, or changes a closed round.
- A stored cost is unsealed only for the account that stated it, and by the code that closes a round.

**Checked on every write:** rounds don't overlap, every ship has a passage under arrival order, and a
closed round has one passage for each ship, whose payments balance.

**Only tested:** that the search finds the savings (against a plain model, and the known best order
where every ship is waiting and there are no tides), that a ship is refused only if it really has no
time, that the right ships and costs go into closing and its results into replies, who sees which
ships, that no reply gives a cost away before closing, and closing on time through races and crashes.
test/run.stet runs rounds of the largest size through the built server.
