# Tow offer dispatch

An auto club's HTTP service. A member reports a breakdown, and the service offers the job to one suitable truck at a time, nearest first, until a driver accepts. One of the member's yearly callouts is used when the truck arrives.

- A driver has **60 seconds** to answer an offer.
- **Distance** is the straight line over the Earth's surface, and not by road.
- The **allowance year** is the calendar year in UTC. A member has 4 callouts unless a dispatcher sets another number.
- A member with **none left** is refused until the new year, or until a dispatcher raises their allowance.

NOTES.md has the finer rules.

## Running it

    stet build
    DEE=$(openssl rand -hex 24)
    DISPATCHER_TOKENS="dee:$DEE" tmp/main &

`DISPATCHER_TOKENS` lists the dispatchers, as `name:token,name:token`. The server listens on `HOST` and `PORT` (127.0.0.1 and 8080), and keeps its data in the folder `DATA` (./data). If it's called by a domain name, list that in `HOSTS`. It speaks plain HTTP, so put it behind a proxy that has TLS.

Once it says that it's listening, this takes one job from report to arrival:

    call() { curl -s -H "Authorization: Bearer $1" "127.0.0.1:8080$2" ${3:+--json "$3"}; }
    pick() { python3 -c "import json, sys; print(json.load(sys.stdin)$1)"; }

    ANN=$(call $DEE /members '{"name": "Ann", "phone": "555-0100"}' | pick '["token"]')
    DRIVER=$(call $DEE /drivers '{"name": "Tom", "phone": "555-0101"}')
    TOM=$(echo "$DRIVER" | pick '["token"]')
    call $DEE /trucks '{"name": "Truck 1", "equipment": ["flatbed"], "capacity_kg": 3500,
      "location": {"lat": 51.5, "lon": -0.12}, "on_duty": true,
      "driver": "'$(echo "$DRIVER" | pick '["id"]')'"}'

    JOB=$(call $ANN /jobs '{"location": {"lat": 51.52, "lon": -0.1}, "problem": "breakdown",
      "vehicle": {"description": "red Golf, AB12 CDE", "weight_kg": 1400}}' | pick '["id"]')
    OFFER=$(call $TOM /me/offer | pick '["offer"]["id"]')
    call $TOM /offers/$OFFER/accept '{}'
    call $TOM /jobs/$JOB/arrive '{}'
    call $ANN /me/membership    # "used":1,"remaining":3

## The API

| Who | Request | What it does |
|-|-|-|
| Member | `POST /jobs` | Reports `location`, `vehicle`, `problem` and an optional `note` |
| Member | `GET /me/membership` | Their record, and this year's `used` and `remaining` |
| Member, dispatcher | `POST /jobs/:id/cancel` | Ends a job before the truck arrives, at no cost |
| Driver | `GET /me/offer` | Their open offer, or null. Drivers poll this |
| Driver | `POST /offers/:id/accept`, `…/decline` | Answers it |
| Driver | `POST /jobs/:id/arrive` | Uses one of the member's callouts |
| Driver, dispatcher | `POST /jobs/:id/complete` | Ends a job after the arrival, and frees the truck |
| Driver | `GET`, `PATCH /me/truck` | Their truck. They may set its `location` and `on_duty` |
| All three | `GET /jobs?status=…`, `GET /jobs/:id` | The jobs that they reported or won, or all for a dispatcher. Newest first |
| Dispatcher | `GET /queue` | The jobs that no truck can be offered, oldest first |
| Dispatcher | `GET /jobs/:id/offers` | A job's past offers, and how each ended |
| Dispatcher | `POST /jobs/:id/retry` | Offers a waiting job again, to the trucks that passed too |
| Dispatcher | `POST /jobs/:id/assign` | Gives a job that nobody has won to a suitable, available `truck` |
| Dispatcher | `POST`, `GET /members`; `GET`, `PATCH /members/:id` | `name`, `phone` and `allowance` |
| Dispatcher | `POST`, `GET /drivers`; `GET`, `PATCH /drivers/:id` | `name` and `phone` |
| Dispatcher | `POST`, `GET /trucks`; `GET`, `PATCH /trucks/:id` | `name`, `equipment`, `capacity_kg`, `location`, `driver` and `on_duty` |
| Dispatcher | `POST`, `DELETE /tokens/:id` | Replaces or revokes the token of the member or driver with that id |
| Anyone | `GET /healthz` | Whether the server is ready |

Enrolling a member or a driver returns their `token`, which is shown only once. A list returns `items` and `next`, and takes `limit` (up to 200) and `from` (the last page's `next`). A write that repeats an `idempotency-key` header within a day isn't done twice. Each key takes about half a kilobyte of memory for that day, so leave it off a truck's frequent `location` updates. A refusal has a code, as in `{"error": "offer_expired", "message": "…"}`.

A job's `status` is `waiting` or `offered`, and then `accepted`, `arrived` and `completed`, or else `canceled`. A `vehicle` has a `description`, a `weight_kg` and an optional `flatbed_only`.

| `problem` | The truck's `equipment` has to include | Its `capacity_kg` has to be |
|-|-|-|
| `flat_tire` | `tire_kit` | Anything |
| `dead_battery` | `jump_starter` | Anything |
| `locked_out` | `lockout_kit` | Anything |
| `out_of_fuel` | `fuel_can` | Anything |
| `stuck` | `winch` | At least the vehicle's weight |
| `breakdown` | `flatbed`, or `wheel_lift` unless the vehicle is `flatbed_only` | At least the vehicle's weight |
| `collision` | `flatbed` | At least the vehicle's weight |

## What's proved, and what's tested

These are **proved** of what every route and the expiry timer can save. The proofs trust the server library's store and clock, and take the caller's id and role as given. They start from an empty store, and nothing checks rows that an older build saved.

- A job is only offered to or held by a truck that meets the table above, even after the truck's record changes. A truck that has an offer is on duty, and its driver has a token.
- No truck holds two jobs, and no member has two that are open.
- Each offer, when it's made, goes to the nearest available, suitable truck that hasn't passed. A tie goes to the lower id.
- No change leaves a job waiting while there's such a truck.
- An offer's deadline is 60 seconds after it's made. The offer stays as it is until its end is recorded, and that record never changes.
- The record is true. An offer ends as expired exactly when it ends at or after its deadline. Before then, its own driver accepts or declines it, which includes going off duty, or it's withdrawn because the job was canceled or assigned, or the truck can no longer take it.
- A truck passes by declining or by letting its offer expire, and in no other way. That's only forgotten in a retry, which to the proof is a dispatcher's change that does nothing but restart waiting jobs.
- A truck is offered a job only once, unless a dispatcher retries the job or changes the truck so that its offer is withdrawn.
- A job is won only by the driver who has its offer, before that offer's deadline, or by a dispatcher's assignment. Its winner never changes. Its history has one acceptance at most, which is the winner's.
- A report, a win, an arrival and an end each carry the time when they were made.
- A job's arrival saves exactly one callout, for its member, in the year of its report. Nothing else adds, changes or removes one.
- No arrival takes a member over their allowance.
- Only a job's member or a dispatcher cancels it, and only before the arrival. Only its driver arrives.

These are **proved** of the functions that make the replies. They trust each handler to pass its real caller and to send what it gets back. They don't cover a new route that builds a reply of its own, or timing, or what the time in an id gives away.

- A job is shown only to its member, its winner or a dispatcher, whether alone, in a list or in the reply to a write. Only a dispatcher gets the queue or a job's past offers.
- A job shows its member and its winner the phone numbers until it ends, and not afterward. But a write that's repeated under its `idempotency-key` gets the reply that was saved, with any number that was in it.
- A driver is only shown an offer that's their own and hasn't expired. Of the report, it has just the place, the vehicle and the problem.
- No GET's reply to a member or a driver depends on another person's phone number or allowance, unless one of the two has won the other's job and it's still open. Nor does it depend on their name, unless one has ever won the other's job.
- A member or a driver who asks for, cancels, arrives at or completes someone else's job, or answers someone else's offer, gets the very same refusal as if it didn't exist.

**Checked on every write:** only a dispatcher changes people's records and tokens, a driver changes only their own truck's place and duty, and a new offer never has the id of one that has ended. The proof that a truck is asked only once relies on the check of a driver's changes.

**Only tested:**

- That the timer ends an offer when it's due, and that a truck which comes free gets the oldest waiting job.
- That a request which should succeed does, that a list leaves nothing out and is in order, and that a driver is shown the offer that they have. Runs of the whole server are compared with a plain model, while trucks are added and equipment, drivers, tokens and allowances change.
- That a token signs in its own holder, in their own role, and stops working when it's revoked.
- That a route does the thing that it names, with the values that were sent. No proof sees a request.
- That a job is only assigned to a truck that's on duty.
- Which roles may call each route, and the rest of what each reply holds.
- That the log has nothing from a request's path but the id of a record that was written.
- That no route at all tells a driver whose job they were offered, or what became of one that they declined or lost, or what their truck did before they had it or after they left it.
- The distance formula, and that the year begins on 1 January.
- Races, crashes, power losses and disk faults, in simulation. test/run.stet also races and kills the built server, with 1,000 trucks.

All records stay in memory as well as on disk, and none is ever removed. Each offer looks at every truck, which took about 12 ms with 10,000 trucks. It takes longer as more trucks pass on the job: about 70 ms once 4,500 of 5,000 had.

## The code

src/routes/ has the HTTP API, and src/access.stet says who may do what. src/state.stet and its parts have the data: start at jobs.stet, matching.stet and answers.stet. src/invariants.stet has the rules that every change has to pass, with their details in offer_rules.stet and valid_states.stet. src/privacy.stet proves what replies keep hidden. The tests in src/scenes/ run the whole server.
