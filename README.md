# Tow offer dispatch

This is an HTTP service for an auto club. A member reports a breakdown, and the service offers the job to one suitable truck at a time, nearest first, until a driver accepts. One of the member's yearly callouts is used when the truck arrives. Dispatchers enroll members and drivers, keep the trucks' records and handle the jobs that nobody takes.

## Running it

You need `stet`, and these examples also use `curl`, `openssl` and `python3`. Run them in order, in one bash shell. This builds the server, starts it with a dispatcher named Dee, and waits until it's ready:

    stet build
    DEE=$(openssl rand -hex 24)
    DISPATCHER_TOKENS="dee:$DEE" tmp/main &
    curl -s --retry 10 --retry-connrefused 127.0.0.1:8080/healthz

Dee enrolls a member named Ann, a driver named Tom, and Tom's truck:

    call() { curl -s -H "Authorization: Bearer $1" "127.0.0.1:8080$2" ${3:+--json "$3"} "${@:4}"; echo; }
    pick() { python3 -c "import json, sys; print(json.load(sys.stdin)$1)"; }

    ANN=$(call $DEE /members '{"name": "Ann", "phone": "555-0100"}' | pick '["token"]')
    DRIVER=$(call $DEE /drivers '{"name": "Tom", "phone": "555-0101"}')
    TOM=$(echo "$DRIVER" | pick '["token"]')
    call $DEE /trucks '{"name": "Truck 1", "equipment": ["flatbed"], "capacity_kg": 3500,
      "location": {"lat": 51.5, "lon": -0.12}, "on_duty": true,
      "driver": "'$(echo "$DRIVER" | pick '["id"]')'"}'

Ann reports a breakdown. Tom accepts the offer, arrives and completes the job, which uses one of her callouts:

    REPORT='{"location": {"lat": 51.52, "lon": -0.1}, "problem": "breakdown",
      "vehicle": {"description": "red Golf, AB12 CDE", "weight_kg": 1400}}'
    JOB=$(call $ANN /jobs "$REPORT" | pick '["id"]')
    OFFER=$(call $TOM /me/offer | pick '["offer"]["id"]')
    call $TOM /offers/$OFFER/accept '{}'
    call $TOM /jobs/$JOB/arrive '{}'
    call $TOM /jobs/$JOB/complete '{}'
    call $ANN /me/membership    # "used":1,"remaining":3

The examples further down use the same server. Stop it with `kill $!` when you're done.

## How a job is dispatched

- A driver has **60 seconds** to answer an offer. A truck whose driver declines it or lets it expire is **barred** from that job, and isn't offered it again unless a dispatcher retries the job.
- **Distance** is the straight line over the Earth's surface, and not by road.
- A job that no truck can be offered waits in the **queue**. Waiting jobs are offered as soon as a truck can take them, oldest report first, and that order is a job's **place in line**.
- A report can be **corrected** until a truck arrives, without losing its place in line. An offer that no longer fits is **withdrawn**, which doesn't bar its truck.
- A truck that wins a job is **due in 45 minutes**, unless it's given another time. If it doesn't come, its driver or a dispatcher **releases** the job, and another truck is sent.
- The **allowance year** is the calendar year in UTC. A member has 4 callouts unless a dispatcher sets another number. A member with none left is refused until the new year, or until a dispatcher raises their allowance.

NOTES.md has the finer rules.

## The API

| Who | Request | What it does |
|-|-|-|
| Member | `POST /jobs` | Reports `location`, `vehicle`, `problem` and an optional `note` |
| Member | `GET /me/membership` | Their record, and this year's `used` and `remaining` |
| Member, dispatcher | `PATCH /jobs/:id` | Corrects its `location`, `vehicle`, `problem` or `note`, before the truck arrives |
| Member, dispatcher | `POST /jobs/:id/cancel` | Ends a job before the truck arrives, at no cost |
| Driver | `GET /me/offer` | Their open offer, or null. Drivers poll this |
| Driver | `POST /offers/:id/accept`, `…/decline` | Answers it. An acceptance may have `eta_minutes` |
| Driver | `POST /jobs/:id/arrive` | Uses one of the member's callouts |
| Driver, dispatcher | `POST /jobs/:id/complete` | Ends a job after the arrival, and frees the truck |
| Driver, dispatcher | `POST /jobs/:id/release` | Ends an accepted job with a `reason`, frees the truck and makes a replacement |
| Driver | `GET`, `PATCH /me/truck` | Their truck. They may set its `location` and `on_duty` |
| All three | `GET /jobs?status=…`, `GET /jobs/:id` | The jobs that they reported or won, or all for a dispatcher. Newest first |
| Dispatcher | `GET /queue` | The jobs that no truck can be offered, oldest report first |
| Dispatcher | `GET /late` | The accepted jobs whose `due_at` is now or past, earliest due first, and then oldest report first |
| Dispatcher | `POST /jobs/:id/due` | Makes an accepted job due `eta_minutes` from now |
| Dispatcher | `GET /jobs/:id/offers` | A job's past offers, and how each ended |
| Dispatcher | `POST /jobs/:id/retry` | Offers a waiting job again, and lifts its bars |
| Dispatcher | `POST /jobs/:id/assign` | Gives a job that nobody has won to a suitable, available `truck`, even a barred one, with an optional `eta_minutes` |
| Dispatcher | `POST`, `GET /members`; `GET`, `PATCH /members/:id` | `name`, `phone` and `allowance` |
| Dispatcher | `POST`, `GET /drivers`; `GET`, `PATCH /drivers/:id` | `name` and `phone` |
| Dispatcher | `POST`, `GET /trucks`; `GET`, `PATCH /trucks/:id` | `name`, `equipment`, `capacity_kg`, `location`, `driver` and `on_duty` |
| Dispatcher | `POST`, `DELETE /tokens/:id` | Replaces or revokes the token of the member or driver with that id |
| Anyone | `GET /healthz` | Whether the server is ready |

Enrolling a member or a driver returns their `token`, which is shown only once. A list returns `items` and `next`, and takes `limit` (up to 200) and `from` (the last page's `next`). A refusal has a code, as in `{"error": "offer_expired", "message": "…"}`.

Answering an offer that has ended gets 409 `offer_accepted`, `offer_declined`, `offer_expired` or `offer_withdrawn`. But if that driver has since won the job, as by an assignment, the last three are `job_yours` while it's `accepted` or `arrived`. The message gives the job's id, and nothing changes.

A job's `status` is `waiting` or `offered`, and then `accepted`, `arrived` and `completed`, or else `canceled` or `released`. A `vehicle` has a `description`, a `weight_kg` and an optional `flatbed_only`.

| `problem` | The truck's `equipment` has to include | Its `capacity_kg` has to be |
|-|-|-|
| `flat_tire` | `tire_kit` | Anything |
| `dead_battery` | `jump_starter` | Anything |
| `locked_out` | `lockout_kit` | Anything |
| `out_of_fuel` | `fuel_can` | Anything |
| `stuck` | `winch` | At least the vehicle's weight |
| `breakdown` | `flatbed`, or `wheel_lift` unless the vehicle is `flatbed_only` | At least the vehicle's weight |
| `collision` | `flatbed` | At least the vehicle's weight |

### Repeating a write

A write that repeats an `idempotency-key` header within a day isn't done twice. Each caller, even a dispatcher, has **5,000 keys in a day**. Beyond that, a write under a new key gets 429 `too_many` and changes nothing, while repeats and writes without a key still work. So leave the key off a truck's frequent `location` updates.

### Correcting a report

A job's member or a dispatcher may correct it while it's `waiting`, `offered` or `accepted`. That includes a replacement, and a later release copies the report as corrected. Here Ann reports another breakdown, adds a note and then cancels the job:

    JOB=$(call $ANN /jobs "$REPORT" | pick '["id"]')
    call $ANN /jobs/$JOB '{"note": "gate code 4411"}' -X PATCH
    call $ANN /jobs/$JOB/cancel '{}'

Send any of `location`, `vehicle`, `problem` and `note`, as in a report. Each replaces the old one whole, so a `vehicle` without `flatbed_only` makes that false. A field that's left out stays as it is, an empty `note` clears the note, and `{}` changes nothing. The reply is the corrected job, with the `needs` that follow. It keeps its id, its `reported_at`, its place in line and any `due_at`. A correction uses no callout, and isn't one of the day's 50 reports.

| The job is | What happens |
|-|-|
| `waiting` | It's offered at once, if a truck can now take it |
| `offered`, and only the note changes, or nothing | The offer stays as it is |
| `offered`, and the place, the problem or anything about the vehicle changes | The offer is withdrawn, which doesn't bar its truck. The job is offered as corrected, nearest first, or waits. That's a new offer, with its own id and 60 seconds, even for the same truck |
| `accepted`, and that truck can still do it | The winner sees the correction on the job |

A job whose offer is withdrawn, for this or any other reason, has no priority over older ones. Waiting jobs are served oldest report first, each by the nearest truck that's still free.

A member's corrections may withdraw **five offers** of one job. Those that withdraw none, and a dispatcher's, are neither counted nor limited. A retry keeps the count, and a replacement starts at zero.

A correction that's refused changes nothing:

| Reply | When |
|-|-|
| 400 | It has a null, an unknown field or a bad value |
| 403 | It's from the job's winner |
| 404 | It's from any other driver or member |
| 409 `job_arrived`, `job_completed`, `job_canceled` or `job_released` | The truck has arrived, or the job has ended. For a released job, correct its replacement |
| 409 `truck_unsuitable` | The truck that's on its way couldn't do the corrected job. Ask its driver or a dispatcher to release the job, and then correct the replacement |
| 429 `too_many_corrections` | It's the member's, and would withdraw a sixth offer. A dispatcher can still make it |

### When a truck doesn't come

`eta_minutes` is a whole number from 1 to 240. An acceptance or an assignment that leaves it out gets 45, and the job's `winner` shows the resulting `due_at`. Being late changes nothing by itself, and a late truck may still arrive. A dispatcher watches `GET /late`, and either gives the truck more time or releases the job. Here Tom accepts another of Ann's jobs, and Dee does both:

    JOB=$(call $ANN /jobs "$REPORT" | pick '["id"]')
    OFFER=$(call $TOM /me/offer | pick '["offer"]["id"]')
    call $TOM /offers/$OFFER/accept '{"eta_minutes": 5}'
    call $DEE /late     # empty until those 5 minutes are up
    call $DEE /jobs/$JOB/due '{"eta_minutes": 10}'
    call $DEE /jobs/$JOB/release '{"reason": "not answering"}'
    call $DEE /queue    # the replacement, which waits since Tom's is the only truck

The job's winner may release it too. That's only possible while it's `accepted`, and takes a `reason` of 1 to 200 characters. The job ends as `released`, and any later step on it gets 409 `job_released`. In the same change the member gets a **replacement**, with the same place, vehicle, problem, note and `reported_at`. It's an ordinary job, with an id and a list of offers of its own, and may be released too. But:

- It keeps the first report's place in line, and is offered onward before the freed truck gets another job. In `GET /jobs` it's the newest.
- The released truck is barred from it, and so is any that was barred from the job it replaces. A retry lifts those bars, and a dispatcher may assign any of those trucks.
- It's made even if the member's token is revoked, and doesn't count toward their 50 reports a day.
- A release costs nothing. The truck that does arrive uses one callout, in the year of the first report.

| A job's field | Has | Is shown to |
|-|-|-|
| `replaced_by` | A released job's replacement, by id | Its member and dispatchers |
| `replaces` | The id of the job that a replacement replaces | Its member and dispatchers |
| `release_reason` | Why it was released | Dispatchers |

Those are null for every driver, even one who won both jobs or gave the reason, and where they don't apply. A released job hides phone numbers as any ended job does. The released driver is told nothing about the replacement, unless it's later offered or assigned to them, and the new winner is told nothing about the earlier driver.

## What's proved, and what's tested

`stet prove` checks the proofs, and `stet test --scripts` runs the tests. The numbers below are those of the rules in NOTES.md. Each statement is **proved** unless it says otherwise.

1. A job is only offered to or held by a truck that can do it, even after a correction or a change to the truck.
2. Each offer lasts 60 seconds, and goes to the nearest available, suitable truck that isn't barred, unless an earlier report takes the truck that a withdrawal has just freed. The distance formula and the expiry timer's promptness are only tested.
3. No job waits while a truck could be offered it. That a freed truck gets the oldest job is only tested, though after a withdrawal it's also checked on every write.
4. Only a decline, an expiry or a release bars a truck, and only a dispatcher lifts a bar. Only a dispatcher or a correction can have a truck asked twice, and a member's corrections withdraw at most five offers of a job. That nothing but a retry lifts a bar is only tested.
5. An open offer never changes, and nor do its job's place, vehicle and problem. Its end is recorded once, as it happened. That an ended offer's id is never reused is only checked on every write.
6. A job is won only by accepting its offer in time, or by a dispatcher's assignment. Its winner never changes, and nothing changes a released job.
7. No truck holds two jobs.
8. A release leaves the member with exactly one open job, for the same report. That the queue shows it in the same place in line is only tested.
9. Only a job's member or a dispatcher corrects it, and only before the arrival. That sets just the given fields, and uses no callout. Its place in the queue is only tested.
10. An arrival uses exactly one callout, and nothing else adds or removes one. No breakdown uses two, and no arrival exceeds the allowance.
11. A report is dated when it's made, keeps that date and is charged to that year. That a year begins on 1 January is only tested.
12. Only those whom the API's table names can take each step on a job. A job is shown only to its member, its winner or a dispatcher, and anyone else gets the same refusal as if it didn't exist. Its phone numbers, links and release reason are shown only as these documents say, and a driver is shown only their own offer. No GET tells a member or a driver another person's name, phone number or allowance, unless one has won the other's job. Who may change people's and trucks' records is only checked on every write.

**The proofs trust** the server library's store and clock, and take the caller's id and role as given. They start from an empty store, so they don't cover rows that an older build saved. The proof that a truck isn't asked twice relies on the check of a driver's changes to their truck. Those about replies trust each handler to pass its real caller and to send what it gets back. They don't cover a new route that builds its own reply, a reply that's repeated under an idempotency key, timing, or what the time in an id gives away.

**Everything else is at most tested,** apart from a few smaller claims that `stet prove --list-claims` lists. No proof sees a request, so that includes signing in, which roles may call each route, that a route does what it names, and that a request which should succeed does. It also includes the order of lists, the limits on reports and keys, the log and loading older data. The tests compare the whole server with a plain model, look for leaks through every route, and simulate races, crashes, power losses and disk faults.

## Operating it

`DISPATCHER_TOKENS` lists the dispatchers, as `name:token,name:token`. The server listens on `HOST` and `PORT` (127.0.0.1 and 8080), and keeps its data in the folder `DATA` (./data). If it's called by a domain name, list that in `HOSTS`. It speaks plain HTTP, so put it behind a proxy that has TLS.

### Upgrades

Data that older builds saved still loads, and a job that was won before there were due times is due 45 minutes after its win. If an older build left an offer open after its job's place, vehicle or problem was corrected, the server ends that offer as it starts. Back up `DATA` before an upgrade, since an older build may refuse what this one saves.

### Time and memory

All records stay in memory as well as on disk, and none is ever removed. Each offer looks at every truck, which took about 12 ms with 10,000 trucks. It takes longer as more trucks are barred from the job, and took about 70 ms once 4,500 of 5,000 were. A withdrawal also looks through the waiting jobs, which took 20 to 40 ms with 20,000 that its truck couldn't take.

An idempotency key keeps its whole reply for a day. These were measured over 20,000 keys:

| The reply | Its size | Memory for a key | For 5,000 keys |
|-|-|-|-|
| A truck | 0.2 KB | 0.9 KB | 5 MB |
| An ordinary job | 0.7 KB | 1.5 KB | 8 MB |
| A job with a note of 2,000 emoji | 9 KB | 11 KB | 54 MB |
| At worst, a job whose note, description, names and phone numbers are full of characters that JSON escapes | 18 KB | 21 KB | 106 MB |

On disk a key took about 1 KB ordinarily, and about 20 KB in the last two cases. That varies, so allow twice its memory.

## The code

src/routes/ has the HTTP API, and src/access.stet says who may do what. src/state.stet and its parts have the data, and the best ones to start with are jobs.stet, matching.stet, answers.stet, releases.stet and corrections.stet. src/invariants.stet lists the rules that every change has to pass, and says which are proved. src/privacy.stet proves what replies keep hidden. The tests in src/scenes/ run the whole server, and test/run.stet races and kills the built one.
