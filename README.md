# Tow offer dispatch

An auto club's HTTP service. A member reports a breakdown, and the service offers the job to one suitable truck at a time, nearest first, until a driver accepts. One of the member's yearly callouts is used when the truck arrives.

- A driver has **60 seconds** to answer an offer.
- A truck that wins a job is **due in 45 minutes**, unless it's given another time. If it doesn't come, the job is **released**, and another truck is sent.
- A report can be **corrected** until a truck arrives, without losing its place in line.
- **Distance** is the straight line over the Earth's surface, and not by road.
- The **allowance year** is the calendar year in UTC. A member has 4 callouts unless a dispatcher sets another number.
- A member with **none left** is refused until the new year, or until a dispatcher raises their allowance.

NOTES.md has the finer rules.

## Running it

    stet build
    DEE=$(openssl rand -hex 24)
    DISPATCHER_TOKENS="dee:$DEE" tmp/main &

`DISPATCHER_TOKENS` lists the dispatchers, as `name:token,name:token`. The server listens on `HOST` and `PORT` (127.0.0.1 and 8080), and keeps its data in the folder `DATA` (./data). If it's called by a domain name, list that in `HOSTS`. It speaks plain HTTP, so put it behind a proxy that has TLS.

Data that older builds saved still loads, and a job that was won before there were due times is due 45 minutes after its win. If an older build left an offer open after its job's place, vehicle or problem was corrected, the server ends that offer as it starts. Back up `DATA` before an upgrade, since an older build may refuse what this one saves.

Once it says that it's listening, this takes one job from report to arrival:

    call() { curl -s -H "Authorization: Bearer $1" "127.0.0.1:8080$2" ${3:+--json "$3"}; }
    pick() { python3 -c "import json, sys; print(json.load(sys.stdin)$1)"; }

    ANN=$(call $DEE /members '{"name": "Ann", "phone": "555-0100"}' | pick '["token"]')
    DRIVER=$(call $DEE /drivers '{"name": "Tom", "phone": "555-0101"}')
    TOM=$(echo "$DRIVER" | pick '["token"]')
    call $DEE /trucks '{"name": "Truck 1", "equipment": ["flatbed"], "capacity_kg": 3500,
      "location": {"lat": 51.5, "lon": -0.12}, "on_duty": true,
      "driver": "'$(echo "$DRIVER" | pick '["id"]')'"}'

    JOB=$(call $ANN /jobs '{"location": {"lat": 51.52, "lon": -0.1}, "problem": "breakdown",
      "vehicle": {"description": "red Golf, AB12 CDE", "weight_kg": 1400}}' | pick '["id"]')
    OFFER=$(call $TOM /me/offer | pick '["offer"]["id"]')
    call $TOM /offers/$OFFER/accept '{}'
    call $TOM /jobs/$JOB/arrive '{}'
    call $ANN /me/membership    # "used":1,"remaining":3

## The API

| Who | Request | What it does |
|-|-|-|
| Member | `POST /jobs` | Reports `location`, `vehicle`, `problem` and an optional `note` |
| Member | `GET /me/membership` | Their record, and this year's `used` and `remaining` |
| Member, dispatcher | `PATCH /jobs/:id` | Corrects its `location`, `vehicle`, `problem` or `note`, before the truck arrives |
| Member, dispatcher | `POST /jobs/:id/cancel` | Ends a job before the truck arrives, at no cost |
| Driver | `GET /me/offer` | Their open offer, or null. Drivers poll this |
| Driver | `POST /offers/:id/accept`, `…/decline` | Answers it. An acceptance may have `eta_minutes` |
| Driver | `POST /jobs/:id/arrive` | Uses one of the member's callouts |
| Driver, dispatcher | `POST /jobs/:id/complete` | Ends a job after the arrival, and frees the truck |
| Driver, dispatcher | `POST /jobs/:id/release` | Ends an accepted job with a `reason`, frees the truck and makes a replacement |
| Driver | `GET`, `PATCH /me/truck` | Their truck. They may set its `location` and `on_duty` |
| All three | `GET /jobs?status=…`, `GET /jobs/:id` | The jobs that they reported or won, or all for a dispatcher. Newest first |
| Dispatcher | `GET /queue` | The jobs that no truck can be offered, oldest report first |
| Dispatcher | `GET /late` | The accepted jobs whose `due_at` is now or past, earliest due first, and then oldest report first |
| Dispatcher | `POST /jobs/:id/due` | Makes an accepted job due `eta_minutes` from now |
| Dispatcher | `GET /jobs/:id/offers` | A job's past offers, and how each ended |
| Dispatcher | `POST /jobs/:id/retry` | Offers a waiting job again, and lifts its bars |
| Dispatcher | `POST /jobs/:id/assign` | Gives a job that nobody has won to a suitable, available `truck`, with an optional `eta_minutes` |
| Dispatcher | `POST`, `GET /members`; `GET`, `PATCH /members/:id` | `name`, `phone` and `allowance` |
| Dispatcher | `POST`, `GET /drivers`; `GET`, `PATCH /drivers/:id` | `name` and `phone` |
| Dispatcher | `POST`, `GET /trucks`; `GET`, `PATCH /trucks/:id` | `name`, `equipment`, `capacity_kg`, `location`, `driver` and `on_duty` |
| Dispatcher | `POST`, `DELETE /tokens/:id` | Replaces or revokes the token of the member or driver with that id |
| Anyone | `GET /healthz` | Whether the server is ready |

Enrolling a member or a driver returns their `token`, which is shown only once. A list returns `items` and `next`, and takes `limit` (up to 200) and `from` (the last page's `next`). A refusal has a code, as in `{"error": "offer_expired", "message": "…"}`.

Answering an offer that has ended gets 409 `offer_accepted`, `offer_declined`, `offer_expired` or `offer_withdrawn`. But if that driver has since won the job, as by an assignment, the last three are `job_yours` while it's `accepted` or `arrived`. The message gives the job's id, and nothing changes.

A job's `status` is `waiting` or `offered`, and then `accepted`, `arrived` and `completed`, or else `canceled` or `released`. A `vehicle` has a `description`, a `weight_kg` and an optional `flatbed_only`.

| `problem` | The truck's `equipment` has to include | Its `capacity_kg` has to be |
|-|-|-|
| `flat_tire` | `tire_kit` | Anything |
| `dead_battery` | `jump_starter` | Anything |
| `locked_out` | `lockout_kit` | Anything |
| `out_of_fuel` | `fuel_can` | Anything |
| `stuck` | `winch` | At least the vehicle's weight |
| `breakdown` | `flatbed`, or `wheel_lift` unless the vehicle is `flatbed_only` | At least the vehicle's weight |
| `collision` | `flatbed` | At least the vehicle's weight |

### Repeating a write

A write that repeats an `idempotency-key` header within a day isn't done twice. Each caller has **5,000 keys in a day**. Beyond that, a write under a new key gets 429 `too_many` and changes nothing, while repeats and writes without a key still work. So leave the key off a truck's frequent `location` updates.

A key keeps its whole reply for that day. These were measured over 20,000 keys:

| The reply | Its size | Memory for a key | For 5,000 keys |
|-|-|-|-|
| A truck | 0.2 KB | 0.9 KB | 5 MB |
| An ordinary job | 0.7 KB | 1.5 KB | 8 MB |
| A job with a note of 2,000 emoji | 9 KB | 11 KB | 54 MB |
| At worst, a job whose note, description, names and phone numbers are full of characters that JSON escapes | 18 KB | 21 KB | 106 MB |

On disk a key took about 1 KB ordinarily, and about 20 KB in the last two cases. That varies, so allow twice its memory.

### Correcting a report

A job's member or a dispatcher may correct it while it's `waiting`, `offered` or `accepted`. That includes a replacement, and a later release copies the report as corrected.

    curl -s -X PATCH -H "Authorization: Bearer $ANN" 127.0.0.1:8080/jobs/$JOB --json '{"note": "gate code 4411"}'

Send any of `location`, `vehicle`, `problem` and `note`, as in a report. Each replaces the old one whole, so a `vehicle` without `flatbed_only` makes that false. A field that's left out stays as it is, an empty `note` clears the note, and `{}` changes nothing. The reply is the corrected job, with the `needs` that follow. It keeps its id, its `reported_at`, its place in line and any `due_at`. A correction uses no callout, and isn't one of the day's 50 reports.

| The job is | What happens |
|-|-|
| `waiting` | It's offered at once, if a truck can now take it |
| `offered`, and only the note changes, or nothing | The offer stays as it is |
| `offered`, and the place, the problem or anything about the vehicle changes | The offer is withdrawn, which doesn't bar its truck. The job is offered as corrected, nearest first, or waits. That's a new offer, with its own id and 60 seconds, even for the same truck |
| `accepted`, and that truck can still do it | The winner sees the correction on the job |

A job whose offer is withdrawn, for this or any other reason, has no priority over older ones. Waiting jobs are served oldest report first, each by the nearest truck that's still free.

A member's corrections may withdraw **five offers** of one job. Those that withdraw none, and a dispatcher's, are neither counted nor limited. A retry keeps the count, and a replacement starts at zero.

A correction that's refused changes nothing:

| Reply | When |
|-|-|
| 400 | It has a null, an unknown field or a bad value |
| 403 | It's from the job's winner |
| 404 | It's from any other driver or member |
| 409 `job_arrived`, `job_completed`, `job_canceled` or `job_released` | The truck has arrived, or the job has ended. For a released job, correct its replacement |
| 409 `truck_unsuitable` | The truck that's on its way couldn't do the corrected job. Ask its driver or a dispatcher to release the job, and then correct the replacement |
| 429 `too_many_corrections` | It's the member's, and would withdraw a sixth offer. A dispatcher can still make it |

### When a truck doesn't come

`eta_minutes` is a whole number from 1 to 240. An acceptance or an assignment that leaves it out gets 45, and the job's `winner` shows the resulting `due_at`. Being late changes nothing by itself, and a late truck may still arrive. A dispatcher watches `GET /late`, and either gives the truck more time or releases the job:

    call $DEE /late
    call $DEE /jobs/$JOB/due '{"eta_minutes": 10}'
    call $DEE /jobs/$JOB/release '{"reason": "not answering"}'

The job's winner may release it too. That's only possible while it's `accepted`, and takes a `reason` of 1 to 200 characters. The job ends as `released`, and any later step on it gets 409 `job_released`. In the same change the member gets a **replacement**, with the same place, vehicle, problem, note and `reported_at`. It's an ordinary job, with an id and a list of offers of its own, and may be released too. But:

- It keeps the first report's place in line, and is offered onward before the freed truck gets another job. In `GET /jobs` it's the newest.
- It isn't offered to the released truck, or to one that was barred from the job it replaces. A retry lifts those bars, and a dispatcher may assign any of those trucks.
- It's made even if the member's token is revoked, and doesn't count toward their 50 reports a day.
- A release costs nothing. The truck that does arrive uses one callout, in the year of the first report.

| A job's field | Has | Is shown to |
|-|-|-|
| `replaced_by` | A released job's replacement, by id | Its member and dispatchers |
| `replaces` | The id of the job that a replacement replaces | Its member and dispatchers |
| `release_reason` | Why it was released | Dispatchers |

Those are null for anyone else, and where they don't apply. A released job hides phone numbers as any ended job does. The released driver is told nothing about the replacement, unless it's later offered or assigned to them, and the new winner is told nothing about the earlier driver.

## What's proved, and what's tested

These are **proved** of what every route and the expiry timer can save. The proofs trust the server library's store and clock, and take the caller's id and role as given. They start from an empty store, and nothing checks rows that an older build saved.

Offers:

- A job is only offered to or held by a truck that has the equipment and the capacity for it, even after the truck's record changes or the report is corrected. A truck that has an offer is on duty, and its driver has a token.
- No truck holds two jobs, and no member has two that are open.
- A truck is **barred** from a job only by declining it or letting its offer expire, and never by a withdrawal. A replacement starts with the earlier job's bars, and bars the released truck too. Only a dispatcher lifts a bar.
- Each offer goes to the available, suitable truck that's nearest when it's made, and isn't barred. A tie goes to the truck that was added first. If that would be the truck whose offer of the job was just withdrawn, only an earlier report can take it first.
- No job is left waiting while there's such a truck.
- A truck is offered a job only once, unless a dispatcher retries the job, or the offer is withdrawn by a correction or by a dispatcher's change to the truck or its driver's token.
- A member's corrections withdraw at most five offers of a job. Its count starts at zero, and nothing else changes it.
- An offer's deadline is 60 seconds after it's made. It never changes, and nor do its job's place, vehicle and problem while it's open. So a driver who accepts it wins the job that it showed.
- Each offer's end is recorded once, and for good. It's `expired` exactly when it ends at or after its deadline. Before then, only its own driver accepts or declines it, and going off duty counts as declining. It's only `withdrawn` if the job was canceled or assigned, its place, vehicle or problem was corrected, or the truck can no longer take it.

Winners and releases:

- A job is won only by the driver who has its offer, before the deadline, or by a dispatcher's assignment. Its winner never changes, and no other offer of it is ever recorded as accepted.
- A due time is 1 to 240 minutes after it was set. Only a dispatcher changes it, and only while the job is accepted.
- Only a job's winner or a dispatcher releases it, and only while it's accepted. After that, nobody can change it.
- A release leaves the member with exactly one open job: a replacement, with the same report, for the same breakdown. Nothing else makes a replacement.

Reports and callouts:

- Only a job's member or a dispatcher corrects or cancels it, and only before the arrival. Only its winner can say that they've arrived, and their word is taken for it.
- A correction sets the fields that it was given, keeps the others and leaves the job open. It uses no callout, and never changes the job's member, its winner, its due time or the year that pays.
- A correction or a release never changes which report the job counts as in the line. That the line follows that order is only tested. A later report can still be served first, by a truck that's barred from the earlier one.
- A report, a win, an arrival and an end each carry the time when they were made. A replacement keeps the time of the first report.
- An arrival uses exactly one of the member's callouts, in the year of the report. Nothing else adds, changes or removes one. However many trucks are sent, no two callouts are for the same breakdown.
- No arrival takes a member over their allowance.

These are **proved** of the functions that make the replies. They trust each handler to pass its real caller and to send what it gets back. They don't cover a new route that builds a reply of its own, or timing, or what the time in an id gives away.

- A job is shown only to its member, its winner or a dispatcher, whether alone, in a list or in the reply to a write. Only a dispatcher gets the queue, the late list or a job's past offers.
- `replaces`, `replaced_by` and `release_reason` hold the right value for those who may see them, and are null for the rest.
- A job shows its member and its winner the phone numbers until it ends, and not afterward. But a write that's repeated under its `idempotency-key` gets the reply that was saved, with any number that was in it.
- A driver is only shown an offer that's their own and hasn't expired. Of the report, it has just the place, the vehicle and the problem.
- No GET's reply to a member or a driver depends on another person's phone number or allowance, unless one of the two has won the other's job and it's still open. Nor does it depend on their name, unless one has ever won the other's job.
- A member or a driver who asks for, corrects, cancels, releases, arrives at or completes someone else's job, or answers someone else's offer, gets the very same refusal as if it didn't exist.

**Checked on every write:** only a dispatcher changes people's records and tokens, a driver changes only their own truck's place and duty, a new offer never has the id of one that has ended, and a truck whose offer is withdrawn isn't offered a later report while an earlier one that it could take waits. The proof that a truck is asked only once relies on the check of a driver's changes.

**Only tested:**

- That the timer ends an offer when it's due, and that a truck which comes free gets the oldest waiting job.
- That the queue, and a truck that comes free, put a replacement in its first job's place. That it's offered before the freed truck gets another job, and isn't counted or refused by the limit of 50 reports.
- That the queue shows a corrected job in the same place, that a correction isn't counted or refused by the limit of 50 reports, and that one which is refused saves nothing.
- That a due time is the one that was asked for, and that older data loads.
- That the server starts by ending any offer from an older build that no longer shows its job.
- Which refusal an ended offer gets, including `job_yours`, and the limit of 5,000 keys.
- That a request which should succeed does, that a list leaves nothing out and is in order, and that a driver is shown the offer that they have. Runs of the whole server are compared with a plain model, while trucks are added and equipment, drivers, tokens and allowances change, and jobs are corrected, run late and are released.
- That a token signs in its own holder, in their own role, and stops working when it's revoked.
- That a route does the thing that it names, with the values that were sent. No proof sees a request.
- That a job is only assigned to a truck that's on duty.
- That a dispatcher lifts bars only by asking for a retry. The proof allows any change of theirs that does nothing but restart waiting jobs.
- Which roles may call each route, and the rest of what each reply holds.
- That the log has nothing from a request's path but the id of a record that was written.
- That no route at all tells a driver whose job they were offered, or what became of one that they declined or lost, or what their truck did before they had it or after they left it. Nor does any tell a released driver what became of the replacement, its winner who came before, or anyone but a dispatcher the reason.
- The distance formula, and that the year begins on 1 January.
- Races, crashes, power losses and disk faults, in simulation. test/run.stet also races and kills the built server, with 1,000 trucks.

All records stay in memory as well as on disk, and none is ever removed. Each offer looks at every truck, which took about 12 ms with 10,000 trucks. It takes longer as more trucks are barred from the job: about 70 ms once 4,500 of 5,000 were. A withdrawal also looks through the waiting jobs: 20 to 40 ms with 20,000 that its truck couldn't take.

## The code

src/routes/ has the HTTP API, and src/access.stet says who may do what. src/state.stet and its parts have the data: start at jobs.stet, matching.stet, answers.stet, releases.stet and corrections.stet. src/invariants.stet lists the rules that every change has to pass, with their details in a file for each subject, such as offer_rules.stet. src/privacy.stet proves what replies keep hidden. The tests in src/scenes/ run the whole server.
