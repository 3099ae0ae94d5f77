// These tests break each rule in invariants.stet on purpose. The routes never do, so nothing else
// would notice if a rule were weakened or removed.

const noon = Moment.from_seconds(1_803_902_400)  // 2027-03-01

data Editor { id: Text, role: Role, now: Moment = noon }

// Returns the name of the rule that the edit breaks, or "" if there's none.
fn broken_by(before: State, by: Editor, make_edit: fn(edit State)) -> Text {
  var after = copy before, tx = saved_state.fake_tx(by.id, by.now, by.role.rank)
  make_edit(edit after)
  saved_state.run_rules(before, after, edit tx)
  if tx.broken_rule is some(rule) { "{rule.text()}" } else { "" }
}

const ann = Member { name: "Ann", phone: "555-0100", allowance: 1 }
const tom = Driver { name: "Tom", phone: "555-0101" }

test "only a dispatcher changes people's records" {
  role = each(Role.all)
  rule = if role is :dispatcher { "" } else { "only a dispatcher changes people's records" }
  by = Editor { id: "ann", role }
  expect broken_by(State {}, by, state => state.members.put("ann", ann)) == rule
  expect broken_by(State {}, by, state => state.drivers.put("tom", tom)) == rule
  expect broken_by(State {}, by, state => state.tokens.put("ann", Token { hash: "a", role }))
    == rule
}

const here = Location { lat: 0, lon: 0 }

const wrecker = Truck {
  name: "Wrecker",
  rig: Rig { equipment: [:wheel_lift], capacity_kg: 2000 },
  driver: "tom",
  location: here,
  on_duty: true,
}

const by_tom = Editor { id: "tom", role: :driver }
const by_una = Editor { id: "una", role: :driver }

// Ann is a member, and Tom drives the truck "t1".
fn club() -> State {
  var state = State {}
  state.members.put("ann", ann)
  state.drivers.put("tom", tom)
  state.trucks.put("t1", wrecker)
  state
}

test "a driver changes only their own truck's place and duty" {
  rule = "a driver changes only their own truck's place and duty"
  off_duty = Truck { ..wrecker, on_duty: false }
  expect broken_by(club(), by_tom, state => state.trucks.put("t1", off_duty)) == ""
  expect broken_by(club(), by_una, state => state.trucks.put("t1", off_duty)) == rule
  expect broken_by(club(), by_tom, state => state.trucks.put("t1", Truck {
    ..wrecker,
    name: "Mine",
  })) == rule

  expect broken_by(club(), by_una, state => state.trucks.put("t1", Truck {
    ..wrecker,
    driver: "una",
  })) == rule
}

const by_ann = Editor { id: "ann", role: :member }

const breakdown = Report {
  member: "ann",
  at: noon,
  location: here,
  vehicle: Vehicle { description: "car", weight_kg: 2000 },
  problem: :breakdown,
  note: "",
}

// The club, in which Ann's job "j1" is at this stage.
fn club_at(stage: Stage) -> State {
  var state = club()
  state.set_stage(stage)
  state
}

// Ann's job, if all of its steps up to this stage were taken at noon.
fn job_at(stage: Stage) -> Job {
  Job {
    report: breakdown,
    stage,
    arrived_at: if stage is :arrived(_) | :completed(_) { noon } else { none },
    ended_at: if stage is :completed(_) | :canceled(_) | :released(_) { noon } else { none },
  }
}

fn State.set_stage(edit self, stage: Stage) { @jobs.put("j1", job_at(stage)) }

fn broken_by_step(from: Stage, to: Stage, by: Editor) -> Text {
  broken_by(club_at(from), by, state => state.set_stage(to))
}

const illegal_step = "a job only takes the steps that it may"

test "a report is its member's, and isn't removed, or changed as its job ends" {
  expect broken_by(club(), by_ann, state => state.set_stage(:waiting)) == ""
  expect broken_by(club(), by_tom, state => state.set_stage(:waiting)) == illegal_step
  expect broken_by(club_at(:waiting), by_ann, state => state.jobs.remove("j1")) == illegal_step

  reworded = Job { report: Report { ..breakdown, note: "new" }, stage: :canceled(none) }
  expect broken_by(club_at(:waiting), by_ann, state => state.jobs.put("j1", reworded))
    == illegal_step
}

test "a driver can't cancel a job, and a canceled job stays so" {
  expect broken_by_step(:waiting, :canceled(none), by_ann) == ""
  expect broken_by_step(:waiting, :canceled(none), by_tom) == illegal_step
  expect broken_by_step(:canceled(none), :waiting, by_ann) == illegal_step
}

const toms_crew = Crew { truck: "t1", driver: "tom" }

const toms_offer = Offer {
  id: "o1",
  crew: toms_crew,
  meters: 0,
  made_at: noon,
  expires_at: noon + 60s,
}

test "a job only goes to a truck that can do it" {
  expect broken_by_step(:waiting, :offered(toms_offer), by_ann) == ""

  var before = club_at(:waiting)
  before.trucks.put(
    "t1",
    each(
      Truck { ..wrecker, rig: Rig { equipment: [:winch], capacity_kg: 2000 } },
      Truck { ..wrecker, rig: Rig { equipment: [:wheel_lift], capacity_kg: 1999 } },
      Truck { ..wrecker, on_duty: false },
      Truck { ..wrecker, driver: "una" },
    ),
  )

  broken = broken_by(before, by_ann, state => state.set_stage(:offered(toms_offer)))
  expect broken == "a job only goes to a truck that can do it"
}

test "an offer that has ended stays as it is" {
  var before = club()
  before.past_offers.put("o1", PastOffer {
    job: "j1",
    offer: toms_offer,
    outcome: :expired,
    ended_at: noon,
  })

  broken = broken_by(before, by_tom, state => state.past_offers.remove("o1"))
  expect broken == "an offer that has ended stays as it is"
}

const tom_won = Winner { crew: toms_crew, at: noon, due_at: noon + 45m }
const una_won = Winner { ..tom_won, crew: Crew { truck: "t2", driver: "una" } }

test "only the driver who has an offer accepts it, and only in time" {
  (offered, accepted) = (Stage.offered(toms_offer), Stage.accepted(tom_won))
  just_in_time = Editor { ..by_tom, now: noon + 59_999ms }
  won = job_at(:accepted(Winner { ..tom_won, at: just_in_time.now }))
  expect broken_by_ending(:accepted, won, just_in_time) == ""
  expect broken_by_step(offered, accepted, Editor { ..by_tom, now: noon + 60s }) == illegal_step
  expect broken_by_step(offered, accepted, by_una) == illegal_step
  expect broken_by_step(offered, :accepted(una_won), each(by_tom, by_una)) == illegal_step
  expect broken_by_step(:waiting, accepted, by_tom) == illegal_step
}

test "a job that has been won is never offered or won again" {
  to = each(
    Stage.waiting,
    :offered(toms_offer),
    :accepted(una_won),
    :canceled(una_won),
    :canceled(none),
  )
  expect broken_by_step(:accepted(tom_won), to, each(by_ann, by_una)) == illegal_step
}

test "an offer is refused at the very moment that it expires" {
  var state = club_at(:offered(toms_offer))
  too_late = saved_state.fake_tx("tom", toms_offer.expires_at)
  expect state.accept(too_late, "o1", 45) fails error.Error { status: 409, .. }
  expect state.accept(saved_state.fake_tx("tom", toms_offer.expires_at - 1ms), "o1", 45) == "j1"
}

test "a callout is used when a truck arrives, and only then" {
  rule = "a callout is used when a truck arrives, and only then"
  on_its_way = club_at(:accepted(tom_won))
  right = ("ann", 2027, "j1")
  expect broken_by(on_its_way, by_tom, state => state.arrive_charging([right])) == ""
  expect broken_by(on_its_way, by_tom, state => state.callouts.put(right, noon)) == rule
  expect broken_by(on_its_way, by_tom, state => state.arrive_charging([])) == rule
  for wrong in [("bob", 2027, "j1"), ("ann", 2028, "j1"), ("ann", 2027, "j2")] {
    expect broken_by(on_its_way, by_tom, state => state.arrive_charging([wrong])) == rule
    expect broken_by(on_its_way, by_tom, state => state.arrive_charging([right, wrong])) == rule
  }

  var arrived = copy on_its_way
  arrived.arrive_charging([right])
  expect broken_by(arrived, by_tom, state => state.callouts.remove(right)) == rule
  expect broken_by(arrived, by_ann, state => state.set_stage(:canceled(tom_won))) == illegal_step
  expect broken_by(on_its_way, by_una, state => state.arrive_charging([right])) == illegal_step
}

fn State.arrive_charging(edit self, keys: [(Str, Int, Str)]) {
  @set_stage(:arrived(tom_won))
  for (member, year, job) in keys { @callouts.put((member, year, job), noon) }
}

test "nobody uses more callouts than their allowance" {
  var before = club_at(:accepted(tom_won))
  before.callouts.put(("ann", 2027, "j0"), noon)
  broken = broken_by(before, by_tom, state => state.arrive_charging([("ann", 2027, "j1")]))
  expect broken == "nobody uses more callouts than their allowance"
}

const by_dee = Editor { id: "dee", role: :dispatcher }

test "a truck isn't changed from under its job" {
  before = club_at(each(Stage.offered(toms_offer), :accepted(tom_won)))
  stripped = Truck { ..wrecker, rig: Rig { equipment: [], capacity_kg: 2000 } }
  broken = broken_by(before, by_dee, state => state.trucks.put("t1", stripped))
  expect broken == "a truck isn't changed from under its job"
}

test "only a dispatcher assigns a job, in their own name and to a truck that can do it" {
  assigned = Winner { ..tom_won, assigned_by: "dee" }
  expect broken_by_step(:waiting, :accepted(assigned), by_dee) == ""
  expect broken_by_step(:waiting, :accepted(assigned), Editor { ..by_dee, role: :driver })
    == illegal_step
  expect broken_by_step(:waiting, :accepted(tom_won), by_dee) == illegal_step
  expect broken_by_step(:accepted(una_won), :accepted(assigned), by_dee) == illegal_step

  no_such_truck = Winner { ..una_won, assigned_by: "dee" }
  expect broken_by_step(:waiting, :accepted(no_such_truck), by_dee)
    == "a job only goes to a truck that can do it"
}

const false_time = "a job's times are those of its steps"

test "a report can't be dated to another moment, and so to another year's allowance" {
  misdated = Job { report: Report { ..breakdown, at: noon + each(-8760h, -1ms, 1ms, 8760h) } }
  expect broken_by(club(), by_ann, state => state.jobs.put("j1", misdated)) == false_time
}

test "a win, an arrival, its callout and an end are dated when they happen" {
  later = Editor { ..by_tom, now: noon + 1s }
  on_its_way = club_at(:accepted(tom_won))
  callout = ("ann", 2027, "j1")
  expect broken_by_step(:offered(toms_offer), :accepted(tom_won), later) == false_time
  expect broken_by(on_its_way, later, state => {
    state.set_stage(:arrived(tom_won))
    state.callouts.put(callout, later.now)
  }) == false_time

  expect broken_by(on_its_way, by_tom, state => {
    state.set_stage(:arrived(tom_won))
    state.callouts.put(callout, later.now)
  }) == "a callout is used when a truck arrives, and only then"

  expect broken_by_step(:arrived(tom_won), :completed(tom_won), by_tom) == ""
  expect broken_by_step(:arrived(tom_won), :completed(tom_won), later) == false_time

  redated = Job { ..job_at(:completed(tom_won)), arrived_at: noon - 1s }
  expect broken_by(club_at(:arrived(tom_won)), by_tom, state => state.jobs.put("j1", redated))
    == false_time
}

test "each allowance year begins at midnight UTC on 1 January" {
  var new_year = Moment.epoch()
  for year in 1970..=2500 {
    expect allowance_year(new_year) == year and allowance_year(new_year - 1ms) == year - 1
    is_leap = year % 4 == 0 and (year % 100 != 0 or year % 400 == 0)
    new_year += 24h * if is_leap { 366 } else { 365 }
  }
}

// ## Offers

fn toms_record(outcome: Outcome, ended_at: Moment = noon) -> PastOffer {
  PastOffer { job: "j1", offer: toms_offer, outcome, ended_at }
}

// Ends Tom's offer with this outcome, and leaves its job as `job`.
fn broken_by_ending(outcome: Outcome, job: Job, by: Editor) -> Text {
  broken_by(club_at(:offered(toms_offer)), by, state => {
    state.past_offers.put("o1", toms_record(outcome, by.now))
    state.jobs.put("j1", job)
  })
}

const tom_barred = Job { report: breakdown, barred: ["t1"] }
const by_timer = Editor { id: "", role: :member, now: toms_offer.expires_at }

test "a new offer gives 60 seconds to a truck that isn't barred" {
  rule = "a new offer gives 60 seconds to a truck that isn't barred"
  mistimed = each(
    Offer { ..toms_offer, expires_at: noon + 61s },
    Offer { ..toms_offer, expires_at: noon + 59s },
    Offer { ..toms_offer, made_at: noon - 1s },
  )
  expect broken_by_step(:waiting, :offered(mistimed), by_ann) == rule

  var before = club()
  before.jobs.put("j1", tom_barred)
  asked_again = Job { ..tom_barred, stage: :offered(toms_offer) }
  expect broken_by(before, by_dee, state => state.jobs.put("j1", asked_again)) == rule
}

test "an open offer can't vanish, be replaced or get a later deadline" {
  renewed = Offer { ..toms_offer, made_at: by_timer.now, expires_at: by_timer.now + 60s }
  to = each(Stage.waiting, :offered(renewed), :offered(Offer { ..renewed, id: "o2" }))
  expect broken_by_step(:offered(toms_offer), to, by_timer) == unrecorded
}

const unrecorded = "an open offer stays as it is until its end is recorded"

test "accepting, canceling and assigning each record the offer's end" {
  (to, by) = each(
    (Stage.accepted(tom_won), by_tom),
    (Stage.canceled(none), by_ann),
    (Stage.accepted(Winner { ..tom_won, assigned_by: "dee" }), by_dee),
  )
  expect broken_by_step(:offered(toms_offer), to, by) == unrecorded
}

const false_record = "an offer's record says how it really ended"

test "each way of ending an offer has just one outcome" {
  assigned = job_at(:accepted(Winner { ..tom_won, assigned_by: "dee" }))
  canceled_late = Job { ..job_at(:canceled(none)), ended_at: by_timer.now }
  (right, job, by) = each(
    (Outcome.accepted, job_at(:accepted(tom_won)), by_tom),
    (Outcome.declined, tom_barred, by_tom),
    (Outcome.expired, tom_barred, by_timer),
    (Outcome.expired, tom_barred, Editor { ..by_tom, now: by_timer.now }),
    (Outcome.expired, canceled_late, Editor { ..by_ann, now: by_timer.now }),
    (Outcome.withdrawn, job_at(:canceled(none)), by_ann),
    (Outcome.withdrawn, assigned, by_dee),
  )

  for outcome in Outcome.all {
    expect broken_by_ending(outcome, job, by) == if outcome == right { "" } else { false_record }
  }
}

test "nobody else ends an offer early while its truck can still take the job" {
  by = each(by_una, by_ann, by_dee, Editor { ..by_timer, now: noon + 59_999ms })
  expect broken_by_ending(each(Outcome.all), each(tom_barred, job_at(:waiting)), by) == false_record
}

test "a record is of the offer that ended, under its id and at that time" {
  declined = toms_record(:declined)
  (id, record) = each(
    ("o1", PastOffer { ..declined, offer: Offer { ..toms_offer, meters: 5 } }),
    ("o1", PastOffer { ..declined, ended_at: noon + 1s }),
    ("o2", declined),
  )

  expect broken_by(club_at(:offered(toms_offer)), by_tom, state => {
    state.jobs.put("j1", tom_barred)
    state.past_offers.put("o1", declined)
    state.past_offers.put(id, record)
  }) == false_record
}

test "a history can't be given a second acceptance" {
  second = PastOffer { ..toms_record(:accepted), offer: Offer { ..toms_offer, id: "o2" } }
  before = club_at(each(Stage.offered(toms_offer), :accepted(tom_won)))
  expect broken_by(before, by_tom, state => {
    if state.jobs.get("j1")?.stage is some(:offered(_)) {
      state.past_offers.put("o1", toms_record(:accepted))
    }

    state.set_stage(:accepted(tom_won))
    state.past_offers.put("o2", second)
  }) == false_record
}

test "an offer that has ended is never opened again" {
  var before = club_at(:waiting)
  before.past_offers.put("o1", toms_record(:withdrawn))
  broken = broken_by(before, by_dee, state => state.set_stage(:offered(toms_offer)))
  expect broken == "an offer that has ended is never opened again"
}

const wrong_bars = "a bar comes from a decline or an expiry, and lasts until a retry"

test "a truck is barred when it declines or lets its offer expire, and only then" {
  expect broken_by_ending(:declined, job_at(:waiting), by_tom) == wrong_bars
  expect broken_by_ending(:expired, job_at(:waiting), by_timer) == wrong_bars
  expect broken_by_ending(:declined, Job { ..tom_barred, barred: ["t1", "t2"] }, by_tom)
    == wrong_bars
  for before in [club(), club_at(:waiting)] {
    expect broken_by(before, by_ann, state => state.jobs.put("j1", tom_barred)) == wrong_bars
  }
}

test "only a dispatcher's retry lifts a bar" {
  var before = club()
  before.jobs.put("j1", tom_barred)
  to = each(Stage.waiting, :offered(toms_offer))
  expect broken_by(before, by_dee, state => state.set_stage(to)) == ""
  expect broken_by(before, each(by_ann, by_tom), state => state.set_stage(to)) == wrong_bars
  expect broken_by(before, by_dee, state => {
    state.trucks.put("t1", Truck { ..wrecker, name: "Renamed" })
    state.set_stage(to)
  }) == wrong_bars
}

test "only a dispatcher or a correction can have a truck asked twice" {
  (by, rule) =
    each((by_dee, ""), (by_tom, "only a dispatcher or a correction can have a truck asked twice"))
  expect broken_by(club_at(:offered(toms_offer)), by, state => {
    state.trucks.put("t1", Truck { ..wrecker, on_duty: false })
    state.past_offers.put("o1", toms_record(:withdrawn))
    state.set_stage(:waiting)
  }) == rule
}

test "a truck whose offer is withdrawn skips no older job" {
  rule = "a truck whose offer is withdrawn skips no older job"
  bobs = Job { report: Report { ..breakdown, member: "bob" } }
  (id, waiting, broken) = each(
    ("j0", bobs, rule),
    ("j2", Job { ..bobs, origin: Origin { replaces: "j0", first: "j0" } }, rule),
    ("j2", bobs, ""),
    ("j0", Job { ..bobs, barred: ["t1"] }, ""),
    ("j0", Job { report: Report { ..bobs.report, problem: :stuck } }, ""),
  )

  var before = club_at(:offered(toms_offer))
  before.jobs.put(id, waiting)
  expect broken_by(before, by_dee, state => {
    state.trucks.put("t1", Truck { ..wrecker, driver: "una" })
    state.past_offers.put("o1", toms_record(:withdrawn))
    state.set_stage(:offered(Offer {
      ..toms_offer,
      id: "o2",
      crew: Crew { truck: "t1", driver: "una" },
    }))
  }) == broken
}

// ## Due times

test "a truck is given 1 to 240 minutes" {
  rule = "a truck is given 1 to 240 minutes"
  (eta, broken) = each((-1h, rule), (59s, rule), (1m, ""), (240m, ""), (241m, rule))
  assigned = Winner { ..tom_won, due_at: noon + eta, assigned_by: "dee" }
  expect broken_by_step(:waiting, :accepted(assigned), by_dee) == broken
}

test "only a dispatcher changes a due time, and nothing else about the winner" {
  (on_its_way, put_off) = (Stage.accepted(tom_won), Winner { ..tom_won, due_at: noon + 1h })
  expect broken_by_step(on_its_way, :accepted(put_off), by_dee) == ""
  expect broken_by_step(on_its_way, :accepted(put_off), each(by_tom, by_ann)) == illegal_step
  expect broken_by_step(:arrived(tom_won), :arrived(put_off), by_dee) == illegal_step
  for changed in [Winner { ..put_off, crew: una_won.crew }, Winner { ..put_off, at: noon + 1s }] {
    expect broken_by_step(on_its_way, :accepted(changed), by_dee) == illegal_step
  }
}

// The ids of the jobs that are late at this moment, read in pages of one.
fn State.late_ids(self, now: Moment) -> List<Text> {
  viewer = access.writer_for(saved_state.fake_tx("dee", now, Role.dispatcher.rank))
  var ids = List<Text>(), cursor = ""
  loop {
    page = @list_late(viewer, now, cursor, 1)
    for (id, _) in page.items { ids.push(id) }
    cursor = page.next else return ids
  }
}

// Adds a job that has a member and a truck of its own.
fn State.put_due(edit self, id: Str, due_at: Moment, origin: Origin? = none) {
  winner = Winner { ..tom_won, crew: Crew { truck: id, driver: id }, due_at }
  @jobs.put(id, Job {
    report: Report { ..breakdown, member: id },
    stage: :accepted(winner),
    origin,
  })
}

test "a job is late from the very moment that it's due, and a tie goes to the older report" {
  var state = State {}
  state.put_due("j1", noon + 1ms)
  state.put_due("j3", noon)
  state.put_due("j2", noon)
  state.put_due("j5", noon, Origin { replaces: "j4", first: "j0" })
  expect state.late_ids(noon - 1ms) == []
  expect state.late_ids(noon) == ["j5", "j2", "j3"]
  expect state.late_ids(noon + 1ms) == ["j5", "j2", "j3", "j1"]
}

// ## Releases

const toms_release = Release { winner: tom_won, reason: "flat tire", replaced_by: "j2" }

const replacement = Job {
  report: breakdown,
  barred: ["t0", "t1"],
  origin: Origin { replaces: "j1", first: "j1" },
}

// Releases Tom's job, which the truck "t0" had declined, and saves these jobs with it.
fn broken_by_release(by: Editor, jobs: [(Str, Job)], release: Release = toms_release) -> Text {
  var before = club()
  before.jobs.put("j1", Job { ..job_at(:accepted(tom_won)), barred: ["t0"] })
  broken_by(before, by, state => {
    state.jobs.put("j1", Job { ..job_at(:released(release)), barred: ["t0"] })
    for (id, job) in jobs { state.jobs.put(id, job) }
  })
}

test "only its winner or a dispatcher releases a job, and only while it's accepted" {
  expect broken_by_release(each(by_tom, by_dee), [("j2", replacement)]) == ""
  expect broken_by_release(each(by_ann, by_una), [("j2", replacement)]) == illegal_step
  expect broken_by_release(by_dee, [("j2", replacement)], Release {
    ..toms_release,
    winner: una_won,
  }) == illegal_step

  for from in [Stage.waiting, :offered(toms_offer), :arrived(tom_won), :canceled(tom_won)] {
    expect broken_by_step(from, :released(toms_release), by_dee) == illegal_step
  }
}

test "a released job stays so" {
  to = each(
    Stage.waiting,
    :accepted(tom_won),
    :arrived(tom_won),
    :canceled(tom_won),
    :released(Release { ..toms_release, replaced_by: "j3" }),
  )
  expect broken_by_step(:released(toms_release), to, each(by_tom, by_ann, by_dee)) == illegal_step
}

const not_replaced_once = "a released job has just one replacement"

test "a release makes one replacement, and nothing else makes any" {
  expect broken_by_release(by_tom, []) == not_replaced_once
  expect broken_by_release(by_tom, [("j3", replacement)]) == not_replaced_once
  expect broken_by_release(by_tom, [("j2", replacement), ("j3", replacement)]) == not_replaced_once
  for before in [club(), club_at(:accepted(tom_won)), club_at(:released(toms_release))] {
    expect broken_by(before, by_tom, state => state.jobs.put("j2", replacement))
      == not_replaced_once
  }
}

test "a replacement has its job's report, place in line and bars" {
  wrong = each(
    Job { ..replacement, report: Report { ..breakdown, at: noon + 1s } },
    Job { ..replacement, report: Report { ..breakdown, member: "bob" } },
    Job { ..replacement, origin: Origin { replaces: "j1", first: "j2" } },
    Job { ..replacement, barred: ["t0"] },
    Job { ..replacement, barred: ["t1"] },
    Job { ..replacement, barred: ["t0", "t1", "t2"] },
  )
  expect broken_by_release(by_tom, [("j2", wrong)]) == not_replaced_once

  var before = club()
  before.jobs.put("j2", replacement)
  expect broken_by(before, by_dee, state => state.jobs.put("j2", Job {
    ..replacement,
    origin: none,
  })) == illegal_step
}

// The timer may not yet have ended an offer that has expired, when a dispatcher assigns its job.
test "a truck whose offer had expired at an assignment isn't offered the replacement" {
  (now, is_barred) = each((toms_offer.expires_at - 1ms, false), (toms_offer.expires_at, true))
  var state = club_at(:offered(toms_offer)), tx = saved_state.fake_tx("dee", now, by_dee.role.rank)
  state.trucks.put("t2", Truck { ..wrecker, driver: "una" })
  state.assign(edit tx, "j1", "t2", 45)
  state.release(edit tx, "j1", "not answering")
  expect state.is_held("t1") == not is_barred
}

test "an assignment can't forget that a truck let its offer expire" {
  late = Editor { ..by_dee, now: toms_offer.expires_at }
  assigned = job_at(:accepted(Winner { ..tom_won, at: late.now, assigned_by: "dee" }))
  expect broken_by_ending(:expired, assigned, late) == wrong_bars
  expect broken_by_ending(:expired, Job { ..assigned, barred: ["t1"] }, late) == ""
}

// ## Corrections

const noted = Report { ..breakdown, note: "gate code 4411" }

fn broken_by_correction(from: Stage, to: Stage, by: Editor, report: Report = noted) -> Text {
  corrected = Job { ..job_at(to), report }
  broken_by(club_at(from), by, state => state.jobs.put("j1", corrected))
}

test "only its member or a dispatcher corrects a report" {
  stage = each(Stage.waiting, :offered(toms_offer), :accepted(tom_won))
  expect broken_by_correction(stage, stage, each(by_ann, by_dee)) == ""
  expect broken_by_correction(stage, stage, each(by_tom, Editor { ..by_ann, id: "bob" }))
    == illegal_step
}

test "a report isn't corrected once its truck has arrived or its job has ended" {
  stage =
    each(Stage.arrived(tom_won), :completed(tom_won), :canceled(none), :released(toms_release))
  expect broken_by_correction(stage, stage, each(by_ann, by_dee)) == illegal_step
}

test "a correction can't change a job's member, its year or its place in line" {
  by = each(by_ann, by_dee)
  for report in [Report { ..noted, member: "bob" }, Report { ..noted, at: noon + 1ms }] {
    expect broken_by_correction(:waiting, :waiting, by, report) == illegal_step
  }

  moved_up = Job { report: noted, origin: Origin { replaces: "j0", first: "j0" } }
  expect broken_by(club_at(:waiting), by, state => state.jobs.put("j1", moved_up)) == illegal_step
}

test "a correction isn't a retry" {
  var before = club()
  before.jobs.put("j1", tom_barred)
  expect broken_by(before, by_dee, state => state.jobs.put("j1", Job { report: noted }))
    == wrong_bars
}

test "a correction can't move the due time, or come with another step" {
  put_off = Winner { ..tom_won, due_at: noon + 1h }
  to = each(Stage.waiting, :accepted(put_off), :canceled(tom_won), :released(toms_release))
  expect broken_by_correction(:accepted(tom_won), to, by_dee) == illegal_step
}

const wreck = Report { ..breakdown, problem: :collision }

test "a correction can't leave a job with a truck that can't do it" {
  stage = each(Stage.offered(toms_offer), :accepted(tom_won))
  expect broken_by_correction(stage, stage, each(by_ann, by_dee), wreck)
    == "a job only goes to a truck that can do it"
}

const moved = Report { ..breakdown, location: Location { lat: 1, lon: 0 } }

test "an open offer shows the job that it would win" {
  rule = "an open offer shows the job that it would win"
  report = each(moved, Report {
    ..breakdown,
    vehicle: Vehicle { ..breakdown.vehicle, description: "van" },
  })

  current = Job { report, stage: :offered(toms_offer) }
  stale = Job { ..current, as_offered: outline_of(breakdown) }
  expect broken_by(club_at(:waiting), by_ann, state => state.jobs.put("j1", current)) == ""
  expect broken_by(club_at(:waiting), by_ann, state => state.jobs.put("j1", stale)) == rule
  for job in [current, stale] {
    expect broken_by(club_at(:offered(toms_offer)), by_ann, state => state.jobs.put("j1", job))
      == rule
  }
}

test "a correction only withdraws an offer that no longer shows its job, and never bars its truck" {
  by = each(by_ann, by_dee)
  expect broken_by_ending(:withdrawn, Job { report: each(wreck, moved) }, by_dee) == ""
  expect broken_by_ending(:withdrawn, Job { ..tom_barred, report: wreck }, by) == wrong_bars
  expect broken_by_ending(:withdrawn, Job { report: noted }, by) == false_record
}

const miscounted = "a member's corrections withdraw at most five offers"

test "a withdrawal is counted just if its member's correction made it, and never a sixth time" {
  (by, from, to) = (each(by_ann, by_dee), each(0..=5), each(0..=5))
  var before = club()
  before.jobs.put("j1", Job { ..job_at(:offered(toms_offer)), withdrawals: from })
  is_right = to == if by.role is :member { from + 1 } else { from }
  expect broken_by(before, by, state => {
    state.past_offers.put("o1", toms_record(:withdrawn))
    state.jobs.put("j1", Job { report: wreck, withdrawals: to })
  }) == if is_right { "" } else { miscounted }
}

test "the count of withdrawals starts at zero, and nothing else changes it" {
  counted = Job { report: noted, withdrawals: 1 }
  for before in [club(), club_at(:waiting)] {
    expect broken_by(before, by_ann, state => state.jobs.put("j1", counted)) == miscounted
  }

  var waiting = club()
  waiting.jobs.put("j1", counted)
  expect broken_by(waiting, by_dee, state => state.jobs.put("j1", Job { report: noted }))
    == miscounted
}

// The timer may not yet have ended it.
test "an offer that had expired at a correction ends as expired, and its truck is barred once" {
  by = each(by_ann, by_dee)
  var state = club_at(:offered(toms_offer))
  var tx = saved_state.fake_tx(by.id, toms_offer.expires_at, by.role.rank)
  state.correct(edit tx, "j1", Correction { problem: :collision })
  expect state.past_offers.get("o1")?.outcome is some(:expired)
  expect state.jobs.get("j1")?.barred == tom_barred.barred
}

test "such a correction withdraws nothing, so the limit doesn't refuse it" {
  var state = club(), tx = saved_state.fake_tx("ann", toms_offer.expires_at)
  state.jobs.put("j1", Job { ..job_at(:offered(toms_offer)), withdrawals: 5 })
  state.correct(edit tx, "j1", Correction { problem: :collision })
  expect state.jobs.get("j1") == Job { ..tom_barred, report: wreck, withdrawals: 5 }
}
