// Runs generated actions on the server and on a plain model, and compares them after each one. The
// model is written from the spec and NOTES.md, and calls nothing of the server's.
import json
import server/scenarios { Reply, TestClient, kill, start, wait }
import ./club {
  Person, add_truck, correct, dispatcher, driver, field, listed_ids, member, moment_at, release,
  report, set_due, signed_in, step, with_server,
}

// A member, a driver and a truck. A run starts with three trucks, so that jobs often have to wait.
type Who = Int where 0 <= it <= 4
type Driver = Int where 0 <= it <= 4
type Which = Int where 0 <= it <= 3

type Small = Int where 0 <= it <= 3

table Trouble | problem: Str | weight_kg: Int {
  light_tow   | "breakdown"  | 1000
  heavy_tow   | "breakdown"  | 4000
  wreck       | "collision"  | 1000
  puncture    | "flat_tire"  | 4000
}

type Gear = wheel_lift | flatbed | tire_kit

// An action on a job is on that member's latest, and an answer is to that driver's latest offer.
type Action =
  | report(Who, trouble: Trouble)
  | correct(Who, fix: Fix, by_desk: Bool)
  | accept(Driver)
  | decline(Driver)
  | arrive(Driver)
  | complete(Driver)
  | release(Driver)
  | release_by_desk(Who)
  | set_due(Who, is_soon: Bool)
  | cancel(Who)
  | retry(Who)
  | assign(Who, truck: Which)
  | add_truck(Driver, north: Small)
  | change_truck(Which, change: TruckChange)
  | switch_own_duty(Driver)
  | switch_driver_token(Driver)
  | switch_member_token(Who)
  | set_allowance(Who, allowance: Small)
  | expire
  | crash

type Fix = set_trouble(Trouble) | move_to(north: Small)

type TruckChange =
  | switch_duty
  | switch_capacity
  | move_away
  | set_gear(Gear)
  | set_driver(Driver)
  | remove_driver

// Few random actions are allowed, so `carry_on` takes a member's job its usual next step. So does
// `let_down`, except that a truck which is on its way doesn't come.
type Move = act(Action) | carry_on(Who) | let_down(Who)
type Moves = List<Move> where it.size == 100

data ModelTruck {
  driver: Int?,
  north: Int,
  is_big: Bool = true,
  gear: Gear = :wheel_lift,
  on_duty: Bool = true,
}

data ModelMember { allowance: Int, used: Int = 0, has_token: Bool = true }
data ModelDriver { has_token: Bool = true, was_asked: Bool = false }

data ModelJob {
  member: Int,
  trouble: Trouble,
  place_in_line: Int,
  north: Int = 0,
  replaces: Int? = none,
  status: Text = "waiting",
  truck: Int? = none,
  driver: Int? = none,
  barred: List<Int> = [],
  withdrawals: Int = 0,  // by its member's corrections
}

data Model {
  members: List<ModelMember>,
  drivers: List<ModelDriver>,
  trucks: List<ModelTruck> = [],
  jobs: List<ModelJob> = [],

  // The model has no clock. A job is due in a minute, and so is late after the next `expire`, or
  // else not until after the run. These are in the order that they fall due.
  due_soon: List<Int> = [],
  overdue: List<Int> = [],
}

fn ModelJob.is_open(self) -> Bool { not ["completed", "canceled", "released"].has(@status) }
fn ModelJob.is_won_by(self, who: Int) -> Bool { @driver == who and @status != "offered" }

fn ModelTruck.can_handle(self, trouble: Trouble) -> Bool {
  match trouble {
    :light_tow => @gear is not :tire_kit
    :heavy_tow => @gear is not :tire_kit and @is_big
    :wreck => @gear is :flatbed
    :puncture => @gear is :tire_kit
  }
}

fn ModelTruck.changed(self, change: TruckChange) -> ModelTruck {
  match change {
    :switch_duty => ModelTruck { ..self, on_duty: not @on_duty }
    :switch_capacity => ModelTruck { ..self, is_big: not @is_big }
    :move_away => ModelTruck { ..self, north: min(@north + 1, 90) }
    :set_gear(gear) => ModelTruck { ..self, gear }
    :set_driver(who) => ModelTruck { ..self, driver: who }
    :remove_driver => ModelTruck { ..self, driver: none, on_duty: false }
  }
}

fn Model.job_of_truck(self, truck: Int) -> Int? {
  @jobs.find_where(job => job.is_open() and job.truck == truck)
}

fn Model.job_of_driver(self, who: Int) -> Int? {
  @jobs.find_where(job => job.is_open() and job.driver == who)
}

fn Model.job_won_by(self, who: Int) -> Int? {
  @jobs.find_where(job => job.is_open() and job.is_won_by(who))
}

fn Model.job_of_member(self, member: Int) -> Int? {
  @jobs.find_last_where(job => job.member == member)
}

fn Model.truck_of(self, who: Int) -> Int? { @trucks.find_where(truck => truck.driver == who) }

fn Model.fits(self, at: Int, truck: Int) -> Bool {
  @trucks[truck].on_duty and @trucks[truck].can_handle(@jobs[at].trouble)
}

fn Model.offer(edit self, at: Int) {
  if @jobs[at].status != "waiting" { return }
  free = List
    .filled_by(@trucks.size, truck => truck)
    .filter(
      truck => @fits(at, truck) and @job_of_truck(truck) is none and not @jobs[at].barred.has(truck)
    )
  nearest = free.min_by(truck => (@trucks[truck].north - @jobs[at].north).abs()) else return
  who = @trucks[nearest].driver else panic("a truck on duty has a driver")
  @jobs[at].status = "offered"
  @jobs[at].truck = nearest
  @jobs[at].driver = who
  @drivers[who].was_asked = true
}

fn Model.move_on(edit self, at: Int, outcome: Str) {
  if outcome != "withdrawn" and @jobs[at].truck is some(truck) { @jobs[at].barred.push(truck) }
  @jobs[at].status = "waiting"
  @jobs[at].truck = none
  @jobs[at].driver = none
  if outcome != "withdrawn" { @offer(at) }  // Otherwise `offer_all` serves it in its place in line.
}

fn Model.queue(self) -> List<Int> {
  List
    .filled_by(@jobs.size, at => at)
    .filter(at => @jobs[at].status == "waiting")
    .sorted_by(at => @jobs[at].place_in_line)
}

fn Model.offer_all(edit self) {
  for at in @queue() { @offer(at) }
}

// ## Actions
// Each of these returns the HTTP status that its request should get.

// Moves a job from one of these statuses to another.
fn Model.advance(edit self, at: Int?, from: [Str], to: Str) -> Int {
  found = at else return 404
  if not from.has(@jobs[found].status) { return 409 }
  @jobs[found].status = to
  200
}

fn Model.may_drive(self, which: Int, truck: ModelTruck) -> Bool {
  who = truck.driver else return not truck.on_duty
  (@truck_of(who) else which) == which and (@drivers[who].has_token or not truck.on_duty)
}

// `outcome` is how the truck's offer ends, if it can no longer take it.
fn Model.change_truck(
  edit self,
  which: Int,
  change: TruckChange,
  outcome: Str = "withdrawn",
) -> Int {
  truck = (@trucks.get(which) else return 404).changed(change)
  if not @may_drive(which, truck) { return 409 }

  held = @job_of_truck(which)
  loses_job = held is some(at)
    and not (truck.driver == @jobs[at].driver and truck.can_handle(@jobs[at].trouble))
  if held is some(at) and @jobs[at].status != "offered" and loses_job { return 409 }

  @trucks[which] = truck
  if held is some(at) and @jobs[at].status == "offered" and (loses_job or not truck.on_duty) {
    @move_on(at, outcome)
  }

  200
}

fn Model.answer(edit self, who: Int, accepts: Bool) -> Int {
  if not @drivers[who].was_asked { return 404 }
  at = @job_of_driver(who) else return 409
  if accepts { return @advance(at, ["offered"], "accepted") }
  if @jobs[at].status != "offered" { return 409 }
  @move_on(at, "declined")
  204
}

fn Model.release(edit self, job: Int?) -> Int {
  at = job else return 404
  if @advance(at, ["accepted"], "released") != 200 { return 409 }
  ModelJob { member, trouble, place_in_line, north, truck, barred, .. } = @jobs[at]
  released = truck else panic("an accepted job has a truck")
  @jobs.push(ModelJob {
    member,
    trouble,
    place_in_line,
    north,
    replaces: at,
    barred: barred + [released],
  })

  @offer(@jobs.size - 1)
  200
}

fn Model.correct(edit self, who: Int, fix: Fix, by_desk: Bool) -> Int {
  at = @job_of_member(who) else return 404
  if not ["waiting", "offered", "accepted"].has(@jobs[at].status) { return 409 }
  was = @jobs[at]
  var job = match fix {
    :move_to(north) => ModelJob { ..was, north }
    :set_trouble(trouble) => ModelJob { ..was, trouble }
  }

  loses_truck = job.truck is some(truck) and not @trucks[truck].can_handle(job.trouble)
  if loses_truck and job.status == "accepted" { return 409 }

  withdraws = job.status == "offered" and job != was
  if withdraws and not by_desk {
    if job.withdrawals == 5 { return 429 }
    job.withdrawals += 1
  }

  @jobs[at] = job
  if withdraws { @move_on(at, "withdrawn") }
  200
}

fn Model.is_signed_in_for(self, action: Action) -> Bool {
  match action {
    :report(who, _) | :cancel(who) => @members[who].has_token
    :correct(who, _, by_desk) => by_desk or @members[who].has_token
    :accept(who)
      | :decline(who)
      | :arrive(who)
      | :complete(who)
      | :release(who)
      | :switch_own_duty(who) => @drivers[who].has_token
    else => true
  }
}

fn Model.apply(edit self, action: Action) -> Int {
  if not @is_signed_in_for(action) { return 401 }
  match action {
    :report(who, trouble) => {
      has_open = @jobs.any(job => job.member == who and job.is_open())
      if has_open or @members[who].used >= @members[who].allowance { return 409 }
      @jobs.push(ModelJob { member: who, trouble, place_in_line: @jobs.size })
      201
    }
    :correct(who, fix, by_desk) => @correct(who, fix, by_desk)
    :accept(who) => @answer(who, accepts: true)
    :decline(who) => @answer(who, accepts: false)
    :arrive(who) => {
      at = @job_won_by(who) else return 404
      if @jobs[at].status == "accepted" { @members[@jobs[at].member].used += 1 }
      @advance(at, ["accepted"], "arrived")
    }
    :complete(who) => @advance(@job_won_by(who), ["arrived"], "completed")
    :release(who) => @release(@job_won_by(who))
    :release_by_desk(who) => @release(@job_of_member(who))
    :set_due(who, is_soon) => {
      at = @job_of_member(who) else return 404
      if @jobs[at].status != "accepted" { return 409 }
      @overdue.retain(other => other != at)
      @due_soon.retain(other => other != at)
      if is_soon { @due_soon.push(at) }
      200
    }
    :cancel(who) => {
      at = @job_of_member(who) else return 404
      if @jobs[at].status == "offered" { @jobs[at].driver = none }
      @advance(at, ["waiting", "offered", "accepted"], "canceled")
    }
    :retry(who) => {
      at = @job_of_member(who) else return 404
      if @jobs[at].status != "waiting" { return 409 }
      @jobs[at].barred.clear()
      200
    }
    :assign(who, truck) => {
      at = @job_of_member(who) else return 404
      if @jobs[at].status != "waiting" and @jobs[at].status != "offered" { return 409 }
      if truck >= @trucks.size { return 400 }
      if not @fits(at, truck) or (@job_of_truck(truck) else at) != at { return 409 }
      @jobs[at].truck = truck
      @jobs[at].driver = @trucks[truck].driver
      @advance(at, ["waiting", "offered"], "accepted")
    }
    :add_truck(who, north) => {
      truck = ModelTruck { driver: who, north }
      if not @may_drive(@trucks.size, truck) { return 409 }
      @trucks.push(truck)
      201
    }
    :change_truck(which, change) => @change_truck(which, change)
    :switch_own_duty(who) => @change_truck(@truck_of(who) else return 404, :switch_duty, "declined")
    :switch_driver_token(who) => {
      if @truck_of(who) is some(which) and @trucks[which].on_duty {
        _ = @change_truck(which, :switch_duty)
      }

      @drivers[who].has_token = not @drivers[who].has_token
      if @drivers[who].has_token { 201 } else { 204 }
    }
    :switch_member_token(who) => {
      @members[who].has_token = not @members[who].has_token
      if @members[who].has_token { 201 } else { 204 }
    }
    :set_allowance(who, allowance) => {
      is_stranded =
        @jobs.any(job => job.member == who and job.is_open() and job.status != "arrived")
      if is_stranded and allowance <= @members[who].used { return 409 }
      @members[who].allowance = allowance
      200
    }
    :expire | :crash => panic("it isn't a request")
  }
}

fn Model.usual_action(self, who: Who, comes: Bool) -> Action {
  if not @members[who].has_token { return :switch_member_token(who) }
  job = @jobs.first_where(job => job.member == who and job.is_open())
    else return :report(who, :light_tow)
  its_driver = job.driver else return :retry(who)
  if not @drivers[its_driver].has_token { return :switch_driver_token(its_driver) }
  match job.status {
    "offered" => :accept(its_driver)
    "accepted" => if comes { :arrive(its_driver) } else { :release(its_driver) }
    else => :complete(its_driver)
  }
}

// ## The server's side

// The ids and the tokens that it has given out.
data Real {
  members: List<Person>,
  drivers: List<Person>,
  last_offers: List<Text>,
  trucks: List<Text> = [],
  jobs: List<Text> = [],
}

fn Real.job(self, at: Int?) -> Text {
  if at is some(found) { @jobs[found] } else { "none" }
}

fn Real.truck(self, which: Int) -> Text { @trucks.get(which) else "none" }

// The PATCH that makes this change, given the truck as it should be afterward.
fn Real.patch(self, change: TruckChange, wanted: ModelTruck) -> Text {
  match change {
    :switch_duty => json.object().put("on_duty", wanted.on_duty).finish()
    :switch_capacity =>
      json.object().put("capacity_kg", if wanted.is_big { 5000 } else { 2000 }).finish()
    :move_away => json.object().object("location", json.object().put("lat", wanted.north)).finish()
    :set_gear(gear) => json.object().put("equipment", [gear.name]).finish()
    :set_driver(who) => field("driver", @drivers[who].id)
    :remove_driver => `{"driver":null,"on_duty":false}`
  }
}

fn Fix.body(self) -> Text {
  match self {
    :set_trouble(trouble) => json.object()
      .put("problem", trouble.problem)
      .object(
        "vehicle",
        json.object().put("description", "a red car").put("weight_kg", trouble.weight_kg),
      )
      .finish()
    :move_to(north) =>
      json.object().object("location", json.object().put("lat", north).put("lon", 0)).finish()
  }
}

// Revokes their token, or issues a new one if they have none.
fn switch_token(edit person: Person, has_token: Bool) -> Reply {
  if has_token { return dispatcher().delete("/tokens/{person.id}") }
  issued = dispatcher().post("/tokens/{person.id}", "")
  person.client = signed_in(person.id, issued)
  issued
}

fn Real.release(edit self, client: TestClient, at: Int?) -> Reply {
  reply = release(client, @job(at))
  if reply.status() == 200 {
    @jobs.push(dispatcher().get("/jobs/{@job(at)}").text_at("replaced_by"))
  }

  reply
}

// Sends the action, given the model as it was before it.
fn Real.send(edit self, model: Model, action: Action) -> Reply {
  match action {
    :report(who, trouble) => {
      reply = report(@members[who], trouble.problem, trouble.weight_kg)
      if reply.status() == 201 { @jobs.push(reply.text_at("id")) }
      reply
    }
    :correct(who, fix, by_desk) => {
      client = if by_desk { dispatcher() } else { @members[who].client }
      correct(client, @job(model.job_of_member(who)), fix.body())
    }
    :accept(who) => @drivers[who].client.post("/offers/{@last_offers[who]}/accept", "")
    :decline(who) => @drivers[who].client.post("/offers/{@last_offers[who]}/decline", "")
    :arrive(who) => step(@drivers[who].client, @job(model.job_of_driver(who)), "arrive")
    :complete(who) => step(@drivers[who].client, @job(model.job_of_driver(who)), "complete")
    :release(who) => @release(@drivers[who].client, model.job_of_driver(who))
    :release_by_desk(who) => @release(dispatcher(), model.job_of_member(who))
    :set_due(who, is_soon) =>
      set_due(dispatcher(), @job(model.job_of_member(who)), if is_soon { 1 } else { 240 })
    :cancel(who) => step(@members[who].client, @job(model.job_of_member(who)), "cancel")
    :retry(who) => step(dispatcher(), @job(model.job_of_member(who)), "retry")
    :assign(who, truck) => dispatcher()
      .post("/jobs/{@job(model.job_of_member(who))}/assign", field("truck", @truck(truck)))
    :add_truck(who, north) => {
      reply = add_truck("truck", @drivers[who].id, F64(north), "wheel_lift", 5000)
      if reply.status() == 201 { @trucks.push(reply.text_at("id")) }
      reply
    }
    :change_truck(which, change) => {
      patch = model.trucks.get(which).map(truck => @patch(change, truck.changed(change)))
      dispatcher().patch("/trucks/{@truck(which)}", patch else `{}`)
    }
    :switch_own_duty(who) => {
      patch = model.truck_of(who)
        .map(which => @patch(:switch_duty, model.trucks[which].changed(:switch_duty)))
      @drivers[who].client.patch("/me/truck", patch else `{}`)
    }
    :switch_driver_token(who) => switch_token(edit @drivers[who], model.drivers[who].has_token)
    :switch_member_token(who) => switch_token(edit @members[who], model.members[who].has_token)
    :set_allowance(who, allowance) => dispatcher()
      .patch("/members/{@members[who].id}", json.object().put("allowance", allowance).finish())
    :expire | :crash => panic("it isn't a request")
  }
}

// Lets every open offer expire. The model has no clock, so it takes their order from the server.
fn Real.expire(self, edit model: Model) {
  var due = List<(Moment, Int)>()
  for at, job in model.jobs {
    if job.status == "offered" and job.driver is some(who) {
      due.push((moment_at(@drivers[who].client.get("/me/offer"), "offer.expires_at"), at))
    }
  }

  for (_, at) in due.sorted() {
    model.move_on(at, "expired")
    model.offer_all()
  }

  model.overdue.append(replace(edit model.due_soon, []))
  wait(61s)
}

fn expect_shows(reply: Reply, path: Str, trouble: Trouble, north: Int) {
  expect reply.text_at("{path}.problem") == trouble.problem
  expect reply.int_at("{path}.vehicle.weight_kg") == trouble.weight_kg
  expect reply.int_at("{path}.location.lat") == north
}

fn Real.compare(edit self, model: Model) {
  listed = dispatcher().get("/jobs?limit=200")
  for at, job in reverse model.jobs {
    item = "items.{model.jobs.size - 1 - at}"
    expect listed.text_at("{item}.status") == job.status
    if job.is_open() { expect_shows(listed, item, job.trouble, job.north) }
    if job.status == "offered" and job.driver is some(who) {
      offered = @drivers[who].client.get("/me/offer")
      expect_shows(offered, "offer", job.trouble, job.north)
      @last_offers[who] = offered.text_at("offer.id")
    }
  }

  expect listed_ids("/queue") == model.queue().map(at => @job(at))
  late = model.overdue.filter(at => model.jobs[at].status == "accepted")
  expect listed_ids("/late") == late.map(at => @job(at))

  (trucks, members) = (dispatcher().get("/trucks"), dispatcher().get("/members"))
  for i, person in model.members {
    expect members.int_at("items.{i}.used") == person.used
    expect members.int_at("items.{i}.allowance") == person.allowance
  }

  for i, truck in model.trucks {
    at = model.job_of_truck(i)
    expect trucks.json_at("items.{i}.job") == if at is none { "null" } else { json.quote(@job(at)) }
    expect trucks.json_at("items.{i}.on_duty") == "{truck.on_duty}"
  }
}

// Their list has just these jobs, newest first, with phone numbers only on those that are open.
fn Real.compare_list(
  self,
  model: Model,
  person: Person,
  sees_links: Bool,
  is_theirs: fn(ModelJob) -> Bool,
) {
  listed = person.client.get("/jobs?limit=200")
  var shown = 0
  for at, job in reverse model.jobs {
    if not is_theirs(job) { continue }
    item = listed.json_at("items.{shown}")
    expect listed.text_at("items.{shown}.id") == @jobs[at]
    expect item.contains("member{job.member}'s phone") == job.is_open()
    for who in 0..model.drivers.size {
      expect item.contains("driver{who}'s phone") == (job.is_open() and job.is_won_by(who))
    }

    replaced_by = model.jobs.find_where(other => other.replaces == at)
    for (name, link) in [("replaces", job.replaces), ("replaced_by", replaced_by)] {
      expect listed.json_at("items.{shown}.{name}")
        == if sees_links and link is not none { json.quote(@job(link)) } else { "null" }
    }

    expect listed.json_at("items.{shown}.release_reason") == "null"
    shown += 1
  }

  expect listed.int_at("items.size") == shown
}

// Compares what the member and the driver who have this number are shown.
fn Real.compare_views(self, model: Model, who: Int) {
  if model.members[who].has_token {
    @compare_list(model, @members[who], sees_links: true, job => job.member == who)
  }

  if not model.drivers[who].has_token { return }

  @compare_list(model, @drivers[who], sees_links: false, job => job.is_won_by(who))
  has_offer = model.jobs.any(job => job.driver == who and job.status == "offered")
  expect (@drivers[who].client.get("/me/offer").json_at("offer") != "null") == has_offer
}

// Three trucks, of which the nearest is small and the others tie, and a job for each member.
const opening: List<Move> = [
  :act(:add_truck(0, north: 2)),
  :act(:add_truck(1, north: 1)),
  :act(:add_truck(2, north: 2)),
  :act(:change_truck(1, :switch_capacity)),
  :carry_on(0),
  :carry_on(1),
  :carry_on(2),
  :carry_on(3),
  :carry_on(4),
]

fn play(moves: [Move]) {
  with_server(() => {
    var model = Model {
      members: [1, 1, 2, 2, 9].map(allowance => ModelMember { allowance }),
      drivers: List.filled(5, ModelDriver {}),
    }

    var real = Real {
      members: List.filled_by(5, i => member("member{i}", model.members[i].allowance)),
      drivers: List.filled_by(5, i => driver("driver{i}")),
      last_offers: List.filled(5, "none"),
    }

    for number, move in opening + moves {
      action = match move {
        :act(action) => action
        :carry_on(who) => model.usual_action(who, comes: true)
        :let_down(who) => model.usual_action(who, comes: false)
      }

      match action {
        :expire => real.expire(edit model)
        :crash => {
          kill()
          start([])
        }
        else => {
          status = real.send(model, action).status()
          expect status == model.apply(action)
          model.offer_all()
        }
      }

      real.compare(model)
      real.compare_views(model, number % 5)  // Just one pair each time, to keep a run short.
    }
  })
}

test "the server agrees with a plain model" (moves: Moves) with scenarios {
  set_time_limit(5m)
  play(moves)
}

// A random run seldom changes a truck just when a job depends on it. Here the first truck is free
// while a wreck waits, the second has won a job and the third has an offer.
test "the server agrees with a plain model on each pair of changes to a truck" with scenarios {
  set_time_limit(5m)
  set_up: List<Action> = [
    :accept(1),
    :cancel(3),
    :cancel(4),
    :cancel(1),
    :report(1, :wreck),
    :report(3, :puncture),
  ]

  which = each(0..3)
  changes: List<TruckChange> = [
    :switch_duty,
    :switch_capacity,
    :move_away,
    :set_gear(:flatbed),
    :set_gear(:tire_kit),
    :set_driver(which),
    :set_driver(4),
    :remove_driver,
  ]
  choices = changes.map(change => Action.change_truck(which, change)) + [
    Action.switch_driver_token(which),
    :switch_own_duty(which),
    :decline(which),
    :release(which),
    :add_truck(which, north: 0),
  ]

  actions = set_up + [each(choices), each(choices), :accept(which), :accept(4), :expire]
  play(actions.map(action => Move.act(action)))
}

// Nor does it often correct one job twice. Here the first member's job has been won and the
// second's is on offer, the third's waits for a tire kit, and the third truck is a free flatbed.
test "the server agrees with a plain model on each pair of corrections" with scenarios {
  set_time_limit(5m)
  set_up: List<Action> = [
    :accept(1),
    :cancel(3),
    :cancel(4),
    :cancel(2),
    :report(2, :puncture),
    :change_truck(2, :set_gear(:flatbed)),
  ]

  who = each(0..3)
  fixes = Trouble.all.map(trouble => Fix.set_trouble(trouble)) + [Fix.move_to(north: 3)]
  first = Action.correct(who, each(fixes), by_desk: each(false, true))
  second = Action.correct(who, each(fixes), by_desk: false)
  actions = set_up + [first, second, :release(1), :expire]
  play(actions.map(action => Move.act(action)))
}

// Nor does an offer often end while other jobs wait for its truck. Here the second member's job is
// on offer to the only flatbed, and the first and the third wait for a tire kit, or else for it.
test "the server agrees with a plain model on who gets a truck whose offer ends" with scenarios {
  set_time_limit(5m)
  var actions: List<Action> = [
    :cancel(4),
    :cancel(3),
    :cancel(2),
    :change_truck(0, :set_gear(:flatbed)),
    :correct(0, :set_trouble(each(Trouble.puncture, :wreck)), by_desk: false),
    :report(2, each(Trouble.puncture, :wreck)),
  ]

  if each(false, true) { actions.push(:change_truck(2, :switch_duty)) }
  fixes = Trouble.all.map(trouble => Fix.set_trouble(trouble)) + [Fix.move_to(north: 3)]
  endings = fixes.map(fix => Action.correct(1, fix, by_desk: false)) + [
    Action.change_truck(0, :set_driver(4)),
    :change_truck(0, :switch_capacity),
    :cancel(1),
    :assign(1, truck: 2),
    :decline(0),
    :expire,
  ]

  actions.extend([each(endings), :decline(0), :expire])
  play(actions.map(action => Move.act(action)))
}
