// Runs generated actions on the server and on a plain model, and compares them after each one. The
// model is written from the spec and NOTES.md, and calls nothing of the server's.
import json
import time
import server/scenarios { Reply, kill, start, wait }
import ./club {
  Crew, Person, answer, assign, change_truck, crew, dispatcher, member, offer_to, report, step,
  with_server,
}

// There are more members than trucks, so that jobs often have to wait.
type Who = Int where 0 <= it <= 4
type Which = Int where 0 <= it <= 2

// An action on a job is on that member's latest, and an answer is to that driver's latest offer.
type Action =
  | report(Who, is_heavy: Bool)
  | accept(Which)
  | decline(Which)
  | arrive(Which)
  | complete(Which)
  | cancel(Who)
  | retry(Who)
  | assign(Who, truck: Which)
  | switch_duty(Which)
  | switch_capacity(Which)
  | move_away(Which)
  | expire
  | crash

// Few random actions are allowed, so `carry_on` takes a member's job its usual next step.
type Move = act(Action) | carry_on(Who)
type Moves = List<Move> where it.size == 60

data ModelTruck { north: Int, is_big: Bool, on_duty: Bool = true }

data ModelJob {
  member: Int,
  is_heavy: Bool,
  status: Text = "waiting",
  truck: Int? = none,
  passed: List<Int> = [],
}

data Model {
  trucks: List<ModelTruck>,
  jobs: List<ModelJob> = [],
  used: List<Int> = [0, 0, 0, 0, 0],
}

const allowances = [1, 1, 2, 2, 9]

fn ModelJob.is_open(self) -> Bool { @status != "completed" and @status != "canceled" }

fn Model.job_of_truck(self, truck: Int) -> Int? {
  @jobs.find_where(job => job.is_open() and job.truck == truck)
}

fn Model.job_of_member(self, member: Int) -> Int? {
  @jobs.find_last_where(job => job.member == member)
}

fn Model.fits(self, at: Int, truck: Int) -> Bool {
  @trucks[truck].on_duty and (@trucks[truck].is_big or not @jobs[at].is_heavy)
}

fn Model.offer(edit self, at: Int) {
  if @jobs[at].status != "waiting" { return }
  free = [0, 1, 2].filter(
    truck => @fits(at, truck) and @job_of_truck(truck) is none and not @jobs[at].passed.has(truck)
  )
  nearest = free.min_by(truck => @trucks[truck].north) else return
  @jobs[at].status = "offered"
  @jobs[at].truck = nearest
}

fn Model.move_on(edit self, at: Int, passed: [Int]) {
  @jobs[at].passed.extend(passed)
  @jobs[at].status = "waiting"
  @jobs[at].truck = none
  @offer(at)
}

fn Model.offer_all(edit self) {
  for at in 0..@jobs.size { @offer(at) }
}

// Moves a job from one of these statuses to another, and returns whether it could.
fn Model.advance(edit self, at: Int?, from: [Str], to: Str) -> Bool {
  found = at else return false
  if not from.has(@jobs[found].status) { return false }
  @jobs[found].status = to
  true
}

fn Model.recheck(edit self, truck: Int) {
  at = @job_of_truck(truck) else return
  if @jobs[at].status == "offered" and not @fits(at, truck) { @move_on(at, []) }
}

// Returns whether the action is allowed.
fn Model.apply(edit self, action: Action) -> Bool {
  match action {
    :report(member, is_heavy) => {
      has_open = @jobs.any(job => job.member == member and job.is_open())
      if has_open or @used[member] == allowances[member] { return false }
      @jobs.push(ModelJob { member, is_heavy })
    }
    :accept(truck) => return @advance(@job_of_truck(truck), ["offered"], "accepted")
    :decline(truck) => {
      at = @job_of_truck(truck) else return false
      if @jobs[at].status != "offered" { return false }
      @move_on(at, [truck])
    }
    :arrive(truck) => {
      at = @job_of_truck(truck) else return false
      if not @advance(at, ["accepted"], "arrived") { return false }
      @used[@jobs[at].member] += 1
    }
    :complete(truck) => return @advance(@job_of_truck(truck), ["arrived"], "completed")
    :cancel(member) =>
      return @advance(@job_of_member(member), ["waiting", "offered", "accepted"], "canceled")
    :retry(member) => {
      at = @job_of_member(member) else return false
      if @jobs[at].status != "waiting" { return false }
      @jobs[at].passed.clear()
    }
    :assign(member, truck) => {
      at = @job_of_member(member) else return false
      if not @fits(at, truck) or (@job_of_truck(truck) else at) != at { return false }
      if not @advance(at, ["waiting", "offered"], "accepted") { return false }
      @jobs[at].truck = truck
    }
    :switch_duty(truck) => {
      @trucks[truck].on_duty = not @trucks[truck].on_duty
      @recheck(truck)
    }
    :switch_capacity(truck) => {
      if @job_of_truck(truck) is some(at) and @jobs[at].is_heavy and @jobs[at].status != "offered" {
        return false
      }

      @trucks[truck].is_big = not @trucks[truck].is_big
      @recheck(truck)
    }
    :move_away(truck) => @trucks[truck].north += 1
    :expire | :crash => {}
  }

  true
}

fn Model.usual_action(self, member: Who) -> Action {
  job = @jobs.first_where(job => job.member == member and job.is_open())
    else return :report(member, false)
  truck = job.truck else return :retry(member)
  match job.status {
    "offered" => :accept(truck)
    "accepted" => :arrive(truck)
    else => :complete(truck)
  }
}

// The server's side, with the ids that it has given out.
data Real {
  members: List<Person>,
  crews: List<Crew>,
  jobs: List<Text> = [],
  last_offers: List<Text> = ["none", "none", "none"],
}

fn Real.job(self, at: Int?) -> Text {
  if at is some(found) { @jobs[found] } else { "none" }
}

// Sends the action, given the model as it was before it.
fn Real.send(edit self, model: Model, action: Action) -> Reply {
  match action {
    :report(who, is_heavy) => {
      reply = report(@members[who], weight_kg: if is_heavy { 4000 } else { 1000 })
      if reply.status() == 201 { @jobs.push(reply.text_at("id")) }
      reply
    }
    :accept(who) => answer(@crews[who], @last_offers[who], "accept")
    :decline(who) => answer(@crews[who], @last_offers[who], "decline")
    :arrive(who) => step(@crews[who].client, @job(model.job_of_truck(who)), "arrive")
    :complete(who) => step(@crews[who].client, @job(model.job_of_truck(who)), "complete")
    :cancel(who) => step(@members[who].client, @job(model.job_of_member(who)), "cancel")
    :retry(who) => step(dispatcher(), @job(model.job_of_member(who)), "retry")
    :assign(who, truck) => assign(@job(model.job_of_member(who)), @crews[truck])
    :switch_duty(who) => change_truck(@crews[who], "\{\"on_duty\":{not model.trucks[who].on_duty}}")
    :switch_capacity(who) => {
      capacity_kg = if model.trucks[who].is_big { 2000 } else { 5000 }
      change_truck(@crews[who], json.object().put("capacity_kg", capacity_kg).finish())
    }
    :move_away(who) =>
      change_truck(@crews[who], "\{\"location\":\{\"lat\":{model.trucks[who].north + 1}}}")
    :expire | :crash => panic("it isn't a request")
  }
}

// Lets every open offer expire. The model has no clock, so it takes their order from the server.
fn Real.expire(self, edit model: Model) {
  var due = List<(Moment, Int, Int)>()
  for at, job in model.jobs {
    if job.status == "offered" and job.truck is some(truck) {
      expires_at = @crews[truck].client.get("/me/offer").text_at("offer.expires_at")
      due.push((time.parse(expires_at) else panic("it's a time"), at, truck))
    }
  }

  for (_, at, truck) in due.sorted() {
    model.move_on(at, [truck])
    model.offer_all()
  }

  wait(61s)
}

fn Real.compare(edit self, model: Model) {
  listed = dispatcher().get("/jobs")
  for at, job in reverse model.jobs {
    expect listed.text_at("items.{model.jobs.size - 1 - at}.status") == job.status
  }

  (trucks, members) = (dispatcher().get("/trucks"), dispatcher().get("/members"))
  for i, used in model.used { expect members.int_at("items.{i}.used") == used }
  for i in 0..3 {
    at = model.job_of_truck(i)
    expect trucks.json_at("items.{i}.job") == if at is none { "null" } else { json.quote(@job(at)) }
    if at is some(found) and model.jobs[found].status == "offered" {
      @last_offers[i] = offer_to(@crews[i])
    }
  }
}

test "the server agrees with a plain model" (moves: Moves) with scenarios {
  set_time_limit(5m)
  with_server(() => {
    var model = Model {
      trucks: [
        ModelTruck { north: 2, is_big: true },
        ModelTruck { north: 1, is_big: false },
        ModelTruck { north: 2, is_big: true },
      ],
    }

    var real = Real {
      members: List.filled_by(5, i => member("member{i}", allowances[i])),
      crews: model.trucks.map(
        truck => crew("crew", truck.north, capacity_kg: if truck.is_big { 5000 } else { 2000 })
      ),
    }

    everyone_reports = List.filled_by(5, who => Move.carry_on(who))
    for move in everyone_reports + moves {
      action = match move {
        :act(action) => action
        :carry_on(who) => model.usual_action(who)
      }

      match action {
        :expire => real.expire(edit model)
        :crash => {
          kill()
          start([])
        }
        else => {
          status = real.send(model, action).status()
          expect if model.apply(action) { status is 200 | 201 | 204 } else { status is 404 | 409 }
          model.offer_all()
        }
      }

      real.compare(model)
    }
  })
}
