// When a job's truck is due. Being late changes nothing by itself, so there's no timer here.
part of state

// How many minutes a truck is expected to take.
pub type Eta = Int where 1 <= it <= 240

// This is for a winner who doesn't say.
pub const usual_eta: Eta = 45

fn due_after(now: Moment, eta: Eta) -> Moment { now + 1m * eta }
