// Who is calling, and what they may do.
import codec
import error
import server/auth
import server/config
import server/http { SignedIn }
import server/saved_state { Tx }
import server/verbs { NoDatabase }
import ./state { Job, database }

// The rank is what the server library calls a role. It only tells the roles apart, and a higher one
// doesn't include the lower ones.
pub table Role | rank: Int {
  member       | 0
  driver       | 1
  dispatcher   | 2
}

pub fn sign_in(request: http.SignInRequest, dispatchers: config.Tokens) -> auth.SignIn<Text> {
  if auth.verify_token(request.bearer(), dispatchers) is some(proof) {
    return auth.by_proof(proof, Role.dispatcher.rank)
  }

  auth.by_hash(request.bearer(), hash => {
    (id, role) = database.state().token_holder(codec.hex(hash)) else return :unknown
    :found(id, role.rank)
  })
}

// ## Callers
// A route that's for one role takes one of these as its first parameter. Other roles get 403.

pub type AsDispatcher = http.Staff<Text>

pub check AsMember { pub signed_in: SignedIn<Text> }

pub AsMember is verbs.Caller<Text> {
  checks = ["member"]
  fn admit(take by: SignedIn<Text>, _given: (), edit _tx: NoDatabase) -> AsMember {
    if by.role != Role.member.rank { fail error.forbidden("only a member may do this") }
    AsMember { signed_in: by }
  }
}

pub check AsDriver { pub signed_in: SignedIn<Text> }

pub AsDriver is verbs.Caller<Text> {
  checks = ["driver"]
  fn admit(take by: SignedIn<Text>, _given: (), edit _tx: NoDatabase) -> AsDriver {
    if by.role != Role.driver.rank { fail error.forbidden("only a driver may do this") }
    AsDriver { signed_in: by }
  }
}

// ## Jobs

// Who is asking about a job. Only this module can make one, so a route can't ask as someone else.
pub check Viewer { pub readonly id: Text, rank: Int }

pub fn viewer_for(caller: SignedIn<Text>) -> Viewer { Viewer { id: caller.id, rank: caller.role } }

// Use this inside a change, so that a proof of the rules knows who it is.
pub fn writer_for(tx: Tx) -> Viewer { Viewer { id: tx.user_id, rank: tx.role } }

pub fn Viewer.is_dispatcher(self) -> Bool { @rank == Role.dispatcher.rank }

pub fn Viewer.must_be_dispatcher(self) {
  if not @is_dispatcher() { fail error.forbidden("only a dispatcher may do this") }
}

// A driver sees a job once they've won it. Until then they see only their offer.
pub fn Viewer.may_see(self, job: Job) -> Bool {
  claim if @rank != Role.dispatcher.rank and @id != job.report.member {
    result == match job.stage {
      :accepted(winner) | :arrived(winner) | :completed(winner) | :canceled(some(winner)) =>
        winner.crew.driver == @id
      :released(release) => release.winner.crew.driver == @id
      :waiting | :offered(_) | :canceled(none) => false
    }
  } else {
    result
  }

  @is_dispatcher() or job.report.member == @id or @has_won(job)
}

pub fn Viewer.has_won(self, job: Job) -> Bool {
  job.winner() is some(winner) and winner.crew.driver == @id
}

// A member and their driver can call each other until the job ends.
pub fn Viewer.may_see_phones(self, job: Job) -> Bool { @is_dispatcher() or job.is_open() }

// Whether they may know which job replaces which. No driver may, even one who won both.
pub fn Viewer.may_see_links(self, job: Job) -> Bool { @is_dispatcher() or job.report.member == @id }

pub fn Viewer.may_cancel(self, job: Job) -> Bool { @is_dispatcher() or job.report.member == @id }
pub fn Viewer.may_correct(self, job: Job) -> Bool { @is_dispatcher() or job.report.member == @id }
pub fn Viewer.may_complete(self, job: Job) -> Bool { @is_dispatcher() or @has_won(job) }
pub fn Viewer.may_release(self, job: Job) -> Bool { @is_dispatcher() or @has_won(job) }
