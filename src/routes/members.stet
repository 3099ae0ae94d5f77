// The routes for members' records.
import error
import json { Json }
import server/auth
import server/http { Created, Reply, Request, Response }
import server/verbs { Verbs }
import ../access { AsDispatcher, AsMember }
import ../state { Allowance, Member, Name, Phone, State, allowance_year, database }
import ./audit
import ./paging { Page, Wanted }

pub fn add_routes(edit router: http.Router<Text>) {
  router.write("POST /members", enroll)
  router.read("GET /members", list)
  router.read("GET /members/:id", show)
  router.write("PATCH /members/:id", change)
  router.read("GET /me/membership", show_own)
}

data MemberFields is Json { name: Name, phone: Phone, allowance: Allowance = 4 }

pub data MemberView is Json {
  id: Text,
  name: Text,
  phone: Text,
  allowance: Int,
  year: Int,
  used: Int,
  remaining: Int,
}

fn MemberFields.member(self) -> Member {
  Member { name: @name, phone: @phone, allowance: @allowance }
}

pub fn member_view(state: State, id: Str, now: Moment) -> MemberView {
  Member { name, phone, allowance } = error.found(state.members.get(id))
  year = allowance_year(now)
  used = state.callouts_used(id, year)

  // An allowance may be lowered to less than has been used.
  MemberView { id, name, phone, allowance, year, used, remaining: max(allowance - used, 0) }
}

fn enroll(caller: AsDispatcher, request: Request, fields: MemberFields) -> Response {
  token = auth.new_token()
  response = database.write(request, caller, (state, tx) => {
    id = state.add_member(edit tx, fields.member())
    state.set_token(id, token.hash)
    Created(member_view(state, id, tx.now)).respond()
  })

  response.with_token("token", token)
}

fn list(_: AsDispatcher, request: Request, wanted: Wanted) -> Page<MemberView> {
  now = Clock.now()
  database.read(request, state => {
    page =
      state.members.all().page(wanted.from, wanted.limit, (id, _) => member_view(state, id, now))
    Page { items: page.items, next: page.next }
  })
}

fn show(_: AsDispatcher, request: Request, id: Str) -> MemberView {
  now = Clock.now()
  database.read(request, state => member_view(state, id, now))
}

fn show_own(caller: AsMember, request: Request) -> MemberView {
  now = Clock.now()
  database.read(request, state => member_view(state, caller.signed_in.id, now))
}

fn change(
  caller: AsDispatcher,
  request: Request,
  id: Str,
  patch: http.Patch<MemberFields>,
) -> Response {
  database.write(request, caller, (state, tx) => {
    audit.log_record(edit tx, request, id)
    Member { name, phone, allowance } = error.found(state.members.get(id))
    state.change_member(id, patch.applied_to(MemberFields { name, phone, allowance }).member())
    http.json_of(200, member_view(state, id, tx.now))
  })
}
