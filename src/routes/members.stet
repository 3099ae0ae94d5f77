// The routes for members' records.
import json { Json }
import server/http { Created, Reply, Request, Response }
import server/verbs { Verbs }
import ../access { AsDispatcher }
import ../state { Allowance, Member, Name, Phone, database }

pub fn add_routes(edit router: http.Router<Text>) { router.write("POST /members", enroll) }

data MemberFields is Json { name: Name, phone: Phone, allowance: Allowance = 4 }
data MemberView is Json { id: Text, name: Text, phone: Text, allowance: Int }

fn enroll(caller: AsDispatcher, request: Request, fields: MemberFields) -> Response {
  database.write(request, caller, (state, tx) => {
    MemberFields { name, phone, allowance } = fields
    id = state.add_member(edit tx, Member { name, phone, allowance })
    Created(MemberView { id, name, phone, allowance }).respond()
  })
}
