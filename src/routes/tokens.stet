// The routes by which a dispatcher replaces or revokes someone's token. `id` is that person's.
import server/auth
import server/http { Request, Response }
import server/verbs { Verbs }
import ../access { AsDispatcher }
import ../state { database }
import ./audit

pub fn add_routes(edit router: http.Router<Text>) {
  router.write("POST /tokens/:id", issue)
  router.write("DELETE /tokens/:id", revoke)
}

fn issue(caller: AsDispatcher, request: Request, id: Str) -> Response {
  token = auth.new_token()
  response = database.write(request, caller, (state, tx) => {
    audit.log_record(edit tx, request, id)
    state.set_token(id, token.hash)
    http.empty(201)
  })

  response.with_token("token", token)
}

fn revoke(caller: AsDispatcher, request: Request, id: Str) -> Response {
  database.write(request, caller, (state, tx) => {
    audit.log_record(edit tx, request, id)
    state.revoke_token(edit tx, id)
    http.empty(204)
  })
}
