// Who is calling, and what they may do.
import server/auth
import server/config
import server/http

// The rank is what the server library calls a role. It only tells the roles apart, and a higher one
// doesn't include the lower ones.
pub table Role | rank: Int {
  member       | 0
  driver       | 1
  dispatcher   | 2
}

// The first parameter of a route that's only for dispatchers.
pub type AsDispatcher = http.Staff<Text>

pub fn sign_in(request: http.SignInRequest, dispatchers: config.Tokens) -> auth.SignIn<Text> {
  auth.by_proof(auth.verify_token(request.bearer(), dispatchers), Role.dispatcher.rank)
}
