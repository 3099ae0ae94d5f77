// What the server's log may and may not hold.
import server/scenarios { checkpoint, wait }
import ./club { dispatcher, with_server }

with scenarios

test "a token that a dispatcher sends in place of its holder's id isn't logged" {
  with_server(() => {
    token = dispatcher().post("/members", `{"name":"Ann","phone":"555-0100"}`).text_at("token")
    since = checkpoint()
    expect dispatcher().delete("/tokens/{token}").status() == 404
    wait(5s)
    expect since.places_reached(token) == []
  })
}
