// Enrolling people, and signing them in.
import server/scenarios { anonymous }
import ./club { dispatcher, with_server }

with scenarios

test "a dispatcher enrolls a member, who has four callouts a year unless told otherwise" {
  with_server(() => {
    ann = `{"name":"Ann","phone":"555-0100"}`
    expect anonymous().post("/members", ann).status() == 401
    expect dispatcher().post("/members", ann).int_at("allowance") == 4
    expect dispatcher().post("/members", `{"name":" ","phone":"1"}`).status() == 400
    expect dispatcher().post("/members", `{"name":"A","phone":"1","allowance":-1}`).status() == 400
  })
}
