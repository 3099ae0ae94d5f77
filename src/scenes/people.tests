// Enrolling people, and signing them in.
import json
import server/scenarios { Reply, anonymous, count_writes_containing }
import ./club { dispatcher, driver, member, signed_in, with_server }

with scenarios

test "a dispatcher enrolls a member, who has four callouts a year unless told otherwise" {
  with_server(() => {
    ann = `{"name":"Ann","phone":"555-0100"}`
    expect anonymous().post("/members", ann).status() == 401
    expect dispatcher().post("/members", ann).int_at("allowance") == 4
    expect dispatcher().post("/members", `{"name":" ","phone":"1"}`).status() == 400
    expect dispatcher().post("/members", `{"name":"A","phone":"1","allowance":-1}`).status() == 400
  })
}

fn enroll(name: Str, phone: Str) -> Reply {
  dispatcher().post("/members", json.object().put("name", name).put("phone", phone).finish())
}

test "a name has up to 200 characters, and a phone number 40" {
  with_server(() => {
    (name, phone) = ("é".repeat(200), "5".repeat(40))
    expect enroll(name, phone).status() == 201
    expect enroll("{name}é", phone).status() == 400 and enroll(name, "{phone}5").status() == 400
  })
}

test "a member sees their own record, and only a dispatcher changes it" {
  with_server(() => {
    ann = member("ann")
    expect ann.client.patch("/members/{ann.id}", `{"allowance":9}`).status() == 403
    expect dispatcher().patch("/members/{ann.id}", `{"allowance":6}`).status() == 200
    expect dispatcher().patch("/members/{ann.id}", `{"phone":"555-0199"}`).status() == 200

    own = ann.client.get("/me/membership")
    expect own.int_at("allowance") == 6 and own.text_at("phone") == "555-0199"
    expect dispatcher().get("/members/{ann.id}").body == own.body
    expect dispatcher().get("/me/membership").status() == 403
    expect dispatcher().patch("/members/nobody", "\{}").status() == 404
  })
}

test "members are listed in pages" {
  with_server(() => {
    for name in ["ann", "bob", "cy"] { _ = member(name) }
    first = dispatcher().get("/members?limit=2")
    expect first.int_at("items.size") == 2

    last = dispatcher().get("/members?limit=2&from={first.text_at("next")}")
    expect last.text_at("items.0.name") == "cy" and last.json_at("next") == "null"
  })
}

test "a page has 50 items, unless its limit is another number from 1 to 200" {
  with_server(() => {
    for number in 0..51 { _ = member("member{number}") }
    (usual, largest) = (dispatcher().get("/members"), dispatcher().get("/members?limit=200"))
    expect usual.int_at("items.size") == 50 and usual.json_at("next") != "null"
    expect largest.int_at("items.size") == 51 and largest.json_at("next") == "null"
    for limit in [0, 201] {
      expect dispatcher().get("/members?limit={limit}").status() == 400
    }
  })
}

test "the health check needs no token" {
  with_server(() => expect anonymous().get("/healthz").status() == 200)
}

test "a token stops working when it's replaced or revoked, and is never stored" {
  with_server(() => {
    ann = member("ann")
    issued = dispatcher().post("/tokens/{ann.id}", "")
    expect ann.client.get("/me/membership").status() == 401
    expect signed_in("ann", issued).get("/me/membership").status() == 200
    expect count_writes_containing(issued.text_at("token")) == 0

    expect dispatcher().delete("/tokens/{ann.id}").status() == 204
    expect signed_in("ann", issued).get("/me/membership").status() == 401
    expect dispatcher().post("/tokens/nobody", "").status() == 404
  })
}

test "a dispatcher keeps a driver's record, and a driver's token is never a member's" {
  with_server(() => {
    tom = driver("tom")
    expect tom.client.patch("/drivers/{tom.id}", `{"name":"Thomas"}`).status() == 403
    expect dispatcher().patch("/drivers/{tom.id}", `{"name":"Thomas"}`).status() == 200
    expect dispatcher().get("/drivers/{tom.id}").text_at("name") == "Thomas"
    expect dispatcher().get("/drivers").text_at("items.0.phone") == "tom's phone"

    expect tom.client.get("/me/membership").status() == 403
    reissued = signed_in("tom", dispatcher().post("/tokens/{tom.id}", ""))
    expect reissued.get("/me/membership").status() == 403
  })
}
