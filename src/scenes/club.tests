// What the scenes in this folder share. They run the real server on a simulated network, disk and
// clock, which starts on 2027-03-01.
import json
import server/scenarios { Reply, TestClient, as_user }
import ../main

const dispatcher_token = "a-long-token-for-the-dispatcher"

pub fn with_server(scene: fn()) {
  scenarios.run(main.main, settings: ["DISPATCHER_TOKENS=dee:{dispatcher_token}"], scene)
}

pub fn dispatcher() -> TestClient {
  as_user("dee").with_header("authorization", "Bearer {dispatcher_token}")
}

// Someone who has been enrolled, and is signed in.
pub data Person { id: Text, client: TestClient }

pub fn signed_in(name: Str, issued: Reply) -> TestClient {
  as_user(name).with_header("authorization", "Bearer {issued.text_at("token")}")
}

pub fn member(name: Str, allowance: Int = 4) -> Person {
  fields =
    json.object().put("name", name).put("phone", "{name}'s phone").put("allowance", allowance)
  enrolled = dispatcher().post("/members", fields.finish())
  Person { id: enrolled.text_at("id"), client: signed_in(name, enrolled) }
}

pub fn driver(name: Str) -> Person {
  fields = json.object().put("name", name).put("phone", "{name}'s phone")
  enrolled = dispatcher().post("/drivers", fields.finish())
  Person { id: enrolled.text_at("id"), client: signed_in(name, enrolled) }
}
