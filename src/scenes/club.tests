// What the scenes in this folder share. They run the real server on a simulated network, disk and
// clock, which starts on 2027-03-01.
import server/scenarios { Reply, TestClient, as_user }
import ../main

const dispatcher_token = "a-long-token-for-the-dispatcher"

pub fn with_server(scene: fn()) {
  scenarios.run(main.main, settings: ["DISPATCHER_TOKENS=dee:{dispatcher_token}"], scene)
}

pub fn dispatcher() -> TestClient {
  as_user("dee").with_header("authorization", "Bearer {dispatcher_token}")
}
