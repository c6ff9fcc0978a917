// Steps that the scenes share. A scene runs the real server on a simulated network, disk and clock,
// starting on 2027-03-01 just after 09:00 UTC.
import json
import server/scenarios { Reply, TestClient, anonymous, as_user }
import ./main

pub fn with_server(scene: fn()) {
  scenarios.run(main.main, settings: ["ADMIN_NAME=root", "ADMIN_PASSWORD=root sails far"], scene)
}

pub fn sign_up(name: Str) -> TestClient {
  as_user(name)
    .with_login(anonymous().post("/join", "name={name}&password={name}+sails+far", :form))
}

pub fn log_in(name: Str) -> TestClient {
  as_user(name)
    .with_login(anonymous().post("/login", "name={name}&password={name}+sails+far", :form))
}

pub fn add_boat(client: TestClient, code: Str, number: Int) -> Reply {
  body = json.object().put("code", code).put("name", "The {code}").put("starting_number", number)
  client.post("/boats", body.finish())
}
