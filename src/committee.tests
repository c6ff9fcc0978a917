import server/scenarios { TestClient }
import ./scenes { add_boat, log_in, sign_up, with_server }

with scenarios

test "only an admin appoints and dismisses the committee" {
  with_server(() => {
    (root, ann, _) = (log_in("root"), sign_up("ann"), sign_up("bo"))
    expect root.put("/committee/nobody", "").status() == 404
    expect root.put("/committee/ann", "").status() == 204
    expect ann.get("/committee").int_at("members.size") == 2
    expect add_boat(ann, "solo", 1140).status() == 201
    expect ann.put("/committee/bo", "").status() == 403

    expect root.delete("/committee/root").status() == 403
    expect root.delete("/committee/ann").status() == 204
    expect add_boat(ann, "topper", 1369).status() == 403
  })
}

fn restart_naming(name: Str) {
  scenarios.kill()
  scenarios.start(["ADMIN_NAME={name}", "ADMIN_PASSWORD={name} sails far"])
}

fn seated(client: TestClient) -> List<Text> {
  json.decode<Committee>(client.get("/committee").body).members.map(seat => seat.name).sorted()
}

test "the admin whom the operator names dismisses another, whom no restart brings back" {
  with_server(() => {
    root = scenes.federation().root
    _ = scenes.publish_year(root, 2027)
    _ = scenes.correct(root, "solo", 1200)
    _ = root.put("/clubs/north/secretaries/root", "")
    published = root.get("/lists/2027").body

    restart_naming("second")
    second = log_in("second")
    for client in [root, second] { expect client.delete("/committee/second").status() == 403 }
    expect second.delete("/committee/root").status() == 204
    expect seated(second) == ["second"]

    for name in ["root", "ROOT", "second"] {
      for client in [root, log_in("root")] {
        expect scenes.correct(client, "solo", 1300).status() == 403
        expect client.put("/committee/ann", "").status() == 403
        expect client.put("/clubs/north/secretaries/bo", "").status() == 403
        expect client.delete("/committee/second").status() == 403
        expect client.get("/clubs/north/races").status() == 200
        expect client.get("/clubs/south/races").status() == 403
      }

      restart_naming(name)
    }

    expect root.get("/lists/2027").body == published
  })
}
