import server/scenarios
import ./scenes { add_boat, log_in, sign_up, with_server }

with scenarios

test "only an admin appoints and dismisses the committee" {
  with_server(() => {
    (root, ann, _) = (log_in("root"), sign_up("ann"), sign_up("bo"))
    expect root.put("/committee/nobody", "").status() == 404
    expect root.put("/committee/ann", "").status() == 204
    expect ann.get("/committee").int_at("members.size") == 2
    expect add_boat(ann, "solo", 1140).status() == 201
    expect ann.put("/committee/bo", "").status() == 403

    expect root.delete("/committee/root").status() == 403
    expect root.delete("/committee/ann").status() == 204
    expect add_boat(ann, "topper", 1369).status() == 403
  })
}
