import server/scenarios { day, wait }
import ./scenes { drafted, last_june, send_race, sign_up, two_clubs, with_server }

with scenarios

test "an old session needs the password to delete the account" {
  with_server(() => {
    ann = sign_up("ann")
    wait(day)
    expect ann.delete("/me").status() == 403
    expect ann.call("DELETE", "/me", `{"password":"ann sails far"}`).status() == 204
  })
}

test "a secretary can log out and leave, and the races that she sent still count" {
  with_server(() => {
    (root, ann) = (two_clubs(), sign_up("ann"))
    expect root.put("/clubs/a/secretaries/ann", "").status() == 204
    times = [("laser", 3000), ("solo", 3450)]
    for race in 1..=5 {
      expect send_race(ann, "a", last_june, times, "{race}").status() == 201
      expect send_race(root, "b", last_june, times, "{race}").status() == 201
    }

    expect ann.post("/logout", "").status() == 204
    expect ann.get("/clubs/a/races").status() == 401
    expect scenes.log_in("ann").delete("/me").status() == 204

    expect root.get("/clubs/a/secretaries").json_at("secretaries") == "[]"
    expect root.get("/clubs/a/races").int_at("races.size") == 5
    expect drafted(root, "solo").number == 1122
  })
}
