import server/scenarios { anonymous }
import ./scenes { add_boat, log_in, refusal_of, restart, sign_up, two_clubs, with_server }

with scenarios

test "the committee registers a boat once, and anyone sees it after a crash" {
  with_server(() => {
    root = log_in("root")
    expect add_boat(sign_up("ann"), "solo", 1140).status() == 403
    expect add_boat(root, "solo", 1140).status() == 201
    expect add_boat(root, "solo", 900).text_at("error") == "taken"

    restart()
    expect anonymous().get("/boats").json_at("boats")
      == `[{"code":"solo","name":"The solo","starting_number":1140}]`
  })
}

test "a number is whole, and on the scale" {
  with_server(() => {
    root = log_in("root")
    for number in ["99", "10000", "1000.5"] {
      body = `{"code":"solo","name":"Solo","starting_number":` + number + "}"
      expect root.post("/boats", body).text_at("field") == "starting_number"
    }
  })
}

test "with 2,000 kinds, a new code is over the quota and one that's in use is taken" {
  set_time_limit(120s)
  with_server(() => {
    root = two_clubs()
    for kind in 3..=2_000 { expect add_boat(root, "k{kind}", 1000).status() == 201 }

    expect refusal_of(add_boat(root, "moth", 600)) == (409, "quota")
    expect refusal_of(add_boat(root, "solo", 1100)) == (409, "taken")
  })
}
