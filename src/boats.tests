import server/scenarios { anonymous }
import ./scenes { add_boat, log_in, restart, sign_up, with_server }

with scenarios

test "the committee registers a boat once, and anyone sees it after a crash" {
  with_server(() => {
    root = log_in("root")
    expect add_boat(sign_up("ann"), "solo", 1140).status() == 403
    expect add_boat(root, "solo", 1140).status() == 201
    expect add_boat(root, "solo", 900).text_at("error") == "taken"

    restart()
    expect anonymous().get("/boats").json_at("boats")
      == `[{"code":"solo","name":"The solo","starting_number":1140}]`
  })
}

test "a number is whole, and on the scale" {
  with_server(() => {
    root = log_in("root")
    for number in ["99", "10000", "1000.5"] {
      body = `{"code":"solo","name":"Solo","starting_number":` + number + "}"
      expect root.post("/boats", body).text_at("field") == "starting_number"
    }
  })
}
