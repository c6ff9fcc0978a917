import json
import unicode
import server/scenarios { anonymous }
import ./scenes { add_club, log_in, refusal_of, sign_up, two_clubs, with_server }

with scenarios

test "the committee adds a club once, and appoints and dismisses its secretaries" {
  with_server(() => {
    (root, ann) = (log_in("root"), sign_up("ann"))
    club = `{"code":"north","name":"North SC"}`
    expect ann.post("/clubs", club).status() == 403
    expect root.post("/clubs", club).status() == 201
    expect root.post("/clubs", club).text_at("error") == "taken"
    expect anonymous().get("/clubs").json_at("clubs.0") == club

    expect ann.put("/clubs/north/secretaries/ann", "").status() == 403
    expect root.put("/clubs/south/secretaries/ann", "").status() == 404
    expect root.put("/clubs/north/secretaries/ann", "").status() == 204
    expect root.get("/clubs/north/secretaries").json_at("secretaries") == `["ann"]`
    expect root.delete("/clubs/north/secretaries/ann").status() == 204
    expect root.get("/clubs/north/secretaries").json_at("secretaries") == "[]"
  })
}

test "with 2,000 clubs, a new code is over the quota and one that's in use is taken" {
  set_time_limit(120s)
  with_server(() => {
    root = two_clubs()
    for club in 3..=2_000 { expect add_club(root, "c{club}").status() == 201 }

    expect refusal_of(add_club(root, "north")) == (409, "quota")
    expect refusal_of(add_club(root, "a")) == (409, "taken")
  })
}

test "someone who joins by an email address isn't left with an account that can't be appointed" {
  with_server(() => check_can_be_appointed("ann@example.com"))
}

test "any name is either refused as it joins, or can be appointed" (name: Text) {
  with_server(() => check_can_be_appointed(name))
}

test "a name with any punctuation is either refused as it joins, or can be appointed" {
  mark = each("!\"#$%&'()*+,-./:;<=>?@[\\]^_`\{|}~ ".char_list())
  with_server(() => check_can_be_appointed("ann{mark}lee"))
}

// Expects the name to be refused as it joins, or else to work for both posts.
fn check_can_be_appointed(name: Str) {
  root = log_in("root")
  _ = add_club(root, "north")
  login = json.object().put("name", name).put("password", "a long way to windward")
  joined = anonymous().post("/join", login.finish())
  if joined.status() == 409 {
    expect unicode.name_key(name) == "root"  // The admin has that name.
    return
  }

  if joined.status() == 400 {
    expect joined.contains("name")
    return
  }

  for post in ["/clubs/north/secretaries", "/committee"] {
    path = "{post}/{name.percent_encode()}"
    expect root.put(path, "").status() == 204
    expect root.delete(path).status() == 204
  }
}
