// Steps that the scenes share. A scene runs the real server on a simulated network, disk and clock,
// starting on 2027-03-01 just after 09:00 UTC.
import json
import server/scenarios { Reply, TestClient, anonymous, as_user }
import ./drafts { EntryView }
import ./main

pub const by_laser = `{"reference":"laser"}`
pub const last_june = "2026-06-01T11:00:00Z"
pub const month = 30 * 24h

pub fn with_server(scene: fn()) {
  scenarios.run(main.main, settings: ["ADMIN_NAME=root", "ADMIN_PASSWORD=root sails far"], scene)
}

// Kills the server, and starts it again with these settings added.
pub fn restart(settings: [Text] = []) {
  scenarios.kill()
  scenarios.start(settings)
}

// A scene's calls take several milliseconds each. On a fast machine, several fit in one.
pub fn outrun_the_clock() { scenarios.main_host().set_clock_speed(5) }

pub fn sign_up(name: Str) -> TestClient {
  as_user(name)
    .with_login(anonymous().post("/join", "name={name}&password={name}+sails+far", :form))
}

pub fn log_in(name: Str) -> TestClient {
  as_user(name)
    .with_login(anonymous().post("/login", "name={name}&password={name}+sails+far", :form))
}

pub fn add_boat(client: TestClient, code: Str, number: Int) -> Reply {
  body = json.object().put("code", code).put("name", "The {code}").put("starting_number", number)
  client.post("/boats", body.finish())
}

pub fn refusal_of(reply: Reply) -> (Int, Text) { (reply.status(), reply.text_at("error")) }

// The Laser is at 1000 and the Solo at 1100, and the clubs "a" and "b" have no secretaries or
// races. Returns the admin.
pub fn two_clubs() -> TestClient {
  root = log_in("root")
  for (code, number) in [("laser", 1000), ("solo", 1100)] {
    expect add_boat(root, code, number).status() == 201
  }

  for club in ["a", "b"] { expect add_club(root, club).status() == 201 }

  root
}

// Root is the admin, Ann is the secretary of the club "north", and Bo is that of "south".
pub data People { root: TestClient, ann: TestClient, bo: TestClient }

pub fn federation() -> People {
  root = log_in("root")
  for (code, number) in [("laser", 1000), ("solo", 1100), ("topper", 1300)] {
    expect add_boat(root, code, number).status() == 201
  }

  People {
    root,
    ann: add_club_with_secretary(root, "north", "ann"),
    bo: add_club_with_secretary(root, "south", "bo"),
  }
}

pub fn add_club(client: TestClient, code: Str) -> Reply {
  client.post("/clubs", json.object().put("code", code).put("name", "A club").finish())
}

// Returns the new club's secretary.
pub fn add_club_with_secretary(root: TestClient, club: Str, secretary: Str) -> TestClient {
  client = sign_up(secretary)
  expect add_club(root, club).status() == 201
  expect root.put("/clubs/{club}/secretaries/{secretary}", "").status() == 204
  client
}

data Finish is json.Json { sail: Text, boat: Text, seconds: Int }

pub fn send_race(
  client: TestClient,
  club: Str,
  start: Str,
  times: [(Str, Int)],
  name: Str = "Race",
) -> Reply {
  results =
    List.filled_by(times.size, i => Finish { sail: "{i}", boat: times[i].0, seconds: times[i].1 })
  body = json.object().put("name", name).put("started_at", start).put("results", results)
  client.post("/clubs/{club}/races", body.finish())
}

// Sends five such races from each club, which is just enough evidence.
pub fn sail_season(people: People, year: Int, times: [(Str, Int)]) {
  for date in 1..=5 {
    start = "{year}-01-0{date}T00:00:00Z"
    expect send_race(people.ann, "north", start, times).status() == 201
    expect send_race(people.bo, "south", start, times).status() == 201
  }
}

pub fn make_draft(client: TestClient, year: Int, policy: Str = by_laser) -> Reply {
  client.put("/drafts/{year}", policy)
}

// Makes this year's draft, and returns one boat's entry.
pub fn drafted(root: TestClient, boat: Str, policy: Str = by_laser) -> EntryView {
  entries = json.decode<List<EntryView>>(make_draft(root, 2027, policy).json_at("entries"))
  entries.first_where(entry => entry.boat == boat) else panic("the draft has every boat")
}

pub fn set_override(
  client: TestClient,
  year: Int,
  boat: Str,
  number: Int,
  reason: Str = "Smaller sail",
) -> Reply {
  body = json.object().put("number", number).put("reason", reason)
  client.put("/drafts/{year}/overrides/{boat}", body.finish())
}

pub fn publish(client: TestClient, year: Int, revision: Int, takes_effect: Str? = none) -> Reply {
  var body = json.object().put("revision", revision)
  if takes_effect is some(moment) { body = body.put("takes_effect", moment) }
  client.post("/drafts/{year}/publish", body.finish())
}

// Drafts a year's list, and publishes it as it comes.
pub fn publish_year(root: TestClient, year: Int) -> Reply {
  publish(root, year, make_draft(root, year).int_at("revision"))
}

pub fn correct(
  client: TestClient,
  boat: Str,
  number: Int,
  takes_effect: Str? = none,
  reason: Str = "New rig",
) -> Reply {
  var body = json.object().put("boat", boat).put("number", number).put("reason", reason)
  if takes_effect is some(moment) { body = body.put("takes_effect", moment) }
  client.post("/corrections", body.finish())
}

pub fn withdraw(client: TestClient, boat: Str, reason: Str = "Wrong boat") -> Reply {
  client.post(
    "/corrections/withdraw",
    json.object().put("boat", boat).put("reason", reason).finish(),
  )
}

// The Solo's published number at the start of each of these days.
pub fn solo_on(dates: [Str]) -> List<Int> {
  dates.map(date => anonymous().get("/handicaps?at={date}T00:00:00Z").int_at("handicaps.1.number"))
}

// Three clubs have raced a Laser in 3000 s against a Solo: north six times, south five and east
// eight. `solo_seconds` has the Solo's time at each.
pub fn three_clubs(solo_seconds: [Int; 3] = [3330, 3360, 3600]) -> People {
  root = log_in("root")
  for (code, number) in [("laser", 1000), ("solo", 1100)] {
    expect add_boat(root, code, number).status() == 201
  }

  people = People {
    root,
    ann: add_club_with_secretary(root, "north", "ann"),
    bo: add_club_with_secretary(root, "south", "bo"),
  }

  _ = add_club_with_secretary(root, "east", "eve")
  for i, (club, races) in [("north", 6), ("south", 5), ("east", 8)] {
    times = [("laser", 3000), ("solo", solo_seconds[i])]
    for date in 1..=races {
      expect send_race(root, club, "2026-06-0{date}T11:00:00Z", times).status() == 201
    }
  }

  people
}

// The Solo's estimate, number and finding, in a draft or a list of those clubs' boats.
pub fn solo_in(shown: Reply) -> (Int, Int, Text) {
  (
    shown.int_at("entries.1.evidence.estimate"),
    shown.int_at("entries.1.number"),
    shown.text_at("entries.1.finding"),
  )
}

pub fn exclude(client: TestClient, club: Str, race: Str? = none, boat: Str? = none) -> Reply {
  var body = json.object().put("club", club).put("reason", "The national champion")
  if race is some(id) { body = body.put("race", id) }
  if boat is some(code) { body = body.put("boat", code) }
  client.post("/exclusions", body.finish())
}

pub fn first_race(client: TestClient, club: Str) -> Text {
  client.get("/clubs/{club}/races").text_at("races.0.id")
}
