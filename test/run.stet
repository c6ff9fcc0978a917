// Tries the built server on real sockets and files. It's run in an empty folder, with the program's
// path in PROGRAM, a free port in PORT, and its address in URL.
import exec
import json { Json }
import settings
import time
import unix
import web

data Login is Json { name: Text, password: Text }
data Joined is Json { token: Text }
data Boat is Json { code: Text, name: Text, starting_number: Int }
data Club is Json { code: Text, name: Text }
data Finish is Json { sail: Text, boat: Text, seconds: Int }
data Race is Json { name: Text, started_at: Moment, results: List<Finish> }
data Entry is Json { boat: Text, number: Int }
data Exclusion is Json { club: Text, boat: Text, reason: Text, results: Int? = none }
data Mistake is Json { boat: Text, reason: Text }
data Withdrawal is Json { reason: Text }
data Correction is Json { boat: Text, number: Int, reason: Text, withdrawn: Withdrawal? = none }

data Published is Json {
  entries: List<Entry>,
  exclusions: List<Exclusion>,
  corrections: List<Correction>,
}

data Handicaps is Json { handicaps: List<Entry> }
data ClubRow is Json { club: Text, sailed_to: Int }
data Rows is Json { clubs: List<ClubRow> }

const boat_count = 2_000
const admin = Login { name: "admin", password: "a long password" }

// Starts the server, and waits until it says that it's ready.
fn start() -> exec.Child {
  program = settings.program("PROGRAM") else panic("PROGRAM isn't set")
  options = exec.Start {
    output: :pipe,
    error: :inherit,
    overrides: exec.any_environment(),
    settings: [
      exec.EnvVar { name: "ADMIN_NAME", value: "admin" },
      exec.EnvVar { name: "ADMIN_PASSWORD", value: "a long password" },
    ],
  }

  :started(server) = exec.start(program, options) else panic("the server didn't start")
  if Exec.stream(server, :output)?.next() is none { panic("the server didn't start") }
  server
}

// Every boat is registered at 1000, and sails to this.
fn true_number(boat: Int) -> Int { 1000 + boat % 40 }

// A race of up to 100 kinds, numbered from `first_kind`.
fn race(name: Str, first_kind: Int, size: Size) -> Race {
  results = List.filled_by(size, i => {
    boat = first_kind + i % 100
    Finish { sail: "{i}".pad_start(120, '0'), boat: "{boat}", seconds: 3 * true_number(boat) }
  })

  Race { name, started_at: Clock.now() - 1h, results }
}

// Registers all the boats that are allowed, and chains them together by the largest races.
fn sail_season(api: web.Client) {
  for boat in 0..boat_count {
    _ = api.post("/boats", :json(json.encode(Boat {
      code: "{boat}",
      name: "Boat",
      starting_number: 1000,
    })))
  }

  for club in ["north", "south"] {
    _ = api.post("/clubs", :json(json.encode(Club { code: club, name: club })))
    for first_kind in 0..=boat_count - 100 by 50 {
      for round in 0..5 {
        _ = api.post(
          "/clubs/{club}/races",
          :json(json.encode(race("{first_kind} {round}", first_kind, 500))),
        )
      }
    }
  }
}

const longest_reason = "x".repeat(1_000)

// A third club races every kind, and each is set aside by one of the most exclusions allowed.
fn exclude_every_kind(api: web.Client) {
  _ = api.post("/clubs", :json(json.encode(Club { code: "east", name: "east" })))
  for first_kind in 0..boat_count by 100 {
    _ = api.post("/clubs/east/races", :json(json.encode(race("{first_kind}", first_kind, 500))))
  }

  for boat in 0..boat_count {
    sent = Exclusion { club: "east", boat: "{boat}", reason: longest_reason }
    _ = api.post("/exclusions", :json(json.encode(sent)))
  }
}

fn fill_race_quota(api: web.Client) {
  for number in 1..=2_001 {
    sent = Race { ..race("{number}", 0, 1), started_at: Moment.epoch() }
    call = web.Request { method: "POST", body: :json(json.encode(sent)) }
    expected: u16 = if number <= 2_000 { 201 } else { 409 }
    if api.send("/clubs/north/races", call).status() != expected { panic("the quota is wrong") }
  }
}

// Fills the list with a correction for each boat, and withdraws them all. Returns what it should
// show.
fn withdraw_a_full_list(api: web.Client) -> List<Correction> {
  made = List.filled_by(boat_count, boat => Correction {
    boat: "{boat}",
    number: 1200,
    reason: longest_reason,
  })

  for sent in made { _ = api.post("/corrections", :json(json.encode(sent))) }

  for sent in made {
    mistake = Mistake { boat: sent.boat, reason: longest_reason }
    _ = api.post("/corrections/withdraw", :json(json.encode(mistake)))
  }

  made.map(sent => Correction { ..sent, withdrawn: Withdrawal { reason: longest_reason } })
}

fn main() {
  url = settings.url("URL") else panic("URL isn't set")
  var api = web.Client { site: web.site(url) }, server = start()
  token = api.post_json<Joined>("/login", json.encode(admin)).token
  api.auth = web.bearer_from_secret(copy token, url)
  sail_season(api)
  exclude_every_kind(api)
  fill_race_quota(api)

  year = time.date(Clock.now()).year + 1
  _ = api.request("/drafts/{year}", web.Request {
    method: "PUT",
    body: :json(`{"reference":"0"}`),
    timeout: 5m,
  })

  _ = api.post("/drafts/{year}/publish", :json(`{"revision":1}`))
  withdrawn = withdraw_a_full_list(api)

  // The list is really on the disk.
  _ = exec.stop(server, :kill, 0s)
  server = start()
  Published { entries, exclusions, corrections } = api.get_json<Published>("/lists/{year}")
  if entries.size != boat_count { panic("boats are missing") }
  for entry in entries {
    boat = entry.boat.to_int() else panic("that boat wasn't registered")
    if entry.number != min(true_number(boat), 1020) { panic("a number is wrong") }
    rows = ["north", "south"].map(club => ClubRow { club, sailed_to: true_number(boat) })
    if api.get_json<Rows>("/lists/{year}/evidence/{boat}").clubs != rows { panic("a row is wrong") }
  }

  expected = List.filled_by(boat_count, boat => {
    Exclusion { club: "east", boat: "{boat}", reason: longest_reason, results: 5 }
  })

  if exclusions != expected { panic("the exclusions are wrong") }
  if corrections != withdrawn { panic("the corrections are wrong") }
  if api.get_json<Handicaps>("/handicaps?at={year}-06-01T00:00:00Z").handicaps != entries {
    panic("a boat didn't go back to its listed number")
  }

  // On Windows, :term is a kill.
  stopped = exec.stop(server, :term, 10s)
  if stopped is not :exited(0) and Process.system() is not :windows {
    panic("the server didn't stop cleanly")
  }
}
