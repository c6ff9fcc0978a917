// Tests of the server as a whole. Each module's own scenes are beside it.
import tasks
import server/access_test { Customer }
import server/request_search
import server/scenarios { Reply, TestClient, anonymous }
import server/two_worlds
import ./scenes {
  federation, last_june, log_in, make_draft, publish, send_race, set_override, sign_up, with_server,
}

with scenarios

test "the health check needs no token" {
  with_server(() => { expect anonymous().get("/healthz").status() == 200 })
}

fn publish_and_correct(root: TestClient) -> (Reply, Reply) {
  published = publish(root.with_header("idempotency-key", "list"), 2027, 1)
  (published, scenes.correct(root.with_header("idempotency-key", "fix"), "solo", 1200))
}

// This runs many times, with a crash, a power loss or a disk fault at each write in turn.
test "whatever fails, a list is published whole or not at all, and a retry does nothing twice" {
  set_time_limit(120s)
  with_server(() => {
    root = federation().root
    _ = make_draft(root, 2027)
    (published, corrected) = simulate(() => publish_and_correct(root))

    lists = anonymous().get("/lists").int_at("lists.size")
    december = anonymous().get("/handicaps?at=2027-12-01T00:00:00Z")
    expect december.int_at("handicaps.size") == 3 * lists
    if published.end is :status(201) { expect lists == 1 }
    if corrected.end is :status(201) { expect december.int_at("handicaps.1.number") == 1200 }

    retried = publish_and_correct(root)
    expect retried.0.status() == 201 and retried.1.status() == 201
    expect anonymous().get("/lists/2027").int_at("corrections.size") == 1
  })
}

// A server with one list published and the next in draft.
fn with_lists(scene: fn()) {
  with_server(() => {
    root = log_in("root")
    for boat in ["laser", "solo"] { _ = scenes.add_boat(root, boat, 1000) }

    _ = scenes.publish_year(root, 2027)
    _ = make_draft(root, 2028)
    scene()
  })
}

// A customer is a club.
fn set_up_club(name: Str) -> Customer {
  (root, club) = (log_in("root"), "{name}-club")
  (secretary, spare) = (scenes.add_club_with_secretary(root, club, name), sign_up("{name}2"))
  _ = root.put("/clubs/{club}/secretaries/{name}2", "")
  times = [("laser", 3000), ("solo", 3450)]
  id = send_race(secretary, club, last_june, times, "The {name} cup").text_at("id")
  expect spare.get("/clubs/{club}/races/{id}").status() == 200

  // The access test copies these, and needs some corrections left to withdraw. They keep the
  // Laser's number, so that the draft can still be published.
  for _ in 0..4 { _ = scenes.correct(root, "laser", 1000) }
  expect scenes.withdraw(root, "laser").status() == 200
  _ = make_draft(root, 2028)
  Customer {
    people: [secretary],
    staff: [root],
    staff_only: [
      "/committee/*", "/drafts/*", "/corrections/*", "POST /boats", "POST /clubs",
      "/clubs/:club/secretaries/*", "/exclusions/*",
    ],
    leavers: [(spare, root.new_request("DELETE", "/clubs/{club}/secretaries/{name}2", ""))],
  }
}

test "each route keeps clubs apart, and the committee's work to the committee" {
  set_time_limit(5m)

  access_test.run(with_lists, set_up_club, [
    // Anyone may see which clubs there are, and what's been published.
    :shared_reply("GET /clubs"),
    :shared("GET /lists"),
    :shared("GET /lists/:year"),
    // A secretary who's put on the committee rightly keeps their access when they leave the club.
    // committee.tests covers this route.
    :untested("PUT /committee/:name"),
  ])
}

test "nobody outside a club and the committee can tell that it sent a race" {
  set_time_limit(5m)
  two_worlds.run(with_lists, worlds => {
    root = log_in("root")
    (ann, bo) = (
      scenes.add_club_with_secretary(root, "north", "ann"),
      scenes.add_club_with_secretary(root, "south", "bo"),
    )
    times = [("laser", 3000), ("solo", 3450)]
    _ = worlds.secretly(owner: ann, outsiders: [bo, anonymous()], () => {
      send_race(ann, "north", last_june, times)
    })

    for club in ["north", "south"] { _ = send_race(bo, club, last_june, times) }
  })
}

test "nobody outside the committee can tell what's in a draft" {
  set_time_limit(5m)
  two_worlds.run(with_lists, worlds => {
    root = log_in("root")
    ann = scenes.add_club_with_secretary(root, "north", "ann")
    _ = worlds.secretly(owner: root, outsiders: [ann, anonymous()], () => {
      set_override(root, 2028, "solo", 1400)
    })

    _ = send_race(ann, "north", last_june, [("solo", 3450)])
    worlds.also_get(["/lists/2028", "/handicaps?at=2028-06-01T00:00:00Z"])
  })
}

test "nobody outside a club and the committee can tell what its boats sailed to in a list" {
  set_time_limit(5m)
  two_worlds.run(with_server, worlds => {
    scenes.People { root, ann, bo } = federation()
    west = scenes.add_club_with_secretary(root, "west", "wes")
    for club in ["north", "south"] {
      _ = send_race(root, club, last_june, [("laser", 3000), ("solo", 3300)])
    }

    // Neither time makes a straggler or changes the estimate, which are public.
    _ = worlds.secretly_either(
      owner: west,
      outsiders: [ann, bo, anonymous()],
      () => send_race(west, "west", last_june, [("laser", 3000), ("solo", 3200)]),
      () => send_race(west, "west", last_june, [("laser", 3000), ("solo", 3400)]),
    )

    _ = scenes.publish_year(root, 2027)
    worlds.also_get(["/lists/2027/evidence/solo", "/lists/2027/evidence/laser"])
  })
}

// This sends thousands of generated requests, and fails if one breaks a rule, panics or gets a 500.
test "no sequence of requests breaks a rule" (seed: request_search.Seed) {
  set_time_limit(5m)
  request_search.run(with_lists, seed, name => {
    club = set_up_club(name)
    root = club.staff[0]
    _ = scenes.correct(root, "solo", 1200, "2027-06-01T00:00:00Z")
    _ = scenes.exclude(root, "{name}-club", boat: "solo")
    _ = make_draft(root, 2028, `{"reference":"laser","min_races":1}`)
    _ = set_override(root, 2028, "solo", 1400)
    club
  })
}
