import tasks
import server/scenarios { TestClient }
import ./scenes { federation, last_june, refusal_of, restart, send_race, two_clubs, with_server }

with scenarios

test "a secretary sends in a race, sees it scored and withdraws it" {
  with_server(() => {
    ann = federation().ann
    id = send_race(ann, "north", last_june, [("laser", 3600), ("solo", 3850)]).text_at("id")
    expect ann.get("/clubs/north/races/{id}").json_at("results.1.score")
      == `{"number":1100,"corrected_seconds":3500,"place":1}`
    expect ann.get("/clubs/north/races").text_at("races.0.id") == id
    expect ann.delete("/clubs/north/races/{id}").status() == 204
    expect ann.delete("/clubs/north/races/{id}").status() == 404
  })
}

test "a club's results are only for its secretaries and the committee" {
  with_server(() => {
    scenes.People { root, ann, bo } = federation()
    id = send_race(ann, "north", last_june, [("laser", 3600)]).text_at("id")
    expect root.delete("/clubs/north/secretaries/ann").status() == 204
    for outsider in [ann, bo] {
      expect send_race(outsider, "north", last_june, [("laser", 1)]).status() == 403
      expect outsider.get("/clubs/north/races").status() == 403
      expect outsider.get("/clubs/north/races/{id}").status() == 403
      expect outsider.delete("/clubs/north/races/{id}").status() == 403
    }

    expect bo.get("/clubs/south/races/{id}").status() == 404
    expect root.get("/clubs/north/races/{id}").status() == 200
    expect send_race(root, "nowhere", last_june, [("laser", 1)]).status() == 404
  })
}

test "a race has to have started, with registered boats and real times" {
  with_server(() => {
    ann = federation().ann
    for start in ["2027-03-01T10:00:00Z", "0026-06-01T11:00:00Z"] {
      expect send_race(ann, "north", start, [("laser", 1)]).text_at("error") == "bad_start"
    }

    expect send_race(ann, "north", last_june, [("ark", 1)]).text_at("error") == "unknown_boat"
    expect send_race(ann, "north", last_june, [("laser", 0)]).text_at("field")
      == "results[0].seconds"
    expect send_race(ann, "north", last_june, []).text_at("field") == "results"
  })
}

test "a race that's sent twice at once is saved once" {
  with_server(() => {
    ann = federation().ann
    starts = [last_june, "2026-06-01T12:00:00+01:00"]
    statuses = simulate(only: [], () => {
      tasks.map_index(2, i => send_race(ann, "north", starts[i], [("laser", 3600)]).status())
    })

    expect statuses.sorted() == [201, 409]
  })
}

test "a race repeats another of its club's whatever its name's case or the spaces around it" {
  with_server(() => {
    (root, times) = (two_clubs(), [("laser", 3000)])
    expect send_race(root, "a", last_june, times, "Icicle").status() == 201
    expect refusal_of(send_race(root, "a", last_june, times, " ICICLE ")) == (409, "duplicate_race")
    expect send_race(root, "b", last_june, times, "Icicle").status() == 201
  })
}

// The names of the races on a page, and where the next page starts.
fn page_of(root: TestClient, query: Str) -> (List<Text>, Text?) {
  page = json.decode<Races>(root.get("/clubs/a/races?{query}").body)
  (page.races.map(summary => summary.name), page.next)
}

test "a club's races come in pages of 1 to 100, in the order that they were sent" {
  with_server(() => {
    root = two_clubs()
    for name in ["Icicle", "Frostbite", "Spring"] {
      expect send_race(root, "a", last_june, [("laser", 3000)], name).status() == 201
    }

    (names, next) = page_of(root, "limit=2")
    expect names == ["Icicle", "Frostbite"]
    expect next is some(from) and page_of(root, "limit=2&from={from}") == (["Spring"], none)
    for (limit, status) in [(100, 200), (0, 400), (101, 400)] {
      expect root.get("/clubs/a/races?limit={limit}").status() == status
    }
  })
}

fn send_lasers(
  client: TestClient,
  club: Str,
  count: Size,
  start: Str,
  name: Str,
) -> scenarios.Reply {
  send_race(client, club, start, List.filled(count, ("laser", 3000)), name)
}

test "a club holds 500,000 results over all years, and withdrawing a race makes room" {
  set_time_limit(5m)
  with_server(() => {
    scenes.People { root, ann, bo } = federation()
    ids = List.filled_by(1_000, i => send_lasers(ann, "north", 500, last_june, "{i}").text_at("id"))
    earlier = "2025-06-01T11:00:00Z"
    expect refusal_of(send_lasers(ann, "north", 1, earlier, "One")) == (409, "quota")

    restart()
    for sender in [ann, root] {
      expect send_lasers(sender, "north", 1, earlier, "One").text_at("error") == "quota"
    }

    expect send_lasers(bo, "south", 1, earlier, "One").status() == 201
    expect ann.delete("/clubs/north/races/{ids[0]}").status() == 204
    expect send_lasers(ann, "north", 1, earlier, "One").status() == 201
    expect send_lasers(ann, "north", 500, earlier, "Many").text_at("error") == "quota"
    last = send_lasers(ann, "north", 499, earlier, "Many").text_at("id")

    // Two senders can't both take the last of the room.
    expect ann.delete("/clubs/north/races/{last}").status() == 204
    statuses =
      tasks.map_index(2, i => send_lasers([ann, root][i], "north", 250, earlier, "{i}").status())
    expect statuses.sorted() == [201, 409]
  })
}
