import tasks
import server/scenarios { TestClient, anonymous }
import ./scenes {
  first_race, last_june, make_draft, publish, refusal_of, restart, solo_in, three_clubs,
  with_server,
}

with scenarios

test "exclusions stand, oldest first, until they're lifted" {
  with_server(() => {
    root = three_clubs().root
    (race, chair) = (first_race(root, "south"), root.get("/committee").text_at("members.0.id"))
    first = scenes.exclude(root, "south", race, "solo")
    expect first.status() == 201
    expect json.decode<ExclusionView>(first.body) == ExclusionView {
      id: first.text_at("id"),
      club: "south",
      race,
      boat: "solo",
      reason: "The national champion",
      by: chair,
      at: json.decode<Moment>(first.json_at("at")),
    }

    scenarios.move_clock(-1h)
    second = scenes.exclude(root, "east")
    restart()
    expect root.get("/exclusions").json_at("exclusions") == "[{first.body},{second.body}]"

    for status in [204, 404] {
      expect root.delete("/exclusions/{first.text_at("id")}").status() == status
    }

    expect root.get("/exclusions").json_at("exclusions") == "[{second.body}]"
  })
}

test "an exclusion needs a club, its own race, a boat and a reason that can be read" {
  with_server(() => {
    root = three_clubs().root
    for (refusal, code) in [
      (scenes.exclude(root, "nowhere"), "unknown_club"),
      (scenes.exclude(root, "north", boat: "nothing"), "unknown_boat"),
      (scenes.exclude(root, "north", first_race(root, "south")), "unknown_race"),
      (scenes.exclude(root, "north", ""), "unknown_race"),
      (scenes.exclude(root, "north", "0".repeat(60_000)), "unknown_race"),
    ] {
      expect refusal_of(refusal) == (400, code)
    }

    blank = root.post("/exclusions", `{"club":"east","reason":"..."}`)
    expect blank.status() == 400 and blank.text_at("field") == "reason"
    expect scenes.exclude(root, "east", boat: "").status() == 400
    expect root.get("/exclusions").int_at("exclusions.size") == 0
  })
}

test "an exclusion only repeats one of the same club, race and boat, even if they come at once" {
  with_server(() => {
    root = three_clubs().root
    id = first_race(root, "east")
    scopes: List<(Text?, Text?)> = [(none, none), (none, "solo"), (id, none), (id, "solo")]
    for (race, boat) in scopes {
      replies = tasks
        .map_index(2, _ => scenes.exclude(root, "east", race, boat))
        .sorted_by(reply => reply.status())
      expect replies.map(reply => reply.status()) == [201, 409]
      expect replies[1].text_at("error") == "duplicate_exclusion"
    }
  })
}

test "2,000 exclusions may stand, and lifting one makes room" {
  set_time_limit(5m)
  with_server(() => {
    root = three_clubs().root
    codes = List.filled_by(250, kind => "k{kind}")
    for code in codes { expect scenes.add_boat(root, code, 1000).status() == 201 }

    for race in 0..8 {
      id = root.get("/clubs/east/races").text_at("races.{race}.id")
      for code in codes {
        expect scenes.exclude(root, "east", id, code).status() == 201
      }
    }

    expect refusal_of(scenes.exclude(root, "north")) == (409, "quota")
    expect scenes.exclude(root, "east", first_race(root, "east"), "k0").text_at("error")
      == "duplicate_exclusion"

    oldest = root.get("/exclusions").text_at("exclusions.0.id")
    expect root.delete("/exclusions/{oldest}").status() == 204
    statuses = tasks.map_index(2, i => scenes.exclude(root, ["north", "south"][i]).status())
    expect statuses.sorted() == [201, 409]
  })
}

test "exclusions are the committee's, even those of a secretary's own club" {
  with_server(() => {
    scenes.People { root, ann, .. } = three_clubs()
    id = scenes.exclude(root, "north").text_at("id")
    for (client, status) in [(ann, 403), (anonymous(), 401)] {
      expect scenes.exclude(client, "north", boat: "solo").status() == status
      expect client.get("/exclusions").status() == status
      expect client.delete("/exclusions/{id}").status() == status
    }
  })
}

test "an exclusion counts once the draft is made again, and its races are still scored" {
  with_server(() => {
    root = three_clubs().root
    race = "/clubs/east/races/{first_race(root, "east")}"
    (scored, before) = (root.get(race), make_draft(root, 2027))
    id = scenes.exclude(root, "east", boat: "solo").text_at("id")
    expect root.get("/drafts/2027").body == before.body and before.json_at("exclusions") == "[]"

    made = make_draft(root, 2027)
    expect made.text_at("exclusions.0.id") == id and made.int_at("exclusions.0.results") == 8
    expect made.json_at("entries.1.evidence")
      == `{"races":11,"counted_races":10,"clubs":2,`
        + `"finishes":11,"stragglers":0,"chain":"several_clubs","estimate":1115}`
    expect solo_in(made) == (1115, 1115, "estimated")

    expect root.get(race).body == scored.body
    preview = root.get("/drafts/2027/preview?club=east")
    expect preview.int_at("races.size") == 8
    for i in 0..8 { expect preview.text_at("races.{i}.results.1.boat") == "solo" }
  })
}

test "a finish counts under each exclusion that covers it, even if it's sent later" {
  with_server(() => {
    root = three_clubs().root
    _ = scenes.exclude(root, "east")
    _ = scenes.exclude(root, "east", boat: "solo")
    counts = make_draft(root, 2027)
    expect [0, 1].map(i => counts.int_at("exclusions.{i}.results")) == [16, 8]

    expect scenes.send_race(root, "east", "2027-01-01T11:00:00Z", [("solo", 3600)]).status() == 201
    later = make_draft(root, 2027)
    expect [0, 1].map(i => later.int_at("exclusions.{i}.results")) == [17, 9]
  })
}

test "a race that's withdrawn and sent again escapes its own exclusion, which still stands" {
  with_server(() => {
    root = three_clubs().root
    race = first_race(root, "south")
    _ = scenes.exclude(root, "south", race)
    expect root.delete("/clubs/south/races/{race}").status() == 204
    times = [("laser", 3000), ("solo", 3360)]
    expect scenes.send_race(root, "south", last_june, times).status() == 201

    made = make_draft(root, 2027)
    expect made.int_at("exclusions.0.results") == 0
      and made.int_at("entries.1.evidence.races") == 19
  })
}

test "anyone can read a list's exclusions for good, and they stand for later drafts until lifted" {
  with_server(() => {
    root = three_clubs().root
    sent = scenes.exclude(root, "east", boat: "solo")
    expect scenes.publish_year(root, 2027).status() == 201
    list = anonymous().get("/lists/2027")
    expect json.decode<List<ExclusionView>>(list.json_at("exclusions"))
      == [ExclusionView { ..json.decode<ExclusionView>(sent.body), results: 8 }]

    next = make_draft(root, 2028)
    expect next.json_at("exclusions") == list.json_at("exclusions") and solo_in(next).0 == 1115

    expect root.delete("/exclusions/{sent.text_at("id")}").status() == 204
    restart()
    expect anonymous().get("/lists/2027").body == list.body
    again = make_draft(root, 2028)
    expect again.json_at("exclusions") == "[]" and solo_in(again).0 == 1120
  })
}

fn publish_reviewed(root: TestClient, reviewed: scenarios.Reply) -> scenarios.Reply {
  publish(root, 2027, reviewed.int_at("revision"))
}

fn is_stale(reply: scenarios.Reply) -> Bool { refusal_of(reply) == (409, "stale_draft") }

fn lift_now(root: TestClient, made: scenarios.Reply) {
  expect root.delete("/exclusions/{made.text_at("id")}").status() == 204
}

test "a draft is only published while exactly its exclusions stand" {
  with_server(() => {
    root = three_clubs().root
    plain = make_draft(root, 2027)
    _ = scenes.exclude(root, "east", boat: "solo")
    expect is_stale(publish_reviewed(root, plain))

    one_race = scenes.exclude(root, "south", first_race(root, "south"))
    short = make_draft(root, 2027)
    expect short.int_at("exclusions.1.results") == 2
    expect short.int_at("entries.1.evidence.counted_races") == 8
    expect short.int_at("entries.1.number") == 1100
    expect short.text_at("entries.1.finding") == "too_little_evidence"
    lift_now(root, one_race)
    expect is_stale(publish_reviewed(root, short))

    // Nor does it help to add the same one again, or to revise the draft by an override.
    again = scenes.exclude(root, "south", first_race(root, "south"))
    expect is_stale(publish_reviewed(root, root.delete("/drafts/2027/overrides/solo")))
    lift_now(root, again)

    final = make_draft(root, 2027)
    expect final.int_at("entries.1.number") == 1115
    lift_now(root, scenes.exclude(root, "north"))
    expect publish_reviewed(root, final).status() == 201
  })
}

test "however an exclusion overlaps with drafting and publishing, a list explains what it left out" {
  is_lifted = each(false, true)
  with_server(() => {
    root = three_clubs().root
    earlier = if is_lifted { some(scenes.exclude(root, "east")) } else { none }
    simulate(only: [], () => {
      _ = tasks.map_index(2, i => {
        if i == 0 {
          reply = scenes.publish_year(root, 2027)
          expect reply.status() == 201 or is_stale(reply)
        } else if earlier is some(made) {
          lift_now(root, made)
        } else {
          expect scenes.exclude(root, "east").status() == 201
        }
      })
    })

    if anonymous().get("/lists/2027").status() == 404 { _ = scenes.publish_year(root, 2027) }
    list = anonymous().get("/lists/2027")
    shown = json.decode<List<ExclusionView>>(list.json_at("exclusions"))
    expect list.int_at("entries.1.evidence.races") == 19 - 8 * shown.size
    expect shown.all(one => one.results == 16)
  })
}
