// Scenes about how far a cautious draft moves a number.
import server/scenarios { Reply, TestClient, anonymous }
import ./scenes { last_june, make_draft, publish, restart, solo_in, three_clubs, with_server }

with scenarios

fn draft_with(root: TestClient, caution: Str) -> Reply {
  make_draft(root, 2027, `{"reference":"laser","caution":` + caution + "}")
}

test "a caution of 4 takes three clubs' boat 3/7 of the way, and the list says so" {
  with_server(() => {
    root = three_clubs().root
    plain = make_draft(root, 2027)
    expect solo_in(plain) == (1120, 1120, "estimated") and plain.int_at("policy.caution") == 0
    expect solo_in(draft_with(root, "4")) == (1120, 1109, "cautious")
    for caution in ["101", "-1", "1.5"] { expect draft_with(root, caution).status() == 400 }

    expect publish(root, 2027, 2).status() == 201
    restart()
    list = anonymous().get("/lists/2027")
    expect solo_in(list) == (1120, 1109, "cautious") and list.int_at("policy.caution") == 4
  })
}

test "a club whose results are excluded doesn't count among a boat's clubs" {
  with_server(() => {
    root = three_clubs().root
    _ = scenes.exclude(root, "east", boat: "solo")
    expect solo_in(draft_with(root, "4")) == (1115, 1105, "cautious")
  })
}

test "a cautious move is rounded up, in either direction, and then the limit applies" {
  (seconds, caution, expected) = each(
    (3600, "4", (1200, 1122, "limited")),
    (3600, "11", (1200, 1122, "limited")),
    (3600, "12", (1200, 1120, "cautious")),
    (3240, "4", (1080, 1091, "cautious")),
    (3297, "100", (1099, 1099, "estimated")),
  )

  with_server(() => {
    expect solo_in(draft_with(three_clubs([seconds; 3]).root, caution)) == expected
  })
}

test "a club with nothing but a straggler doesn't count among a boat's clubs" {
  with_server(() => {
    root = three_clubs().root
    _ = scenes.add_club_with_secretary(root, "west", "wes")
    times = [("laser", 3000), ("laser", 3000), ("solo", 6000)]
    expect scenes.send_race(root, "west", last_june, times).status() == 201
    expect solo_in(draft_with(root, "4")) == (1120, 1109, "cautious")
  })
}
