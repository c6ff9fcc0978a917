// Scenes about when clubs can fetch new numbers.
import server/scenarios { anonymous, wait }
import ./scenes {
  correct, federation, make_draft, outrun_the_clock, publish, publish_year, with_server, withdraw,
}

with scenarios

test "a correction doesn't change the numbers that a club fetched while it was being saved" {
  with_server(() => {
    root = federation().root
    _ = publish_year(root, 2027)
    scenarios.set_disk_fault(:slow(2s))
    replies = tasks.map_index(2, i => {
      if i == 0 { return correct(root, "solo", 1200) }
      wait(1s)
      anonymous().get("/handicaps")
    })

    expect replies[0].status() == 201
    expect anonymous().get("/handicaps?at={replies[1].text_at("at")}").body == replies[1].body
  })
}

test "a list or a correction that takes effect at once is there as soon as its reply is" {
  set_time_limit(120s)
  with_server(() => {
    root = federation().root
    outrun_the_clock()
    expect publish_year(root, 2027).status() == 201
    expect anonymous().get("/handicaps").int_at("handicaps.size") == 3
    for number in 1000..1200 {
      expect correct(root, "solo", number).status() == 201
      expect anonymous().get("/handicaps").int_at("handicaps.1.number") == number
    }
  })
}

type Saved = list | correction | withdrawal

test "numbers that a club was given stand, whatever was being saved and however slowly" {
  (saved, save_time) = (each(Saved.all), each(5ms, 2s, 45s, 100s))
  with_server(() => {
    (root, club) = (federation().root.with_timeout(10m), anonymous().with_timeout(10m))
    _ = make_draft(root, 2027)
    if saved is not :list { _ = publish_year(root, 2027) }
    if saved is :withdrawal { _ = correct(root, "solo", 1200) }
    wait(5m)
    scenarios.set_disk_fault(:slow(save_time))
    replies = tasks.map_index(10, i => {
      wait(save_time * i / 8)
      if i == 9 { scenarios.set_disk_fault(:ok) }
      if i > 0 { return club.get("/handicaps") }
      match saved {
        :list => publish(root, 2027, 1)
        :correction => correct(root, "solo", 1200)
        :withdrawal => withdraw(root, "solo")
      }
    })

    expect replies[0].status() == if saved is :withdrawal { 200 } else { 201 }
    for given in replies[1..] {
      // A request may only take 30 s.
      if save_time > 30s and given.status() == 504 { continue }
      expect club.get("/handicaps?at={given.text_at("at")}").body == given.body
    }
  })
}
