import tasks
import server/scenarios { TestClient }
import ./scenes { add_boat, log_in, restart, sign_up, two_clubs, with_server }

with scenarios

test "only an admin appoints and dismisses the committee" {
  with_server(() => {
    (root, ann, _) = (log_in("root"), sign_up("ann"), sign_up("bo"))
    expect root.put("/committee/nobody", "").status() == 404
    expect root.put("/committee/ann", "").status() == 204
    expect ann.get("/committee").int_at("members.size") == 2
    expect add_boat(ann, "solo", 1140).status() == 201
    expect ann.put("/committee/bo", "").status() == 403

    expect root.delete("/committee/root").status() == 403
    expect root.delete("/committee/ann").status() == 204
    expect add_boat(ann, "topper", 1369).status() == 403
  })
}

fn restart_naming(name: Str) {
  restart(["ADMIN_NAME={name}", "ADMIN_PASSWORD={name} sails far"])
}

fn seated(client: TestClient) -> List<Text> {
  json.decode<Committee>(client.get("/committee").body).members.map(seat => seat.name).sorted()
}

test "the admin whom the operator names dismisses another, whom no restart brings back" {
  with_server(() => {
    root = scenes.federation().root
    _ = scenes.publish_year(root, 2027)
    _ = scenes.correct(root, "solo", 1200)
    _ = root.put("/clubs/north/secretaries/root", "")
    published = root.get("/lists/2027").body

    restart_naming("second")
    second = log_in("second")
    for client in [root, second] { expect client.delete("/committee/second").status() == 403 }
    expect second.delete("/committee/root").status() == 204
    expect seated(second) == ["second"]

    for name in ["root", "ROOT", "second"] {
      for client in [root, log_in("root")] {
        expect scenes.correct(client, "solo", 1300).status() == 403
        expect client.put("/committee/ann", "").status() == 403
        expect client.put("/clubs/north/secretaries/bo", "").status() == 403
        expect client.delete("/committee/second").status() == 403
        expect client.get("/clubs/north/races").status() == 200
        expect client.get("/clubs/south/races").status() == 403
      }

      restart_naming(name)
    }

    expect root.get("/lists/2027").body == published
  })
}

test "a dismissed admin gets nothing back by leaving, or by joining again under the name" {
  joins_again = each(false, true)
  with_server(() => {
    restart_naming("second")
    second = log_in("second")
    expect second.delete("/committee/root").status() == 204
    expect log_in("root").delete("/me").status() == 204
    if joins_again { _ = sign_up("root") }
    for name in ["root", "Root"] {
      restart_naming(name)
      expect seated(second) == ["second"]
      if joins_again {
        expect log_in("root").delete("/committee/second").status() == 403
      }
    }
  })
}

test "ADMIN_NAME gives an account that already exists no rights and no new password" {
  with_server(() => {
    root = two_clubs()
    expect scenes.publish_year(root, 2027).status() == 201
    for name in ["ann", "bo"] { _ = sign_up(name) }
    expect root.put("/committee/bo", "").status() == 204

    for (name, correction_status) in [("ann", 403), ("bo", 201)] {
      restart(["ADMIN_NAME={name}", "ADMIN_PASSWORD=quite another password"])
      login = "name={name}&password=quite+another+password"
      expect scenarios.anonymous().post("/login", login, :form).status() == 401

      named = log_in(name)
      expect scenes.correct(named, "solo", 1200).status() == correction_status
      expect named.put("/committee/ann", "").status() == 403
      expect named.delete("/committee/root").status() == 403
      expect scenes.correct(root, "solo", 1210).status() == 201
    }
  })
}

test "the case of a name changes neither which admin ADMIN_NAME names nor who's dismissed" {
  with_server(() => {
    for name in ["second", "SECOND"] { restart_naming(name) }
    second = log_in("second")
    expect second.delete("/committee/Second").status() == 403
    expect second.delete("/committee/Root").status() == 204
  })
}

test "nothing that an admin has sent is saved after their dismissal" {
  with_server(() => {
    root = scenes.federation().root
    _ = scenes.publish_year(root, 2027)
    restart_naming("second")
    second = log_in("second")
    seen = simulate(only: [], () => tasks.map_index(3, i => match i {
      0 => scenes.correct(root, "solo", 1200).body
      1 => root.put("/committee/ann", "").body
      else => {
        expect second.delete("/committee/root").status() == 204
        second.get("/committee").body + second.get("/lists/2027").body
      }
    }))

    expect seen[2] == second.get("/committee").body + second.get("/lists/2027").body
  })
}

const names = ["root", "second", "third", "ann"]

type Who = Int where 0 <= it < 4
type Post = member | committee | admin
type Step = restart(named: Who) | appoint(by: Who, whom: Who) | dismiss(by: Who, whom: Who)
type Steps = List<Step> where it.size <= 20

test "whoever is appointed, dismissed or named, each member has just the rights of their post" (
  steps: Steps,
) {
  set_time_limit(120s)
  with_server(() => {
    _ = sign_up("ann")
    for name in ["second", "third"] { restart_naming(name) }
    clients = names.map(name => log_in(name))
    var posts: List<Post> = [:admin, :admin, :admin, :member], named = 2
    for step in steps {
      match step {
        :restart(who) => {
          restart_naming(names[who])
          named = who
        }
        :appoint(by, whom) => {
          may = posts[by] is :admin and posts[whom] is not :admin
          expect clients[by].put("/committee/{names[whom]}", "").status()
            == if may { 204 } else { 403 }
          if may { posts[whom] = :committee }
        }
        :dismiss(by, whom) => {
          may = posts[by] is :admin and (posts[whom] is not :admin or (by == named and whom != by))
          expect clients[by].delete("/committee/{names[whom]}").status()
            == if may { 204 } else { 403 }
          if may { posts[whom] = :member }
        }
      }

      // There's no such boat or member, which only someone with the right is told.
      for who, post in posts {
        expect scenes.correct(clients[who], "ark", 1200).status()
          == if post is :member { 403 } else { 400 }
        expect clients[who].put("/committee/nobody", "").status()
          == if post is :admin { 404 } else { 403 }
      }
    }
  })
}
