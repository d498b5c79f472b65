import tasks
import server/scenarios { anonymous, as_user }
import ./helpers/example { Example }
import ./helpers/people { give_role, hire, logged_in, sign_up }
import ./helpers/requests { new_riddim, sleng_teng }
import ./main { with_server }

with scenarios

test "someone who joins can only work while the manager lets them" {
  with_server(() => {
    (boss, joined) = (logged_in("boss"), sign_up("tubby"))
    (tubby, id) = (as_user("tubby").with_login(joined), joined.text_at("id"))
    expect anonymous().post("/riddims", sleng_teng).status() == 401
    expect tubby.post("/riddims", sleng_teng).status() == 403
    expect boss.get("/members").text_at("items.1.role") == "guest"

    for (role, status) in [(Role.producer, 403), (Role.engineer, 201), (Role.guest, 403)] {
      expect give_role(boss, id, role).status() == 204
      expect tubby.post("/riddims", sleng_teng).status() == status
    }
  })
}

test "only a manager gives out roles, and never their own" {
  with_server(() => {
    (boss, tubby) = (logged_in("boss"), hire("tubby", :engineer))
    expect tubby.get("/members").status() == 403
    expect give_role(tubby, sign_up("friend").text_at("id"), :producer).status() == 403
    expect give_role(boss, boss.get("/members").text_at("items.0.id"), :guest).status() == 403
    expect give_role(boss, "nobody", :producer).status() == 404
  })
}

test "when two managers demote each other at once, one is left" {
  with_server(() => {
    managers = [logged_in("boss"), hire("coxsone", :manager)]
    listed = managers[0].get("/members")
    _ = simulate(only: [], () => {
      tasks.map_index(2, i => give_role(managers[i], listed.text_at("items.{1 - i}.id"), :guest))
    })

    expect managers.count(manager => manager.get("/members").status() == 200) == 1
  })
}

test "an upload isn't saved if its engineer is demoted before it has arrived" {
  with_server(() => {
    (boss, tubby) = (logged_in("boss"), hire("tubby", :engineer))
    (id, path) =
      (boss.get("/members").text_at("items.1.id"), "/riddims/{new_riddim(boss)}/recordings")

    // A short one is refused as it's saved. A long one is cut off when the library next looks at
    // who is sending it, which it reports as a 504.
    (duration, status) = each((4s, 403), (50s, 504))
    replies = tasks.map_index(2, i => {
      if i == 0 {
        return tubby.with_slow_body(duration)
          .call_with_bytes("POST", "{path}?name=a&from=0", "late")
      }

      scenarios.wait(2s)
      give_role(boss, id, :producer)
    })

    expect replies[1].status() == 204 and replies[0].status() == status
    expect boss.get(path).int_at("items.size") == 0
    expect scenarios.count_files_containing("late") == 0
  })
}

test "logging out ends that token and no other, even after a crash" {
  with_server(() => {
    song = Example().song
    (first, second) = (logged_in("tubby"), logged_in("tubby"))
    expect first.post("/logout", "").status() == 204
    for has_restarted in [false, true] {
      if has_restarted {
        scenarios.kill()
        scenarios.start([])
      }

      expect first.get(song).status() == 401 and second.get(song).status() == 200
    }
  })
}
