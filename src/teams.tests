import keys
import tasks
import server/scenarios { anonymous }
import server/test_db
import ./scenes {
  add_club, add_four_clubs, commissioner, post_team, seeded_names, with_server, with_token,
}

with scenarios
with Keys, keys.KeyChecks = scenes.fake_keys()

test "only the commissioner adds a team" {
  with_server(() => {
    expect anonymous().post("/teams", `{"name":"Owls"}`).status() == 401
    expect with_token("guesser", "not the right token").post("/teams", `{"name":"Owls"}`).status()
      == 401
    added = post_team(" Owls ")
    expect added.status() == 201 and added.text_at("name") == "Owls"
  })
}

test "a name is printable, and differs from the others by more than case" {
  with_server(() => {
    for name in ["", "  ", "a\nb", "x".repeat(61)] { expect post_team(name).status() == 400 }
    expect post_team("Équipe").status() == 201
    expect post_team("éQUIPE ").text_at("code") == "name_taken"
  })
}

test "of two teams added at once, only one gets the last place" {
  with_server(() => {
    for n in 1..max_teams { expect post_team("Team {n}").status() == 201 }
    statuses = tasks.map_index(2, n => post_team("Late {n}").status())
    expect statuses.sorted() == [201, 409]
  })
}

test "anyone can list the teams, which come in order of name" {
  with_server(() => {
    for name in ["Owls", "bats", "Crows"] { _ = post_team(name) }
    listed = anonymous().get("/teams")
    expect List.filled_by(3, at => listed.text_at("items.{at}.name")) == ["bats", "Crows", "Owls"]
  })
}

test "a captain can't manage the teams" {
  with_server(() => {
    (owls, bats) = (add_club("Owls"), add_club("Bats"))
    expect owls.captain.post("/teams", `{"name":"Crows"}`).status() == 403
    expect owls.captain.post("/teams/{bats.id}/token", "").status() == 403
    expect owls.captain.delete("/teams/{bats.id}").status() == 403
  })
}

test "a token ends when it's replaced, or its team is removed" {
  with_server(() => {
    (owls, bats) = (add_club("Owls"), add_club("Bats"))
    expect commissioner().post("/teams/{owls.id}/token", "").status() == 201
    expect commissioner().delete("/teams/{bats.id}").status() == 204
    for club in [owls, bats] {
      expect club.captain.delete("/teams/{club.id}").status() == 401
    }

    expect commissioner().post("/teams/{bats.id}/token", "").status() == 404
  })
}

test "a replaced token's waiting report stands, and can still be confirmed" {
  with_server(() => {
    (owls, bats, _, _) = add_four_clubs()
    id = owls.report(0, bats, 10, "2026-06-06").int_at("id")
    expect commissioner().post("/teams/{owls.id}/token", "").status() == 201
    expect owls.captain.delete("/games/{id}").status() == 401
    expect bats.confirm(id).status() == 200
    expect seeded_names() == ["Bats", "Crows", "Doves", "Owls"]
  })
}

test "a token that's replaced while its request is arriving confirms nothing" {
  with_server(() => {
    (owls, bats) = (add_club("Owls"), add_club("Bats"))
    id = owls.report(99, bats, 0).int_at("id")
    statuses = tasks.map_index(2, at => {
      if at == 0 {
        return bats.captain.with_slow_body(1s).post("/games/{id}/confirm", `{   }`).status()
      }

      scenarios.wait(500ms)
      commissioner().post("/teams/{bats.id}/token", "").status()
    })

    expect statuses == [401, 201]
    expect anonymous().get("/games/{id}").json_at("is_confirmed") == "false"
  })
}

test "nothing is saved under a token once its replacement has been answered" {
  with_server(() => {
    (owls, bats) = (add_club("Owls"), add_club("Bats"))
    id = owls.report(99, bats, 0).int_at("id")
    (status, once_replaced) = simulate(
      only: [],
      () => tasks.all(
        () => bats.confirm(id).status(),
        () => {
          expect commissioner().post("/teams/{bats.id}/token", "").status() == 201
          test_db.rows("select id from game where is_confirmed")
        },
      ),
    )

    expect (status, once_replaced.size) is (200, 1) | (401, 0)
  })
}
