// The commissioner renames teams, in the season and in the playoffs.
import json
import keys
import server/scenarios { anonymous, kill, start }
import ./scenes {
  Club, add_club, add_ladder, bracket, commissioner, entrant_at, post_team, refusal, rename,
  start_playoffs, with_server,
}

with scenarios
with keys.Keys, keys.KeyChecks = scenes.fake_keys()

fn listed_names() -> List<Text> {
  listed = anonymous().get("/teams")
  List.filled_by(listed.int_at("items.size"), at => listed.text_at("items.{at}.name"))
}

fn explanation(club: Club, other: Club) -> Text {
  anonymous().get("/teams/{club.id}/versus/{other.id}").text_at("explanation")
}

fn expect_renamed(club: Club, name: Str) {
  renamed = rename(club.id, name)
  expect renamed.status() == 200
  expect renamed.body == json.object().put("id", club.id).put("name", name.trim()).finish()
}

// ## One league, from its season to its champion

fn rename_in_season(owls: Club, bats: Club, crows: Club) {
  expect_renamed(bats, "  Pizza Barn Bats ")
  expect listed_names() == ["Crows", "Doves", "Owls", "Pizza Barn Bats"]
  expect explanation(owls, crows)
    == "Owls over Crows: Owls beat Pizza Barn Bats 7-3, who beat Crows 7-3, a chain worth 4 runs, and there's no chain back."

  expect rename(crows.id, "Ravens", by: anonymous()).status() == 401
  expect rename(crows.id, "Ravens", by: crows.captain).status() == 403
  for name in ["   ", "x".repeat(61)] { expect rename(crows.id, name).status() == 400 }
  expect refusal(rename(crows.id, "owls")) == "409 name_taken"
  expect rename(999, "Owls").status() == 404
  expect listed_names() == ["Crows", "Doves", "Owls", "Pizza Barn Bats"]

  for name in ["OWLS", "Owls", "Owls"] { expect_renamed(owls, name) }
  for name in ["Bats", "Crows"] { expect_renamed(crows, name) }
}

fn rename_during_dispute(bats: Club, doves: Club) {
  reported = bats.report(5, doves, 2, "2026-06-13")
  id = reported.int_at("id")
  expect reported.status() == 201
    and doves.dispute(id, "Pizza Barn Bats had 4 runs").status() == 200
  expect_renamed(bats, "Fruit Bats")
  expect anonymous().get("/games/{id}").text_at("dispute") == "Pizza Barn Bats had 4 runs"

  second = doves.report(2, bats, 4, "2026-06-13")
  expect refusal(second) == "409 already_reported"
  expect second.text_at("error").ends_with("Fruit Bats 5, Doves 2.")
  expect doves.confirm(id).status() == 200
}

test "a renamed team goes by its new name, from the season to the title" {
  with_server(() => {
    [owls, bats, crows, doves] = add_ladder(4, on: "2026-06-06") else panic("there are four")
    rename_in_season(owls, bats, crows)
    rename_during_dispute(bats, doves)

    expect start_playoffs(4).status() == 201 and scenes.forfeit(1, doves).status() == 200
    expect_renamed(doves, "Ace Hardware Doves")
    for path in ["matches.0.sides.1", "matches.0.forfeited_by"] {
      expect entrant_at(bracket(), path) == "Ace Hardware Doves (4)"
    }

    expect entrant_at(bracket(), "matches.0.winner") == "Owls (1)"
    expect refusal(post_team("Doves")) == "409 season_closed"

    _ = bats.confirm(crows.report_match(2, 6, bats, 5, "2026-08-01").int_at("id"))
    _ = owls.confirm(crows.report_match(3, 8, owls, 1, "2026-08-08").int_at("id"))
    expect_renamed(crows, "Ravens")
    expect entrant_at(bracket(), "champion") == "Ravens (3)"
    kill()
    start([])
    expect entrant_at(bracket(), "champion") == "Ravens (3)"
  })
}

// ## Names and refusals

test "a rename is refused for its caller, then its name, and then its team" {
  with_server(() => {
    owls = add_club("Owls")
    expect rename(999, "", by: anonymous()).status() == 401
    expect rename(999, "", by: owls.captain).status() == 403
    for name in ["", "a\nb", "Owls\t"] { expect rename(999, name).status() == 400 }
    expect rename(999, "Bats").status() == 404
  })
}

test "a new name is taken in any capitals, and the old one is free" {
  with_server(() => {
    (owls, bats) = (add_club("Owls"), add_club("Bats"))
    expect_renamed(owls, " Équipe ")
    expect refusal(rename(bats.id, "éQUIPE  ")) == "409 name_taken"
    expect refusal(post_team("éQUIPE")) == "409 name_taken"
    expect post_team("Owls").status() == 201
    expect_renamed(bats, " {"é".repeat(60)} ")
  })
}

test "a repeated request gets its first reply, with the old name, and renames nothing" {
  with_server(() => {
    _ = add_club("Owls")
    requests = [
      ("POST", "/teams", `{"name":"Bats"}`),
      ("PUT", "/teams/2", `{"name":"Fruit Bats"}`),
      ("POST", "/playoffs", `{"teams":2}`),
      ("POST", "/playoffs/matches/1/forfeit", `{"team_id":2}`),
    ].map(
      ((method, path, body)) => commissioner()
        .with_header("idempotency-key", path)
        .new_request(method, path, body)
    )
    first = requests.map(request => request.send().body)
    expect first.all(body => body.contains("Bats")) and rename(2, "Ravens").status() == 200
    expect requests.map(request => request.send().body) == first
    expect listed_names() == ["Owls", "Ravens"]
  })
}
