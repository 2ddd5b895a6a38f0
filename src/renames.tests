// The commissioner renames teams, in the season and in the playoffs.
import json
import keys
import tasks
import server/scenarios { anonymous, kill, start }
import ./scenes {
  Club, add_club, add_ladder, bracket, commissioner, entrant_at, post_team, refusal, rename,
  seeded_ids, start_playoffs, with_server,
}

with scenarios
with keys.Keys, keys.KeyChecks = scenes.fake_keys()

fn listed_names() -> List<Text> {
  listed = anonymous().get("/teams")
  List.filled_by(listed.int_at("items.size"), at => listed.text_at("items.{at}.name"))
}

fn explanation(club: Club, other: Club) -> Text {
  anonymous().get("/teams/{club.id}/versus/{other.id}").text_at("explanation")
}

fn expect_renamed(club: Club, name: Str) {
  renamed = rename(club.id, name)
  expect renamed.status() == 200
  expect renamed.body == json.object().put("id", club.id).put("name", name.trim()).finish()
}

// ## One league, from its season to its champion

fn rename_in_season(owls: Club, bats: Club, crows: Club) {
  expect_renamed(bats, "  Pizza Barn Bats ")
  expect listed_names() == ["Crows", "Doves", "Owls", "Pizza Barn Bats"]
  expect explanation(owls, crows)
    == "Owls over Crows: Owls beat Pizza Barn Bats 7-3, who beat Crows 7-3, a chain worth 4 runs, and there's no chain back."

  expect rename(crows.id, "Ravens", by: anonymous()).status() == 401
  expect rename(crows.id, "Ravens", by: crows.captain).status() == 403
  for name in ["   ", "x".repeat(61)] { expect rename(crows.id, name).status() == 400 }
  expect refusal(rename(crows.id, "owls")) == "409 name_taken"
  expect rename(999, "Owls").status() == 404
  expect listed_names() == ["Crows", "Doves", "Owls", "Pizza Barn Bats"]

  for name in ["OWLS", "Owls", "Owls"] { expect_renamed(owls, name) }
  for name in ["Bats", "Crows"] { expect_renamed(crows, name) }
}

fn rename_during_dispute(bats: Club, doves: Club) {
  reported = bats.report(5, doves, 2, "2026-06-13")
  id = reported.int_at("id")
  expect reported.status() == 201
    and doves.dispute(id, "Pizza Barn Bats had 4 runs").status() == 200
  expect_renamed(bats, "Fruit Bats")
  expect anonymous().get("/games/{id}").text_at("dispute") == "Pizza Barn Bats had 4 runs"

  second = doves.report(2, bats, 4, "2026-06-13")
  expect refusal(second) == "409 already_reported"
  expect second.text_at("error").ends_with("Fruit Bats 5, Doves 2.")
  expect doves.confirm(id).status() == 200
}

test "a renamed team goes by its new name, from the season to the title" {
  with_server(() => {
    [owls, bats, crows, doves] = add_ladder(4, on: "2026-06-06") else panic("there are four")
    rename_in_season(owls, bats, crows)
    rename_during_dispute(bats, doves)

    expect start_playoffs(4).status() == 201 and scenes.forfeit(1, doves.id).status() == 200
    expect_renamed(doves, "Ace Hardware Doves")
    for path in ["matches.0.sides.1", "matches.0.forfeited_by"] {
      expect entrant_at(bracket(), path) == "Ace Hardware Doves (4)"
    }

    expect entrant_at(bracket(), "matches.0.winner") == "Owls (1)"
    expect refusal(post_team("Doves")) == "409 season_closed"

    _ = bats.confirm(crows.report_match(2, 6, bats, 5, "2026-08-01").int_at("id"))
    _ = owls.confirm(crows.report_match(3, 8, owls, 1, "2026-08-08").int_at("id"))
    expect_renamed(crows, "Ravens")
    expect entrant_at(bracket(), "champion") == "Ravens (3)"
    kill()
    start([])
    expect entrant_at(bracket(), "champion") == "Ravens (3)"
  })
}

// ## Names and refusals

test "a rename is refused for its caller, then its name, and then its team" {
  with_server(() => {
    owls = add_club("Owls")
    expect rename(999, "", by: anonymous()).status() == 401
    expect rename(999, "", by: owls.captain).status() == 403
    for name in ["", "a\nb", "Owls\t"] { expect rename(999, name).status() == 400 }
    expect rename(999, "Bats").status() == 404
  })
}

test "a new name is taken in any capitals, and the old one is free" {
  with_server(() => {
    (owls, bats) = (add_club("Owls"), add_club("Bats"))
    expect_renamed(owls, " Équipe ")
    expect refusal(rename(bats.id, "éQUIPE  ")) == "409 name_taken"
    expect refusal(post_team("éQUIPE")) == "409 name_taken"
    expect post_team("Owls").status() == 201
    expect_renamed(bats, " {"é".repeat(60)} ")
  })
}

test "a repeated request gets its first reply, with the old name, and renames nothing" {
  with_server(() => {
    _ = add_club("Owls")
    requests = [
      ("POST", "/teams", `{"name":"Bats"}`),
      ("PUT", "/teams/2", `{"name":"Fruit Bats"}`),
      ("POST", "/playoffs", `{"teams":2}`),
      ("POST", "/playoffs/matches/1/forfeit", `{"team_id":2}`),
    ].map(
      ((method, path, body)) => commissioner()
        .with_header("idempotency-key", path)
        .new_request(method, path, body)
    )
    first = requests.map(request => request.send().body)
    expect first.all(body => body.contains("Bats")) and rename(2, "Ravens").status() == 200
    expect requests.map(request => request.send().body) == first
    expect listed_names() == ["Owls", "Ravens"]
  })
}

// ## Level teams

test "a rename reorders level teams only while the season is open, in the field or out of it" {
  with_server(() => {
    clubs = ["Bats", "Crows", "Doves", "Owls"].map(name => add_club(name))
    expect_renamed(clubs[3], "Aces")
    expect seeded_ids() == [4, 1, 2, 3] and start_playoffs(2).status() == 201

    expect_renamed(clubs[3], "Zebras")
    expect_renamed(clubs[2], "Aces")
    kill()
    start([])
    expect seeded_ids() == [4, 1, 2, 3] and scenes.sides_of(1) == "Zebras (1) and Bats (2)"
    expect listed_names() == ["Aces", "Bats", "Crows", "Zebras"]
    expect anonymous().get("/seeds").text_at("seeds.0.why.reason") == "name"
    level = "no chain of victories joins them and the other tiebreaks are level"
    expect explanation(clubs[0], clubs[3])
      == "Zebras over Bats: {level}, so they keep their order from when the season closed, which went by name."
    expect explanation(clubs[0], clubs[1]) == "Bats over Crows: {level}, so it goes by name."

    expect commissioner().delete("/playoffs").status() == 204 and seeded_ids() == [3, 1, 2, 4]
    expect start_playoffs(2).status() == 201 and scenes.sides_of(1) == "Aces (1) and Bats (2)"
  })
}

test "of equal chains, a closed season shows the first by its teams' new names" {
  with_server(() => {
    [owls, bats, crows] = add_ladder(3) else panic("there are three")
    doves = add_club("Doves")
    _ = [owls.play(7, doves, 3), doves.play(7, crows, 3)]
    expect start_playoffs(4).status() == 201 and explanation(owls, crows).contains("Owls beat Bats")
    expect_renamed(doves, "Aces")
    expect explanation(owls, crows).contains("Owls beat Aces")
    expect seeded_ids() == [owls.id, bats.id, doves.id, crows.id]
  })
}

// ## Requests at once

test "of two requests for one name at once, one gets it" {
  set_time_limit(5m)
  is_new_team = each(false, true)
  with_server(() => {
    (owls, bats) = (add_club("Owls"), add_club("Bats"))
    (first, second) = simulate(
      only: [],
      () => tasks.all(
        () => rename(owls.id, "Aces"),
        () => if is_new_team { post_team("ACES") } else { rename(bats.id, "ACES") },
      ),
    )

    (granted, refused) = if first.status() == 200 { (first, second) } else { (second, first) }
    expect refusal(refused) == "409 name_taken"
    expect listed_names().filter(name => name.lower_ascii() == "aces") == [granted.text_at("name")]
  })
}

test "two teams can't swap names by asking at once" {
  with_server(() => {
    (owls, bats) = (add_club("Owls"), add_club("Bats"))
    (first, second) = simulate(
      only: [],
      () => tasks.all(() => rename(owls.id, "Bats"), () => rename(bats.id, "Owls")),
    )
    expect refusal(first) == "409 name_taken" and refusal(second) == "409 name_taken"
  })
}

test "a captain's report is saved even if it arrives as their team is renamed" {
  with_server(() => {
    (owls, bats) = (add_club("Owls"), add_club("Bats"))
    (renamed, reported) = simulate(
      only: [],
      () => tasks.all(() => rename(owls.id, "Aces"), () => owls.report(7, bats, 3)),
    )
    expect renamed.status() == 200 and reported.status() == 201
    expect anonymous().get("/games?team_id={owls.id}").json_at("items") == "[{reported.body}]"
  })
}

test "a rename that arrives as the season closes leaves the bracket and the seeds agreeing" {
  with_server(() => {
    clubs = ["Bats", "Crows", "Owls"].map(name => add_club(name))
    (started, renamed) = simulate(
      only: [],
      () => tasks.all(() => start_playoffs(2), () => rename(clubs[2].id, "Aces")),
    )
    expect started.status() == 201 and renamed.status() == 200
    expect seeded_ids() == if started.contains("Aces") { [3, 1, 2] } else { [1, 2, 3] }
    for at in 0..2 {
      expect bracket().int_at("matches.0.sides.{at}.team.id") == seeded_ids()[at]
    }
  })
}
