// One league, from the last game of its season to its champion.
import keys
import server/scenarios { anonymous, kill, start }
import ./scenes {
  Club, add_ladder, bracket, commissioner, entrant_at, forfeit, refusal, seeded_names, sides_of,
  start_playoffs, undo_forfeit, with_server,
}

with scenarios
with keys.Keys, keys.KeyChecks = scenes.fake_keys()

fn expect_fresh_bracket(top_seed: Str) {
  shown = bracket()
  expect shown.int_at("matches.size") == 4 and shown.json_at("champion") == "null"
  expect [0, 1, 2, 3].map(
    at => (shown.int_at("matches.{at}.number"), shown.int_at("matches.{at}.round"))
  ) == [(1, 1), (2, 2), (3, 2), (4, 3)]
  expect [1, 2, 3, 4].map(number => sides_of(number)) == [
    "Doves (4) and Emus (5)",
    "{top_seed} (1) and null",
    "Bats (2) and Crows (3)",
    "null and null",
  ]
}

// The Foxes' rout of the Owls is left out, and then counted.
fn close_the_season_twice(old_owls: Club, bats: Club, foxes: Club) -> Club {
  rout = foxes.report(9, old_owls, 0, "2026-06-13").int_at("id")
  expect bracket().status() == 404 and anonymous().get("/seeds").json_at("is_final") == "false"
  expect bats.captain.post("/playoffs", `{"teams":5}`).status() == 403
  for size in [1, 7] { expect start_playoffs(size).status() == 400 }
  expect refusal(start_playoffs(5)) == "409 scores_waiting"
  expect start_playoffs(5, leave_out_waiting: true).status() == 201
  expect_fresh_bracket("Owls")

  for refused in [
    old_owls.confirm(rout),
    old_owls.dispute(rout),
    foxes.captain.delete("/games/{rout}"),
    bats.report(2, foxes, 1, "2026-06-20"),
    commissioner().delete("/games/1"),
    scenes.set_cap(3),
    scenes.post_team("Geese"),
    start_playoffs(5, leave_out_waiting: true),
  ] {
    expect refusal(refused) == "409 season_closed"
  }

  owls = scenes.appoint_captain(old_owls.id, "Owls")
  expect seeded_names() == ["Owls", "Bats", "Crows", "Doves", "Emus", "Foxes"]
  seeds = anonymous().get("/seeds")
  expect seeds.json_at("is_final") == "true" and seeds.int_at("unconfirmed_games") == 1

  expect commissioner().delete("/playoffs").status() == 204 and owls.confirm(rout).status() == 200
  expect anonymous().get("/seeds").json_at("is_final") == "false"
  expect seeded_names() == ["Foxes", "Bats", "Crows", "Doves", "Emus", "Owls"]
  expect anonymous().get("/makeups").int_at("items.size") == 14
  expect start_playoffs(5).status() == 201
  expect_fresh_bracket("Foxes")
  expect anonymous().get("/makeups").int_at("items.size") == 0
  owls
}

// Returns the game's id.
fn play_first_match(doves: Club, emus: Club, foxes: Club) -> Int {
  final_seeds = anonymous().get("/seeds").body
  expect foxes.report_match(9, 5, doves, 1).status() == 404
  expect refusal(foxes.report_match(2, 5, doves, 1)) == "409 match_not_ready"
  expect foxes.report_match(1, 5, doves, 1).status() == 403
  expect refusal(emus.report_match(1, 5, doves, 5, "2026-08-01")) == "400 tied_match"
  expect refusal(emus.report_match(1, 12, doves, 2, "2026-06-06")) == "409 already_reported"
  reported = emus.report_match(1, 12, doves, 2, "2026-08-01")
  expect reported.status() == 201 and reported.int_at("match") == 1
  expect bracket().json_at("matches.0.game") == reported.body
  expect bracket().json_at("matches.0.winner") == "null"
  expect refusal(commissioner().delete("/playoffs")) == "409 playoffs_under_way"

  expect refusal(doves.report_match(1, 3, emus, 12, "2026-08-02")) == "409 already_reported"
  expect doves.dispute(reported.int_at("id")).status() == 200
  seeds = anonymous().get("/seeds")
  expect seeds.int_at("unconfirmed_games") == 0 and seeds.int_at("disputed_games") == 0
  agreed = doves.report_match(1, 2, emus, 12, "2026-08-02")
  expect agreed.status() == 201 and agreed.text_at("played_on") == "2026-08-01"
  expect agreed.json_at("is_confirmed") == "true" and agreed.json_at("dispute") == "null"
  expect entrant_at(bracket(), "matches.0.winner") == "Emus (5)"
  expect sides_of(2) == "Foxes (1) and Emus (5)" and anonymous().get("/seeds").body == final_seeds
  reported.int_at("id")
}

fn forfeit_third_match(owls: Club, bats: Club, crows: Club) {
  expect forfeit(3, owls.id).status() == 400
  forfeited = forfeit(3, bats.id)
  expect forfeited.status() == 200 and entrant_at(forfeited, "matches.2.forfeited_by") == "Bats (2)"
  expect entrant_at(forfeited, "matches.2.winner") == "Crows (3)"
  expect sides_of(4) == "null and Crows (3)"
  expect refusal(forfeit(3, bats.id)) == "409 match_has_result"
  expect refusal(bats.report_match(3, 4, crows, 1, "2026-08-01")) == "409 match_decided"
  expect undo_forfeit(3).status() == 204 and sides_of(4) == "null and null"
  expect forfeit(3, bats.id).status() == 200
}

test "a season is closed, reopened and closed again, and its playoffs are played and corrected" {
  with_server(() => {
    [old_owls, bats, crows, doves, emus, foxes] =
      add_ladder(6, on: "2026-06-06") else panic("there are six")
    owls = close_the_season_twice(old_owls, bats, foxes)
    first = play_first_match(doves, emus, foxes)
    forfeit_third_match(owls, bats, crows)

    second = emus.report_match(2, 6, foxes, 5, "2026-08-08").int_at("id")
    expect refusal(commissioner().delete("/games/{first}")) == "409 later_match_has_result"
    expect foxes.confirm(second).status() == 200 and sides_of(4) == "Emus (5) and Crows (3)"

    last = crows.report_match(4, 8, emus, 1, "2026-08-15").int_at("id")
    expect bracket().json_at("champion") == "null"
    expect emus.confirm(last).status() == 200 and entrant_at(bracket(), "champion") == "Crows (3)"
    kill()
    start([])
    expect entrant_at(bracket(), "champion") == "Crows (3)"
    expect refusal(undo_forfeit(3)) == "409 later_match_has_result"
    expect commissioner().delete("/games/{last}").status() == 200
    expect bracket().json_at("champion") == "null" and sides_of(4) == "Emus (5) and Crows (3)"
  })
}
