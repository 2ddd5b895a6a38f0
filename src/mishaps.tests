// One league meets each way of losing a game or a playoff place unawares, and is told of it.
import keys
import server/scenarios { Reply, anonymous }
import ./scenes {
  Club, add_club, bracket, commissioner, count_games, entrant_at, refusal, seeded_names, sides_of,
  start_playoffs, with_server,
}

with scenarios
with keys.Keys, keys.KeyChecks = scenes.fake_keys()

const advice: Str = "If this is another game on that day, give it another number."

fn is_already_reported(reply: Reply, ending: Str) -> Bool {
  refusal(reply) == "409 already_reported" and reply.text_at("error").ends_with(ending)
}

fn drop_bracket() { expect commissioner().delete("/playoffs").status() == 204 }

fn confirm_with_another_score(owls: Club, bats: Club) {
  expect owls.report(7, bats, 3, "2026-06-06").int_at("id") == 1
  theirs = `{"our_runs": 5, "their_runs": 7}`
  for body in [theirs, `{"reason": "We had 5 runs"}`, "nonsense"] {
    expect bats.captain.post("/games/1/confirm", body).status() == 400
    game = anonymous().get("/games/1")
    expect game.json_at("is_confirmed") == "false" and game.json_at("dispute") == "null"
  }

  expect bats.captain.post("/games/99/confirm", theirs).status() == 400
  for body in [`{}`, ""] {
    confirmed = bats.captain.post("/games/1/confirm", body)
    expect confirmed.status() == 200 and confirmed.json_at("is_confirmed") == "true"
  }
}

// Returns the second game's id.
fn report_a_doubleheader(owls: Club, bats: Club) -> Int {
  day = "2026-06-06"
  for refused in [bats.report(3, owls, 7, day), owls.report(7, bats, 3, day)] {
    expect refusal(refused) == "409 already_reported"
    expect refused.text_at("error")
      == "That game has already been reported, as game 1: Owls 7, Bats 3. {advice}"
  }

  expect count_games() == 1
  second = bats.report(3, owls, 7, day, number: 2)
  expect second.status() == 201 and second.json_at("is_confirmed") == "false"
  expect is_already_reported(bats.report(3, owls, 7, day, number: 2), "Bats 3, Owls 7.")

  retrying = owls.with_key("k")
  agreed = retrying.report(7, bats, 3, day, number: 2)
  expect agreed.status() == 201 and agreed.json_at("is_confirmed") == "true"
  repeated = retrying.report(7, bats, 3, day, number: 2)
  expect repeated.status() == 201 and repeated.body == agreed.body
  expect refusal(owls.report(7, bats, 3, day, number: 2)) == "409 already_reported"
  expect count_games() == 2
  second.int_at("id")
}

fn remove_two_scores(second: Int, owls: Club, crows: Club) {
  removed = commissioner().delete("/games/{second}")
  expect removed.status() == 200
  expect removed.body.ends_with(
    `"played_on":"2026-06-06","number":2,"reporter_id":2,"reporter_runs":3,"opponent_id":1,"opponent_runs":7,"is_confirmed":true,"dispute":null,"match":null}`
  )
  expect anonymous().get("/games/{second}").status() == 404
  expect commissioner().delete("/games/{second}").status() == 404

  rout = crows.report(9, owls, 0, "2026-06-13").int_at("id")
  _ = owls.dispute(rout, "We never met")
  withdrawn = crows.captain.delete("/games/{rout}")
  expect withdrawn.status() == 200 and withdrawn.json_at("is_confirmed") == "false"
  expect withdrawn.text_at("dispute") == "We never met"
}

fn start_with_an_idle_team(bats: Club, crows: Club, doves: Club, zebras: Club) {
  _ = [bats.play(7, crows, 3, "2026-06-06"), crows.play(7, doves, 3, "2026-06-06")]
  expect seeded_names() == ["Owls", "Bats", "Zebras", "Crows", "Doves"]
  for size in [3, 4] {
    refused = start_playoffs(size)
    expect refusal(refused) == "409 team_has_not_played" and refused.contains("Zebras")
    expect anonymous().get("/seeds").json_at("is_final") == "false"
  }

  for size in [2, 5] {
    expect start_playoffs(size).status() == 201
    drop_bracket()
  }

  tie = zebras.report(5, doves, 5, "2026-06-13").int_at("id")
  expect refusal(start_playoffs(4)) == "409 scores_waiting"
  expect refusal(start_playoffs(4, leave_out_waiting: true)) == "409 team_has_not_played"
  _ = doves.confirm(tie)
  expect start_playoffs(4).status() == 201 and sides_of(2) == "Bats (2) and Zebras (3)"
  drop_bracket()
  expect commissioner().delete("/games/{tie}").status() == 200
  expect commissioner().delete("/teams/{zebras.id}").status() == 204
}

fn report_a_blocked_match(owls: Club, doves: Club) {
  day = "2026-08-01"
  _ = owls.report(7, doves, 3, day)
  expect start_playoffs(4, leave_out_waiting: true).status() == 201
  expect sides_of(1) == "Owls (1) and Doves (4)"
  expect is_already_reported(owls.report_match(1, 7, doves, 3, day), "Owls 7, Doves 3. {advice}")
  expect owls.report_match(1, 7, doves, 3, day, number: 2).status() == 201

  agreed = doves.report_match(1, 3, owls, 7, day)
  expect agreed.status() == 201 and agreed.json_at("is_confirmed") == "true"
  expect entrant_at(bracket(), "matches.0.winner") == "Owls (1)"
  expect is_already_reported(doves.report_match(1, 3, owls, 7, day), "Owls 7, Doves 3.")

  removed = commissioner().delete("/games/{agreed.int_at("id")}")
  expect removed.status() == 200 and removed.json_at("is_confirmed") == "true"
  expect removed.int_at("match") == 1 and removed.int_at("number") == 2
  expect bracket().json_at("matches.0.winner") == "null"
}

test "a league is told of each mishap, from its first confirmation to its first match" {
  with_server(() => {
    [owls, bats, crows, doves, zebras] = ["Owls", "Bats", "Crows", "Doves", "Zebras"].map(
      name => add_club(name)
    ) else panic("there are five")
    confirm_with_another_score(owls, bats)
    remove_two_scores(report_a_doubleheader(owls, bats), owls, crows)
    start_with_an_idle_team(bats, crows, doves, zebras)
    report_a_blocked_match(owls, doves)
  })
}
