import keys
import tasks
import server/scenarios { anonymous }
import ./scenes { Club, add_club, commissioner, with_server }

with scenarios
with keys.Keys, keys.KeyChecks = scenes.fake_keys()

fn count_games(filter: Str = "") -> Int { anonymous().get("/games?{filter}").int_at("items.size") }

test "a captain's report is public, and starts unconfirmed" {
  with_server(() => {
    (owls, bats, crows) = (add_club("Owls"), add_club("Bats"), add_club("Crows"))
    id = owls.report(7, bats, 3).int_at("id")
    shown = anonymous().get("/games/{id}")
    expect shown.int_at("reporter_id") == owls.id and shown.int_at("reporter_runs") == 7
    expect shown.int_at("opponent_id") == bats.id and shown.int_at("opponent_runs") == 3
    expect count_games("is_confirmed=false") == 1 and count_games("is_confirmed=true") == 0
    expect count_games("team_id={bats.id}") == 1 and count_games("team_id={crows.id}") == 0
    expect commissioner().delete("/teams/{bats.id}").text_at("code") == "has_games"
  })
}

test "a report needs a captain, another team, a real day and whole runs" {
  with_server(() => {
    (owls, bats) = (add_club("Owls"), add_club("Bats"))
    expect Club { id: owls.id, captain: commissioner() }.report(1, bats, 0).status() == 403
    expect Club { id: owls.id, captain: anonymous() }.report(1, bats, 0).status() == 401
    expect owls.report(1, owls, 0).text_at("code") == "same_team"
    expect owls.report(1, Club { id: 99, captain: anonymous() }, 0).text_at("code")
      == "no_such_team"
    for day in ["2027-02-30", "0000-01-01"] { expect owls.report(1, bats, 0, day).status() == 400 }
    for runs in ["-1", "2.5", "1000"] {
      body = `{"opponent_id":2,"played_on":"2027-02-06","our_runs":RUNS,"their_runs":0}`
      expect owls.captain.post("/games", body.replace("RUNS", runs)).text_at("field") == "our_runs"
    }

    expect count_games() == 0
  })
}

test "a game is reported once, but a doubleheader is two games" {
  with_server(() => {
    (owls, bats) = (add_club("Owls"), add_club("Bats"))
    expect owls.report(7, bats, 3).status() == 201
    expect owls.report(7, bats, 3).text_at("code") == "already_reported"
    expect bats.report(4, owls, 7).text_at("code") == "already_reported"
    expect bats.report(4, owls, 7, number: 2).status() == 201
    expect count_games() == 2
  })
}

test "when both captains claim the win at once, one report is kept" {
  with_server(() => {
    clubs = [add_club("Owls"), add_club("Bats")]
    statuses = tasks.map_index(2, at => clubs[at].report(5, clubs[1 - at], 4).status())
    expect statuses.sorted() == [201, 409]
    expect count_games() == 1 and count_games("is_confirmed=true") == 0
  })
}

test "a team that has used up its reports doesn't hold back another" {
  with_server(() => {
    (owls, bats) = (add_club("Owls"), add_club("Bats"))
    for n in 0..max_reports {
      expect owls.report(1, bats, 0, "{1700 + n}-06-01").status() == 201
    }

    expect owls.report(1, bats, 0).text_at("code") == "too_many_games"
    expect bats.report(0, owls, 1).status() == 201
  })
}
