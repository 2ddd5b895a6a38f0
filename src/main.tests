// These tests find each route by themselves, including any that's added later.
import json
import keys
import tasks
import server/access_test { Customer }
import server/request_search
import server/scenarios { anonymous }
import server/test_db
import ./scenes { add_club, appoint_captain, commissioner, with_server }

with scenarios
with keys.Keys, keys.KeyChecks = scenes.fake_keys()

const staff_routes: List<Text> = [
  "PUT /league",
  "POST /teams",
  "PUT /teams/:id",
  "DELETE /teams/:id",
  "POST /teams/:id/token",
  "POST /playoffs",
  "DELETE /playoffs",
  "POST /playoffs/matches/:number/forfeit",
  "DELETE /playoffs/matches/:number/forfeit",
]

// The season is open again afterward.
fn pass_through_playoffs() {
  _ = scenes.start_playoffs(2, leave_out_waiting: true)
  absent_id = scenes.bracket().int_at("matches.0.sides.0.team.id")
  _ = [scenes.forfeit(1, absent_id), scenes.undo_forfeit(1)]
  expect commissioner().delete("/playoffs").status() == 204
}

fn set_up_captain(name: Str) -> Customer {
  (club, rival, idle) = (add_club(name), add_club("{name} rival"), add_club("{name} idle"))
  _ = rival.play(7, club, 3)
  _ = club.play(2, idle, 1)
  _ = club.report(5, rival, 4, number: 2)
  _ = rival.report(6, club, 1, number: 3)
  _ = club.dispute(rival.report(9, club, 2, number: 4).int_at("id"))
  _ = rival.dispute(club.report(3, rival, 0, number: 5).int_at("id"))
  _ = rival.report(8, idle, 2)
  _ = scenes.set_cap(5)
  _ = commissioner().delete("/games/{idle.play(4, club, 0, number: 2)}")
  _ = commissioner().delete("/teams/{add_club("{name} mistake").id}")
  _ = scenes.rename(rival.id, "{name} sponsor")
  _ = anonymous().get("/teams/{club.id}/versus/{rival.id}")
  pass_through_playoffs()
  captain = [club.captain]
  score_columns = "id, played_on, number, reporter_id, reporter_runs, opponent_id, opponent_runs"
  Customer {
    people: captain,
    staff: [commissioner()],
    staff_only: staff_routes,
    never_changes: [
      (captain, "select * from league"),
      (captain, "select * from annulment"),
      (captain, "select id, name, token_hash::text from team"),
      (captain, "select * from game where is_confirmed and opponent_id <> {club.id}"),
      (captain, "select * from game where number = 1 and reporter_id = {rival.id}"),
      (captain, "select {score_columns} from game where reporter_id <> {club.id}"),
      (captain, "select * from game where {club.id} not in (reporter_id, opponent_id)"),
    ],
  }
}

// The league is published for anyone to read, so this is about what a captain can change.
test "no route lets a captain confirm their own score, erase a loss or act as commissioner" {
  set_time_limit(5m)
  access_test.run(
    with_server,
    set_up_captain,
    [
      :shared("/*"),
      :shared_reply("GET /teams"),
      :shared_reply("GET /teams/:id/versus/:other_id"),
      :shared_reply("GET /seeds"),
      :shared_reply("GET /makeups"),
    ],
    read_rows: test_db.rows,
  )
}

test "no request breaks a rule of the database, or gets a 500" (seed: request_search.Seed) {
  set_time_limit(5m)
  request_search.run(with_server, seed, set_up_captain)
}

// Eight teams that are seeded by name, so that each one's id is its seed. A score was left out.
fn with_playoffs(scene: fn()) {
  with_server(() => {
    clubs = List.filled_by(8, at => add_club("Team {at + 1}"))
    _ = [clubs[7].report(9, clubs[0], 0), clubs[6].report(9, clubs[1], 0)]
    _ = scenes.start_playoffs(8, leave_out_waiting: true)
    scene()
  })
}

// Each customer has the top seed of one half of the bracket, and is waiting on its semifinal's
// score.
fn set_up_semifinalist(name: Str) -> Customer {
  half = if name == access_test.names[0] { 0 } else { 1 }
  (club, rival) = (appoint_captain(1 + half, name), appoint_captain(4 - half, "{name} rival"))
  _ = club.win_match(1 + 2 * half, appoint_captain(8 - half, "{name} loser"))
  _ = [scenes.forfeit(2 + 2 * half, rival.id), scenes.undo_forfeit(2 + 2 * half)]
  _ = scenes.forfeit(2 + 2 * half, absent_id: 5 + half)
  _ = rival.captain.delete("/games/{rival.report_match(5 + half, 9, club, 0).int_at("id")}")
  _ = club.dispute(rival.report_match(5 + half, 6, club, 5).int_at("id"))
  _ = scenes.rename(rival.id, "Sponsored {rival.id}")
  _ = anonymous().get("/teams/{club.id}/versus/{rival.id}")
  captain = [club.captain]
  Customer {
    people: captain,
    staff: [commissioner()],
    staff_only: staff_routes,
    never_changes: [
      (captain, "select id, name from team"),
      (captain, "select * from final_seed"),
      (captain, "select * from forfeit"),
      (captain, "select * from game where (match_number is null or match_number < 5)"),
      (
        captain,
        "select id, match_number, reporter_runs, opponent_runs from game where reporter_id <> {club.id}",
      ),
      (captain, "select * from game where {club.id} not in (reporter_id, opponent_id)"),
    ],
  }
}

test "no route lets a captain change a closed season, the field, a forfeit or another's match" {
  set_time_limit(5m)
  access_test.run(
    with_playoffs,
    set_up_semifinalist,
    [
      :shared("/*"),

      // These only work in an open season, as the first test has.
      :untested("PUT /league"),
      :untested("POST /teams"),
      :untested("DELETE /teams/:id"),
      :untested("POST /playoffs"),
      :untested("DELETE /playoffs"),
    ],
    read_rows: test_db.rows,
  )
}

fn captains_routes() -> List<(Text, Text)> {
  scenarios.served_routes()
    .filter(((method, pattern)) => method != "GET" and not staff_routes.has("{method} {pattern}"))
}

test "every route of a captain's answers an oversized body with 413" {
  with_server(() => {
    (owls, bats) = (add_club("Owls"), add_club("Bats"))
    id = owls.report(7, bats, 3).int_at("id")
    essay = json.object().put("reason", "x".repeat(5000)).finish()
    for (method, pattern) in captains_routes() {
      path = scenarios.fill_in_path(pattern, ["{id}"])[0]
      expect bats.captain.call(method, path, essay).status() == 413
    }
  })
}

// Ways in which the Bats might give their score against the Owls.
const score_bodies: List<(Text, scenarios.BodyType)> = [
  (`{"our_runs":OURS,"their_runs":THEIRS}`, :json),
  (`{"opponent_id":1,"played_on":"2027-02-06","our_runs":OURS,"their_runs":THEIRS}`, :json),
  (`{"opponent_runs":OURS,"reporter_runs":THEIRS}`, :json),
  (`{"reason":"It was THEIRS-OURS"}`, :json),
  ("[OURS,THEIRS]", :json),
  ("our_runs=OURS&their_runs=THEIRS", :form),
  ("Owls THEIRS, Bats OURS", :text),
]

test "no route confirms a score other than the one that a request gives" {
  (ours, theirs) = (each(3, 5, 7), each(3, 5, 7))
  with_server(() => {
    (owls, bats) = (add_club("Owls"), add_club("Bats"))
    for (method, pattern) in captains_routes() {
      for (template, body_type) in score_bodies {
        id = owls.report(7, bats, 3).int_at("id")
        body = template.replace("OURS", "{ours}").replace("THEIRS", "{theirs}")
        _ = bats.captain.call(method, scenarios.fill_in_path(pattern, ["{id}"])[0], body, body_type)
        if anonymous().get("/games/{id}").json_at("is_confirmed") == "true" {
          expect (ours, theirs) == (3, 7)
        }

        _ = commissioner().delete("/games/{id}")
      }
    }
  })
}

type Ending = token_replaced | team_removed

test "no route acts for a captain whose token ends while the request is arriving" {
  set_time_limit(5m)
  ending = each(Ending.all)
  with_server(() => {
    owls = add_club("Owls")
    for at, (method, pattern) in captains_routes() {
      leaver = add_club("Leaver {at}")
      opponent = if ending is :team_removed { add_club("Stayer {at}") } else { copy leaver }
      game_id = owls.report(7, opponent, 3).int_at("id")
      path = scenarios.fill_in_path(pattern, ["{game_id}"])[0]
      same_score = `{"opponent_id":1,"played_on":"2027-02-06","our_runs":3,"their_runs":7}`
      games_before = test_db.rows("select * from game order by id")

      (late, _) = tasks.all(
        () => leaver.captain.with_slow_body(1s).call(method, path, same_score),
        () => {
          scenarios.wait(500ms)
          match ending {
            :token_replaced => commissioner().post("/teams/{leaver.id}/token", "")
            :team_removed => commissioner().delete("/teams/{leaver.id}")
          }
        },
      )

      expect late.status() == 401
      expect test_db.rows("select * from game order by id") == games_before
    }
  })
}

test "a captain's routes share 1,000 writes an hour, which nobody else can use up" {
  set_time_limit(5m)
  with_server(() => {
    (owls, bats) = (add_club("Owls"), add_club("Bats"))
    writes = captains_routes().map(
      ((method, pattern)) => owls.captain.new_request(
        method,
        scenarios.fill_in_path(pattern, ["99"])[0],
        "\{}",
      )
    )
    for n in 0..1000 { expect writes[n % writes.size].send().status() != 429 }
    for write in writes { expect write.send().status() == 429 }

    expect owls.captain.get("/seeds").status() == 200
    id = bats.report(7, owls, 3).int_at("id")
    scenarios.wait(50m)
    expect owls.confirm(id).status() == 429
    scenarios.wait(20m)
    expect owls.confirm(id).status() == 200
  })
}
