// Helpers for the tests that run the real server beside an empty database.
import json
import keys { FakeKeys }
import server/db { Schema }
import server/scenarios { Reply, TestClient, anonymous, as_user }
import server/test_db
import ./database
import ./main

const commissioner_token: Str = "the commissioner's token for tests"

// The test database accepts any client, so its password is empty.
pub fn fake_keys() -> FakeKeys {
  FakeKeys.with_keys([("DATABASE_URL", "".bytes), ("COMMISSIONER_TOKEN", commissioner_token.bytes)])
}

pub fn with_server(scene: fn()) { test_db.run(main.main, database.Migrations.steps, scene) }

pub fn with_token(name: Str, token: Str) -> TestClient {
  as_user(name).with_header("authorization", "Bearer {token}")
}

pub fn commissioner() -> TestClient { with_token("commissioner", commissioner_token) }

pub fn post_team(name: Str) -> Reply {
  commissioner().post("/teams", json.object().put("name", name).finish())
}

// A team, and the client that sends its captain's requests.
pub type Club { pub readonly id: Int, pub readonly captain: TestClient }

// Gives the team a new captain, whose token ends the last one.
pub fn appoint_captain(team_id: Int, name: Str) -> Club {
  issued = commissioner().post("/teams/{team_id}/token", "")
  expect issued.status() == 201
  Club { id: team_id, captain: with_token(name, issued.text_at("token")) }
}

pub fn add_club(name: Str) -> Club { appoint_captain(post_team(name).int_at("id"), name) }

// A team that isn't in the league.
pub fn unknown_club(id: Int = 99) -> Club { Club { id, captain: anonymous() } }

// Someone else sends this team's requests, with their own token or none.
pub fn Club.sent_by(self, client: TestClient) -> Club { Club { id: @id, captain: client } }

pub fn Club.with_key(self, idempotency_key: Str) -> Club {
  @sent_by(@captain.with_header("idempotency-key", idempotency_key))
}

// Adds the Owls, Bats, Crows and Doves, in that order.
pub fn add_four_clubs() -> (Club, Club, Club, Club) {
  (add_club("Owls"), add_club("Bats"), add_club("Crows"), add_club("Doves"))
}

pub fn rename(team_id: Int, name: Str, by: TestClient = commissioner()) -> Reply {
  by.put("/teams/{team_id}", json.object().put("name", name).finish())
}

pub fn Club.report(
  self,
  ours: Int,
  opponent: Club,
  theirs: Int,
  on: Str = "2027-02-06",
  number: Int = 1,
  match_number: Int? = none,
) -> Reply {
  var body =
    json.object().put("played_on", on).put("number", number).put("opponent_id", opponent.id)
  if match_number is some(given) { body = body.put("match", given) }
  @captain.post("/games", body.put("our_runs", ours).put("their_runs", theirs).finish())
}

pub fn Club.confirm(self, game_id: Int) -> Reply { @captain.post("/games/{game_id}/confirm", "") }

pub fn Club.dispute(self, game_id: Int, reason: Str = "Wrong score") -> Reply {
  @captain.post("/games/{game_id}/dispute", json.object().put("reason", reason).finish())
}

// Reports a score and confirms it, and returns the game's id.
pub fn Club.play(
  self,
  ours: Int,
  opponent: Club,
  theirs: Int,
  on: Str = "2027-02-06",
  number: Int = 1,
) -> Int {
  id = @report(ours, opponent, theirs, on, number).int_at("id")
  expect opponent.confirm(id).status() == 200
  id
}

// `filter` is a query string, such as "is_confirmed=true".
pub fn count_games(filter: Str = "") -> Int {
  anonymous().get("/games?{filter}").int_at("items.size")
}

// Reads one field of each placing in /seeds, from the top seed down.
pub fn from_seeds<T: Owned>(field: fn(Reply, Str) -> T) -> List<T> {
  seeds = anonymous().get("/seeds")
  List.filled_by(seeds.int_at("seeds.size"), at => field(seeds, "seeds.{at}"))
}

pub fn seeded_names() -> List<Text> {
  from_seeds((seeds, placing) => seeds.text_at("{placing}.team.name"))
}

pub fn seeded_ids() -> List<Int> {
  from_seeds((seeds, placing) => seeds.int_at("{placing}.team.id"))
}

pub fn set_cap(cap: Int) -> Reply {
  commissioner().put("/league", json.object().put("cap", cap).finish())
}

// Adds up to six teams, in order of seed. Each has beaten the next 7-3.
pub fn add_ladder(size: Size, on: Str = "2027-02-06") -> List<Club> {
  clubs = ["Owls", "Bats", "Crows", "Doves", "Emus", "Foxes"][..size].map(name => add_club(name))
  for at in 1..size { _ = clubs[at - 1].play(7, clubs[at], 3, on) }
  clubs
}

pub fn start_playoffs(teams: Int, leave_out_waiting: Bool = false) -> Reply {
  plan = json.object().put("teams", teams)
  commissioner().post(
    "/playoffs",
    (if leave_out_waiting { plan.put("leave_out_waiting", true) } else { plan }).finish(),
  )
}

pub fn bracket() -> Reply { anonymous().get("/playoffs") }

pub fn Club.report_match(
  self,
  match_number: Int,
  ours: Int,
  opponent: Club,
  theirs: Int,
  on: Str = "2027-02-20",
  number: Int = 1,
) -> Reply {
  @report(ours, opponent, theirs, on, number, match_number)
}

// Reports a match as won 5-1 and confirms it, and returns the game's id.
pub fn Club.win_match(self, match_number: Int, opponent: Club) -> Int {
  id = @report_match(match_number, 5, opponent, 1).int_at("id")
  expect opponent.confirm(id).status() == 200
  id
}

// Returns a side, a winner or the like as in "Emus (5)", or "null".
pub fn entrant_at(shown: Reply, path: Str) -> Text {
  if shown.json_at(path) == "null" { return "null" }
  name = shown.text_at("{path}.team.name")
  "{name} ({shown.int_at("{path}.seed")})"
}

pub fn sides_of(number: Int) -> Text {
  shown = bracket()
  [0, 1].map(side => entrant_at(shown, "matches.{number - 1}.sides.{side}")).join(" and ")
}

pub fn refusal(reply: Reply) -> Text { "{reply.status()} {reply.text_at("code")}" }

pub fn forfeit(number: Int, absent_id: Int) -> Reply {
  body = json.object().put("team_id", absent_id).finish()
  commissioner().post("/playoffs/matches/{number}/forfeit", body)
}

pub fn undo_forfeit(number: Int) -> Reply {
  commissioner().delete("/playoffs/matches/{number}/forfeit")
}

// The Bats and Crows play match 1, and its winner plays the Owls in match 2.
pub fn start_with_three() -> (Club, Club, Club) {
  clubs = add_ladder(3)
  expect start_playoffs(3).status() == 201
  (clubs[0], clubs[1], clubs[2])
}
