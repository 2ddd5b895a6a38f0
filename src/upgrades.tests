// Today's program starts on the tables and rows that an earlier release left.
import keys
import sql
import server/db { Schema }
import server/scenarios { anonymous }
import server/test_db
import ./database
import ./main
import ./scenes {
  bracket, count_games, entrant_at, forfeit, refusal, rename, seeded_ids, seeded_names, sides_of,
  start_playoffs,
}

with scenarios
with keys.Keys, keys.KeyChecks = scenes.fake_keys()

// Each release had this many of the migrations' steps. The comment names the last of them.
table Release | step_count: Size {
  first       | 7   // create_league
  playoffs    | 40  // forfeited_match_has_no_score
  renaming    | 41  // the drop of team_is_renamed_while_open
}

fn upgrade_from(release: Release, rows: [Sql], scene: fn()) {
  test_db.run(main.main, database.Migrations.steps[..release.step_count], inserts: rows, scene)
}

const first_release_rows: [Sql] = [
  "insert into team (name, name_key) values ('Owls', 'owls'), ('Bats', 'bats')",
  """
    insert into game (played_on, number, reporter_id, reporter_runs, opponent_id, opponent_runs)
    values ('2027-02-06', 1, 1, 7, 2, 3), ('2027-02-06', 2, 2, 9, 1, 0)
    """,
  "update game set is_confirmed = true where number = 1",
]

test "scores that the first release stored count just as they did" {
  upgrade_from(:first, first_release_rows, () => {
    expect count_games() == 2 and count_games("is_confirmed=true") == 1
    expect test_db.rows("select id from game where confirmed_by = opponent_id").size == 1
    expect seeded_names() == ["Owls", "Bats"]
    expect anonymous().get("/seeds").json_at("is_final") == "false"
    for id in [1, 2] {
      game = anonymous().get("/games/{id}")
      expect game.json_at("dispute") == "null" and game.json_at("match") == "null"
    }
  })
}

const closed_league_rows: [Sql] = [
  "insert into team (name, name_key) values ('Owls', 'owls'), ('Bats', 'bats'), ('Crows', 'crows')",
  "insert into final_seed values (1, 2, true), (2, 3, true), (3, 1, false)",
]

test "a season that was closed before teams could be renamed keeps its seeds" {
  upgrade_from(:playoffs, closed_league_rows, () => {
    expect rename(1, "Aces").status() == 200 and rename(2, "Zebras").status() == 200
    expect seeded_ids() == [2, 3, 1] and sides_of(1) == "Zebras (1) and Crows (2)"
  })
}

// The Owls beat the Bats, who were left out for the Crows.
const unfair_bracket_rows: [Sql] = [
  "insert into team (name, name_key) values ('Owls', 'owls'), ('Bats', 'bats'), ('Crows', 'crows')",
  """
    insert into game (played_on, number, reporter_id, reporter_runs, opponent_id, opponent_runs)
    values ('2027-02-06', 1, 1, 7, 2, 3)
    """,
  "update game set is_confirmed = true, confirmed_by = opponent_id",
  "insert into final_seed values (1, 1, true), (2, 3, true), (3, 2, false)",
]

test "a bracket that an older release drew stands, even if a team in it hasn't played" {
  upgrade_from(:renaming, unfair_bracket_rows, () => {
    expect sides_of(1) == "Owls (1) and Crows (2)"
    expect refusal(start_playoffs(2)) == "409 season_closed"
    expect forfeit(1, absent_id: 1).status() == 200
    expect entrant_at(bracket(), "champion") == "Crows (2)"
  })
}
