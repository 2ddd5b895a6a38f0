// The database's own rules, tried with statements that no route would send.
import error
import keys
import sql
import server/scenarios { anonymous }
import server/test_db
import ./scenes {
  add_club, add_ladder, commissioner, start_playoffs, start_with_three, with_server,
}

with scenarios
with keys.Keys, keys.KeyChecks = scenes.fake_keys()

// Team 1 reports that it scored 5 runs, on a day when no scene has a game.
fn insert_game(
  id: Int? = none,
  number: Int = 1,
  opponent_id: Int = 2,
  opponent_runs: Int = 0,
  confirmed_by: Int? = none,
  dispute: Text? = none,
  match_number: Int? = none,
) -> sql.Statement {
  """
    insert into game
      (id, played_on, number, reporter_id, reporter_runs, opponent_id, opponent_runs,
       is_confirmed, confirmed_by, dispute, match_number)
    values (
      coalesce({id}, nextval('game_id_seq')), '2027-02-07', {number}, 1, 5, {opponent_id},
      {opponent_runs}, {confirmed_by is not none}, {confirmed_by}, {dispute}, {match_number})
    """
}

// ## Scores

test "the database itself refuses to change a score, or to start it confirmed" {
  with_server(() => {
    _ = add_club("Owls").play(7, add_club("Bats"), 3)
    with db.Pool = db.new_pool(), db.Db = test_db.of_scene() {
      expect db.execute("update game set is_confirmed = true") == 1
      expect db.execute("update game set opponent_runs = 8") fails error.Error { .. }
      expect db.execute(
        "update game set is_confirmed = false, confirmed_by = null"
      ) fails error.Error { .. }
      expect db.execute(insert_game(confirmed_by: 2)) fails error.Error { .. }
      expect db.execute(insert_game()) == 1
    }
  })
}

test "the database itself refuses to change a score that's waiting, disputed or not" {
  with_server(() => {
    _ = add_club("Owls").report(7, add_club("Bats"), 3)
    crows = add_club("Crows")
    with db.Pool = db.new_pool(), db.Db = test_db.of_scene() {
      if each(false, true) { expect db.execute("update game set dispute = 'No'") == 1 }
      expect db.execute("update game set played_on = '2027-02-07'") fails error.Error { .. }
      expect db.execute("update game set number = 2") fails error.Error { .. }
      expect db.execute("update game set reporter_id = {crows.id}") fails error.Error { .. }
      expect db.execute("update game set opponent_id = {crows.id}") fails error.Error { .. }
      expect db.execute("update game set reporter_runs = 5") fails error.Error { .. }
      expect db.execute("update game set opponent_runs = 5") fails error.Error { .. }
      expect db.execute("update game set match_number = 1") fails error.Error { .. }
    }
  })
}

test "the database itself takes a confirmation only from the opponent" {
  with_server(() => {
    (owls, bats, crows) = (add_club("Owls"), add_club("Bats"), add_club("Crows"))
    _ = owls.report(7, bats, 3)
    with db.Pool = db.new_pool(), db.Db = test_db.of_scene() {
      expect db.execute("update game set is_confirmed = true") fails error.Error { .. }
      for id in [owls.id, crows.id] {
        expect db.execute(
          "update game set is_confirmed = true, confirmed_by = {id}"
        ) fails error.Error { .. }
      }

      expect db.execute("update game set is_confirmed = true, confirmed_by = {bats.id}") == 1
    }
  })
}

test "the database itself keeps a confirmed score, unless it's annulled" {
  with_server(() => {
    (owls, bats) = (add_club("Owls"), add_club("Bats"))
    (kept, annulled) = (owls.play(7, bats, 3), owls.play(2, bats, 1, number: 2))
    _ = owls.report(5, bats, 4, number: 3)
    expect commissioner().delete("/games/{annulled}").status() == 200
    with db.Pool = db.new_pool(), db.Db = test_db.of_scene() {
      expect db.execute("delete from game where id = {kept}") fails error.Error { .. }
      expect db.execute("insert into annulment (game_id) values ({kept})") fails error.Error { .. }
      expect db.execute("update game set id = {annulled} where id = {kept}") fails error.Error {
        ..,
      }

      expect db.execute("delete from game where not is_confirmed") == 1
    }

    expect anonymous().get("/games/{kept}").json_at("is_confirmed") == "true"
  })
}

test "the database itself lets no annulment lie in wait for a later game" {
  with_server(() => {
    _ = [add_club("Owls"), add_club("Bats")]
    with db.Pool = db.new_pool(), db.Db = test_db.of_scene() {
      expect db.execute("insert into annulment (game_id) values (1)") == 1
      expect db.execute(insert_game(id: 1)) fails error.Error { .. }
      expect db.execute(insert_game(id: 2)) == 1
    }
  })
}

fn swap_game(id: Int, new_id: Int) {
  db.transaction(tx => {
    tx.execute("delete from game where id = {id}")
    tx.execute(insert_game(id: new_id))
  })
}

test "the database itself refuses to swap a score for another under the same id" {
  with_server(() => {
    id = add_club("Owls").report(7, add_club("Bats"), 3).int_at("id")
    with db.Pool = db.new_pool(), db.Db = test_db.of_scene() {
      expect swap_game(id, new_id: id) fails error.Error { .. }
      swap_game(id, new_id: id + 1)
    }
  })
}

// ## Disputes

test "the database itself lets no score be both confirmed and disputed" {
  with_server(() => {
    _ = add_club("Owls").report(7, add_club("Bats"), 3)
    with db.Pool = db.new_pool(), db.Db = test_db.of_scene() {
      expect db.execute("update game set dispute = 'No'") == 1
      expect db.execute("update game set is_confirmed = true, confirmed_by = 2") fails error.Error {
        ..,
      }

      expect db.execute("update game set is_confirmed = true, confirmed_by = 2, dispute = null")
        == 1
      expect db.execute("update game set dispute = 'No'") fails error.Error { .. }
      expect db.execute(
        "update game set is_confirmed = false, confirmed_by = null, dispute = 'No'"
      ) fails error.Error { .. }
    }
  })
}

test "the database itself refuses to drop a dispute, or to start a score disputed" {
  with_server(() => {
    _ = add_club("Owls").report(7, add_club("Bats"), 3)
    with db.Pool = db.new_pool(), db.Db = test_db.of_scene() {
      expect db.execute("update game set dispute = 'No'") == 1
      expect db.execute("update game set dispute = 'Still no'") == 1
      expect db.execute("update game set dispute = null") fails error.Error { .. }
      expect db.execute(insert_game(dispute: "No")) fails error.Error { .. }
      expect db.execute(insert_game()) == 1
    }
  })
}

// ## The closed season and its playoffs

fn season_changes() -> List<sql.Statement> {
  [
    "update league set cap = 3",
    "insert into team (name, name_key) values ('Aces', 'aces')",
    "delete from team where id = 4",
    insert_game(),
    "update game set is_confirmed = true, confirmed_by = opponent_id where id = 3",
    "delete from game where not is_confirmed",
  ]
}

test "the database itself refuses to change a closed season, or its field" {
  with_server(() => {
    clubs = add_ladder(3) + [add_club("Doves")]
    expect clubs[2].report(9, clubs[0], 0).int_at("id") == 3
    _ = start_playoffs(2, leave_out_waiting: true)
    with db.Pool = db.new_pool(), db.Db = test_db.of_scene() {
      for change in season_changes() { expect db.execute(change) fails error.Error { .. } }

      expect db.execute("update final_seed set seed = 9 where seed = 1") fails error.Error { .. }
      expect db.execute("delete from final_seed where seed = 1") fails error.Error { .. }

      expect db.execute("delete from final_seed") == 4
      for change in season_changes() { expect db.execute(change) == 1 }
    }
  })
}

test "the database itself gives a match one score, with no tie, and keeps its bracket" {
  with_server(() => {
    _ = add_ladder(2)
    with db.Pool = db.new_pool(), db.Db = test_db.of_scene() {
      expect db.execute(insert_game(match_number: 1)) fails error.Error { .. }
      _ = start_playoffs(2)
      expect db.execute(insert_game(opponent_runs: 5, match_number: 1)) fails error.Error { .. }
      expect db.execute(insert_game(match_number: 1)) == 1
      expect db.execute(insert_game(number: 2, match_number: 1)) fails error.Error { .. }
      expect db.execute("delete from final_seed") fails error.Error { .. }
    }
  })
}

test "the database itself lets no match have both a score and a forfeit" {
  with_server(() => {
    (_, bats, crows) = start_with_three()
    _ = crows.win_match(1, bats)
    with db.Pool = db.new_pool(), db.Db = test_db.of_scene() {
      expect db.execute("insert into forfeit values (1, 2, 3)") fails error.Error { .. }
      expect db.execute("insert into forfeit values (2, 1, 3)") == 1
      expect db.execute(insert_game(opponent_id: 3, match_number: 2)) fails error.Error { .. }
    }
  })
}
