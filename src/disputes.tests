// A captain may object to the other side's score, but only in the open.
import error
import keys
import server/db
import server/scenarios
import server/test_db
import ./scenes { add_club, with_server }

with scenarios
with keys.Keys, keys.KeyChecks = scenes.fake_keys()

test "the database itself lets no score be both confirmed and disputed" {
  with_server(() => {
    _ = add_club("Owls").report(7, add_club("Bats"), 3)
    with db.Pool = db.new_pool(), db.Db = test_db.of_scene() {
      expect db.execute("update game set dispute = 'No'") == 1
      expect db.execute("update game set is_confirmed = true, confirmed_by = 2") fails error.Error {
        ..,
      }

      expect db.execute("update game set is_confirmed = true, confirmed_by = 2, dispute = null")
        == 1
      expect db.execute("update game set dispute = 'No'") fails error.Error { .. }
      expect db.execute(
        "update game set is_confirmed = false, confirmed_by = null, dispute = 'No'"
      ) fails error.Error { .. }
    }
  })
}

test "the database itself refuses to change a score that's waiting, disputed or not" {
  with_server(() => {
    _ = add_club("Owls").report(7, add_club("Bats"), 3)
    crows = add_club("Crows")
    with db.Pool = db.new_pool(), db.Db = test_db.of_scene() {
      if each(false, true) { expect db.execute("update game set dispute = 'No'") == 1 }
      expect db.execute("update game set played_on = '2027-02-07'") fails error.Error { .. }
      expect db.execute("update game set number = 2") fails error.Error { .. }
      expect db.execute("update game set reporter_id = {crows.id}") fails error.Error { .. }
      expect db.execute("update game set opponent_id = {crows.id}") fails error.Error { .. }
      expect db.execute("update game set reporter_runs = 5") fails error.Error { .. }
      expect db.execute("update game set opponent_runs = 5") fails error.Error { .. }
    }
  })
}

test "the database itself refuses to drop a dispute, or to start a score disputed" {
  with_server(() => {
    _ = add_club("Owls").report(7, add_club("Bats"), 3)
    with db.Pool = db.new_pool(), db.Db = test_db.of_scene() {
      expect db.execute("update game set dispute = 'No'") == 1
      expect db.execute("update game set dispute = 'Still no'") == 1
      expect db.execute("update game set dispute = null") fails error.Error { .. }
      expect db.execute("""
        insert into game
          (played_on, number, reporter_id, reporter_runs, opponent_id, opponent_runs, dispute)
        values ('2027-02-07', 1, 1, 5, 2, 0, 'No')
        """) fails error.Error { .. }
    }
  })
}
