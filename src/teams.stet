// The commissioner keeps the list of teams, and hands each captain a token.
import error
import json { Json }
import sql { Row }
import unicode
import server/auth
import server/db { Tx }
import server/http { Anyone, Created }
import server/row
import server/row_ids { Id }
import server/verbs { Verbs }
import ./access { Commissioner, Teams }
import ./league
import ./texts

pub fn add_routes(edit router: http.Router<access.Login>) {
  router.query("GET /teams", list_teams)
  router.change("POST /teams", add_team)
  router.change("PUT /teams/:id", rename_team)
  router.change("DELETE /teams/:id", remove_team)

  // A token is never stored, so a retry can't be sent the same one. It gets a new one.
  router.change("POST /teams/:id/token", replace_token, key: :ignored)
}

// Seeding takes time in proportion to the cube of the number of teams.
pub const max_teams = 128

pub data Team is Json, Row { id: Id<Teams>, name: Text }

// A team as it's stored, with the key that names are compared by.
pub data Entry is Row { team: Team, name_key: Text }

pub fn entries(edit tx: Tx) -> List<Entry> {
  tx.all<Entry>("select id, name, name_key from {access.teams()}")
}

pub fn name_of(edit tx: Tx, id: Int) -> Text {
  row.required(tx.one<Text>("select name from {access.teams()} where id = {id}"))
}

// The order doesn't depend on when each team was added. The database could sort them, but then
// nothing could be proved of it.
pub fn in_name_order(listed: [Entry]) -> List<Entry> {
  claim is_permutation(result, listed)
  claim every second in 0..result.size, first in 0..second {
    result[first].name_key <= result[second].name_key
  }

  listed.sorted_by(entry => entry.name_key[..])
}

data TeamList is Json { items: List<Team> }

fn list_teams(_: Anyone, edit tx: Tx) -> TeamList {
  TeamList { items: in_name_order(entries(edit tx)).map(entry => entry.team) }
}

type Name = Text where texts.is_printable(it, 60), "must be 1 to 60 printable characters"

data Naming is Json { name: Name }

fn name_taken() -> error.Error {
  error.conflict("Another team has that name.", code: "name_taken")
}

fn add_team(commissioner: Commissioner, edit tx: Tx, new: Naming) -> Created<Team> {
  league.require_open(edit tx)
  teams = access.teams_to_manage(commissioner)
  if row.required(tx.one<Int>("select count(*) from {teams}")) >= max_teams {
    fail error.conflict("The league is full.", code: "league_full")
  }

  Created(
    tx.execute_one<Team>("""
      insert into {teams} (name, name_key)
      values ({unicode.trim(new.name)}, {unicode.name_key(new.name)})
      on conflict (name_key) do nothing returning id, name
      """)
      else fail name_taken()
  )
}

// This works in a closed season too, whose seeds no longer depend on the names.
fn rename_team(commissioner: Commissioner, edit tx: Tx, id: Int, new: Naming) -> Team {
  (teams, key) = (access.teams_to_manage(commissioner), unicode.name_key(new.name))
  _ = error.found(tx.one<Int>("select id from {teams} where id = {id}"))
  if tx.one<Int>("select id from {teams} where name_key = {key} and id <> {id}") is not none {
    fail name_taken()
  }

  row.required(tx.execute_one<Team>("""
    update {teams} set name = {unicode.trim(new.name)}, name_key = {key}
    where id = {id} returning id, name
    """))
}

fn remove_team(commissioner: Commissioner, edit tx: Tx, id: Int) {
  league.require_open(edit tx)
  if tx.one<Int>("select id from {access.games()} where {id} in (reporter_id, opponent_id) limit 1")
      is not none {
    fail error.conflict("Remove the team's games first.", code: "has_games")
  }

  tx.must_change("delete from {access.teams_to_manage(commissioner)} where id = {id}")
}

// The team's last token stops working.
fn replace_token(commissioner: Commissioner, edit tx: Tx, id: Int) -> http.Response {
  (teams, token) = (access.teams_to_manage(commissioner), auth.new_token())
  tx.must_change("update {teams} set token_hash = {token.hash} where id = {id}")
  http.json_with_token(201, "token", token)
}
