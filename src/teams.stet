// The commissioner keeps the list of teams.
import error
import json { Json }
import sql { Row }
import unicode
import server/db { Tx }
import server/http { Created }
import server/row
import server/row_ids { Id }
import server/verbs { Verbs }
import ./access { Commissioner, Teams }

pub fn add_routes(edit router: http.Router<Text>) { router.change("POST /teams", add_team) }

// Seeding takes time in proportion to the cube of the number of teams.
const max_teams = 128

pub data Team is Json, Row { id: Id<Teams>, name: Text }

type Name = Text where is_name(it), "must be 1 to 60 printable characters"

fn is_name(text: Str) -> Bool {
  1 <= unicode.trim(text).char_count() <= 60
    and not text.char_list().any(c => c.is_unsafe_to_print())
}

data NewTeam is Json { name: Name }

fn add_team(commissioner: Commissioner, edit tx: Tx, new: NewTeam) -> Created<Team> {
  teams = access.teams_to_manage(commissioner)
  if row.required(tx.one<Int>("select count(*) from {teams}")) >= max_teams {
    fail error.conflict("The league is full.", code: "league_full")
  }

  Created(
    tx.execute_one<Team>("""
      insert into {teams} (name, name_key)
      values ({unicode.trim(new.name)}, {unicode.name_key(new.name)})
      on conflict (name_key) do nothing returning id, name
      """)
      else fail error.conflict("Another team has that name.", code: "name_taken")
  )
}
