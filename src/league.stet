// The commissioner sets the cap. Scores are stored in full, so it applies to past games too.
import error
import json { Json }
import server/db { Tx }
import server/http { Anyone }
import server/row
import server/verbs { Verbs }
import ./access { Commissioner }
import ./season { Cap }

pub fn add_routes(edit router: http.Router<access.Login>) {
  router.query("GET /league", show_rules)
  router.change("PUT /league", set_rules)
}

pub fn cap(edit tx: Tx) -> Cap {
  row.required(tx.one<Cap>("select cap from {access.league()}"))
}

// The seeds are stored when the playoffs start, and dropped along with the bracket.
pub fn is_closed(edit tx: Tx) -> Bool {
  tx.one<Int>("select seed from {access.final_seeds()} limit 1") is not none
}

// Returns every team's id, with the top seed first, or nothing while the season is open.
pub fn final_order(edit tx: Tx) -> List<Int> {
  tx.all<Int>("select team_id from {access.final_seeds()} order by seed")
}

pub fn require_open(edit tx: Tx) {
  if is_closed(edit tx) {
    fail error.conflict("The season is closed.", code: "season_closed")
  }
}

data Rules is Json { cap: Cap }

fn show_rules(_: Anyone, edit tx: Tx) -> Rules { Rules { cap: cap(edit tx) } }

fn set_rules(commissioner: Commissioner, edit tx: Tx, rules: Rules) -> Rules {
  require_open(edit tx)
  tx.must_change(
    "update {access.league_to_manage(commissioner)} set cap = {rules.cap} where id = 1"
  )
  rules
}
