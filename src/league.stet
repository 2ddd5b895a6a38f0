// The commissioner sets the cap. Scores are stored in full, so it applies to past games too.
import json { Json }
import server/db { Tx }
import server/http { Anyone }
import server/row
import server/verbs { Verbs }
import ./access { Commissioner }
import ./season { Cap }

pub fn add_routes(edit router: http.Router<access.Login>) {
  router.query("GET /league", show_rules)
  router.change("PUT /league", set_rules)
}

pub fn cap(edit tx: Tx) -> Cap {
  row.required(tx.one<Cap>("select cap from {access.league()}"))
}

data Rules is Json { cap: Cap }

fn show_rules(_: Anyone, edit tx: Tx) -> Rules { Rules { cap: cap(edit tx) } }

fn set_rules(commissioner: Commissioner, edit tx: Tx, rules: Rules) -> Rules {
  tx.must_change(
    "update {access.league_to_manage(commissioner)} set cap = {rules.cap} where id = 1"
  )
  rules
}
