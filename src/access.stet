// Who is calling, and which rows they may reach. A statement takes each table from one of these
// functions, so a handler can't forget the rule.

import error
import keys
import sql
import server/auth
import server/http { MaybeStaff, SignedIn, Staff }
import server/row_ids
import server/tables
import server/verbs

// ## Callers

// In order of rank, since the library knows a role by its number.
pub type Role = captain | commissioner

pub type Commissioner = Staff<Text>

pub check Captain { pub readonly team_id: Int }

// The commissioner is refused, since only the two sides can vouch for a score.
pub Captain is verbs.Caller<Text> {
  checks = ["captain"]
  fn admit(take by: SignedIn<Text>, _given: (), edit _tx: verbs.NoDatabase) -> Captain {
    as_captain(by)
  }
}

fn as_captain(caller: SignedIn<Text>) -> Captain {
  if caller.role != Int(Role.captain) { fail error.forbidden("Only a captain can do that.") }
  Captain { team_id: caller.id.to_int() else panic("a captain signs in under their team's id") }
}

data TokenOwner is sql.Row { id: Int }

// The commissioner's token is a setting. A captain's is stored with their team, as its hash, and
// signs them in under the team's id.
pub fn sign_in(request: http.SignInRequest, commissioner_token: keys.Key) -> auth.SignIn<Text> {
  proof = auth.verify_key("COMMISSIONER_TOKEN", request.bearer(), commissioner_token) catch e {
    return auth.key_unavailable(e)
  }

  if proof is not none {
    return auth.by_proof_lookup(proof, _ => :found("commissioner", Int(Role.commissioner)))
  }

  auth.by_hash(request.bearer(), hash => {
    team = Teams.whole().find_by_token<TokenOwner>("token_hash", hash) else return :unknown
    :found("{team.id}", Int(Role.captain))
  })
}

// ## Tables

pub type Teams {}
Teams is tables.Shared { name = "team" }

pub Teams is row_ids.Table {
  Key = Int
  fn column() -> row_ids.Column { Teams.whole().ids_in("id") }
}

pub fn teams() -> sql.Rows<Teams> { Teams.rows().read_only() }

pub fn teams_to_manage(_: Commissioner) -> sql.Writable<Teams, sql.Everyone> { Teams.rows() }

pub type Games {}

Games is tables.Shared {
  name = "game"
  fixed = ["played_on", "number", "reporter_id", "reporter_runs", "opponent_id", "opponent_runs"]
}

pub fn games() -> sql.Rows<Games> { Games.rows().read_only() }

// A captain reports for their own team, and can't mark their own report as confirmed.
pub fn own_reports(captain: Captain) -> sql.Writable<Games, sql.Everyone> {
  Games.rows().restrict_to("reporter_id = {captain.team_id} and not is_confirmed")
}

// Reporting a score vouches for it, so the one who has to confirm it is the other captain.
pub fn games_to_confirm(captain: Captain) -> sql.Writable<Games, sql.Everyone> {
  Games.rows().where("opponent_id = {captain.team_id}")
}

// Either captain can drop a score until it's confirmed. After that only the commissioner can, or a
// team could erase its losses.
pub fn games_to_remove(user: MaybeStaff<Text>) -> sql.Writable<Games, sql.Everyone> {
  if user.staff is not none { return Games.rows() }
  team_id = as_captain(user.caller).team_id
  Games.rows().where("not is_confirmed and (reporter_id = {team_id} or opponent_id = {team_id})")
}

pub type Annulments {}
Annulments is tables.Shared { name = "annulment" }

// The database refuses to delete a confirmed score unless it has a row here.
pub fn annulments(_: Commissioner) -> sql.Writable<Annulments, sql.Everyone> { Annulments.rows() }

// This table has just one row.
pub type League {}
League is tables.Shared { name = "league" }

pub fn league() -> sql.Rows<League> { League.rows().read_only() }

pub fn league_to_manage(_: Commissioner) -> sql.Writable<League, sql.Everyone> { League.rows() }
