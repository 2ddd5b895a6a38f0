// Who is calling, and which rows they may reach. A statement takes each table from one of these
// functions, so a handler can't forget the rule.

import codec
import error
import keys
import sql
import server/auth
import server/db { Tx }
import server/http { MaybeStaff, SignedIn, Staff }
import server/rate
import server/row_ids
import server/tables
import server/verbs

// ## Callers

// In order of rank, since the library knows a role by its number.
pub type Role = captain | commissioner

pub type Login = commissioner | captain(CaptainToken)
pub type CaptainToken { team_id: Int, hash: [u8; 32] }

fn Login.account_id(self) -> Text {
  match self {
    :commissioner => "commissioner"
    :captain(token) => "{token.team_id}"
  }
}

pub type Commissioner = Staff<Login>

pub check Captain { pub readonly team_id: Int }

// The commissioner is refused, since only the two sides can vouch for a score.
pub Captain is verbs.Caller<Login> {
  checks = ["captain"]
  fn enter(by: SignedIn<Login>, _request: http.Request) { limit_writes(by.id) }
  fn admit(take by: SignedIn<Login>, _given: (), edit tx: Tx) -> Captain {
    admit_captain(edit tx, by.id)
  }
}

pub type Official = captain(Captain) | commissioner(Commissioner)
pub check CaptainOrCommissioner { pub readonly official: Official }

pub CaptainOrCommissioner is verbs.Caller<Login> {
  checks = ["captain or commissioner"]
  fn enter(by: MaybeStaff<Login>, _request: http.Request) { limit_writes(by.caller.id) }
  fn admit(take by: MaybeStaff<Login>, _given: (), edit tx: Tx) -> CaptainOrCommissioner {
    if by.staff is some(staff) {
      return CaptainOrCommissioner { official: :commissioner(staff) }
    }

    CaptainOrCommissioner { official: :captain(admit_captain(edit tx, by.caller.id)) }
  }
}

// A write with an idempotency key stores its reply for a day, so the quota of reports isn't enough
// to limit what a captain stores.
const captain_writes = rate.Rate { name: "captain_writes", n: 1000, per: 1h }

// The count is the token's and not the team's, so a thief can't use up its replacement's.
fn limit_writes(login: Login) {
  if login is :captain(token) { rate.enforce(captain_writes, codec.hex(token.hash)) }
}

// The token may have ended since it signed the request in. The lock makes a replacement wait for
// this transaction, so nothing is saved under a token once its replacement has been answered.
fn admit_captain(edit tx: Tx, login: Login) -> Captain {
  :captain(token) = login else fail error.forbidden("Only a captain can do that.")
  team_id = tx.one<Int>("select id from {Teams.rows()} where token_hash = {token.hash} for share")
    else fail error.new(401, "That token no longer works.", code: "token_ended")
  Captain { team_id }
}

// Before it refuses an oversized body, the library admits the caller in a read-only transaction,
// where that lock fails with 500. So this order refuses a captain's first.
pub data CaptainsBodyFirst { max_body: Size }

pub CaptainsBodyFirst is http.Order<Login> {
  fn answer(
    self,
    edit arrived: http.Arrived<Login>,
    steps: http.OrderSteps<Login>,
  ) -> http.Response {
    arrived.require_path()
    route = arrived.require_route()
    if arrived.caller() is some(:captain(_)) { arrived.read_body(steps, @max_body) }
    arrived.run(steps, route)
  }
}

data TokenOwner is sql.Row { id: Int }

// The commissioner's token is a setting. A captain's is stored with their team, as its hash.
pub fn sign_in(request: http.SignInRequest, commissioner_token: keys.Key) -> auth.SignIn<Login> {
  proof = auth.verify_key("COMMISSIONER_TOKEN", request.bearer(), commissioner_token) catch e {
    return auth.key_unavailable(e)
  }

  if proof is not none {
    return auth.by_proof_lookup_with_id(
      proof,
      _ => :found(Login.commissioner, Int(Role.commissioner)),
      login => login.account_id(),
    )
  }

  auth.by_hash_with_id(request.bearer(), find_captain, login => login.account_id())
}

fn find_captain(hash: [u8; 32]) -> auth.LookupResult<Login> {
  team = Teams.whole().find_by_token<TokenOwner>("token_hash", hash) else return :unknown
  :found(:captain(CaptainToken { team_id: team.id, hash }), Int(Role.captain))
}

// ## Tables

pub type Teams {}
Teams is tables.Shared { name = "team" }

pub Teams is row_ids.Table {
  Key = Int
  fn column() -> row_ids.Column { Teams.whole().ids_in("id") }
}

pub fn teams() -> sql.Rows<Teams> { Teams.rows().read_only() }

pub fn teams_to_manage(_: Commissioner) -> sql.Writable<Teams, sql.Everyone> { Teams.rows() }

pub type Games {}

Games is tables.Shared {
  name = "game"
  fixed = [
    "played_on", "number", "reporter_id", "reporter_runs", "opponent_id", "opponent_runs",
    "match_number",
  ]
}

pub fn games() -> sql.Rows<Games> { Games.rows().read_only() }

// A captain reports for their own team, and can't mark their own report as confirmed.
pub fn own_reports(captain: Captain) -> sql.Writable<Games, sql.Everyone> {
  Games.rows().restrict_to("reporter_id = {captain.team_id} and not is_confirmed")
}

// Reporting a score vouches for it, so the one who may confirm or dispute it is the other captain.
pub fn games_to_answer(captain: Captain) -> sql.Writable<Games, sql.Everyone> {
  Games.rows().where("opponent_id = {captain.team_id}")
}

// A captain can only drop their own report, and only until it's confirmed, or a team could erase
// its losses.
pub fn games_to_remove(official: Official) -> sql.Writable<Games, sql.Everyone> {
  match official {
    :commissioner(_) => Games.rows()
    :captain(captain) => own_reports(captain)
  }
}

pub type Annulments {}
Annulments is tables.Shared { name = "annulment" }

// The database refuses to delete a confirmed score unless it has a row here.
pub fn annulments(_: Commissioner) -> sql.Writable<Annulments, sql.Everyone> { Annulments.rows() }

// This table has just one row.
pub type League {}
League is tables.Shared { name = "league" }

pub fn league() -> sql.Rows<League> { League.rows().read_only() }

pub fn league_to_manage(_: Commissioner) -> sql.Writable<League, sql.Everyone> { League.rows() }

pub type FinalSeeds {}
FinalSeeds is tables.Shared { name = "final_seed" }

pub fn final_seeds() -> sql.Rows<FinalSeeds> { FinalSeeds.rows().read_only() }

pub fn final_seeds_to_manage(_: Commissioner) -> sql.Writable<FinalSeeds, sql.Everyone> {
  FinalSeeds.rows()
}

pub type Forfeits {}
Forfeits is tables.Shared { name = "forfeit" }

pub fn forfeits() -> sql.Rows<Forfeits> { Forfeits.rows().read_only() }

pub fn forfeits_to_manage(_: Commissioner) -> sql.Writable<Forfeits, sql.Everyone> {
  Forfeits.rows()
}
