// The commissioner closes the season, and its top seeds play single elimination.
import error
import json { Json }
import sql { Row }
import server/db { Tx }
import server/http { Anyone, Created }
import server/verbs { Verbs }
import ./access { Commissioner }
import ./brackets { Bracket, Forfeit }
import ./game_rows { GameSummary }
import ./league
import ./refusals
import ./seeds
import ./snapshots { Snapshot }
import ./teams { Team }

pub fn add_routes(edit router: http.Router<access.Login>) {
  router.query("GET /playoffs", show_bracket)
  router.change("POST /playoffs", start)
  router.change("DELETE /playoffs", drop_bracket)
  router.change("POST /playoffs/matches/:number/forfeit", forfeit)
  router.change("DELETE /playoffs/matches/:number/forfeit", undo_forfeit)
}

// Fails with 404 if there's no bracket.
pub fn load(edit tx: Tx) -> Bracket {
  field = tx.all<Team>("""
    select team.id, team.name from {access.final_seeds()}
    join {access.teams()} on team.id = final_seed.team_id
    where final_seed.is_in_field order by final_seed.seed
    """)
  if field.is_empty() { fail error.not_found("The playoffs haven't started.") }
  played = game_rows.of_playoffs(edit tx)
  Bracket(field, played, tx.all<Forfeit>("select * from {access.forfeits()}"))
}

fn show_bracket(_: Anyone, edit tx: Tx) -> Bracket { load(edit tx) }

data Plan is Json { teams: Int, leave_out_waiting: Bool = false }
data FinalSeed is Row { seed: Int, team_id: Int, is_in_field: Bool }

// The season is read in the transaction that closes it. So a write that arrives meanwhile is either
// counted in the field, or refused.
fn start(commissioner: Commissioner, edit tx: Tx, plan: Plan) -> Created<Bracket> {
  claim before Tx.insert_all<access.FinalSeeds, sql.Everyone, FinalSeed>(_, _, final_seeds, _) {
    last snapshots.read_rows(_) returned rows and not passes_over_a_team(final_seeds, rows.games)
  }

  league.require_open(edit tx)
  stored = snapshots.read_rows(edit tx)
  if not (2 <= plan.teams <= stored.entries.size) {
    fail error.bad_request("teams must be from 2 to the league's size.", code: "bad_field_size")
  }

  if not plan.leave_out_waiting and stored.games.any(game => not game.is_confirmed) {
    fail error.conflict(
      "Some scores aren't confirmed. To start without them, set leave_out_waiting.",
      code: "scores_waiting",
    )
  }

  seeded = seeds.seeded_teams(Snapshot(stored))
  check_field(seeded[..plan.teams], seeded[plan.teams..], stored.games)
  _ = tx.insert_all(
    access.final_seeds_to_manage(commissioner),
    List.filled_by(seeded.size, at => FinalSeed {
      seed: at + 1,
      team_id: seeded[at].id.value,
      is_in_field: at < plan.teams,
    }),
  )
  Created(load(edit tx))
}

// A team with no games is seeded above one with a losing record, but mustn't take its place.
fn check_field(field: [Team], left_out: [Team], games: [GameSummary]) {
  claim succeeds
    == ((every team in field { has_played(team.id.value, games) })
      or (every team in left_out { not has_played(team.id.value, games) }))

  played = Set.of(games
    .filter(game => game.is_confirmed)
    .flat_map(game => [game.reporter_id, game.opponent_id]))
  idle = field.filter(team => not played.has(team.id.value))
  if not idle.is_empty() and left_out.any(team => played.has(team.id.value)) {
    names = idle.map(team => team.name).join(", ")
    fail refusals.with_message(
      error.conflict("A team in the field hasn't played.", code: "team_has_not_played"),
      "These teams in the field haven't played: {names}. Remove them, or choose another size of field.",
    )
  }
}

// The field holds a team that hasn't played, and leaves out one that has.
spec fn passes_over_a_team(final_seeds: [FinalSeed], games: [GameSummary]) -> Bool {
  (any seed in final_seeds { seed.is_in_field and not has_played(seed.team_id, games) })
    and (any seed in final_seeds { not seed.is_in_field and has_played(seed.team_id, games) })
}

spec fn has_played(team_id: Int, games: [GameSummary]) -> Bool {
  any game in games {
    game.is_confirmed and (game.reporter_id == team_id or game.opponent_id == team_id)
  }
}

// This reopens the season.
fn drop_bracket(commissioner: Commissioner, edit tx: Tx) {
  if load(edit tx).matches.any(each => each.has_result()) {
    fail error.conflict("A match has a result.", code: "playoffs_under_way")
  }

  tx.execute("delete from {access.final_seeds_to_manage(commissioner)}")
}

data Absence is Json { team_id: Int }

fn forfeit(commissioner: Commissioner, edit tx: Tx, number: Int, absence: Absence) -> Bracket {
  new = load(edit tx).find_ready(number).check_forfeit(absence.team_id)
  tx.insert(access.forfeits_to_manage(commissioner), new)
  load(edit tx)
}

fn undo_forfeit(commissioner: Commissioner, edit tx: Tx, number: Int) {
  bracket = load(edit tx)
  if bracket.find(number).forfeited_by is none {
    fail error.not_found("That match hasn't been forfeited.")
  }

  bracket.check_removal(number)
  tx.must_change(
    "delete from {access.forfeits_to_manage(commissioner)} where match_number = {number}"
  )
}
