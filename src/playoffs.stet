// Publishes the seeds. They're worked out afresh for each request, so they're never stale.
import json { Json }
import server/db { Tx }
import server/http { Anyone }
import server/verbs { Verbs }
import ./chains { Chains }
import ./games
import ./league
import ./season { Cap, Game, Season, Side }
import ./seeding
import ./teams { Team }

pub fn add_routes(edit router: http.Router<Text>) { router.read("GET /seeds", show_seeds) }

// The league at one moment. The season knows each team by its position in `roster`.
data Snapshot { roster: List<Team>, season: Season }

fn load(edit tx: Tx) -> Snapshot {
  roster = teams.in_name_order(edit tx)
  positions = Map.of_pairs(List.filled_by(roster.size, at => (roster[at].id.value, at)))
  played = games.in_order_played(edit tx).map(report => Game {
    id: report.id,
    reporter: Side { team: positions[report.reporter_id], runs: report.reporter_runs },
    opponent: Side { team: positions[report.opponent_id], runs: report.opponent_runs },
    is_confirmed: report.is_confirmed,
  })

  Snapshot {
    roster,
    season: Season { team_count: roster.size, cap: league.cap(edit tx), games: played },
  }
}

data Placing { seed: Int, team: Team, outranks: Int, outranked_by: Int, run_difference: Int }
data Seeds is Json { cap: Cap, unconfirmed_games: Int, seeds: List<Placing> }

fn show_seeds(_: Anyone, request: http.Request) -> Seeds {
  snapshot = db.snapshot(tx => load(edit tx))
  request.compute(() => seeds_of(snapshot.roster, Chains(snapshot.season)))
}

fn seeds_of(roster: [Team], found: Chains) -> Seeds {
  standings = seeding.seed(found)
  Seeds {
    cap: found.season.cap,
    unconfirmed_games: found.season.games.count(game => not game.is_confirmed),
    seeds: List.filled_by(standings.size, at => Placing {
      seed: at + 1,
      team: roster[standings[at].team],
      outranks: standings[at].outranks,
      outranked_by: standings[at].outranked_by,
      run_difference: standings[at].run_difference,
    }),
  }
}
