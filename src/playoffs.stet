// Publishes the seeds, the reasons for them and the makeup games, all worked out for each request.
import error
import json { Json }
import server/db
import server/http { Anyone }
import server/verbs { Verbs }
import ./chains { Chains }
import ./explanations { Comparison }
import ./makeups
import ./season { Cap }
import ./seeding { Standing }
import ./snapshots { Snapshot }
import ./teams { Team }

pub fn add_routes(edit router: http.Router<Text>) {
  router.read("GET /seeds", show_seeds)
  router.read("GET /teams/:id/versus/:other_id", show_comparison)
  router.read("GET /makeups", list_makeups)
}

fn load() -> Snapshot { Snapshot(db.snapshot(tx => snapshots.read_rows(edit tx))) }

data Placing {
  seed: Int,
  team: Team,
  outranks: Int,
  outranked_by: Int,
  run_difference: Int,
  why: Comparison?,
}

data Seeds is Json { cap: Cap, unconfirmed_games: Int, seeds: List<Placing> }

fn show_seeds(_: Anyone, request: http.Request) -> Seeds {
  snapshot = load()
  request.compute(() => seeds_of(snapshot.roster, Chains(snapshot.season)))
}

fn seeds_of(roster: [Team], found: Chains) -> Seeds {
  claim result.seeds.size == found.season.team_count
  claim every at, placing in result.seeds {
    placing.seed == at + 1 and placing.team == roster[seeding.seed(found)[at].team]
  }

  claim result.seeds.size == 1 or every placing in result.seeds {
    placing.why is some(why) and (why.upper == placing.team or why.lower == placing.team)
  }

  spec order = seeding.seed(found)
  claim every upper in 0..result.seeds.size - 1 {
    result.seeds[upper].why == explanations.compare(roster, found, order[upper], order[upper + 1])
  }

  claim result.seeds.size < 2
    or result.seeds[order.size - 1].why == result.seeds[order.size - 2].why

  standings = seeding.seed(found)
  Seeds {
    cap: found.season.cap,
    unconfirmed_games: found.season.games.count(game => not game.is_confirmed),
    seeds: List.filled_by(standings.size, at => Placing {
      seed: at + 1,
      team: roster[standings[at].team],
      outranks: standings[at].outranks,
      outranked_by: standings[at].outranked_by,
      run_difference: standings[at].run_difference,
      why: explain_placing(roster, found, standings, at),
    }),
  }
}

// Compares a team with the next seed down. The last seed is compared with the one above it.
fn explain_placing(roster: [Team], found: Chains, standings: [Standing], at: Size) -> Comparison? {
  proved require every lower in 1..standings.size {
    seeding.is_seeded_above(found.season, standings[lower - 1], standings[lower])
  }

  if standings.size == 1 { return none }
  upper = if at + 1 < standings.size { at } else { at - 1 }
  explanations.compare(roster, found, standings[upper], standings[upper + 1])
}

fn show_comparison(_: Anyone, request: http.Request, id: Int, other_id: Int) -> Comparison {
  if id == other_id {
    fail error.bad_request("Name two different teams.", code: "same_team")
  }

  snapshot = load()
  request.compute(() => {
    found = Chains(snapshot.season)
    pair = seeding.seed(found)
      .filter(standing => [id, other_id].has(snapshot.roster[standing.team].id.value))
    [upper, lower] = pair else fail error.not_found()
    explanations.compare(snapshot.roster, found, upper, lower)
  })
}

data MakeupGame { teams: [Team; 2], seeds: [Int; 2], win_by: Int }
data MakeupList is Json { items: List<MakeupGame> }

fn list_makeups(_: Anyone, request: http.Request) -> MakeupList {
  snapshot = load()
  request.compute(() => {
    found = Chains(snapshot.season)
    standings = seeding.seed(found)
    seeded = standings.map(standing => snapshot.roster[standing.team])
    items = makeups.suggest(found, standings).map(game => MakeupGame {
      teams: [seeded[game.upper], seeded[game.lower]],
      seeds: [game.upper + 1, game.lower + 1],
      win_by: game.win_by,
    })

    MakeupList { items }
  })
}
