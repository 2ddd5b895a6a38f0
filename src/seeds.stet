// Publishes the seeds, the reasons for them and the makeup games, all worked out for each request.
import error
import json { Json }
import server/db
import server/http { Anyone }
import server/verbs { Verbs }
import ./access
import ./chains { Chains }
import ./explanations { Comparison }
import ./makeups
import ./rules
import ./season { Cap }
import ./seeding { Standing }
import ./snapshots { Snapshot, Stored }
import ./teams { Team }

part proofs/seeds

pub fn add_routes(edit router: http.Router<access.Login>) {
  router.read("GET /seeds", show_seeds)
  router.read("GET /teams/:id/versus/:other_id", show_comparison)
  router.read("GET /makeups", list_makeups)
}

fn load() -> Stored { db.snapshot(tx => snapshots.read_rows(edit tx)) }

data Placing {
  seed: Int,
  team: Team,
  outranks: Int,
  outranked_by: Int,
  run_difference: Int,
  why: Comparison?,
}

data Seeds is Json {
  cap: Cap,
  is_final: Bool,
  unconfirmed_games: Int,
  disputed_games: Int,
  seeds: List<Placing>,
}

fn show_seeds(_: Anyone, request: http.Request) -> Seeds {
  claim if succeeds {
    last load returned rows and result == seeds_of(Snapshot(rows))
  }

  stored = load()
  request.compute(() => seeds_of(Snapshot(stored)))
}

fn seeds_of(snapshot: Snapshot) -> Seeds {
  claim never panics
  claim result.cap == snapshot.chains.season.cap
  claim result.is_final == (snapshot.stage is :closed(_))
  claim result.unconfirmed_games
    == snapshot.chains.season.games.count(game => not game.is_confirmed)
  claim result.disputed_games == snapshot.disputed_games
  claim result.seeds.size == snapshot.chains.season.team_count
  claim every at, placing in result.seeds {
    placing.seed == at + 1 and placing.team == snapshot.roster[snapshot.standings()[at].team]
  }

  claim result.seeds.size == 1 or every placing in result.seeds {
    placing.why is some(why) and (why.upper == placing.team or why.lower == placing.team)
  }

  spec order = snapshot.standings()
  claim every at, placing in result.seeds {
    placing.outranks == order[at].outranks
      and placing.outranked_by == order[at].outranked_by
      and placing.run_difference == order[at].run_difference
  }

  claim every upper in 0..result.seeds.size - 1 {
    result.seeds[upper].why
      == explanations.compare(snapshot.roster, snapshot.chains, order[upper], order[upper + 1])
  }

  claim result.seeds.size != 1 or result.seeds[0].why is none
  claim result.seeds.size < 2
    or result.seeds[order.size - 1].why == result.seeds[order.size - 2].why

  standings = snapshot.standings()
  Seeds {
    cap: snapshot.chains.season.cap,
    is_final: snapshot.stage is :closed(_),
    unconfirmed_games: snapshot.chains.season.games.count(game => not game.is_confirmed),
    disputed_games: snapshot.disputed_games,
    seeds: List.filled_by(standings.size, at => Placing {
      seed: at + 1,
      team: snapshot.roster[standings[at].team],
      outranks: standings[at].outranks,
      outranked_by: standings[at].outranked_by,
      run_difference: standings[at].run_difference,
      why: explain_placing(snapshot.roster, snapshot.chains, standings, at),
    }),
  }
}

// Compares a team with the next seed down. The last seed is compared with the one above it.
fn explain_placing(roster: [Team], found: Chains, standings: [Standing], at: Size) -> Comparison? {
  proved require every lower in 1..standings.size {
    seeding.is_seeded_above(found.season, standings[lower - 1], standings[lower])
  }

  if standings.size == 1 { return none }
  upper = if at + 1 < standings.size { at } else { at - 1 }
  explanations.compare(roster, found, standings[upper], standings[upper + 1])
}

// The bracket is drawn from these.
pub fn seeded_teams(snapshot: Snapshot) -> List<Team> {
  claim result == seeds_of(snapshot).seeds.map(placing => placing.team)

  snapshot.standings().map(standing => snapshot.roster[standing.team])
}

fn show_comparison(_: Anyone, request: http.Request, id: Int, other_id: Int) -> Comparison {
  claim if succeeds and id != other_id {
    last load returned rows
      and if comparison_of(Snapshot(rows), id, other_id) returns shown { shown == result }
  }

  if id == other_id {
    fail error.bad_request("Name two different teams.", code: "same_team")
  }

  stored = load()
  error.found(request.compute(() => comparison_of(Snapshot(stored), id, other_id)))
}

fn comparison_of(snapshot: Snapshot, id: Int, other_id: Int) -> Comparison? {
  proved require id != other_id
  claim never panics
  claim (result is not none) == (has_team(snapshot, id) and has_team(snapshot, other_id))

  // It's about just those two teams, and the upper one is whichever has the better seed.
  spec order = snapshot.standings()
  claim every lower in 0..order.size, upper in 0..lower {
    if is_either(snapshot, order[upper], id, other_id)
        and is_either(snapshot, order[lower], id, other_id) {
      result == explanations.compare(snapshot.roster, snapshot.chains, order[upper], order[lower])
    }
  }

  claim if result is some(shown) { is_between(shown, id, other_id) }

  standings = snapshot.standings()
  one = try standings.find_where(standing => snapshot.roster[standing.team].id.value == id)
  other = try standings.find_where(standing => snapshot.roster[standing.team].id.value == other_id)
  (upper, lower) = (standings[min(one, other)], standings[max(one, other)])
  explanations.compare(snapshot.roster, snapshot.chains, upper, lower)
}

spec fn is_between(shown: Comparison, id: Int, other_id: Int) -> Bool {
  named = (shown.upper.id.value, shown.lower.id.value)
  named == (id, other_id) or named == (other_id, id)
}

spec fn has_team(snapshot: Snapshot, id: Int) -> Bool {
  any team in snapshot.roster { team.id.value == id }
}

spec fn is_either(snapshot: Snapshot, standing: Standing, id: Int, other_id: Int) -> Bool {
  snapshot.roster.get(standing.team) is some(team)
    and (team.id.value == id or team.id.value == other_id)
}

data MakeupGame { teams: [Team; 2], seeds: [Int; 2], win_by: Int }
data MakeupList is Json { items: List<MakeupGame> }

fn list_makeups(_: Anyone, request: http.Request) -> MakeupList {
  claim if succeeds {
    last load returned rows
      and if rows.is_closed() {
        result.items.is_empty()
      } else {
        result == makeups_of(Snapshot(rows))
      }
  }

  stored = load()
  if stored.is_closed() { return MakeupList { items: [] } }
  request.compute(() => makeups_of(Snapshot(stored)))
}

fn makeups_of(snapshot: Snapshot) -> MakeupList {
  claim never panics

  spec order = snapshot.standings()
  claim every game in result.items { is_worth_announcing(snapshot, order, game) }

  // Every pair that a game could settle is listed.
  claim every lower in 0..order.size, upper in 0..lower {
    if makeups.can_be_settled(snapshot.chains.season, order[upper].team, order[lower].team) {
      any game in result.items { game.seeds[0] == upper + 1 and game.seeds[1] == lower + 1 }
    }
  }

  // The order is strict, so no pair is listed twice.
  claim every second in 0..result.items.size, first in 0..second {
    is_announced_before(result.items[first], result.items[second])
  }

  standings = snapshot.standings()
  seeded = standings.map(standing => snapshot.roster[standing.team])
  items = makeups.suggest(snapshot.chains, standings).map(game => MakeupGame {
    teams: [seeded[game.upper], seeded[game.lower]],
    seeds: [game.upper + 1, game.lower + 1],
    win_by: game.win_by,
  })

  MakeupList { items }
}

// The teams that are named hold the seeds that are named, and a win by that margin settles them.
spec fn is_worth_announcing(snapshot: Snapshot, order: [Standing], game: MakeupGame) -> Bool {
  if not (1 <= game.seeds[0] < game.seeds[1] <= order.size) { return false }
  (upper, lower) = (order[game.seeds[0] - 1].team, order[game.seeds[1] - 1].team)
  snapshot.roster.get(upper) == game.teams[0]
    and snapshot.roster.get(lower) == game.teams[1]
    and makeups.can_be_settled(snapshot.chains.season, upper, lower)
    and game.win_by == rules.best_chain(snapshot.chains.season, upper, lower) + 1
}

// The closest seeds come first, and then the highest.
spec fn is_announced_before(first: MakeupGame, second: MakeupGame) -> Bool {
  (gap, next_gap) = (first.seeds[1] - first.seeds[0], second.seeds[1] - second.seeds[0])
  gap < next_gap or (gap == next_gap and first.seeds[0] < second.seeds[0])
}
