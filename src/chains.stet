// Chains of victories: we beat who beat you. A chain is as strong as its narrowest margin.
import ./rules { beaten, best_chain, counted, is_chain, victor }
import ./season { Cap, IndexedGame, Runs, Season }

part proofs/chains, proofs/search

// Has a row for each team that a chain starts from, and a column for each that it ends at.
type Grid<T> = List<List<T>>

// The strongest chain between every two teams of a season.
pub type Chains { pub readonly season: Season, wins: Grid<IndexedGame?>, strengths: Grid<Runs> }
  claim are_real_wins(@season, @wins)
  claim are_as_wide_as(@season.games, @season.cap, @wins)
  claim are_best(@season, @strengths)

pub fn Chains.new(take season: Season) -> Chains {
  claim result.season == old season

  wins = widest_wins(season)
  var strengths = wins.map(row => row.map(win => margin_of(win, season.cap)))
  proof single_wins_are_chains(season, wins, strengths)
  for via in 0..season.team_count {
    // Each strength lies between the widest single win and the best chain.
    invariant covers_wins(season, strengths) and is_never_too_strong(season, strengths)

    // Once chains join at every team, none can be stronger than the table says.
    invariant joins_below(strengths, via)

    next = also_through(strengths, via)
    proof round_keeps_bounds(season, strengths, next, via)
    strengths = next
  }

  proof joined_strengths_are_best(season, strengths)
  Chains { season, wins, strengths }
}

// Returns the strength of the best chain, or 0 if there's no chain.
pub fn Chains.strength(self, from: Size, to: Size) -> Runs {
  require from < @season.team_count, to < @season.team_count
  claim never panics
  claim result == best_chain(@season, from, to)

  @strengths[from][to]
}

pub fn Chains.outranks(self, team: Size, other: Size) -> Bool {
  @strength(team, other) > @strength(other, team)
}

// Returns the wins of the best chain, or nothing if there's no chain. The search is breadth first,
// so of the chains that are equally strong it finds the shortest, and then the first by name.
pub fn Chains.best(self, from: Size, to: Size) -> List<IndexedGame> {
  require from < @season.team_count, to < @season.team_count
  claim never panics
  claim terminates
  claim result.is_empty() == (best_chain(@season, from, to) == 0)
  claim result.is_empty() or is_chain(@season, result, from, to, best_chain(@season, from, to))
  claim every other: rules.AnyGames {
    if is_chain(@season, other.games, from, to, best_chain(@season, from, to)) {
      result.size <= other.games.size
    }
  }

  strength = @strength(from, to)
  if strength == 0 { return [] }

  var routes: List<Route> = [Route { end: from, wins: [] }]
  var is_reached = List.filled(@season.team_count, false)
  spec var length = 0
  while not routes.is_empty() {
    decreases count_unreached(is_reached) + routes.size
    invariant is_reached.size == @season.team_count and not is_reached[to]

    // Each route is a real chain of this length.
    invariant length >= 0 and are_routes(@season, routes, from, strength, length)

    // No chain that short ends at a team that hasn't been reached, so none ends at `to`.
    invariant reaches_all_within(@season, is_reached, from, strength, length)

    // The search has gone on from every team that it has come to, or is about to.
    invariant leaves_no_team_behind(self, routes, is_reached, from, strength)

    spec (shorter, was_reached) = (routes, is_reached)
    routes = @one_game_longer(routes, edit is_reached, strength)
    if routes.first_where(route => route.end == to) is some(route) { return route.wins }
    proof reaches_one_game_further(self, was_reached, is_reached, from, strength, length)
    spec length += 1
  }

  proof finished_search_reaches(self, is_reached, from, to)
  panic("a strength above 0 is that of some chain")
}

data Route { end: Size, wins: List<IndexedGame> }

// Extends the routes by each win of at least `runs` over a team that hasn't been reached yet.
fn Chains.one_game_longer(
  self,
  routes: [Route],
  edit is_reached: List<Bool>,
  runs: Runs,
) -> List<Route> {
  proved require runs >= 1 and is_reached.size == @season.team_count
  proved require every route in routes { route.end < @season.team_count }
  claim never panics
  claim marks_ends(old is_reached, is_reached, result)
  claim every route in result { extends_one_of(@season, routes, route, runs) }
  claim every route in routes { has_gone_on_from(self, is_reached, route.end, runs) }

  var longer = List<Route>()
  for at, route in routes {
    invariant marks_ends(old is_reached, is_reached, longer)
    invariant every found in longer { extends_one_of(@season, routes, found, runs) }

    // No win from the end of an earlier route has been missed.
    invariant every done in routes[..at] { has_gone_on_from(self, is_reached, done.end, runs) }

    for next, win in @wins[route.end] {
      game = win else continue
      if is_reached[next] or game.margin(@season.cap) < runs { continue }
      is_reached[next] = true
      longer.push(Route { end: next, wins: route.wins + [game] })
    }
  }

  longer
}

// Finds each team's widest win over each other team. Of equal wins, it keeps the first.
fn widest_wins(season: Season) -> Grid<IndexedGame?> {
  claim are_real_wins(season, result)
  claim are_as_wide_as(season.games, season.cap, result)

  no_wins: List<IndexedGame?> = List.filled(season.team_count, none)
  var wins = List.filled(season.team_count, no_wins)
  for game in season.games {
    (winner, loser) = (game.winner().team, game.loser().team)
    if game.margin(season.cap) > margin_of(wins[winner][loser], season.cap) {
      wins[winner][loser] = game
    }
  }

  wins
}

fn margin_of(win: IndexedGame?, cap: Cap) -> Runs {
  if win is some(game) { game.margin(cap) } else { 0 }
}

// One round of Floyd and Warshall's algorithm, which lets chains pass through one more team.
fn also_through(strengths: Grid<Runs>, via: Size) -> Grid<Runs> {
  proved require is_square(strengths, strengths.size) and via < strengths.size
  claim is_round(strengths, result, via)

  List.filled_by(strengths.size, from => List.filled_by(strengths.size, to => {
    max(strengths[from][to], min(strengths[from][via], strengths[via][to]))
  }))
}
