// Chains of victories: we beat who beat you. A chain is as strong as its narrowest margin.
import ./rules { beaten, best_chain, counted, is_chain, victor }
import ./season { Cap, Game, Runs, Season }

part proofs/chains

// Has a row for each team that a chain starts from, and a column for each that it ends at.
type Grid<T> = List<List<T>>

// The strongest chain between every two teams of a season.
pub type Chains { pub readonly season: Season, wins: Grid<Game?>, strengths: Grid<Runs> }
  claim are_real_wins(@season, @wins)
  claim are_best(@season, @strengths)

pub fn Chains.new(take season: Season) -> Chains {
  claim result.season == old season

  wins = widest_wins(season)
  var strengths = wins.map(row => row.map(win => margin_of(win, season.cap)))
  proof single_wins_are_chains(season, wins, strengths)
  for via in 0..season.team_count {
    // Each strength lies between the widest single win and the best chain.
    invariant covers_wins(season, strengths) and is_never_too_strong(season, strengths)

    // Once chains join at every team, none can be stronger than the table says.
    invariant joins_below(strengths, via)

    next = also_through(strengths, via)
    proof round_keeps_bounds(season, strengths, next, via)
    strengths = next
  }

  proof joined_strengths_are_best(season, strengths)
  Chains { season, wins, strengths }
}

// Returns the strength of the best chain, or 0 if there's no chain.
pub fn Chains.strength(self, from: Size, to: Size) -> Runs {
  claim result == best_chain(@season, from, to)

  @strengths[from][to]
}

pub fn Chains.outranks(self, team: Size, other: Size) -> Bool {
  @strength(team, other) > @strength(other, team)
}

// Returns the wins of the best chain, or nothing if there's no chain. The search is breadth first,
// so of the chains that are equally strong it finds the shortest, and then the first by name.
pub fn Chains.best(self, from: Size, to: Size) -> List<Game> {
  claim result.is_empty() == (best_chain(@season, from, to) == 0)
  claim result.is_empty() or is_chain(@season, result, from, to, best_chain(@season, from, to))

  strength = @strength(from, to)
  if strength == 0 { return [] }

  var queue = Deque<Route>(), is_reached = List.filled(@season.team_count, false)
  queue.push_back(Route { end: from, wins: [] })
  while queue.pop_front() is some(route) {
    invariant every waiting in queue { leads_from(@season, from, waiting, strength) }

    for next, win in @wins[route.end] {
      game = win else continue
      if is_reached[next] or game.margin(@season.cap) < strength { continue }
      longer = Route { end: next, wins: route.wins + [game] }
      if next == to { return longer.wins }
      is_reached[next] = true
      queue.push_back(longer)
    }
  }

  panic("a strength above 0 is that of some chain")
}

data Route { end: Size, wins: List<Game> }

// Finds each team's widest win over each other team. Of equal wins, it keeps the first.
fn widest_wins(season: Season) -> Grid<Game?> {
  claim are_real_wins(season, result)
  claim are_as_wide_as(season.games, season.cap, result)

  no_wins: List<Game?> = List.filled(season.team_count, none)
  var wins = List.filled(season.team_count, no_wins)
  for game in season.games {
    (winner, loser) = (game.winner().team, game.loser().team)
    if game.margin(season.cap) > margin_of(wins[winner][loser], season.cap) {
      wins[winner][loser] = game
    }
  }

  wins
}

fn margin_of(win: Game?, cap: Cap) -> Runs {
  if win is some(game) { game.margin(cap) } else { 0 }
}

// One round of Floyd and Warshall's algorithm, which lets chains pass through one more team.
fn also_through(strengths: Grid<Runs>, via: Size) -> Grid<Runs> {
  proved require is_square(strengths, strengths.size) and via < strengths.size
  claim is_round(strengths, result, via)

  List.filled_by(strengths.size, from => List.filled_by(strengths.size, to => {
    max(strengths[from][to], min(strengths[from][via], strengths[via][to]))
  }))
}
