// Why the search for a chain's games always finds them, and finds the fewest.
part of chains

spec fn leads_from(season: Season, from: Int, route: Route, runs: Int) -> Bool {
  if route.wins.size == 0 {
    route.end == from
  } else {
    is_chain(season, route.wins, from, route.end, runs)
  }
}

spec fn are_routes(season: Season, routes: [Route], from: Int, runs: Int, length: Int) -> Bool {
  every route in routes {
    route.end < season.team_count
      and route.wins.size == length
      and leads_from(season, from, route, runs)
  }
}

spec fn extends(season: Season, shorter: Route, route: Route, runs: Int) -> Bool {
  last = route.wins.last() else return false
  route.wins == shorter.wins + [last]
    and season.games.has(last)
    and counted(last, season.cap) >= runs
    and victor(last) == shorter.end
    and beaten(last) == route.end
}

spec fn extends_one_of(season: Season, routes: [Route], route: Route, runs: Int) -> Bool {
  any shorter in routes { extends(season, shorter, route, runs) }
}

spec fn count_unreached(is_reached: [Bool]) -> Int { is_reached.count(is_marked => not is_marked) }

spec fn any_ends_at(routes: [Route], team: Int) -> Bool {
  any route in routes { route.end == team }
}

// Each route ends at a team that's newly marked, and no other marks have changed.
spec fn marks_ends(was_reached: [Bool], is_reached: [Bool], routes: [Route]) -> Bool {
  is_reached.size == was_reached.size
    and count_unreached(is_reached) + routes.size == count_unreached(was_reached)
    and every team in 0..is_reached.size {
      is_reached[team] == (was_reached[team] or any_ends_at(routes, team))
    }
}

// Every team that this one beat by `runs` or more has been reached.
spec fn has_gone_on_from(found: Chains, is_reached: [Bool], team: Int, runs: Int) -> Bool {
  0 <= team < found.wins.size
    and found.wins[team].size == is_reached.size
    and every next in 0..is_reached.size {
      is_reached[next] or counted_if_any(found.wins[team][next], found.season.cap) < runs
    }
}

spec fn leaves_no_team_behind(
  found: Chains,
  routes: [Route],
  is_reached: [Bool],
  from: Int,
  runs: Int,
) -> Bool {
  every team in 0..is_reached.size {
    if team == from or is_reached[team] {
      any_ends_at(routes, team) or has_gone_on_from(found, is_reached, team, runs)
    }
  }
}

spec fn has_gone_on_from_all(
  found: Chains,
  was_reached: [Bool],
  is_reached: [Bool],
  from: Int,
  runs: Int,
) -> Bool {
  was_reached.size == found.season.team_count
    and is_reached.size == found.season.team_count
    and every team in 0..was_reached.size {
      if team == from or was_reached[team] { has_gone_on_from(found, is_reached, team, runs) }
    }
}

spec fn reaches_all_within(
  season: Season,
  is_reached: [Bool],
  from: Int,
  runs: Int,
  length: Int,
) -> Bool {
  every to in 0..is_reached.size, wins: rules.AnyGames {
    if is_chain(season, wins.games, from, to, runs) and wins.games.size <= length { is_reached[to] }
  }
}

proof fn chain_ends_one_game_further(
  found: Chains,
  was_reached: [Bool],
  is_reached: [Bool],
  wins: [IndexedGame],
  from: Int,
  to: Int,
  runs: Int,
  length: Int,
) {
  require has_gone_on_from_all(found, was_reached, is_reached, from, runs)
  require reaches_all_within(found.season, was_reached, from, runs, length)
  require is_chain(found.season, wins, from, to, runs), wins.size <= length + 1
  claim is_reached.get(to) == true

  spec last = wins[wins.size - 1]
  if wins.size > 1 {
    spec start = rules.AnyGames { games: wins[..wins.size - 1] }
    prove is_chain(found.season, start.games, from, victor(last), runs)
    prove was_reached[victor(last)]
  }
}

proof fn reaches_one_game_further(
  found: Chains,
  was_reached: [Bool],
  is_reached: [Bool],
  from: Int,
  runs: Int,
  length: Int,
) {
  require has_gone_on_from_all(found, was_reached, is_reached, from, runs)
  require reaches_all_within(found.season, was_reached, from, runs, length)
  claim reaches_all_within(found.season, is_reached, from, runs, length + 1)

  prove every to in 0..is_reached.size, wins: rules.AnyGames {
    if is_chain(found.season, wins.games, from, to, runs) and wins.games.size <= length + 1 {
      is_reached[to]
    }
  } by {
    chain_ends_one_game_further(found, was_reached, is_reached, wins.games, from, to, runs, length)
  }
}

proof fn finished_search_follows(
  found: Chains,
  is_reached: [Bool],
  wins: [IndexedGame],
  from: Int,
  to: Int,
  runs: Int,
) {
  require has_gone_on_from_all(found, is_reached, is_reached, from, runs)
  require is_chain(found.season, wins, from, to, runs)
  decreases wins.size
  claim is_reached.get(to) == true

  spec last = wins[wins.size - 1]
  if wins.size > 1 {
    finished_search_follows(found, is_reached, wins[..wins.size - 1], from, victor(last), runs)
  }
}

// A search that has nowhere left to go has been to the end of the best chain.
proof fn finished_search_reaches(found: Chains, is_reached: [Bool], from: Int, to: Int) {
  spec best = best_chain(found.season, from, to)

  require best > 0, has_gone_on_from_all(found, is_reached, is_reached, from, best)

  claim is_reached.get(to) == true

  prove every wins: rules.AnyGames {
    if is_chain(found.season, wins.games, from, to, best) { is_reached.get(to) == true }
  } by {
    finished_search_follows(found, is_reached, wins.games, from, to, best)
  }
}
