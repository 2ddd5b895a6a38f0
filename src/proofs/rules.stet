// Facts about chains that follow from their definition.
part of rules

pub proof fn chain_is_at_most_best(
  season: Season,
  wins: [IndexedGame],
  from: Int,
  to: Int,
  runs: Int,
) {
  require is_chain(season, wins, from, to, runs)
  claim runs <= best_chain(season, from, to)
}

pub proof fn best_chain_exists(season: Season, from: Int, to: Int) {
  require best_chain(season, from, to) > 0
  claim any wins: AnyGames {
    is_chain(season, wins.games, from, to, best_chain(season, from, to))
  }
}

pub proof fn win_is_a_chain(season: Season, game: IndexedGame) {
  require season.games.has(game)
  claim counted(game, season.cap) <= best_chain(season, victor(game), beaten(game))

  if counted(game, season.cap) > 0 {
    chain_is_at_most_best(season, [game], victor(game), beaten(game), counted(game, season.cap))
  }
}

pub proof fn best_chains_join(season: Season, from: Int, via: Int, to: Int) {
  claim best_chain(season, from, to)
    >= min(best_chain(season, from, via), best_chain(season, via, to))

  spec (first, second) = (best_chain(season, from, via), best_chain(season, via, to))
  if first > 0 and second > 0 {
    prove every a: AnyGames, b: AnyGames {
      if is_chain(season, a.games, from, via, first)
          and is_chain(season, b.games, via, to, second) {
        best_chain(season, from, to) >= min(first, second)
      }
    } by {
      chain_is_at_most_best(season, a.games + b.games, from, to, min(first, second))
    }
  }
}

proof fn win_is_a_chain_in_both(a: Season, b: Season, game: IndexedGame) {
  require have_same_victories(a, b), a.games.has(game), counted(game, a.cap) > 0
  claim counted(game, a.cap) <= best_chain(b, victor(game), beaten(game))

  prove every twin in b.games {
    counted(twin, b.cap) <= best_chain(b, victor(twin), beaten(twin))
  } by {
    win_is_a_chain(b, twin)
  }
}

proof fn chain_is_in_both(
  a: Season,
  b: Season,
  wins: [IndexedGame],
  from: Int,
  to: Int,
  runs: Int,
) {
  require have_same_victories(a, b), is_chain(a, wins, from, to, runs)
  decreases wins.size
  claim runs <= best_chain(b, from, to)

  spec last = wins[wins.size - 1]
  win_is_a_chain_in_both(a, b, last)
  if wins.size > 1 {
    chain_is_in_both(a, b, wins[..wins.size - 1], from, victor(last), runs)
    best_chains_join(b, from, victor(last), to)
  }
}

proof fn best_chain_is_in_both(a: Season, b: Season, from: Int, to: Int) {
  require have_same_victories(a, b)
  claim best_chain(a, from, to) <= best_chain(b, from, to)

  spec best = best_chain(a, from, to)
  if best > 0 {
    prove every wins: AnyGames {
      if is_chain(a, wins.games, from, to, best) { best <= best_chain(b, from, to) }
    } by {
      chain_is_in_both(a, b, wins.games, from, to, best)
    }
  }
}

pub proof fn same_best_chains(a: Season, b: Season, from: Int, to: Int) {
  require have_same_victories(a, b)
  claim best_chain(a, from, to) == best_chain(b, from, to)

  // Neither can be stronger than the other.
  best_chain_is_in_both(a, b, from, to)
  best_chain_is_in_both(b, a, from, to)
}
