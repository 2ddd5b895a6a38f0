// Facts about chains that follow from their definition.
part of rules

pub proof fn chain_is_at_most_best(league: Season, wins: [Game], from: Int, to: Int, runs: Int) {
  require is_chain(league, wins, from, to, runs)
  claim runs <= best_chain(league, from, to)

  spec witness = AnyGames { games: wins }
  prove is_chain(league, witness.games, from, to, runs)
  prove has_chain(league, from, to, runs)
  prove counted(wins[0], league.cap) >= runs
}

pub proof fn best_chain_exists(league: Season, from: Int, to: Int) {
  require best_chain(league, from, to) > 0
  claim any wins: AnyGames {
    is_chain(league, wins.games, from, to, best_chain(league, from, to))
  }

  prove has_chain(league, from, to, best_chain(league, from, to))
}

pub proof fn win_is_a_chain(league: Season, game: Game) {
  require league.games.has(game)
  claim counted(game, league.cap) <= best_chain(league, victor(game), beaten(game))

  if counted(game, league.cap) > 0 {
    chain_is_at_most_best(league, [game], victor(game), beaten(game), counted(game, league.cap))
  }
}

pub proof fn best_chains_join(league: Season, from: Int, via: Int, to: Int) {
  claim best_chain(league, from, to)
    >= min(best_chain(league, from, via), best_chain(league, via, to))

  spec (first, second) = (best_chain(league, from, via), best_chain(league, via, to))
  if first > 0 and second > 0 {
    best_chain_exists(league, from, via)
    best_chain_exists(league, via, to)
    prove every a: AnyGames, b: AnyGames {
      if is_chain(league, a.games, from, via, first)
          and is_chain(league, b.games, via, to, second) {
        best_chain(league, from, to) >= min(first, second)
      }
    } by {
      chain_is_at_most_best(league, a.games + b.games, from, to, min(first, second))
    }
  }
}
