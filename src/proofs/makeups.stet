// Why a win can't strengthen the loser's chain back to the winner.
part of makeups

// A chain from the loser that uses the new game has only come back to where it began.
proof fn chain_from_loser_is_old(
  before: Season,
  after: Season,
  game: IndexedGame,
  wins: [IndexedGame],
  to: Int,
  runs: Int,
) {
  require after.cap == before.cap, after.games == before.games + [game]
  require rules.is_chain(after, wins, beaten(game), to, runs)
  decreases wins.size
  claim to == beaten(game) or runs <= best_chain(before, beaten(game), to)

  spec last = wins[wins.size - 1]
  if to != beaten(game) {
    rules.win_is_a_chain(before, last)
    if wins.size > 1 {
      chain_from_loser_is_old(before, after, game, wins[..wins.size - 1], victor(last), runs)
      rules.best_chains_join(before, beaten(game), victor(last), to)
    }
  }
}

proof fn win_adds_no_chain_back(before: Season, after: Season, game: IndexedGame) {
  require after.cap == before.cap,
    after.games == before.games + [game],
    victor(game) != beaten(game)
  claim best_chain(after, beaten(game), victor(game))
    <= best_chain(before, beaten(game), victor(game))

  spec back = best_chain(after, beaten(game), victor(game))
  if back > 0 {
    prove every wins: rules.AnyGames {
      if rules.is_chain(after, wins.games, beaten(game), victor(game), back) {
        back <= best_chain(before, beaten(game), victor(game))
      }
    } by {
      chain_from_loser_is_old(before, after, game, wins.games, victor(game), back)
    }
  }
}
