// Why a team's figures don't depend on where its name puts it in the list of teams.
part of seeding

spec fn undoes(back: [Int], moves: [Int]) -> Bool {
  back.size == moves.size
    and every team in 0..moves.size { 0 <= moves[team] < back.size and back[moves[team]] == team }
}

spec fn is_moved(game: IndexedGame, twin: IndexedGame, moves: [Int], cap: Int) -> Bool {
  moves.get(rules.victor(game)) == rules.victor(twin)
    and moves.get(rules.beaten(game)) == rules.beaten(twin)
    and rules.counted(game, cap) == rules.counted(twin, cap)
}

spec fn are_moved(games: [IndexedGame], twins: [IndexedGame], moves: [Int], cap: Int) -> Bool {
  games.size == twins.size and every at, game in games { is_moved(game, twins[at], moves, cap) }
}

spec fn has_moved_games(a: Season, b: Season, moves: [Int]) -> Bool {
  moves.size == a.team_count and a.cap == b.cap and are_moved(a.games, b.games, moves, a.cap)
}

proof fn chain_moves(
  a: Season,
  b: Season,
  moves: [Int],
  wins: [IndexedGame],
  from: Int,
  to: Int,
  runs: Int,
) {
  require has_moved_games(a, b, moves), rules.is_chain(a, wins, from, to, runs)
  require 0 <= from < moves.size, 0 <= to < moves.size
  decreases wins.size
  claim runs <= rules.best_chain(b, moves[from], moves[to])

  spec last = wins[wins.size - 1]
  if a.games.find(last) is some(at) { rules.win_is_a_chain(b, b.games[at]) }
  if wins.size > 1 {
    chain_moves(a, b, moves, wins[..wins.size - 1], from, rules.victor(last), runs)
    rules.best_chains_join(b, moves[from], moves[rules.victor(last)], moves[to])
  }
}

proof fn best_chain_moves(a: Season, b: Season, moves: [Int], from: Int, to: Int) {
  require has_moved_games(a, b, moves), 0 <= from < moves.size, 0 <= to < moves.size
  claim rules.best_chain(a, from, to) <= rules.best_chain(b, moves[from], moves[to])

  spec best = rules.best_chain(a, from, to)
  if best > 0 {
    prove every wins: rules.AnyGames {
      if rules.is_chain(a, wins.games, from, to, best) {
        best <= rules.best_chain(b, moves[from], moves[to])
      }
    } by {
      chain_moves(a, b, moves, wins.games, from, to, best)
    }
  }
}

proof fn keeps_best_chain(a: Season, b: Season, moves: [Int], back: [Int], from: Int, to: Int) {
  require is_relisted(a, b, moves, back), 0 <= from < moves.size, 0 <= to < moves.size
  claim rules.best_chain(a, from, to) == rules.best_chain(b, moves[from], moves[to])

  // Neither can be stronger than the other.
  best_chain_moves(a, b, moves, from, to)
  best_chain_moves(b, a, back, moves[from], moves[to])
}

proof fn moves_list_each_team_once(moves: [Int], back: [Int]) {
  require undoes(back, moves), undoes(moves, back)
  claim is_permutation(moves, range_list(0, moves.size))

  spec teams = range_list(0, moves.size)
  prove every team in 0..moves.size { moves[back[team]] == team and moves.has(team) }
  prove every team in moves { teams[team] == team and teams.count_of(team) == 1 }
}

proof fn keeps_count(moves: [Int], back: [Int], before: fn(Int) -> Bool, after: fn(Int) -> Bool) {
  require undoes(back, moves), undoes(moves, back)
  require every team in 0..moves.size { before(team) == after(moves[team]) }
  claim range_list(0, moves.size).count(before) == range_list(0, moves.size).count(after)

  spec teams = range_list(0, moves.size)
  moves_list_each_team_once(moves, back)
  count_same(teams, before, team => after(moves[team]))
}

proof fn keeps_gains(
  games: [IndexedGame],
  twins: [IndexedGame],
  moves: [Int],
  back: [Int],
  cap: Cap,
  team: Int,
) {
  require are_moved(games, twins, moves, cap), undoes(back, moves), 0 <= team < moves.size
  decreases games.size
  claim victories(games, cap).sum(won => gain(won, team))
    == victories(twins, cap).sum(won => gain(won, moves[team]))

  if games.size > 0 {
    keeps_gains(games[..games.size - 1], twins[..games.size - 1], moves, back, cap, team)
  }
}

proof fn keeps_figures(
  a: Season,
  b: Season,
  moves: [Int],
  back: [Int],
  before: Standing,
  after: Standing,
) {
  require is_relisted(a, b, moves, back), is_accurate(a, before)
  require after == Standing { ..before, team: moves[before.team], tie_place: after.tie_place }
  claim is_accurate(b, after)

  spec (team, moved) = (before.team, after.team)
  prove every other in 0..moves.size {
    is_stronger(a, team, other) == is_stronger(b, moved, moves[other])
      and is_stronger(a, other, team) == is_stronger(b, moves[other], moved)
  } by {
    keeps_best_chain(a, b, moves, back, team, other)

    // The chain back is kept too.
    keeps_best_chain(a, b, moves, back, other, team)
  }

  keeps_count(
    moves,
    back,
    other => is_stronger(a, team, other),
    other => is_stronger(b, moved, other),
  )
  keeps_count(
    moves,
    back,
    other => is_stronger(a, other, team),
    other => is_stronger(b, other, moved),
  )
  keeps_gains(a.games, b.games, moves, back, a.cap, team)
}
