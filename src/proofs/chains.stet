// Why the table of strengths ends up holding just the strength of each best chain.
part of chains

spec fn is_square<T: Exact>(grid: [List<T>], size: Int) -> Bool {
  grid.size == size and every row in grid { row.size == size }
}

spec fn are_real_wins(season: Season, wins: [List<IndexedGame?>]) -> Bool {
  is_square(wins, season.team_count) and every from in 0..wins.size, to in 0..wins.size {
    if wins[from][to] is some(game) {
      season.games.has(game) and victor(game) == from and beaten(game) == to
    }
  }
}

spec fn counted_if_any(win: IndexedGame?, cap: Int) -> Int {
  if win is some(game) { counted(game, cap) } else { 0 }
}

spec fn are_as_wide_as(games: [IndexedGame], cap: Int, wins: [List<IndexedGame?>]) -> Bool {
  is_square(wins, wins.size) and every game in games {
    victor(game) < wins.size
      and beaten(game) < wins.size
      and counted(game, cap) <= counted_if_any(wins[victor(game)][beaten(game)], cap)
  }
}

spec fn are_best(season: Season, strengths: [List<Runs>]) -> Bool {
  is_square(strengths, season.team_count)
    and every from in 0..strengths.size, to in 0..strengths.size {
      strengths[from][to] == best_chain(season, from, to)
    }
}

spec fn is_never_too_strong(season: Season, strengths: [List<Runs>]) -> Bool {
  is_square(strengths, season.team_count)
    and every from in 0..strengths.size, to in 0..strengths.size {
      strengths[from][to] <= best_chain(season, from, to)
    }
}

spec fn covers_wins(season: Season, strengths: [List<Runs>]) -> Bool {
  is_square(strengths, season.team_count) and every game in season.games {
    counted(game, season.cap) <= strengths[victor(game)][beaten(game)]
  }
}

// Two chains that meet at one of the first `teams` teams are known to make a longer one.
spec fn joins_below(strengths: [List<Runs>], teams: Int) -> Bool {
  is_square(strengths, strengths.size)
    and teams <= strengths.size
    and every from in 0..strengths.size, via in 0..teams, to in 0..strengths.size {
      strengths[from][to] >= min(strengths[from][via], strengths[via][to])
    }
}

spec fn is_round(before: [List<Runs>], after: [List<Runs>], via: Size) -> Bool {
  is_square(before, before.size)
    and is_square(after, before.size)
    and via < before.size
    and every from in 0..before.size, to in 0..before.size {
      after[from][to] == max(before[from][to], min(before[from][via], before[via][to]))
    }
}

proof fn single_wins_are_chains(
  season: Season,
  wins: [List<IndexedGame?>],
  strengths: [List<Runs>],
) {
  require are_real_wins(season, wins), are_as_wide_as(season.games, season.cap, wins)
  require is_square(strengths, season.team_count)
  require every from in 0..wins.size, to in 0..wins.size {
    strengths[from][to] == counted_if_any(wins[from][to], season.cap)
  }

  claim covers_wins(season, strengths) and is_never_too_strong(season, strengths)

  prove every from in 0..wins.size, to in 0..wins.size {
    strengths[from][to] <= best_chain(season, from, to)
  } by {
    if wins[from][to] is some(game) { rules.win_is_a_chain(season, game) }
  }
}

proof fn round_keeps_bounds(season: Season, before: [List<Runs>], after: [List<Runs>], via: Size) {
  require is_round(before, after, via), joins_below(before, via)
  require covers_wins(season, before), is_never_too_strong(season, before)
  claim covers_wins(season, after) and is_never_too_strong(season, after)
  claim joins_below(after, via + 1)

  prove every from in 0..after.size, to in 0..after.size {
    after[from][to] <= best_chain(season, from, to)
  } by {
    rules.best_chains_join(season, from, via, to)
  }
}

proof fn covers_chain(
  season: Season,
  strengths: [List<Runs>],
  wins: [IndexedGame],
  from: Int,
  to: Int,
  runs: Int,
) {
  require covers_wins(season, strengths), joins_below(strengths, season.team_count)
  require is_chain(season, wins, from, to, runs)
  decreases wins.size
  claim 0 <= from < strengths.size and 0 <= to < strengths.size and runs <= strengths[from][to]

  spec last = wins[wins.size - 1]
  if wins.size > 1 {
    covers_chain(season, strengths, wins[..wins.size - 1], from, victor(last), runs)
  }
}

proof fn joined_strengths_are_best(season: Season, strengths: [List<Runs>]) {
  require covers_wins(season, strengths), joins_below(strengths, season.team_count)
  require is_never_too_strong(season, strengths)
  claim are_best(season, strengths)

  prove every from in 0..strengths.size, to in 0..strengths.size {
    best_chain(season, from, to) <= strengths[from][to]
  } by {
    spec best = best_chain(season, from, to)
    if best > 0 {
      prove every wins: rules.AnyGames {
        if is_chain(season, wins.games, from, to, best) { best <= strengths[from][to] }
      } by {
        covers_chain(season, strengths, wins.games, from, to, best)
      }
    }
  }
}
