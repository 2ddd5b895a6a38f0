// Seasons for tests, and a slow model of the spec that shares no code with the program.
import ./season { Cap, IndexedGame, Runs, Season, Side }

// Each score is a team, its runs, the other team and its runs. All of them are confirmed.
pub fn season_of(teams: Size, cap: Cap, scores: [(Size, Runs, Size, Runs)]) -> Season {
  games = List.filled_by(scores.size, id => {
    (team, runs, other, other_runs) = scores[id]
    IndexedGame {
      id,
      reporter: Side { team, runs },
      opponent: Side { team: other, runs: other_runs },
      is_confirmed: true,
    }
  })

  Season { team_count: teams, cap, games }
}

// With so few teams and runs, generated seasons are full of rematches, circles and equal chains.
pub const team_count = 6
pub type Team = Int where 0 <= it < team_count
pub type FewRuns = Int where 0 <= it <= 6
pub type SmallCap = Int where 1 <= it <= 5

pub data Played { team: Team, runs: FewRuns, other: Team, other_runs: FewRuns, is_confirmed: Bool }
  where team != other

pub data Sample { cap: SmallCap, played: List<Played> }

pub fn Sample.season(self) -> Season {
  games = List.filled_by(@played.size, id => {
    played = @played[id]
    IndexedGame {
      id,
      reporter: Side { team: played.team, runs: played.runs },
      opponent: Side { team: played.other, runs: played.other_runs },
      is_confirmed: played.is_confirmed,
    }
  })

  Season { team_count, cap: @cap, games }
}

// Returns how many runs `team` won the game by over `other`, which is negative if it lost.
pub fn Played.lead(self, team: Int, other: Int) -> Int {
  if not @is_confirmed { return 0 }
  if @team == team and @other == other { return @runs - @other_runs }
  if @team == other and @other == team { return @other_runs - @runs }
  0
}

// Tries every chain that doesn't visit a team twice, and returns the strength of the best.
pub fn Sample.best_chain(self, from: Int, to: Int, visited: List<Int> = []) -> Int {
  if from == to { return @cap }
  var best = 0
  for next in 0..team_count {
    margin = @played.map(played => played.lead(from, next)).max() else 0
    if margin > 0 and not visited.has(next) {
      best = max(best, min(margin, @best_chain(next, to, visited + [from])))
    }
  }

  best
}

// Tries every chain whose wins are all by `runs` or more, and returns the length of the shortest.
pub fn Sample.fewest_games(self, from: Int, to: Int, runs: Int, visited: List<Int> = []) -> Int? {
  if from == to { return 0 }
  var lengths = List<Int>()
  for next in 0..team_count {
    if visited.has(next) or not @played.any(played => played.lead(from, next) >= runs) { continue }
    if @fewest_games(next, to, runs, visited + [from]) is some(rest) { lengths.push(rest + 1) }
  }

  lengths.min()
}
