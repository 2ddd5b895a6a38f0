// What the seeding is worked out from, and how much each game counts.

pub const max_runs = 999

pub type Runs = Int where 0 <= it <= max_runs

// The most that one win can count for.
pub type Cap = Int where 1 <= it <= max_runs

// A team is known here by its position in the alphabetical list of teams.
pub data Side { team: Size, runs: Runs }

// A game whose teams are given by those positions, and not by their ids.
pub data IndexedGame { id: Int, reporter: Side, opponent: Side, is_confirmed: Bool }

pub data Season { team_count: Size, cap: Cap, games: List<IndexedGame> }
  where every game in games {
    game.reporter.team < team_count and game.opponent.team < team_count
  }

// In a tied game, which side is the winner and which the loser means nothing.
pub fn IndexedGame.winner(self) -> Side {
  if @reporter.runs > @opponent.runs { @reporter } else { @opponent }
}

pub fn IndexedGame.loser(self) -> Side {
  if @reporter.runs > @opponent.runs { @opponent } else { @reporter }
}

// Returns the runs that the win counts for. It's 0 for a tie, or a score that isn't confirmed.
pub fn IndexedGame.margin(self, cap: Cap) -> Runs {
  if @is_confirmed { min(@winner().runs - @loser().runs, cap) } else { 0 }
}
