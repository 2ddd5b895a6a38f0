// Makeup games, for teams that the chains can't compare.
import ./chains { Chains }
import ./seeding { Standing }

// Returns the margin by which either team has to win a makeup game to outrank the other. It's none
// if one outranks the other already, or both chains are at the cap, which no win can exceed.
pub fn margin_to_settle(found: Chains, team: Size, other: Size) -> Int? {
  strength = found.strength(team, other)
  if strength != found.strength(other, team) or strength == found.season.cap { return none }
  strength + 1
}

// The teams are given as positions in the standings.
pub data Makeup { upper: Size, lower: Size, win_by: Int }

// Neighbors in the standings come first, since only a tiebreak separates them.
pub fn suggest(found: Chains, standings: [Standing]) -> List<Makeup> {
  var games = List<Makeup>()
  for upper in 0..standings.size {
    for lower in upper + 1..standings.size {
      if margin_to_settle(found, standings[upper].team, standings[lower].team) is some(win_by) {
        games.push(Makeup { upper, lower, win_by })
      }
    }
  }

  games.sorted_by(game => game.lower - game.upper)
}
