// Makeup games, for teams that the chains can't compare.
import ./chains { Chains }
import ./rules { beaten, best_chain, counted, is_stronger, victor }
import ./season { IndexedGame, Season }
import ./seeding { Standing }

part proofs/makeups

// Returns the margin by which either team has to win a makeup game to outrank the other. It's none
// if one outranks the other already, or both chains are at the cap, which no win can exceed.
pub fn margin_to_settle(found: Chains, team: Size, other: Size) -> Int? {
  claim (result is not none) == can_be_settled(found.season, team, other)
  claim if result is some(runs) { runs == best_chain(found.season, team, other) + 1 }

  strength = found.strength(team, other)
  if strength != found.strength(other, team) or strength == found.season.cap { return none }
  strength + 1
}

pub spec fn can_be_settled(season: Season, team: Int, other: Int) -> Bool {
  best_chain(season, team, other) == best_chain(season, other, team)
    and best_chain(season, team, other) < season.cap
}

// Nobody plays a makeup game for nothing: whichever team wins by the margin outranks the other.
// The win may be anywhere among the games, as it is if it's given the date of the rainout, and
// scores that don't count may come and go.
pub proof fn winning_settles_it(
  found: Chains,
  team: Size,
  other: Size,
  game: IndexedGame,
  after: Season,
) {
  require team < found.season.team_count, other < found.season.team_count
  require team != other, game.is_confirmed, found.season.games.size < Size.max_items()
  require (victor(game), beaten(game)) == (team, other)
    or (victor(game), beaten(game)) == (other, team)
  require is_permutation(
    rules.victories(after.games, after.cap),
    rules.victories(found.season.games + [game], found.season.cap),
  )
  claim if margin_to_settle(found, team, other) is some(runs)
      and max(rules.lead(game), -rules.lead(game)) >= runs {
    is_stronger(after, victor(game), beaten(game))
  }

  spec played_last = Season {
    team_count: found.season.team_count,
    cap: found.season.cap,
    games: found.season.games + [game],
  }

  rules.win_is_a_chain(played_last, game)
  win_adds_no_chain_back(found.season, played_last, game)

  // The real season has the same victories, and so the same strength each way.
  rules.same_best_chains(after, played_last, team, other)
  rules.same_best_chains(after, played_last, other, team)
}

// The teams are given as positions in the standings.
pub data Makeup { upper: Size, lower: Size, win_by: Int }

// Neighbors in the standings come first, since only a tiebreak separates them.
pub fn suggest(found: Chains, standings: [Standing]) -> List<Makeup> {
  claim every game in result { is_worth_playing(found.season, standings, game) }
  claim every upper in 0..standings.size, lower in upper + 1..standings.size {
    is_covered(found.season, standings, result, upper, lower)
  }

  // The order is strict, so no game is listed twice.
  claim every second in 0..result.size, first in 0..second {
    is_listed_before(result[first], result[second])
  }

  var games = List<Makeup>()
  for upper in 0..standings.size {
    for lower in upper + 1..standings.size {
      // No needless game has been listed.
      invariant every game in games { is_worth_playing(found.season, standings, game) }

      // No game that a higher seed needs has been missed.
      invariant every a in 0..upper, b in a + 1..standings.size {
        is_covered(found.season, standings, games, a, b)
      }

      // The pairs are found in order, so none is found twice.
      invariant every game in games {
        game.upper < upper or (game.upper == upper and game.lower < lower)
      }

      invariant every second in 0..games.size, first in 0..second {
        games[first].upper != games[second].upper or games[first].lower != games[second].lower
      }

      if margin_to_settle(found, standings[upper].team, standings[lower].team) is some(win_by) {
        games.push(Makeup { upper, lower, win_by })
      }
    }
  }

  games.sorted_by(game => (game.lower - game.upper, game.upper))
}

spec fn is_listed_before(first: Makeup, second: Makeup) -> Bool {
  (gap, next_gap) = (first.lower - first.upper, second.lower - second.upper)
  gap < next_gap or (gap == next_gap and first.upper < second.upper)
}

spec fn is_worth_playing(season: Season, standings: [Standing], game: Makeup) -> Bool {
  if not (game.upper < game.lower < standings.size) { return false }
  (team, other) = (standings[game.upper].team, standings[game.lower].team)
  can_be_settled(season, team, other) and game.win_by == best_chain(season, team, other) + 1
}

spec fn is_covered(
  season: Season,
  standings: [Standing],
  games: [Makeup],
  upper: Int,
  lower: Int,
) -> Bool {
  if 0 <= upper < lower < standings.size
      and can_be_settled(season, standings[upper].team, standings[lower].team) {
    any game in games { game.upper == upper and game.lower == lower }
  } else {
    true
  }
}
