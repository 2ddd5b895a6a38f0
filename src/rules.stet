// SPEC.md's words as definitions, for claims to use. They call nothing of the program's, so a slip
// in the code can't change what the claims mean.
import ./season { IndexedGame, Season }

part proofs/rules

pub spec fn lead(game: IndexedGame) -> Int { game.reporter.runs - game.opponent.runs }

pub spec fn victor(game: IndexedGame) -> Int {
  if lead(game) > 0 { game.reporter.team } else { game.opponent.team }
}

pub spec fn beaten(game: IndexedGame) -> Int {
  if lead(game) > 0 { game.opponent.team } else { game.reporter.team }
}

// "Only scores confirmed by both sides count, in whole runs up to the cap."
pub spec fn counted(game: IndexedGame, cap: Int) -> Int {
  if game.is_confirmed { min(max(lead(game), -lead(game)), cap) } else { 0 }
}

// "A chain is only as strong as its narrowest margin." This one is worth at least `runs`.
pub spec fn is_chain(season: Season, wins: [IndexedGame], from: Int, to: Int, runs: Int) -> Bool {
  runs >= 1
    and wins.size >= 1
    and victor(wins[0]) == from
    and beaten(wins[wins.size - 1]) == to
    and (every at in 1..wins.size { beaten(wins[at - 1]) == victor(wins[at]) })
    and (every win in wins { season.games.has(win) and counted(win, season.cap) >= runs })
}

pub spec data AnyGames { games: List<IndexedGame> }

pub spec fn has_chain(season: Season, from: Int, to: Int, runs: Int) -> Bool {
  opaque
  any wins: AnyGames { is_chain(season, wins.games, from, to, runs) }
}

// The strength of the best chain, or 0 if there's none.
pub spec fn best_chain(season: Season, from: Int, to: Int) -> Int {
  opaque

  claim 0 <= result <= season.cap

  best_up_to(season, from, to, season.cap)
}

spec fn best_up_to(season: Season, from: Int, to: Int, most: Int) -> Int {
  decreases most
  claim 0 <= result <= max(most, 0)
  claim result == 0 or has_chain(season, from, to, result)
  claim every runs in result + 1..=most { not has_chain(season, from, to, runs) }

  if most <= 0 { return 0 }
  if has_chain(season, from, to, most) { most } else { best_up_to(season, from, to, most - 1) }
}

// "Its best chain to that team is stronger than the best chain back."
pub spec fn is_stronger(season: Season, team: Int, other: Int) -> Bool {
  best_chain(season, team, other) > best_chain(season, other, team)
}

// All that's meant to matter about a game. It has no id, and doesn't say who reported it.
pub spec data Victory { winner: Int, loser: Int, runs: Int }

pub spec fn victory(game: IndexedGame, cap: Int) -> Victory {
  Victory { winner: victor(game), loser: beaten(game), runs: counted(game, cap) }
}

pub spec fn victories(games: [IndexedGame], cap: Int) -> [Victory] {
  games.filter(game => counted(game, cap) > 0).map(game => victory(game, cap))
}

pub spec fn have_same_victories(a: Season, b: Season) -> Bool {
  is_permutation(victories(a.games, a.cap), victories(b.games, b.cap))
}

pub spec fn gain(won: Victory, team: Int) -> Int {
  if won.winner == team { won.runs } else if won.loser == team { -won.runs } else { 0 }
}
