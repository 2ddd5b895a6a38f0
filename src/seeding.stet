// Puts the teams in order, and says why one is above another.
import json { Json }
import ./chains { Chains }
import ./rules { gain, is_stronger, victories }
import ./season { Cap, IndexedGame, Season }

part proofs/seeding, proofs/renames

// A closed season has each team's final place, which is its position in the seeds that were stored
// when the season closed.
pub type Stage = open | closed(List<Int>)

// In a closed season, each team has a final place of its own.
pub spec fn fits(stage: Stage, team_count: Int) -> Bool {
  :closed(places) = stage else return true
  places.size == team_count
    and every second in 0..places.size, first in 0..second { places[first] != places[second] }
}

pub data Standing {
  team: Size,
  outranks: Int,
  outranked_by: Int,
  run_difference: Int,
  tie_place: Int,  // This is the last tiebreak, and the smaller goes first.
}

// Returns every team's standing, with the top seed first.
//
// A team that outranks another also outranks all that the other does, and is outranked by fewer.
// So sorting by chain record never goes against a chain, and also places teams that have none.
pub fn seed(chains: Chains, stage: Stage) -> List<Standing> {
  proved require fits(stage, chains.season.team_count)
  claim never panics

  // Each team has one seed, and none is below a team that it has the stronger chain to.
  claim result.size == chains.season.team_count
  claim every team in 0..result.size {
    any standing in result { standing.team == team }
  }

  claim every upper in 0..result.size, lower in upper + 1..result.size {
    not is_stronger(chains.season, result[lower].team, result[upper].team)
  }

  // The figures are right, and the tiebreaks are applied in order.
  claim every standing in result { is_accurate(chains.season, standing) }
  claim every standing in result { has_right_tie_place(stage, standing) }
  claim every upper in 0..result.size, lower in upper + 1..result.size {
    goes_before(result[upper], result[lower])
  }

  standings = List.filled_by(
    chains.season.team_count,
    team => standing_of(chains, team, stage.tie_place(team)),
  )
  seeds = standings.sorted_by(
    standing => (-standing.chain_record(), -standing.run_difference, standing.tie_place)
  )
  prove every upper in 0..seeds.size, lower in upper + 1..seeds.size {
    not is_stronger(chains.season, seeds[lower].team, seeds[upper].team)
  } by {
    stronger_has_better_record(chains.season, seeds[lower], seeds[upper])
  }

  seeds
}

// All that matters of the games is who beat whom, and by how many counted runs. The seeds don't
// depend on their order, their ids, who reported them, unconfirmed scores or runs past the cap.
pub proof fn only_victories_matter(a: Chains, b: Chains, stage: Stage) {
  require a.season.team_count == b.season.team_count, fits(stage, a.season.team_count)
  require rules.have_same_victories(a.season, b.season)
  claim seed(a, stage) == seed(b, stage)

  spec (first, second) = (seed(a, stage), seed(b, stage))
  has_same_standings(a.season, b.season, first, second, stage)
  has_same_standings(b.season, a.season, second, first, stage)
  same_members_sorted(first, second, (upper, lower) => goes_before(upper, lower))
}

// The same season, with its teams listed in another order, as after a rename. `moves` has each
// team's new position, and `back` undoes it.
pub spec fn is_relisted(a: Season, b: Season, moves: [Int], back: [Int]) -> Bool {
  has_moved_games(a, b, moves)
    and has_moved_games(b, a, back)
    and undoes(back, moves)
    and undoes(moves, back)
}

// Once each team's final place is its seed, it keeps that seed and its figures wherever it's
// listed.
pub proof fn final_places_keep_the_seeds(
  a: Chains,
  a_stage: Stage,
  b: Chains,
  b_places: List<Int>,
  moves: [Int],
  back: [Int],
) {
  require is_relisted(a.season, b.season, moves, back)
  require fits(a_stage, moves.size), fits(:closed(b_places), moves.size)
  require every at, standing in seed(a, a_stage) { b_places[moves[standing.team]] == at }
  claim every at, standing in seed(a, a_stage) {
    seed(b, :closed(b_places))[at]
      == Standing { ..standing, team: moves[standing.team], tie_place: at }
  }

  spec (before, after) = (seed(a, a_stage), seed(b, :closed(b_places)))
  spec kept = range_list(0, before.size)
    .map(at => Standing { ..before[at], team: moves[before[at].team], tie_place: at })
  prove every at in 0..kept.size { is_accurate(b.season, kept[at]) } by {
    keeps_figures(a.season, b.season, moves, back, before[at], kept[at])
  }

  prove every team in 0..moves.size {
    any standing in kept { standing.team == team }
  } by {
    prove any at in 0..before.size { before[at].team == back[team] and kept[at].team == team }
  }

  has_same_standings(b.season, b.season, kept, after, :closed(b_places))
  has_same_standings(b.season, b.season, after, kept, :closed(b_places))
  same_members_sorted(kept, after, (upper, lower) => goes_before(upper, lower))
}

spec fn is_accurate(season: Season, standing: Standing) -> Bool {
  teams = range_list(0, season.team_count)
  standing.team < season.team_count
    and standing.outranks == teams.count(other => is_stronger(season, standing.team, other))
    and standing.outranked_by == teams.count(other => is_stronger(season, other, standing.team))
    and standing.run_difference
      == victories(season.games, season.cap).sum(won => gain(won, standing.team))
}

spec fn goes_before(upper: Standing, lower: Standing) -> Bool {
  lead = (upper.outranks - upper.outranked_by) - (lower.outranks - lower.outranked_by)
  if lead != 0 { return lead > 0 }
  if upper.run_difference != lower.run_difference {
    return upper.run_difference > lower.run_difference
  }

  upper.tie_place < lower.tie_place
}

spec fn has_right_tie_place(stage: Stage, standing: Standing) -> Bool {
  :closed(places) = stage else return standing.tie_place == standing.team
  places.get(standing.team) == standing.tie_place
}

// Both standings are right, and `upper` is the one that `seed` puts first.
pub spec fn is_seeded_above(season: Season, upper: Standing, lower: Standing) -> Bool {
  is_accurate(season, upper) and is_accurate(season, lower) and goes_before(upper, lower)
}

fn Standing.chain_record(self) -> Int { @outranks - @outranked_by }

// Level teams go by name, which is the order that they're listed in. In a closed season they go by
// their final places, since those have the order of the names as they were then.
fn Stage.tie_place(self, team: Size) -> Int {
  match self {
    :open => team
    :closed(places) => places[team]
  }
}

fn standing_of(chains: Chains, team: Size, tie_place: Int) -> Standing {
  proved require team < chains.season.team_count
  claim result.team == team and is_accurate(chains.season, result)
  claim result.tie_place == tie_place

  teams = List.filled_by(chains.season.team_count, other => other)
  prove teams == range_list(0, chains.season.team_count)
  proof only_victories_gain(chains.season.games, chains.season.cap, team)
  Standing {
    team,
    outranks: teams.count(other => chains.outranks(team, other)),
    outranked_by: teams.count(other => chains.outranks(other, team)),
    run_difference: chains.season.games.sum(game => runs_gained(game, team, chains.season.cap)),
    tie_place,
  }
}

fn runs_gained(game: IndexedGame, team: Size, cap: Cap) -> Int {
  claim result == gain(rules.victory(game, cap), team)

  if game.winner().team == team { return game.margin(cap) }
  if game.loser().team == team { -game.margin(cap) } else { 0 }
}

// What separates two teams. Each applies only if those before it don't.
pub type Reason = stronger_chain | chain_record | run_difference | name
pub Reason is Json

pub fn reason(chains: Chains, upper: Standing, lower: Standing) -> Reason {
  proved require is_seeded_above(chains.season, upper, lower)
  claim (result is :stronger_chain) == is_stronger(chains.season, upper.team, lower.team)
  claim decides(chains.season, result, upper, lower)

  proof stronger_has_better_record(chains.season, lower, upper)
  if chains.outranks(upper.team, lower.team) { return :stronger_chain }
  if upper.chain_record() != lower.chain_record() { return :chain_record }
  if upper.run_difference != lower.run_difference { :run_difference } else { :name }
}

// The upper team is ahead on this count, and the two are level on all those before it.
pub spec fn decides(season: Season, given: Reason, upper: Standing, lower: Standing) -> Bool {
  chain_lead = rules.best_chain(season, upper.team, lower.team)
    - rules.best_chain(season, lower.team, upper.team)
  record_lead = (upper.outranks - upper.outranked_by) - (lower.outranks - lower.outranked_by)
  run_lead = upper.run_difference - lower.run_difference
  match given {
    :stronger_chain => chain_lead > 0
    :chain_record => chain_lead == 0 and record_lead > 0
    :run_difference => chain_lead == 0 and record_lead == 0 and run_lead > 0
    :name =>
      chain_lead == 0 and record_lead == 0 and run_lead == 0 and upper.tie_place < lower.tie_place
  }
}
