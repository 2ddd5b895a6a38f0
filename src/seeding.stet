// Puts the teams in order, and says why one is above another.
import json { Json }
import ./chains { Chains }
import ./season { Cap, Game }

pub data Standing { team: Size, outranks: Int, outranked_by: Int, run_difference: Int }

// Returns every team's standing, with the top seed first.
//
// A team that outranks another also outranks all that the other does, and is outranked by fewer.
// So sorting by chain record never goes against a chain, and also places teams that have none.
pub fn seed(chains: Chains) -> List<Standing> {
  standings = List.filled_by(chains.season.team_count, team => standing_of(chains, team))
  standings.sorted_by(
    standing => (-standing.chain_record(), -standing.run_difference, standing.team)
  )
}

fn Standing.chain_record(self) -> Int { @outranks - @outranked_by }

fn standing_of(chains: Chains, team: Size) -> Standing {
  teams = List.filled_by(chains.season.team_count, other => other)
  Standing {
    team,
    outranks: teams.count(other => chains.outranks(team, other)),
    outranked_by: teams.count(other => chains.outranks(other, team)),
    run_difference: chains.season.games.sum(game => runs_gained(game, team, chains.season.cap)),
  }
}

fn runs_gained(game: Game, team: Size, cap: Cap) -> Int {
  if game.winner().team == team { return game.margin(cap) }
  if game.loser().team == team { -game.margin(cap) } else { 0 }
}

// What separates two teams. Each applies only if those before it don't.
pub type Reason = stronger_chain | chain_record | run_difference | name
pub Reason is Json

pub fn reason(chains: Chains, upper: Standing, lower: Standing) -> Reason {
  if chains.outranks(upper.team, lower.team) { return :stronger_chain }
  if upper.chain_record() != lower.chain_record() { return :chain_record }
  if upper.run_difference != lower.run_difference { :run_difference } else { :name }
}
