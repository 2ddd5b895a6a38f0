// The playoffs as they stand. Sides and winners aren't stored, but worked out for each request.
import error
import json { Json }
import sql { Row }
import ./draw { Pairing, Source }
import ./game_rows { Game }
import ./teams { Team }

pub data Entrant { seed: Int, team: Team }

pub data Forfeit is Row { match_number: Int, absent_id: Int, winner_id: Int }

// ## A match

pub type Match {
  pub readonly number: Int,
  pub readonly round: Int,
  pub readonly sides: [Entrant?; 2],
  pub readonly game: Game? = none,
  pub readonly forfeited_by: Entrant? = none,
  pub readonly winner: Entrant? = none,
}

pub Match is Json { writes_null = true }

pub fn Match.has_result(self) -> Bool { @game is not none or @forfeited_by is not none }

// Returns the sides in the order that they're named, or none if it isn't between those two teams.
fn Match.between(self, team_id: Int, other_id: Int) -> (Entrant, Entrant)? {
  (upper, lower) = (try @sides[0], try @sides[1])
  ids = (upper.team.id.value, lower.team.id.value)
  if ids == (team_id, other_id) { return (upper, lower) }
  if ids == (other_id, team_id) { (lower, upper) } else { none }
}

fn Match.opponent_of(self, team_id: Int) -> Int? {
  (upper_id, lower_id) = ((try @sides[0]).team.id.value, (try @sides[1]).team.id.value)
  if team_id == upper_id { return lower_id }
  if team_id == lower_id { upper_id } else { none }
}

// A score that the match already has is left to the caller, since this report may confirm it.
pub fn Match.check_report(self, reporter_id: Int, opponent_id: Int, is_tied: Bool) {
  claim succeeds
    == (is_between(self, reporter_id, opponent_id) and not is_tied and @forfeited_by is none)

  if @between(reporter_id, opponent_id) is none {
    fail error.forbidden("That match isn't between your team and that opponent.")
  }

  if is_tied {
    fail error.bad_request("A match can't end in a tie.", code: "tied_match")
  }

  if @forfeited_by is not none {
    fail error.conflict("That match has been forfeited.", code: "match_decided")
  }
}

// Returns the forfeit to store.
pub fn Match.check_forfeit(self, absent_id: Int) -> Forfeit {
  claim succeeds
    == (is_undecided(self)
      and @sides.all(side => side is not none)
      and @sides.any(side => id_of(side) == absent_id))
  claim if succeeds {
    result.match_number == @number
      and result.absent_id == absent_id
      and is_between(self, absent_id, result.winner_id)
  }

  winner_id = @opponent_of(absent_id)
    else fail error.bad_request("That team isn't a side of that match.", code: "not_a_side")
  if @has_result() {
    fail error.conflict("That match already has a result.", code: "match_has_result")
  }

  Forfeit { match_number: @number, absent_id, winner_id }
}

fn Match.add_score(edit self, game: Game) {
  require game.reporter_runs != game.opponent_runs

  (reporter, opponent) =
    @between(game.reporter_id, game.opponent_id) else panic("a score is between its match's sides")
  @game = game
  if game.is_confirmed {
    @winner = if game.reporter_runs > game.opponent_runs { reporter } else { opponent }
  }
}

fn Match.add_forfeit(edit self, forfeit: Forfeit) {
  (absent, present) = @between(forfeit.absent_id, forfeit.winner_id)
    else panic("a forfeit is between its match's sides")
  @forfeited_by = absent
  @winner = present
}

// ## The bracket

pub type Bracket {
  pub readonly teams: Size,
  pub readonly champion: Entrant?,
  pub readonly matches: List<Match>,
}

pub Bracket is Json { writes_null = true }

// The field is in order of seed.
pub fn Bracket.new(field: [Team], games: [Game], forfeits: [Forfeit]) -> Bracket {
  spec drawn = draw.pairings(field.size)
  claim result.teams == field.size and result.matches.size == drawn.size
  claim result.champion == result.matches[drawn.size - 1].winner
  claim every at in 0..drawn.size { is_as_drawn(result.matches, at, drawn[at], field) }
  claim every each in result.matches { has_stored_result(each, games, forfeits) }
  claim every each in result.matches { has_rightful_winner(each) }

  var matches = List<Match>()
  for at, pairing in draw.pairings(field.size) {
    [upper, lower] = pairing.sources
    sides = [side_from(upper, field, matches), side_from(lower, field, matches)]
    var next = Match { number: at + 1, round: pairing.round, sides }
    if games.first_where(game => game.match_number == at + 1) is some(game) {
      next.add_score(game)
    } else if forfeits.first_where(each => each.match_number == at + 1) is some(forfeit) {
      next.add_forfeit(forfeit)
    }

    matches.push(next)
  }

  Bracket { teams: field.size, champion: matches[matches.size - 1].winner, matches }
}

fn side_from(source: Source, field: [Team], earlier: [Match]) -> Entrant? {
  match source {
    :seed(seed) => Entrant { seed, team: field[seed - 1] }
    :winner_of(number) => earlier[number - 1].winner
  }
}

pub fn Bracket.find(self, number: Int) -> Match {
  claim succeeds == (1 <= number <= @matches.size)
  claim if succeeds { result == @matches[number - 1] }

  if not (1 <= number <= @matches.size) { fail error.not_found("No match has that number.") }
  @matches[number - 1]
}

pub fn Bracket.find_ready(self, number: Int) -> Match {
  found = @find(number)
  if found.sides.has(none) {
    fail error.conflict("A side of that match isn't known yet.", code: "match_not_ready")
  }

  found
}

// Removing a match's result takes its winner back out of the next, which mustn't have one.
pub fn Bracket.check_removal(self, number: Int) {
  winner = @find(number).winner else return
  if @matches[number..].any(later => later.sides.has(winner) and later.has_result()) {
    fail error.conflict("The winner's next match has a result.", code: "later_match_has_result")
  }
}

// ## What the claims mean

spec fn id_of(side: Entrant?) -> Int? { side?.team.id.value }

spec fn is_between(played: Match, team_id: Int, other_id: Int) -> Bool {
  (upper, lower) = (id_of(played.sides[0]), id_of(played.sides[1]))
  (upper == team_id and lower == other_id) or (upper == other_id and lower == team_id)
}

spec fn is_undecided(played: Match) -> Bool { played.game is none and played.forfeited_by is none }

// Each side is the seed that was drawn there, or the winner so far of the earlier match that was.
spec fn is_as_drawn(matches: [Match], at: Int, pairing: Pairing, field: [Team]) -> Bool {
  matches.get(at) is some(played)
    and played.number == at + 1
    and played.round == pairing.round
    and comes_from(played.sides[0], pairing.sources[0], field, matches[..at])
    and comes_from(played.sides[1], pairing.sources[1], field, matches[..at])
}

spec fn comes_from(side: Entrant?, source: Source, field: [Team], earlier: [Match]) -> Bool {
  match source {
    :seed(seed) =>
      side is some(entrant) and entrant.seed == seed and field.get(seed - 1) == entrant.team
    :winner_of(number) => 1 <= number <= earlier.size and side == earlier[number - 1].winner
  }
}

// A result is shown just if one is stored for that match, and it's between the match's two sides.
spec fn has_stored_result(played: Match, games: [Game], forfeits: [Forfeit]) -> Bool {
  if played.game is some(game) {
    return played.forfeited_by is none
      and games.has(game)
      and game.match_number == played.number
      and is_between(played, game.reporter_id, game.opponent_id)
  }

  if played.forfeited_by is some(absent) {
    return any forfeit in forfeits {
      forfeit.match_number == played.number
        and forfeit.absent_id == absent.team.id.value
        and is_between(played, forfeit.absent_id, forfeit.winner_id)
    }
  }

  (every game in games { game.match_number != played.number })
    and (every forfeit in forfeits { forfeit.match_number != played.number })
}

// The winner is the side with more runs in a confirmed score, or the one that didn't forfeit.
spec fn has_rightful_winner(played: Match) -> Bool {
  if played.game is some(game) and game.is_confirmed {
    lead = game.reporter_runs - game.opponent_runs
    return (played.winner == played.sides[0] or played.winner == played.sides[1])
      and lead != 0
      and id_of(played.winner) == if lead > 0 { game.reporter_id } else { game.opponent_id }
  }

  if played.forfeited_by is none { return played.winner is none }
  (played.winner, played.forfeited_by) == (played.sides[0], played.sides[1])
    or (played.winner, played.forfeited_by) == (played.sides[1], played.sides[0])
}

// No result is left in a match that has just lost one of its sides.
pub proof fn removal_strands_no_result(
  field: [Team],
  games: [Game],
  forfeits: [Forfeit],
  number: Int,
) {
  claim if Bracket(field, games, forfeits) returns bracket
      and bracket.check_removal(number) returns _ {
    every at, pairing in draw.pairings(field.size) {
      if pairing.sources[0] == :winner_of(number) or pairing.sources[1] == :winner_of(number) {
        is_undecided(bracket.matches[at])
      }
    }
  }
}
