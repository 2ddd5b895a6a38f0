// The playoffs as they stand. Sides and winners aren't stored, but worked out for each request.
import error
import json { Json }
import sql { Row }
import ./draw { Source }
import ./games { Report }
import ./teams { Team }

pub data Entrant { seed: Int, team: Team }

pub data Forfeit is Row { match_number: Int, absent_id: Int, winner_id: Int }

// ## A match

pub type Match {
  pub readonly number: Int,
  pub readonly round: Int,
  pub readonly sides: [Entrant?; 2],
  pub readonly game: Report? = none,
  pub readonly forfeited_by: Entrant? = none,
  pub readonly winner: Entrant? = none,
}

pub Match is Json { writes_null = true }

pub fn Match.has_result(self) -> Bool { @game is not none or @forfeited_by is not none }

// Returns the sides in the order that they're named, or none if it isn't between those two teams.
fn Match.between(self, team_id: Int, other_id: Int) -> (Entrant, Entrant)? {
  (upper, lower) = (try @sides[0], try @sides[1])
  ids = (upper.team.id.value, lower.team.id.value)
  if ids == (team_id, other_id) { return (upper, lower) }
  if ids == (other_id, team_id) { (lower, upper) } else { none }
}

fn Match.opponent_of(self, team_id: Int) -> Int? {
  (upper_id, lower_id) = ((try @sides[0]).team.id.value, (try @sides[1]).team.id.value)
  if team_id == upper_id { return lower_id }
  if team_id == lower_id { upper_id } else { none }
}

// A score that the match already has is left to the caller, since this report may confirm it.
pub fn Match.check_report(self, reporter_id: Int, opponent_id: Int, is_tied: Bool) {
  if @between(reporter_id, opponent_id) is none {
    fail error.forbidden("That match isn't between your team and that opponent.")
  }

  if is_tied {
    fail error.bad_request("A match can't end in a tie.", code: "tied_match")
  }

  if @forfeited_by is not none {
    fail error.conflict("That match has been forfeited.", code: "match_decided")
  }
}

// Returns the forfeit to store.
pub fn Match.check_forfeit(self, absent_id: Int) -> Forfeit {
  winner_id = @opponent_of(absent_id)
    else fail error.bad_request("That team isn't a side of that match.", code: "not_a_side")
  if @has_result() {
    fail error.conflict("That match already has a result.", code: "match_has_result")
  }

  Forfeit { match_number: @number, absent_id, winner_id }
}

fn Match.add_score(edit self, game: Report) {
  (reporter, opponent) =
    @between(game.reporter_id, game.opponent_id) else panic("a score is between its match's sides")
  @game = game
  if game.is_confirmed {
    @winner = if game.reporter_runs > game.opponent_runs { reporter } else { opponent }
  }
}

fn Match.add_forfeit(edit self, forfeit: Forfeit) {
  (absent, present) = @between(forfeit.absent_id, forfeit.winner_id)
    else panic("a forfeit is between its match's sides")
  @forfeited_by = absent
  @winner = present
}

// ## The bracket

pub type Bracket {
  pub readonly teams: Size,
  pub readonly champion: Entrant?,
  pub readonly matches: List<Match>,
}

pub Bracket is Json { writes_null = true }

// The field is in order of seed.
pub fn Bracket.new(field: [Team], scores: [Report], forfeits: [Forfeit]) -> Bracket {
  var matches = List<Match>()
  for at, pairing in draw.pairings(field.size) {
    [upper, lower] = pairing.sources
    sides = [side_from(upper, field, matches), side_from(lower, field, matches)]
    var next = Match { number: at + 1, round: pairing.round, sides }
    if scores.first_where(game => game.match_number == at + 1) is some(game) {
      next.add_score(game)
    } else if forfeits.first_where(each => each.match_number == at + 1) is some(forfeit) {
      next.add_forfeit(forfeit)
    }

    matches.push(next)
  }

  Bracket { teams: field.size, champion: matches[matches.size - 1].winner, matches }
}

fn side_from(source: Source, field: [Team], earlier: [Match]) -> Entrant? {
  match source {
    :seed(seed) => Entrant { seed, team: field[seed - 1] }
    :winner_of(number) => earlier[number - 1].winner
  }
}

pub fn Bracket.find(self, number: Int) -> Match {
  if not (1 <= number <= @matches.size) { fail error.not_found("No match has that number.") }
  @matches[number - 1]
}

pub fn Bracket.find_ready(self, number: Int) -> Match {
  found = @find(number)
  if found.sides.has(none) {
    fail error.conflict("A side of that match isn't known yet.", code: "match_not_ready")
  }

  found
}

// Removing a match's result takes its winner back out of the next, which mustn't have one.
pub fn Bracket.check_removal(self, number: Int) {
  winner = @find(number).winner else return
  if @matches[number..].any(later => later.sides.has(winner) and later.has_result()) {
    fail error.conflict("The winner's next match has a result.", code: "later_match_has_result")
  }
}
