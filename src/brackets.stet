// The playoffs as they stand. Sides and winners aren't stored, but worked out for each request.
import json { Json }
import ./draw { Source }
import ./games { Report }
import ./teams { Team }

pub data Entrant { seed: Int, team: Team }

pub data Match {
  number: Int,
  round: Int,
  sides: [Entrant?; 2],
  game: Report? = none,
  forfeited_by: Entrant? = none,
  winner: Entrant? = none,
}

pub Match is Json { writes_null = true }

pub type Bracket {
  pub readonly teams: Size,
  pub readonly champion: Entrant?,
  pub readonly matches: List<Match>,
}

pub Bracket is Json { writes_null = true }

// The field is in order of seed.
pub fn Bracket.new(field: [Team]) -> Bracket {
  var matches = List<Match>()
  for at, pairing in draw.pairings(field.size) {
    [upper, lower] = pairing.sources
    sides = [side_from(upper, field, matches), side_from(lower, field, matches)]
    matches.push(Match { number: at + 1, round: pairing.round, sides })
  }

  Bracket { teams: field.size, champion: matches[matches.size - 1].winner, matches }
}

fn side_from(source: Source, field: [Team], earlier: [Match]) -> Entrant? {
  match source {
    :seed(seed) => Entrant { seed, team: field[seed - 1] }
    :winner_of(number) => earlier[number - 1].winner
  }
}
