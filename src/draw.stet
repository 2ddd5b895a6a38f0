// Who meets whom in a single-elimination bracket. It depends only on the size of the field.

// Where one side of a match comes from. Matches are numbered from 1, as seeds are.
pub type Source = seed(Int) | winner_of(Int)

pub data Pairing { round: Int, sources: [Source; 2] }

// Returns the matches in order of number, so the final is last. A bye isn't a match.
pub fn pairings(teams: Size) -> List<Pairing> {
  require teams >= 2

  var drawn = List<Pairing>(), round = 1
  var line = seed_order(teams).map(seed => Source.seed(seed))
  while line.size > 1 {
    var advancing = List<Source>()
    for pair in 0..line.size / 2 {
      (upper, lower) = (line[2 * pair], line[2 * pair + 1])
      if lower is :seed(seed) and seed > teams {
        advancing.push(upper)
      } else {
        drawn.push(Pairing { round, sources: [upper, lower] })
        advancing.push(:winner_of(drawn.size))
      }
    }

    line = advancing
    round += 1
  }

  drawn
}

// Neighbors meet in the first round, and the better seed of each two comes first.
fn seed_order(teams: Size) -> List<Int> {
  var order: List<Int> = [1, 2]
  while order.size < teams {
    sum = 2 * order.size + 1
    order = order.flat_map(seed => [seed, sum - seed])
  }

  order
}
