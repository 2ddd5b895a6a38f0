import ./teams { max_teams }

test seed_order {
  2 => [1, 2]
  3 => [1, 4, 2, 3]
  4 => [1, 4, 2, 3]
  5 => [1, 8, 4, 5, 2, 7, 3, 6]
  9 => [1, 16, 8, 9, 4, 13, 5, 12, 2, 15, 7, 10, 3, 14, 6, 11]
}

test "matches are numbered by round and then down the list, without the byes" {
  expect pairings(2) == [Pairing { round: 1, sources: [:seed(1), :seed(2)] }]
  expect pairings(6) == [
    Pairing { round: 1, sources: [:seed(4), :seed(5)] },
    Pairing { round: 1, sources: [:seed(3), :seed(6)] },
    Pairing { round: 2, sources: [:seed(1), :winner_of(1)] },
    Pairing { round: 2, sources: [:seed(2), :winner_of(2)] },
    Pairing { round: 3, sources: [:winner_of(3), :winner_of(4)] },
  ]
}

fn matches_with(drawn: [Pairing], source: Source) -> List<Pairing> {
  drawn.filter(pairing => pairing.sources.has(source))
}

// Returns the seeds that could be playing as this side, whoever wins.
fn seeds_behind(drawn: [Pairing], source: Source) -> List<Int> {
  match source {
    :seed(seed) => [seed]
    :winner_of(number) => drawn[number - 1].sources.flat_map(each => seeds_behind(drawn, each))
  }
}

// A league has so few sizes that these tests try them all.

test "each team enters once, and each winner plays once in the next round" {
  for size in 2..=max_teams {
    drawn = pairings(size)
    expect drawn.size == size - 1 and drawn.map(pairing => pairing.round).is_sorted()
    expect seeds_behind(drawn, :winner_of(drawn.size)).sorted()
      == List.filled_by(size, at => at + 1)
    for at, pairing in drawn[..drawn.size - 1] {
      expect matches_with(drawn, :winner_of(at + 1)).map(next => next.round) == [pairing.round + 1]
    }
  }
}

test "the best seeds get one bye each, and just enough of them to fill the second round" {
  for size in 2..=max_teams {
    drawn = pairings(size)
    byes = [2, 4, 8, 16, 32, 64, 128].filter(places => places >= size)[0] - size
    for seed in 1..=size {
      expect matches_with(drawn, :seed(seed)).map(first => first.round)
        == [if seed <= byes { 2 } else { 1 }]
    }
  }
}

test "seeds 1 and 2 can meet only in the final" {
  for size in 2..=max_teams {
    drawn = pairings(size)
    for number in 1..=drawn.size {
      seeds = seeds_behind(drawn, :winner_of(number))
      expect (seeds.has(1) and seeds.has(2)) == (number == drawn.size)
    }
  }
}
