import ./samples { Sample, season_of }

test "a chain is as strong as its narrowest margin" {
  chains = Chains(season_of(4, 10, [(0, 9, 1, 1), (2, 2, 1, 5), (2, 6, 3, 0)]))
  expect chains.strength(0, 3) == 3 and chains.strength(3, 0) == 0
}

test "a strong chain outweighs a narrow loss" {
  chains = Chains(season_of(3, 10, [(0, 5, 1, 0), (1, 4, 2, 0), (2, 1, 0, 0)]))
  expect chains.outranks(0, 2) and not chains.outranks(2, 0)
}

test "the cap limits a lopsided win" {
  scores: List<(Size, Runs, Size, Runs)> = [(0, 30, 1, 0), (1, 7, 0, 0)]
  expect Chains(season_of(2, 8, scores)).outranks(0, 1)
  expect not Chains(season_of(2, 7, scores)).outranks(0, 1)
}

test "a tie is no link, and rematches aren't added up" {
  chains = Chains(season_of(3, 10, [(0, 2, 1, 0), (0, 3, 1, 0), (1, 4, 2, 4)]))
  expect chains.strength(0, 1) == 3 and chains.strength(1, 2) == 0 and chains.strength(2, 1) == 0
}

test "strengths match those found by trying every chain" (sample: Sample) {
  chains = Chains(sample.season())
  for from in 0..samples.team_count {
    for to in 0..samples.team_count {
      if from != to {
        expect chains.strength(from, to) == sample.best_chain(from, to)
      }
    }
  }
}

test "the best chain is the strongest, and then the shortest" {
  scores: List<(Size, Runs, Size, Runs)> = [(0, 9, 1, 0), (1, 8, 2, 0), (0, 5, 2, 0)]
  expect Chains(season_of(3, 10, scores)).best(0, 2).map(game => game.id) == [0, 1]
  expect Chains(season_of(3, 5, scores)).best(0, 2).map(game => game.id) == [2]
  expect Chains(season_of(3, 5, scores)).best(2, 0).is_empty()
}

test "the best chain is made of real wins that join up, and as few as can be" (sample: Sample) {
  chains = Chains(sample.season())
  for from in 0..samples.team_count {
    for to in 0..samples.team_count {
      if from == to { continue }
      var at = from, margins = List<Int>()
      for game in chains.best(from, to) {
        played = sample.played[game.id]
        next = if played.team == at { played.other } else { played.team }
        margins.push(min(played.lead(at, next), sample.cap))
        at = next
      }

      expect (margins.min() else 0) == sample.best_chain(from, to)
      expect margins.is_empty() or at == to
      if margins.min() is some(strength) {
        expect sample.fewest_games(from, to, strength) == margins.size
      }
    }
  }
}

test "a short way is shown even if a longer one starts with a wider win, or an earlier name" {
  long_way: List<(Size, Runs, Size, Runs)> = [
    (0, 9, 1, 0),
    (1, 9, 2, 0),
    (2, 9, 4, 0),
    (2, 9, 0, 0),
  ]
  chains =
    Chains(season_of(6, 10, long_way + [(0, 3, 3, 0), (3, 3, 4, 0), (4, 3, 5, 0), (0, 2, 5, 0)]))
  expect chains.best(0, 5).map(game => game.id) == [4, 5, 6]
  expect chains.best(0, 4).map(game => game.id) == [0, 1, 2]
}

test "of chains as strong and as short, the first by name is shown" {
  chains = Chains(season_of(4, 10, [(0, 9, 2, 0), (2, 3, 3, 0), (0, 3, 1, 0), (1, 3, 3, 0)]))
  expect chains.best(0, 3).map(game => game.id) == [2, 3]
}
