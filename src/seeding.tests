import random
import ./samples { Played, Sample, season_of }
import ./season { Season }

fn seed_open(found: Chains) -> List<Standing> { seed(found, :open) }

fn order(take season: Season) -> List<Size> {
  seed_open(Chains(season)).map(standing => standing.team)
}

fn reasons(take season: Season) -> List<Reason> {
  found = Chains(season)
  seeds = seed_open(found)
  List.filled_by(seeds.size - 1, at => reason(found, seeds[at], seeds[at + 1]))
}

test "a league may have no teams, or no games" {
  expect order(season_of(0, 10, [])).is_empty()
  expect order(season_of(3, 10, [])) == [0, 1, 2]
  expect reasons(season_of(3, 10, [])) == [:name, :name]
}

test "a circle is broken at its narrowest win" {
  season = season_of(3, 10, [(2, 5, 1, 0), (1, 4, 0, 0), (0, 1, 2, 0)])
  expect order(season) == [2, 1, 0]
  expect reasons(season) == [:stronger_chain, :stronger_chain]
}

test "a narrow win over the leader counts for more than routs of the rest" {
  season = season_of(4, 10, [(0, 20, 1, 0), (0, 20, 2, 0), (1, 20, 2, 0), (3, 1, 0, 0)])
  expect order(season) == [3, 0, 1, 2]
}

test "a team that never played is between the winner and the loser" {
  season = season_of(3, 10, [(2, 5, 1, 0)])
  expect order(season) == [2, 0, 1]
  expect reasons(season) == [:chain_record, :chain_record]
}

test "run difference breaks a tie, and counts runs only up to the cap" {
  scores: List<(Size, season.Runs, Size, season.Runs)> = [(0, 5, 1, 0), (2, 30, 3, 0)]
  expect order(season_of(4, 6, scores)) == [2, 0, 1, 3]
  expect reasons(season_of(4, 6, scores))[0] == :run_difference
  expect order(season_of(4, 5, scores)) == [0, 2, 1, 3]
}

test "chain record is the reason even where run difference points the other way" {
  season = season_of(5, 10, [(0, 9, 1, 0), (2, 1, 3, 0), (2, 1, 4, 0)])
  expect order(season) == [2, 0, 3, 4, 1]
  expect reasons(season) == [:chain_record, :chain_record, :name, :run_difference]
}

test "the stronger chain is seeded higher, and is given as the reason" (sample: Sample) {
  found = Chains(sample.season())
  seeds = seed_open(found)
  expect seeds.map(standing => standing.team).sorted() == [0, 1, 2, 3, 4, 5]
  for at, upper in seeds {
    for lower in seeds[at + 1..] {
      lead = sample.best_chain(upper.team, lower.team) - sample.best_chain(lower.team, upper.team)
      expect lead >= 0
      expect (reason(found, upper, lower) is :stronger_chain) == (lead > 0)
    }
  }
}

test "seeds ignore the order of entry, who reported, and unconfirmed scores" (
  sample: Sample,
  shuffle_seed: u32,
) {
  var played = sample.played.filter(game => game.is_confirmed).map(game => Played {
    team: game.other,
    runs: game.other_runs,
    other: game.team,
    other_runs: game.runs,
    is_confirmed: true,
  })

  var rng = random.new(shuffle_seed)
  rng.shuffle(edit played)
  expect seed_open(Chains(Sample { cap: sample.cap, played }.season()))
    == seed_open(Chains(sample.season()))
}
