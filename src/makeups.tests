import ./samples { Played, Sample, season_of }
import ./season { Season }

fn suggested(take season: Season) -> List<(Size, Size, Int)> {
  found = Chains(season)
  standings = seeding.seed(found, :open)
  suggest(found, standings)
    .map(game => (standings[game.upper].team, standings[game.lower].team, game.win_by))
}

test "teams that no chain joins get a game, and neighbors come first" {
  expect suggested(season_of(4, 10, [(0, 5, 1, 0), (2, 3, 3, 0)]))
    == [(0, 2, 1), (3, 1, 1), (0, 3, 1), (2, 1, 1)]
  expect suggested(season_of(3, 10, [(0, 5, 1, 0), (1, 3, 2, 0)])).is_empty()
}

test "teams with equal chains need a wider win, unless the cap rules that out" {
  expect suggested(season_of(2, 4, [(0, 3, 1, 0), (1, 3, 0, 0)])) == [(0, 1, 4)]
  expect suggested(season_of(2, 3, [(0, 3, 1, 0), (1, 3, 0, 0)])).is_empty()
}

fn outranks_after_win(sample: Sample, team: Int, other: Int, by: Int) -> Bool {
  win = Played { team, runs: by, other, other_runs: 0, is_confirmed: true }
  after = Sample { cap: sample.cap, played: sample.played + [win] }
  after.best_chain(team, other) > after.best_chain(other, team)
}

test "a game is offered just where the chains are level and a win would settle it" (
  sample: Sample,
) {
  games = suggested(sample.season())
  for team in 0..samples.team_count {
    for other in team + 1..samples.team_count {
      offered = games.filter(((a, b, _)) => (a, b) == (team, other) or (b, a) == (team, other))
      is_level = sample.best_chain(team, other) == sample.best_chain(other, team)
      expect offered.size == Int(is_level and outranks_after_win(sample, team, other, 6))
      for (_, _, win_by) in offered {
        expect outranks_after_win(sample, team, other, win_by)
        expect outranks_after_win(sample, other, team, win_by)
        expect not outranks_after_win(sample, team, other, win_by - 1)
      }
    }
  }
}
