import random
import server/row_ids { Id }
import ./samples { Sample }
import ./season { Runs }

fn entry(id: Int, name: Str) -> Entry {
  Entry { team: Team { id: Id(id), name }, name_key: name.lower_ascii() }
}

fn summary(
  id: Int,
  reporter: (Int, Runs),
  opponent: (Int, Runs),
  is_confirmed: Bool,
) -> GameSummary {
  GameSummary {
    id,
    reporter_id: reporter.0,
    reporter_runs: reporter.1,
    opponent_id: opponent.0,
    opponent_runs: opponent.1,
    is_confirmed,
    is_disputed: false,
  }
}

test "a score follows its teams to their places in the roster, whatever their ids" {
  snapshot = Snapshot(Stored {
    entries: [entry(40, "Owls"), entry(1, "Crows"), entry(7, "bats")],
    games: [summary(9, (40, 30), (7, 3), true), summary(2, (7, 1), (1, 5), false)],
    cap: 6,
    final_order: [],
  })

  expect snapshot.roster.map(team => team.id.value) == [7, 1, 40]
  expect snapshot.chains.season == Season {
    team_count: 3,
    cap: 6,
    games: [
      IndexedGame {
        id: 9,
        reporter: Side { team: 2, runs: 30 },
        opponent: Side { team: 0, runs: 3 },
        is_confirmed: true,
      },
      IndexedGame {
        id: 2,
        reporter: Side { team: 0, runs: 1 },
        opponent: Side { team: 1, runs: 5 },
        is_confirmed: false,
      },
    ],
  }
}

// Each team's id is the position of its name.
fn seeded_ids(sample: Sample, names: [Text], final_order: [Int]) -> List<Int> {
  snapshot = Snapshot(Stored {
    entries: List.filled_by(names.size, id => entry(id, names[id])),
    games: sample.played.map(
      game => summary(0, (game.team, game.runs), (game.other, game.other_runs), game.is_confirmed)
    ),
    cap: sample.cap,
    final_order,
  })

  snapshot.standings().map(standing => snapshot.roster[standing.team].id.value)
}

test "a closed season keeps its seeds, whichever team has which name" (
  sample: Sample,
  shuffle_seed: u32,
) {
  var names: List<Text> = ["A", "B", "C", "D", "E", "F"], rng = random.new(shuffle_seed)
  rng.shuffle(edit names)
  final_order = seeded_ids(sample, names, [])
  rng.shuffle(edit names)
  expect seeded_ids(sample, names, final_order) == final_order
}
