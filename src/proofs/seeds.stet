// What never changes the seeds, all the way from the stored rows to the reply of /seeds.
part of seeds

// The order in which teams and scores were entered never changes which name has which seed.
pub proof fn order_of_entry_is_ignored(a: Stored, b: Stored) {
  require snapshots.is_same_league(a, b)

  claim if Snapshot(a) returns first
      and Snapshot(b) returns second
      and seeds_of(first) returns ours
      and seeds_of(second) returns theirs {
    ours.seeds.size == theirs.seeds.size
      and every at, placing in ours.seeds { placing.team.name == theirs.seeds[at].team.name }
  }

  if Snapshot(a) returns first and Snapshot(b) returns second {
    snapshots.same_league_makes_same_season(a, b, first, second)
    if first.roster.size > 0 {
      seeding.only_victories_matter(first.chains, second.chains, first.stage)
    }
  }
}

// A dispute changes no placing or explanation, and can't hide that a score is waiting.
pub proof fn disputes_never_change_the_seeds(a: Stored, b: Stored) {
  require snapshots.differ_only_in_disputes(a, b)

  claim if Snapshot(a) returns first
      and Snapshot(b) returns second
      and seeds_of(first) returns ours
      and seeds_of(second) returns theirs {
    ours.seeds == theirs.seeds and ours.unconfirmed_games == theirs.unconfirmed_games
  }
}

// Closing the season, which stores its seeds, changes no placing or explanation.
pub proof fn closing_never_changes_the_seeds(open: Stored, closed: Stored) {
  require open.entries == closed.entries, open.games == closed.games, open.cap == closed.cap

  claim if Snapshot(open) returns first
      and seeded_teams(first) returns seeded
      and closed.final_order == seeded.map(team => team.id.value)
      and Snapshot(closed) returns second
      and seeds_of(first) returns before
      and seeds_of(second) returns after {
    before.seeds == after.seeds
  }

  if Snapshot(open) returns first
      and seeded_teams(first) returns seeded
      and closed.final_order == seeded.map(team => team.id.value)
      and Snapshot(closed) returns second {
    snapshots.final_order_is_kept(open, closed, first, second)
    prove first.roster == second.roster and first.chains == second.chains
    spec (ours, theirs) = (first.standings(), second.standings())
    prove every at, standing in ours { theirs[at] == Standing { ..standing, tie_place: at } }
    if seeds_of(first) returns before and seeds_of(second) returns after {
      prove every at in 0..ours.size - 1 { before.seeds[at].why == after.seeds[at].why } by {
        explanations.tie_places_are_not_shown(
          first.roster,
          first.chains,
          ours[at],
          ours[at + 1],
          theirs[at],
          theirs[at + 1],
        )
      }

      prove every at, placing in before.seeds {
        ours[at].team == theirs[at].team and placing.team == after.seeds[at].team
      }

      prove every at, placing in before.seeds { placing.why == after.seeds[at].why }
      prove every at, placing in before.seeds { placing == after.seeds[at] }
    }
  }
}

// However the teams are renamed once the season has closed, each has the seed that was stored for
// the bracket.
pub proof fn renames_never_move_a_final_seed(open: Stored, closed: Stored) {
  require snapshots.has_same_play(open, closed)

  claim if Snapshot(open) returns first
      and seeded_teams(first) returns seeded
      and closed.final_order == seeded.map(team => team.id.value)
      and Snapshot(closed) returns second
      and seeds_of(second) returns after {
    after.seeds.map(placing => placing.team.id.value) == closed.final_order
  }

  if Snapshot(open) returns first
      and seeded_teams(first) returns seeded
      and closed.final_order == seeded.map(team => team.id.value)
      and Snapshot(closed) returns second {
    snapshots.final_order_is_kept(open, closed, first, second)
    if seeds_of(second) returns after {
      prove every at, placing in after.seeds { placing.team.id == seeded[at].id }
    }
  }
}
