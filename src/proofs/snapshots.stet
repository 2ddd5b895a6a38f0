// Why two leagues that have the same names and victories make seasons that do too, and why a
// rename only lists a season's teams in another order.
part of snapshots

spec fn sorted_names(stored: Stored) -> [Name] { names(teams.in_name_order(stored.entries)) }

spec fn position(order: [Name], name: Name?) -> Int {
  order.find_where(each => some(each) == name) else -1
}

spec fn by_positions(named: [NamedVictory], order: [Name]) -> [rules.Victory] {
  named.map(won => rules.Victory {
    winner: position(order, won.winner),
    loser: position(order, won.loser),
    runs: won.runs,
  })
}

proof fn positions_keep_permutation(a: [NamedVictory], b: [NamedVictory], order: [Name]) {
  require is_permutation(a, b)
  claim is_permutation(by_positions(a, order), by_positions(b, order))
}

proof fn names_sort_alike(a: Stored, b: Stored) {
  require is_permutation(names(a.entries), names(b.entries))
  claim sorted_names(a) == sorted_names(b)

  permutation_map(teams.in_name_order(a.entries), a.entries, entry => name_in(entry))
  permutation_map(teams.in_name_order(b.entries), b.entries, entry => name_in(entry))
  permutation_sorted(sorted_names(a), sorted_names(b), (first, second) => first.key < second.key)
}

proof fn same_names_have_same_stage(a: Stored, b: Stored, first: Snapshot, second: Snapshot) {
  require is_same_league(a, b), is_snapshot_of(first, a), is_snapshot_of(second, b)
  require sorted_names(a) == sorted_names(b)
  claim first.roster.size == 0 or first.stage == second.stage

  spec (ours, theirs) = (teams.in_name_order(a.entries), teams.in_name_order(b.entries))
  prove every at, team in first.roster {
    a.final_order.find(team.id.value) == b.final_order.find(second.roster[at].id.value)
  } by {
    prove a.entries.has(ours[at]) and b.entries.has(theirs[at])
  }

  // A team has a final seed in both or in neither, so one can't be closed while the other is open.
  if first.roster.size > 0 {
    prove a.final_order.find(first.roster[0].id.value)
      == b.final_order.find(second.roster[0].id.value)
  }
}

proof fn name_finds_position(stored: Stored, sorted: [Entry], at: Int) {
  require is_permutation(sorted, stored.entries), 0 <= at < sorted.size
  claim position(names(sorted), name_of(stored, sorted[at].team.id.value)) == at
}

proof fn victories_are_the_named_ones(
  stored: Stored,
  sorted: [Entry],
  played: [IndexedGame],
  summaries: [GameSummary],
) {
  require is_permutation(sorted, stored.entries)
  require are_games_of(played, summaries, sorted.map(entry => entry.team))
  decreases summaries.size
  claim rules.victories(played, stored.cap)
    == by_positions(named_victories(stored, summaries), names(sorted))

  if played.last() is some(last) {
    victories_are_the_named_ones(
      stored,
      sorted,
      played[..played.size - 1],
      summaries[..summaries.size - 1],
    )
    name_finds_position(stored, sorted, last.reporter.team)
    name_finds_position(stored, sorted, last.opponent.team)
  }
}

proof fn snapshot_has_named_victories(stored: Stored, snapshot: Snapshot) {
  require is_snapshot_of(snapshot, stored)
  claim rules.victories(snapshot.chains.season.games, snapshot.chains.season.cap)
    == by_positions(named_victories(stored, stored.games), sorted_names(stored))

  victories_are_the_named_ones(
    stored,
    teams.in_name_order(stored.entries),
    snapshot.chains.season.games,
    stored.games,
  )
}

// ## Renames

spec fn moves_to(roster: [Team], other: [Team]) -> [Int] {
  roster.map(team => other.find_where(twin => twin.id == team.id) else -1)
}

spec fn follows_ids(moves: [Int], roster: [Team], other: [Team]) -> Bool {
  moves.size == roster.size == other.size and every at, team in roster {
    0 <= moves[at] < other.size and other[moves[at]].id == team.id
  }
}

proof fn roster_has_stored_ids(stored: Stored, snapshot: Snapshot) {
  require is_snapshot_of(snapshot, stored)
  claim is_permutation(
    snapshot.roster.map(team => team.id),
    stored.entries.map(entry => entry.team.id),
  )

  spec sorted = teams.in_name_order(stored.entries)
  permutation_map(sorted, stored.entries, entry => entry.team.id)
  prove snapshot.roster.map(team => team.id) == sorted.map(entry => entry.team.id)
}

proof fn rosters_have_same_teams(a: Stored, b: Stored, first: Snapshot, second: Snapshot) {
  require has_same_play(a, b), is_snapshot_of(first, a), is_snapshot_of(second, b)
  claim follows_ids(moves_to(first.roster, second.roster), first.roster, second.roster)
  claim follows_ids(moves_to(second.roster, first.roster), second.roster, first.roster)

  // Both rosters have the stored ids.
  roster_has_stored_ids(a, first)
  roster_has_stored_ids(b, second)

  // So the first finds all of its teams in the second.
  moves_follow_ids(first.roster, second.roster)

  // And the second finds all of its teams in the first.
  moves_follow_ids(second.roster, first.roster)
}

proof fn moves_follow_ids(roster: [Team], other: [Team]) {
  require is_permutation(roster.map(team => team.id), other.map(team => team.id))
  claim follows_ids(moves_to(roster, other), roster, other)
}

proof fn same_play_is_relisted(
  a: Stored,
  b: Stored,
  first: Snapshot,
  second: Snapshot,
  moves: [Int],
  back: [Int],
) {
  require a.games == b.games, a.cap == b.cap, is_snapshot_of(first, a), is_snapshot_of(second, b)
  require follows_ids(moves, first.roster, second.roster),
    follows_ids(back, second.roster, first.roster)
  claim seeding.is_relisted(first.chains.season, second.chains.season, moves, back)
}

proof fn seeded_ids_are_distinct(snapshot: Snapshot, ids: [Int]) {
  require ids == snapshot.standings().map(standing => snapshot.roster[standing.team].id.value)
  claim every at, id in ids { ids.find(id) == at }

  prove snapshot.standings().all_distinct(standing => standing.team)
}
