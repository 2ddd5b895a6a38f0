// Why two leagues that have the same names and victories make seasons that do too.
part of snapshots

spec fn sorted_names(stored: Stored) -> [Name] { names(teams.in_name_order(stored.entries)) }

spec fn position(order: [Name], name: Name?) -> Int {
  order.find_where(each => some(each) == name) else -1
}

spec fn by_positions(named: [NamedVictory], order: [Name]) -> [rules.Victory] {
  named.map(won => rules.Victory {
    winner: position(order, won.winner),
    loser: position(order, won.loser),
    runs: won.runs,
  })
}

proof fn positions_keep_permutation(a: [NamedVictory], b: [NamedVictory], order: [Name]) {
  require is_permutation(a, b)
  claim is_permutation(by_positions(a, order), by_positions(b, order))
}

proof fn names_sort_alike(a: Stored, b: Stored) {
  require is_permutation(names(a.entries), names(b.entries))
  claim sorted_names(a) == sorted_names(b)

  permutation_map(teams.in_name_order(a.entries), a.entries, entry => name_in(entry))
  permutation_map(teams.in_name_order(b.entries), b.entries, entry => name_in(entry))
  permutation_sorted(sorted_names(a), sorted_names(b), (first, second) => first.key < second.key)
}

proof fn name_finds_position(stored: Stored, sorted: [Entry], at: Int) {
  require is_permutation(sorted, stored.entries), 0 <= at < sorted.size
  claim position(names(sorted), name_of(stored, sorted[at].team.id.value)) == at
}

proof fn victories_are_the_named_ones(
  stored: Stored,
  sorted: [Entry],
  played: [Game],
  reports: [Score],
) {
  require is_permutation(sorted, stored.entries)
  require are_games_of(played, reports, sorted.map(entry => entry.team))
  decreases reports.size
  claim rules.victories(played, stored.cap)
    == by_positions(named_victories(stored, reports), names(sorted))

  if played.last() is some(last) {
    victories_are_the_named_ones(
      stored,
      sorted,
      played[..played.size - 1],
      reports[..reports.size - 1],
    )
    name_finds_position(stored, sorted, last.reporter.team)
    name_finds_position(stored, sorted, last.opponent.team)
  }
}

proof fn snapshot_has_named_victories(stored: Stored, snapshot: Snapshot) {
  require is_snapshot_of(snapshot, stored)
  claim rules.victories(snapshot.chains.season.games, snapshot.chains.season.cap)
    == by_positions(named_victories(stored, stored.reports), sorted_names(stored))

  victories_are_the_named_ones(
    stored,
    teams.in_name_order(stored.entries),
    snapshot.chains.season.games,
    stored.reports,
  )
}
