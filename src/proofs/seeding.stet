// Why sorting by chain record never goes against a chain.
part of seeding

proof fn stronger_is_transitive(league: Season, a: Int, b: Int, c: Int) {
  claim if is_stronger(league, a, b) and is_stronger(league, b, c) { is_stronger(league, a, c) }

  rules.best_chains_join(league, a, b, c)
  rules.best_chains_join(league, b, c, a)
  rules.best_chains_join(league, c, a, b)
}

proof fn stronger_outranks_more(league: Season, team: Int, other: Int, teams: Int) {
  require is_stronger(league, team, other), other >= 0
  decreases teams
  claim range_list(0, teams).count(third => is_stronger(league, team, third))
    >= range_list(0, teams).count(third => is_stronger(league, other, third)) + Int(other < teams)
  claim range_list(0, teams).count(third => is_stronger(league, third, team))
    <= range_list(0, teams).count(third => is_stronger(league, third, other))

  if teams > 0 {
    stronger_outranks_more(league, team, other, teams - 1)
    stronger_is_transitive(league, team, other, teams - 1)
    stronger_is_transitive(league, teams - 1, team, other)
  }
}

proof fn stronger_has_better_record(league: Season, a: Standing, b: Standing) {
  require is_accurate(league, a), is_accurate(league, b)
  claim if is_stronger(league, a.team, b.team) { goes_before(a, b) }

  if is_stronger(league, a.team, b.team) {
    stronger_outranks_more(league, a.team, b.team, league.team_count)
  }
}

proof fn only_victories_gain(games: [Game], cap: Cap, team: Int) {
  claim games.sum(game => gain(rules.victory(game, cap), team))
    == victories(games, cap).sum(won => gain(won, team))
}
