// Why sorting by chain record never goes against a chain.
part of seeding

proof fn stronger_is_transitive(season: Season, a: Int, b: Int, c: Int) {
  claim if is_stronger(season, a, b) and is_stronger(season, b, c) { is_stronger(season, a, c) }

  rules.best_chains_join(season, a, b, c)
  rules.best_chains_join(season, b, c, a)
  rules.best_chains_join(season, c, a, b)
}

proof fn stronger_outranks_more(season: Season, team: Int, other: Int, teams: Int) {
  require is_stronger(season, team, other), other >= 0
  decreases teams
  claim range_list(0, teams).count(third => is_stronger(season, team, third))
    >= range_list(0, teams).count(third => is_stronger(season, other, third)) + Int(other < teams)
  claim range_list(0, teams).count(third => is_stronger(season, third, team))
    <= range_list(0, teams).count(third => is_stronger(season, third, other))

  if teams > 0 {
    stronger_outranks_more(season, team, other, teams - 1)

    // Whoever is below `other` is below `team`.
    stronger_is_transitive(season, team, other, teams - 1)

    // Whoever is above `team` is above `other`.
    stronger_is_transitive(season, teams - 1, team, other)
  }
}

proof fn stronger_has_better_record(season: Season, a: Standing, b: Standing) {
  require is_accurate(season, a), is_accurate(season, b)
  claim if is_stronger(season, a.team, b.team) { goes_before(a, b) }

  if is_stronger(season, a.team, b.team) {
    stronger_outranks_more(season, a.team, b.team, season.team_count)
  }
}

proof fn only_victories_gain(games: [IndexedGame], cap: Cap, team: Int) {
  claim games.sum(game => gain(rules.victory(game, cap), team))
    == victories(games, cap).sum(won => gain(won, team))
}

proof fn is_accurate_in_both(a: Season, b: Season, standing: Standing) {
  require a.team_count == b.team_count, rules.have_same_victories(a, b), is_accurate(a, standing)
  claim is_accurate(b, standing)

  spec teams = range_list(0, a.team_count)
  spec team = standing.team
  prove every other in teams {
    is_stronger(a, team, other) == is_stronger(b, team, other)
      and is_stronger(a, other, team) == is_stronger(b, other, team)
  } by {
    rules.same_best_chains(a, b, team, other)

    // The chain back is the same too.
    rules.same_best_chains(a, b, other, team)
  }

  // So the team outranks the same number of teams.
  count_same(teams, other => is_stronger(a, team, other), other => is_stronger(b, team, other))

  // It's outranked by the same number too.
  count_same(teams, other => is_stronger(a, other, team), other => is_stronger(b, other, team))

  // Run difference is a sum, so its order doesn't matter.
  permutation_sum(victories(a.games, a.cap), victories(b.games, b.cap), won => gain(won, team))
}

spec fn are_standings_of(season: Season, stage: Stage, standings: [Standing]) -> Bool {
  (every standing in standings { is_accurate(season, standing) })
    and fits(stage, season.team_count)
    and (every standing in standings { has_right_tie_place(stage, standing) })
    and every team in 0..season.team_count {
      any standing in standings { standing.team == team }
    }
}

proof fn has_same_standings(
  a: Season,
  b: Season,
  first: [Standing],
  second: [Standing],
  stage: Stage,
) {
  require a.team_count == b.team_count, rules.have_same_victories(a, b)
  require are_standings_of(a, stage, first), are_standings_of(b, stage, second)
  claim every standing in first { second.has(standing) }

  prove every standing in first { second.has(standing) } by { is_accurate_in_both(a, b, standing) }
}
