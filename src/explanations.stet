// Says why one team is seeded above another, in data and in words.
import json { Json }
import ./chains { Chains }
import ./rules
import ./season { IndexedGame, Runs }
import ./seeding { Reason, Standing }
import ./teams { Team }

pub data Win {
  game_id: Int,
  winner: Text,
  winner_runs: Runs,
  loser: Text,
  loser_runs: Runs,
  counts_as: Runs,
}

pub data Chain { strength: Runs, wins: List<Win> }

pub data Comparison is Json {
  upper: Team,
  lower: Team,
  reason: Reason,
  explanation: Text,
  chain: Chain,
  chain_back: Chain,
}

pub fn compare(roster: [Team], found: Chains, upper: Standing, lower: Standing) -> Comparison {
  proved require seeding.is_seeded_above(found.season, upper, lower)
  claim result.upper == roster[upper.team] and result.lower == roster[lower.team]
  claim result.chain == best_chain(roster, found, upper.team, lower.team)
  claim result.chain_back == best_chain(roster, found, lower.team, upper.team)
  claim (result.reason is :stronger_chain) == (result.chain.strength > result.chain_back.strength)
  claim seeding.decides(found.season, result.reason, upper, lower)

  // The words put the same team on top, and name the same tiebreak.
  claim result.explanation.starts_with("{result.upper.name} over {result.lower.name}: ")
  claim ends_with_tiebreak(result.explanation, result.reason, upper, lower)

  reason = seeding.reason(found, upper, lower)
  chain = best_chain(roster, found, upper.team, lower.team)
  chain_back = best_chain(roster, found, lower.team, upper.team)
  because = in_words(reason, upper, lower, chain, chain_back)
  Comparison {
    upper: roster[upper.team],
    lower: roster[lower.team],
    reason,
    explanation: "{roster[upper.team].name} over {roster[lower.team].name}: {because}.",
    chain,
    chain_back,
  }
}

// Tie places can decide which team is the upper one, but nothing else in a comparison.
pub proof fn tie_places_are_not_shown(
  roster: [Team],
  found: Chains,
  upper: Standing,
  lower: Standing,
  final_upper: Standing,
  final_lower: Standing,
) {
  require seeding.is_seeded_above(found.season, upper, lower)
  require seeding.is_seeded_above(found.season, final_upper, final_lower)
  require final_upper == Standing { ..upper, tie_place: final_upper.tie_place }
  require final_lower == Standing { ..lower, tie_place: final_lower.tie_place }
  claim if compare(roster, found, upper, lower) returns before
      and compare(roster, found, final_upper, final_lower) returns after {
    before == after
  }
}

spec fn ends_with_tiebreak(words: Str, reason: Reason, upper: Standing, lower: Standing) -> Bool {
  match reason {
    :stronger_chain => true
    :chain_record => words.ends_with(
      "by chain record, {upper.outranks}-{upper.outranked_by} to {lower.outranks}-{lower.outranked_by}."
    )
    :run_difference =>
      words.ends_with("by capped run difference, {upper.run_difference} to {lower.run_difference}.")
    :name => words.ends_with("by name.")
  }
}

fn best_chain(roster: [Team], found: Chains, from: Size, to: Size) -> Chain {
  claim result.strength == rules.best_chain(found.season, from, to)
  claim result.wins.size == found.best(from, to).size
  claim every at, game in found.best(from, to) {
    shows(result.wins[at], game, roster, found.season.cap)
  }

  wins = found.best(from, to).map(game => Win {
    game_id: game.id,
    winner: roster[game.winner().team].name,
    winner_runs: game.winner().runs,
    loser: roster[game.loser().team].name,
    loser_runs: game.loser().runs,
    counts_as: game.margin(found.season.cap),
  })

  Chain { strength: found.strength(from, to), wins }
}

spec fn shows(win: Win, game: IndexedGame, roster: [Team], cap: Int) -> Bool {
  win.game_id == game.id
    and roster.get(rules.victor(game))?.name == win.winner
    and roster.get(rules.beaten(game))?.name == win.loser
    and win.winner_runs == max(game.reporter.runs, game.opponent.runs)
    and win.loser_runs == min(game.reporter.runs, game.opponent.runs)
    and win.counts_as == rules.counted(game, cap)
}

fn in_words(reason: Reason, upper: Standing, lower: Standing, chain: Chain, back: Chain) -> Text {
  level: Text = if chain.strength == 0 {
    "no chain of victories joins them"
  } else {
    "the best chain each way is worth {chain.strength.with_noun("run", "runs")}"
  }

  match reason {
    :stronger_chain if back.strength == 0 => "{chain.in_words()}, and there's no chain back"
    :stronger_chain => "{chain.in_words()}, and the best chain back is worth only {back.strength}"
    :chain_record => "{level}, so it goes by chain record, {record(upper)} to {record(lower)}"
    :run_difference => "{level} and their chain records are level, so it goes by capped run "
      + "difference, {upper.run_difference} to {lower.run_difference}"
    // A rename since the season closed has put their names the other way around.
    :name if upper.team > lower.team => "{level} and the other tiebreaks are level, so they keep "
      + "their order from when the season closed, which went by name"
    :name => "{level} and the other tiebreaks are level, so it goes by name"
  }
}

fn record(standing: Standing) -> Text { "{standing.outranks}-{standing.outranked_by}" }

// As in "Owls beat Bats 7-3, who beat Crows 5-2, a chain worth 3 runs".
fn Chain.in_words(self) -> Text {
  links = List.filled_by(@wins.size, at => {
    win = @wins[at]
    winner: Str = if at == 0 { win.winner } else { "who" }
    "{winner} beat {win.loser} {win.winner_runs}-{win.loser_runs}"
  })

  "{links.join(", ")}, a chain worth {@strength.with_noun("run", "runs")}"
}
