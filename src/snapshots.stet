// Turns the stored teams and scores into the season that's seeded.
import server/db { Tx }
import ./chains { Chains }
import ./game_rows { GameSummary }
import ./league
import ./rules
import ./season { Cap, IndexedGame, Season, Side }
import ./seeding { Stage, Standing }
import ./teams { Entry, Team }

part proofs/snapshots

// The database's rows, with the teams in any order. Its unique keys keep this condition true.
pub data Stored { entries: List<Entry>, games: List<GameSummary>, cap: Cap, final_order: List<Int> }
  where every second in 0..entries.size, first in 0..second {
    entries[first].team.id != entries[second].team.id
      and entries[first].name_key != entries[second].name_key
  }

pub fn Stored.is_closed(self) -> Bool { not @final_order.is_empty() }

pub fn read_rows(edit tx: Tx) -> Stored {
  // allow(slow-guard): the proofs need distinct ids and names, but can't see the database's keys.
  // So each load compares every two teams, of 128 at most, which is far less work than seeding
  // them.
  Stored {
    entries: teams.entries(edit tx),
    games: game_rows.season_in_order_played(edit tx),
    cap: league.cap(edit tx),
    final_order: league.final_order(edit tx),
  }
}

// The league at one moment. The season knows each team by its position in `roster`. Disputes are
// kept out of it, so that the seeding can't depend on them.
pub type Snapshot {
  pub readonly roster: List<Team>,
  pub readonly chains: Chains,
  pub readonly disputed_games: Int,
  pub readonly stage: Stage,
}
  claim seeding.fits(@stage, @roster.size)
  claim @roster.size == @chains.season.team_count
  claim every second in 0..@roster.size, first in 0..second {
    @roster[first].id != @roster[second].id
  }

pub fn Snapshot.new(stored: Stored) -> Snapshot {
  claim is_snapshot_of(result, stored)

  roster = teams.in_name_order(stored.entries).map(entry => entry.team)
  positions = positions_by_id(roster)
  played = stored.games.map(summary => IndexedGame {
    id: summary.id,
    reporter: Side { team: positions[summary.reporter_id], runs: summary.reporter_runs },
    opponent: Side { team: positions[summary.opponent_id], runs: summary.opponent_runs },
    is_confirmed: summary.is_confirmed,
  })

  Snapshot {
    roster,
    // allow(slow-guard): this checks the games once, as they come from the database.
    chains: Chains(Season { team_count: roster.size, cap: stored.cap, games: played }),
    disputed_games: stored.games.count(summary => summary.is_disputed),
    stage: stage_of(stored, roster),
  }
}

// Closing the season stores a seed for every team, and no team can be added after that.
fn stage_of(stored: Stored, roster: [Team]) -> Stage {
  claim is_stage_of(result, stored.final_order, roster)

  if not stored.is_closed() { return :open }
  :closed(
    roster.map(
      team => stored.final_order.find(team.id.value) else panic("every team has a final seed")
    )
  )
}

pub fn Snapshot.standings(self) -> List<Standing> {
  claim result == seeding.seed(@chains, @stage)

  seeding.seed(@chains, @stage)
}

pub spec fn is_snapshot_of(snapshot: Snapshot, stored: Stored) -> Bool {
  snapshot.roster == teams.in_name_order(stored.entries).map(entry => entry.team)
    and snapshot.chains.season.cap == stored.cap
    and are_games_of(snapshot.chains.season.games, stored.games, snapshot.roster)
    and snapshot.disputed_games == stored.games.count(summary => summary.is_disputed)
    and is_stage_of(snapshot.stage, stored.final_order, snapshot.roster)
}

spec fn is_stage_of(stage: Stage, final_order: [Int], roster: [Team]) -> Bool {
  :closed(places) = stage else return final_order.size == 0
  final_order.size > 0
    and places.size == roster.size
    and every at, team in roster { final_order.find(team.id.value) == places[at] }
}

// There is one game for each summary, and there are no others.
spec fn are_games_of(played: [IndexedGame], summaries: [GameSummary], roster: [Team]) -> Bool {
  played.size == summaries.size
    and every at, summary in summaries { is_game_of(played[at], summary, roster) }
}

spec fn is_game_of(game: IndexedGame, summary: GameSummary, roster: [Team]) -> Bool {
  game.id == summary.id
    and game.is_confirmed == summary.is_confirmed
    and is_side_of(game.reporter, summary.reporter_id, summary.reporter_runs, roster)
    and is_side_of(game.opponent, summary.opponent_id, summary.opponent_runs, roster)
}

spec fn is_side_of(side: Side, team_id: Int, runs: Int, roster: [Team]) -> Bool {
  side.team < roster.size and roster[side.team].id.value == team_id and side.runs == runs
}

fn positions_by_id(roster: [Team]) -> Map<Int, Size> {
  claim every id, at in result { at < roster.size and roster[at].id.value == id }
  claim every team in roster { result.has(team.id.value) }

  var positions = Map<Int, Size>()
  for at, team in roster { positions[team.id.value] = at }
  positions
}

// Any of the scores may be disputed in one and not in the other.
pub spec fn differ_only_in_disputes(a: Stored, b: Stored) -> Bool {
  a.entries == b.entries
    and a.cap == b.cap
    and a.final_order == b.final_order
    and a.games.size == b.games.size
    and every at, summary in a.games {
      b.games[at] == GameSummary { ..summary, is_disputed: b.games[at].is_disputed }
    }
}

// ## Closing and renaming

// The same teams have the same scores and cap, though any of them may have another name.
pub spec fn has_same_play(a: Stored, b: Stored) -> Bool {
  is_permutation(a.entries.map(entry => entry.team.id), b.entries.map(entry => entry.team.id))
    and a.games == b.games
    and a.cap == b.cap
}

pub proof fn final_order_is_kept(a: Stored, b: Stored, first: Snapshot, second: Snapshot) {
  require has_same_play(a, b), is_snapshot_of(first, a), is_snapshot_of(second, b)
  require b.final_order == first.standings().map(standing => first.roster[standing.team].id.value)
  claim first.roster.size == second.roster.size
  claim every at, before in first.standings() {
    after = second.standings()[at]
    second.roster[after.team].id == first.roster[before.team].id
      and after == Standing { ..before, team: after.team, tie_place: at }
  }

  rosters_have_same_teams(a, b, first, second)
  spec (moves, back) =
    (moves_to(first.roster, second.roster), moves_to(second.roster, first.roster))
  same_play_is_relisted(a, b, first, second, moves, back)
  seeded_ids_are_distinct(first, b.final_order)
  prove every at, standing in first.standings() {
    second.roster[moves[standing.team]].id.value == b.final_order[at]
  }

  if second.stage is :closed(places) {
    seeding.final_places_keep_the_seeds(
      first.chains, first.stage, second.chains, places, moves, back,
    )
  }
}

// ## The order of entry

// The teams have the same names, and the same names beat each other by the same counted runs. The
// ids, which the database hands out in order of entry, may all differ. If the season is closed, the
// same names hold the final seeds.
pub spec fn is_same_league(a: Stored, b: Stored) -> Bool {
  is_permutation(names(a.entries), names(b.entries))
    and is_permutation(named_victories(a, a.games), named_victories(b, b.games))
    and every ours in a.entries, theirs in b.entries {
      if ours.name_key == theirs.name_key {
        a.final_order.find(ours.team.id.value) == b.final_order.find(theirs.team.id.value)
      }
    }
}

data Name { text: Text, key: Text }

spec fn name_in(entry: Entry) -> Name { Name { text: entry.team.name, key: entry.name_key } }

spec fn names(entries: [Entry]) -> [Name] { entries.map(entry => name_in(entry)) }

spec fn name_of(stored: Stored, id: Int) -> Name? {
  at = try stored.entries.find_where(entry => entry.team.id.value == id)
  name_in(stored.entries[at])
}

spec data NamedVictory { winner: Name?, loser: Name?, runs: Int }

spec fn named_victory(stored: Stored, summary: GameSummary) -> NamedVictory {
  lead = summary.reporter_runs - summary.opponent_runs
  NamedVictory {
    winner: name_of(stored, if lead > 0 { summary.reporter_id } else { summary.opponent_id }),
    loser: name_of(stored, if lead > 0 { summary.opponent_id } else { summary.reporter_id }),
    runs: min(max(lead, -lead), stored.cap),
  }
}

spec fn named_victories(stored: Stored, summaries: [GameSummary]) -> [NamedVictory] {
  summaries
    .filter(summary => summary.is_confirmed and summary.reporter_runs != summary.opponent_runs)
    .map(summary => named_victory(stored, summary))
}

pub proof fn same_league_makes_same_season(
  a: Stored,
  b: Stored,
  first: Snapshot,
  second: Snapshot,
) {
  require is_same_league(a, b), is_snapshot_of(first, a), is_snapshot_of(second, b)
  claim first.roster.size == second.roster.size
  claim every at, team in first.roster { team.name == second.roster[at].name }
  claim first.roster.size == 0 or first.stage == second.stage
  claim rules.have_same_victories(first.chains.season, second.chains.season)

  // Both rosters have the same name in each place.
  names_sort_alike(a, b)
  prove every at, team in first.roster {
    sorted_names(a)[at] == sorted_names(b)[at] and team.name == second.roster[at].name
  }

  same_names_have_same_stage(a, b, first, second)
  snapshot_has_named_victories(a, first)

  // The second has its own, and the same names turn both into positions.
  snapshot_has_named_victories(b, second)
  positions_keep_permutation(
    named_victories(a, a.games),
    named_victories(b, b.games),
    sorted_names(a),
  )
}
