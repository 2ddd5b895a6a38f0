// Turns the stored teams and scores into the season that's seeded.
import server/db { Tx }
import ./games { Report }
import ./league
import ./season { Cap, Game, Season, Side }
import ./teams { Entry, Team }

// The database's rows, with the teams in any order. Its unique keys keep this condition true.
pub data Stored { entries: List<Entry>, reports: List<Report>, cap: Cap }
  where every second in 0..entries.size, first in 0..second {
    entries[first].team.id != entries[second].team.id
      and entries[first].name_key != entries[second].name_key
  }

pub fn read_rows(edit tx: Tx) -> Stored {
  Stored {
    entries: teams.entries(edit tx),
    reports: games.in_order_played(edit tx),
    cap: league.cap(edit tx),
  }
}

// The league at one moment. The season knows each team by its position in `roster`.
pub type Snapshot { pub readonly roster: List<Team>, pub readonly season: Season }
  claim @roster.size == @season.team_count
  claim every second in 0..@roster.size, first in 0..second {
    @roster[first].id != @roster[second].id
  }

pub fn Snapshot.new(stored: Stored) -> Snapshot {
  claim result.roster == teams.in_name_order(stored.entries).map(entry => entry.team)
  claim result.season.cap == stored.cap

  // Each stored score is one game, and there are no others.
  claim are_games_of(result.season.games, stored.reports, result.roster)

  roster = teams.in_name_order(stored.entries).map(entry => entry.team)
  positions = positions_by_id(roster)
  played = stored.reports.map(report => Game {
    id: report.id,
    reporter: Side { team: positions[report.reporter_id], runs: report.reporter_runs },
    opponent: Side { team: positions[report.opponent_id], runs: report.opponent_runs },
    is_confirmed: report.is_confirmed,
  })

  Snapshot {
    roster,
    // allow(slow-guard): this checks the games once, as they come from the database.
    season: Season { team_count: roster.size, cap: stored.cap, games: played },
  }
}

spec fn are_games_of(played: [Game], reports: [Report], roster: [Team]) -> Bool {
  played.size == reports.size
    and every at, report in reports { is_game_of(played[at], report, roster) }
}

spec fn is_game_of(game: Game, report: Report, roster: [Team]) -> Bool {
  game.id == report.id
    and game.is_confirmed == report.is_confirmed
    and is_side_of(game.reporter, report.reporter_id, report.reporter_runs, roster)
    and is_side_of(game.opponent, report.opponent_id, report.opponent_runs, roster)
}

spec fn is_side_of(side: Side, team_id: Int, runs: Int, roster: [Team]) -> Bool {
  side.team < roster.size and roster[side.team].id.value == team_id and side.runs == runs
}

fn positions_by_id(roster: [Team]) -> Map<Int, Size> {
  claim every id, at in result { at < roster.size and roster[at].id.value == id }
  claim every team in roster { result.has(team.id.value) }

  var positions = Map<Int, Size>()
  for at, team in roster { positions[team.id.value] = at }
  positions
}
