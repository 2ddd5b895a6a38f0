// Games as they're stored. The seeds and the bracket read them from here, and games.stet writes
// them.
import json { Json }
import sql { Row }
import time { Date }
import server/db { Tx }
import server/row_ids
import ./access
import ./season { Runs }

// A whole row, as /games and the bracket show it. A game is told from others by its two teams, its
// day, and its number in a doubleheader.
pub data Game is Row {
  id: Int,
  played_on: Date,
  number: Int,
  reporter_id: Int,
  reporter_runs: Runs,
  opponent_id: Int,
  opponent_runs: Runs,
  is_confirmed: Bool,
  dispute: Text?,
  match_number: Int?,  // A season score has none.
}

pub Game is Json {
  writes_null = true
  match_number as "match"
}

// A repeated write gets its first reply, even once the score has been removed. Any reason in it is
// one that the repeat itself sends, or that was public then, as in a removed game or the bracket.
pub Game is row_ids.Searchable { skip dispute }

// The part of a season's Game that the seeds need. They read every game for each request, so this
// leaves out a dispute's reason, which can be many times the size of the rest.
pub data GameSummary is Row {
  id: Int,
  reporter_id: Int,
  reporter_runs: Runs,
  opponent_id: Int,
  opponent_runs: Runs,
  is_confirmed: Bool,
  is_disputed: Bool,
}

pub fn season_in_order_played(edit tx: Tx) -> List<GameSummary> {
  tx.all<GameSummary>("""
    select id, reporter_id, reporter_runs, opponent_id, opponent_runs, is_confirmed,
      dispute is not null as is_disputed
    from {access.games()} where match_number is null order by played_on, number
    """)
}

pub fn of_playoffs(edit tx: Tx) -> List<Game> {
  tx.all<Game>("select * from {access.games()} where match_number is not null")
}
