// Captains report the scores of their games, and confirm or dispute each other's.
import error
import json { Json }
import sql
import time { Date }
import unicode
import server/db { Page, Tx }
import server/http { Anyone, Created }
import server/owned
import server/row
import server/verbs { Verbs }
import ./access { Captain, CaptainOrCommissioner }
import ./game_rows { Game }
import ./league
import ./playoffs
import ./refusals
import ./season { Runs }
import ./teams
import ./texts

pub fn add_routes(edit router: http.Router<access.Login>) {
  router.read("GET /games", list_games)
  router.query("GET /games/:id", show_game)
  router.change("POST /games", report)
  router.change("POST /games/:id/confirm", confirm)
  router.change("POST /games/:id/dispute", dispute)
  router.change("DELETE /games/:id", remove)
}

// ## Listing

data Filter is http.Query {
  team_id: Int? = none,
  is_confirmed: Bool? = none,
  is_disputed: Bool? = none,
}

fn list_games(_: Anyone, filter: Filter, paging: owned.Wanted<200>) -> Page<Game> {
  var rows = access.games()
  if filter.team_id is some(id) {
    rows = rows.where("(reporter_id = {id} or opponent_id = {id})")
  }

  if filter.is_confirmed is some(wanted) { rows = rows.where("is_confirmed = {wanted}") }
  if filter.is_disputed is some(wanted) { rows = rows.where("(dispute is not null) = {wanted}") }
  db.page<Game>(rows, "id", paging.page())
}

fn show_game(_: Anyone, edit tx: Tx, id: Int) -> Game {
  error.found(tx.find<Game>(access.games(), id))
}

// ## Reporting

type GameNumber = Int where 1 <= it <= 99

// What a captain sends, from their own team's side. It's stored as a Game, or confirms one.
data Report {
  opponent_id: Int,
  played_on: Date,
  number: GameNumber = 1,
  our_runs: Runs,
  their_runs: Runs,
  match_number: Int? = none,
}

Report is Json { match_number as "match" }

fn report(captain: Captain, edit tx: Tx, new: Report) -> Created<Game> {
  Created(match new.match_number {
    none => report_season_game(captain, edit tx, new)
    some(number) => report_match(captain, edit tx, new, number)
  })
}

fn report_season_game(captain: Captain, edit tx: Tx, new: Report) -> Game {
  league.require_open(edit tx)
  same_game: sql.Where<access.Games> = "played_on = {new.played_on} and number = {new.number}"
  if confirm_if_agreed(captain, edit tx, new, same_game) is some(agreed) { return agreed }

  check_opponent(captain, edit tx, new.opponent_id)
  check_reports_left(captain, edit tx)
  if insert_if_new(captain, edit tx, new) is some(added) { return added }

  // A score that's still waiting may just be this game's, in dispute.
  standing = game_with_same_day_and_number(captain, edit tx, new)
  fail already_reported(edit tx, standing, may_be_another_game: standing.is_confirmed)
}

fn report_match(captain: Captain, edit tx: Tx, new: Report, match_number: Int) -> Game {
  played = playoffs.load(edit tx).find_ready(match_number)
  played.check_report(captain.team_id, new.opponent_id, is_tied: new.our_runs == new.their_runs)
  same_game: sql.Where<access.Games> = "match_number = {match_number}"
  if confirm_if_agreed(captain, edit tx, new, same_game) is some(agreed) { return agreed }
  if insert_if_new(captain, edit tx, new) is some(added) { return added }

  // A match can't have a second score, so another number only helps if it has none.
  if played.game is some(standing) {
    fail already_reported(edit tx, standing, may_be_another_game: false)
  }

  standing = game_with_same_day_and_number(captain, edit tx, new)
  fail already_reported(edit tx, standing, may_be_another_game: true)
}

// If the other captain's report of the same score is waiting, then both sides have vouched for it.
fn confirm_if_agreed(
  captain: Captain,
  edit tx: Tx,
  new: Report,
  same_game: sql.Where<access.Games>,
) -> Game? {
  tx.execute_one<Game>("""
    update {access.games_to_answer(captain).where(same_game)} set {confirmation(captain)}
    where not is_confirmed and reporter_id = {new.opponent_id}
      and reporter_runs = {new.their_runs} and opponent_runs = {new.our_runs}
    returning *
    """)
}

fn check_opponent(captain: Captain, edit tx: Tx, opponent_id: Int) {
  if opponent_id == captain.team_id {
    fail error.bad_request("A team can't play itself.", code: "same_team")
  }

  if tx.one<Int>("select id from {access.teams()} where id = {opponent_id}") is none {
    fail error.bad_request("No team has that opponent_id.", code: "no_such_team")
  }
}

// Only a team's own reports count towards this, so no captain can use up another's. It's a limit
// on the season, since the bracket has one of its own.
const max_reports = 250

fn check_reports_left(captain: Captain, edit tx: Tx) {
  reported = row.required(
    tx.one<Int>("select count(*) from {access.games()} where reporter_id = {captain.team_id}")
  )
  if reported >= max_reports {
    fail error.conflict("Your team has reported too many games.", code: "too_many_games")
  }
}

// Returns none if the match has a score, or the two teams have a game with that day and number.
fn insert_if_new(captain: Captain, edit tx: Tx, new: Report) -> Game? {
  tx.execute_one<Game>("""
    insert into {access.own_reports(captain)}
      (played_on, number, reporter_id, reporter_runs, opponent_id, opponent_runs, match_number)
    values (
      {new.played_on}, {new.number}, {captain.team_id}, {new.our_runs},
      {new.opponent_id}, {new.their_runs}, {new.match_number})
    on conflict do nothing returning *
    """)
}

// Finds the game that kept a report from being inserted, which either side may have reported.
fn game_with_same_day_and_number(captain: Captain, edit tx: Tx, new: Report) -> Game {
  // These terms are those of the unique index, so that no other rows are read.
  row.required(tx.one<Game>("""
    select * from {access.games()}
    where played_on = {new.played_on} and number = {new.number}
      and least(reporter_id, opponent_id) = {min(captain.team_id, new.opponent_id)}
      and greatest(reporter_id, opponent_id) = {max(captain.team_id, new.opponent_id)}
    """))
}

fn already_reported(edit tx: Tx, standing: Game, may_be_another_game: Bool) -> error.Error {
  reporter = "{teams.name_of(edit tx, standing.reporter_id)} {standing.reporter_runs}"
  opponent = "{teams.name_of(edit tx, standing.opponent_id)} {standing.opponent_runs}"
  var message =
    "That game has already been reported, as game {standing.id}: {reporter}, {opponent}."
  if may_be_another_game {
    message += " If this is another game on that day, give it another number."
  }

  refusals.with_message(
    error.conflict("That game has already been reported.", code: "already_reported"),
    message,
  )
}

// ## Confirming and disputing

type Answer = confirm | dispute

// Fails unless the game is there, the captain is its opponent, and its score can still be answered.
fn find_to_answer(captain: Captain, edit tx: Tx, id: Int, answer: Answer) -> Game {
  _ = error.found(tx.find<Game>(access.games(), id))
  game = tx.find<Game>(access.games_to_answer(captain), id)
    else fail error.forbidden("Only the opponent's captain can {answer} a score.")
  if game.match_number is none { league.require_open(edit tx) }
  game
}

// A captain who sends a body may be giving another score, and a confirmation can't be taken back.
fn confirm(captain: Captain, edit tx: Tx, id: Int, body: http.Body) -> Game {
  sent = body.bytes.filter(byte => not byte.is_space())
  if not (sent.is_empty() or sent == `{}`.bytes) {
    fail error.bad_request(
      "A confirmation takes no body. To dispute the score, POST /games/{id}/dispute.",
      code: "unexpected_body",
    )
  }

  _ = find_to_answer(captain, edit tx, id, :confirm)
  row.required(tx.execute_one<Game>("""
    update {access.games_to_answer(captain)} set {confirmation(captain)} where id = {id} returning *
    """))
}

// It names the caller, and not the game's opponent, so that the database can compare the two.
fn confirmation(captain: Captain) -> sql.Assign<access.Games, sql.Everyone> {
  "is_confirmed = true, confirmed_by = {captain.team_id}, dispute = null"
}

type DisputeReason = Text where texts.is_printable(it, 200), "must be 1 to 200 printable characters"

data Objection is Json { reason: DisputeReason }

fn dispute(captain: Captain, edit tx: Tx, id: Int, objection: Objection) -> Game {
  if find_to_answer(captain, edit tx, id, :dispute).is_confirmed {
    fail error.conflict("That score has already been confirmed.", code: "already_confirmed")
  }

  row.required(tx.execute_one<Game>("""
    update {access.games_to_answer(captain)} set dispute = {unicode.trim(objection.reason)}
    where id = {id} returning *
    """))
}

// ## Removing

// Returns the game as it was, so that one which is removed by mistake can be entered again.
fn remove(caller: CaptainOrCommissioner, edit tx: Tx, id: Int) -> Game {
  game = error.found(tx.find<Game>(access.games(), id))
  removable = access.games_to_remove(caller.official)
  if tx.find<Game>(removable, id) is none {
    if caller.official is :captain(captain)
        and captain.team_id == game.opponent_id
        and not game.is_confirmed {
      fail error.forbidden(
        "You can't remove the other side's report. To dispute it, POST /games/{id}/dispute."
      )
    }

    fail error.forbidden("A captain can only remove their team's unconfirmed scores.")
  }

  match game.match_number {
    some(number) => playoffs.load(edit tx).check_removal(number)
    none => league.require_open(edit tx)
  }

  if caller.official is :commissioner(commissioner) {
    tx.execute("""
      insert into {access.annulments(commissioner)} (game_id) values ({id}) on conflict do nothing
      """)
  }

  tx.must_change("delete from {removable} where id = {id}")
  game
}
