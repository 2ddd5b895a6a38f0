// The tables. Every statement in the program is checked against them.
import server/db
import server/db_rules
import server/idempotency_sql

pub type Migrations {}

// At startup the server runs any of these that it hasn't run before. To change a table, add a step
// at the end, and never edit one that has run.
pub Migrations is db.Schema {
  steps = [
    db.app_id("e668d3c8745b12d4"),
    idempotency_sql.create_table,
    db.step(
      "create_team",
      """
        create table team (
          id bigserial primary key,
          name text not null,
          name_key text not null unique,
          token_hash bytea unique)
        """,
    ),
    db.step(
      "create_game",
      """
        create table game (
          id bigserial primary key,
          played_on date not null,
          number bigint not null check (number >= 1),
          reporter_id bigint not null references team,
          reporter_runs bigint not null check (reporter_runs between 0 and 999),
          opponent_id bigint not null references team,
          opponent_runs bigint not null check (opponent_runs between 0 and 999),
          is_confirmed boolean not null default false,
          constraint two_teams check (reporter_id <> opponent_id));
        create unique index reported_once on game (
          played_on, number, least(reporter_id, opponent_id), greatest(reporter_id, opponent_id));
        create index game_by_reporter on game (reporter_id);
        create index game_by_opponent on game (opponent_id)
        """,
    ),

    // A corrected score is a new row with a new id, so a captain confirms just what they saw.
    db_rules.on_update(
      "score_is_only_confirmed",
      "game",
      """
        new.is_confirmed
          and (new.played_on, new.number) = (old.played_on, old.number)
          and (new.reporter_id, new.reporter_runs) = (old.reporter_id, old.reporter_runs)
          and (new.opponent_id, new.opponent_runs) = (old.opponent_id, old.opponent_runs)
        """,
    ),
    db_rules.on_insert("score_starts_unconfirmed", "game", "not new.is_confirmed"),
    db.step(
      "create_league",
      """
        create table league (
          id bigint primary key check (id = 1),
          cap bigint not null check (cap between 1 and 999));
        insert into league (id, cap) values (1, 10)
        """,
    ),

    // A confirmation says whose it is, so the database can refuse any but the opponent's. An older
    // build doesn't say, and so could confirm nothing.
    db.step(
      "add_confirmed_by",
      """
        alter table game add column confirmed_by bigint;
        alter table game add constraint confirmed_by_opponent check (
          confirmed_by is not distinct from (case when is_confirmed then opponent_id end)) not valid
        """,
    ).block_rollback(),
    db.step("fill_confirmed_by", "update game set confirmed_by = opponent_id where is_confirmed"),
    db.step("validate_confirmed_by", "alter table game validate constraint confirmed_by_opponent"),

    // A confirmed score can only go along with an annulment, which is the commissioner's to write.
    db.step("create_annulment", "create table annulment (game_id bigint primary key)"),
    db_rules.on_delete(
      "confirmed_score_stays_unless_annulled",
      "game",
      "not old.is_confirmed or exists (select 1 from annulment where game_id = old.id)",
    ),

    // So that no annulment can be used by someone else later, or for another game.
    db_rules.on_insert(
      "annulled_game_is_gone",
      "annulment",
      "not exists (select 1 from game where id = new.game_id)",
    ),
    db_rules.on_update("game_keeps_its_id", "game", "new.id = old.id"),
    db_rules.on_insert(
      "game_starts_unannulled",
      "game",
      "not exists (select 1 from annulment where game_id = new.id)",
    ),

    // Or a score could be changed by deleting it, and adding another under its id.
    db_rules.on_delete(
      "removed_game_is_gone",
      "game",
      "not exists (select 1 from game where id = old.id)",
    ),

    // An older build would hide disputes, and let a captain remove the other side's report.
    db.step(
      "add_dispute",
      """
        alter table game add column dispute text;
        alter table game add constraint disputed_is_unconfirmed check (
          dispute is null or not is_confirmed) not valid
        """,
    ).block_rollback(),
    db.step("validate_dispute", "alter table game validate constraint disputed_is_unconfirmed"),
    db_rules.on_insert("score_starts_undisputed", "game", "new.dispute is null"),
    db_rules.on_update(
      "dispute_stays_until_confirmed",
      "game",
      "old.dispute is null or new.dispute is not null or new.is_confirmed",
    ),

    // A dispute is an update that doesn't confirm, which score_is_only_confirmed refused. These two
    // say the rest of that rule, and come before it's dropped so that no score is left unguarded.
    db_rules.on_update(
      "score_never_changes",
      "game",
      """
        (new.played_on, new.number) = (old.played_on, old.number)
          and (new.reporter_id, new.reporter_runs) = (old.reporter_id, old.reporter_runs)
          and (new.opponent_id, new.opponent_runs) = (old.opponent_id, old.opponent_runs)
        """,
    ),
    db_rules.on_update("confirmation_is_final", "game", "new.is_confirmed or not old.is_confirmed"),
    db_rules.drop("score_is_only_confirmed"),

    // A season score has no match. An older build would count playoff scores in the seeds.
    db.step(
      "add_match_number",
      """
        alter table game add column match_number bigint;
        alter table game add constraint match_is_not_tied check (
          match_number is null or reporter_runs <> opponent_runs) not valid
        """,
    ).block_rollback(),
    db.step("validate_match_number", "alter table game validate constraint match_is_not_tied"),
    db.step(
      "index_game_by_match",
      """
        create unique index concurrently if not exists one_score_per_match on game (match_number)
          where match_number is not null
        """,
    ),
    db_rules.on_update(
      "score_keeps_its_match",
      "game",
      "new.match_number is not distinct from old.match_number",
    ),

    // The season is closed while this has rows. Every team has one then, so a rule about a game can
    // look up its reporter's. A rule that read the whole table would have all captains take turns.
    db.step(
      "create_final_seed",
      """
        create table final_seed (
          seed bigint primary key check (seed >= 1),
          team_id bigint not null unique references team,
          is_in_field boolean not null)
        """,
    ),
    db_rules.on_update("final_seed_never_changes", "final_seed", "false"),
    db_rules.on_delete(
      "final_seeds_go_together",
      "final_seed",
      "not exists (select 1 from final_seed)",
    ),

    // Nothing that the seeds depend on changes while the season is closed. The foreign key above
    // keeps a team from being removed.
    db_rules.on_update("cap_is_set_while_open", "league", "not exists (select 1 from final_seed)"),
    db_rules.on_insert("team_is_added_while_open", "team", "not exists (select 1 from final_seed)"),
    db_rules.on_update(
      "team_is_renamed_while_open",
      "team",
      "new.name_key = old.name_key or not exists (select 1 from final_seed where team_id = new.id)",
    ),
    db_rules.on_insert(
      "season_score_is_added_while_open",
      "game",
      """
        new.match_number is not null
          or not exists (select 1 from final_seed where team_id = new.reporter_id)
        """,
    ),
    db_rules.on_update(
      "season_score_is_answered_while_open",
      "game",
      """
        new.match_number is not null
          or not exists (select 1 from final_seed where team_id = new.reporter_id)
        """,
    ),
    db_rules.on_delete(
      "season_score_is_removed_while_open",
      "game",
      """
        old.match_number is not null
          or not exists (select 1 from final_seed where team_id = old.reporter_id)
        """,
    ),

    // A playoff score needs a bracket, for as long as it stands.
    db_rules.on_insert(
      "playoff_score_has_a_bracket",
      "game",
      """
        new.match_number is null
          or exists (select 1 from final_seed where team_id = new.reporter_id)
        """,
    ),
    db_rules.on_delete(
      "bracket_stays_under_a_score",
      "final_seed",
      """
        not exists (select 1 from game where reporter_id = old.team_id and match_number is not null)
        """,
    ),

    // A forfeit names both sides, as a score does, so that it can't pass to another opponent.
    db.step(
      "create_forfeit",
      """
        create table forfeit (
          match_number bigint primary key,
          absent_id bigint not null references final_seed (team_id),
          winner_id bigint not null references final_seed (team_id),
          constraint two_sides check (absent_id <> winner_id))
        """,
    ),
    db_rules.always(
      "forfeited_match_has_no_score",
      "forfeit",
      "not exists (select 1 from game where game.match_number = forfeit.match_number)",
    ),

    // A closed season's level teams now go by their final seeds, so a rename can't move them. An
    // older build would seed them by their new names.
    db_rules.drop("team_is_renamed_while_open").block_rollback(),
  ]
}
