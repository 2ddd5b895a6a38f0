// Plays generated seasons on the real server and on a plain list, and compares what they publish.
// This covers what no proof sees: the SQL, the routes and the JSON.
import json
import keys
import random
import server/scenarios { TestClient, anonymous }
import ./samples { Played, Sample, SmallCap, Team, team_count }
import ./scenes { Club, add_club, commissioner, set_cap, with_server }

with scenarios
with keys.Keys, keys.KeyChecks = scenes.fake_keys()

// In the order of the last tiebreak.
const names: List<Text> = ["Aces", "bats", "Bats II", "Crows", "Zebras", "Émus"]

type Who = reporter | opponent | bystander | commissioner

// A game is reported, and then some people try to confirm, dispute or remove it.
type Attempt = confirm(Who) | dispute(Who) | remove(Who)
type Attempts = List<Attempt> where it.size <= 3
data Story { played: Played, attempts: Attempts }

fn add_clubs_in_any_order(shuffle_seed: u32) -> List<Club> {
  var order = List.filled_by(team_count, team => team), rng = random.new(shuffle_seed)
  rng.shuffle(edit order)

  // This leaves a gap in the ids.
  _ = commissioner().delete("/teams/{add_club("Mistake").id}")
  order.map(team => (team, add_club(names[team]))).sorted_by(added => added.0).map(added => added.1)
}

fn client_of(who: Who, clubs: [Club], played: Played) -> TestClient {
  match who {
    :reporter => clubs[played.team].captain
    :opponent => clubs[played.other].captain
    :bystander =>
      clubs[[0, 1, 2].filter(team => team != played.team and team != played.other)[0]].captain
    :commissioner => commissioner()
  }
}

data Outcome { played: Played, id: Int, dispute: Text? }

// Returns the game as it should then stand, or none if it should be gone.
fn Story.act_out(self, clubs: [Club], number: Int) -> Outcome? {
  var played = @played, dispute: Text? = none
  (reporter, opponent) = (clubs[played.team], clubs[played.other])
  id = reporter.report(played.runs, opponent, played.other_runs, number: number).int_at("id")
  if played.is_confirmed {
    expect opponent.report(played.other_runs, reporter, played.runs, number: number).int_at("id")
      == id
  }

  for turn, attempt in @attempts {
    match attempt {
      :confirm(who) => {
        status = client_of(who, clubs, played).post("/games/{id}/confirm", "").status()
        expect status == if who is :opponent { 200 } else { 403 }
        if who is :opponent {
          played.is_confirmed = true
          dispute = none
        }
      }
      :dispute(who) => {
        reason = "Objection {turn}"
        body = json.object().put("reason", reason).finish()
        status = client_of(who, clubs, played).post("/games/{id}/dispute", body).status()
        expect status
          == if who is not :opponent { 403 } else if played.is_confirmed { 409 } else { 200 }
        if status == 200 { dispute = reason }
      }
      :remove(who) => {
        may_remove = who is :commissioner or (who is :reporter and not played.is_confirmed)
        status = client_of(who, clubs, played).delete("/games/{id}").status()
        expect status == if may_remove { 200 } else { 403 }
        if may_remove { return none }
      }
    }
  }

  Outcome { played, id, dispute }
}

fn check_disputes(outcomes: [Outcome]) {
  disputed = outcomes.filter(outcome => outcome.dispute is not none)
  expect anonymous().get("/seeds").int_at("disputed_games") == disputed.size

  reply = anonymous().get("/games?is_disputed=true")
  expect reply.int_at("items.size") == disputed.size
  for at, outcome in disputed {
    expect reply.int_at("items.{at}.id") == outcome.id
    expect reply.text_at("items.{at}.dispute") == outcome.dispute
  }
}

data Figures { team: Team, outranks: Int, outranked_by: Int, run_difference: Int }

fn Figures.record(self) -> Int { @outranks - @outranked_by }

fn model_seeds(sample: Sample) -> List<Figures> {
  teams = List.filled_by(team_count, team => team)
  figures = teams.map(team => {
    leads = teams.map(other => sample.best_chain(team, other) - sample.best_chain(other, team))
    margins = teams.flat_map(other => sample.played.map(played => played.lead(team, other)))
    Figures {
      team,
      outranks: leads.count(lead => lead > 0),
      outranked_by: leads.count(lead => lead < 0),
      run_difference: margins.sum(margin => margin.clamp(-sample.cap, sample.cap)),
    }
  })

  figures.sorted_by(row => (-row.record(), -row.run_difference, row.team))
}

fn check_seeds(sample: Sample, seeds: [Figures]) {
  reply = anonymous().get("/seeds")
  expect reply.int_at("cap") == sample.cap and reply.int_at("seeds.size") == team_count
  expect reply.int_at("unconfirmed_games") == sample.played.count(played => not played.is_confirmed)
  for at, row in seeds {
    expect reply.int_at("seeds.{at}.seed") == at + 1
    expect reply.text_at("seeds.{at}.team.name") == names[row.team]
    expect reply.int_at("seeds.{at}.outranks") == row.outranks
    expect reply.int_at("seeds.{at}.outranked_by") == row.outranked_by
    expect reply.int_at("seeds.{at}.run_difference") == row.run_difference
  }
}

fn model_reason(sample: Sample, upper: Figures, lower: Figures) -> Text {
  if sample.best_chain(upper.team, lower.team) > sample.best_chain(lower.team, upper.team) {
    return "stronger_chain"
  }

  if upper.record() > lower.record() { return "chain_record" }
  if upper.run_difference > lower.run_difference { "run_difference" } else { "name" }
}

fn check_comparison(sample: Sample, clubs: [Club], upper: Figures, lower: Figures) {
  (upper_id, lower_id) = (clubs[upper.team].id, clubs[lower.team].id)
  reply = anonymous().get("/teams/{lower_id}/versus/{upper_id}")
  expect reply.body == anonymous().get("/teams/{upper_id}/versus/{lower_id}").body
  expect reply.int_at("upper.id") == upper_id and reply.int_at("lower.id") == lower_id
  expect reply.int_at("chain.strength") == sample.best_chain(upper.team, lower.team)
  expect reply.int_at("chain_back.strength") == sample.best_chain(lower.team, upper.team)
  expect reply.text_at("reason") == model_reason(sample, upper, lower)
}

fn check_makeups(sample: Sample, seeds: [Figures]) {
  reply = anonymous().get("/makeups")
  var listed = 0
  for gap in 1..team_count {
    for upper in 0..team_count - gap {
      (team, other) = (seeds[upper].team, seeds[upper + gap].team)
      strength = sample.best_chain(team, other)
      if strength != sample.best_chain(other, team) or strength == sample.cap { continue }
      expect reply.text_at("items.{listed}.teams.0.name") == names[team]
      expect reply.text_at("items.{listed}.teams.1.name") == names[other]
      expect reply.json_at("items.{listed}.seeds") == "[{upper + 1},{upper + gap + 1}]"
      expect reply.int_at("items.{listed}.win_by") == strength + 1
      listed += 1
    }
  }

  expect reply.int_at("items.size") == listed
}

test "the server agrees with a slow model, in whatever order the teams are added" (
  stories: [Story?; 24],
  cap: SmallCap,
  shuffle_seed: u32,
) {
  set_time_limit(5m)
  with_server(() => {
    clubs = add_clubs_in_any_order(shuffle_seed)
    var outcomes = List<Outcome>()
    for at, slot in stories {
      story = slot else continue
      if story.act_out(clubs, at + 1) is some(outcome) { outcomes.push(outcome) }
    }

    check_disputes(outcomes)
    _ = set_cap(cap)
    sample = Sample { cap, played: outcomes.map(outcome => outcome.played) }
    seeds = model_seeds(sample)
    check_seeds(sample, seeds)
    check_makeups(sample, seeds)
    for at, upper in seeds {
      for lower in seeds[at + 1..] { check_comparison(sample, clubs, upper, lower) }
    }
  })
}

fn has_played(sample: Sample, team: Team) -> Bool {
  sample.played.any(game => game.is_confirmed and (game.team == team or game.other == team))
}

// Returns the teams that keep a field of this size from being drawn.
fn model_intruders(sample: Sample, size: Size) -> List<Team> {
  order = model_seeds(sample).map(row => row.team)
  if not order[size..].any(team => has_played(sample, team)) { return [] }
  order[..size].filter(team => not has_played(sample, team))
}

test "a field is refused just if it holds a team that hasn't played and leaves out one that has" (
  stories: [Story?; 6],
  cap: SmallCap,
  shuffle_seed: u32,
) {
  set_time_limit(5m)
  with_server(() => {
    clubs = add_clubs_in_any_order(shuffle_seed)
    var played = List<Played>()
    for at, story in stories.filter_map(slot => slot) {
      if story.act_out(clubs, at + 1) is some(outcome) { played.push(outcome.played) }
    }

    _ = set_cap(cap)
    for size in 2..=team_count {
      intruders = model_intruders(Sample { cap, played }, size).map(team => names[team])
      started = scenes.start_playoffs(size, leave_out_waiting: true)
      if intruders.is_empty() {
        expect started.status() == 201 and commissioner().delete("/playoffs").status() == 204
      } else {
        expect scenes.refusal(started) == "409 team_has_not_played"
        expect started.text_at("error").contains(": {intruders.join(", ")}.")
        expect scenes.bracket().status() == 404
      }
    }
  })
}

// Gives each team the name at its position in `moves`, and returns them in their new order of name.
fn trade_names(clubs: [Club], moves: [Team]) -> List<Club> {
  for club in clubs {
    expect scenes.rename(club.id, "Spare {club.id}").status() == 200
  }

  for team, club in clubs {
    expect scenes.rename(club.id, names[moves[team]]).status() == 200
  }

  List.filled_by(team_count, team => team).sorted_by(team => moves[team]).map(team => clubs[team])
}

test "renamed teams are seeded as if added under their new names, unless the season has closed" (
  games: [Played?; 10],
  cap: SmallCap,
  shuffle_seed: u32,
  is_closed: Bool,
) {
  set_time_limit(5m)
  with_server(() => {
    before = Sample { cap, played: games.filter_map(game => game) }
    added = names.map(name => add_club(name))
    for at, played in before.played { _ = Story { played, attempts: [] }.act_out(added, at + 1) }
    _ = set_cap(cap)
    if is_closed {
      size = if model_intruders(before, 4).is_empty() { 4 } else { team_count }
      expect scenes.start_playoffs(size, leave_out_waiting: true).status() == 201
    }

    var moves: List<Team> = [0, 1, 2, 3, 4, 5], rng = random.new(shuffle_seed)
    rng.shuffle(edit moves)
    clubs = trade_names(added, moves)
    sample = Sample {
      cap,
      played: before.played.map(game => Played {
        ..game,
        team: moves[game.team],
        other: moves[game.other],
      }),
    }

    seeds = if is_closed {
      model_seeds(before).map(row => Figures { ..row, team: moves[row.team] })
    } else {
      model_seeds(sample)
    }

    check_seeds(sample, seeds)
    if not is_closed { check_makeups(sample, seeds) }
    for at, upper in seeds {
      for lower in seeds[at + 1..] { check_comparison(sample, clubs, upper, lower) }
    }
  })
}
