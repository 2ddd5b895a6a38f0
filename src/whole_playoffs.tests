// Plays generated playoffs on the real server and on a plain model of their rules, and compares
// every reply and bracket. The model knows each team by its seed, which is also its id.
import json
import keys
import tasks
import server/scenarios { Reply }
import ./scenes { Club, add_ladder, bracket, commissioner, start_playoffs, with_server }

with scenarios
with keys.Keys, keys.KeyChecks = scenes.fake_keys()

const league_size = 6
const commissioner_id = 0

// Neighbors in the ladder played on the first of these days.
const days: List<Text> = ["2027-02-06", "2027-02-20", "2027-02-21"]

type FieldSize = Int where 2 <= it <= league_size
type Runs = Int where 0 <= it <= 2
type Day = Int where 0 <= it <= 2

data Score {
  id: Int = 0,
  team: Int,
  runs: Runs,
  other: Int,
  other_runs: Runs,
  day: Day,
  is_confirmed: Bool = false,
}

type Result = score(Score) | forfeit(Int)

type Request =
  | report(Int, Score)
  | confirm(Int, Int)
  | remove(Int, Int)
  | forfeit(Int, Int)
  | undo(Int)
  | reopen
  | start

// ## The model

data Model { size: FieldSize, is_closed: Bool = true, results: Map<Int, Result> = Map() }
data Fixture { round: Int, sides: [Int?; 2], winner: Int? }

fn Model.fixtures(self) -> List<Fixture> {
  var line: List<Int?> = if @size == 2 {
    [1, 2]
  } else if @size <= 4 {
    [1, 4, 2, 3]
  } else {
    [1, 8, 4, 5, 2, 7, 3, 6]
  }

  var fixtures = List<Fixture>()
  for round in 1..=3 {
    var winners = List<Int?>()
    for pair in line.chunks(2) {
      [upper, lower] = pair else continue
      winner = match @results.get(fixtures.size + 1) {
        some(:score(score)) if score.is_confirmed =>
          some(if score.runs > score.other_runs { score.team } else { score.other })
        some(:forfeit(absent)) => if upper == absent { lower } else { upper }
        else => none
      }

      is_bye = (lower else 0) > @size
      if not is_bye {
        fixtures.push(Fixture { round, sides: [upper, lower], winner })
      }

      winners.push(if is_bye { upper } else { winner })
    }

    line = winners
  }

  fixtures
}

fn Model.score_with(self, id: Int) -> (Int, Score)? {
  for number, result in @results {
    if result is :score(score) and score.id == id { return (number, score) }
  }

  none
}

fn Model.report(edit self, number: Int, new: Score, sides: [Int?]) -> Text {
  if not (sides.has(new.team) and sides.has(new.other)) or new.team == new.other { return "403" }
  if new.runs == new.other_runs { return "400 tied_match" }
  match @results.get(number) {
    some(:forfeit(_)) => return "409 match_decided"
    some(:score(first)) => {
      if first.is_confirmed { return "409 already_reported" }
      if (first.other, first.other_runs, first.runs) != (new.team, new.runs, new.other_runs) {
        return "409 already_reported"
      }

      @results[number] = :score(Score { ..first, is_confirmed: true })
    }
    none => {
      if new.day == 0 and (new.team - new.other).abs() == 1 { return "409 already_reported" }
      @results[number] = :score(new)
    }
  }

  "201"
}

fn Model.take_back(edit self, number: Int, status: Str) -> Text {
  fixtures = @fixtures()
  undone = fixtures[number - 1]
  for at, next in fixtures {
    if undone.winner is not none
        and next.round == undone.round + 1
        and next.sides.has(undone.winner)
        and @results.has(at + 1) {
      return "409 later_match_has_result"
    }
  }

  _ = @results.swap_remove(number)
  status
}

// Returns the reply's status, and its code if the rules name one.
fn Model.answer(edit self, request: Request) -> Text {
  if request is :report(_, Score { team, .. }) | :confirm(_, team) and team == commissioner_id {
    return "403"
  }

  if not @is_closed and request is not :start { return "404" }
  match request {
    :report(number, new) => {
      sides = (@fixtures().get(number - 1) else return "404").sides
      if sides.has(none) { "409 match_not_ready" } else { @report(number, new, sides) }
    }
    :confirm(id, team) => {
      (number, score) = @score_with(id) else return "404"
      if team != score.other { return "403" }
      @results[number] = :score(Score { ..score, is_confirmed: true })
      "200"
    }
    :remove(id, team) => {
      (number, score) = @score_with(id) else return "404"
      may_remove = team == commissioner_id or (team == score.team and not score.is_confirmed)
      if may_remove { @take_back(number, "200") } else { "403" }
    }
    :forfeit(number, team) => {
      sides = (@fixtures().get(number - 1) else return "404").sides
      if sides.has(none) { return "409 match_not_ready" }
      if not sides.has(team) { return "400" }
      if @results.has(number) { return "409 match_has_result" }
      @results[number] = :forfeit(team)
      "200"
    }
    :undo(number) => if @results.get(number) is some(:forfeit(_)) {
      @take_back(number, "204")
    } else {
      "404"
    }
    :reopen => {
      if not @results.is_empty() { return "409 playoffs_under_way" }
      @is_closed = false
      "204"
    }
    :start => if replace(edit @is_closed, true) { "409 season_closed" } else { "201" }
  }
}

// ## Requests

// Most steps are aimed at a match that they could change, so that the playoffs get somewhere.
type AnyNumber = Int where 0 <= it <= league_size
type Target = first_undecided | last_with_result | numbered(AnyNumber)
type Who = upper | lower | anyone(AnyNumber)
type Act = report(Runs, Runs, Day) | agree(Day) | confirm | remove | annul | forfeit | undo | reopen
data Step { act: Act, target: Target, who: Who }

fn Model.request_for(self, step: Step) -> Request {
  if not @is_closed and step.act is :reopen | :annul | :agree(_) { return :start }
  fixtures = @fixtures()
  number = match step.target {
    :first_undecided => (fixtures.find_where(fixture => fixture.winner is none) else 0) + 1
    :last_with_result => @results.keys().max() else 1
    :numbered(chosen) => chosen
  }

  [upper, lower] = (fixtures.get(number - 1) else fixtures[0]).sides
  (team, other) = match step.who {
    :upper => (upper else 1, lower else 2)
    :lower => (lower else 2, upper else 1)
    :anyone(id) => (id, upper else 1)
  }

  standing = if @results.get(number) is some(:score(score)) {
    score
  } else {
    Score { id: 999, team: other, runs: 0, other: team, other_runs: 1, day: 1 }
  }

  match step.act {
    :report(runs, other_runs, day) => :report(number, Score { team, runs, other, other_runs, day })
    :agree(day) => :report(number, Score {
      team: standing.other,
      runs: standing.other_runs,
      other: standing.team,
      other_runs: standing.runs,
      day,
    })
    :confirm => :confirm(standing.id, team)
    :remove => :remove(standing.id, team)
    :annul => :remove(standing.id, commissioner_id)
    :forfeit => :forfeit(number, team)
    :undo => :undo(number)
    :reopen => :reopen
  }
}

fn Request.send(self, clubs: [Club], size: FieldSize) -> Reply {
  match self {
    :report(number, new) => clubs[new.team].report_match(
      number,
      new.runs,
      clubs[new.other],
      new.other_runs,
      days[new.day],
    )
    :confirm(id, team) => clubs[team].confirm(id)
    :remove(id, team) => clubs[team].captain.delete("/games/{id}")
    :forfeit(number, team) => scenes.forfeit(number, clubs[team].id)
    :undo(number) => scenes.undo_forfeit(number)
    :reopen => commissioner().delete("/playoffs")
    :start => start_playoffs(size)
  }
}

fn is_answer(reply: Reply, expected: Str) -> Bool {
  (status, code) = expected.cut(' ')
  status == "{reply.status()}"
    and (code is none or json.parse(reply.body).at("code").opt_text() == code)
}

// ## Comparing them

fn seed_in(entrant: json.Node) -> Int? {
  expect entrant.at("seed").as_int() == entrant.at("team").at("id").as_int()
  entrant.at("seed").as_int()
}

fn result_in(shown: json.Node) -> Result? {
  if seed_in(shown.at("forfeited_by")) is some(absent) { return :forfeit(absent) }
  game = shown.at("game")
  :score(Score {
    team: try game.at("reporter_id").as_int(),
    runs: game.at("reporter_runs").int(),
    other: game.at("opponent_id").int(),
    other_runs: game.at("opponent_runs").int(),
    day: days.find(game.at("played_on").text()) else panic("it's one of the days"),
    is_confirmed: game.at("is_confirmed").bool(),
  })
}

fn Model.is_shown(self, reply: Reply) -> Bool {
  if reply.status() != 200 { return reply.status() == 404 and not @is_closed }
  (shown, fixtures) = (json.parse(reply.body), @fixtures())
  var drawn = List<Fixture>(), results = Map<Int, Result>()
  for each in shown.at("matches").items() {
    drawn.push(Fixture {
      round: each.at("round").int(),
      sides: [seed_in(each.at("sides").item(0)), seed_in(each.at("sides").item(1))],
      winner: seed_in(each.at("winner")),
    })

    if result_in(each) is some(result) { results[each.at("number").int()] = result }
  }

  without_ids = Map.of_pairs(
    @results.map(
      (number, result) => (
        number,
        match result {
          :score(score) => Result.score(Score { ..score, id: 0 })
          :forfeit(_) => result
        },
      )
    )
  )
  @is_closed
    and drawn == fixtures
    and results == without_ids
    and seed_in(shown.at("champion")) == fixtures[fixtures.size - 1].winner
}

// Returns the callers by id, and the model as it then stands.
fn play(size: FieldSize, steps: [Step]) -> (List<Club>, Model) {
  clubs = [scenes.unknown_club(commissioner_id).sent_by(commissioner())] + add_ladder(league_size)
  expect start_playoffs(size).status() == 201
  var model = Model { size }
  for step in steps {
    request = model.request_for(step)
    reply = request.send(clubs, size)
    expect is_answer(reply, model.answer(request))
    if request is :report(number, _)
        and reply.status() == 201
        and edit model.results.get(number) is some(:score(score)) {
      score.id = reply.int_at("id")
    }

    expect model.is_shown(bracket())
  }

  (clubs, model)
}

test "the playoffs agree with a slow model" (size: FieldSize, steps: [Step; 60]) {
  set_time_limit(5m)
  with_server(() => { _ = play(size, steps) })
}

test "two requests at once act as if one came first" (
  size: FieldSize,
  steps: [Step; 12],
  pair: [Step; 2],
) {
  set_time_limit(5m)
  with_server(() => {
    (clubs, before) = play(size, steps)
    requests = pair.map(step => before.request_for(step))
    replies = tasks.map_index(2, at => requests[at].send(clubs, size))
    shown = bracket()
    expect [[0, 1], [1, 0]].any(order => {
      var model = copy before
      for at in order {
        if not is_answer(replies[at], model.answer(requests[at])) { return false }
      }

      model.is_shown(shown)
    })
  })
}
