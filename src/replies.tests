// Sends generated requests about scores, and checks that each reply is true to what the request did
// to the list of games. There's no model of the rules here, so it can't share their mistakes.
import json { Json }
import keys
import server/scenarios { Reply, anonymous }
import ./game_rows { Game }
import ./scenes { Club, add_ladder, commissioner, start_playoffs, with_server }

with scenarios
with keys.Keys, keys.KeyChecks = scenes.fake_keys()

// With two teams and two of everything else, most reports meet a score that's already there.
type Choice = Int where 0 <= it <= 1
const days: List<Text> = ["2027-02-06", "2027-02-07"]

data Draft { side: Choice, has_won: Bool, day: Choice, number: Choice }

// Counts back from the newest game.
type Age = Int where 0 <= it <= 2

type Step =
  | report(Draft)
  | confirm(Age)
  | dispute(Age)
  | withdraw(Age)
  | annul(Age)
  | close_or_reopen

data Listing is Json { items: List<Game> }

fn listed_games() -> List<Game> { json.decode<Listing>(anonymous().get("/games").body).items }

fn is_closed() -> Bool { scenes.bracket().status() == 200 }

// In a closed season, it's a report of the final.
fn Draft.send(self, clubs: [Club], first_number: Int = 1) -> Reply {
  (ours, theirs) = if @has_won { (7, 3) } else { (3, 7) }
  (club, opponent, number) = (clubs[@side], clubs[1 - @side], first_number + @number)
  if is_closed() {
    return club.report_match(1, ours, opponent, theirs, days[@day], number)
  }

  club.report(ours, opponent, theirs, days[@day], number)
}

// Returns none if the step is for a game that isn't there.
fn Step.send(self, clubs: [Club], listed: [Game]) -> Reply? {
  match self {
    :report(draft) => draft.send(clubs)
    :confirm(age) => {
      game = try listed.get(listed.size - 1 - age)
      clubs[game.opponent_id - 1].confirm(game.id)
    }
    :dispute(age) => {
      game = try listed.get(listed.size - 1 - age)
      clubs[game.opponent_id - 1].dispute(game.id)
    }
    :withdraw(age) => {
      game = try listed.get(listed.size - 1 - age)
      clubs[game.reporter_id - 1].captain.delete("/games/{game.id}")
    }
    :annul(age) => commissioner().delete("/games/{(try listed.get(listed.size - 1 - age)).id}")
    :close_or_reopen => if is_closed() {
      commissioner().delete("/playoffs")
    } else {
      start_playoffs(2, leave_out_waiting: true)
    }
  }
}

// A request, with the games as they were listed just before it and just after.
data Exchange { clubs: List<Club>, step: Step, reply: Reply, before: List<Game>, after: List<Game> }

fn play(steps: [Step], check: fn(Exchange)) {
  with_server(() => {
    clubs = add_ladder(2)
    var before = listed_games()
    for step in steps {
      reply = step.send(clubs, before) else continue
      after = listed_games()
      check(Exchange { clubs, step, reply, before, after })
      before = after
    }
  })
}

test "a report that's accepted has stored a new score or confirmed a waiting one" (
  steps: [Step; 40],
) {
  set_time_limit(5m)
  play(steps, sent => {
    if sent.step is not :report(_) { return }
    if sent.reply.status() != 201 {
      expect sent.after == sent.before
      return
    }

    game = json.decode<Game>(sent.reply.body)
    expect sent.after.filter(each => not sent.before.has(each)) == [game]
    match sent.before.first_where(each => each.id == game.id) {
      some(earlier) => expect game.is_confirmed and not earlier.is_confirmed
      none => expect not game.is_confirmed
    }
  })
}

test "no score goes without the reply showing it as it was" (steps: [Step; 40]) {
  set_time_limit(5m)
  play(steps, sent => {
    for game in sent.before {
      if sent.after.any(each => each.id == game.id) { continue }
      expect sent.reply.status() == 200 and sent.reply.body == json.encode(game)
    }
  })
}

test "a refused report is told to give another number just if that would work" (steps: [Step; 40]) {
  set_time_limit(5m)
  play(steps, sent => {
    :report(draft) = sent.step else return
    if sent.reply.status() == 201 { return }
    renumbered = draft.send(sent.clubs, first_number: 3)
    would_work = renumbered.status() == 201
    if would_work {
      expect commissioner().delete("/games/{renumbered.int_at("id")}").status() == 200
    }

    // In the season, a score that's still waiting may be the same game, and can be put right.
    message = sent.reply.text_at("error")
    is_about_waiting = not is_closed()
      and sent.before.any(game => not game.is_confirmed and message.contains("as game {game.id}:"))
    expect message.ends_with("give it another number.") == (would_work and not is_about_waiting)
  })
}
