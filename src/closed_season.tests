// Once the playoffs have started, nothing that the seeds depend on can change.
import json
import keys
import tasks
import server/scenarios { Reply, anonymous }
import ./scenes {
  Club, add_club, add_ladder, bracket, commissioner, post_team, refusal, seeded_names, set_cap,
  start_playoffs, with_server,
}

with scenarios
with keys.Keys, keys.KeyChecks = scenes.fake_keys()

// The Owls beat the Bats in game 1, who beat the Crows in game 2. The Crows' rout of the Owls is
// game 3, which is waiting. The Doves have no games.
fn set_up() -> List<Club> {
  clubs = add_ladder(3) + [add_club("Doves")]
  expect clubs[2].report(9, clubs[0], 0).int_at("id") == 3
  clubs
}

table Write         | status: Int {
  add_team          | 201
  remove_team       | 204
  set_cap           | 200
  report            | 201
  confirm           | 200
  confirm_again     | 200
  confirm_by_report | 201
  dispute           | 200
  withdraw          | 200
  annul             | 200
}

fn Write.send(self, clubs: [Club]) -> Reply {
  [owls, bats, crows, doves] = clubs else panic("set_up adds four teams")
  match self {
    :add_team => post_team("Aces")
    :remove_team => commissioner().delete("/teams/{doves.id}")
    :set_cap => set_cap(3)
    :report => bats.report(5, doves, 4)
    :confirm => owls.confirm(3)
    :confirm_again => bats.confirm(1)
    :confirm_by_report => owls.report(0, crows, 9)
    :dispute => owls.dispute(3)
    :withdraw => crows.captain.delete("/games/3")
    :annul => commissioner().delete("/games/1")
  }
}

fn published() -> List<Text> {
  ["/seeds", "/games", "/teams", "/league", "/playoffs"].map(path => anonymous().get(path).body)
}

test "a closed season refuses each write, until it's reopened" {
  write = each(Write.all)
  with_server(() => {
    clubs = set_up()
    _ = start_playoffs(2, leave_out_waiting: true)
    before = published()
    refused = write.send(clubs)
    expect refused.status() == 409 and refused.text_at("code") == "season_closed"
    expect published() == before

    _ = commissioner().delete("/playoffs")
    expect write.send(clubs).status() == write.status
  })
}

test "a caller who may not act is told so, and anyone else that the season is closed" {
  with_server(() => {
    [owls, bats, crows, _] = set_up() else panic("set_up adds four teams")
    _ = start_playoffs(2, leave_out_waiting: true)
    for club in [bats, crows, owls.sent_by(commissioner())] {
      expect club.confirm(3).status() == 403 and club.dispute(3).status() == 403
    }

    for club in [owls, bats] {
      for id in [1, 3] { expect club.captain.delete("/games/{id}").status() == 403 }
    }

    expect owls.captain.put("/league", `{"cap":3}`).status() == 403
    expect owls.confirm(99).status() == 404
    for refused in [
      bats.dispute(1),
      owls.report(1, owls, 0),
      owls.report(7, bats, 3),
      post_team("Owls"),
      commissioner().delete("/teams/{owls.id}"),
      start_playoffs(1),
    ] {
      expect refused.text_at("code") == "season_closed"
    }

    expect commissioner().post("/teams/{owls.id}/token", "").status() == 201
    expect owls.confirm(3).status() == 401
  })
}

// Returns each side of the bracket as its seed and its team, in order of seed.
fn entrants() -> List<(Int, Text)> {
  var sides = List<(Int, Text)>()
  for shown in json.parse(bracket().body).at("matches").items() {
    for side in shown.at("sides").items() {
      if side.at("seed").as_int() is some(seed) {
        sides.push((seed, side.at("team").at("name").text()))
      }
    }
  }

  sides.sorted()
}

test "a write that arrives as the season closes is either in the bracket, or refused" {
  set_time_limit(5m)
  write = each(Write.all)
  with_server(() => {
    clubs = set_up()

    // With four teams below the Crows, no write lifts one that hasn't played into the field.
    lower = [clubs[2]] + ["Emus", "Foxes", "Geese", "Hawks"].map(name => add_club(name))
    for at in 1..lower.size { _ = lower[at - 1].play(7, lower[at], 3) }
    (started, written) = simulate(
      only: [],
      () => tasks.all(() => start_playoffs(3, leave_out_waiting: true), () => write.send(clubs)),
    )

    expect started.status() == 201 and started.body == bracket().body
    expect written.status() == write.status or written.text_at("code") == "season_closed"
    seeded = seeded_names()
    expect entrants() == List.filled_by(3, at => (at + 1, seeded[at]))
  })
}

test "of a report and a start that leaves out nothing, only one succeeds" {
  with_server(() => {
    clubs = add_ladder(2)
    (started, reported) = simulate(
      only: [],
      () => tasks.all(() => start_playoffs(2), () => clubs[1].report(9, clubs[0], 0, number: 2)),
    )

    expect (started.status(), reported.status()) is (201, 409) | (409, 201)
  })
}

test "of a start and the removal of a team's only score, which put it in the field, one succeeds" {
  with_server(() => {
    doves = add_ladder(4)[3]
    tie = add_club("Zebras").play(5, doves, 5)
    (started, removed) = simulate(
      only: [],
      () => tasks.all(() => start_playoffs(4), () => commissioner().delete("/games/{tie}")),
    )

    if started.status() == 201 {
      expect refusal(removed) == "409 season_closed"
    } else {
      expect refusal(started) == "409 team_has_not_played" and removed.status() == 200
    }
  })
}

test "of a start and the confirmation of a first score outside the field, one succeeds" {
  is_by_report = each(false, true)
  with_server(() => {
    [_, _, crows, doves] =
      ["Aces", "Bats", "Crows", "Doves"].map(name => add_club(name)) else panic("there are four")
    tie = crows.report(5, doves, 5).int_at("id")
    (started, agreed) = simulate(
      only: [],
      () => tasks.all(
        () => start_playoffs(2, leave_out_waiting: true),
        () => if is_by_report { doves.report(5, crows, 5) } else { doves.confirm(tie) },
      ),
    )

    if started.status() == 201 {
      expect refusal(agreed) == "409 season_closed"
    } else {
      expect refusal(started) == "409 team_has_not_played"
      expect agreed.json_at("is_confirmed") == "true"
    }
  })
}

test "of two starts at once, one makes the bracket" {
  with_server(() => {
    _ = add_ladder(3)
    replies = simulate(only: [], () => tasks.map_index(2, at => start_playoffs(2 + at)))
      .sorted_by(reply => reply.status())
    expect replies[0].body == bracket().body and replies[1].text_at("code") == "season_closed"
  })
}
