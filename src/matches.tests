// Captains play out the bracket, with the same reports and confirmations as in the season.
import keys
import tasks
import server/scenarios { anonymous }
import server/test_db
import ./scenes {
  add_ladder, bracket, commissioner, entrant_at, refusal, sides_of, start_playoffs,
  start_with_three, with_server,
}

with scenarios
with keys.Keys, keys.KeyChecks = scenes.fake_keys()

test "a confirmed win advances its team, whoever reported it, and leaves the seeds alone" {
  with_server(() => {
    (owls, bats, crows) = start_with_three()
    seeds = anonymous().get("/seeds").body
    (reporter, opponent, reported) = if each(false, true) {
      (crows, bats, crows.report_match(1, 30, bats, 0))
    } else {
      (bats, crows, bats.report_match(1, 0, crows, 30))
    }

    id = reported.int_at("id")
    expect reported.status() == 201 and reported.int_at("match") == 1
    expect reporter.confirm(id).status() == 403
    disputed = opponent.dispute(id)
    expect bracket().json_at("matches.0.game") == disputed.body
    expect sides_of(2) == "Owls (1) and null" and anonymous().get("/seeds").body == seeds

    _ = opponent.confirm(id)
    expect entrant_at(bracket(), "matches.0.winner") == "Crows (3)"
    expect sides_of(2) == "Owls (1) and Crows (3)" and bracket().json_at("champion") == "null"
    _ = crows.win_match(2, owls)
    expect entrant_at(bracket(), "champion") == "Crows (3)"
    expect anonymous().get("/seeds").body == seeds
  })
}

test "a match's refusals come in order" {
  with_server(() => {
    [owls, bats, crows] = add_ladder(3) else panic("there are three")
    expect bats.report_match(1, 5, crows, 1).status() == 404
    _ = start_playoffs(3)
    for number in [Int.min_value(), 0, 3, Int.max_value()] {
      expect owls.report_match(number, 5, owls, 5).status() == 404
    }

    expect refusal(bats.report_match(2, 5, crows, 5)) == "409 match_not_ready"
    nobody = scenes.unknown_club().sent_by(commissioner())
    for (reporter, opponent) in [
      (owls, bats),
      (bats, owls),
      (bats, bats),
      (bats, nobody),
      (nobody, bats),
    ] {
      expect reporter.report_match(1, 5, opponent, 5).status() == 403
    }

    _ = bats.report_match(1, 5, crows, 1)
    expect refusal(bats.report_match(1, 5, crows, 5)) == "400 tied_match"
  })
}

test "a match holds one score, which the same runs confirm on any day" {
  with_server(() => {
    (_, bats, crows) = start_with_three()
    first = bats.report_match(1, 5, crows, 1)
    for day in ["2027-02-20", "2027-02-21", "2027-02-06"] {
      for refused in [
        bats.report_match(1, 5, crows, 1, day),
        crows.report_match(1, 5, bats, 1, day),
      ] {
        expect refusal(refused) == "409 already_reported"
        expect refused.contains("as game 3: Bats 5, Crows 1.")
      }
    }

    expect refusal(crows.report(1, bats, 5, "2027-02-20")) == "409 season_closed"
    expect bracket().json_at("matches.0.game") == first.body

    // The second of these is the day of their game in the season.
    agreed = crows.report_match(1, 1, bats, 5, each("2027-02-21", "2027-02-06"), each(1, 2))
    expect agreed.status() == 201
    expect agreed.body == first.body.replace(`"is_confirmed":false`, `"is_confirmed":true`)
  })
}

test "a report of a match's confirmed score is refused, from either captain" {
  with_server(() => {
    (_, bats, crows) = start_with_three()
    _ = bats.win_match(1, crows)
    for day in ["2027-02-20", "2027-02-21", "2027-02-06"] {
      for refused in [
        crows.report_match(1, 1, bats, 5, day),
        bats.report_match(1, 5, crows, 1, day),
      ] {
        expect refusal(refused) == "409 already_reported"
        expect refused.text_at("error").ends_with("as game 3: Bats 5, Crows 1.")
      }
    }
  })
}

test "a match's report neither replaces a season score that was left out, nor confirms it" {
  with_server(() => {
    [owls, bats] = add_ladder(2) else panic("there are two")
    waiting = bats.report(9, owls, 0, "2027-02-20")
    _ = start_playoffs(2, leave_out_waiting: true)
    refused = owls.report_match(1, 0, bats, 9)
    expect refusal(refused) == "409 already_reported"
    expect refused.contains("as game 2: Bats 9, Owls 0.")
    expect anonymous().get("/games/2").body == waiting.body
    expect owls.report_match(1, 0, bats, 9, number: 2).status() == 201
  })
}

test "a match's report that has another game's day and number is told to give another number" {
  with_server(() => {
    [owls, bats] = add_ladder(2) else panic("there are two")
    _ = owls.report(7, bats, 3, "2027-02-20")
    _ = start_playoffs(2, leave_out_waiting: true)
    for (day, id) in [("2027-02-20", 2), ("2027-02-06", 1)] {
      for refused in [
        owls.report_match(1, 7, bats, 3, day),
        bats.report_match(1, 3, owls, 7, day),
      ] {
        expect refusal(refused) == "409 already_reported"
        expect refused.text_at("error")
          == "That game has already been reported, as game {id}: Owls 7, Bats 3. If this is another game on that day, give it another number."
      }
    }

    // No number would help once the match has its score.
    expect owls.report_match(1, 5, bats, 1, number: 2).status() == 201
    expect owls.report_match(1, 7, bats, 3).text_at("error").ends_with("Owls 5, Bats 1.")
  })
}

test "a team that has used up its season's reports can still report its match" {
  with_server(() => {
    [owls, bats] = add_ladder(2) else panic("there are two")
    for n in 1..250 { _ = owls.report(1, bats, 0, "{1700 + n}-06-01") }
    expect refusal(owls.report(1, bats, 0, number: 2)) == "409 too_many_games"
    _ = start_playoffs(2, leave_out_waiting: true)
    expect owls.report_match(1, 5, bats, 1).status() == 201
  })
}

test "scores are removed from the last one back, and then the bracket can be dropped" {
  with_server(() => {
    (owls, bats, crows) = start_with_three()
    fresh = bracket().body
    first = crows.win_match(1, bats)
    last = owls.report_match(2, 5, crows, 1).int_at("id")
    expect refusal(commissioner().delete("/games/{first}")) == "409 later_match_has_result"
    expect crows.captain.delete("/games/{first}").status() == 403
    expect crows.captain.delete("/games/{last}").status() == 403

    expect owls.captain.delete("/games/{last}").status() == 200
    expect refusal(commissioner().delete("/playoffs")) == "409 playoffs_under_way"
    expect commissioner().delete("/games/{first}").status() == 200
    expect bracket().body == fresh and commissioner().delete("/playoffs").status() == 204
  })
}

test "when both captains report a match at once, it holds one score" {
  do_they_agree = each(false, true)
  with_server(() => {
    (_, bats, crows) = start_with_three()
    (ours, theirs) = simulate(
      only: [],
      () => tasks.all(
        () => bats.report_match(1, 5, crows, 1),
        () => crows.report_match(1, if do_they_agree { 1 } else { 6 }, bats, 5, "2027-02-21"),
      ),
    )

    expect [ours.status(), theirs.status()].sorted() == [201, if do_they_agree { 201 } else { 409 }]
    expect test_db.rows("select id from game where match_number = 1").size == 1
    expect sides_of(2) == if do_they_agree { "Owls (1) and Bats (2)" } else { "Owls (1) and null" }
  })
}

test "of a report and the removal of the win that led to it, only one succeeds" {
  with_server(() => {
    (owls, bats, crows) = start_with_three()
    id = crows.win_match(1, bats)
    (reported, removed) = simulate(
      only: [],
      () => tasks.all(
        () => crows.report_match(2, 5, owls, 1),
        () => commissioner().delete("/games/{id}"),
      ),
    )

    expect (reported.status(), removed.status()) is (201, 409) | (409, 200)
    expect bracket().status() == 200
  })
}

test "of a report and the dropping of its bracket, only one succeeds" {
  with_server(() => {
    (_, bats, crows) = start_with_three()
    (reported, dropped) = simulate(
      only: [],
      () => tasks.all(
        () => crows.report_match(1, 5, bats, 1),
        () => commissioner().delete("/playoffs"),
      ),
    )

    expect (reported.status(), dropped.status()) is (201, 409) | (404, 204)
  })
}
