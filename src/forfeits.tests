// The commissioner decides a match that one side didn't turn up for.
import keys
import tasks
import server/scenarios { anonymous }
import ./scenes {
  add_ladder, bracket, commissioner, entrant_at, forfeit, refusal, sides_of, start_playoffs,
  start_with_three, undo_forfeit, with_server,
}

with scenarios
with keys.Keys, keys.KeyChecks = scenes.fake_keys()

test "a forfeit advances the other side, until it's undone" {
  with_server(() => {
    (owls, bats, crows) = start_with_three()
    fresh = bracket().body
    forfeited = forfeit(1, bats.id)
    expect forfeited.status() == 200 and forfeited.body == bracket().body
    expect entrant_at(forfeited, "matches.0.forfeited_by") == "Bats (2)"
    expect sides_of(2) == "Owls (1) and Crows (3)"
    expect refusal(commissioner().delete("/playoffs")) == "409 playoffs_under_way"
    expect entrant_at(forfeit(2, crows.id), "champion") == "Owls (1)"
    expect refusal(undo_forfeit(1)) == "409 later_match_has_result"

    expect undo_forfeit(2).status() == 204 and bracket().body == forfeited.body
    id = owls.report_match(2, 5, crows, 1).int_at("id")
    expect refusal(undo_forfeit(1)) == "409 later_match_has_result"
    _ = owls.captain.delete("/games/{id}")
    expect undo_forfeit(1).status() == 204 and bracket().body == fresh
  })
}

test "a forfeit's refusals come in order" {
  with_server(() => {
    [owls, bats, crows] = add_ladder(3) else panic("there are three")
    expect forfeit(1, bats.id).status() == 404 and undo_forfeit(1).status() == 404
    for (client, status) in [(bats.captain, 403), (anonymous(), 401)] {
      expect client.post("/playoffs/matches/1/forfeit", `{"team_id":3}`).status() == status
      expect client.delete("/playoffs/matches/1/forfeit").status() == status
    }

    _ = start_playoffs(3)
    for number in [0, 3] { expect forfeit(number, bats.id).status() == 404 }
    for number in 0..=3 { expect undo_forfeit(number).status() == 404 }
    for club in [owls, bats] { expect refusal(forfeit(2, club.id)) == "409 match_not_ready" }

    id = bats.report_match(1, 5, crows, 1).int_at("id")
    expect refusal(forfeit(1, owls.id)) == "400 not_a_side"
    expect refusal(forfeit(1, bats.id)) == "409 match_has_result"

    _ = crows.confirm(id)
    _ = forfeit(2, owls.id)
    expect undo_forfeit(1).status() == 404
    expect refusal(commissioner().delete("/games/{id}")) == "409 later_match_has_result"
    expect refusal(forfeit(2, bats.id)) == "409 match_has_result"
    expect crows.report_match(2, 5, owls, 5).status() == 403
    expect refusal(bats.report_match(2, 5, owls, 5)) == "400 tied_match"
    expect refusal(bats.report_match(2, 5, owls, 1)) == "409 match_decided"
  })
}

test "a repeated forfeit gets its first reply, and doesn't bring back one that was undone" {
  with_server(() => {
    _ = start_with_three()
    request = commissioner()
      .with_header("idempotency-key", "k")
      .new_request("POST", "/playoffs/matches/1/forfeit", `{"team_id":2}`)
    first = request.send()
    expect first.status() == 200 and undo_forfeit(1).status() == 204
    expect request.send().body == first.body and sides_of(2) == "Owls (1) and null"
  })
}

test "of a report and both sides' forfeits at once, one is the result" {
  with_server(() => {
    (_, bats, crows) = start_with_three()
    statuses = simulate(only: [], () => tasks.map_index(3, at => match at {
      0 => bats.report_match(1, 5, crows, 1).status()
      1 => forfeit(1, bats.id).status()
      else => forfeit(1, crows.id).status()
    }))

    expect (statuses, sides_of(2)) is ([201, 409, 409], "Owls (1) and null")
      | ([409, 200, 409], "Owls (1) and Crows (3)")
      | ([409, 409, 200], "Owls (1) and Bats (2)")
  })
}

test "a result that races a correction of the match before stays with its own sides" {
  is_forfeit = each(false, true)
  with_server(() => {
    (owls, bats, crows) = start_with_three()
    _ = forfeit(1, bats.id)
    (later, undone) = simulate(
      only: [],
      () => tasks.all(
        () => if is_forfeit { forfeit(2, crows.id) } else { crows.report_match(2, 5, owls, 1) },
        () => {
          undone = undo_forfeit(1)
          _ = forfeit(1, crows.id)
          undone
        },
      ),
    )

    expect (later.status(), undone.status(), sides_of(2)) is (
      200 | 201,
      409,
      "Owls (1) and Crows (3)",
    ) | (400 | 403 | 409, 204, "Owls (1) and Bats (2)")
  })
}
