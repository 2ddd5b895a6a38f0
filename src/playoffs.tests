// The commissioner starts the playoffs, and may drop their bracket.
import keys
import server/scenarios { anonymous }
import ./scenes { add_club, add_ladder, bracket, commissioner, start_playoffs, with_server }

with scenarios
with keys.Keys, keys.KeyChecks = scenes.fake_keys()

test "the top seeds enter the bracket, whatever their ids and names" {
  with_server(() => {
    clubs = ["Aces", "Bats", "Crows", "Doves"].map(name => add_club(name))
    _ = [
      clubs[3].play(7, clubs[1], 3),
      clubs[1].play(7, clubs[2], 3),
      clubs[2].play(7, clubs[0], 3),
    ]
    started = start_playoffs(3)
    expect started.status() == 201 and started.body == bracket().body
    expect started.int_at("teams") == 3 and started.json_at("champion") == "null"
    expect started.int_at("matches.size") == 2
    expect started.json_at("matches.0.sides")
      == `[{"seed":2,"team":{"id":2,"name":"Bats"}},{"seed":3,"team":{"id":3,"name":"Crows"}}]`
    expect started.json_at("matches.1")
      == `{"number":2,"round":2,"sides":[{"seed":1,"team":{"id":4,"name":"Doves"}},null],"game":null,"forfeited_by":null,"winner":null}`
  })
}

test "the field is from 2 teams to the whole league" {
  with_server(() => {
    expect start_playoffs(2).status() == 400
    _ = add_ladder(3)
    for size in [Int.min_value(), -1, 0, 1, 4, Int.max_value()] {
      expect start_playoffs(size).status() == 400
    }

    for body in [`{}`, `{"teams":2.5}`, `{"teams":2,"leave_out_waiting":"yes"}`] {
      expect commissioner().post("/playoffs", body).status() == 400
    }

    expect bracket().status() == 404
    expect start_playoffs(each(2, 3)).status() == 201
  })
}

test "a score that's waiting holds up the playoffs, unless it's left out" {
  with_server(() => {
    clubs = add_ladder(3)
    id = clubs[2].report(9, clubs[0], 0).int_at("id")
    if each(false, true) { _ = clubs[0].dispute(id) }
    waiting = anonymous().get("/games/{id}").body
    refused = start_playoffs(2)
    expect refused.status() == 409 and refused.text_at("code") == "scores_waiting"
    expect bracket().status() == 404

    started = start_playoffs(2, leave_out_waiting: true)
    expect started.text_at("matches.0.sides.0.team.name") == "Owls"
    expect anonymous().get("/games/{id}").body == waiting
  })
}

test "a field can't hold a team that hasn't played, and leave out one that has" {
  with_server(() => {
    _ = add_ladder(4)
    _ = [add_club("Zebras"), add_club(`{message} "Yaks"`)]
    seeds = anonymous().get("/seeds").body
    for (size, idle) in [
      (3, "Zebras"),
      (4, `Zebras, {message} "Yaks"`),
      (5, `Zebras, {message} "Yaks"`),
    ] {
      refused = start_playoffs(size)
      expect scenes.refusal(refused) == "409 team_has_not_played"
      expect refused.text_at("error")
        == "These teams in the field haven't played: {idle}. Remove them, or choose another size of field."
    }

    expect bracket().status() == 404 and anonymous().get("/seeds").body == seeds
    expect start_playoffs(each(2, 6)).status() == 201
  })
}

test "only the commissioner starts the playoffs or drops the bracket" {
  with_server(() => {
    captain = add_ladder(2)[0].captain
    for _ in 0..2 {
      for (client, status) in [(copy captain, 403), (anonymous(), 401)] {
        expect client.post("/playoffs", `{"teams":2}`).status() == status
        expect client.delete("/playoffs").status() == status
      }

      _ = start_playoffs(2)
    }

    expect start_playoffs(2).text_at("code") == "season_closed"
    expect commissioner().delete("/playoffs").status() == 204
    expect commissioner().delete("/playoffs").status() == 404 and bracket().status() == 404
  })
}

test "the seeds are final, and there are no makeup games, just while there's a bracket" {
  with_server(() => {
    _ = [add_club("Owls"), add_club("Bats")]
    (seeds, makeups) = (anonymous().get("/seeds"), anonymous().get("/makeups"))
    expect seeds.json_at("is_final") == "false" and makeups.int_at("items.size") == 1

    _ = start_playoffs(2)
    expect anonymous().get("/seeds").body
      == seeds.body.replace(`"is_final":false`, `"is_final":true`)
    expect anonymous().get("/makeups").body == `{"items":[]}`

    _ = commissioner().delete("/playoffs")
    expect anonymous().get("/seeds").body == seeds.body
    expect anonymous().get("/makeups").body == makeups.body
  })
}

test "a repeated start draws nothing, and gets its first reply until a team in it is removed" {
  with_server(() => {
    (_, bats, _, _) = scenes.add_four_clubs()
    request = commissioner()
      .with_header("idempotency-key", "k")
      .new_request("POST", "/playoffs", `{"teams":2}`)
    first = request.send()
    expect first.status() == 201 and scenes.sides_of(1) == "Bats (1) and Crows (2)"

    expect commissioner().delete("/playoffs").status() == 204
    repeated = request.send()
    expect repeated.status() == 201 and repeated.body == first.body and bracket().status() == 404

    expect commissioner().delete("/teams/{bats.id}").status() == 204
    expect scenes.refusal(request.send()) == "409 already_done" and bracket().status() == 404
  })
}
