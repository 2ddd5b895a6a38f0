import keys
import tasks
import server/scenarios { anonymous }
import server/test_db
import ./scenes { add_club, add_four_clubs, commissioner, count_games, with_server }

with scenarios
with keys.Keys, keys.KeyChecks = scenes.fake_keys()

test "a captain's report is public, and starts unconfirmed" {
  with_server(() => {
    (owls, bats, crows) = (add_club("Owls"), add_club("Bats"), add_club("Crows"))
    id = owls.report(7, bats, 3).int_at("id")
    shown = anonymous().get("/games/{id}")
    expect shown.int_at("reporter_id") == owls.id and shown.int_at("reporter_runs") == 7
    expect shown.int_at("opponent_id") == bats.id and shown.int_at("opponent_runs") == 3
    expect count_games("is_confirmed=false") == 1 and count_games("is_confirmed=true") == 0
    expect count_games("team_id={bats.id}") == 1 and count_games("team_id={crows.id}") == 0
    expect commissioner().delete("/teams/{bats.id}").text_at("code") == "has_games"
  })
}

test "a report needs a captain, another team, a real day and whole runs" {
  with_server(() => {
    (owls, bats) = (add_club("Owls"), add_club("Bats"))
    expect owls.sent_by(commissioner()).report(1, bats, 0).status() == 403
    expect owls.sent_by(anonymous()).report(1, bats, 0).status() == 401
    expect owls.report(1, owls, 0).text_at("code") == "same_team"
    expect owls.report(1, scenes.unknown_club(), 0).text_at("code") == "no_such_team"
    for day in ["2027-02-30", "0000-01-01"] { expect owls.report(1, bats, 0, day).status() == 400 }
    for runs in ["-1", "2.5", "1000"] {
      body = `{"opponent_id":2,"played_on":"2027-02-06","our_runs":RUNS,"their_runs":0}`
      expect owls.captain.post("/games", body.replace("RUNS", runs)).text_at("field") == "our_runs"
    }

    expect count_games() == 0
  })
}

test "a day is in the years 0001 to 9999, and a game's number is 1 to 99" {
  with_server(() => {
    (owls, bats, _, _) = add_four_clubs()
    for (day, status) in [("0001-01-01", 201), ("9999-12-31", 201), ("10000-01-01", 400)] {
      expect owls.report(7, bats, 3, day).status() == status
    }

    for (number, status) in [(99, 201), (0, 400), (100, 400)] {
      expect owls.report(7, bats, 3, "2026-06-06", number).status() == status
    }
  })
}

test "a game is reported once, but a doubleheader is two games" {
  with_server(() => {
    (owls, bats) = (add_club("Owls"), add_club("Bats"))
    expect owls.report(7, bats, 3).status() == 201
    expect owls.report(7, bats, 3).text_at("code") == "already_reported"
    expect bats.report(4, owls, 7).text_at("code") == "already_reported"
    expect bats.report(4, owls, 7, number: 2).status() == 201
    expect count_games() == 2
  })
}

test "a report of a confirmed score is refused, since it may be a doubleheader's second game" {
  with_server(() => {
    (owls, bats) = (add_club("Owls"), add_club("Bats"))
    _ = owls.play(7, bats, 3)
    for refused in [bats.report(3, owls, 7), owls.report(7, bats, 3), bats.report(5, owls, 1)] {
      expect refused.status() == 409 and refused.text_at("code") == "already_reported"
      expect refused.text_at("error")
        == "That game has already been reported, as game 1: Owls 7, Bats 3. If this is another game on that day, give it another number."
    }

    expect count_games() == 1
    expect bats.report(3, owls, 7, number: 2).status() == 201 and count_games() == 2
  })
}

test "a second report is told the first's id and score, with the names just as they are" {
  with_server(() => {
    (odd, emus, crows) = (add_club(`{message} "9" \ <b>`), add_club("Émus 🥎"), add_club("Crows"))
    _ = [crows.report(1, odd, 0), emus.report(1, crows, 0)]
    _ = [odd.report(1, emus, 0, on: "2027-02-05"), odd.report(1, emus, 0, number: 2)]
    _ = emus.report(3, odd, 7)
    for refused in [odd.report(8, emus, 2), emus.report(9, odd, 1)] {
      expect refused.status() == 409 and refused.text_at("code") == "already_reported"
      expect refused.text_at("error")
        == `That game has already been reported, as game 5: Émus 🥎 3, {message} "9" \ <b> 7.`
    }
  })
}

test "when both captains claim the win at once, one report is kept" {
  with_server(() => {
    clubs = [add_club("Owls"), add_club("Bats")]
    statuses = tasks.map_index(2, at => clubs[at].report(5, clubs[1 - at], 4).status())
    expect statuses.sorted() == [201, 409]
    expect count_games() == 1 and count_games("is_confirmed=true") == 0
  })
}

test "a report that races the removal of another is told of that one, or takes its place" {
  with_server(() => {
    (owls, bats) = (add_club("Owls"), add_club("Bats"))
    id = owls.report(7, bats, 3).int_at("id")
    (second, removal) = simulate(
      only: [],
      () => tasks.all(() => bats.report(5, owls, 7), () => owls.captain.delete("/games/{id}")),
    )

    expect (second.status(), removal.status(), count_games()) is (201, 200, 1) | (409, 200, 0)
    expect second.status() == 201 or second.contains("as game {id}: Owls 7, Bats 3.")
  })
}

test "a team that has used up its reports doesn't hold back another" {
  with_server(() => {
    (owls, bats) = (add_club("Owls"), add_club("Bats"))
    for n in 0..max_reports {
      expect owls.report(1, bats, 0, "{1700 + n}-06-01").status() == 201
    }

    expect owls.report(1, bats, 0).text_at("code") == "too_many_games"
    expect bats.report(0, owls, 1).status() == 201

    // It can still confirm that score by reporting it, but only once.
    expect owls.report(1, bats, 0).json_at("is_confirmed") == "true"
    expect owls.report(1, bats, 0).text_at("code") == "too_many_games"
    expect bats.report(0, owls, 1).text_at("code") == "already_reported"
  })
}

test "only the other captain confirms a score" {
  with_server(() => {
    (owls, bats, crows) = (add_club("Owls"), add_club("Bats"), add_club("Crows"))
    id = owls.report(7, bats, 3).int_at("id")
    for client in [owls.captain, crows.captain, commissioner()] {
      expect client.post("/games/{id}/confirm", "").status() == 403
    }

    expect owls.confirm(id).text_at("error") == "Only the opponent's captain can confirm a score."
    expect crows.report(3, owls, 7).json_at("is_confirmed") == "false"
    expect count_games("is_confirmed=true") == 0
    for _ in 0..2 { expect bats.confirm(id).json_at("is_confirmed") == "true" }
    expect count_games("is_confirmed=true") == 1
  })
}

test "a confirmation with a body is refused, and told to dispute the score" {
  with_server(() => {
    (owls, bats) = (add_club("Owls"), add_club("Bats"))
    reported = owls.report(7, bats, 3)
    for body in [
      `{"our_runs": 5, "their_runs": 7}`,
      `{"our_runs": 3, "their_runs": 7}`,
      `{"reason": "We had 5 runs"}`,
      `{"":null}`,
      `{}{}`,
      `{} no`,
      `{`,
      "[]",
      "null",
      "nonsense",
      "\u{0}",
    ] {
      for id in [1, 99] {
        refused = bats.captain.post("/games/{id}/confirm", body)
        expect refused.status() == 400 and refused.text_at("error").contains("/games/{id}/dispute")
      }
    }

    expect bats.captain.call_with_bytes("POST", "/games/1/confirm", [0xff]).status() == 400
    expect anonymous().get("/games/1").body == reported.body
  })
}

test "a confirmation may have no body or an empty object, with any whitespace and content type" {
  with_server(() => {
    (owls, bats) = (add_club("Owls"), add_club("Bats"))
    id = owls.report(7, bats, 3).int_at("id")
    body_type: scenarios.BodyType = each(:json, :form, :text)
    for body in ["", " \t\r\n", `{}`, " \{\r\n\t\}\n"] {
      confirmed = bats.captain.post("/games/{id}/confirm", body, body_type)
      expect confirmed.status() == 200 and confirmed.json_at("is_confirmed") == "true"
    }
  })
}

test "a confirmation's query string is ignored, even if it gives another score" {
  with_server(() => {
    (owls, bats, _, _) = add_four_clubs()
    _ = owls.report(4, bats, 3, "2026-06-06")
    confirmed = bats.captain.post("/games/1/confirm?our_runs=5&their_runs=4", "")
    expect confirmed.status() == 200 and confirmed.json_at("is_confirmed") == "true"
    expect confirmed.int_at("reporter_runs") == 4 and confirmed.int_at("opponent_runs") == 3
    expect anonymous().get("/teams/{owls.id}/versus/{bats.id}").text_at("explanation")
      == "Owls over Bats: Owls beat Bats 4-3, a chain worth 1 run, and there's no chain back."
  })
}

test "a report confirms a score only if every detail agrees" {
  with_server(() => {
    (owls, bats, crows) = (add_club("Owls"), add_club("Bats"), add_club("Crows"))
    id = owls.report(7, bats, 3).int_at("id")
    for (ours, theirs) in [(4, 7), (3, 6), (7, 3)] {
      expect bats.report(ours, owls, theirs).status() == 409
    }

    expect bats.report(3, owls, 7, on: "2027-02-07").int_at("id") != id
    expect bats.report(3, owls, 7, number: 2).int_at("id") != id
    expect bats.report(3, crows, 7).int_at("id") != id
    expect count_games("is_confirmed=true") == 0

    expect bats.report(3, owls, 7).int_at("id") == id
    expect count_games("is_confirmed=true") == 1
  })
}

test "when both captains report the same score at once, it's one confirmed game" {
  with_server(() => {
    (clubs, runs) = ([add_club("Owls"), add_club("Bats")], [7, 3])
    ids = tasks.map_index(
      2,
      at => clubs[at].report(runs[at], clubs[1 - at], runs[1 - at]).int_at("id"),
    )
    expect ids[0] == ids[1]
    expect count_games() == 1 and count_games("is_confirmed=true") == 1
  })
}

test "of two agreeing reports at once, one confirms the score and the other is refused" {
  with_server(() => {
    (owls, bats) = (add_club("Owls"), add_club("Bats"))
    _ = owls.report(7, bats, 3)
    statuses = simulate(only: [], () => tasks.map_index(2, _ => bats.report(3, owls, 7).status()))
    expect statuses.sorted() == [201, 409]
    expect count_games() == 1 and count_games("is_confirmed=true") == 1
  })
}

test "the reporter can drop a wrong score, and its replacement needs its own confirmation" {
  with_server(() => {
    (owls, bats, crows) = (add_club("Owls"), add_club("Bats"), add_club("Crows"))
    seen = owls.report(7, bats, 3).int_at("id")
    for club in [bats, crows] { expect club.captain.delete("/games/{seen}").status() == 403 }
    expect owls.captain.delete("/games/{seen}").status() == 200
    expect owls.report(17, bats, 3).status() == 201
    expect bats.confirm(seen).status() == 404
    expect count_games("is_confirmed=true") == 0
  })
}

test "only the commissioner removes a confirmed score" {
  with_server(() => {
    (owls, bats) = (add_club("Owls"), add_club("Bats"))
    id = owls.play(7, bats, 3)
    for club in [owls, bats] { expect club.captain.delete("/games/{id}").status() == 403 }
    expect commissioner().delete("/games/{id}").status() == 200
    expect count_games() == 0
  })
}

test "a removal answers with the game, and so does its repeat" {
  with_server(() => {
    (owls, bats) = (add_club("Owls"), add_club("Bats"))
    (confirmed, disputed) = (owls.play(7, bats, 3), owls.report(9, bats, 0, number: 2).int_at("id"))
    _ = bats.dispute(disputed)
    for (client, id) in [(commissioner(), confirmed), (copy owls.captain, disputed)] {
      shown = anonymous().get("/games/{id}").body
      for _ in 0..2 {
        removed = client.with_header("idempotency-key", "k").delete("/games/{id}")
        expect removed.status() == 200 and removed.body == shown
      }

      expect client.delete("/games/{id}").status() == 404
    }
  })
}

test "of a confirmation and a withdrawal at once, only one succeeds" {
  with_server(() => {
    (owls, bats) = (add_club("Owls"), add_club("Bats"))
    id = owls.report(3, bats, 7).int_at("id")
    statuses = simulate(only: [], () => tasks.map_index(2, at => {
      if at == 0 { bats.confirm(id).status() } else { owls.captain.delete("/games/{id}").status() }
    }))

    expect (statuses, count_games()) is ([200, 403], 1) | ([404, 200], 0)
  })
}

test "a score that's annulled twice while it's being confirmed goes just once" {
  with_server(() => {
    (owls, bats) = (add_club("Owls"), add_club("Bats"))
    id = owls.report(3, bats, 7).int_at("id")
    statuses = simulate(only: [], () => tasks.map_index(3, at => {
      if at == 0 {
        bats.confirm(id).status()
      } else {
        commissioner().delete("/games/{id}").status()
      }
    }))

    expect statuses[0] is 200 | 404
    expect statuses[1..].sorted() == [200, 404] and count_games() == 0
  })
}

test "a score that's annulled as it's being confirmed is shown as it ended up" {
  with_server(() => {
    (owls, bats) = (add_club("Owls"), add_club("Bats"))
    reported = owls.report(3, bats, 7)
    (confirmed, removed) = simulate(
      only: [],
      () => tasks.all(() => bats.confirm(1), () => commissioner().delete("/games/1")),
    )

    expect removed.body == if confirmed.status() == 200 { confirmed.body } else { reported.body }
  })
}

test "a report whose reply is lost can be sent again" {
  with_server(() => {
    (owls, bats) = (add_club("Owls"), add_club("Bats"))
    retrying = owls.with_key("k")
    _ = simulate(only: [:lost_reply], () => retrying.report(7, bats, 3))
    expect retrying.report(7, bats, 3).status() == 201
    expect count_games() == 1 and count_games("is_confirmed=true") == 0
  })
}

test "a captain can't fill the database by confirming one score over and over" {
  set_time_limit(5m)
  with_server(() => {
    (owls, bats) = (add_club("Owls"), add_club("Bats"))
    id = owls.report(7, bats, 3).int_at("id")
    for n in 0..1100 { _ = bats.with_key("key-{n}").confirm(id) }

    expect test_db.rows("select 1 from acted_once").size == 1000

    expect scenes.appoint_captain(bats.id, "new captain").confirm(id).status() == 200
  })
}

test "two captains can enter and confirm the longest season at one sitting" {
  set_time_limit(5m)
  with_server(() => {
    (owls, bats) = (add_club("Owls"), add_club("Bats"))
    for n in 0..max_reports {
      day = "{1700 + n}-06-01"
      expect bats.confirm(owls.report(1, bats, 0, day).int_at("id")).status() == 200
      expect owls.confirm(bats.report(1, owls, 0, day, number: 2).int_at("id")).status() == 200
    }
  })
}
