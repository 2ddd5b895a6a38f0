// A captain may object to the other side's score, but only in the open.
import json
import keys
import tasks
import server/scenarios { Reply, anonymous }
import ./scenes { add_club, commissioner, count_games, seeded_names, with_server }

with scenarios
with keys.Keys, keys.KeyChecks = scenes.fake_keys()

fn game(id: Int) -> Reply { anonymous().get("/games/{id}") }

// Returns the counts of unconfirmed and of disputed games, and the teams in order.
fn seeds() -> (Int, Int, Text) {
  reply = anonymous().get("/seeds")
  (reply.int_at("unconfirmed_games"), reply.int_at("disputed_games"), seeded_names().join(", "))
}

test "a wrong score is disputed in the open, reported afresh and confirmed" {
  with_server(() => {
    (owls, bats, crows) = (add_club("Owls"), add_club("Bats"), add_club("Crows"))
    day = "2026-06-06"
    first = owls.report(7, bats, 3, day)
    expect first.int_at("id") == 1 and first.json_at("dispute") == "null"
    expect bats.captain.delete("/games/1").status() == 403
    expect game(1).body == first.body and seeds() == (1, 0, "Bats, Crows, Owls")

    disagreeing = bats.report(5, owls, 7, day)
    expect disagreeing.status() == 409 and disagreeing.text_at("code") == "already_reported"
    expect disagreeing.text_at("error")
      == "That game has already been reported, as game 1: Owls 7, Bats 3."
    expect game(1).body == first.body

    for captain in [owls.captain, crows.captain, commissioner()] {
      expect bats.sent_by(captain).dispute(1).status() == 403
    }

    expect bats.sent_by(anonymous()).dispute(1).status() == 401
    for reason in ["   ", "x".repeat(201)] { expect bats.dispute(1, reason).status() == 400 }
    expect bats.dispute(99).status() == 404

    for reason in ["Wrong score", " We had 5 runs "] {
      expect bats.dispute(1, reason).status() == 200
    }

    expect game(1).text_at("dispute") == "We had 5 runs"
    expect listed_ids("is_disputed=true") == [1]
    expect listed_ids("is_disputed=true&team_id={crows.id}").is_empty()
    expect seeds() == (1, 1, "Bats, Crows, Owls")

    expect owls.captain.delete("/games/1").status() == 200
    second = owls.report(7, bats, 5, day)
    expect second.json_at("dispute") == "null" and seeds() == (1, 0, "Bats, Crows, Owls")

    id = second.int_at("id")
    expect bats.dispute(id).status() == 200
    agreed = bats.report(5, owls, 7, day)
    expect agreed.json_at("is_confirmed") == "true" and agreed.json_at("dispute") == "null"
    expect game(id).body == agreed.body and seeds() == (0, 0, "Owls, Crows, Bats")

    published = anonymous().get("/seeds").body
    late = bats.dispute(id)
    expect late.status() == 409 and late.text_at("code") == "already_confirmed"
    expect game(id).body == agreed.body and anonymous().get("/seeds").body == published
  })
}

test "only the other captain disputes a score, and only until it's confirmed" {
  with_server(() => {
    (owls, bats, crows) = (add_club("Owls"), add_club("Bats"), add_club("Crows"))
    (waiting, confirmed) = (owls.report(7, bats, 3).int_at("id"), owls.play(2, bats, 1, number: 2))
    for id in [waiting, confirmed] {
      for captain in [owls.captain, crows.captain, commissioner()] {
        expect bats.sent_by(captain).dispute(id).status() == 403
      }
    }

    expect owls.dispute(waiting).text_at("error")
      == "Only the opponent's captain can dispute a score."
    late = bats.dispute(confirmed)
    expect late.status() == 409 and late.text_at("code") == "already_confirmed"
    for id in [waiting, confirmed] { expect game(id).json_at("dispute") == "null" }

    disputed = bats.dispute(waiting, "We won")
    expect disputed.status() == 200 and disputed.body == game(waiting).body
    expect disputed.body
      == `{"id":1,"played_on":"2027-02-06","number":1,"reporter_id":1,"reporter_runs":7,"opponent_id":2,"opponent_runs":3,"is_confirmed":false,"dispute":"We won","match":null}`
  })
}

test "a reason is 1 to 200 printable characters, without the spaces at its ends" {
  with_server(() => {
    (owls, bats) = (add_club("Owls"), add_club("Bats"))
    id = owls.report(7, bats, 3).int_at("id")
    for reason in ["x".repeat(200), "🥎".repeat(200), `It's "5",  not 3`, "x"] {
      expect bats.dispute(id, "  {reason} ").text_at("dispute") == reason
    }

    for reason in ["", "   ", "\u{a0}", "x".repeat(201), "a\nb", "a\t", "a\u{0}b", "a\u{202e}b"] {
      expect bats.dispute(id, reason).status() == 400
    }

    for body in [`{}`, `{"reason":null}`, `{"reason":5}`, `{"reason":"No","their_runs":5}`] {
      expect bats.captain.post("/games/{id}/dispute", body).status() == 400
    }

    expect game(id).text_at("dispute") == "x"
  })
}

test "either way of confirming ends a dispute, and a refused request doesn't" {
  with_server(() => {
    (owls, bats) = (add_club("Owls"), add_club("Bats"))
    id = owls.report(7, bats, 3).int_at("id")
    disputed = bats.dispute(id)
    for client in [owls.captain, commissioner()] {
      expect client.post("/games/{id}/confirm", "").status() == 403
    }

    expect owls.report(7, bats, 3).status() == 409 and bats.report(5, owls, 7).status() == 409
    expect game(id).body == disputed.body

    agreed = if each(false, true) { bats.confirm(id) } else { bats.report(3, owls, 7) }
    expect agreed.json_at("is_confirmed") == "true" and agreed.json_at("dispute") == "null"
    expect game(id).body == agreed.body
  })
}

test "the opponent can't remove a report, and is told to dispute it" {
  with_server(() => {
    (owls, bats, crows) = (add_club("Owls"), add_club("Bats"), add_club("Crows"))
    id = owls.report(7, bats, 3).int_at("id")
    standing = if each(false, true) { bats.dispute(id) } else { game(id) }
    refused = bats.captain.delete("/games/{id}")
    expect refused.status() == 403 and refused.text_at("error").contains("/games/{id}/dispute")
    expect not crows.captain.delete("/games/{id}").text_at("error").contains("dispute")
    expect game(id).body == standing.body

    expect each(owls.captain, commissioner()).delete("/games/{id}").status() == 200
    confirmed = owls.play(7, bats, 3)
    expect not bats.captain.delete("/games/{confirmed}").text_at("error").contains("dispute")
  })
}

// Follows the pages, which have one game each.
fn listed_ids(filter: Str) -> List<Int> {
  var ids = List<Int>(), after = ""
  loop {
    page = json.parse(anonymous().get("/games?{filter}&limit=1&after={after}").body)
    for item in page.at("items").items() { ids.push(item.at("id").int()) }
    after = page.at("next").opt_text() else return ids
  }
}

test "disputes can be listed along with the other filters, a page at a time" {
  with_server(() => {
    (owls, bats, crows) = (add_club("Owls"), add_club("Bats"), add_club("Crows"))
    _ = [owls.report(7, bats, 3), owls.report(2, crows, 1), bats.report(4, crows, 0)]
    _ = [owls.play(1, bats, 0, number: 2), bats.report(6, owls, 5, number: 3).int_at("id")]
    _ = [owls.dispute(5), crows.dispute(3), bats.dispute(1)]
    expect listed_ids("") == [1, 2, 3, 4, 5]
    expect listed_ids("is_disputed=true") == [1, 3, 5]
    expect listed_ids("is_disputed=false") == [2, 4]
    expect listed_ids("is_disputed=true&team_id={owls.id}") == [1, 5]
    expect listed_ids("is_disputed=false&is_confirmed=false") == [2]
    expect listed_ids("is_disputed=true&is_confirmed=true").is_empty()
    expect anonymous().get("/games?is_disputed=maybe").status() == 400

    listed = anonymous().get("/games")
    expect listed.text_at("items.0.dispute") == "Wrong score"
    expect listed.json_at("items.1.dispute") == "null"
  })
}

test "a dispute changes nothing in the seeds but their count of disputes" {
  with_server(() => {
    (owls, bats, crows) = (add_club("Owls"), add_club("Bats"), add_club("Crows"))
    _ = crows.play(2, owls, 1)
    id = owls.report(7, bats, 3).int_at("id")
    undisputed = anonymous().get("/seeds").body
    _ = bats.dispute(id)
    disputed = anonymous().get("/seeds")
    expect disputed.int_at("disputed_games") == 1
    expect disputed.body == undisputed.replace(`"disputed_games":0`, `"disputed_games":1`)
  })
}

test "a score that's confirmed and disputed at once ends up just confirmed" {
  is_by_report = each(false, true)
  with_server(() => {
    (owls, bats) = (add_club("Owls"), add_club("Bats"))
    id = owls.report(7, bats, 3).int_at("id")
    (agreed, disputed) = simulate(
      only: [],
      () => tasks.all(
        () => if is_by_report { bats.report(3, owls, 7) } else { bats.confirm(id) },
        () => bats.dispute(id),
      ),
    )

    if disputed.status() == 200 {
      expect disputed.json_at("is_confirmed") == "false"
    } else {
      expect disputed.text_at("code") == "already_confirmed"
    }

    expect agreed.json_at("is_confirmed") == "true" and agreed.json_at("dispute") == "null"
    expect game(id).body == agreed.body
  })
}

test "a dispute that races a correction never lands on the new report" {
  with_server(() => {
    (owls, bats) = (add_club("Owls"), add_club("Bats"))
    id = owls.report(7, bats, 3).int_at("id")
    (status, new_id) = simulate(
      only: [],
      () => tasks.all(
        () => bats.dispute(id).status(),
        () => {
          expect owls.captain.delete("/games/{id}").status() == 200
          owls.report(7, bats, 5).int_at("id")
        },
      ),
    )

    expect status is 200 | 404
    expect game(id).status() == 404 and game(new_id).json_at("dispute") == "null"
  })
}

test "a repeated write gets its first reply and changes nothing, even once the score is gone" {
  with_server(() => {
    (owls, bats) = (add_club("Owls"), add_club("Bats"))
    reporter = owls.with_key("k")
    objector = bats.with_key("k")
    reported = reporter.report(7, bats, 3)
    id = reported.int_at("id")
    first = objector.dispute(id, "First")
    _ = bats.dispute(id, "Second")
    expect objector.dispute(id, "First").body == first.body
    expect game(id).text_at("dispute") == "Second"

    expect owls.captain.delete("/games/{id}").status() == 200
    expect reporter.report(7, bats, 3).body == reported.body
    expect objector.dispute(id, "First").body == first.body
    expect count_games() == 0
  })
}
