// The seeds, comparisons and makeup games, as anyone reads them from the server.
import keys
import server/scenarios { anonymous }
import ./scenes { add_club, add_four_clubs, commissioner, seeded_names, set_cap, with_server }

with scenarios
with keys.Keys, keys.KeyChecks = scenes.fake_keys()

test "a score moves the seeds only while it's confirmed" {
  with_server(() => {
    expect seeded_names().is_empty()
    (owls, bats) = (add_club("Owls"), add_club("Bats"))
    id = owls.report(7, bats, 3).int_at("id")
    expect seeded_names() == ["Bats", "Owls"]
    expect anonymous().get("/seeds").int_at("unconfirmed_games") == 1

    _ = bats.confirm(id)
    expect anonymous().get("/seeds").json_at("seeds.0.team") == `{"id":1,"name":"Owls"}`
    expect anonymous().get("/seeds").int_at("seeds.0.run_difference") == 4

    _ = commissioner().delete("/games/{id}")
    expect seeded_names() == ["Bats", "Owls"]
  })
}

test "a new cap applies to the games already played" {
  with_server(() => {
    (owls, bats, crows) = (add_club("Owls"), add_club("Bats"), add_club("Crows"))
    _ = [owls.play(20, crows, 0), crows.play(6, bats, 0), bats.play(4, owls, 0)]
    expect seeded_names() == ["Owls", "Crows", "Bats"]
    _ = set_cap(4)
    expect seeded_names() == ["Bats", "Crows", "Owls"]
  })
}

test "the order in which teams and scores are entered doesn't matter" {
  with_server(() => {
    names = ["Owls", "bats", "Crows", "Dingoes", "Émus", "Aces"]
    scores = [(0, 5, 1, 2), (2, 5, 3, 2), (1, 4, 5, 4)]
    (is_teams_reversed, is_scores_reversed) = (each(false, true), each(false, true))
    var clubs = (if is_teams_reversed { names.reversed() } else { copy names[..] }).map(
      name => add_club(name)
    )
    if is_teams_reversed { clubs.reverse() }
    if is_scores_reversed {
      for (team, runs, other, other_runs) in scores.reversed() {
        _ = clubs[other].play(other_runs, clubs[team], runs)
      }
    } else {
      for (team, runs, other, other_runs) in scores {
        _ = clubs[team].play(runs, clubs[other], other_runs)
      }
    }

    expect seeded_names() == ["Crows", "Owls", "Aces", "Émus", "bats", "Dingoes"]
  })
}

test "a game that's confirmed under two dates counts twice in run difference" {
  with_server(() => {
    (owls, bats, crows, _) = add_four_clubs()
    _ = [bats.play(7, crows, 1, "2026-06-06"), owls.play(7, crows, 3, "2026-06-06")]
    expect seeded_names() == ["Bats", "Owls", "Doves", "Crows"]

    _ = crows.play(3, owls, 7, "2026-06-07")
    expect seeded_names() == ["Owls", "Bats", "Doves", "Crows"]
    expect scenes.from_seeds((seeds, placing) => seeds.int_at("{placing}.run_difference"))
      == [8, 6, 0, -14]
  })
}

// The win gives the Crows a chain to the Doves, which levels their chain record with the Owls'.
test "the tiebreaks can let a win lower the winner's seed" {
  with_server(() => {
    (owls, bats, crows, doves) = add_four_clubs()
    day = "2026-06-06"
    _ = [owls.play(5, bats, 3, day), bats.play(4, crows, 3, day)]
    _ = [crows.play(4, owls, 3, day), doves.play(8, owls, 3, day)]
    expect seeded_names() == ["Doves", "Owls", "Crows", "Bats"]

    _ = owls.play(6, doves, 3, "2026-06-13")
    expect seeded_names() == ["Doves", "Crows", "Owls", "Bats"]
  })
}

fn explanations_given() -> List<Text> {
  scenes.from_seeds((seeds, placing) => seeds.text_at("{placing}.why.explanation"))
}

test "each placing comes with the chains behind it" {
  with_server(() => {
    (owls, bats, crows) = (add_club("Owls"), add_club("Bats"), add_club("Crows"))
    _ = [owls.play(20, bats, 3), crows.play(1, bats, 5), crows.play(3, owls, 2)]
    last = "Bats over Crows: Bats beat Crows 5-1, a chain worth 4 runs, and the best chain back is worth only 1."
    expect explanations_given() == [
      "Owls over Bats: Owls beat Bats 20-3, a chain worth 10 runs, and the best chain back is worth only 1.",
      last,
      last,
    ]

    reply = anonymous().get("/teams/{crows.id}/versus/{owls.id}")
    expect reply.body == anonymous().get("/teams/{owls.id}/versus/{crows.id}").body
    expect reply.text_at("upper.name") == "Owls" and reply.text_at("reason") == "stronger_chain"
    expect reply.text_at("explanation")
      .contains("Owls beat Bats 20-3, who beat Crows 5-1, a chain worth 4 runs")
    expect reply.int_at("chain.strength") == 4 and reply.int_at("chain.wins.size") == 2
    expect reply.json_at("chain.wins.0")
      == `{"game_id":1,"winner":"Owls","winner_runs":20,"loser":"Bats","loser_runs":3,"counts_as":10}`
    expect reply.int_at("chain_back.strength") == 1
      and reply.int_at("chain_back.wins.0.game_id") == 3
  })
}

test "of equal wins over a team, the earliest is shown, whichever was entered first" {
  with_server(() => {
    (owls, bats) = (add_club("Owls"), add_club("Bats"))
    wins = [("2027-02-06", 1, 11), ("2027-02-06", 2, 12), ("2027-02-07", 1, 13)]
    for (day, number, runs) in if each(false, true) { wins.reversed() } else { copy wins[..] } {
      _ = [owls.report(runs, bats, 0, day, number), bats.report(0, owls, runs, day, number)]
    }

    expect explanations_given()[0].contains("Owls beat Bats 11-0")
  })
}

test "a placing that the chains don't settle names its tiebreak" {
  with_server(() => {
    clubs = ["Aces", "Bats", "Crows", "Ducks", "Eels"].map(name => add_club(name))
    _ = [clubs[0].play(2, clubs[1], 0), clubs[2].play(5, clubs[3], 0)]
    expect explanations_given()[..2] == [
      "Crows over Aces: no chain of victories joins them and their chain records are level, so it goes by capped run difference, 5 to 2.",
      "Aces over Eels: no chain of victories joins them, so it goes by chain record, 1-0 to 0-0.",
    ]

    _ = clubs[1].report(2, clubs[0], 0, number: 2)
    _ = clubs[0].report(0, clubs[1], 2, number: 2)
    expect explanations_given()[1]
      == "Aces over Bats: the best chain each way is worth 2 runs and the other tiebreaks are level, so it goes by name."
  })
}

test "a comparison needs two teams" {
  with_server(() => {
    owls = add_club("Owls")
    expect seeded_names() == ["Owls"]
    expect anonymous().get("/teams/{owls.id}/versus/{owls.id}").status() == 400
    expect anonymous().get("/teams/{owls.id}/versus/99").status() == 404
  })
}

test "a makeup game is listed until it's played" {
  with_server(() => {
    (owls, bats, crows) = (add_club("Owls"), add_club("Bats"), add_club("Crows"))
    _ = [owls.play(9, bats, 0), crows.play(2, bats, 0)]
    expect anonymous().get("/makeups").json_at("items")
      == `[{"teams":[{"id":1,"name":"Owls"},{"id":3,"name":"Crows"}],"seeds":[1,2],"win_by":1}]`

    _ = crows.play(1, owls, 0)
    expect anonymous().get("/makeups").int_at("items.size") == 0
    expect seeded_names() == ["Crows", "Owls", "Bats"]
  })
}

test "a makeup game settles a split even if it's given the date of the rainout" {
  with_server(() => {
    (owls, bats) = (add_club("Owls"), add_club("Bats"))
    _ = [owls.play(3, bats, 0), bats.play(3, owls, 0, number: 2)]
    expect anonymous().get("/makeups").int_at("items.0.win_by") == 4

    _ = bats.confirm(owls.report(4, bats, 0, on: "2027-01-30").int_at("id"))
    expect seeded_names() == ["Owls", "Bats"]
    expect anonymous().get("/seeds").text_at("seeds.0.why.reason") == "stronger_chain"
  })
}
