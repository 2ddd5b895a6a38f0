import keys
import server/scenarios { anonymous }
import ./scenes { add_club, commissioner, set_cap, with_server }

with scenarios
with keys.Keys, keys.KeyChecks = scenes.fake_keys()

fn seeded_names() -> List<Text> {
  reply = anonymous().get("/seeds")
  List.filled_by(reply.int_at("seeds.size"), at => reply.text_at("seeds.{at}.team.name"))
}

test "a score moves the seeds only while it's confirmed" {
  with_server(() => {
    expect seeded_names().is_empty()
    (owls, bats) = (add_club("Owls"), add_club("Bats"))
    id = owls.report(7, bats, 3).int_at("id")
    expect seeded_names() == ["Bats", "Owls"]
    expect anonymous().get("/seeds").int_at("unconfirmed_games") == 1

    _ = bats.confirm(id)
    expect anonymous().get("/seeds").json_at("seeds.0.team") == `{"id":1,"name":"Owls"}`
    expect anonymous().get("/seeds").int_at("seeds.0.run_difference") == 4

    _ = commissioner().delete("/games/{id}")
    expect seeded_names() == ["Bats", "Owls"]
  })
}

test "a new cap applies to the games already played" {
  with_server(() => {
    (owls, bats, crows) = (add_club("Owls"), add_club("Bats"), add_club("Crows"))
    _ = [owls.play(20, crows, 0), crows.play(6, bats, 0), bats.play(4, owls, 0)]
    expect seeded_names() == ["Owls", "Crows", "Bats"]
    _ = set_cap(4)
    expect seeded_names() == ["Bats", "Crows", "Owls"]
  })
}

test "the order in which teams and scores are entered doesn't matter" {
  with_server(() => {
    names = ["Owls", "bats", "Crows", "Dingoes", "Émus", "Aces"]
    scores = [(0, 5, 1, 2), (2, 5, 3, 2), (1, 4, 5, 4)]
    (is_teams_reversed, is_scores_reversed) = (each(false, true), each(false, true))
    var clubs = (if is_teams_reversed { names.reversed() } else { copy names[..] }).map(
      name => add_club(name)
    )
    if is_teams_reversed { clubs.reverse() }
    if is_scores_reversed {
      for (team, runs, other, other_runs) in scores.reversed() {
        _ = clubs[other].play(other_runs, clubs[team], runs)
      }
    } else {
      for (team, runs, other, other_runs) in scores {
        _ = clubs[team].play(runs, clubs[other], other_runs)
      }
    }

    expect seeded_names() == ["Crows", "Owls", "Aces", "Émus", "bats", "Dingoes"]
  })
}
