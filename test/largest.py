#!/usr/bin/env python3
"""Runs the built program on the largest league that it allows, with the longest names."""
import json
import os
import subprocess
import time
import urllib.error
import urllib.request
import uuid
from concurrent.futures import ThreadPoolExecutor

TEAMS, REPORTS_EACH = 128, 250
TOKEN = "the-commissioner's-token-for-this-script"


def call(method, path, body=None, token=TOKEN):
    request = urllib.request.Request(
        os.environ["URL"] + path,
        method=method,
        data=None if body is None else json.dumps(body).encode(),
        headers={"content-type": "application/json"},
    )
    if method != "GET":
        request.add_header("authorization", f"Bearer {token}")
        request.add_header("idempotency-key", str(uuid.uuid4()))
    with urllib.request.urlopen(request, timeout=60) as reply:
        return None if reply.status == 204 else json.load(reply)


def refusal(method, path, body, token):
    try:
        call(method, path, body, token)
    except urllib.error.HTTPError as refused:
        return refused.code, json.load(refused)["error"]
    raise AssertionError(f"{method} {path} wasn't refused")


def timed(method, path, body=None):
    started = time.monotonic()
    reply = call(method, path, body)
    print(f"{method} {path}: {time.monotonic() - started:.2f} s")
    return reply


def timed_get(path):
    return timed("GET", path)


def run_sql(statement):
    subprocess.run(["psql", "-q", os.environ["DATABASE_URL"], "-c", statement], check=True)


def wait_until_ready():
    for _ in range(600):
        try:
            return call("GET", "/league")
        except OSError:
            time.sleep(0.1)
    raise SystemExit("the server didn't start")


def name_of(team_id):
    return f"{team_id - 1:03}" + "🥎" * 57


def check_idle_teams():
    """After one game, the largest field that's refused has all the teams that haven't played."""
    first, last = (call("POST", f"/teams/{team}/token")["token"] for team in (1, TEAMS))
    won = {"opponent_id": TEAMS, "played_on": "2026-06-06", "our_runs": 7, "their_runs": 3}
    path = f"/games/{call('POST', '/games', won, first)['id']}"
    assert refusal("POST", f"{path}/confirm", "x" * 4094, last)[0] == 400
    assert refusal("POST", f"{path}/confirm", "x" * 4095, last)[0] == 413
    game = call("POST", f"{path}/confirm", {}, last)

    status, message = refusal("POST", "/playoffs", {"teams": TEAMS - 1}, TOKEN)
    assert status == 409 and f": {', '.join(map(name_of, range(2, TEAMS)))}." in message
    assert call("DELETE", path) == game


def check_disputes():
    """Disputes every game, with the longest reason."""
    reason = "🥎" * 200
    run_sql(f"update game set dispute = '{reason}'")
    seeds = timed_get("/seeds")
    assert seeds["disputed_games"] == seeds["unconfirmed_games"] == TEAMS * REPORTS_EACH
    assert timed_get("/games?is_disputed=false")["items"] == []
    listed = timed_get("/games?is_disputed=true")["items"]
    assert [game["dispute"] for game in listed] == [reason] * 200

    game = listed[0]
    path, sides = f"/games/{game['id']}", (game["reporter_id"], game["opponent_id"])
    reporter, opponent = (call("POST", f"/teams/{team}/token")["token"] for team in sides)
    assert call("POST", f"{path}/dispute", {"reason": reason}, opponent) == game
    assert refusal("DELETE", path, None, opponent)[0] == 403

    # The reporter has used up their reports, so they withdraw a narrow win to make room for one.
    own = call("GET", f"/games?team_id={sides[0]}")["items"]
    spare = next(
        other for other in own
        if other != game and other["reporter_id"] == sides[0] and other["reporter_runs"] == 1
    )
    assert call("DELETE", f"/games/{spare['id']}", None, reporter) == spare
    again = {"opponent_id": sides[1], "played_on": game["played_on"], "our_runs": 2, "their_runs": 2}
    assert refusal("POST", "/games", again, reporter) == (
        409,
        f"That game has already been reported, as game {game['id']}: "
        f"{name_of(sides[0])} {game['reporter_runs']}, {name_of(sides[1])} 0.",
    )


def play_match(match, tokens):
    """The worse seed reports a rout, which is disputed and then agreed."""
    loser, winner = sorted(side["team"]["id"] for side in match["sides"])
    day = {"match": match["number"], "played_on": "2026-08-01"}
    won = {**day, "opponent_id": loser, "our_runs": 999, "their_runs": 0}
    game = call("POST", "/games", won, tokens[winner])
    call("POST", f"/games/{game['id']}/dispute", {"reason": "🥎" * 200}, tokens[loser])
    lost = {**day, "opponent_id": winner, "our_runs": 0, "their_runs": 999}
    assert call("POST", "/games", lost, tokens[loser]) == {**game, "is_confirmed": True}
    assert refusal("POST", "/games", lost, tokens[loser])[0] == 409


def try_rename(team_id, name):
    try:
        return call("PUT", f"/teams/{team_id}", {"name": name})["name"]
    except urllib.error.HTTPError as refused:
        return json.load(refused)["code"]


def check_renames(ids):
    """Every team asks for one name at once. Then their names are reversed in order, and put back."""
    with ThreadPoolExecutor(8) as senders:
        answers = senders.map(lambda team: try_rename(team, "🥎" * 60), ids)
        assert sorted(answers) == ["name_taken"] * (TEAMS - 1) + ["🥎" * 60]

        names = [name_of(1000 - team) for team in ids]
        assert list(senders.map(try_rename, ids, names)) == names
        assert [placing["team"]["name"] for placing in timed_get("/seeds")["seeds"]] == names
        assert call("GET", "/playoffs")["champion"]["team"]["name"] == names[-1]
        list(senders.map(try_rename, ids, map(name_of, ids)))
    timed("PUT", "/teams/1", {"name": name_of(1)})


def check_playoffs(ids):
    """Every team plays, though nearly all have used up their reports. Each one's id is its seed."""
    tokens = {team: call("POST", f"/teams/{team}/token")["token"] for team in ids}
    fresh = timed("POST", "/playoffs", {"teams": TEAMS})
    sides = [side for match in fresh["matches"] for side in match["sides"] if side]
    assert sorted((side["seed"], side["team"]["id"]) for side in sides) == list(zip(ids, ids))
    seeds = timed_get("/seeds")

    for round_number in range(1, 7):
        matches = call("GET", "/playoffs")["matches"]
        ready = [match for match in matches if match["round"] == round_number]
        with ThreadPoolExecutor(8) as captains:
            list(captains.map(lambda match: play_match(match, tokens), ready))

    final = f"/playoffs/matches/{TEAMS - 1}/forfeit"
    played = timed("POST", final, {"team_id": TEAMS - 1})
    assert played["champion"]["seed"] == TEAMS and timed_get("/playoffs") == played
    assert timed_get("/seeds") == seeds
    check_renames(ids)
    assert call("GET", "/seeds") == seeds and call("GET", "/playoffs") == played

    timed("DELETE", final)
    for match in reversed(played["matches"][:-1]):
        assert call("DELETE", f"/games/{match['game']['id']}") == match["game"]
    assert call("GET", "/playoffs") == fresh
    timed("DELETE", "/playoffs")


def check():
    wait_until_ready()
    ids = [call("POST", "/teams", {"name": name_of(n + 1)})["id"] for n in range(TEAMS)]
    assert ids == list(range(1, TEAMS + 1))
    check_idle_teams()

    # Each team routs the next, in a ring whose last link is narrower. Every other game is won by
    # one run. So each chain back goes all the way around the ring, which is the longest it can be.
    run_sql(f"""
        insert into game (played_on, number, reporter_id, reporter_runs, opponent_id, opponent_runs)
        select date '1900-01-01' + team * {REPORTS_EACH} + n, 1, team,
          case when n > 0 then 1 when team = {TEAMS} then 5 else 999 end,
          (team + n % {TEAMS - 1}) % {TEAMS} + 1, 0
        from generate_series(1, {TEAMS}) team, generate_series(0, {REPORTS_EACH - 1}) n""")
    assert len(timed_get("/makeups")["items"]) == TEAMS * (TEAMS - 1) // 2
    check_disputes()

    run_sql("update game set is_confirmed = true, confirmed_by = opponent_id, dispute = null")
    seeds = timed_get("/seeds")["seeds"]
    assert [placing["team"]["id"] for placing in seeds] == ids
    for placing in seeds:
        chain, back = placing["why"]["chain"], placing["why"]["chain_back"]
        assert (chain["strength"], len(chain["wins"])) == (10, 1)
        assert (back["strength"], len(back["wins"])) == (5, TEAMS - 1)

    assert len(timed_get(f"/teams/{TEAMS}/versus/1")["chain"]["wins"]) == TEAMS - 1
    assert timed_get("/makeups")["items"] == []
    assert len(timed_get("/games?team_id=1")["items"]) == 200
    assert len(timed_get("/teams")["items"]) == TEAMS

    with ThreadPoolExecutor(8) as readers:
        assert all(reply["seeds"] == seeds for reply in readers.map(timed_get, ["/seeds"] * 8))

    check_playoffs(ids)


server = subprocess.Popen([os.environ["PROGRAM"]], env={**os.environ, "COMMISSIONER_TOKEN": TOKEN})
try:
    check()
finally:
    server.terminate()
    server.wait()
