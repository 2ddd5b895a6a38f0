# We Beat Who Beat You

An HTTP service, on Postgres, that seeds a softball league's playoffs after an uneven season.
Captains report and confirm scores, and the commissioner caps how much a win counts. Anyone can read
the seeds, the chains of victories behind them, and the makeup games that would settle the rest.

## How teams are seeded
Each confirmed win is a link, worth its margin in runs up to the cap. A chain of wins is as strong as
its narrowest link. A team *outranks* another if its best chain to them is stronger than the best
chain back, and it's then always seeded higher. Otherwise these decide, in order:

1. Chain record: the number of teams that it outranks, less the number that outrank it.
2. Run difference, with each game capped.
3. Name.

## Running it
`stet build` writes the program to tmp/main. It needs Postgres 14 or later, and makes its own tables.

    export COMMISSIONER_TOKEN=$(openssl rand -hex 16)
    kit/bin/with-database tmp/main &

That starts a development database. For a real one, set `DATABASE_URL` and run the program by itself.
It listens on `HOST` and `PORT` (127.0.0.1 and 8080), and `HOSTS` lists the names that it answers to.

    api() { curl -s -H "Authorization: Bearer $1" -H 'Content-Type: application/json' "127.0.0.1:8080$2" -d "$3"; }
    for name in Owls Bats Crows; do api "$COMMISSIONER_TOKEN" /teams "{\"name\": \"$name\"}"; done
    owls=$(api "$COMMISSIONER_TOKEN" /teams/1/token | cut -d'"' -f4)
    bats=$(api "$COMMISSIONER_TOKEN" /teams/2/token | cut -d'"' -f4)
    api "$owls" /games '{"opponent_id": 2, "played_on": "2026-06-06", "our_runs": 7, "their_runs": 3}'
    api "$bats" /games/1/confirm
    curl -s 127.0.0.1:8080/teams/1/versus/2
    curl -s 127.0.0.1:8080/seeds
    curl -s 127.0.0.1:8080/makeups

The comparison says "Owls over Bats: Owls beat Bats 7-3, a chain worth 4 runs, and there's no chain back."

| Route | Who | What it does |
|-|-|-|
| `GET /seeds` | anyone | Lists the seeds. Each has a `why` that compares it with the next (the last, with the one above) |
| `GET /teams/:id/versus/:other_id` | anyone | Says why one is above the other, with the best chain each way |
| `GET /makeups` | anyone | Lists games between teams that can't be compared, each with the margin to `win_by` |
| `GET /teams`, `GET /league` | anyone | Shows the teams, or the cap |
| `GET /games`, `GET /games/:id` | anyone | Shows scores. The list takes `team_id`, `is_confirmed`, `limit` and `after` (a page's `next`) |
| `POST /games` | a captain | Reports a score. Add `"number": 2` for the second game of a doubleheader |
| `POST /games/:id/confirm` | the other captain | Confirms it. So does reporting the same score |
| `DELETE /games/:id` | either captain, or the commissioner | Drops a wrong score. Once it's confirmed, only the commissioner can |
| `PUT /league` | the commissioner | Sets the cap, as in `{"cap": 7}` |
| `POST /teams`, `DELETE /teams/:id` | the commissioner | Adds a team, or removes one that has no games |
| `POST /teams/:id/token` | the commissioner | Issues the captain's token, and ends the last one |

## What's proved
These hold for any season that the seeding is given. src/rules.stet defines their terms.
- Each team gets one seed, and is above any team to which its best chain is stronger than the best
  chain back. The tiebreaks' figures are right, and they're applied in the order above.
- The seeds depend only on who beat whom in confirmed games, and by how many runs up to the cap. The
  order of the scores, who reported them, and unconfirmed scores make no difference.
- With two teams or more, every seed comes with a comparison. A chain that's shown is made of real,
  confirmed wins that join up, and no chain is stronger.
- A makeup game is suggested for just those pairs whose chains are level and under the cap. Whichever
  team wins it by `win_by` then outranks the other, if nothing else has changed.

## What's only tested, or checked at run time
- Loading the season from the database is tested. That includes putting the teams in order of name,
  so that the order in which *teams* were added doesn't matter.
- Who may report, confirm and remove a score is tested, with captains acting at the same time too.
- The database refuses a second report of a game, a changed score, and one that starts out confirmed.
- That the search for a chain's games always finds them is tested against a slow model. The wording
  of explanations, which tiebreak they name, and the JSON of the replies are tested by examples.
- test/largest.py runs the built program on the largest league allowed, of 128 teams and 32,000 games.
