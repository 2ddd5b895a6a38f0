# We Beat Who Beat You

An HTTP service, on Postgres, that seeds a softball league's playoffs after an uneven season.
Captains report, confirm and dispute scores, and the commissioner caps how much a win counts. Anyone can
read the seeds, the chains of victories behind them, and the makeup games that would settle the rest.

## How teams are seeded
Each confirmed win is a link, worth its margin in runs up to the cap. A chain of wins is as strong as
its narrowest link. A team *outranks* another if its best chain to them is stronger than the best
chain back, and it's then always seeded higher. Otherwise these decide, in order:

1. Chain record: the number of teams that it outranks, less the number that outrank it.
2. Run difference, with each game capped.
3. Name.

## Running it
`stet build` writes the program to tmp/main. It needs Postgres 14 or later, and makes its own tables.

    export COMMISSIONER_TOKEN=$(openssl rand -hex 16)
    kit/bin/with-database tmp/main &

That starts a development database. For a real one, set `DATABASE_URL` and run the program by itself.
It listens on `HOST` and `PORT` (127.0.0.1 and 8080), and `HOSTS` lists the names that it answers to.
Public reads have no rate limit, so on the open internet they need one at a proxy.
To upgrade from a release that has no disputes, stop that one first, since it lets a captain remove the
other side's report. It won't start again on the new tables.

    api() { curl -s -H "Authorization: Bearer $1" -H 'Content-Type: application/json' "127.0.0.1:8080$2" -d "$3"; }
    for name in Owls Bats Crows; do api "$COMMISSIONER_TOKEN" /teams "{\"name\": \"$name\"}"; done
    owls=$(api "$COMMISSIONER_TOKEN" /teams/1/token | cut -d'"' -f4)
    bats=$(api "$COMMISSIONER_TOKEN" /teams/2/token | cut -d'"' -f4)
    api "$owls" /games '{"opponent_id": 2, "played_on": "2026-06-06", "our_runs": 7, "their_runs": 3}'
    api "$bats" /games/1/confirm
    curl -s 127.0.0.1:8080/teams/1/versus/2
    curl -s 127.0.0.1:8080/seeds
    curl -s 127.0.0.1:8080/makeups

The comparison says "Owls over Bats: Owls beat Bats 7-3, a chain worth 4 runs, and there's no chain back."

| Route | Who | What it does |
|-|-|-|
| `GET /seeds` | anyone | Lists the seeds. Each has a `why` that compares it with the next (the last, with the one above). Counts `unconfirmed_games`, and the `disputed_games` among them |
| `GET /teams/:id/versus/:other_id` | anyone | Says why one is above the other, with the best chain each way |
| `GET /makeups` | anyone | Lists games between teams that can't be compared, each with the margin to `win_by` |
| `GET /teams`, `GET /league` | anyone | Shows the teams, or the cap |
| `GET /games`, `GET /games/:id` | anyone | Shows scores, each with its `dispute` (the reason, or null). The list takes `team_id`, `is_confirmed`, `is_disputed`, `limit` and `after` (a page's `next`) |
| `POST /games` | a captain | Reports a score. Add `"number": 2` for the second game of a doubleheader |
| `POST /games/:id/confirm` | the other captain | Confirms it, which ends any dispute. So does reporting the same score |
| `POST /games/:id/dispute` | the other captain | Objects to an unconfirmed score, as in `{"reason": "We had 5 runs"}` |
| `DELETE /games/:id` | the captain who reported it, or the commissioner | Drops a wrong score. Once it's confirmed, only the commissioner can |
| `PUT /league` | the commissioner | Sets the cap, as in `{"cap": 7}` |
| `POST /teams`, `DELETE /teams/:id` | the commissioner | Adds a team, or removes one that has no games |
| `POST /teams/:id/token` | the commissioner | Issues the captain's token, and ends the last one |

## What's proved
The proofs begin at the teams, scores and cap as they're read from the database. They end at the
replies of `/seeds`, `/makeups` and `/teams/:id/versus/:other_id`, just before those are written as
JSON. src/rules.stet defines their terms.
- The season that's seeded has just the teams, scores and cap that were read, and each score stays
  with its own two teams.
- Each team gets one seed, and is above any team to which its best chain is stronger than the best
  chain back. The tiebreaks' figures are right, and they're applied in the order above.
- Which name gets which seed depends only on the names, on who beat whom in confirmed games, and by
  how many runs up to the cap. The order of adding teams and scores, their ids, who reported a score,
  and unconfirmed scores make no difference.
- Whether a score is disputed changes no seed or explanation in `/seeds`, nor its count of unconfirmed
  games. `disputed_games` is the number of scores that were read as disputed.
- With two teams or more, every seed is compared with its neighbor. A comparison that you ask for is
  of just those two teams, and the upper one is whichever has the better seed.
- A comparison's `reason` is the first count on which the two differ, and the upper team is ahead on
  it. Its sentence begins with that team, and if a tiebreak decided, ends with that one and its figures.
- A chain is shown wherever there is one. It's made of real, confirmed wins that join up. No chain
  is stronger, and none that's as strong has fewer games.
- A makeup game is listed for just those pairs whose chains are level and under the cap, with their
  own seeds. Each pair is listed once, with the closest seeds first, and then the highest. Whichever
  team wins it by `win_by` then outranks the other, whatever its date, if the other wins count just
  as they did.
- The search for a chain's games always ends. Once the season's strengths are worked out, nothing
  panics in making the seeds, a comparison or the makeup games.

## What's checked at run time
No proof sees what a SQL statement does. So the database checks these at each commit, whichever
route made the change:
- A game is reported once, starts out unconfirmed, and never has its score changed. Nor can one
  change remove it and put another under its id.
- A confirmation has to name the opponent as its author, and can't be undone.
- No score is both confirmed and disputed. A score starts out undisputed, and a dispute ends only when
  the score is confirmed or deleted.
- A confirmed score is only deleted along with a record that annuls it. Only code that holds the
  commissioner's sign-in can get that table from src/access.stet.

The database takes the program's word for who is calling. The program checks a captain's token again
inside each of their writes, and a replacement waits for those that have passed. Each load also checks
that no two teams share an id or a name, and that each score's teams exist.

## What's only tested
- That the SQL reads every row, that a valid request is answered, and the JSON of the replies.
  src/whole_season.tests plays generated seasons on the server, and compares them with a slow model.
- Signing in, and who may report, confirm, dispute and remove a score, with callers acting at the same
  time too. That includes the rule that no captain removes the other side's report.
- What a dispute's reason may be, listing disputes, and the message that a second report gets.
- That a token which has been replaced saves nothing more, and that a captain's writes are limited.
- That names are compared without regard to case. The proofs go by the key that's stored with each name.
- The rest of an explanation's wording, and which chain is shown of several that are as strong and as short.
- That scores which the first release stored still count after an upgrade, and are undisputed.
- test/largest.py runs the built program on the largest league allowed, of 128 teams and 32,000 games,
  with every game disputed and then confirmed.
