# We Beat Who Beat You

This is an HTTP service that seeds a softball league's playoffs after an uneven season, in which some teams
never met. Captains report their scores and confirm each other's. The service compares teams by their chains
of victories, and anyone can read the seeds, the reason for each, and the makeup games that would settle the
rest. The commissioner then closes the season, and the top seeds play single elimination. The data is kept in
Postgres, and a database holds one league and one season.

## How teams are seeded
Each confirmed win is a link, worth its margin in runs up to a cap, which starts at 10. A chain of wins is as
strong as its narrowest link. A team *outranks* another if its best chain to them is stronger than the best
chain back, and it's then always seeded higher. Otherwise these tiebreaks decide, in order:

1. The better chain record goes first. That's the number of teams that a team outranks, less the number that
   outrank it.
2. The better run difference goes first, with each game capped.
3. The earlier name goes first. So a rename can move the seeds while the season is open. Once it's closed,
   the names count as they were when it closed.

## An example, from the teams to a bracket
You need Stet, Postgres 14 or later, curl, jq and openssl. Run these commands in one bash shell, from the
project's top. They build the program, start it on a development database, and wait until it's up. That
database is kept between runs, and the example needs it to be empty, as it is the first time.

```sh
stet build
export COMMISSIONER_TOKEN=$(openssl rand -hex 16)
kit/bin/with-database tmp/main &
url=http://127.0.0.1:8080
curl -s -o /dev/null --retry 30 --retry-delay 1 --retry-connrefused $url/healthz
post() { curl -s -H "Authorization: Bearer $1" -H 'Content-Type: application/json' "$url$2" -d "$3"; }
```

The commissioner adds four teams, and issues a token for each one's captain.

```sh
for name in Owls Bats Crows Doves; do
  post "$COMMISSIONER_TOKEN" /teams "{\"name\": \"$name\"}" | jq -c
done
token() { post "$COMMISSIONER_TOKEN" /teams/$1/token | jq -r .token; }
owls=$(token 1) bats=$(token 2) crows=$(token 3) doves=$(token 4)
```
```text
{"id":1,"name":"Owls"}
{"id":2,"name":"Bats"}
{"id":3,"name":"Crows"}
{"id":4,"name":"Doves"}
```

One captain reports each game, and the other confirms it.

```sh
score() { jq -c '{id, reporter_runs, opponent_runs, is_confirmed}'; }
post "$owls" /games '{"opponent_id": 2, "played_on": "2026-06-06", "our_runs": 7, "their_runs": 3}' | score
post "$bats" /games/1/confirm | score
post "$bats" /games '{"opponent_id": 3, "played_on": "2026-06-13", "our_runs": 5, "their_runs": 2}' | score
post "$crows" /games/2/confirm | score
post "$doves" /games '{"opponent_id": 3, "played_on": "2026-06-20", "our_runs": 6, "their_runs": 4}' | score
post "$crows" /games/3/confirm | score
```
```text
{"id":1,"reporter_runs":7,"opponent_runs":3,"is_confirmed":false}
{"id":1,"reporter_runs":7,"opponent_runs":3,"is_confirmed":true}
{"id":2,"reporter_runs":5,"opponent_runs":2,"is_confirmed":false}
{"id":2,"reporter_runs":5,"opponent_runs":2,"is_confirmed":true}
{"id":3,"reporter_runs":6,"opponent_runs":4,"is_confirmed":false}
{"id":3,"reporter_runs":6,"opponent_runs":4,"is_confirmed":true}
```

Anyone can now read the seeds, each of which is compared with its neighbor. The Owls never met the Crows, but
they beat who beat them. No chain joins the Doves to the Owls or the Bats, so those pairs get makeup games.

```sh
curl -s $url/seeds | jq -r '.seeds[] | "\(.seed). \(.team.name). \(.why.explanation)"'
curl -s $url/teams/1/versus/3 | jq -r .explanation
curl -s $url/makeups | jq -c '.items[] | {teams: [.teams[].name], win_by}'
```
```text
1. Owls. Owls over Doves: no chain of victories joins them, so it goes by chain record, 2-0 to 1-0.
2. Doves. Doves over Bats: no chain of victories joins them, so it goes by chain record, 1-0 to 1-1.
3. Bats. Bats over Crows: Bats beat Crows 5-2, a chain worth 3 runs, and there's no chain back.
4. Crows. Bats over Crows: Bats beat Crows 5-2, a chain worth 3 runs, and there's no chain back.
Owls over Crows: Owls beat Bats 7-3, who beat Crows 5-2, a chain worth 3 runs, and there's no chain back.
{"teams":["Owls","Doves"],"win_by":1}
{"teams":["Doves","Bats"],"win_by":1}
```

The commissioner closes the season with a field of three. The Owls have a bye, and will meet the winner of
match 1.

```sh
post "$COMMISSIONER_TOKEN" /playoffs '{"teams": 3}' | jq -c '.matches[] | {number, round, sides: [.sides[].team.name]}'
```
```text
{"number":1,"round":1,"sides":["Doves","Bats"]}
{"number":2,"round":2,"sides":["Owls",null]}
```

Captains report and confirm a match as they do any game, with its number as `match`. To stop the server, run
`kill $!`.

## The routes
A caller signs in with `Authorization: Bearer` and their token. A write that's sent with an `idempotency-key`
header is safe to repeat for a day, though issuing a token always makes a new one. NOTES.md has the refusals,
the limits and the draw.

| Route | Who | What it does |
|-|-|-|
| `GET /seeds` | anyone | Lists the seeds. Each has a `why` that compares it with the next (the last, with the one above). Counts `unconfirmed_games`, and the `disputed_games` among them. `is_final` says that the season is closed |
| `GET /teams/:id/versus/:other_id` | anyone | Says why one is above the other, with the best chain each way |
| `GET /makeups` | anyone | Lists games between teams that can't be compared, each with the margin to `win_by`. It's empty once the season is closed |
| `GET /teams`, `GET /league` | anyone | Shows the teams, or the cap |
| `GET /games`, `GET /games/:id` | anyone | Shows scores, confirmed or not, each with its `dispute` (the reason, or null) and its playoff `match` (or null). The list takes `team_id`, `is_confirmed`, `is_disputed`, `limit` and `after` (a page's `next`) |
| `GET /playoffs` | anyone | Shows the number of `teams` in the field, the `champion` and the `matches`, each with its `number`, `round`, `sides`, `game`, `forfeited_by` and `winner` |
| `GET /healthz` | anyone | Says that the program is up, without asking the database |
| `POST /games` | a captain | Reports a score. Add `"number": 2` for the second game of a doubleheader, or `"match": 3` for a playoff match |
| `POST /games/:id/confirm` | the other captain | Confirms it, which ends any dispute. So does reporting the same score while it's waiting. Send no body, or `{}` |
| `POST /games/:id/dispute` | the other captain | Objects to an unconfirmed score, as in `{"reason": "We had 5 runs"}` |
| `DELETE /games/:id` | the captain who reported it, or the commissioner | Drops a wrong score, and answers with the game as it was. Once it's confirmed, only the commissioner can |
| `PUT /league` | the commissioner | Sets the cap, as in `{"cap": 7}` |
| `POST /teams`, `DELETE /teams/:id` | the commissioner | Adds a team, or removes one that has no games |
| `PUT /teams/:id` | the commissioner | Renames a team, even during the playoffs, as in `{"name": "Pizza Barn Bats"}` |
| `POST /teams/:id/token` | the commissioner | Issues the captain's token, and ends the last one |
| `POST /playoffs` | the commissioner | Closes the season and draws the bracket, as in `{"teams": 6}`. Add `"leave_out_waiting": true` to start without the unconfirmed scores |
| `DELETE /playoffs` | the commissioner | Drops a bracket that has no results, and reopens the season |
| `POST /playoffs/matches/:number/forfeit` | the commissioner | Names the absent side, as in `{"team_id": 4}`, and the other advances |
| `DELETE /playoffs/matches/:number/forfeit` | the commissioner | Undoes a forfeit |

## What a commissioner should know
You can't report, confirm or dispute a score yourself. But you issue the captains' tokens, so the league has
to trust you.

**Scores and seeds**
- Tell captains always to give a doubleheader's second game its `number`. Without one, a report that agrees
  with the first game's waiting score confirms that game, and the second isn't stored.
- If the captains give one game two dates, and both are confirmed, it counts twice in run difference. Remove
  one of them.
- Rarely, the tiebreaks let a win lower the winner's seed. The win gives the teams that beat the winner new
  chains too, and those can lift one of them past it.

**Tokens**
- A replaced token's waiting reports stand, and can still be confirmed. If a token was stolen, look through
  `GET /games?team_id=1&is_confirmed=false`, with that team's id, and remove the false ones.
- A captain can send a false report again each time that you remove it, which can hold up a match. Replacing
  their token stops that.

**The playoffs**
- They won't start if the field would hold a team that has no confirmed score, and leave out one that has.
  Remove the teams that the refusal names, or choose another size of field.
- The season is closed for as long as there's a bracket. Its cap and scores then can't change, and no team is
  added or removed. A team can be renamed, and keeps its seed.
- A match's *result* is a score, confirmed or not, or a forfeit. Its winner advances when the score is
  confirmed. To correct a result, first remove any in its winner's later matches, from the last one back.

## Running it for a real league
Set `DATABASE_URL` and `COMMISSIONER_TOKEN`, which needs 16 bytes or more, and run the program by itself. It
makes its own tables. It listens on `HOST` and `PORT` (127.0.0.1 and 8080), and `HOSTS` lists the names that it
answers to.

- Public reads have no limit, so on the open internet put a proxy in front. It should limit open connections
  as well as their rate, since each reply that's left unread holds some of the server's memory.
- Restoring a backup brings back tokens that were replaced since it was made. Replace those again.
- To upgrade from a release that has no playoffs or no renaming, stop that one first, since playoff scores or
  new names would move its final seeds. It won't start again on the new tables.

## What's proved
`stet prove` checks these for every input. The proofs begin at the rows that were read from the database.
Those about the seeding end at the replies, just before they're written as JSON, and src/rules.stet defines
their terms. Those about the bracket cover working it out and the checks on a change to it.

**The seeds**
- They're worked out from just the teams, scores and cap that were read, and each score stays with its own
  two teams.
- Each team gets one seed, and is above every team that it outranks. The tiebreaks' figures are right, and
  they're applied in order. In a closed season, the stored seeds stand in for the names.
- In an open season, the seeds depend only on the teams' names, on who beat whom in confirmed games, and by
  how many runs up to the cap. So the order of entry, who reported a score, and unconfirmed scores make no
  difference.
- A dispute changes no seed or explanation, nor the count of unconfirmed games. `disputed_games` is the number
  of disputed scores among those that were read.
- Closing the season changes no seed or explanation. Each team then keeps its seed, however the teams are
  renamed, as long as the teams, scores and cap stay the same. `is_final` says whether it's closed.
- Once the season is loaded and its chains' strengths are worked out, making the seeds, a comparison or the
  makeup games never panics. The search for a chain's games always ends.

**The explanations**
- With two teams or more, every seed is compared with its neighbor. A comparison that you ask for is of just
  those two teams, and the upper one is whichever has the better seed.
- Its `reason` is the first thing that separates the two, and the upper team is ahead on it. Its sentence
  begins with that team. If a tiebreak decided, the sentence ends with that tiebreak and its figures.
- Its `chain` and `chain_back` show a chain wherever there is one, made of real, confirmed wins that join up.
  No chain is stronger, and none that's as strong has fewer games.

**The makeup games**
- An open season lists one for just those pairs whose best chains are level and under the cap, or who have no
  chain either way. Each pair is listed once, with the closest seeds first, and then the highest. A closed
  season lists none.
- Whichever team wins by `win_by` or more outranks the other once that's confirmed, whatever its date. That
  holds as long as the cap and the other confirmed wins stay the same, so another makeup game can undo it.

**The bracket**
- The list of teams that the field is taken from is in the order of `/seeds`.
- Starting the playoffs never stores a field that holds a team with no confirmed score, and leaves out one
  that has, going by the scores that it read.
- Each side of a match is the seed or the earlier winner that the draw calls for, and the champion is the
  winner of the last match.
- A match has a winner just if it has a confirmed score or a forfeit. It's the side with more runs, or the
  side that didn't forfeit.
- A match's report passes its check just if it's between the match's two sides, isn't tied, and the match
  isn't forfeited. A forfeit passes just if both sides are known, it names one of them, and the match has no
  result. Removing a result never passes while the next match has one.

## What's checked at run time
No proof sees what a SQL statement does. So the database checks these at each commit, whichever route made
the change:
- No two teams have the same key, by which their names are compared.
- A game is reported once, starts out unconfirmed and undisputed, and never has its score changed. Nor can one
  change remove it and put another under its id.
- A confirmation has to name the opponent as its author, and can't be undone. No score is both confirmed and
  disputed, and a dispute ends only when the score is confirmed or deleted.
- A confirmed score is only deleted along with a record that annuls it. Only code that holds the
  commissioner's sign-in can get that table from src/access.stet.
- While the season is closed, no team is added or removed, the cap isn't set, and no season score is added,
  changed or removed. The final seeds never change, and are only dropped together.
- A match has one result at most, and its score isn't tied or moved to another match. There's no result
  without a bracket.

The database takes the program's word for who is calling. The program checks a captain's token again inside
each of their writes, and a replacement waits for those that have passed. Each load of the season checks that
no two teams share an id or a name, that each score's teams exist, and that every team has a final seed if
it's closed. Each load of the bracket checks that every result is between its match's two sides.

## What's only tested
`stet test --scripts` checks the rest, on chosen and generated cases.

- **Storing and reading the data.** That covers the SQL, the JSON, and that a valid request is answered. It
  includes storing the right seeds when the season closes, keeping playoff scores out of the season's, and
  opening a database that an earlier release wrote. Generated seasons are compared with a slow model.
- **Who may do what.** That covers signing in, replaced tokens, the limit on a captain's writes, and who may
  report, confirm, dispute or remove a score, or manage the teams and the playoffs.
- **What a request does to the scores.** An accepted report stores a new score or confirms a waiting one, no
  request confirms a score other than the one in its body, and a removal shows the score that went.
- **Names.** They're compared without regard to case, by a stored key that the proofs take as given. A renamed
  team keeps its id, its token and its scores.
- **The draw.** Each team in the field enters once, byes go to the best seeds, and seeds 1 and 2 can meet only
  in the final. Every size of field that's allowed is tried.
- **Running the playoffs.** The field is the top of the seeds, and the routes show the bracket and make its
  checks. A fair field isn't refused, and nor is the removal of a result that no later one depends on.
  Generated playoffs are compared with a slow model.
- **Requests that come at once.** Reports, confirmations, disputes, removals, renames and forfeits are raced
  with each other, and writes are raced with the closing of the season.
- **Wording.** That covers the refusals and their order, the rest of an explanation's sentence, and which chain
  is shown of several that are as strong and as short.
- **The largest league.** test/largest.py runs the built program on 128 teams and 32,000 games, and then plays
  all 127 matches.
