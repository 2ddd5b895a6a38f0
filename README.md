# We Beat Who Beat You

An HTTP service, on Postgres, that seeds a softball league's playoffs after an uneven season.
Captains report, confirm and dispute scores, and the commissioner caps how much a win counts. Anyone can
read the seeds, the chains of victories behind them, and the makeup games that would settle the rest.
The commissioner then closes the season, and the top seeds play single elimination.

## How teams are seeded
Each confirmed win is a link, worth its margin in runs up to the cap. A chain of wins is as strong as
its narrowest link. A team *outranks* another if its best chain to them is stronger than the best
chain back, and it's then always seeded higher. Otherwise these decide, in order:

1. Chain record: the number of teams that it outranks, less the number that outrank it.
2. Run difference, with each game capped.
3. Name. Once the season is closed, that's the name which each team had when it closed.

## Running it
`stet build` writes the program to tmp/main. It needs Postgres 14 or later, and makes its own tables.

    export COMMISSIONER_TOKEN=$(openssl rand -hex 16)
    kit/bin/with-database tmp/main &

That starts a development database. For a real one, set `DATABASE_URL` and run the program by itself.
It listens on `HOST` and `PORT` (127.0.0.1 and 8080), and `HOSTS` lists the names that it answers to.
Public reads have no rate limit, so on the open internet they need one at a proxy.
To upgrade from a release that has no playoffs or no renaming, stop that one first, since playoff scores
or new names would move its final seeds. It won't start again on the new tables.

    api() { curl -s -H "Authorization: Bearer $1" -H 'Content-Type: application/json' "127.0.0.1:8080$2" -d "$3"; }
    for name in Owls Bats Crows; do api "$COMMISSIONER_TOKEN" /teams "{\"name\": \"$name\"}"; done
    owls=$(api "$COMMISSIONER_TOKEN" /teams/1/token | cut -d'"' -f4)
    bats=$(api "$COMMISSIONER_TOKEN" /teams/2/token | cut -d'"' -f4)
    api "$owls" /games '{"opponent_id": 2, "played_on": "2026-06-06", "our_runs": 7, "their_runs": 3}'
    api "$bats" /games/1/confirm
    curl -s 127.0.0.1:8080/teams/1/versus/2
    curl -s 127.0.0.1:8080/seeds
    curl -s 127.0.0.1:8080/makeups

The comparison says "Owls over Bats: Owls beat Bats 7-3, a chain worth 4 runs, and there's no chain back."

| Route | Who | What it does |
|-|-|-|
| `GET /seeds` | anyone | Lists the seeds. Each has a `why` that compares it with the next (the last, with the one above). Counts `unconfirmed_games`, and the `disputed_games` among them. `is_final` says that the season is closed |
| `GET /teams/:id/versus/:other_id` | anyone | Says why one is above the other, with the best chain each way |
| `GET /makeups` | anyone | Lists games between teams that can't be compared, each with the margin to `win_by`. It's empty once the season is closed |
| `GET /teams`, `GET /league` | anyone | Shows the teams, or the cap |
| `GET /games`, `GET /games/:id` | anyone | Shows scores, each with its `dispute` (the reason, or null) and its playoff `match` (or null). The list takes `team_id`, `is_confirmed`, `is_disputed`, `limit` and `after` (a page's `next`) |
| `POST /games` | a captain | Reports a score. Add `"number": 2` for the second game of a doubleheader, or `"match": 3` for a playoff match |
| `POST /games/:id/confirm` | the other captain | Confirms it, which ends any dispute. So does reporting the same score while it's waiting. Send no body, or `{}` |
| `POST /games/:id/dispute` | the other captain | Objects to an unconfirmed score, as in `{"reason": "We had 5 runs"}` |
| `DELETE /games/:id` | the captain who reported it, or the commissioner | Drops a wrong score, and answers with the game as it was. Once it's confirmed, only the commissioner can |
| `PUT /league` | the commissioner | Sets the cap, as in `{"cap": 7}` |
| `POST /teams`, `DELETE /teams/:id` | the commissioner | Adds a team, or removes one that has no games |
| `PUT /teams/:id` | the commissioner | Renames a team, even during the playoffs, as in `{"name": "Pizza Barn Bats"}` |
| `POST /teams/:id/token` | the commissioner | Issues the captain's token, and ends the last one |
| `POST /playoffs` | the commissioner | Closes the season and draws the bracket, as in `{"teams": 6}`. Add `"leave_out_waiting": true` to start without the unconfirmed scores |
| `GET /playoffs` | anyone | Shows the number of `teams`, the `champion` and the `matches`, each with its `number`, `round`, `sides`, `game`, `forfeited_by` and `winner` |
| `DELETE /playoffs` | the commissioner | Drops a bracket that has no results, and reopens the season |
| `POST /playoffs/matches/:number/forfeit` | the commissioner | Names the absent side, as in `{"team_id": 4}`, and the other advances |
| `DELETE /playoffs/matches/:number/forfeit` | the commissioner | Undoes a forfeit |

**Always give a doubleheader's second game its `number`.** If it ends like the first, and the other
captain's report of the first is still waiting, an unnumbered report can't be told from one that agrees.
It confirms the first game, and the second isn't stored. Once the first is confirmed, it gets 409
`already_reported`.

The playoffs won't start if the field would hold a team that has no confirmed score, and leave out one that
has. Remove the teams that the refusal names, or choose another size of field.

While the season is closed, its cap and scores can't change, and no team is added or removed. A team can
be renamed, and keeps its seed. A match's winner advances when its score is confirmed. To correct a result,
first remove any in its winner's later matches, from the last one back. NOTES.md has the draw and the
refusals.

## What's proved
The proofs begin at what's read from the database. Storing and reading it are only tested. That includes
storing the right seeds when the season closes, and keeping playoff scores out of the season's.

The seeding's proofs end at the replies of `/seeds`, `/makeups` and `/teams/:id/versus/:other_id`, just
before those are written as JSON. src/rules.stet defines their terms.
- The season that's seeded has just the teams, scores and cap that were read, and each score stays
  with its own two teams.
- Each team gets one seed, and is above every team that it outranks. The tiebreaks' figures are right,
  and they're applied in the order above. In a closed season, the stored seeds stand in for the names.
- In an open season, the seeds depend only on the teams' names, on who beat whom in confirmed games, and
  by how many runs up to the cap. The order of adding teams and scores, their ids, who reported a score,
  and unconfirmed scores make no difference.
- Closing the season changes no seed or explanation. Each team then keeps its seed, however the teams
  are renamed, as long as the teams, scores and cap stay the same.
- `is_final` says whether the season is closed. A closed season lists no makeup games.
- A dispute changes no seed or explanation in `/seeds`, nor its count of unconfirmed games.
  `disputed_games` is the number of disputed season scores.
- With two teams or more, every seed is compared with its neighbor. A comparison that you ask for is
  of just those two teams, and the upper one is whichever has the better seed.
- A comparison's `reason` is the first thing that separates the two, their chains or else a tiebreak, and
  the upper team is ahead on it. Its sentence begins with that team. If a tiebreak decided, the sentence
  ends with that tiebreak and its figures.
- A comparison's `chain` and `chain_back` show a chain wherever there is one. It's made of real, confirmed
  wins that join up. No chain is stronger, and none that's as strong has fewer games. How the sentence
  retells the chain is only tested.
- In an open season, a makeup game is listed for just those pairs whose best chains are level and under
  the cap, or who have no chain either way. Each pair is listed once, with its seeds. The closest seeds
  come first, and then the highest.
- Whichever team wins a makeup game by `win_by` or more outranks the other once that's confirmed, whatever
  its date. That holds as long as the cap and the other confirmed wins stay the same, so another makeup
  game can undo it.
- The search for a chain's games always ends. Once the season is loaded and its chains' strengths are
  worked out, making the seeds, a comparison or the makeup games never panics.

The bracket's proofs cover working it out from the field and the results, and the checks on a change to
it. src/brackets.stet defines their terms. The draw, which says who meets whom, is only tested. It's also
only tested that the routes show this bracket and make the checks on its results.
- The list of teams that the field is taken from is in the order of `/seeds`. Taking its top teams is
  only tested.
- Starting the playoffs never stores a field that holds a team with no confirmed score, and leaves out one
  that has, going by the scores that it read. That it refuses no other field for this is only tested.
- Each side of a match is what the draw calls for: a seed, or the winner of an earlier match. The
  champion is the winner of the last match.
- A match has a winner just if it has a confirmed score or a forfeit. It's the side with more runs, or
  the side that didn't forfeit.
- A match's report passes its check just if it's between the match's two sides, isn't tied, and the match
  isn't forfeited.
- A forfeit passes its check just if both sides are known, it names one of them, and the match has no
  result (a score, confirmed or not, or a forfeit).
- Removing a result never passes its check while the next match has a result. That it passes otherwise
  is only tested.

## What's checked at run time
No proof sees what a SQL statement does. So the database checks these at each commit, whichever
route made the change:
- No two teams have the same key, by which their names are compared.
- A game is reported once, starts out unconfirmed, and never has its score changed. Nor can one
  change remove it and put another under its id.
- A confirmation has to name the opponent as its author, and can't be undone.
- No score is both confirmed and disputed. A score starts out undisputed, and a dispute ends only when
  the score is confirmed or deleted.
- A confirmed score is only deleted along with a record that annuls it. Only code that holds the
  commissioner's sign-in can get that table from src/access.stet.
- While the season is closed, no team is added or removed, the cap isn't set, and no season
  score is added, changed or removed. The final seeds never change, and are only dropped together.
- A match has one result at most, and its score isn't tied or moved to another match. There's no result
  without a bracket.

The database takes the program's word for who is calling. The program checks a captain's token again
inside each of their writes, and a replacement waits for those that have passed. Each load also checks
that no two teams share an id or a name, and that each score's teams exist. Each load of the bracket
checks that every match's result is between its two sides.

## What's only tested
- That the SQL reads every row, that a valid request is answered, and the JSON of the replies.
  src/whole_season.tests plays generated seasons on the server, and compares them with a slow model.
- Signing in, and who may report, confirm, dispute and remove a score, with callers acting at the same
  time too. That includes the rule that no captain removes the other side's report.
- That each team in the field enters once, byes go to the best seeds, and seeds 1 and 2 can meet only in
  the final. src/draw.tests tries every size of field that's allowed.
- That the bracket agrees with `/seeds` when a write arrives as the season closes, that playoff scores are
  kept out of the seeds, and that each result stays with its own sides when requests come at once.
- That a team which hasn't played takes no place from one that has, when a score is confirmed or removed as
  the season closes, and which teams that refusal names.
- The playoffs' refusals and their order. src/whole_playoffs.tests compares generated playoffs with a slow
  model, one request at a time and two at once.
- That only the commissioner renames a team, the refusals and their order, and that the team keeps its
  id, token and scores. Renames are raced with each other, a new team, a report and the season's close.
- That a report which is accepted has stored a new score or confirmed a waiting one, and that a removal
  shows the score that went. src/replies.tests sends generated requests, and compares each reply with what
  happened to the list of games.
- That no request confirms a score other than the one in its body. That's tried on each of a captain's routes.
- What a dispute's reason may be, listing disputes, and the message that a second report gets. That includes
  advising another `number` only where one would work.
- That a token which has been replaced saves nothing more, and that a captain's writes are limited.
- That names are compared without regard to case. The proofs go by the key that's stored with each name.
- The rest of an explanation's wording, and which chain is shown of several that are as strong and as short.
- That scores which the first release stored still count after an upgrade, undisputed and in an open season,
  and that a season which an older release closed keeps its seeds through a rename.
- test/largest.py runs the built program on the largest league allowed, of 128 teams and 32,000 games,
  with every game disputed and then confirmed, and then plays all 127 matches and renames every team.
  It also has a field refused for 126 teams that haven't played.
