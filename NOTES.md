# Notes

## Open questions about the spec
- Should a confirmation with a score in its query string, as in `?our_runs=5`, be refused under rule 18? Here
  it isn't, since one with no body is to work as before, and no route reads a score from there.

## Rules that must always hold
1. My team is seeded above yours whenever our best chain to you is stronger than your best chain back.
2. A score counts only once both captains have confirmed it. Nobody can confirm for the other side.
3. A win counts in whole runs, and never for more than the cap.
4. The order in which teams and scores were entered never affects the seeding.
5. Two teams have one score at most for each day and number, and no captain can change or take back
   a confirmed score.
6. Every placing is explained, and each chain that's shown is made of real, confirmed wins.
7. A makeup game is offered only to teams that can't be compared, and winning it would compare them.
8. Once a token has been replaced, nothing more is saved under it, even by a request that had begun.
9. No captain can remove or alter a score that the other side reported.
10. A dispute never changes the seeds, and no score is ever both confirmed and disputed, even when the
    two requests come at once.
11. While the season is closed, every team keeps its seed, and the bracket agrees with `/seeds`, even if
    a write arrives just as it closes. So a playoff score has no effect on the seeds.
12. Each team in the field enters the bracket once, byes go to the best seeds, and seeds 1 and 2 can meet
    only in the final.
13. A team advances only by a bye, a win that both captains confirmed, or its opponent's forfeit. Every
    result belongs to its match's two sides, even when requests come at once.
14. Only the commissioner renames a team.
15. No two teams ever share a name, even when requests come at once.
16. A renamed team keeps its id, its captain's token and all of its scores.
17. A report that's accepted, and isn't a repeat under its key, has stored a new score or confirmed a
    waiting one.
18. No request confirms a score other than the one that it gives.
19. No bracket is drawn that holds a team that hasn't played and leaves out one that has, even when requests
    come at once.

## Other rules
- A database holds one league and one season.
- A season has no first or last day, so a score dated next year counts once it's confirmed.
- Rematches aren't netted: each win is its own link. So one win by 5 outweighs three losses by 4 to
  the same team.
- The name is the last tiebreak, since anyone can check it. So a rename can move seeds in an open season.
  In a closed one, level teams keep the order that their names gave them when it closed, until the bracket
  is dropped. Their `reason` is still `name`, and if their names now sort the other way, the explanation
  says that the order was kept.
- A rename is refused with 401 or 403, then 400 for a name that a new team couldn't have, then 404, and
  then 409 `name_taken`. A team may be given its own name, in any capitals. A name that's given up is free.
- A renamed team has its new name everywhere, except in disputes' reasons and in repeated replies.
- Teams that are level at the cap get no makeup game.
- Names may look alike, as by a doubled space or an invisible character, since only the commissioner
  enters them.
- The cap starts at 10 runs and can be 1 to 999. A new cap applies to games already played.
- A tied season game can be recorded, but it's no victory, so it links no teams.
- Until the season is closed, the seeds follow the scores and the cap as they are at each request.
- Names are compared without regard to case, and by code point, so Émus comes after Zebras.
- A game is identified by its two teams, its day and its number (1 to 99). Any day is accepted, and
  the day has no effect on the seeds. If the captains give one game two dates, and each confirms the
  other's, it counts twice in run difference.
- A second report of a game gets 409 `already_reported` and changes nothing, unless it confirms a waiting
  score. Its message has the standing report's id and score, with the reporter's team first. If a season
  report meets a confirmed score, whatever its runs, the message ends "If this is another game on that day,
  give it another number." A team that has used up its season's reports gets `too_many_games` instead,
  unless it's reporting a match.
- An unconfirmed score can be removed by the captain who reported it, or by the commissioner. The
  opponent's captain gets 403, and is told to dispute it.
- A confirmation has no body, or `{}`, with any ASCII whitespace and content type. Any other body gets 400
  `unexpected_body`, even if it gives the right score, and is told to dispute it. That comes before the game
  is looked for.
- Only the opponent's captain can dispute a score, and gets 409 `already_confirmed` once it's confirmed.
  Anyone else who's signed in gets 403, confirmed or not. Disputing again replaces the reason.
- A reason is 1 to 200 printable characters, after spaces at the ends are dropped. As in a name, they're
  counted by code point, and a tab or a line break is refused even at an end. A captain's bad reason
  gets 400 before the game is looked for, but a body of over 4,096 bytes gets 413, as on any route.
- A dispute ends only when the opponent confirms the score, or the report is removed. No record of it
  is kept, except in replies that can be repeated, and a game that's reported afresh starts undisputed.
- Unconfirmed scores are public too, marked as such, and so are the reasons for disputes. `/seeds`
  counts a disputed season score in both `unconfirmed_games` and `disputed_games`.
- The commissioner can't report, confirm or dispute a score, but does issue the captains' tokens, so
  is trusted.
- Of equally strong chains, the one with the fewest games is shown, and then the first by its teams'
  names as they are now, even in a closed season. Of equal wins over one team, the earliest played is shown.
- Makeup games are listed once each, with the closest seeds first, and then the highest.
- A league holds up to 128 teams, a team up to 250 season reports of its own, a name up to 60
  characters, and a side's score up to 999 runs. Playoff reports are outside the limit of 250.
- A captain's token may try 1,000 writes in an hour, counting refused ones, and then gets 429. One
  that gets 413 isn't counted. Each copy of the server keeps its own count, until it restarts. The
  commissioner has no limit.
- A score's report, confirmation, dispute or removal that's repeated under its `idempotency-key` within a day
  gets its first reply, even if the score has since been removed. So does starting the playoffs or a forfeit,
  whose reply has the bracket as it was then, with the reasons for any disputes. So does adding or
  renaming a team, unless it has since been removed. A first reply keeps the names that it had.
- `GET /healthz` says that the program is up. It doesn't ask the database.

### The playoffs
- The season is closed for as long as there's a bracket. A stored league starts out open.
- Starting is refused with `season_closed`, then 400 `bad_field_size` for a field that isn't 2 to the
  league's size, then `scores_waiting`, and then 409 `team_has_not_played`. A disputed score is waiting too.
  Scores that are left out stay listed, uncounted. A bracket's `teams` is the size of the field.
- A team has played if it has a confirmed season score, even a tie. `team_has_not_played` names each team in
  the field that hasn't, in order of seed. Such a team is seeded like any other, and may be in a field that
  leaves out no team that has played. A bracket that an older release drew stands as it is.
- A closed season refuses every change to its teams, cap and scores with 409 `season_closed`, but tokens
  can be replaced and teams renamed. A report with no `match` is of a season game, even if it agrees with
  a match's score.
- A body that can't be read, a game that isn't there and a caller who may not act are refused before any
  of the playoffs' refusals. `season_closed` comes before the rest, such as `already_confirmed`,
  `has_games` or the 404 for a team, and even a score that's confirmed can't be confirmed again.
- The draw begins with the list 1, 2. Until it's long enough, each seed is followed by the one that brings
  their sum to the doubled length plus one. Neighbors meet, and then neighboring winners. A seed beyond the
  field gives its neighbor a bye, which isn't a match. Matches are numbered by round, then down the list.
- A match's report is refused with 404 if there's no such match, then 409 `match_not_ready` if a side
  isn't known, 403 if the two teams aren't its sides, 400 `tied_match`, and 409 `match_decided` if it's
  forfeited.
- A match holds one score. While that's waiting, the opponent's report of the same runs confirms it, whatever
  its day and number. Any other gets `already_reported`, as does a first one with the day and number of
  another game between those teams. The message names the match's score if it has one. Otherwise it names
  that game, and ends with the same advice to give another number as in the season.
- A *result* is a score, confirmed or not, or a forfeit. The bracket can't be dropped while it has one
  (409 `playoffs_under_way`).
- A forfeit is refused with 404 and `match_not_ready` as a report is, then 400 `not_a_side`, and then 409
  `match_has_result`.
- Undoing a forfeit or removing a confirmed playoff score takes the winner back out of the next match, or
  takes back the title. If that next match has a result, it gets 409 `later_match_has_result` instead.
