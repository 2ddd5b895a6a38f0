# Notes

## Rules that must always hold
1. My team is seeded above yours whenever our best chain to you is stronger than your best chain back.
2. A score counts only once both captains have confirmed it. Nobody can confirm for the other side, and no
   request confirms a score other than the one that its body gives.
3. A win counts in whole runs, and never for more than the cap.
4. The order in which teams and scores were entered never affects the seeding.
5. No captain can alter a score, or remove one that's confirmed or that the other side reported.
6. Every placing is explained, and each chain that's shown is made of real, confirmed wins.
7. A makeup game is offered only to teams that can't be compared, and winning it would compare them.
8. Once a token has been replaced, nothing more is saved under it, even by a request that had begun.
9. Two teams have one score at most for each day and number. A report that's accepted, and isn't a repeat
   under its key, has stored a new score or confirmed a waiting one.
10. A dispute never changes the seeds, and no score is ever both confirmed and disputed.
11. While the season is closed, every team keeps its seed, and the bracket agrees with `/seeds`. So a
    playoff score has no effect on the seeds.
12. Each team in the field enters the bracket once, byes go to the best seeds, and seeds 1 and 2 can meet
    only in the final.
13. A team advances only by a bye, a win that both captains confirmed, or its opponent's forfeit. Every
    result belongs to its match's two sides.
14. No bracket is drawn that holds a team that hasn't played and leaves out one that has.
15. Only the commissioner renames a team, and it keeps its id, its captain's token and all of its scores.
16. No two teams ever share a name.

Each of them holds when requests come at once too.

## Other rules

### Teams
- Names are compared without regard to case, and by code point, so Émus comes after Zebras. They may look
  alike, as by a doubled space or an invisible character, since only the commissioner enters them.
- A rename is refused with 401 or 403, then 400 for a name that a new team couldn't have, then 404, and
  then 409 `name_taken`. A team may be given its own name, in any capitals. A name that's given up is free.
- A renamed team has its new name everywhere, except in disputes' reasons and in repeated replies.

### Scores
- A game is identified by its two teams, its day and its number (1 to 99). The day may be any in the years
  0001 to 9999, even a future one, and has no effect on the seeds.
- A second report of a game gets 409 `already_reported` and changes nothing, unless it confirms a waiting
  score. Its message has the standing report's id and score, with the reporter's team first. If a season
  report meets a confirmed score, whatever its runs, the message ends "If this is another game on that day,
  give it another number." A team that has used up its season's reports gets `too_many_games` instead,
  unless it's reporting a match.
- A captain who tries to remove the other side's waiting report gets 403, and is told to dispute it.
- A confirmation's body is empty or `{}`, with any ASCII whitespace and content type. Any other gets 400
  `unexpected_body`, even if it gives the right score, and is told to dispute it. That comes before the game
  is looked for. A confirmation's query string is ignored.
- Disputing a confirmed score gets 409 `already_confirmed`. Anyone who's signed in but isn't the opponent's
  captain gets 403, confirmed or not. Disputing again replaces the reason.
- A captain's bad reason gets 400 before the game is looked for.
- A dispute ends only when the opponent confirms the score, or the report is removed. No record of it
  is kept, except in replies that can be repeated, and a game that's reported afresh starts undisputed.

### Seeds
- Rematches aren't netted: each win is its own link. So one win by 5 outweighs three losses by 4 to
  the same team.
- A tied season game can be recorded, but it's no victory, so it links no teams.
- Until the season is closed, the seeds follow the scores, the cap and the names as they are at each
  request. So a new cap applies to games already played.
- In a closed season, the `reason` for level teams is still `name`. If their names now sort the other way,
  the explanation says that the order was kept.
- Of chains that are as strong and as short, the first by its teams' names is shown, going by the names as
  they are now, even in a closed season. Of equal wins over one team, the earliest played is shown.

### The playoffs
- Starting is refused with `season_closed`, then 400 `bad_field_size` for a field that isn't 2 to the
  league's size, then `scores_waiting`, and then 409 `team_has_not_played`. A disputed score is waiting too.
  Scores that are left out stay listed, uncounted.
- A team has played if it has a confirmed season score, even a tie. `team_has_not_played` names each team in
  the field that hasn't, in order of seed.
- A closed season's refusal is 409 `season_closed`, and tokens can still be replaced. A report with no
  `match` is of a season game, even if it agrees with a match's score.
- A body that can't be read, a game that isn't there and a caller who may not act are refused before any
  of the playoffs' refusals. `season_closed` comes before the rest, such as `already_confirmed`,
  `has_games` or the 404 for a team, and even a score that's confirmed can't be confirmed again.
- The draw begins with the list 1, 2. Until it's long enough, each seed is followed by the one that brings
  their sum to the doubled length plus one. Neighbors meet, and then neighboring winners. A seed beyond the
  field gives its neighbor a bye, which isn't a match. Matches are numbered by round, then down the list.
- A match's report is refused with 404 if there's no such match, then 409 `match_not_ready` if a side
  isn't known, 403 if the two teams aren't its sides, 400 `tied_match`, and 409 `match_decided` if it's
  forfeited.
- A match holds one score. While that's waiting, the opponent's report of the same runs confirms it, whatever
  its day and number. Any other gets `already_reported`, as does a first one with the day and number of
  another game between those teams. The message names the match's score if it has one. Otherwise it names
  that game, and ends with the same advice to give another number as in the season.
- Dropping a bracket that has a result gets 409 `playoffs_under_way`.
- A forfeit is refused with 404 and `match_not_ready` as a report is, then 400 `not_a_side`, and then 409
  `match_has_result`.
- Undoing a forfeit or removing a confirmed playoff score takes the winner back out of the next match, or
  takes back the title. If that next match has a result, it gets 409 `later_match_has_result` instead.

### Limits
- A league holds up to 128 teams, and a team up to 250 season reports of its own. Playoff reports are
  outside that limit.
- A side's score is up to 999 runs, and the cap is 1 to 999.
- A name is 1 to 60 printable characters, and a dispute's reason 1 to 200, after spaces at the ends are
  dropped. They're counted by code point, and a tab or a line break is refused even at an end.
- A body of over 4,096 bytes gets 413, on any route.
- A captain's token may try 1,000 writes in an hour, counting refused ones, and then gets 429. One
  that gets 413 isn't counted. Each copy of the server keeps its own count, until it restarts. The
  commissioner has no limit.

### Repeats
- These get their first reply if they're repeated under their `idempotency-key` within a day: a score's
  report, confirmation, dispute or removal, adding or renaming a team, starting the playoffs, and a forfeit.
  The reply has the names, the bracket and the disputes' reasons as they were then, even if the score or
  the bracket has since been removed.
- But once a team that the reply shows has been removed, the repeat gets 409 `already_done`. For a start or
  a forfeit, that's any team in its bracket.
