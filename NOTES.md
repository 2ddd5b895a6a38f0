# Notes

## Open questions about the spec
- **What if two teams met more than once?** The spec speaks of chains of victories, so each victory
  is a link of its own, and results aren't added up. One win by 5 therefore outweighs three losses
  by 4 to the same team. Netting each pair's games would change that, and is the owner's call.
- **Who goes first when the chains don't say?** A bracket needs distinct seeds, so tiebreaks decide,
  and the last of them is the teams' names. A coin toss would be fairer to the Zebras, but couldn't
  be checked by anyone.
- **Is there more than one league or season?** The spec names one, so a database holds one.
- **Should a season have a first and a last day?** It has neither, so a score dated next year counts
  once it's confirmed, and a late confirmation moves seeds that have been announced. The commissioner
  could instead set the dates, and close the season.
- **What if a captain won't confirm a loss?** It never counts, and they can remove the report, which
  leaves no sign of it in the API. Disputed scores could instead be kept for the commissioner to see.
- **Should teams that are level at the cap play again?** They get no makeup game, since no win could
  make either chain stronger. One could still move the tiebreaks.
- **May two names look alike?** Only case, the way an accent is typed and spaces at the ends are
  ignored. So names can differ by a doubled space or an invisible character, and one can look blank.
  Refusing every invisible character would also refuse some emoji and Persian names.

## Rules that must always hold
1. My team is seeded above yours whenever our best chain to you is stronger than your best chain back.
2. A score counts only once both captains have confirmed it. Nobody can confirm for the other side.
3. A win counts in whole runs, and never for more than the cap.
4. The order in which teams and scores were entered never affects the seeding.
5. Two teams have one score at most for each day and number, and no captain can change or take back
   a confirmed score.
6. Every placing is explained, and each chain that's shown is made of real, confirmed wins.
7. A makeup game is offered only to teams that can't be compared, and winning it would compare them.
8. Once a token has been replaced, nothing more is saved under it, even by a request that had begun.

## Other rules
- The cap starts at 10 runs and can be 1 to 999. A new cap applies to games already played.
- A tied game can be recorded, but it's no victory, so it links no teams.
- Seeds are never frozen: they follow the scores and the cap as they are at each request.
- Names are compared without regard to case, and by code point, so Émus comes after Zebras.
- A game is identified by its two teams, its day and its number (1 to 99). Any day is accepted, and
  the day has no effect on the seeds. A second, different report of a game gets 409. If the captains
  give one game two dates, and each confirms the other's, it counts twice in run difference.
- Unconfirmed scores are public too, marked as such, and `/seeds` says how many there are.
- The commissioner can't report or confirm a score, but does issue the captains' tokens, so is trusted.
- Of equally strong chains, the one with the fewest games is shown, and then the first by its teams'
  names. Of equal wins over one team, the earliest played is shown.
- Makeup games are listed once each, with the closest seeds first, and then the highest.
- A league holds up to 128 teams, a team up to 250 reports of its own, a name up to 60 characters, and
  a side's score up to 999 runs.
- A captain's token may try 1,000 writes in an hour, counting refused ones, and then gets 429. Each
  copy of the server keeps its own count, until it restarts. The commissioner has no limit.
- A report or a confirmation that's repeated under its `idempotency-key` within a day gets its first
  reply, even if the score has since been removed.
- `GET /healthz` says that the program is up. It doesn't ask the database.
