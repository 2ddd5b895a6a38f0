# Reviews

## 2027-01-08, at c15d198
**No bug was found.** These were tried on the built program, with Postgres:
- 60 random leagues, compared with a model written for this review. Each was renamed, closed, reopened,
  played to a champion and restarted. The seeds, chains, makeups and the bracket's sides all agreed.
- About 900 races across two copies of the server: renames against each other, a new team, a removal and
  the close, and a match's report against a forfeit and the bracket's drop. None broke a rule or got a 5xx.
- Strangers, captains on the commissioner's routes, replaced tokens, and repeated or reused keys.
- Odd names (accents, ß, emoji, braces, quotes, control characters), and the edges of ids, days and runs.
- A kill during 792 reports, which were then all sent again. None was lost or doubled.
- An upgrade from the release before renaming, with a closed season. It kept its seeds through a rename.
- 128 teams and 32,000 games, all entered through the API, and then all 127 matches. `/seeds`, `/makeups`
  and closing the season each took under 0.1 s.

### For the owner to decide
NOTES.md allows each of these, but each could hurt a team. All were seen.
1. **A game that's given two dates counts twice, and can move seeds.** The Bats beat the Crows 7-1, and the
   Owls beat them 7-3 on June 6, so the Bats are first. The Crows report their 3-7 loss again as June 7,
   and the Owls confirm it. The Owls are now first, with no warning. Should a likely double be flagged?
2. **A sponsor's name can decide who makes the playoffs.** The Owls beat the Bats and the Doves 7-3, so a
   field of two has the Owls and the Bats. The Doves become the "Ace Hardware Doves", and stay third while
   the bracket stands. Once it's dropped, they're second and the Bats are out. The rename's reply says
   nothing of seeds. This bears on the open question in NOTES.md.
3. **Replacing a stolen token leaves its reports standing.** The Owls' token reports a 0-10 loss, and is
   then replaced. The Bats can still confirm that score, and it counts. Should waiting reports go with the
   token? For now, the commissioner has to look through the team's games.
4. **A captain can gain by never confirming a loss.** The Owls report a 7-3 win, the Bats do nothing, and
   the Bats stay first by name. The commissioner is warned by `scores_waiting`, but can only wait, or go on
   without the score. That follows from SPEC.md's rule that both sides confirm.
5. **A reporter can wipe a dispute,** by removing the report and sending the same score again. It's then
   listed as undisputed, though it still doesn't count.
6. **A score that was left out can block a match's report.** The Owls report an August 1 game with the Bats,
   and the playoffs start without it. Reporting it as match 1 gets `already_reported`, and even the
   commissioner can't remove the first while the bracket stands. `"number": 2` works, but nothing says so.

The owner has already settled these, and they work as NOTES.md says: rematches aren't netted, teams that
are level at the cap get no makeup, and names may look alike. A rename, too, can make a name that looks
blank or the same as another.

### Harmless differences from NOTES.md
- A repeated start or forfeit gets 409 `already_done`, and not its first reply, if a team in that bracket
  has since been removed. NOTES.md gives that exception only for adding and renaming.
- "Any day is accepted", but only in the years 0001 to 9999. Others get 400.

## 2027-01-08, a second review, at 8722035
**No bug was found.** This looked where the first review didn't, on the built program with Postgres:
- Odd JSON: fractions, exponents, quoted numbers, doubled or unknown fields, times for days, and bad UTF-8.
- Paging 662 games across two copies, under every mix of filters, and with each page's last game removed.
- 1,654 cuts of the database's connections, at random, during 1,000 reports. None that got 201 was lost, no
  retry was doubled, and a 503 had saved the score only if it said that it might have.
- One `idempotency-key` sent six times at once to two copies, or used by two captains. Late repeats of
  dropping a bracket, undoing a forfeit and setting the cap, which all left the newer one alone.
- Replacing a token while 48 callers wrote with it, and the limit of 1,000 writes under 16 callers at once.
- Closing a season of 128 teams and 29,000 games under 12 busy writers, or 100 readers. It took under 0.5 s.
- Four copies starting at once with no tables yet, a dump and restore during the playoffs, odd and changed
  commissioner's tokens, and README.md's example. No token that was looked for was in the log or the dump.

### For the owner to decide
None of these breaks a written rule, but each could hurt a team. All were seen. The numbers go on from above.

7. **A team can make the playoffs by losing its last game, and miss them by winning it.** The Owls beat the
   Bats 5-3, the Bats beat the Crows 4-3, the Crows beat the Owls 4-3, and the Doves beat the Owls 8-3. The
   Owls are second, and meet the Doves again. If they lose 3-6, they stay second. If they win 6-3, they fall
   to third, and a field of two has the Crows instead. The win gives the Crows a chain to the Doves, which
   levels their chain record with the Owls'. SPEC.md's rule holds, since it's the program's own tiebreaks
   that decide. Is it acceptable that a captain can gain by throwing a game?
8. **A confirmation that names another score still confirms the reported one.** The Owls report a 7-3 win.
   The Bats send `{"our_runs": 5, "their_runs": 7}` to `POST /games/1/confirm`, and get 200. The body is
   ignored, so 7-3 counts, and they can no longer dispute it. A report with an unknown field gets 400.
   Should a confirmation with a body be refused too?
9. **A doubleheader's second game can go unrecorded, with a 201.** The Owls report a 7-3 win, and the Bats
   confirm it. The second game ends 7-3 too, and the Bats report it without `"number": 2`. They get 201 and
   the first game, and only one is stored. Should a report that changes nothing say so?
10. **A team that never played can take a playoff place.** The Owls, Bats, Crows and Doves each beat the next
    7-3, and the Zebras have no games. The Zebras are seeded third, "by chain record, 0-0 to 1-2", above the
    Crows, who won a game. For now, the commissioner has to remove such a team before closing the season.
11. **A confirmed score that the commissioner removes can't be looked up.** `DELETE /games/1` gets 204,
    with no body. Its annulment keeps only the id, and the log has neither the id nor the score.
    So after a mistyped id, the service can't tell the commissioner whose game has to be entered again.
12. **A captain can hold up a match with a false report.** The Doves report match 1 as a 9-0 win. The Owls'
    true score then gets `already_reported`, and a forfeit gets `match_has_result`. The commissioner removes
    the report, and the Doves send it again. Replacing their token stops that, but nothing says so.
13. **Restoring a backup brings back a token that was replaced since.** After the restore, the Bats' old token
    reported a match, and their new one got 401. README.md doesn't say to replace such tokens again.
14. **A stranger can use up the server's memory, in the largest league.** With 128 teams in one ring of wins,
    and the longest names, `/seeds` is 9 MB. 400 connections that asked for it and never read it held 3.6 GB,
    though the server went on answering. With 16 teams and short names, the peak was 40 MB. README.md asks
    for a rate limit at a proxy, but not for a limit on open connections.
