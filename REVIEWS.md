# Reviews

## 2027-01-08, at c15d198
**No bug was found.** These were tried on the built program, with Postgres:
- 60 random leagues, compared with a model written for this review. Each was renamed, closed, reopened,
  played to a champion and restarted. The seeds, chains, makeups and the bracket's sides all agreed.
- About 900 races across two copies of the server: renames against each other, a new team, a removal and
  the close, and a match's report against a forfeit and the bracket's drop. None broke a rule or got a 5xx.
- Strangers, captains on the commissioner's routes, replaced tokens, and repeated or reused keys.
- Odd names (accents, ß, emoji, braces, quotes, control characters), and the edges of ids, days and runs.
- A kill during 792 reports, which were then all sent again. None was lost or doubled.
- An upgrade from the release before renaming, with a closed season. It kept its seeds through a rename.
- 128 teams and 32,000 games, all entered through the API, and then all 127 matches. `/seeds`, `/makeups`
  and closing the season each took under 0.1 s.

### For the owner to decide
NOTES.md allows each of these, but each could hurt a team. All were seen.
1. **A game that's given two dates counts twice, and can move seeds.** The Bats beat the Crows 7-1, and the
   Owls beat them 7-3 on June 6, so the Bats are first. The Crows report their 3-7 loss again as June 7,
   and the Owls confirm it. The Owls are now first, with no warning. Should a likely double be flagged?
2. **A sponsor's name can decide who makes the playoffs.** The Owls beat the Bats and the Doves 7-3, so a
   field of two has the Owls and the Bats. The Doves become the "Ace Hardware Doves", and stay third while
   the bracket stands. Once it's dropped, they're second and the Bats are out. The rename's reply says
   nothing of seeds. This bears on the open question in NOTES.md.
3. **Replacing a stolen token leaves its reports standing.** The Owls' token reports a 0-10 loss, and is
   then replaced. The Bats can still confirm that score, and it counts. Should waiting reports go with the
   token? For now, the commissioner has to look through the team's games.
4. **A captain can gain by never confirming a loss.** The Owls report a 7-3 win, the Bats do nothing, and
   the Bats stay first by name. The commissioner is warned by `scores_waiting`, but can only wait, or go on
   without the score. That follows from SPEC.md's rule that both sides confirm.
5. **A reporter can wipe a dispute,** by removing the report and sending the same score again. It's then
   listed as undisputed, though it still doesn't count.
6. **A score that was left out can block a match's report.** The Owls report an August 1 game with the Bats,
   and the playoffs start without it. Reporting it as match 1 gets `already_reported`, and even the
   commissioner can't remove the first while the bracket stands. `"number": 2` works, but nothing says so.

The owner has already settled these, and they work as NOTES.md says: rematches aren't netted, teams that
are level at the cap get no makeup, and names may look alike. A rename, too, can make a name that looks
blank or the same as another.

### Harmless differences from NOTES.md
- A repeated start or forfeit gets 409 `already_done`, and not its first reply, if a team in that bracket
  has since been removed. NOTES.md gives that exception only for adding and renaming.
- "Any day is accepted", but only in the years 0001 to 9999. Others get 400.
