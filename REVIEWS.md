# Reviews

## 2027-01-08, at b2f694b (after UNDO)
**No bug found.** Everything below was tried on the built server.

- **Answers.** About 25,000 random leagues of 2 to 12 teams, with odd points systems and tiebreaks,
  went through scores, `UNDO`s and restarts. `SHOW`, `TABLE` and every example agreed with a
  separate model. So did the verdicts, in leagues of up to 7 teams with at most 5 games left, where
  every ending was played out. No search panicked.
- **Size.** About 590 seasons of 4 to 32 teams, two of 64 teams and 4,000 games, and the largest
  sheet, which was shown, sent back and restarted. In those two seasons no `FINAL` took over 25 ms.
  Clients that never read, or flooded `SHOW` and `TABLE`, didn't hold up an official.
- **Input.** Odd numbers, names and settings, tabs, CR LF, bad UTF-8, long lines, requests that were
  cut off, strangers, wrong tokens, and the limits of 30 seconds and five minutes.
- **Saved data.** 40 kills while four officials sent 87,000 scores and `UNDO`s lost nothing that had
  got `OK`. Nor did a write that failed, a second server on the same folder, or data from the builds
  before versions and before `UNDO`. With a file cut short, changed or removed, the server either
  had all of the data or refused to start.

### For the owner to decide
README.md or NOTES.md allows each of these, but they could hurt a user. The worst is first. "The
league" is README.md's first.

1. **A sheet without a version wipes scores, with no warning.** Send the league, `FINAL g2 3 2`, and
   the league again. Each gets `OK`, and the bears are back on 30 points. An official who reloads
   the original file would do this, and `UNDO` can't bring the scores back. Should starting a new
   season have to be asked for?
2. **A late repeat reverses a correction.** After `FINAL g2 3 2 OT` and its `UNDO`, that `FINAL`
   again gets `OK`, and the right score, `FINAL g2 2 3 OT`, then gets `already_final`. Likewise,
   after `FINAL g2 3 2`, `UNDO g2 3 2` and the real `FINAL g2 5 0`, a repeat of the `UNDO` gets `OK`
   and takes back the real score. Clients are told to send again after `ERR down`. Should a request
   be able to name a version, as a sheet can?
3. **Connections without calls can keep officials out.** With 1,024 descriptors, a stranger opens
   760 connections and sends `DROP x` on each. An official then gets `ERR full`. It needn't be
   hostile: 528 scoreboards ask about the hawks, a new sheet renames that team, they stay connected
   after `GONE`, and 200 more ask about the new name. Should some room be kept for signing in?
4. **After a restart, an unrelated `UNDO` can unsettle a team.** Send `LEAGUE spots=1 win=2`, with
   teams a, b and c on 10 points, x and y on 0, `GAME g1 b c` and `GAME g2 x y`. Team a is
   `eliminated by=search`. Send `FINAL g2 1 0`, restart, and `UNDO g2 1 0`. Team a is told
   `searching`, and then `eliminated` again, though g2 can't matter to it. Without the restart it's
   told nothing. Is that close enough to "keep the answers that are still good"?
5. **Large leagues with `head_to_head` are often `undecided` late in the season.** Of the 590
   seasons, 21 had such a team. All of those had that tiebreak, 20 had 32 teams, and one had 16. One
   had just 16 games left, under `win=2 ot_loss=1`. Calls said `searching` for up to 26 s first,
   with two servers sharing four cores. Is that good enough for the leagues that will use it?
