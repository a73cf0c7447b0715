# Reviews

## 2027-01-08, at b2f694b (after UNDO)
**No bug found.** Everything below was tried on the built server.

- **Answers.** About 25,000 random leagues of 2 to 12 teams, with odd points systems and tiebreaks,
  went through scores, `UNDO`s and restarts. `SHOW`, `TABLE` and every example agreed with a
  separate model. So did the verdicts, in leagues of up to 7 teams with at most 5 games left, where
  every ending was played out. No search panicked.
- **Size.** About 590 seasons of 4 to 32 teams, two of 64 teams and 4,000 games, and the largest
  sheet, which was shown, sent back and restarted. In those two seasons no `FINAL` took over 25 ms.
  Clients that never read, or flooded `SHOW` and `TABLE`, didn't hold up an official.
- **Input.** Odd numbers, names and settings, tabs, CR LF, bad UTF-8, long lines, requests that were
  cut off, strangers, wrong tokens, and the limits of 30 seconds and five minutes.
- **Saved data.** 40 kills while four officials sent 87,000 scores and `UNDO`s lost nothing that had
  got `OK`. Nor did a write that failed, a second server on the same folder, or data from the builds
  before versions and before `UNDO`. With a file cut short, changed or removed, the server either
  had all of the data or refused to start.

### For the owner to decide
README.md or NOTES.md allows each of these, but they could hurt a user. The worst is first. "The
league" is README.md's first.

1. **A sheet without a version wipes scores, with no warning.** Send the league, `FINAL g2 3 2`, and
   the league again. Each gets `OK`, and the bears are back on 30 points. An official who reloads
   the original file would do this, and `UNDO` can't bring the scores back. Should starting a new
   season have to be asked for?
2. **A late repeat reverses a correction.** After `FINAL g2 3 2 OT` and its `UNDO`, that `FINAL`
   again gets `OK`, and the right score, `FINAL g2 2 3 OT`, then gets `already_final`. Likewise,
   after `FINAL g2 3 2`, `UNDO g2 3 2` and the real `FINAL g2 5 0`, a repeat of the `UNDO` gets `OK`
   and takes back the real score. Clients are told to send again after `ERR down`. Should a request
   be able to name a version, as a sheet can?
3. **Connections without calls can keep officials out.** With 1,024 descriptors, a stranger opens
   760 connections and sends `DROP x` on each. An official then gets `ERR full`. It needn't be
   hostile: 528 scoreboards ask about the hawks, a new sheet renames that team, they stay connected
   after `GONE`, and 200 more ask about the new name. Should some room be kept for signing in?
4. **After a restart, an unrelated `UNDO` can unsettle a team.** Send `LEAGUE spots=1 win=2`, with
   teams a, b and c on 10 points, x and y on 0, `GAME g1 b c` and `GAME g2 x y`. Team a is
   `eliminated by=search`. Send `FINAL g2 1 0`, restart, and `UNDO g2 1 0`. Team a is told
   `searching`, and then `eliminated` again, though g2 can't matter to it. Without the restart it's
   told nothing. Is that close enough to "keep the answers that are still good"?
5. **Large leagues with `head_to_head` are often `undecided` late in the season.** Of the 590
   seasons, 21 had such a team. All of those had that tiebreak, 20 had 32 teams, and one had 16. One
   had just 16 games left, under `win=2 ot_loss=1`. Calls said `searching` for up to 26 s first,
   with two servers sharing four cores. Is that good enough for the leagues that will use it?

## 2027-01-08, at a0035e0 (where the first review didn't look)
**No bug found.** The code is the same as above, and everything was tried on the built server.

- **Crowded tables.** About 4,000 short seasons of 10 to 20 teams took 157,000 scores and `UNDO`s in
  bursts, with calls open and searches cut off at 20 ms. With up to 9 games left, 170,000 settled
  verdicts agreed with playing out every ending. A sample of 20,000 examples did what they said, and
  no call was left `searching`.
- **Other schedules.** About 108,000 leagues had few teams and many games, few games and many teams,
  groups that never meet, or games that can't matter. These were only checked for `undecided` and
  for calls that never settle. See 6 and 7.
- **While busy.** Scores, `UNDO`s, 300 new sheets in a row and SIGTERM during long searches, on four
  cores and on one. Abandoned searches stopped. Deep searches of 64 teams and 4,000 games fitted in
  a 256 MB limit. With 500 scoreboards each asking about all 64 teams, no score took over 0.5 s.
- **Saved data.** A folder reached through a link, a copy made while the server ran, and a folder
  that was removed, moved or overwritten in use. A restored copy refused a sheet from the original.
- **Input.** Teams and games named `END`, `OT` and `HTTP`, tokens that look like HTTP, a sheet inside
  a sheet, a push in the middle of a request, and odd values of `TOKENS` and `--search-time`.

### For the owner to decide
The five above are still open. None of these gives a verdict that's false for the sheet in force.

6. **Even an easy question can be `undecided` in a crowded table.** Send
   `LEAGUE spots=6 win=2 ot_loss=1 tiebreak=wins,head_to_head` with teams t0 to t17, whose figures
   are `0 0 0`, `0 0 0`, `4 2 2`, `3 1 1`, `2 1 1`, `1 0 0`, `2 1 1`, `1 0 0`, `4 2 1`, `2 1 1`,
   `2 1 0`, `2 1 1`, `4 2 1`, `2 1 0`, `0 0 0`, `2 1 1`, `2 1 1` and `1 0 0`. The 12 games, home team
   first, are 0-17, 1-16, 2-15, 3-14, 4-13, 5-12, 6-11, 7-10, 8-9, 0-16, 17-15 and 1-14. After 10 s,
   t0, t1, t10 and t14 are `undecided`. Yet one ending in 16 puts t0 in outright, and a plain program
   played out all 16,777,216 in under 4 s. So 5 isn't only about large leagues or close calls. Should
   a team that has so many ways in always be told `alive`?
7. **So can a league of six teams with no tiebreaks.** Send `LEAGUE spots=1 win=3 tie=1`, with t0 to
   t5 on 51, 27, 83, 75, 94 and 70 points. Each pair has five games left, except that 0-1, 2-5, 3-4
   and 4-5 have four. Team t1 is `undecided` after 5 s. It's really `tiebreak`, which a short script
   showed in 0.2 s. This was rare, and README.md does warn that such systems are harder.
8. **Adding a tiebreak in mid-season forgets who won, with no warning.** Send `LEAGUE spots=1 win=2`,
   `TEAM a 0`, `TEAM b 2`, `GAME g1 a b`, `END` and `FINAL g1 3 2`. Add `tiebreak=head_to_head` to
   `SHOW`'s sheet, and send it back. It gets `OK`, and a is told `tiebreak`. With that setting from
   the start, a has `clinched`. The server had the score, but without a tiebreak `SHOW` gives no
   records, and those that are left out count as 0. Should README.md warn of that?
9. **Scores that are sent behind a refused sheet go to the old league.** With the league in place,
   send it again with `GAME g1 bears wolfs` for its g1, and `FINAL g1 3 2` without waiting, as a
   piped file would. The sheet gets `ERR unknown_team line=6`. The score gets `OK`, and gives the
   otters 2 points for the old g1. Should a refused sheet end the connection?
10. **A client that closes its sending side never hears a search's answer.** Send the sheet in 4 and
    `ASK a` together, and then shut down writing, as a one-line script might. It gets
    `CALL a searching` and a hang-up, though README.md says that another line will follow. Should it
    be served until its calls have settled?
11. **Restoring a backup under a running server can lose a confirmed score.** Send the league and
    `FINAL g2 3 2`. At once, move the data folder aside, put a copy in its place, and send
    `FINAL g1 3 2`. That gets `OK`, but the otters are on 20 after a restart. When the server had
    been quiet for 2 s first, the score got `ERR down`, as it should. Copying older files over the
    live ones just after a score also let `OK`s through, and the server then refused to start. This
    is how Stet's store behaves. Should README.md say to stop the server before a restore?
