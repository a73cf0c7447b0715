# Notes

## Open questions
None.

## Rules that must always hold
1. When we're told that we can qualify, we're given a result for every remaining game, and those
   results really put us through.
2. Nobody is told that they're eliminated while some results would save them, or that they've
   clinched while some results would leave them out. That counts the results' effect on tiebreaks.
3. A search that runs out of time answers undecided. It never eliminates anyone.
4. Points are counted exactly, by the league's own system, and each game counts once in every
   record. Restarting, or sending `SHOW`'s sheet back unedited, loses no record and changes no
   ranking.
5. A new final score restarts only the questions whose evidence it spoils, and those that are
   undecided, which have no evidence to keep. A team's questions are searched one at a time, so a
   score may also put one off for a more pressing question. The scoreboard is never left showing an
   answer that the score has made false. The same goes for a score that's taken back, which spoils
   no example, so a team that's alive stays alive.
6. Only the league's officials can change the standings, and a confirmed score is never lost unseen.
   A league is only ever replaced by a sheet that has its current version. An `UNDO` only takes back
   the outcome it names.
7. However many calls scoreboards open, they leave room for an official to connect.
8. Verdicts, examples and `TABLE` use one ranking, and a tiebreak never lifts a team over one with
   more points.
9. After an `UNDO`, every team's points and records are exactly what they'd be if that score had
   never been sent, and every other game's score is kept. An `UNDO` that got `OK` survives a crash.
10. Nothing that's sent behind a refused sheet changes the standings.

## Other rules
- There's one table, with no divisions or wild cards, and a server holds one league. The teams that
  rank highest make the playoffs.
- Nothing is assumed beyond the league's own tiebreaks. A team is only through if it's in however
  those that are still level are split, and only eliminated if it's out however they are.
- A league with any tiebreak keeps all three records, including those that it doesn't rank by.
- A count is written in digits alone, so `5.0` is `bad_points`. `MET` points are written as a team's
  are, and may be negative. Neither is checked against the team's points.
- If games could take a count out of range, the error gives the team's line. For a pair's points it
  gives their `MET` line, or if they have none, the line of the team whose points those are.
- Only a sheet with a `tiebreak` setting has room for `MET` lines before it's `too_long`.
- A score is kept as its outcome, not its goals. Sending 4 1 after 3 2 is the same score again.
- A level score is a tie, with or without `OT`.
- The version goes up when a game gets its score, when a score is taken back and when a league is
  accepted, and at no other time. It never returns to an earlier value, even after a crash. So a
  sheet from before a `FINAL` and its `UNDO` is stale, though the standings are the same again.
- Versions aren't consecutive. They keep up with the clock's milliseconds, so that a new server or a
  restored backup doesn't repeat those on old sheets. A league that was saved without one is at 0.
- A mistake in a sheet is reported before `stale`. A version is any number of digits, and leading
  zeros don't matter. Anything else is `bad_request`.
- Every official may change everything, and anyone who can connect may read everything.
- A search that's running when a score arrives runs on, unless the verdict is now waiting for
  another question or for none. Its answer is then checked against the new score. One that's put off
  starts over later.
- A goal that was shown to be impossible rests on all the scores that were in at that time. Taking
  back one of those has the question asked again, so a team that was `clinched`, `tiebreak` or
  `eliminated` may be `searching` for a while. Taking back a later score leaves the answer alone.
- An `UNDO` starts a running search over if that search began with the score in. Otherwise it does
  to searches what a score does, and it too has every `undecided` question tried again.
- After an `UNDO`, an example keeps the outcome that was taken back as its result for that game. A
  call is told again if its last line gave results that lack the game, or have another outcome.
- With tiebreaks, a question is searched on points first, and then on tiebreaks if it's still open.
  Each gets the whole search time. Searches on tiebreaks leave a core free if there are several, and
  while one runs or waits, each new score has its question tried on points again.
- When endings are counted, a game has four outcomes, or five with `tie`, even if overtime makes no
  difference in that league.
- Random endings are tried once a question has been open for 0.2 s, one question at a time, and have
  a search time of their own. A question isn't `undecided` until they've been tried.
- Questions are worked on whether or not a call is open for them.
- Answers aren't saved. After a restart they're worked out again, and the examples may differ.
- Connections with open calls may take three quarters, rounded down, of those that the server can
  hold. Each counts once, even an official's, until its last call is dropped or gone, or it ends.
- An `ASK` only gets `full` if nothing else is wrong with it. No open call is closed to make room.
- A client that closes its sending side partway through a request is hung up on at once. One that
  closes between requests may keep its place until its searches end, even if it has really left.
- A connection with no open calls is closed after five idle minutes, counted from its last request,
  blank line or `GONE`. A request, including a whole league and its blank lines, has 30 seconds to
  arrive.
- A line of over 256 bytes is `too_long`, even if it's blank.
