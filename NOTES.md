# Notes

## Open questions
None.

## Rules that must always hold
1. When we're told that we can qualify, we're given a result for every remaining game, and those
   results really put us through.
2. Nobody is told that they're eliminated while some results would save them, or that they've
   clinched while some results would leave them out. That counts the results' effect on tiebreaks. A
   search that runs out of time answers undecided.
3. Verdicts, examples and `TABLE` use one ranking, and a tiebreak never lifts a team over one with
   more points.
4. Points are counted exactly, by the league's own system, and each game counts once in every
   record. After an `UNDO`, they're what they'd be if that score had never been sent. Restarting, or
   sending `SHOW`'s sheet back unedited, loses no record and changes no ranking.
5. A scoreboard is never left showing an answer that a score or an `UNDO` has made false. Either one
   restarts only the questions whose evidence it spoils, and those that are undecided, though it may
   put a search off for a more pressing one. An `UNDO` spoils no example, so a team that's alive
   stays alive.
6. Only the league's officials can change the standings. A confirmed score is never lost unseen, and
   a confirmed `UNDO` survives a crash. An `UNDO` takes back only the outcome that it names, and
   keeps every other game's score.
7. A league is only ever replaced by a sheet that has its current version, and nothing that's sent
   behind a refused sheet changes the standings.
8. However many calls scoreboards open, they leave room for an official to connect.

## Other rules
### Leagues and sheets
- A server holds one league, which has one table, with no divisions or wild cards. The teams that
  rank highest make the playoffs.
- A level score is a tie, with or without `OT`.
- A league with any tiebreak keeps all three records, including those that it doesn't rank by.
- A count is written in digits alone, so `5.0` is `bad_points`. `MET` points are written as a team's
  are, and may be negative. Neither is checked against the team's points.
- If games could take a count out of range, the error gives the team's line. For a pair's points it
  gives their `MET` line, or if they have none, the line of the team whose points those are.
- A mistake in a sheet is reported before `stale`. A version is any number of digits, and leading
  zeros don't matter.
- Versions aren't consecutive, and never go back, even after a crash. They keep up with the clock's
  milliseconds, so that a new server or a restored backup doesn't repeat those on old sheets. A
  league that was saved without one is at 0.

### Searches
- A team's questions are searched one at a time, whether or not a call is open for it.
- A running search goes on through a score or an `UNDO`, and its answer is checked against the new
  scores. It's stopped if the verdict is now waiting for another question or for none, or if a score
  that it began with is taken back. It starts over when it's next needed.
- With tiebreaks, a question is searched on points first, and then on tiebreaks if it's still open.
  Each gets the whole search time. Searches on tiebreaks leave a core free if there are several, and
  while one runs or waits, each new score has its question tried on points again.
- Random endings are tried once a question has been open for 0.2 s, one question at a time, and have
  a search time of their own. A question isn't `undecided` until they've been tried.
- When endings are counted, a game has four outcomes, or five with `tie`, even if overtime makes no
  difference in that league.
- After an `UNDO`, an example keeps the outcome that was taken back as its result for that game. A
  call whose last line had another outcome there is told again.
- Answers aren't saved, so the examples may differ after a restart.

### Connections
- The three quarters of connections that may have open calls is rounded down. Each counts once, even
  an official's, until its last call is dropped or gone, or it ends.
- An `ASK` only gets `full` if nothing else is wrong with it. No open call is closed to make room.
- A client that closes its sending side partway through a request is hung up on at once. One that
  closes between requests may keep its place until its searches end, even if it has really left.
