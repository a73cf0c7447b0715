# Notes

## Open questions
- **Will officials ever share a public Internet address with the scoreboards?** We assume not, since
  the network is a trusted one. Once three quarters of the connections are taken, Stet's listener
  turns away an Internet address that holds half of them, so an official there would get `ERR full`.
  Local and private addresses have no such limit.

## Rules that must always hold
1. When we're told that we can qualify, we're given a result for every remaining game, and those
   results really put us through.
2. Nobody is told that they're eliminated while some results would save them, or that they've
   clinched while some results would leave them out.
3. A search that runs out of time answers undecided. It never eliminates anyone.
4. Points are counted exactly, by the league's own system, and no game is counted twice.
5. A new final score restarts only the questions whose evidence it spoils, and those that are
   undecided, which have no evidence to keep. A team has one search at a time, so a score may also
   put one off for a more pressing question. The scoreboard is never left showing an answer that the
   score has made false.
6. Only the league's officials can change the standings, and a confirmed score is never lost unseen.
   A sheet with a version only replaces the very standings that `SHOW` gave with that version, and
   only a sheet without one replaces anything else.
7. However many calls scoreboards open, they leave room for an official to connect.

## Other rules
- There's one table, with no divisions or wild cards, and a server holds one league. The teams with
  the most points make the playoffs.
- No tiebreak is assumed. A team is only through if it's in whoever wins the tiebreaks, and only
  eliminated if it's out whoever wins them.
- A score is kept as its outcome, not its goals. Sending 4 1 after 3 2 is the same score again.
- A level score is a tie, with or without `OT`.
- The version goes up when a game gets its score and when a league is accepted, and at no other
  time. It never returns to an earlier value, even after a crash.
- Versions aren't consecutive. They keep up with the clock's milliseconds, so that a new server or a
  restored backup doesn't repeat those on old sheets. A league that was saved without one is at 0.
- A mistake in a sheet is reported before `stale`. A version is any number of digits, and leading
  zeros don't matter. Anything else is `bad_request`.
- Every official may change everything, and anyone who can connect may read everything.
- A search that's running when a score arrives runs on, unless the verdict is now waiting for another
  question or for none. Its answer is then checked against the new score. One that's put off starts
  over later.
- Questions are worked on whether or not a call is open for them.
- Answers aren't saved. After a restart they're worked out again, and the examples may differ.
- Connections with open calls may take three quarters, rounded down, of those that the server can
  hold. Each counts once, even an official's, until its last call is dropped or gone, or it ends.
- An `ASK` only gets `full` if nothing else is wrong with it. No open call is closed to make room.
- A connection with no open calls is closed after five idle minutes, counted from its last request or
  its last `GONE`. A request, including a whole league, has 30 seconds to arrive.
