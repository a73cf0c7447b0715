// The calls that one connection has open. A call is told its team's verdict when it's opened, and
// again whenever that changes.
import ./call_line { tells, verdict_words }
import ./places { Place, Places }
import ./points { Outcome }
import ./rejection { Rejection }
import ./season { Finals, Season }
import ./state { Snapshot }
import ./verdict { Verdict, is_true, is_unspoiled }

// The last thing that a call was told. Its line left out the games that had `finals` by then.
pub data Told { edition: Int, verdict: Verdict, finals: Finals }

// Whether the line's results, if it had any, named every game that's now left. They don't once a
// score from before that line has been taken back.
pub fn Told.lists_games_left(self, season: Season) -> Bool {
  if @verdict is :eliminated(_) | :searching(none) | :undecided(none) { return true }
  @finals.size == season.finals.size
    and every game, final in season.finals { final is not none or @finals[game] is none }
}

pub type Calls { pub readonly by_team: Map<Text, Told> = Map(), place: Place? = none }
  // **Places.** A connection holds one place while it has any calls, and none otherwise.
  claim (@place is none) == @by_team.is_empty()

// Whether the call was last told its team's verdict on this board, apart from the games that have
// been played since.
pub spec fn Calls.is_up_to_date(self, snapshot: Snapshot, name: Str) -> Bool {
  told = @by_team.get(name) else return false
  team = snapshot.board.season.league.find_team(name) else return false
  told.edition == snapshot.edition
    and told.verdict.agrees_with(verdict.of(snapshot.board, team), snapshot.board.season)
    and told.lists_games_left(snapshot.board.season)
}

// Whether the line gives the team a true verdict, and that's the one that the call remembers.
pub spec fn Calls.has_told(self, line: Str, snapshot: Snapshot, name: Str) -> Bool {
  season = snapshot.board.season
  told = @by_team.get(name) else return false
  team = season.league.find_team(name) else return false
  tells(line, season, team, told.verdict)
    and is_true(season, team, told.verdict)
    and told.finals == season.finals
}

pub spec fn Calls.differs_only_at(self, earlier: Calls, name: Str) -> Bool {
  every other: Text {
    other == name or @by_team.get(other) == earlier.by_team.get(other)
  }
}

pub fn Calls.new() -> Calls { Calls {} }

pub fn Calls.teams(self) -> List<Text> { @by_team.keys() }

pub fn Calls.is_empty(self) -> Bool { @by_team.is_empty() }

// Whether some call has been promised another line.
pub fn Calls.is_any_searching(self) -> Bool {
  @by_team.any((_, told) => told.verdict is :searching(_))
}

// Returns the line to send.
pub fn Calls.open(edit self, snapshot: Snapshot, name: Str) -> Text fails Rejection {
  // A call for one of the league's teams is only refused if it needs a place, and none is free.
  claim if not snapshot.board.season.league.teams.any(team => team.name == name) {
    fails :unknown_team
  } else if (old self).is_empty() and Places.reserve returned none {
    fails :full
  } else {
    succeeds
  }

  claim if succeeds {
    @has_told(result, snapshot, name) and @is_up_to_date(snapshot, name)
  }

  claim if succeeds { @differs_only_at(old self, name) } else { identical(self, old self) }

  team = snapshot.board.season.league.find_team(name) else fail Rejection.unknown_team
  if @place is none { @place = Places.reserve() else fail Rejection.full }
  tell(edit @by_team, snapshot, name, team, verdict.of(snapshot.board, team))
}

pub fn Calls.close(edit self, name: Str) {
  claim not @by_team.has(name) and @differs_only_at(old self, name)

  @by_team.retain((team, _) => team != name)
  if @by_team.is_empty() { @place = none }
}

// Returns a line to send, unless an open call already knows all that there is to know.
pub fn Calls.news(edit self, snapshot: Snapshot, name: Str) -> Text? {
  spec now = snapshot.board.season
  spec found = now.league.find_team(name)

  // **Silence.** A call is told nothing just when it's up to date. What it was last told is then
  // still true: without the games that have been played, it's a true verdict word for word.
  claim (result is none) == (old self).is_up_to_date(snapshot, name)
  claim if result is none {
    identical(self, old self)
      and found is some(team)
      and @by_team.get(name) is some(told)
      and is_true(now, team, verdict.of(snapshot.board, team))
      and verdict_words(now, told.verdict) == verdict_words(now, verdict.of(snapshot.board, team))
  }

  // So it's never left with results that lack a game which is still to play.
  claim if result is none and @by_team.get(name) is some(told) {
    told.verdict is :eliminated(_) | :searching(none) | :undecided(none)
      or every game, final in now.finals { final is not none or told.finals[game] is none }
  }

  // **News.** Otherwise it's told a true verdict, or closed if its team has gone.
  claim if result is some(line) {
    if found is none {
      line == "GONE {name}" and not @by_team.has(name)
    } else {
      @has_told(line, snapshot, name) and @is_up_to_date(snapshot, name)
    }
  }

  claim @differs_only_at(old self, name)

  season = snapshot.board.season
  team = season.league.find_team(name) else {
    @close(name)
    return "GONE {name}"
  }

  told = @by_team.get(name) else panic("the call is open")
  current = verdict.of(snapshot.board, team)
  if told.edition == snapshot.edition
      and told.verdict.agrees_with(current, season)
      and told.lists_games_left(season) {
    return none
  }

  tell(edit @by_team, snapshot, name, team, current)
}

fn tell(
  edit by_team: Map<Text, Told>,
  snapshot: Snapshot,
  name: Str,
  team: Size,
  current: Verdict,
) -> Text {
  season = snapshot.board.season
  by_team[name] = Told { edition: snapshot.edition, verdict: current, finals: season.finals }
  call_line.write(season, team, current)
}

// **No needless news.** A call stays up to date, and so is told nothing, over a score that doesn't
// spoil the settled verdict that it was last told.
pub proof fn a_harmless_score_is_no_news(
  calls: Calls,
  name: Str,
  before: Snapshot,
  after: Snapshot,
) {
  require calls.is_up_to_date(before, name)
  require after.edition == before.edition, after.board.keeps_answers_of(before.board)

  claim if calls.by_team.get(name) is some(told)
      and after.board.season.league.find_team(name) is some(team)
      and is_unspoiled(after.board.season, team, told.verdict) {
    calls.is_up_to_date(after, name)
  }

  if calls.by_team.get(name) is some(told)
      and after.board.season.league.find_team(name) is some(team)
      and is_unspoiled(after.board.season, team, told.verdict) {
    verdict.an_unspoiled_verdict_stays(before.board, after.board, team, told.verdict)
  }
}
