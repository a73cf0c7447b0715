// The calls that one connection has open. A call is told its team's verdict when it's opened, and
// again whenever that changes.
import ./call_line
import ./rejection { Rejection }
import ./state { Snapshot }
import ./verdict { Verdict }

// The last thing that a call was told.
data Told { edition: Int, verdict: Verdict }

pub type Calls { by_team: Map<Text, Told> = Map() }

pub fn Calls.new() -> Calls { Calls {} }

pub fn Calls.teams(self) -> List<Text> { @by_team.keys() }

pub fn Calls.is_empty(self) -> Bool { @by_team.is_empty() }

// Returns the line to send.
pub fn Calls.open(edit self, snapshot: Snapshot, name: Str) -> Text fails Rejection {
  team = snapshot.board.season.league.find_team(name) else fail Rejection.unknown_team
  @tell(snapshot, name, team, verdict.of(snapshot.board, team))
}

pub fn Calls.close(edit self, name: Str) { @by_team.retain((team, _) => team != name) }

// Returns a line to send, unless an open call already knows all that there is to know.
pub fn Calls.news(edit self, snapshot: Snapshot, name: Str) -> Text? {
  season = snapshot.board.season
  team = season.league.find_team(name) else {
    @close(name)
    return "GONE {name}"
  }

  told = @by_team.get(name) else panic("the call is open")
  current = verdict.of(snapshot.board, team)
  if told.edition == snapshot.edition and told.verdict.with_finals(season) == current {
    return none
  }

  @tell(snapshot, name, team, current)
}

fn Calls.tell(edit self, snapshot: Snapshot, name: Str, team: Size, current: Verdict) -> Text {
  @by_team[name] = Told { edition: snapshot.edition, verdict: current }
  call_line.write(snapshot.board.season, team, current)
}
