// A scoreboard that reads CALL lines as README.md describes them, and judges them by the plain
// model.
import ./model
import ./points { Outcome }
import ./questions { Goal, Question }
import ./season { Season }

// The last line that each team was told. Teams are named t0, t1 and so on.
pub type Scoreboard { lines: Map<Size, Text> = Map() }

pub fn Scoreboard.new() -> Scoreboard { Scoreboard {} }

// Takes in the lines that a season brought, and checks all that the scoreboard then shows.
pub fn Scoreboard.hear(edit self, season: Season, text: Str) {
  for line in text.lines() {
    if @lines.get(team_of(line)) is some(told) {
      expect not still_works(season, team_of(line), told)
    }
  }

  @show(season, text)
}

// The same for the lines that an UNDO brought. A team that was alive is never told anything else.
pub fn Scoreboard.hear_undo(edit self, season: Season, text: Str) {
  for line in text.lines() {
    if @lines[team_of(line)].words().get(2) == "alive" { expect line.words().get(2) == "alive" }
  }

  @show(season, text)
}

// Takes in lines that scores may have overtaken, and checks only what the scoreboard ends up with.
pub fn Scoreboard.hear_all(edit self, season: Season, lines: [Text]) {
  for line in lines { @lines[team_of(line)] = line }

  @check(season)
}

fn team_of(line: Str) -> Size {
  words = line.words().list()
  expect words[0] == "CALL"
  Size(words[1].trim_prefix("t").to_int() else panic("no such team: {line}"))
}

fn Scoreboard.show(edit self, season: Season, text: Str) {
  for line in text.lines() {
    for (_, pairs) in examples(line) { expect pairs.map(pair => pair.0) == games_left(season) }

    @lines[team_of(line)] = line
  }

  @check(season)
}

fn Scoreboard.check(self, season: Season) {
  expect @lines.size == season.league.teams.size
  reachable = model.reachable(season)
  for team, line in @lines {
    expect still_works(season, team, line)
    expect (line.words().get(2), examples(line).map(example => example.0))
      == right_verdict(reachable, team)
  }
}

// Returns the verdict's word, and the examples that have to come with it.
fn right_verdict(reachable: Set<Question>, team: Size) -> (Str?, List<Goal>) {
  if not reachable.has(Question { team, goal: :miss }) { return ("clinched", [:through]) }
  if reachable.has(Question { team, goal: :through }) { return ("alive", [:through, :miss]) }
  if reachable.has(Question { team, goal: :level }) { return ("tiebreak", [:level]) }
  ("eliminated", [])
}

// Whether each of the line's examples reaches its goal, with the real outcomes put in.
pub fn still_works(season: Season, team: Size, line: Str) -> Bool {
  examples(line).all(((goal, pairs)) => {
    listed = Map.of_pairs(pairs)
    results = List.filled_by(season.finals.size, at => {
      season.finals[at]
        else listed.get(season.league.games[at].name)
        else panic("a game is missing: {line}")
    })

    model.shows(season, Question { team, goal }, results)
  })
}

fn examples(line: Str) -> List<(Goal, List<(Text, Outcome)>)> {
  line.words().filter_map(word => {
    (label, listing) = word.cut('=')
    goal = try Goal.from_name(label)
    pairs = (try listing).split(',').filter(pair => not pair.is_empty())
    (goal, pairs.map(pair => read_pair(pair)))
  })
}

fn read_pair(pair: Str) -> (Text, Outcome) {
  (game, word) = pair.cut(':')
  (game, Outcome.from_name(word else "") else panic("not a result: {pair}"))
}

fn games_left(season: Season) -> List<Text> {
  List
    .filled_by(season.finals.size, at => at)
    .filter(at => season.finals[at] is none)
    .map(at => "{season.league.games[at].name}")
}
