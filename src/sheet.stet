// A league as text. A sheet is a LEAGUE line, and then a line for each team and for each game. A
// league with tiebreaks may also have one for each pair of teams.
import ./league { Count, Game, League, Meeting, Name, Stat, Team, Tiebreak, max_games, max_teams }
import ./points { Award, Points, Scoring }
import ./ranges { Fault }
import ./records
import ./rejection { Rejection }
import ./season { Season }

const heading_number = 1
const max_pairs = max_teams * (max_teams - 1) / 2

// How many lines may come between this heading and END. It goes by the heading's words, even if
// there's a mistake among them, since a sheet is read in full before it's refused.
pub fn max_lines(heading: Str) -> Int {
  has_tiebreaks = heading.words().any(word => read_setting(word) is some((:tiebreak, _)))
  largest = max_teams + max_games + if has_tiebreaks { max_pairs } else { 0 }

  // With a line to spare, a sheet that has one team or game too many is told so, and not
  // `too_long`.
  largest + 1
}

// A blank line is skipped, whether it's in a sheet or between requests.
pub fn is_blank(line: [u8]) -> Bool { line.all(byte => byte is ' ' | '\t' | '\r') }

// Lines count from 1, including blank ones.
pub data BadLine { number: Int, reason: Rejection }

// `version` is that of the standings that the sheet was made from. It's kept as it was written,
// since a number that's too large for an Int is still a version, though never the current one.
pub data Sheet { league: League, version: Text? = none }

// The sheet doesn't have the current version.
pub data Stale {}

pub fn parse(heading: Str, lines: [Text]) -> Sheet fails BadLine {
  // **Sheets.** No team, pair or game is listed twice, and only blank lines are left out.
  claim if succeeds {
    result.league.has_distinct_names() and result.league.has_distinct_pairs()
  }

  claim if succeeds {
    result.league.teams.size + result.league.meetings.size + result.league.games.size
      == lines.count(line => not is_blank(line))
  }

  claim if succeeds { keeps_version(heading, result.version) }

  Heading { scoring, spots, tiebreaks, version } = parse_heading(heading) catch reason {
    fail BadLine { number: heading_number, reason }
  }

  body = parse_body(lines, has_tiebreaks: not tiebreaks.is_empty())
  if not 1 <= spots <= body.teams.size {
    fail BadLine { number: heading_number, reason: :bad_spots }
  }

  league = League {
    scoring,
    spots,
    tiebreaks,
    teams: body.teams,
    meetings: body.meetings,
    games: body.games,
  }

  if ranges.faults(league).map(fault => body.line_of(fault)).min() is some(number) {
    fail BadLine { number, reason: :bad_points }
  }

  Sheet { league, version }
}

// ## The heading

type Setting = spots | win | loss | ot_win | ot_loss | tie | tiebreak | version

// `spots` can't be checked until the teams have been counted.
data Heading { scoring: Scoring, spots: Int, tiebreaks: List<Tiebreak>, version: Text? }

// Whether any version that the heading gives is this one. If it were dropped, a current sheet would
// be refused.
spec fn keeps_version(heading: Str, version: Text?) -> Bool {
  every at, word in heading.word_list() { at == 0 or agrees_on_version(word, version) }
}

spec fn agrees_on_version(word: [u8], version: Text?) -> Bool {
  if word.starts_with("version=") { version is some(kept) and kept.bytes == word[8..] }
}

fn parse_heading(heading: Str) -> Heading {
  claim if succeeds { keeps_version(heading, result.version) }

  var settings = Map<Setting, Text>()
  words = heading.words().list()[1..]
  for at, word in words {
    invariant every done in 0..at { agrees_on_version(words[done].bytes, settings.get(:version)) }

    (setting, value) = read_setting(word) else fail Rejection.bad_request
    if settings.has(setting) { fail Rejection.duplicate }
    settings[setting] = value
  }

  spots = settings.get(:spots) else fail Rejection.bad_request
  version = settings.get(:version)
  if version is some(word) and not is_digits(word) { fail Rejection.bad_request }
  tiebreaks = if settings.get(:tiebreak) is some(names) { parse_tiebreaks(names) } else { [] }
  Heading {
    scoring: parse_scoring(settings),
    spots: spots.parse_digits(10) else fail Rejection.bad_spots,
    tiebreaks,
    version,
  }
}

// Reads a word such as "win=2".
fn read_setting(word: Str) -> (Setting, Str)? {
  (key, value) = word.cut('=')
  (try Setting.from_name(key), try value)
}

fn parse_tiebreaks(names: Str) -> List<Tiebreak> {
  var tiebreaks = List<Tiebreak>()
  for name in names.split(',') {
    stat = Stat.from_name(name) else fail Rejection.bad_request
    tiebreak = Tiebreak.of(stat) else fail Rejection.bad_request
    if tiebreaks.has(tiebreak) { fail Rejection.duplicate }
    tiebreaks.push(tiebreak)
  }

  tiebreaks
}

fn is_digits(word: Str) -> Bool { not word.is_empty() and word.bytes.all(c => c.is_digit()) }

fn parse_scoring(settings: Map<Setting, Text>) -> Scoring {
  win = award_for(settings, :win) else fail Rejection.bad_request
  loss = award_for(settings, :loss) else 0
  overtime_win = award_for(settings, :ot_win) else win
  overtime_loss = award_for(settings, :ot_loss) else loss
  tie = award_for(settings, :tie)
  if not points.is_in_order(loss, overtime_loss, overtime_win, win, tie) {
    fail Rejection.bad_scoring
  }

  Scoring { win, loss, overtime_win, overtime_loss, tie }
}

// Returns none if the setting was left out.
fn award_for(settings: Map<Setting, Text>, setting: Setting) -> Award? {
  word = try settings.get(setting)
  award = Award.of(parse_hundredths(word)) else fail Rejection.bad_points
  award
}

// ## The lines after it

// What a TEAM or a MET line is about. A pair is in the league's order.
type Subject = team(Size) | pair((Size, Size))

// What the lines have given so far.
type Body {
  teams: List<Team> = [],
  meetings: List<Meeting> = [],
  games: List<Game> = [],
  game_names: Set<Text> = Set(),
  line_numbers: Map<Subject, Int> = Map(),
}
  claim @teams.all_distinct(team => team.name)
  claim @meetings.all_distinct(meeting => meeting.pair())
  claim every meeting in @meetings { @line_numbers.has(:pair(meeting.pair())) }
  claim @games.all_distinct(game => game.name)
  claim every game in @games { @game_names.has(game.name) }

spec fn Body.size(self) -> Int { @teams.size + @meetings.size + @games.size }

fn parse_body(lines: [Text], has_tiebreaks: Bool) -> Body fails BadLine {
  claim if succeeds { result.size() == lines.count(line => not is_blank(line)) }

  var body = Body {}
  for at, line in lines {
    if is_blank(line) { continue }
    number = heading_number + 1 + at
    body.add(line, number, has_tiebreaks) catch reason { fail BadLine { number, reason } }
  }

  body
}

fn Body.add(edit self, line: Str, number: Int, has_tiebreaks: Bool) fails Rejection {
  claim if succeeds { @size() == old @size() + 1 }

  match line.words().list() {
    ["TEAM", name, total] => @add_team(parse_team(@teams, name, total, "0", "0"), number)
    ["TEAM", name, total, wins, regulation_wins] if has_tiebreaks =>
      @add_team(parse_team(@teams, name, total, wins, regulation_wins), number)
    ["MET", first, second, to_first, to_second] if has_tiebreaks => {
      meeting = parse_meeting(@teams, first, second, to_first, to_second)
      if @line_numbers.put(:pair(meeting.pair()), number) is not none { fail Rejection.duplicate }
      @meetings.push(meeting)
    }
    ["GAME", name, home, away] => {
      if @games.size == max_games { fail Rejection.too_many_games }
      if not @game_names.add(name) { fail Rejection.duplicate }
      @games.push(parse_game(@teams, name, home, away))
    }
    else => fail Rejection.bad_request
  }
}

fn Body.add_team(edit self, take team: Team, number: Int) {
  proved require every earlier in @teams { earlier.name != team.name }

  @line_numbers[:team(@teams.size)] = number
  @teams.push(team)
}

// A pair's points are on its MET line. If it has none, the team's own line is blamed.
fn Body.line_of(self, fault: Fault) -> Int {
  if fault.opponent is some(opponent)
      and @line_numbers.get(:pair((min(fault.team, opponent), max(fault.team, opponent))))
        is some(number) {
    return number
  }

  @line_numbers[:team(fault.team)]
}

fn parse_team(earlier: [Team], word: Str, total: Str, won: Str, won_in_regulation: Str) -> Team {
  if earlier.size == max_teams { fail Rejection.too_many_teams }
  if earlier.any(team => team.name == word) { fail Rejection.duplicate }
  name = parse_name(word)
  (wins, regulation_wins) = (parse_count(won), parse_count(won_in_regulation))
  if regulation_wins > wins { fail Rejection.bad_points }
  Team { name, points: parse_points(total), wins, regulation_wins }
}

fn parse_meeting(teams: [Team], one: Str, other: Str, to_first: Str, to_second: Str) -> Meeting {
  (first, second) = parse_opponents(teams, one, other)
  Meeting { first, second, to_first: parse_points(to_first), to_second: parse_points(to_second) }
}

fn parse_game(teams: [Team], name: Str, home_name: Str, away_name: Str) -> Game {
  (home, away) = parse_opponents(teams, home_name, away_name)
  Game { name: parse_name(name), home, away }
}

fn parse_opponents(teams: [Team], one: Str, other: Str) -> (Size, Size) {
  first = teams.find_where(team => team.name == one) else fail Rejection.unknown_team
  second = teams.find_where(team => team.name == other) else fail Rejection.unknown_team
  if first == second { fail Rejection.same_team }
  (first, second)
}

fn parse_points(word: Str) -> Points {
  Points.of(parse_hundredths(word)) else fail Rejection.bad_points
}

fn parse_count(word: Str) -> Count {
  count = word.parse_digits(10) else fail Rejection.bad_points
  Count.of(count) else fail Rejection.bad_points
}

fn parse_name(word: Str) -> Name { Name.of(word) else fail Rejection.bad_name }

fn parse_hundredths(word: Str) -> Int {
  points.read_hundredths(word) else fail Rejection.bad_points
}

// ## Writing

// Writes the season as it stands: each team's record so far, and the games that are still to play.
pub fn write(season: Season, version: Int) -> Text {
  League { scoring, spots, teams, games, tiebreaks, meetings: _ } = season.league
  has_tiebreaks = not tiebreaks.is_empty()
  var sheet = "LEAGUE spots={spots} {write_scoring(scoring)}"
  if has_tiebreaks {
    sheet.add(" tiebreak={tiebreaks.map(tiebreak => tiebreak.name).join(",")}")
  }

  sheet.add(" version={version}\n")

  sheet.add(write_teams(season, if has_tiebreaks { [:wins, :regulation_wins] } else { [] }))
  if has_tiebreaks { sheet.add(write_meetings(season)) }

  for at, game in games {
    if season.finals[at] is none {
      sheet.add("GAME {game.name} {teams[game.home].name} {teams[game.away].name}\n")
    }
  }

  sheet + "END"
}

// Each line has the team's points, and then its figure for each of these counts.
fn write_teams(season: Season, counts: [Stat]) -> Text {
  columns = counts.map(stat => records.figures(season.league, season.finals, stat))
  var text = ""
  for team, total in season.standings() {
    text.add("TEAM {season.league.teams[team].name} {points.text(total)}")
    for column in columns { text.add(" {column[team]}") }
    text.add("\n")
  }

  text
}

fn write_meetings(season: Season) -> Text {
  teams = season.league.teams
  taken = records.taken_from_each(season.league, season.finals)
  var text = ""
  for first in 0..teams.size {
    for second in first + 1..teams.size {
      (to_first, to_second) = (taken[second][first], taken[first][second])
      if to_first == 0 and to_second == 0 { continue }
      text.add("MET {teams[first].name} {teams[second].name}")
      text.add(" {points.text(to_first)} {points.text(to_second)}\n")
    }
  }

  text
}

fn write_scoring(scoring: Scoring) -> Text {
  var text = "win={points.text(scoring.win)} loss={points.text(scoring.loss)}"
  text.add(" ot_win={points.text(scoring.overtime_win)}")
  text.add(" ot_loss={points.text(scoring.overtime_loss)}")
  if scoring.tie is some(tie) { text.add(" tie={points.text(tie)}") }
  text
}
