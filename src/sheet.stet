// A league as text. A sheet is a LEAGUE line, and then a line for each team and for each game. A
// league with tiebreaks may also have one for each pair of teams.
import ./league { Count, Game, League, Meeting, Name, Stat, Team, Tiebreak, max_games, max_teams }
import ./points { Award, Points, Scoring }
import ./records
import ./rejection { Rejection }
import ./season { Season }

const max_pairs = max_teams * (max_teams - 1) / 2

// How many lines may follow this heading.
pub fn max_lines(heading: Str) -> Int {
  has_tiebreaks = heading.words().any(word => word.starts_with("tiebreak="))
  1 + max_teams + max_games + if has_tiebreaks { max_pairs } else { 0 }
}

// A blank line is skipped, whether it's in a sheet or between requests.
pub fn is_blank(line: [u8]) -> Bool { line.all(byte => byte is ' ' | '\t' | '\r') }

// Lines count from 1, including blank ones.
pub data BadLine { number: Int, reason: Rejection }

// `version` is that of the standings that the sheet was made from. It's kept as it was written,
// since a number that's too large for an Int is still a version, though never the current one.
pub data Sheet { league: League, version: Text? = none }

// The sheet doesn't have the current version.
pub data Stale {}

type Setting = spots | win | loss | ot_win | ot_loss | tie | tiebreak | version

pub fn parse(heading: Str, lines: [Text]) -> Sheet fails BadLine {
  // **Sheets.** No team, pair or game is listed twice, and only blank lines are left out.
  claim if succeeds {
    result.league.has_distinct_names() and result.league.has_distinct_pairs()
  }

  claim if succeeds {
    result.league.teams.size + result.league.meetings.size + result.league.games.size
      == lines.count(line => not is_blank(line))
  }

  claim if succeeds { keeps_version(heading, result.version) }

  (scoring, spots, version, tiebreaks) = parse_heading(heading) catch reason {
    fail BadLine { number: 1, reason }
  }

  var teams = List<Team>(), games = List<Game>(), game_names = Set<Text>()
  var meetings = List<Meeting>(), team_lines = List<Int>(), pair_lines = Map<(Size, Size), Int>()
  for at, line in lines {
    invariant teams.all_distinct(team => team.name) and games.all_distinct(game => game.name)
    invariant every game in games { game_names.has(game.name) }
    invariant meetings.all_distinct(meeting => meeting.pair())
    invariant every meeting in meetings { pair_lines.has(meeting.pair()) }
    invariant teams.size + meetings.size + games.size
      == lines[..at].count(done => not is_blank(done))

    if is_blank(line) { continue }

    {
      match line.words().list() {
        ["TEAM", name, total] => {
          teams.push(parse_team(teams, name, total, "0", "0"))
          team_lines.push(at + 2)
        }
        ["TEAM", name, total, wins, regulation_wins] if not tiebreaks.is_empty() => {
          teams.push(parse_team(teams, name, total, wins, regulation_wins))
          team_lines.push(at + 2)
        }
        ["MET", first, second, to_first, to_second] if not tiebreaks.is_empty() => {
          meeting = parse_meeting(teams, first, second, to_first, to_second)
          if pair_lines.put(meeting.pair(), at + 2) is not none { fail Rejection.duplicate }
          meetings.push(meeting)
        }
        ["GAME", name, home, away] => {
          if games.size == max_games { fail Rejection.too_many_games }
          if not game_names.add(name) { fail Rejection.duplicate }
          games.push(parse_game(teams, name, home, away))
        }
        else => fail Rejection.bad_request
      }
    } catch reason {
      fail BadLine { number: at + 2, reason }
    }
  }

  if not 1 <= spots <= teams.size { fail BadLine { number: 1, reason: :bad_spots } }
  league = League { scoring, spots, teams, games, tiebreaks, meetings }
  if find_out_of_range(Season(league)) is some(team) {
    fail BadLine { number: team_lines[team], reason: :bad_points }
  }

  if find_record_out_of_range(Season(league), team_lines, pair_lines) is some(number) {
    fail BadLine { number, reason: :bad_points }
  }

  Sheet { league, version }
}

// Whether any version that the heading gives is this one. If it were dropped, a current sheet would
// be refused.
spec fn keeps_version(heading: Str, version: Text?) -> Bool {
  every at, word in heading.word_list() { at == 0 or agrees_on_version(word, version) }
}

spec fn agrees_on_version(word: [u8], version: Text?) -> Bool {
  if word.starts_with("version=") { version is some(kept) and kept.bytes == word[8..] }
}

// Finds a team that could finish with points that no sheet may give. Its standings could then be
// shown, but not sent back.
fn find_out_of_range(season: Season) -> Size? {
  scoring = season.league.scoring
  season.standings(unplayed: scoring.win).find_where(total => Points.of(total) is none)
    else season.standings(unplayed: scoring.loss).find_where(total => Points.of(total) is none)
}

// The same for wins and head-to-head points, which only a league with tiebreaks shows. Returns the
// first line that's at fault. Regulation wins need no test, since they never outnumber wins.
fn find_record_out_of_range(
  season: Season,
  team_lines: [Int],
  pair_lines: Map<(Size, Size), Int>,
) -> Int? {
  league = season.league
  if league.tiebreaks.is_empty() { return none }

  var faults = List<Int>()
  for team, wins in records.figures(league, season.finals, :wins, unplayed: 1) {
    if Count.of(wins) is none { faults.push(team_lines[team]) }
  }

  for unplayed in [league.scoring.win, league.scoring.loss] {
    for opponent, taken in records.taken_from_each(league, season.finals, unplayed) {
      for team, total in taken {
        if Points.of(total) is not none { continue }
        faults.push(
          pair_lines.get((min(team, opponent), max(team, opponent))) else team_lines[team]
        )
      }
    }
  }

  faults.min()
}

// Returns the points system, the number of playoff spots, any version, and the tiebreaks.
fn parse_heading(heading: Str) -> (Scoring, Int, Text?, List<Tiebreak>) {
  claim if succeeds { keeps_version(heading, result.2) }

  var settings = Map<Setting, Text>()
  words = heading.words().list()[1..]
  for at, word in words {
    invariant every done in 0..at { agrees_on_version(words[done].bytes, settings.get(:version)) }

    (key, some(value)) = word.cut('=') else fail Rejection.bad_request
    setting = Setting.from_name(key) else fail Rejection.bad_request
    if settings.has(setting) { fail Rejection.duplicate }
    settings[setting] = value
  }

  spots = settings.get(:spots) else fail Rejection.bad_request
  version = settings.get(:version)
  if version is some(word) and not is_digits(word) { fail Rejection.bad_request }
  tiebreaks = if settings.get(:tiebreak) is some(names) { parse_tiebreaks(names) } else { [] }
  (
    parse_scoring(settings),
    spots.parse_digits(10) else fail Rejection.bad_spots,
    version,
    tiebreaks,
  )
}

fn parse_tiebreaks(names: Str) -> List<Tiebreak> {
  var tiebreaks = List<Tiebreak>()
  for name in names.split(',') {
    stat = Stat.from_name(name) else fail Rejection.bad_request
    tiebreak = Tiebreak.of(stat) else fail Rejection.bad_request
    if tiebreaks.has(tiebreak) { fail Rejection.duplicate }
    tiebreaks.push(tiebreak)
  }

  tiebreaks
}

fn is_digits(word: Str) -> Bool { not word.is_empty() and word.bytes.all(c => c.is_digit()) }

fn parse_scoring(settings: Map<Setting, Text>) -> Scoring {
  win = award_for(settings, :win) else fail Rejection.bad_request
  loss = award_for(settings, :loss) else 0
  overtime_win = award_for(settings, :ot_win) else win
  overtime_loss = award_for(settings, :ot_loss) else loss
  tie = award_for(settings, :tie)
  if not points.is_in_order(loss, overtime_loss, overtime_win, win, tie) {
    fail Rejection.bad_scoring
  }

  Scoring { win, loss, overtime_win, overtime_loss, tie }
}

// Returns none if the setting was left out.
fn award_for(settings: Map<Setting, Text>, setting: Setting) -> Award? {
  word = try settings.get(setting)
  award = Award.of(parse_hundredths(word)) else fail Rejection.bad_points
  award
}

fn parse_team(earlier: [Team], word: Str, total: Str, won: Str, won_in_regulation: Str) -> Team {
  if earlier.size == max_teams { fail Rejection.too_many_teams }
  if earlier.any(team => team.name == word) { fail Rejection.duplicate }
  name = parse_name(word)
  (wins, regulation_wins) = (parse_count(won), parse_count(won_in_regulation))
  if regulation_wins > wins { fail Rejection.bad_points }
  Team { name, points: parse_points(total), wins, regulation_wins }
}

fn parse_meeting(teams: [Team], one: Str, other: Str, to_first: Str, to_second: Str) -> Meeting {
  (first, second) = parse_opponents(teams, one, other)
  Meeting { first, second, to_first: parse_points(to_first), to_second: parse_points(to_second) }
}

fn parse_game(teams: [Team], name: Str, home_name: Str, away_name: Str) -> Game {
  (home, away) = parse_opponents(teams, home_name, away_name)
  Game { name: parse_name(name), home, away }
}

fn parse_opponents(teams: [Team], one: Str, other: Str) -> (Size, Size) {
  first = teams.find_where(team => team.name == one) else fail Rejection.unknown_team
  second = teams.find_where(team => team.name == other) else fail Rejection.unknown_team
  if first == second { fail Rejection.same_team }
  (first, second)
}

fn parse_points(word: Str) -> Points {
  Points.of(parse_hundredths(word)) else fail Rejection.bad_points
}

fn parse_count(word: Str) -> Count {
  count = word.parse_digits(10) else fail Rejection.bad_points
  Count.of(count) else fail Rejection.bad_points
}

fn parse_name(word: Str) -> Name { Name.of(word) else fail Rejection.bad_name }

fn parse_hundredths(word: Str) -> Int {
  points.read_hundredths(word) else fail Rejection.bad_points
}

// Writes the season as it stands: each team's record so far, and the games that are still to play.
pub fn write(season: Season, version: Int) -> Text {
  League { scoring, spots, teams, games, tiebreaks, meetings: _ } = season.league
  var sheet = "LEAGUE spots={spots} {write_scoring(scoring)}"
  if tiebreaks.is_empty() {
    sheet.add(" version={version}\n")
    for team, total in season.standings() {
      sheet.add("TEAM {teams[team].name} {points.text(total)}\n")
    }
  } else {
    sheet.add(" tiebreak={tiebreaks.map(tiebreak => tiebreak.name).join(",")} version={version}\n")
    sheet.add(write_records(season))
  }

  for at, game in games {
    if season.finals[at] is none {
      sheet.add("GAME {game.name} {teams[game.home].name} {teams[game.away].name}\n")
    }
  }

  sheet + "END"
}

fn write_records(season: Season) -> Text {
  teams = season.league.teams
  wins = records.figures(season.league, season.finals, :wins)
  regulation_wins = records.figures(season.league, season.finals, :regulation_wins)
  var text = ""
  for team, total in season.standings() {
    text.add("TEAM {teams[team].name} {points.text(total)} {wins[team]} {regulation_wins[team]}\n")
  }

  taken = records.taken_from_each(season.league, season.finals)
  for first in 0..teams.size {
    for second in first + 1..teams.size {
      (to_first, to_second) = (taken[second][first], taken[first][second])
      if to_first == 0 and to_second == 0 { continue }
      text.add("MET {teams[first].name} {teams[second].name}")
      text.add(" {points.text(to_first)} {points.text(to_second)}\n")
    }
  }

  text
}

fn write_scoring(scoring: Scoring) -> Text {
  var text = "win={points.text(scoring.win)} loss={points.text(scoring.loss)}"
  text.add(" ot_win={points.text(scoring.overtime_win)}")
  text.add(" ot_loss={points.text(scoring.overtime_loss)}")
  if scoring.tie is some(tie) { text.add(" tie={points.text(tie)}") }
  text
}
