// A league as text. A sheet is a LEAGUE line, and then a line for each team and for each game.
import ./league { Game, League, Name, Team, max_games, max_teams }
import ./points { Award, Points, Scoring }
import ./rejection { Rejection }
import ./season { Season }

pub const max_lines = 1 + max_teams + max_games

// Lines count from 1.
pub data BadLine { number: Int, reason: Rejection }

// `version` is that of the standings that the sheet was made from. It's kept as it was written,
// since a number that's too large for an Int is still a version, though never the current one.
pub data Sheet { league: League, version: Text? = none }

type Setting = spots | win | loss | ot_win | ot_loss | tie | version

pub fn parse(heading: Str, lines: [Text]) -> Sheet fails BadLine {
  // **Sheets.** No team or game is listed twice, and no line is left out.
  claim if succeeds { result.league.has_distinct_names() }
  claim if succeeds {
    result.league.teams.size + result.league.games.size == lines.size
  }

  claim if succeeds { keeps_version(heading, result.version) }

  (scoring, spots, version) = parse_heading(heading) catch reason {
    fail BadLine { number: 1, reason }
  }

  var teams = List<Team>(), games = List<Game>(), game_names = Set<Text>()
  var team_lines = List<Int>()
  for at, line in lines {
    invariant teams.all_distinct(team => team.name) and games.all_distinct(game => game.name)
    invariant every game in games { game_names.has(game.name) }
    invariant teams.size + games.size == at

    {
      match line.words().list() {
        ["TEAM", name, total] => {
          teams.push(parse_team(teams, name, total))
          team_lines.push(at + 2)
        }
        ["GAME", name, home, away] => {
          if games.size == max_games { fail Rejection.too_many_games }
          if not game_names.add(name) { fail Rejection.duplicate }
          games.push(parse_game(teams, name, home, away))
        }
        else => fail Rejection.bad_request
      }
    } catch reason {
      fail BadLine { number: at + 2, reason }
    }
  }

  if not 1 <= spots <= teams.size { fail BadLine { number: 1, reason: :bad_spots } }
  league = League { scoring, spots, teams, games }
  if find_out_of_range(Season(league)) is some(team) {
    fail BadLine { number: team_lines[team], reason: :bad_points }
  }

  Sheet { league, version }
}

// Whether any version that the heading gives is this one. If it were dropped, an old sheet would
// pass for a new season.
spec fn keeps_version(heading: Str, version: Text?) -> Bool {
  every at, word in heading.word_list() { at == 0 or agrees_on_version(word, version) }
}

spec fn agrees_on_version(word: [u8], version: Text?) -> Bool {
  if word.starts_with("version=") { version is some(kept) and kept.bytes == word[8..] }
}

// Finds a team that could finish with points that no sheet may give. Its standings could then be
// shown, but not sent back.
fn find_out_of_range(season: Season) -> Size? {
  scoring = season.league.scoring
  season.standings(unplayed: scoring.win).find_where(total => Points.of(total) is none)
    else season.standings(unplayed: scoring.loss).find_where(total => Points.of(total) is none)
}

// Returns the points system, the number of playoff spots, and any version.
fn parse_heading(heading: Str) -> (Scoring, Int, Text?) {
  claim if succeeds { keeps_version(heading, result.2) }

  var settings = Map<Setting, Text>()
  words = heading.words().list()[1..]
  for at, word in words {
    invariant every done in 0..at { agrees_on_version(words[done].bytes, settings.get(:version)) }

    (key, some(value)) = word.cut('=') else fail Rejection.bad_request
    setting = Setting.from_name(key) else fail Rejection.bad_request
    if settings.has(setting) { fail Rejection.duplicate }
    settings[setting] = value
  }

  spots = settings.get(:spots) else fail Rejection.bad_request
  version = settings.get(:version)
  if version is some(word) and not is_digits(word) { fail Rejection.bad_request }
  (parse_scoring(settings), spots.parse_digits(10) else fail Rejection.bad_spots, version)
}

fn is_digits(word: Str) -> Bool { not word.is_empty() and word.bytes.all(c => c.is_digit()) }

fn parse_scoring(settings: Map<Setting, Text>) -> Scoring {
  win = award_for(settings, :win) else fail Rejection.bad_request
  loss = award_for(settings, :loss) else 0
  overtime_win = award_for(settings, :ot_win) else win
  overtime_loss = award_for(settings, :ot_loss) else loss
  tie = award_for(settings, :tie)
  if not points.is_in_order(loss, overtime_loss, overtime_win, win, tie) {
    fail Rejection.bad_scoring
  }

  Scoring { win, loss, overtime_win, overtime_loss, tie }
}

// Returns none if the setting was left out.
fn award_for(settings: Map<Setting, Text>, setting: Setting) -> Award? {
  word = try settings.get(setting)
  award = Award.of(parse_hundredths(word)) else fail Rejection.bad_points
  award
}

fn parse_team(earlier: [Team], name: Str, total: Str) -> Team {
  if earlier.size == max_teams { fail Rejection.too_many_teams }
  if earlier.any(team => team.name == name) { fail Rejection.duplicate }
  Team {
    name: parse_name(name),
    points: Points.of(parse_hundredths(total)) else fail Rejection.bad_points,
  }
}

fn parse_game(teams: [Team], name: Str, home_name: Str, away_name: Str) -> Game {
  home = teams.find_where(team => team.name == home_name) else fail Rejection.unknown_team
  away = teams.find_where(team => team.name == away_name) else fail Rejection.unknown_team
  if home == away { fail Rejection.same_team }
  Game { name: parse_name(name), home, away }
}

fn parse_name(word: Str) -> Name { Name.of(word) else fail Rejection.bad_name }

fn parse_hundredths(word: Str) -> Int {
  points.read_hundredths(word) else fail Rejection.bad_points
}

// Writes the season as it stands: each team's points so far, and the games that are still to play.
pub fn write(season: Season, version: Int) -> Text {
  League { scoring, spots, teams, games, tiebreaks: _, meetings: _ } = season.league
  var sheet = "LEAGUE spots={spots} {write_scoring(scoring)} version={version}\n"
  for team, total in season.standings() {
    sheet.add("TEAM {teams[team].name} {points.text(total)}\n")
  }

  for at, game in games {
    if season.finals[at] is none {
      sheet.add("GAME {game.name} {teams[game.home].name} {teams[game.away].name}\n")
    }
  }

  sheet + "END"
}

fn write_scoring(scoring: Scoring) -> Text {
  var text = "win={points.text(scoring.win)} loss={points.text(scoring.loss)}"
  text.add(" ot_win={points.text(scoring.overtime_win)}")
  text.add(" ot_loss={points.text(scoring.overtime_loss)}")
  if scoring.tie is some(tie) { text.add(" tie={points.text(tie)}") }
  text
}
