import ./fixtures
import ./points { Outcome }

const heading = "LEAGUE spots=1 win=2"

test "a sheet gives the points system, the standings and the games" {
  parsed = parse("LEAGUE spots=1 win=3 ot_win=2 ot_loss=0.5 tie=1", [
    "TEAM otters 20.5",
    "TEAM bears -2",
    "GAME g1 bears otters",
  ])
  expect parsed.league == League {
    scoring: Scoring { win: 300, loss: 0, overtime_win: 200, overtime_loss: 50, tie: 100 },
    spots: 1,
    teams: [Team { name: "otters", points: 2050 }, Team { name: "bears", points: -200 }],
    games: [Game { name: "g1", home: 1, away: 0 }],
  }
}

test "overtime counts as regulation does, unless the league says otherwise" {
  expect parse("LEAGUE spots=1 win=3 loss=1", ["TEAM otters 0"]).league.scoring
    == Scoring { win: 300, loss: 100, overtime_win: 300, overtime_loss: 100, tie: none }
}

test "a bad heading is told why" {
  cases: List<(Text, Rejection)> = [
    ("win=2", :bad_request),
    ("spots=1", :bad_request),
    ("spots=1 win", :bad_request),
    ("spots=1 win=2 draw=1", :bad_request),
    ("spots=1 win=2 win=3", :duplicate),
    ("spots=1 win=2 ot_loss=0.333", :bad_points),
    ("spots=1 win=1000.01", :bad_points),
    ("spots=1 win=2 ot_loss=3", :bad_scoring),
    ("spots=1 win=2 ot_win=3", :bad_scoring),
    ("spots=1 win=2 loss=1 tie=0", :bad_scoring),
    ("spots=0 win=2", :bad_spots),
    ("spots=2 win=2", :bad_spots),
    ("spots=-1 win=2", :bad_spots),
    ("spots=1 win=2 version=", :bad_request),
    ("spots=1 win=2 version=-1", :bad_request),
    ("spots=1 win=2 version=+1", :bad_request),
    ("spots=1 win=2 version=1.0", :bad_request),
  ]
  (settings, reason) = cases[each(0..cases.size)]
  expect parse("LEAGUE {settings}", ["TEAM otters 0"]) fails BadLine { number: 1, reason }
}

test "a bad line is told why, and where it is" {
  cases: List<(Text, Rejection)> = [
    ("\u{a0}", :bad_request),
    ("TEAM ice hogs 3", :bad_request),
    ("TEAM a,b 3", :bad_name),
    ("TEAM otters 3", :duplicate),
    ("TEAM hogs 1000000.01", :bad_points),
    ("GAME g1 bears otters", :duplicate),
    ("GAME g:2 bears otters", :bad_name),
    ("GAME g2 bears hogs", :unknown_team),
    ("GAME g2 bears bears", :same_team),
  ]
  (line, reason) = cases[each(0..cases.size)]
  expect parse(heading, [
    "TEAM otters 0",
    "TEAM bears 0",
    "GAME g1 otters bears",
    line,
  ]) fails BadLine { number: 5, reason }
}

test "blank lines count in the number of a line that's found to be bad at the end" {
  expect parse(heading, ["", "TEAM a 0", " ", "TEAM b 1000000", "GAME g1 a b"]) fails BadLine {
    number: 5,
    reason: :bad_points,
  }
}

test "a league has room for 64 teams and 4,000 games" {
  lines = List.filled_by(64, i => "TEAM t{i} 0") + List.filled_by(4_000, i => "GAME g{i} t0 t63")
  expect parse(heading, lines) succeeds
  expect parse(heading, lines + ["TEAM more 0"]) fails BadLine {
    number: 4_066,
    reason: :too_many_teams,
  }

  expect parse(heading, lines + ["GAME more t0 t1"]) fails BadLine {
    number: 4_066,
    reason: :too_many_games,
  }
}

test "a team has to stay within the limit on points, even if it wins or loses every game" {
  system = "LEAGUE spots=1 win=2 loss=-1"
  (at_limit, past_it) = each(("999998", "999998.01"), ("-999999", "-999999.01"))
  others: List<Text> = ["TEAM idle 1000000", "TEAM a 0", "TEAM b 0", "GAME g1 a b"]
  expect parse(system, others + ["TEAM c {at_limit}", "GAME g2 a c"]) succeeds
  expect parse(system, others + ["TEAM c {past_it}", "GAME g2 a c"]) fails BadLine {
    number: 6,
    reason: :bad_points,
  }
}

test "a sheet is written as it's read" {
  first = "LEAGUE spots=1 win=3 loss=-1 ot_win=2 ot_loss=0.5 tie=1 version=7"
  lines: List<Text> = ["TEAM otters 20.5", "TEAM bears 0", "GAME g1 bears otters"]
  expect write(Season(parse(first, lines).league), 7) == "{first}\n{lines.join("\n")}\nEND"
}

test "a season that's shown and sent back has the same points, system and games left" (seed: Int) {
  season = fixtures.close_race(seed)
  shown = write(season, 1)
  expect shown.lines().last() == "END"

  again = fixtures.season_from(shown).league
  expect (again.scoring, again.spots) == (season.league.scoring, season.league.spots)
  expect again.teams.map(team => team.name) == season.league.teams.map(team => team.name)
  expect Season(again).standings() == season.standings()

  var left = List<Game>()
  for at, game in season.league.games {
    if season.finals[at] is none { left.push(game) }
  }

  expect again.games == left
}

// Reads what `write` wrote. Returns none if the sheet is refused.
fn read_back(season: Season) -> League? {
  lines = write(season, 1).lines().map(line => "{line}")
  parse(lines[0], lines[1..lines.size - 1]).league catch _ { none }
}

// The season after each of these scores, with the one before any of them first.
fn play(league: League, outcomes: [Outcome]) -> List<Season> {
  var season = Season(league), seasons: List<Season> = [season]
  for game, outcome in outcomes {
    if league.scoring.allows(outcome) { _ = season.record(game, outcome) }
    seasons.push(season)
  }

  seasons
}

type Outcomes = List<Outcome> where it.size <= 6

test "a league is accepted just if, whatever the scores, its sheet can always be sent back" (
  scoring: Scoring,
  home: Points,
  away: Points,
  outcomes: Outcomes,
) {
  league = League {
    scoring,
    spots: 1,
    teams: [Team { name: "bears", points: home }, Team { name: "otters", points: away }],
    games: List.filled_by(outcomes.size, at => Game { name: "g{at}", home: 0, away: 1 }),
  }

  seasons = play(league, outcomes)
    + play(league, List.filled(outcomes.size, Outcome.home))
    + play(league, List.filled(outcomes.size, Outcome.away))
  if read_back(Season(league)) is none {
    expect seasons.any(season => season.standings().any(total => total.abs() > 100_000_000))
    return
  }

  for season in seasons {
    expect read_back(season) is some(again) and Season(again).standings() == season.standings()
  }
}

// ## Tiebreaks

const tiebreak_heading = "LEAGUE spots=1 win=2 loss=-1 tiebreak=wins,head_to_head"

test "a sheet with tiebreaks gives them in order, and each team's record" {
  lines: List<Text> = ["TEAM a 9 5 4", "TEAM b 3", "GAME g1 a b", "MET b a -1 2.5", "TEAM c 0"]
  League { teams, tiebreaks, meetings, .. } = parse(tiebreak_heading, lines).league
  expect tiebreaks == [:wins, :head_to_head]
  expect teams.map(team => (Int(team.wins), Int(team.regulation_wins))) == [(5, 4), (0, 0), (0, 0)]
  expect meetings == [Meeting { first: 1, second: 0, to_first: -100, to_second: 250 }]
}

test "a bad list of tiebreaks is told why" {
  cases: List<(Text, Rejection)> = [
    ("", :bad_request),
    ("goals", :bad_request),
    ("points", :bad_request),
    ("wins,", :bad_request),
    (",wins", :bad_request),
    ("wins,wins", :duplicate),
    ("wins,head_to_head,wins", :duplicate),
    ("wins tiebreak=head_to_head", :duplicate),
  ]
  (names, reason) = cases[each(0..cases.size)]
  expect parse("{heading} tiebreak={names}", ["TEAM otters 0"]) fails BadLine { number: 1, reason }
}

test "a bad record is told why, and where it is" {
  cases: List<(Text, Rejection)> = [
    ("TEAM d 20 5", :bad_request),
    ("TEAM d 20 5 4 3", :bad_request),
    ("TEAM d 20 5 6", :bad_points),
    ("TEAM d 20 1.5 0", :bad_points),
    ("TEAM d 20 5 -1", :bad_points),
    ("TEAM d 20 1000001 0", :bad_points),
    ("MET a c 1", :bad_request),
    ("MET a b 1 1", :duplicate),
    ("MET b a 0 0", :duplicate),
    ("MET a d 1 1", :unknown_team),
    ("MET a a 1 1", :same_team),
    ("MET a c 1 0.001", :bad_points),
    ("MET a c -1000000.01 0", :bad_points),
  ]
  (line, reason) = cases[each(0..cases.size)]
  lines: List<Text> = ["TEAM a 0", "TEAM b 0", "TEAM c 0", "MET a b 0 0", line]
  expect parse(tiebreak_heading, lines) fails BadLine { number: 6, reason }
}

test "without tiebreaks, a sheet can't give wins or meetings" {
  lines: List<Text> = ["TEAM a 0", "TEAM b 0", each("TEAM c 0 0 0", "MET a b 0 0")]
  expect parse(heading, lines) fails BadLine { number: 4, reason: :bad_request }
}

test "wins and meetings have to stay within their limits, however the games go" {
  (at_limit, past_it) = each(
    ("TEAM c 0 999999 0", "TEAM c 0 1000000 0"),
    ("MET b a 0 999998", "MET b a 0 999998.01"),
    ("MET a b 0 -999999", "MET a b 0 -999999.01"),
  )
  before: List<Text> = ["TEAM idle 0 1000000 1000000", "TEAM a 0", "TEAM b 0"]
  after: List<Text> = [if at_limit.starts_with("TEAM") { "GAME g1 a c" } else { "GAME g1 a b" }]
  expect parse(tiebreak_heading, before + [at_limit] + after) succeeds
  expect parse(tiebreak_heading, before + [past_it] + after) fails BadLine {
    number: 5,
    reason: :bad_points,
  }
}

test "so does a pair that has no MET line, but only in a league with tiebreaks" {
  teams: List<Text> = ["TEAM a -5000", "TEAM b -5000"]
  lines = teams + List.filled_by(1_001, i => "GAME g{i} b a")
  expect parse("LEAGUE spots=1 win=1000", lines) succeeds
  expect parse("LEAGUE spots=1 win=1000 tiebreak=wins", lines[..1_002]) succeeds
  expect parse("LEAGUE spots=1 win=1000 tiebreak=wins", lines) fails BadLine {
    number: 2,
    reason: :bad_points,
  }
}

test "a season that's shown and sent back has the same tiebreaks and records" (seed: Int) {
  season = fixtures.close_race(seed, has_tiebreaks: true)
  again = Season(read_back(season) else panic("the sheet is refused"))
  expect again.league.tiebreaks == season.league.tiebreaks
  expect write(again, 1) == write(season, 1)
  for stat in Stat.all {
    for opponent in 0..season.league.teams.size {
      among = List.filled_by(season.league.teams.size, team => team == opponent)
      expect records.figures(again.league, again.finals, stat, among)
        == records.figures(season.league, season.finals, stat, among)
    }
  }
}
