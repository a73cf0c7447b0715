// Seasons for the other tests, and the steps that play them out. The sheets of those that have
// names are in test/leagues.stet.
import random
import /test/leagues
import ./board { Board }
import ./finding { Finding }
import ./points { Outcome }
import ./season { Season }
import ./sheet

// Reads a whole sheet, from LEAGUE to END.
pub fn season_from(text: Str) -> Season {
  lines = text.lines().map(line => "{line}")
  parsed = sheet.parse(lines[0], lines[1..lines.size - 1]) catch bad {
    panic("line {bad.number} of the sheet is bad: {bad.reason.name}")
  }

  Season(parsed.league)
}

// `lines` has a team or a game on each line, as a sheet does.
pub fn season_of(settings: Str, lines: Str) -> Season {
  season_from("LEAGUE {settings}\n{lines}\nEND")
}

pub fn town() -> Season { season_from(leagues.town) }

pub fn hidden_elimination() -> Season { season_from(leagues.hidden_elimination) }

// The same in small: c leads, but a or b has to win g1.
pub fn rivals_meet(settings: Str = "spots=1 win=2") -> Season {
  season_of(settings, "TEAM a 10\nTEAM b 10\nTEAM c 11\nGAME g1 a b")
}

// The systems that leagues use, and a few that none would.
pub const systems: List<Text> = [
  "win=2 ot_loss=1",
  "win=3 ot_win=2 ot_loss=1",
  "win=2 tie=1",
  "win=2",
  "win=3 tie=1",
  "win=3 ot_win=2",
  "win=2 ot_loss=0.5 tie=1",
  "win=3 loss=1 ot_loss=2",
  "win=2 loss=-1 ot_win=0 ot_loss=-0.5 tie=2",
  "win=1 loss=1",
]

// Every list of tiebreaks that a league can have.
pub const tiebreak_orders: List<Text> = [
  "wins",
  "regulation_wins",
  "head_to_head",
  "wins,regulation_wins",
  "wins,head_to_head",
  "regulation_wins,wins",
  "regulation_wins,head_to_head",
  "head_to_head,wins",
  "head_to_head,regulation_wins",
  "wins,regulation_wins,head_to_head",
  "wins,head_to_head,regulation_wins",
  "regulation_wins,wins,head_to_head",
  "regulation_wins,head_to_head,wins",
  "head_to_head,wins,regulation_wins",
  "head_to_head,regulation_wins,wins",
]

// Two to seven teams within a few points of each other, with up to five games left. With tiebreaks,
// their other records are close too.
pub fn close_race(seed: Int, has_tiebreaks: Bool = false) -> Season {
  var rng = random.new(seed)
  (teams, played, left) = (2 + rng.below(6), rng.below(3), rng.below(6))
  step = [50, 100, 100][rng.below(3)]
  var lines = List.filled_by(teams, i => "TEAM t{i} {points.text(step * rng.below(5))}")
  for game in 0..played + left {
    home = rng.below(teams)
    lines.push("GAME g{game} t{home} t{(home + 1 + rng.below(teams - 1)) % teams}")
  }

  var settings = "spots={1 + rng.below(teams)} {systems[rng.below(systems.size)]}"
  if has_tiebreaks {
    settings.add(" tiebreak={tiebreak_orders[rng.below(tiebreak_orders.size)]}")
    for team in 0..teams {
      lines[team].add(" {2 + rng.below(2)} {1 + rng.below(2)}")
      for other in 0..team {
        if rng.below(2) == 0 {
          lines.push("MET t{team} t{other} {rng.below(3)} {rng.below(3)}")
        }
      }
    }
  }

  var season = season_of(settings, lines.join("\n"))
  for _ in 0..played {
    (game, outcome) = next_score(season, edit rng)
    _ = season.record(game, outcome) catch reason { panic("a score was rejected: {reason.name}") }
  }

  season
}

// Picks a game that's left, and an outcome for it.
pub fn next_score(season: Season, edit rng: random.Rng) -> (Size, Outcome) {
  left = List.filled_by(season.finals.size, at => at).filter(at => season.finals[at] is none)
  outcomes = Outcome.all.filter(outcome => season.league.scoring.allows(outcome))
  (left[rng.below(left.size)], outcomes[rng.below(outcomes.size)])
}

// Picks a game that has been played, if there is one, and gives its outcome.
pub fn played_score(season: Season, edit rng: random.Rng) -> (Size, Outcome)? {
  played = List.filled_by(season.finals.size, at => at).filter(at => season.finals[at] is not none)
  game = Size(try rng.choice(played))
  (game, try season.finals[game])
}

pub fn after_score(board: Board, game: Size, outcome: Outcome) -> Board {
  board.after_final(game, outcome) else panic("the score is new")
}

pub fn after_finding(board: Board, finding: Finding) -> Board {
  board.after_search(finding) else panic("the finding is still of use")
}
