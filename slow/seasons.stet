// Measures how often a team is left undecided, for README.md. It plays simulated seasons a score at
// a time, and after each it runs the server's stages, each with the default time limit. The server
// takes its sample beside the searches, but here it comes after them.
//
//     stet build slow/seasons.stet -o tmp/seasons && tmp/seasons
import random
import /src/board { Board }
import /src/finding { Finding }
import /src/points { Outcome }
import /src/questions { Question }
import /src/season { Season }
import /src/sheet
import /src/stage { Stage, Trial }
import /src/verdict

const search_time = 5s
const seasons = 300  // for each size and system, with each list of tiebreaks in turn
const sizes = [6, 8, 10, 12]

const systems: List<Text> = [
  "win=2 ot_loss=1",
  "win=3 ot_win=2 ot_loss=1",
  "win=2 tie=1",
  "win=3 tie=1",
]

data Tally { verdicts: Int = 0, undecided: Int = 0, searches: Int = 0, slow_searches: Int = 0 }

// Every list of tiebreaks that a league can have.
fn tiebreak_orders() -> List<Text> {
  names: List<Text> = ["head_to_head", "regulation_wins", "wins"]
  var orders = copy names, at = 0
  while at < orders.size {
    for name in names {
      if not orders[at].split(',').has(name) { orders.push("{orders[at]},{name}") }
    }

    at += 1
  }

  orders
}

// Every pair meets two to four times, and a quarter to two thirds of the teams qualify.
fn new_season(teams: Int, system: Str, tiebreaks: Str, edit rng: random.Rng) -> Season {
  var pairs = List<(Int, Int)>()
  for round in 0..2 + rng.below(3) {
    for a in 0..teams {
      for b in 0..a {
        pairs.push(if round % 2 == 0 { (a, b) } else { (b, a) })
      }
    }
  }

  rng.shuffle(edit pairs)
  lines = List.filled_by(teams, team => "TEAM t{team} 0")
    + List.filled_by(pairs.size, at => "GAME g{at} t{pairs[at].0} t{pairs[at].1}")
  spots = teams / 4 + rng.below(2 * teams / 3 - teams / 4 + 1)
  Season(sheet.parse("LEAGUE spots={spots} {system} tiebreak={tiebreaks}", lines).league)
}

// About a quarter of games are level after regulation.
fn play(season: Season, at: Size, strengths: [F64], edit rng: random.Rng) -> Outcome {
  game = season.league.games[at]
  home_wins = rng.float() * (strengths[game.home] + strengths[game.away]) < strengths[game.home]
  is_overtime = rng.below(4) == 0
  if is_overtime and season.league.scoring.allows(:tie) { return :tie }
  points.outcome_of(Int(home_wins), Int(not home_wins), is_overtime)
}

fn run_stage(next: Stage, season: Season, question: Question) -> Trial {
  trial = stage.run(next, season, question, search_time)
  if trial is :canceled or (trial is :stopped(reason) and reason is not :cpu) {
    panic("a search was stopped before its time was up")
  }

  trial
}

fn try_each_stage(season: Season, question: Question) -> Finding {
  var trial = run_stage(:points, season, question)
  if trial is :needs_tiebreaks(hopeful) { trial = run_stage(:tiebreaks(hopeful), season, question) }
  if trial is not :answered(_) { trial = run_stage(:sample, season, question) }
  if trial is :answered(finding) { finding } else { Finding.undecided(season, question) }
}

fn settle(edit board: Board, edit tally: Tally) {
  for team in 0..board.season.league.teams.size {
    while verdict.next_question(board, team) is some(question) {
      start = Clock.monotonic()
      finding = try_each_stage(board.season, question)
      tally.searches += 1
      if Clock.monotonic() - start > 100ms { tally.slow_searches += 1 }
      next = board.after_search(finding) else panic("the question was open")
      board = next
    }

    tally.verdicts += 1
    if verdict.of(board, team) is :undecided(_) { tally.undecided += 1 }
  }
}

fn measure(teams: Int, system: Str) -> Text {
  orders = tiebreak_orders()
  var tally = Tally {}, troubled = 0
  for seed in 0..seasons {
    var rng = random.new(seed)
    var board = Board(new_season(teams, system, orders[seed % orders.size], edit rng))
    strengths = List.filled_by(teams, _ => 1.0 + 2.0 * rng.float())
    before = tally.undecided
    for game in 0..board.season.finals.size {
      outcome = play(board.season, game, strengths, edit rng)
      board = board.after_final(game, outcome) else panic("the score is new")
      settle(edit board, edit tally)
    }

    if tally.undecided > before { troubled += 1 }
  }

  "{teams} teams, {system}: {tally.undecided} of {tally.verdicts} verdicts undecided, "
    + "in {troubled} of {seasons} seasons; {tally.slow_searches} of {tally.searches} searches over 0.1 s"
}

fn main() {
  for teams in sizes {
    for system in systems { Console.print(measure(teams, system)) }
  }
}
