// A slow, plain model that plays out every way that a season can end. It's written from SPEC.md,
// README.md and NOTES.md, and calls none of the code that it checks.
import random
import ./league { League, Stat }
import ./points { Outcome, Scoring }
import ./questions { Goal, Question }
import ./season { Season }

// Returns every question whose answer is yes.
pub fn reachable(season: Season) -> Set<Question> {
  var found = Set<Question>(), results = List<Outcome>()
  play_out(season, edit results, edit found)
  found
}

fn play_out(season: Season, edit results: List<Outcome>, edit found: Set<Question>) {
  if results.size == season.finals.size { return found.extend(reached(season, results)) }
  for outcome in Outcome.all {
    if not can_happen(season, results.size, outcome) { continue }
    results.push(outcome)
    play_out(season, edit results, edit found)
    _ = results.pop()
  }
}

fn can_happen(season: Season, game: Size, outcome: Outcome) -> Bool {
  if season.finals[game] is some(final) { return outcome == final }
  outcome != :tie or season.league.scoring.tie is not none
}

pub fn shows(season: Season, question: Question, results: [Outcome]) -> Bool {
  if results.size != season.finals.size { return false }
  for game, outcome in results {
    if not can_happen(season, game, outcome) { return false }
  }

  reached(season, results).has(question)
}

// Expects `find` to give a real example for each question that has one, and none for the rest.
pub fn expect_agreement(season: Season, find: fn(Question) -> List<Outcome>?) {
  possible = reachable(season)
  for question in all_questions(season) {
    match find(question) {
      some(results) => expect shows(season, question, results)
      none => expect not possible.has(question)
    }
  }
}

// Where there are too many endings to play out, counts those of a fair sample that reach the goal.
pub fn count_in_sample(season: Season, question: Question, size: Int, edit rng: random.Rng) -> Int {
  options = List.filled_by(season.finals.size, game => {
    Outcome.all.filter(outcome => can_happen(season, game, outcome))
  })

  var count = 0
  for _ in 0..size {
    results = options.map(outcomes => outcomes[rng.below(outcomes.size)])
    if shows(season, question, results) { count += 1 }
  }

  count
}

// Ranks the teams, and sees which places each could take once those that are level are split.
fn reached(season: Season, results: [Outcome]) -> List<Question> {
  spots = season.league.spots
  var found = List<Question>(), placed = 0
  for tier in tiers(season.league, results.map(outcome => some(outcome))) {
    (best_place, worst_place) = (placed + 1, placed + tier.teams.size)
    for team in tier.teams {
      if best_place <= spots { found.push(Question { team, goal: :level }) }
      found.push(Question { team, goal: if worst_place <= spots { :through } else { :miss } })
    }

    placed = worst_place
  }

  found
}

// Teams that are level, and any tiebreak that put them below the tier above.
pub data Tier { teams: List<Size>, split_by: Stat? }

// Ranks the teams on the games that have an outcome, best first.
pub fn tiers(league: League, finals: [Outcome?]) -> List<Tier> {
  lines = scoresheet(league, finals)
  everyone = Tier { teams: List.filled_by(lines.size, team => Size(team)), split_by: none }
  var found = split(everyone, none, team => lines[team].points)
  for tiebreak in league.tiebreaks {
    found = found.flat_map(tier => {
      split(tier, tiebreak, team => match tiebreak.name {
        "wins" => lines[team].wins
        "regulation_wins" => lines[team].regulation_wins
        else => tier.teams.sum(other => lines[team].taken_from[other])
      })
    })
  }

  found
}

fn split(tier: Tier, tiebreak: Stat?, key: fn(Size) -> Int) -> List<Tier> {
  if tier.teams.size == 1 { return [tier] }
  var values = tier.teams.map(team => key(team)).sorted().reversed()
  values.dedup()
  values.map(value => Tier {
    teams: tier.teams.filter(team => key(team) == value),
    split_by: if value == values[0] { tier.split_by } else { tiebreak },
  })
}

data Line { points: Int, wins: Int, regulation_wins: Int, taken_from: List<Int> }

fn scoresheet(league: League, finals: [Outcome?]) -> List<Line> {
  var lines = league.teams.map(team => Line {
    points: team.points,
    wins: team.wins,
    regulation_wins: team.regulation_wins,
    taken_from: List.filled(league.teams.size, 0),
  })

  for meeting in league.meetings {
    lines[meeting.first].taken_from[meeting.second] = meeting.to_first
    lines[meeting.second].taken_from[meeting.first] = meeting.to_second
  }

  for at, game in league.games {
    outcome = finals[at] else continue
    (home, away) = points_from(league.scoring, outcome)
    lines[game.home].points += home
    lines[game.away].points += away
    lines[game.home].taken_from[game.away] += home
    lines[game.away].taken_from[game.home] += away
    if outcome == :tie { continue }
    winner = if outcome.name.starts_with("home") { game.home } else { game.away }
    lines[winner].wins += 1
    if not outcome.name.ends_with("_ot") { lines[winner].regulation_wins += 1 }
  }

  lines
}

fn points_from(scoring: Scoring, outcome: Outcome) -> (Int, Int) {
  tie = scoring.tie else 0
  match outcome {
    :home => (scoring.win, scoring.loss)
    :home_ot => (scoring.overtime_win, scoring.overtime_loss)
    :tie => (tie, tie)
    :away_ot => (scoring.overtime_loss, scoring.overtime_win)
    :away => (scoring.loss, scoring.win)
  }
}

pub fn all_questions(season: Season) -> List<Question> {
  List
    .filled_by(season.league.teams.size, team => team)
    .flat_map(team => Goal.all.map(goal => Question { team, goal }))
}
